package lower

import (
	"go/types"
	"strings"
)

var stringFunctions = map[string]Operation{
	"strings.ToLower": LowerCase, "strings.ToUpper": UpperCase, "strings.TrimSpace": TrimSpace,
	"strings.HasPrefix": HasPrefix, "strings.HasSuffix": HasSuffix, "strings.Contains": Contains,
}

// callLibrary follows the standard functions that labels are often built or checked with. The
// results of any other are unknown.
func (b *builder) callLibrary(callee *types.Func, call invocation) []value {
	name, arguments := callee.FullName(), call.arguments
	if operation, isFollowed := stringFunctions[name]; isFollowed {
		return []value{b.compute(operation, call.signature.Results().At(0).Type(), call.from, leavesOf(arguments)...)}
	}

	if name == "maps.Copy" && len(arguments[0].sets()) > 0 {
		b.changeMap(Overlay, arguments[0], call.from, b.setsOf(arguments[1], arguments[0].typ, call.from)...)
		return nil
	}

	for at, argument := range arguments {
		if types.IsInterface(argument.typ) || call.isSpread && at == len(arguments)-1 {
			b.expose(argument.typ)
		}
	}
	unknown := b.callOutside(b.withoutReadSets(callee, call))
	switch name {
	case "maps.Clone", "slices.Clone":
		if len(unknown[0].sets()) > 0 {
			return []value{b.clone(arguments[0], unknown[0], call.from)}
		}
	case "strconv.Itoa", "strconv.FormatBool":
		return []value{b.asText(arguments[0], call.from)}
	case "strconv.FormatInt", "strconv.FormatUint":
		if base := arguments[1].leaves[0].Constant; base != nil && base.Int64() == 10 {
			return []value{b.asText(arguments[0], call.from)}
		}
	case "fmt.Sprint":
		if len(arguments) == 1 && !call.isSpread {
			return []value{b.formatted(arguments[0], call.from)}
		}
	case "fmt.Sprintf":
		if text, isFollowed := b.sprintf(call); isFollowed {
			return []value{text}
		}
	case "slices.Contains":
		if _, item := itemTypes(arguments[0].typ); scalarKind(item).Class != Reference && !arguments[0].isNil() {
			return []value{b.containsItem(arguments[0], arguments[1].leaves[0], call.from)}
		}
	case "errors.New", "fmt.Errorf":
		return []value{scalar(unknown[0].typ, someObject)}
	case "os.Exit", "log.Fatal", "log.Fatalf", "log.Fatalln", "log.Panic", "log.Panicf", "log.Panicln":
		b.stop()
	}
	return unknown
}

// sprintf follows a constant format whose verbs are plain, and fit their arguments.
func (b *builder) sprintf(call invocation) (text value, isFollowed bool) {
	id := call.arguments[0].leaves[0].Constant
	if id == nil || call.isSpread {
		return text, false
	}
	format, arguments := b.program.Texts[id.Int64()], call.arguments[1:]
	text = zeroOf(stringType)
	add := func(part Operand) { text = b.compute(Concatenate, stringType, call.from, text.leaves[0], part) }
	for {
		before, rest, hasVerb := strings.Cut(format, "%")
		add(b.text(before))
		switch {
		case !hasVerb:
			return text, len(arguments) == 0
		case strings.HasPrefix(rest, "%"):
			add(b.text("%"))
		case rest != "" && len(arguments) > 0 && fitsVerb(rest[0], scalarKind(arguments[0].typ)):
			add(b.formatted(arguments[0], call.from).leaves[0])
			arguments = arguments[1:]
		default:
			return text, false
		}
		format = rest[1:]
	}
}

func fitsVerb(verb byte, kind Kind) bool {
	switch kind {
	case textKind:
		return verb == 'v' || verb == 's'
	case boolKind:
		return verb == 'v' || verb == 't'
	}
	return kind.Class == Number && (verb == 'v' || verb == 'd')
}

// formatted writes a value as fmt's %v does. A String method isn't followed here, because if it
// panics, fmt goes on with the panic's message as the text.
func (b *builder) formatted(v value, from origin) value {
	for _, name := range []string{"Format", "Error", "String"} {
		if types.NewMethodSet(v.typ).Lookup(nil, name) != nil {
			return b.unknown(stringType, origin{"a call of " + v.typ.String() + "." + name + " that isn't written out", from.at})
		}
	}
	return b.asText(v, from)
}
