package lower

import (
	"go/ast"
	"go/types"
	"regexp"
	"slices"
)

// Reading a set, listing its keys or printing it isn't a change. So a call that does no more than
// that is given the value without its set, which then can't be lost there.

var (
	printers = regexp.MustCompile(`^(fmt\.(Print|Sprint|Fprint|Append|Errorf)(f|ln)?` +
		`|(log|\(\*log\.Logger\))\.(Print|Fatal|Panic)(f|ln)?` +
		`|(log/slog|\(\*log/slog\.Logger\))\.(Debug|Info|Warn|Error|Log|LogAttrs)(Context)?` +
		`|encoding/json\.Marshal(Indent)?|\(\*encoding/json\.Encoder\)\.Encode)$`)

	inspectors = regexp.MustCompile(`^(maps\.(All|Keys|Values|Clone|Equal|EqualFunc)` +
		`|slices\.(All|Backward|Values|Clone|Concat|Repeat|Max|Min|IsSorted|BinarySearch|Compare|Contains|Equal|Index)(Func)?` +
		`|strings\.(Join|NewReplacer)|sort\.(SearchStrings|StringsAreSorted)|reflect\.DeepEqual)$`)

	// A printer calls these on what it's given.
	printingMethods = []string{"Format", "GoString", "String", "LogValue", "MarshalJSON", "MarshalText"}
)

// withoutReadSets takes the sets out of the arguments that a callee just reads. That isn't needed for
// a parameter that's followed as a set itself.
func (b *builder) withoutReadSets(callee *types.Func, call invocation) invocation {
	call.arguments = slices.Clone(call.arguments)
	for i, argument := range call.arguments {
		if len(argument.sets()) == 0 {
			continue
		}
		parameter, isPacked := parameterAt(callee.Signature(), i, call.isSpread)
		if b.declarations[callee] != nil && !isPacked && len(b.setKinds(parameter.Type())) > 0 {
			continue
		}
		r := &setReaders{lowering: b.lowering, visited: map[setHolder]bool{}}
		if r.argumentOnlyRead(callee, call.syntax, i, false) && (!r.isPrinted || b.print(argument, call.from)) {
			call.arguments[i] = argument.withoutSets()
		}
	}
	return call
}

func parameterAt(signature *types.Signature, position int, isSpread bool) (_ *types.Var, isPacked bool) {
	last := signature.Params().Len() - 1
	return signature.Params().At(min(position, last)), signature.Variadic() && !isSpread && position >= last
}

// print calls the methods that a printer may, since they could change the set. It returns false if
// the set may be kept as an error, or its items may be changed by methods of their own.
func (b *builder) print(printed value, from origin) (isFollowed bool) {
	_, item := itemTypes(printed.typ)
	methods, itemMethods := types.NewMethodSet(printed.typ), types.NewMethodSet(types.NewPointer(item))
	for _, name := range printingMethods {
		if found := itemMethods.Lookup(nil, name); found != nil && hasPointerReceiver(found.Obj().(*types.Func)) {
			return false
		}
		found := methods.Lookup(nil, name)
		if found == nil {
			continue
		}
		method := found.Obj().(*types.Func).Origin()
		if b.declarations[method] == nil {
			return false
		}
		b.either(func() {}, func() {
			call := b.unknownCall(method.Signature(), nameOf(method)+", which is printed", method)
			call.receiver = &printed
			b.escapeAll(b.callInside(b.functions[b.declarations[method]], method.Signature(), call), from)
		})
	}
	return methods.Lookup(nil, "Error") == nil
}

// setReaders follows a set that's passed as an interface or a type parameter to each of its uses. Any
// use that isn't listed here counts as a change.
type setReaders struct {
	*lowering
	visited   map[setHolder]bool
	isPrinted bool
}

type setHolder struct {
	variable *types.Var
	isItem   bool // The set is among a variadic parameter's items.
}

// The syntax is nil for a call that isn't written out.
func (r *setReaders) argumentOnlyRead(callee *types.Func, call *ast.CallExpr, position int, isItem bool) bool {
	if call == nil {
		return false
	}
	if r.declarations[callee] != nil {
		parameter, isPacked := parameterAt(callee.Signature(), position, call.Ellipsis.IsValid())
		return !(isItem && isPacked) && r.variableOnlyRead(parameter, isItem || isPacked)
	}
	switch name := callee.FullName(); {
	case printers.MatchString(name):
		// Its other parameters, such as a writer, may be changed.
		parameter, isPacked := parameterAt(callee.Signature(), position, false)
		r.isPrinted = true
		return isPacked || types.Identical(parameter.Type(), anyType)
	case isItem:
		return false
	case name == "log/slog.Any":
		return r.onlyRead(call, true)
	case name == "slices.Chunk":
		loop, isRanged := r.parents[call].(*ast.RangeStmt)
		return isRanged && r.targetOnlyRead(loop.Key)
	case name == "maps.Copy":
		return position == 1
	default:
		return inspectors.MatchString(name)
	}
}

func (r *setReaders) variableOnlyRead(v *types.Var, isItem bool) bool {
	if r.visited[setHolder{v, isItem}] {
		return true
	}
	r.visited[setHolder{v, isItem}] = true
	return !slices.ContainsFunc(r.uses[v], func(use *ast.Ident) bool { return !r.onlyRead(use, isItem) })
}

// targetOnlyRead allows only a variable that its loop declares.
func (r *setReaders) targetOnlyRead(target ast.Expr) bool {
	name, _ := target.(*ast.Ident)
	variable, isDeclared := r.info.Defs[name].(*types.Var)
	return isBlank(target) || isDeclared && r.variableOnlyRead(variable, false)
}

func (r *setReaders) onlyRead(e ast.Expr, isItem bool) bool {
	switch parent := r.parents[e].(type) {
	case *ast.ParenExpr:
		return r.onlyRead(parent, isItem)
	case *ast.BinaryExpr:
		return true
	case *ast.IndexExpr:
		return parent.X == e && r.accessOf(parent) == read && (!isItem || r.onlyRead(parent, false))
	case *ast.RangeStmt:
		return parent.X == e && (!isItem || r.targetOnlyRead(parent.Value))
	case *ast.CallExpr:
		position := slices.Index(parent.Args, e)
		switch callee := r.info.Uses[calleeName(parent.Fun)].(type) {
		case *types.Builtin:
			isSource := callee.Name() == "copy" || callee.Name() == "append" && parent.Ellipsis.IsValid()
			return isSource && position == 1 && !isItem ||
				slices.Contains([]string{"len", "cap", "print", "println"}, callee.Name())
		case *types.Func:
			selection := r.selectionOf(parent.Fun)
			isPlain := selection == nil || selection.Kind() == types.MethodVal
			return position >= 0 && isPlain && r.argumentOnlyRead(callee.Origin(), parent, position, isItem)
		}
	}
	return false
}

// isListedInterface says whether a call is of any method of an interface that has a listed one.
func (b *builder) isListedInterface(method *types.Func, call invocation) bool {
	return slices.ContainsFunc(b.listings, func(listed listing) bool {
		if listed.contract == nil {
			return false
		}
		own := methodOf(listed.contract, method)
		return b.selects(listed, call) || own != nil && own.Origin() == method
	})
}
