package lower

import (
	"go/token"
	"go/types"
	"slices"
)

// boxedLabel is a label that's an interface. Its text is known only where its value is put in that, so a
// method that may pass the call on is given the text as an extra argument.
type boxedLabel struct {
	path     argumentPath
	recorder *types.Func
	text     *types.Var // the extra parameter, which isn't in the source
}

// findBoxedLabels returns those of each method that has a listed one's name, by its signature.
func (l *lowering) findBoxedLabels() map[*types.Signature][]boxedLabel {
	found := map[*types.Signature][]boxedLabel{}
	for _, listed := range l.listings {
		for _, path := range listed.inputs {
			if !types.IsInterface(path.typ) || path.isSet || path.isVariadic || len(path.fields) > 0 {
				continue
			}
			for _, method := range l.methods[listed.function.Id()] {
				signature := method.Signature()
				isKnown := slices.ContainsFunc(found[signature], func(other boxedLabel) bool { return other.path.equals(path) })
				if !isKnown && l.keepsInterface(signature, path.argument) {
					text := types.NewParam(token.NoPos, l.pkg, "", stringType)
					found[signature] = append(found[signature], boxedLabel{path, listed.function, text})
				}
			}
		}
	}
	return found
}

// keepsInterface says whether there's a parameter at this position that's an interface, and never changes.
func (u *usage) keepsInterface(signature *types.Signature, at int) bool {
	parameters := signature.Params()
	return at >= 0 && at < parameters.Len() && types.IsInterface(parameters.At(at).Type()) && !u.isChanged(parameters.At(at))
}

// boxedTextArguments returns what a call passes for each of boxedTextParameters.
func (b *builder) boxedTextArguments(declared *types.Signature, call invocation) (texts []value) {
	for _, label := range b.boxedLabels[declared] {
		from := origin{"an argument of " + nameOf(label.recorder), call.from.at}
		texts = append(texts, scalar(stringType, b.labelOf(call.arguments[label.path.argument], label.path, from)))
	}
	return texts
}

func (l *lowering) boxedTextParameters(declared *types.Signature) (texts []*types.Var) {
	for _, label := range l.boxedLabels[declared] {
		texts = append(texts, label.text)
	}
	return texts
}

// receiveBoxedTexts takes the function's inputs, and keeps each text for boxedTextOf.
func (b *builder) receiveBoxedTexts(received map[*types.Var]value) {
	for _, label := range b.boxedLabels[b.signature] {
		boxed := b.slotsFor(b.signature.Params().At(label.path.argument))[0]
		b.boxedTexts[boxed] = received[label.text].leaves[0]
	}
}

// boxedTextOf knows the text only of a parameter of this function's that came with one.
func (b *builder) boxedTextOf(v value) (text Operand, isKnown bool) {
	if types.IsInterface(v.typ) {
		text, isKnown = b.boxedTexts[v.leaves[0]]
	}
	return text, isKnown
}
