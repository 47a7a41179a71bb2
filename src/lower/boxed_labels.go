package lower

import (
	"go/types"
	"slices"
)

// boxedLabel is a label that's an interface. Its text is known only where its value is put in that, so a
// method that may pass the call on is given the text as an extra argument.
type boxedLabel struct {
	path     argumentPath
	recorder *types.Func
}

// findBoxedLabels returns those of each method that has a listed one's name, by its signature.
func (l *lowering) findBoxedLabels() map[*types.Signature][]boxedLabel {
	found := map[*types.Signature][]boxedLabel{}
	for _, listed := range l.listings {
		for _, path := range listed.inputs {
			if !types.IsInterface(path.typ) || path.isSet || path.isVariadic || len(path.fields) > 0 {
				continue
			}
			for _, method := range l.methods[listed.function.Id()] {
				signature := method.Signature()
				isKnown := slices.ContainsFunc(found[signature], func(other boxedLabel) bool { return other.path.equals(path) })
				if !isKnown && l.keepsInterface(signature, path.argument) {
					found[signature] = append(found[signature], boxedLabel{path, listed.function})
				}
			}
		}
	}
	return found
}

// keepsInterface says whether there's a parameter at this position that's an interface, and never changes.
func (u *usage) keepsInterface(signature *types.Signature, at int) bool {
	parameters := signature.Params()
	return at >= 0 && at < parameters.Len() && types.IsInterface(parameters.At(at).Type()) && !u.isChanged(parameters.At(at))
}
