package lower

import "go/types"

// The list can't say how a recorder writes a number or a bool whose type has a String or an Error
// method. So such a label's text has the type's name, as in "netError(0)".

// typeMark is labels.stet's type_mark. It and the type's full name follow the text that's shown, to
// keep that apart from a string that looks the same, and from another type of the same name.
const typeMark = "\xff\x00type "

// isEnum counts a pointer's methods too, since a recorder can call those on its parameter.
func isEnum(typ types.Type) bool {
	if scalarKind(typ).Class != Number {
		return false
	}
	methods := types.NewMethodSet(types.NewPointer(typ))
	return methods.Lookup(nil, "String") != nil || methods.Lookup(nil, "Error") != nil
}

func (b *builder) enumText(v value, from origin) Operand {
	typ := types.Unalias(v.typ)
	if hasTypeParameter(typ) { // It may be a different type in each call.
		return b.unknown(stringType, origin{"a value of type " + typ.String(), from.at}).leaves[0]
	}
	name := types.TypeString(typ, func(pkg *types.Package) string {
		if pkg == b.pkg {
			return ""
		}
		return pkg.Name()
	})
	opened := b.compute(Concatenate, stringType, from, b.text(name+"("), b.asText(v, from).leaves[0])
	return b.compute(Concatenate, stringType, from, opened.leaves[0], b.text(")"+typeMark+typ.String())).leaves[0]
}
