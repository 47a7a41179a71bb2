package lower

import (
	"go/ast"
	"go/types"
	"slices"
)

var anyType = types.Universe.Lookup("any").Type()

// withoutTypes leaves out the first argument of make or new.
func (s *Source) withoutTypes(arguments []ast.Expr) []ast.Expr {
	return slices.DeleteFunc(slices.Clone(arguments), func(e ast.Expr) bool { return s.info.Types[e].IsType() })
}

func (b *builder) builtin(name string, e *ast.CallExpr, arguments []value) []value {
	typ, from := b.info.TypeOf(e), describe(e)
	switch {
	case name == "len":
		return []value{b.length(arguments[0], from)}
	case name == "make" || name == "new":
		return []value{scalar(typ, someObject)}
	case (name == "min" || name == "max") && scalarKind(typ).Class == Number:
		return []value{b.extreme(name == "max", typ, arguments)}
	case name == "panic":
		b.convert(arguments[0], anyType, from)
		b.stop()
	case name == "append" && !e.Ellipsis.IsValid():
		_, itemType := itemTypes(typ)
		for _, item := range arguments[1:] {
			b.convert(item, itemType, from)
		}
	}
	if results, isTuple := typ.(*types.Tuple); isTuple {
		return b.unknownResults(results, from)
	}
	return []value{b.unknown(typ, from)}
}

func (b *builder) extreme(isMax bool, typ types.Type, arguments []value) value {
	best := b.snapshot(value{typ, arguments[0].leaves})
	for _, other := range arguments[1:] {
		low, high := other.leaves[0], best.leaves[0]
		if isMax {
			low, high = high, low
		}
		b.when(Less, low, high, func() { b.assign(best.leaves, other.leaves) }, func() {})
	}
	return best
}
