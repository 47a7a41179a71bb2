package lower

import (
	"go/ast"
	"go/types"
	"slices"
)

var anyType = types.Universe.Lookup("any").Type()

// withoutTypes leaves out the first argument of make or new.
func (s *Source) withoutTypes(arguments []ast.Expr) []ast.Expr {
	return slices.DeleteFunc(slices.Clone(arguments), func(e ast.Expr) bool { return s.info.Types[e].IsType() })
}

func (b *builder) builtin(name string, e *ast.CallExpr, arguments []value) []value {
	typ, from := b.info.TypeOf(e), describe(e)
	switch {
	case name == "len":
		return []value{b.length(arguments[0], from)}
	case name == "make":
		return []value{{typ, append([]Operand{someObject}, b.madeSets(typ, arguments, from)...)}}
	case name == "new":
		for _, first := range arguments {
			b.escape(first, from)
		}
		return []value{scalar(typ, someObject)}
	case (name == "min" || name == "max") && scalarKind(typ).Class == Number:
		return []value{b.extreme(name == "max", typ, arguments)}
	case name == "panic":
		b.convert(arguments[0], anyType, from)
		b.expose(anyType) // Another package may recover it.
		b.stop()
	case name == "append":
		if _, itemType := itemTypes(typ); !e.Ellipsis.IsValid() {
			for _, item := range arguments[1:] {
				b.convert(item, itemType, from)
			}
		}
		return []value{{typ, append(b.unknown(typ, from).leaves, b.appendedSets(e, arguments)...)}}
	case name == "delete" && len(arguments[0].sets()) > 0:
		b.changeMap(Delete, arguments[0], from, arguments[1].leaves[0])
	case name != "cap" && name != "print" && name != "println" && len(arguments) > 0:
		b.escape(arguments[0], from) // It's clear, copy or one of package unsafe's.
	}
	if results, isTuple := typ.(*types.Tuple); isTuple {
		return b.unknownResults(results, from)
	}
	return []value{b.unknown(typ, from)}
}

func (b *builder) extreme(isMax bool, typ types.Type, arguments []value) value {
	best := b.snapshot(value{typ, arguments[0].leaves})
	for _, other := range arguments[1:] {
		low, high := other.leaves[0], best.leaves[0]
		if isMax {
			low, high = high, low
		}
		b.when(Less, low, high, func() { b.assign(best.leaves, other.leaves) }, func() {})
	}
	return best
}
