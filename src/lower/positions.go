package lower

import (
	"go/ast"
	"go/types"
	"slices"
)

// A label such as tags[0] may be read from a list that's passed on, as in f(tags...). A slice of that
// item type then has a set for it, which has the label's text for each of its first items.

// view is one way to read the items of a slice.
type view struct {
	path   argumentPath
	length int
}

func (v view) isFor(path argumentPath) bool {
	return types.Identical(v.path.typ, path.typ) && slices.Equal(v.path.fields, path.fields) &&
		v.path.isEnum == path.isEnum
}

// findViews leaves out recorders that are never given a whole slice, so that they cost nothing.
func (s *Source) findViews(listings []listing) (views []view) {
	isSpread := map[string]bool{}
	for node := range s.info.Types {
		if call, isCall := node.(*ast.CallExpr); isCall && call.Ellipsis.IsValid() && calleeName(call.Fun) != nil {
			isSpread[calleeName(call.Fun).Name] = true
		}
	}
	for _, listed := range listings {
		for _, path := range listed.inputs {
			position := listed.positionOf(path)
			if !path.isVariadic || path.isSet || position >= maxItems || !isSpread[listed.function.Name()] {
				continue
			}
			at := slices.IndexFunc(views, func(each view) bool { return each.isFor(path) })
			if at < 0 {
				at, views = len(views), append(views, view{path: path})
			}
			views[at].length = max(views[at].length, position+1)
		}
	}
	return views
}

func (l listing) positionOf(variadic argumentPath) int {
	return variadic.argument - (l.function.Signature().Params().Len() - 1)
}

func (l *lowering) viewsOf(typ types.Type) (views []view) {
	list, isSlice := typ.Underlying().(*types.Slice)
	if !isSlice || len(l.views) == 0 || hasTypeParameter(list) {
		return nil
	}
	for _, each := range l.views {
		_, isBasic := list.Elem().Underlying().(*types.Basic)
		if types.IdenticalIgnoreTags(list.Elem(), each.path.typ) || isBasic && isTypeParameter(each.path.typ) {
			views = append(views, each)
		}
	}
	return views
}

// spreadLabel reads a label from a slice that's passed whole. If that's lost, the item may be any.
func (b *builder) spreadLabel(listed listing, path argumentPath, call invocation, from origin) Operand {
	anyItem := func() Operand {
		return b.labelOf(b.unknown(path.typ, origin{"a slice that's passed to " + nameOf(listed.function), from.at}), path, from)
	}
	last := len(call.arguments) - 1
	typ, position := call.signature.Params().At(last).Type(), listed.positionOf(path)
	views := b.viewsOf(typ)
	at := slices.IndexFunc(views, func(each view) bool { return each.isFor(path) && position < each.length })
	if at < 0 {
		return anyItem()
	}

	sets := b.setsOf(call.arguments[last], typ, from)
	list := sets[len(sets)-len(views)+at]
	found := b.produce(Step{Action: ItemAt, Index: position, Inputs: []Operand{list}}, boolKind, textKind)
	b.when(Equal, found[0], zero, func() { b.assign(found[1:], []Operand{anyItem()}) }, func() {})
	return found[1]
}
