package lower

import (
	"go/ast"
	"go/types"
	"slices"
)

// readers finds out whether a map, a slice or an array can ever be changed, by following it to each
// of its uses. Any use that isn't listed here counts as a change.
type readers struct {
	*lowering
	visited map[*types.Var]bool
}

func (l *lowering) readers() readers { return readers{l, map[*types.Var]bool{}} }

// onlyRead says whether every collection in an expression's value, at any depth, is left alone.
func (r readers) onlyRead(e ast.Expr) bool {
	if !holdsCollection(r.info.TypeOf(e)) {
		return true
	}
	switch parent := r.parents[e].(type) {
	case *ast.ParenExpr:
		return r.onlyRead(parent)
	case *ast.BinaryExpr:
		return true
	case *ast.IndexExpr:
		return parent.X == e && r.accessOf(parent) == read && r.onlyRead(parent)
	case *ast.SelectorExpr:
		selection := r.info.Selections[parent]
		return selection != nil && selection.Kind() == types.FieldVal && r.onlyRead(parent)
	case *ast.RangeStmt:
		return parent.X != e || r.itemsOnlyRead(parent)
	case *ast.AssignStmt, *ast.ValueSpec:
		return r.targetOf(e) == nil || r.targetOnlyRead(r.targetOf(e))
	case *ast.KeyValueExpr:
		return parent.Value == e && r.elementOnlyRead(parent)
	case *ast.CompositeLit:
		return r.elementOnlyRead(e)
	case *ast.CallExpr:
		return r.argumentOnlyRead(parent, slices.Index(parent.Args, e))
	}
	return false
}

func holdsCollection(typ types.Type) bool {
	switch shape := typ.Underlying().(type) {
	case *types.Map, *types.Slice, *types.Array:
		return true
	case *types.Tuple:
		return holdsCollection(shape.At(0).Type()) // It's a comma-ok.
	case *types.Struct:
		for field := range shape.Fields() {
			if holdsCollection(field.Type()) {
				return true
			}
		}
	}
	return false
}

func (r readers) itemsOnlyRead(loop *ast.RangeStmt) bool {
	key, item := itemTypes(r.info.TypeOf(loop.X))
	return !holdsCollection(key) && (!holdsCollection(item) || r.targetOnlyRead(loop.Value))
}

func (r readers) targetOnlyRead(target ast.Expr) bool {
	if isBlank(target) {
		return true
	}
	name, _ := target.(*ast.Ident)
	variable, isVariable := r.info.ObjectOf(name).(*types.Var)
	return isVariable && r.variableOnlyRead(variable)
}

func (r readers) variableOnlyRead(v *types.Var) bool {
	if !holdsCollection(v.Type()) || r.isResult[v] || isGlobal(v) && r.isPublic(v) {
		return false
	}
	if r.visited[v] {
		return true
	}
	r.visited[v] = true
	return !slices.ContainsFunc(r.uses[v], func(use *ast.Ident) bool { return !r.onlyRead(use) })
}

// An element that's put in an interface, or behind a pointer, is out of sight from then on.
func (r readers) elementOnlyRead(element ast.Expr) bool {
	literal := r.parents[element].(*ast.CompositeLit)
	typ := r.info.TypeOf(literal)
	_, wanted := itemTypes(typ)
	if shape, isStruct := typ.Underlying().(*types.Struct); isStruct {
		wanted = shape.Field(fieldIndex(shape, literal, slices.Index(literal.Elts, element))).Type()
	}
	return holdsCollection(typ) && holdsCollection(wanted) && r.onlyRead(literal)
}

var readingFunctions = []string{"slices.Contains", "slices.Index", "strings.Join"}

func (r readers) argumentOnlyRead(call *ast.CallExpr, position int) bool {
	switch callee := r.info.Uses[calleeName(call.Fun)].(type) {
	case *types.Builtin:
		return callee.Name() == "len" || callee.Name() == "cap"
	case *types.Func:
		if slices.Contains(readingFunctions, callee.FullName()) {
			return true
		}
		declared, used := callee.Origin().Signature(), r.info.TypeOf(call.Fun)
		isPacked := declared.Variadic() && !call.Ellipsis.IsValid() && position >= declared.Params().Len()-1
		return r.declarations[callee] != nil && !isGeneric(declared) && types.Identical(declared, used) &&
			!isPacked && r.variableOnlyRead(declared.Params().At(position))
	}
	return false
}
