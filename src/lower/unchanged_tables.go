package lower

import (
	"go/ast"
	"go/types"
	"slices"
)

// tableChecker finds out whether a map, a slice or an array can ever be changed, by following it to each
// of its uses. Any use that isn't listed here counts as a change.
//
// A table's items are taken to be known, so no collection inside one may change either. That's more than
// readChecker asks. But a table may be kept in other variables and literals, which readChecker refuses.
type tableChecker struct {
	*lowering
	visited map[*types.Var]bool
}

func (l *lowering) newTableChecker() tableChecker { return tableChecker{l, map[*types.Var]bool{}} }

// neverChanges says whether every collection in an expression's value, at any depth, is left alone.
func (c tableChecker) neverChanges(e ast.Expr) bool {
	if !holdsCollection(c.info.TypeOf(e)) {
		return true
	}
	switch parent := c.parents[e].(type) {
	case *ast.ParenExpr:
		return c.neverChanges(parent)
	case *ast.BinaryExpr:
		return true
	case *ast.IndexExpr:
		return parent.X == e && c.accessOf(parent) == read && c.neverChanges(parent)
	case *ast.SelectorExpr:
		selection := c.info.Selections[parent]
		return selection != nil && selection.Kind() == types.FieldVal && c.neverChanges(parent)
	case *ast.RangeStmt:
		return parent.X != e || c.itemsNeverChange(parent)
	case *ast.AssignStmt, *ast.ValueSpec:
		return c.targetOf(e) == nil || c.targetNeverChanges(c.targetOf(e))
	case *ast.KeyValueExpr:
		return parent.Value == e && c.elementNeverChanges(parent)
	case *ast.CompositeLit:
		return c.elementNeverChanges(e)
	case *ast.CallExpr:
		return c.argumentNeverChanges(parent, slices.Index(parent.Args, e))
	}
	return false
}

func holdsCollection(typ types.Type) bool {
	switch shape := typ.Underlying().(type) {
	case *types.Map, *types.Slice, *types.Array:
		return true
	case *types.Tuple:
		return holdsCollection(shape.At(0).Type()) // It's a comma-ok.
	case *types.Struct:
		for field := range shape.Fields() {
			if holdsCollection(field.Type()) {
				return true
			}
		}
	}
	return false
}

func (c tableChecker) itemsNeverChange(loop *ast.RangeStmt) bool {
	key, item := itemTypes(c.info.TypeOf(loop.X))
	return !holdsCollection(key) && (!holdsCollection(item) || c.targetNeverChanges(loop.Value))
}

func (c tableChecker) targetNeverChanges(target ast.Expr) bool {
	if isBlank(target) {
		return true
	}
	name, _ := target.(*ast.Ident)
	variable, isVariable := c.info.ObjectOf(name).(*types.Var)
	return isVariable && c.variableNeverChanges(variable)
}

func (c tableChecker) variableNeverChanges(v *types.Var) bool {
	if !holdsCollection(v.Type()) || c.isResult[v] || isGlobal(v) && c.isPublic(v) {
		return false
	}
	if c.visited[v] {
		return true
	}
	c.visited[v] = true
	return !slices.ContainsFunc(c.uses[v], func(use *ast.Ident) bool { return !c.neverChanges(use) })
}

// An element that's put in an interface, or behind a pointer, is out of sight from then on.
func (c tableChecker) elementNeverChanges(element ast.Expr) bool {
	literal := c.parents[element].(*ast.CompositeLit)
	typ := c.info.TypeOf(literal)
	_, wanted := itemTypes(typ)
	if shape, isStruct := typ.Underlying().(*types.Struct); isStruct {
		wanted = shape.Field(fieldIndex(shape, literal, slices.Index(literal.Elts, element))).Type()
	}
	return holdsCollection(typ) && holdsCollection(wanted) && c.neverChanges(literal)
}

var readingFunctions = []string{"slices.Contains", "slices.Index", "strings.Join"}

func (c tableChecker) argumentNeverChanges(call *ast.CallExpr, position int) bool {
	switch callee := c.info.Uses[calleeName(call.Fun)].(type) {
	case *types.Builtin:
		return callee.Name() == "len" || callee.Name() == "cap"
	case *types.Func:
		if slices.Contains(readingFunctions, callee.FullName()) {
			return true
		}
		declared, used := callee.Origin().Signature(), c.info.TypeOf(call.Fun)
		if c.declarations[callee] == nil || isGeneric(declared) || !types.Identical(declared, used) {
			return false
		}
		parameter, isPacked := parameterAt(declared, position, call.Ellipsis.IsValid())
		return !isPacked && c.variableNeverChanges(parameter)
	}
	return false
}
