package lower

import (
	"go/ast"
	"go/token"
	"go/types"
)

// follow adds the edges for all that moves a counter, except in calls of functions. A function
// literal has an instance of its own.
func (i *instance) follow(syntax ast.Node) bool {
	switch s := syntax.(type) {
	case *ast.FuncLit:
		return s == i.syntax
	case *ast.AssignStmt:
		for at, moved := range i.valuesOf(s.Rhs) {
			i.assign(s.Lhs[at], moved)
		}
	case *ast.ValueSpec:
		for at, moved := range i.valuesOf(s.Values) {
			i.assign(s.Names[at], moved)
		}
	case *ast.ReturnStmt:
		for at, moved := range i.valuesOf(s.Results) {
			i.put(i.variable(i.signature.Results().At(at)), moved)
		}
	case *ast.RangeStmt:
		for at, target := range []ast.Expr{s.Key, s.Value} {
			if !isBlank(target) {
				i.assign(target, i.lostAs(rangeTypes(i.info.TypeOf(s.X))[at]))
			}
		}
	case *ast.SendStmt:
		i.put(i.lostAs(shapeOf[*types.Chan](i.info.TypeOf(s.Chan)).Elem()), i.valueOf(s.Value))
	case *ast.TypeSwitchStmt:
		for _, clause := range s.Body.List {
			if variable := i.info.Implicits[clause]; variable != nil {
				asserted := ast.Unparen(s.Assign.(*ast.AssignStmt).Rhs[0]).(*ast.TypeAssertExpr)
				i.put(i.variable(variable), i.valueOf(asserted.X))
			}
		}
	case *ast.TypeAssertExpr:
		if s.Type != nil {
			i.put(i.resultOf(s, 0, i.info.TypeOf(s.Type)), i.valueOf(s.X))
		}
	case *ast.SliceExpr:
		i.put(i.valueOf(s), i.valueOf(s.X))
	case *ast.IndexExpr:
		if i.accessOf(s) == written {
			keyType, _ := itemTypes(i.info.TypeOf(s.X))
			i.put(i.lostAs(keyType), i.valueOf(s.Index))
		}
	case *ast.CompositeLit:
		i.followLiteral(s)
	case *ast.CallExpr:
		i.followBuiltin(s)
	}
	return true
}

func (i *instance) assign(target ast.Expr, moved held) {
	if !isBlank(target) && moved.typ != nil { // The guard of a type switch has no type.
		i.put(i.valueOf(target), moved)
	}
}

func (i *instance) followLiteral(e *ast.CompositeLit) {
	made := i.valueOf(e)
	if target := i.targetOf(e); i.mayBeCounter(made.typ) && i.valueOf(target).isIndirect {
		made.isHollow = true // Counters that are reset, as by *c = counter{}, stay separate.
	}
	keyType, itemType := itemTypes(pointee(made.typ))
	for position, element := range e.Elts {
		if keyed, isKeyed := element.(*ast.KeyValueExpr); isKeyed {
			if element = keyed.Value; shapeOf[*types.Map](pointee(made.typ)) != nil {
				i.put(i.lostAs(keyType), i.valueOf(keyed.Key))
			}
		}
		part := i.lostAs(itemType)
		if shape := shapeOf[*types.Struct](pointee(made.typ)); shape != nil {
			part = i.fieldIn(made, fieldIndex(shape, e, position))
			part.isIndirect = false // Nothing else has the new struct yet.
		}
		i.put(part, i.valueOf(element))
	}
}

// followBuiltin covers conversions too.
func (i *instance) followBuiltin(e *ast.CallExpr) {
	if i.info.Types[e.Fun].IsType() {
		i.put(i.valueOf(e), i.valueOf(e.Args[0]))
	}
	builtin, isBuiltin := i.info.Uses[calleeName(e.Fun)].(*types.Builtin)
	if !isBuiltin {
		return
	}
	_, itemType := itemTypes(i.info.TypeOf(e))
	for at, argument := range i.valuesOf(i.withoutTypes(e.Args)) {
		switch builtin.Name() {
		case "len", "cap", "make", "copy", "clear", "delete", "print", "println":
		case "panic":
			i.put(i.lostAs(anyType), argument)
		case "append":
			if at > 0 {
				i.put(i.lostAs(itemType), argument)
				continue
			}
			fallthrough
		default:
			i.put(i.valueOf(e), argument)
		}
	}
}

// valuesOf takes a list, which may be one expression that has several values.
func (i *instance) valuesOf(list []ast.Expr) (values []held) {
	for _, e := range list {
		tuple, isTuple := i.info.TypeOf(e).(*types.Tuple)
		if !isTuple {
			values = append(values, i.valueOf(e))
		}
		for at := range tuple.Len() {
			values = append(values, i.resultOf(e, at, tuple.At(at).Type()))
		}
	}
	return values
}

func (i *instance) valueOf(e ast.Expr) held {
	typ := i.info.TypeOf(e)
	if !i.mayBeCounter(typ) {
		return held{node: i.lost, typ: typ, address: i.addressIn(e)}
	}
	switch e := ast.Unparen(e).(type) {
	case *ast.Ident:
		return i.variable(i.info.ObjectOf(e))
	case *ast.SelectorExpr:
		if selection := i.info.Selections[e]; selection != nil && selection.Kind() == types.FieldVal {
			return i.fieldsIn(i.valueOf(e.X), selection.Index())
		}
	case *ast.StarExpr:
		pointer := i.valueOf(e.X)
		if pointer.address != nil {
			return held{node: pointer.address.node, typ: typ, isIndirect: pointer.address.isIndirect}
		}
		return held{node: pointer.node, typ: typ, isIndirect: i.formOf(typ)&byValue != 0}
	case *ast.UnaryExpr:
		if e.Op == token.AND {
			return held{node: i.valueOf(e.X).node, typ: typ}
		}
	}
	return i.resultOf(e, 0, typ)
}

// addressIn takes an expression that isn't followed, and returns nil unless it's known to point to a
// place that is.
func (i *instance) addressIn(e ast.Expr) *held {
	switch e := ast.Unparen(e).(type) {
	case *ast.Ident:
		if v := i.info.Uses[e]; v != nil {
			return i.around(v).addresses[v]
		}
	case *ast.UnaryExpr:
		if e.Op == token.AND {
			if place := i.valueOf(e.X); i.mayBeCounter(place.typ) {
				return &place
			}
		}
	}
	return nil
}

type result struct {
	of ast.Expr
	at int
}

// resultOf gives an expression a node of its own if it makes a counter, or if `follow` or a call adds
// all of its sources.
func (i *instance) resultOf(e ast.Expr, at int, typ types.Type) held {
	e, isOwn := ast.Unparen(e), i.info.Types[e].Value != nil
	switch e := e.(type) {
	case *ast.CallExpr, *ast.TypeAssertExpr, *ast.SliceExpr, *ast.CompositeLit, *ast.BinaryExpr:
		isOwn = true
	case *ast.UnaryExpr:
		isOwn = e.Op != token.ARROW
	}
	if isOwn && i.mayBeCounter(typ) {
		return held{node: nodeIn(i.results, result{e, at}), typ: typ}
	}
	return i.lostAs(typ)
}

func (a *aliases) lostAs(typ types.Type) held { return held{node: a.lost, typ: typ} }
