package lower

import (
	"go/ast"
	"go/token"
	"go/types"
)

func (b *builder) forStatement(s *ast.ForStmt, label string) {
	head, body, post, end := &block{}, &block{}, &block{}, &block{}
	b.statement(s.Init)
	b.startLoop(head)
	if s.Cond != nil {
		b.condition(s.Cond, body, end)
	}
	b.start(body)
	b.inside(enclosing{label: label, end: end, next: post}, s.Body.List)
	b.start(post)
	b.statement(s.Post)
	b.jump(head)
	b.start(end)
}

// rangeStatement takes any of the items, any number of times, and in any order.
func (b *builder) rangeStatement(s *ast.RangeStmt, label string) {
	head, body, end := &block{}, &block{}, &block{}
	whole := b.snapshot(b.rangedOver(s))
	b.startLoop(head)
	if shapeOf[*types.Chan](whole.typ) != nil || shapeOf[*types.Signature](whole.typ) != nil {
		b.yield()
	}
	b.jump(body, end)
	b.start(body)
	places := b.places([]ast.Expr{s.Key, s.Value})
	b.storeAll(places, b.anyItem(whole, places, origin{"an item of " + describe(s.X).what, s.X.Pos()}))
	hasIterator := shapeOf[*types.Signature](whole.typ) != nil
	if hasIterator {
		b.dependOn(unseenCode{})
	}
	b.inside(enclosing{label: label, end: end, next: head, hasIterator: hasIterator}, s.Body.List)
	b.jump(head)
	b.start(end)
}

// rangedOver gives an array's length if only its indexes are used. Go may not evaluate the array
// then, so the loop runs even if that would panic.
func (b *builder) rangedOver(s *ast.RangeStmt) value {
	array := shapeOf[*types.Array](pointee(b.info.TypeOf(s.X)))
	if array == nil || !isBlank(s.Value) {
		return b.expression(s.X)
	}
	b.aside(func() { b.expression(s.X) })
	return scalar(intType, number(int(array.Len())))
}

// anyItem returns a key and a value for a range's two places.
func (b *builder) anyItem(whole value, places []*place, from origin) []value {
	item := make([]value, 2)
	if mayBeTable(whole.typ) {
		item[0], item[1] = b.anyEntry(whole, from)
		return item
	}
	for i, target := range places {
		switch {
		case target == nil:
			item[i] = zeroOf(intType)
		case types.IsInterface(target.typ):
			item[i] = b.unknown(rangeTypes(whole.typ)[i], from) // Storing it may expose its type.
		default:
			b.noteConversion(rangeTypes(whole.typ)[i], target.typ)
			item[i] = b.unknown(target.typ, from)
		}
	}
	if scalarKind(whole.typ).Class == Number {
		item[0] = b.unknown(whole.typ, from)
		b.assume(AtMost, zero, item[0].leaves[0])
		b.assume(Less, item[0].leaves[0], whole.leaves[0])
	}
	return item
}

// rangeTypes returns the types of the one or two values that a range gives on each turn.
func rangeTypes(typ types.Type) []types.Type {
	if channel := shapeOf[*types.Chan](typ); channel != nil {
		return []types.Type{channel.Elem()}
	}
	if iterator := shapeOf[*types.Signature](typ); iterator != nil {
		return partsOf(shapeOf[*types.Signature](iterator.Params().At(0).Type()).Params())
	}
	switch basic := shapeOf[*types.Basic](typ); {
	case basic == nil:
		key, item := itemTypes(typ)
		return []types.Type{key, item}
	case basic.Info()&types.IsString != 0:
		return []types.Type{intType, types.Typ[types.Rune]}
	}
	return []types.Type{typ}
}

func (b *builder) labeled(s *ast.LabeledStmt) {
	b.startLoop(b.label(s.Label))
	b.breakable(s.Stmt, s.Label.Name)
}

func (b *builder) label(name *ast.Ident) *block {
	if b.labels[name.Name] == nil {
		b.labels[name.Name] = &block{}
	}
	return b.labels[name.Name]
}

// breakable lowers any statement, and gives its label to one that break can leave.
func (b *builder) breakable(s ast.Stmt, label string) {
	switch s := s.(type) {
	case *ast.ForStmt:
		b.forStatement(s, label)
	case *ast.RangeStmt:
		b.rangeStatement(s, label)
	case *ast.SwitchStmt:
		b.switchStatement(s, label)
	case *ast.TypeSwitchStmt:
		b.typeSwitch(s, label)
	case *ast.SelectStmt:
		b.selectStatement(s, label)
	default:
		b.statement(s)
	}
}

func (b *builder) typeSwitch(s *ast.TypeSwitchStmt, label string) {
	b.statement(s.Init)
	var asserted ast.Expr
	switch guard := s.Assign.(type) {
	case *ast.AssignStmt:
		asserted = guard.Rhs[0]
	case *ast.ExprStmt:
		asserted = guard.X
	}
	subject := ast.Unparen(asserted).(*ast.TypeAssertExpr).X
	b.expression(subject)

	end, hasDefault := &block{}, false
	var paths []func()
	for _, node := range s.Body.List {
		clause := node.(*ast.CaseClause)
		hasDefault = hasDefault || clause.List == nil
		for _, asserted := range clause.List {
			b.assertType(subject, asserted)
		}
		paths = append(paths, func() {
			if variable, ok := b.info.Implicits[clause].(*types.Var); ok {
				b.store(b.variable(variable), b.unknown(variable.Type(), describe(subject)))
			}
			b.inside(enclosing{label: label, end: end}, clause.Body)
		})
	}
	if !hasDefault {
		paths = append(paths, func() {})
	}
	b.either(paths...)
	b.start(end)
}

// Go evaluates every clause's channel, and every value to send, whichever clause it then takes.
func (b *builder) selectStatement(s *ast.SelectStmt, label string) {
	end := &block{}
	var paths []func()
	for _, node := range s.Body.List {
		clause := node.(*ast.CommClause)
		receive := func() {}
		if assignment, ok := clause.Comm.(*ast.AssignStmt); ok {
			received := b.expressions(assignment.Rhs)
			receive = func() { b.storeAll(b.places(assignment.Lhs), received) }
		} else {
			b.statement(clause.Comm)
		}
		paths = append(paths, func() {
			b.wait()
			receive()
			b.inside(enclosing{label: label, end: end}, clause.Body)
		})
	}
	b.either(paths...)
	b.start(end)
}

func (b *builder) branchStatement(s *ast.BranchStmt) {
	if s.Tok == token.GOTO {
		b.jump(b.label(s.Label))
	} else {
		b.leave(s)
	}
}
