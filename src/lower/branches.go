package lower

import (
	"go/ast"
	"go/token"
	"slices"
)

// enclosing is a statement that break or continue can leave.
type enclosing struct {
	label   string
	end     *block
	next    *block // where continue goes, in a loop
	through *block // where fallthrough goes, in a switch

	hasIterator bool // It's a range over a function, which goes on running when the loop is left.
}

func (b *builder) assume(comparison Comparison, x, y Operand) {
	b.emit(Step{Action: Assume, Name: string(comparison), Inputs: []Operand{x, y}})
}

func (b *builder) when(comparison Comparison, x, y Operand, yes, no func()) {
	b.either(func() {
		b.assume(comparison, x, y)
		yes()
	}, func() {
		b.assume(opposites[comparison], y, x)
		no()
	})
}

// These hold with the sides swapped.
var opposites = map[Comparison]Comparison{Equal: NotEqual, NotEqual: Equal, Less: AtMost, AtMost: Less}

func (b *builder) jumper(target *block) func() { return func() { b.jump(target) } }

// condition jumps to one of two blocks, having narrowed the values that it tested.
func (b *builder) condition(e ast.Expr, yes, no *block) {
	e = ast.Unparen(e)
	if !isCondition(e) || b.info.Types[e].Value != nil {
		b.when(Equal, b.expression(e).leaves[0], one, b.jumper(yes), b.jumper(no))
		return
	}
	if negation, isNegation := e.(*ast.UnaryExpr); isNegation {
		b.condition(negation.X, no, yes)
		return
	}

	binary, second := e.(*ast.BinaryExpr), &block{}
	switch binary.Op {
	case token.LAND:
		b.condition(binary.X, second, no)
	case token.LOR:
		b.condition(binary.X, yes, second)
	default:
		b.compare(binary.Op, b.expression(binary.X), b.expression(binary.Y), yes, no)
		return
	}
	b.start(second)
	b.condition(binary.Y, yes, no)
}

func isCondition(e ast.Expr) bool {
	switch e := e.(type) {
	case *ast.UnaryExpr:
		return e.Op == token.NOT
	case *ast.BinaryExpr:
		return e.Op.Precedence() <= token.EQL.Precedence() // comparisons, && and ||
	}
	return false
}

func (b *builder) compare(operator token.Token, x, y value, yes, no *block) {
	class := scalarKind(x.typ).Class
	isEquality := operator == token.EQL || operator == token.NEQ
	isFollowed := class == scalarKind(y.typ).Class && (class == Number || class == Text && isEquality)
	if !isFollowed && !x.isNil() && !y.isNil() {
		b.jump(yes, no)
		return
	}

	if operator == token.GTR || operator == token.GEQ {
		x, y = y, x
	}
	b.when(comparisons[operator], x.leaves[0], y.leaves[0], b.jumper(yes), b.jumper(no))
}

var comparisons = map[token.Token]Comparison{
	token.EQL: Equal, token.NEQ: NotEqual,
	token.LSS: Less, token.GTR: Less, token.LEQ: AtMost, token.GEQ: AtMost,
}

// truth turns a condition into a bool.
func (b *builder) truth(e ast.Expr) Operand {
	result := b.newSlots(boolKind)
	b.branch(e, func() { b.assign(result, []Operand{one}) }, func() { b.assign(result, []Operand{zero}) })
	return result[0]
}

func (b *builder) branch(test ast.Expr, then, otherwise func()) {
	yes, no, end := &block{}, &block{}, &block{}
	b.condition(test, yes, no)
	b.start(yes)
	then()
	b.jump(end)
	b.start(no)
	otherwise()
	b.start(end)
}

func (b *builder) switchStatement(s *ast.SwitchStmt, label string) {
	b.statement(s.Init)
	var tag value
	if s.Tag != nil {
		tag = b.expression(s.Tag)
	}

	bodies, end := make([]*block, len(s.Body.List)), &block{}
	unmatched := end
	for i, node := range s.Body.List {
		bodies[i] = &block{}
		cases := node.(*ast.CaseClause).List
		if cases == nil {
			unmatched = bodies[i]
		}
		for _, e := range cases {
			next := &block{}
			if s.Tag == nil {
				b.caseWithoutTag(e, bodies[i], next)
			} else {
				b.compare(token.EQL, tag, b.expression(e), bodies[i], next)
			}
			b.start(next)
		}
	}
	b.jump(unmatched)

	bodies = append(bodies, end)
	for i, node := range s.Body.List {
		b.start(bodies[i])
		b.inside(enclosing{label: label, end: end, through: bodies[i+1]}, node.(*ast.CaseClause).Body)
		b.jump(end)
	}
	b.start(end)
}

// Such a case is compared with true, so it may be an interface.
func (b *builder) caseWithoutTag(e ast.Expr, yes, no *block) {
	if scalarKind(b.info.TypeOf(e)) == boolKind {
		b.condition(e, yes, no)
		return
	}
	b.expression(e)
	b.jump(yes, no)
}

func (b *builder) inside(statement enclosing, body []ast.Stmt) {
	b.enclosing = append(b.enclosing, statement)
	b.statements(body)
	b.enclosing = b.enclosing[:len(b.enclosing)-1]
}

func (b *builder) leave(s *ast.BranchStmt) {
	for _, statement := range slices.Backward(b.enclosing) {
		if statement.hasIterator {
			b.wait()
		}
		target := statement.end
		switch s.Tok {
		case token.CONTINUE:
			target = statement.next
		case token.FALLTHROUGH:
			target = statement.through
		}
		if target != nil && (s.Label == nil || s.Label.Name == statement.label) {
			b.jump(target)
			return
		}
	}
	b.refuse(s)
}
