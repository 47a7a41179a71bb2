package lower

import (
	"go/ast"
	"go/token"
	"go/types"
)

var arithmetic = map[token.Token]Operation{
	token.ADD: Add, token.SUB: Subtract, token.MUL: Multiply,
	token.QUO: Divide, token.REM: Remainder, token.AND: BitAnd,
}

var assignmentOperators = map[token.Token]token.Token{
	token.ADD_ASSIGN: token.ADD, token.SUB_ASSIGN: token.SUB, token.MUL_ASSIGN: token.MUL,
	token.QUO_ASSIGN: token.QUO, token.REM_ASSIGN: token.REM, token.AND_ASSIGN: token.AND,
	token.INC: token.ADD, token.DEC: token.SUB,
}

var (
	stringType = types.Typ[types.String]
	intType    = types.Typ[types.Int]
)

func (b *builder) compute(operation Operation, typ types.Type, from origin, inputs ...Operand) value {
	from.what += ", which has too many values to list"
	step := Step{Action: Compute, Name: string(operation), Index: b.originIndex(from), Inputs: inputs}
	return value{typ, b.produce(step, scalarKind(typ))}
}

// operate applies a binary operator that isn't a condition.
func (b *builder) operate(operator token.Token, x, y value, from origin) value {
	operation, isFollowed := arithmetic[operator]
	switch class := scalarKind(x.typ).Class; {
	case class == Text:
		return b.compute(Concatenate, x.typ, from, x.leaves[0], y.leaves[0])
	case class == Number && isFollowed:
		return b.compute(operation, x.typ, from, x.leaves[0], y.leaves[0])
	}
	return b.unknown(x.typ, from)
}

// update lowers a statement such as "x += y" or "x++", which has no operand.
func (b *builder) update(target ast.Expr, operator token.Token, operand ast.Expr) {
	updated := b.place(target)
	y := scalar(updated.typ, one)
	if operand != nil {
		y = b.expression(operand)
	}
	b.store(updated, b.operate(assignmentOperators[operator], b.load(updated), y, describe(target)))
}

func (b *builder) unary(e *ast.UnaryExpr) value {
	if e.Op == token.AND {
		return b.addressOf(b.place(e.X))
	}
	x := b.expression(e.X)
	switch e.Op {
	case token.ADD:
		return x
	case token.ARROW:
		b.wait()
	case token.SUB:
		return b.operate(token.SUB, zeroOf(x.typ), x, describe(e))
	}
	return b.unknown(b.info.TypeOf(e), describe(e))
}

func (b *builder) slice(e *ast.SliceExpr) value {
	typ, whole := b.info.TypeOf(e), b.expression(e.X)
	bound := func(e ast.Expr, otherwise func() Operand) Operand {
		if e == nil {
			return otherwise()
		}
		return b.convert(b.expression(e), intType, describe(e)).leaves[0]
	}
	isText := scalarKind(whole.typ) == textKind
	low := bound(e.Low, func() Operand { return zero })
	high := bound(e.High, func() Operand { return b.length(whole, describe(e)).leaves[0] })
	bound(e.Max, func() Operand { return zero })
	if !isText {
		return value{typ, append(b.unknown(typ, describe(e)).leaves, b.slicedSets(whole, describe(e))...)}
	}
	return b.compute(Slice, types.Default(typ), describe(e), whole.leaves[0], low, high)
}

func (b *builder) length(v value, from origin) value {
	if scalarKind(v.typ) == textKind {
		return b.compute(Length, intType, from, v.leaves[0])
	}
	size := b.unknown(intType, from)
	b.assume(AtMost, zero, size.leaves[0])
	return size
}

// asText writes a string, an integer or a bool as fmt's %v would if it had no methods.
func (b *builder) asText(v value, from origin) value {
	switch kind := scalarKind(v.typ); {
	case v.isNil():
		return scalar(stringType, b.text("<nil>"))
	case kind == textKind:
		return value{stringType, v.leaves}
	case kind == boolKind:
		word := b.newSlots(textKind)
		b.when(Equal, v.leaves[0], one,
			func() { b.assign(word, []Operand{b.text("true")}) },
			func() { b.assign(word, []Operand{b.text("false")}) })
		return value{stringType, word}
	case kind.Class == Number:
		return b.compute(Decimal, stringType, from, v.leaves[0])
	}
	return b.unknown(stringType, origin{"a value of type " + v.typ.String(), from.at})
}
