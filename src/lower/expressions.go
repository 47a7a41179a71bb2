package lower

import (
	"go/ast"
	"go/types"
)

// expressions evaluates a list, which may be one expression that has several values.
func (b *builder) expressions(list []ast.Expr) (values []value) {
	for _, e := range list {
		if call, isCall := ast.Unparen(e).(*ast.CallExpr); isCall && b.info.Types[e].Value == nil {
			values = append(values, b.call(call)...)
		} else if pair, isCommaOK := b.info.TypeOf(e).(*types.Tuple); isCommaOK {
			values = append(values, b.commaOK(ast.Unparen(e), pair)...)
		} else {
			values = append(values, b.expression(e))
		}
	}
	return values
}

func (b *builder) commaOK(e ast.Expr, pair *types.Tuple) []value {
	switch e := e.(type) {
	case *ast.UnaryExpr:
		b.expression(e.X)
		b.wait()
	case *ast.TypeAssertExpr:
		b.expression(e.X)
		b.assertType(e.X, e.Type)
	case *ast.IndexExpr:
		whole, key := b.indexed(e)
		item, isFound := b.lookUp(whole, key, describe(e))
		return []value{item, scalar(pair.At(1).Type(), isFound)}
	default:
		b.refuse(e)
	}
	return split(pair, b.unknown(pair, describe(e)).leaves)
}

func (b *builder) expression(e ast.Expr) value {
	typ := b.info.TypeOf(e)
	if known := b.info.Types[e].Value; known != nil {
		return b.constant(typ, known)
	}
	if b.info.Types[e].IsNil() {
		return scalar(types.Typ[types.UntypedNil], zero)
	}
	if b.isUnfinished && !isLiteral(e) && hasNode(e, b.isCall) {
		return zeroOf(typ)
	}
	if isCondition(e) {
		return scalar(types.Default(typ), b.truth(e))
	}

	switch e := e.(type) {
	case *ast.ParenExpr:
		return b.expression(e.X)
	case *ast.Ident, *ast.SelectorExpr, *ast.StarExpr, *ast.IndexExpr:
		if function, isFunction := b.info.Uses[calleeName(e)].(*types.Func); isFunction {
			return b.functionValue(e, function)
		}
		return b.read(e)
	case *ast.IndexListExpr:
		return b.expression(e.X)
	case *ast.FuncLit:
		return b.functionLiteral(e)
	case *ast.CompositeLit:
		return b.compositeLiteral(e)
	case *ast.CallExpr:
		return b.call(e)[0]
	case *ast.UnaryExpr:
		return b.unary(e)
	case *ast.BinaryExpr:
		return b.operate(e.Op, b.expression(e.X), b.expression(e.Y), describe(e))
	case *ast.TypeAssertExpr:
		b.expression(e.X)
		b.assertType(e.X, e.Type)
		return b.unknown(typ, describe(e))
	case *ast.SliceExpr:
		return b.slice(e)
	}
	b.refuse(e)
	return zeroOf(typ)
}

// calleeName returns the f of f, x.f or f[T], and nil for any other expression.
func calleeName(e ast.Expr) *ast.Ident {
	switch e := ast.Unparen(e).(type) {
	case *ast.Ident:
		return e
	case *ast.SelectorExpr:
		return e.Sel
	case *ast.IndexExpr:
		return calleeName(e.X)
	case *ast.IndexListExpr:
		return calleeName(e.X)
	}
	return nil
}

// describe names an expression whose value isn't followed.
func describe(e ast.Expr) origin { return origin{"`" + types.ExprString(e) + "`", e.Pos()} }
