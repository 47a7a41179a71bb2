package lower

import (
	"go/ast"
	"go/types"
)

// compositeLiteral also takes one whose "&" has been left out, inside another.
func (b *builder) compositeLiteral(e *ast.CompositeLit) value {
	typ := b.info.TypeOf(e)
	var built value
	if shape := shapeOf[*types.Struct](pointee(typ)); shape != nil {
		built = b.structLiteral(e, shape)
	} else {
		built = b.collectionLiteral(e, pointee(typ))
	}
	if isPointer(typ) {
		return scalar(typ, someObject)
	}
	return b.convert(built, typ, describe(e))
}

func (b *builder) collectionLiteral(e *ast.CompositeLit, typ types.Type) value {
	keyType, itemType := itemTypes(typ)
	for _, element := range e.Elts {
		if keyed, isKeyed := element.(*ast.KeyValueExpr); isKeyed {
			b.convert(b.expression(keyed.Key), keyType, describe(keyed.Key))
			element = keyed.Value
		}
		b.convert(b.expression(element), itemType, describe(element))
	}
	return scalar(typ, someObject)
}

// itemTypes takes anything that can be indexed.
func itemTypes(typ types.Type) (key, item types.Type) {
	if shape := shapeOf[*types.Map](typ); shape != nil {
		return shape.Key(), shape.Elem()
	}
	if shape := shapeOf[*types.Slice](typ); shape != nil {
		return intType, shape.Elem()
	}
	if shape := shapeOf[*types.Array](pointee(typ)); shape != nil {
		return intType, shape.Elem()
	}
	return intType, types.Typ[types.Byte]
}

// indexed evaluates the two parts of an index expression.
func (b *builder) indexed(e *ast.IndexExpr) (whole, key value) {
	whole = b.expression(e.X)
	keyType, _ := itemTypes(whole.typ)
	return whole, b.convert(b.expression(e.Index), keyType, describe(e.Index))
}
