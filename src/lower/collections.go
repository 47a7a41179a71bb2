package lower

import (
	"go/ast"
	"go/types"
)

// compositeLiteral also takes one whose "&" has been left out, inside another.
func (b *builder) compositeLiteral(e *ast.CompositeLit) value {
	typ := b.info.TypeOf(e)
	var built value
	if shape := shapeOf[*types.Struct](pointee(typ)); shape != nil {
		if built = b.structLiteral(e, shape); !isTypeParameter(typ) {
			built.typ = typ // It isn't converted.
		}
	} else {
		built = b.collectionLiteral(e, pointee(typ))
	}
	if isPointer(typ) {
		return scalar(typ, someObject)
	}
	return b.pass(built, typ, describe(e))
}

func (b *builder) collectionLiteral(e *ast.CompositeLit, typ types.Type) value {
	keyType, itemType := itemTypes(typ)
	isMap := shapeOf[*types.Map](typ) != nil
	isTable := mayBeTable(b.info.TypeOf(e)) && b.newTableChecker().neverChanges(e)
	var rows []Row
	var elements []element
	key, from := number(-1), describe(e)
	for _, part := range e.Elts {
		if keyed, isKeyed := part.(*ast.KeyValueExpr); !isKeyed {
			key = number(int(key.Constant.Int64()) + 1)
		} else if part = keyed.Value; !isMap {
			key = b.constant(intType, b.info.Types[keyed.Key].Value).leaves[0]
		} else if given := b.convert(b.expression(keyed.Key), keyType, describe(keyed.Key)); len(given.leaves) > 0 {
			key = given.leaves[0]
			isTable = isTable && b.info.Types[keyed.Key].Value != nil
		}
		given := b.expression(part)
		if item := b.convert(given, itemType, describe(part)); isTable {
			rows = append(rows, b.newRow(key, item, from))
		}
		elements = append(elements, element{key, given})
	}

	if isTable && !isMap {
		rows, isTable = b.withGapsFilled(typ, rows, from)
	}
	made := scalar(typ, someObject)
	if isTable {
		made = b.newTable(typ, rows)
	}
	return value{typ, append(made.leaves, b.literalSets(typ, elements, from)...)}
}

// itemTypes takes anything that can be indexed.
func itemTypes(typ types.Type) (key, item types.Type) {
	if shape := shapeOf[*types.Map](typ); shape != nil {
		return shape.Key(), shape.Elem()
	}
	if shape := shapeOf[*types.Slice](typ); shape != nil {
		return intType, shape.Elem()
	}
	if shape := shapeOf[*types.Array](pointee(typ)); shape != nil {
		return intType, shape.Elem()
	}
	return intType, types.Typ[types.Byte]
}

// indexed evaluates the two parts of an index expression.
func (b *builder) indexed(e *ast.IndexExpr) (whole, key value) {
	whole = b.expression(e.X)
	keyType, _ := itemTypes(whole.typ)
	return whole, b.convert(b.expression(e.Index), keyType, describe(e.Index))
}
