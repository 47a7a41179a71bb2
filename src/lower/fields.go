package lower

import (
	"go/ast"
	"go/types"
	"strings"
)

// A struct in a local variable is followed exactly. One that's behind a pointer, or that comes from
// outside, is known only by its fields' cells. Every write to a field anywhere is added to the
// field's cell, so the cell has all that the field can hold in any struct.

// fieldKey is shared by structs whose fields have the same names, since Go converts between them.
type fieldKey struct {
	names string
	index int
}

type field struct {
	*types.Var
	key fieldKey
}

type fieldCell struct {
	key  fieldKey
	kind Kind
}

func fieldOf(shape *types.Struct, index int) *field {
	var names []string
	for each := range shape.Fields() {
		names = append(names, each.Id())
	}
	return &field{shape.Field(index), fieldKey{strings.Join(names, " "), index}}
}

// noteConversion finds the named structs whose fields may be reached as another type's.
func (l *lowering) noteConversion(from, to types.Type) {
	isBoxing := types.IsInterface(to) && !isTypeParameter(to)
	if a, b := namedOwner(from), namedOwner(to); a != b && !isBoxing {
		l.converted[a], l.converted[b] = true, true
	}
}

// namedOwner returns nil unless a type, or what it points to, has a name. It leaves out type arguments.
func namedOwner(typ types.Type) *types.Named {
	if named, isNamed := types.Unalias(pointee(typ)).(*types.Named); isNamed {
		return named.Origin()
	}
	return nil
}

// selectField goes through a pointer if it has to.
func (b *builder) selectField(p place, index int) place {
	if isPointer(p.typ) {
		p = place{typ: pointee(p.typ), from: p.from}
	}
	shape := shapeOf[*types.Struct](p.typ)
	selected := place{typ: shape.Field(index).Type(), storage: p.storage, field: fieldOf(shape, index), from: p.from}
	if p.storage == inMemory {
		return selected
	}

	start := 0
	for before := range index {
		start += len(kindsOf(shape.Field(before).Type()))
	}
	end := start + len(kindsOf(selected.typ))
	if p.storage == inSlots {
		selected.slots = p.slots[start:end]
	}
	if p.cells != nil {
		selected.cells = p.cells[start:end]
	}
	return selected
}

func (b *builder) selectFields(p place, path []int) place {
	for _, index := range path {
		p = b.selectField(p, index)
	}
	return p
}

// cellOf returns false for a field that isn't followed. An embedded one isn't, since a promoted
// method may be given its address.
func (l *lowering) cellOf(f *field) (int, bool) {
	if f == nil || f.Pkg() != l.pkg || f.Embedded() || scalarKind(f.Type()).Class == Reference {
		return 0, false
	}
	key := fieldCell{f.key, scalarKind(f.Type())}
	if _, exists := l.fieldCells[key]; !exists {
		cell := l.newCells(origin{"field " + f.Name() + ", which keeps changing", f.Pos()}, key.kind)[0]
		l.program.Cells[cell].Starts = StartsZero // Anyone can make a zero struct.
		l.fieldCells[key] = cell
		if l.imports("unsafe") {
			l.openField(f, "which package unsafe can change")
		}
	}
	return l.fieldCells[key], true
}

func (b *builder) publish(f *field, v value) {
	if cell, isFollowed := b.cellOf(f); isFollowed {
		b.storeCell(cell, v.leaves[0])
	} else if f != nil && isTypeParameter(f.Type()) {
		b.openField(f, "which is generic")
	}
}

// openField notes that a field may be written in a way that isn't seen.
func (l *lowering) openField(f *field, why string) {
	if f == nil {
		return
	}
	if _, isOpen := l.openFields[f.key]; !isOpen {
		l.openFields[f.key] = l.originIndex(origin{"field " + f.Name() + ", " + why, f.Pos()})
	}
}

func (l *lowering) markOpenFields() {
	for key, cell := range l.fieldCells {
		if from, isOpen := l.openFields[key.key]; isOpen {
			l.program.Cells[cell] = Cell{key.kind, StartsUnknown, from}
		}
	}
}

func (b *builder) addressOf(p place) value {
	b.openField(p.field, "whose address is taken")
	return scalar(types.NewPointer(p.typ), someObject)
}

func (b *builder) structLiteral(e *ast.CompositeLit, shape *types.Struct) value {
	parts := make([]value, shape.NumFields())
	for i := range parts {
		parts[i] = zeroOf(shape.Field(i).Type())
	}
	for position, element := range e.Elts {
		i := fieldIndex(shape, e, position)
		if keyed, isKeyed := element.(*ast.KeyValueExpr); isKeyed {
			element = keyed.Value
		}
		parts[i] = b.convert(b.expression(element), parts[i].typ, describe(element))
		b.publish(fieldOf(shape, i), parts[i])
	}
	return value{shape, leavesOf(parts)}
}

// fieldIndex says which field is set by the element at this position in a literal.
func fieldIndex(shape *types.Struct, literal *ast.CompositeLit, position int) int {
	keyed, isKeyed := literal.Elts[position].(*ast.KeyValueExpr)
	if !isKeyed {
		return position
	}
	index := 0
	for shape.Field(index).Name() != keyed.Key.(*ast.Ident).Name {
		index++
	}
	return index
}
