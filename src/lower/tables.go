package lower

import (
	"go/ast"
	"go/types"
)

// A literal map, slice or array that's never changed becomes a table, and a reference to it is its
// number. These constants are the same as in program.stet and tables.stet.
const firstTable = 2

var (
	missing   = number(0)
	found     = number(1)
	notATable = number(2)
)

// newRow keeps each part of an item that isn't a constant in a cell. Call it as soon as the item has
// been evaluated, or the analysis has to track all of a table's items at once.
func (b *builder) newRow(key Operand, item value, from origin) Row {
	row, kinds := Row{Key: key.Constant}, kindsOf(item.typ)
	for i, leaf := range item.leaves {
		part := Item{Constant: leaf.Constant}
		if leaf.Constant == nil {
			part.Cell = b.newCells(from, kinds[i])[0]
			b.storeCell(part.Cell, leaf)
		}
		row.Items = append(row.Items, part)
	}
	return row
}

func (l *lowering) newTable(typ types.Type, rows []Row) value {
	l.program.Tables = append(l.program.Tables, Table{rows})
	return scalar(typ, number(firstTable+len(l.program.Tables)-1))
}

// mayBeTable says whether values of the type are looked up. A map's keys have to be followed.
func mayBeTable(typ types.Type) bool {
	switch shape := typ.Underlying().(type) {
	case *types.Map:
		return scalarKind(shape.Key()).Class != Reference
	case *types.Slice, *types.Array:
		return true
	}
	return false
}

// An array or a slice with more gaps than this isn't made a table.
const maxGaps = 1 << 16

// withGapsFilled adds the zero items that a literal array or slice leaves out.
func (b *builder) withGapsFilled(typ types.Type, rows []Row, from origin) (filled []Row, isSmall bool) {
	length, isGiven := int64(0), map[int64]bool{}
	if array, isArray := typ.Underlying().(*types.Array); isArray {
		length = array.Len()
	}
	for _, row := range rows {
		isGiven[row.Key.Int64()] = true
		length = max(length, row.Key.Int64()+1)
	}
	if length-int64(len(rows)) > maxGaps {
		return nil, false
	}
	_, itemType := itemTypes(typ)
	for key := range length {
		if !isGiven[key] {
			rows = append(rows, b.newRow(number(int(key)), zeroOf(itemType), from))
		}
	}
	return rows, true
}

// lookUp returns an item, and a leaf that's 1 if the key is there. If it isn't, the item is zero.
func (b *builder) lookUp(whole, key value, from origin) (item value, isFound Operand) {
	_, itemType := itemTypes(whole.typ)
	unknown := func() []Operand {
		return append(b.unknown(types.Typ[types.Bool], from).leaves, b.unknown(itemType, from).leaves...)
	}
	if !mayBeTable(whole.typ) {
		leaves := unknown()
		return value{itemType, leaves[1:]}, leaves[0]
	}

	reference := b.snapshot(whole).leaves
	if _, isArray := whole.typ.Underlying().(*types.Array); isArray {
		// A zero array has items, unlike a nil slice.
		b.when(Equal, reference[0], zero, func() { b.assign(reference, []Operand{someObject}) }, func() {})
	}
	kinds := append([]Kind{scalarKind(intType)}, kindsOf(itemType)...)
	leaves := b.produce(Step{Action: LookUp, Inputs: []Operand{reference[0], key.leaves[0]}}, kinds...)
	b.when(Equal, leaves[0], notATable, func() { b.assign(leaves, unknown()) }, func() {})
	return value{itemType, leaves[1:]}, leaves[0]
}

// anyEntry returns a key that the collection has, and its item.
func (b *builder) anyEntry(whole value, from origin) (key, item value) {
	keyType, _ := itemTypes(whole.typ)
	key = b.unknown(keyType, from)
	item, isFound := b.lookUp(whole, key, from)
	b.assume(Equal, isFound, found)
	return key, item
}

// index reads x[i]. An index that's out of range panics, but Go may make the statement's later
// calls first. So if there are any, the path has to go on, with the first item in place of the real one.
func (b *builder) index(e *ast.IndexExpr) value {
	whole, key := b.indexed(e)
	item, isFound := b.lookUp(whole, key, describe(e))
	switch {
	case shapeOf[*types.Map](whole.typ) != nil:
	case !b.hasLater(e, b.calls):
		b.assume(Equal, isFound, found)
	default:
		b.when(Equal, isFound, missing, func() {
			first, _ := b.lookUp(whole, zeroOf(intType), describe(e))
			b.assign(item.leaves, first.leaves)
		}, func() {})
	}
	return item
}

func (u *usage) isCall(node ast.Node) bool {
	call, isCall := node.(*ast.CallExpr)
	return isCall && !u.info.Types[call.Fun].IsType()
}

// containsItem lowers slices.Contains. It may always be false, which restricts nothing.
func (b *builder) containsItem(whole value, wanted Operand, from origin) value {
	result := b.snapshot(zeroOf(types.Typ[types.Bool]))
	b.either(func() {}, func() {
		_, item := b.anyEntry(whole, from)
		b.assume(Equal, item.leaves[0], wanted)
		b.assign(result.leaves, []Operand{one})
	})
	return result
}
