package lower

import (
	"go/ast"
	"go/types"
	"slices"
)

// place is somewhere that a value is read from or assigned to.
type place struct {
	typ     types.Type
	storage storage
	slots   []Operand
	cells   []int  // With slots too, these are a copy for closures to read.
	field   *field // if it is one
	entry   *entry // if it's in a map that's followed as a set
	from    origin
}

type entry struct {
	whole value
	key   Operand
}

type storage int

const (
	inMemory storage = iota // Anything may have written to it.
	inSlots                 // Only this function can change it, so it's followed exactly.
	inCells                 // Only this package can reach it, so it holds something that was stored.
)

// place evaluates whatever it takes to find the place. Any other value gets one that's only read.
func (b *builder) place(e ast.Expr) place {
	switch e := ast.Unparen(e).(type) {
	case *ast.Ident:
		if variable, isVariable := b.info.ObjectOf(e).(*types.Var); isVariable {
			return b.variable(variable)
		}
	case *ast.SelectorExpr:
		if selection := b.info.Selections[e]; selection != nil && selection.Kind() == types.FieldVal {
			selected := b.selectFields(b.place(e.X), selection.Index())
			selected.from = describe(e)
			return selected
		}
		if _, isVariable := b.info.Uses[e.Sel].(*types.Var); isVariable {
			return place{typ: b.info.TypeOf(e), from: describe(e)} // It's another package's.
		}
	case *ast.StarExpr:
		b.expression(e.X)
		return place{typ: b.info.TypeOf(e), from: describe(e)}
	case *ast.IndexExpr:
		if b.accessOf(e) == read {
			return placeOf(b.index(e), describe(e))
		}
		whole, key := b.indexed(e)
		item := place{typ: b.info.TypeOf(e), from: describe(e)}
		if len(whole.sets()) > 0 && shapeOf[*types.Map](whole.typ) != nil {
			item.entry = &entry{whole, key.leaves[0]}
		} else {
			b.escape(whole, item.from)
		}
		return item
	}
	return placeOf(b.expression(e), describe(e))
}

func placeOf(v value, from origin) place {
	return place{typ: v.typ, storage: inSlots, slots: v.leaves, from: from}
}

func (b *builder) variable(v *types.Var) place {
	p := place{typ: v.Type(), from: origin{"variable " + v.Name(), v.Pos()}}
	switch {
	case isGlobal(v) && b.isPublic(v):
		p.from.what += ", which other packages can set"
	case b.isAddressed(v):
		p.from.what += ", whose address is taken"
	case isGlobal(v):
		p.storage, p.cells = inCells, b.cellsFor(v)
	case !b.isShared(v):
		p.storage, p.slots = inSlots, b.slotsFor(v)
	case b.isOnlyWriter(v):
		p.storage, p.slots, p.cells = inSlots, b.slotsFor(v), b.cellsFor(v)
	default:
		p.storage, p.cells = inCells, b.cellsFor(v)
	}
	return p
}

func (b *builder) slotsFor(v *types.Var) []Operand {
	if b.variables[v] == nil {
		b.variables[v] = b.newSlots(b.variableKinds(v.Type())...)
	}
	return b.variables[v]
}

func (l *lowering) cellsFor(v *types.Var) []int {
	if l.cells[v] == nil {
		l.cells[v] = l.newCells(origin{"variable " + v.Name() + ", which keeps changing", v.Pos()}, l.variableKinds(v.Type())...)
	}
	return l.cells[v]
}

func isGlobal(v *types.Var) bool { return v.Pkg() != nil && v.Parent() == v.Pkg().Scope() }

func (l *lowering) newCells(from origin, kinds ...Kind) (cells []int) {
	for _, kind := range kinds {
		cells = append(cells, len(l.program.Cells))
		l.program.Cells = append(l.program.Cells, Cell{kind, StartsEmpty, l.originIndex(from)})
	}
	return cells
}

func (b *builder) load(p place) value {
	switch p.storage {
	case inSlots:
		return value{p.typ, p.slots}
	case inCells:
		loaded := value{typ: p.typ}
		for _, cell := range p.cells {
			loaded.leaves = append(loaded.leaves, b.loadCell(cell))
		}
		return loaded
	}
	if cell, isFollowed := b.cellOf(p.field); isFollowed {
		return scalar(p.typ, b.loadCell(cell))
	}
	return b.unknown(p.typ, p.from)
}

func (b *builder) store(p place, v value) {
	if p.storage != inMemory && p.field == nil {
		v = b.pass(v, p.typ, p.from)
	} else {
		v = b.convert(v, p.typ, p.from)
	}
	if p.entry != nil {
		b.changeMap(Put, p.entry.whole, p.from, p.entry.key, v.leaves[0])
	}
	b.publish(p.field, v)
	if p.storage != inSlots || slices.Contains(kindsOf(p.typ), Kind{Class: Reference}) {
		b.forgetReadings() // It's memory, or it may be a pointer that was read through.
	}
	for i, cell := range p.cells {
		b.storeCell(cell, v.leaves[i])
	}
	if p.storage == inSlots {
		b.assign(p.slots, v.leaves) // This comes last, since the value may be made of the same slots.
	}
}

func (b *builder) loadCell(cell int) Operand {
	b.dependOn(cellIndex(cell))
	return b.produce(Step{Action: Load, Index: cell}, b.program.Cells[cell].Kind)[0]
}

func (b *builder) storeCell(cell int, leaf Operand) {
	b.emit(Step{Action: Store, Index: cell, Inputs: []Operand{leaf}})
}
