package lower

import (
	"go/ast"
	"go/types"
)

// place is somewhere that a value is read from or assigned to.
type place struct {
	typ     types.Type
	storage storage
	slots   []Operand
	cells   []int
	from    origin
}

type storage int

const (
	inMemory storage = iota // Anything may have written to it.
	inSlots                 // Only this function can reach it, so it's followed exactly.
	inCells                 // Only this package can reach it, so it holds something that was stored.
)

func (b *builder) place(e ast.Expr) place {
	name, _ := ast.Unparen(e).(*ast.Ident)
	variable, isVariable := b.info.ObjectOf(name).(*types.Var)
	if !isVariable {
		b.refuse(e)
		return place{typ: b.info.TypeOf(e)}
	}
	return b.variable(variable)
}

func (b *builder) variable(v *types.Var) place {
	p := place{typ: v.Type(), from: origin{"variable " + v.Name(), v.Pos()}}
	switch {
	case isGlobal(v) && b.isPublic(v):
		p.from.what += ", which other packages can set"
	case isGlobal(v):
		if b.cells[v] == nil {
			b.cells[v] = b.newCells(origin{p.from.what + ", which keeps changing", v.Pos()}, kindsOf(p.typ)...)
		}
		p.storage, p.cells = inCells, b.cells[v]
	default:
		if b.variables[v] == nil {
			b.variables[v] = b.newSlots(kindsOf(p.typ)...)
		}
		p.storage, p.slots = inSlots, b.variables[v]
	}
	return p
}

func isGlobal(v *types.Var) bool { return v.Pkg() != nil && v.Parent() == v.Pkg().Scope() }

func (l *lowering) newCells(from origin, kinds ...Kind) (cells []int) {
	for _, kind := range kinds {
		cells = append(cells, len(l.program.Cells))
		l.program.Cells = append(l.program.Cells, Cell{kind, StartsEmpty, l.originIndex(from)})
	}
	return cells
}

func (b *builder) load(p place) value {
	switch p.storage {
	case inSlots:
		return value{p.typ, p.slots}
	case inCells:
		loaded := value{typ: p.typ}
		for _, cell := range p.cells {
			loaded.leaves = append(loaded.leaves, b.loadCell(cell))
		}
		return loaded
	}
	return b.unknown(p.typ, p.from)
}

func (b *builder) store(p place, v value) {
	v = b.convert(v, p.typ, p.from)
	if p.storage == inSlots {
		b.assign(p.slots, v.leaves)
	}
	for i, cell := range p.cells {
		b.storeCell(cell, v.leaves[i])
	}
}

func (b *builder) loadCell(cell int) Operand {
	return b.produce(Step{Action: Load, Index: cell}, b.program.Cells[cell].Kind)[0]
}

func (b *builder) storeCell(cell int, leaf Operand) {
	b.emit(Step{Action: Store, Index: cell, Inputs: []Operand{leaf}})
}
