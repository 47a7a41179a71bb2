package lower

import (
	"go/ast"
	"go/types"
)

// place is somewhere that a value is read from or assigned to.
type place struct {
	typ   types.Type
	slots []Operand
	from  origin
}

func (b *builder) place(e ast.Expr) place {
	name, _ := ast.Unparen(e).(*ast.Ident)
	variable, isVariable := b.info.ObjectOf(name).(*types.Var)
	if !isVariable || variable.Parent() == b.pkg.Scope() {
		b.refuse(e)
		variable = types.NewVar(e.Pos(), nil, "", b.info.TypeOf(e))
	}
	return b.variable(variable)
}

func (b *builder) variable(v *types.Var) place {
	if _, hasSlots := b.variables[v]; !hasSlots {
		b.variables[v] = b.newSlots(kindsOf(v.Type())...)
	}
	return place{v.Type(), b.variables[v], origin{"variable " + v.Name(), v.Pos()}}
}

func (b *builder) load(p place) value { return value{p.typ, p.slots} }

func (b *builder) store(p place, v value) { b.assign(p.slots, b.convert(v, p.typ, p.from).leaves) }
