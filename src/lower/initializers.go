package lower

import (
	"go/ast"
	"go/token"
	"go/types"
	"slices"
)

// Go initializes a variable before any other that refers to it, but it doesn't follow calls of an
// interface's methods. So an initializer may read its own variable, directly or by way of another's
// initializer. That variable has to start as zero here too, or it would wait on itself for a value.

// A dependency is one of the types below, a *types.Initializer, or a types.Type whose values other
// packages are given.
type dependency any

type (
	functionIndex int
	cellIndex     int
	functionValue token.Pos // where it's made
	unseenCode    struct{}  // another package's function, or whatever a function value holds
)

// isCallback says whether a dependency runs only if unseen code calls it.
func isCallback(d dependency) bool {
	switch d.(type) {
	case functionValue, types.Type:
		return true
	}
	return false
}

// dependOn notes what the code that's being lowered may run or read.
func (b *builder) dependOn(other dependency) {
	b.dependencies[b.dependent] = append(b.dependencies[b.dependent], other)
}

// asValue lowers the calls that a function value may get.
func (b *builder) asValue(e ast.Expr, calls func()) {
	maker, made := b.dependent, functionValue(e.Pos())
	b.dependOn(made)
	b.dependent = made
	calls()
	b.dependent = maker
}

// handOver is for a value that may reach another package, which may then call its methods.
func (b *builder) handOver(typ types.Type) {
	b.expose(typ)
	b.dependOn(typ)
}

// markSelfReads has to come after all of the functions and initializers have been lowered.
func (l *lowering) markSelfReads() {
	var initializers []dependency
	for _, initializer := range l.info.InitOrder {
		initializers = append(initializers, initializer)
		for _, variable := range initializer.Lhs {
			for _, cell := range l.cells[variable] {
				l.dependencies[cellIndex(cell)] = []dependency{initializer}
			}
		}
	}

	direct := func(from dependency) []dependency {
		return slices.DeleteFunc(slices.Clone(l.dependencies[from]), isCallback)
	}
	runsUnseen := map[dependency]bool{unseenCode{}: true}
	for _, component := range components(initializers, direct) {
		l.zeroCellsOnCycle(component)
		runs := false
		for _, member := range component {
			for _, other := range append(direct(member), member) {
				runs = runs || runsUnseen[other]
			}
		}
		for _, member := range component {
			runsUnseen[member] = runs
		}
	}

	// An initializer that only stores a callback doesn't run it. One that runs unseen code may.
	methods := l.library.interfaceMethods()
	withCallbacks := func(from dependency) []dependency {
		if typ, isType := from.(types.Type); isType {
			return l.calledBackOn(typ, methods)
		}
		return l.dependencies[from]
	}
	mayCallBack := func(member dependency) bool {
		_, isInitializer := member.(*types.Initializer)
		return isInitializer && runsUnseen[member]
	}
	for _, component := range components(initializers, withCallbacks) {
		if slices.ContainsFunc(component, mayCallBack) {
			l.zeroCellsOnCycle(component)
		}
	}
}

func (l *lowering) zeroCellsOnCycle(component []dependency) {
	for _, member := range component {
		if cell, isCell := member.(cellIndex); isCell && len(component) > 1 {
			l.program.Cells[cell].Starts = StartsZero
		}
	}
}

// Go's compiler may fill in a literal's other parts before it makes any calls. So an initializer may
// find its own variable half made, with an item where an empty slice would panic.
func (b *builder) storeUnfinishedLiterals() {
	isReadEarly := func(cell int) bool { return b.program.Cells[cell].Starts == StartsZero }
	b.isUnfinished = true
	for _, initializer := range b.info.InitOrder {
		if variable := initializer.Lhs[0]; isLiteral(initializer.Rhs) && slices.ContainsFunc(b.cells[variable], isReadEarly) {
			b.aside(func() { b.store(b.variable(variable), b.expression(initializer.Rhs)) })
		}
	}
	b.isUnfinished = false
}

// isLiteral covers a composite literal and its address.
func isLiteral(e ast.Expr) bool {
	if address, isUnary := ast.Unparen(e).(*ast.UnaryExpr); isUnary && address.Op == token.AND {
		e = address.X
	}
	_, is := ast.Unparen(e).(*ast.CompositeLit)
	return is
}

// calledBackOn returns a type's methods that have one of these Ids, and the types that it holds.
func (l *lowering) calledBackOn(typ types.Type, ids map[string]bool) (found []dependency) {
	held := partsOf(typ)
	if named, isNamed := types.Unalias(typ).(*types.Named); isNamed && named.Obj().Pkg() == l.pkg {
		held = slices.Concat(held, l.storedIn[named], []types.Type{named.Origin().Underlying()})
		for method := range named.Origin().Methods() {
			if declaration := l.declarations[method]; declaration != nil && ids[method.Id()] {
				found = append(found, functionIndex(l.functions[declaration]))
			}
		}
	}
	for _, part := range held {
		found = append(found, part)
	}
	return found
}

// interfaceMethods returns the Ids of the methods that the imported packages have interfaces for.
func (l *library) interfaceMethods() map[string]bool {
	ids := map[string]bool{"Error": true, "Unwrap": true, "Is": true, "As": true} // for errors
	for _, pkg := range l.packages {
		for _, name := range pkg.Scope().Names() {
			if contract := shapeOf[*types.Interface](pkg.Scope().Lookup(name).Type()); contract != nil {
				for method := range contract.Methods() {
					ids[method.Id()] = true
				}
			}
		}
	}
	return ids
}
