package lower

import (
	"go/ast"
	"go/token"
	"go/types"
	"maps"
	"slices"
)

// Code often tests a field behind a pointer and then reads it again. Short of a data race, the
// second read gives the same value, unless something that may change memory comes between.

// reading is a variable and any fields, as in "event.Device".
type reading struct {
	root *types.Var
	text string
}

// readings are never changed in place, so blocks can share them.
type readings map[reading]Operand

// read loads what an expression names, or returns what it last loaded if that still holds.
func (b *builder) read(e ast.Expr) value {
	p, root := b.place(e), b.rootOf(e)
	if root == nil || p.storage == inSlots || scalarKind(p.typ).Class == Reference {
		return b.withSets(b.load(p), p.from)
	}

	// Go may put off a read until it has made the statement's later calls.
	key := reading{root, types.ExprString(e)}
	if leaf, isKnown := b.readings[key]; isKnown && !b.hasLater(e, b.changes) {
		return scalar(p.typ, leaf)
	}
	loaded := b.load(p)
	updated := readings{}
	maps.Copy(updated, b.readings)
	updated[key] = loaded.leaves[0]
	b.readings = updated
	return loaded
}

func (b *builder) rootOf(e ast.Expr) *types.Var {
	if selector, isSelector := e.(*ast.SelectorExpr); isSelector {
		return b.rootOf(selector.X)
	}
	name, _ := e.(*ast.Ident)
	root, _ := b.info.Uses[name].(*types.Var)
	return root
}

func (b *builder) forgetReadings() { b.readings = nil }

// arrive keeps the readings that hold on every way into a block.
func (target *block) arrive(known readings) {
	if target.isReached {
		known = maps.Clone(known)
		maps.DeleteFunc(known, func(key reading, leaf Operand) bool {
			other, isKnown := target.readings[key]
			return !isKnown || other != leaf
		})
	}
	target.readings, target.isReached = known, true
}

var (
	quietBuiltins  = []string{"len", "cap", "min", "max"}
	quietFunctions = []string{"slices.Contains", "strconv.Itoa"}
)

// mayChangeMemory looks at just this node, and not those inside it. Waiting for another goroutine
// counts as a change.
func (l *lowering) mayChangeMemory(node ast.Node) bool {
	switch node := node.(type) {
	case *ast.SendStmt, *ast.SelectStmt:
		return true
	case *ast.UnaryExpr:
		return node.Op == token.ARROW
	case *ast.RangeStmt:
		return !mayBeTable(l.info.TypeOf(node.X)) || l.isInMemory(node.Key) || l.isInMemory(node.Value)
	case *ast.AssignStmt:
		return slices.ContainsFunc(node.Lhs, l.isInMemory)
	case *ast.IncDecStmt:
		return l.isInMemory(node.X)
	case *ast.CallExpr:
		switch callee := l.info.Uses[calleeName(node.Fun)].(type) {
		case *types.Builtin:
			return !slices.Contains(quietBuiltins, callee.Name())
		case *types.Func:
			return !l.isQuiet(callee.Origin())
		}
		return !l.info.Types[node.Fun].IsType()
	}
	return false
}

// isInMemory is false only for a target that a function's caller can't see.
func (l *lowering) isInMemory(target ast.Expr) bool {
	name, _ := target.(*ast.Ident)
	variable, isVariable := l.info.ObjectOf(name).(*types.Var)
	return !isBlank(target) && (!isVariable || isGlobal(variable))
}

func (l *lowering) isQuiet(function *types.Func) bool {
	declaration := l.declarations[function]
	if declaration == nil {
		return stringFunctions[function.FullName()] != "" || slices.Contains(quietFunctions, function.FullName())
	}
	if _, isKnown := l.quiet[function]; !isKnown {
		l.quiet[function] = false // in case it calls itself
		l.quiet[function] = !hasNode(declaration.Body, l.mayChangeMemory)
	}
	return l.quiet[function]
}
