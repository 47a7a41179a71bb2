package lower

import (
	"go/ast"
	"go/token"
	"go/types"
	"slices"
)

// A function literal becomes a function of its own. A variable that never changes once it has been
// captured is passed to it as an extra argument. Any other is shared, in cells.

func (b *builder) functionLiteral(e *ast.FuncLit) value {
	signature := b.info.TypeOf(e).(*types.Signature)
	if b.literalOf(b.variableSetTo(e)) == nil {
		b.later(Give, func() {
			b.asValue(e, func() {
				call := b.unknownCall(signature, "a function literal that's used as a value", e)
				b.escapeAll(b.callLiteral(e, call), call.from)
			})
		})
	}
	return scalar(signature, someObject)
}

func (b *builder) callLiteral(e *ast.FuncLit, call invocation) []value {
	signature, captured := b.info.TypeOf(e).(*types.Signature), b.passedVariables(e)
	index, isLowered := b.functions[e]
	if !isLowered {
		index = b.reserveFunction()
		b.functions[e] = index
		inner := b.newBuilder(index, "a function literal in "+b.function.Name, e)
		inner.isGeneric = b.isGeneric
		inner.body(signature, captured, e.Body)
		b.program.Functions[index] = inner.finish()
	}
	for _, variable := range captured {
		call.captured = append(call.captured, b.withSets(b.load(b.variable(variable)), call.from))
	}
	return b.callInside(index, signature, call)
}

// calledLiteral returns the function literal that a call is sure to run, or nil.
func (u *usage) calledLiteral(call *ast.CallExpr) *ast.FuncLit {
	switch callee := ast.Unparen(call.Fun).(type) {
	case *ast.FuncLit:
		return callee
	case *ast.Ident:
		variable, _ := u.info.Uses[callee].(*types.Var)
		return u.literalOf(variable)
	}
	return nil
}

// literalOf returns the function literal that a variable is declared with, if all that's ever done
// with the variable is to call it.
func (u *usage) literalOf(v *types.Var) *ast.FuncLit {
	literal := u.literals[v]
	if literal == nil || isGlobal(v) && u.isPublic(v) {
		return nil
	}
	for _, use := range u.uses[v] {
		if call, isCall := u.parents[use].(*ast.CallExpr); !isCall || call.Fun != use {
			return nil
		}
	}
	return literal
}

// variableSetTo returns the variable that's declared with this expression as its value, or nil.
func (u *usage) variableSetTo(e ast.Expr) *types.Var {
	name, _ := u.targetOf(e).(*ast.Ident)
	variable, _ := u.info.Defs[name].(*types.Var)
	return variable
}

// targetOf returns what an expression is directly assigned to, or nil.
func (u *usage) targetOf(e ast.Expr) ast.Expr {
	switch parent := u.parents[e].(type) {
	case *ast.AssignStmt:
		if at := slices.Index(parent.Rhs, e); at >= 0 {
			return parent.Lhs[at]
		}
	case *ast.ValueSpec:
		if at := slices.Index(parent.Values, e); at >= 0 {
			return parent.Names[at]
		}
	}
	return nil
}

// passedVariables includes those of the other literals that this one calls.
func (l *lowering) passedVariables(literal *ast.FuncLit) []*types.Var {
	passed, isKnown := l.passed[literal]
	if isKnown {
		return passed
	}
	add := func(v *types.Var) {
		if !contains(literal, v.Pos()) && !l.isShared(v) && !l.isAddressed(v) && !slices.Contains(passed, v) {
			passed = append(passed, v)
		}
	}
	for node := range ast.Preorder(literal.Body) {
		name, _ := node.(*ast.Ident)
		variable, isVariable := l.info.Uses[name].(*types.Var)
		if !isVariable || variable.IsField() || isGlobal(variable) {
			continue
		}
		if called := l.literalOf(variable); called == nil {
			add(variable)
		} else if !contains(literal, called.Pos()) {
			for _, inner := range l.passedVariables(called) {
				add(inner)
			}
		}
	}
	l.passed[literal] = passed
	return passed
}

func contains(node ast.Node, at token.Pos) bool { return node.Pos() <= at && at < node.End() }

// capturer returns the outermost function literal that has this use but not the declaration.
func (u *usage) capturer(use *ast.Ident, v *types.Var) (outermost *ast.FuncLit) {
	for node := u.parents[use]; node != nil; node = u.parents[node] {
		if literal, isLiteral := node.(*ast.FuncLit); isLiteral && !contains(literal, v.Pos()) {
			outermost = literal
		}
	}
	return outermost
}

func (u *usage) capturers(v *types.Var) (literals []*ast.FuncLit) {
	for _, use := range u.uses[v] {
		if literal := u.capturer(use, v); literal != nil {
			literals = append(literals, literal)
		}
	}
	return literals
}

func (l *lowering) isShared(v *types.Var) bool {
	if _, isKnown := l.shared[v]; !isKnown {
		l.shared[v] = slices.ContainsFunc(l.capturers(v), func(literal *ast.FuncLit) bool {
			return l.seesLaterTurns(literal, v) || slices.ContainsFunc(l.uses[v], func(use *ast.Ident) bool {
				return l.accessOf(use) == written && l.mayFollow(use, literal, v)
			})
		})
	}
	return l.shared[v]
}

// isOnlyWriter says whether a shared variable is this function's own, and closures just read it.
func (b *builder) isOnlyWriter(v *types.Var) bool {
	if !contains(b.syntax, v.Pos()) || b.isResult[v] {
		return false
	}
	return !slices.ContainsFunc(b.uses[v], func(use *ast.Ident) bool {
		return b.accessOf(use) == written && b.capturer(use, v) != nil
	})
}

// mayFollow says whether a write can happen after a literal has captured the same variable.
func (u *usage) mayFollow(write *ast.Ident, literal *ast.FuncLit, v *types.Var) bool {
	if u.statementOf(write).End() > literal.Pos() || slices.ContainsFunc(u.gotos, v.Parent().Contains) {
		return true
	}
	for node := u.parents[literal]; node != nil; node = u.parents[node] {
		if isInCase(literal, node) && contains(u.parents[node], write.Pos()) {
			return true // Cases are evaluated before any clause runs, even one that's above them.
		}
		// Unless seesLaterTurns says otherwise, each turn has its own copy of a variable in the header.
		if body := loopBody(node); body != nil && contains(node, write.Pos()) {
			if !contains(node, v.Pos()) || !contains(body, literal.Pos()) {
				return true
			}
		}
	}
	return false
}

// seesLaterTurns says whether a literal captures a variable that its loop goes on to set again.
func (u *usage) seesLaterTurns(literal *ast.FuncLit, v *types.Var) bool {
	for node := u.parents[literal]; node != nil; node = u.parents[node] {
		if body := loopBody(node); body != nil && u.isReusedByLoop(v, node, body) {
			return true
		}
	}
	return false
}

// loopBody returns nil for anything but a loop.
func loopBody(node ast.Node) *ast.BlockStmt {
	switch loop := node.(type) {
	case *ast.ForStmt:
		return loop.Body
	case *ast.RangeStmt:
		return loop.Body
	}
	return nil
}

// isInCase says whether a literal is before the colon of a switch's or a select's clause.
func isInCase(literal *ast.FuncLit, node ast.Node) bool {
	switch clause := node.(type) {
	case *ast.CaseClause:
		return literal.Pos() < clause.Colon
	case *ast.CommClause:
		return literal.Pos() < clause.Colon
	}
	return false
}

func (u *usage) statementOf(node ast.Node) ast.Node {
	for {
		switch node.(type) {
		case ast.Stmt, ast.Decl:
			return node
		}
		node = u.parents[node]
	}
}

// A deferred call that recovers makes its function return from any point after the defer.
func (b *builder) deferStatement(s *ast.DeferStmt) {
	b.callLater(s.Call, Lend)
	b.hasDefer = true
	if b.mayRecover(s.Call) {
		b.aside(func() {
			results := b.signature.Results()
			if results.Len() > 0 && results.At(0).Name() == "" {
				b.returnValues(split(results, zeroOf(results).leaves))
			} else {
				b.returnValues(nil)
			}
		})
	}
}

func (l *lowering) mayRecover(call *ast.CallExpr) bool {
	if literal := l.calledLiteral(call); literal != nil {
		return l.callsRecover(literal)
	}
	switch callee := l.info.Uses[calleeName(call.Fun)].(type) {
	case *types.Builtin:
		return false
	case *types.Func:
		declaration := l.declarations[callee.Origin()]
		return isAbstract(callee) || declaration != nil && l.callsRecover(declaration)
	}
	return true
}

func (l *lowering) callsRecover(function ast.Node) bool {
	return hasNode(function, func(node ast.Node) bool {
		name, _ := node.(*ast.Ident)
		return l.info.Uses[name] == types.Universe.Lookup("recover")
	})
}

// shareResults puts a named result in cells if it may be seen at any moment: by a closure, which
// doesn't know when a return sets it, or by the caller after a panic.
func (l *lowering) shareResults(results *types.Tuple, body *ast.BlockStmt) {
	recovers := hasNode(body, func(node ast.Node) bool {
		s, isDefer := node.(*ast.DeferStmt)
		return isDefer && l.mayRecover(s.Call)
	})
	for result := range results.Variables() {
		l.shared[result] = result.Name() != "" && (recovers || len(l.capturers(result)) > 0)
	}
}
