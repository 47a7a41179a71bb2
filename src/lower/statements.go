package lower

import (
	"go/ast"
	"go/token"
	"go/types"
	"slices"
)

func (b *builder) body(signature *types.Signature, captured []*types.Var, body *ast.BlockStmt) {
	b.signature, b.function.signature = signature, signature
	b.shareResults(signature.Results(), body)
	given := inputs[*types.Var]{
		parameters: slices.Collect(signature.Params().Variables()),
		captured:   captured,
		boxedTexts: b.boxedTextParameters(signature),
	}
	if signature.Recv() != nil {
		given.receiver = []*types.Var{signature.Recv()}
	}
	received := map[*types.Var]value{}
	for _, v := range given.inOrder() {
		received[v] = value{v.Type(), b.newSlots(b.variableKinds(v.Type())...)}
	}
	b.function.ParameterCount = len(b.function.Slots)
	b.results = b.newSlots(b.resultKinds(signature)...)
	b.function.ResultCount = len(b.results)

	for _, v := range slices.Concat(given.receiver, given.parameters, given.captured) {
		b.store(b.variable(v), received[v])
	}
	b.receiveBoxedTexts(received)
	for result := range signature.Results().Variables() {
		if result.Name() != "" {
			b.store(b.variable(result), zeroOf(result.Type()))
		}
	}
	b.statements(body.List)
	if signature.Results().Len() > 0 {
		b.stop() // The type checker has shown that the end isn't reached.
	}
}

func (b *builder) statements(list []ast.Stmt) {
	for _, s := range list {
		b.statement(s)
	}
}

func (b *builder) statement(s ast.Stmt) {
	switch s := s.(type) {
	case nil, *ast.EmptyStmt:
	case *ast.BlockStmt:
		b.statements(s.List)
	case *ast.ExprStmt:
		b.expressions([]ast.Expr{s.X})
	case *ast.DeclStmt:
		for _, spec := range s.Decl.(*ast.GenDecl).Specs {
			if spec, ok := spec.(*ast.ValueSpec); ok && s.Decl.(*ast.GenDecl).Tok == token.VAR {
				b.declare(spec)
			}
		}
	case *ast.AssignStmt:
		if s.Tok != token.ASSIGN && s.Tok != token.DEFINE {
			b.update(s.Lhs[0], s.Tok, s.Rhs[0])
			return
		}
		places := b.places(s.Lhs)
		b.storeAll(places, b.expressions(s.Rhs))
	case *ast.IncDecStmt:
		b.update(s.X, s.Tok, nil)
	case *ast.ReturnStmt:
		b.returnValues(b.expressions(s.Results))
	case *ast.IfStmt:
		b.statement(s.Init)
		b.branch(s.Cond, func() { b.statement(s.Body) }, func() { b.statement(s.Else) })
	case *ast.ForStmt, *ast.RangeStmt, *ast.SwitchStmt, *ast.TypeSwitchStmt, *ast.SelectStmt:
		b.breakable(s, "")
	case *ast.LabeledStmt:
		b.labeled(s)
	case *ast.BranchStmt:
		b.branchStatement(s)
	case *ast.GoStmt:
		b.callLater(s.Call, Give)
	case *ast.DeferStmt:
		b.deferStatement(s)
	case *ast.SendStmt:
		channel := b.expression(s.Chan)
		b.convert(b.expression(s.Value), shapeOf[*types.Chan](channel.typ).Elem(), describe(s.Value))
		b.wait()
	default:
		b.refuse(s)
	}
}

func (b *builder) declare(spec *ast.ValueSpec) {
	var places []*place
	values := b.expressions(spec.Values)
	for _, name := range spec.Names {
		declared := b.variable(b.info.Defs[name].(*types.Var))
		places = append(places, &declared)
		if len(spec.Values) == 0 {
			values = append(values, zeroOf(declared.typ))
		}
	}
	b.storeAll(places, values)
}

// places gives nil for a blank.
func (b *builder) places(targets []ast.Expr) []*place {
	places := make([]*place, len(targets))
	for i, target := range targets {
		if !isBlank(target) {
			found := b.place(target)
			places[i] = &found
		}
	}
	return places
}

func isBlank(e ast.Expr) bool {
	name, isName := ast.Unparen(e).(*ast.Ident)
	return e == nil || isName && name.Name == "_"
}

func (b *builder) storeAll(places []*place, values []value) {
	if len(values) > 1 {
		for i := range values {
			values[i] = b.snapshot(values[i])
		}
	}
	// Entries go first, since their maps and keys may be in variables that are about to be set.
	for _, isEntry := range []bool{true, false} {
		for i, target := range places {
			if target != nil && (target.entry != nil) == isEntry {
				b.store(*target, values[i])
			}
		}
	}
}

// With no values, the results are named, or there are none.
func (b *builder) returnValues(values []value) {
	var results []*place
	for result := range b.signature.Results().Variables() {
		found := b.variable(result)
		results = append(results, &found)
	}
	if len(values) > 0 {
		b.storeAll(results, values)
	}
	var returned []value
	for _, result := range results {
		returned = append(returned, b.withSets(b.load(*result), result.from))
	}
	b.assign(b.results, leavesOf(returned))
	b.jump(b.exit)
}
