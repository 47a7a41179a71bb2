package lower

import (
	"go/ast"
	"go/token"
	"go/types"
	"slices"
)

// usage answers questions about how the package's variables are used.
type usage struct {
	*Source
	parents   map[ast.Node]ast.Node
	uses      map[*types.Var][]*ast.Ident // not counting the declaration
	addressed map[*types.Var]bool
	literals  map[*types.Var]*ast.FuncLit // what each is declared with
	isResult  map[*types.Var]bool
	gotos     []token.Pos
}

func newUsage(source *Source) *usage {
	u := &usage{
		Source:    source,
		parents:   map[ast.Node]ast.Node{},
		uses:      map[*types.Var][]*ast.Ident{},
		addressed: map[*types.Var]bool{},
		isResult:  map[*types.Var]bool{},
		literals:  map[*types.Var]*ast.FuncLit{},
	}
	for _, file := range source.files {
		path := []ast.Node{nil}
		ast.Inspect(file, func(node ast.Node) bool {
			if node == nil {
				path = path[:len(path)-1]
				return true
			}
			u.parents[node] = path[len(path)-1]
			path = append(path, node)
			u.note(node)
			return true
		})
	}
	return u
}

func (u *usage) note(node ast.Node) {
	switch node := node.(type) {
	case *ast.Ident:
		if variable, isVariable := u.info.Uses[node].(*types.Var); isVariable {
			u.uses[variable] = append(u.uses[variable], node)
			u.addressed[variable] = u.addressed[variable] || u.accessOf(node) == addressed
		}
	case *ast.FuncLit:
		if variable := u.variableSetTo(node); variable != nil {
			u.literals[variable] = node
		}
	case *ast.FuncType:
		if node.Results != nil {
			for _, group := range node.Results.List {
				for _, name := range group.Names {
					u.isResult[u.info.Defs[name].(*types.Var)] = true
				}
			}
		}
	case *ast.BranchStmt:
		if node.Tok == token.GOTO {
			u.gotos = append(u.gotos, node.Pos())
		}
	}
}

type access int

const (
	read access = iota
	written
	addressed
)

// accessOf says what's done to the memory that an expression names, or to any part of it.
func (u *usage) accessOf(e ast.Expr) access {
	switch parent := u.parents[e].(type) {
	case *ast.ParenExpr:
		return u.accessOf(parent)
	case *ast.SelectorExpr:
		selection := u.info.Selections[parent]
		switch {
		case parent.X != e || selection == nil || selection.Indirect():
			return read
		case selection.Kind() == types.FieldVal:
			return u.accessOf(parent)
		case hasPointerReceiver(selection.Obj().(*types.Func)):
			return addressed
		}
	case *ast.IndexExpr:
		if parent.X == e && u.isArray(e) {
			return u.accessOf(parent)
		}
	case *ast.SliceExpr:
		if parent.X == e && u.isArray(e) {
			return addressed
		}
	case *ast.UnaryExpr:
		if parent.Op == token.AND {
			return addressed
		}
	case *ast.AssignStmt:
		if slices.Contains(parent.Lhs, e) {
			return written
		}
	case *ast.RangeStmt:
		if parent.X != e {
			return written
		}
	case *ast.IncDecStmt:
		return written
	}
	return read
}

func (u *usage) isArray(e ast.Expr) bool { return shapeOf[*types.Array](u.info.TypeOf(e)) != nil }

func hasPointerReceiver(method *types.Func) bool {
	receiver := method.Signature().Recv()
	return receiver != nil && isPointer(receiver.Type())
}

func isPointer(typ types.Type) bool { return shapeOf[*types.Pointer](typ) != nil }

func (u *usage) isAddressed(v *types.Var) bool { return u.addressed[v] }

func hasNode(root ast.Node, isWanted func(ast.Node) bool) bool {
	for node := range ast.Preorder(root) {
		if isWanted(node) {
			return true
		}
	}
	return false
}

// search remembers where each statement's last wanted node starts, since a large table is one
// statement, and every row may ask.
type search struct {
	isWanted func(ast.Node) bool
	last     map[ast.Node]token.Pos
}

func newSearch(isWanted func(ast.Node) bool) search {
	return search{isWanted, map[ast.Node]token.Pos{}}
}

// hasLater looks at what follows an expression among the operands that are evaluated with it.
func (u *usage) hasLater(e ast.Expr, s search) bool {
	var whole ast.Node = e
	for isEvaluatedTogether(u.parents[whole]) {
		whole = u.parents[whole]
	}
	last, isKnown := s.last[whole]
	if !isKnown {
		for node := range ast.Preorder(whole) {
			if s.isWanted(node) {
				last = max(last, node.Pos())
			}
		}
		s.last[whole] = last
	}
	return last >= e.End()
}

func isEvaluatedTogether(node ast.Node) bool {
	switch node.(type) {
	case ast.Expr, *ast.AssignStmt, *ast.ReturnStmt, *ast.SendStmt, *ast.ValueSpec:
		return true
	}
	return false
}
