package lower

import (
	"go/ast"
	"go/types"
	"regexp"
	"slices"
)

var (
	printers = regexp.MustCompile(`^(fmt\.(Print|Sprint|Fprint|Append|Errorf)(f|ln)?` +
		`|(log|\(\*log\.Logger\))\.(Print|Fatal|Panic)(f|ln)?` +
		`|(log/slog|\(\*log/slog\.Logger\))\.(Debug|Info|Warn|Error|Log|LogAttrs)(Context)?` +
		`|encoding/json\.Marshal(Indent)?|\(\*encoding/json\.Encoder\)\.Encode)$`)

	inspectors = regexp.MustCompile(`^(maps\.(All|Keys|Values|Clone|Equal|EqualFunc)` +
		`|slices\.(All|Backward|Values|Clone|Concat|Repeat|Max|Min|IsSorted|BinarySearch|Compare|Contains|Equal|Index)(Func)?` +
		`|strings\.(Join|NewReplacer)|sort\.(SearchStrings|StringsAreSorted)|reflect\.DeepEqual)$`)
)

// readChecker finds out whether a callee only reads a map or a slice that it's given, and doesn't keep
// it. If so, a label set isn't lost there, and no counter is put in a collection that other packages pass
// in. Any use that isn't listed here counts as a change.
//
// Unlike tableChecker, it follows an argument as an interface, a type parameter or a variadic item, and
// doesn't ask what becomes of the items that are read.
type readChecker struct {
	*lowering
	visited   map[readVariable]bool
	isPrinted bool
}

type readVariable struct {
	variable *types.Var
	isItem   bool // The argument is among a variadic parameter's items.
}

func (l *lowering) newReadChecker() *readChecker {
	return &readChecker{lowering: l, visited: map[readVariable]bool{}}
}

// The syntax is nil for a call that isn't written out.
func (c *readChecker) argumentOnlyRead(callee *types.Func, call *ast.CallExpr, position int, isItem bool) bool {
	if call == nil {
		return false
	}
	if c.declarations[callee] != nil {
		parameter, isPacked := parameterAt(callee.Signature(), position, call.Ellipsis.IsValid())
		return !(isItem && isPacked) && c.variableOnlyRead(parameter, isItem || isPacked)
	}
	switch name := callee.FullName(); {
	case printers.MatchString(name):
		// Its other parameters, such as a writer, may be changed.
		parameter, isPacked := parameterAt(callee.Signature(), position, false)
		c.isPrinted = true
		return isPacked || types.Identical(parameter.Type(), anyType)
	case isItem:
		return false
	case name == "log/slog.Any":
		return c.onlyRead(call, true)
	case name == "slices.Chunk":
		loop, isRanged := c.parents[call].(*ast.RangeStmt)
		return isRanged && c.targetOnlyRead(loop.Key)
	case name == "maps.Copy":
		return position == 1
	default:
		return inspectors.MatchString(name)
	}
}

func (c *readChecker) variableOnlyRead(v *types.Var, isItem bool) bool {
	if c.visited[readVariable{v, isItem}] {
		return true
	}
	c.visited[readVariable{v, isItem}] = true
	return !slices.ContainsFunc(c.uses[v], func(use *ast.Ident) bool { return !c.onlyRead(use, isItem) })
}

// targetOnlyRead allows only a variable that its loop declares.
func (c *readChecker) targetOnlyRead(target ast.Expr) bool {
	name, _ := target.(*ast.Ident)
	variable, isDeclared := c.info.Defs[name].(*types.Var)
	return isBlank(target) || isDeclared && c.variableOnlyRead(variable, false)
}

func (c *readChecker) onlyRead(e ast.Expr, isItem bool) bool {
	switch parent := c.parents[e].(type) {
	case *ast.ParenExpr:
		return c.onlyRead(parent, isItem)
	case *ast.BinaryExpr:
		return true
	case *ast.IndexExpr:
		return parent.X == e && c.accessOf(parent) == read && (!isItem || c.onlyRead(parent, false))
	case *ast.RangeStmt:
		return parent.X == e && (!isItem || c.targetOnlyRead(parent.Value))
	case *ast.CallExpr:
		position := slices.Index(parent.Args, e)
		switch callee := c.info.Uses[calleeName(parent.Fun)].(type) {
		case *types.Builtin:
			isSource := callee.Name() == "copy" || callee.Name() == "append" && parent.Ellipsis.IsValid()
			return isSource && position == 1 && !isItem ||
				slices.Contains([]string{"len", "cap", "print", "println"}, callee.Name())
		case *types.Func:
			selection := c.selectionOf(parent.Fun)
			isPlain := selection == nil || selection.Kind() == types.MethodVal
			return position >= 0 && isPlain && c.argumentOnlyRead(callee.Origin(), parent, position, isItem)
		}
	}
	return false
}
