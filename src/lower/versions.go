package lower

import (
	"cmp"
	"go/ast"
	"go/types"
	"go/version"
	"slices"
	"strings"
)

// Since Go 1.22, each turn of a loop has its own copy of a variable in the loop's header. That goes
// by the version that a file or its module asks for, and not by the compiler's.
const copyingVersion = "go1.22"

// moduleVersion returns the version that a go.mod asks for, such as "go1.21".
func moduleVersion(contents []byte) string {
	for line := range strings.Lines(string(contents)) {
		line, _, _ = strings.Cut(line, "//")
		if words := strings.Fields(line); len(words) == 2 && words[0] == "go" {
			return "go" + words[1]
		}
	}
	return "go1.16" // That's what the go command assumes.
}

// isReusedByLoop says whether a loop's header declares a variable that all of its turns share.
func (s *Source) isReusedByLoop(v *types.Var, loop ast.Node, body *ast.BlockStmt) bool {
	if !contains(loop, v.Pos()) || contains(body, v.Pos()) {
		return false
	}
	file := s.files[slices.IndexFunc(s.files, func(file *ast.File) bool { return contains(file, v.Pos()) })]
	return version.Compare(cmp.Or(file.GoVersion, s.goVersion, copyingVersion), copyingVersion) < 0
}
