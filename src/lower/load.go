// Package lower turns a Go package into the small language that program.stet describes.
package lower

import (
	"bytes"
	"errors"
	"fmt"
	"go/ast"
	"go/build"
	"go/parser"
	"go/scanner"
	"go/token"
	"go/types"
	"io"
	"os"
	"path/filepath"
	"strings"
)

type File struct {
	Name     string
	Contents []byte
}

// Source is a package that has passed the type checker.
type Source struct {
	fset    *token.FileSet
	files   []*ast.File
	pkg     *types.Package
	info    *types.Info
	library *library

	goVersion string   // empty unless the folder has a go.mod
	leftOut   []string // the source files that this build doesn't use
}

const moduleFile = "go.mod"

var sizes = types.SizesFor("gc", build.Default.GOARCH)

// load parses and checks the files that "go build" would use on this machine, with these tags.
func load(files []File, goroot string, tags []string) (*Source, []string) {
	source := &Source{fset: token.NewFileSet(), info: &types.Info{
		Types:      map[ast.Expr]types.TypeAndValue{},
		Instances:  map[*ast.Ident]types.Instance{},
		Defs:       map[*ast.Ident]types.Object{},
		Uses:       map[*ast.Ident]types.Object{},
		Implicits:  map[ast.Node]types.Object{},
		Selections: map[*ast.SelectorExpr]*types.Selection{},
	}}
	var problems []string
	for _, file := range files {
		if file.Name == moduleFile {
			source.goVersion = moduleVersion(file.Contents)
		} else if isSource(file.Name) {
			problems = append(problems, source.parse(file, tags)...)
		}
	}
	if len(problems) > 0 {
		return nil, problems
	}
	if len(source.files) == 0 {
		return nil, []string{"the folder has no Go files to build"}
	}

	source.library = newLibrary(goroot, source.fset)
	config := types.Config{
		Importer: source.library,
		Sizes:    sizes,
		Error:    func(err error) { problems = append(problems, err.Error()) },
	}
	source.pkg, _ = config.Check("", source.fset, source.files, source.info)
	return source, problems
}

// IsNeeded says whether Lower needs the contents of a file of this name.
func IsNeeded(name string, tags []string) bool {
	mayBeBuilt, _ := File{name, []byte("package p")}.isBuilt(tags) // Only the contents can be malformed.
	return isSource(name) && mayBeBuilt || name == moduleFile
}

// isSource says whether a file of this name could be part of any build.
func isSource(name string) bool {
	return strings.HasSuffix(name, ".go") && !strings.HasSuffix(name, "_test.go") &&
		!strings.HasPrefix(name, ".") && !strings.HasPrefix(name, "_")
}

func (file File) isBuilt(tags []string) (bool, error) {
	context := build.Default
	context.BuildTags = tags
	context.OpenFile = func(string) (io.ReadCloser, error) {
		return io.NopCloser(bytes.NewReader(file.Contents)), nil
	}
	return context.MatchFile("", file.Name)
}

func (s *Source) parse(file File, tags []string) (problems []string) {
	if isBuilt, err := file.isBuilt(tags); err != nil {
		return []string{err.Error()}
	} else if !isBuilt {
		s.leftOut = append(s.leftOut, file.Name)
		return nil
	}

	parsed, err := parser.ParseFile(s.fset, file.Name, file.Contents, parser.SkipObjectResolution)
	var syntaxErrors scanner.ErrorList
	if errors.As(err, &syntaxErrors) {
		for _, syntaxError := range syntaxErrors {
			problems = append(problems, syntaxError.Error())
		}
	} else if err != nil {
		problems = append(problems, err.Error())
	}
	s.files = append(s.files, parsed)
	return problems
}

// library imports the standard library's declarations from their source. The importers that come
// with Go run the go command, which the sandbox doesn't allow.
type library struct {
	context  build.Context
	fset     *token.FileSet
	packages map[string]*types.Package
}

func newLibrary(goroot string, fset *token.FileSet) *library {
	context := build.Default
	context.GOROOT = goroot
	context.CgoEnabled = false
	if goroot == "" {
		context.GOROOT = systemGoroot()
	}
	packages := map[string]*types.Package{"unsafe": types.Unsafe}
	return &library{context, fset, packages}
}

// systemGoroot looks where Go's own installer and the Linux distributions put it.
func systemGoroot() string {
	for _, pattern := range []string{"/usr/*/go", "/usr/*/golang", "/usr/*/go-1.*"} {
		found, _ := filepath.Glob(pattern) // Only a malformed pattern is an error.
		for _, folder := range found {
			if hasLibrary(folder) {
				return folder
			}
		}
	}
	return ""
}

func hasLibrary(goroot string) bool { return goroot != "" && isFolder(goroot, "src", "runtime") }

func isFolder(parts ...string) bool {
	stat, err := os.Stat(filepath.Join(parts...))
	return err == nil && stat.IsDir()
}

// Import answers the imports of the package that's being counted.
func (l *library) Import(path string) (*types.Package, error) {
	if !hasLibrary(l.context.GOROOT) {
		return nil, errors.New("Go's standard library wasn't found, so name its folder with --goroot")
	}
	if strings.Contains(path, ".") || !isFolder(l.context.GOROOT, "src", path) {
		return nil, errors.New("a self-contained package imports only the standard library")
	}
	return l.load(path)
}

type importerFunc func(path string) (*types.Package, error)

func (f importerFunc) Import(path string) (*types.Package, error) { return f(path) }

func (l *library) load(path string) (*types.Package, error) {
	if pkg, isLoaded := l.packages[path]; isLoaded {
		return pkg, nil
	}
	folder := filepath.Join(l.context.GOROOT, "src", path)
	if !isFolder(folder) {
		folder = filepath.Join(l.context.GOROOT, "src", "vendor", path)
	}
	found, err := l.context.ImportDir(folder, 0)
	if err != nil {
		return nil, err
	}

	var files []*ast.File
	for _, name := range found.GoFiles {
		file, err := parser.ParseFile(l.fset, filepath.Join(folder, name), nil, parser.SkipObjectResolution)
		if err != nil {
			return nil, err
		}
		files = append(files, file)
	}
	config := types.Config{Importer: importerFunc(l.load), Sizes: sizes, IgnoreFuncBodies: true}
	pkg, err := config.Check(path, l.fset, files, nil)
	if err != nil {
		return nil, fmt.Errorf("in the standard library: %w", err)
	}
	l.packages[path] = pkg
	return pkg, nil
}
