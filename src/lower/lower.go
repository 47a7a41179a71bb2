package lower

import (
	"fmt"
	"go/ast"
	"go/token"
	"go/types"
	"slices"
)

// lowering holds what all of a package's functions share.
type lowering struct {
	*usage
	exposure
	program      Program
	startUp      int // the index of the function that does all that can be done from outside
	problems     []string
	listings     []listing
	counters     []listing // those that name a variable
	hasSets      bool
	views        []view
	boxedLabels  map[*types.Signature][]boxedLabel
	texts        map[string]int
	origins      map[string]int
	declarations map[*types.Func]*ast.FuncDecl // those with a body
	declared     []*types.Func                 // the same, in the source's order
	methods      map[string][]*types.Func      // those that aren't an interface's, by Id
	functions    map[ast.Node]int
	quiet        map[*types.Func]bool
	shared       map[*types.Var]bool
	passed       map[*ast.FuncLit][]*types.Var
	cells        map[*types.Var][]int
	fieldCells   map[fieldCell]int
	openFields   map[fieldKey]int // to an origin
	converted    map[*types.Named]bool
	dependencies map[dependency][]dependency

	calls, changes search
}

// Lower returns the program for a package, or else what's wrong with the package or the list.
func Lower(files []File, recorders []Recorder, goroot string, tags []string) (Program, []string) {
	source, problems := load(files, goroot, tags)
	if len(problems) > 0 {
		return Program{}, problems
	}
	listings, problems := source.resolve(recorders)
	if len(problems) > 0 {
		return Program{}, problems
	}

	l := &lowering{
		usage:        newUsage(source),
		exposure:     exposure{map[types.Type]bool{}, map[types.Type]bool{}, map[types.Type][]types.Type{}},
		program:      Program{LeftOut: source.leftOut},
		listings:     listings,
		counters:     findCounters(listings),
		hasSets:      slices.ContainsFunc(listings, listing.hasSet),
		views:        source.findViews(listings),
		texts:        map[string]int{},
		origins:      map[string]int{},
		declarations: map[*types.Func]*ast.FuncDecl{},
		methods:      map[string][]*types.Func{},
		functions:    map[ast.Node]int{},
		quiet:        map[*types.Func]bool{},
		shared:       map[*types.Var]bool{},
		passed:       map[*ast.FuncLit][]*types.Var{},
		cells:        map[*types.Var][]int{},
		fieldCells:   map[fieldCell]int{},
		openFields:   map[fieldKey]int{},
		converted:    map[*types.Named]bool{},
		dependencies: map[dependency][]dependency{},
	}
	l.calls, l.changes = newSearch(l.isCall), newSearch(l.mayChangeMemory)
	l.text("")
	l.startUp = l.reserveFunction()
	l.declareFunctions()
	l.boxedLabels = l.findBoxedLabels()
	l.exposeDeclarations()
	for _, function := range l.declared {
		declaration := l.declarations[function]
		b := l.newBuilder(l.functions[declaration], nameOf(function), declaration)
		b.isGeneric = isGeneric(function.Signature())
		b.body(function.Signature(), nil, declaration.Body)
		l.program.Functions[l.functions[declaration]] = b.finish()
	}
	b := l.newBuilder(l.startUp, "the package's start-up", l.files[0].Name)
	b.entryPoints()
	l.program.Functions[l.startUp] = b.finish()
	l.markOpenFields()
	if l.followsSets() {
		l.addLosses()
	}
	l.markPassedOn()
	return l.program, l.problems
}

func (l *lowering) declareFunctions() {
	for _, file := range l.files {
		for _, node := range file.Decls {
			declaration, isFunction := node.(*ast.FuncDecl)
			if !isFunction {
				continue
			}
			function := l.info.Defs[declaration.Name].(*types.Func)
			l.addMethod(function)
			if declaration.Body == nil {
				l.expose(function.Type()) // It's written in assembly.
				continue
			}
			l.declarations[function] = declaration
			l.declared = append(l.declared, function)
			l.functions[declaration] = l.reserveFunction()
		}
	}
	for _, listed := range l.listings {
		l.addMethod(listed.function) // It may have been promoted from another package.
	}
}

func (l *lowering) addMethod(function *types.Func) {
	known := l.methods[function.Id()]
	if function.Signature().Recv() != nil && !isAbstract(function) && !slices.Contains(known, function) {
		l.methods[function.Id()] = append(known, function)
	}
}

func (l *lowering) reserveFunction() int {
	l.program.Functions = append(l.program.Functions, Function{})
	return len(l.program.Functions) - 1
}

// entryPoints does all that can be done to the package from outside.
func (b *builder) entryPoints() {
	b.initializeVariables()
	b.markSelfReads()
	b.storeUnfinishedLiterals()
	byCounter := b.separateCounters()
	omitter := b.newOmitter()
	for _, function := range b.declared {
		switch {
		case len(byCounter[function]) > 0:
			for _, call := range byCounter[function] {
				b.callFromOutside(function, call.index, call.metrics, omitter)
			}
		case b.isEntryPoint(function):
			b.callWithAnything(function, nil, nil, "which other packages can call")
		case b.isReachable(function):
			b.callFromOutside(function, b.functions[b.declarations[function]], nil, omitter)
		}
	}
	b.stop()
	for _, listed := range b.listings {
		for _, name := range b.publicNames(listed) {
			if !slices.Contains(b.program.PublicRecorders, name) {
				b.program.PublicRecorders = append(b.program.PublicRecorders, name)
			}
		}
	}
}

// publicNames returns the names by which other packages can call a recorder.
func (l *lowering) publicNames(listed listing) (names []string) {
	switch {
	case listed.isPublicCounter:
		names = append(names, listed.name)
	case listed.variable == nil && l.isReachable(listed.function):
		names = append(names, nameOf(listed.function))
	}
	for _, method := range l.exposedMethods(listed) {
		names = append(names, nameOf(method))
	}
	return names
}

func (b *builder) initializeVariables() {
	isInitialized, startUp := map[*types.Var]bool{}, b.dependent
	for _, initializer := range b.info.InitOrder {
		b.dependent = initializer
		var places []*place
		for _, variable := range initializer.Lhs {
			isInitialized[variable] = true
			initialized := b.variable(variable)
			places = append(places, &initialized)
		}
		b.aside(func() { b.storeAll(places, b.expressions([]ast.Expr{initializer.Rhs})) })
	}
	b.dependent = startUp

	for _, name := range b.pkg.Scope().Names() {
		if variable, ok := b.pkg.Scope().Lookup(name).(*types.Var); ok && !isInitialized[variable] {
			first := zeroOf(variable.Type())
			if b.imports("embed") {
				first = b.unknown(variable.Type(), origin{"variable " + name + ", which may be embedded", variable.Pos()})
			}
			b.store(b.variable(variable), first)
		}
	}
}

func (l *lowering) imports(path string) bool {
	return slices.ContainsFunc(l.pkg.Imports(), func(pkg *types.Package) bool { return pkg.Path() == path })
}

// isPublic says whether other packages can name an object that's declared at the top level.
func (s *Source) isPublic(object types.Object) bool {
	return object.Exported() && object.Pkg().Name() != "main"
}

func (l *lowering) isEntryPoint(function *types.Func) bool {
	isRunAtStart := function.Name() == "init" || l.pkg.Name() == "main" && function.Name() == "main"
	if isRunAtStart && function.Signature().Recv() == nil {
		return true
	}
	return l.isReachable(function) && len(l.ownMetrics(function)) == 0
}

// nameOf returns a name such as "record" or "Sink.Count".
func nameOf(function *types.Func) string {
	if receiver := function.Signature().Recv(); receiver != nil {
		if named, ok := types.Unalias(pointee(receiver.Type())).(*types.Named); ok {
			return named.Obj().Name() + "." + function.Name()
		}
	}
	return function.Name()
}

func (l *lowering) text(text string) Operand {
	return number(intern(text, l.texts, &l.program.Texts))
}

// origin tells the user where an unknown value comes from.
type origin struct {
	what string
	at   token.Pos
}

type positioned interface{ Pos() token.Pos }

func (l *lowering) originIndex(from origin) int {
	position := l.fset.Position(from.at)
	sentence := fmt.Sprintf("%s (%s:%d)", from.what, position.Filename, position.Line)
	return intern(sentence, l.origins, &l.program.Origins)
}

func intern(text string, indexes map[string]int, list *[]string) int {
	index, isKnown := indexes[text]
	if !isKnown {
		index = len(*list)
		indexes[text] = index
		*list = append(*list, text)
	}
	return index
}

// refuse reports syntax that has no translation, since skipping it could lose a series.
func (l *lowering) refuse(node ast.Node) {
	l.problems = append(l.problems, fmt.Sprintf("%v: can't follow a %T", l.fset.Position(node.Pos()), node))
}
