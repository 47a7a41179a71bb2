package lower

import (
	"go/ast"
	"go/types"
	"slices"
	"strings"
)

// callSite is a call that may move a counter, or be made on one.
type callSite struct {
	invocation
	callee int // a function's index, or unseenCallee
}

const unseenCallee = -1

// outline is what it takes to follow counters through a function.
type outline struct {
	syntax    ast.Node
	signature *types.Signature
	calls     []*callSite
}

// noteCall returns nil if no variable is listed.
func (b *builder) noteCall(callee int, call invocation) *callSite {
	written := b.methodExpressionCall(call)
	if len(b.counters) == 0 || written != nil && call.syntax != nil {
		return nil
	}
	site := &callSite{call, callee}
	if written != nil {
		whole := shapeOf[*types.Signature](b.info.TypeOf(call.named))
		rest := types.NewTuple(slices.Collect(whole.Params().Variables())[1:]...)
		site.syntax, site.isSpread = written, written.Ellipsis.IsValid()
		site.signature = types.NewSignatureType(nil, nil, nil, rest, whole.Results(), whole.Variadic())
	}
	b.function.calls = append(b.function.calls, site)
	return site
}

// methodExpressionCall returns nil unless a method is called as in (*counter).inc(c). That's lowered as
// a use of the method as a value, and then a call of that value. Counters go straight to the method.
func (u *usage) methodExpressionCall(call invocation) *ast.CallExpr {
	if call.selection == nil || call.selection.Kind() != types.MethodExpr {
		return nil
	}
	for e := call.named; ; {
		switch parent := u.parents[e].(type) {
		case *ast.ParenExpr:
			e = parent
			continue
		case *ast.CallExpr:
			if parent.Fun == e {
				return parent
			}
		}
		return nil
	}
}

// argumentsOf takes a call that's written out, and leaves out any receiver.
func (i *instance) argumentsOf(site *callSite) []held {
	arguments := i.valuesOf(site.syntax.Args)
	if i.methodExpressionCall(site.invocation) != nil {
		return arguments[1:]
	}
	return arguments
}

// instance is a function with nodes of its own. The first is the package's start-up.
type instance struct {
	*counterTracer
	outline
	instanceKey
	locals    map[types.Object]*node // its variables and constants
	results   map[result]*node
	addresses map[types.Object]*held // what its parameters point to, as in define(&starts)
	callees   map[*callSite]*instance
	caller    *instance // the first, unless every caller shares this instance
}

// instanceKey says which calls share an instance. A helper has one for each choice of counters, and
// a constructor has one for each call.
type instanceKey struct {
	index   int
	outer   *instance // the one that a literal is in, or else the start-up
	choices *choice   // the last, or nil if it's given no counters or takes any
	maker   *instance // for a constructor, the caller
	site    *callSite // and its call
}

// isShared says whether the instance is for all callers, whichever counters they pass.
func (k instanceKey) isShared() bool { return k.choices == nil && k.site == nil }

// choice is a counter, or the address of a place for one, that a call passes. It leads to the call's
// earlier choices. Equal lists are made just once, so they can be compared by their pointers.
type choice struct {
	earlier    *choice
	parameter  *types.Var
	node       *node
	isIndirect bool // as for the place, if it's an address
}

func (t *counterTracer) choose(next choice) *choice {
	if t.choices[next] == nil {
		made := next
		t.choices[next] = &made
	}
	return t.choices[next]
}

// counterTracer makes the instances of each function that may run.
type counterTracer struct {
	*aliases
	instances   map[instanceKey]*instance
	choices     map[choice]*choice
	waiting     []*instance
	tracedBytes int
}

func (l *lowering) newCounterTracer(startUp outline) (*counterTracer, *instance) {
	t := &counterTracer{aliases: l.newAliases(), instances: map[instanceKey]*instance{}, choices: map[choice]*choice{}}
	root := t.newInstance(instanceKey{index: l.startUp}, startUp)
	for _, file := range l.files {
		for _, declaration := range file.Decls {
			if _, isFunction := declaration.(*ast.FuncDecl); !isFunction {
				ast.Inspect(declaration, root.follow)
			}
		}
	}
	return t, root
}

// newInstance leaves its calls for `complete` to follow.
func (t *counterTracer) newInstance(key instanceKey, function outline) *instance {
	made := &instance{
		counterTracer: t,
		outline:       function,
		instanceKey:   key,
		locals:        map[types.Object]*node{},
		results:       map[result]*node{},
		addresses:     map[types.Object]*held{},
		callees:       map[*callSite]*instance{},
	}
	t.waiting = append(t.waiting, made)
	return made
}

// complete follows the calls of each instance that's new.
func (t *counterTracer) complete() {
	for len(t.waiting) > 0 {
		next := t.waiting[0]
		t.waiting = t.waiting[1:]
		for _, site := range next.calls {
			if site.callee == unseenCallee {
				next.callUnseen(site)
			} else {
				next.call(site)
			}
		}
	}
	t.applyOverwrites()
}

// around returns the innermost instance that a position is in.
func (i *instance) around(at positioned) *instance {
	for i.outer != nil && !contains(i.syntax, at.Pos()) {
		i = i.outer
	}
	return i
}

// variable takes a constant too.
func (i *instance) variable(v types.Object) held {
	if !i.mayBeCounter(v.Type()) || v.Pkg() != i.pkg {
		return i.lostAs(v.Type())
	}
	if global, isVariable := v.(*types.Var); isVariable && isGlobal(global) {
		return held{node: nodeIn(i.globals, global), typ: v.Type()}
	}
	return held{node: nodeIn(i.around(v).locals, v), typ: v.Type()}
}

// receiverOf is `unseen` unless the method is named as x.f, or called as T.f(x). If the type of x isn't
// known, the receiver may also be something that x embeds.
func (i *instance) receiverOf(call invocation) held {
	found := held{node: i.unseen, typ: call.receiver.typ}
	if call.selection == nil {
		return found
	}
	var x held
	if call.selection.Kind() == types.MethodVal {
		x = i.valueOf(ast.Unparen(call.named).(*ast.SelectorExpr).X)
	} else if written := i.methodExpressionCall(call); written != nil {
		x = held{node: i.valuesOf(written.Args)[0].node, typ: call.selection.Recv()}
	}
	if path := call.selection.Index(); x.node != nil {
		if found = i.fieldsIn(x, path[:len(path)-1]); i.isOpenInterface(found.typ) {
			found.node = i.unseen
		}
		if !call.isDispatched {
			return found
		}
	}
	if parts := i.embeddedFor(call.selection.Obj().(*types.Func)); len(parts.sources) > 0 {
		return held{node: newNode(found.node, parts), typ: call.receiver.typ}
	}
	return found
}

// parametersOf puts any receiver last.
func parametersOf(signature *types.Signature) []*types.Var {
	parameters := slices.Collect(signature.Params().Variables())
	if signature.Recv() != nil {
		return append(parameters, signature.Recv())
	}
	return parameters
}

func (i *instance) call(site *callSite) {
	declared := i.program.Functions[site.callee].signature
	arguments := argumentsFrom(i.unseen, declared)
	if declared.Recv() != nil && i.mayBeCounter(declared.Recv().Type()) {
		arguments[len(arguments)-1] = i.receiverOf(site.invocation)
	}
	if site.syntax != nil {
		for at, argument := range i.argumentsOf(site) {
			parameter, isPacked := parameterAt(site.signature, at, site.isSpread)
			switch typ := parameter.Type(); {
			case isPacked:
				_, itemType := itemTypes(typ)
				i.put(i.lostAs(itemType), argument)
			case types.IsInterface(typ) && !i.mayBeCounter(typ): // even if it's a T that's followed
				arguments[at] = i.lostAs(typ)
				i.put(arguments[at], argument)
			case i.isLookAlike(argument.typ, typ):
				i.box(typ, argument)
				arguments[at] = held{node: i.nothing, typ: typ}
			default:
				arguments[at] = argument
			}
		}
	}
	i.callees[site] = i.enter(site, arguments)
}

// argumentsFrom returns a value for each of parametersOf.
func argumentsFrom(source *node, signature *types.Signature) (arguments []held) {
	for _, parameter := range parametersOf(signature) {
		arguments = append(arguments, held{node: source, typ: parameter.Type()})
	}
	return arguments
}

// enter returns the instance that a call runs.
func (i *instance) enter(site *callSite, arguments []held) *instance {
	key := i.keyFor(site, arguments)
	if i.instances[key] == nil {
		i.addCallee(key, arguments)
	}
	callee := i.instances[key]
	i.passArguments(callee, arguments)
	i.takeResults(callee, site)
	return callee
}

// keyFor gives the function's shared instance to a call that can't have one of its own.
func (i *instance) keyFor(site *callSite, arguments []held) instanceKey {
	function := i.program.Functions[site.callee].outline
	shared := instanceKey{index: site.callee, outer: i.around(function.syntax)}
	if shared.outer.syntax == function.syntax {
		shared.outer = shared.outer.outer
	}

	own := shared
	own.choices = i.choicesIn(function.signature, arguments)
	if slices.ContainsFunc(partsOf(function.signature.Results()), i.mayBeCounter) {
		own.maker, own.site = i, site
	}
	if own.isShared() || i.instances[own] != nil || i.mayAddInstance(site.callee) {
		return own
	}
	return shared
}

func (t *counterTracer) choicesIn(signature *types.Signature, arguments []held) (last *choice) {
	for at, parameter := range parametersOf(signature) {
		if place := arguments[at].address; place != nil && t.mayTakeAddress(parameter) {
			last = t.choose(choice{last, parameter, place.node, place.isIndirect})
		} else if t.mayBeCounter(parameter.Type()) {
			last = t.choose(choice{earlier: last, parameter: parameter, node: arguments[at].node})
		}
	}
	return last
}

func (i *instance) addCallee(key instanceKey, arguments []held) {
	callee := i.newInstance(key, i.program.Functions[key.index].outline)
	i.instances[key] = callee
	if !key.isShared() || key.outer.outer != nil {
		callee.caller = i
	}
	if !key.isShared() {
		callee.bind(arguments)
	}
	ast.Inspect(callee.syntax, callee.follow)
}

// bind lets a parameter that never changes stand for its argument, so a chain of helpers makes no new
// nodes. It has to come before the function's body is followed.
func (i *instance) bind(arguments []held) {
	for at, parameter := range parametersOf(i.signature) {
		if argument := arguments[at]; argument.address != nil && i.mayTakeAddress(parameter) {
			i.addresses[parameter] = argument.address
		} else if i.mayBeCounter(parameter.Type()) && i.mayBeCounter(argument.typ) && !i.isChanged(parameter) {
			i.locals[parameter] = argument.node
		}
	}
}

// passArguments leaves out an address that the callee is bound to, since a `put` would lose it.
func (i *instance) passArguments(callee *instance, arguments []held) {
	for at, parameter := range parametersOf(callee.signature) {
		if callee.addresses[parameter] == nil {
			i.put(callee.variable(parameter), arguments[at])
		}
	}
}

// takeResults gives them to other packages if the call isn't written out.
func (i *instance) takeResults(callee *instance, site *callSite) {
	for at := range callee.signature.Results().Len() {
		returned := callee.variable(callee.signature.Results().At(at))
		if site.syntax != nil {
			i.put(i.resultOf(site.syntax, at, site.signature.Results().At(at).Type()), returned)
		} else {
			i.box(anyType, returned)
			i.give(returned)
		}
	}
}

// mayTakeAddress says whether a parameter always points to the same place, whose type is followed.
func (a *aliases) mayTakeAddress(v *types.Var) bool {
	return !a.mayBeCounter(v.Type()) && a.mayBeCounter(pointee(v.Type())) && !a.isChanged(v)
}

func (u *usage) isChanged(v *types.Var) bool {
	return slices.ContainsFunc(u.uses[v], func(use *ast.Ident) bool { return u.accessOf(use) != read })
}

// Instances may double with each helper in a chain, so together they're limited to this much source.
const maxTracedBytes = 8 << 20

// mayAddInstance is false if a call has to share one with the function's other callers. That forgets
// which counter goes with which call, and it's what brings recursion to an end.
func (i *instance) mayAddInstance(function int) bool {
	for caller := i; caller != nil; caller = caller.caller {
		if caller.index == function {
			return false
		}
	}
	syntax := i.program.Functions[function].syntax
	if i.tracedBytes += int(syntax.End() - syntax.Pos()); i.tracedBytes <= maxTracedBytes {
		return true
	}
	i.blur(function)
	return false
}

// callUnseen takes a function such as expvar.NewMap to make a new counter, which it may keep.
func (i *instance) callUnseen(site *callSite) {
	function, isNamed := i.info.Uses[calleeName(site.named)].(*types.Func)
	isLibrary := isNamed && !isAbstract(function) && function.Pkg() != i.pkg
	if site.syntax == nil { // It's used as a value, and a method may return its receiver.
		if site.receiver != nil && slices.ContainsFunc(partsOf(site.signature.Results()), i.mayBeCounter) {
			i.put(i.lostAs(site.receiver.typ), i.receiverOf(site.invocation))
		}
		if isLibrary {
			i.useLibrary(function, argumentsFrom(i.unseen, site.signature))
		}
		return
	}
	arguments := i.argumentsOf(site)
	makesNew := isNamed && strings.HasPrefix(function.Name(), "New")
	for _, argument := range arguments {
		i.give(argument)
		makesNew = makesNew && !i.mayBeCounter(argument.typ)
	}
	if isLibrary {
		i.useLibrary(function, arguments)
	} else {
		i.boxed.sources[i.within(arguments...)] = true
	}
	for at, typ := range partsOf(site.signature.Results()) {
		returned := i.resultOf(site.syntax, at, typ)
		switch {
		case !i.mayBeCounter(typ):
		case makesNew:
			i.put(i.lostAs(typ), returned)
		default:
			i.put(returned, held{node: i.unseen, typ: typ})
			if site.receiver != nil {
				i.put(returned, i.receiverOf(site.invocation))
			}
		}
	}
}
