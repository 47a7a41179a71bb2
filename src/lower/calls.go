package lower

import (
	"fmt"
	"go/ast"
	"go/types"
	"slices"
)

// invocation is a call whose arguments have been evaluated, but not yet converted to the types of
// the parameters.
type invocation struct {
	syntax    *ast.CallExpr    // if it's written out
	named     ast.Expr         // the f or the x.f, unless it's another package's call
	signature *types.Signature // with any type arguments filled in
	selection *types.Selection // of the method, if it's named as x.f
	receiver  *value
	arguments []value
	captured  []value // for a function literal
	isSpread  bool    // The last argument is a whole slice, as in f(list...).
	from      origin

	isDispatched bool // The callee is one of those that may answer the selected interface method.
}

func (b *builder) call(e *ast.CallExpr) []value {
	if b.mayChangeMemory(e) {
		defer b.forgetReadings()
	}
	return b.prepare(e)()
}

// prepare evaluates a call's operands, which defer and go do at once, and returns the rest of it.
func (b *builder) prepare(e *ast.CallExpr) func() []value {
	if b.info.Types[e.Fun].IsType() {
		operand := b.expression(e.Args[0])
		return func() []value { return []value{b.pass(operand, b.info.TypeOf(e), describe(e))} }
	}
	named := b.info.Uses[calleeName(e.Fun)]
	if builtin, isBuiltin := named.(*types.Builtin); isBuiltin {
		arguments := b.expressions(b.withoutTypes(e.Args))
		return func() []value { return b.builtin(builtin.Name(), e, arguments) }
	}

	call := invocation{
		syntax:    e,
		named:     e.Fun,
		signature: shapeOf[*types.Signature](b.info.TypeOf(e.Fun)),
		selection: b.selectionOf(e.Fun),
		isSpread:  e.Ellipsis.IsValid(),
		from:      origin{"the result of " + describe(e.Fun).what, e.Pos()},
	}
	if callee, isFunction := named.(*types.Func); isFunction {
		call.receiver = b.receiver(e.Fun)
		if call.receiver != nil || callee.Signature().Recv() == nil {
			call.arguments = b.expressions(e.Args)
			return func() []value { return b.invoke(callee.Origin(), call) }
		}
	}
	if literal := b.calledLiteral(e); literal != nil {
		call.arguments = b.expressions(e.Args)
		return func() []value { return b.callLiteral(literal, call) }
	}
	b.expression(e.Fun)
	call.arguments = b.expressions(e.Args)
	return func() []value { return b.callOutside(call) }
}

// callLater lowers the call of a defer or a go statement.
func (b *builder) callLater(e *ast.CallExpr, how Action) {
	rest := b.prepare(e)
	b.later(how, func() { rest() })
}

// selectionOf returns nil unless the expression names a method or a field.
func (s *Source) selectionOf(e ast.Expr) *types.Selection {
	selector, _ := ast.Unparen(e).(*ast.SelectorExpr)
	return s.info.Selections[selector]
}

// receiver evaluates the x of x.f, as the method receives it. It returns nil if there's no such x.
func (b *builder) receiver(e ast.Expr) *value {
	selector, _ := ast.Unparen(e).(*ast.SelectorExpr)
	selection := b.info.Selections[selector]
	if selection == nil || selection.Kind() != types.MethodVal {
		return nil
	}
	path := selection.Index()
	owner := b.selectFields(b.place(selector.X), path[:len(path)-1])

	var received value
	switch wantsPointer := hasPointerReceiver(selection.Obj().(*types.Func)); {
	case wantsPointer && !isPointer(owner.typ):
		received = b.addressOf(owner)
	case !wantsPointer && isPointer(owner.typ):
		received = b.unknown(pointee(owner.typ), describe(selector.X))
	default:
		received = b.load(owner)
	}
	return &received
}

func (b *builder) invoke(callee *types.Func, call invocation) []value {
	for _, listed := range b.listings {
		if b.counts(listed, callee, call) {
			b.record(listed, call)
		}
	}

	if declaration := b.declarations[callee]; declaration != nil {
		return b.callInside(b.functions[declaration], callee.Signature(), b.withoutReadSets(callee, call))
	}
	if isAbstract(callee) {
		return b.dispatch(callee, call)
	}
	return b.callLibrary(callee, call)
}

// inputs is all that a function is given: the values at a call, or the variables in its body.
type inputs[T any] struct {
	receiver   []T // one, if it's a method
	parameters []T
	captured   []T // if it's a literal
	boxedTexts []T // as boxedLabel explains
}

// inOrder gives the order of a Call's inputs, and so of the callee's first slots.
func (in inputs[T]) inOrder() []T {
	return slices.Concat(in.receiver, in.parameters, in.captured, in.boxedTexts)
}

// callInside calls one of the package's own functions. A generic one is declared with other types
// than it's called with, and values that cross between the two become unknown.
func (b *builder) callInside(function int, declared *types.Signature, call invocation) []value {
	passed := inputs[value]{captured: call.captured}
	if call.receiver != nil {
		passed.receiver = []value{b.pass(*call.receiver, declared.Recv().Type(), call.from)}
	}
	for i, argument := range b.parameters(call, declared) {
		parameter := declared.Params().At(i)
		from := origin{"generic parameter " + parameter.Name(), parameter.Pos()}
		passed.parameters = append(passed.parameters, b.pass(argument, parameter.Type(), from))
	}
	passed.boxedTexts = b.boxedTextArguments(declared, call)

	b.dependOn(functionIndex(function))
	step := Step{Action: Call, Index: function, Inputs: leavesOf(passed.inOrder())}
	step.site = b.noteCall(function, call)
	results := b.splitResults(declared, b.produce(step, b.resultKinds(declared)...))
	for i := range results {
		results[i] = b.pass(results[i], call.signature.Results().At(i).Type(), call.from)
	}
	return results
}

// callOutside calls code that can't be seen. It can only call back through a function value or an
// exposed method, and those are entry points.
func (b *builder) callOutside(call invocation) []value {
	b.dependOn(unseenCode{})
	b.noteCall(unseenCallee, call)
	b.yield()
	if call.receiver != nil {
		b.escape(*call.receiver, call.from)
	}
	b.escapeAll(b.parameters(call, nil), call.from)
	return b.unknownResults(call.signature.Results(), call.from)
}

func (b *builder) unknownResults(results *types.Tuple, from origin) []value {
	values := split(results, b.unknown(results, from).leaves)
	for i := range values {
		values[i] = b.withSets(values[i], from)
	}
	return values
}

// parameters returns a value for each of the call's parameters. `declared` is nil if the callee
// can't be seen.
func (b *builder) parameters(call invocation, declared *types.Signature) (values []value) {
	for i := range call.signature.Params().Len() {
		typ := call.signature.Params().At(i).Type()
		if !call.signature.Variadic() || call.isSpread || i < call.signature.Params().Len()-1 {
			values = append(values, b.pass(call.arguments[i], typ, call.from))
			continue
		}
		_, itemType := itemTypes(typ)
		var rows []Row
		for key, item := range call.arguments[i:] {
			rows = append(rows, b.newRow(number(key), b.convert(item, itemType, call.from), call.from))
		}
		packed := scalar(typ, someObject)
		switch {
		case len(rows) == 0:
			packed = zeroOf(typ)
		case declared != nil && b.newTableChecker().variableNeverChanges(declared.Params().At(i)):
			packed = b.newTable(typ, rows)
		}
		if declared != nil {
			packed.leaves = append(packed.leaves, b.listOf(typ, call.arguments[i:], call.from)...)
		}
		values = append(values, packed)
	}
	return values
}

// parameterAt returns the parameter that an argument goes to, and whether it's packed in a slice there.
func parameterAt(signature *types.Signature, position int, isSpread bool) (_ *types.Var, isPacked bool) {
	last := signature.Params().Len() - 1
	return signature.Params().At(min(position, last)), signature.Variadic() && !isSpread && position >= last
}

func isAbstract(function *types.Func) bool {
	receiver := function.Signature().Recv()
	return receiver != nil && types.IsInterface(receiver.Type())
}

// dispatch calls an interface's method, which any method that looks like it may answer.
func (b *builder) dispatch(method *types.Func, call invocation) []value {
	results := b.newSlots(b.resultKinds(call.signature)...)
	var paths []func()
	if method.Exported() {
		paths = append(paths, func() { b.assign(results, leavesOf(b.callForeignVersion(method, call))) })
	}
	for _, candidate := range b.answers(method, call) {
		paths = append(paths, func() {
			direct := call
			direct.isDispatched = true
			direct.receiver = b.unknownReceiver(candidate, "which is called through an interface")
			b.assign(results, leavesOf(b.invoke(candidate, direct)))
		})
	}
	b.either(paths...)
	return b.splitResults(call.signature, results)
}

// callForeignVersion calls another package's version of a method. That may change a set, unless it's a
// listed interface's.
func (b *builder) callForeignVersion(method *types.Func, call invocation) []value {
	call.arguments = slices.Clone(call.arguments)
	for i, argument := range call.arguments {
		for _, set := range argument.sets() {
			if b.isListedInterface(method, call) {
				break
			}
			step := Step{Action: Escape, Blame: b.blame(whenPassedOn, call.from), Inputs: []Operand{set}}
			if !b.isGeneric { // Another package may choose a type argument without passing any value.
				step.method = method
			}
			b.emit(step)
		}
		call.arguments[i] = argument.withoutSets()
	}
	return b.callOutside(call)
}

// answers returns the package's methods that a call of an interface's method may run.
func (b *builder) answers(method *types.Func, call invocation) (found []*types.Func) {
	for _, candidate := range b.methods[method.Id()] {
		if b.mayAnswer(candidate, method, call) {
			found = append(found, candidate)
		}
	}
	return found
}

func (b *builder) mayAnswer(candidate, method *types.Func, call invocation) bool {
	offered, wanted := candidate.Signature(), call.signature
	if candidate.Id() != method.Id() {
		return false
	}
	if !b.isGeneric && !isGeneric(offered) {
		return mayBeIdentical(offered, wanted)
	}
	return offered.Params().Len() == wanted.Params().Len() &&
		offered.Results().Len() == wanted.Results().Len() && offered.Variadic() == wanted.Variadic()
}

func isGeneric(signature *types.Signature) bool {
	if receiver := signature.Recv(); receiver != nil {
		named, isNamed := types.Unalias(pointee(receiver.Type())).(*types.Named)
		return isNamed && named.TypeParams().Len() > 0
	}
	return signature.TypeParams().Len() > 0
}

// functionValue lowers a function that's named and not called. Where it goes isn't followed.
func (b *builder) functionValue(e ast.Expr, function *types.Func) value {
	receiver := b.receiver(e)
	b.asValue(e, func() { b.callWithAnything(function.Origin(), e, receiver, "which is used as a value") })
	return scalar(b.info.TypeOf(e), someObject)
}

// callWithAnything is for a function whose callers can't be seen. Its receiver may be known.
func (b *builder) callWithAnything(callee *types.Func, named ast.Expr, receiver *value, why string) {
	b.later(Give, func() {
		call := b.unknownCall(callee.Signature(), nameOf(callee)+", "+why, callee)
		call.named, call.selection = named, b.selectionOf(named)
		if call.receiver = receiver; receiver == nil {
			call.receiver = b.unknownReceiver(callee, why)
		}
		b.escapeAll(b.invoke(callee, call), call.from)
	})
}

func (b *builder) unknownCall(signature *types.Signature, whose string, at positioned) invocation {
	call := invocation{signature: signature, isSpread: signature.Variadic(), from: origin{whose, at.Pos()}}
	for parameter := range signature.Params().Variables() {
		from := origin{fmt.Sprintf("parameter %s of %s", parameter.Name(), whose), parameter.Pos()}
		call.arguments = append(call.arguments, b.withSets(b.unknown(parameter.Type(), from), from))
	}
	return call
}

func (b *builder) unknownReceiver(callee *types.Func, why string) *value {
	receiver := callee.Signature().Recv()
	if receiver == nil {
		return nil
	}
	from := origin{"the receiver of " + nameOf(callee) + ", " + why, callee.Pos()}
	received := b.withSets(b.unknown(receiver.Type(), from), from)
	return &received
}
