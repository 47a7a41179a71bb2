package lower

import (
	"fmt"
	"go/ast"
	"go/token"
	"go/types"
	"slices"
)

// invocation is a call whose arguments have been evaluated, but not yet converted to the types of
// the parameters.
type invocation struct {
	signature *types.Signature // with any type arguments filled in
	arguments []value
	at        token.Pos
}

func (b *builder) call(e *ast.CallExpr) []value {
	if b.info.Types[e.Fun].IsType() {
		return []value{b.convert(b.expression(e.Args[0]), b.info.TypeOf(e), describe(e))}
	}
	name, _ := ast.Unparen(e.Fun).(*ast.Ident)
	callee, isFunction := b.info.Uses[name].(*types.Func)
	if !isFunction || callee.Signature().Variadic() || b.declarations[callee] == nil {
		b.refuse(e)
		return nil
	}
	return b.invoke(callee, invocation{callee.Signature(), b.expressions(e.Args), e.Pos()})
}

func (b *builder) invoke(callee *types.Func, call invocation) []value {
	for _, listed := range b.listings {
		if listed.function == callee {
			b.record(listed, call)
		}
	}

	var inputs []Operand
	for i, argument := range call.arguments {
		parameter := call.signature.Params().At(i)
		inputs = append(inputs, b.convert(argument, parameter.Type(), origin{"an argument", call.at}).leaves...)
	}
	step := Step{Action: Call, Index: b.functions[b.declarations[callee]], Inputs: inputs}
	return split(call.signature.Results(), b.produce(step, kindsOf(call.signature.Results())...))
}

// callWithAnything is for a function whose callers can't be seen.
func (b *builder) callWithAnything(callee *types.Func, why string) {
	b.aside(func() {
		call := invocation{signature: callee.Signature(), at: callee.Pos()}
		for parameter := range call.signature.Params().Variables() {
			what := fmt.Sprintf("parameter %s of %s, %s", parameter.Name(), nameOf(callee), why)
			call.arguments = append(call.arguments, b.unknown(parameter.Type(), origin{what, parameter.Pos()}))
		}
		b.invoke(callee, call)
	})
}

func (l *lowering) isListed(function *types.Func) bool {
	return slices.ContainsFunc(l.listings, func(listed listing) bool { return listed.function == function })
}

func (b *builder) record(listed listing, call invocation) {
	var labels []Operand
	for _, path := range listed.inputs {
		from := origin{"a label of " + nameOf(listed.function), call.at}
		argument := call.arguments[path.argument]
		if !argument.isNil() {
			argument = b.load(b.selectFields(placeOf(argument, from), path.fields))
		}
		labels = append(labels, b.asText(argument, from).leaves[0])
	}
	b.emit(Step{Action: Record, Index: listed.index, Inputs: labels})
}
