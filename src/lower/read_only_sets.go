package lower

import (
	"go/types"
	"slices"
)

// Reading a set, listing its keys or printing it isn't a change. So a call that does no more than
// that is given the value without its set, which then can't be lost there.

// A printer calls these on what it's given.
var printingMethods = []string{"Format", "GoString", "String", "LogValue", "MarshalJSON", "MarshalText"}

// withoutReadSets takes the sets out of the arguments that a callee just reads. That isn't needed for
// a parameter that's followed as a set itself.
func (b *builder) withoutReadSets(callee *types.Func, call invocation) invocation {
	call.arguments = slices.Clone(call.arguments)
	for i, argument := range call.arguments {
		if len(argument.sets()) == 0 {
			continue
		}
		parameter, isPacked := parameterAt(callee.Signature(), i, call.isSpread)
		if b.declarations[callee] != nil && !isPacked && len(b.setKinds(parameter.Type())) > 0 {
			continue
		}
		c := b.newReadChecker()
		if c.argumentOnlyRead(callee, call.syntax, i, false) && (!c.isPrinted || b.print(argument, call.from)) {
			call.arguments[i] = argument.withoutSets()
		}
	}
	return call
}

// print calls the methods that a printer may, since they could change the set. It returns false if
// the set may be kept as an error, or its items may be changed by methods of their own.
func (b *builder) print(printed value, from origin) (isFollowed bool) {
	_, item := itemTypes(printed.typ)
	methods, itemMethods := types.NewMethodSet(printed.typ), types.NewMethodSet(types.NewPointer(item))
	for _, name := range printingMethods {
		if found := itemMethods.Lookup(nil, name); found != nil && hasPointerReceiver(found.Obj().(*types.Func)) {
			return false
		}
		found := methods.Lookup(nil, name)
		if found == nil {
			continue
		}
		method := found.Obj().(*types.Func).Origin()
		if b.declarations[method] == nil {
			return false
		}
		b.either(func() {}, func() {
			call := b.unknownCall(method.Signature(), nameOf(method)+", which is printed", method)
			call.receiver = &printed
			b.escapeAll(b.callInside(b.functions[b.declarations[method]], method.Signature(), call), from)
		})
	}
	return methods.Lookup(nil, "Error") == nil
}

// isListedInterface says whether a call is of any method of an interface that has a listed one.
func (b *builder) isListedInterface(method *types.Func, call invocation) bool {
	return slices.ContainsFunc(b.listings, func(listed listing) bool {
		if listed.contract == nil {
			return false
		}
		own := methodOf(listed.contract, method)
		return b.selects(listed, call) || own != nil && own.Origin() == method
	})
}
