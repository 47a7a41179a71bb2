package lower

import (
	"go/types"
	"slices"
)

// Other packages' calls of a listed counter's method count toward every metric but that counter's own.
// So they call the method once for each such counter, and once for all of the others.

// outsideCall is one way that other packages call a function.
type outsideCall struct {
	callee  *instance
	index   int      // of the callee's copy
	metrics []string // those that it owns because of its receiver
}

// callFrom takes the receiver, which is ignored if the function has none.
func (i *instance) callFrom(function *types.Func, receiver *node) *instance {
	arguments := argumentsFrom(i.foreign, function.Signature())
	if function.Signature().Recv() != nil {
		arguments[len(arguments)-1].node = receiver
	}
	return i.enter(&callSite{callee: i.functions[i.declarations[function]]}, arguments)
}

// injectVariables finds the exported variables that are nil unless other packages set them.
func (a *aliases) injectVariables() {
	for v, place := range a.globals {
		if a.isPublic(v) && len(place.sources) == 0 && (isPointer(v.Type()) || types.IsInterface(v.Type())) &&
			!slices.ContainsFunc(a.counters, func(listed listing) bool { return listed.variable == v }) {
			place.sources[a.foreign] = true
		}
	}
	a.applyOverwrites()
}

// findPublicCounters marks the lines whose method other packages can call on their counter.
func (a *aliases) findPublicCounters(lines lineFinder) (public []listing) {
	for _, index := range lines.of(a.foreign) {
		listed := &a.listings[index]
		if listed.function.Exported() && (listed.contract != nil || a.isReachable(listed.function)) {
			listed.isPublicCounter = true
			public = append(public, *listed)
		}
	}
	return public
}

// callsByCounter returns nothing unless the function is the method of one of these lines.
func (b *builder) callsByCounter(root *instance, function *types.Func, public []listing, lines lineFinder) []outsideCall {
	var calls []outsideCall
	anyCall := invocation{signature: function.Signature()}
	positions, isOwnLine := map[*node]int{}, map[int]bool{}
	for _, listed := range public {
		if function.Signature().Recv() == nil || !b.hasMethodOf(listed, function, anyCall) {
			continue
		}
		counter := root.variable(listed.variable).node
		if _, exists := positions[counter]; !exists {
			positions[counter] = len(calls)
			calls = append(calls, outsideCall{callee: root.callFrom(function, counter)})
		}
		call := &calls[positions[counter]]
		call.metrics, isOwnLine[listed.index] = append(call.metrics, listed.metric), true
	}
	if len(calls) == 0 || !root.givesOthers(function, positions) {
		return calls
	}
	others := newNode()
	for _, each := range root.foreign.reach() {
		if !slices.ContainsFunc(lines.of(each), func(index int) bool { return isOwnLine[index] }) {
			others.sources[each] = true
		}
	}
	return append(calls, outsideCall{callee: root.callFrom(function, others)})
}

// givesOthers says whether other packages may get or make any receiver but these variables' counters.
func (a *aliases) givesOthers(method *types.Func, variables map[*node]int) bool {
	for source := range a.given.sources {
		if _, isListed := variables[source]; !isListed {
			return true
		}
	}
	return slices.ContainsFunc(a.pkg.Scope().Names(), func(name string) bool {
		owner, isType := a.pkg.Scope().Lookup(name).(*types.TypeName)
		return isType && a.isPublic(owner) && !types.IsInterface(owner.Type()) && methodOf(owner.Type(), method) != nil
	})
}
