package lower

import (
	"go/types"
	"slices"
)

// A line such as "starts.inc" is for the counter that a package variable holds. Each call of such a
// method is first lowered as if it counted. Once it's known which counters its receiver may be, its
// step is replaced with one for each of their lines.

// findCounters returns the lines that name a variable. Those that read the same from the same method
// are grouped under the first, so that a call's labels are lowered just once for all of them.
func findCounters(listings []listing) (counters []listing) {
	var leaders []listing
	for index := range listings {
		listed := &listings[index]
		if listed.variable == nil {
			continue
		}
		at := slices.IndexFunc(leaders, func(leader listing) bool {
			return leader.function == listed.function &&
				slices.EqualFunc(leader.inputs, listed.inputs, func(a, b argumentPath) bool {
					return a.equals(b) && a.isEnum == b.isEnum
				})
		})
		if at < 0 {
			at, leaders = len(leaders), append(leaders, *listed)
		}
		listed.leader = leaders[at].index
		counters = append(counters, *listed)
	}
	return counters
}

// hasMethodOf says whether a call has the method of a variable's line, whatever its receiver is.
func (b *builder) hasMethodOf(listed listing, callee *types.Func, call invocation) bool {
	if !mayBeIdentical(call.signature, listed.function.Signature()) {
		return false
	}
	if listed.contract != nil {
		return !call.isDispatched && b.mayAnswer(listed.function, callee, call)
	}
	return listed.function == callee
}

// separateCounters comes after all of the functions and initializers have been lowered. It leaves the
// start-up and the entry points with copies of the functions, whose calls count toward the right lines.
// It returns other packages' calls of the methods that are recorders because of those lines.
func (b *builder) separateCounters() map[*types.Func][]outsideCall {
	if len(b.counters) == 0 {
		return nil
	}
	t, root := b.newCounterTracer(b.function.outline)
	entryPoints := slices.DeleteFunc(slices.Clone(b.declared), func(function *types.Func) bool {
		return !b.isEntryPoint(function) && !b.isReachable(function)
	})
	var entries []*instance
	for _, function := range entryPoints {
		entries = append(entries, root.callFrom(function, t.foreign))
	}
	t.complete()
	t.injectVariables()

	lines, calls := t.newLineFinder(), map[*types.Func][]outsideCall{}
	public := t.findPublicCounters(lines)
	for _, function := range entryPoints {
		calls[function] = b.callsByCounter(root, function, public, lines)
	}
	t.complete()

	r := t.newResolver()
	for _, built := range b.blocks {
		built.steps = r.rewritingFor(root).apply(built.steps)
	}
	for at, function := range entryPoints {
		for i, call := range calls[function] {
			calls[function][i].index = r.copyFor(call.callee)
		}
		if len(calls[function]) == 0 {
			b.functions[b.declarations[function]] = r.copyFor(entries[at])
		}
	}
	return calls
}

// lineFinder says which lines are for a counter that a node may hold.
type lineFinder struct{ direct, found map[*node][]int }

func (a *aliases) newLineFinder() lineFinder {
	f := lineFinder{map[*node][]int{}, map[*node][]int{}}
	for _, listed := range a.counters {
		for _, source := range nodeIn(a.globals, listed.variable).reach() {
			if !source.isHollow {
				f.direct[source] = append(f.direct[source], listed.index)
			}
		}
	}
	return f
}

func (f lineFinder) of(n *node) []int {
	lines, isKnown := f.found[n]
	if !isKnown {
		for _, source := range n.reach() {
			lines = append(lines, f.direct[source]...)
		}
		slices.Sort(lines)
		lines = slices.Compact(lines)
		f.found[n] = lines
	}
	return lines
}

// resolver makes a copy of a function for each of its instances.
type resolver struct {
	copier[*instance]
	lines    lineFinder
	affected map[int]bool // The other functions can't reach a counter's method, and need no copies.
}

func (a *aliases) newResolver() resolver {
	affected := a.newCallGraph().reaching(metricsOf(a.counters))
	return resolver{newCopier[*instance](a.lowering), a.newLineFinder(), affected}
}

func (r resolver) copyFor(i *instance) int {
	if !r.affected[i.index] {
		return i.index
	}
	return r.copyOnce(i, i.index, r.rewritingFor(i))
}

func (r resolver) rewritingFor(i *instance) rewriting {
	return rewriting{
		callee:  func(call Step) int { return r.copyFor(i.callees[call.site]) },
		records: func(record Step) []Step { return r.recordsIn(i, record) },
	}
}

// recordsIn returns a step for each line whose counter the call may be made on.
func (r resolver) recordsIn(i *instance, record Step) (steps []Step) {
	if record.site == nil {
		return []Step{record} // Its line doesn't name a variable.
	}
	for _, index := range r.lines.of(i.receiverOf(record.site.invocation).node) {
		if r.listings[index].leader == record.Index {
			steps = append(steps, Step{Action: Record, Index: index, Inputs: record.Inputs})
		}
	}
	return steps
}
