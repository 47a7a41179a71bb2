package lower

import (
	"go/types"
	"slices"
)

// A line such as "starts.inc" is for the counter that a package variable holds. Each call of such a
// method is first lowered as if it counted. Once it's known which counters its receiver may be, its
// step is replaced with one for each of their lines.

// findCounters returns the lines that name a variable. Those that read the same from the same method
// are grouped under the first, so that a call's labels are lowered just once for all of them.
func findCounters(listings []listing) (counters []listing) {
	var leaders []listing
	for index := range listings {
		listed := &listings[index]
		if listed.variable == nil {
			continue
		}
		at := slices.IndexFunc(leaders, func(leader listing) bool {
			return leader.function == listed.function && slices.EqualFunc(leader.inputs, listed.inputs, argumentPath.equals)
		})
		if at < 0 {
			at, leaders = len(leaders), append(leaders, *listed)
		}
		listed.leader = leaders[at].index
		counters = append(counters, *listed)
	}
	return counters
}

// mayBeOnCounter says whether a call has the method of a variable's line, whatever its receiver is.
func (b *builder) mayBeOnCounter(listed listing, callee *types.Func, call invocation) bool {
	if call.selection == nil {
		return false // It's another package's call.
	}
	if listed.contract != nil {
		return !call.isDispatched && b.mayAnswer(listed.function, callee, call)
	}
	return listed.function == callee
}

// separateCounters comes after all of the functions and initializers have been lowered.
func (b *builder) separateCounters() {
	t, root := b.newTracing(b.function.outline)
	for _, function := range b.declared {
		if b.isEntryPoint(function) || b.isReachable(function) {
			index := b.functions[b.declarations[function]]
			root.takeResults(root.enter(index, argumentsFrom(t.foreign, function.Signature())), invocation{})
		}
	}
	t.complete()

	lines := t.newLineFinder()
	for _, built := range b.blocks {
		built.steps = root.resolved(built.steps, lines)
	}
	for _, each := range t.instances {
		blocks := b.program.Functions[each.index].Blocks
		for at := range blocks {
			blocks[at].Steps = each.resolved(blocks[at].Steps, lines)
		}
	}
}

// lineFinder says which lines are for a counter that a node may hold.
type lineFinder struct{ direct, found map[*node][]int }

func (a *aliases) newLineFinder() lineFinder {
	f := lineFinder{map[*node][]int{}, map[*node][]int{}}
	for _, listed := range a.counters {
		for _, source := range nodeIn(a.globals, listed.variable).reach() {
			f.direct[source] = append(f.direct[source], listed.index)
		}
	}
	return f
}

func (f lineFinder) of(n *node) []int {
	lines, isKnown := f.found[n]
	if !isKnown {
		for _, source := range n.reach() {
			lines = append(lines, f.direct[source]...)
		}
		slices.Sort(lines)
		lines = slices.Compact(lines)
		f.found[n] = lines
	}
	return lines
}

func (i *instance) resolved(steps []Step, lines lineFinder) (resolved []Step) {
	for _, step := range steps {
		if step.Action != Record || step.site == nil {
			resolved = append(resolved, step)
			continue
		}
		for _, index := range lines.of(i.receiverOf(step.site.invocation).node) {
			if i.listings[index].leader == step.Index {
				resolved = append(resolved, Step{Action: Record, Index: index, Inputs: step.Inputs})
			}
		}
	}
	return resolved
}
