package lower

import (
	"fmt"
	"go/types"
	"slices"
)

// Other packages' calls of a recorder count toward every metric but its own. They run a copy of the
// recorder, and of all that it calls, that leaves those metrics out.

// copier makes the copies. All of the package's functions have to have been lowered.
type copier struct {
	*lowering
	graph     callGraph
	omissions map[string]*omission // by their metrics
}

// omission is the copies that leave some metrics out.
type omission struct {
	metrics  []string
	affected map[int]bool // the functions that can reach a step that records one of them
	copies   map[int]int
}

func (l *lowering) newCopier() copier {
	return copier{l, l.newCallGraph(), map[string]*omission{}}
}

// callFromOutside is for a recorder that other packages can call. Its receiver may own more metrics.
func (b *builder) callFromOutside(recorder *types.Func, index int, more []string, c copier) {
	const why = "which other packages can call"
	copied := c.copyOf(index, c.omitting(append(b.ownMetrics(recorder), more...)))
	b.aside(func() {
		call := b.unknownCall(recorder.Signature(), nameOf(recorder)+", "+why, recorder)
		call.receiver = b.unknownReceiver(recorder, why)
		b.escapeAll(b.callInside(copied, recorder.Signature(), call), call.from)
	})
}

func (c copier) omitting(metrics []string) *omission {
	key := fmt.Sprintf("%q", metrics)
	if c.omissions[key] == nil {
		c.omissions[key] = &omission{metrics, c.graph.reaching(metrics), map[int]int{}}
	}
	return c.omissions[key]
}

// copyOf gives all recorders the same copy of a function that has nothing to leave out. It's still a
// copy, or a recursive helper would pool other packages' arguments with this one's.
func (c copier) copyOf(index int, without *omission) int {
	if !without.affected[index] {
		without = c.omitting(nil)
	}
	if copied, exists := without.copies[index]; exists {
		return copied
	}
	copied := c.reserveFunction()
	without.copies[index] = copied

	function := c.program.Functions[index]
	function.Blocks = slices.Clone(function.Blocks)
	for i, original := range function.Blocks {
		var steps []Step
		for _, step := range original.Steps {
			if step.Action == Call {
				step.Index = c.copyOf(step.Index, without)
			}
			if step.Action != Record || !slices.Contains(without.metrics, c.listings[step.Index].metric) {
				steps = append(steps, step)
			}
		}
		function.Blocks[i].Steps = steps
	}
	c.program.Functions[copied] = function
	return copied
}
