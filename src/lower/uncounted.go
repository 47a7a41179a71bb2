package lower

import (
	"fmt"
	"go/types"
	"slices"
)

// Other packages' calls of a recorder count toward every metric but its own. They run a copy of the
// recorder, and of all that it calls, that leaves those metrics out.

// omitter makes the copies. All of the package's functions have to have been lowered.
type omitter struct {
	copier[functionWithout]
	graph     callGraph
	omissions map[string]*omission // by their metrics
}

// omission is some metrics that are left out.
type omission struct {
	metrics  []string
	affected map[int]bool // the functions that can reach a step that records one of them
}

type functionWithout struct {
	function int
	without  *omission
}

func (l *lowering) newOmitter() omitter {
	return omitter{newCopier[functionWithout](l), l.newCallGraph(), map[string]*omission{}}
}

// callFromOutside is for a recorder that other packages can call. Its receiver may own more metrics.
func (b *builder) callFromOutside(recorder *types.Func, index int, more []string, o omitter) {
	const why = "which other packages can call"
	copied := o.copyWithout(index, o.omitting(append(b.ownMetrics(recorder), more...)))
	b.aside(func() {
		call := b.unknownCall(recorder.Signature(), nameOf(recorder)+", "+why, recorder)
		call.receiver = b.unknownReceiver(recorder, why)
		b.escapeAll(b.callInside(copied, recorder.Signature(), call), call.from)
	})
}

func (o omitter) omitting(metrics []string) *omission {
	key := fmt.Sprintf("%q", metrics)
	if o.omissions[key] == nil {
		o.omissions[key] = &omission{metrics, o.graph.reaching(metrics)}
	}
	return o.omissions[key]
}

// copyWithout gives all recorders the same copy of a function that has nothing to leave out. It's still
// a copy, or a recursive helper would pool other packages' arguments with this one's.
func (o omitter) copyWithout(index int, without *omission) int {
	if !without.affected[index] {
		without = o.omitting(nil)
	}
	return o.copyOnce(functionWithout{index, without}, index, rewriting{
		callee: func(call Step) int { return o.copyWithout(call.Index, without) },
		records: func(record Step) []Step {
			if slices.Contains(without.metrics, o.listings[record.Index].metric) {
				return nil
			}
			return []Step{record}
		},
	})
}
