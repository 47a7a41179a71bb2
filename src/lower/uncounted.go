package lower

import (
	"go/types"
	"slices"
)

// callUncounted is for a recorder that other packages can call. Their calls aren't counted, but
// what it keeps of their arguments, in a variable or a field, may reach a call that is.
func (b *builder) callUncounted(recorder *types.Func) {
	const why = "which other packages can call"
	b.aside(func() {
		call := b.unknownCall(recorder.Signature(), nameOf(recorder)+", "+why, recorder)
		call.receiver = b.unknownReceiver(recorder, why)
		b.callInside(b.withoutRecords(b.functions[b.declarations[recorder]]), recorder.Signature(), call)
	})
}

// withoutRecords returns a copy of a function, and of all that it calls, that records nothing. The
// function has to have been lowered.
func (l *lowering) withoutRecords(index int) int {
	if copied, exists := l.uncounted[index]; exists {
		return copied
	}
	copied := l.reserveFunction()
	l.uncounted[index] = copied

	function := l.program.Functions[index]
	function.Blocks = slices.Clone(function.Blocks)
	for i, original := range function.Blocks {
		var steps []Step
		for _, step := range original.Steps {
			if step.Action == Call {
				step.Index = l.withoutRecords(step.Index)
			}
			if step.Action != Record {
				steps = append(steps, step)
			}
		}
		function.Blocks[i].Steps = steps
	}
	l.program.Functions[copied] = function
	return copied
}
