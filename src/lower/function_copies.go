package lower

import "slices"

// A function is lowered once, though what it records may depend on who calls it, or on which counters
// it's given. Each such case then gets a copy, with other calls and records.

// rewriting says how a copy differs from its original.
type rewriting struct {
	callee  func(call Step) int      // the function that's called instead
	records func(record Step) []Step // the steps that take its place
}

func (r rewriting) apply(originals []Step) (steps []Step) {
	for _, step := range originals {
		switch step.Action {
		case Call:
			step.Index = r.callee(step)
			steps = append(steps, step)
		case Record:
			steps = append(steps, r.records(step)...)
		default:
			steps = append(steps, step)
		}
	}
	return steps
}

// copier makes one copy of a function for each key.
type copier[Key comparable] struct {
	*lowering
	copies map[Key]int
}

func newCopier[Key comparable](l *lowering) copier[Key] { return copier[Key]{l, map[Key]int{}} }

// copyOnce returns the copy's index. That's known before its steps are made, so they may call it.
func (c copier[Key]) copyOnce(key Key, original int, how rewriting) int {
	if copied, exists := c.copies[key]; exists {
		return copied
	}
	copied := c.reserveFunction()
	c.copies[key] = copied

	function := c.program.Functions[original]
	function.Blocks = slices.Clone(function.Blocks)
	for at, block := range function.Blocks {
		function.Blocks[at].Steps = how.apply(block.Steps)
	}
	c.program.Functions[copied] = function
	return copied
}
