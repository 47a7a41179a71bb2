package lower

import (
	"maps"
	"slices"
)

// In the small language each slot has a set of its own, but in Go they may share one. This late pass
// finds each slot whose set may be changed by way of another, and adds a step that loses it there.

func (l *lowering) addLosses() {
	mayBeForeign := l.foreignMethods()
	for _, function := range l.program.Functions {
		for at, block := range function.Blocks {
			function.Blocks[at].Steps = slices.DeleteFunc(block.Steps, func(step Step) bool {
				return step.method != nil && !mayBeForeign[step.method.Id()]
			})
		}
	}

	k := newKnowledge(slices.Clone(l.program.Functions))
	var tracers []*setTracer
	for index := range k.functions {
		tracers = append(tracers, newSetTracer(k, index))
	}
	for index, isLeft := k.next(); isLeft; index, isLeft = k.next() {
		l.program.Functions[index].Blocks = tracers[index].trace()
	}
}

// setTracer follows which sets share their storage, through one function.
type setTracer struct {
	sharing
	*knowledge
	index    int
	function Function
	entries  []map[int]bool // for each block, the sets that may still be read when it starts
	dying    [][][]int      // for each step, the sets that are never read after it
	lost     map[int]int    // from a slot to its origin, for the step that's under way
	steps    []Step
}

func (f Function) isSet(slot int) bool { return f.Slots[slot].Class == LabelSet }

func (f Function) setsIn(operands []Operand) (slots []int) {
	for _, operand := range operands {
		if operand.Constant == nil && f.isSet(operand.Slot) {
			slots = append(slots, operand.Slot)
		}
	}
	return slots
}

func newSetTracer(k *knowledge, index int) *setTracer {
	t := &setTracer{knowledge: k, index: index, function: k.functions[index], lost: map[int]int{}}
	count := len(t.function.Blocks)
	t.entries, t.dying = make([]map[int]bool, count), make([][][]int, count)
	for hasGrown := true; hasGrown; {
		hasGrown = false
		for at := count - 1; at >= 0; at-- {
			live := t.findDying(at)
			hasGrown = hasGrown || len(live) > len(t.entries[at])
			t.entries[at] = live
		}
	}
	return t
}

// findDying returns the sets that may still be read when the block starts.
func (t *setTracer) findDying(at int) map[int]bool {
	block, live := t.function.Blocks[at], map[int]bool{}
	for _, next := range block.Next {
		maps.Copy(live, t.entries[next])
	}
	if at == len(t.function.Blocks)-1 {
		for result := range t.function.ResultCount {
			live[t.function.ParameterCount+result] = true
		}
	}
	t.dying[at] = make([][]int, len(block.Steps))
	for i, step := range slices.Backward(block.Steps) {
		inputs := t.function.setsIn(step.Inputs)
		for _, slot := range slices.Concat(inputs, step.Outputs) {
			if t.function.isSet(slot) && !live[slot] {
				t.dying[at][i] = append(t.dying[at][i], slot)
			}
		}
		for _, slot := range step.Outputs {
			delete(live, slot)
		}
		for _, slot := range inputs {
			live[slot] = true
		}
	}
	return live
}

// trace returns the function's blocks, with only steps that the small language has.
func (t *setTracer) trace() []Block {
	blocks := slices.Clone(t.function.Blocks)
	starts, isStale := make([]sharing, len(blocks)), make([]bool, len(blocks))
	for at := range blocks {
		starts[at], isStale[at] = newSharing(), true
	}
	for slot := range t.function.ParameterCount {
		if t.function.isSet(slot) {
			starts[0].roomy[holder{asArgument, slot}] = true
			starts[0].alias(holder{inSlot, slot}, holder{asArgument, slot})
		}
	}
	for at := 0; at < len(blocks); {
		current := at
		at++
		if !isStale[current] {
			continue
		}
		isStale[current], t.sharing, t.steps = false, newSharing(), nil
		t.include(starts[current])
		t.forget(func(each holder) bool { return each.role == inSlot && !t.entries[current][each.index] })
		for i, step := range t.function.Blocks[current].Steps {
			t.step(step)
			t.settle(step.Outputs, t.dying[current][i])
		}
		blocks[current].Steps = t.steps
		for _, next := range blocks[current].Next {
			if starts[next].include(t.sharing) {
				isStale[next], at = true, min(at, next)
			}
		}
	}
	t.learnExit(t.sharing)
	return blocks
}

func slotOf(operand Operand) holder { return holder{inSlot, operand.Slot} }

// step leaves its outputs to be settled. One that nothing is said about is new, and fills its storage.
func (t *setTracer) step(step Step) {
	output := holder{asOutput, 0}
	switch step.Action {
	case Assign:
		for i, input := range step.Inputs {
			if input.Constant == nil && t.function.isSet(input.Slot) {
				t.alias(holder{asOutput, i}, slotOf(input))
			}
		}
	case Put, Delete, Overlay:
		t.change(slotOf(step.Inputs[0]), step.Blame)
		t.alias(output, slotOf(step.Inputs[0]))
	case Append, AppendAny:
		t.overwrite(slotOf(step.Inputs[0]), step.Blame)
		t.roomy[output] = true
		t.derive(output, slotOf(step.Inputs[0]), longer)
		if step.Action == AppendAny {
			t.derive(output, slotOf(step.Inputs[0]), same)
		}
	case Clone:
		t.roomy[output] = true
		step.Action = Assign
	case Reslice:
		t.roomy[output] = true
		t.derive(output, slotOf(step.Inputs[0]), anyOrder)
		step.Action, step.Inputs = Unknown, nil
	case Escape:
		t.change(slotOf(step.Inputs[0]), step.Blame)
		return
	case Call:
		t.call(step)
	case Load:
		if t.function.isSet(step.Outputs[0]) {
			if found := t.take(output, step.Index); found.isSo() {
				step = Step{Action: Unknown, Index: found.blame, Outputs: step.Outputs}
			}
		}
	case Store:
		for _, slot := range t.function.setsIn(step.Inputs) {
			t.give(holder{inSlot, slot}, step.Index)
		}
	case Give, Lend:
		t.isLent[step.Index] = step.Action == Lend
		t.give(slotOf(step.Inputs[0]), step.Index)
		return
	case Take:
		if found := t.take(slotOf(step.Inputs[0]), step.Index); found.isSo() {
			t.lose(slotOf(step.Inputs[0]), same, found.blame)
		}
		return
	case Yield:
		t.yield(anySlot)
		return
	}
	t.steps = append(t.steps, step)
}

// settle puts a step's outputs in their slots, and loses the other sets that it may have changed.
func (t *setTracer) settle(outputs, dying []int) {
	t.forget(func(each holder) bool { return each.role == inSlot && slices.Contains(outputs, each.index) })
	for i, slot := range outputs {
		if t.function.isSet(slot) {
			t.alias(holder{inSlot, slot}, holder{asOutput, i})
			delete(t.lost, slot)
		}
	}
	t.forget(func(each holder) bool {
		return each.role == asOutput || each.role == inSlot && slices.Contains(dying, each.index)
	})
	t.emitLosses()
}

func (t *setTracer) emitLosses() {
	for _, slot := range slices.Sorted(maps.Keys(t.lost)) {
		t.steps = append(t.steps, Step{Action: Unknown, Index: t.lost[slot], Outputs: []int{slot}})
	}
	clear(t.lost)
}

// change is for a set that may now have any contents.
func (t *setTracer) change(changed holder, blame int) {
	for other, how := range t.relatives(changed) {
		t.lose(other, how, blame)
	}
}

// overwrite is for an append, which writes over the end of any longer slice in the same storage.
func (t *setTracer) overwrite(extended holder, blame int) {
	if !t.roomy[extended] {
		return
	}
	for other, how := range t.relatives(extended) {
		if how&shorter != 0 {
			t.lose(other, same, blame)
		}
		switch other.role {
		case asArgument:
			t.learn(question{isAppendedTo, t.index, other.index}, same, blame)
		case asTaken:
			t.learn(question{topic: isAppendedToByTaker, index: other.index}, same, blame)
		}
	}
	if t.exposure(extended, longer).isSo() {
		// It may overwrite any other that was made by way of a cell. A slice's other sets have other
		// kinds, and appends of their own.
		kinds := t.function.Slots
		t.yield(func(slot int) bool { return slot != extended.index && kinds[slot] == kinds[extended.index] })
	}
}

// lose takes how the slice that was changed compares with the holder's.
func (t *setTracer) lose(which holder, how order, blame int) {
	switch which.role {
	case inSlot:
		t.lost[which.index] = blame
	case asArgument:
		t.learn(question{isChanged, t.index, which.index}, how, blame)
	case asGiven:
		t.learn(question{topic: isChangedByGiver, index: which.index}, same, blame)
	case asTaken:
		t.learn(question{topic: isChangedByTaker, index: which.index}, same, blame)
	}
}

// call does to the arguments what the callee does to its parameters.
func (t *setTracer) call(step Step) {
	arguments := map[int]holder{}
	for i, input := range step.Inputs {
		if input.Constant == nil && t.function.isSet(input.Slot) {
			arguments[i] = slotOf(input)
		}
	}
	positions := slices.Sorted(maps.Keys(arguments))
	changes := func(i int) answer {
		found := t.ask(question{isChanged, step.Index, i})
		return answer{t.possible(found.how, arguments[i]), found.blame}
	}
	appends := func(i int) answer {
		if !t.roomy[arguments[i]] {
			return answer{}
		}
		return t.ask(question{isAppendedTo, step.Index, i})
	}

	// The callee takes its parameters to share nothing, so one is lost first if that would matter.
	for _, i := range positions {
		relatives := t.relatives(arguments[i])
		for _, j := range positions {
			switch how := relatives[arguments[j]]; {
			case i == j || how == 0:
			case changes(i).isSo():
				t.lose(arguments[j], same, changes(i).blame)
			case appends(i).isSo() && (how&shorter != 0 || appends(j).isSo()):
				t.lose(arguments[j], same, appends(i).blame)
			}
		}
	}
	t.emitLosses()

	for _, i := range positions {
		for _, how := range []order{shorter, same, longer} {
			if found := t.exposure(arguments[i], how); found.isSo() {
				t.learn(question{isExposed, step.Index, i}, how, found.blame)
			}
		}
		if changes(i).isSo() {
			t.change(arguments[i], changes(i).blame)
		}
		if appends(i).isSo() {
			t.overwrite(arguments[i], appends(i).blame)
		}
	}
	if t.ask(question{topic: yields, index: step.Index}).isSo() {
		t.yield(anySlot)
	}
	t.takeResults(step, arguments)
}

// takeResults relates a call's outputs to each other, and those and its arguments to all that they share with.
func (t *setTracer) takeResults(step Step, arguments map[int]holder) {
	exit, first := t.askExit(step.Index), t.functions[step.Index].ParameterCount
	for pair, how := range maps.Clone(exit.orders) {
		if cell := pair[0]; cell.role == asGiven && !t.isLent[cell.index] && pair[1].role == asArgument {
			t.share(cell, arguments[pair[1].index], how)
		}
	}
	for i, slot := range step.Outputs {
		if !t.function.isSet(slot) {
			continue
		}
		output, result := holder{asOutput, i}, holder{inSlot, first + i}
		if exit.roomy[result] {
			t.roomy[output] = true
		}
		for other, how := range exit.relatives(result) {
			switch {
			case other.role == asArgument:
				t.derive(output, arguments[other.index], how)
			case other.isCell():
				t.share(other, output, how.reversed())
			case other.role == inSlot && other.index < result.index:
				t.relate(output, holder{asOutput, other.index - first}, how)
			}
		}
	}
}
