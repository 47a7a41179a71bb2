package lower

import (
	"maps"
	"slices"
)

// A wrapper may answer its own call of an interface's method, so it looks recursive. The parameters that
// come back round unchanged can't grow, so the analysis needn't pool them with other calls'.

// slotIn names a slot in the whole program.
type slotIn struct{ function, slot int }

// markPassedOn comes last. It leaves out the functions that can't reach a recorder.
func (l *lowering) markPassedOn() {
	graph := l.newCallGraph()
	recording := slices.Collect(maps.Keys(graph.reaching(metricsOf(l.listings))))
	callers := func(function int) []int { return graph.callers[function] }
	for _, group := range components(recording, callers) {
		if isCycle(group, callers) {
			l.markPassedOnAmong(group)
		}
	}
}

// markPassedOnAmong takes functions that all lead to each other.
func (l *lowering) markPassedOnAmong(group []int) {
	var parameters []slotIn
	for _, index := range group {
		for slot := range l.program.Functions[index].ParameterCount {
			parameters = append(parameters, slotIn{index, slot})
		}
	}
	graph := l.newSlotGraph(group)
	for _, cycle := range components(parameters, graph.next) {
		if !isCycle(cycle, graph.next) || graph.hasChange(cycle) {
			continue
		}
		for _, place := range cycle {
			if function := &l.program.Functions[place.function]; place.slot < function.ParameterCount {
				function.PassedOn = append(function.PassedOn, place.slot)
				slices.Sort(function.PassedOn)
			}
		}
	}
}

// slotGraph says where each slot's value goes, within a group of functions.
type slotGraph struct {
	moves   map[slotIn][]slotIn // to the slots that get it as it is
	changes map[slotIn][]slotIn // to those that are worked out from it
}

func (l *lowering) newSlotGraph(group []int) slotGraph {
	g, isMember := slotGraph{map[slotIn][]slotIn{}, map[slotIn][]slotIn{}}, map[int]bool{}
	for _, index := range group {
		isMember[index] = true
	}
	for _, index := range group {
		for _, block := range l.program.Functions[index].Blocks {
			for _, step := range block.Steps {
				g.addStep(index, step, isMember)
			}
		}
	}
	return g
}

func (g slotGraph) addStep(function int, step Step, isMember map[int]bool) {
	for at, input := range step.Inputs {
		if input.Constant != nil {
			continue
		}
		from := slotIn{function, input.Slot}
		switch {
		case step.Action == Assign:
			g.moves[from] = append(g.moves[from], slotIn{function, step.Outputs[at]})
		case step.Action == Call && isMember[step.Index]:
			g.moves[from] = append(g.moves[from], slotIn{step.Index, at})
		default:
			for _, output := range step.Outputs {
				g.changes[from] = append(g.changes[from], slotIn{function, output})
			}
		}
	}
}

func (g slotGraph) next(from slotIn) []slotIn { return slices.Concat(g.moves[from], g.changes[from]) }

func (g slotGraph) hasChange(cycle []slotIn) bool {
	isInCycle := map[slotIn]bool{}
	for _, member := range cycle {
		isInCycle[member] = true
	}
	return slices.ContainsFunc(cycle, func(from slotIn) bool {
		return slices.ContainsFunc(g.changes[from], func(to slotIn) bool { return isInCycle[to] })
	})
}
