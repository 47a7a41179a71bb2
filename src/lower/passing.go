package lower

import (
	"go/types"
	"slices"
)

// A wrapper may answer its own call of an interface's method, so it looks recursive. The parameters that
// come back round unchanged can't grow, so flow.stet needn't pool them with other calls'.

// slotIn names a slot in the whole program.
type slotIn struct{ function, slot int }

// markPassedOn comes last. It leaves out the functions that can't reach a recorder.
func (l *lowering) markPassedOn() {
	graph := l.newCallGraph()
	var recording []dependency
	for function := range graph.reaching(metricsOf(l.listings)) {
		recording = append(recording, function)
	}
	callers := func(function dependency) (found []dependency) {
		for _, caller := range graph.callers[function.(int)] {
			found = append(found, caller)
		}
		return found
	}
	for _, group := range components(recording, callers) {
		if isCycle(group, callers) {
			l.markPassedOnAmong(group)
		}
	}
}

// markPassedOnAmong takes functions that all lead to each other.
func (l *lowering) markPassedOnAmong(group []dependency) {
	isMember := map[int]bool{}
	for _, function := range group {
		isMember[function.(int)] = true
	}
	var parameters []dependency
	moves, changes := map[dependency][]dependency{}, map[dependency][]dependency{}
	for index := range isMember {
		function := l.program.Functions[index]
		for slot := range function.ParameterCount {
			parameters = append(parameters, slotIn{index, slot})
		}
		for _, block := range function.Blocks {
			for _, step := range block.Steps {
				for at, input := range step.Inputs {
					if input.Constant != nil {
						continue
					}
					from := slotIn{index, input.Slot}
					switch {
					case step.Action == Assign:
						moves[from] = append(moves[from], slotIn{index, step.Outputs[at]})
					case step.Action == Call && isMember[step.Index]:
						moves[from] = append(moves[from], slotIn{step.Index, at})
					default:
						for _, output := range step.Outputs {
							changes[from] = append(changes[from], slotIn{index, output})
						}
					}
				}
			}
		}
	}

	next := func(from dependency) []dependency { return slices.Concat(moves[from], changes[from]) }
	for _, cycle := range components(parameters, next) {
		if !isCycle(cycle, next) || hasChange(cycle, changes) {
			continue
		}
		for _, member := range cycle {
			place := member.(slotIn)
			if function := &l.program.Functions[place.function]; place.slot < function.ParameterCount {
				function.PassedOn = append(function.PassedOn, place.slot)
				slices.Sort(function.PassedOn)
			}
		}
	}
}

func isCycle(component []dependency, next func(dependency) []dependency) bool {
	return len(component) > 1 || slices.Contains(next(component[0]), component[0])
}

func hasChange(cycle []dependency, changes map[dependency][]dependency) bool {
	isInCycle := map[dependency]bool{}
	for _, member := range cycle {
		isInCycle[member] = true
	}
	return slices.ContainsFunc(cycle, func(from dependency) bool {
		return slices.ContainsFunc(changes[from], func(to dependency) bool { return isInCycle[to] })
	})
}

// boxedLabel is a label that's an interface. Its text is known only where its value is put in that, so a
// method that may pass the call on is given the text as an extra argument.
type boxedLabel struct {
	path     argumentPath
	recorder *types.Func
}

// findBoxedLabels returns those of each method that has a listed one's name, by its signature.
func (l *lowering) findBoxedLabels() map[*types.Signature][]boxedLabel {
	found := map[*types.Signature][]boxedLabel{}
	for _, listed := range l.listings {
		for _, path := range listed.inputs {
			if !types.IsInterface(path.typ) || path.isSet || path.isVariadic || len(path.fields) > 0 {
				continue
			}
			for _, method := range l.methods[listed.function.Id()] {
				signature := method.Signature()
				isKnown := slices.ContainsFunc(found[signature], func(other boxedLabel) bool { return other.path.equals(path) })
				if !isKnown && l.keepsInterface(signature, path.argument) {
					found[signature] = append(found[signature], boxedLabel{path, listed.function})
				}
			}
		}
	}
	return found
}

// keepsInterface says whether there's a parameter at this position that's an interface, and never changes.
func (u *usage) keepsInterface(signature *types.Signature, at int) bool {
	parameters := signature.Params()
	return at >= 0 && at < parameters.Len() && types.IsInterface(parameters.At(at).Type()) && !u.isChanged(parameters.At(at))
}
