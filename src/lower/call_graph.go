package lower

// callGraph is for the functions that have been lowered when it's made.
type callGraph struct {
	callers   map[int][]int
	recording map[string][]int // the functions that have a step that records each metric
}

func (l *lowering) newCallGraph() callGraph {
	g := callGraph{map[int][]int{}, map[string][]int{}}
	for index, function := range l.program.Functions {
		for _, block := range function.Blocks {
			for _, step := range block.Steps {
				switch step.Action {
				case Call:
					g.callers[step.Index] = append(g.callers[step.Index], index)
				case Record:
					metric := l.listings[step.Index].metric
					g.recording[metric] = append(g.recording[metric], index)
				}
			}
		}
	}
	return g
}

// reaching returns the functions that can reach a step that records any of these metrics.
func (g callGraph) reaching(metrics []string) map[int]bool {
	found := map[int]bool{}
	var add func(functions []int)
	add = func(functions []int) {
		for _, function := range functions {
			if !found[function] {
				found[function] = true
				add(g.callers[function])
			}
		}
	}
	for _, metric := range metrics {
		add(g.recording[metric])
	}
	return found
}

func metricsOf(listings []listing) (metrics []string) {
	for _, listed := range listings {
		metrics = append(metrics, listed.metric)
	}
	return metrics
}
