package lower

import "slices"

// components puts all that the roots lead to in groups whose members lead to each other. A group
// comes after those that it leads to. It's Tarjan's search for strongly connected components.
func components[Node comparable](roots []Node, next func(Node) []Node) (found [][]Node) {
	var stack []Node
	depths, isFinished := map[Node]int{}, map[Node]bool{}

	// visit returns the lowest place on the stack that a node leads back to.
	var visit func(node Node) int
	visit = func(node Node) int {
		if isFinished[node] {
			return len(stack)
		}
		if depth, isOnStack := depths[node]; isOnStack {
			return depth
		}
		depth := len(stack)
		depths[node], stack = depth, append(stack, node)
		lowest := depth
		for _, other := range next(node) {
			lowest = min(lowest, visit(other))
		}
		if lowest == depth {
			for _, member := range stack[depth:] {
				isFinished[member] = true
			}
			found, stack = append(found, slices.Clone(stack[depth:])), stack[:depth]
		}
		return lowest
	}
	for _, root := range roots {
		visit(root)
	}
	return found
}

// isCycle is false for a component that's one node with no edge to itself.
func isCycle[Node comparable](component []Node, next func(Node) []Node) bool {
	return len(component) > 1 || slices.Contains(next(component[0]), component[0])
}
