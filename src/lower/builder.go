package lower

import (
	"go/ast"
	"go/types"
)

// builder lowers one function.
type builder struct {
	*lowering
	syntax     ast.Node
	dependent  dependency // the function, or the initializer or function value in it
	function   Function
	blocks     []*block // in the order that they were started
	current    *block   // nil after a jump
	exit       *block
	isGeneric  bool
	hasDefer   bool
	signature  *types.Signature
	results    []Operand
	variables  map[*types.Var][]Operand
	boxedTexts map[Operand]Operand // from a parameter to its text, as boxedLabel explains
	readings   readings
	enclosing  []enclosing
	labels     map[string]*block

	isUnfinished bool // A literal's parts are zero if they need a call.
}

type block struct {
	index     int
	steps     []Step
	next      []*block
	readings  readings
	isReached bool
}

func (l *lowering) newBuilder(index int, name string, syntax ast.Node) *builder {
	changing := l.originIndex(origin{"a value that keeps changing in " + name, syntax.Pos()})
	b := &builder{
		lowering:   l,
		syntax:     syntax,
		dependent:  functionIndex(index),
		function:   Function{Name: name, Origin: changing, outline: outline{syntax: syntax}},
		labels:     map[string]*block{},
		exit:       &block{},
		boxedTexts: map[Operand]Operand{},
		variables:  map[*types.Var][]Operand{},
	}
	if l.hasSets {
		b.function.Crowded = l.originIndex(origin{"a label set with too many keys in " + name, syntax.Pos()})
	}
	b.start(&block{isReached: true})
	return b
}

func (b *builder) finish() Function {
	if b.hasDefer && b.followsSets() {
		b.start(b.exit)
		b.yield() // The deferred calls run after the results have been worked out.
		b.exit = &block{}
	}
	b.start(b.exit)
	for _, built := range b.blocks {
		finished := Block{Steps: built.steps}
		for _, next := range built.next {
			finished.Next = append(finished.Next, next.index)
		}
		b.function.Blocks = append(b.function.Blocks, finished)
	}
	return b.function
}

// start makes next the current block, and falls through to it from the one before.
func (b *builder) start(next *block) {
	b.jump(next)
	next.index = len(b.blocks)
	b.blocks = append(b.blocks, next)
	b.current, b.readings = next, next.readings
}

// startLoop is for a block that may also be jumped to from further on.
func (b *builder) startLoop(head *block) {
	b.start(head)
	head.isReached = true
	b.forgetReadings()
}

func (b *builder) jump(targets ...*block) {
	if b.current != nil {
		b.current.next = targets
		for _, target := range targets {
			if b.current.isReached {
				target.arrive(b.readings)
			}
		}
	}
	b.current = nil
}

// stop ends a path that never goes on, as after a panic.
func (b *builder) stop() { b.jump() }

func (b *builder) emit(step Step) {
	if b.current == nil {
		b.start(&block{}) // Nothing reaches it.
	}
	b.current.steps = append(b.current.steps, step)
}

// either lowers paths of which any one may be taken.
func (b *builder) either(paths ...func()) {
	starts, end := make([]*block, len(paths)), &block{}
	for i := range starts {
		starts[i] = &block{}
	}
	b.jump(starts...)
	for i, path := range paths {
		b.start(starts[i])
		path()
		b.jump(end)
	}
	b.start(end)
}

// aside lowers work that may happen with the present values, and that nothing here waits for.
func (b *builder) aside(work func()) {
	b.either(func() { work(); b.stop() }, func() {})
}

func (b *builder) newSlots(kinds ...Kind) []Operand {
	slots := make([]Operand, len(kinds))
	for i, kind := range kinds {
		slots[i] = Operand{Slot: len(b.function.Slots)}
		b.function.Slots = append(b.function.Slots, kind)
	}
	return slots
}

// produce emits a step whose outputs are new slots, and returns those.
func (b *builder) produce(step Step, kinds ...Kind) []Operand {
	outputs := b.newSlots(kinds...)
	step.Outputs = slotNumbers(outputs)
	b.emit(step)
	return outputs
}

func (b *builder) assign(to, from []Operand) {
	b.emit(Step{Action: Assign, Inputs: from, Outputs: slotNumbers(to)})
}

func slotNumbers(slots []Operand) []int {
	numbers := make([]int, len(slots))
	for i, slot := range slots {
		numbers[i] = slot.Slot
	}
	return numbers
}
