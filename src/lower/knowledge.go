package lower

// knowledge is what one function's setTracer needs to know about the others. It only grows, and a
// function is traced again whenever an answer that it was given changes.
type knowledge struct {
	functions []Function // as they were before any losses
	answers   map[question]answer
	exits     []sharing    // what each function's results and arguments may share with
	isLent    map[int]bool // by cell
	askers    map[question][]int
	hasAsked  map[asking]bool
	current   int
	waiting   []int
	isWaiting []bool
}

type question struct {
	topic topic
	index int // of a function or a cell
	slot  int // of a function's parameter
}

type asking struct {
	question
	function int
}

type topic int

const (
	// These are about a function.
	exitOf topic = iota
	yields       // Other code may append to a cell's list while it runs.

	// These are about a parameter. An order is how another slice compares with it.
	isChanged    // That slice may be changed.
	isAppendedTo // Its spare capacity may be written to.
	isExposed    // That slice may be overwritten by other code, by way of a cell.

	// These are about a cell.
	isRoomy
	isChangedByGiver
	isChangedByTaker
	isAppendedToByTaker
)

// answer is no unless it has an order. `blame` is the origin for a set that's lost because of it.
type answer struct {
	how   order
	blame int
}

func (a answer) isSo() bool { return a.how != 0 }

func newKnowledge(functions []Function) *knowledge {
	k := &knowledge{
		functions: functions,
		answers:   map[question]answer{},
		isLent:    map[int]bool{},
		askers:    map[question][]int{},
		hasAsked:  map[asking]bool{},
	}
	for index := range functions {
		k.exits = append(k.exits, newSharing())
		k.waiting, k.isWaiting = append(k.waiting, index), append(k.isWaiting, true)
	}
	return k
}

// next returns a function that has to be traced, if there is one.
func (k *knowledge) next() (index int, isLeft bool) {
	if len(k.waiting) == 0 {
		return 0, false
	}
	k.current, k.waiting = k.waiting[0], k.waiting[1:]
	k.isWaiting[k.current] = false
	return k.current, true
}

func (k *knowledge) ask(q question) answer {
	if !k.hasAsked[asking{q, k.current}] {
		k.hasAsked[asking{q, k.current}] = true
		k.askers[q] = append(k.askers[q], k.current)
	}
	return k.answers[q]
}

func (k *knowledge) askExit(function int) sharing {
	k.ask(question{topic: exitOf, index: function})
	return k.exits[function]
}

func (k *knowledge) learn(q question, how order, blame int) {
	known := k.answers[q]
	if how&^known.how == 0 {
		return
	}
	if known.isSo() {
		blame = min(blame, known.blame)
	}
	k.answers[q] = answer{known.how | how, blame}
	k.tellAskers(q)
}

func (k *knowledge) learnExit(exit sharing) {
	if k.exits[k.current].include(exit) {
		k.tellAskers(question{topic: exitOf, index: k.current})
	}
}

func (k *knowledge) tellAskers(q question) {
	for _, asker := range k.askers[q] {
		if !k.isWaiting[asker] {
			k.waiting, k.isWaiting[asker] = append(k.waiting, asker), true
		}
	}
}
