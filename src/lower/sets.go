package lower

import (
	"go/ast"
	"go/types"
	"maps"
	"slices"
)

// If the list has a label set, a map or a slice of strings has one more leaf, for its contents. A
// value that lacks it is lost. Only variables and results keep it, and it's lost wherever else it's
// put. A slice may have other sets after that one, as positions.go explains.

var setKind = Kind{Class: LabelSet}

const (
	whenPassedOn = "a label set that's changed or passed on in a way that isn't followed"
	whenChanged  = "a label set that may be changed by way of another variable or a helper"
	whenAppended = "a list that shares its storage with an append"
	whenShifted  = "a list that's appended to one that ends with a key"
)

func (l *lowering) setKinds(typ types.Type) (kinds []Kind) {
	if l.hasSets && isLabelSet(typ.Underlying()) && !hasTypeParameter(typ.Underlying()) {
		kinds = append(kinds, setKind)
	}
	for _, each := range l.viewsOf(typ) {
		kinds = append(kinds, Kind{Class: LabelSet, Length: each.length})
	}
	return kinds
}

func (l *lowering) followsSets() bool { return l.hasSets || len(l.views) > 0 }

// variableKinds is kindsOf, and then the kinds of any sets.
func (l *lowering) variableKinds(typ types.Type) []Kind {
	return append(kindsOf(typ), l.setKinds(typ)...)
}

func (l *lowering) resultKinds(signature *types.Signature) (kinds []Kind) {
	for result := range signature.Results().Variables() {
		kinds = append(kinds, l.variableKinds(result.Type())...)
	}
	return kinds
}

func (l *lowering) splitResults(signature *types.Signature, leaves []Operand) (results []value) {
	for result := range signature.Results().Variables() {
		width := len(l.variableKinds(result.Type()))
		results, leaves = append(results, value{result.Type(), leaves[:width:width]}), leaves[width:]
	}
	return results
}

func (v value) sets() []Operand {
	switch v.typ.Underlying().(type) {
	case *types.Map, *types.Slice:
		return v.leaves[1:]
	}
	return nil
}

func (v value) withoutSets() value {
	count := len(v.leaves) - len(v.sets())
	return value{v.typ, v.leaves[:count:count]}
}

// hasSetsOf is false for a value of quite another type, as when generic code calls a look-alike method.
func (v value) hasSetsOf(typ types.Type) bool {
	return len(v.sets()) > 0 && types.IdenticalIgnoreTags(v.typ.Underlying(), typ.Underlying())
}

// setsOf returns the sets that a value has as this type. If they aren't known, `from` is to blame.
func (b *builder) setsOf(v value, typ types.Type, from origin) (sets []Operand) {
	if v.hasSetsOf(typ) {
		return v.sets()
	}
	for _, kind := range b.setKinds(typ) {
		if len(v.leaves) == 1 && v.leaves[0] == zero {
			sets = append(sets, b.produce(Step{Action: List}, kind)...)
		} else {
			sets = append(sets, b.produce(Step{Action: Unknown, Index: b.originIndex(from)}, kind)...)
		}
	}
	return sets
}

func (b *builder) withSets(v value, from origin) value {
	return value{v.typ, slices.Concat(v.withoutSets().leaves, b.setsOf(v, v.typ, from))}
}

// pass is convert for a value that's still followed where it's going.
func (b *builder) pass(v value, to types.Type, from origin) value {
	if !v.hasSetsOf(to) || len(b.setKinds(to)) == 0 {
		return b.withSets(b.convert(v, to, from), from)
	}
	return value{to, slices.Concat(b.convert(v.withoutSets(), to, from).leaves, v.sets())}
}

// escape is for a value that anything may change from now on.
func (b *builder) escape(v value, from origin) value {
	for _, set := range v.sets() {
		b.emit(Step{Action: Escape, Blame: b.blame(whenPassedOn, from), Inputs: []Operand{set}})
	}
	return v.withoutSets()
}

func (b *builder) escapeAll(values []value, from origin) {
	for _, v := range values {
		b.escape(v, from)
	}
}

func (l *lowering) blame(what string, from origin) int { return l.originIndex(origin{what, from.at}) }

// changeMap does a Put, a Delete or an Overlay in place.
func (b *builder) changeMap(action Action, changed value, from origin, operands ...Operand) {
	for _, set := range changed.sets() {
		inputs := append([]Operand{set}, operands...)
		b.emit(Step{Action: action, Blame: b.blame(whenChanged, from), Inputs: inputs, Outputs: []int{set.Slot}})
	}
}

// cloned returns sets that have the same contents, and storage of their own.
func (b *builder) cloned(sets []Operand) (clones []Operand) {
	for _, set := range sets {
		clones = append(clones, b.produce(Step{Action: Clone, Inputs: []Operand{set}}, b.function.Slots[set.Slot])...)
	}
	return clones
}

// clone takes what the call would give if it weren't followed. A map's clone is nil only if it is.
func (b *builder) clone(original, unknown value, from origin) value {
	made := b.snapshot(unknown.withoutSets())
	if shapeOf[*types.Map](made.typ) != nil {
		b.when(Equal, original.leaves[0], zero,
			func() { b.assign(made.leaves, []Operand{zero}) },
			func() { b.assign(made.leaves, []Operand{someObject}) })
	}
	return value{made.typ, append(made.leaves, b.cloned(b.setsOf(original, made.typ, from))...)}
}

// joined takes an Append, or an AppendAny if there may be nothing to add.
func (b *builder) joined(action Action, list, more Operand, from origin) Operand {
	step := Step{Action: action, Inputs: []Operand{list, more}}
	step.Index, step.Blame = b.blame(whenShifted, from), b.blame(whenAppended, from)
	return b.produce(step, b.function.Slots[list.Slot])[0]
}

// A longer list is made in pieces. The time that a step takes grows with the square of its inputs.
const maxItems = 64

// listOf returns the sets of a new slice, or with no items, of a new map.
func (b *builder) listOf(typ types.Type, items []value, from origin) (sets []Operand) {
	kinds, views := b.setKinds(typ), b.viewsOf(typ)
	if len(kinds) > len(views) {
		var texts []Operand
		for _, item := range items {
			texts = append(texts, b.asText(item, from).leaves[0])
		}
		sets = append(sets, b.newList(setKind, texts, from))
	}
	for _, each := range views {
		var texts []Operand
		for _, item := range items[:min(len(items), each.length)] {
			texts = append(texts, b.labelOf(item, each.path, from))
		}
		sets = append(sets, b.newList(kinds[len(sets)], texts, from))
	}
	return sets
}

func (b *builder) newList(kind Kind, texts []Operand, from origin) Operand {
	count := min(len(texts), maxItems)
	list := b.produce(Step{Action: List, Inputs: texts[:count]}, kind)[0]
	for piece := range slices.Chunk(texts[count:], maxItems) {
		list = b.joined(Append, list, b.newList(kind, piece, from), from)
	}
	return list
}

// element is a part of a literal. A slice's key is a constant.
type element struct {
	key  Operand
	item value
}

func (b *builder) literalSets(typ types.Type, elements []element, from origin) []Operand {
	if len(b.setKinds(typ)) == 0 {
		return nil
	}
	if shapeOf[*types.Map](typ) != nil {
		if b.isUnfinished {
			return nil // It may have only some of its entries.
		}
		return b.mapSets(typ, elements, from)
	}
	_, itemType := itemTypes(typ)
	var items []value
	for _, each := range elements {
		position := int(each.key.Constant.Int64())
		if position-len(elements) > maxGaps {
			return nil
		}
		for len(items) <= position {
			items = append(items, zeroOf(itemType))
		}
		items[position] = each.item
	}
	return b.listOf(typ, items, from)
}

// Go may set a literal's constant entries before the others, so those may have the last word.
func (b *builder) mapSets(typ types.Type, elements []element, from origin) []Operand {
	var texts []Operand
	for _, each := range elements {
		texts = append(texts, each.key, each.item.leaves[0])
	}
	made := value{typ, []Operand{someObject, b.newList(setKind, texts, from)}}
	if slices.ContainsFunc(elements, func(each element) bool { return each.key.Constant == nil }) {
		b.either(func() {}, func() {
			for _, each := range elements {
				if each.key.Constant == nil || each.item.leaves[0].Constant == nil {
					b.changeMap(Put, made, from, each.key, each.item.leaves[0])
				}
			}
		})
	}
	return made.sets()
}

// madeSets lowers make. Its arguments are any length and capacity.
func (b *builder) madeSets(typ types.Type, arguments []value, from origin) []Operand {
	if len(b.setKinds(typ)) == 0 || shapeOf[*types.Map](typ) != nil {
		return b.listOf(typ, nil, from)
	}
	length := arguments[0].leaves[0].Constant
	if length == nil {
		return nil
	}
	_, itemType := itemTypes(typ)
	count := min(length.Int64(), maxItems+length.Int64()%2) // More empty pairs would change nothing.
	sets := b.listOf(typ, slices.Repeat([]value{zeroOf(itemType)}, int(count)), from)
	if len(arguments) > 1 {
		return b.cloned(sets) // A clone may have spare capacity.
	}
	return sets
}

func (b *builder) appendedSets(e *ast.CallExpr, arguments []value) (sets []Operand) {
	typ, from := b.info.TypeOf(e), describe(e)
	lists := b.setsOf(arguments[0], typ, from)
	if len(lists) == 0 || len(arguments) == 1 {
		return lists
	}
	action, more := Append, []Operand(nil)
	if e.Ellipsis.IsValid() {
		action, more = AppendAny, b.setsOf(arguments[1], typ, from)
	} else {
		more = b.listOf(typ, arguments[1:], from)
	}
	for i, list := range lists {
		sets = append(sets, b.joined(action, list, more[i], from))
	}
	return sets
}

// slicedSets are lost, but still share their storage with the whole.
func (b *builder) slicedSets(whole value, from origin) (sets []Operand) {
	for _, set := range whole.sets() {
		step := Step{Action: Reslice, Index: b.originIndex(from), Inputs: []Operand{set}}
		sets = append(sets, b.produce(step, b.function.Slots[set.Slot])...)
	}
	return sets
}

func (b *builder) recordedSet(path argumentPath, call invocation, from origin) Operand {
	list := types.NewSlice(stringType)
	if path.isVariadic && !call.isSpread {
		return b.listOf(list, call.arguments[path.argument:], from)[0]
	}
	argument := call.receiver
	if path.argument != receiverArgument {
		argument = &call.arguments[path.argument]
	}
	switch {
	case len(argument.sets()) == 0 || !isLabelSet(argument.typ.Underlying()):
		return b.setsOf(*argument, list, from)[0]
	case shapeOf[*types.Map](argument.typ) != nil:
		return argument.sets()[0]
	}
	return b.cloned(argument.sets()[:1])[0] // Recording a list forgets its order.
}

// later is aside for work that may be done at any time from now on. The sets that it's given may have
// changed by then, and it may change them. So it shares each as if by a variable in a cell, with a
// Give or a Lend.
func (b *builder) later(how Action, work func()) {
	if !b.followsSets() {
		b.aside(work)
		return
	}
	before, slotCount := &block{}, len(b.function.Slots)
	b.start(before)
	b.aside(work)
	lowered, isGiven := b.blocks[before.index+1:], map[int]bool{}
	for _, each := range lowered {
		for _, step := range each.steps {
			for _, slot := range b.function.setsIn(step.Inputs) {
				isGiven[slot] = slot < slotCount
			}
		}
	}
	for _, slot := range slices.Sorted(maps.Keys(isGiven)) {
		if isGiven[slot] {
			cell, inputs := len(b.program.Cells), []Operand{{Slot: slot}}
			b.program.Cells = append(b.program.Cells, Cell{Kind: b.function.Slots[slot], Starts: StartsEmpty})
			before.steps = append(before.steps, Step{Action: how, Index: cell, Inputs: inputs})
			lowered[0].steps = slices.Insert(lowered[0].steps, 0, Step{Action: Take, Index: cell, Inputs: inputs})
		}
	}
}

// yield marks a point at which other code may run, such as a callback or another goroutine.
func (b *builder) yield() {
	if b.followsSets() {
		b.emit(Step{Action: Yield})
	}
}

// wait is for an operation on a channel, or a turn of an iterator.
func (b *builder) wait() {
	b.forgetReadings()
	b.yield()
}
