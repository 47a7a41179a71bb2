package lower

// A set in a cell can be reached at any time. So if anything ever changes it, it's lost to all but
// the function that made the change. And its spare capacity is anyone's to append to, so a slice that
// reaches into that is only known until other code runs.

// share takes how the cell's slice compares with the other's.
func (t *setTracer) share(cell, with holder, how order) {
	if t.ask(question{topic: isRoomy, index: cell.index}).isSo() {
		t.roomy[cell] = true
	}
	for other, further := range t.relatives(with) {
		t.relate(other, cell, how.then(further).reversed())

		// A caller has to know this even if the function goes on to panic.
		if other.role == asArgument {
			pair, back := [2]holder{other, cell}, [2]holder{cell, other}
			t.learnExit(sharing{orders: map[[2]holder]order{pair: t.orders[pair], back: t.orders[back]}})
		}
	}
}

func (t *setTracer) give(set holder, cell int) {
	if t.roomy[set] {
		t.learn(question{topic: isRoomy, index: cell}, same, 0)
	}
	if found := t.exposure(set, same); found.isSo() {
		t.lose(set, same, found.blame)
	}
	if found := t.ask(question{topic: isChangedByTaker, index: cell}); found.isSo() {
		t.change(set, found.blame)
	}
	if found := t.ask(question{topic: isAppendedToByTaker, index: cell}); found.isSo() {
		t.overwrite(set, found.blame)
	}
	t.emitLosses()
	t.share(holder{asGiven, cell}, set, same)
}

// take says whether the set may have changed.
func (t *setTracer) take(set holder, cell int) answer {
	if t.ask(question{topic: isRoomy, index: cell}).isSo() {
		t.roomy[set] = true
	}
	t.share(holder{asTaken, cell}, set, same)
	if found := t.ask(question{topic: isChangedByTaker, index: cell}); found.isSo() {
		return found
	}
	return t.ask(question{topic: isChangedByGiver, index: cell})
}

// exposure says whether other code may overwrite a slice that compares with this one in this way.
func (t *setTracer) exposure(set holder, how order) (first answer) {
	for other, further := range t.relatives(set) {
		var found answer
		switch {
		case other.isCell():
			if found = t.ask(question{topic: isAppendedToByTaker, index: other.index}); found.isSo() {
				found.how = t.possible(longer, other)
			}
		case other.role == asArgument:
			found = t.ask(question{isExposed, t.index, other.index})
		}
		if found.how&t.possible(how, set).then(further) != 0 && (!first.isSo() || found.blame < first.blame) {
			first = found
		}
	}
	return first
}

// yield loses each slice that other code may overwrite. Only slots are lost, since a caller yields for
// itself.
func (t *setTracer) yield(isAtRisk func(slot int) bool) {
	t.learn(question{topic: yields, index: t.index}, same, 0)
	for pair := range t.orders {
		if set := pair[0]; set.role == inSlot && pair[1].role != inSlot && isAtRisk(set.index) {
			if found := t.exposure(set, same); found.isSo() {
				t.lose(set, same, found.blame)
			}
		}
	}
}

func anySlot(int) bool { return true }
