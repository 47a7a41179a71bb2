package lower

import "maps"

// order says where one slice may end, compared with another that has the same storage. With no bits,
// they share nothing. Two names for one map are the same.
type order uint8

const (
	shorter order = 1 << iota
	same
	longer
	anyOrder = shorter | same | longer
)

func (a order) reversed() order { return a&same | a&shorter<<2 | a&longer>>2 }

// then takes how x compares with y and y with z, and returns how x compares with z.
func (a order) then(b order) order {
	if a&b.reversed()&^same != 0 {
		return anyOrder
	}
	both := a & b
	if a&same != 0 {
		both |= b
	}
	if b&same != 0 {
		both |= a
	}
	return both
}

// holder is something that has a set.
type holder struct {
	role  role
	index int
}

type role int

const (
	inSlot     role = iota
	asOutput        // of the step that's under way, by its position
	asArgument      // what the caller passed for the parameter in this slot
	asGiven         // what this function or one that it called has put in a cell
	asTaken         // what they've got from a cell
)

func (h holder) isCell() bool { return h.role == asGiven || h.role == asTaken }

// sharing says which holders may have the same storage, at one point in a function.
type sharing struct {
	orders map[[2]holder]order // has each pair both ways round
	roomy  map[holder]bool     // those that may have spare capacity
}

func newSharing() sharing { return sharing{map[[2]holder]order{}, map[holder]bool{}} }

// include adds all that the other allows, and says whether any of that is new.
func (s sharing) include(other sharing) (hasGrown bool) {
	for pair, how := range other.orders {
		hasGrown = hasGrown || how&^s.orders[pair] != 0
		s.orders[pair] |= how
	}
	before := len(s.roomy)
	maps.Copy(s.roomy, other.roomy)
	return hasGrown || len(s.roomy) > before
}

// relatives returns how a holder compares with each that it may share with, itself included.
func (s sharing) relatives(of holder) map[holder]order {
	found := map[holder]order{of: same}
	for pair, how := range s.orders {
		if pair[0] == of {
			found[pair[1]] = how
		}
	}
	return found
}

// possible leaves out being longer than a slice that fills its storage.
func (s sharing) possible(how order, other holder) order {
	if !s.roomy[other] {
		return how &^ longer
	}
	return how
}

func (s sharing) relate(a, b holder, how order) {
	if how = s.possible(how, b); how != 0 && a != b && !(a.isCell() && b.isCell()) {
		s.orders[[2]holder{a, b}] |= how
		s.orders[[2]holder{b, a}] |= how.reversed()
	}
}

// derive notes that one holder's set is made from another's, and so shares with all that that does.
func (s sharing) derive(made, from holder, how order) {
	for other, further := range s.relatives(from) {
		s.relate(made, other, s.possible(how, from).then(further))
	}
}

func (s sharing) alias(made, from holder) {
	if s.roomy[from] {
		s.roomy[made] = true
	}
	s.derive(made, from, same)
}

func (s sharing) forget(isGone func(holder) bool) {
	maps.DeleteFunc(s.orders, func(pair [2]holder, _ order) bool { return isGone(pair[0]) || isGone(pair[1]) })
	maps.DeleteFunc(s.roomy, func(each holder, _ bool) bool { return isGone(each) })
}
