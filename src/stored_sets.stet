// A cell holds numbers, so a label set that's stored in one is given an id.
import ./frames { Frame }
import ./sets
import ./values { Origin, Values }
import ./worlds { World }
import ./program

// Each frame has one world, with just the set in it. The id 0 is the empty set's.
pub type StoredSets { ids: Map<Frame, Size> }

pub fn StoredSets.new() -> StoredSets {
  StoredSets { ids: Map.of_pairs([(Frame { worlds: [World.of([Values.only(0)])] }, Size(0))]) }
}

pub fn StoredSets.id(edit self, set: Frame) -> Values {
  next = @ids.size
  Values.only(@ids.get_or_insert(set, next))
}

// If the cell may hold anything, `origin` is to blame.
pub fn StoredSets.find(self, ids: Values, origin: Origin) -> List<Frame> {
  if program.has_unknown_text(ids) {
    return [sets.lost(Frame { worlds: [World.of([])] }, origin).select([0])]
  }

  ids.list().map(id => copy @ids.key_at(Int(id)))
}
