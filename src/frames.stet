// Worlds that have label sets in them. A set's own column is always 0, and each of its parts has a
// column too, in which it may be absent. So a key is followed just as a variable is, and twenty
// keys that may each be missing take one world and not a million.
import ./labels { absent }
import ./program { Kind }
import ./values { Origin, Values }
import ./worlds { World }

// A set with more possible keys than this is lost.
pub const max_keys = 32

// A list has its entries, then any items that haven't been paired up yet, and then any rest.
pub type Part =
  | key(i128)   // the value of the key that has this id
  | any_key     // unknown text, if there are entries whose keys aren't known
  | item(Size)  // the item at this position
  | rest        // unknown text, if the set is lost from here on

// `owner` is the set's own column. A part that has no place is absent.
pub data Place { owner: Size, part: Part, column: Size }

// In a frame from `select` or `join`, the parts have the last columns, in the order of `places`.
pub data Frame { places: List<Place> = [], worlds: List<World> = [] }

pub fn Frame.parts_of(self, owner: Size) -> List<Part> {
  @places.filter(place => place.owner == owner).map(place => place.part)
}

// Returns the places of the sets that are in these columns, and the columns with those added.
pub fn selection(places: [Place], columns: [Size]) -> (List<Place>, List<Size>) {
  var moved = List<Place>(), selected = copy columns
  if places.is_empty() { return (moved, selected) }
  for owner, column in columns {
    for place in places {
      if place.owner != column { continue }
      moved.push(Place { owner, part: place.part, column: selected.size })
      selected.push(place.column)
    }
  }

  (moved, selected)
}

// Returns the places as they are once their world has been joined to one of this width.
pub fn shifted(places: [Place], width: Size) -> List<Place> {
  places.map(place => Place { ..place, owner: width + place.owner, column: width + place.column })
}

// Returns these columns in this order. A set takes its parts with it.
pub fn Frame.select(self, columns: [Size]) -> Frame {
  (places, selected) = selection(@places, columns)
  Frame { places, worlds: @worlds.map(world => world.select(selected)) }
}

pub fn is_absent(world: World, column: Size) -> Bool {
  world.values(column).size() == 1 and world.values(column).has(absent)
}

// Puts the frames' worlds in one. Its places are `earlier`, and then those of any other parts that
// a world may have. If a set then has too many keys, it's lost, and `crowded` is to blame.
pub fn join(take frames: List<Frame>, crowded: Origin, earlier: [Place] = []) -> Frame {
  if earlier.is_empty() and frames is [only] and only.places.is_empty() {
    return frames.swap_remove(0)
  }

  var joined = Frame {}
  if earlier.is_empty() and frames.all(frame => frame.places.is_empty()) {
    for frame in take frames { joined.worlds.append(take frame.worlds) }
    return joined
  }

  var found = Set.of(earlier.map(place => (place.owner, place.part)))
  var names = copy found
  for frame in frames {
    for place in frame.places {
      if frame.worlds.all(world => is_absent(world, place.column)) { continue }
      found.add((place.owner, place.part))
    }
  }

  var key_counts = Map<Size, Int>()
  for (owner, part) in found {
    if part is :key(_) { key_counts.increment(owner) }
  }

  lost = key_counts.filter((_, count) => count > max_keys)
  for (owner, part) in found {
    names.add((owner, if lost.has(owner) { Part.rest } else { part }))
  }

  for frame in frames {
    first = frame.worlds.first() else continue
    width = first.width() - frame.places.size
    present = Map.of(frame.places, place => ((place.owner, place.part), place.column))
    var columns: List<Size> = List.filled_by(width, column => column), added = List<Values>()
    joined.places.clear()
    for (owner, part) in names {
      joined.places.push(Place { owner, part, column: columns.size })
      if not lost.has(owner) and present.get((owner, part)) is some(column) {
        columns.push(column)
        continue
      }

      columns.push(first.width() + added.size)
      is_unknown = lost.has(owner) and part is :rest
      added.push(if is_unknown { Kind.text.anything(crowded) } else { Values.only(absent) })
    }

    padding = World.of(added)
    joined.worlds.append(frame.worlds.map(world => world.joined([], padding).select(columns)))
  }

  joined
}
