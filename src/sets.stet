// Makes and changes label sets. A step gives a new set here. Whatever else shares its storage in Go
// has been dealt with by then, in lower/.
import ./frames { Frame, Part, Place, max_keys }
import ./labels { absent }
import ./program { Change, Kind }
import ./values { Origin, Values }
import ./worlds { World }

// Past this many outcomes, an overlay forgets which value goes with which of its inputs.
const max_overlays = 64

// A set that's being made, with the column of each of its parts.
data Draft { world: World, parts: Map<Part, Size> }

// Takes a frame that has one world. Returns frames with a set of this kind after its columns.
pub fn change(how: Change, inputs: Frame, kind: Kind, crowded: Origin) -> List<Frame> {
  first = start(inputs)
  var drafts: List<Draft> = match how {
    :list => [first.with_items(List.filled_by(inputs.worlds[0].width(), at => at))]
    :pair =>
      first.with_each_length(first.parts).flat_map(((draft, items)) => draft.paired(items, crowded))
    :put => first.put(1, 2, crowded)
    :delete => first.without_key(1)
    :overlay => first.overlaid(columns_of(inputs, 1))
    :append(origin) => first.appended(columns_of(inputs, 1), origin)
  }

  if kind is :first_items(length) {
    for edit draft in drafts {
      draft.parts.retain((part, _) => not (part is :item(at) and at >= length))
    }
  }

  drafts.map(draft => draft.finished(inputs.worlds[0].width()))
}

// Takes a frame that has one world, with a list in it. Adds columns for whether the item is known,
// and for its text, which is empty if the list is too short.
pub fn item_at(inputs: Frame, position: Size) -> List<World> {
  parts = columns_of(inputs, 0)
  (lacking, having) = by_presence(inputs.worlds[0], parts.get(:item(position)))
  var outcomes = List<World>()
  if having is some(world) {
    var found = world
    found.add(Values.only(1))
    found.add_copy(parts[:item(position)])
    outcomes.push(found)
  }

  (ended, open) = by_presence(lacking else return outcomes, parts.get(:rest))
  for is_known, part in [open, ended] {
    world = part else continue
    outcomes.push(world.joined([], World.of([Values.only(is_known), Values.only(0)])))
  }

  outcomes
}

// Takes a frame that has one world, with a set in this column that has been paired up. Returns
// frames in which that has no item left, since a last key has been given empty text, or the unknown
// rest.
pub fn closed(inputs: Frame, owner: Size, crowded: Origin) -> List<Frame> {
  parts = columns_of(inputs, owner)
  (even, odd) = by_presence(inputs.worlds[0], parts.get(:item(0)))
  var drafts = List<Draft>()
  if even is some(world) { drafts.push(Draft { world, parts }) }
  if odd is some(world) {
    var draft = Draft { world, parts }, value = Values.only(0)
    if parts.get(:rest) is some(rest) {
      value = value.union(world.values(rest).without(Values.only(absent)))
    }

    draft.world.add(value)
    drafts.append(draft.put(parts[:item(0)], world.width(), crowded))
  }

  drafts.map(draft => draft.with_items([]).finished(owner))
}

// Returns a frame with a set of which nothing is known, after the columns of the inputs.
pub fn lost(inputs: Frame, origin: Origin) -> Frame {
  var draft = start(inputs)
  draft.set(:rest, Kind.text.anything(origin))
  draft.finished(inputs.worlds[0].width())
}

// Starts from the first input, if that's a set.
fn start(inputs: Frame) -> Draft {
  var world = inputs.worlds[0]
  world.add(Values.only(0))
  Draft { world, parts: columns_of(inputs, 0) }
}

fn columns_of(inputs: Frame, owner: Size) -> Map<Part, Size> {
  Map.of(inputs.places.filter(place => place.owner == owner), place => (place.part, place.column))
}

fn Draft.finished(self, owner: Size) -> Frame {
  Frame { places: @parts.map((part, column) => Place { owner, part, column }), worlds: [@world] }
}

fn Draft.set(edit self, part: Part, take values: Values) {
  @parts[part] = @world.width()
  @world.add(values)
}

// Returns the picks in which a column is absent, and those in which it isn't.
fn by_presence(world: World, column: Size?) -> (World?, World?) {
  at = column else return (copy world, none)
  gap = Values.only(absent)
  (world.narrowed(at, gap), world.narrowed(at, world.values(at).without(gap)))
}

// Splits by how many items a list has, and returns their columns with each.
fn Draft.with_each_length(self, list: Map<Part, Size>) -> List<(Draft, List<Size>)> {
  var found = List<(Draft, List<Size>)>(), items = List<Size>(), world = @world
  loop {
    column = list.get(:item(items.size))
    (lacking, having) = by_presence(world, column)
    if lacking is some(ended) {
      found.push((Draft { world: ended, parts: copy @parts }, copy items))
    }

    (some(longer), some(at)) = (having, column) else return found
    world = longer
    items.push(at)
  }
}

fn Draft.with_items(take self, items: [Size]) -> Draft {
  @parts.retain((part, _) => part is not :item(_))
  for at, column in items { @parts[:item(at)] = column }
  self
}

// Turns the first items into entries. It stops after a key that has several values, so that the
// outcomes can be merged or limited before the next.
fn Draft.paired(self, items: [Size], crowded: Origin) -> List<Draft> {
  var draft = copy self, done = 0
  while items.size - done > 3 and @world.values(items[done]).size() == 1 {
    draft.parts[:key(@world.only_value(items[done]))] = items[done + 1]
    done += 2
  }

  [key, value, ..] = items[done..] else return [draft.with_items(items[done..])]
  draft.with_items(items[done + 2..]).put(key, value, crowded)
}

fn Draft.put(take self, key: Size, value: Size, crowded: Origin) -> List<Draft> {
  keys = copy @world.values(key)
  if keys.size() > max_keys {
    @set(:any_key, if program.has_unknown_text(keys) { keys } else { Kind.text.anything(crowded) })
    return [self]
  }

  @world.split(key).map(world => {
    var parts = @parts
    parts[:key(world.only_value(key))] = value
    Draft { world, parts }
  })
}

fn Draft.without_key(self, key: Size) -> List<Draft> {
  var drafts = List<Draft>(), others = copy @world.values(key)
  for part, _ in @parts {
    :key(id) = part else continue
    world = @world.narrowed(key, Values.only(id)) else continue
    drafts.push(Draft { world, parts: @parts.filter((other, _) => other != part) })
    others = others.without(Values.only(id))
  }

  if @world.narrowed(key, others) is some(world) { drafts.push(Draft { world, parts: @parts }) }
  drafts
}

// Takes each of the other's parts where it's present, but for its items.
fn Draft.overlaid(self, other: Map<Part, Size>) -> List<Draft> {
  var drafts: List<Draft> = [self]
  for part, column in other {
    if part is :item(_) { continue }
    is_split = drafts.size < max_overlays
    drafts = drafts.flat_map(draft => draft.with_part(part, column, is_split))
  }

  drafts
}

fn Draft.with_part(take self, part: Part, column: Size, is_split: Bool) -> List<Draft> {
  (some(held), (some(lacking), having)) = (@parts.get(part), by_presence(@world, column)) else {
    @parts[part] = column
    return [self]
  }

  world = having else return [self]
  if not is_split {
    @set(part, world.values(column).union(@world.values(held)))
    return [self]
  }

  var parts = @parts
  parts[part] = column
  [Draft { world: lacking, parts: @parts }, Draft { world, parts }]
}

// What's added to a lost list could be keys or values, so it's left out.
fn Draft.appended(self, other: Map<Part, Size>, origin: Origin) -> List<Draft> {
  (known, open) = by_presence(@world, @parts.get(:rest))
  var drafts = List<Draft>()
  if open is some(world) { drafts.push(Draft { world, parts: @parts }) }
  world = known else return drafts
  has_entries = other.any((part, _) => part is :key(_) | :any_key)
  for (draft, items) in (Draft { world, parts: @parts }).with_each_length(@parts) {
    if has_entries and not items.is_empty() {
      // The other's keys would become values, and their order has been forgotten.
      var unknown = draft
      unknown.set(:rest, Kind.text.anything(origin))
      drafts.push(unknown)
      continue
    }

    for (joined, more) in draft.with_each_length(other) {
      drafts.append(joined.with_items(items + more).overlaid(other))
    }
  }

  drafts
}
