// Makes and changes label sets. A step gives a new set here. Whatever else shares its storage in Go
// has been dealt with by then, in lower/.
import ./frames { Frame, Part, Place, max_keys }
import ./labels { absent }
import ./program { Change, Kind }
import ./values { Origin, Values }
import ./worlds { World }

// A set that's being made, with the column of each of its parts.
data Draft { world: World, parts: Map<Part, Size> }

// Takes a frame with one world, which has `count` inputs. Returns frames with a set after its
// columns.
pub fn change(how: Change, inputs: Frame, count: Size, crowded: Origin) -> List<Frame> {
  first = start(inputs)
  drafts: List<Draft> = match how {
    :list => [
      Draft {
        ..first,
        parts: Map.of_pairs(List.filled_by(count, at => (Part.item(at), Size(at)))),
      },
    ]
    :pair =>
      first.with_each_length(first.parts).flat_map(((draft, items)) => draft.paired(items, crowded))
  }

  drafts.map(draft => draft.finished(inputs))
}

// Returns a frame with a set of which nothing is known, after the columns of the inputs.
pub fn lost(inputs: Frame, origin: Origin) -> Frame {
  var draft = start(inputs)
  draft.set(:rest, Kind.text.anything(origin))
  draft.finished(inputs)
}

// Starts from the first input, if that's a set.
fn start(inputs: Frame) -> Draft {
  var world = inputs.worlds[0]
  world.add(Values.only(0))
  Draft { world, parts: columns_of(inputs, 0) }
}

fn columns_of(inputs: Frame, owner: Size) -> Map<Part, Size> {
  Map.of(inputs.places.filter(place => place.owner == owner), place => (place.part, place.column))
}

fn Draft.finished(self, inputs: Frame) -> Frame {
  owner = inputs.worlds[0].width()
  Frame { places: @parts.map((part, column) => Place { owner, part, column }), worlds: [@world] }
}

fn Draft.set(edit self, part: Part, take values: Values) {
  @parts[part] = @world.width()
  @world.add(values)
}

// Returns the picks in which a column is absent, and those in which it isn't.
fn by_presence(world: World, column: Size?) -> (World?, World?) {
  at = column else return (copy world, none)
  gap = Values.only(absent)
  (world.narrowed(at, gap), world.narrowed(at, world.values(at).without(gap)))
}

// Splits by how many items a list has, and returns their columns with each.
fn Draft.with_each_length(self, list: Map<Part, Size>) -> List<(Draft, List<Size>)> {
  var found = List<(Draft, List<Size>)>(), items = List<Size>(), world = @world
  loop {
    column = list.get(:item(items.size))
    (lacking, having) = by_presence(world, column)
    if lacking is some(ended) {
      found.push((Draft { world: ended, parts: copy @parts }, copy items))
    }

    (some(longer), some(at)) = (having, column) else return found
    world = longer
    items.push(at)
  }
}

fn Draft.with_items(take self, items: [Size]) -> Draft {
  @parts.retain((part, _) => part is not :item(_))
  for at, column in items { @parts[:item(at)] = column }
  self
}

// Turns the first two items into an entry.
fn Draft.paired(self, items: [Size], crowded: Origin) -> List<Draft> {
  [key, value, ..] = items else return [@with_items(items)]
  @with_items(items[2..]).put(key, value, crowded)
}

fn Draft.put(take self, key: Size, value: Size, crowded: Origin) -> List<Draft> {
  keys = copy @world.values(key)
  if keys.size() > max_keys {
    @set(:any_key, if program.has_unknown_text(keys) { keys } else { Kind.text.anything(crowded) })
    return [self]
  }

  @world.split(key).map(world => {
    var parts = @parts
    parts[:key(world.only_value(key))] = value
    Draft { world, parts }
  })
}
