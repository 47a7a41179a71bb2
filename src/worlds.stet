// Keeps track of which values occur together. A world has a column for each variable, and stands
// for every way to pick one value for each. A list of worlds stands for all of their picks, so
// "tv with hevc, or phone with h264" is two worlds, and four codecs on any device is one.
import ./values { Range, Values }

part grid

// A column may be a copy of another, so that a test on either one narrows both.
type Entry = holds(Values) | same_as(Size)

pub type World { entries: List<Entry> }

spec fn Entry.allows(self, pick: [i128], column: Int) -> Bool {
  pick.get(column) is some(value) and match self {
    :holds(values) => values.holds(value)
    :same_as(other) => pick.get(other) == value
  }
}

// What a world means. A pick has a value for each column.
pub spec fn World.has(self, pick: [i128]) -> Bool {
  pick.size == @entries.size and every column, entry in @entries { entry.allows(pick, column) }
}

pub spec fn any_has(worlds: [World], pick: [i128]) -> Bool { worlds.any(world => world.has(pick)) }

pub spec fn is_pick_of(columns: [Values], pick: [i128]) -> Bool {
  pick.size == columns.size and every at, values in columns { values.holds(pick[at]) }
}

// The values that a pick has in these columns.
pub spec fn selected(pick: [i128], columns: [Size]) -> [i128] {
  columns.map(column => pick.get(column) else 0)
}

pub fn World.of(columns: [Values]) -> World {
  claim every pick: List<i128> { result.has(pick) == is_pick_of(columns, pick) }

  World { entries: columns.map(values => Entry.holds(values)) }
}

pub fn World.width(self) -> Size { @entries.size }

// Two columns are copies of each other if they have the same root.
pub fn World.root(self, column: Size) -> Size {
  claim column < @width() and result < @width() and @entries[result] is :holds(_)
  claim every pick: List<i128> {
    if @has(pick) { pick[result] == pick[column] }
  }

  var root = column
  while @entries[root] is :same_as(other) {
    invariant root == column or column < @width()

    root = other
  }

  root
}

pub fn World.values(self, column: Size) -> read Values {
  claim every pick: List<i128> {
    if @has(pick) { result.holds(pick[column]) }
  }

  :holds(values) = @entries[@root(column)] else panic("a root holds values")
  values
}

// Returns each column's values, forgetting which are copies.
pub fn World.columns(self) -> List<Values> {
  claim every pick: List<i128> {
    if @has(pick) { is_pick_of(result, pick) }
  }

  List.filled_by(@width(), at => copy @values(at))
}

// For a column that has been split. If it had other values, taking just one would lose series.
pub fn World.only_value(self, column: Size) -> i128 {
  claim every pick: List<i128> {
    if @has(pick) { pick[column] == result }
  }

  Range { low, high } = @values(column).bounds() else panic("a world has no empty column")
  if low != high { panic("the column has been split") }
  low
}

pub fn World.add(edit self, take values: Values) {
  claim every pick: List<i128>, value: i128 {
    if (old self).has(pick) and (old values).holds(value) { @has(pick + [value]) }
  }

  @entries.push(:holds(values))
}

pub fn World.add_copy(edit self, column: Size) {
  claim every pick: List<i128> {
    if (old self).has(pick) and column < pick.size { @has(pick + [pick[column]]) }
  }

  @entries.push(:same_as(column))
}

// Keeps the picks in which the column has one of these values, or returns none if there are none.
pub fn World.narrowed(self, column: Size, allowed: Values) -> World? {
  claim every pick: List<i128> {
    (result is some(world) and world.has(pick)) == (@has(pick) and allowed.holds(pick[column]))
  }

  values = @values(column).intersection(allowed)
  if values.is_empty() { return none }
  var world = self
  world.entries[@root(column)] = :holds(values)
  world
}

// Keeps the picks in which the two columns are equal.
pub fn World.equated(self, a: Size, b: Size) -> World? {
  claim every pick: List<i128> {
    if @has(pick) and pick[a] == pick[b] { result is some(world) and world.has(pick) }
  }

  var world = try @narrowed(a, @values(b))
  if @root(a) != @root(b) { world.entries[@root(b)] = :same_as(@root(a)) }
  world
}

// Returns a world for each of the column's values. The caller checks that there are few enough.
pub fn World.split(self, column: Size) -> List<World> {
  claim every pick: List<i128> { any_has(result, pick) == @has(pick) }

  @values(column).list().map(value => {
    root = @root(column)
    World {
      entries: List.filled_by(@width(), at => {
        if at == root { Entry.holds(Values.only(value)) } else { copy @entries[at] }
      }),
    }
  })
}

pub fn split_all(worlds: [World], column: Size) -> List<World> {
  claim every pick: List<i128> { any_has(result, pick) == any_has(worlds, pick) }

  worlds.flat_map(world => world.split(column))
}

// Returns these columns in this order. The first of several copies holds their values, so worlds
// that come from here can be compared.
pub fn World.select(self, columns: [Size]) -> World {
  claim result.width() == columns.size
  claim every pick: List<i128> {
    if @has(pick) { result.has(selected(pick, columns)) }
  }

  var entries = List<Entry>(), placed: List<Size?> = List.filled(@width(), none)
  for done, column in columns {
    invariant every place in placed {
      if place is some(first) { first < done }
    }

    invariant every pick: List<i128> {
      if @has(pick) {
        every root, place in placed {
          if place is some(first) { pick.get(columns[first]) == pick[root] }
        }
      }
    }

    root = @root(column)
    if placed[root] is some(first) {
      entries.push(:same_as(first))
    } else {
      placed[root] = entries.size
      entries.push(@entries[root])
    }
  }

  World { entries }
}

// Adds the outcome's columns after this world's. The outcome's first columns are narrower versions
// of `updated`, and take their place.
pub fn World.joined(self, updated: [Size], outcome: World) -> World {
  claim every pick: List<i128>, more: List<i128> {
    if @has(pick) and outcome.has(more) and selected(pick, updated).is_prefix_of(more) {
      result.has(pick + more)
    }
  }

  var world = self
  for entry in outcome.entries {
    world.entries.push(if entry is :same_as(other) { :same_as(@width() + other) } else { entry })
  }

  for at, column in updated { world.entries[@root(column)] = :same_as(@width() + at) }
  world
}

// Returns true only if each of the other's picks is one of this world's.
pub fn World.covers(self, other: World) -> Bool {
  require @width() == other.width()
  claim if result {
    every pick: List<i128> {
      if other.has(pick) { @has(pick) }
    }
  }

  for column, entry in @entries {
    is_covered = match entry {
      :holds(values) => values.has_all(other.values(column))
      :same_as(first) => other.root(first) == other.root(column)
    }

    if not is_covered { return false }
  }

  true
}

// Returns every value that the column has in any world.
pub fn hull(worlds: [World], column: Size) -> Values {
  claim every pick: List<i128> {
    if any_has(worlds, pick) { result.holds(pick[column]) }
  }

  Values.union_of(worlds.map(world => copy world.values(column)))
}

// Returns the same picks in fewer worlds, by joining those that differ in just one column.
pub fn merge(take worlds: List<World>) -> List<World> {
  require every world in worlds { world.width() == worlds[0].width() }
  claim every pick: List<i128> { any_has(result, pick) == any_has(old worlds, pick) }

  if worlds.size <= 1 { return worlds }
  if worlds[0].width() == 0 { return [worlds[0]] }

  var grid = Grid {}
  for done, world in worlds {
    invariant every pick: List<i128> { grid.has(pick) == any_has(worlds[..done], pick) }

    grid.add(world)
  }

  loop {
    invariant every pick: List<i128> { grid.has(pick) == any_has(worlds, pick) }

    before = grid.rows.size
    for column in 0..worlds[0].width() {
      if column == 0 or grid.varies(column) { grid.merge_on(column) }
    }

    if grid.rows.size == before { break }
  }

  if grid.rows.size == worlds.size { return worlds }
  grid.rows.map(row => World { entries: row.map(number => copy grid.entries[number]) })
}

// Gives the column these values in every world, forgetting what they occurred with.
pub fn loosen(worlds: [World], column: Size, values: Values) -> List<World> {
  claim every pick: List<i128> {
    if any_has(worlds, pick) and pick.get(column) is some(value) and values.holds(value) {
      any_has(result, pick)
    }
  }

  merge(worlds.map(world => {
    var wider = world
    wider.add(values)
    wider.select(List.filled_by(world.width(), at => if at == column { world.width() } else { at }))
  }))
}

// Returns at most `limit` worlds that have all of the picks, and perhaps more. No column gains a
// value. The columns that vary the most are the first to be loosened.
pub fn shrink(take worlds: List<World>, limit: Size) -> List<World> {
  require limit > 0
  claim result.size <= limit
  claim every pick: List<i128> {
    if any_has(old worlds, pick) { any_has(result, pick) }
  }

  while worlds.size > limit {
    parts = by_unknown_columns(worlds, limit)
    variety = List.filled_by(worlds[0].width(), column => {
      parts.sum(part => Set.of(part.map(world => copy world.entries[column])).size)
    })

    column = variety.find_max_by(count => count) else return merge(worlds)
    worlds = loosen_each(parts, column)
  }

  worlds
}

fn loosen_each(parts: [List<World>], column: Size) -> List<World> {
  claim every pick: List<i128> {
    if parts.any(part => any_has(part, pick)) { any_has(result, pick) }
  }

  var loosened = List<World>()
  for part in parts { loosened.append(loosen(part, column, hull(part, column))) }

  loosened
}

// Sorts worlds by which of their columns have unknown values, unless that takes too many parts. A
// key that was found in a table would be unbounded if it were loosened along with one that wasn't.
fn by_unknown_columns(worlds: [World], limit: Size) -> List<List<World>> {
  claim every pick: List<i128> {
    result.any(part => any_has(part, pick)) == any_has(worlds, pick)
  }

  parts = worlds.group_by(world => {
    List.filled_by(world.width(), column => world.values(column).origin is not none)
  })

  if parts.size <= limit { parts.values() } else { [copy worlds] }
}
