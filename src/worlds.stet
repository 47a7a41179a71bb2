// Keeps track of which values occur together. A world has a column for each variable, and stands
// for every way to pick one value for each. A list of worlds stands for all of their picks, so
// "tv with hevc, or phone with h264" is two worlds, and four codecs on any device is one.
import ./values { Values }

// A column may be a copy of another, so that a test on either one narrows both.
type Entry = holds(Values) | same_as(Size)

pub type World { entries: List<Entry> }

pub fn World.of(columns: [Values]) -> World {
  World { entries: columns.map(values => Entry.holds(values)) }
}

pub fn World.width(self) -> Size { @entries.size }

// Two columns are copies of each other if they have the same root.
pub fn World.root(self, column: Size) -> Size {
  var root = column
  while @entries[root] is :same_as(other) { root = other }
  root
}

pub fn World.values(self, column: Size) -> read Values {
  :holds(values) = @entries[@root(column)] else panic("a root holds values")
  values
}

pub fn World.add(edit self, take values: Values) { @entries.push(:holds(values)) }

pub fn World.add_copy(edit self, column: Size) { @entries.push(:same_as(column)) }

// Keeps the picks in which the column has one of these values, or returns none if there are none.
pub fn World.narrowed(self, column: Size, allowed: Values) -> World? {
  values = @values(column).intersection(allowed)
  if values.is_empty() { return none }
  var world = self
  world.entries[@root(column)] = :holds(values)
  world
}

// Keeps the picks in which the two columns are equal.
pub fn World.equated(self, a: Size, b: Size) -> World? {
  var world = try @narrowed(a, @values(b))
  if @root(a) != @root(b) { world.entries[@root(b)] = :same_as(@root(a)) }
  world
}

// Returns a world for each of the column's values. The caller checks that there are few enough.
pub fn World.split(self, column: Size) -> List<World> {
  @values(column).list().map(value => {
    root = @root(column)
    World {
      entries: List.filled_by(@width(), at => {
        if at == root { Entry.holds(Values.only(value)) } else { copy @entries[at] }
      }),
    }
  })
}

// Returns these columns in this order. The first of several copies holds their values, so worlds
// that come from here can be compared.
pub fn World.select(self, columns: [Size]) -> World {
  var entries = List<Entry>(), placed: List<Size?> = List.filled(@width(), none)
  for column in columns {
    root = @root(column)
    if placed[root] is some(first) {
      entries.push(:same_as(first))
    } else {
      placed[root] = entries.size
      entries.push(@entries[root])
    }
  }

  World { entries }
}

// Adds the outcome's columns after this world's. The outcome's first columns are narrower versions
// of `updated`, and take their place.
pub fn World.joined(self, updated: [Size], outcome: World) -> World {
  var world = self
  for entry in outcome.entries {
    world.entries.push(if entry is :same_as(other) { :same_as(@width() + other) } else { entry })
  }

  for at, column in updated { world.entries[@root(column)] = :same_as(@width() + at) }
  world
}

// Returns true only if each of the other's picks is one of this world's.
pub fn World.covers(self, other: World) -> Bool {
  for column, entry in @entries {
    is_covered = match entry {
      :holds(values) => values.has_all(other.values(column))
      :same_as(first) => other.root(first) == other.root(column)
    }

    if not is_covered { return false }
  }

  true
}

// Returns every value that the column has in any world.
pub fn hull(worlds: [World], column: Size) -> Values {
  Values.union_of(worlds.map(world => copy world.values(column)))
}

// Returns the same picks in fewer worlds, by joining those that differ in just one column.
pub fn merge(take worlds: List<World>) -> List<World> {
  if worlds.size <= 1 { return worlds }
  if worlds[0].width() == 0 { return [worlds[0]] }

  var grid = Grid {}
  for world in worlds {
    row = world.entries.map(entry => grid.number(entry))
    grid.rows.push(row)
  }

  loop {
    before = grid.rows.size
    for column in 0..worlds[0].width() {
      if column == 0 or grid.varies(column) { grid.merge_on(column) }
    }

    if grid.rows.size == before { break }
  }

  if grid.rows.size == worlds.size { return worlds }
  grid.rows.map(row => World { entries: row.map(number => copy grid.entries[number]) })
}

// Worlds with a number for each different entry. Most of the program's time goes on merging, and
// rows of numbers are several times quicker to compare than sets are.
type Grid {
  rows: List<List<Int>> = [],
  entries: List<Entry> = [],
  numbers: Map<Entry, Int> = Map(),
}

fn Grid.number(edit self, entry: Entry) -> Int {
  if @numbers.get(entry) is some(number) { return number }
  @numbers[entry] = @entries.size
  @entries.push(entry)
  @entries.size - 1
}

fn Grid.varies(self, column: Size) -> Bool { @rows.any(row => row[column] != @rows[0][column]) }

fn Grid.merge_on(edit self, column: Size) {
  var places = Map<List<Int>, Size>(), merged = List<List<Int>>(), others = Map<Size, List<Int>>()
  var key = List<Int>()
  for row in replace(edit @rows, []) {
    key.clear()
    key.extend(row)
    if @entries[row[column]] is :holds(_) { key[column] = -1 }
    if places.get(key) is some(place) {
      others.get_or_insert(place, []).push(row[column])
    } else {
      places[key] = merged.size
      merged.push(row)
    }
  }

  for place, numbers in others {
    sets = (numbers + [merged[place][column]]).filter_map(number => {
      if @entries[number] is :holds(values) { copy values } else { none }
    })

    if not sets.is_empty() {
      merged[place][column] = @number(:holds(Values.union_of(sets)))
    }
  }

  @rows = merged
}

// Gives the column these values in every world, forgetting what they occurred with.
pub fn loosen(worlds: [World], column: Size, values: Values) -> List<World> {
  merge(worlds.map(world => {
    var wider = world
    wider.add(values)
    wider.select(List.filled_by(world.width(), at => if at == column { world.width() } else { at }))
  }))
}

// Returns at most `limit` worlds that have all of the picks, and perhaps more. No column gains a
// value. The columns that vary the most are the first to be loosened.
pub fn shrink(take worlds: List<World>, limit: Size) -> List<World> {
  require limit > 0

  while worlds.size > limit {
    variety = List.filled_by(worlds[0].width(), column => {
      Set.of(worlds.map(world => copy world.entries[column])).size
    })

    column = variety.find_max_by(count => count) else return merge(worlds)
    worlds = loosen(worlds, column, hull(worlds, column))
  }

  worlds
}
