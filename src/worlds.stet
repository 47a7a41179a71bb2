// Keeps track of which values occur together. A world has a column for each variable, and stands
// for every way to pick one value for each. A list of worlds stands for all of their picks, so
// "tv with hevc, or phone with h264" is two worlds, and four codecs on any device is one.
import ./values { Range, Values }

// A column may be a copy of another, so that a test on either one narrows both.
type Entry = holds(Values) | same_as(Size)

pub type World { entries: List<Entry> }

spec fn Entry.allows(self, pick: [i128], column: Int) -> Bool {
  pick.get(column) is some(value) and match self {
    :holds(values) => values.holds(value)
    :same_as(other) => pick.get(other) == value
  }
}

// What a world means. A pick has a value for each column.
pub spec fn World.has(self, pick: [i128]) -> Bool {
  pick.size == @entries.size and every column, entry in @entries { entry.allows(pick, column) }
}

pub spec fn any_has(worlds: [World], pick: [i128]) -> Bool { worlds.any(world => world.has(pick)) }

pub spec fn is_pick_of(columns: [Values], pick: [i128]) -> Bool {
  pick.size == columns.size and every at, values in columns { values.holds(pick[at]) }
}

// The values that a pick has in these columns.
pub spec fn selected(pick: [i128], columns: [Size]) -> [i128] {
  columns.map(column => pick.get(column) else 0)
}

pub fn World.of(columns: [Values]) -> World {
  claim every pick: List<i128> { result.has(pick) == is_pick_of(columns, pick) }

  World { entries: columns.map(values => Entry.holds(values)) }
}

pub fn World.width(self) -> Size { @entries.size }

// Two columns are copies of each other if they have the same root.
pub fn World.root(self, column: Size) -> Size {
  claim column < @width() and result < @width() and @entries[result] is :holds(_)
  claim every pick: List<i128> {
    if @has(pick) { pick[result] == pick[column] }
  }

  var root = column
  while @entries[root] is :same_as(other) {
    invariant root == column or column < @width()
    invariant every pick: List<i128> {
      if @has(pick) { pick.get(root) == pick.get(column) }
    }

    root = other
  }

  root
}

pub fn World.values(self, column: Size) -> read Values {
  claim every pick: List<i128> {
    if @has(pick) { result.holds(pick[column]) }
  }

  :holds(values) = @entries[@root(column)] else panic("a root holds values")
  values
}

// Returns each column's values, forgetting which are copies.
pub fn World.columns(self) -> List<Values> {
  claim every pick: List<i128> {
    if @has(pick) { is_pick_of(result, pick) }
  }

  List.filled_by(@width(), at => copy @values(at))
}

// For a column that has been split. If it had other values, taking just one would lose series.
pub fn World.only_value(self, column: Size) -> i128 {
  claim every pick: List<i128> {
    if @has(pick) { pick[column] == result }
  }

  Range { low, high } = @values(column).bounds() else panic("a world has no empty column")
  if low != high { panic("the column has been split") }
  low
}

pub fn World.add(edit self, take values: Values) {
  claim every pick: List<i128>, value: i128 {
    if (old self).has(pick) and (old values).holds(value) { @has(pick + [value]) }
  }

  @entries.push(:holds(values))
}

pub fn World.add_copy(edit self, column: Size) {
  claim every pick: List<i128> {
    if (old self).has(pick) and column < pick.size { @has(pick + [pick[column]]) }
  }

  @entries.push(:same_as(column))
}

// Keeps the picks in which the column has one of these values, or returns none if there are none.
pub fn World.narrowed(self, column: Size, allowed: Values) -> World? {
  claim every pick: List<i128> {
    (result is some(world) and world.has(pick)) == (@has(pick) and allowed.holds(pick[column]))
  }

  values = @values(column).intersection(allowed)
  if values.is_empty() { return none }
  var world = self
  world.entries[@root(column)] = :holds(values)
  world
}

// Keeps the picks in which the two columns are equal.
pub fn World.equated(self, a: Size, b: Size) -> World? {
  claim every pick: List<i128> {
    if @has(pick) and pick[a] == pick[b] { result is some(world) and world.has(pick) }
  }

  var world = try @narrowed(a, @values(b))
  if @root(a) != @root(b) { world.entries[@root(b)] = :same_as(@root(a)) }
  world
}

// Returns a world for each of the column's values. The caller checks that there are few enough.
pub fn World.split(self, column: Size) -> List<World> {
  claim every pick: List<i128> { any_has(result, pick) == @has(pick) }

  @values(column).list().map(value => {
    root = @root(column)
    World {
      entries: List.filled_by(@width(), at => {
        if at == root { Entry.holds(Values.only(value)) } else { copy @entries[at] }
      }),
    }
  })
}

pub fn split_all(worlds: [World], column: Size) -> List<World> {
  claim every pick: List<i128> { any_has(result, pick) == any_has(worlds, pick) }

  worlds.flat_map(world => world.split(column))
}

// Returns these columns in this order. The first of several copies holds their values, so worlds
// that come from here can be compared.
pub fn World.select(self, columns: [Size]) -> World {
  claim result.width() == columns.size
  claim every pick: List<i128> {
    if @has(pick) { result.has(selected(pick, columns)) }
  }

  var entries = List<Entry>(), placed: List<Size?> = List.filled(@width(), none)
  for done, column in columns {
    invariant entries.size == done and placed.size == @width()
    invariant every place in placed {
      if place is some(first) { first < done }
    }

    invariant every pick: List<i128> {
      if @has(pick) {
        every root, place in placed {
          if place is some(first) { pick.get(columns[first]) == pick[root] }
        }
      }
    }

    invariant every pick: List<i128> {
      if @has(pick) {
        every at, entry in entries { entry.allows(selected(pick, columns), at) }
      }
    }

    root = @root(column)
    if placed[root] is some(first) {
      entries.push(:same_as(first))
    } else {
      placed[root] = entries.size
      entries.push(@entries[root])
    }
  }

  World { entries }
}

// Adds the outcome's columns after this world's. The outcome's first columns are narrower versions
// of `updated`, and take their place.
pub fn World.joined(self, updated: [Size], outcome: World) -> World {
  claim every pick: List<i128>, more: List<i128> {
    if @has(pick) and outcome.has(more) and selected(pick, updated).is_prefix_of(more) {
      result.has(pick + more)
    }
  }

  var world = self
  for entry in outcome.entries {
    world.entries.push(if entry is :same_as(other) { :same_as(@width() + other) } else { entry })
  }

  for at, column in updated { world.entries[@root(column)] = :same_as(@width() + at) }
  world
}

// Returns true only if each of the other's picks is one of this world's.
pub fn World.covers(self, other: World) -> Bool {
  require @width() == other.width()
  claim if result {
    every pick: List<i128> {
      if other.has(pick) { @has(pick) }
    }
  }

  for column, entry in @entries {
    is_covered = match entry {
      :holds(values) => values.has_all(other.values(column))
      :same_as(first) => other.root(first) == other.root(column)
    }

    if not is_covered { return false }
  }

  true
}

// Returns every value that the column has in any world.
pub fn hull(worlds: [World], column: Size) -> Values {
  claim every pick: List<i128> {
    if any_has(worlds, pick) { result.holds(pick[column]) }
  }

  Values.union_of(worlds.map(world => copy world.values(column)))
}

// Returns the same picks in fewer worlds, by joining those that differ in just one column.
pub fn merge(take worlds: List<World>) -> List<World> {
  require every world in worlds { world.width() == worlds[0].width() }
  claim every pick: List<i128> { any_has(result, pick) == any_has(old worlds, pick) }

  if worlds.size <= 1 { return worlds }
  if worlds[0].width() == 0 { return [worlds[0]] }

  var grid = Grid {}
  for done, world in worlds {
    invariant every pick: List<i128> { grid.has(pick) == any_has(worlds[..done], pick) }

    grid.add(world)
  }

  loop {
    invariant every pick: List<i128> { grid.has(pick) == any_has(worlds, pick) }

    before = grid.rows.size
    for column in 0..worlds[0].width() {
      invariant every pick: List<i128> { grid.has(pick) == any_has(worlds, pick) }

      if column == 0 or grid.varies(column) { grid.merge_on(column) }
    }

    if grid.rows.size == before { break }
  }

  if grid.rows.size == worlds.size { return worlds }
  grid.rows.map(row => World { entries: row.map(number => copy grid.entries[number]) })
}

// Worlds with a number for each different entry. Most of the program's time goes on merging, and
// rows of numbers are several times quicker to compare than sets are.
type Grid {
  rows: List<List<Int>> = [],
  entries: List<Entry> = [],
  numbers: Map<Entry, Int> = Map(),
}
  claim every entry, number in @numbers { @entries.get(number) == entry }
  claim every row in @rows {
    every number in row { 0 <= number < @entries.size }
  }

spec fn row_has(entries: [Entry], row: [Int], pick: [i128]) -> Bool {
  row.size == pick.size and every column, number in row {
    entries.get(number) is some(entry) and entry.allows(pick, column)
  }
}

spec fn Grid.has(self, pick: [i128]) -> Bool { @rows.any(row => row_has(@entries, row, pick)) }

fn Grid.add(edit self, world: World) {
  claim every pick: List<i128> { @has(pick) == ((old self).has(pick) or world.has(pick)) }

  var row = List<Int>()
  for done, entry in world.entries {
    invariant @rows == old @rows and (old @entries).is_prefix_of(@entries)
    invariant row.size == done
      and every at, number in row { @entries.get(number) == world.entries[at] }

    row.push(@number(entry))
  }

  @rows.push(row)
}

fn Grid.number(edit self, entry: Entry) -> Int {
  claim @entries.get(result) == entry
  claim @rows == old @rows and (old @entries).is_prefix_of(@entries)

  if @numbers.get(entry) is some(number) { return number }
  @numbers[entry] = @entries.size
  @entries.push(entry)
  @entries.size - 1
}

fn Grid.varies(self, column: Size) -> Bool { @rows.any(row => row[column] != @rows[0][column]) }

fn Grid.merge_on(edit self, column: Size) {
  claim every pick: List<i128> { @has(pick) == (old self).has(pick) }

  var (merged, others) = @match_rows(column)
  spec first = merged
  for place, numbers in others {
    invariant (old @entries).is_prefix_of(@entries)
    invariant merged.size == first.size
    invariant every row in merged {
      every number in row { 0 <= number < @entries.size }
    }

    invariant every at in 0..merged.size {
      if _rest.has(at) { merged[at] == first[at] }
    }

    invariant every pick: List<i128> {
      every at, row in merged {
        if not _rest.has(at) {
          row_has(@entries, row, pick) == place_has(old @entries, first, others, column, at, pick)
        }
      }
    }

    union = @union_of(numbers + [merged[place][column]])
    prove every pick: List<i128> {
      row_has(@entries, first[place].with_item_at(column, union), pick)
        == place_has(old @entries, first, others, column, place, pick)
    } by {
      union_joins_rows(old @entries, @entries, first[place], column, numbers, union, pick)
    }

    merged[place][column] = union
  }

  @rows = merged
}

// Returns the number of the union of these sets.
fn Grid.union_of(edit self, numbers: [Int]) -> Int {
  claim @rows == old @rows and (old @entries).is_prefix_of(@entries)
  claim every number in numbers { (old @entries).get(number) is some(:holds(_)) }
  claim @entries.get(result) is some(:holds(_)) and every value: i128 {
    set_holds(@entries, result, value)
      == any number in numbers { set_holds(old @entries, number, value) }
  }

  sets = numbers.map(number => {
    :holds(values) = @entries[number] else panic("only sets are joined")
    copy values
  })

  @number(:holds(Values.union_of(sets)))
}

spec fn set_holds(entries: [Entry], number: Int, value: i128) -> Bool {
  entries.get(number) is some(:holds(values)) and values.holds(value)
}

proof fn union_joins_rows(
  before: [Entry],
  entries: [Entry],
  row: [Int],
  column: Size,
  numbers: [Int],
  union: Int,
  pick: [i128],
) {
  require before.is_prefix_of(entries), column < row.size
  require every number in row { 0 <= number < before.size }
  require before.get(row[column]) is some(:holds(_)), entries.get(union) is some(:holds(_))
  require every number in numbers { before.get(number) is some(:holds(_)) }
  require every value: i128 {
    set_holds(entries, union, value)
      == (set_holds(before, row[column], value)
        or any number in numbers { set_holds(before, number, value) })
  }

  claim row_has(entries, row.with_item_at(column, union), pick)
    == (row_has(before, row, pick)
      or any number in numbers { row_has(before, row.with_item_at(column, number), pick) })

  if row.size == pick.size {
    rest = every at, number in row { at == column or before[number].allows(pick, at) }
    prove row_has(entries, row.with_item_at(column, union), pick)
      == (rest and set_holds(entries, union, pick[column]))
    prove row_has(before, row, pick) == (rest and set_holds(before, row[column], pick[column]))
    prove every number in numbers {
      row_has(before, row.with_item_at(column, number), pick)
        == (rest and set_holds(before, number, pick[column]))
    }
  }
}

// Whether a row from `match_rows` has the pick, with its own set in the column or another's.
spec fn place_has(
  entries: [Entry],
  rows: [List<Int>],
  others: Map<Size, List<Int>>,
  column: Size,
  place: Int,
  pick: [i128],
) -> Bool {
  rows.get(place) is some(row)
    and (row_has(entries, row, pick)
      or (column < row.size
        and others.get(place) is some(numbers)
        and any number in numbers { row_has(entries, row.with_item_at(column, number), pick) }))
}

// Returns the first row of each group that differs only in which set this column has. By that row's
// position, it also returns the sets that the rest of its group have there.
fn Grid.match_rows(self, column: Size) -> (List<List<Int>>, Map<Size, List<Int>>) {
  claim every _, numbers in result.1 {
    every number in numbers { 0 <= number < @entries.size }
  }

  claim every row in result.0 { @rows.has(row) }
  claim every pick: List<i128> {
    @has(pick) == any place in 0..result.0.size {
      place_has(@entries, result.0, result.1, column, place, pick)
    }
  }

  var places = Map<List<Int>, Size>(), merged = List<List<Int>>(), others = Map<Size, List<Int>>()
  var key = List<Int>()
  for done, row in @rows {
    invariant every kept in merged { @rows.has(kept) }
    invariant every known, place in places {
      merged.get(place) is some(kept)
        and column < kept.size
        and (known == kept or known == kept.with_item_at(column, -1))
    }

    invariant every place, numbers in others {
      merged.get(place) is some(kept)
        and column < kept.size
        and every number in numbers { @rows.has(kept.with_item_at(column, number)) }
    }

    invariant every earlier in @rows[..done] {
      any place, kept in merged {
        kept == earlier
          or (column < kept.size == earlier.size
            and others.get(place) is some(numbers)
            and numbers.has(earlier[column])
            and earlier == kept.with_item_at(column, earlier[column]))
      }
    }

    is_set = @entries[row[column]] is :holds(_)
    key.clear()
    key.extend(row)
    if is_set { key[column] = -1 }
    if places.get(key) is some(place) {
      if is_set { others.get_or_insert(place, []).push(row[column]) }
    } else {
      places[key] = merged.size
      merged.push(row)
    }
  }

  (merged, others)
}

// Gives the column these values in every world, forgetting what they occurred with.
pub fn loosen(worlds: [World], column: Size, values: Values) -> List<World> {
  claim every pick: List<i128> {
    if any_has(worlds, pick) and pick.get(column) is some(value) and values.holds(value) {
      any_has(result, pick)
    }
  }

  merge(worlds.map(world => {
    var wider = world
    wider.add(values)
    wider.select(List.filled_by(world.width(), at => if at == column { world.width() } else { at }))
  }))
}

// Returns at most `limit` worlds that have all of the picks, and perhaps more. No column gains a
// value. The columns that vary the most are the first to be loosened.
pub fn shrink(take worlds: List<World>, limit: Size) -> List<World> {
  require limit > 0
  claim result.size <= limit
  claim every pick: List<i128> {
    if any_has(old worlds, pick) { any_has(result, pick) }
  }

  while worlds.size > limit {
    invariant every pick: List<i128> {
      if any_has(old worlds, pick) { any_has(worlds, pick) }
    }

    variety = List.filled_by(worlds[0].width(), column => {
      Set.of(worlds.map(world => copy world.entries[column])).size
    })

    column = variety.find_max_by(count => count) else return merge(worlds)
    worlds = loosen(worlds, column, hull(worlds, column))
  }

  worlds
}
