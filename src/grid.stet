// The table that `merge` works on.
part of worlds

// Worlds with a number for each different entry. Most of the program's time goes on merging, and
// rows of numbers are several times quicker to compare than sets are.
type Grid {
  rows: List<List<Int>> = [],
  entries: List<Entry> = [],
  numbers: Map<Entry, Int> = Map(),
}
  claim every entry, number in @numbers { @entries.get(number) == entry }
  claim every row in @rows {
    every number in row { 0 <= number < @entries.size }
  }

spec fn row_has(entries: [Entry], row: [Int], pick: [i128]) -> Bool {
  row.size == pick.size and every column, number in row {
    entries.get(number) is some(entry) and entry.allows(pick, column)
  }
}

spec fn Grid.has(self, pick: [i128]) -> Bool { @rows.any(row => row_has(@entries, row, pick)) }

fn Grid.add(edit self, world: World) {
  claim every pick: List<i128> { @has(pick) == ((old self).has(pick) or world.has(pick)) }

  var row = List<Int>()
  for done, entry in world.entries {
    invariant row.size == done
      and every at, number in row { @entries.get(number) == world.entries[at] }

    row.push(@number(entry))
  }

  @rows.push(row)
}

fn Grid.number(edit self, entry: Entry) -> Int {
  claim @entries.get(result) == entry
  claim @rows == old @rows and (old @entries).is_prefix_of(@entries)

  if @numbers.get(entry) is some(number) { return number }
  @numbers[entry] = @entries.size
  @entries.push(entry)
  @entries.size - 1
}

fn Grid.varies(self, column: Size) -> Bool { @rows.any(row => row[column] != @rows[0][column]) }

fn Grid.merge_on(edit self, column: Size) {
  claim every pick: List<i128> { @has(pick) == (old self).has(pick) }

  var (merged, others) = @match_rows(column)
  spec first = merged
  for place, numbers in others {
    invariant (old @entries).is_prefix_of(@entries)
    invariant merged.size == first.size
    invariant every row in merged {
      every number in row { 0 <= number < @entries.size }
    }

    invariant every at in 0..merged.size {
      if _rest.has(at) { merged[at] == first[at] }
    }

    invariant every pick: List<i128> {
      every at, row in merged {
        if not _rest.has(at) {
          row_has(@entries, row, pick) == place_has(old @entries, first, others, column, at, pick)
        }
      }
    }

    union = @union_of(numbers + [merged[place][column]])
    prove every pick: List<i128> {
      row_has(@entries, first[place].with_item_at(column, union), pick)
        == place_has(old @entries, first, others, column, place, pick)
    } by {
      union_joins_rows(old @entries, @entries, first[place], column, numbers, union, pick)
    }

    merged[place][column] = union
  }

  @rows = merged
}

// Returns the number of the union of these sets.
fn Grid.union_of(edit self, numbers: [Int]) -> Int {
  claim @rows == old @rows and (old @entries).is_prefix_of(@entries)
  claim every number in numbers { (old @entries).get(number) is some(:holds(_)) }
  claim @entries.get(result) is some(:holds(_)) and every value: i128 {
    set_holds(@entries, result, value)
      == any number in numbers { set_holds(old @entries, number, value) }
  }

  sets = numbers.map(number => {
    :holds(values) = @entries[number] else panic("only sets are joined")
    copy values
  })

  @number(:holds(Values.union_of(sets)))
}

spec fn set_holds(entries: [Entry], number: Int, value: i128) -> Bool {
  entries.get(number) is some(:holds(values)) and values.holds(value)
}

// Whether a row from `match_rows` has the pick, with its own set in the column or another's.
spec fn place_has(
  entries: [Entry],
  rows: [List<Int>],
  others: Map<Size, List<Int>>,
  column: Size,
  place: Int,
  pick: [i128],
) -> Bool {
  rows.get(place) is some(row)
    and (row_has(entries, row, pick)
      or (column < row.size
        and others.get(place) is some(numbers)
        and any number in numbers { row_has(entries, row.with_item_at(column, number), pick) }))
}

// Returns the first row of each group that differs only in which set this column has. By that row's
// position, it also returns the sets that the rest of its group have there.
fn Grid.match_rows(self, column: Size) -> (List<List<Int>>, Map<Size, List<Int>>) {
  claim every _, numbers in result.1 {
    every number in numbers { 0 <= number < @entries.size }
  }

  claim every row in result.0 { @rows.has(row) }
  claim every pick: List<i128> {
    @has(pick) == any place in 0..result.0.size {
      place_has(@entries, result.0, result.1, column, place, pick)
    }
  }

  var places = Map<List<Int>, Size>(), merged = List<List<Int>>(), others = Map<Size, List<Int>>()
  var key = List<Int>()
  for done, row in @rows {
    invariant every known, place in places {
      merged.get(place) is some(kept)
        and column < kept.size
        and (known == kept or known == kept.with_item_at(column, -1))
    }

    invariant every place, numbers in others {
      merged.get(place) is some(kept)
        and column < kept.size
        and every number in numbers { @rows.has(kept.with_item_at(column, number)) }
    }

    invariant every earlier in @rows[..done] {
      any place, kept in merged {
        kept == earlier
          or (column < kept.size == earlier.size
            and others.get(place) is some(numbers)
            and numbers.has(earlier[column])
            and earlier == kept.with_item_at(column, earlier[column]))
      }
    }

    is_set = @entries[row[column]] is :holds(_)
    key.clear()
    key.extend(row)
    if is_set { key[column] = -1 }
    if places.get(key) is some(place) {
      if is_set { others.get_or_insert(place, []).push(row[column]) }
    } else {
      places[key] = merged.size
      merged.push(row)
    }
  }

  (merged, others)
}

proof fn union_joins_rows(
  before: [Entry],
  entries: [Entry],
  row: [Int],
  column: Size,
  numbers: [Int],
  union: Int,
  pick: [i128],
) {
  require before.is_prefix_of(entries), column < row.size
  require every number in row { 0 <= number < before.size }
  require before.get(row[column]) is some(:holds(_)), entries.get(union) is some(:holds(_))
  require every number in numbers { before.get(number) is some(:holds(_)) }
  require every value: i128 {
    set_holds(entries, union, value)
      == (set_holds(before, row[column], value)
        or any number in numbers { set_holds(before, number, value) })
  }

  claim row_has(entries, row.with_item_at(column, union), pick)
    == (row_has(before, row, pick)
      or any number in numbers { row_has(before, row.with_item_at(column, number), pick) })
}
