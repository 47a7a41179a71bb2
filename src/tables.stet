// Looks keys up in the maps, slices and arrays that a package never changes.
import ./cells { Cells }
import ./program { Program, Row, first_table, some_object }
import ./values { Values }
import ./worlds { World, any_has, is_pick_of }

// What a lookup finds. lower/tables.go has the same numbers.
const missing = 0
const found = 1
const not_a_table = 2

spec fn may_hold(row: Row, items: [i128], cells: Cells) -> Bool {
  items.size == row.items.size and every at, item in row.items {
    match item {
      :constant(value) => items[at] == value
      :cell(cell) => cells.holds(:declared(cell), items[at])
    }
  }
}

// Whether a lookup of the key may give this outcome and these items.
spec fn may_find(
  rows: [Row],
  key: i128,
  outcome: i128,
  items: [i128],
  width: Size,
  cells: Cells,
) -> Bool {
  if outcome == found {
    return rows.any(row => row.key == key and may_hold(row, items, cells))
  }

  outcome == missing
    and not rows.any(row => row.key == key)
    and items.size == width
    and items.all(item => item == 0)
}

// Takes a world that has a reference and a key, and adds columns for the outcome and for `width`
// items, which are zero unless they're found.
pub fn look_up(inputs: World, width: Size, whole: Program, edit cells: Cells) -> List<World> {
  claim every pick: List<i128>, outcome: i128, items: List<i128> {
    if inputs.has(pick)
        and not inputs.values(0).holds(some_object)
        and pick is [reference, key]
        and may_find(rows_of(whole, reference), key, outcome, items, width, old cells) {
      any_has(result, pick + [outcome] + items)
    }
  }

  if inputs.values(0).has(some_object) {
    return [with_outcome(inputs, not_a_table, List.filled(width, Values.only(0)))]
  }

  var outcomes = List<World>()
  parts = inputs.split(0)
  for done, world in parts {
    invariant cells.keeps(old cells)
    invariant every pick: List<i128>, outcome: i128, items: List<i128> {
      if any_has(parts[..done], pick)
          and pick is [reference, key]
          and may_find(rows_of(whole, reference), key, outcome, items, width, old cells) {
        any_has(outcomes, pick + [outcome] + items)
      }
    }

    outcomes.append(look_in(rows_of(whole, world.only_value(0)), world, width, whole, edit cells))
  }

  outcomes
}

// A nil map or slice has no rows.
fn rows_of(whole: Program, reference: i128) -> [Row] {
  if reference >= first_table { whole.tables[Int(reference - first_table)].rows } else { [] }
}

fn look_in(
  rows: [Row],
  world: World,
  width: Size,
  whole: Program,
  edit cells: Cells,
) -> List<World> {
  claim cells.keeps(old cells)
  claim every pick: List<i128>, outcome: i128, items: List<i128> {
    if world.has(pick)
        and pick is [_, key]
        and may_find(rows, key, outcome, items, width, old cells) {
      any_has(result, pick + [outcome] + items)
    }
  }

  var outcomes = List<World>(), keys = List<Values>()
  for done, row in rows {
    invariant cells.keeps(old cells)
    invariant every value: i128 {
      if keys.any(key => key.holds(value)) { rows.any(each => each.key == value) }
    }

    invariant every pick: List<i128>, items: List<i128> {
      every earlier in rows[..done] {
        if world.has(pick)
            and pick is [_, key]
            and earlier.key == key
            and may_hold(earlier, items, old cells) {
          any_has(outcomes, pick + [found] + items)
        }
      }
    }

    if not world.values(1).has(row.key) { continue }
    keys.push(Values.only(row.key))
    loaded = load_items(row, whole, edit cells)
    if loaded.any(item => item.is_empty()) { continue }  // A later round will have them.
    matching = world.narrowed(1, Values.only(row.key)) else panic("the world has the key")
    outcomes.push(with_outcome(matching, found, loaded))
  }

  if world.narrowed(1, world.values(1).without(Values.union_of(keys))) is some(others) {
    outcomes.push(with_outcome(others, missing, List.filled(width, Values.only(0))))
  }

  outcomes
}

fn load_items(row: Row, whole: Program, edit cells: Cells) -> List<Values> {
  claim cells.keeps(old cells)
  claim every items: List<i128> {
    if may_hold(row, items, old cells) { is_pick_of(result, items) }
  }

  var loaded = List<Values>()
  for done, item in row.items {
    invariant cells.keeps(old cells) and loaded.size == done
    invariant every items: List<i128> {
      if may_hold(row, items, old cells) {
        every at, values in loaded { values.holds(items[at]) }
      }
    }

    loaded.push(match item {
      :constant(value) => Values.only(value)
      :cell(cell) => cells.load(:declared(cell), whole.cells[cell])
    })
  }

  loaded
}

fn with_outcome(take world: World, outcome: i128, items: [Values]) -> World {
  claim every pick: List<i128>, more: List<i128> {
    if (old world).has(pick) and is_pick_of(items, more) { result.has(pick + [outcome] + more) }
  }

  world.add(Values.only(outcome))
  for done, item in items {
    invariant every pick: List<i128>, more: List<i128> {
      if (old world).has(pick) and is_pick_of(items, more) {
        world.has(pick + [outcome] + more[..done])
      }
    }

    world.add(item)
  }

  world
}
