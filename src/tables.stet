// Looks keys up in the maps, slices and arrays that a package never changes.
import ./cells { Cells }
import ./program { Program, first_table, some_object }
import ./values { Values }
import ./worlds { World }

// What a lookup finds. lower/tables.go has the same numbers.
const missing = 0
const found = 1
const not_a_table = 2

// Takes a world that has a reference and a key, and adds columns for the outcome and for `width`
// items, which are zero unless they're found.
pub fn look_up(inputs: World, width: Size, whole: Program, edit cells: Cells) -> List<World> {
  zeros = List.filled(width, Values.only(0))
  if inputs.values(0).has(some_object) { return [with_outcome(inputs, not_a_table, zeros)] }

  var outcomes = List<World>()
  for world in inputs.split(0) {
    reference = world.values(0).list()[0]
    var keys = List<Values>()
    if reference >= first_table {
      for row in whole.tables[Int(reference - first_table)].rows {
        if not world.values(1).has(row.key) { continue }
        keys.push(Values.only(row.key))
        items = row.items.map(item => match item {
          :constant(value) => Values.only(value)
          :cell(cell) => cells.load(:declared(cell), whole.cells[cell])
        })

        if items.any(item => item.is_empty()) { continue }  // A later round will have them.
        matching = world.narrowed(1, Values.only(row.key)) else panic("the world has the key")
        outcomes.push(with_outcome(matching, found, items))
      }
    }

    if world.narrowed(1, world.values(1).without(Values.union_of(keys))) is some(others) {
      outcomes.push(with_outcome(others, missing, zeros))
    }
  }

  outcomes
}

fn with_outcome(take world: World, outcome: i128, items: [Values]) -> World {
  world.add(Values.only(outcome))
  for item in items { world.add(item) }
  world
}
