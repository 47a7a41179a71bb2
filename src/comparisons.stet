// Narrows a world to the picks in which a comparison of its first two columns holds.
import ./program { Comparison }
import ./values { Values }
import ./worlds { World }

// Two columns that both vary are compared a value at a time, if one has at most this many.
const max_split = 256

// The result has every pick that passes. If both columns have many values, it has some others too.
pub fn assume(comparison: Comparison, world: World) -> List<World> {
  if world.root(0) == world.root(1) {
    return if comparison is :equal | :at_most { [world] } else { [] }
  }

  fewer: Size = if world.values(0).size() <= world.values(1).size() { 0 } else { 1 }
  is_split = comparison is not :equal and world.values(fewer).size() <= max_split
  parts: List<World> = if is_split { world.split(fewer) } else { [world] }
  parts.filter_map(part => match comparison {
    :equal => part.equated(0, 1)
    :not_equal if is_split =>
      part.narrowed(1 - fewer, part.values(1 - fewer).without(part.values(fewer)))
    :not_equal => copy part
    :less => ordered(part, 1)
    :at_most => ordered(part, 0)
  })
}

// Keeps the values that allow the second column to be at least `gap` above the first.
fn ordered(world: World, gap: i128) -> World? {
  least = (try world.values(0).bounds()).low
  greatest = (try world.values(1).bounds()).high
  narrowed = try world.narrowed(0, Values.between(least, greatest - gap))
  narrowed.narrowed(1, Values.between(least + gap, greatest))
}
