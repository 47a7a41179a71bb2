// Narrows a world to the picks in which a comparison of its first two columns holds.
import ./program { Comparison }
import ./values { Values }
import ./worlds { World, any_has }

// Two columns that both vary are compared a value at a time, if one has at most this many.
const max_split = 256

spec fn passes(comparison: Comparison, pick: [i128]) -> Bool {
  pick is [a, b, ..] and match comparison {
    :equal => a == b
    :not_equal => a != b
    :less => a < b
    :at_most => a <= b
  }
}

// The result has every pick that passes. If both columns have many values, it has some others too.
pub fn assume(comparison: Comparison, world: World) -> List<World> {
  claim every pick: List<i128> {
    if world.has(pick) and passes(comparison, pick) { any_has(result, pick) }
  }

  if world.root(0) == world.root(1) {
    return if comparison is :equal | :at_most { [world] } else { [] }
  }

  fewer: Size = if world.values(0).size() <= world.values(1).size() { 0 } else { 1 }
  is_split = comparison is not :equal and world.values(fewer).size() <= max_split
  parts: List<World> = if is_split { world.split(fewer) } else { [world] }
  var passing = List<World>()
  for done, part in parts {
    invariant every pick: List<i128> {
      if any_has(parts[..done], pick) and passes(comparison, pick) { any_has(passing, pick) }
    }

    kept: World? = match comparison {
      :equal => part.equated(0, 1)
      :not_equal if is_split => apart(part, fewer)
      :not_equal => copy part
      :less => ordered(part, 1)
      :at_most => ordered(part, 0)
    }

    if kept is some(narrowed) { passing.push(narrowed) }
  }

  passing
}

// Takes the one value of the column that was split out of the other column.
fn apart(world: World, split: Size) -> World? {
  require split <= 1
  claim every pick: List<i128> {
    if world.has(pick) and passes(:not_equal, pick) { result is some(kept) and kept.has(pick) }
  }

  world.narrowed(1 - split, world.values(1 - split).without(Values.only(world.only_value(split))))
}

// Keeps the values that allow the second column to be at least `gap` above the first.
fn ordered(world: World, gap: i128) -> World? {
  claim every pick: List<i128> {
    if world.has(pick) and pick is [a, b, ..] and a + gap <= b {
      result is some(kept) and kept.has(pick)
    }
  }

  least = (try world.values(0).bounds()).low
  greatest = (try world.values(1).bounds()).high
  narrowed = try world.narrowed(0, Values.between(least, greatest - gap))
  narrowed.narrowed(1, Values.between(least + gap, greatest))
}
