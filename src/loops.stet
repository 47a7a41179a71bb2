// Brings the analysis of a loop to an end, even if the loop itself has none.
import ./program { Kind }
import ./values { Origin, Values }
import ./worlds { World, any_has }

// A variable that has gained values this many times is taken to go on doing so.
pub const max_growth = 16

// After this many turns, a loop's worlds become one.
const max_turns = 256

// The start of a loop. `seen` has every world that has been let in.
pub type Head {
  kinds: List<Kind?>,
  seen: List<World> = [],
  growth: List<Size>,
  turns: Size = 0,
  pub readonly is_blurred: Bool = false,
}

// `kinds` has none for a column that the loop can't change.
pub fn Head.new(take kinds: List<Kind?>) -> Head {
  claim result.seen.is_empty()

  growth: List<Size> = List.filled(kinds.size, 0)
  Head { kinds, growth }
}

// Returns worlds for the loop's body to run in, or nothing if those that arrived have been covered.
// `is_turn` says that they came from the end of the body. Only the columns that keep growing are
// widened, so the others stay together.
pub fn Head.admit(
  edit self,
  arrived: [World],
  is_turn: Bool,
  origin: Origin,
  limit: Size,
) -> List<World> {
  // A pick is only skipped if it has been seen, and it's only seen once it has been let in.
  claim every pick: List<i128> {
    if any_has(arrived, pick) { any_has(result, pick) or any_has(old @seen, pick) }
  }

  claim every pick: List<i128> {
    if any_has(@seen, pick) { any_has(result, pick) or any_has(old @seen, pick) }
  }

  var fresh = arrived.filter(world => not @seen.any(known => known.covers(world)))
  if fresh.is_empty() { return fresh }
  if is_turn and not @seen.is_empty() {
    @turns += 1
    for column, changing in @kinds {
      kind = changing else continue
      known = worlds.hull(@seen, column)
      grown = known.union(worlds.hull(fresh, column))
      has_grown = not known.has_all(grown)
      if has_grown { @growth[column] += 1 }
      if @growth[column] > max_growth {
        fresh = worlds.loosen(
          fresh,
          column,
          if has_grown { widen(known, grown, kind, origin) } else { known },
        )
      }
    }
  }

  @seen = worlds.merge(@seen + fresh)
  allowed: Size = if @turns > max_turns { 1 } else { limit }
  if @seen.size <= allowed { return fresh }

  // This may add picks, and the body has to run for those too.
  @seen = worlds.shrink(@seen, allowed)
  @is_blurred = true
  @seen
}

// Returns all of `grown`, and enough besides that it can only be widened once or twice more. A
// counter keeps the end that it started from, so that the loop's own test can bound the other.
pub fn widen(known: Values, grown: Values, kind: Kind, origin: Origin) -> Values {
  claim every value: i128 {
    if grown.holds(value) { result.holds(value) }
  }

  blamed = grown.origin else origin
  if kind is :number(whole) and known.bounds() is some(before) and grown.bounds() is some(after) {
    low = if after.low < before.low { whole.low } else { after.low }
    high = if after.high > before.high { whole.high } else { after.high }
    return Values.between(low, high, blamed).union(grown)
  }

  kind.anything(blamed).union(grown)
}
