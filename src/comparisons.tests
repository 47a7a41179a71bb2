type Small = Int where -3 <= it <= 3

fn holds(comparison: Comparison, a: i128, b: i128) -> Bool {
  match comparison {
    :equal => a == b
    :not_equal => a != b
    :less => a < b
    :at_most => a <= b
  }
}

fn has_pick(found: [World], a: i128, b: i128) -> Bool {
  found.any(world => {
    world.values(0).has(a) and world.values(1).has(b) and (a == b or world.root(0) != world.root(1))
  })
}

test "small sets are compared exactly" (
  comparison: Comparison,
  left: List<Small>,
  right: List<Small>,
) {
  world = World.of([left, right].map(side => Values.union_of(side.map(n => Values.only(n)))))
  found = assume(comparison, world)
  for a in -3..=3 {
    for b in -3..=3 {
      expect has_pick(found, a, b) == (left.has(a) and right.has(b) and holds(comparison, a, b))
    }
  }
}

test "large sets lose no pick that passes" (comparison: Comparison, shift: Small) {
  found =
    assume(comparison, World.of([Values.between(0, 1000), Values.between(shift, 1000 + shift)]))
  for a in [0, 1, 2, 999, 1000] {
    for b in [0, 1, 2, 999, 1000] {
      if holds(comparison, a, b + shift) { expect has_pick(found, a, b + shift) }
    }
  }
}

test "a value that's compared with a copy of itself is equal to it" (comparison: Comparison) {
  var world = World.of([Values.between(0, 1000)])
  world.add_copy(0)
  expect assume(comparison, world) == if holds(comparison, 0, 0) { [world] } else { [] }
}
