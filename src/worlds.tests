type Small = Int where 0 <= it <= 2
type Column = Int where 0 <= it <= 2
type Cell = values(Small, List<Small>) | copy_of_previous
type Sample = [Cell; 3]

fn world_of(sample: Sample) -> World {
  var world = World.of([])
  for column, cell in sample {
    match cell {
      :values(first, rest) => world.add(Values.union_of(([first] + rest).map(n => Values.only(n))))
      :copy_of_previous if column > 0 => world.add_copy(column - 1)
      :copy_of_previous => world.add(Values.between(0, 2))
    }
  }

  world.select([0, 1, 2])
}

// Writes out all that the worlds stand for.
fn picks(worlds: [World]) -> Set<List<i128>> {
  var found = Set<List<i128>>()
  for world in worlds {
    var partial: List<List<i128>> = [[]]
    for column in 0..world.width() {
      partial = partial.flat_map(pick => world.values(column).list().map(value => pick + [value]))
    }

    found.extend(partial.filter(pick => {
      every column in 0..pick.size { pick[column] == pick[world.root(column)] }
    }))
  }

  found
}

fn picks_of(world: World?) -> Set<List<i128>> {
  picks(if world is some(one) { [one] } else { [] })
}

test "merging neither adds nor loses a pick" (samples: List<Sample>) {
  worlds = samples.map(world_of)
  expect picks(merge(worlds)) == picks(worlds)
}

test "shrinking loses no pick, and gives no column a new value" (samples: List<Sample>) {
  worlds = samples.map(world_of)
  limit = each(1, 2, 3)
  shrunk = shrink(worlds, limit)
  expect shrunk.size <= limit and picks(shrunk).has_all(picks(worlds))
  for column in 0..3 { expect hull(shrunk, column) == hull(worlds, column) }
}

test "each operation matches the same one on picks" (
  sample: Sample,
  a: Column,
  b: Column,
  n: Small,
) {
  world = world_of(sample)
  all = picks([world]).keys()
  expect picks_of(world.narrowed(a, Values.only(n))) == Set.of(all.filter(pick => pick[a] == n))
  expect picks_of(world.equated(a, b)) == Set.of(all.filter(pick => pick[a] == pick[b]))
  expect picks(world.split(a)) == Set.of(all)
  expect picks([world.select([a, b])]) == Set.of(all.map(pick => pick[a..=a] + pick[b..=b]))
}

test "a world covers another only if it has all of its picks" (first: Sample, second: Sample) {
  (a, b) = (world_of(first), world_of(second))
  expect a.covers(a)
  if a.covers(b) { expect picks([a]).has_all(picks([b])) }
}

test "an outcome narrows every copy of the column that it's about" {
  world = world_of([:values(0, [1, 2]), :copy_of_previous, :values(2, [])])
  outcome = World.of([Values.only(1), Values.only(7)])
  expect picks([world.joined([1], outcome).select([0, 2, 4])]).keys() == [[1, 2, 7]]
}

test "independent columns merge into one world" {
  whole = World.of([Values.between(0, 2), Values.between(5, 6)])
  expect merge(whole.split(0).flat_map(world => world.split(1))) == [whole]
}
