type Small = Int where -6 <= it <= 6

fn values_of(numbers: [Small]) -> Values { Values.union_of(numbers.map(n => Values.only(n))) }

test "sets agree with plain lists" (a: List<Small>, b: List<Small>, probe: Small) {
  (first, second) = (values_of(a), values_of(b))
  expect first.list() == Set.of(a).keys().sorted().map(n => i128(n))
  expect first.size() == Set.of(a).size
  expect first.has(probe) == a.has(probe)
  expect first.has_all(second) == b.all(n => a.has(n))
  expect first.union(second) == values_of(a + b)
  expect first.intersection(second) == values_of(a.filter(n => b.has(n)))
  expect first.without(second) == values_of(a.filter(n => not b.has(n)))
}

test "unknown values keep their origin until they're few enough to list" {
  unknown = Values.between(0, 1 << 40, origin: 7)
  expect unknown.without(Values.only(3)).origin == 7
  expect Values.only(3).union(unknown).origin == 7
  expect unknown.intersection(Values.between(1, 3)) == Values.between(1, 3)
}
