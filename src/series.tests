type Value = Int where 0 <= it <= 3
type Sample { first: List<Value>, second: List<Value>, third: List<Value> }

fn listed(values: [Int]) -> Choice { :listed(Set.of(values)) }

fn group_of(sample: Sample) -> Group {
  lists = [sample.first, sample.second, sample.third]
  Group { choices: lists.map(values => listed(values.map(value => Int(value)))) }
}

// Writes out every combination, with the other labels blanked, and counts the different ones.
fn model(samples: [Sample], labels: [Size]) -> Nat {
  var seen = Set<List<Int>>()
  for sample in samples {
    for a in sample.first {
      for b in sample.second {
        for c in sample.third { seen.add(labels.map(label => Int([a, b, c][label]))) }
      }
    }
  }

  Nat.from_u64(u64(seen.size))
}

test "the ceiling and the advice match a list of every combination" (drawn: List<Sample>) {
  // A label that's recorded has a value, so a real group has no empty choice.
  samples = drawn.filter(s => s.first.size > 0 and s.second.size > 0 and s.third.size > 0)
  groups = samples.map(group_of)
  expect ceiling(groups, [0, 1, 2]) == model(samples, [0, 1, 2])

  left = [model(samples, [1, 2]), model(samples, [0, 2]), model(samples, [0, 1])]
  best =
    left.find_min_by(count => count.to_u64() else panic("it's small")) else panic("it has three")
  expect advice(groups, 3) == Advice { labels: [best], leaves: left[best] }
}

test "a tie goes to the label that's listed first, even after one that saves less" {
  group = Group { choices: [listed([1]), listed([1, 2]), listed([3, 4]), listed([5, 6])] }
  expect advice([group], 4) == Advice { labels: [1], leaves: Nat.from_u64(4) }
}

test "every unbounded label has to be dropped" {
  groups = [
    Group { choices: [:unlimited, listed([1, 2]), listed([1])] },
    Group { choices: [listed([1]), listed([2, 3]), :unlimited] },
  ]

  expect ceiling(groups, [0, 1, 2]) is none
  expect advice(groups, 3) == Advice { labels: [0, 2], leaves: Nat.from_u64(3) }
}

test "a metric with no labels has one series, if it's recorded" {
  expect ceiling([Group { choices: [] }], []) == Nat.from_u64(1)
  expect ceiling([], []) == Nat.zero()
  expect advice([Group { choices: [] }], 0) is none
}

test "a ceiling can be too large for any fixed-size number" {
  group = Group { choices: List.filled(30, listed(List.filled_by(100, value => value))) }
  expect ceiling([group, group], List.filled_by(30, label => label)) == Nat.from_u64(100).pow(30)
}
