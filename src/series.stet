// Counts a metric's series. A label is known by its position, and a value by its id.
import big { Nat }

// What one label may be. It's unlimited if outside text can reach it.
pub type Choice = listed(Set<Int>) | unlimited

// Stands for every combination that takes one value from each label's choice. Groups may overlap.
pub data Group { choices: List<Choice> }

// A label, and each value that some group gives it.
data Column { label: Size, values: List<Int> }

spec fn Group.gives(self, label: Size, value: Int) -> Bool {
  @choices.get(label) is some(:listed(values)) and values.has(value)
}

spec fn is_unbounded(groups: [Group], label: Size) -> Bool {
  groups.any(group => group.choices.get(label) is some(:unlimited))
}

// Returns each value that the label takes, or none if there's no limit to them.
pub fn values_of(groups: [Group], label: Size) -> List<Int>? {
  claim (result is none) == is_unbounded(groups, label)
  claim if result is some(values) {
    every value: Int {
      values.has(value) == groups.any(group => group.gives(label, value))
    }
  }

  claim if result is some(values) {
    every i in 0..values.size {
      every j in 0..i { values[i] != values[j] }
    }
  }

  var found = Set<Int>()
  for group in groups {
    :listed(values) = group.choices[label] else return none
    found.add_all(values)
  }

  found.keys()
}

fn columns_of(groups: [Group], labels: [Size]) -> List<Column>? {
  claim (result is none) == labels.any(label => is_unbounded(groups, label))
  claim if result is some(columns) {
    columns.size == labels.size and every at, column in columns {
      column.label == labels[at] and values_of(groups, column.label) == column.values
    }
  }

  var columns = List<Column>()
  for label in labels {
    columns.push(Column { label, values: try values_of(groups, label) })
  }

  columns
}

// Whether the group has a combination that begins with the chosen values.
spec fn Group.has(self, columns: [Column], chosen: [Int]) -> Bool {
  every at, value in chosen { at < columns.size and @gives(columns[at].label, value) }
}

// The rule: try every combination that begins with the chosen values, and count one for each that
// some group has, however many have it.
spec fn distinct(groups: [Group], columns: [Column], at: Int, chosen: [Int]) -> Int {
  decreases columns.size - at

  column = columns.get(at) else return Int(groups.any(group => group.has(columns, chosen)))
  column.values.sum(value => distinct(groups, columns, at + 1, chosen + [value]))
}

// The product of the columns' separate value counts.
spec fn product(columns: [Column], from: Int) -> Int {
  decreases columns.size - from

  column = columns.get(from) else return 1
  column.values.size * product(columns, from + 1)
}

// Returns how many different combinations these labels have, or none if there's no limit.
pub fn ceiling(groups: [Group], labels: [Size]) -> Nat? {
  claim (result is none) == labels.any(label => is_unbounded(groups, label))
  claim if result is some(count) {
    columns_of(groups, labels) is some(columns)
      and count.value() == distinct(groups, columns, 0, [])
      and count.value() <= product(columns, 0)
  }

  columns = try columns_of(groups, labels)
  members: List<Size> = List.filled_by(groups.size, member => member)
  proof counts_agree(groups, columns, [], members)
  proof within_product(groups, columns, [])
  var known = Known()
  count_from(groups, columns, 0, members, edit known)
}

type Known = Map<(Size, List<Size>), Nat>

spec fn narrowed(groups: [Group], members: [Size], label: Size, value: Int) -> [Size] {
  members.filter(member => groups.get(member) is some(group) and group.gives(label, value))
}

// What `count_from` works out, without its memory.
spec fn among(groups: [Group], columns: [Column], at: Int, members: [Size]) -> Int {
  decreases columns.size - at

  column = columns.get(at) else return Int(not members.is_empty())
  column.values.sum(
    value => among(groups, columns, at + 1, narrowed(groups, members, column.label, value))
  )
}

spec fn is_right(known: Known, groups: [Group], columns: [Column]) -> Bool {
  every key, count in known { count.value() == among(groups, columns, key.0, key.1) }
}

spec fn are_complete(columns: [Column], groups: [Group]) -> Bool {
  every column in columns {
    column.values.all_distinct(value => value) and every value: Int {
      if groups.any(group => group.gives(column.label, value)) { column.values.has(value) }
    }
  }
}

// Counts the combinations of the columns from `at` on that are in any of the groups in `members`.
// Most values of a column leave the same groups, so `known` saves counting each combination singly.
fn count_from(
  groups: [Group],
  columns: [Column],
  at: Size,
  members: List<Size>,
  edit known: Known,
) -> Nat {
  proved require is_right(known, groups, columns), are_complete(columns, groups)
  claim is_right(known, groups, columns)
  claim result.value() == among(groups, columns, at, members)

  column = columns.get(at) else return Nat.from_u64(if members.is_empty() { 0 } else { 1 })
  if known.get((at, members)) is some(count) { return count }

  givers = members_by_value(groups, members, column.label)
  values = givers.keys()
  var total = Nat.zero()
  for done, value in values {
    invariant total.value() == values[..done].sum(
      each => among(groups, columns, at + 1, narrowed(groups, members, column.label, each))
    )

    total = total.add(count_from(groups, columns, at + 1, givers[value], edit known))
  }

  // The column's other values leave no group, and so add nothing.
  proof none_among(groups, columns, at + 1)
  proof sum_of_part(
    column.values,
    values,
    each => among(groups, columns, at + 1, narrowed(groups, members, column.label, each)),
  )

  known[(at, members)] = total
  total
}

// Returns each value that a member gives the label, with the members that do.
fn members_by_value(groups: [Group], members: [Size], label: Size) -> Map<Int, List<Size>> {
  claim every value: Int {
    if result.get(value) is some(givers) {
      givers == narrowed(groups, members, label, value) and not givers.is_empty()
    } else {
      narrowed(groups, members, label, value).is_empty()
    }
  }

  var found = Map<Int, List<Size>>()
  for done, member in members {
    invariant every _, givers in found { not givers.is_empty() }
    invariant every value: Int {
      (found.get(value) else []) == narrowed(groups, members[..done], label, value)
    }

    :listed(values) = groups[member].choices[label] else panic("a column's label is bounded")
    for value in values {
      invariant every _, givers in found { not givers.is_empty() }
      invariant every other: Int {
        (found.get(other) else [])
          == narrowed(groups, members[..done], label, other)
            + if values.has(other) and not _rest.has(other) { [member] } else { [] }
      }

      found.get_or_insert(value, []).push(member)
    }
  }

  found
}

proof fn none_among(groups: [Group], columns: [Column], at: Int) {
  claim among(groups, columns, at, []) == 0
  decreases columns.size - at

  if columns.get(at) is not none { none_among(groups, columns, at + 1) }
}

// A sum may leave out the items that add nothing, and take the rest in any order.
proof fn sum_of_part(all: [Int], some_of: [Int], f: fn(Int) -> Int) {
  require all.all_distinct(value => value), some_of.all_distinct(value => value)
  require every value in some_of { all.has(value) }
  require every value in all { some_of.has(value) or f(value) == 0 }
  claim all.sum(f) == some_of.sum(f)
  decreases some_of.size

  if some_of.first() is some(first) and all.find(first) is some(at) {
    sum_of_part(all.without(at), some_of[1..], f)
  }
}

proof fn counts_agree(groups: [Group], columns: [Column], chosen: [Int], members: [Size]) {
  require every member in members { member < groups.size and groups[member].has(columns, chosen) }
  require every member in 0..groups.size {
    if groups[member].has(columns, chosen) { members.has(member) }
  }

  claim among(groups, columns, chosen.size, members)
    == distinct(groups, columns, chosen.size, chosen)
  decreases columns.size - chosen.size

  if columns.get(chosen.size) is some(column) {
    prove every value in column.values {
      among(groups, columns, chosen.size + 1, narrowed(groups, members, column.label, value))
        == distinct(groups, columns, chosen.size + 1, chosen + [value])
    } by {
      counts_agree(
        groups,
        columns,
        chosen + [value],
        narrowed(groups, members, column.label, value),
      )
    }
  }
}

proof fn within_product(groups: [Group], columns: [Column], chosen: [Int]) {
  claim distinct(groups, columns, chosen.size, chosen) <= product(columns, chosen.size)
  decreases columns.size - chosen.size

  if columns.get(chosen.size) is some(column) {
    prove every value in column.values {
      distinct(groups, columns, chosen.size + 1, chosen + [value])
        <= product(columns, chosen.size + 1)
    } by {
      within_product(groups, columns, chosen + [value])
    }
  }
}

// The labels to drop, and the ceiling without them.
pub data Advice { labels: List<Size>, leaves: Nat }

// Every unbounded label has to go before a metric has a ceiling at all. If there's none, the best
// one to drop leaves the fewest series, and a tie goes to the first.
pub fn advice(groups: [Group], label_count: Size) -> Advice? {
  claim (result is none) == (label_count == 0)
  claim if result is some(best) {
    ceiling(groups, labels_except(label_count, best.labels)) == best.leaves
  }

  claim if result is some(best) {
    every label in 0..label_count {
      if is_unbounded(groups, label) { best.labels.has(label) }
    }
  }

  claim if result is some(best) and (any label in 0..label_count { is_unbounded(groups, label) }) {
    every label in best.labels { is_unbounded(groups, label) }
  }

  claim if result is some(best) {
    every label in best.labels { label < label_count }
  }

  claim if result is some(best)
      and not (any label in 0..label_count { is_unbounded(groups, label) }) {
    best.labels.size == 1 and every label in 0..label_count {
      if ceiling(groups, labels_except(label_count, [label])) is some(other) {
        best.leaves.value() <= other.value()
      }
    }
  }

  // Any label that's listed earlier would leave more series.
  claim if result is some(best) and best.labels is [chosen] and not is_unbounded(groups, chosen) {
    every label in 0..chosen {
      if ceiling(groups, labels_except(label_count, [label])) is some(other) {
        best.leaves.value() < other.value()
      }
    }
  }

  unbounded = labels_except(label_count, []).filter(label => values_of(groups, label) is none)
  if not unbounded.is_empty() { return dropping(groups, label_count, unbounded) }

  var best: Advice? = none
  for label in 0..label_count {
    // These save the prover a long search.
    invariant (best is none) == (label == 0)
    invariant if best is some(held) {
      held.labels.size == 1 and held.labels[0] < label and every earlier in 0..label {
        if ceiling(groups, labels_except(label_count, [earlier])) is some(other) {
          held.leaves.value() + Int(earlier < held.labels[0]) <= other.value()
        }
      }
    }

    candidate = dropping(groups, label_count, [label])
    if best is some(held) and held.leaves.compare(candidate.leaves) <= 0 { continue }
    best = candidate
  }

  best
}

pub fn labels_except(label_count: Size, dropped: [Size]) -> List<Size> {
  claim every label: Size {
    result.has(label) == (label < label_count and not dropped.has(label))
  }

  claim every at in 1..result.size { result[at - 1] < result[at] }

  var labels = List<Size>()
  for label in 0..label_count {
    if not dropped.has(label) { labels.push(label) }
  }

  labels
}

fn dropping(groups: [Group], label_count: Size, take dropped: List<Size>) -> Advice {
  leaves = ceiling(groups, labels_except(label_count, dropped))
    else panic("the unbounded labels are among those dropped")
  Advice { labels: dropped, leaves }
}
