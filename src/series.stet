// Counts a metric's series. A label is known by its position, and a value by its id.
import big { Nat }

// What one label may be. It's unlimited if outside text can reach it.
pub type Choice = listed(Set<Int>) | unlimited

// Stands for every combination that takes one value from each label's choice. Groups may overlap.
pub data Group { choices: List<Choice> }

// A label, and each value that some group gives it.
data Column { label: Size, values: List<Int> }

fn Group.allows(self, label: Size, value: Int) -> Bool {
  @choices.get(label) is some(:listed(values)) and values.has(value)
}

// Returns each value that the label takes, or none if there's no limit to them.
pub fn values_of(groups: [Group], label: Size) -> List<Int>? {
  var found = Set<Int>()
  for group in groups {
    :listed(values) = group.choices[label] else return none
    found.add_all(values)
  }

  found.keys()
}

// Returns how many different combinations these labels have, or none if there's no limit.
pub fn ceiling(groups: [Group], labels: [Size]) -> Nat? {
  var columns = List<Column>()
  for label in labels {
    columns.push(Column { label, values: try values_of(groups, label) })
  }

  var known = Map<(Size, List<Size>), Nat>()
  count_from(groups, columns, 0, List.filled_by(groups.size, at => at), edit known)
}

// Counts the combinations of the columns from `at` on that are in any of the groups in `members`.
// Most values of a column leave the same groups, so `known` saves counting each combination singly.
fn count_from(
  groups: [Group],
  columns: [Column],
  at: Size,
  members: List<Size>,
  edit known: Map<(Size, List<Size>), Nat>,
) -> Nat {
  if members.is_empty() { return Nat.zero() }
  column = columns.get(at) else return Nat.from_u64(1)
  if known.get((at, members)) is some(count) { return count }

  var total = Nat.zero()
  for value in column.values {
    left = members.filter(member => groups[member].allows(column.label, value))
    total = total.add(count_from(groups, columns, at + 1, left, edit known))
  }

  known[(at, members)] = total
  total
}

// The labels to drop, and the ceiling without them.
pub data Advice { labels: List<Size>, leaves: Nat }

// Every unbounded label has to go before a metric has a ceiling at all. If there's none, the best
// one to drop leaves the fewest series, and a tie goes to the first.
pub fn advice(groups: [Group], label_count: Size) -> Advice? {
  labels: List<Size> = List.filled_by(label_count, label => label)
  unbounded = labels.filter(label => values_of(groups, label) is none)
  if not unbounded.is_empty() { return dropping(groups, labels, unbounded) }

  var best: Advice? = none
  for label in labels {
    candidate = dropping(groups, labels, [label])
    if best is some(held) and held.leaves.compare(candidate.leaves) <= 0 { continue }
    best = candidate
  }

  best
}

fn dropping(groups: [Group], labels: [Size], take dropped: List<Size>) -> Advice {
  rest = labels.filter(label => not dropped.has(label))
  leaves = ceiling(groups, rest) else panic("the unbounded labels are among those dropped")
  Advice { labels: dropped, leaves }
}
