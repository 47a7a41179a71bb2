// Sets of the values that a Go variable may hold. Every value is a number here: a text is its id
// in a table of texts, and a Bool is 0 or 1. So one type serves for "one of these three names",
// "any text but these" and "a number from 100 to 599".

// The most values that are worked on one at a time. That's enough for every 16-bit number.
pub const max_listed = 65_536

// Both ends are included.
pub data Range { low: i128, high: i128 } where low <= high

// The position of a sentence that says where unknown values came from.
pub type Origin = Size

// The ranges are in order, with gaps between them, so that equal sets compare as equal. Only a set
// that's too large to list keeps its origin. Worlds are copied all the time, so they share the
// ranges.
pub type Values { ranges: Frozen<List<Range>>, pub readonly origin: Origin? }

pub fn Values.empty() -> Values { Values { ranges: Frozen.of(List<Range>()), origin: none } }

pub fn Values.only(value: i128) -> Values { Values.between(value, value) }

pub fn Values.between(low: i128, high: i128, origin: Origin? = none) -> Values {
  if low > high { return Values.empty() }
  from_ordered([Range { low, high }], origin)
}

fn from_ordered(take ranges: List<Range>, origin: Origin?) -> Values {
  var values = Values { ranges: Frozen.of(ranges), origin: none }
  if values.size() > max_listed { values.origin = origin }
  values
}

// Of the sets' origins, it keeps the first in the table, whatever order they come in.
pub fn Values.union_of(sets: [Values]) -> Values {
  var all = List<Range>(), joined = List<Range>()
  for set in sets { all.extend(set.ranges.value) }
  all.sort_by(range => range.low)
  for range in all {
    if joined.last() is some(last) and range.low <= last.high + 1 {
      joined[joined.size - 1] = Range { low: last.low, high: max(last.high, range.high) }
    } else {
      joined.push(range)
    }
  }

  from_ordered(joined, sets.filter_map(set => set.origin).min())
}

pub fn Values.union(self, other: Values) -> Values { Values.union_of([self, other]) }

pub fn Values.intersection(self, other: Values) -> Values {
  var common = List<Range>(), mine = 0, theirs = 0
  while @ranges.value.get(mine) is some(a) and other.ranges.value.get(theirs) is some(b) {
    low = max(a.low, b.low)
    high = min(a.high, b.high)
    if low <= high { common.push(Range { low, high }) }
    if a.high < b.high { mine += 1 } else { theirs += 1 }
  }

  from_ordered(common, @origin else other.origin)
}

pub fn Values.without(self, other: Values) -> Values {
  whole = @bounds() else return self
  var gaps = List<Range>(), low = whole.low
  for range in other.ranges.value {
    if low < range.low { gaps.push(Range { low, high: range.low - 1 }) }
    low = max(low, range.high + 1)
  }

  if low <= whole.high { gaps.push(Range { low, high: whole.high }) }
  @intersection(from_ordered(gaps, none))
}

pub fn Values.is_empty(self) -> Bool { @ranges.value.is_empty() }

pub fn Values.size(self) -> i128 {
  var size = i128(0)
  for range in @ranges.value { size += range.high - range.low + 1 }
  size
}

// Returns the least and the greatest value.
pub fn Values.bounds(self) -> Range? {
  Range { low: (try @ranges.value.first()).low, high: (try @ranges.value.last()).high }
}

pub fn Values.has(self, value: i128) -> Bool { @has_range(Range { low: value, high: value }) }

pub fn Values.has_all(self, other: Values) -> Bool {
  other.ranges.value.all(range => @has_range(range))
}

fn Values.has_range(self, wanted: Range) -> Bool {
  at = @ranges.value.partition_point(range => range.high < wanted.high)
  @ranges.value.get(at) is some(range) and range.low <= wanted.low
}

// The caller checks that there are few enough to list.
pub fn Values.list(self) -> List<i128> {
  var listed = List<i128>()
  for range in @ranges.value {
    for offset in 0..=Int(range.high - range.low) { listed.push(range.low + offset) }
  }

  listed
}
