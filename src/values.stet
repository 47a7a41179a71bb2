// Sets of the values that a Go variable may hold. Every value is a number here: a text is its id
// in a table of texts, and a Bool is 0 or 1. So one type serves for "one of these three names",
// "any text but these" and "a number from 100 to 599".

// The most values that are worked on one at a time. That's enough for every 16-bit number.
pub const max_listed = 65_536

// Both ends are included.
pub data Range { low: i128, high: i128 } where low <= high

// The position of a sentence that says where unknown values came from.
pub type Origin = Size

// The ranges are in order, with gaps between them, so that equal sets compare as equal. Only a set
// that's too large to list keeps its origin. Worlds are copied all the time, so they share the
// ranges.
pub type Values { ranges: Frozen<List<Range>>, pub readonly origin: Origin? }
  claim are_apart(@ranges.value)

spec fn are_apart(ranges: [Range]) -> Bool {
  every j in 0..ranges.size {
    every i in 0..j { ranges[i].high + 1 < ranges[j].low }
  }
}

spec fn is_within(ranges: [Range], value: Int) -> Bool {
  any range in ranges { range.low <= value <= range.high }
}

// What a set means. The claims use this in place of `has`, which searches.
pub spec fn Values.holds(self, value: Int) -> Bool { is_within(@ranges.value, value) }

pub fn Values.empty() -> Values {
  claim every value: i128 { not result.holds(value) }

  Values { ranges: Frozen.of(List<Range>()), origin: none }
}

pub fn Values.only(value: i128) -> Values {
  claim every other: i128 { result.holds(other) == (other == value) }

  Values.between(value, value)
}

pub fn Values.between(low: i128, high: i128, origin: Origin? = none) -> Values {
  claim every value: i128 { result.holds(value) == (low <= value <= high) }

  if low > high { return Values.empty() }
  from_ordered([Range { low, high }], origin)
}

fn from_ordered(take ranges: List<Range>, origin: Origin?) -> Values {
  proved require are_apart(ranges)
  claim result.ranges.value == old ranges

  var values = Values { ranges: Frozen.of(ranges), origin: none }
  if values.size() > max_listed { values.origin = origin }
  values
}

// Of the sets' origins, it keeps the first in the table, whatever order they come in.
pub fn Values.union_of(sets: [Values]) -> Values {
  claim every value: i128 { result.holds(value) == sets.any(set => set.holds(value)) }

  var all = List<Range>(), joined = List<Range>()
  for done, set in sets {
    invariant every value: i128 {
      is_within(all, value) == sets[..done].any(earlier => earlier.holds(value))
    }

    all.extend(set.ranges.value)
  }

  all.sort_by(range => range.low)
  for done, range in all {
    invariant if joined.last() is some(last) {
      every later in all[done..] { last.low <= later.low }
    }

    invariant every value: i128 { is_within(joined, value) == is_within(all[..done], value) }

    if joined.last() is some(last) and range.low <= last.high + 1 {
      joined[joined.size - 1] = Range { low: last.low, high: max(last.high, range.high) }
    } else {
      joined.push(range)
    }
  }

  from_ordered(joined, sets.filter_map(set => set.origin).min())
}

pub fn Values.union(self, other: Values) -> Values {
  claim every value: i128 { result.holds(value) == (@holds(value) or other.holds(value)) }

  Values.union_of([self, other])
}

pub fn Values.intersection(self, other: Values) -> Values {
  claim every value: i128 {
    result.holds(value) == (@holds(value) and other.holds(value))
  }

  var common = List<Range>(), mine = 0, theirs = 0
  while @ranges.value.get(mine) is some(a) and other.ranges.value.get(theirs) is some(b) {
    invariant every range in common {
      (every i in mine..@ranges.value.size {
        every j in theirs..other.ranges.value.size {
          range.high + 1 < max(@ranges.value[i].low, other.ranges.value[j].low)
        }
      })
    }

    invariant every value: i128 {
      (@holds(value) and other.holds(value))
        == (is_within(common, value)
          or (is_within(@ranges.value[mine..], value)
            and is_within(other.ranges.value[theirs..], value)))
    }

    low = max(a.low, b.low)
    high = min(a.high, b.high)
    if low <= high { common.push(Range { low, high }) }
    if a.high < b.high { mine += 1 } else { theirs += 1 }
  }

  from_ordered(common, @origin else other.origin)
}

pub fn Values.without(self, other: Values) -> Values {
  claim every value: i128 {
    result.holds(value) == (@holds(value) and not other.holds(value))
  }

  whole = @bounds() else return self
  var gaps = List<Range>(), low = whole.low
  for done, range in other.ranges.value {
    invariant are_apart(gaps) and whole.low <= low and every gap in gaps { gap.high + 1 < low }
    invariant every earlier in other.ranges.value[..done] { earlier.high < low }
    invariant every value: i128 {
      is_within(gaps, value) == (whole.low <= value < low and not other.holds(value))
    }

    if low < range.low { gaps.push(Range { low, high: range.low - 1 }) }
    low = max(low, range.high + 1)
  }

  if low <= whole.high { gaps.push(Range { low, high: whole.high }) }
  @intersection(from_ordered(gaps, none))
}

pub fn Values.is_empty(self) -> Bool {
  claim result == every value: i128 { not @holds(value) }

  prove if @ranges.value.first() is some(first) { @holds(first.low) }
  @ranges.value.is_empty()
}

pub fn Values.size(self) -> i128 {
  claim (result == 0) == @is_empty()
  claim if result == 1 { @bounds() is some(whole) and whole.low == whole.high }

  var size = i128(0)
  for range in @ranges.value { size += range.high - range.low + 1 }
  size
}

// Returns the least and the greatest value.
pub fn Values.bounds(self) -> Range? {
  claim (result is none) == @is_empty()
  claim if result is some(whole) {
    @holds(whole.low) and @holds(whole.high) and every value: i128 {
      if @holds(value) { whole.low <= value <= whole.high }
    }
  }

  Range { low: (try @ranges.value.first()).low, high: (try @ranges.value.last()).high }
}

pub fn Values.has(self, value: i128) -> Bool {
  claim result == @holds(value)

  @has_range(Range { low: value, high: value })
}

pub fn Values.has_all(self, other: Values) -> Bool {
  claim result == every value: i128 {
    if other.holds(value) { @holds(value) }
  }

  other.ranges.value.all(range => @has_range(range))
}

fn Values.has_range(self, wanted: Range) -> Bool {
  claim result == every value: i128 {
    if wanted.low <= value <= wanted.high { @holds(value) }
  }

  at = @ranges.value.partition_point(range => range.high < wanted.high)
  prove if at == @ranges.value.size { not @holds(wanted.high) }
  prove if @holds(wanted.high) and @ranges.value.get(at) is some(range) and range.low > wanted.low {
    not @holds(range.low - 1)
  }

  @ranges.value.get(at) is some(range) and range.low <= wanted.low
}

// The caller checks that there are few enough to list.
pub fn Values.list(self) -> List<i128> {
  claim every value: i128 { result.has(value) == @holds(value) }

  var listed = List<i128>()
  for done, range in @ranges.value {
    invariant every value: i128 { listed.has(value) == is_within(@ranges.value[..done], value) }

    for offset in 0..Int(range.high - range.low + 1) {
      invariant every value: i128 {
        listed.has(value)
          == (is_within(@ranges.value[..done], value) or range.low <= value < range.low + offset)
      }

      listed.push(range.low + offset)
    }
  }

  listed
}
