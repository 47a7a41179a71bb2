// Go's operators and string functions, on sets of values.
import unicode
import ./program { Kind, Operation, last_id }
import ./texts { Texts }
import ./values { Origin, Range, Values, max_listed }
import ./worlds { World, any_has, is_pick_of }

// With more picks than this, arithmetic works on the least and greatest values alone.
const max_exact_numbers = 1024

// A longer text is taken to be unknown, so that a loop which doubles one can't fill the memory.
const max_text_bytes = 4096

spec fn wrapped(value: Int, whole: Range) -> Int {
  size = whole.high - whole.low + 1
  offset = (value - whole.low) % size
  whole.low + if offset < 0 { offset + size } else { offset }
}

// Go's integer arithmetic. A division by zero has to give something, as `exact` explains.
spec fn in_go(operation: Operation, a: i128, b: i128, whole: Range) -> Int? {
  match operation {
    :add => wrapped(a + b, whole)
    :subtract => wrapped(a - b, whole)
    :multiply => wrapped(a * b, whole)
    :divide => if b == 0 { 0 } else { wrapped(a / b, whole) }
    :remainder => if b == 0 { 0 } else { a % b }
    :bit_and => a & b
    :convert => wrapped(a, whole)
    else => none
  }
}

// Whether the operation may give this output. Text that's made from unknown text is unknown too.
spec fn may_give(operation: Operation, inputs: [i128], kind: Kind, output: i128) -> Bool {
  inputs.first() is some(a)
    and inputs.last() is some(b)
    and kind.allows(output)
    and match operation {
      :concatenate => a == last_id or b == last_id
      :slice | :lower_case | :upper_case | :trim_space => a == last_id
      else => kind is :number(whole) and in_go(operation, a, b, whole) == output
    }
}

// Adds a column for the result to a world that has the inputs. If the result is unknown and no
// input is to blame, `origin` is.
pub fn compute(
  operation: Operation,
  inputs: World,
  kind: Kind,
  origin: Origin,
  edit texts: Texts,
) -> List<World> {
  claim every pick: List<i128>, output: i128 {
    if inputs.has(pick) and may_give(operation, pick, kind, output) {
      any_has(result, pick + [output])
    }
  }

  columns = inputs.columns()
  blamed = columns.filter_map(column => column.origin).first() else origin
  picks = each_pick(inputs, if kind is :text { max_listed } else { max_exact_numbers })
  var results: List<World> = picks else [inputs]
  spec parts = results
  for done, edit world in results {
    invariant results.size == parts.size and results[done..] == parts[done..]
    invariant every pick: List<i128>, output: i128 {
      if inputs.has(pick) and may_give(operation, pick, kind, output) {
        every at in 0..done {
          if parts[at].has(pick) { results[at].has(pick + [output]) }
        }
      }
    }

    result = if picks is none {
      estimate(operation, columns, kind, blamed)
    } else {
      exact(operation, only_pick(world), kind, edit texts).map(value => Values.only(value))
    }

    world.add(result else kind.anything(blamed))
  }

  results
}

fn only_pick(world: World) -> List<i128> {
  claim every pick: List<i128> {
    if world.has(pick) { pick == result }
  }

  List.filled_by(world.width(), at => world.only_value(at))
}

fn bounds(values: Values) -> Range { values.bounds() else panic("a world has no empty column") }

// Returns a world for each pick, or none if there are more than `limit`.
fn each_pick(world: World, limit: Int) -> List<World>? {
  claim every pick: List<i128> {
    if result is some(parts) and world.has(pick) { any_has(parts, pick) }
  }

  var picks: List<World> = [world]
  for column in 0..world.width() {
    if world.root(column) != column or world.values(column).size() == 1 { continue }
    if world.values(column).size() * picks.size > limit { return none }
    picks = worlds.split_all(picks, column)
  }

  picks
}

// Returns none if the result isn't known. Where Go would panic, it returns the zero value, because
// Go may make a statement's later calls before it panics.
fn exact(operation: Operation, inputs: [i128], kind: Kind, edit texts: Texts) -> i128? {
  claim every output: i128 {
    if result is some(known) and may_give(operation, inputs, kind, output) { known == output }
  }

  a = inputs[0]
  b = inputs[inputs.size - 1]
  match operation {
    :add => wrap(a + b, kind)
    :subtract => wrap(a - b, kind)
    :multiply => wrap(try a.checked_mul(b), kind)
    :divide => if b == 0 { 0 } else { wrap(a / b, kind) }
    :remainder => if b == 0 { 0 } else { a % b }
    :bit_and => a & b
    :convert => wrap(a, kind)
    :length => texts.text(a).size
    :has_prefix => Int(texts.text(a).starts_with(texts.text(b)))
    :has_suffix => Int(texts.text(a).ends_with(texts.text(b)))
    :contains => Int(texts.text(a).contains(texts.text(b)))
    :decimal => texts.id("{a}")
    :concatenate => {
      joined = concat([texts.text(a), texts.text(b)])
      if joined.size > max_text_bytes { none } else { texts.id(joined) }
    }
    :slice => {
      part = texts.text(a).slice(Int.of(inputs[1]) else -1, Int.of(b) else -1)
      if part is some(bytes) { texts.id(copy bytes) } else { 0 }
    }
    :lower_case => texts.id(map_chars(try texts.text(a).utf8(), unicode.lower_char))
    :upper_case => texts.id(map_chars(try texts.text(a).utf8(), unicode.upper_char))
    :trim_space => texts.id(copy unicode.trim(try texts.text(a).utf8()))
  }
}

// Go changes case a character at a time, with no regard for the ones around it.
fn map_chars(text: Str, change: fn(Char) -> Char) -> Text {
  var changed = ""
  for char in text.chars { changed.push_char(change(char)) }
  changed
}

fn wrap(value: i128, kind: Kind) -> i128 {
  claim if kind is :number(whole) { result == wrapped(value, whole) }

  Range { low, high } = kind.range()
  proof remainder_first(value, low, high - low + 1)
  (value.floor_mod(high - low + 1) - low).floor_mod(high - low + 1) + low
}

proof fn remainder_first(value: Int, low: Int, size: Int) {
  require size > 0
  claim (value.floor_mod(size) - low).floor_mod(size) == (value - low).floor_mod(size)
}

// Returns a range that has every result, or none if that may be anything of its kind.
fn estimate(operation: Operation, inputs: [Values], kind: Kind, origin: Origin) -> Values? {
  claim every pick: List<i128>, output: i128 {
    if result is some(values)
        and is_pick_of(inputs, pick)
        and may_give(operation, pick, kind, output) {
      values.holds(output)
    }
  }

  a = bounds(inputs[0])
  b = bounds(inputs[inputs.size - 1])
  (low, high): (i128, i128) = match operation {
    :add => (a.low + b.low, a.high + b.high)
    :subtract => (a.low - b.high, a.high - b.low)
    :multiply if a.low >= 0 and b.low >= 0 => {
      (try a.low.checked_mul(b.low), try a.high.checked_mul(b.high))
    }
    :divide if b.low > 0 =>
      (min(a.low / b.low, a.low / b.high), max(a.high / b.low, a.high / b.high))
    :remainder if b.low > 0 => (if a.low < 0 { 1 - b.high } else { 0 }, b.high - 1)
    :bit_and if b.low >= 0 => (0, b.high)
    :convert => (a.low, a.high)
    :length => (0, kind.range().high)
    else => return none
  }

  prove every pick: List<i128> {
    if is_pick_of(inputs, pick) and operation is :multiply {
      low <= pick[0] * pick[pick.size - 1] <= high
    }
  } by {
    product_within(a, b, pick[0], pick[pick.size - 1])
  }

  prove every pick: List<i128> {
    if is_pick_of(inputs, pick) and operation is :divide {
      low <= pick[0] / pick[pick.size - 1] <= high
    }
  } by {
    quotient_within(a, b, pick[0], pick[pick.size - 1])
  }

  if low < kind.range().low or high > kind.range().high { return none }
  if operation is :convert { inputs[0] } else { Values.between(low, high, origin) }
}

proof fn product_within(a: Range, b: Range, x: Int, y: Int) {
  require 0 <= a.low <= x <= a.high, 0 <= b.low <= y <= b.high
  claim a.low * b.low <= x * y <= a.high * b.high
}

proof fn quotient_within(a: Range, b: Range, x: Int, y: Int) {
  require a.low <= x <= a.high, 0 < b.low <= y <= b.high
  claim min(a.low / b.low, a.low / b.high) <= x / y <= max(a.high / b.low, a.high / b.high)
}
