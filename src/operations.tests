const int16 = Kind.number(Range { low: -32_768, high: 32_767 })

table Arithmetic | operation: Operation {
  add            | :add
  subtract       | :subtract
  multiply       | :multiply
  divide         | :divide
  remainder      | :remainder
  bit_and        | :bit_and
}

fn in_go(operator: Arithmetic, a: Int, b: Int) -> i16 {
  i16.wrap(match operator {
    :add => a + b
    :subtract => a - b
    :multiply => a * b
    :divide => if b == 0 { 0 } else { a / b }
    :remainder => if b == 0 { 0 } else { a % b }
    :bit_and => a & b
  })
}

type Sample { value: i16, below: u8, above: u8 }

fn around(sample: Sample) -> Values {
  Values.between(Int(sample.value) - sample.below, Int(sample.value) + sample.above)
    .intersection(int16.anything(0))
}

test "arithmetic on sets has the result for any pick" (operator: Arithmetic, a: Sample, b: Sample) {
  var texts = Texts.of([])
  found = compute(operator.operation, World.of([around(a), around(b)]), int16, 0, edit texts)
  expect found.any(world => {
    world.values(0).has(a.value)
      and world.values(1).has(b.value)
      and world.values(2).has(in_go(operator, a.value, b.value))
  })
}

test "arithmetic on single values is exact" (operator: Arithmetic, a: i16, b: i16) {
  var texts = Texts.of([])
  found =
    compute(operator.operation, World.of([Values.only(a), Values.only(b)]), int16, 0, edit texts)
  expect worlds.hull(found, 2) == Values.only(in_go(operator, a, b))
}

fn on_text(operation: Operation, text: Str) -> Text {
  var texts = Texts.of([text.bytes])
  found = compute(operation, World.of([Values.only(0)]), :text, 0, edit texts)
  texts.text(found[0].values(1).list()[0]).utf8_lossy()
}

// These are the answers that Go gives.
expect on_text(:lower_case, "ZÜRICH İ ΟΔΟΣ") == "zürich i οδοσ"
expect on_text(:upper_case, "straße é") == "STRAßE É"
expect on_text(:trim_space, "\u{a0}\x0b a b\n\u{85}") == "a b"

test "a test on text has Go's answer, and either answer if the text is unknown" {
  (operation, part, answer) = each(
    (Operation.has_prefix, "eu", 1),
    (:has_prefix, "west", 0),
    (:has_suffix, "west", 1),
    (:has_suffix, "eu", 0),
    (:contains, "u-w", 1),
    (:contains, "", 1),
    (:contains, "eu-west-1", 0),
  )

  var texts = Texts.of(["eu-west".bytes, part.bytes])
  bool = Kind.number(Range { low: 0, high: 1 })
  known = World.of([Values.only(0), Values.only(1)])
  expect worlds.hull(compute(operation, known, bool, 0, edit texts), 2) == Values.only(answer)
  unknown = World.of([Kind.text.anything(0), Values.only(1)])
  expect worlds.hull(compute(operation, unknown, bool, 0, edit texts), 2) == Values.between(0, 1)
}

test "a slice that Go would panic on gives empty text, so that the path goes on" {
  (low, high): (i128, i128) = each((-1, 1), (2, 1), (0, 3), (0, 1 << 63))
  var texts = Texts.of([[], "tv".bytes])
  inputs = World.of([Values.only(1), Values.only(low), Values.only(high)])
  expect worlds.hull(compute(:slice, inputs, :text, 0, edit texts), 3) == Values.only(0)
}

test "a conversion keeps the gaps in a large set, unless some of it wraps" {
  var texts = Texts.of([])
  fits = Values.between(0, 2000).union(Values.only(9000))
  expect worlds.hull(compute(:convert, World.of([fits]), int16, 0, edit texts), 1) == fits
  wraps = World.of([fits.union(Values.only(40_000))])
  expect worlds.hull(compute(:convert, wraps, int16, 0, edit texts), 1) == int16.anything(0)
}
