const int16 = Kind.number(Range { low: -32_768, high: 32_767 })

table Arithmetic | operation: Operation {
  add            | :add
  subtract       | :subtract
  multiply       | :multiply
  divide         | :divide
  remainder      | :remainder
  bit_and        | :bit_and
}

fn in_go(operator: Arithmetic, a: Int, b: Int) -> i16 {
  i16.wrap(match operator {
    :add => a + b
    :subtract => a - b
    :multiply => a * b
    :divide => if b == 0 { 0 } else { a / b }
    :remainder => if b == 0 { 0 } else { a % b }
    :bit_and => a & b
  })
}

type Sample { value: i16, below: u8, above: u8 }

fn around(sample: Sample) -> Values {
  Values.between(Int(sample.value) - sample.below, Int(sample.value) + sample.above)
    .intersection(int16.anything(0))
}

test "arithmetic on sets has the result for any pick" (operator: Arithmetic, a: Sample, b: Sample) {
  var texts = Texts.of([])
  found = compute(operator.operation, World.of([around(a), around(b)]), int16, 0, edit texts)
  expect found.any(world => {
    world.values(0).has(a.value)
      and world.values(1).has(b.value)
      and world.values(2).has(in_go(operator, a.value, b.value))
  })
}

test "arithmetic on single values is exact" (operator: Arithmetic, a: i16, b: i16) {
  var texts = Texts.of([])
  found =
    compute(operator.operation, World.of([Values.only(a), Values.only(b)]), int16, 0, edit texts)
  expect worlds.hull(found, 2) == Values.only(in_go(operator, a, b))
}

fn on_text(operation: Operation, text: Str) -> Text {
  var texts = Texts.of([text.bytes])
  found = compute(operation, World.of([Values.only(0)]), :text, 0, edit texts)
  texts.text(found[0].values(1).list()[0]).utf8_lossy()
}

// These are the answers that Go gives.
expect on_text(:lower_case, "ZÜRICH İ ΟΔΟΣ") == "zürich i οδοσ"
expect on_text(:upper_case, "straße é") == "STRAßE É"
expect on_text(:trim_space, "\u{a0}\x0b a b\n\u{85}") == "a b"
