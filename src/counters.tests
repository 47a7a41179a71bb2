// A line may name a package variable, and is then for just the counter that it holds.
import ./flow
import ./go_source { Rejected }
import ./recorders
import ./report
import ./samples { combinations }

fn report_on(source: Str, list: Str) -> Text {
  whole = samples.lowered(source, list)
  report.write(whole, recorders.parse(list), flow.analyze(whole))
}

const parts = `
  type counter struct{ name string; total int }
  func newCounter(name string) *counter { return &counter{name: name} }
  func (c *counter) inc(label string) { c.total++ }
  type incrementer interface{ inc(label string) }
  type timer struct{ counter }
  type gauge struct{ *counter }
  type meter struct{ incrementer }
  type tally struct{ name string }
  func (tally) inc(label string) {}
  type box[T any] struct{}
  func (*box[T]) inc(label string) {}

  `

const starts_list = "starts.inc plays label"

// Each of these declares the variable NAME.
const declarations: List<Text> = [
  `var NAME = newCounter("NAME")`,
  `var NAME = &counter{}`,
  `var NAME = new(counter)`,
  `var NAME counter`,
  `var NAME = *newCounter("NAME")`,
  `var NAME = tally{"NAME"}`,
  `var NAME timer`,
  `var NAME = &timer{}`,
  `var NAME = gauge{newCounter("NAME")}`,
  `var NAME = &meter{&gauge{newCounter("NAME")}}`,
  `var NAME struct{ timer }`,
  `var NAME box[int]`,
  `var NAME incrementer = newCounter("NAME")`,
  `var NAME incrementer = tally{}`,
  `var NAME interface{ inc(label string) } = &timer{}`,
  `var NAME *counter; func init() { NAME = newCounter("NAME") }`,
  `var NAME gauge; func init() { NAME.counter = newCounter("NAME") }`,
]

fn with_starts(declaration: Str, rest: Str) -> Text {
  "{parts}{declaration.replace("NAME", "starts")}\n{rest}"
}

test "a variable may hold a pointer, a struct or an interface, and get its method by embedding" {
  source = with_starts(each(declarations), `func Play() { starts.inc("tv") }`)
  expect combinations(source, starts_list) == "tv"
}

test "a counter that's never used is never recorded" {
  expect report_on(with_starts(each(declarations), ""), starts_list) == "plays: never recorded\n"
}

test "a method that the variable lacks, a local variable and a field are mistakes" {
  source = parts + `
    var starts = newCounter("starts")
    var all struct{ starts *counter; hook func() }
    func Play() { local := starts; local.inc("tv") }
    `

  name =
    each("starts.observe", "starts.name", "local.inc", "all.starts.inc", "all.hook", "Play.inc")
  expect samples.lowered(source, "{name} plays") fails Rejected {
    problems: ["line 1 of the recorders: package p has no function {name}"],
  }
}

test "a variable's line takes no call away from its type's line or an interface's" {
  source = with_starts(each(declarations[..5]), `func Play() { starts.inc("tv") }`)
  other = each("counter.inc", "incrementer.inc")
  list = each("{other} plays\n{starts_list}", "{other} plays label\nstarts.inc plays")
  expect report_on(source, list).starts_with("plays: at most 2 series\n")
  expect report_on(source, "{other} plays label\n{starts_list}")
    .starts_with("plays: at most 1 series\n")
}

test "a variable's line may have a label set, and a list that's passed on" {
  source = `
    type Sink interface{ Count(labels map[string]string); Tag(name string, tags ...string) }
    var starts Sink
    func tag(tags ...string) { starts.Tag("tags", tags...) }
    func Play() { labels := map[string]string{"a": "tv"}; starts.Count(labels); starts.Count(labels); tag("eu") }
    `

  expect combinations(source, "starts.Count plays *labels\nstarts.Tag $name tags[0]")
    == "tags/eu tv"
}

test "the note is for an exported variable with an exported method" {
  (clause, name, has_note) = each(
    ("p", "Starts.Inc", true),
    ("p", "Starts.inc", false),
    ("p", "starts.Inc", false),
    ("main", "Starts.Inc", false),
  )

  source = """
    package {clause}
    type Counter struct\{}
    func (*Counter) Inc(label string) \{}
    func (*Counter) inc(label string) \{}
    var Starts, starts = &Counter\{}, &Counter\{}
    func init() \{ {name}("tv") }
    """

  whole = samples.lowered(source, "{name} plays label")
  expect whole.public_recorders.join(" ") == if has_note { name } else { "" }
  expect combinations(source, "{name} plays label") == "tv"
}
