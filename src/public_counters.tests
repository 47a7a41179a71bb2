// Which listed counters other packages can get, and where their calls on those count.
import ./counters { used }
import ./samples { by_line, combinations, report_on }

test "the note about other packages is for an exported variable with an exported method" {
  (clause, name, has_note) = each(
    ("p", "Starts.Inc", true),
    ("p", "Starts.inc", false),
    ("p", "starts.Inc", false),
    ("main", "Starts.Inc", false),
  )

  source = """
    package {clause}
    type Counter struct\{}
    func (*Counter) Inc(label string) \{}
    func (*Counter) inc(label string) \{}
    var Starts, starts = &Counter\{}, &Counter\{}
    func init() \{ {name}("tv") }
    """

  whole = samples.lowered(source, "{name} plays label")
  expect whole.public_recorders.join(" ") == if has_note { name } else { "" }
  expect combinations(source, "{name} plays label") == "tv"
}

test "an exported variable's method has the note, by the name that it's listed with" {
  source = `
    package service

    type Counter struct{ total int }

    func (c *Counter) Inc(device string) { c.total++ }

    var Starts = &Counter{}

    func Play() {
      Starts.Inc("tv")
      Starts.Inc("phone")
    }
    `

  list = `
    Starts.Inc playback_starts device
    `

  expect report_on(source, list) == `
    playback_starts: at most 2 series
      device  2 values: "phone", "tv"
      drop device to leave at most 1 series

    note: other packages can call Starts.Inc, and those calls aren't counted

    `
}

const exported_parts = `
  type Counter struct{ name string }
  func NewCounter(name string) *Counter { c := &Counter{name}; registry = append(registry, c); return c }
  var registry []*Counter
  func (c *Counter) Inc(label string) { c.Add(1, label) }
  func (c *Counter) Add(n int, label string) {}
  type Incrementer interface{ Inc(label string) }

  `

fn noted(source: Str, list: Str) -> Text {
  samples.lowered(source, list).public_recorders.join(" ")
}

test "other packages' calls of an exported type's methods don't reach a counter that they can't get" {
  source = exported_parts + `
    var starts = NewCounter("starts")
    var seeks Incrementer = NewCounter("seeks")
    func Note(c *Counter, to Incrementer, raw string) { c.Inc(raw); to.Inc(raw) }
    func Play() { starts.Inc("tv"); seeks.Inc("back") }
    `

  list = "starts.Add plays label\nseeks.Inc seeks label"
  expect by_line(source, list) == "tv | back"
  expect noted(source, list) == ""
}

test "other packages don't reach a counter from a collection that the package keeps to itself" {
  play = `var starts = registry[0]; func Play() { starts.Inc("tv") }`

  // They may have made it.
  expect noted(exported_parts + play, "starts.Add plays label") == "starts.Add"

  source = exported_parts.replace("NewCounter", "newCounter") + play
  expect by_line(source, "starts.Add plays label") == "tv"
  expect noted(source, "starts.Add plays label") == ""
}

test "a counter that other packages can get in any way has the note, and counts what they pass to a helper" {
  way = each(
    `var Alias = starts`,
    `var Alias Incrementer = starts`,
    `func Get() *Counter { return starts }`,
    `func Get() any { return starts }`,
    `func All() []*Counter { return registry }`,
    `func Each(visit func(*Counter)) { visit(starts) }`,
    `func Getter() func() *Counter { return func() *Counter { return starts } }`,
    `func Use(c *Counter) { starts = c }`,
    `func Use(c any) { starts = c.(*Counter) }`,
    `func Use(get func() *Counter) { starts = get() }`,
    `type Metrics struct{ Starts *Counter }; func Get() Metrics { return Metrics{starts} }`,
    `type wrapper struct{ *Counter }; func Get() wrapper { return wrapper{starts} }`,
    `type Metric interface{}; func All() []Metric { return []Metric{starts} }`,
    `type Metric interface{}; var all []Metric; func Add(m Metric) { all = append(all, m, starts) }; func Get() Metric { return all[0] }`,
    `type Metric interface{}; func Each(m Metric, visit func(Metric)) { visit(starts) }`,
    `type Metric interface{}; type metric interface{}; func Get(m Metric) metric { m = starts; return m }`,
    `type Metric interface{ Merge(Metric) }; func (*Counter) Merge(Metric) {}; func Add(m Metric) { m.Merge(starts) }`,
    `type Metric interface{}; func Fill(all []Metric) { all[0] = starts }`,
    `func Fill(all ...*Counter) { copy(all, registry) }`,
    `func Fill(all []*Counter) { _ = append(all, starts) }`,
    `func Fill(all [][]*Counter) { for _, row := range all { row[0] = starts } }`,
    `func Fill(all map[string]*Counter) { fill(all) }; func fill(all map[string]*Counter) { all[""] = starts }`,
    `func Send(to chan *Counter) { to <- starts }`,
    `func Use(all ...*Counter) { starts = all[0] }`,
    `func Get(to **Counter) { *to = starts }`,
    `func Get() (c any) { pipe := make(chan *Counter, 1); pipe <- starts; for c = range pipe { break }; return }`,
    `type own struct{ *Counter; Inc int }; func Get() *own { return &own{Counter: starts} }`,
  )

  source = "{exported_parts}{way}\n" + `
    var starts, failures = NewCounter("starts"), &Counter{}
    func Play() { starts.Inc("tv"); failures.Inc("stall") }

    `

  list = "starts.Inc plays label\nfailures.Inc errors label"
  expect noted(source, list) == "starts.Inc"
  expect by_line(source, list) == "tv | stall"

  helper = each(
    `func Note(c *Counter, raw string) { c.Inc(raw) }`,
    `func Note(c any, raw string) { c.(Incrementer).Inc(raw) }`,
    `func (c *Counter) Note(raw string) { c.Inc(raw) }`,
    `type Options struct{ To Incrementer }; func Note(o *Options, raw string) { o.To.Inc(raw) }`,
    `var Sink Incrementer; func Note(raw string) { Sink.Inc(raw) }`,
    `type Noter interface{ note(string) }; func (c *Counter) note(s string) { c.Inc(s) }; func Note(to Noter, raw string) { to.note(raw) }`,
  )

  expect by_line(source + helper, list) == "* | stall"
}

test "an exported registry that gives nothing out doesn't let other packages get its counters" {
  (parameter, keeping) = each(
    ("c ...KIND", "all = append(all, c...)"),
    ("c KIND", "all = append(all, c)"),
    ("c ...KIND", "for _, each := range c \{ if each != nil \{ all = append(all, each) } }"),
    ("c ...KIND", "all = make([]KIND, len(c)); copy(all, c)"),
    ("c ...KIND", "add(c...) }; func add(c ...KIND) \{ all = append(all, c[0])"),
  )

  (owner, caller) = each(("", ""), ("(*Registry)", "Default."))
  source = """
    {exported_parts}
    type Collector interface\{ Total() int }
    func (*Counter) Total() int \{ return 0 }
    type Registry struct\{}
    var Default Registry
    var all []KIND
    func {owner} Register({parameter}) \{ {keeping} }
    var starts = NewCounter("starts")
    func Play() \{ {caller}Register(starts); starts.Inc("tv") }
    """.replace(
    "KIND",
    each("*Counter", "Incrementer", "Collector", "any", "interface\{ Total() int }"),
  )

  expect by_line(source, "starts.Add plays label") == "tv"
  expect noted(source, "starts.Add plays label") == ""
}

test "an exported registry that gives nothing out keeps its counters private" {
  source = `
    package service

    type Counter struct{ total int }

    func (c *Counter) Inc(values ...string)         { c.Add(1, values...) }
    func (c *Counter) Add(by int, values ...string) { c.total += by }
    func (c *Counter) Total() int                   { return c.total }

    type Collector interface{ Total() int }

    var counters []*Counter
    var collectors []Collector

    func Register(c ...*Counter) { counters = append(counters, c...) }
    func Collect(c Collector)    { collectors = append(collectors, c) }

    func Total() (n int) {
      for _, c := range collectors {
        n += c.Total()
      }
      return n
    }

    var starts, seeks = &Counter{}, &Counter{}

    func init() {
      Register(starts)
      Collect(seeks)
    }

    func Play() {
      starts.Inc("tv")
      seeks.Add(1, "phone")
    }
    `

  list = `
    starts.Add starts device=values[0]
    seeks.Add seeks device=values[0]
    `

  expect report_on(source, list) == `
    seeks: at most 1 series
      device  1 value: "phone"
      drop device, though no one label saves anything

    starts: at most 1 series
      device  1 value: "tv"
      drop device, though no one label saves anything

    `
}

test "a counter that's in an interface gets out only if a value of that type does" {
  set_time_limit(120s)
  (use, note) = each(
    (`fmt.Println(len(all))`, ""),
    (`fmt.Println(all[0])`, "starts.Inc"),
    (`fmt.Println(all)`, "starts.Inc"),
    (`each := []any{all[0]}; fmt.Println(each...)`, "starts.Inc"),
    (`show := fmt.Println; show(all[0])`, "starts.Inc"),
    (`panic(all[0])`, "starts.Inc"),
    (`Hook(all[0])`, "starts.Inc"),
    (`_ = same(all[0])`, "starts.Inc"),
  )

  hook = if use.contains("Hook") { "var Hook func(KIND)" } else { "" }
  source = """
    import "fmt"
    {exported_parts}{hook}
    func (*Counter) String() string \{ return fmt.Sprintf("%d", 1) }
    func same[T any](v T) T \{ return v }
    var all []KIND
    func Register(c KIND) \{ all = append(all, c) }
    var starts = NewCounter("starts")
    func Play() \{ Register(starts); {use} }
    """.replace("KIND", each("any", "interface\{}", "fmt.Stringer"))

  expect noted(source, "starts.Inc plays label") == note
}

test "other packages may convert a struct that they can get to another that has the same fields" {
  source = exported_parts + `
    type Player struct{ c *Counter }
    type Seeker struct{ c *Counter }
    var starts = NewCounter("starts")
    func NewPlayer() Player { return Player{starts} }
    func (s Seeker) Search(raw string) { s.c.Inc(raw) }
    `

  expect by_line(source, "starts.Inc plays label") == "*"
}

test "exported counters stay separate, whether or not they're listed" {
  declaration = each(`= NewCounter("NAME")`, "Counter", `Incrementer = NewCounter("NAME")`)
  variables =
    ["Starts", "Failures", "Titles"].map(name => "var {name} {used(declaration, name, "")}")
  play = `func Play(raw string) { Starts.Inc("tv"); Failures.Inc("stall"); Titles.Inc(raw) }`
  source = "{exported_parts}{variables.join("\n")}\n{play}"
  list = "Starts.Inc plays label\nFailures.Inc errors label"
  expect by_line(source, list) == "tv | stall"
  expect noted(source, list) == "Starts.Inc Failures.Inc"
}

test "other packages' calls on an exported counter count toward every metric but its own" {
  source = exported_parts + `
    var Starts, Failures = NewCounter("starts"), NewCounter("failures")
    func Play() { Starts.Inc("tv"); Failures.Inc("stall") }
    `

  lines = "Starts.Inc plays label\nFailures.Inc errors label\nStarts.Add"
  expect by_line(source, "{lines} plays label") == "tv | stall | tv"
  expect by_line(source, "{lines} errors label") == "tv | stall | *"
  expect by_line(source, "Starts.Inc plays label\nFailures.Add plays label") == "tv | *"

  passing = source.replace("c.Add(1, label)", "if c != Failures \{ Failures.Inc(label) }")
  expect by_line(passing, "Starts.Inc plays label\nFailures.Inc errors label") == "tv | *"
}

test "other packages' calls on an unlisted counter count toward a metric that its method passes on to" {
  (more, sent) = each(
    ("", "tv"),
    ("type Counter = counter", "*"),
    ("type Timer struct\{ counter }", "*"),
    ("var Titles counter", "*"),
    ("func New() *counter \{ return new(counter) }", "*"),
  )

  source = `
    type counter struct{}
    func (c *counter) Inc(label string) { send(label) }
    func send(label string) {}
    var Starts = &counter{}
    func Play() { Starts.Inc("tv") }

    `

  expect by_line(source + more, "Starts.Inc plays label\nsend plays label") == "tv | {sent}"
}

test "counters stay separate when one statement may reset any of them" {
  reset = each(
    `func (c *Counter) Reset() { *c = Counter{name: c.name} }`,
    `func Reset() { for _, c := range registry { *c = Counter{} } }`,
  )

  source = `
    var Starts, Failures = NewCounter("starts"), NewCounter("failures")
    func Play() { Starts.Inc("tv"); Failures.Inc("stall") }
    `

  list = "Starts.Inc plays label\nFailures.Inc errors label"
  expect by_line("{exported_parts}{reset}\n{source}", list) == "tv | stall"
}
