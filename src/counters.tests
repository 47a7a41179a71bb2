// A line may name a package variable, and is then for just the counter that it holds. These tests
// are of which calls are made on that counter.
import ./samples { combinations, report_on }

pub const parts = `
  type counter struct{ name string; total int }
  func newCounter(name string) *counter { return &counter{name: name} }
  func (c *counter) inc(label string) { c.total++ }
  type incrementer interface{ inc(label string) }
  type timer struct{ counter }
  type gauge struct{ *counter }
  type meter struct{ incrementer }
  type tally struct{ name string }
  func (tally) inc(label string) {}
  type box[T any] struct{}
  func (*box[T]) inc(label string) {}
  func (g *gauge) start(name string) { g.counter = newCounter(name) }
  var registry []*counter
  func registered(name string) *counter { c := newCounter(name); registry = append(registry, c); return c }
  func checked(name string) (*counter, error) { if name == "" { return nil, nil }; return newCounter(name), nil }
  func must[T any](made T, err error) T { return made }
  func define(p **counter) { if p != nil { *p = &counter{}; registry = append(registry, *p) } }
  func defineLater(p **counter) { func() { define(p) }() }
  func defineAs(p *incrementer) { *p = new(counter) }
  func defineNew[T any](p **T) { *p = new(T) }
  func defineTo[T any](p *T, made T) { *p = made }
  type named string
  func (named) inc(label string) {}
  const prefix, namedPrefix = "playback_", named("playback_")
  type numbered int
  func (numbered) inc(label string) {}
  type list[T any] struct{ items []T }
  func (l *list[T]) add(v T) T { l.items = append(l.items, v); return v }
  type pool[T any] struct{ list[*T] }
  func (p *pool[T]) fresh() *T { return p.add(new(T)) }
  var listed, pooled = list[*counter]{}, pool[counter]{}

  `

pub const starts_list = "starts.inc plays label"

// Each of these declares the variable NAME.
pub const declarations: List<Text> = [
  `var NAME = newCounter("NAME")`,
  `var NAME = &counter{}`,
  `var NAME = new(counter)`,
  `var NAME counter`,
  `var NAME = *newCounter("NAME")`,
  `var NAME = tally{"NAME"}`,
  `var NAME timer`,
  `var NAME = &timer{}`,
  `var NAME = gauge{newCounter("NAME")}`,
  `var NAME = &meter{&gauge{newCounter("NAME")}}`,
  `var NAME struct{ timer }`,
  `var NAME box[int]`,
  `var NAME incrementer = newCounter("NAME")`,
  `var NAME incrementer = tally{}`,
  `var NAME interface{ inc(label string) } = &timer{}`,
  `var NAME *counter; func init() { NAME = newCounter("NAME") }`,
  `var NAME gauge; func init() { NAME.counter = newCounter("NAME") }`,
  `var NAME gauge; func init() { NAME.start("NAME") }`,
  `var NAME = registered("NAME")`,
  `var NAME = must(checked("NAME"))`,
  `var NAME, _ = must(registered("NAME"), nil), must(new(int), nil)`,
  `var NAME = func() *counter { return newCounter("NAME") }()`,
  `var NAME = listed.add(&counter{})`,
  `var NAME = pooled.fresh()`,
  `var NAME = named(prefix + "NAME")`,
  `var NAME = namedPrefix + "NAME"`,
  `var NAME = -numbered(len("NAME"))`,
  `var NAME *counter; func init() { define(&NAME) }`,
  `var NAME *counter; func init() { defineLater(&NAME) }`,
  `var NAME gauge; func init() { define(&NAME.counter) }`,
  `var NAME incrementer; func init() { defineAs(&NAME) }`,
  `var NAME *counter; func init() { defineNew(&NAME) }`,
  `var NAME *counter; func init() { defineTo(&NAME, registered("NAME")) }`,
  `type hasNAME struct{ c *counter }; var NAME = hasNAME{new(counter)}.c`,
]

pub fn with_starts(declaration: Str, rest: Str) -> Text {
  "{parts}{declaration.replace("NAME", "starts")}\n{rest}"
}

test "a variable may hold a pointer, a struct or an interface, and get its method by embedding" {
  source = with_starts(each(declarations), `func Play() { starts.inc("tv") }`)
  expect combinations(source, starts_list) == "tv"
}

const both_list = "starts.inc plays label\nfailures.inc errors label"

fn by_line(source: Str, list: Str = both_list) -> Text { samples.by_line(source, list) }

// Each of these calls the method on the counter NAME, with LABEL.
const uses: List<Text> = [
  `NAME.inc(LABEL)`,
  `defer NAME.inc(LABEL)`,
  `go (NAME.inc)(LABEL)`,
  `{ c := NAME; c.inc(LABEL) }`,
  `{ c := NAME; func() { c.inc(LABEL) }() }`,
  `{ c := NAME; later = func() { c.inc(LABEL) } }`,
]

const helpers = `
  var later func()
  `

pub fn used(use: Str, name: Str, label: Str) -> Text {
  use.replace("NAME", name).replace("LABEL", label)
}

test "counters that are made separately count only their own calls" {
  (declaration, use) = (each(declarations), each(uses))
  source = """
    {parts}{helpers}
    {used(declaration, "starts", "")}; {used(declaration, "failures", "")}; {used(declaration, "titles", "")}
    func Play(raw string) \{
      {used(use, "starts", `"tv"`)}; {used(use, "failures", `"stall"`)}; {used(use, "titles", "raw")}
    }
    """

  expect by_line(source) == "tv | stall"
}

// None of these uses a listed counter, other than to put it somewhere that nothing records from.
const bystanders: List<Text> = [
  `type clock struct{}; func (clock) inc(by int) {}; func Touch(all []struct{ clock }, now []clock) { all[0].clock = now[0] }`,
  `type clock struct{}; func (clock) inc(by int) {}; func Note[T any](to interface{ inc(int) }, n int) { to.inc(n) }`,
  `func Note(raw string) { (*counter).inc(registered("other"), raw) }`,
  `func Note(raw string) { incrementer.inc(registered("other"), raw); (*timer).inc(new(timer), raw) }`,
  `func (c *counter) note(s string) { c.inc(s) }; func Note(raw string) { (*counter).note(registered("other"), raw) }`,
  `type a struct{ c incrementer }; type b struct{ c incrementer }; func Note(raw string) { c := starts; _ = a{ADDRESS}; b{new(counter)}.c.inc(raw) }`,
  `var kept list[incrementer]; func Note(raw string) { c := starts; kept.add(ADDRESS); kept.add(new(counter)).inc(raw) }`,
]

test "nothing that's done with other values raises a counter's ceiling" {
  set_time_limit(120s)
  declaration = each(declarations)
  variables = ["starts", "failures", "titles", "unused"].map(name => used(declaration, name, ""))
  source = """
    {parts}{variables.join("\n")}
    func Play(raw string) \{ starts.inc("tv"); failures.inc("stall"); titles.inc(raw) }
    """

  is_value = ["NAME counter", "= *new", "NAME timer", "struct\{ timer", "NAME box"].any(
    words => declaration.contains(words)
  )

  bystander = each(bystanders).replace("ADDRESS", if is_value { "&c" } else { "c" })
  expect by_line("{source}\n{bystander}", "{both_list}\nunused.inc unused label") == "tv | stall | "
}

test "a stored time, a helper that sets a variable and a prefix leave counters separate" {
  source = `
    package service

    import "time"

    type counter struct{ total int }

    func (c *counter) Add(label string) { c.total++ }

    var all []*counter

    func newCounter() *counter {
      c := &counter{}
      all = append(all, c)
      return c
    }

    var starts, titles = newCounter(), newCounter()

    type stamp struct{ time.Time }

    var stamps = make([]stamp, 1)

    func Touch() { stamps[0].Time = time.Now() }

    var seeks, searches *counter

    func define(p **counter) { *p = &counter{} }

    func init() {
      define(&seeks)
      define(&searches)
    }

    type named string

    func (n named) inc(label string) {}

    const prefix = "playback_"

    var stalls, errors = named(prefix + "stalls"), named(prefix + "errors")

    func Play(title string) {
      starts.Add("tv")
      titles.Add(title)
      seeks.Add("phone")
      searches.Add(title)
      stalls.inc("web")
      errors.inc(title)
    }
    `

  list = `
    starts.Add starts device=label
    titles.Add titles title=label
    seeks.Add seeks device=label
    stalls.inc stalls device=label
    `

  expect report_on(source, list) == `
    seeks: at most 1 series
      device  1 value: "phone"
      drop device, though no one label saves anything

    stalls: at most 1 series
      device  1 value: "web"
      drop device, though no one label saves anything

    starts: at most 1 series
      device  1 value: "tv"
      drop device, though no one label saves anything

    titles: unbounded
      title  unbounded, from parameter title of Play, which other packages can call (p.go:42)
      drop title to leave at most 1 series

    `
}

test "a generic registry, look-alike structs and a method expression leave counters separate" {
  source = `
    package service

    type counter struct{ total int }

    func (c *counter) inc(values ...string) { c.total++ }

    type registry[T any] struct{ items []T }

    func (r *registry[T]) add(v T) T {
      r.items = append(r.items, v)
      return v
    }

    var all registry[*counter]
    var starts, titles = all.add(&counter{}), all.add(&counter{})
    var stalls, unused = all.add(&counter{}), all.add(&counter{})

    type player struct{ c *counter }
    type seeker struct{ c *counter }

    var seeks, searches = &counter{}, &counter{}

    func Play(title string) {
      starts.inc("tv")
      titles.inc(title)
      (*counter).inc(stalls, "web")
      player{seeks}.c.inc("phone")
      seeker{searches}.c.inc(title)
    }
    `

  list = `
    starts.inc starts device=values[0]
    titles.inc titles title=values[0]
    unused.inc unused device=values[0]
    seeks.inc seeks device=values[0]
    `

  expect report_on(source, list) == `
    seeks: at most 1 series
      device  1 value: "phone"
      drop device, though no one label saves anything

    starts: at most 1 series
      device  1 value: "tv"
      drop device, though no one label saves anything

    titles: unbounded
      title  unbounded, from parameter title of Play, which other packages can call (p.go:23)
      drop title to leave at most 1 series

    unused: never recorded

    `
}

test "a look-alike method's type is no counter, if the variables' type is known" {
  use = each(
    `func Renew(all []*tally) { *all[0] = *all[1] }`,
    `func Note(raw string) { incrementer(tally{}).inc(raw) }`,
    `func Note(raw string) { if t, ok := incrementer(starts).(*tally); ok { t.inc(raw) } }`,
  )

  source = `
    var starts, failures = registered("starts"), registered("failures")
    func Play() { starts.inc("tv"); failures.inc("stall") }

    `

  expect by_line(parts + source + use) == "tv | stall"
}

// Each of these calls the method on `starts` by another name, with outside text.
const other_names: List<Text> = [
  `c := *starts; c.inc(raw)`,
  `var c counter; p := &c; *p = *starts; c.inc(raw)`,
  `var c *counter; p := &c; *p = starts; c.inc(raw)`,
  `p := &starts; (*p).inc(raw)`,
  `c := new(counter); p := &starts; *p = c; c.inc(raw)`,
  `c := new(counter); starts = c; c.inc(raw)`,
  `c := new(counter); *starts = *c; c.inc(raw)`,
  `c := new(counter); slot[counter]{*c}.copyTo(starts); c.inc(raw)`,
  `type plain counter; c := new(counter); *(*plain)(c) = plain(*starts); c.inc(raw)`,
  `incrementer(starts).inc(raw)`,
  `incrementer(starts).(*counter).inc(raw)`,
  `any(starts).(incrementer).inc(raw)`,
  `if c, ok := (incrementer(starts).(*counter)); ok { c.inc(raw) }`,
  `switch c := incrementer(starts).(type) { case *counter: c.inc(raw) }`,
  `switch c := incrementer(starts).(type) { case any: c.(*counter).inc(raw) }`,
  `gauge{starts}.inc(raw)`,
  `meter{gauge{starts}}.incrementer.inc(raw)`,
  `g := &gauge{}; h := g; h.counter = starts; g.inc(raw)`,
  `g := &gauge{}; p := &g.counter; *p = starts; g.inc(raw)`,
  `t := timer{*starts}; (&t.counter).inc(raw)`,
  `type both struct{ *counter; tally }; b := &both{counter: starts}; b.counter.inc(raw)`,
  `type plain counter; (*counter)((*plain)(starts)).inc(raw)`,
  `s := &struct{ c *counter }{starts}; s.c.inc(raw)`,
  `type a struct{ c *counter }; type b struct{ c *counter }; b(a{starts}).c.inc(raw)`,
  `slot[*counter]{starts}.get().inc(raw)`,
  `[]*counter{starts}[0].inc(raw)`,
  `for _, c := range append([]incrementer{}, starts) { c.inc(raw) }`,
  `for c := range map[*counter]bool{starts: true} { c.inc(raw) }`,
  `all := map[*counter]int{}; all[starts]++; for c := range all { c.inc(raw) }`,
  `all := map[int]*counter{}; all[0] = starts; c, _ := all[0]; c.inc(raw)`,
  `pipe := make(chan *counter, 1); pipe <- starts; select { case c := <-pipe: c.inc(raw) }`,
  `defer func() { recover().(*counter).inc(raw) }(); panic(starts)`,
  `f := starts.inc; f(raw)`,
  `f := incrementer(starts).inc; f(raw)`,
  `(*counter).inc(starts, raw)`,
  `f := incrementer.inc; f(starts, raw)`,
  `f := starts.self; f().inc(raw)`,
  `f := []func(*counter){func(c *counter) { c.inc(raw) }}; f[0](starts)`,
  `f := []func() *counter{func() *counter { return starts }}; f[0]().inc(raw)`,
  `for c := range func(yield func(*counter) bool) { yield(starts) } { c.inc(raw) }`,
  `func(c incrementer) { c.inc(raw) }(starts)`,
  `func(all ...*counter) { all[0].inc(raw) }(starts)`,
  `func(_ int, c *counter) { c.inc(raw) }(func() (_ int, c *counter) { c = starts; return }())`,
  `starts.self().inc(raw)`,
  `same(starts).inc(raw)`,
  `same[any](starts).(*counter).inc(raw)`,
  `via(starts, raw)`,
  `var c *counter; defineTo(&c, starts); c.inc(raw)`,
  `var c *counter; func(p **counter) { *p = starts }(&c); c.inc(raw)`,
  `func(p **counter) { (*p).inc(raw) }(&starts)`,
  `var c *counter; *func(p **counter) **counter { return p }(&c) = starts; c.inc(raw)`,
  `var c, d *counter; func(p **counter) { p = &d; *p = starts }(&c); d.inc(raw)`,
  `var c *counter; func(p **counter) { f := []func(**counter){func(q **counter) { *q = starts }}; f[0](p) }(&c); c.inc(raw)`,
  `var c *counter; *any(&c).(**counter) = starts; c.inc(raw)`,
  `var c *counter; func(p **counter) { q := &p; **q = starts }(&c); c.inc(raw)`,
  `var c *counter; func(p **counter) { q := &*p; *q = starts }(&c); c.inc(raw)`,
  `var c *counter; p := &c; func(q ***counter) { **q = starts }(&p); c.inc(raw)`,
  `var c *counter; for p := range map[**counter]bool{&c: true} { *p = starts }; c.inc(raw)`,
  `g := &gauge{}; h := g; defineTo(&h.counter, starts); g.inc(raw)`,
  `(*counter).self(starts).inc(raw)`,
  `slot[*counter].get(slot[*counter]{starts}).inc(raw)`,
  `(*gauge).inc(func() (*gauge, string) { return &gauge{starts}, raw }())`,
  `type a struct{ c *counter }; type b a; (*b)(&a{starts}).c.inc(raw)`,
  `type a struct{ c *counter }; var x a = struct{ c *counter }{starts}; x.c.inc(raw)`,
  `type a struct{ c *counter }; var x a; for _, x = range append([]struct{ c *counter }{}, struct{ c *counter }{starts}) {}; x.c.inc(raw)`,
  `type p = struct{ c *counter }; type a p; a(p{starts}).c.inc(raw)`,
  `type a struct{ c *counter }; holding[a](starts)[0].c.inc(raw)`,
  `type own struct{ *counter; inc int }; type twin struct{ *counter; inc int }; twin(own{starts, 0}).counter.inc(raw)`,
]

test "a call counts by whatever name the counter is reached" {
  source = """
    {parts}
    var starts, failures = new(counter), new(counter)
    func (c *counter) self() *counter \{ return c }
    func same[T any](c T) T \{ return c }
    func via[T incrementer](c T, label string) \{ c.inc(label) }
    func holding[T ~struct\{ c *counter }](c *counter) []T \{ return []T\{\{c}} }
    type slot[T any] struct\{ item T }
    func (s slot[T]) get() T \{ return s.item }
    func (s slot[T]) copyTo(to *T) \{ *to = s.item }
    func Play(raw string) \{ failures.inc("stall"); {each(other_names)} }
    """

  expect by_line(source) == "* | stall"
}

test "variables that may hold the same counter count each other's calls" {
  declaration = each(
    `var starts = new(counter); var failures = starts`,
    `var starts counter; var failures = &starts`,
    `var starts timer; var failures incrementer = &starts.counter`,
    `var shared = new(counter); var starts, failures = gauge{shared}, &meter{shared}`,
    `var starts, failures = new(counter), new(counter); func Merge() { failures = starts }`,
    `var starts, failures *counter; func Set(a, b *counter) { starts, failures = a, b }`,
    `var all [1]counter; var starts, failures = &all[0], &all[0]`,
  )

  source = `func Play() { starts.inc("tv"); failures.inc("stall") }`
  expect by_line("{parts}{declaration}\n{source}") == "stall tv | stall tv"
}

test "a field, or an embedded counter whose method is overridden, isn't its owner" {
  source = parts + `
    type server struct{ starts, retries *counter }
    type cleaner struct{ inner }
    type inner = *counter
    func (c cleaner) inc(label string) { c.inner.inc("inner") }
    var shared, starts = new(counter), new(counter)
    var failures incrementer = cleaner{shared}
    func Play(raw string) {
      s := &server{starts, new(counter)}
      s.starts.inc("tv"); s.retries.inc(raw); failures.inc("stall"); shared.inc(raw)
    }
    `

  expect by_line(source) == "tv | stall"
}

test "a counter may be another package's, which makes one in each call of a New function" {
  source = `
    import ("bufio"; "strings")
    var starts, failures = bufio.NewWriter(nil), bufio.NewWriter(nil)
    var stalls strings.Builder
    var seeks interface{ WriteString(s string) (int, error) }
    func Play(raw string) {
      both := &bufio.ReadWriter{Writer: new(bufio.Writer)}
      seeks = both
      starts.WriteString("tv"); failures.WriteString(raw); stalls.WriteString("long"); both.WriteString("back")
    }
    `

  list =
    ["starts", "failures", "stalls", "seeks"].map(name => "{name}.WriteString {name} s").join("\n")
  expect by_line(source, list) == "tv | * | long | back"
}

test "a helper's calls count toward the counter that it's given each time" {
  helper = each(
    `func (c *counter) note(label string) { c.inc(label) }`,
    `func (c counter) note(label string) { c.total++; c.inc(label) }`,
    `func (c *counter) note(label string) { defer func() { c.inc(label) }() }`,
    `func (c *counter) note(label string) { *c = counter{}; gauge{c}.inc(label) }`,
    `func (c *counter) note(label string) { if c == nil { c = new(counter) }; c.inc(label) }`,
    `func (c *counter) note(label string) { if c.total > 0 { c.note(label) }; c.inc(label) }`,
    `func (c *counter) note(label string) { via(c, label) }; func via(c incrementer, s string) { c.inc(s) }`,
    `func (c *counter) note(label string) { via(c, label) }; func via[T incrementer](c T, s string) { c.inc(s) }`,
    `func (c *counter) note(label string) { c.self().inc(label) }; func (c *counter) self() *counter { return c }`,
  )

  source = `
    var starts, failures = newCounter("starts"), newCounter("failures")
    func Play(raw string) { starts.note("tv"); failures.note("stall"); newCounter("titles").note(raw) }
    `

  expect by_line("{parts}{helper}\n{source}") == "tv | stall"
}

test "a constructor that may return the same counter twice makes its variables count as one" {
  constructor = each(
    `var only counter; func find(name string) *counter { return &only }`,
    `var last *counter; func find(name string) *counter { if last == nil { last = newCounter(name) }; return last }`,
    `var all = map[string]*counter{}; func find(s string) *counter { if all[s] == nil { all[s] = newCounter(s) }; return all[s] }`,
    `var only counter; func find(name string) *counter { if name == "" { return &only }; return find(name[1:]) }`,
  )

  source = `
    var starts, failures = find("plays"), find("plays")
    func Play() { starts.inc("tv"); failures.inc("stall") }
    `

  expect by_line("{parts}{constructor}\n{source}") == "stall tv | stall tv"
}

test "a recursive helper may swap its counters" {
  source = parts + `
    var starts, failures = newCounter("starts"), newCounter("failures")
    func swap(a, b *counter, n int) { if n > 0 { c := a; swap(b, c, n-1) }; a.inc("tv") }
    func Play(n int) { swap(starts, failures, n) }
    `

  expect by_line(source) == "tv | tv"
}

test "a call on any item of a registry counts toward just the counters that are in it" {
  source = parts + `
    var starts, failures = registered("starts"), newCounter("failures")
    func Flush(raw string) { for _, c := range registry { c.inc(raw) }; failures.inc("stall") }
    `

  expect by_line(source) == "* | stall"
}

test "an interface may run a helper on a counter that its value embeds" {
  use = each(`to.note(raw)`, `f := to.note; f(raw)`, `noter.note(to, raw)`, `wrapper.note(w, raw)`)
  source = parts + `
    type noter interface{ note(label string) }
    func (c *counter) note(label string) { c.inc(label) }
    type wrapper struct{ *counter; inc int }
    var starts, failures = newCounter("starts"), newCounter("failures")

    `

  play = `func Play(raw string) { w := wrapper{counter: starts}; to := noter(w); _ = to; USE }`
  expect by_line(source + play.replace("USE", use)) == "* | "
}

test "a look-alike method of another type doesn't get hold of a counter" {
  source = parts + `
    type flusher interface{ incrementer; flush() }
    func (*counter) flush() {}
    type file struct{}
    func (*file) flush() {}
    var starts, failures flusher = newCounter("starts"), newCounter("failures")
    func Play() { starts.inc("tv"); starts.flush(); failures.inc("stall"); failures.flush() }
    `

  expect by_line(source) == "tv | stall"
}

// Each has a field's type, the argument for its T, a value that has `starts` in it, and a way to
// get the counter back from such a value V.
const holdings: List<(Text, Text, Text, Text)> = [
  ("T", "counter", "*starts", "V"),
  ("T", "*counter", "starts", "V"),
  ("T", "**counter", "&starts", "(*V)"),
  ("T", "incrementer", "starts", "V"),
  ("T", "any", "starts", "V.(*counter)"),
  ("T", "[]*counter", `[]*counter{starts}`, "V[0]"),
  ("*T", "counter", "starts", "V"),
  ("*T", "*counter", "&starts", "(*V)"),
  ("*T", "gauge", `&gauge{starts}`, "V"),
  ("*T", "incrementer", `&[]incrementer{starts}[0]`, "(*V)"),
  ("**T", "counter", "&starts", "(*V)"),
  ("[]*T", "counter", `[]*counter{starts}`, "V[0]"),
  ("func() *T", "counter", `func() *counter { return starts }`, "V()"),
  ("cell[*T]", "counter", `cell[*counter]{starts}`, "V.item"),
  ("*cell[T]", "counter", `&cell[counter]{*starts}`, "V.item"),
  (`struct{ p *T }`, "counter", `struct{ p *counter }{starts}`, "V.p"),
]

const generic_holder = `
  type cell[T any] struct{ item T }
  type ref[T any] struct{ held FIELD }
  func (r *ref[T]) set(v FIELD) { r.held = v }
  func (r ref[T]) get() FIELD { return r.held }
  func some[T any](v FIELD) ref[T] { return ref[T]{v} }
  func open[T any](r *ref[T]) FIELD { return r.get() }
  func place[T any](r *ref[T]) *FIELD { return &r.held }
  var starts, failures = new(counter), new(counter)

  `

test "a counter in a generic holder is found, whether plain or generic code sets it or reads it" {
  (field, argument, value, unwrapped) = each(holdings)
  set = each("r.held = X", "r.set(X)", "r = some[ARGUMENT](X)", "*place(&r) = X")
  get = each("r.held", "r.get()", "open(&r)", "(*place(&r))")

  // What T stands for elsewhere changes how generic code is followed.
  other =
    each("", "var _ ref[*counter]", "var _ ref[counter]; var _, _ = some[*counter], open[any]")
  play = """
    {other}
    func Play(raw string) \{
      var r ref[ARGUMENT]
      {set.replace("X", value)}; c := {unwrapped.replace("V", get)}
      c.inc(raw); failures.inc("stall")
    }
    """

  source = generic_holder.replace("FIELD", field) + play.replace("ARGUMENT", argument)
  expect by_line(parts + source) == "* | stall"
}

test "a counter in a generic holder gets the calls that are made through it" {
  source = `
    package service

    type counter struct{ total int }

    func (c *counter) inc(label string) { c.total++ }

    type timer struct{ seconds int }

    func (t *timer) observe(label string) { t.seconds++ }

    type ref[T any] struct{ p *T }

    func (r ref[T]) get() *T { return r.p }

    type box[T any] struct{ item *T }

    func some[T any](p *T) box[T] { return box[T]{p} }

    var starts, seeks = &counter{}, &timer{}
    var current = ref[counter]{starts}

    func Play(title string) {
      starts.inc("tv")
      seeks.observe("tv")
      current.get().inc(title)
      some(seeks).item.observe(title)
    }
    `

  list = `
    starts.inc starts device=label
    seeks.observe seeks device=label
    `

  expect report_on(source, list) == `
    seeks: unbounded
      device  unbounded, from parameter title of Play, which other packages can call (p.go:22)
      drop device to leave at most 1 series

    starts: unbounded
      device  unbounded, from parameter title of Play, which other packages can call (p.go:22)
      drop device to leave at most 1 series

    `
}
