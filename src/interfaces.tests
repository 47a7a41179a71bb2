// The list may name an interface's method. Each kind of type is tried with each kind of call, and
// then come whole reports, some of whose lists name a type's method as well.
import ./samples { combinations, report_on }

const sink_list = "sink.count plays device kind"

const parts = `
  type sink interface{ count(device, kind string); flush() }
  type statsd struct{}
  func (*statsd) count(kind, device string) {}
  func (*statsd) flush() {}
  type tally struct{}
  func (tally) count(_, _ string) {}
  type flusher struct{}
  func (flusher) flush() {}
  type client struct{ tally; flusher }
  type box[T any] struct{}
  func (*box[T]) count(d string, k T) {}
  func (*box[T]) flush() {}
  type cell[T any] struct{}
  func (cell[T]) count(d string, k T) {}
  type sheet struct{ cell[string]; flusher }
  type debug struct{}
  func (debug) count(_, _ string) {}

  `

// Each of these declares the type `subject`.
const recording_types: List<Text> = [
  `type subject = statsd`,
  `type subject = client`,
  `type subject = box[string]`,
  `type subject int; func (subject) count(string, string) {}; func (subject) flush() {}`,
  `type subject func(); func (subject) count(d, k string); func (*subject) flush() {}`,
  `type subject struct{ *statsd }`,
  `type subject struct{ sink }`,
  `type subject struct{ statsd; flush int }`,
  `type subject struct{ client; flush int }`,
  `type subject struct{ tally }; func (*subject) flush() {}`,
  `type subject = struct{ *tally; flusher }`,
  `type subject = pair[int]; type pair[T any] struct{ tally; flusher }`,

  // These don't satisfy the interface, but a type that does gets the same method by embedding.
  `type subject = tally`,
  `type subject struct{ tally }`,
  `type subject = cell[string]`,
]

const other_types: List<Text> = [
  `type subject = debug`,
  `type subject = box[any]`,
  `type subject = cell[any]`,
  `type subject struct{ debug }`,
  `type subject struct{ debug; flush func() }`,
  `type subject struct{ debug }; func (subject) flush(now bool) {}`,
  `type subject struct{ statsd }; func (subject) count(d, k any) {}`,
  `type subject struct{ debug; flusher; twin }; type twin struct{ flusher }; func (twin) flush() {}`,
]

const calls: List<Text> = [
  `v.count("tv", KIND)`,
  `(&v).count("tv", KIND)`,
  `(v.count)("tv", KIND)`,
  `defer v.count("tv", KIND)`,
  `go v.count("tv", KIND)`,
  `func() { v.count("tv", KIND) }()`,
  `v.count(func() (string, string) { return "tv", KIND }())`,
  `any(&v).(*subject).count("tv", KIND)`,
  `switch found := any(&v).(type) { case *subject: found.count("tv", KIND) }`,
  `type outer struct{ *subject }; outer{&v}.count("tv", KIND)`,
]

// A function that's used as a value is taken to be called with anything.
const uses_as_value: List<Text> = [
  `f := v.count; f("tv", KIND)`,
  `f := (*subject).count; f(&v, "tv", KIND)`,
  `(*subject).count(&v, "tv", KIND)`,
]

fn found(declaration: Str, use: Str, kind: Str) -> Text {
  play = "func Play(raw string) \{ var v subject; {use.replace("KIND", kind)} }"
  combinations("{parts}{declaration}\n{play}", sink_list)
}

test "every call of a satisfying type's method is counted" {
  (declaration, call) = (each(recording_types), each(calls))
  expect found(declaration, call, `"stall"`) == "tv/stall"
  expect found(declaration, call, "raw") == "tv/*"
}

test "every use of a satisfying type's method as a value is counted" {
  expect found(each(recording_types), each(uses_as_value), "raw") == "*/*"
}

test "nothing is counted for a method that no satisfying type has" {
  expect found(each(other_types), each(calls + uses_as_value), "raw") == ""
}

test "generic code may call a type that satisfies the interface for some type arguments" {
  source = each(
    `func (b *box[T]) note(k T) { b.count("tv", k) }; func note(raw string) { new(box[string]).note(raw) }`,
    `func note[T any](k T) { new(box[T]).count("tv", k) }`,
    `func note[T any](k T) { type local struct{ box[T] }; new(local).count("tv", k) }`,
    `func via[S sink](s S, k string) { s.count("tv", k) }; func note(k string) { via(&statsd{}, k) }`,
    `func note(k string) { _ = new(box[string]).count }`,
  )

  expect combinations("{parts}{source}\nfunc Play(raw string) \{ note(raw) }", sink_list)
    .ends_with("/*")
}

test "the listed interface may be generic, embed the method's own, or be embedded in a struct" {
  declaration = each(
    `type named[T any] interface{ count(device string, kind T); flush() }`,
    `type named interface{ counter; flush() }`,
    `type named interface{ generic[string]; flush() }`,
    `type named struct{ sink; other int }`,
    `type named = sink`,
  )

  source = `
    type counter interface{ count(device, kind string) }
    type generic[T any] interface{ count(device string, kind T) }
    type numbers struct{ flusher }
    func (numbers) count(a, b int) {}
    func Play(raw string) {
      new(statsd).count("tv", "stall")
      debug{}.count(raw, raw)
      numbers{}.count(1, 2)
    }
    `

  expect combinations("{parts}{declaration}\n{source}", "named.count plays device kind")
    == "tv/stall"
}

test "another package's method isn't a recorder, unless a satisfying type gets it by embedding" {
  source = `
    import ("bytes"; "strings")
    type writer interface{ WriteString(text string) (int, error) }
    type buffer struct{ strings.Builder }
    func Play(raw string) {
      new(bytes.Buffer).WriteString(raw)
      new(buffer).WriteString("tv")
      new(strings.Builder).WriteString("web")
    }
    `

  expect combinations(source, "writer.WriteString writes text") == "tv web"
}

test "a wrapper is counted by what it's given, unless the inner type's method is listed instead" {
  source = parts + `
    type cleaner struct{ *statsd }
    func (c cleaner) count(device, kind string) { c.statsd.count(device, "other") }
    func Play(raw string) { cleaner{}.count("tv", raw) }
    `

  expect combinations(source, sink_list) == "tv/*"
  expect combinations(source, "statsd.count plays kind device") == "tv/other"
}

test "a generic interface's method that's used as a value reaches the recorder" {
  source = `
    type generic[T any] interface{ count(device string, kind T) }
    func Play(raw string) { var to generic[string] = &statsd{}; f := to.count; f("tv", raw) }
    `

  expect combinations(parts + source, sink_list) == "*/*"
}

test "outside text is unbounded through any interface that holds the type, whichever is listed" {
  holder = each(
    `type holder = sink`,
    `type holder interface{ sink }`,
    `type holder = interface{ count(a, b string) }`,
    `type holder = generic[string]`,
    `type holder interface{ generic[string]; flush() }`,
    `type holder = alias[string]; type alias[T any] = interface{ count(a, b T) }`,
  )

  use = each(
    `to.count("tv", raw)`,
    `f := to.count; f("tv", raw)`,
    `holder.count(to, "tv", raw)`,
    `f := struct{ holder }{to}.count; f("tv", raw)`,
    `via(to, raw)`,
  )

  source = """
    {parts}{holder}
    type generic[T any] interface\{ count(device string, kind T) }
    func via[T any, S generic[T]](to S, kind T) \{ f := to.count; f("tv", kind) }
    func Play(raw string) \{ var to holder = &statsd\{}; {use} }
    """

  expect combinations(source, each(sink_list, "statsd.count plays kind device")).ends_with("/*")
}

const service = `
  package service

  type sink interface {
    count(device, kind string)
    flush()
  }

  type statsd struct{}

  func (s *statsd) count(d, k string) {}
  func (s *statsd) flush()            {}

  func play(to sink) { to.count("tv", "stall") }

  `

const errors_list = "sink.count playback_errors device kind"

test "outside text is unbounded when an interface's method is called straight on a type" {
  source = `
    func Run(err error) {
      s := &statsd{}
      play(s)
      s.count("tv", err.Error())
    }
    `

  expect report_on(service + source, errors_list) == """
    playback_errors: unbounded
      device  1 value: "tv"
      kind    unbounded, from the result of `err.Error` (p.go:17)
      drop kind to leave at most 1 series

    """
}

test "a combination that's recorded through an interface and on its type counts once" {
  source = `
    func Run() {
      s := &statsd{}
      play(s)
      s.count("tv", "stall")
      s.count("tv", "drm")
      s.count("phone", "decode")
    }
    `

  expect report_on(service + source, errors_list) == `
    playback_errors: at most 3 series
      device  2 values: "phone", "tv"
      kind    3 values: "decode", "drm", "stall"
      drop kind to leave at most 2 series

    `
}

test "an interface's method counts from other methods, by embedding and after an assertion" {
  source = `
    type client struct{ *statsd }
    func (s *statsd) dropped() { s.count("server", "dropped") }
    func Run() {
      c := client{&statsd{}}
      play(c)
      c.dropped()
      c.count("phone", "stall")
      var to sink = c.statsd
      to.(*statsd).count("web", "stall")
    }
    `

  expect report_on(service + source, errors_list) == `
    playback_errors: at most 4 series
      device  4 values: "phone", "server", "tv", "web"
      kind    2 values: "dropped", "stall"
      drop device to leave at most 2 series

    `
}

test "a type that has the method but doesn't satisfy the interface records nothing" {
  source = `
    type tally struct{}
    func (tally) count(device, kind string) {}
    func Run(raw string) { play(&statsd{}); tally{}.count(raw, raw) }
    `

  expect report_on(service + source, errors_list) == `
    playback_errors: at most 1 series
      device  1 value: "tv"
      kind    1 value: "stall"
      drop device, though no one label saves anything

    `
}

test "labels go by their position in the interface, whatever a type calls them" {
  source = `
    type logger struct{}
    func (logger) count(kind, device string) {}
    func (logger) flush()                    {}
    func Run() { play(&statsd{}); logger{}.count("phone", "stall") }
    `

  expect report_on(service + source, errors_list) == `
    playback_errors: at most 2 series
      device  2 values: "phone", "tv"
      kind    1 value: "stall"
      drop device to leave at most 1 series

    `
}

test "a passed name goes by its position in the interface, whatever a type calls it" {
  source = `
    package service
    type sink interface{ count(name string, tags ...string) }
    type statsd struct{}
    func (s *statsd) count(metric string, values ...string) {}
    func Run(path string) {
      s := &statsd{}
      s.count("starts", "tv")
      s.count("requests", path)
      var to sink = s
      to.count("starts", "phone")
    }
    `

  expect report_on(source, "sink.count $name tag=tags[0]") == `
    requests: unbounded
      tag  unbounded, from parameter path of Run, which other packages can call (p.go:5)
      drop tag to leave at most 1 series

    starts: at most 2 series
      tag  2 values: "phone", "tv"
      drop tag to leave at most 1 series

    `
}

const embedding_service = `
  package service

  type sink interface {
    count(device, kind string)
    flush()
  }

  type tally struct{}

  func (tally) count(d, k string) {}

  type client struct{ tally }

  func (client) flush() {}

  func play(to sink) { to.count("tv", "stall") }

  `

test "a method that a satisfying type gets by embedding counts in the embedded type's methods" {
  source = `

    func (t tally) fail(err error) { t.count("tv", err.Error()) }

    func Run(err error) {
      c := client{}
      play(c)
      c.fail(err)
    }
    `

  expect report_on(embedding_service + source, errors_list) == """
    playback_errors: unbounded
      device  1 value: "tv"
      kind    unbounded, from the result of `err.Error` (p.go:18)
      drop kind to leave at most 1 series

    """
}

test "an embedded method counts once wherever it's called, and an overridden one doesn't count" {
  source = `
    type debug struct{}
    func (debug) count(d, k string) {}
    type quiet struct{ debug }
    func (quiet) count(d, k string) {}
    func (quiet) flush()            {}
    func Run(raw string) {
      c := client{}
      play(c)
      c.tally.count("tv", "stall")
      c.tally.count("tv", "drm")
      tally{}.count("phone", "decode")
      quiet{}.debug.count(raw, raw)
    }
    `

  list =
    errors_list + each("", "\ntally.count playback_errors d k", "\nclient.count playback_errors k")
  expect report_on(embedding_service + source, list) == `
    playback_errors: at most 3 series
      device  2 values: "phone", "tv"
      kind    3 values: "decode", "drm", "stall"
      drop kind to leave at most 2 series

    `
}

const both_ways = `func Run() { s := &statsd{}; play(s); s.count("tv", "drm") }`

test "listing a type's method beside the interface's counts nothing twice" {
  source = `func Run() { s := &statsd{}; play(s); s.count("tv", "drm") }`
  expect report_on(service + source, "{errors_list}\nstatsd.count playback_errors device=d kind=k")
    == `
      playback_errors: at most 2 series
        device  1 value: "tv"
        kind    2 values: "drm", "stall"
        drop kind to leave at most 1 series

      `
}

test "a type's line with other names, another order or fewer labels adds nothing to the interface's" {
  line = "statsd.count playback_errors {each("d k", "k d", "device=k kind=d", "device=d", "")}"
  list = each("{errors_list}\n{line}", "{line}\n{errors_list}")
  expect report_on(service + both_ways, list) == report_on(service + both_ways, errors_list)
}

test "a type's line adds nothing to the interface's if the passed name is outside text" {
  source = service + `func Run(raw string) { new(statsd).count(raw, "drm") }`
  list = "sink.count $device kind"
  expect report_on(source, "{list}\nstatsd.count $d kind=k") == report_on(source, list)
}

test "a type's line with more labels counts its calls, and the interface's counts the others" {
  list = "sink.count playback_errors device\nstatsd.count playback_errors device=d kind=k"
  expect report_on(service + both_ways, list) == report_on(service + both_ways, errors_list)
  logger = `; type logger struct{ *statsd }; func (logger) count(d, k string) {}`
  expect report_on(service + both_ways + logger, list).contains(`3 values: "drm", "stall", absent`)
}

test "a type's line counts for itself if it has another metric, or reads something else" {
  (list, expected) = each(
    ("sink.count m device kind\nstatsd.count other d k", "tv/drm tv/stall"),
    ("sink.count m device\nstatsd.count m k", "drm stall tv"),
    ("sink.count $device kind\nstatsd.count $k d", "drm/tv stall/tv tv/drm tv/stall"),
  )

  expect combinations(service + both_ways, list) == expected
  expect not report_on(service + both_ways, list).contains("never recorded")
}
