// When the list names an interface's method, each kind of type is tried with each kind of call.
import ./samples { combinations }

const sink_list = "sink.count plays device kind"

const parts = `
  type sink interface{ count(device, kind string); flush() }
  type statsd struct{}
  func (*statsd) count(kind, device string) {}
  func (*statsd) flush() {}
  type tally struct{}
  func (tally) count(_, _ string) {}
  type flusher struct{}
  func (flusher) flush() {}
  type client struct{ tally; flusher }
  type box[T any] struct{}
  func (*box[T]) count(d string, k T) {}
  func (*box[T]) flush() {}
  type cell[T any] struct{}
  func (cell[T]) count(d string, k T) {}
  type sheet struct{ cell[string]; flusher }
  type debug struct{}
  func (debug) count(_, _ string) {}

  `

// Each of these declares the type `subject`.
const recording_types: List<Text> = [
  `type subject = statsd`,
  `type subject = client`,
  `type subject = box[string]`,
  `type subject int; func (subject) count(string, string) {}; func (subject) flush() {}`,
  `type subject func(); func (subject) count(d, k string); func (*subject) flush() {}`,
  `type subject struct{ *statsd }`,
  `type subject struct{ sink }`,
  `type subject struct{ statsd; flush int }`,
  `type subject struct{ client; flush int }`,
  `type subject struct{ tally }; func (*subject) flush() {}`,
  `type subject = struct{ *tally; flusher }`,
  `type subject = pair[int]; type pair[T any] struct{ tally; flusher }`,

  // These don't satisfy the interface, but a type that does gets the same method by embedding.
  `type subject = tally`,
  `type subject struct{ tally }`,
  `type subject = cell[string]`,
]

const other_types: List<Text> = [
  `type subject = debug`,
  `type subject = box[any]`,
  `type subject = cell[any]`,
  `type subject struct{ debug }`,
  `type subject struct{ debug; flush func() }`,
  `type subject struct{ debug }; func (subject) flush(now bool) {}`,
  `type subject struct{ statsd }; func (subject) count(d, k any) {}`,
  `type subject struct{ debug; flusher; twin }; type twin struct{ flusher }; func (twin) flush() {}`,
]

const calls: List<Text> = [
  `v.count("tv", KIND)`,
  `(&v).count("tv", KIND)`,
  `(v.count)("tv", KIND)`,
  `defer v.count("tv", KIND)`,
  `go v.count("tv", KIND)`,
  `func() { v.count("tv", KIND) }()`,
  `v.count(func() (string, string) { return "tv", KIND }())`,
  `any(&v).(*subject).count("tv", KIND)`,
  `switch found := any(&v).(type) { case *subject: found.count("tv", KIND) }`,
  `type outer struct{ *subject }; outer{&v}.count("tv", KIND)`,
]

// A function that's used as a value is taken to be called with anything.
const uses_as_value: List<Text> = [
  `f := v.count; f("tv", KIND)`,
  `f := (*subject).count; f(&v, "tv", KIND)`,
  `(*subject).count(&v, "tv", KIND)`,
]

fn found(declaration: Str, use: Str, kind: Str) -> Text {
  play = "func Play(raw string) \{ var v subject; {use.replace("KIND", kind)} }"
  combinations("{parts}{declaration}\n{play}", sink_list)
}

test "every call of a satisfying type's method is counted" {
  (declaration, call) = (each(recording_types), each(calls))
  expect found(declaration, call, `"stall"`) == "tv/stall"
  expect found(declaration, call, "raw") == "tv/*"
}

test "so is every use of its method as a value" {
  expect found(each(recording_types), each(uses_as_value), "raw") == "*/*"
}

test "nothing is counted for a method that no satisfying type has" {
  expect found(each(other_types), each(calls + uses_as_value), "raw") == ""
}

test "generic code may call a type that satisfies the interface for some type arguments" {
  source = each(
    `func (b *box[T]) note(k T) { b.count("tv", k) }; func note(raw string) { new(box[string]).note(raw) }`,
    `func note[T any](k T) { new(box[T]).count("tv", k) }`,
    `func note[T any](k T) { type local struct{ box[T] }; new(local).count("tv", k) }`,
    `func via[S sink](s S, k string) { s.count("tv", k) }; func note(k string) { via(&statsd{}, k) }`,
    `func note(k string) { _ = new(box[string]).count }`,
  )

  expect combinations("{parts}{source}\nfunc Play(raw string) \{ note(raw) }", sink_list)
    .ends_with("/*")
}

test "the listed interface may be generic, embed the method's own, or be embedded in a struct" {
  declaration = each(
    `type named[T any] interface{ count(device string, kind T); flush() }`,
    `type named interface{ counter; flush() }`,
    `type named interface{ generic[string]; flush() }`,
    `type named struct{ sink; other int }`,
    `type named = sink`,
  )

  source = `
    type counter interface{ count(device, kind string) }
    type generic[T any] interface{ count(device string, kind T) }
    type numbers struct{ flusher }
    func (numbers) count(a, b int) {}
    func Play(raw string) {
      new(statsd).count("tv", "stall")
      debug{}.count(raw, raw)
      numbers{}.count(1, 2)
    }
    `

  expect combinations("{parts}{declaration}\n{source}", "named.count plays device kind")
    == "tv/stall"
}

test "another package's method isn't a recorder, unless a satisfying type gets it by embedding" {
  source = `
    import ("bytes"; "strings")
    type writer interface{ WriteString(text string) (int, error) }
    type buffer struct{ strings.Builder }
    func Play(raw string) {
      new(bytes.Buffer).WriteString(raw)
      new(buffer).WriteString("tv")
      new(strings.Builder).WriteString("web")
    }
    `

  expect combinations(source, "writer.WriteString writes text") == "tv web"
}

test "a wrapper is counted by what it's given, unless the inner type's method is listed instead" {
  source = parts + `
    type cleaner struct{ *statsd }
    func (c cleaner) count(device, kind string) { c.statsd.count(device, "other") }
    func Play(raw string) { cleaner{}.count("tv", raw) }
    `

  expect combinations(source, sink_list) == "tv/*"
  expect combinations(source, "statsd.count plays kind device") == "tv/other"
}

test "a generic interface's method that's used as a value reaches the recorder" {
  source = `
    type generic[T any] interface{ count(device string, kind T) }
    func Play(raw string) { var to generic[string] = &statsd{}; f := to.count; f("tv", raw) }
    `

  expect combinations(parts + source, sink_list) == "*/*"
}

test "outside text is unbounded through any interface that holds the type, whichever is listed" {
  holder = each(
    `type holder = sink`,
    `type holder interface{ sink }`,
    `type holder = interface{ count(a, b string) }`,
    `type holder = generic[string]`,
    `type holder interface{ generic[string]; flush() }`,
    `type holder = alias[string]; type alias[T any] = interface{ count(a, b T) }`,
  )

  use = each(
    `to.count("tv", raw)`,
    `f := to.count; f("tv", raw)`,
    `holder.count(to, "tv", raw)`,
    `f := struct{ holder }{to}.count; f("tv", raw)`,
    `via(to, raw)`,
  )

  source = """
    {parts}{holder}
    type generic[T any] interface\{ count(device string, kind T) }
    func via[T any, S generic[T]](to S, kind T) \{ f := to.count; f("tv", kind) }
    func Play(raw string) \{ var to holder = &statsd\{}; {use} }
    """

  expect combinations(source, each(sink_list, "statsd.count plays kind device")).ends_with("/*")
}
