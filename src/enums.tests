// A number or a bool whose type has a String or an Error method is a value of just that type.
import ./samples

const parts = `
  type net int;         func (net) String() string { return "" }
  type drm uint8;       func (drm) Error() string { return "" }
  type state int;       func (*state) String() string { return "" }
  type live bool;       func (live) String() string { return "" }
  type muted bool;      func (muted) Error() string { return "" }
  type Month int;       func (Month) String() string { return "" }
  type code[T any] int; func (code[T]) String() string { return "" }
  type word string;     func (word) String() string { return "" }
  type status int;      func (status) name() string { return "" }
  type alias = net
  type bare net

  `

// Two samples are the same value if they're shown alike, and both are enums or neither is.
data Sample { go_type: Text, value: Text, shown: Text, is_enum: Bool }

fn enum_of(go_type: Str, value: Str, shown: Str) -> Sample {
  Sample { go_type, value, shown, is_enum: true }
}

fn plain(go_type: Str, value: Str, shown: Str) -> Sample {
  Sample { go_type, value, shown, is_enum: false }
}

const all: List<Sample> = [
  enum_of("net", "0", "net(0)"),
  enum_of("net", "-1", "net(-1)"),
  enum_of("alias", "0", "net(0)"),
  enum_of("drm", "0", "drm(0)"),
  enum_of("state", "0", "state(0)"),
  enum_of("live", "true", "live(true)"),
  enum_of("muted", "one == 1", "muted(true)"),
  enum_of("Month", "0", "Month(0)"),
  enum_of("time.Month", "0", "time.Month(0)"),
  enum_of("code[int]", "0", "code[int](0)"),
  enum_of("code[net]", "0", "code[net](0)"),
  plain("int", "0", "0"),
  plain("status", "0", "0"),
  plain("bare", "0", "0"),
  plain("bool", "true", "true"),
  plain("word", `"0"`, "0"),
  plain("string", `"net(0)"`, "net(0)"),
]

fn report_with_enums(source: Str, list: Str) -> Text {
  samples.report_on(samples.with_imports("{parts}var one = 1\n{source}"), list)
}

test "values of two enums in one label are different" {
  source = `
    package service

    type netError int
    type drmError int
    type status int

    func (e netError) String() string { return [...]string{"timeout", "reset"}[e] }
    func (e drmError) Error() string  { return [...]string{"expired", "denied"}[e] }

    func countNet(kind netError)   {}
    func countRetry(kind netError) {}
    func countDRM(kind drmError)   {}
    func countStatus(code status)  {}
    func countCode(code int)       {}

    func Play() {
      countNet(0)
      countNet(1)
      countRetry(1)
      countDRM(0)
      countDRM(1)
      countStatus(200)
      countCode(200)
    }
    `

  list = `
    countNet errors kind
    countRetry errors kind
    countDRM errors kind
    countStatus responses code
    countCode responses code
    `

  expect samples.report_on(source, list) == `
    errors: at most 4 series
      kind  4 values: "drmError(0)", "drmError(1)", "netError(0)", "netError(1)"
      drop kind to leave at most 1 series

    responses: at most 1 series
      code  1 value: "200"
      drop code, though no one label saves anything

    `
}

test "two recorders' values are one series only if they're the same value" {
  set_time_limit(120s)
  (a, b) = (each(all), each(all))
  source = """
    func first(kind {a.go_type}) \{}
    func second(kind {b.go_type}) \{}
    func Play() \{ first({a.value}); second({b.value}) }
    """

  count = if a.shown == b.shown and a.is_enum == b.is_enum { 1 } else { 2 }
  expect report_with_enums(source, "first m kind\nsecond m kind")
    .starts_with("m: at most {count} series")
}

// Each of these passes a value V of type K to `count`, and says where it's found.
const routes: List<(Text, Text)> = [
  (`func count(k K) {}; func Play() { count(V) }`, "k"),
  (`func count(k K) {}; func Play() { var k K = V; defer func() { count(k) }() }`, "k"),
  (`type event struct{ k K }; func count(e event) {}; func Play() { count(event{V}) }`, "e.k"),
  (`func count(all ...K) {}; func Play() { count(V, V) }`, "all[1]"),
  (`func count(all ...K) {}; func Play() { count([]K{V, V}...) }`, "all[1]"),
]

test "a value is shown alike however it reaches its label, and a passed name has no type" {
  set_time_limit(120s)
  (sample, (route, place)) = (each(all), each(routes))
  source = route.replace("K", sample.go_type).replace("V", sample.value)
  name = if sample.is_enum {
    sample.shown.cut('(').1?.trim_suffix(")") else ""
  } else {
    sample.shown[..]
  }

  expect report_with_enums(source, "count ${place} kind={place}")
    .starts_with("{name}: at most 1 series\n  kind  1 value: \"{sample.shown}\"\n")
}

test "a receiver may be an enum, and one line's name may be another's label" {
  source = `
    func (n net) note() {}
    type counter struct{}
    func (*counter) inc(kind net) {}
    var starts, seeks counter
    func Play() { net(1).note(); starts.inc(2); seeks.inc(1) }
    `

  expect report_with_enums(source, "net.note m kind=n\nstarts.inc $kind\nseeks.inc m kind")
    .starts_with("2: at most 1 series\n\nm: at most 1 series\n  kind  1 value: \"net(1)\"\n")
}

test "an enum is unbounded if its value or its type isn't known" {
  source = each(
    `func count(kind net) {}; func Play(n int) { count(net(n)) }`,
    `func count(kind any) {}; func Play() { count(net(0)) }`,
    `func count[T any](kind code[T]) {}; func note[T any]() { count(code[T](0)) }; func Play() { note[int](); note[net]() }`,
  )

  expect report_with_enums(source, "count m kind").starts_with("m: unbounded")
}

test "an enum's values stay with the labels that they occur with" {
  source = `
    func count(kind drm, code uint8) {}
    func Play(n uint8) { count(drm(n), n) }
    `

  expect report_with_enums(source, "count m kind code").starts_with("m: at most 256 series")
}
