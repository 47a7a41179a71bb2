// Other packages' calls of a recorder count toward every metric but its own. The first test draws
// packages whose functions pass outside text to each other, some of them exported recorders.
import ./flow
import ./program
import ./samples { report_on }

type Position = Int where 0 <= it < 5

const positions: [Position; 5] = [0, 1, 2, 3, 4]

table Route    | code: Str {
  direct       | `CALLEE(s, t)`
  deferred     | `defer CALLEE(s, t)`
  goroutine    | `go CALLEE(s, t)`
  closure      | `func() { CALLEE(s, t) }()`
  kept_closure | `later = func() { CALLEE(s, t) }`
  as_value     | `apply(CALLEE, s, t)`
  dispatched   | `interface{ toCALLEE(s, t string) }(relay{}).toCALLEE(s, t)`
}

table Metric | word: Str {
  plays      | "plays"
  stalls     | "stalls"
  by_s       | "$s"
  by_t       | "$t"
}

fn Metric.is_same(self, other: Metric) -> Bool {
  self == other or (@word.starts_with("$") and other.word.starts_with("$"))
}

data Call { caller: Position, callee: Position, route: Route }
data Line { function: Position, metric: Metric }

fn reached_from(start: Position, calls: [Call]) -> Set<Position> {
  var reached = Set.of([start])
  for _ in calls {
    for call in calls {
      if reached.has(call.caller) { reached.add(call.callee) }
    }
  }

  reached
}

test "other packages' calls count toward each metric that they reach, but the callee's own" (
  is_exported: [Bool; 5],
  calls: [Call; 7],
  lines: [Line; 5],
) {
  names = List.filled_by(5, at => if is_exported[at] { "F{at}" } else { "f{at}" })
  var source = `
    type relay struct{}
    var later func()
    func apply(f func(s, t string), s, t string) { f(s, t) }
    `

  for at, name in names {
    body = calls
      .filter(call => call.caller == at)
      .map(call => call.route.code.replace("CALLEE", names[call.callee]))
      .join("; ")

    source += "\nfunc {name}(s, t string) \{ {body} }"
    source += "\nfunc (relay) to{name}(s, t string) \{ {name}(s, t) }"
  }

  list = lines.map(line => "{names[line.function]} {line.metric.word} s").join("\n")
  recorded = flow.analyze(samples.lowered(source, list)).recorded
  for index, line in lines {
    is_counted = positions.any(entry => {
      is_exported[entry]
        and reached_from(entry, calls).has(line.function)
        and not lines.any(own => own.function == entry and own.metric.is_same(line.metric))
    })

    found = recorded.get(index) else []
    expect found.any(made => program.has_unknown_text(made.world.values(0))) == is_counted
  }
}

test "what an exported recorder passes on counts toward another metric" {
  source = `
    package service

    func countTitle(title string) {}

    func Start(device, title string) { countTitle(title) }

    func Demo() { Start("tv", "trailer") }
    `

  expect report_on(source, "Start playback_starts device\ncountTitle playback_titles title") == `
    playback_starts: at most 1 series
      device  1 value: "tv"
      drop device, though no one label saves anything

    playback_titles: unbounded
      title  unbounded, from parameter title of Start, which other packages can call (p.go:5)
      drop title to leave at most 1 series

    note: other packages can call Start, and those calls aren't counted

    `
}

test "an exported wrapper's own metric stays bounded" {
  source = `
    func send(device string)    {}
    func countTier(tier string) {}
    func tierOf(device string) string {
      if device == "tv" { return "large" }
      return "small"
    }
    func Start(device string) {
      defer countTier(tierOf(device))
      send(device)
    }
    func Demo() { Start("tv") }
    `

  list = "Start playback_starts device\nsend playback_starts device\ncountTier playback_tiers tier"
  expect report_on(source, list) == `
    playback_starts: at most 1 series
      device  1 value: "tv"
      drop device, though no one label saves anything

    playback_tiers: at most 2 series
      tier  2 values: "large", "small"
      drop tier to leave at most 1 series

    note: other packages can call Start, and those calls aren't counted

    `
}

test "two lines that take a passed name have the same metric" {
  source = `
    package service

    func send(name, device string) {}
    func countName(name string)    {}

    func Count(name, device string) {
      send(name, device)
      countName(name)
    }

    func Demo() { Count("playback_starts", "tv") }
    `

  expect report_on(source, "Count $name device\nsend $name device\ncountName metric_names name")
    == `
      metric_names: unbounded
        name  unbounded, from parameter name of Count, which other packages can call (p.go:6)
        drop name to leave at most 1 series

      playback_starts: at most 1 series
        device  1 value: "tv"
        drop device, though no one label saves anything

      note: other packages can call Count, and those calls aren't counted

      `
}

test "an exported recorder's set counts toward every metric but its own" {
  source = `
    package p
    func Count(pairs ...string) { audit(pairs...) }
    func audit(pairs ...string) {}
    func Play() { Count("device", "tv") }
    `

  expect report_on(source, "Count plays *pairs\naudit audits *pairs") == `
    audits: unbounded
      device   2 values: "tv", absent
      any key  unbounded, from parameter pairs of Count, which other packages can call (p.go:2)
      drop any key to leave at most 2 series

    plays: at most 1 series
      device  1 value: "tv"
      drop device, though no one label saves anything

    note: other packages can call Count, and those calls aren't counted

    `
}

// Each makes Player.Count a recorder for `plays`, and for no other metric.
const method_lines: List<Text> = [
  "Player.Count plays s",
  "sink.Count plays s",
  "sink.Count plays s\nPlayer.Count plays",
]

const player = `
  type sink interface{ Count(s string) }
  type Player struct{}
  func (Player) Count(s string) { send(s); record("stalls", s) }
  func send(s string) {}
  `

test "other packages' calls of a method count toward other metrics, however it's listed" {
  list = "{each(method_lines)}\nsend plays s\nrecord stalls a b"
  expect samples.combinations(player, list) == "stalls/*"
}

test "a method that a satisfying type gets by embedding owns the interface's metric" {
  source = player.replace("Count(s string) }", "Count(s string); flush() }")
    + "\ntype client struct\{ Player }; func (client) flush() \{}"

  list = "sink.Count plays s\nsend plays s\nrecord stalls a b"
  expect samples.combinations(source, list) == "stalls/*"
}

test "a method owns the metrics of its own line and of its interface's" {
  (own, other) = each(("plays", "stalls"), ("stalls", "plays"))
  list = "Player.Count {own} s\nsink.Count {other} s\nsend plays s\nrecord stalls a b"
  expect samples.combinations(player, list) == ""
}

test "a recursive helper doesn't carry other packages' text into the callee's own metric" {
  source = `
    func repeat(s string, n int) string { if n > 0 { return repeat(s, n-1) }; return s }
    func send(s string) {}
    func Start(s string) { s = repeat(s, 2); send(s); record("other", s) }
    func Demo() { Start("tv") }
    `

  expect samples.combinations(source, "Start plays s\nsend plays s\nrecord others a b")
    == "other/* tv"
}

const exported_list = "sink.Count plays a b"

const exported_sink = `
  type sink interface{ Count(a, b string); Flush() }
  type statsd struct{ next sink }
  func (s *statsd) Count(x, y string) { s.next.Count(x, y) }
  func (s *statsd) Flush() {}
  func Play() { new(statsd).Count("tv", "hevc") }

  `

test "if other packages can call a type's method, only this package's calls count, with a note" {
  (declarations, names) = each(
    (`func New() *statsd { return nil }`, "statsd.Count"),
    (`func New() any { return &statsd{} }`, "statsd.Count"),
    (`func New() sink { return &statsd{} }`, "sink.Count, statsd.Count"),
    (`type Client struct{ *statsd }`, "statsd.Count"),
    (
      `type Box[T any] struct{ *statsd }; func (Box[T]) Count(x, y T) {}`,
      "statsd.Count, Box.Count",
    ),
    (
      `type base int; func (base) Count(x, y string) {}; type Log struct{ base }; func (Log) Flush() {}`,
      "base.Count",
    ),
    (
      `type Base int; func (Base) Count(x, y string) { new(statsd).Count(x, y) }; type log struct{ Base }; func (log) Flush() {}`,
      "Base.Count",
    ),
  )

  expect report_on(exported_sink + declarations, exported_list) == """
    plays: at most 1 series
      a  1 value: "tv"
      b  1 value: "hevc"
      drop a, though no one label saves anything

    note: other packages can call {names}, and those calls aren't counted

    """
}

test "there's no note for a type that other packages can't reach, or that doesn't satisfy the interface" {
  source = exported_sink + `type Tally struct{}; func (Tally) Count(x, y string) {}`
  expect report_on(source, exported_list).ends_with("though no one label saves anything\n")
}

test "an exported method that isn't a recorder may still be called with anything" {
  source = `
    type Tally struct{}
    func (Tally) Count(x, y string) { new(statsd).Count("tv", y) }
    type client struct{ Tally }
    func (client) Count(x, y string) {}
    func (client) Flush() {}
    `

  expect report_on(exported_sink + source, exported_list)
    .contains("b  unbounded, from parameter y of Tally.Count, which other packages can call")
}
