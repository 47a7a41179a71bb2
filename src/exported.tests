// Draws packages whose functions pass outside text to each other, some of them exported recorders.
import ./flow
import ./program
import ./samples

type Position = Int where 0 <= it < 5

const positions: [Position; 5] = [0, 1, 2, 3, 4]

table Route    | code: Str {
  direct       | `CALLEE(s, t)`
  deferred     | `defer CALLEE(s, t)`
  goroutine    | `go CALLEE(s, t)`
  closure      | `func() { CALLEE(s, t) }()`
  kept_closure | `later = func() { CALLEE(s, t) }`
  as_value     | `apply(CALLEE, s, t)`
  dispatched   | `interface{ toCALLEE(s, t string) }(relay{}).toCALLEE(s, t)`
}

table Metric | word: Str {
  plays      | "plays"
  stalls     | "stalls"
  by_s       | "$s"
  by_t       | "$t"
}

fn Metric.is_same(self, other: Metric) -> Bool {
  self == other or (@word.starts_with("$") and other.word.starts_with("$"))
}

data Call { caller: Position, callee: Position, route: Route }
data Line { function: Position, metric: Metric }

fn reached_from(start: Position, calls: [Call]) -> Set<Position> {
  var reached = Set.of([start])
  for _ in calls {
    for call in calls {
      if reached.has(call.caller) { reached.add(call.callee) }
    }
  }

  reached
}

test "other packages' calls count toward each metric that they reach, but the callee's own" (
  is_exported: [Bool; 5],
  calls: [Call; 7],
  lines: [Line; 5],
) {
  names = List.filled_by(5, at => if is_exported[at] { "F{at}" } else { "f{at}" })
  var source = `
    type relay struct{}
    var later func()
    func apply(f func(s, t string), s, t string) { f(s, t) }
    `

  for at, name in names {
    body = calls
      .filter(call => call.caller == at)
      .map(call => call.route.code.replace("CALLEE", names[call.callee]))
      .join("; ")

    source += "\nfunc {name}(s, t string) \{ {body} }"
    source += "\nfunc (relay) to{name}(s, t string) \{ {name}(s, t) }"
  }

  list = lines.map(line => "{names[line.function]} {line.metric.word} s").join("\n")
  recorded = flow.analyze(samples.lowered(source, list)).recorded
  for index, line in lines {
    is_counted = positions.any(entry => {
      is_exported[entry]
        and reached_from(entry, calls).has(line.function)
        and not lines.any(own => own.function == entry and own.metric.is_same(line.metric))
    })

    found = recorded.get(index) else []
    expect found.any(made => program.has_unknown_text(made.world.values(0))) == is_counted
  }
}

// Each makes Player.Count a recorder for `plays`, and for no other metric.
const method_lines: List<Text> = [
  "Player.Count plays s",
  "sink.Count plays s",
  "sink.Count plays s\nPlayer.Count plays",
]

const player = `
  type sink interface{ Count(s string) }
  type Player struct{}
  func (Player) Count(s string) { send(s); record("stalls", s) }
  func send(s string) {}
  `

test "so do their calls of a method, whether it's listed itself or by an interface" {
  list = "{each(method_lines)}\nsend plays s\nrecord stalls a b"
  expect samples.combinations(player, list) == "stalls/*"
}

test "a method that a satisfying type gets by embedding owns the interface's metric" {
  source = player.replace("Count(s string) }", "Count(s string); flush() }")
    + "\ntype client struct\{ Player }; func (client) flush() \{}"

  list = "sink.Count plays s\nsend plays s\nrecord stalls a b"
  expect samples.combinations(source, list) == "stalls/*"
}

test "a method owns the metrics of its own line and of its interface's" {
  (own, other) = each(("plays", "stalls"), ("stalls", "plays"))
  list = "Player.Count {own} s\nsink.Count {other} s\nsend plays s\nrecord stalls a b"
  expect samples.combinations(player, list) == ""
}

test "a recursive helper doesn't carry their text into the callee's own metric" {
  source = `
    func repeat(s string, n int) string { if n > 0 { return repeat(s, n-1) }; return s }
    func send(s string) {}
    func Start(s string) { s = repeat(s, 2); send(s); record("other", s) }
    func Demo() { Start("tv") }
    `

  expect samples.combinations(source, "Start plays s\nsend plays s\nrecord others a b")
    == "other/* tv"
}
