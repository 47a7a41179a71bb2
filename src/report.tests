// How the report is written: its rows, its advice and its notes.
import ./samples { report_on }

test "a combination that's recorded in several places counts once" {
  source = `
    func also(b, a string) {}
    func Play() { record("tv", "eu"); record("tv", "us"); record("web", "eu") }
    func Pause() { record("tv", "eu"); also("eu", "web"); also("in", "tv") }
    `

  expect report_on(source, "record plays a b\nalso plays b a") == `
    plays: at most 4 series
      a  2 values: "tv", "web"
      b  3 values: "eu", "in", "us"
      drop b to leave at most 2 series

    `
}

test "an unbounded label is shown with where its text comes from" {
  expect report_on(`func Play(title string) { record("tv", title); record("web", "x") }`) == `
    plays: unbounded
      a  2 values: "tv", "web"
      b  unbounded, from parameter title of Play, which other packages can call (p.go:1)
      drop b to leave at most 2 series

    `
}

test "if several labels are unbounded, all of them have to go" {
  expect report_on(`func Play(x, y string) { record(x, y) }`)
    .ends_with("  drop a and b to leave at most 1 series\n")
}

test "a label that one recorder lacks has a value of its own" {
  source = `func short(a string) {}; func Play() { record("tv", ""); short("tv") }`
  expect report_on(source, "record plays a b\nshort plays a") == `
    plays: at most 2 series
      a  1 value: "tv"
      b  2 values: "", absent
      drop b to leave at most 1 series

    `
}

test "a metric may have no labels, or never be recorded" {
  expect report_on(`func tick() {}; func Play() { tick() }`, "tick ticks\nrecord plays a b")
    == "plays: never recorded\n\nticks: at most 1 series\n"
}

test "a recorder may be passed its metric's name, and unknown text may name any metric" {
  source =
    `func Play(name string) { record("plays", "tv"); record("stalls", "tv"); record(name, "x") }`
  expect report_on(source, "record $a device=b") == `
    plays: at most 2 series
      device  2 values: "tv", "x"
      drop device to leave at most 1 series

    stalls: at most 2 series
      device  2 values: "tv", "x"
      drop device to leave at most 1 series

    any name passed to record: unbounded
      the name  unbounded, from parameter name of Play, which other packages can call (p.go:1)
      device    1 value: "x"
      drop the name to leave at most 1 series

    `
}

test "the source can't put control characters in the report" {
  expect not report_on(`func Play() { record("\x1b[2J", "\x1b\xff") }`, "record $a b")
    .contains("\x1b")
}

test "a label that's always equal to another adds no series" {
  source = `func Play(d string) { if d == "tv" || d == "web" { record(d, d) } }`
  expect report_on(source) == `
    plays: at most 2 series
      a  2 values: "tv", "web"
      b  2 values: "tv", "web"
      drop a, though no one label saves anything

    `
}

test "the report says when a limit has raised a ceiling" {
  source = `func Play(n int) { a, b := "a", "b"; if n == 1 { a, b = b, a }; record(a, b) }`
  expect report_on(source, limits: flow.Limits { worlds: 1 })
    .ends_with("note: too many combinations to keep apart in Play, so a ceiling may be high\n")
}

// Declares a map in which each key has an item of its own.
fn table_of(name: Str, size: Size) -> Text {
  rows = List.filled_by(size, row => "\"key{row}\": \"item{row}\"")
  "var {name} = map[string]string\{{rows.join(", ")}}\n"
}

test "two tables that have too many combinations still bound their keys" {
  source = table_of("models", 100) + table_of("countries", 100) + `
    func count(device, model, code, country string) {}
    func Play(device, code string) {
      model, ok := models[device]
      if !ok { return }
      country, ok := countries[code]
      if !ok { return }
      count(device, model, code, country)
    }
    `

  expect report_on(source, "count plays device model code country").contains("code     100 values")
}

type RowCount = Int where 1 <= it <= 12
type WorldLimit = Int where 4 <= it <= 64

test "a limit on combinations doesn't make a checked label unbounded" (
  sizes: [RowCount; 3],
  worlds: WorldLimit,
) {
  check = each(
    `item, ok := TABLE[key]; if !ok { return }`,
    `item, ok := TABLE[key]; if !ok { key, item = "other", "other" }`,
    `item := ""; if found, ok := TABLE[key]; ok { item = found } else { panic(key) }`,
  )

  var tables = "", checks = ""
  for at, size in sizes {
    tables += table_of("t{at}", size)
    checks += check.replace("TABLE", "t{at}").replace("key", "k{at}").replace("item", "i{at}")
      + "\n"
  }

  labels = "k0, i0, k1, i1, k2, i2"
  source = """
    {tables}func count({labels} string) \{}
    func Play(k0, k1, k2 string) \{ {checks}count({labels}) }
    """

  list = "count plays {labels.replace(",", "")}"
  expect report_on(source, list, flow.Limits { worlds }).starts_with("plays: at most")
}

test "the report says when numbers weren't followed" {
  expect report_on(`func Play() { record("", "") }`, limits: flow.Limits { work: 0 })
    .contains("note: too much work to follow numbers that aren't labels")
}

test "a key that may be outside text is reported as any key" {
  source = `
    package service

    func count(labels map[string]string) {}

    func Fail(isTV bool, err error) {
      labels := make(map[string]string)
      labels["error class"] = "network"
      labels["device"] = "phone"
      if isTV {
        labels["device"] = "tv"
      }
      labels[err.Error()] = "1"
      count(labels)
    }

    func Stop(err error) {
      count(map[string]string{"device": "web", "reason": err.Error()})
    }
    `

  expect report_on(source, "count playback_errors *labels") == `
    playback_errors: unbounded
      device         3 values: "phone", "tv", "web"
      "error class"  2 values: "network", absent
      reason         unbounded, from the result of `err.Error` (p.go:17)
      any key        unbounded, from the result of `err.Error` (p.go:12)
      drop reason and any key to leave at most 3 series

    `
}

test "keys that look alike, or like the report's own rows, are labels of their own" {
  source = `
    package p
    func count(name string, pairs ...string) {}
    func Play(raw string) { count(raw, "the name", "1", "", "2", "any key", "3", "\xfe", "4", "\xff", "5", raw) }
    `

  rows =
    report_on(source, "count $name *pairs").lines().map(line => copy line.trim().cut_text("  ").0)
  expect rows[..8].join("|")
    == "any name passed to count: unbounded|the name|\"\"|\"any key\"|\"the name\"|\u{fffd}|\u{fffd}|any key"
}
