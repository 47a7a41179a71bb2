// Lets a test be written as a piece of Go.
import ./flow { Findings, Limits }
import ./go_source { File, GoSource }
import ./program { Program }
import ./recorders
import ./report
import ./texts { Texts }
import ./worlds { World }

pub const usual_list = "record plays a b"

const importable: List<Text> = [
  "bytes", "encoding/gob", "encoding/json", "errors", "fmt", "log", "log/slog", "maps", "reflect",
  "slices", "sort", "strings", "sync", "time",
]

// Checking a package takes time, so only those that the source names are imported.
pub fn with_imports(source: Str) -> Text {
  used = importable.filter(path => names_package(source, path.cut('/').1 else path))
  used.map(path => "import \"{path}\"; ").join("") + source
}

// The end of a longer name doesn't count, so "slog.Info" doesn't name log.
fn names_package(source: Str, name: Str) -> Bool {
  before_uses = source.split_text("{name}.").list()
  before_uses[..before_uses.size - 1].any(
    before => not (before.bytes.last() is some(byte) and byte.is_letter())
  )
}

expect with_imports("slog.Info(json.Valid)")
  == `import "encoding/json"; import "log/slog"; slog.Info(json.Valid)`

// Unless the source has its own package clause, it's put in a library that has `record`.
pub fn lowered(source: Str, list: Str = usual_list) -> Program {
  whole = if source.starts_with("package ") {
    copy source
  } else {
    "package p; {source}\nfunc record(a, b string) \{}"
  }

  GoSource.lower([File { name: "p.go", contents: whole.bytes }], recorders.parse(list), none, [])
}

// Returns the report, as the command would print it.
pub fn report_on(source: Str, list: Str = usual_list, limits: Limits = Limits {}) -> Text {
  whole = lowered(source, list)
  report.write(whole, recorders.parse(list), flow.analyze(whole, limits))
}

// Returns each combination that may be recorded, in order, as in "phone/h264 tv/*". A star stands
// for unknown text.
pub fn combinations(source: Str, list: Str = usual_list, limits: Limits = Limits {}) -> Text {
  findings = flow.analyze(lowered(source, list), limits)
  spelled(findings, findings.recorded.keys())
}

// Returns what each line of the list records, as in "tv | *".
pub fn by_line(source: Str, list: Str) -> Text {
  findings = flow.analyze(lowered(source, list))
  List.filled_by(list.lines().size, line => spelled(findings, [line])).join(" | ")
}

// Returns the combinations of just these lines of the list.
pub fn spelled(findings: Findings, lines: [Size]) -> Text {
  var found = Set<Text>()
  for line in lines {
    recorded = findings.recorded.get(line) else continue
    for world in worlds.merge(recorded.map(calls => calls.world)) {
      found.extend(spell(world, 0, findings.texts).map(tail => copy tail[1..]))
    }
  }

  found.keys().sorted().join(" ")
}

fn spell(world: World, column: Size, texts: Texts) -> List<Text> {
  if column == world.width() { return [""] }
  if program.has_unknown_text(world.values(column)) {
    return spell(world, column + 1, texts).map(tail => "/*{tail}")
  }

  world.split(column).flat_map(one => {
    text = texts.text(one.values(column).list()[0]).utf8_lossy()
    spell(one, column + 1, texts).map(tail => "/{text}{tail}")
  })
}
