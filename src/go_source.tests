// These tests call the real Go code, in its sandbox.
import ./program { Step }
import ./recorders

fn problems(files: [(Str, Str)], goroot: List<u8>? = none) -> Text {
  sources = files.map(((name, text)) => File { name, contents: text.bytes })
  _ = GoSource.lower(sources, [], goroot, []) catch e { return e.problems.join("\n") }
  ""
}

test "a package may have several files, and import the standard library" {
  expect problems([
    ("a.go", `package p; import "net/http"; var a http.Header = b`),
    ("b.go", "package p; var b map[string][]string"),
  ]) == ""
}

test "tests, and files that aren't built here, are left out" {
  expect problems([
    ("a.go", "package p"),
    ("a_test.go", "broken"),
    ("a_plan9.go", "broken"),
    ("generate.go", "//go:build ignore\n\npackage main"),
  ]) == ""
}

test "a package that doesn't compile is rejected" {
  expect problems([]) == "the folder has no Go files to build"
  expect problems([("a.go", "package p\nfunc \{")]).starts_with("a.go:2:6: expected")
  expect problems([("a.go", "package p\nvar a = b")]) == "a.go:2:9: undefined: b"
  expect problems([("a.go", "package p"), ("b.go", "package q")]).starts_with("b.go:1:1: package q")
}

test "a package that isn't self-contained is rejected" {
  path = each("example.com/metrics", "C", "shop/cart", "../secret")
  expect problems([("a.go", "package p; import _ \"{path}\"")])
    .contains("only the standard library")
}

test "a missing standard library is reported" {
  expect problems([("a.go", `package p; import _ "fmt"`)], "nowhere".bytes).contains("--goroot")
}

const declarations = `
  package p
  type event struct { Kind string; *origin }
  type origin struct { region string }
  type Sink interface { Count(name string, tags ...string) }
  type counter struct { name string }
  func (c *counter) add(e event, n int) {}
  type word string
  type labels map[word]word
  func (l labels) send(pairs []word, weights map[string]int, two [2]string, to *labels, all ...any) {}
  func generic[S ~[]T, T ~string, U any](pairs S, other map[T]U, thing U) {}
  var variable func(device string)
  `

fn list_problems(list: Str) -> Text {
  file = File { name: "a.go", contents: declarations.bytes }
  listed = recorders.parse(list)
  _ = GoSource.lower([file], listed, none, []) catch e { return e.problems.join("\n") }
  ""
}

test "a recorder may be a method, and its labels fields or variadic arguments" {
  expect list_problems("counter.add $c.name e.Kind e.region n\nSink.Count $name tags[3]") == ""
}

test "a label set is a map or a list of strings, of any name" {
  line =
    each("Sink.Count $name *tags", "labels.send m *l", "labels.send m *pairs", "generic m *pairs")
  expect list_problems(line) == ""
}

test "a parameter that isn't a map or a list of strings is refused as a set" {
  (function, parameter) = each(
    ("Sink.Count", "name"),
    ("counter.add", "e"),
    ("labels.send", "weights"),
    ("labels.send", "two"),
    ("labels.send", "to"),
    ("labels.send", "all"),
    ("generic", "other"),
    ("generic", "thing"),
  )

  expect list_problems("{function} m *{parameter}").contains("list of strings, but {parameter} is ")
}

test "a recorder that doesn't fit the package is rejected" {
  (line, problem) = each(
    ("missing m", "package p has no function missing"),
    ("variable m device", "package p has no function variable"),
    ("counter.name m", "package p has no function counter.name"),
    ("counter.add m device", "counter.add: it has no parameter device"),
    ("counter.add m *tags", "counter.add: it has no parameter tags"),
    ("counter.add m e.kind", "counter.add: event has no field kind"),
    ("counter.add m n[0]", "counter.add: n isn't variadic"),
    ("counter.add m e", "counter.add: a label is a string, a number or a bool, but this is event"),
    ("Sink.Count m tags", "Sink.Count: tags is variadic, so choose an argument, as in tags[0]"),
  )

  expect list_problems("\n{line}") == "line 2 of the recorders: {problem}"
}

test "a call of a recorder becomes a step that has its labels" {
  source = `package p; func record(n int, kind string) {}; func Play() { record(1, "a" + "b") }`
  listed = recorders.parse("record plays kind")
  lowered = GoSource.lower([File { name: "a.go", contents: source.bytes }], listed, none, [])
  expect lowered.texts == ["".bytes, "ab".bytes]
  expect lowered.functions[2].blocks[0].steps[0]
    == Step { action: :record(0), inputs: [:constant(1)], outputs: [] }
}
