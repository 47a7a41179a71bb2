// These tests call the real Go code, in its sandbox.

fn problems(files: [(Str, Str)], goroot: List<u8>? = none) -> Text {
  sources = files.map(((name, text)) => File { name, contents: text.bytes })
  _ = GoSource.check(sources, goroot) catch e { return e.problems.join("\n") }
  ""
}

test "a package may have several files, and import the standard library" {
  expect problems([
    ("a.go", `package p; import "net/http"; var a http.Header = b`),
    ("b.go", "package p; var b map[string][]string"),
  ]) == ""
}

test "tests, and files that aren't built here, are left out" {
  expect problems([
    ("a.go", "package p"),
    ("a_test.go", "broken"),
    ("a_plan9.go", "broken"),
    ("generate.go", "//go:build ignore\n\npackage main"),
  ]) == ""
}

test "a package that doesn't compile is rejected" {
  expect problems([]) == "the folder has no Go files to build"
  expect problems([("a.go", "package p\nfunc \{")]).starts_with("a.go:2:6: expected")
  expect problems([("a.go", "package p\nvar a = b")]) == "a.go:2:9: undefined: b"
  expect problems([("a.go", "package p"), ("b.go", "package q")]).starts_with("b.go:1:1: package q")
}

test "a package that isn't self-contained is rejected" {
  path = each("example.com/metrics", "C", "shop/cart", "../secret")
  expect problems([("a.go", "package p; import _ \"{path}\"")])
    .contains("only the standard library")
}

test "a missing standard library is reported" {
  expect problems([("a.go", `package p; import _ "fmt"`)], "nowhere".bytes).contains("--goroot")
}
