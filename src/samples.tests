// Lets a test be written as a piece of Go.
import ./go_source { File, GoSource }
import ./program { Program }
import ./recorders

pub const usual_list = "record plays a b"

// Unless the source has its own package clause, it's put in a library that has `record`.
pub fn lowered(source: Str, list: Str = usual_list) -> Program {
  whole = if source.starts_with("package ") {
    copy source
  } else {
    "package p; {source}\nfunc record(a, b string) \{}"
  }

  GoSource.lower([File { name: "p.go", contents: whole.bytes }], recorders.parse(list), none)
}
