// Reads a Go package with go/parser and go/types. go_source.go answers the port, by way of the Go
// package in lower/.
import grants
import ./program { Program }
import ./recorders { Recorder }

pub data File { name: Text, contents: List<u8> }

// Each problem begins with its place, if it has one.
pub data Rejected { problems: List<Text> }

pub port GoSource {
  // Lets the Go code read this folder from now on, and returns its path.
  allow(folder: grants.Readable) readonly -> List<u8>

  // Whether `lower` needs the contents of a file of this name. Go leaves some out without opening
  // them.
  is_needed(name: Str, tags: [Text]) readonly -> Bool

  // `goroot` is where Go is installed. Without it, an install that's system-wide is looked for.
  lower(files: [File], recorders: [Recorder], goroot: List<u8>?, tags: [Text]) readonly -> Program
    fails Rejected
}
