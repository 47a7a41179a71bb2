// seriescount PACKAGE RECORDERS
//
// Prints how many time series each of a Go package's metrics can have.
import cli
import grants
import io
import ./flow
import ./go_source { File, GoSource }
import ./recorders
import ./report

// Finds a ceiling on the number of series for each metric that a Go package records.
data Options {
  package: cli.File,    // the folder of a package that imports only the standard library
  recorders: cli.File,  // a file with a line for each recorder: FUNCTION METRIC LABEL...
  goroot: cli.File?,    // where Go is installed, if that isn't system-wide
  tags: Text = "",      // the build tags, as for go build -tags
}

Options is cli.Cli {
  package as "PACKAGE", recorders as "RECORDERS", goroot as "--goroot DIR", tags as "--tags A,B"
}

type Failure { exit_code: u8, messages: List<Text> }

// The go command also takes an older form, with spaces between the tags and quotes around them.
fn split_tags(text: Str) -> List<Text> {
  text.split_in(ascii_set(", '\"")).filter(tag => not tag.is_empty()).map(tag => copy tag)
}

// A file that isn't needed is still listed, with no contents, so that the report can name it.
fn read_package(folder: Path, tags: [Text]) -> List<File> {
  var files = List<File>()
  for entry in io.list(folder) {
    if entry.stat.kind is :folder { continue }
    name = entry.name
    contents: List<u8> = if GoSource.is_needed(name, tags) {
      io.read("{folder}/{name}")
    } else {
      []
    }

    files.push(File { name, contents })
  }

  files
}

fn run(options: Options) {
  tags = split_tags(options.tags)
  (files, list) = (
    read_package(options.package.path(), tags),
    io.read_text(options.recorders.path()),
  ) catch e {
    fail Failure { exit_code: 2, messages: [e.unquoted()] }
  }

  listed = recorders.parse(list) catch e {
    fail Failure { exit_code: 1, messages: ["line {e.line} of the recorders: {e.message()}"] }
  }

  if listed.is_empty() {
    fail Failure { exit_code: 1, messages: ["no recorders are listed"] }
  }

  goroot = options.goroot.map(folder => GoSource.allow(grants.readable(folder.path())))
  whole = GoSource.lower(files, listed, goroot, tags) catch e {
    fail Failure { exit_code: 1, messages: e.problems }
  }

  io.write_stdout(report.write(whole, listed, flow.analyze(whole))) catch e {
    fail Failure { exit_code: 3, messages: ["the report is incomplete: {e}"] }
  }
}

fn main() -> u8 {
  options = cli.read<Options>("seriescount") catch e { return cli.report(e) }
  run(options) catch failure {
    for message in failure.messages { io.print_error("seriescount: {message}") }
    return failure.exit_code
  }

  0
}
