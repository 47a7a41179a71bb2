// seriescount PACKAGE RECORDERS
//
// Prints how many time series each of a Go package's metrics can have.
import cli
import grants
import io
import ./flow
import ./go_source { File, GoSource }
import ./recorders
import ./report

// Finds a ceiling on the number of series for each metric that a Go package records.
data Options {
  package: cli.File,    // the folder of a package that imports only the standard library
  recorders: cli.File,  // a file with a line for each recorder: FUNCTION METRIC LABEL...
  goroot: cli.File?,    // where Go is installed, if that isn't system-wide
}

Options is cli.Cli {
  package as "PACKAGE", recorders as "RECORDERS", goroot as "--goroot DIR"
}

type Failure { exit_code: u8, messages: List<Text> }

fn read_package(folder: Path) -> List<File> {
  var files = List<File>()
  for entry in io.list(folder) {
    if entry.stat.kind is not :folder and GoSource.is_needed(entry.name) {
      files.push(File { name: entry.name, contents: io.read("{folder}/{entry.name}") })
    }
  }

  files
}

fn run(options: Options) {
  (files, list) = (
    read_package(options.package.path()),
    io.read_text(options.recorders.path()),
  ) catch e {
    fail Failure { exit_code: 2, messages: [e.unquoted()] }
  }

  listed = recorders.parse(list) catch e {
    fail Failure { exit_code: 1, messages: ["line {e.line} of the recorders: {e.message()}"] }
  }

  if listed.is_empty() {
    fail Failure { exit_code: 1, messages: ["no recorders are listed"] }
  }

  goroot = options.goroot.map(folder => GoSource.allow(grants.readable(folder.path())))
  whole = GoSource.lower(files, listed, goroot) catch e {
    fail Failure { exit_code: 1, messages: e.problems }
  }

  io.write_stdout(report.write(whole, listed, flow.analyze(whole))) catch e {
    fail Failure { exit_code: 3, messages: ["the report is incomplete: {e}"] }
  }
}

fn main() -> u8 {
  options = cli.read<Options>("seriescount") catch e { return cli.report(e) }
  run(options) catch failure {
    for message in failure.messages { io.print_error("seriescount: {message}") }
    return failure.exit_code
  }

  0
}
