// These tests run the real main on a simulated machine.
import server/scenarios { CommandResult, run_command }

fn with_tool(scene: fn()) {
  files: [(Str, [u8]); 8] = [
    ("good/play.go", `package p; func Play() { Count("tv") }`),
    ("good/count.go", `package p; func Count(device string) {}`),
    ("good/notes.txt", "not Go"),
    ("good/old.go/broken.go", "in another folder"),
    ("bad/play.go", "package p\nvar a, b = c, d"),
    ("list", "Count plays device"),
    ("bad-list", "# plays\nCount"),
    ("empty-list", "# nothing yet"),
  ]

  scenarios.run(main, autostart: false, files: files, scene)
}

test "a folder's Go files are counted" with scenarios {
  with_tool(() => {
    expect run_command("good list") == CommandResult {
      stdout: `
        plays: at most 1 series
          device  1 value: "tv"
          drop device, though no one label saves anything

        note: other packages can call Count, and those calls aren't counted

        `,
    }
  })
}

test "what can't be read or understood gives an error and no number" with scenarios {
  (arguments, exit_code, message) = each(
    ("missing list", 2, "missing: no such file or folder"),
    ("good missing", 2, "missing: no such file or folder"),
    ("good empty-list", 1, "no recorders are listed"),
    (
      "good bad-list",
      1,
      "line 2 of the recorders: expected a function, a metric and then its labels",
    ),
    ("bad list", 1, "play.go:2:12: undefined: c\nseriescount: play.go:2:15: undefined: d"),
  )

  with_tool(() => {
    expect run_command(arguments) == CommandResult { exit_code, stderr: "seriescount: {message}\n" }
  })
}

const late_reader = `
  package p
  func record(device string) {}
  func Play(devices []string) {
    for _, device := range devices {
      if device == "tv" { defer func() { record(device) }() }
    }
  }
  `

test "before Go 1.22, a closure sees the later values of a loop's variable" with scenarios {
  (module, constraint, verdict) = each(
    ("go 1.21", "", "unbounded"),
    ("go 1.9 // old", "", "unbounded"),
    ("", "", "unbounded"),
    ("go 1.24.1", "//go:build go1.18", "unbounded"),
    ("go 1.22", "", "at most 1 series"),
    ("go 1.22rc1", "//go:build !plan9", "at most 1 series"),
    ("go 1.21", "//go:build go1.22", "at most 1 series"),
  )

  (go_mod, source) = ("module p\n\n{module}\n", "{constraint}\n\n{late_reader}")
  files: [(Str, [u8]); 3] = [
    ("p/go.mod", go_mod.bytes),
    ("p/p.go", source.bytes),
    ("list", "record plays device"),
  ]

  scenarios.run(main, autostart: false, files: files, () => {
    expect run_command("p list").stdout.starts_with("plays: {verdict}\n")
  })
}

fn report_on(files: [(Str, Str)], options: Str = "") -> CommandResult {
  var result = CommandResult {}
  scenarios.run(
    main,
    autostart: false,
    files: files.map(((name, text)) => (name, text.bytes)),
    () => { result = run_command("{options} service list") },
  )

  result
}

test "the report names the files that the build leaves out" with scenarios {
  expect report_on([
    (
      "service/service.go",
      `package service; func countStart(device string) {}; func Play() { countStart("tv") }`,
    ),
    (
      "service/prod.go",
      "//go:build prod && !canary\n\n"
        + `package service; func Seen(agent string) { countStart(agent) }`,
    ),
    ("service/tv_windows.go", `package service; func Desktop() { countStart("pc") }`),
    ("service/service_test.go", `package service; func sample() { countStart("test") }`),
    ("service/_draft.go", "not Go yet"),
    ("list", "countStart playback_starts device"),
  ])
    == CommandResult {
      stdout: `
        playback_starts: at most 1 series
          device  1 value: "tv"
          drop device, though no one label saves anything

        note: left out of this build, and not counted: prod.go, tv_windows.go

        `,
    }
}

test "--tags chooses the files, and that note comes last" with scenarios {
  files: [(Str, Str); 4] = [
    (
      "service/service.go",
      `package service; func Start(device string) {}; func Play() { Start("tv") }`,
    ),
    (
      "service/prod.go",
      "//go:build prod && eu\n\n" + `package service; func Mobile() { Start("phone") }`,
    ),
    (
      "service/dev.go",
      "//go:build !prod\n\n" + `package service; func Fake(device string) { Start(device) }`,
    ),
    ("list", "Start playback_starts device"),
  ]

  expect report_on(files, "--tags prod,eu") == CommandResult {
    stdout: `
      playback_starts: at most 2 series
        device  2 values: "phone", "tv"
        drop device to leave at most 1 series

      note: other packages can call Start, and those calls aren't counted
      note: left out of this build, and not counted: dev.go

      `,
  }
}

test "a file's name can't put control characters in the report" with scenarios {
  expect report_on([
    ("service/service.go", "package service; func count() \{}"),
    ("service/a\n\x1b_plan9.go", ""),
    ("list", "count plays"),
  ]).stdout.ends_with("not counted: a\u{fffd}\u{fffd}_plan9.go\n")
}

test "a set that isn't of strings is a mistake in the list" with scenarios {
  expect report_on([
    (
      "service/service.go",
      "package service; func count(device string, weights map[string]int) \{}",
    ),
    ("list", "count playback_starts device *weights"),
  ])
    == CommandResult {
      exit_code: 1,
      stderr: "seriescount: line 1 of the recorders: count: a label set is a map or a list of strings, but weights is map[string]int\n",
    }
}
