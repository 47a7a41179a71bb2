// These tests run the real main on a simulated machine.
import server/scenarios { CommandResult, run_command }

fn with_tool(scene: fn()) {
  files: [(Str, [u8]); 8] = [
    ("good/play.go", `package p; func Play() { Count("tv") }`),
    ("good/count.go", `package p; func Count(device string) {}`),
    ("good/notes.txt", "not Go"),
    ("good/old.go/broken.go", "in another folder"),
    ("bad/play.go", "package p\nvar a, b = c, d"),
    ("list", "Count plays device"),
    ("bad-list", "# plays\nCount"),
    ("empty-list", "# nothing yet"),
  ]

  scenarios.run(main, autostart: false, files: files, scene)
}

test "a folder's Go files are counted" with scenarios {
  with_tool(() => {
    expect run_command("good list") == CommandResult {
      stdout: `
        plays: at most 1 series
          device  1 value: "tv"
          drop device, though no one label saves anything

        note: other packages can call Count, and those calls aren't counted

        `,
    }
  })
}

test "what can't be read or understood gives an error and no number" with scenarios {
  (arguments, exit_code, message) = each(
    ("missing list", 2, "missing: no such file or folder"),
    ("good missing", 2, "missing: no such file or folder"),
    ("good empty-list", 1, "no recorders are listed"),
    (
      "good bad-list",
      1,
      "line 2 of the recorders: expected a function, a metric and then its labels",
    ),
    ("bad list", 1, "play.go:2:12: undefined: c\nseriescount: play.go:2:15: undefined: d"),
  )

  with_tool(() => {
    expect run_command(arguments) == CommandResult { exit_code, stderr: "seriescount: {message}\n" }
  })
}

const late_reader = `
  package p
  func record(device string) {}
  func Play(devices []string) {
    for _, device := range devices {
      if device == "tv" { defer func() { record(device) }() }
    }
  }
  `

test "before Go 1.22, a closure sees the later values of a loop's variable" with scenarios {
  (module, constraint, verdict) = each(
    ("go 1.21", "", "unbounded"),
    ("go 1.9 // old", "", "unbounded"),
    ("", "", "unbounded"),
    ("go 1.24.1", "//go:build go1.18", "unbounded"),
    ("go 1.22", "", "at most 1 series"),
    ("go 1.22rc1", "//go:build !plan9", "at most 1 series"),
    ("go 1.21", "//go:build go1.22", "at most 1 series"),
  )

  (go_mod, source) = ("module p\n\n{module}\n", "{constraint}\n\n{late_reader}")
  files: [(Str, [u8]); 3] = [
    ("p/go.mod", go_mod.bytes),
    ("p/p.go", source.bytes),
    ("list", "record plays device"),
  ]

  scenarios.run(main, autostart: false, files: files, () => {
    expect run_command("p list").stdout.starts_with("plays: {verdict}\n")
  })
}

fn run_on(files: [(Str, Str)], options: Str = "") -> CommandResult {
  var result = CommandResult {}
  scenarios.run(
    main,
    autostart: false,
    files: files.map(((name, text)) => (name, text.bytes)),
    () => { result = run_command("{options} service list") },
  )

  result
}

test "the report names the files that the build leaves out" with scenarios {
  expect run_on([
    (
      "service/service.go",
      `package service; func countStart(device string) {}; func Play() { countStart("tv") }`,
    ),
    (
      "service/prod.go",
      "//go:build prod && !canary\n\n"
        + `package service; func Seen(agent string) { countStart(agent) }`,
    ),
    ("service/tv_windows.go", `package service; func Desktop() { countStart("pc") }`),
    ("service/service_test.go", `package service; func sample() { countStart("test") }`),
    ("service/_draft.go", "not Go yet"),
    ("list", "countStart playback_starts device"),
  ])
    == CommandResult {
      stdout: `
        playback_starts: at most 1 series
          device  1 value: "tv"
          drop device, though no one label saves anything

        note: left out of this build, and not counted: prod.go, tv_windows.go

        `,
    }
}

test "--tags chooses the files, and that note comes last" with scenarios {
  files: [(Str, Str); 4] = [
    (
      "service/service.go",
      `package service; func Start(device string) {}; func Play() { Start("tv") }`,
    ),
    (
      "service/prod.go",
      "//go:build prod && eu\n\n" + `package service; func Mobile() { Start("phone") }`,
    ),
    (
      "service/dev.go",
      "//go:build !prod\n\n" + `package service; func Fake(device string) { Start(device) }`,
    ),
    ("list", "Start playback_starts device"),
  ]

  expect run_on(files, "--tags prod,eu") == CommandResult {
    stdout: `
      playback_starts: at most 2 series
        device  2 values: "phone", "tv"
        drop device to leave at most 1 series

      note: other packages can call Start, and those calls aren't counted
      note: left out of this build, and not counted: dev.go

      `,
  }
}

test "a file's name can't put control characters in the report" with scenarios {
  expect run_on([
    ("service/service.go", "package service; func count() \{}"),
    ("service/a\n\x1b_plan9.go", ""),
    ("list", "count plays"),
  ]).stdout.ends_with("not counted: a\u{fffd}\u{fffd}_plan9.go\n")
}

test "a set that isn't of strings is a mistake in the list" with scenarios {
  expect run_on([
    (
      "service/service.go",
      "package service; func count(device string, weights map[string]int) \{}",
    ),
    ("list", "count playback_starts device *weights"),
  ])
    == CommandResult {
      exit_code: 1,
      stderr: "seriescount: line 1 of the recorders: count: a label set is a map or a list of strings, but weights is map[string]int\n",
    }
}

// Runs the command on a package of one file.
fn run_on_service(source: Str, list: Str) -> CommandResult {
  run_on([("service/service.go", source), ("list", list)])
}

test "values that occur together are followed through a helper and a table, and counted once"
    with scenarios {
  source = `
    package service

    func countStart(device, codec, region string) {}

    var regions = map[string]string{"de": "eu", "fr": "eu", "us": "us"}

    func classify(agent string) (device, codec string) {
      switch agent {
      case "roku", "firetv":
        return "tv", "hevc"
      case "iphone":
        return "phone", "hevc"
      }
      return "web", "h264"
    }

    func Play(agent, country string) {
      device, codec := classify(agent)
      region, ok := regions[country]
      if !ok {
        region = "other"
      }
      countStart(device, codec, region)
    }

    func Resume() { countStart("tv", "hevc", "eu") }
    `

  list = "# function  metric  labels\ncountStart playback_starts device codec region"
  expect run_on_service(source, list) == CommandResult {
    stdout: `
      playback_starts: at most 9 series
        device  3 values: "phone", "tv", "web"
        codec   2 values: "h264", "hevc"
        region  3 values: "eu", "other", "us"
        drop region to leave at most 3 series

      `,
  }
}

test "a metric's name that's outside text is reported apart, and counts toward each known metric"
    with scenarios {
  source = `
    package service

    func count(name, device, title string) {}

    func Play(agent, title, event string) {
      count("starts", "tv", "none")
      count("views", agent, title)
      count(event, "web", "none")
    }
    `

  list = "count $name device title"
  expect run_on_service(source, list) == CommandResult {
    stdout: `
      starts: at most 2 series
        device  2 values: "tv", "web"
        title   1 value: "none"
        drop device to leave at most 1 series

      views: unbounded
        device  unbounded, from parameter agent of Play, which other packages can call (service.go:5)
        title   unbounded, from parameter title of Play, which other packages can call (service.go:5)
        drop device and title to leave at most 1 series

      any name passed to count: unbounded
        the name  unbounded, from parameter event of Play, which other packages can call (service.go:5)
        device    1 value: "web"
        title     1 value: "none"
        drop the name to leave at most 1 series

      `,
  }
}

test "a range check, a remainder and a bool bound their labels" with scenarios {
  source = `
    package service

    func countSegment(status int, rung uint8, cached bool) {}

    func Fetch(status int, rung uint8, cached bool) {
      if status < 200 || status > 599 {
        return
      }
      countSegment(status, rung%4, cached)
    }
    `

  list = "countSegment segments status rung cached"
  expect run_on_service(source, list) == CommandResult {
    stdout: `
      segments: at most 3,200 series
        status  400 values: "200", "201", "202", "203", ...
        rung    4 values: "0", "1", "2", "3"
        cached  2 values: "false", "true"
        drop status to leave at most 8 series

      `,
  }
}

test "an enum is shown with its type's name, and is unbounded if a recorder takes it as an interface"
    with scenarios {
  source = `
    package service

    import "time"

    type live bool

    func (l live) String() string {
      if l {
        return "live"
      }
      return "on demand"
    }

    type netError int

    func (e netError) String() string { return [...]string{"timeout", "reset"}[e] }

    func countDay(day time.Weekday, kind live) {}

    func countError(kind any) {}

    func Play() {
      countDay(time.Sunday, true)
      countDay(time.Saturday, false)
      countError(netError(0))
    }
    `

  list = "countDay days day kind\ncountError errors kind"
  expect run_on_service(source, list) == CommandResult {
    stdout: `
      days: at most 2 series
        day   2 values: "time.Weekday(0)", "time.Weekday(6)"
        kind  2 values: "live(false)", "live(true)"
        drop day, though no one label saves anything

      errors: unbounded
        kind  unbounded, from a call of netError.String that isn't written out (service.go:25)
        drop kind to leave at most 1 series

      `,
  }
}

test "other packages' calls of a wrapper count if only the inner type is listed" with scenarios {
  source = `
    package service

    type sink interface{ Count(device string) }

    type printer struct{}

    func (printer) Count(device string) {}

    type Wrapper struct{ next sink }

    func (w Wrapper) Count(device string) { w.next.Count(device) }

    var to sink = Wrapper{printer{}}

    func Play() { to.Count("tv") }
    `

  list = "printer.Count playback_starts device"
  expect run_on_service(source, list) == CommandResult {
    stdout: `
      playback_starts: unbounded
        device  unbounded, from parameter device of Wrapper.Count, which other packages can call (service.go:11)
        drop device to leave at most 1 series

      `,
  }
}

test "a counter that's encoded and then decoded is a copy" with scenarios {
  source = `
    package service

    import "encoding/json"

    type counter struct{ Name string }

    func (c *counter) inc(label string) {}

    var starts, seeks = &counter{"starts"}, &counter{"seeks"}

    func Play(title string) {
      starts.inc("tv")
      seeks.inc("phone")
      saved, _ := json.Marshal(starts)
      var restored counter
      json.Unmarshal(saved, &restored)
      restored.inc(title)
    }
    `

  list = "starts.inc starts device=label\nseeks.inc seeks device=label"
  expect run_on_service(source, list) == CommandResult {
    stdout: `
      seeks: at most 1 series
        device  1 value: "phone"
        drop device, though no one label saves anything

      starts: unbounded
        device  unbounded, from parameter title of Play, which other packages can call (service.go:11)
        drop device to leave at most 1 series

      `,
  }
}

test "a package that imports more than the standard library is refused" with scenarios {
  source = `
    package service

    import "example.com/metrics"

    func countStart(device string) { metrics.Inc("playback_starts", device) }

    func Play() { countStart("tv") }
    `

  result = run_on_service(source, "countStart playback_starts device")
  expect result.exit_code == 1 and result.stdout == "" and result.stderr.contains("self-contained")
}

test "a list that isn't there is named in the error" with scenarios {
  source = `package service; func countStart(device string) {}; func Play() { countStart("tv") }`
  expect run_on([("service/service.go", source)])
    == CommandResult { exit_code: 2, stderr: "seriescount: list: no such file or folder\n" }
}
