// What a line that names a package variable may have in it, and how it goes with other lines.
import ./counters { declarations, parts, starts_list, with_starts }
import ./go_source { Rejected }
import ./samples { combinations, report_on }

test "counters of one type have their own labels, and one that isn't listed adds none" {
  source = `
    package service

    type counter struct {
      name  string
      total int
    }

    func newCounter(name string) *counter { return &counter{name: name} }

    func (c *counter) inc(values ...string) { c.total++ }

    var (
      starts   = newCounter("playback_starts")
      failures = newCounter("playback_errors")
      stalls   = newCounter("playback_stalls")
      titles   = newCounter("playback_titles")
    )

    func device(agent string) string {
      switch agent {
      case "tv", "phone":
        return agent
      }
      return "other"
    }

    func Play(agent, title string, err error) {
      titles.inc(title)
      if err != nil {
        failures.inc(device(agent), err.Error())
        return
      }
      starts.inc(device(agent))
    }
    `

  list = `
    starts.inc playback_starts device=values[0]
    failures.inc playback_errors device=values[0] kind=values[1]
    stalls.inc playback_stalls device=values[0]
    `

  expect report_on(source, list) == """
    playback_errors: unbounded
      device  3 values: "other", "phone", "tv"
      kind    unbounded, from the result of `err.Error` (p.go:30)
      drop kind to leave at most 3 series

    playback_stalls: never recorded

    playback_starts: at most 3 series
      device  3 values: "other", "phone", "tv"
      drop device to leave at most 1 series

    """
}

test "each counter has its own label set, and an exported type and method bring no note" {
  source = `
    package service

    type Labels map[string]string

    type Counter struct {
      name  string
      total int
    }

    func newCounter(name string) *Counter { return &Counter{name: name} }

    func (c *Counter) Inc(labels Labels) { c.total += len(labels) }

    var (
      starts   = newCounter("playback_starts")
      failures = newCounter("playback_errors")
    )

    func Play(isTV bool, err error) {
      labels := Labels{"device": "phone"}
      if isTV {
        labels["device"] = "tv"
        labels["hdr"] = "yes"
      }
      starts.Inc(labels)
      if err != nil {
        labels["kind"] = err.Error()
        failures.Inc(labels)
      }
    }
    `

  list = `
    starts.Inc playback_starts *labels
    failures.Inc playback_errors *labels
    `

  expect report_on(source, list) == """
    playback_errors: unbounded
      device  2 values: "phone", "tv"
      hdr     2 values: "yes", absent
      kind    unbounded, from the result of `err.Error` (p.go:27)
      drop kind to leave at most 2 series

    playback_starts: at most 2 series
      device  2 values: "phone", "tv"
      hdr     2 values: "yes", absent
      drop device, though no one label saves anything

    """
}

test "counters may share a metric with each other and with a function" {
  source = `
    package service

    type counter struct {
      name  string
      total int
    }

    func newCounter(name string) *counter { return &counter{name: name} }

    func (c *counter) inc(values ...string) { c.total++ }

    var (
      live     = newCounter("playback_starts")
      onDemand = newCounter("playback_starts")
    )

    func countStart(device, region string) {}

    func Play() {
      live.inc("tv", "eu")
      live.inc("tv", "us")
      onDemand.inc("eu", "tv")
      onDemand.inc("apac", "phone")
      countStart("tv", "us")
      countStart("phone", "eu")
    }
    `

  list = `
    live.inc playback_starts device=values[0] region=values[1]
    onDemand.inc playback_starts region=values[0] device=values[1]
    countStart playback_starts device region
    `

  expect report_on(source, list) == `
    playback_starts: at most 4 series
      device  2 values: "phone", "tv"
      region  3 values: "apac", "eu", "us"
      drop region to leave at most 2 series

    `
}

test "a struct, a struct that embeds one and an interface are separate counters" {
  source = `
    package service

    type counter struct{ total int }

    func (c *counter) inc(label string) { c.total++ }

    type timer struct {
      counter
      seconds float64
    }

    type incrementer interface{ inc(label string) }

    var (
      starts counter
      stalls timer
      seeks  incrementer = &counter{}
    )

    func Play(isLong bool) {
      starts.inc("tv")
      stalls.inc("short")
      if isLong {
        stalls.inc("long")
      }
      seeks.inc("back")
      seeks.inc("forward")
      seeks.inc("live")
    }
    `

  list = `
    starts.inc playback_starts device=label
    stalls.inc playback_stalls length=label
    seeks.inc playback_seeks target=label
    `

  expect report_on(source, list) == `
    playback_seeks: at most 3 series
      target  3 values: "back", "forward", "live"
      drop target to leave at most 1 series

    playback_stalls: at most 2 series
      length  2 values: "long", "short"
      drop length to leave at most 1 series

    playback_starts: at most 1 series
      device  1 value: "tv"
      drop device, though no one label saves anything

    `
}

test "a variable's line may take a passed name, while its type's line counts every call" {
  source = `
    package service

    type client struct{ address string }

    func (c *client) count(name, tag string) {}

    var (
      billed = &client{address: "billed"}
      debug  = &client{address: "debug"}
    )

    func Play(isTV bool) {
      if isTV {
        billed.count("playback_starts", "tv")
      } else {
        billed.count("playback_starts", "phone")
      }
      debug.count("playback_starts", "cold")
      debug.count("cache_misses", "cold")
    }
    `

  list = `
    billed.count $name device=tag
    client.count all_tags tag
    `

  expect report_on(source, list) == `
    all_tags: at most 3 series
      tag  3 values: "cold", "phone", "tv"
      drop tag to leave at most 1 series

    playback_starts: at most 2 series
      device  2 values: "phone", "tv"
      drop device to leave at most 1 series

    `
}

test "a variable's line takes no call away from its type's line or an interface's" {
  source = with_starts(each(declarations[..5]), `func Play() { starts.inc("tv") }`)
  other = each("counter.inc", "incrementer.inc")
  list = each("{other} plays\n{starts_list}", "{other} plays label\nstarts.inc plays")
  expect report_on(source, list).starts_with("plays: at most 2 series\n")
  expect report_on(source, "{other} plays label\n{starts_list}")
    .starts_with("plays: at most 1 series\n")
}

test "a variable's line may have a label set, and a list that's passed on" {
  source = `
    type Sink interface{ Count(labels map[string]string); Tag(name string, tags ...string) }
    var starts Sink
    func tag(tags ...string) { starts.Tag("tags", tags...) }
    func Play() { labels := map[string]string{"a": "tv"}; starts.Count(labels); starts.Count(labels); tag("eu") }
    `

  expect combinations(source, "starts.Count plays *labels\nstarts.Tag $name tags[0]")
    == "tags/eu tv"
}

test "a counter that's never used is never recorded" {
  expect report_on(with_starts(each(declarations), ""), starts_list) == "plays: never recorded\n"
}

test "a method that the variable lacks, a local variable and a field are mistakes" {
  source = parts + `
    var starts = newCounter("starts")
    var all struct{ starts *counter; hook func() }
    func Play() { local := starts; local.inc("tv") }
    `

  name =
    each("starts.observe", "starts.name", "local.inc", "all.starts.inc", "all.hook", "Play.inc")
  expect samples.lowered(source, "{name} plays") fails Rejected {
    problems: ["line 1 of the recorders: package p has no function {name}"],
  }
}
