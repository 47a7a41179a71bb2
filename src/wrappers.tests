// A wrapper that only passes a call on leaves the report as it would be without the wrapper.
import ./flow
import ./samples { report_on }

// A sink's parameters, the arguments that pass them on, a line's labels, and some calls.
data Shape { parameters: Text, passed: Text, labels: Text, calls: Text }

const shapes: List<Shape> = [
  Shape {
    parameters: "device, codec string",
    passed: "device, codec",
    labels: "device codec",
    calls: `CALL("starts", "tv", "av1"); CALL("starts", "web", "vp9"); CALL("views", raw, "av1"); CALL("seeks", some, some)`,
  },
  Shape {
    parameters: "labels map[string]string",
    passed: "labels",
    labels: "*labels",
    calls: `m := map[string]string{"a": "tv"}; CALL("starts", m); CALL("views", map[string]string{"b": raw}); CALL("seeks", nil)`,
  },
  Shape {
    parameters: "tags ...string",
    passed: "tags...",
    labels: "*tags",
    calls: `CALL("starts", "a", "tv", "b", some); CALL("starts", "a", "web"); CALL("views", "c", raw); CALL("seeks")`,
  },
  Shape {
    parameters: "tags ...string",
    passed: "tags...",
    labels: "a=tags[0] b=tags[1]",
    calls: `CALL("starts", "tv", some); CALL("starts", "web"); CALL("views", raw, "av1"); CALL("seeks")`,
  },
  Shape {
    parameters: "e event, code int, live bool",
    passed: "e, code, live",
    labels: "e.device code live",
    calls: `CALL("starts", event{"tv"}, 200, true); CALL("starts", event{some}, 404, false); CALL("views", event{raw}, 1, true)`,
  },
]

// Each of these is the body of a wrapper's method. PASS calls `next`, a sink.
const bodies: List<Text> = [
  `next := w.next; return PASS`,
  `for _, next := range w.all { if err := PASS; err != nil { return err } }; return nil`,
  `if w.isOn && name != "debug" { next := w.next; PASS }; return nil`,
  `next := w.next; defer PASS; go func() { PASS }(); return nil`,
  `return forward(w.next, name, PASSED)`,
  `return retry(w.next, 0, name, PASSED)`,
  `if w.parent != nil { return w.parent.METHOD(name, PASSED) }; next := w.next; return PASS`,
]

const template = `
  package main
  type event struct{ device string }
  type sink interface{ METHOD(name string, PARAMETERS) error }
  type printer struct{}
  func (printer) METHOD(name string, PARAMETERS) error { return nil }
  func main() { raw, some := <-make(chan string), "x"; if len(raw) > len(some) { some = "y" }; var to sink = MADE; CALLS }

  `

const wrappers = `
  type wrapper struct{ next sink; all []sink; isOn bool; parent *wrapper }
  func (w wrapper) METHOD(name string, PARAMETERS) error { BODY }
  type outer struct{ next sink }
  func (o *outer) METHOD(name string, PARAMETERS) error { next := o.next; return PASS }
  func forward(next sink, name string, PARAMETERS) error { return PASS }
  func retry(next sink, turn int, name string, PARAMETERS) error {
    if PASS == nil || turn >= 3 { return nil }
    return retry(next, turn+1, name, PASSED)
  }
  `

fn filled(source: Str, shape: Shape, method: Str) -> Text {
  source
    .replace("CALLS", shape.calls.replace("CALL", "to.METHOD"))
    .replace("PASSED", shape.passed)
    .replace("PASS", "next.METHOD(name, {shape.passed})")
    .replace("PARAMETERS", shape.parameters)
    .replace("METHOD", method)
}

test "a wrapper that only passes a call on leaves the report as it was" {
  set_time_limit(120s)
  (shape, owner, method) = (each(shapes), each("sink", "printer"), each("count", "Count"))
  list = "{owner}.{method} $name {shape.labels}"
  made = `&outer{wrapper{next: printer{}, all: []sink{printer{}}, isOn: true}}`
  wrapped = template.replace("MADE", made) + wrappers.replace("BODY", each(bodies))
  bare = template.replace("MADE", "printer\{}")
  expect report_on(filled(wrapped, shape, method), list)
    == report_on(filled(bare, shape, method), list)
}

test "a wrapper that passes a label set on gives no metric another's labels" {
  source = `
    package service

    type sink interface {
      count(name string, labels map[string]string)
    }

    type printer struct{}

    func (printer) count(name string, labels map[string]string) {}

    type wrapper struct{ next sink }

    func (w wrapper) count(name string, labels map[string]string) { w.next.count(name, labels) }

    var to sink = wrapper{printer{}}

    func Play(title string) {
      to.count("starts", map[string]string{"device": "tv"})
      to.count("views", map[string]string{"title": title})
    }
    `

  list = `
    sink.count $name *labels
    `

  expect report_on(source, list) == `
    starts: at most 1 series
      device  1 value: "tv"
      drop device, though no one label saves anything

    views: unbounded
      title  unbounded, from parameter title of Play, which other packages can call (p.go:17)
      drop title to leave at most 1 series

    `
}

test "a list of sinks passes each call on with its own labels" {
  source = `
    package service

    type sink interface {
      count(name, device, codec string)
    }

    type printer struct{}

    func (printer) count(name, device, codec string) {}

    type fanout []sink

    func (f fanout) count(name, device, codec string) {
      for _, s := range f {
        s.count(name, device, codec)
      }
    }

    var to sink = fanout{printer{}, fanout{printer{}}}

    func Play() {
      to.count("starts", "tv", "av1")
      to.count("starts", "phone", "h264")
      to.count("starts", "tv", "h264")
      to.count("stalls", "web", "vp9")
    }
    `

  list = `
    printer.count $name device codec
    `

  expect report_on(source, list) == `
    stalls: at most 1 series
      device  1 value: "web"
      codec   1 value: "vp9"
      drop device, though no one label saves anything

    starts: at most 3 series
      device  2 values: "phone", "tv"
      codec   2 values: "av1", "h264"
      drop device to leave at most 2 series

    `
}

test "a set is lost if a list of sinks may have another package's, which could change it" {
  (way, verdict) = each(
    ("", "at most 1 series"),
    (`func Add(s sink) { all = append(all, s) }`, "unbounded"),
    (`func Add(s any) { all = append(all, s.(sink)) }`, "unbounded"),
    (`func Add(s interface{ Count(map[string]string) }) { all = append(all, s) }`, "unbounded"),
    (
      `func Note[S sink]() { var s S; m := map[string]string{}; s.Count(m); printer{}.Count(m) }`,
      "unbounded",
    ),
    (`func Add[S sink](s S) { all = append(all, s) }`, "unbounded"),
    (
      `type Options struct{ To sink }; func Add(o Options) { all = append(all, o.To) }`,
      "unbounded",
    ),
  )

  source = `
    type sink interface{ Count(labels map[string]string) }
    type printer struct{}
    func (printer) Count(labels map[string]string) {}
    var all = []sink{printer{}}
    func Play() { labels := map[string]string{"a": "tv"}; for _, s := range all { s.Count(labels) } }

    `

  expect report_on(source + way, "printer.Count plays *labels").starts_with("plays: {verdict}")
}

test "a wrapper whose own count keeps growing doesn't use up the limits" {
  source = `
    type sink interface{ count(name string, n int) }
    type wrapper struct{ next sink; total int }
    func (w *wrapper) count(name string, n int) {
      if n > 0 { w.next.count(name, n) }
      w.total++
      w.next.count("calls", w.total)
    }
    func Play(w *wrapper) { w.count("starts", 1) }
    `

  findings = flow.analyze(samples.lowered(source, "sink.count $name"))
  expect findings.blurred.is_empty() and not findings.is_simplified
}

test "a label that's an any is passed on too, unless the wrapper changes it" {
  source = `
    type sink interface{ count(kind, code any) }
    type printer struct{}
    func (printer) count(kind, code any) {}
    type wrapper struct{ next sink }
    func (w wrapper) count(kind, code any) { BODY }
    func Play() { wrapper{printer{}}.count("start", 200); sink(wrapper{}).count("stall", 404) }
    `

  list = "{each("sink", "printer")}.count plays kind code"
  passing = each("", "defer ") + "w.next.count(kind, code)"
  expect samples.combinations(source.replace("BODY", passing), list) == "stall/404 start/200"

  change = each(`code = <-make(chan string)`, `func() { code = <-make(chan string) }()`)
  changed = samples.combinations(source.replace("BODY", "{change}; {passing}"), list)
  expect changed.contains("stall/*") and changed.contains("start/*")
}

test "a wrapper keeps calls apart even if they come from deep in other recursion" {
  steps = List.filled_by(6, at => """
    func step{at}(turn int) \{ if turn == 0 \{ step{at}(turn+1) } else \{ step{at + 1}(0) } }
    """)

  source = `
    type sink interface{ count(a, b string) }
    type wrapper struct{ next sink }
    func (w wrapper) count(a, b string) { w.next.count(a, b) }
    func step6(turn int) { wrapper{}.count("tv", "av1"); wrapper{}.count("web", "vp9") }
    func Play() { step0(0) }

    `

  expect samples.combinations(source + steps.join("\n"), "sink.count plays a b") == "tv/av1 web/vp9"
}
