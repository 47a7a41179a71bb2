// The standard library may copy one counter over another. Each way to copy is tried with each way
// to hand over the place that's copied to.
import ./samples

const parts = `
  type counter struct{ Name string }
  func (counter) inc(label string) {}
  func (c counter) Error() string { return c.Name }
  type timer struct{ counter }
  type gauge struct{ *counter }
  var registry []*counter
  func registered() *counter { c := new(counter); registry = append(registry, c); return c }
  var starts, failures, titles = registered(), registered(), registered()

  `

fn found(source: Str) -> Text {
  list = "starts.inc plays label\nfailures.inc errors label"
  samples.by_line(samples.with_imports(parts + source), list)
}

// Each of these copies `starts` to what the pointer TO points to.
const copiers: List<Text> = [
  `errors.As(*starts, TO)`,
  `errors.As(fmt.Errorf("%w", *starts), TO)`,
  `as := errors.As; as(*starts, TO)`,
  `reflect.ValueOf(TO).Elem().Set(reflect.ValueOf(*starts))`,
  `set := reflect.Indirect(reflect.ValueOf(TO)).Set; set(reflect.ValueOf(*starts))`,
  `each := reflect.ValueOf(map[int]counter{0: *starts}).MapRange(); each.Next(); reflect.ValueOf(TO).Elem().SetIterValue(each)`,
  `saved, _ := json.Marshal(starts); json.Unmarshal(saved, TO)`,
  `var saved bytes.Buffer; gob.NewEncoder(&saved).Encode(any(starts)); gob.NewDecoder(&saved).Decode(TO)`,
]

// Each of these makes the copy, and then records outside text on it.
const receivers: List<Text> = [
  `func Play(raw string) { var c counter; to := &c; COPY; c.inc(raw) }`,
  `func Play(raw string) { var t timer; to := &t.counter; COPY; t.inc(raw) }`,
  `func Play(raw string) { s := new(struct{ c counter }); to := &s.c; COPY; s.c.inc(raw) }`,
  `func Play(raw string) { c := new(counter); fill(c); c.inc(raw) }; func fill(to any) { COPY }`,
  `func Play(raw string) { var c counter; fill(&c); c.inc(raw) }; func fill[T any](to *T) { COPY }`,
  `func Play(raw string) { var c counter; for _, to := range []any{&c} { COPY }; c.inc(raw) }`,
  `func Play(raw string) { var c counter; var m sync.Map; m.Store(0, &c); to, _ := m.Load(0); COPY; c.inc(raw) }`,
]

test "outside text on a copy that the standard library makes is always found" {
  set_time_limit(300s)
  source = each(receivers).replace("COPY", each(copiers).replace("TO", "to"))
  expect found(source).starts_with("* |")
}

test "reflection may copy over a counter by way of anything that has it" {
  set_time_limit(120s)
  (whole, path) = each(
    (`struct{ To *counter }{&c}`, ".Field(0)"),
    (`[]*counter{&c}`, ".Index(0)"),
    (`map[int]any{0: &c}`, ".MapIndex(reflect.ValueOf(0)).Elem()"),
    (`any(chain[int]{Next: &chain[int]{To: &c}})`, ".Field(0).Elem().Field(1)"),
    (`interface{ inc(string) }(outer{To: &c})`, ".Field(1)"),
    (`func() *counter { return &c }`, ".Call(nil)[0]"),
  )

  source = """
    type chain[T any] struct\{ Next *chain[T]; To *counter }
    type outer struct\{ counter; To *counter }
    func Play(raw string) \{
      var c counter
      reflect.ValueOf({whole}){path}.Elem().Set(reflect.ValueOf(*starts))
      c.inc(raw)
    }
    """

  expect found(source).starts_with("* |")
}

test "a copy of one counter, or a call that copies none, leaves the others separate" {
  set_time_limit(120s)
  work = each(
    `var c counter; errors.As(*starts, &c); c.inc("tv")`,
    `var c *counter; errors.As(starts, &c)`,
    `var c counter; reflect.ValueOf(&c).Elem().Set(reflect.ValueOf(*starts)); fmt.Println(failures, titles)`,
    `var c counter; reflect.ValueOf(any(&c)).Elem().Set(reflect.ValueOf(*starts)); fmt.Println(failures, titles)`,
    `var n int; reflect.ValueOf(&n).Elem().Set(reflect.ValueOf(1)); _ = []any{failures, titles}`,
    `reflect.ValueOf(failures).IsNil(); reflect.ValueOf(titles).IsNil(); reflect.DeepEqual(starts, titles)`,
    `saved, _ := json.Marshal(any(raw)); json.Unmarshal(saved, failures); json.Unmarshal(saved, titles)`,
    `json.Marshal(failures); saved, _ := json.Marshal(titles); var v any; json.Unmarshal(saved, &v)`,
  )

  play = `func Play(raw string) { starts.inc("tv"); failures.inc("stall"); titles.inc(raw); WORK }`
  expect found(play.replace("WORK", work)) == "tv | stall"
}

test "a copy that errors.As or reflection makes is the same counter" {
  source = `
    package service

    import (
      "errors"
      "reflect"
    )

    type counter struct{ name string }

    func (c *counter) inc(label string) {}

    type failure struct{ name string }

    func (f failure) inc(label string) {}
    func (f failure) Error() string    { return f.name }

    var starts = &counter{"starts"}
    var failures = failure{"failures"}

    func Play(title string) {
      starts.inc("tv")
      failures.inc("tv")
      var c counter
      reflect.ValueOf(&c).Elem().Set(reflect.ValueOf(*starts))
      c.inc(title)
      var f failure
      errors.As(failures, &f)
      f.inc(title)
    }
    `

  list = `
    starts.inc starts device=label
    failures.inc failures device=label
    `

  expect samples.report_on(source, list) == `
    failures: unbounded
      device  unbounded, from parameter title of Play, which other packages can call (p.go:20)
      drop device to leave at most 1 series

    starts: unbounded
      device  unbounded, from parameter title of Play, which other packages can call (p.go:20)
      drop device to leave at most 1 series

    `
}
