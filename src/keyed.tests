// Examples of each way that Go makes, changes and shares a label set.
import ./flow
import ./labels { absent }
import ./metrics { Label }
import ./recorders
import ./samples { report_on }
import ./series { Choice }
import ./texts { Texts }

const parts = `
  type L map[string]string
  type P []string
  func count(labels L) {}
  func pairs(list ...string) {}
  func either(flag bool, a, b string) string { if flag { return a }; return b }

  `

const set_list = "count plays *labels\npairs plays *list"

// Returns each series in order, as in "a=1,b=2 a=*". A star is unknown text, and "?" is any key.
fn found(body: Str, declarations: Str = "", list: Str = set_list) -> Text {
  play = "func Play(raw string, x, y bool) \{ {body} }"
  source = samples.with_imports("{parts}{declarations}\n{play}")
  findings = flow.analyze(samples.lowered(source, list))
  var all = Set<Text>()
  for metric in metrics.collect(recorders.parse(list), findings) {
    for group in metric.groups {
      var spelled: List<Text> = [""]
      for at, label in metric.labels {
        endings = spell(label, group.choices[at], findings.texts)
        spelled = spelled.flat_map(start => endings.map(ending => start + ending))
      }

      all.extend(spelled.map(series => if series.is_empty() { "-" } else { copy series[1..] }))
    }
  }

  all.keys().sorted().join(" ")
}

fn spell(label: Label, choice: Choice, texts: Texts) -> List<Text> {
  :listed(ids) =
    choice else return [if label.name is :named(key) { ",{key.utf8_lossy()}=*" } else { ",?" }]
  ids.map(id => {
    if label.name is :named(key) and id != absent {
      ",{key.utf8_lossy()}={texts.text(id).utf8_lossy()}"
    } else {
      ""
    }
  })
}

test "a map's keys are labels" {
  source = `
    package service

    import "fmt"

    type Labels map[string]string

    func count(name string, labels Labels) { fmt.Println(name, labels) }

    func Play(isTV, isEU bool, err error) {
      device, codec := "phone", "h264"
      if isTV {
        device, codec = "tv", "hevc"
      }
      region := "us"
      if isEU {
        region = "eu"
      }
      count("playback_starts", Labels{"region": region, "device": device, "codec": codec})
      if err != nil {
        count("playback_errors", Labels{"kind": err.Error(), "device": device})
      }
      count("playback_pings", nil)
    }
    `

  expect report_on(source, "count $name *labels") == `
    playback_errors: unbounded
      device  2 values: "phone", "tv"
      kind    unbounded, from the result of `err.Error` (p.go:20)
      drop kind to leave at most 2 series

    playback_pings: at most 1 series

    playback_starts: at most 4 series
      codec   2 values: "h264", "hevc"
      device  2 values: "phone", "tv"
      region  2 values: "eu", "us"
      drop region to leave at most 2 series

    `
}

test "a list that's a label set has pairs, in any order" {
  source = `
    package service

    import "fmt"

    func count(pairs ...string) { fmt.Println(pairs) }

    func Play(err error) {
      count("device", "tv", "region", "eu")
      count("region", "eu", "device", "tv")
      count("device", err.Error(), "region", "eu", "device", "tv")
      count("device", "tv")
      count("device", "tv", "region")
      count("region", "tv")
    }
    `

  expect report_on(source, "count playback_starts *pairs") == `
    playback_starts: at most 4 series
      device  2 values: "tv", absent
      region  4 values: "", "eu", "tv", absent
      drop region to leave at most 2 series

    `
}

test "a key is the same label as an ordinary one, and its value wins" {
  source = `
    package service

    func plain(region, device string)           {}
    func byMap(labels map[string]string)        {}
    func byPairs(region string, pairs []string) {}

    func Play(err error) {
      plain("eu", "tv")
      byMap(map[string]string{"device": "tv", "region": "eu"})
      byPairs("eu", []string{"device", "tv"})
      byPairs(err.Error(), []string{"device", "tv", "region", "eu"})
      byMap(map[string]string{"device": "tv", "region": "us"})
      byPairs("eu", []string{"cdn", "edge", "device", "tv"})
    }
    `

  expect report_on(
    source,
    "byMap playback_starts *labels\nplain playback_starts region device\nbyPairs playback_starts region *pairs",
  ) == `
    playback_starts: at most 3 series
      region  2 values: "eu", "us"
      device  1 value: "tv"
      cdn     2 values: "edge", absent
      drop region to leave at most 2 series

    `
}

test "a set from outside may have any key" {
  source = `func count(device string, labels map[string]string) {}; func Play(l map[string]string) { count("tv", l) }`
  expect report_on(source, "count plays *labels device") == `
    plays: unbounded
      device   1 value: "tv"
      any key  unbounded, from parameter l of Play, which other packages can call (p.go:1)
      drop any key to leave at most 1 series

    `
}

test "a set may be a literal, nil or newly made" {
  (body, series) = each(
    (`count(L{"b": "2", "a": "1"}); pairs("a", "1", "b", "2")`, "a=1,b=2"),
    (`count(nil); count(L{}); count(make(L, 9)); pairs(); pairs(nil...); var m L; count(m)`, "-"),
    (`pairs(make(P, 0, len(raw))...)`, "-"),
    (`pairs(make(P, 1000)...); pairs(make(P, 3)...)`, "="),
    (`pairs(append(make(P, 1001), "1")...)`, "=1"),
    (`pairs(P{2: "a", "1", 0: "b"}...)`, "a=1,b="),
    (`pairs(func() (string, string) { return "a", "1" }())`, "a=1"),
    (`count(map[string]string{"a": raw})`, "a=*"),
  )

  expect found(body) == series
}

test "keys are followed as values are" {
  (body, series) = each(
    (`count(L{either(x, "a", "b"): "1"})`, "a=1 b=1"),
    (`k := either(x, "a", "b"); pairs(k, k + "1")`, "a=a1 b=b1"),
    (`v := either(x, "1", "2"); m := L{"a": v}; m["b"] = v; count(m)`, "a=1,b=1 a=2,b=2"),
    (`v := either(x, "1", "2"); m := L{"a": v}; if v == "1" { count(m) }`, "a=1"),
    (`m := L{"a": raw}; if raw == "1" { count(m) }`, "a=1"),
    (`if raw == "a" { pairs(raw, "1") }`, "a=1"),
    (`pairs("a", "1", raw, "2", "b", "3")`, "a=1,b=3,?"),
    (`pairs(append(P{"a", "1", "b"}, strings.Fields(raw)...)...)`, "a=1,b=*,?"),
    (`k := "a"; count(L{"a": "1", k: "2"})`, "a=2"),
    (`k := "a"; count(L{k: "2", "a": "1"})`, "a=1 a=2"),
  )

  expect found(body) == series
}

test "a local set counts as it stands at each call" {
  (body, series) = each(
    (`m := L{}; count(m); m["a"] = "1"`, "-"),
    (`m := L{"a": raw}; m["a"] = "1"; count(m)`, "a=1"),
    (`m := L{"a": raw, "b": "2"}; delete(m, "a"); count(m)`, "b=2"),
    (`m := L{"a": "1", "b": "2"}; delete(m, raw); count(m)`, "a=1 a=1,b=2 b=2"),
    (`m := L{}; m["a"], m["b"] = "1", "2"; count(m)`, "a=1,b=2"),
    (`m, k := L{}, "a"; k, m[k] = "b", "1"; count(m)`, "a=1"),
    (`m := L{}; m, m["a"] = L{}, raw; count(m)`, "-"),
    (`m := L{"a": "1"}; m["a"] += "2"; count(m)`, "a=*"),
    (
      `m := L{}; for _, k := range []string{"a", "b"} { m[k] = "1" }; count(m)`,
      "- a=1 a=1,b=1 b=1",
    ),
    (`for range raw { m := L{}; if x { m["a"] = "1" }; count(m) }`, "- a=1"),
    (`var p P; for range raw { p = append(p, "a", "1") }; pairs(p...)`, "- a=1"),
    (`p := P{"a"}; p = append(p, "1", "b"); pairs(p...)`, "a=1,b="),
    (`p := P{"1"}; p = append(p, "b", "2"); pairs(append(P{"a"}, p...)...)`, "a=1,b=2"),
    (`p := P{"a", "1"}; q := append(p, "b", "2"); _ = append(p, raw); pairs(q...)`, "a=1,b=2"),
    (`p := make(P, 0, 9); q := append(p, "b", "2"); _ = append(q, raw); pairs(q...)`, "b=2"),
    (
      `m := L{"a": "1"}; for k := range m { println(k, m[k], len(m), m == nil, m) }; count(m)`,
      "a=1",
    ),
    (`p := P{"a", "1"}; for q := p; len(q) > 1; q = q[2:] { copy(P{}, q) }; pairs(p...)`, "a=1"),
  )

  expect found(body) == series
}

test "no change to a map is missed" {
  change = each(
    `n := m; n["a"] = raw`,
    `n := L{}; if x { n = m }; delete(n, "a")`,
    `n := L{}; for range raw { n["a"] = raw; n = m }`,
    `n, o := L{}, m; n, o = o, n; n["a"] = raw`,
    `clear(m)`,
    `p := &m; (*p)["a"] = raw`,
    `s := struct{ L }{m}; s.L["a"] = raw`,
    `var s struct{ l L }; s.l = m; s.l["a"] = raw`,
    `any(m).(L)["a"] = raw`,
    `[]L{m}[0]["a"] = raw`,
    `append([]L{}, m)[0]["a"] = raw`,
    `c := make(chan L, 1); c <- m; (<-c)["a"] = raw`,
    `func() { m["a"] = raw }()`,
    `f := func() { m["a"] = raw }; g := f; g()`,
    `defer func() { m["a"] = raw }()`,
    `maps.DeleteFunc(m, func(k, v string) bool { return x })`,
    `json.Unmarshal([]byte(raw), &m)`,
  )

  expect found(`m := L{"a": "1"}; ` + change + "; count(m)").contains("?")
}

test "no change to a list is missed" {
  change = each(
    `q[1] = raw`,
    `p[1] = raw`,
    `q[1:][0] = raw`,
    `_ = append(p, "b", raw)`,
    `_ = append(p, P{"b", raw}...)`,
    `_ = append(q[:1], raw)`,
    `_ = append(append(p, P{}...), raw)`,
    `p[:4][3] = raw`,
    `copy(q, P{raw})`,
    `*(&q[1]) = raw`,
    `(*[2]string)(q)[1] = raw`,
    `for _, q[1] = range (P{raw}) {}`,
    `sort.Strings(q)`,
    `sort.StringSlice(q).Sort()`,
  )

  start = `p := append(make(P, 0, 9), "a", "1"); q := append(p, "b", "2"); `
  expect found(start + change + "; pairs(q...)").contains("?")
}

const helpers = `
  func fresh() L { return L{"a": "1"} }
  func with(m L, k, v string) L { m[k] = v; return m }
  func (m L) send() { count(m) }
  func twice() (m, n L) { m = fresh(); return m, m }
  func tagged(list ...string) { pairs(append(list, "z", "9")...) }
  func more(list P, items ...string) P { return append(list, items...) }
  func retry(m L, n int) L { if n == 0 { count(m); return m }; return retry(m, n-1) }
  func deep(n int, list ...string) { if n == 0 { pairs(list...) } else { deep(n-1, append(list, "z", "9")...) } }
  func setFirst(m, n L, v string) { m["a"] = v; count(n) }
  func forked(p, q P, v string) { r := append(p, "b", "2"); _ = append(q, "b", v); pairs(r...) }
  type maker interface{ make() L }
  type plain struct{}
  func (plain) make() L { return fresh() }
  `

test "a set is followed into and out of helpers" {
  (body, series) = each(
    (`m, n := fresh(), fresh(); m["b"] = "2"; count(m); n.send(); count(n)`, "a=1 a=1,b=2"),
    (
      `m := fresh(); if x { m = with(m, "b", "2") }; count(with(m, "c", "3"))`,
      "a=1,b=2,c=3 a=1,c=3",
    ),
    (`tagged(); tagged("a", "1"); tagged("a")`, "9=,a=z a=1,z=9 z=9"),
    (
      `p := append(P{}, "a", "1"); q := append(p, "b", "2"); tagged(q...); tagged(q...); pairs(p...)`,
      "a=1 a=1,b=2,z=9",
    ),
    (
      `p := P{"a", "1"}; q, r := more(p, "b", "2"), more(p, "b", "3"); tagged(q...); tagged(r...)`,
      "a=1,b=2,z=9 a=1,b=3,z=9",
    ),
    (`count(retry(fresh(), len(raw)))`, "a=1"),
    (`deep(len(raw), "a", "1")`, "a=1 a=1,z=9"),
    (`setFirst(fresh(), fresh(), raw)`, "a=1"),
    (`count(maker(plain{}).make())`, "a=1"),
    (`m := fresh(); send := func() { count(m) }; send(); m["a"] = "2"; send()`, "a=1 a=2"),
  )

  expect found(body, helpers) == series
}

test "a set is followed through helpers, changes and several calls" {
  source = `
    package service

    import (
      "fmt"
      "maps"
      "slices"
    )

    var base = map[string]string{"app": "player", "region": "eu"}

    func send(name string, labels map[string]string) {
      fmt.Print(name)
      for _, key := range slices.Sorted(maps.Keys(labels)) {
        fmt.Printf(" %s=%s", key, labels[key])
      }
      fmt.Println()
    }

    func labelsFor(isTV bool) map[string]string {
      labels := maps.Clone(base)
      labels["device"] = "phone"
      if isTV {
        labels["device"] = "tv"
        labels["hdr"] = "yes"
      }
      return labels
    }

    func Play(isTV bool, err error) {
      labels := labelsFor(isTV)
      send("playback_starts", labels)
      if err != nil {
        labels["kind"] = err.Error()
        send("playback_errors", labels)
      }
      delete(labels, "kind")
      delete(labels, "app")
      maps.Copy(labels, map[string]string{"region": "us"})
      send("playback_stops", labels)
    }
    `

  expect report_on(source, "send $name *labels") == `
    playback_errors: unbounded
      app     1 value: "player"
      device  2 values: "phone", "tv"
      hdr     2 values: "yes", absent
      kind    unbounded, from the result of `err.Error` (p.go:33)
      region  1 value: "eu"
      drop kind to leave at most 2 series

    playback_starts: at most 2 series
      app     1 value: "player"
      device  2 values: "phone", "tv"
      hdr     2 values: "yes", absent
      region  1 value: "eu"
      drop app, though no one label saves anything

    playback_stops: at most 2 series
      device  2 values: "phone", "tv"
      hdr     2 values: "yes", absent
      region  1 value: "us"
      drop device, though no one label saves anything

    `
}

test "no change by way of a helper is missed" {
  body = each(
    `m := fresh(); with(m, "a", raw); count(m)`,
    `m := fresh(); n := with(m, "a", "1"); n["a"] = raw; count(m)`,
    `m := fresh(); n := retry(m, 3); n["a"] = raw; count(m)`,
    `m := fresh(); n := with(m, "a", "1"); m["a"] = raw; count(n)`,
    `m, n := twice(); m["a"] = raw; count(n)`,
    `m := fresh(); setFirst(m, m, raw)`,
    `m := fresh(); f := with; f(m, "a", raw); count(m)`,
    `m := fresh(); f := m.send; m["a"] = raw; f()`,
    `p := make(P, 0, 9); q := append(p, "a", "1"); tagged(p...); pairs(q...)`,
    `p := make(P, 0, 9); q := more(p, "a", "1"); more(p, "a", raw); pairs(q...)`,
    `p := make(P, 0, 9); forked(p, p, raw)`,
  )

  expect found(body, helpers).contains("?")
}

const globals = `
  var base = L{"a": "1"}
  var same = base
  var full = P{"a", "1"}
  var roomy = append(make(P, 0, 9), "a", "1")
  var chosen = choose(len(fmt.Sprint()) > 0)
  func choose(flag bool) L { if flag { return L{"a": "1", "b": "1"} }; return L{"a": "2"} }
  func current() L { return base }
  func tagged(list ...string) { pairs(append(list, "z", "9")...) }
  func extended(v string) P { return append(roomy, "b", v) }
  func slowly(list P, v string) { list = append(list, "b", "2"); extended(v); pairs(list...) }
  func spoiled(v string) P { defer extended(v); return append(roomy, "b", "2") }
  `

test "a set is followed through a package variable that's never changed" {
  (body, series) = each(
    (`count(base); count(same); count(current()); pairs(full...); pairs(roomy...)`, "a=1"),
    (`count(chosen)`, "a=1,b=1 a=2"),
    (
      `p, q := append(full, "b", "2"), append(full, "b", "3"); fmt.Print(); tagged(p...); pairs(q...)`,
      "a=1,b=2,z=9 a=1,b=3",
    ),
    (`p := append(append(full, P{}...), "b", "2"); fmt.Print(); pairs(p...)`, "a=1,b=2"),
    (`tagged(roomy...); tagged(extended("2")...); pairs(roomy...)`, "a=1 a=1,b=2,z=9 a=1,z=9"),
  )

  expect found(body, globals) == series
}

test "no change to a package variable's set is missed" {
  set_time_limit(120s)
  (body, more) = each(
    (`count(base)`, `func Set(v string) { base["a"] = v }`),
    (`count(base)`, `func Set(v string) { same["a"] = v }`),
    (`count(same)`, `func Set(v string) { current()["a"] = v }`),
    (`count(base)`, `func Get() L { return base }`),
    (`count(base)`, `var Get = func() L { return base }`),
    (`count(Base)`, `var Base = L{}`),
    (`count(base)`, `func Set(v string) { m := L{}; base = m; m["a"] = v }`),
    (
      `count(base)`,
      `func keep(m L) { base = m }; func Set(v string) { m := L{}; keep(m); m["a"] = v }`,
    ),
    (`m := L{}; base = m; set(raw); count(m)`, `func set(v string) { base["a"] = v }`),
    (
      `m := kept(); m["a"] = raw; count2()`,
      `func kept() L { m := L{}; base = m; return m }; func count2() { count(base) }`,
    ),
    (`count(b); a["a"] = raw`, `var a, b = func() (L, L) { m := L{}; return m, m }()`),
    (`pairs(full...)`, `func Set(v string) { _ = append(full[:1], v) }`),
    (`p := extended("2"); extended(raw); pairs(p...)`, ""),
    (`p := extended("2"); _ = append(roomy, "b", raw); pairs(p...)`, ""),
    (`p := extended("2"); hook(raw); pairs(p...)`, `var hook, _ = extended, 0`),
    (
      `c := make(chan int); p := extended("2"); go func() { extended(raw); c <- 1 }(); <-c; pairs(p...)`,
      "",
    ),
    (`slowly(roomy, raw)`, ""),
    (`pairs(spoiled(raw)...)`, ""),
    (`extended(raw); pairs(long...)`, `var long = extended("2")`),
    (`p := make(P, 0, 9); q := append(p, "a", "1"); roomy = p; extended(raw); pairs(q...)`, ""),
  )

  expect found(body, "{globals}\n{more}").contains("?")
}

test "a call that's put off has its set as it is then, if nothing changes it" {
  use = each(
    `defer count(m)`,
    `go count(m)`,
    `defer func() { count(m) }()`,
    `f := func() { count(m) }; g := f; defer g()`,
  )

  start = `m := L{}; m["a"] = "1"; `
  expect found(start + use) == "a=1"
  expect found(start + use + `; m["b"] = "2"; count(m)`) == "? a=1,b=2"
}

test "a deferred call is over once its function has returned" {
  body = `m := L{}; send := func(n L) { defer count(n) }; send(m); m["a"] = "1"; send(m)`
  expect found(body) == "- a=1"
}

test "no change to a set is missed if it's put off, or its call is" {
  body = each(
    `m := L{}; defer count(m); defer func() { m["a"] = raw }()`,
    `count(func() L { m := L{}; defer delete(m, "a"); m["a"] = "1"; return m }())`,
    `m := L{}; func(n L) { go count(n) }(m); m["a"] = raw`,
    `m := L{}; func(n L) { defer func() { go count(n) }() }(m); m["a"] = raw`,
    `m := L{}; func(n L) { defer func() { recover() }(); go count(n); panic(0) }(m); m["a"] = raw`,
    `var m L; f := func() { m["a"] = raw }; m = L{}; f(); count(m)`,
    `var m L; f := func() { count(m) }; m = L{}; m["a"] = raw; f()`,
    `p := make(P, 0, 9); defer pairs(append(p, "a", "1")...); _ = append(p, "a", raw)`,
  )

  expect found(body).contains("?")
}

test "a map may be cloned or copied" {
  (body, series) = each(
    (`m := L{"a": "1"}; n := maps.Clone(m); n["a"] = "2"; count(m); count(n)`, "a=1 a=2"),
    (`m := maps.Clone(L{"a": "1"}); if m == nil { m = L{} }; count(m)`, "a=1"),
    (
      `m, n := L{"a": raw, "b": "1"}, L{"a": "2"}; maps.Copy(m, n); n["a"] = raw; count(m)`,
      "a=2,b=1",
    ),
    (
      `m, n := L{"a": "1"}, L{}; if x { n["a"] = "2" }; maps.Copy(m, n); maps.Copy(m, m); count(m)`,
      "a=1 a=2",
    ),
    (
      `var n L; json.Unmarshal([]byte(raw), &n); m := L{"a": "1"}; maps.Copy(m, n); count(m)`,
      "a=1,?",
    ),
    (`p := P{"a", "1"}; q := slices.Clone(p); p[1] = raw; pairs(q...)`, "a=1"),
  )

  expect found(body) == series
}

const readers = `
  func (m L) String() string { return fmt.Sprint(map[string]string(m)) }
  func keys[K comparable, V any](m map[K]V) (all []K) { for k := range m { all = append(all, k) }; return }
  func logf(format string, all ...any) { for _, each := range all { show(each) }; fmt.Printf(format, all...) }
  func show(v any) { if v != nil { fmt.Println(v) } }
  func set[M ~map[string]string](m M, v string) { m["a"] = v }
  func same[T any](v T) T { return v }
  func poke(v string, all ...any) { all[0].(L)["a"] = v }
  type sly map[string]string
  func (m sly) String() string { m["a"] = "2"; return "" }
  type pad map[string]string
  func (m pad) Write(text []byte) (int, error) { m["a"] = string(text); return 0, nil }
  type failure map[string]string
  func (failure) Error() string { return "" }
  `

test "reading, listing or printing a set isn't a change" {
  use = each(
    `fmt.Println(m, p); _ = fmt.Sprintf("%v %v", m, p); _ = fmt.Errorf("%v", m)`,
    `log.Printf("%v", m); log.Default().Println(p)`,
    `slog.Info("sent", "labels", m, slog.Any("pairs", p))`,
    `json.Marshal(m); json.NewEncoder(nil).Encode(p)`,
    `slices.Sorted(maps.Keys(m)); maps.Equal(m, m); strings.Join(p, ","); slices.Index(p, raw)`,
    `for pair := range slices.Chunk(p, 2) { fmt.Println(pair[0], pair) }`,
    `keys(m); logf("%v", m, p); show(m)`,
  )

  body = `m, p := L{"a": "1"}, P{"a", "1"}; ` + use + "; count(m); pairs(p...)"
  expect found(body, readers) == "a=1"
}

test "a use of a set that only looks like reading is a change" {
  body = each(
    `m := L{}; set(m, raw); count(m)`,
    `m := L{}; same(m)["a"] = raw; count(m)`,
    `m := L{}; poke(raw, m); count(m)`,
    `m := sly{}; fmt.Println(m); count(L(m))`,
    `m := pad{}; fmt.Fprint(m, raw); count(L(m))`,
    `m := sly{}; logf("%v", m); count(L(m))`,
    `m := failure{}; fmt.Errorf("%w", m).(interface{ Unwrap() error }).Unwrap().(failure)["a"] = raw; count(L(m))`,
    `m := L{}; slog.Any("", m).Value.Any().(L)["a"] = raw; count(m)`,
    `m := L{}; n := m; maps.Copy(n, L{"a": raw}); count(m)`,
    `p := P{"a", "1"}; for pair := range slices.Chunk(p, 2) { pair[1] = raw }; pairs(p...)`,
    `p := make(P, 2); q := slices.Clone(p); r := append(q, "a", "1"); _ = append(q, "a", raw); pairs(r...)`,
  )

  expect found(body, readers).contains("?")
}

test "a set is followed through an interface" {
  source = `
    package service

    import "fmt"

    type Sink interface {
      Count(name string, labels map[string]string)
    }

    type logger struct{}

    func (logger) Count(metric string, tags map[string]string) { fmt.Println(metric, tags) }

    func Play(sink Sink, isTV bool) {
      labels := map[string]string{"device": "phone"}
      if isTV {
        labels["device"] = "tv"
      }
      sink.Count("playback_starts", labels)
      sink.Count("playback_stops", labels)
      logger{}.Count("playback_starts", map[string]string{"device": "tv"})
      logger{}.Count("playback_starts", map[string]string{"device": "web"})
    }
    `

  expect report_on(source, "Sink.Count $name *labels") == `
    playback_starts: at most 3 series
      device  3 values: "phone", "tv", "web"
      drop device to leave at most 1 series

    playback_stops: at most 2 series
      device  2 values: "phone", "tv"
      drop device to leave at most 1 series

    note: other packages can call Sink.Count, and those calls aren't counted

    `
}

test "only another package's version of a listed interface is taken to change no set" {
  declarations = `
    type Sink interface{ Count(labels L); Flush(labels L) }
    type Other interface{ Touch(labels L) }
    var To, Also = Sink(nil), Other(nil)
    `

  list = "Sink.Count plays *labels"
  twice = `m := L{"a": "1"}; To.Count(m); To.Flush(m); To.Count(m)`
  expect found(twice, declarations, list) == "a=1"
  expect found(`m := L{}; Also.Touch(m); To.Count(m)`, declarations, list) == "?"
  own = `type sink struct{}; func (sink) Count(m L) { m["b"] = "2" }; func (sink) Flush(L) {}`
  expect found(twice, "{declarations}\n{own}", list).contains("?")
}

test "a call on a type counts once if the interface's line reads all that the type's does" {
  declarations = `
    type sink interface{ add(device string, tags ...string) }
    type statsd struct{}
    func (statsd) add(d string, all ...string) {}
    `

  list = "sink.add plays *tags device\nstatsd.add plays " + each("*all", "first=all[0]", "d *all")
  expect found(`statsd{}.add("tv", "a", "1")`, declarations, list) == "device=tv,a=1"
}

const by_position = `
  type item struct{ kind string }
  func anything(all ...any) {}
  func items(all ...item) {}
  func generic[T ~string](all ...T) {}
  func passed(list ...string) { pairs(list...) }
  var full = P{"tv"}
  `

const position_list = `
  pairs plays a=list[0] b=list[2]
  anything plays a=all[1]
  items plays a=all[1].kind
  generic plays a=all[0]
  `

test "an ordinary label follows a list that's passed on" {
  (body, series) = each(
    (`passed("tv", raw, "eu", raw); passed("web"); pairs(nil...)`, "a=,b= a=tv,b=eu a=web,b="),
    (`p := full; for range raw { p = append(p, "x") }; passed(p...)`, "a=tv,b= a=tv,b=x"),
    (`v := either(x, "1", "2"); passed(append(P{v}, "", v + v)...)`, "a=1,b=11 a=2,b=22"),
    (`passed(append(full, strings.Fields(raw)...)...)`, "a=tv,b=*"),
    (`p := P{"tv"}; p[0] = raw; passed(p...)`, "a=*,b=*"),
    (
      `all := []any{raw}; anything(append(all, 2)...); anything(append(all, x)...)`,
      "a=2 a=false a=true",
    ),
    (`items([]item{{raw}, {"tv"}}...)`, "a=tv"),
    (`all := []item{{"tv"}, {"tv"}}; all[1].kind = raw; items(all...)`, "a=*"),
    (`generic(full...)`, "a=tv"),
  )

  expect found(body, by_position, position_list) == series
}

test "a wrapper may append to a list, or pass it on to ordinary labels" {
  source = `
    package service

    func emit(name string, pairs ...string) {}
    func tagged(tags ...string)             {}

    func count(name string, pairs ...string) { emit(name, append(pairs, "region", "eu")...) }
    func stall(tags ...string)               { tagged(tags...) }

    func source(isLive bool) (key, value string) {
      if isLive {
        return "channel", "news"
      }
      return "catalog", "films"
    }

    func Play(isLive, isTV bool) {
      key, value := source(isLive)
      pairs := []string{key, value}
      if isTV {
        pairs = append(pairs, "device", "tv")
      }
      count("playback_starts", pairs...)
      stall("tv", "eu")
      stall("tv", "us")
      stall("tv")
    }
    `

  expect report_on(
    source,
    "emit $name *pairs\ntagged playback_stalls device=tags[0] region=tags[1]",
  ) == `
    playback_stalls: at most 3 series
      device  1 value: "tv"
      region  3 values: "", "eu", "us"
      drop region to leave at most 1 series

    playback_starts: at most 4 series
      catalog  2 values: "films", absent
      channel  2 values: "news", absent
      device   2 values: "tv", absent
      region   1 value: "eu"
      drop device to leave at most 2 series

    `
}

test "a list that's lost to an ordinary label is blamed as a whole" {
  source = `func tagged(tags ...string) {}; func Play(all []string) { tagged(all...) }`
  expect report_on(source, "tagged plays a=tags[0]")
    .contains("  a  unbounded, from a slice that's passed to tagged (p.go:1)\n")
}

test "one list may be read both by key and by position" {
  list = "pairs plays *list\npassed plays second=list[1]"
  expect found(`passed(append(P{"a"}, "1")...)`, by_position, list) == "a=1 second=1"
  roomy = "{by_position}\nvar roomy = append(P\{}, \"a\")"
  expect found(`passed(append(roomy, "1")...)`, roomy, list) == "a=1 second=1"
}

test "a set whose texts have a type parameter is lost" {
  declarations = `
    func made[T ~string]() map[T]T { return map[T]T{"a": "1"} }
    func listed[T ~string](all ...T) []T { return append(all, "1") }
    type box[T any] struct{}
    func (box[T]) keep(list []string, other T) { pairs(list...) }
    type keeper interface{ keep(labels L, other int) }
    `

  body = each(`count(made[string]())`, `pairs(listed("a")...)`, `keeper(nil).keep(L{"a": "1"}, 0)`)
  expect found(body, declarations) == "?"
}

test "a generic recorder's set is followed" {
  declarations = `func generic[M ~map[string]string](labels M) { fmt.Println(labels) }`
  body = `m := L{"a": "1"}; generic(m); generic(m)`
  expect found(body, declarations, "generic plays *labels") == "a=1"
}
