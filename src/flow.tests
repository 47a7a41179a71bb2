// Each test is a piece of Go, and every combination that's found for it.
import ./samples { combinations }

test "constants and variables are followed" {
  expect combinations(`
    type codec string
    const best codec = "he" + "vc"
    func Play() {
      var a, b = "tv", string(best)
      var unset string
      record(a, b)
      a, b = b, a
      record(a, b)
      record(unset, b)
    }
    `)
    == "/tv hevc/tv tv/hevc"
}

test "an exported function may be given any text" {
  expect combinations(`func Play(title string) { shown := title; record("tv", shown) }`) == "tv/*"
}

test "a helper is followed separately for each call" {
  expect combinations(`
    func Play(title string) { note(pair("tv", "hevc")); note(pair(title, "h264")) }
    func pair(device, codec string) (a, b string) { a = codec; b = device; return b, a }
    func note(a, b string) { record(a, b) }
    `)
    == "*/h264 tv/hevc"
}

test "a program starts only at init and main" {
  expect combinations(`
    package main
    func record(a, b string) {}
    func Play(device string) { record(device, "") }
    func unused(device string) { record(device, "unused") }
    func init() { Play("first") }
    func init() { Play("second") }
    func main() { Play("tv") }
    `)
    == "first/ second/ tv/"
}

test "a recorder that's exported counts only this package's calls" {
  expect combinations(`func Count(a string) {}; func Play() { Count("tv") }`, "Count plays a")
    == "tv"
}

test "what other packages pass to a recorder may be kept, and reach a call that's counted" {
  (recorder, list) = each(
    (`func Count(a string) { last = a }`, "Count plays a"),
    (`func Count(a string) { keep(a, 2) }`, "Count plays a"),
    (`func Count(a string) { func() { current.kind = a }() }`, "Count plays a"),
    (`func Count(a ...string) { last = a[0] }`, "Count plays a[0]"),
    (`func (p *Player) Count(a string) { p.kind = a }`, "Player.Count plays a"),
    (`func (p *Player) Count(a string) { p.kind = a }`, "sink.Count plays a"),
  )

  declarations = `
    type sink interface{ Count(a string) }
    type Player struct{ kind string }
    var last, current = "", &Player{}
    func keep(s string, n int) { if n > 0 { keep(s, n-1) } else { last = s } }
    func Stop() { record(last + current.kind, "stop") }
    `

  expect combinations("{declarations}\n{recorder}", "{list}\nrecord stops a b") == "*/stop"
}

test "the recorders that an exported one calls count only this package's calls, if they share its metric" {
  source = `
    var last string
    func Count(a string) { last = "set"; note(a) }
    func note(a string) { record(a, last) }
    func Play() { Count("tv") }
    `

  expect combinations(source, "Count plays a\nrecord plays a b") == "tv tv/ tv/set"
  expect combinations(source, "Count plays a\nrecord stops a b") == "*/ */set tv"
}

test "values that are set on the same branch stay together" {
  expect combinations(`
    func Play(isTV bool) {
      device, codec := "phone", "h264"
      if isTV { device = "tv" }
      if device == "tv" { codec = "hevc" }
      record(device, codec)
    }
    `)
    == "phone/h264 tv/hevc"
}

test "testing outside text twice gives the same answer twice" {
  expect combinations(`
    func Play(device string) {
      a, b := "small", "slow"
      if device == "tv" { a = "large" }
      if isTV := !(device != "tv"); isTV { b = "fast" }
      record(a, b)
    }
    `)
    == "large/fast small/slow"
}

test "a switch restricts outside text, unless its default lets it through" {
  expect combinations(`
    func Play(device string) {
      switch device {
      case "tv", "web": record(device, "known")
      case "old": device = "tv"; fallthrough
      case "new": record(device, "renamed"); break; record(device, "never")
      default: record(device, "default")
      }
    }
    `)
    == "*/default new/renamed tv/known tv/renamed web/known"
}

test "a helper's test restricts its caller's variable" {
  expect combinations(`
    func isKnown(device string) bool { return device == "tv" || device == "web" }
    func Play(device string, n int) {
      if isKnown(device) && n > 0 { record(device, "known") }
      if isKnown(device) || n > 0 { record(device, "either") }
    }
    `)
    == "*/either tv/known web/known"
}

test "ruling out a few values, or comparing by order, doesn't restrict outside text" {
  test_of = each(`a != "" && a != "tv"`, `a > "a" && a < "b"`, `a == b`)
  expect combinations("func Play(a, b string) \{ if {test_of} \{ record(a, \"\") } }") == "*/"
}

test "a branch that can't be taken adds nothing" {
  expect combinations(`
    const verbose = false
    func Play(title string, status uint8) {
      if verbose || status > 255 { record(title, "") }
      switch {
      case status >= 200: record("high", "")
      case status >= 210: record(title, "")
      }
    }
    `)
    == "high/"
}

test "past the limit on worlds, combinations are added and none is lost" {
  source = `
    func Play(n int) {
      a, b := "a0", "b0"
      if n == 1 { a, b = "a1", "b1" }
      record(a, b)
    }
    `

  expect combinations(source, limits: Limits { worlds: 1 }) == "a0/b0 a0/b1 a1/b0 a1/b1"
}

test "joined and sliced texts stay with their parts" {
  expect combinations(`
    func Play(region, title string) {
      if region == "eu-west" || region == "us-east" {
        zone := region[3:]
        zone += "!"
        record(region[:2], zone)
      }
      record("title:" + title[:1], "")
    }
    `)
    == "*/ eu/west! us/east!"
}

test "a number or a bool is a label too, and a range check bounds it" {
  source = `
    func count(class int, isRetry bool) {}
    func Fetch(status int, id uint64) {
      if status >= 200 && status < 500 { count(status / 100, status == 429) }
      count(-int(id % 2), false)
    }
    `

  expect combinations(source, "count fetches class isRetry")
    == "-1/false 0/false 2/false 3/false 4/false 4/true"
}

test "a number that isn't checked on both sides is unbounded" {
  source = `func count(n int) {}; func Fetch(status int) { if status > 0 { count(status / 100) } }`
  expect combinations(source, "count fetches n") == "*"
}

test "arithmetic wraps as Go's does" {
  source = `func count(n uint8) {}; func Fetch() { n := uint8(255); n++; count(n - 2) }`
  expect combinations(source, "count fetches n") == "254"
}

const counter = "count turns n"

test "a loop with a fixed end gives just its own numbers" {
  header = each("i := 0; i < 300; i++", "i := 299; i >= 0; i--", "i := range 300")
  found = combinations("func count(n int) \{}; func Run() \{ for {header} \{ count(i) } }", counter)
  expect found == List.filled_by(300, n => "{n}").sorted().join(" ")
}

test "a counter or a text that can grow for ever is unbounded" {
  expect combinations(
    `func count(n int) {}; func Run() { for i := 0; ; i++ { count(i) } }`,
    counter,
  ) == "*"
  growth = each(`s += "x"`, `s += s`, `if n > 0 { s += "x" } else { s += "y" }; n = <-next`)
  source = "func Run(n int, next chan int) \{ s := \"a\"; for \{ {growth}; record(s, \"\") } }"
  expect combinations(source).starts_with("*/")
}

test "a loop of unknown length keeps apart the values that it doesn't change" {
  expect combinations(`
    func Play(isTV bool, n int) {
      device, codec := "phone", "h264"
      if isTV { device, codec = "tv", "hevc" }
      for i := 0; i < n; i++ {
        for j := 0; j < i; j++ { record(device, codec) }
      }
    }
    `)
    == "phone/h264 tv/hevc"
}

test "a value from one turn of a loop reaches the next" {
  expect combinations(`
    func Play(events chan string, done chan bool) {
      state := "idle"
    outer:
      for {
        before := state
        select {
        case event, ok := <-events:
          if !ok || event != "play" { continue outer }
          state = event
        case done <- true: break outer
        default: state = "stalled"; break
        }
        record(before, state)
      }
      record(state, "end")
    }
    `)
    == "idle/end idle/play idle/stalled play/end play/play play/stalled stalled/end stalled/play "
      + "stalled/stalled"
}

test "a loop that takes hundreds of turns to repeat itself loses none of them" {
  source = `
    func count(i, j, k int) {}
    func Run() { for i, j, k := 0, 0, 0; ; i, j, k = (i+1)%7, (j+1)%8, (k+1)%9 { count(i, j, k) } }
    `

  expect combinations(source, "count turns i j k")
    == List.filled_by(7 * 8 * 9, turn => "{turn % 7}/{turn % 8}/{turn % 9}").sorted().join(" ")
}

test "past the limit on worlds, a loop's body runs for the combinations that are added too" {
  source = `func Run() { for a, b := "x", "y"; ; a, b = b, a { record(a, b) } }`
  expect combinations(source) == "x/y y/x"
  expect combinations(source, limits: Limits { worlds: 1 }) == "x/x x/y y/x y/y"
}

test "goto and type switches are followed" {
  expect combinations(`
    func Play(event any) {
      step := "a"
    again:
      switch e := event.(type) {
      case string: record(step, e)
      case int: step = "b"; goto again
      }
    }
    `)
    == "a/* b/*"
}

test "a package's variable has every value that's ever stored in it" {
  expect combinations(`
    var mode, fallback = "auto", "off"
    var previous string
    func Play() { record(mode, previous) }
    func Switch() { previous = mode; mode = fallback }
    `)
    == "auto/ auto/auto auto/off off/ off/auto off/off"
}

test "a variable that outside text can reach is unbounded" {
  source = each(
    `var Mode = "auto"; func Play() { record(Mode, "") }`,
    `var mode, next = "auto", ""; func Play() { record(mode, ""); mode = next }; func Set(s string) { next = s }`,
    `var mode = "auto"; func Play() { record(mode, ""); mode += "x" }`,
    `import _ "embed"; var mode string; func Play() { record(mode, "") }`,
  )

  expect combinations(source) == "*/"
}

const namer = `
  import ("fmt"; "os")
  var _, _ = fmt.Sprint, os.Getenv
  type namer interface{ name() string }
  type config struct{}
  func (config) name() string { return "" }
  func (config) String() string { return "" }
  func (config) Play() { record(region, "") }
  func Play() { config{}.Play() }
  func eu(_ ...string) string { return "eu" }

  `

test "a variable that its own initializer reads may be empty too" {
  source = `
    type early struct{}
    func (early) name() string { return region }
    var region = eu(namer(early{}).name())
    `

  expect combinations(namer + source) == "/ eu/"
}

test "what follows a read of a variable is counted, even if its own initializer reads it" {
  source = `
    package service

    func countTitle(title string) {}

    type namer interface{ name() string }

    type config struct{}

    func (config) name() string { return region }

    var region = pick(config{})

    func pick(from namer) string {
      if known := from.name(); known != "" {
        return known
      }
      return "eu"
    }

    func Play(title string) {
      if region == "eu" {
        countTitle(title)
      }
    }
    `

  expect samples.report_on(source, "countTitle playback_titles title") == `
    playback_titles: unbounded
      title  unbounded, from parameter title of Play, which other packages can call (p.go:20)
      drop title to leave at most 1 series

    `
}

test "a literal that reads its own variable may find the parts that need no call there already" {
  expect combinations(`
    type config struct{}
    func (config) name() string { return regions[0] }
    func pick(from interface{ name() string }) string { return from.name() + "-west" }
    var regions = []string{"eu", pick(config{})}
    func Play(title string) { if regions[1] == "eu-west" { record(title, "") } }
    `)
    == "*/"
}

test "a variable that its own initializer doesn't read gains no empty value" {
  source = each(
    `var region = eu(namer(config{}).name())`,
    `var region = eu(fmt.Sprint(config{}))`,
    `var region = eu(); var other = region + namer(config{}).name()`,
    `var play = Play; var region = eu(os.Getenv("REGION")); func Run() { go apply(play) }; func apply(func()) {}`,
    `type late struct{}; func (late) String() string { return region }; var shown fmt.Stringer = late{}; var region = eu(fmt.Sprint(1))`,
    `type late struct{}; func (late) name() string { region = "eu"; return "" }; var region = eu(namer(late{}).name())`,
    `type late struct{}; func (late) String() string { fmt.Print(); return region }; var region, _ = func() (string, any) { return "eu", late{} }()`,
    `type late struct{}; func (late) name() string { return region }; var region, _ = func() (string, any) { return "eu", namer(late{}).name }()`,
    `type early struct{}; func (early) name() string { return other }; var region, other = func() (string, string) { return "eu", namer(early{}).name() }()`,
  )

  expect combinations(namer + source) == "eu/"
}

test "recursion is followed" {
  expect combinations(`
    func parent(region string) string {
      if region == "paris" { return parent("france") }
      if region == "france" { return "eu" }
      return "other"
    }
    func even(n int, kind string) { record(kind, parent(kind)); if n > 0 { odd(n - 1) } }
    func odd(n int) { even(n - 1, "paris") }
    func Play(n int) { even(n, "first") }
    `)
    == "first/other paris/eu"
}

test "a text that grows by recursion is unbounded" {
  source = `func grow(s string) { record(s, ""); grow(s + "x") }; func Play() { grow("") }`
  expect combinations(source) == "*/"
}

test "past the limit on calls, combinations are added and none is lost" {
  source = `
    func note(a, b string) { record(a, b) }
    func Play() { note("a0", "b0"); note("a1", "b1"); note("a2", "b2") }
    `

  expect combinations(source, limits: Limits { contexts: 1 }) == "a0/b0 a1/b1 a1/b2 a2/b1 a2/b2"
}

test "a struct's fields stay together" {
  expect combinations(`
    type screen struct{ Device string }
    type profile struct { screen; codec string; rate float64 }
    func profileFor(isTV bool) profile {
      if isTV { return profile{screen{"tv"}, "hevc", 1} }
      p := profile{codec: "h264"}
      p.Device = "phone"
      return p
    }
    func Play(isTV bool) {
      p := profileFor(isTV)
      copied := p
      copied.codec = "av1"
      record(p.Device, p.codec)
    }
    `)
    == "phone/h264 tv/hevc"
}

test "a label may be a field of the recorder's argument" {
  source = `
    type tags struct{ device, codec string }
    func count(t tags) {}
    func Play() { count(tags{"tv", "hevc"}); count(tags{device: "web"}) }
    `

  expect combinations(source, "count plays t.device t.codec") == "tv/hevc web/"
}

test "behind a pointer, a private field has what the package writes to it, or nothing" {
  expect combinations(`
    type Session struct{ device, Title string }
    func Open() *Session { return &Session{device: "tv"} }
    func Cast(s *Session) { s.device = "cast" }
    func Stall(s *Session) { record(s.device, s.Title) }
    `)
    == "/* cast/* tv/*"
}

test "outside text is unbounded, however it's written through a pointer" {
  write = each(
    `p := &a.kind; *p = raw`,
    `p := &a; p.kind = raw`,
    `p := &a; *p = box{raw}`,
    `(*twin)(&a).kind = raw`,
    `all := []*box{{raw}}; a = *all[0]`,
    `all := map[int]twin{0: {raw}}; a = box(all[0])`,
    `var all [1]string; some := all[:]; some[0] = raw; a.kind = all[0]`,
    `s := ""; p := &s; *p = raw; a.kind = s`,
  )

  expect combinations("""
    type box struct\{ kind string }
    type twin struct\{ kind string }
    func Play(raw string) \{ a := box\{"safe"}; {write}; record(a.kind, "") }
    """)
    == "*/"
}

test "an enum's String method bounds its label, whatever number it's given" {
  expect combinations(`
    type Device int
    const ( TV Device = iota; Phone )
    func (d Device) String() string {
      switch d { case TV: return "tv"; case Phone: return "phone" }
      return "other"
    }
    func Play(d Device) { record(d.String(), "") }
    `)
    == "other/ phone/ tv/"
}

test "an error stays with the value that it's returned beside" {
  expect combinations(`
    type unknownDevice struct{}
    func (unknownDevice) Error() string { return "" }
    func parse(raw string) (string, error) {
      if raw == "tv" { return raw, nil }
      return raw, unknownDevice{}
    }
    func mustBeWeb(raw string) { if raw != "web" { panic(raw) } }
    func Play(raw, other string) {
      device, err := parse(raw)
      if err != nil { return }
      mustBeWeb(other)
      record(device, other)
    }
    `)
    == "tv/web"
}

test "a call through an interface reaches each method that may answer it" {
  expect combinations(`
    type player interface{ play(codec string) string }
    type tv struct{}
    type box[T any] struct{}
    type other struct{}
    func (tv) play(codec string) string { record("tv", codec); return "a" }
    func (*box[T]) play(codec T) string { record("box", ""); return "b" }
    func (other) play(codec int) string { record("other", ""); return "c" }
    func Play(p player) { record(p.play("hevc"), "result") }
    `)
    == "a/result b/result box/ tv/hevc"
}

test "a recorder may be an interface's method, and variadic" {
  source = `
    type Sink interface{ Count(tags ...any) }
    type narrower interface{ Count(tags ...any) }
    func Play(s Sink, n narrower, tags []any) { s.Count("tv", 2); n.Count("web", true, 3) }
    func Forward(s Sink, tags []any) { s.Count(tags...) }
    `

  list = "Sink.Count plays tags[0] tags[1]"
  expect combinations(source.replace("Forward", "unused"), list) == "tv/2 web/true"
  expect combinations(source, list).starts_with("*/*")
}

test "false is false in generic code too" {
  expect combinations(`
    func once[B ~bool](raw string) { var seen B = false; if !seen { record(raw, "") } }
    func Play(raw string) { once[bool](raw) }
    `)
    == "*/"
}

test "min and max bound a number" {
  source = `func count(n int) {}; func Retry(tries int) { count(max(1, min(tries, 3))) }`
  expect combinations(source, counter) == "1 2 3"
}

test "outside text is unbounded, whichever way it's passed" {
  route = each(
    `f := record; f(raw, "")`,
    `f := kind.note; f(kind(raw))`,
    `f := kind(raw).note; f()`,
    `var k kind; k.set(raw); k.note()`,
    `var w wrapper; w.set(raw); w.note()`,
    `var h holder; h.k.set(raw); h.k.note()`,
    `var n interface{ note() } = kind(raw); n.note()`,
    `record(same(raw), "")`,
    `record(box[string]{raw}.get(), "")`,
    `b := &box[string]{"safe"}; b.put(raw); record(b.v, "")`,
    `record(last("safe", raw), "")`,
    `record(append([]string{}, raw)[0], "")`,
    `record(string([]byte(raw)), "")`,
    `record(any(raw).(string), "")`,
  )

  declarations = `
    type kind string
    func (k *kind) set(s string) { *k = kind(s) }
    func (k kind) note() { record(string(k), "") }
    type wrapper struct{ kind }
    type holder struct{ k kind }
    func same[T any](v T) T { return v }
    type box[T any] struct{ v T }
    func (b box[T]) get() T { return b.v }
    func (b *box[T]) put(v T) { b.v = v }
    func last(all ...string) string { return all[len(all)-1] }
    `

  expect combinations("{declarations}\nfunc Play(raw string) \{ {route} }").starts_with("*/")
}

fn main_with(statements: Str) -> Text {
  `
    package main
    import ("encoding/json"; "fmt"; "sync/atomic")
    func record(a, b string) {}
    type event struct{ Kind string }
    type reporter interface{ Write(kind []byte) (int, error) }
    func (e *event) Write(kind []byte) (int, error) { record(string(kind), "written"); return 0, nil }
    var _, _, _ = json.Valid, fmt.Sprint, atomic.AddInt32
    func main() { e := &event{"stall"}; STATEMENTS; record(e.Kind, "kind") }
    `.replace("STATEMENTS", statements)
}

test "a type that the package keeps to itself has no callers or writers elsewhere" {
  use = each(
    `var r reporter = e; _ = r`,
    `var r reporter; for r = range make(chan *event) { _ = r }`,
  )
  expect combinations(main_with(use)) == "/kind stall/kind"
}

test "once a value reaches another package, its exported fields and methods are open" {
  escape = each(
    `json.Unmarshal(nil, e)`,
    `json.Unmarshal(nil, struct{ *event }{e})`,
    `json.Unmarshal(nil, map[string][]*event{"": {e}})`,
    `var r reporter = e; fmt.Fprint(r)`,
    `var r reporter = e; fmt.Println(r.(error))`,
    `var p atomic.Pointer[event]; p.Store(e)`,
    `c := make(chan any, 1); c <- e`,
    `_ = append([]any{}, e)`,
    `c := make(chan *event, 1); c <- e; var x any; for x = range c { fmt.Println(x) }`,
    `var x any; for _, x = range func(yield func(int, *event) bool) { yield(0, e) } {}; fmt.Println(x)`,
    `var x any; for x = range map[*event]int{e: 0} { fmt.Println(x) }`,
    `var x any; for _, x = range &[1]*event{e} { fmt.Println(x) }`,
  )

  expect combinations(main_with(escape)) == "*/kind */written"
}

test "a closure keeps the variables that it captures together" {
  expect combinations(`
    func Play(raw string, later func(func())) {
      device, codec := raw, "hevc"
      if raw != "tv" { device, codec = "other", "h264" }
      note := func(prefix string) { record(prefix+device, codec) }
      note("")
      go func() { note("go-") }()
      later(func() { record("later-"+device, codec) })
    }
    `)
    == "go-other/h264 go-tv/hevc later-other/h264 later-tv/hevc other/h264 tv/hevc"
}

test "a deferred closure sees later changes, and a deferred call's arguments don't" {
  expect combinations(`
    func Play(work func()) {
      outcome := "failed"
      defer func() { record(outcome, "closure") }()
      defer record(outcome, "argument")
      work()
      outcome = "ok"
    }
    `)
    == "failed/argument failed/closure ok/closure"
}

test "a closure sees a struct that's rebuilt from its own fields" {
  expect combinations(`
    type change struct{ from, to string }
    func Play(raw string) {
      c := change{"none", raw}
      defer func() { record(c.from, "") }()
      c = change{from: c.to, to: "stopped"}
    }
    `)
    == "*/"
}

test "a function that recovers may return early" {
  expect combinations(`
    func named(work func()) (stage string) {
      defer func() { recover() }()
      stage = "started"
      work()
      return "done"
    }
    func unnamed() string { defer quiet(); panic("no") }
    func quiet() { recover() }
    func Play(work func()) { record(named(work), unnamed()) }
    `)
    == "/ done/ started/"
}

test "outside text is unbounded, whenever a closure reads or writes it" {
  route = each(
    `f := func() { record(a, "") }; a = raw; f()`,
    `func() { a = raw }(); record(a, "")`,
    `set := func() { a = raw }; a = "safe"; set(); record(a, "")`,
    `var f func(); a, f = raw, func() { record(a, "") }; f()`,
    `for i := 0; i < 2; i++ { if i == 1 { a = raw; break }; defer func() { record(a, "") }() }`,
    `again: if raw == a + "x" { a = raw + raw + <-c; return }; defer func() { record(a, "") }(); goto again`,
    `record(func() (s string) { defer func() { s = raw }(); return a }(), "")`,
    `func() (s string) { defer func() { record(s, a[:0]) }(); return raw }()`,
    `f := func(s string) { record(s, a[:0]) }; g := f; g(raw)`,
    `var f func(string); f = func(s string) { record(s, a[:0]); f(raw) }; f("safe")`,
    `var f func(); switch { default: a = raw; case keep(&f, func() { record(a, "") }) != nil: }; f()`,
    `var f func(); select { default: a = raw; case <-keep(&f, func() { record(a, "") }): }; f()`,
  )

  keep = `func keep(to *func(), f func()) chan int { *to = f; return nil }`
  source = "{keep}\nfunc Play(raw string, c chan string) \{ a := \"safe\"; {route} }"
  expect combinations(source).starts_with("*/")
}

const imports = `
  import ("errors"; "fmt"; "log"; "os"; "strconv"; "strings")
  var _, _, _, _, _, _ = errors.New, fmt.Sprint, log.Fatal, os.Exit, strconv.Itoa, strings.ToLower
  `

test "the standard library's usual ways to build and check a label are followed" {
  expect combinations(
    imports + `

      var errUnknown = errors.New("unknown device")
      func parse(raw string) (string, error) {
        device := strings.ToLower(strings.TrimSpace(raw))
        if device == "" { return raw, errUnknown }
        if device != "tv" && device != "tv-box" { return raw, fmt.Errorf("bad: %s", raw) }
        return device, nil
      }
      func Play(raw string, status int) {
        device, err := parse(raw)
        if err != nil { log.Fatal(err) }
        if status < 400 || status > 599 { os.Exit(1) }
        isBox := strings.HasSuffix(device, "-box")
        record(strings.ToUpper(device), fmt.Sprintf("%dxx,%v,100%%", status/100, isBox))
        record(strconv.Itoa(len(device)), fmt.Sprint(nil))
      }
      `
  )
    == "2/<nil> 6/<nil> TV-BOX/4xx,true,100% TV-BOX/5xx,true,100% TV/4xx,false,100% "
      + "TV/5xx,false,100%"
}

test "text from the standard library is unbounded, unless it's made of bounded parts" {
  label = each(
    `os.Getenv("REGION")`,
    `os.Args[1]`,
    `strings.ToLower(raw)`,
    `strconv.Itoa(len(raw))`,
    `errors.New(raw).Error()`,
    `fmt.Sprintf("id-%s", raw)`,
    `fmt.Sprintf(raw)`,
    `fmt.Sprintf("extra", raw)`,
    `fmt.Sprintf("%[2]s", "a", raw)`,
    `fmt.Sprint(loud("a"))`,
  )

  expect combinations("""
    {imports}
    type loud string
    func (loud) String() string \{ return os.Args[0] }
    func Play(raw string) \{ record({label}, "") }
    """)
    == "*/"
}

test "a map that's never changed restricts its keys, and keeps them with their items" {
  expect combinations(`
    type profile struct{ codecs []string }
    var profiles = map[string]profile{"tv": {[]string{"hevc", "av1"}}, "phone": {[]string{"h264"}}}
    var isKnown = map[string]bool{"web": true, "old": false}
    var names = map[int]string{1: "one"}
    func Play(device string, n int) {
      if p, ok := profiles[device]; ok {
        for _, codec := range p.codecs { record(device, codec) }
      }
      if isKnown[device] { record(device, names[n]) }
    }
    `)
    == "phone/h264 tv/av1 tv/hevc web/ web/one"
}

test "an array or a slice gives only its items, whatever the index" {
  expect combinations(`
    var devices = [...]string{1: "tv", "web"}
    func Play(i int) {
      codecs := []string{"none", "hevc", "vp" + "9", "unused"}
      record(devices[i], codecs[i])
    }
    `)
    == "/none tv/hevc web/vp9"
}

test "a list of allowed values may be passed to a helper" {
  expect combinations(`
    import "slices"
    var regions = []string{"eu", "us"}
    func oneOf(raw string, allowed ...string) string {
      for _, each := range allowed { if raw == each { return raw } }
      return "other"
    }
    func Play(device, region string) {
      if slices.Contains(regions, region) { record(oneOf(device, "tv"), region) }
      record("any", oneOf(region, regions...))
    }
    `)
    == "any/eu any/other any/us other/eu other/us tv/eu tv/us"
}

test "a call that follows an index may be made even if the index is out of range" {
  source = `
    var names = []string{"a"}
    func note(raw string, i int) string { if i != 0 { record(raw, "") }; return "" }
    func Play(raw string, i int) { _ = names[i] + note(raw, i) }
    `

  expect combinations(source) == "*/"
}

test "a range over just an array's indexes runs even if the array isn't there" {
  expect combinations(`
    import "strconv"
    var rows [][2]string
    func Play() { for i := range rows[0] { record(strconv.Itoa(i), "") } }
    `)
    == "0/ 1/"
}

test "a table that outside text can get into is unbounded" {
  change = each(
    `list[0] = raw`,
    `list = append(list, raw)`,
    `copy(list, []string{raw})`,
    `alias := list; alias[0] = raw`,
    `part := list[:1]; part[0] = raw`,
    `p := &list[0]; *p = raw`,
    `set(list, raw)`,
    `setAll(raw, list)`,
    `func() []string { return list }()[0] = raw`,
    `func() (l []string) { l = list; return }()[0] = raw`,
    `held := []any{list}; held[0].([]string)[0] = raw`,
    `held := []*holder{{list}}; held[0].list[0] = raw`,
    `held := holder{list}; held.set(raw)`,
    `for _, inner := range [][]string{list} { inner[0] = raw }`,
    `inner, _ := map[int][]string{0: list}[0]; inner[0] = raw`,
    `var held any = list; held.([]string)[0] = raw`,
    `list = []string{raw}`,
    `for _, list[0] = range []string{raw} {}`,
  )

  declarations = `
    var list = []string{"safe"}
    type holder struct{ list []string }
    func (h holder) set(s string) { h.list[0] = s }
    func set(l []string, s string) { l[0] = s }
    func setAll(s string, all ...[]string) { all[0][0] = s }
    func Play() { record(list[0], "") }
    `

  expect combinations(declarations) == "safe/"
  expect combinations("{declarations}\nfunc Change(raw string) \{ {change} }") == "*/"
}

test "past the limit on work, only the arithmetic that labels are made of is followed" {
  source = `
    var last int
    func count(n int) {}
    func class(status int) int { return status / 100 }
    func Fetch(status int) {
      if status >= 200 && status < 400 { last = class(status) }
      for _, n := range []int{last + 10} { count(n) }
      if offset := 1; offset + 1 == 3 { count(-1) }
    }
    `

  expect combinations(source, counter) == "10 12 13"
  expect combinations(source, counter, Limits { work: 1 }) == "-1 10 12 13"
}

const event = `
  type Event struct{ Device string }
  var current *Event
  func isKnown(device string) bool { known := device == "tv"; return known }
  func change(raw string) string { current.Device = raw; return "" }
  `

test "a field behind a pointer that has been tested is the same when it's read again" {
  expect combinations(
    event + `

      func Play(e *Event) {
        switch e.Device { case "web", "box": record(e.Device, "switch") }
        if !isKnown(e.Device) { return }
        record(e.Device, "helper")
      }
      `
  ) == "box/switch tv/helper web/switch"
}

test "a tested field isn't the same when it's read again, if anything between may have changed it" {
  use = each(
    `other.Device = raw; record(e.Device, "")`,
    `*other = Event{raw}; record(e.Device, "")`,
    `e = other; record(e.Device, "")`,
    `change(raw); record(e.Device, "")`,
    `record(e.Device, change(raw))`,
    `if raw != "" { run(nil) }; record(e.Device, "")`,
    `<-c; record(e.Device, "")`,
    `_, _ = <-c; record(e.Device, "")`,
    `c <- ""; record(e.Device, "")`,
    `select { case c <- "": if e.Device != "tv" { record(e.Device, "") } }`,
    `for i := 0; i < 2; i++ { if i == 1 { record(e.Device, "") }; change(raw) }`,
    `for range run { if e.Device == "tv" { record(e.Device, ""); break }; return }; record(e.Device, "")`,
    `{ e := other; record(e.Device, "") }`,
    `defer isKnown(change(raw)); record(e.Device, "")`,
    `go isKnown(change(raw)); record(e.Device, "")`,
    `out: for { for range run { if e.Device == "tv" { break out } }; return }; record(e.Device, "")`,
  )

  expect combinations("""
    {event}
    func Play(e, other *Event, raw string, c chan string, run func(func() bool)) \{
      if e.Device != "tv" \{ return }
      {use}
    }
    """)
    == "*/"
}

test "a call that's deferred or started doesn't come between a field's test and its next read" {
  use = each(`defer change(raw)`, `go change(raw)`, `defer func() { change(raw) }()`)
  source =
    "func Play(e *Event, raw string) \{ if e.Device == \"tv\" \{ {use}; record(e.Device, \"\") } }"
  expect combinations("{event}\n{source}") == "tv/"
}
