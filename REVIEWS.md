# Reviews

## 2027-01-09, at 9bfbb5c
**Tried,** with the built program: about 110 ways for outside text to reach a counter, a label or a
label set (generics, embedding, interfaces, closures, tables, aliases and the standard library); 30
ways to make two separate counters; odd lists and odd label text; a table of 20,000 rows, and 14 labels
from 300 calls; and about 130 standard packages with variables listed. Nothing panicked. All four bugs
are in lines that name a variable.

### Bug 1. Calls are missed if the counter is in a generic struct's `*T` field
```go
package main

import ("fmt"; "os")

type counter struct{ name string }
func (c *counter) inc(label string) { fmt.Println(c.name, label) }

type ref[T any] struct{ p *T }
func (r ref[T]) get() *T { return r.p }

var starts = &counter{"starts"}
var current = ref[counter]{starts}

func main() {
	starts.inc("tv")
	for _, title := range os.Args[1:] { current.get().inc(title) }
}
```
The list is `starts.inc playback_starts device=label`.

- **Right:** unbounded, by SPEC.md and NOTES.md's rules 1, 2 and 9. `go run . a b c` records four series
  on `starts`. Listing `counter.inc` does give unbounded.
- **Got:** `playback_starts: at most 1 series`, with no note.

It's the same when generic code sets the field and plain code reads it, as with
`func some[T any](p *T) ref[T] { return ref[T]{p} }` and `some(starts).p.inc(title)`.

### Bug 2. Calls are missed on a copy that the standard library makes
Take bug 1's program and list, import reflect, and make the loop's body:
```go
var c counter; reflect.ValueOf(&c).Elem().Set(reflect.ValueOf(*starts)); c.inc(title)
```
- **Right:** unbounded. README.md says "A copy of a counter is the same counter", and assumes nothing
  about reflect. The real run records four series under the name `starts`.
- **Got:** `playback_starts: at most 1 series`, with no note.

It's the same for `var c counter; errors.As(*starts, &c); c.inc(title)`, if `counter` has an `Error` method.

### Bug 3. Separate counters make each other unbounded
```go
package service

type counter struct{ name string }
func (c *counter) Add(label string) {}
func Play(title string) { starts.Add("tv"); titles.Add(title) }
```
The list is `starts.Add starts device=label` and `titles.Add titles title=label`. Add any one of these,
which may have different causes:

a. A write to an unrelated `time.Time`, with time imported. Without `Touch` the report is right.
```go
var all []*counter
func newCounter() *counter { c := &counter{}; all = append(all, c); return c }
var starts, titles = newCounter(), newCounter()

type stamp struct{ time.Time }
var stamps []stamp
func Touch() { stamps[0].Time = time.Now() }
```
With exported `Starts` and `Titles` and no registry, `func Renew(t *time.Time) { *t = time.Now() }` is enough.

b. A helper that sets the variable.
```go
var starts, titles *counter
func define(p **counter) { *p = &counter{} }
func init() { define(&starts); define(&titles) }
```
c. A generic registry that returns what it's given. This also gets a note that other packages can call
`starts.Add` and `titles.Add`, though they can't get either counter.
```go
type registry[T any] struct{ items []T }
func (r *registry[T]) add(v T) T { r.items = append(r.items, v); return v }
var all registry[*counter]
var starts, titles = all.add(&counter{}), all.add(&counter{})
```
d. Names with a prefix, where it's `type counter string` with a value receiver. With `counter("starts")`
and `counter("titles")` the report is right.
```go
const prefix = "playback_"
var starts, titles = counter(prefix + "starts"), counter(prefix + "titles")
```
- **Right:** `starts: at most 1 series`, by the ticket's first "must hold" and NOTES.md's rule 10. None
  of these is in README.md's list of counters that can't be told apart, and it says "Just putting
  counters in a registry doesn't join them".
- **Got:** `starts: unbounded`, with `device` blamed on `parameter title of Play`, and no note that
  counters were joined.

### Bug 4. A variable's line can take minutes where a type's takes under a second
These are folders of Go 1.26's standard library, given as the package.

| Package | List | Took | To compare |
|-|-|-|-|
| math/big | `natFive.String m` | stopped after 7 minutes | its type's line, `nat.String m`, takes 0.4 s |
| text/template | `missingVal.Addr m` | 84 s | `state.errorf m format` takes 0.8 s |
| io, 1,100 lines | `Discard.Write a` and `EOF.Error b` | 57 s | either line alone takes 0.3 s |

- **Right:** a report in seconds, with the note about too many combinations if need be. A service's
  counter could well have a method called `Error`, `Write` or `String`.

### For the owner to decide
README.md or NOTES.md gives all but the last as a limit. The first three give a ceiling that's too low,
with no note.
- **A counter that's rebuilt from another's fields is a new one.** With
  `func (c *counter) by(n int) *counter { return &counter{name: c.name, n: n} }`, the call
  `starts.by(2).inc(title)` isn't counted, though it records outside text under the same name. The report
  said "at most 1 series". Methods such as `With` are often written this way.
- **A go.mod above the package's folder isn't read,** and that's where most are. Under `go 1.21`, closures
  that recorded a loop's variable made 3 series, and the report said "at most 2".
- **A callback that an earlier initializer registered,** as by `log.SetOutput`, may read a variable before
  it's set. That made 2 series, and the report said "at most 1". This should be rare.
- **An exported `$name` recorder that passes its label on under another name,** such as `"audit"`, leaves
  that metric bounded. The note about other packages doesn't say that it covers `audit` too.
- **`$c.name` on a variable's line reads every counter's name.** With `starts.inc $c.name device=…` and
  `titles.inc $c.name title=…`, both metrics got both labels and were unbounded, and there was a third
  with an empty name. That's against the ticket's first "must hold".
- **A generic counter's labels can't be fields of its type argument.** For `starts` of type
  `*counter[startLabels]`, `device=l.device` is refused with "L has no field device". It's an error and
  not a wrong number.

## 2027-01-09, at 9dabf2a
The review above covers lines that name a variable, so this one used lists that name none. The code
hasn't changed, so its bugs still stand.

**Tried,** with the built program: about 100 small packages (changed tables, exposed fields, iterators,
label types, wrappers, loops, and which source is blamed); about 60 large ones, most with label sets; 279
of Go's own packages, with each function listed that takes text or a set; 60 new seeds each for
test/label_sets.py and test/against_go.py; links, pipes, build lines and odd lists; changes of case
against Go's; and repeated runs, which always gave the same report. Nothing panicked, and no outside
text was missed, other than by the limits below.

### Bug 1. Values of two enums are counted as the same, so the ceiling is too low
```go
package main

import "fmt"

type netError int
type drmError int
func (e netError) String() string { return [...]string{"timeout", "reset"}[e] }
func (e drmError) String() string { return [...]string{"expired", "denied"}[e] }

func countNet(kind netError) { fmt.Println("playback_errors", kind) }
func countDRM(kind drmError) { fmt.Println("playback_errors", kind) }

func main() { countNet(0); countNet(1); countDRM(0); countDRM(1) }
```
The list is `countNet playback_errors kind` and `countDRM playback_errors kind`.

- **Right:** at least 4, by NOTES.md's rule 1. The real run records timeout, reset, expired and denied.
  Neither README.md nor NOTES.md says that an enum is taken to be recorded as its number.
- **Got:** `playback_errors: at most 2 series`, with the values `"0", "1"` and no note.

It goes the other way too. If a second recorder takes a string, `countNet(0)` and `count("timeout")` make
one series, and the report says 2, against rule 3.

### Bug 2. A wrapper that only passes a call on gives each metric the others' labels
```go
package main

import ("fmt"; "os")

type sink interface{ count(name string, labels map[string]string) }
type printer struct{}
func (printer) count(name string, labels map[string]string) { fmt.Println(name, labels) }
type wrapper struct{ next sink }
func (w wrapper) count(name string, labels map[string]string) { w.next.count(name, labels) }

func main() {
	var to sink = wrapper{printer{}}
	to.count("starts", map[string]string{"device": "tv"})
	for _, title := range os.Args[1:] { to.count("views", map[string]string{"title": title}) }
}
```
The list is `sink.count $name *labels`.

- **Right:** `starts: at most 1 series`, as in the real run, and as the report says with `next printer`.
  SPEC.md promises the label that's responsible, and `starts` never has a `title`. README.md warns of
  recursive calls and of wrappers that clean up labels, but this program has neither.
- **Got:** `starts: unbounded` and `drop title to leave at most 2 series`, with no note. `views` also
  gains a `device`.

README.md's advice to list the inner type, `printer.count`, gives the same report. It also happens if the
wrapper is never made, with a slice of sinks that passes the call to each, and with ordinary labels.

### Bug 3. A number with a plain range check is called unbounded
Each has `func count(label int) {}` and the list `count m label`.

a. A check against a table's length. `for i := 0; i < len(ladder); i++ { count(i) }` does the same.
```go
var ladder = []int{400, 800, 1600}
func Play(rung int) { if rung >= 0 && rung < len(ladder) { count(rung) } }
```
b. A limit on retries.
```go
func Fetch(try func() error) { n := 0; for try() != nil && n < 20 { n++ }; count(n) }
```
- **Right:** 3 series for a, and 21 for b. README.md says that it follows loops, range checks and literal
  slices that are never changed, and NOTES.md's limit of 16 turns is for text. With `[...]int`, a gives
  3, and with `n < 16`, b gives 17.
- **Got:** `m: unbounded`, with no note. For a it blames `parameter rung of Play`.

### Bug 4. Label sets within the limit of 32 keys can take minutes and gigabytes
Each has `func count(labels map[string]string) {}` and the list `count m *labels`.

a. A copy of a constant map `base` that has 25 entries, from `"k0": "v0"` to `"k24": "v24"`.
```go
func Play() { labels := map[string]string{}; for k, v := range base { labels[k] = v }; count(labels) }
```
That took 92 s, and 13 s with 12 entries. With `maps.Copy` it takes 0.2 s. README.md warns that such a
loop gives a high ceiling, but not that it's slow. The ceiling had 36 digits, where the truth is 1.

b. N exported functions that share N optional keys. Function j starts with an empty map, has
`if has[k] { m["k<k>"] = "y" }` for each k but j, and then calls `count(m)`.

| N | Took | Memory |
|-|-|-|
| 20 | 3.5 s | under 0.3 GB |
| 24 | 85 s | 3.3 GB |
| 26 | I stopped it after 12 s | 5 GB by then |

With 40 functions that each have a random 28 of 32 keys, I stopped it after 150 s.

- **Right:** a report in seconds, with the note about too many combinations if need be.

### Bug 5. A variadic argument that's left out is missed if the list is a slice of another
```go
func count(flags ...bool) { fmt.Println(flags[:min(1, len(flags))]) }
func main() { all := []bool{true, false}; for i := range 3 { count(all[i:]...) } }
```
The list is `count m live=flags[0]`. This should be rare.

- **Right:** 3, since NOTES.md says that an argument that's left out is empty text. The real run records
  three, and `count(true); count(false); count()` is reported as 3.
- **Got:** `m: at most 2 series`, with no note.

### For the owner to decide
The first two give a ceiling that's too low, with no note. The others are needlessly unbounded.
- **A variable that the linker sets can hide a call.** README.md assumes that there are none, but `-X` is
  common. With `var verbose string` and `if verbose != "" { count(title) }`, the report said "at most 1
  series", and a build with `-ldflags "-X main.verbose=1"` recorded every title.
- **A test of `runtime.GOOS` is settled for this machine.** Outside text under
  `if runtime.GOOS == "windows"` wasn't counted on Linux. A file that's left out for its system gets a
  note, but this doesn't, and someone may well run the command on one system and deploy on another.
- **Importing embed makes each package variable with no initializer unbounded,** even an `int` that
  `init` sets to 2, which can't be embedded. Importing unsafe, even just for `unsafe.String`, does the
  same to fields behind pointers. The report says why, but README.md and NOTES.md don't give these rules.
- **A long chain of states is unbounded.** A field that a `switch` moves through 21 constant states was
  reported as one "which keeps changing". With 17 it had a ceiling.
