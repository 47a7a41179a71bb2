# Reviews

## 2027-01-09, at 9bfbb5c
**Tried,** with the built program: about 110 ways for outside text to reach a counter, a label or a
label set (generics, embedding, interfaces, closures, tables, aliases and the standard library); 30
ways to make two separate counters; odd lists and odd label text; a table of 20,000 rows, and 14 labels
from 300 calls; and about 130 standard packages with variables listed. Nothing panicked. All four bugs
are in lines that name a variable.

### Bug 1. Calls are missed if the counter is in a generic struct's `*T` field
```go
package main

import ("fmt"; "os")

type counter struct{ name string }
func (c *counter) inc(label string) { fmt.Println(c.name, label) }

type ref[T any] struct{ p *T }
func (r ref[T]) get() *T { return r.p }

var starts = &counter{"starts"}
var current = ref[counter]{starts}

func main() {
	starts.inc("tv")
	for _, title := range os.Args[1:] { current.get().inc(title) }
}
```
The list is `starts.inc playback_starts device=label`.

- **Right:** unbounded, by SPEC.md and NOTES.md's rules 1, 2 and 9. `go run . a b c` records four series
  on `starts`. Listing `counter.inc` does give unbounded.
- **Got:** `playback_starts: at most 1 series`, with no note.

It's the same when generic code sets the field and plain code reads it, as with
`func some[T any](p *T) ref[T] { return ref[T]{p} }` and `some(starts).p.inc(title)`.

### Bug 2. Calls are missed on a copy that the standard library makes
Take bug 1's program and list, import reflect, and make the loop's body:
```go
var c counter; reflect.ValueOf(&c).Elem().Set(reflect.ValueOf(*starts)); c.inc(title)
```
- **Right:** unbounded. README.md says "A copy of a counter is the same counter", and assumes nothing
  about reflect. The real run records four series under the name `starts`.
- **Got:** `playback_starts: at most 1 series`, with no note.

It's the same for `var c counter; errors.As(*starts, &c); c.inc(title)`, if `counter` has an `Error` method.

### Bug 3. Separate counters make each other unbounded
```go
package service

type counter struct{ name string }
func (c *counter) Add(label string) {}
func Play(title string) { starts.Add("tv"); titles.Add(title) }
```
The list is `starts.Add starts device=label` and `titles.Add titles title=label`. Add any one of these,
which may have different causes:

a. A write to an unrelated `time.Time`, with time imported. Without `Touch` the report is right.
```go
var all []*counter
func newCounter() *counter { c := &counter{}; all = append(all, c); return c }
var starts, titles = newCounter(), newCounter()

type stamp struct{ time.Time }
var stamps []stamp
func Touch() { stamps[0].Time = time.Now() }
```
With exported `Starts` and `Titles` and no registry, `func Renew(t *time.Time) { *t = time.Now() }` is enough.

b. A helper that sets the variable.
```go
var starts, titles *counter
func define(p **counter) { *p = &counter{} }
func init() { define(&starts); define(&titles) }
```
c. A generic registry that returns what it's given. This also gets a note that other packages can call
`starts.Add` and `titles.Add`, though they can't get either counter.
```go
type registry[T any] struct{ items []T }
func (r *registry[T]) add(v T) T { r.items = append(r.items, v); return v }
var all registry[*counter]
var starts, titles = all.add(&counter{}), all.add(&counter{})
```
d. Names with a prefix, where it's `type counter string` with a value receiver. With `counter("starts")`
and `counter("titles")` the report is right.
```go
const prefix = "playback_"
var starts, titles = counter(prefix + "starts"), counter(prefix + "titles")
```
- **Right:** `starts: at most 1 series`, by the ticket's first "must hold" and NOTES.md's rule 10. None
  of these is in README.md's list of counters that can't be told apart, and it says "Just putting
  counters in a registry doesn't join them".
- **Got:** `starts: unbounded`, with `device` blamed on `parameter title of Play`, and no note that
  counters were joined.

### Bug 4. A variable's line can take minutes where a type's takes under a second
These are folders of Go 1.26's standard library, given as the package.

| Package | List | Took | To compare |
|-|-|-|-|
| math/big | `natFive.String m` | stopped after 7 minutes | its type's line, `nat.String m`, takes 0.4 s |
| text/template | `missingVal.Addr m` | 84 s | `state.errorf m format` takes 0.8 s |
| io, 1,100 lines | `Discard.Write a` and `EOF.Error b` | 57 s | either line alone takes 0.3 s |

- **Right:** a report in seconds, with the note about too many combinations if need be. A service's
  counter could well have a method called `Error`, `Write` or `String`.

### For the owner to decide
README.md or NOTES.md gives all but the last as a limit. The first three give a ceiling that's too low,
with no note.
- **A counter that's rebuilt from another's fields is a new one.** With
  `func (c *counter) by(n int) *counter { return &counter{name: c.name, n: n} }`, the call
  `starts.by(2).inc(title)` isn't counted, though it records outside text under the same name. The report
  said "at most 1 series". Methods such as `With` are often written this way.
- **A go.mod above the package's folder isn't read,** and that's where most are. Under `go 1.21`, closures
  that recorded a loop's variable made 3 series, and the report said "at most 2".
- **A callback that an earlier initializer registered,** as by `log.SetOutput`, may read a variable before
  it's set. That made 2 series, and the report said "at most 1". This should be rare.
- **An exported `$name` recorder that passes its label on under another name,** such as `"audit"`, leaves
  that metric bounded. The note about other packages doesn't say that it covers `audit` too.
- **`$c.name` on a variable's line reads every counter's name.** With `starts.inc $c.name device=…` and
  `titles.inc $c.name title=…`, both metrics got both labels and were unbounded, and there was a third
  with an empty name. That's against the ticket's first "must hold".
- **A generic counter's labels can't be fields of its type argument.** For `starts` of type
  `*counter[startLabels]`, `device=l.device` is refused with "L has no field device". It's an error and
  not a wrong number.
