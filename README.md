# seriescount

A service pays for every different combination of labels on its metrics, and each of those is a time
series. This command reads the service's Go source, and prints a ceiling on the number of series that
each metric can have, with the label that's most worth dropping. If a metric has no ceiling, it names the
label that's responsible, and says where that label's text comes from.

## Running it
You give it a Go package, and a list of the functions that record metrics, which are called recorders.
Building it needs Stet, Go 1.24 or later, and a C compiler. The list in example/recorders.txt is:

    # function  metric           labels
    countStart  playback_starts  device codec region
    countError  playback_errors  device kind

To get a report on the package in example/playback, run these from the top of this project:

    stet build
    tmp/main example/playback example/recorders.txt

The second command prints:

    playback_errors: unbounded
      device  3 values: "other", "phone", "tv"
      kind    unbounded, from the result of `err.Error` (playback.go:43)
      drop kind to leave at most 3 series

    playback_starts: at most 20 series
      device  3 values: "other", "phone", "tv"
      codec   3 values: "av1", "h264", "hevc"
      region  4 values: "apac", "eu", "other", "us"
      drop region to leave at most 5 series

The second ceiling is 20 and not 36, because only five pairs of device and codec occur together.

The package has to be one folder that imports only the standard library. That library's source is read
from a system-wide install of Go, so add `--goroot DIR` for any other. Files are chosen as `go build`
would on this machine, and `--tags a,b` works as `go build -tags a,b` does. If you move tmp/main, keep
tmp/main.foreign beside it.

The exit code is 0 after a report, even of an unbounded metric. It's 1 if the package or the list has a
mistake, 2 if either can't be read, and 3 if the report couldn't be written.

## What's proved, and what's only tested
**The counting is proved.** Once a metric's combinations have been found, its ceiling is exactly the
number of different ones, and never exceeds the product of its labels' separate value counts. If it has a
ceiling, dropping another label would save no more than dropping the one that's advised.

**Finding the combinations is only tested,** though some of its steps are proved to lose none. So it's
only tested that a service never emits more than its ceiling, and that outside text is always found.
The tests compare reports with real runs of random Go programs.
[The proofs and tests in detail](#the-proofs-and-tests-in-detail) has the full account.

## The list of recorders
Each line has a function or a method, its metric, and its labels. `#` begins a comment.

    countStart    playback_starts  device codec region
    Player.stall  playback_stalls  device=p.device kind=event.Kind
    Sink.Count    $name            device=tags[0] region=tags[1]
    send          $name            *labels
    seeks.inc     playback_seeks   device=values[0]

A label is a parameter or the receiver, a field of one, or one variadic argument, and may be renamed
with `=`. `$name` takes the metric's name from a parameter. `*labels` says that a parameter is
[a label set](#label-sets). The name before a dot is a type, [an interface](#interfaces-and-wrappers),
or a package variable that holds [one counter](#a-line-for-one-counter).

If a metric has several recorders, it has all of their labels. A label that one of them lacks is "absent"
there, which is a value of its own.

## What it follows
It follows constants, branches, loops, helpers, structs, closures, defer and the package's variables,
range checks and arithmetic on integers, and literal maps, slices and arrays that are never changed.
Of the standard library it follows `strconv.Itoa`, `FormatInt`, `FormatUint` and `FormatBool`, plain
uses of `fmt.Sprintf` and `Sprint`, `slices.Contains`, and `strings.ToLower`, `ToUpper`, `TrimSpace`,
`HasPrefix`, `HasSuffix` and `Contains`.

Anything else counts as outside text, which may have any value, so a label can be called unbounded when
it isn't. That includes what passes through a channel, a map or slice that changes, a function value, a
type parameter or an exported interface method. The report says where. To bound such a label, pass it
through a `switch` or a table before it's recorded.

## When a ceiling can be too low
The report has a note when it leaves out either of these:
- Other packages' calls of a recorder don't count toward its own metric. If a `$name` recorder calls
  another with a different name, they're missed there too, which the note doesn't say.
- Files that the build leaves out, for their build line or for a system or a processor in their name,
  aren't counted and needn't compile. The report's last line names them.

There's no note for any of these:
- Tests, and files whose names begin with `.` or `_`, are never counted.
- A test of the operating system is settled for this machine, so calls under
  `if runtime.GOOS == "windows"` aren't counted on Linux.
- A counter that's rebuilt from another's fields, as in `&counter{name: c.name}`, is a new one, so its
  calls aren't counted on the first. So is one that's worked out from another's text or number.
- A `...bool` argument that's left out is missed if a slice of a list is passed, as in `count(all[i:]...)`.

A ceiling also rests on these assumptions, which aren't checked:
- There are no data races, and no variable is set by the linker or through package unsafe.
- No variable is read before its initializer has run, except by that initializer. Even that read is missed
  if it's in a callback that an earlier initializer registered as a side effect, as with `log.SetOutput`.
- If go.mod isn't in the package's own folder, its `go` line says 1.22 or later.
- No label changes the case of a letter that's newer than your Go's version of Unicode.
- Other packages don't put one exported counter in another's variable, or in any other way put one counter
  in place of another.
- Another package's function makes a new counter if its name begins with `New`, as `expvar.NewMap` does.
- A slog handler doesn't change a label set, and nor does any method of another package's version of a
  listed interface. That covers the interface that a listed variable gets its method from.

## When a ceiling can be too high
These can make a label unbounded when it isn't:
- If the package imports embed, any package variable with no initializer may hold anything.
- If it imports unsafe, any field that's behind a pointer may hold anything.
- A variable or a field that goes through more than about 16 values, each of which leads to the next, is
  taken to keep changing. So is text that's still gaining values after 16 turns of a loop.
- A number is called unbounded if it's checked against a constant slice's length, or counted up past about
  16 in a loop with an unknown end.

Fields behind pointers, variables that functions share, and the arguments that a recursive call changes
are each followed separately, so combinations of them may be counted that never occur. Such a field may
always be empty. So may a variable that its own initializer can read by way of an interface's method,
directly or through other variables' initializers. The report has a note if a package was too large to
follow in full detail. Wrappers, counters and label sets have more such limits, in their sections below.

## When it can be slow
- Label sets can take minutes and gigabytes, as when `range` copies a constant map of 25 entries.
- A variable's line can take minutes if its method has a common name, such as `Error` or `String`.

## Less usual cases
Read these sections if your package has such a case. NOTES.md has the finest points.

### Enums
The list can't say how a recorder writes an enum, so there's one rule. If a label is a number or a
boolean whose type has a `String` or `Error` method, its values differ from those of every other type.
They're always shown with the type's name, as `"netError(0)"` or `"time.Month(1)"`. Other values, and
passed metric names, go by their plain text, so the number 200 and the string "200" are one value.

### Interfaces and wrappers
A recorder may be an interface's method. That method of each of the package's types that satisfies
the interface, itself or by its pointer, is then the same recorder, however it's called. So is a
method that such a type gets by embedding, at any depth, even when it's called on a value that's
embedded in nothing. A look-alike that no satisfying type gets, such as one that the outer type
overrides, records nothing. Labels and a passed name go by their position in the interface's
parameters, whatever the type calls its own.

You may list the type's method as well. If both lines have the same metric, and one takes all the
arguments that the other does, a call on the type counts once.

A wrapper or a list of sinks that only passes calls on keeps each call's name and labels together,
whether the interface or the inner type is listed. What goes through a function value or a channel on
the way is outside text, and so is an `any` that goes through a helper or a closure. Wrappers that change
a name or a label may mix it with other calls'.

A wrapper that satisfies the interface and cleans up labels is counted by what it's given, as well
as by what it passes on, and may be reported as unbounded. To count only what it passes on, list the
inner type's method instead of the interface's.

### Recorders that other packages can call
If other packages can call a recorder, their calls don't count toward its own metric, directly or
through any recorder that it reaches, and the report has a note. So an exported wrapper stays bounded.
Toward every other metric they count, as if it were called with anything. That goes for a method
that's a recorder because of a listed interface too.

Which metric is a recorder's own goes by the list, and one with several lines owns each one's. Two
lines have the same metric if they name the same one, or if both take a passed name. A `$name` line and
one that names its metric never have the same one, even if the names turn out the same.

### A line for one counter
If counters of one type are kept in package variables, you can list them one by one:

    starts.inc    playback_starts  device=values[0]
    failures.inc  playback_errors  device=values[0] kind=values[1]

The variable may be a pointer, a struct, an interface or anything else that has the method, even by
embedding. Local variables and fields can't be listed. If another line covers the same call, such as the
type's or an interface's, both lines count it.

The line counts each call that may be made on the variable's counter, by any name: through another
variable, a helper, a field, an interface or generic code. A copy of a counter is the same counter, even
one that the standard library makes, and so is a struct that gets a listed method by embedding it. One
that's [rebuilt from its fields](#when-a-ceiling-can-be-too-low) isn't. Each call of a constructor can make
a different one, even if it's given the same name.

`$c.name`, or a label such as `c.name`, is read from all of a type's counters. A label can't be a field
of a type argument, and such a line is refused.

Where it can't tell counters apart, a call counts toward each that it may be made on, so a ceiling can
be high. That goes for counters that are:
- put in the same variable or field, or copied from the same struct, at any time. A field is the same in
  all values of its type, whatever their type arguments. Types whose fields have the same names share
  them if each is converted, has no name, is a type argument or can reach other packages;
- taken from a collection or a channel, such as by a constructor that looks them up by name. One of
  those may be any that was put in any collection, or that other packages can get, and writing over one
  may change any of them;
- taken from an interface that lacks the method, such as `any`, or returned by a function value, an
  exported interface method or the standard library, which may give any of those too, unless it's
  another package's `New` function;
- converted from a type that lacks the method, or reached through a pointer to a pointer, which are both
  like a collection. But a helper such as `define(&starts)` is followed, unless it keeps the address;
- in a generic `*T` or a generic field, if T also stands for an interface or, for `*T`, a pointer. That's
  like a collection too;
- written over by `errors.As`, or within reach of `reflect.ValueOf` in a package that calls reflect's
  `Set`. One of those may be any that other packages can get;
- decoded into, as by encoding/json. One of those may be any that's encoded. If a function in these last
  two items is given an `any`, that may point to any counter that's been put in one.

Just putting counters in a registry doesn't join them. Nor does an exported registry give them to other
packages, if it gives none out. But they're taken to get a counter that's passed to the standard library,
a function value or an exported interface method. They also get one that's put in an interface that lacks
the method, such as `any`, if a value of that type may go to them, or come from the library, anywhere.

If the method is exported, and other packages can get the counter from its variable or in any other
way, the report has the note about them. Their calls on that counter count toward every metric but its
own.

### Label sets
A label set is a map from strings to strings, or a slice or variadic list of strings in which keys and
values alternate. Named types are fine. A line may have one set, beside its ordinary labels.

Each key that a call may have is a label, which is "absent" in a call that lacks it. A key is the same
label as an ordinary one of that name, and its value wins. A repeated key has its last value, and a
last key with no value has empty text. The report has the ordinary labels, and then the other keys in
byte order. If a key may be outside text, or a set is lost, the metric is unbounded, and a last row
says why. The other rows then count each call as if it lacked the entries whose keys aren't known.

    playback_errors: unbounded
      device   2 values: "phone", "tv"
      any key  unbounded, from the result of `err.Error` (service.go:12)
      drop any key to leave at most 2 series

A set counts as it stands when the recorder is called. It's followed if it's:
- a literal, nil, made by `make` with a constant length, or in a package variable that's never changed;
- changed in a local variable by setting or deleting a key, `append`, `maps.Clone`, `maps.Copy` or
  `slices.Clone`;
- returned by a helper, or passed on by a wrapper, which may append to it.

Reading a set, listing its keys, or printing it with fmt, log, log/slog or encoding/json isn't a
change.

A set that's built or changed in any other way is lost, and so is one with more than 32 possible keys.
That includes a set that's:
- changed through a second variable, a helper or a closure, and then used by its first name;
- put in a field, a collection, a channel or an interface, or given to a function value or to a
  standard function that isn't known to only read it;
- changed after a `defer`, a `go` or a function value has got it, when that call records it;
- a slice of a list, or a list whose items are set by index, or whose end another append may overwrite;
- appended to a package variable's list that has spare capacity, and then kept while other code runs.
  If a wrapper keeps it, the lists of that wrapper's other callers may be lost too;
- appended to a list that ends with a key, if it has been through a loop or many branches.

What's read from a map or a list that changes is still outside text. So copying a map with a `range`
loop can give `any key`, or a high ceiling, where `maps.Copy` is exact. A test of a set's length is
taken both ways.

An ordinary label such as `tags[0]` follows a list that's passed on in the same ways, as far as
`tags[63]`.

## The proofs and tests in detail
### What's proved
The analysis runs a package on sets of values. It's proved that each of these steps loses no
combination that it's given:
- Set operations, and merging the combinations found on different paths, which adds none either
  (src/values.stet, src/worlds.stet, src/grid.stet).
- Forgetting which values go together, when a limit is reached (src/worlds.stet).
- A comparison, which keeps each combination that passes it (src/comparisons.stet).
- `+`, `-`, `*`, `/`, `%`, `&` and conversions on integers, whose results include the one that Go
  gives. Outside text that's joined, sliced, trimmed or changed in case is still outside text
  (src/operations.stet).
- The start of a loop, which only skips a combination that it has already let in, however much it
  widens (src/loops.stet).
- Shared variables and fields, which keep all that's stored in them. If one gains a value after it
  was read, that's reported, so that the analysis can go round again (src/cells.stet).
- A lookup in a known table, which gives each row that the key may match, and zero for any other
  key (src/tables.stet).

Whatever was found to reach a recorder is then counted (src/metrics.stet, src/sites.stet):
- It counts toward its metric, with each value under its own label, and "absent" for the others. If
  it has a key and an ordinary label of one name, the key's value is counted. If it passes a name, it
  counts toward every known metric that it could name, and there's always one of those or an "any
  name".
- No two metrics have the same known name, and equal texts are one value (src/texts.stet).
- If the value that's counted for a label is outside text, the metric has no ceiling. That includes
  the `any key` row, but it's only tested that an outside key or a lost set gets that row.

Each metric ends up with a collection of combinations, which may include some that the service never
records. These hold for that collection (src/series.stet):
- The ceiling is exactly the number of different combinations in it, so one that's recorded in several
  places counts once.
- The ceiling never exceeds the product of the labels' separate value counts.
- There's no ceiling exactly when one of the labels was found to be unlimited.
- If any labels are unlimited, the advice is to drop just those. Otherwise it's one label, no other
  would leave fewer series, and each one that's listed earlier would leave more. The number that it
  leaves is the ceiling without those labels.

The proofs are about runs that finish. It isn't proved that the program ends, or never panics.

### What's checked as it runs
If one of these fails, the program stops and prints no report: indexes and overflow, that
combinations which are merged or compared have as many values as each other, that a recorder is given
one value for each label, that a set which is worked on as a single value has just one, and that
outside text is never read as if it were known. The proofs rely on these checks.

### What's only tested
The steps above are proved one by one, and the code that joins them isn't. These parts are only tested:
- All of the Go code, including which files and calls count, which counters a call may be made on,
  telling enums apart, and what other packages can reach.
- Running the steps in order through branches, calls and rounds, and keeping a wrapper's calls apart
  (src/flow.stet, src/flow/, src/pools.stet). So is leaving out steps that can't affect a label
  (src/pruning.stet, src/simplify.stet).
- Following label sets as far as a recorder: what's in them, that no change to one is missed, and that
  a map and a list with the same entries are the same (src/frames.stet, src/sets.stet). The order of
  a metric's rows is only tested too.
- What a function gives for known text, writing a number as text, and which table a reference names.
- What a shared variable or a field holds before anything is stored in it, including which variables
  their own initializers read.
- That a ceiling isn't needlessly high, or a label needlessly unbounded. Most of the steps' proofs
  allow a step to add combinations, and so do those of sorting into metrics.
- Reading the list, and refusing what can't be understood.
- Passing a metric's labels to the count, and printing the ceiling and the advice that come back.

`stet prove` checks the proofs, and `stet test --scripts` runs the tests. Each .tests file in src/ is for
one module or subject. runs.tests and sets.tests check the analysis against runs of random programs in its
small language. In test/, run.sh runs the example and large packages, and the others check against Go:
- against_go.py, label_sets.py and counters.py run random programs. They check that no series is missed,
  and that the report is exact for the simpler programs.
- each_position.py runs Go's corners, such as a write at each position in each kind of statement.
- embedding.py checks which methods count, and build_tags.py checks which files do.

## Where things are
src/lower/ is the Go code. It parses and checks the package in a sandbox, and turns it into the small
language of src/program.stet. Then counters.go finds which counters each call may be made on, losses.go the
label sets that may be changed by another name, and passed_on.go the arguments that a wrapper only passes
on. src/flow.stet and its parts run the program on sets of values, src/metrics.stet sorts what they find,
and src/series.stet counts it.
