# seriescount

Reads a Go package, and prints a ceiling on the number of time series that each of its metrics can
have, with the label most worth dropping. If there's no ceiling, it names the label that's
responsible, and where that label's text comes from.

Building needs Stet, Go 1.24 or later, and a C compiler. Keep tmp/main.foreign beside tmp/main.

    stet build
    tmp/main example/playback example/recorders.txt

That prints:

    playback_errors: unbounded
      device  3 values: "other", "phone", "tv"
      kind    unbounded, from the result of `err.Error` (playback.go:43)
      drop kind to leave at most 3 series

    playback_starts: at most 20 series
      device  3 values: "other", "phone", "tv"
      codec   3 values: "av1", "h264", "hevc"
      region  4 values: "apac", "eu", "other", "us"
      drop region to leave at most 5 series

The second ceiling is 20 and not 36, because only five pairs of device and codec occur together.

The package is one folder, and may import the standard library, whose source is read from a
system-wide install of Go. For any other install, add `--goroot DIR`. The exit code is 0 after a
report, even of an unbounded metric, 1 if the package or the list has a mistake, 2 if either can't
be read, and 3 if the report couldn't be written.

Files are chosen as `go build` would on this machine, or with `--tags a,b` as `go build -tags a,b`
would. If any are left out for their build line, or for a system or a processor in their name, the
report's last line names them. They needn't compile. Tests, and names that begin with `.` or `_`, are
never counted or named. **A test of the operating system is settled for this machine,** with no note, so
calls under `if runtime.GOOS == "windows"` aren't counted on Linux.

## The list of recorders
Each line has a function or a method, its metric, and its labels. `#` begins a comment.

    countStart    playback_starts  device codec region
    Player.stall  playback_stalls  device=p.device kind=event.Kind
    Sink.Count    $name            device=tags[0] region=tags[1]
    send          $name            *labels
    seeks.inc     playback_seeks   device=values[0]

A label is a parameter or the receiver, a field of one, or one variadic argument, and may be renamed
with `=`. `$name` takes the metric's name from a parameter. `*labels` says that a parameter is
a label set, as the section on those explains. The name before a dot is a type, or a package variable
that holds one counter, which has a section too.

The list can't say how a recorder writes an enum, so there's one rule. If a label is a number or a
boolean whose type has a `String` or `Error` method, its values differ from those of every other type.
They're always shown with the type's name, as `"netError(0)"` or `"time.Month(1)"`. Other values, and
passed metric names, go by their plain text, so the number 200 and the string "200" are one value.

A recorder may be an interface's method. That method of each of the package's types that satisfies
the interface, itself or by its pointer, is then the same recorder, however it's called. So is a
method that such a type gets by embedding, at any depth, even when it's called on a value that's
embedded in nothing. A look-alike that no satisfying type gets, such as one that the outer type
overrides, records nothing. Labels and a passed name go by their position in the interface's
parameters, whatever the type calls its own. You may list the type's method as well. If both lines
have the same metric, and one takes all the arguments that the other does, a call on the type counts
once.

A wrapper or a list of sinks that only passes calls on keeps each call's name and labels together,
whether the interface or the inner type is listed. What goes through a function value or a channel on
the way is outside text, and so is an `any` that goes through a helper or a closure. Wrappers that change
a name or a label may mix it with other calls'.

A wrapper that satisfies the interface and cleans up labels is counted by what it's given, as well
as by what it passes on, and may be reported as unbounded. To count only what it passes on, list the
inner type's method instead of the interface's.

If other packages can call a recorder, their calls don't count toward its own metric, directly or
through any recorder that it reaches, and the report has a note. So an exported wrapper stays bounded.
Toward every other metric they count, as if it were called with anything. That goes for a method
that's a recorder because of a listed interface too.

Which metric is a recorder's own goes by the list, and one with several lines owns each one's. Two
lines have the same metric if they name the same one, or if both take a passed name. So if a `$name`
recorder calls another with a different name, other packages' calls are missed there too. And they do
count between a `$name` line and one that names its metric, even if the names turn out the same.

## What it follows
It follows constants, branches, loops, helpers, structs, closures, defer and the package's variables,
range checks and arithmetic on integers, and literal maps, slices and arrays that are never changed.
Of the standard library it follows `strconv.Itoa`, `FormatInt`, `FormatUint` and `FormatBool`, plain
uses of `fmt.Sprintf` and `Sprint`, `slices.Contains`, and `strings.ToLower`, `ToUpper`, `TrimSpace`,
`HasPrefix`, `HasSuffix` and `Contains`.

Anything else counts as outside text, so a label can be called unbounded when it isn't. That
includes what passes through a channel, a map or slice that changes, a function value, a type
parameter or an exported interface method. The report says where. To bound such a label, pass it
through a `switch` or a table before it's recorded.

These can make a label unbounded too:
- Embedded files. If the package imports embed, any package variable with no initializer may hold anything.
- Unsafe code. If it imports unsafe, so may any field that's behind a pointer.
- A long chain of states. A variable or a field that goes through more than about 16 values, each of which
  leads to the next, is taken to keep changing.

A ceiling can be higher than the truth. Fields behind pointers, variables that functions share, and
the arguments that a recursive call changes are each followed separately, and such a field may always
be empty. So may a variable that its own initializer can read by way of an interface's method, directly
or through other variables' initializers. The report has a note if a package was too large to follow
in full detail.

## A line for one counter
If counters of one type are kept in package variables, you can list them one by one:

    starts.inc    playback_starts  device=values[0]
    failures.inc  playback_errors  device=values[0] kind=values[1]

The variable may hold a pointer, a struct or an interface, and may get the method by embedding. Local
variables and fields can't be listed. If the type's method is listed too, both lines count the call.

The line counts each call that may be made on the variable's counter, by any name: through another
variable, a helper, a field, an interface or generic code. A copy of a counter is the same counter, even
one that the standard library makes, and so is a struct that gets a listed method by embedding it. Each
call of a constructor can make a different one, even if it's given the same name. There are three limits:
- **A counter that's rebuilt from another's fields is a new one,** as in `&counter{name: c.name}`, so its
  calls aren't counted on the first. So is one that's worked out from another's text or number.
- `$c.name`, or a label such as `c.name`, is read from all of a type's counters.
- A label can't be a field of a type argument. Such a line is refused.

Where it can't tell counters apart, a call counts toward each that it may be made on, so a ceiling can
be high. That goes for counters that are:
- put in the same variable or field, or copied from the same struct, at any time. A field is the same in
  all values of its type, whatever their type arguments. Types whose fields have the same names share
  them if each is converted, has no name, is a type argument or can reach other packages;
- taken from a collection or a channel, such as by a constructor that looks them up by name. One of
  those may be any that was put in any collection, or that other packages can get, and writing over one
  may change any of them;
- taken from an interface that lacks the method, such as `any`, or returned by a function value, an
  exported interface method or the standard library, which may give any of those too. But another
  package's function is taken to make a new counter if its name begins with `New`, as `expvar.NewMap` does;
- converted from a type that lacks the method, or reached through a pointer to a pointer, which are both
  like a collection. But a helper such as `define(&starts)` is followed, unless it keeps the address;
- in a generic `*T` or a generic field, if T also stands for an interface or, for `*T`, a pointer. That's
  like a collection too;
- written over by `errors.As`, or within reach of `reflect.ValueOf` in a package that calls reflect's
  `Set`. One of those may be any that other packages can get;
- decoded into, as by encoding/json. One of those may be any that's encoded. If a function in these last
  two items is given an `any`, that may point to any counter that's been put in one.

Just putting counters in a registry doesn't join them. Nor does an exported registry give them to other
packages, if it gives none out. But they're taken to get a counter that's passed to the standard library,
a function value or an exported interface method. They also get one that's put in an interface that lacks
the method, such as `any`, if a value of that type may go to them, or come from the library, anywhere.

If the method is exported, and other packages can get the counter from its variable or in any other
way, the report has the note about them. Their calls on that counter count toward every metric but its
own. **It's assumed that other packages don't put one exported counter in another's variable,** or in any
other way put one counter in place of another.

## Label sets
A label set is a map from strings to strings, or a slice or variadic list of strings in which keys and
values alternate. Named types are fine. A line may have one set, beside its ordinary labels.

Each key that a call may have is a label, which is "absent" in a call that lacks it. A key is the same
label as an ordinary one of that name, and its value wins. A repeated key has its last value, and a
last key with no value has empty text. The report has the ordinary labels, and then the other keys in
byte order. If a key may be outside text, or a set is lost, the metric is unbounded, and a last row
says why. The other rows then count each call as if it lacked the entries whose keys aren't known.

    playback_errors: unbounded
      device   2 values: "phone", "tv"
      any key  unbounded, from the result of `err.Error` (service.go:12)
      drop any key to leave at most 2 series

A set counts as it stands when the recorder is called. It's followed if it's:
- a literal, nil, made by `make` with a constant length, or in a package variable that's never changed;
- changed in a local variable by setting or deleting a key, `append`, `maps.Clone`, `maps.Copy` or
  `slices.Clone`;
- returned by a helper, or passed on by a wrapper, which may append to it.

Reading a set, listing its keys, or printing it with fmt, log, log/slog or encoding/json isn't a
change. **It's assumed that another package's version of a listed interface doesn't change a set,** and
that a slog handler doesn't.

A set that's built or changed in any other way is lost, and so is one with more than 32 possible keys.
That includes a set that's:
- changed through a second variable, a helper or a closure, and then used by its first name;
- put in a field, a collection, a channel or an interface, or given to a function value or to a
  standard function that isn't known to only read it;
- changed after a `defer`, a `go` or a function value has got it, when that call records it;
- a slice of a list, or a list whose items are set by index, or whose end another append may overwrite;
- appended to a package variable's list that has spare capacity, and then kept while other code runs.
  If a wrapper keeps it, the lists of that wrapper's other callers may be lost too;
- appended to a list that ends with a key, if it has been through a loop or many branches.

What's read from a map or a list that changes is still outside text. So copying a map with a `range`
loop can give `any key`, or a high ceiling, where `maps.Copy` is exact. A test of a set's length is
taken both ways.

An ordinary label such as `tags[0]` follows a list that's passed on in the same ways, as far as
`tags[63]`.

## What's proved
The counting is proved, and so are some steps in finding what to count. The whole isn't: that a service
never emits more than its ceiling, and that outside text is always found, are only tested.

The analysis runs a package on sets of values. It's proved that each of these steps loses no
combination that it's given:
- Set operations, and merging the combinations found on different paths, which adds none either
  (src/values.stet, src/worlds.stet, src/grid.stet).
- Forgetting which values go together, when a limit is reached (src/worlds.stet).
- A comparison, which keeps each combination that passes it (src/comparisons.stet).
- `+`, `-`, `*`, `/`, `%`, `&` and conversions on integers, whose results include the one that Go
  gives. Outside text that's joined, sliced, trimmed or changed in case is still outside text
  (src/operations.stet).
- The start of a loop, which only skips a combination that it has already let in, however much it
  widens (src/loops.stet).
- Shared variables and fields, which keep all that's stored in them. If one gains a value after it
  was read, that's reported, so that the analysis can go round again (src/cells.stet).
- A lookup in a known table, which gives each row that the key may match, and zero for any other
  key (src/tables.stet).

Whatever was found to reach a recorder is then counted (src/metrics.stet, src/sites.stet):
- It counts toward its metric, with each value under its own label, and "absent" for the others. If
  it has a key and an ordinary label of one name, the key's value is counted. If it passes a name, it
  counts toward every known metric that it could name, and there's always one of those or an "any
  name".
- No two metrics have the same known name, and equal texts are one value (src/texts.stet).
- If the value that's counted for a label is outside text, the metric has no ceiling. That includes
  the `any key` row, but it's only tested that an outside key or a lost set gets that row.

Each metric ends up with a collection of combinations, which may include some that the service never
records. These hold for that collection (src/series.stet):
- The ceiling is exactly the number of different combinations in it, so one that's recorded in several
  places counts once.
- The ceiling never exceeds the product of the labels' separate value counts.
- There's no ceiling exactly when one of the labels was found to be unlimited.
- If any labels are unlimited, the advice is to drop just those. Otherwise it's one label, no other
  would leave fewer series, and each one that's listed earlier would leave more. The number that it
  leaves is the ceiling without those labels.

The proofs are about runs that finish. It isn't proved that the program ends, or never panics.

## What's checked as it runs
If one of these fails, the program stops and prints no report: indexes and overflow, that
combinations which are merged or compared have as many values as each other, that a recorder is given
one value for each label, that a set which is worked on as a single value has just one, and that
outside text is never read as if it were known. The proofs rely on these checks.

## What's only tested
The steps above are proved one by one, and the code that joins them isn't. These parts are only tested:
- All of the Go code, including which files and calls count, which counters a call may be made on,
  telling enums apart, and what other packages can reach.
- Running the steps in order through branches, calls and rounds, and keeping a wrapper's calls apart
  (src/flow.stet). So is leaving out steps that can't affect a label (src/pruning.stet, src/simplify.stet).
- Following label sets as far as a recorder: what's in them, that no change to one is missed, and that
  a map and a list with the same entries are the same (src/frames.stet, src/sets.stet). The order of
  a metric's rows is only tested too.
- What a function gives for known text, writing a number as text, and which table a reference names.
- What a shared variable or a field holds before anything is stored in it, including which variables
  their own initializers read.
- That a ceiling isn't needlessly high, or a label needlessly unbounded. Most of the steps' proofs
  allow a step to add combinations, and so do those of sorting into metrics.
- Reading the list, and refusing what can't be understood.
- Passing a metric's labels to the count, and printing the ceiling and the advice that come back.

src/flow.tests has examples of each part of Go, and src/interfaces.tests of each way to call a listed
interface's method. src/exported.tests draws calls among exported recorders, and checks which metrics
they count toward. src/runs.tests checks the analysis against runs of random programs in its own
small language, under tight limits. test/against_go.py runs random Go commands and libraries, with
each kind of label and list, and checks that each report takes in every series that they really
record. For those with no branches or pointers, it checks that the counts and the advice are exact.
test/each_position.py checks reports against real runs of Go's corners, such as a write or a closure
at each position in each kind of statement, loops from before and after Go 1.22, and initializers
that read their own variables. test/embedding.py checks that the methods which count are those that
Go runs for the interface. test/build_tags.py checks the files that are counted, and those that are
named, against `go list`.

src/keyed.tests has examples of each way to make, change and share a label set. src/sets.tests checks
random steps on sets against plain lists. test/label_sets.py runs random Go programs that share sets,
and checks that no series is missed, and that the report is exact if they only do what's followed.

src/counters.tests has examples of each way to make and reach a counter. test/counters.py runs random
Go programs that share counters, and checks that a variable's line misses no call on its counter, and
that it counts no others if the counters are kept separate. src/library_copies.tests has each way that the
standard library copies one. src/wrappers.tests compares reports with and without a wrapper that passes
calls on, and src/enums.tests tries each pair of kinds of value in one label.

A ceiling assumes no data races, no variables set by the linker or through package unsafe, and none
read before its initializer has run, except by that initializer. Even that read is missed if it's in a
callback that an earlier initializer registered as a side effect, as with `log.SetOutput`. If go.mod
isn't in the package's own folder, a ceiling assumes that its `go` line says 1.22 or later. It also
assumes that no label changes the case of a letter that's newer than your Go's version of Unicode.

## Where things are
src/lower/ is the Go code. It parses and checks the package in a sandbox, and turns it into the small
language of src/program.stet. Then, if a variable is listed, counters.go and aliases.go find which
counters each call may be made on. losses.go finds the label sets that may be changed by another name,
and passed_on.go the arguments that a wrapper only passes on. src/flow.stet runs the program on sets of
values, src/metrics.stet sorts what it finds, and src/series.stet counts it.
