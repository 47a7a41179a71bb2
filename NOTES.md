# Notes

## Rules that must always hold
1. The service never emits more series than the ceiling that I was given.
2. A label fed by unrestricted outside text is always reported as unbounded, whether or not the call
   goes through an interface, and even if an exported recorder passes it on from another metric. If a
   call may record outside text as a key or a value, its metric is unbounded.
3. A combination recorded in several places counts once, even through an interface and on its type,
   or on a type that one embeds. Calls with the same keys and values make one series, whatever their
   order, their form or their recorder.
4. A metric's ceiling never exceeds the product of its labels' separate value counts.
5. No other label would save me more than the one that I'm told to drop.
6. If my package or my list of recorders can't be understood, I get an error and not a number.
7. If the build leaves out one of my source files, the report names it.
8. No change to a label set is missed, even one made through a second variable, a helper, or an append
   to shared storage.
9. A variable's line counts every call of its method on that counter, by whatever name it's reached, and
   however it's held or copied. So outside text that's recorded on it is always reported.
10. Counters that are made and used separately don't raise the ceilings of each other's metrics, except
    where README.md says that they can't be told apart.
11. Passing a call on unchanged never mixes its labels with another call's.

## Other rules
- A self-contained package is one folder that imports only Go's standard library. A package that
  imports anything else, or uses cgo, is refused.
- An exported function is taken to be called with anything. If it's a recorder, those calls don't count
  toward its own metric. But if it keeps an argument in a variable or a field, that may hold anything,
  whichever metric it then reaches.
- If only the inner type is listed, other packages' calls of a wrapper count. So a wrapper that they can
  reach makes the metric unbounded, which listing the interface avoids.
- Counting starts from `init`, `main`, the variables' initializers, and whatever other packages can
  call. Code that nothing can reach adds no series.
- Tags may also be separated by spaces, as for `go build`. They don't choose the standard library's
  files, and `GOFLAGS` and `GOOS` aren't read.
- A file that's a link to somewhere outside the package's folder is refused.
- All turns of a loop share its variables if the file's `//go:build` line asks for Go before 1.22, or
  names no version while a go.mod in the package's folder does. A closure then sees all their values.
- Other packages may set an exported variable, and may set the exported fields and call the exported
  methods of any type that reaches them. That covers a value passed as an `any`, even in package main.
- A function that's used as a value is taken to be called with anything. So is the method in a call
  such as `(*counter).inc(c, "tv")`, though only on that counter.
- An initializer that calls another package or a function value is taken to call the function values
  that it makes, and methods such as `String` on what it lets other packages have. That includes those
  from the initializers of the variables that it reads. If one reads its variable, that may be empty.
- If a variable is set to a literal, and its initializer reads it, each part of the literal that needs a
  call may also be empty.
- A type satisfies a listed interface if it has all of its methods, in which a type parameter may
  stand for any type. Local types and structs with no name count, even if none is ever made.
- If such a type gets the method by embedding another package's type, such as `strings.Builder`, this
  package's calls of that method count on any value of that type.
- If an interface's line and a type's have the same metric, and one reads every argument and field
  that the other does, only that one counts the call. If they read the same ones, the labels have the
  interface's names. If each reads something that the other doesn't, they're different series. A call
  through the interface still counts by the interface's line if another type may answer it.
- A call through any interface that has a listed interface's method counts, whatever it holds.
- Listing a method that a struct gets from an embedded interface lists that interface's method.
- A variable's line counts its calls whichever other lines count them too. It never takes a call away
  from a type's line or an interface's.
- A counter that's encoded and then decoded is a copy.
- A variable of any type may be listed if it has the method. In package main it isn't exported.
- If other packages can get or set any collection of counters, they can get all that are in collections.
  That goes for an exported collection type too, but not for a parameter that's only read.
- An exported pointer or interface that isn't listed, and that the package never sets, may hold any
  counter that they can get.
- If other packages can make or get a counter that isn't listed, their calls on it count toward every
  metric that its method passes them on to, even a listed counter's own.
- If a metric has several recorders, it has all of their labels. A label that one of them lacks is
  "absent" there, which is a value of its own. A variadic argument that's left out is empty text.
- A type is an enum even if only its pointer has the `String` or `Error` method. A generic one is
  unbounded where generic code records it, since each type argument makes another type.
- An enum that a recorder takes as an interface or a type parameter is unbounded.
- A label set may be the receiver, or have a type parameter that allows only label sets. A field, an
  index or an `=` after `*` is a mistake. When lines are compared, a variadic set reads all of its
  arguments.
- A key that's an ordinary label only on a line that's never called comes after the other ordinary
  labels, and before the other keys.
- A lost set counts as if it had no entries, until a key is set in it. What's appended to a lost list
  isn't counted either, since it could be keys or values.
- If a map literal has a constant entry after a computed one with the same key, either value counts,
  since Go may set them in either order.
- Another package's version of a listed interface is taken to change no set in any of its methods.
  That covers the interface that a listed variable gets its method from. Its version of any other
  exported method may change one, if a value that has such a method can come from another package.
- If a metric's name is outside text, it's reported as "any name passed to" its recorder, and its
  combinations count toward every known metric that it could name.
- If several labels are unbounded, the advice is to drop all of them. A tie goes to the label that's
  listed first.
- A label is reported as unbounded if it's a number with more than 65,536 possible values, or text
  that's built from more than 65,536 combinations of parts, or joined to more than 4,096 bytes.
- Arithmetic on more than 1,024 combinations of numbers forgets which result goes with which number,
  with no note. So `n` and `n/100` may be counted as if every pair occurred.
- Text that's still gaining values after 16 turns of a loop is taken to be unbounded.
- Limits are on work done and not on time, so the same package always gets the same report.
