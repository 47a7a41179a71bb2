# Notes

## Rules that must always hold
README.md gives the known limits on these.
1. The service never emits more series than the ceiling that I was given.
2. If a call may record unrestricted outside text as a key or a value, that label and its metric are
   reported as unbounded. That holds through an interface, on a counter, and even if an exported recorder
   passes the text on from another metric.
3. Calls with the same keys and values make one series, whatever their place, their order, their form or
   their recorder, even through an interface and on its type, or on a type that one embeds.
4. A metric's ceiling never exceeds the product of its labels' separate value counts.
5. No other label would save me more than the one that I'm told to drop.
6. If my package or my list of recorders can't be understood, I get an error and not a number.
7. If the build leaves out one of my source files, the report names it.
8. No change to a label set is missed, even one made through a second variable, a helper, or an append
   to shared storage.
9. A variable's line counts every call of its method on that counter, by whatever name it's reached, and
   however it's held or copied.
10. Counters that are made and used separately don't raise the ceilings of each other's metrics, except
    where README.md says that they can't be told apart.
11. Passing a call on unchanged never mixes its labels with another call's.

## Other rules
### The package
- A package is refused if it uses cgo, or if a file is a link to somewhere outside its folder.
- Tags may also be separated by spaces, as for `go build`. They don't choose the standard library's
  files, and `GOFLAGS` and `GOOS` aren't read.
- Counting starts from `init`, `main`, the variables' initializers, and whatever other packages can
  call. Code that nothing can reach adds no series.
- All turns of a loop share its variables if the file's `//go:build` line asks for Go before 1.22, or
  names no version while a go.mod in the package's folder does. A closure then sees all their values.
- An initializer that calls another package or a function value is taken to call the function values
  that it makes, and methods such as `String` on what it lets other packages have. That includes those
  from the initializers of the variables that it reads. If one reads its variable, that may be empty.
- If a variable is set to a literal, and its initializer reads it, each part of the literal that needs a
  call may also be empty.

### Callers that can't be seen
- A function that's exported or used as a value is taken to be called with anything. So is the method in
  a call such as `(*counter).inc(c, "tv")`, though only on that counter.
- Other packages may set an exported variable, though package main has none. They may also set the
  exported fields and call the exported methods of any type that reaches them. That covers a value passed
  as an `any`, even in package main.
- If an exported recorder keeps an argument in a variable or a field, that may hold anything, whichever
  metric it then reaches.
- If only the inner type is listed, other packages' calls of a wrapper count. So a wrapper that they can
  reach makes the metric unbounded, which listing the interface avoids.

### Interfaces
- A type satisfies a listed interface if it has all of its methods, in which a type parameter may
  stand for any type. Local types and structs with no name count, even if none is ever made.
- If such a type gets the method by embedding another package's type, such as `strings.Builder`, this
  package's calls of that method count on any value of that type.
- Of an interface's line and a type's that have the same metric, the one that reads every argument and
  field that the other does is the one that counts a call, and a tie goes to the interface's. If each reads
  something that the other doesn't, they're different series. A call through the interface still counts
  by the interface's line if another type may answer it.
- A call through any interface that has a listed interface's method counts, whatever it holds.
- Listing a method that a struct gets from an embedded interface lists that interface's method.

### Counters
- A counter that's encoded and then decoded is a copy.
- If other packages can get or set any collection of counters, they can get all that are in collections.
  That goes for an exported collection type too, but not for a parameter that's only read.
- An exported pointer or interface that isn't listed, and that the package never sets, may hold any
  counter that they can get.
- If other packages can make or get a counter that isn't listed, their calls on it count toward every
  metric that its method passes them on to, even a listed counter's own.

### Labels and names
- A variadic argument that's left out is empty text.
- A type is an enum even if only its pointer has the `String` or `Error` method.
- An enum that a recorder takes as an interface or a type parameter is unbounded. So is a generic enum
  where generic code records it, since each type argument makes another type.
- If a metric's name is outside text, it's reported as "any name passed to" its recorder.

### Label sets
- A label set may be the receiver, or have a type parameter that allows only label sets. A field, an
  index or an `=` after `*` is a mistake. When lines are compared, a variadic set reads all of its
  arguments.
- A key that's an ordinary label only on a line that's never called comes after the other ordinary
  labels, and before the other keys.
- A lost set counts as if it had no entries, until a key is set in it. What's appended to a lost list
  isn't counted either, since it could be keys or values.
- If a map literal has a constant entry after a computed one with the same key, either value counts,
  since Go may set them in either order.
- Another package's version of an exported method that no listed interface has may change a set, if a
  value that has such a method can come from another package.

### Sizes
- A label is reported as unbounded if it's a number with more than 65,536 possible values, or text
  that's built from more than 65,536 combinations of parts, or joined to more than 4,096 bytes.
- Arithmetic on more than 1,024 combinations of numbers forgets which result goes with which number,
  with no note. So `n` and `n/100` may be counted as if every pair occurred.
- Limits are on work done and not on time, so the same package always gets the same report.
