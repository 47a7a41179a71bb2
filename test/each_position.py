#!/usr/bin/env python3
"""Runs Go's corners for real, and checks that each report takes in what's recorded.

Random programs seldom put the right two things side by side, so here they're crossed in full.
"""
import collections
import itertools
import re

from reports import OUTSIDE, check_metric, output, report_for, write

# Each has a place for a string expression, X, and one for a statement, S.
POSITIONS = """
_ = X; S
S; _ = X
var _ = X; S
_, _ = X, 0; S
cells[len(X)%1] = 0; S
cells[len(X)%1]++; S
cells[0] += len(X); S
use(X); S
curry(X)(); S
use(any(X).(string)); S
_ = []string{X}; S
_ = map[string]int{X: 0}; S
_ = word(X).use; S
_ = &struct{ s string }{X}; S
_ = len([1]string{X}); S
_ = yes || X == ""; S
_ = yes && X == ""; S
func(string) { S }(X)
defer use(X); S
defer curry(X)(); S
defer word(X).use(); S
defer func(string) {}(X); S
defer delete(map[string]int{}, X); S
go use(X); S
go curry(X)(); S
go word(X).use(); S
go func(string) {}(X); S
make(chan string, 1) <- X; S
<-ready(X); S
if _ = X; yes { S }
if X == "" { S }
if !yes {} else if X == "" { S }
for _ = X; ; { S; break }
for X == "" { S; break }
for i := 0; i < 2; _ = X { S; i++ }
for i := 0; i < 2; i++ { S; _ = X }
for range len(X) + 1 { S }
for range []string{X} { S }
for range [1]string{X} { S }
for i := range &[1]string{X} { _ = i; S }
for _, _ = range [1]string{X} { S }
for _, s := range [1]string{X} { _ = s; S }
for range ready(X) {}; S
for cells[len(X)%1] = range 1 { S }
for range then(func() { _ = X }) { S }
for range then(func() { _ = X }) { S; break }
for range then(func() { _ = X }) { S; goto out }; return; out:
out: for { for range then(func() { _ = X }) { S; break out }; return }
out: switch { default: for range then(func() { _ = X }) { S; break out }; return }
again: S; if !done { done = true; _ = X; goto again }
switch X { default: S }
switch _ = X; { default: S }
switch { case X == "": S }
switch { default: S; case X != "": }
switch { case !yes: S; case X == "": S }
switch any(X).(type) { case string: S }
select { case <-ready(X): S }
select { default: S; case <-never(X): }
select { default: S; case never("") <- X: }
select { case <-ready(""): S; case _ = <-never(X): }
select { default: S; case cells[len(X)%1] = <-(chan int)(nil): }
""".strip().splitlines()

SHARED = """
import ("fmt"; "io"; "os")
var _ io.Writer
type word string
var yes, cells, none = len(os.Args) > 0, []int{0}, []string(nil)
func record(metric, value string) { fmt.Println(metric, value) }
func try(work func(string)) { defer func() { recover() }(); work(os.Args[1]) }
func use(string) {}
func (word) use() {}
func curry(string) func() { return func() {} }
func never(string) chan string { return nil }
func ready(string) chan string { c := make(chan string); close(c); return c }
func then(last func()) func(func() bool) { return func(yield func() bool) { yield(); last() } }
"""

# A case is some declarations and a function's body. In it, @ stands for the case's number, and
# note(v) records v in a metric of its own.
Case = collections.namedtuple("Case", "declarations body")


def placed(position, expression, statement):
    filled = re.sub(r"\b[XS]\b", lambda hole: expression if hole[0] == "X" else statement, position)
    return "done := false; _ = done; " + filled


def changes_after_a_test():
    """Memory that has passed a test may be changed before it's read again."""
    setter = '(s string) string { V = s; return "" }'
    memories = {
        "v@": Case(f'var v@ = "tv"; func set@{setter}', ""),
        "p@.f@": Case(f'var p@ = &struct{{ f@ string }}{{"tv"}}; func set@{setter}', ""),
        "v": Case("", f'v := "tv"; set@ := func{setter}'),
    }
    test, change = 'if V != "tv" { return }', "set@(raw)"
    orders = [(test, change, ""), (test, '""', change), ("", change, test)]
    for memory, position, (first, *holes) in itertools.product(memories, POSITIONS, orders):
        declarations, start = memories[memory]
        body = f"{start}; {first}; {placed(position, *holes)}; note(V)"
        yield Case(declarations.replace("V", memory), body.replace("V", memory))


def assignments():
    """A value may be made from the parts of the variable that it's assigned to."""
    forms = ["v = pair@{A, B}", "v = pair@{b@: B, a@: A}", "v.a@, v.b@ = A, B", "v, _ = pair@{A, B}, 0",
             "v = func() pair@ { return pair@{A, B} }()", "for _, v = range []pair@{{A, B}} {}"]
    readers = ["S; note(v.F)", "defer func() { note(v.F) }(); S", "f := func() { note(v.F) }; S; f()",
               "p := &v; S; note(p.F)"]
    starts, parts = ['"a", raw', 'raw, "b"'], ["v.a@", "v.b@", '"c"']
    for form, reader, start, a, b, field in itertools.product(forms, readers, starts, parts, parts, ["a@", "b@"]):
        body = reader.replace("F", field).replace("S", form.replace("A", a).replace("B", b))
        yield Case("type pair@ struct{ a@, b@ string }", f"v := pair@{{{start}}}; {body}")


def writes_after_a_capture():
    """A closure sees any later write. The variable is large, or Go's compiler might copy it."""
    start = ('v := struct{ s string; rest [200]byte }{s: "tv"}; kept := func() {}; defer func() { kept() }(); '
             'keep := func(f func()) string { kept = f; return "" }; ')
    for position in POSITIONS:
        yield Case("", start + placed(position, "keep(func() { note(v.s) })", "v.s = raw"))


def constants():
    """A constant means the same whatever type it's given, even a type parameter."""
    kinds = [("bool", ["false", "true", "1 > 2"], ["v", "!v", "v == true", "v || v"]),
             ("int", ["0", "1", "2"], ["v == 0", "v < 2", "int(v) == 1"]),
             ("string", ['""', '"a"'], ['v == ""', "len(v) == 0", 'string(v) == "a"'])]
    starts = ["var v T = C", "v := T(C)", "var v T; v = C", "v := []T{C}[0]", "v := func() T { return C }()"]
    for basic, values, tests in kinds:
        for value, test, start in itertools.product(values, tests, starts):
            body = f'{start.replace("C", value)}; if {test} {{ note("yes") }} else {{ note("no") }}'
            yield Case("", f"type T = {basic}; {body}")
            yield Case("", f"type T {basic}; {body}")
            yield Case(f"func generic@[T ~{basic}]() {{ {body} }}", f"generic@[{basic}]()")


def indexes_out_of_range():
    """Go doesn't evaluate every expression, and so may go on past one that would panic."""
    for position in POSITIONS:
        yield Case("", placed(position, "none[0]", "note(raw)"))
        yield Case("", placed(position, "none[0]", "") + "; note(raw)")


def loop_variables():
    """A closure may outlive its turn of a loop. What it then sees depends on the version of Go."""
    loops = ['for _, v := range []string{"tv", raw} { S }', 'for v := "tv"; v != raw; v = raw { S }',
             'for i, v := 0, "tv"; i < 2; i++ { if i == 1 { v = raw }; S }',
             'for i := range [2]int{} { v := []string{"tv", raw}[i]; S }',
             'c := make(chan string, 2); c <- "tv"; c <- raw; close(c); for v := range c { S }']
    uses = ["func() { note(v) }()", "defer func() { note(v) }()", "defer note(v)", "kept = func() { note(v) }",
            "f := func() { note(v) }; defer f()", "func() { kept = func() { note(v) } }()"]
    for loop, use in itertools.product(loops, uses):
        yield Case("", "kept := func() {}; " + loop.replace("S", f'if v == "tv" {{ {use} }}') + "; kept()")


def reads_by_an_initializer():
    """An initializer may read its own variable, by a method that Go doesn't know it calls."""
    variables = [("var v@ = X", "v@"), ("var _, v@ = func() (int, string) { return 0, X }()", "v@"),
                 ("var v@ = struct{ n int; s@ string }{1, X}", "v@.s@"), ("var v@ = len(X)", "fmt.Sprintf(`%d`, v@)"),
                 ("var v@ = map[int]string{0: X}", "v@[0]"), ("var first@ = X; var v@ = first@", "v@"),
                 ('var v@ = []string{"tv", X}', "v@[0] + v@[1]"), ('var v@ = [][]string{{"tv"}, {X}}', "v@[0][0]"),
                 ('var v@ = struct{ a@ []string; b@ string }{[]string{"tv"}, X}', "v@.a@[0] + v@.b@")]
    routes = [("", "namer@(config@{}).name@()"), ("", "namer@(config@{}).Name@()"),
              ("", "namer@.name@(config@{})"), ("", "f := namer@(config@{}).name@; f()"),
              ("", "defer namer@(config@{}).name@()"), ("", "struct{ namer@ }{config@{}}.name@()"),
              ("", "c := make(chan string); go func() { c <- namer@(config@{}).name@() }(); <-c"),
              ("func via@[T namer@](from T) { from.name@() }", "via@(config@{})"),
              ("var get@ = namer@(config@{}).name@", "get@()"),
              ("", "for range func(func() bool) { namer@(config@{}).name@() } {}"),
              ("", "[]func(){func() { namer@(config@{}).name@() }}[0]()"),
              ("", "fmt.Fprint(io.Discard, namer@(config@{}).(fmt.Stringer))"),
              ("", "fmt.Fprint(io.Discard, config@{})"), ("", "fmt.Fprint(io.Discard, []*config@{{}})"),
              ("", "fmt.Fprint(io.Discard, struct{ C config@ }{})"),
              ("var from@ namer@ = config@{}", "fmt.Fprint(io.Discard, from@)"),
              ("func via@[T any](from T) { fmt.Fprint(io.Discard, from) }", "via@(config@{})"),
              ("var to@ io.Writer = config@{}", "fmt.Fprint(to@)")]
    methods = """
        type namer@ interface{ name@() string; Name@() string }
        type config@ struct{}
        func (config@) name@() string { note(READ); return READ }
        func (c config@) Name@() string { return c.name@() }
        func (c config@) String() string { return c.name@() }
        func (c config@) Write([]byte) (int, error) { c.name@(); return 0, nil }
        """
    for (variable, read), (helper, route) in itertools.product(variables, routes):
        start = f'func start@() string {{ {route}; return "eu" }}'
        declarations = "\n".join([methods.replace("READ", read), helper, start, variable.replace("X", "start@()")])
        yield Case(declarations, f'note({read} + "-later")')


def check(family, module="go 1.24", constraint=""):
    cases = list(family())
    source = f"{constraint}\n\npackage main{SHARED}"
    for number, case in enumerate(cases):
        text = f"{case.declarations}\nfunc case@(raw string) {{ {case.body} }}\n"
        source += text.replace("note(", 'record("@", ').replace("@", str(number))
    source += "func main() {\n" + "".join(f"try(case{n})\n" for n in range(len(cases))) + "}\n"
    write("service/go.mod", f"module check\n{module}\n")
    write("service/service.go", source)

    real = collections.defaultdict(list)
    for line in sorted(set(output("go", "run", "-C", "service", ".", OUTSIDE).splitlines())):
        metric, value = line.split(" ")
        real[metric].append({"value": value})

    report = report_for("record $metric value")
    for metric, emitted in real.items():
        where = " ".join(cases[int(metric)])
        assert metric in report, f"{where}: it's never recorded"
        check_metric(where, emitted, *report[metric][:2])

    # Cases that recorded nothing, or a tool that gave up on them all, would pass the checks above.
    bounded = sum(report[metric][0] is not None for metric in real)
    print(f"{family.__name__}: {len(real)} of {len(cases)} recorded, and {bounded} had a ceiling")
    assert real and (bounded > 0 or all(OUTSIDE in str(emitted) for emitted in real.values()))


check(changes_after_a_test)
check(assignments)
check(writes_after_a_capture)
check(constants)
check(indexes_out_of_range)
check(reads_by_an_initializer)
check(loop_variables)
check(loop_variables, module="go 1.21")
check(loop_variables, constraint="//go:build go1.21")
check(loop_variables, module="go 1.21", constraint="//go:build go1.22")
