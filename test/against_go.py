#!/usr/bin/env python3
"""Writes random Go programs, runs them, and checks the report against what they really record.

To search harder, give a first seed and a number of programs.
"""
import collections
import os
import random
import re
import sys

from reports import OUTSIDE, check_exactly, check_metric, output, report_for, write

CASES_PER_PROGRAM = 30
PLAIN_CASES = 15  # These come after the others.

# A recorder emits each series that it records, as in "m3|a=tv|b=eu". Most also spell it, which a
# second list of recorders takes as the name of a metric, so that a report lists them one by one.
SHARED = """
import ("fmt"; "os"; "slices"; "strconv"; "strings")
var _, _, _, _ = slices.Contains[[]int], strconv.Itoa, strings.ToUpper, os.Exit
func record(metric, a, b string) { both(metric + "|a=" + a + "|b=" + b) }
func both(series string) { emit(series); spell(series) }
func emit(series string) { fmt.Println("emitted", series) }
func spell(series string) { fmt.Println("spelled", series) }
type forgetful struct{}
func (forgetful) keep(string) {}
func at[T any](all []T, i int) string { if i >= len(all) { return "" }; return fmt.Sprint(all[i]) }
"""
MAIN = """
func try(work func()) { defer func() { recover() }(); work() }
func main() {
	for _, raw := range os.Args[1:] {
		for _, number := range os.Args[1:] { run(raw, len(number)-2) }
	}
}
"""

# In these, @ stands for the case's number, and each <word> for something random of that kind.
LABELS = """
item@.send@ m@ a=v.a@ b=v.B@
item@.post@ m@ b=v.B@ z
kind@.note@ m@ a=k
nested@ $e.metric a=e.a@ b=e.by.B@
tagged@ m@ a=tags[0] b=tags[1]
anything@ m@ z=tags[1]
second@ m@ b=all[1].B@
swapped@ m@ b a
numbered@ m@ a z
bare@ m@
Public@.Count uncounted s
"""
SPELLINGS = "sink@.count@ $combination\n"

# A case lists the interface's method, a type's, or both. After the lines comes what a call then
# records on statsd, whose parameters have each other's names, and on the other types.
WHOLE = 'emit(c); fmt.Println("spelled", c)'
SINKS = [
    ("sink@.count@ m@ a b", WHOLE, WHOLE),
    ("sink@.count@ m@ a b\nstatsd@.count@ m@ x=a y=b", WHOLE, WHOLE),
    ("statsd@.count@ m@ a\nsink@.count@ m@ a b", WHOLE, WHOLE),
    ("tally@.count@ m@ d\nsink@.count@ m@ a b\nbox@.count@ m@ k d", WHOLE, WHOLE),
    ("sink@.count@ m@ a\nstatsd@.count@ m@ a=b b=a", WHOLE, 'emit("m@|a=" + d)'),
    ("sink@.count@ m@ a\nstatsd@.count@ m@ b=a", 'emit("m@|a=" + b); emit("m@|b=" + a)', 'emit("m@|a=" + d)'),
    ("statsd@.count@ m@ a=b b=a", WHOLE, ""),
]
DECLARATIONS = """
type item@ struct { a@, B@ string; n int }
type kind@ string
type namer@ interface { name@(s string) string }
type sink@ interface { count@(combination, a, b string); flush@() }
type statsd@ struct{}
type tally@ struct{}
type client@ struct{ tally@ }
type box@[T ~string] struct{}
type Public@ struct{ forgetful }
type event@ struct { metric string; item@; by item@ }
var global@ = <constant>
var shared@ = &item@{B@: <constant>}
var items@ = map[string]item@{"a": {<constant>, <constant>, 1}, "b": {a@: <constant>}}
var list@ = []string{<constant>, <constant>, 3: <constant>}
func (k *kind@) set(s string) { *k = kind@(s) }
func (k kind@) name@(s string) string { return string(k) }
func (v item@) name@(s string) string { if s == v.a@ { return s }; return <constant> }
func (v *item@) put(s string) { v.a@ = s }
func (*item@) Use@(s string) { <entry> }
func Read@() { for _, s := range []string{global@, list@[1], items@["a"].B@, shared@.a@, shared@.B@} { record("door@", s, "") } }
func (*statsd@) count@(c, b, a string) { <statsd> }
func (tally@) count@(c, d, _ string) { <others> }
func (box@[T]) count@(c, d string, k T) { <others> }
func (*statsd@) flush@() {}
func (client@) flush@() {}
func (box@[T]) flush@() {}
func (v item@) send@() { both("m@|a=" + v.a@ + "|b=" + v.B@) }
func (v *item@) post@(z string) { both("m@|b=" + v.B@ + "|z=" + z) }
func (k kind@) note@() { both("m@|a=" + string(k)) }
func nested@(e event@) { both(e.metric + "|a=" + e.a@ + "|b=" + e.by.B@) }
func tagged@(_ int, tags ...string) { emit("m@|a=" + at(tags, 0) + "|b=" + at(tags, 1)) }
func anything@(tags ...any) { emit("m@|z=" + at(tags, 1)) }
func second@(all ...item@) { emit("m@|b=" + all[1].B@) }
func swapped@(b, a string) { both("m@|a=" + a + "|b=" + b) }
func numbered@(a int, z bool) { both(fmt.Sprintf("m@|a=%d|z=%t", a, z)) }
func bare@() { emit("m@") }
func (p Public@) Count(s string) { p.keep(s) }
func known@(s string) bool { return s == <constant> || s == <constant> }
func oneOf@(s string, all ...string) string { for _, each := range all { if s == each { return s } }; return "z" }
func same@[T any](v T) T { return v }
func helper@(s, t string, n, fuel int) (r, q string) { if fuel < 0 { return }; <locals>; <block>; return <text>, <text> }
func Case@(raw string, n int) (r, q string) { s, t, fuel := <start>, <start>, 2; <locals>; <block>; <record>; return }
"""

# A library is run by another package. Each pair is something that the library exports, and a way for
# that package to get text in by it. The text is also recorded as it is, in the metric "door@".
ENTRY = ('record("door@", s, ""); s, t, n, fuel, r, q := oneOf@(s, "a"), "b", 0, 0, "", ""; '
         '_, _, _ = n, r, q; <locals>; <block>; <record>')
EXPORTS = [
    ("func Set@(s string) { <entry> }", "Set@(raw)"),
    ("func Store@(s string) { global@ = s }", "Store@(raw)"),
    ("func (Public@) keep(s string) { global@ = s }", "Public@{}.Count(raw)"),
    ("func (Public@) keep(s string) { shared@.put(s) }", "Public@{}.Count(raw)"),
    ("func (Public@) keep(s string) { <entry> }", "Public@{}.Count(raw)"),
    ("func Put@(all ...string) { s := all[0]; <entry> }", "Put@(raw)"),
    ("func Generic@[T ~string](text T) { s := string(text); <entry> }", "Generic@(raw)"),
    ("func Later@() func(string) { return func(s string) { <entry> } }", "Later@()(raw)"),
    ("func Putter@() func(string) { return shared@.put }", "Putter@()(raw)"),
    ("var Hook@ = func(s string) { <entry> }", "Hook@(raw)"),
    ("var Mode@ = <constant>; func Run@() { s := Mode@; <entry> }", "Mode@ = raw; Run@()"),
    ("var Queue@ = make(chan string, 1); func Take@() { s := <-Queue@; <entry> }", "Queue@ <- raw; Take@()"),
    ("func Ask@(ask func() string) { s := ask(); <entry> }", "Ask@(func() string { return raw })"),
    ("func Show@(x interface{ String() string }) { s := x.String(); <entry> }", "Show@(word(raw))"),
    ("type Pair@ struct{ a, B string }; func Pass@(x Pair@) { s := x.a + x.B; <entry> }", "Pass@(Pair@{B: raw})"),
    ("func List@() []string { return list@ }", "List@()[1] = raw"),
    ("var All@ = items@", 'x := All@["a"]; x.B@ = raw; All@["a"] = x'),
    ("func Global@() *string { return &global@ }", "*Global@() = raw"),
    ("func Private@() *string { return &shared@.a@ }", "*Private@() = raw"),
    ("func New@() *item@ { return shared@ }", "New@().B@ = raw"),
    ("func New@() *item@ { return shared@ }", "New@().Use@(raw)"),
    ("func Each@(visit func(*item@)) { visit(shared@) }", "each(Each@, raw)"),
    ("func Any@() any { return shared@ }", 'set(Any@(), "B@", raw)'),
    ("func Any@() any { return shared@ }", "Any@().(interface{ Use@(string) }).Use@(raw)"),
    ("func Namer@() namer@ { return shared@ }", 'set(Namer@(), "B@", raw)'),
    ("func Nested@() any { return map[int][]*item@{0: {shared@}} }", "fill(reflect.ValueOf(Nested@()), raw)"),
    ("func Fail@() { panic(shared@) }", 'defer func() { set(recover(), "B@", raw) }(); Fail@()'),
    ("func Next@() (x any) { c := make(chan *item@, 1); c <- shared@; close(c); for x = range c {}; return }",
     'set(Next@(), "B@", raw)'),
    ("func First@() (x any) { for x = range func(yield func(*item@) bool) { yield(shared@) } {}; return }",
     'set(First@(), "B@", raw)'),
    ("type Outer@ struct{ *item@ }; var Whole@ = Outer@{shared@}", "Whole@.Use@(raw)"),
]
CALLER = """package main
import ("os"; "reflect"; . "check/service")
type word string
func (w word) String() string { return string(w) }
func set(object any, field, to string) { reflect.ValueOf(object).Elem().FieldByName(field).SetString(to) }
func each[T any](all func(func(T)), to string) { all(func(one T) { fill(reflect.ValueOf(one), to) }) }
func fill(v reflect.Value, to string) {
	switch v.Kind() {
	case reflect.Map: for _, item := range v.Seq2() { fill(item, to) }
	case reflect.Slice: fill(v.Index(0), to)
	case reflect.Pointer: v.Elem().Field(1).SetString(to)
	}
}
"""

# The first two choices of each kind are always allowed, and a case picks some of the others.
GRAMMAR = {
    "constant": ['"a"', '"b"', '"c"', '""', '"Ab"'],
    "start": ["<constant>", 'oneOf@(raw, "a", "b")', "raw"],
    "locals": ["v, k, m := item@{a@: <constant>}, kind@(<constant>), uint8(1); p := &item@{}; "
               "_, _, _, _, _, _, _ = v, k, m, p, s, t, fuel"],
    "variable": ["s", "t", "r", "q", "v.a@", "v.B@", "p.a@", "p.B@", "global@", "list@[1]",
                 "shared@.a@", "shared@.B@"],
    "text": [
        "<constant>", "<variable>", "<variable>", "<text> + <constant>", "strings.ToUpper(<text>)",
        "string(k)", "items@[<text>].a@", "list@[n+<small>]", "strconv.Itoa(<number>)",
        "oneOf@(<text>, list@...)", "oneOf@(<text>, <text>, <constant>)", "same@(<text>)",
        'fmt.Sprintf("%s%v", <text>, <test>)', "v.name@(<text>)", "p.name@(<text>)",
        "namer@(v).name@(<text>)", "namer@(k).name@(<text>)", "<variable>[<small>:]",
        "func() (r string) { <block>; return <text> }()", "[2]string{<text>}[m%2]",
    ],
    "sink": ["new(statsd@)", "(client@{})", "(box@[string]{})", "sink@(<sink>)",
             "(struct{ *statsd@ }{})", "any(new(statsd@)).(*statsd@)"],
    "labels": ['a, b := <text>, <text>; c := "m@|a=" + a + "|b=" + b'],
    "small": ["0", "1", "2", "3"],
    "number": ["<small>", "n%3", "n", "int(m)", "v.n", "p.n", "len(<text>)", "(<number>)+n%2",
               "(<number>)/2", "(<number>)&3", "min(<number>, 2)", "max(<number>, 0)"],
    "test": [
        "<variable> == <text>", "n > <small>", "<variable> != <text>", "<number> <= <number>",
        "!(<test>)", "(<test> && <test>)", "(<test> || <test>)", "known@(<text>)",
        "slices.Contains(list@, <text>)", "strings.HasPrefix(<text>, <constant>)",
    ],
    "block": ["<statement>; <statement>", "<statement>", "<statement>; <statement>; <statement>"],
    "statement": [
        "<variable> = <text>", "<record>", "s, t = t, s",
        "if (<test>) { <block> }", "if (<test>) { <block> } else { <block> }",
        "if known@(p.a@) { <block>; s = p.a@ }", 'if global@ == "a" { record("m@", global@, <text>) }',
        "if (<test>) { return }", "if (<test>) { panic(<text>) }", "n++", "m -= 2", "v.n = <number>",
        'switch <variable> { case "a": <block>; fallthrough; case "b": <block>; default: <block> }',
        "for i := 0; i < n%4; i++ { if (<test>) { continue }; <block>; if (<test>) { break } }",
        "for i := range 3 { n := i; _ = n; <block> }", "for _, t = range list@ { <block> }",
        "for key, each := range items@ { s, v = key, each; <block> }",
        "if each, ok := items@[s]; ok { v = each }", "items@[<text>] = v",
        "s, t = helper@(<text>, <text>, <number>, fuel-1)", "r, _ = helper@(s, s, n, fuel-1)",
        "v = item@{<text>, <text>, <number>}", "*p = v", "v = *p", "p = &v", "p = shared@",
        "p.put(<text>)",
        "k.set(<text>)", "k = kind@(<text>)", "{ to := &<variable>; <block>; *to = <text> }",
        "{ alias := list@; alias[0] = <text> }", "{ f := func() { <block> }; <block>; f() }",
        "{ f := p.put; f(<text>) }", "defer func() { <block> }()", "defer func() { recover() }()",
        'defer record("m@", <text>, <text>)', "fmt.Sscan(<text>, &p.B@)",
        "{ <labels>; <sink>.count@(c, a, b) }", "{ <labels>; defer <sink>.count@(c, a, b) }",
        "{ <labels>; f := <sink>.count@; f(c, a, b) }",
        "{ f := v.send@; <block>; f() }", "{ f := p.post@; <block>; f(<text>) }",
        "{ f := tagged@; f(0, <text>) }",
    ],
    "record": ['record("m@", <text>, <text>)', "<call>", "<call>", "defer <call>"],
    "call": [
        "swapped@(<text>, <text>)", "tagged@(n, <text>, <text>)", "<item>.send@()", "p.send@()",
        "v.post@(<text>)", "p.post@(<text>)", "k.note@()", "kind@(<text>).note@()",
        'nested@(event@{"m@", <item>, <item>})', "(event@{item@: <item>}).send@()",
        "(&event@{item@: <item>}).post@(<text>)", "item@.send@(<item>)",
        "interface{ send@() }(<item>).send@()", "interface{ note@() }(k).note@()",
        "tagged@(n)", "tagged@(n, <text>)", "tagged@(n, <text>, <text>, s)", "tagged@(n, list@...)",
        "tagged@(func() (int, string, string) { return n, <text>, <text> }())",
        "anything@(s, <text>)", "anything@(<text>)", "anything@(nil, <number>)", "anything@(nil, k)",
        "second@(<item>, <item>)", "numbered@(<number>, <test>)", "bare@()",
    ],
    "item": ["v", "(item@{<text>, <text>, 0})", "(*p)", "items@[<text>]"],
}

# A plain case has no branches or pointers, and is run with each value, so its report must be exact.
PLAIN = {
    "text": ["<constant>", "s"],
    "number": ["<small>"],
    "test": ["s == <constant>"],
    "item": GRAMMAR["item"][:2],
    "block": ["<statement>; <statement>; <statement>"],
    "statement": ["<record>", "{ <labels>; <sink>.count@(c, a, b) }"],
    "call": [call for call in GRAMMAR["call"] if not re.search(r"p\.|post|item@\.|interface|\.\.\.", call)],
}

Case = collections.namedtuple("Case", "source recorders uses is_plain")


def write_case(rng, number, is_library):
    lines, statsd, others = rng.choice(SINKS)
    is_plain = number >= CASES_PER_PROGRAM
    grammar = {**GRAMMAR, **(PLAIN if is_plain else {}), "statsd": [statsd], "others": [others], "entry": [ENTRY]}
    if is_plain and statsd != others:
        # A call through the interface would count for each type that may answer it.
        grammar["sink"] = [sink for sink in grammar["sink"] if not sink.startswith("sink")]
    allowed = {kind: choices[:2] + [c for c in choices[2:] if kind == "constant" or rng.random() < 0.4]
               for kind, choices in grammar.items()}

    def expand(template, depth):
        def choose(match):
            choices = allowed[match[1]]
            return expand(rng.choice(choices if depth < 5 else choices[:2 if depth < 8 else 1]), depth + 1)
        return re.sub(r"<(\w+)>", choose, template)

    export, use = rng.choice(EXPORTS) if is_library and not is_plain else ("", "")
    source = expand(DECLARATIONS + export + "\n", 0)
    uses = f"try(func() {{ {use} }}); try(Read@); try(func() {{ Case@(raw, n) }})\n"
    return Case(*(text.replace("@", str(number)) for text in [source, LABELS + lines, uses]), is_plain)


def write_program(cases, is_library):
    """Returns the folder to run."""
    service = SHARED + "".join(case.source for case in cases)
    main = MAIN + "func run(raw string, n int) {\n" + "".join(case.uses for case in cases) + "}\n"
    write("go.mod", "module check\ngo 1.24\n")
    write("service/service.go", "package service" + service if is_library else "package main" + service + main)
    write("caller/main.go", CALLER + main)
    return "./caller" if is_library else "./service"


def check(seed, is_library):
    """Returns how many of the program's metrics were recorded and had a ceiling, and weren't plain."""
    rng = random.Random(seed)
    numbers = range(CASES_PER_PROGRAM + PLAIN_CASES)
    cases = {f"m{n}": write_case(rng, n, is_library) for n in numbers}
    folder = write_program(cases.values(), is_library)
    words = ["", "a", "b", "c", "Ab", "abc", "abcd", "abcde", OUTSIDE * 3]
    real, spelled = collections.defaultdict(list), collections.defaultdict(list)
    for line in sorted(set(output("go", "run", folder, *words).splitlines())):
        verb, series = line.split(" ", 1)
        metric, *labels = series.split("|")
        if verb == "emitted":
            real[metric].append(dict(label.split("=", 1) for label in labels))
        else:
            spelled[metric].append(series)

    report = report_for("record $metric a b" + "".join(case.recorders for case in cases.values()))
    names = report_for("spell $series\n" + "".join(SPELLINGS.replace("@", str(n)) for n in numbers))
    bounded = 0
    for metric, emitted in real.items():
        where = f"seed {seed}, {'library' if is_library else 'main'}, {metric}"
        ceiling, labels, advice = report[metric]
        check_metric(where, emitted, ceiling, labels)
        if metric.startswith("door"):
            continue
        if cases[metric].is_plain:
            check_exactly(where, emitted, ceiling, labels, advice)
        if ceiling is not None:
            bounded += not cases[metric].is_plain
            for series in spelled[metric]:
                assert series in names, f"{where}: {series} wasn't found"
    return bounded


# Go ignores a go.mod at the top of TMPDIR, which may be where this starts.
os.makedirs("check", exist_ok=True)
os.chdir("check")

first, count = map(int, sys.argv[1:]) if len(sys.argv) > 1 else (0, 8)
for is_library in [False, True]:
    with_ceilings = sum(check(seed, is_library) for seed in range(first, first + count))
    print(f"{with_ceilings} of {count * CASES_PER_PROGRAM} metrics had a ceiling")

    # A tool that gave up on all but the plain cases would pass the checks above.
    assert with_ceilings > count * CASES_PER_PROGRAM // (6 if is_library else 3)
