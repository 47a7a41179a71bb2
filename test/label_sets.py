#!/usr/bin/env python3
"""Writes random Go programs that make, change and share label sets, and checks the report against
what they really record.

To search harder, give a first seed and a number of programs.
"""
import collections
import os
import random
import re
import sys

from reports import OUTSIDE, check_exactly, check_metric, output, report_for, write

CASES = 120
TAME_CASES = 60  # These come first.
FLAGS = 5

RECORDERS = """
byMap $name *labels
byPairs $name *pairs
mixed $name a *pairs
sink.count $name *labels
tagged $name a=tags[0] b=tags[2]
"""

SHARED = """package main
import ("fmt"; "maps"; "os"; "slices"; "sort")
var _ = sort.Strings
type L map[string]string
type P []string
func show(name string, labels L) {
	line := name
	for _, key := range slices.Sorted(maps.Keys(labels)) { line += "|" + key + "=" + labels[key] }
	fmt.Println(line)
}
func at(all P, i int) string { if i < len(all) { return all[i] }; return "" }
func showPairs(name string, labels L, pairs P) {
	for i := 0; i < len(pairs); i += 2 { labels[pairs[i]] = at(pairs, i+1) }
	show(name, labels)
}
func byMap(name string, labels L) { show(name, labels) }
func byPairs(name string, pairs ...string) { showPairs(name, L{}, pairs) }
func mixed(name, a string, pairs P) { showPairs(name, L{"a": a}, pairs) }
func tagged(name string, tags ...string) { show(name, L{"a": at(tags, 0), "b": at(tags, 2)}) }
type sink interface{ count(name string, labels L) }
type logger struct{}
func (logger) count(name string, tags L) { show(name, tags) }

func pick(flag bool, a, b string) string { if flag { return a }; return b }
func fresh(v string) L { return L{"a": v} }
func with(m L, k, v string) L { n := maps.Clone(m); if n == nil { n = L{} }; n[k] = v; return n }
func wrapped(name string, pairs ...string) { byPairs(name, append(pairs, "c", "w")...) }
func passed(name string, tags ...string) { tagged(name, append(tags, "b")...) }
func more(p P, items ...string) P { return append(p, items...) }
func set(m L, k, v string) L { m[k] = v; return m }
func swap[T any](a, b T) (T, T) { return b, a }
func both(m, n L) (L, L) { return n, m }
func cut(p, q P) (P, P) { return p[:len(p)/2], q }
func setThenCount(name string, m, n L, v string) { m["b"] = v; byMap(name, n) }
func fork(name string, p, q P, v string) { r := append(p, "a", "1"); _ = append(q, "b", v); byPairs(name, r...) }
func around(name string, p P, work func()) { p = append(p, "b", "2"); work(); byPairs(name, p...) }
func again(name string, n int, p P) P { if n == 0 { byPairs(name, p...); return p }; return again(name, n-1, append(p, "a", "2")) }
func try(work func()) { defer func() { recover() }(); work() }
func main() {
	for _, raw := range os.Args[1:] {
		for bits := range 1 << FLAGS { run(raw, bits+len(os.Args)) }
	}
}
""".replace("FLAGS", str(FLAGS))

# In these, @ stands for the case's number, and each <word> for something random of that kind.
CASE = """
var base@ = L{"a": <constant>, "b": <constant>}
var full@ = P{<key>, <constant>}
var roomy@ = append(make(P, 0, 9), "a", <constant>)
var hooks@ []func()
func keep@(m L, p P) { if len(p) < 20 { base@, roomy@ = m, p } }
func extended@(v string) P { return append(roomy@, "b", v) }
func case@(raw string, f0, f1, f2, f3, f4 bool) {
	const name = "m@"
	s := pick(f0, "a", "b")
	m, n, p, q := <new map>, <new map>, <new list>, <new list>
	_, _, _, _, _ = s, m, n, p, q
	<block>; <record>; <block>; <record>
}
"""

# All of this has to be followed, and is run with each choice of flags, so the report must be exact.
TAME = {
    "constant": ['"1"', '"2"', '"a"', '"b"'],
    "key": ['"a"', '"b"', '"c"'],
    "any key": ["<key>", "<key>", "s", "pick(<flag>, <key>, <key>)"],
    "text": ["<constant>", "<constant>", "s", "pick(<flag>, <constant>, <constant>)"],
    "flag": [f"f{i}" for i in range(FLAGS)],
    "m": ["m", "n"],
    "p": ["p", "q"],
    "new map": ["L{}", "make(L)", "L{<any key>: <text>}", 'L{"a": <text>, "c": <text>}', "fresh(<text>)",
                "maps.Clone(base@)"],
    "new list": ["P(nil)", "P{<any key>, <text>}", "make(P, 0, 9)", "full@", "append(P{}, full@...)"],
    "map": ["<m>", "<m>", "<new map>", "base@", "with(<m>, <any key>, <text>)", "nil"],
    "list": ["<p>", "<p>", "<new list>", "append(<p>, <any key>, <text>)", "append(<p>, <key>)"],
    "block": ["<statement>", "<statement>; <statement>", "<statement>; <statement>; <statement>"],
    "statement": [
        "<m>[<any key>] = <text>", "<record>", "if <flag> { <block> }", "if <flag> { <block> } else { <block> }",
        "delete(<m>, <any key>)", "maps.Copy(<m>, L(<map>))", "<m> = <new map>", "<p> = <new list>",
        "<m> = with(<map>, <any key>, <text>)", "p = append(p, <any key>, <text>)", "q = more(q, <any key>, <text>)",
        "p = append(p, q...)", "m, n = n, m", "p, q = q, p", "m = set(m, <any key>, <text>)", "_ = fmt.Sprint(m, p)",
        's = <text>', 'if s == "a" { <block> }',
    ],
    "record": [
        "byMap(name, <map>)", "byPairs(name, <list>...)", "byPairs(name, <any key>, <text>, <any key>, <text>)",
        "mixed(name, <text>, <list>)", "wrapped(name, <list>...)", "wrapped(name, <key>)",
        "sink(logger{}).count(name, <map>)", "passed(name, <list>...)", "tagged(name, <list>...)",
    ],
}

# Any of this may be lost, but none of it may be missed.
WILD = {
    "text": ["raw"],
    "any key": ["pick(<flag>, <key>, raw)"],
    "new map": ["base@"],
    "new list": ["roomy@", "extended@(<text>)", "slices.Clone(full@)"],
    "list": ["<p>[:len(<p>)/2]", "more(<p>, <list>...)", "append(<p>, <list>...)", "again(name, 2, <p>)"],
    "statement": [
        "<m> = <m>", "<p> = <list>", "<p> = <list>", "_ = append(<list>, <key>, <text>)", "more(<p>, <key>, <text>)",
        "<p>[1] = <text>", "set(<m>, <key>, <text>)", "<m> = set(<m>, <key>, <text>)", "m, n = both(<m>, <m>)",
        "p, q = cut(<p>, <p>)", "m, n = swap(m, n)", "setThenCount(name, <m>, <m>, <text>)",
        "fork(name, <list>, <list>, <text>)", "around(name, <list>, func() { <block> })",
        "for range 2 { <block> }", "for _, k := range []string{<key>, <key>} { <m>[k] = <text>; <block> }",
        "defer <record>", "defer func() { <block> }()", "func() { <block> }()", "try(func() { <block>; panic(0) })",
        "{ m, p := m, p; _, _ = m, p; defer func() { <block> }() }",
        "func(m L, p P) { <block> }(<m>, <list>)", "func(m, n L, p, q P) { <block> }(<m>, <m>, <list>, <list>)",
        "func(m L, p P) { defer <record>; <block> }(<m>, <list>)",
        "<p> = func(p, q P) P { <block>; return <list> }(<list>, <list>)",
        "<m> = func(m L) L { defer func() { <block> }(); return <m> }(<m>)",
        "{ m, p := m, p; _, _ = m, p; hooks@ = []func(){func() { <block> }} }",
        "for _, hook := range hooks@ { hooks@ = nil; hook() }",
        "{ done := make(chan int); go func(m L, p P) { defer close(done); defer func() { recover() }(); <block> }(<m>, <list>); <-done }",
        "base@ = <m>", "if len(p) < 20 { roomy@ = p }", "keep@(<m>, <list>)", "base@[<key>] = <text>", "extended@(<text>)",
        "clear(<m>)", "copy(<p>, <list>)", "sort.Strings(<p>)", "{ to := &<m>; (*to)[<key>] = <text> }",
        "{ held := struct{ L }{<m>}; <block>; held.L[<key>] = <text> }", "any(<m>).(L)[<key>] = <text>",
    ],
}


def write_case(rng, number):
    # A wild case has only a few of the wild choices, or nearly all would lose their sets.
    allowed = {
        kind: choices + [c for c in WILD.get(kind, []) if number >= TAME_CASES and rng.random() < 0.15] * 2
        for kind, choices in TAME.items()
    }

    def expand(template, depth):
        def choose(match):
            return expand(rng.choice(allowed[match[1]][:None if depth < 5 else 2]), depth + 1)
        return re.sub(r"<([a-z ]+)>", choose, template)

    return expand(CASE, 0).replace("@", str(number))


def check(seed):
    """Returns how many of the wild cases had a ceiling."""
    rng = random.Random(seed)
    flags = ", ".join(f"bits&{1 << i} != 0" for i in range(FLAGS))
    calls = "".join(f"try(func() {{ case{n}(raw, {flags}) }})\n" for n in range(CASES))
    cases = "".join(write_case(rng, n) for n in range(CASES))
    write("go.mod", "module check\ngo 1.24\n")
    write("service/service.go", SHARED + cases + "func run(raw string, bits int) {\n" + calls + "}\n")
    real = collections.defaultdict(list)
    for line in sorted(set(output("go", "run", "./service", "a", OUTSIDE).splitlines())):
        metric, *labels = line.split("|")
        real[metric].append(dict(label.split("=", 1) for label in labels))

    report, bounded = report_for(RECORDERS), 0
    for metric, emitted in real.items():
        where = f"seed {seed}, {metric}"
        ceiling, labels, advice = report[metric]
        if "any key" in labels:
            assert ceiling is None and int(metric[1:]) >= TAME_CASES, f"{where}: a set is lost"
            continue
        check_metric(where, emitted, ceiling, labels)
        if int(metric[1:]) < TAME_CASES:
            check_exactly(where, emitted, ceiling, labels, advice)
        else:
            bounded += ceiling is not None
    return bounded


# Go ignores a go.mod at the top of TMPDIR, which may be where this starts.
os.makedirs("check", exist_ok=True)
os.chdir("check")

first, count = map(int, sys.argv[1:]) if len(sys.argv) > 1 else (0, 8)
with_ceilings = sum(check(seed) for seed in range(first, first + count))
print(f"{with_ceilings} of {count * (CASES - TAME_CASES)} wild cases had a ceiling")

# A tool that lost every set but in the tame cases would pass the checks above.
assert with_ceilings > count * (CASES - TAME_CASES) // 4
