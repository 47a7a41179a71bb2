#!/usr/bin/env python3
"""Writes random Go programs that make, copy and share counters, and checks that each variable's line
counts every call that's really made on its counter.

Each call has a key of its own, so a metric's labels say which calls it counts.
To search harder, give a first seed and a number of programs.
"""
import collections
import itertools
import os
import random
import re
import sys

from reports import check_exactly, output, report_for, write

CASES = 40

SHARED = """package main
import ("fmt"; "slices")
var _ = slices.Max[[]int]
var made int
func show(name, key string) { fmt.Println(name, key) }
func try(work func()) { defer func() { recover() }(); work() }
func same[T any](v T) T { return v }
func other[T any](v T) T { return same(v) }
func set[T any](to *T, v T) { *to = v }
type slot[T any] struct{ item T }
func (s *slot[T]) get() T { return s.item }
"""

# In these, @ stands for the case's number, each <word> for something random of that kind, and KEY for a
# new key. A counter keeps its serial number when it's copied, as it would its metric's name.
CASE = """
type C@ struct{ serial int }
type I@ interface{ inc@(pairs ...string); id() int }
type T@ struct{ C@ }
type G@ struct{ *C@ }
type M@ struct{ I@ }
type S@ struct{ p *C@; v C@; i I@; only@ bool }
type W@ struct{ *C@; inc@ int }
type N@ interface{ note@(key string) }
type plain@ C@
func new@() *C@ { made++; return &C@{made} }
func (c C@) id() int { return c.serial }
func (c *C@) inc@(pairs ...string) {
	try(func() { if p@.id() == c.serial { show("p@", pairs[0]) } })
	try(func() { if v@.id() == c.serial { show("v@", pairs[0]) } })
	try(func() { if i@.id() == c.serial { show("i@", pairs[0]) } })
	try(func() { if g@.id() == c.serial { show("g@", pairs[0]) } })
}
func (c *C@) note@(key string) { c.inc@(key) }
func (c *C@) self() *C@ { return c }
func (c C@) clone() *C@ { return &c }
func (c *C@) become(v C@) { *c = v }
func (g *G@) hold(p *C@) { g.C@ = p }
func via@(to I@, key string) { to.inc@(key) }
func generic@[T I@](to T, key string) { to.inc@(key) }
func pair@(a, b *C@) (second, first *C@) { first, second = a, b; return }
func turn@(n int, a, b *C@) *C@ { if n == 0 { return a }; return turn@(n-1, b, a) }
func last@(all ...*C@) *C@ { return all[len(all)-1] }
func kept@() *C@ { c := new@(); all@ = append(all@, c); return c }
func once@() *C@ { if spare@ == nil { spare@ = new@() }; return spare@ }
type R@[T any] struct{ p *T }
func (r R@[T]) get() *T { return r.p }
func (r R@[T]) load() T { return *r.p }
func (r R@[T]) store(v T) { *r.p = v }
func some@[T any](p *T) R@[T] { return R@[T]{p} }
func boxed@[T any](v T) *T { return &v }
func put@[T any](to *T, v T) { *to = v }
type L@[T any] struct{ items []T }
func (l *L@[T]) add(v T) T { l.items = append(l.items, v); return v }
func define@(to **C@, from *C@) { *to = from }
func defined@(from *C@) (c *C@) { define@(&c, from); return }
var all@ []*C@
var spare@ *C@
var p@, v@, i@, g@ = <made>, <made value>, I@(<made>), G@{<made>}
func case@() {
	p, v, i, g, s := new@(), *new@(), I@(new@()), &G@{new@()}, &S@{p: new@(), v: *new@(), i: new@()}
	_, _, _, _, _ = p, v, i, g, s
	for range 2 { try(func() { <statement> }); try(func() { <statement> }); try(func() { <call> }) }
	p.inc@(KEY); v.inc@(KEY); i.inc@(KEY); g.inc@(KEY); s.p.inc@(KEY); s.v.inc@(KEY); s.i.inc@(KEY)
	p@.inc@(KEY); v@.inc@(KEY); i@.inc@(KEY); g@.inc@(KEY)
}
"""

# The first two of each kind have no further choices.
TAME = {
    "made": ["new@()", "kept@()", "same(new@())", "new@().self()", "new(L@[*C@]).add(<made>)", "defined@(<made>)",
             "(*C@).self(<made>)"],
    "made value": ["*new@()", "*kept@()"],
    "pointer": ["p@", "p", "(&v@)", "(&v)", "g@.C@", "g.C@", "new@()", "<pointer>.self()", "<value>.clone()"],
    "value": ["v@", "v", "(*<pointer>)", "(T@{<value>}).C@"],
    "interface": ["i@", "i", "I@(<pointer>)", "I@(g@)", "I@(G@{<pointer>})", "I@(&T@{<value>})", "I@(M@{<interface>})"],
    "call": [
        "p@.inc@(KEY)", "v@.inc@(KEY)", "<pointer>.inc@(KEY)", "<interface>.inc@(KEY)", "<pointer>.note@(KEY)",
        "via@(<interface>, KEY)", "generic@(<pointer>, KEY)", "defer <interface>.inc@(KEY)",
        "func(c *C@) { c.inc@(KEY) }(<pointer>)", "{ c := <value>; func() { c.inc@(KEY) }() }",
    ],
    "statement": ["i@.inc@(KEY)", "g@.inc@(KEY)", "<call>"],
}

WILD = {
    "made": ["once@()", "last@(new@())", "turn@(1, once@(), new@())"],
    "made value": ["*once@()"],
    "pointer": [
        "s.p", "(&s.v)", "<interface>.(*C@)", "any(<pointer>).(*C@)", "same(<pointer>)", "other(<pointer>)",
        "last@(<pointer>, <pointer>)", "last@(pair@(<pointer>, <pointer>))", "turn@(3, <pointer>, <pointer>)", "all@[0]",
        "once@()", "(*C@)((*plain@)(<pointer>))", "[]*C@{<pointer>}[0]", "(&[]C@{<value>}[0])",
        "(&slot[*C@]{<pointer>}).get()", "slices.Clone([]*C@{<pointer>})[0]", "func() *C@ { return <pointer> }()",
        "same(<pointer>.self)()", "(*C@).self(<pointer>)", "[]G@{{<pointer>}}[0].C@",
        "(R@[C@]{<pointer>}).get()", "some@(<pointer>).p", "some@(<address>).load()", "(*(R@[*C@]{<address>}).get())",
        "boxed@(<value>)", "(*boxed@(<pointer>))",
    ],
    "value": ["s.v", "C@(plain@(<value>))", "same(<value>)", "(S@{v: <value>}).v", "map[int]C@{0: <value>}[0]",
              "(R@[C@]{<pointer>}).load()"],
    "interface": ["s.i", "I@(g)", "any(<interface>).(I@)", "same[I@](<pointer>)", "same[any](<pointer>).(I@)"],
    "call": [
        "{ f := <interface>.inc@; f(KEY) }", "(*C@).inc@(<pointer>, KEY)", "for _, c := range all@ { c.inc@(KEY) }",
        "switch c := <interface>.(type) { case *C@: c.inc@(KEY); case G@: c.inc@(KEY); default: c.inc@(KEY) }",
        "N@(W@{C@: <pointer>}).note@(KEY)", "W@.note@(W@{C@: <pointer>}, KEY)", "N@(G@{<pointer>}).note@(KEY)",
        "same(via@)(<interface>, KEY)", "for c := range map[I@]int{<pointer>: 1} { c.inc@(KEY) }",
    ],
    "statement": [
        "p = <pointer>", "p@ = <pointer>", "v = <value>", "v@ = <value>", "i = <interface>", "i@ = <interface>",
        "g.C@ = <pointer>", "g@.C@ = <pointer>", "g = &g@", "*g = g@", "g@ = *g", "g.hold(<pointer>)", "g@.hold(<pointer>)",
        "s.p = <pointer>", "s.v = <value>", "s.i = <interface>", "*s = S@{<pointer>, <value>, <interface>, true}",
        "*<pointer> = <value>", "<pointer>.become(<value>)", "p, p@ = pair@(<pointer>, <pointer>)",
        "all@ = append(all@, <pointer>)", "spare@ = <pointer>", "set(<address>, <pointer>)", "set(<pointer>, <value>)",
        "{ to := <address>; *to = <pointer> }", "{ to := <address>; p = *to }", "set(&i@, <interface>)",
        "*<pointer> = *new@()", "*(*plain@)(<pointer>) = plain@(<value>)", "*g = G@{<pointer>}",
        "{ pipe := make(chan I@, 1); pipe <- <interface>; i, _ = <-pipe }", "for _, p@ = range []*C@{<pointer>} {}",
        "defer func() { p = recover().(*C@) }(); panic(<pointer>)", "for _, h := range []*G@{g, &g@} { h.C@ = <pointer> }",
        "(R@[C@]{<pointer>}).store(<value>)", "some@(<address>).store(<pointer>)", "*some@(<pointer>).p = <value>",
        "put@(<pointer>, <value>)", "put@(<address>, <pointer>)", "put@(&i, <interface>)",
        "define@(<address>, <pointer>)",
    ],
    "address": ["&p", "&p@", "&g.C@", "&g@.C@", "&s.p"],
}


def write_case(rng, number, wildness):
    # A wild case has only a few of the wild choices, or nearly every call would count toward every line.
    # The fewer it has, the more each is used, and the less one can make up for a call that another missed.
    allowed = {
        kind: choices + [c for c in WILD[kind] if rng.random() < wildness for _ in range(round(0.4 / wildness))]
        for kind, choices in TAME.items()
    } | {"address": WILD["address"]}

    def expand(template, depth):
        def choose(match):
            return expand(rng.choice(allowed[match[1]][:None if depth < 4 else 2]), depth + 1)
        return re.sub(r"<([a-z][a-z ]+)>", choose, template)

    keys = itertools.count()
    return re.sub("KEY", lambda _: f'"k{next(keys)}"', expand(CASE, 0)).replace("@", str(number))


def check(seed, wildness):
    """Returns how many lines counted no other counter's calls."""
    rng = random.Random(seed)
    cases = "".join(write_case(rng, n, wildness) for n in range(CASES))
    calls = "".join(f"try(case{n})\n" for n in range(CASES))
    write("go.mod", "module check\ngo 1.24\n")
    write("service/service.go", SHARED + cases + "func main() {\n" + calls + "}\n")
    real = collections.defaultdict(set)
    for line in output("go", "run", "-gcflags=-N -l", "./service").splitlines():
        metric, key = line.split()
        real[metric].add(key)

    report = report_for("".join(f"{v}{n}.inc{n} {v}{n} *pairs\n" for n in range(CASES) for v in "pvig"))
    exact = 0
    for metric, keys in real.items():
        where = f"seed {seed}, wildness {wildness}, {metric}"
        ceiling, labels, advice = report[metric]
        assert "any key" in labels or keys <= labels.keys(), f"{where}: {keys - labels.keys()} aren't counted"
        exact += keys == labels.keys()
        if not wildness:
            assert keys == labels.keys(), f"{where}: {labels.keys() - keys} are another counter's"
            check_exactly(where, [{key: ""} for key in keys], ceiling, labels, advice)
    return exact


# Go ignores a go.mod at the top of TMPDIR, which may be where this starts.
os.makedirs("check", exist_ok=True)
os.chdir("check")

first, count = map(int, sys.argv[1:]) if len(sys.argv) > 1 else (0, 8)
assert check(first, wildness=0) == 4 * CASES
for wildness in [0.2, 0.04]:
    exact_lines = sum(check(seed, wildness) for seed in range(first, first + count))
    print(f"{exact_lines} of {count * 4 * CASES} lines in wild cases were exact")

    # A tool that counted every call of the method, except in the tame cases, would pass the checks above.
    assert exact_lines > count * CASES
