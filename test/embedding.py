#!/usr/bin/env python3
"""Crosses the ways that three types can embed each other, and asks Go which methods an interface runs.

A direct call of a method has to count exactly if Go runs that method for some type that satisfies the
listed interface.
"""
import itertools

from reports import output, report_for, write

SHARED = """package main
import "fmt"
type sink interface{ count(metric, value string); flush() }
type flusher struct{}
func (flusher) flush() {}
func show(method string) { fmt.Println(method) }
"""
PROBE = """
func probe(value any) { if to, ok := value.(sink); ok { to.count("", "") } }
"""

# Ways to write the outermost type, given its fields. Each also has a place for a value of that type.
OUTERS = [
    ("type outer@ struct{ FIELDS }", "USE(&outer@{VALUES})"),
    ('type outer@ struct{ FIELDS }; func (outer@) count(_, _ string) { show("") }', "USE(&outer@{VALUES})"),
    ("type outer@ struct{ FIELDS; flush int }", "USE(&outer@{VALUES, 0})"),
    ("type outer@[T any] struct{ FIELDS }", "USE(&outer@[int]{VALUES})"),
    ("", "type local struct{ FIELDS }; USE(&local{VALUES})"),
    ("", "USE(&struct{ FIELDS }{VALUES})"),
]
FIELDS = [["inner@"], ["middle@"], ["*middle@"], ["inner@", "middle@"], ["*inner@", "middle@"]]
METHODS = [[], ["count"], ["flush"], ["count", "flush"]]


def declare(name, fields, methods):
    bodies = {"count": f'count(_, _ string) {{ show("{name}") }}', "flush": "flush() {}"}
    return f"type {name} struct{{ {fields} }}\n" + "".join(f"func (*{name}) {bodies[m]}\n" for m in methods)


def cases():
    """Yields declarations, a statement that has a value of each type, and one that calls each method."""
    for inner, middle, embedded, fields, extra, (outer, use) in itertools.product(
            [["count"], ["count", "flush"]], METHODS, ["", "inner@"], FIELDS, [[], ["flusher"]], OUTERS):
        fields = fields + extra
        values = ", ".join(field.replace("*", "&") + "{}" for field in fields)
        outer, use = (text.replace("FIELDS", "; ".join(fields)).replace("VALUES", values) for text in [outer, use])
        calls = 'new(inner@).count("inner@", "")' + '; new(middle@).count("middle@", "")' * ("count" in middle)
        yield (declare("inner@", "", inner) + declare("middle@", embedded, middle) + outer,
               f"USE(new(inner@)); USE(new(middle@)); {use}", calls)


declarations, uses, calls = ([text.replace("@", str(number)) for number, text in enumerate(texts)]
                             for texts in zip(*cases()))


def program(statements):
    functions = "".join(f"\nfunc case{number}() {{ {text} }}" for number, text in enumerate(statements))
    main = "".join(f"case{number}()\n" for number in range(len(statements)))
    return SHARED + "\n".join(declarations) + functions + f"\nfunc main() {{\n{main}}}\n"


write("probe/go.mod", "module check\ngo 1.24\n")
write("probe/probe.go", program([use.replace("USE", "probe") for use in uses]) + PROBE)
answering = set(output("go", "run", "-C", "probe", ".").split())

write("service/service.go", program([f'{use.replace("USE", "_ = ")}; {call}' for use, call in zip(uses, calls)]))
counted = set(report_for("sink.count $metric value"))
print(f"{len(answering)} methods answer the interface, in {len(declarations)} cases")
assert answering <= counted, f"{len(answering - counted)} aren't counted, such as {min(answering - counted)}"
assert counted <= answering, f"{len(counted - answering)} look-alikes are counted, such as {min(counted - answering)}"
