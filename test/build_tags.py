#!/usr/bin/env python3
"""Crosses file names, build lines and tags, and asks the go command which files it would build.

Each source file has to be counted if Go builds it, and named in the note if it doesn't.
"""
import itertools
import json
import os

from reports import output, read_report, write

NAMES = ["f@.go", "F@.go", "é@.go", "f@_linux.go", "f@_windows.go", "f@_arm64.go", "f@_amd64.go",
         "f@_plan9_386.go", "f@_prod.go", "f@_windows.pb.go", "f@_test.go", "f@_windows_test.go",
         "_f@.go", ".f@_windows.go", "f@_windows.txt"]
LINES = ["", "//go:build prod", "//go:build !prod", "//go:build prod && eu", "//go:build eu || windows",
         "//go:build ignore", "//go:build unix && !eu", "//go:build go1.999", "// +build prod,!eu",
         "/* A licence. */\n//go:build eu", "/*\n//go:build eu\n*/"]
TAGS = [None, "", "prod", "eu", "prod,eu", ",eu,,prod,", "prod eu", "'prod'", "Prod", "windows", "arm64,ignore"]
NOTE = "note: left out of this build, and not counted: "

write("recorders", "record $file")
write("service/go.mod", "module check\ngo 1.24\n")
write("service/record.go", 'package service\nfunc record(file string) {}\nfunc init() { record("record.go") }\n')
lines = {name.replace("@", str(n)): line for n, (name, line) in enumerate(itertools.product(NAMES, LINES))}


def write_file(name, rest):
    write(f"service/{name}", f"{lines[name]}\n\n{rest}\n")


for tags in TAGS:
    for name in lines:
        write_file(name, f'package service\nfunc init() {{ record("{name}") }}')
    options = [] if tags is None else ["--tags", tags]
    package = json.loads(output("go", "list", "-C", "service", "-json", *options))
    left_out = [name for name in package["IgnoredGoFiles"] if not name.endswith("_test.go")]
    for name, broken in zip(left_out, itertools.cycle(["{{ not Go", "package other", 'package service; import "a.b"'])):
        write_file(name, broken)

    report, note = output(os.environ["PROGRAM"], *options, "service", "recorders").rsplit("\n\n", 1)
    assert note == NOTE + ", ".join(sorted(left_out, key=str.encode)) + "\n", f"tags {tags}: the note is wrong"
    assert read_report(report).keys() == set(package["GoFiles"]), f"tags {tags}: other files are counted"
print(f"{len(lines)} files were chosen as Go does, with {len(TAGS)} lists of tags")
