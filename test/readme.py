#!/usr/bin/env python3
# Holds the first meeting in README.md, and checks that each member gets the lines that it shows.
import pathlib
import re

from harness import Connection, killed_afterward, start

README = (pathlib.Path(__file__).parent.parent / "README.md").read_text()
EXAMPLE = README.split("\n## A first meeting\n")[1].split("\n## ")[0]
BUILD, EXPORT, RUN, *TRANSCRIPT = re.findall(r"^    (.*)", EXAMPLE, re.MULTILINE)


# These depend on how fast the members type.
def without_times(line):
    line = re.sub(r"^((PAUSED|RESUMED) \S+) \d+$", r"\1 T", line)
    return re.sub(r"\b\d{4}-\S+Z|\b\d+m\d\ds", "T", line)


def check_next_line(connection, shown):
    line = connection.input.readline().rstrip("\n")
    assert without_times(line) == without_times(shown), f"{connection.name} got {line!r}, not {shown!r}"


_program, _listen, _address, *flags = RUN.split()  # The test runner chooses the port.
with killed_afterward(start(flags, roster=EXPORT.removeprefix("export MEMBERS="))) as server:
    assert server.stdout.readline().startswith(b"listening on"), "it didn't start"
    terminals = {}
    for line in TRANSCRIPT:
        if typed := re.fullmatch(r"(\w+)> (.*)", line):
            name, command = typed.groups()
            if name not in terminals:
                terminals[name] = Connection(b"", name)
            terminals[name].send(command)
        elif line.startswith(("OK", "ERR", "|")):
            check_next_line(terminals[name], line)
        else:
            for terminal in terminals.values():
                check_next_line(terminal, line)

    assert len(terminals) == 3
