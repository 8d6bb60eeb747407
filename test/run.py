#!/usr/bin/env python3
"""Types into the built program, $PROGRAM, on a pseudo-terminal, and checks what it exports."""
import csv
import fcntl
import filecmp
import json
import math
import os
import pty
import select
import shutil
import struct
import subprocess
import termios
import time
from xml.etree import ElementTree

EXAMPLE = os.path.join(os.path.dirname(os.path.abspath(__file__)), "..", "examples", "crossroads")

EXAMPLE_PAUSES = """\
ending / starting,C1,C2,C3,C4,C5,C6,B1,B2,P1,P2,P3,P4
C1,,5,,4,4,5,,,2,,5,
C2,4,,5,,4,4,2,4,,4,,6
C3,,4,,5,5,,,,5,,2,
C4,5,,4,,5,,4,2,,6,,4
C5,4,5,5,5,,,,4,2,,,7
C6,4,4,,,,,2,,,3,4,
B1,,6,,4,,6,,,3,,9,
B2,,4,,6,4,,,,9,,3,
P1,9,,7,,9,,11,6,,,,
P2,,7,,5,,7,,,,,,
P3,7,,9,,,7,6,11,,,,
P4,,5,,7,5,,,,,,,
"""
EXAMPLE_STAGES = ["C1, C3, C5, B1, B2, P2, P4", "C2, C4, C6, P1, P3"]


def run(folder, keys, meanwhile=None, last_keys=""):
    """Types the keys, and quits. Returns the exit code.

    If there's a `meanwhile`, it's called once the junction has been saved, before the last keys.
    """
    keyboard, terminal = pty.openpty()
    fcntl.ioctl(terminal, termios.TIOCSWINSZ, struct.pack("4H", 24, 80, 0, 0))
    program = subprocess.Popen([os.environ["PROGRAM"], folder], stdin=terminal, stdout=terminal)
    os.close(terminal)

    screen = b""
    while b"Drawing" not in screen:
        screen += os.read(keyboard, 4096)

    os.write(keyboard, keys.encode())
    if meanwhile:
        deadline = time.monotonic() + 30
        while not os.path.exists(f"{folder}/junction.json"):
            assert time.monotonic() < deadline
            if select.select([keyboard], [], [], 0.05)[0]:
                os.read(keyboard, 4096)
        meanwhile()

    os.write(keyboard, last_keys.encode() + b"q")
    try:
        while os.read(keyboard, 4096):
            pass
    except OSError:
        pass  # On Linux, this is how a read says that the program has closed the terminal.

    return program.wait()


def table_after(folder, keys):
    """Types the keys, exports and quits. Returns the pauses by (ending, starting)."""
    assert run(folder, keys + "o") == 0
    ElementTree.parse(f"{folder}/drawing.svg")
    with open(f"{folder}/pauses.csv", encoding="utf-8-sig", newline="") as file:
        heading, *rows = csv.reader(file)
    return {
        (row[0], name): int(cell) for row in rows for name, cell in zip(heading[1:], row[1:]) if cell
    }


def exported_greens(folder):
    """The rows of cycle.csv."""
    with open(f"{folder}/cycle.csv", encoding="utf-8-sig", newline="") as file:
        heading, *rows = csv.reader(file)
    assert heading == ["movement", "start", "end", "seconds", "cycle"], heading
    return [(name, *map(int, figures)) for name, *figures in rows]


def first_junction():
    """The steps in README.md, and then a second run on what was saved."""
    drawn = table_after("corner", "sK\r" + "jjjjjcLLLL\r" + "HJwKK\r")
    assert drawn == {("C1", "P1"): 3, ("P1", "C1"): 5}, drawn
    # The first run's export is in the way now, so it takes one more o.
    moved = table_after("corner", "\tmHH\ro")
    assert moved == {("C1", "P1"): 4, ("P1", "C1"): 4}, moved
    table_after("corner", "3a " + "aj " + "e20\r" + "4o")
    assert exported_greens("corner") == [("C1", 0, 10, 10, 38), ("P1", 14, 34, 20, 38)]
    table_after("corner", "4e60\ro")
    assert exported_greens("corner") == [("C1", 0, 32, 32, 60), ("P1", 36, 56, 20, 60)]


def lost_file():
    """The folder is deleted, or the file is replaced by a named pipe, while the program runs."""
    assert run("gone", "wK\r", lambda: shutil.rmtree("gone")) == 0
    with open("gone/junction.json") as file:
        assert len(json.load(file)["movements"]) == 1

    def replace_by_pipe():
        os.mkfifo("pipe")
        os.rename("pipe", "piped/junction.json")

    assert run("piped", "wK\r", replace_by_pipe) == 1


def example():
    shutil.copytree(EXAMPLE, "example")
    pauses = table_after("example", "")
    assert pauses["P1", "B1"] == 11 and ("C1", "C3") not in pauses, pauses
    with open("example/pauses.csv", encoding="utf-8-sig") as file:
        assert file.read() == EXAMPLE_PAUSES, pauses
    with open("example/review.html") as file:
        page = file.read()
    assert "In no stage" not in page
    assert all(f"<td>{stage}</td>" in page for stage in EXAMPLE_STAGES)
    assert exported_greens("example")[:2] == [("C1", 38, 10, 12, 40), ("C2", 17, 29, 12, 40)]


def links():
    """Real links, from an exported file to the junction and back, in a folder that's linked too."""
    shutil.copytree(EXAMPLE, "linked")
    os.symlink("linked", "shortcut")

    def expect_no_export():
        assert run("shortcut", "ooo") == 0
        assert sorted(os.listdir("linked")) == ["cycle.csv", "junction.json"]
        assert filecmp.cmp("linked/junction.json", f"{EXAMPLE}/junction.json", shallow=False)

    os.symlink("junction.json", "linked/cycle.csv")
    expect_no_export()
    assert os.path.islink("linked/cycle.csv")

    os.rename("linked/junction.json", "linked/cycle.csv")
    os.symlink(os.path.abspath("shortcut/cycle.csv"), "linked/junction.json")
    expect_no_export()

    os.rename("linked/cycle.csv", "linked/junction.json")
    assert table_after("shortcut", "")["P1", "B1"] == 11 and len(os.listdir("linked")) == 5


def large_junction():
    """Far more than any real one: 12 arms, with a bent path from each to each of the others."""
    def point(arm, out, aside):
        cos, sin = math.cos(arm * math.pi / 6), math.sin(arm * math.pi / 6)
        return {"x": round(out * cos - aside * sin, 2), "y": round(out * sin + aside * cos, 2)}

    timing = {"overrun": 3, "length": 6, "clearing_speed": 10, "arriving_speed": 11.1}
    lines = [{"name": f"S{arm}", "ends": [point(arm, 40, 0), point(arm, 40, 5)]} for arm in range(12)]
    paths = [
        {
            "name": f"C{start}-{end}", "user": "car", "stop_line": f"S{start}", "width": 3,
            "points": [point(start, 40, 2), point(start, 20, 2), point(end, 20, -2), point(end, 40, -2)],
            "timing": timing,
        }
        for start in range(12) for end in range(12) if start != end
    ]
    os.mkdir("large")
    with open("large/junction.json", "w") as file:
        json.dump({"stop_lines": lines, "movements": paths}, file)

    began = time.monotonic()
    pauses = table_after("large", "\tml\r2jl3a ")
    print(f"{len(paths)} paths, {len(pauses)} pauses, {time.monotonic() - began:.1f} s")
    assert all((starting, ending) in pauses for ending, starting in pauses)
    assert ("C0-6", "C3-9") in pauses and ("C0-1", "C6-7") not in pauses

    # Each path gets a second of its own, so every pause runs across many stages.
    stages = [{"members": [paths[i * 25 % len(paths)]["name"]], "seconds": 1} for i in range(len(paths))]
    os.mkdir("staged")
    with open("staged/junction.json", "w") as file:
        json.dump({"stet_version": 2, "stop_lines": lines, "movements": paths, "stages": stages}, file)

    def safe_length_after(keys):
        began = time.monotonic()
        pauses = table_after("staged", keys)
        print(f"{len(stages)} stages, {time.monotonic() - began:.1f} s")
        greens = exported_greens("staged")
        assert [green[0] for green in greens] == [path["name"] for path in paths]
        for ending, _, end, _, length in greens:
            for starting, start, *_ in greens:
                assert (start - end) % length >= pauses.get((ending, starting), 0), (ending, starting)
        return length

    shortest = safe_length_after("\tml\r3e2\r>4jl")
    assert safe_length_after("4e1\ro") == shortest
    assert safe_length_after("4e600\ro") == 600


first_junction()
lost_file()
example()
links()
large_junction()
