#!/usr/bin/env python3
"""Paints on the hardest design there is, and writes its guides before and after.

It has nine inks that may go in any order, so every set of them is weighed at every stroke, and
when r is undone. Then every stage is recorded, and a box is drawn over the whole picture.
"""
import fcntl, json, os, pty, random, select, struct, subprocess, termios, time

STROKES = 20

random.seed(1)
rows = ["".join(random.choice("123456789") for _ in range(36)) for _ in range(30)]
inks = [
    {"name": f"Ink {n}", "color": f"#{n}0{n}0{n}0", "covers": list(range(1, 10))}
    for n in range(1, 10)
]
os.mkdir("print")
with open("print/picture.json", "w") as file:
    json.dump({"square_mm": 2, "ridge_mm": 8, "inks": inks, "rows": rows}, file)

ours, theirs = pty.openpty()
fcntl.ioctl(theirs, termios.TIOCSWINSZ, struct.pack("HHHH", 70, 240, 0, 0))
program = subprocess.Popen([os.environ["PROGRAM"], "print"], stdin=theirs, stdout=theirs)


def wait_for(text):
    output = b""
    while text not in output:
        assert select.select([ours], [], [], 30)[0], f"it didn't show {text}"
        output += os.read(ours, 1 << 16)


try:
    wait_for(b"quit")
    os.write(ours, b"g")
    wait_for(b"Wrote")

    start = time.monotonic()
    os.write(ours, b"\tr")
    wait_for(b"changed.")
    print(f"{(time.monotonic() - start) * 1000:.0f} ms to set an ink's coverings")
    os.write(ours, b"u\t\t")

    os.write(ours, b"0d ll")
    wait_for(b"out of date")
    os.write(ours, b"ub")

    start = time.monotonic()
    os.write(ours, b"H" * 7 + b"K" * 6 + b"0" + b"  l" * STROKES + b"g")
    wait_for(b"Wrote")
    print(f"{(time.monotonic() - start) / STROKES * 1000:.0f} ms a stroke")

    start = time.monotonic()
    os.write(ours, b"\t\t" + b"cy" * 9 + b"c")
    wait_for(b"left.")
    print(f"{(time.monotonic() - start) / 9 * 1000:.0f} ms to record a stage")

    # Nothing can be given to bare paper now.
    os.write(ours, b"\t" + b"H" * 7 + b" " + b"L" * 7 + b"J" * 6 + b" ")
    wait_for(f"{36 * 30 - STROKES:,}".encode())

    os.write(ours, b"q")
    wait_for(b"\x1b[?1049l")
    assert program.wait(30) == 0
finally:
    program.kill()

with open("print/picture.json") as file:
    saved = json.load(file)
assert saved["rows"] == ["." * STROKES + rows[0][STROKES:]] + rows[1:]
assert [ink["covers"] for ink in saved["inks"]] == [ink["covers"] for ink in inks]
assert sorted(saved["done"]) == list(range(1, 10))
with open("print/guides.html") as file:
    assert file.read().count("<h1>") == 9
