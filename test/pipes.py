#!/usr/bin/env python3
"""Opens a print whose guides.html is a named pipe, and leaves with an unfinished box.

Then opens it again, and makes picture.json a named pipe just before quitting.
Standard error is a pipe too, so that it can be told apart from the screen.
"""
import fcntl, os, pty, select, struct, subprocess, termios

os.mkdir("print")
os.mkfifo("print/guides.html")

ours, theirs = pty.openpty()
fcntl.ioctl(theirs, termios.TIOCSWINSZ, struct.pack("HHHH", 24, 80, 0, 0))


def open_print():
    return subprocess.Popen(
        [os.environ["PROGRAM"], "print"], stdin=theirs, stdout=theirs, stderr=subprocess.PIPE
    )


def wait_for(text):
    output = b""
    while text not in output:
        assert select.select([ours], [], [], 30)[0], f"it didn't show {text}"
        output += os.read(ours, 1 << 16)


program = open_print()
try:
    wait_for(b"The guides are out of date.")
    os.write(ours, b"9b lljjq")
    wait_for(b"\x1b[?1049l")
    assert program.wait(30) == 0
    assert program.stderr.read() == b"An unfinished shape was left out.\n"
finally:
    program.kill()

program = open_print()
try:
    wait_for(b"The guides are out of date.")
    os.remove("print/picture.json")
    os.mkfifo("print/picture.json")
    os.write(ours, b"q")
    wait_for(b'"rows"')
    assert program.wait(30) == 1
    assert b"it's printed above: can't read the picture" in program.stderr.read()
finally:
    program.kill()
