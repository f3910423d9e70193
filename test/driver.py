"""Runs the built program, PROGRAM, on a terminal of its own, for the scripts in test/ and slow/."""
import contextlib
import itertools
import os
import pathlib
import pty
import select
import subprocess
import termios
import time

CTRL_A, CTRL_E, CTRL_F, CTRL_P, CTRL_Q = "\x01", "\x05", "\x06", "\x10", "\x11"
BACKSPACE, RIGHT, SHIFT_RIGHT = "\x7f", "\x1b[C", "\x1b[1;2C"
LEAVE_FULL_SCREEN = "\x1b[?1049l"


def write_large_dictionary(count, last_lines):
    """Writes that many made-up entries and then the lines, and returns the made-up ones."""
    readings = itertools.islice(itertools.product("かきくけこさすせそたちつてと", repeat=5), count)
    entries = ["".join(reading) + f"\t語{n}\t{n % 9000}\n" for n, reading in enumerate(readings)]
    pathlib.Path("dictionary.txt").write_text("".join(entries) + last_lines, "utf-8")
    return entries


@contextlib.contextmanager
def editing(name):
    """Opens the notice, and quits at the end of the block, which is given `press` to type with."""
    keyboard, terminal = pty.openpty()
    termios.tcsetwinsize(terminal, (24, 80))
    usual_modes = termios.tcgetattr(terminal)
    editor = subprocess.Popen(
        [os.environ["PROGRAM"], name, "--english"],
        stdin=terminal,
        stdout=terminal,
        env={**os.environ, "TERM": "xterm"},
    )

    def press(step, keys, expected):
        """Types the keys, waits for the program to send the text, and prints how long that took."""
        began, output = time.monotonic(), b""
        os.write(keyboard, keys.encode())
        while expected.encode() not in output:
            assert time.monotonic() - began < 120, f"{step}: it never showed {expected}"
            if select.select([keyboard], [], [], 1)[0]:
                output += os.read(keyboard, 1 << 16)
        print(f"{step}: {time.monotonic() - began:.3f} s")

    try:
        press("start", "", "^Q quit")
        yield press
        press("quit", CTRL_Q, LEAVE_FULL_SCREEN)
        assert editor.wait(30) == 0
    finally:
        editor.kill()

    assert termios.tcgetattr(terminal) == usual_modes, "the terminal wasn't put back"
