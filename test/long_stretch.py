#!/usr/bin/env python3
"""Gives readings to one very long line in the built program, with a very large dictionary."""
import itertools
import json
import os
import pathlib
import pty
import select
import subprocess
import termios
import time

ENTRIES, REPEATS = 300_000, 8_000

readings = itertools.islice(itertools.product("かきくけこさすせそたちつてと", repeat=5), ENTRIES)
entries = ["".join(reading) + f"\t語{n}\t{n % 9000}\n" for n, reading in enumerate(readings)]
names = "しののめ\t東雲\t1\nこうえん\t公園\t1\n"
pathlib.Path("dictionary.txt").write_text("".join(entries) + names, "utf-8")

# With these characters in the stretch, it could use any entry of the dictionary.
text = "語１２語3456789０" + "※東雲公園" * REPEATS
pathlib.Path("long.json").write_text(json.dumps({"pieces": [{"text": char} for char in text]}))

keyboard, terminal = pty.openpty()
termios.tcsetwinsize(terminal, (24, 80))
editor = subprocess.Popen(
    [os.environ["PROGRAM"], "long", "--english"],
    stdin=terminal,
    stdout=terminal,
    env={**os.environ, "TERM": "xterm"},
)


def press(step, keys, expected):
    began, output = time.monotonic(), b""
    os.write(keyboard, keys.encode())
    while expected.encode() not in output:
        assert time.monotonic() - began < 120, f"{step}: it never showed {expected}"
        if select.select([keyboard], [], [], 1)[0]:
            output += os.read(keyboard, 1 << 16)
    print(f"{step}: {time.monotonic() - began:.3f} s")


try:
    press("start", "", "^Q quit")
    press("open the stretch", "\x06", "cancel")
    press("the next word", "\x1b[C", "1/1")
    press("move its end", "\x1b[1;2C", "語3")
    press("open the form", "\x01", "Add a word")
    press("add the entry", "\x7f" * 5 + "go\r\r\r", "Added")
    press("accept and export", "\r\x05", "Exported")
    press("quit", "\x11", "\x1b[?1049l")
    assert editor.wait(30) == 0
finally:
    editor.kill()

twelve = entries[12].split()[0]
easy = f"語１２（{twelve}）語3（ご）456789０" + "※東雲（しののめ）公園（こうえん）" * REPEATS
for version, expected in [("plain", text), ("easy", easy)]:
    assert pathlib.Path(f"long.{version}.txt").read_text("utf-8") == expected + "\n", version
