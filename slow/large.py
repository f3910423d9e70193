#!/usr/bin/env python3
"""Types into the built program, with a dictionary, a notice and a phrase far larger than real ones."""
import itertools
import json
import os
import pathlib
import pty
import select
import subprocess
import termios
import time

ENTRIES, LINES, WORDS_IN_PHRASE = 300_000, 10_000, 250

readings = itertools.islice(itertools.product("かきくけこさすせそたちつてと", repeat=5), ENTRIES)
entries = ["".join(reading) + f"\t語{n}\t{n % 9000}\n" for n, reading in enumerate(readings)]
pathlib.Path("dictionary.txt").write_text("".join(entries) + "しののめ\t東雲\t1\n", "utf-8")
line = [{"text": "公園", "reading": "こうえん"}, {"text": "で"}, {"text": "\n"}]
pathlib.Path("large.json").write_text(json.dumps({"pieces": line * LINES}))

keyboard, terminal = pty.openpty()
termios.tcsetwinsize(terminal, (24, 80))
usual_modes = termios.tcgetattr(terminal)
editor = subprocess.Popen(
    [os.environ["PROGRAM"], "large", "--english"],
    stdin=terminal,
    stdout=terminal,
    env={**os.environ, "TERM": "xterm"},
)


def press(step, keys, expected):
    began, output = time.monotonic(), b""
    os.write(keyboard, keys.encode())
    while expected.encode() not in output:
        assert time.monotonic() - began < 120, f"{step}: it never showed {expected}"
        if select.select([keyboard], [], [], 1)[0]:
            output += os.read(keyboard, 1 << 16)
    print(f"{step}: {time.monotonic() - began:.3f} s")


try:
    press("start", "", "^Q quit")
    press("one key", "1", "katakana")
    press("a long phrase", "shinonome" * WORDS_IN_PHRASE + ".", "。")
    press("convert", " ", "東雲")
    press("open the form", "\x01", "Add a word")
    press("trim the reading", "\x7f" * (4 * (WORDS_IN_PHRASE - 2) + 1) + "\r暁", "暁")
    press("add the entry", "\r", "Added")
    press("a variant", "\r葛\U000e0100", "\U000e0100")
    press("export", "\x05", "Exported")
    press("quit", "\x11", "\x1b[?1049l")
    assert editor.wait(30) == 0
finally:
    editor.kill()

assert termios.tcgetattr(terminal) == usual_modes, "the terminal wasn't put back"
for version, park, added, name in [
    ("plain", "公園", "暁", "東雲"),
    ("easy", "公園（こうえん）", "暁（1しののめしののめ）", "東雲（しののめ）"),
]:
    expected = f"{park}で\n" * LINES + added + name * (WORDS_IN_PHRASE - 2) + "。葛\U000e0100\n"
    assert pathlib.Path(f"large.{version}.txt").read_text("utf-8") == expected, version
