#!/usr/bin/env python3
"""Shows and exports readings in the built program, for many words with kana and one very long one."""
import json
import os
import pathlib
import pty
import select
import subprocess
import termios
import time

REPEATS = 10_000

long_word = {"text": "申し込み" * REPEATS, "reading": "もうしこみ" * REPEATS}
line = [{"text": "\n"}, {"text": "ゴミ袋", "reading": "ごみぶくろ"}]
pathlib.Path("words.json").write_text(json.dumps({"pieces": [long_word] + line * REPEATS}))

keyboard, terminal = pty.openpty()
termios.tcsetwinsize(terminal, (24, 80))
editor = subprocess.Popen(
    [os.environ["PROGRAM"], "words", "--english"],
    stdin=terminal,
    stdout=terminal,
    env={**os.environ, "TERM": "xterm"},
)


def press(step, keys, expected):
    began, output = time.monotonic(), b""
    os.write(keyboard, keys.encode())
    while expected.encode() not in output:
        assert time.monotonic() - began < 120, f"{step}: it never showed {expected}"
        if select.select([keyboard], [], [], 1)[0]:
            output += os.read(keyboard, 1 << 16)
    print(f"{step}: {time.monotonic() - began:.3f} s")


try:
    press("start", "", "^Q quit")
    press("show the readings", "\x10", "（ぶくろ）")
    press("export", "\x05", "Exported")
    press("quit", "\x11", "\x1b[?1049l")
    assert editor.wait(30) == 0
finally:
    editor.kill()

for version, first, bag in [
    ("plain", "申し込み", "ゴミ袋"),
    ("easy", "申（もう）し込（こ）み", "ゴミ袋（ぶくろ）"),
]:
    expected = first * REPEATS + f"\n{bag}" * REPEATS + "\n"
    assert pathlib.Path(f"words.{version}.txt").read_text("utf-8") == expected, version
