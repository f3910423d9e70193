#!/usr/bin/env python3
"""Gives readings to one very long line in the built program, with a very large dictionary."""
import json
import pathlib

from driver import BACKSPACE, CTRL_A, CTRL_E, CTRL_F, RIGHT, SHIFT_RIGHT
from driver import editing, write_large_dictionary

ENTRIES, REPEATS = 300_000, 8_000

entries = write_large_dictionary(ENTRIES, "しののめ\t東雲\t1\nこうえん\t公園\t1\n")

# With these characters in the stretch, it could use any entry of the dictionary.
text = "語１２語3456789０" + "※東雲公園" * REPEATS
pathlib.Path("long.json").write_text(json.dumps({"pieces": [{"text": char} for char in text]}))

with editing("long") as press:
    press("open the stretch", CTRL_F, "cancel")
    press("the next word", RIGHT, "1/1")
    press("move its end", SHIFT_RIGHT, "語3")
    press("open the form", CTRL_A, "Add a word")
    press("add the entry", BACKSPACE * 5 + "go\r\r\r", "Added")
    press("accept and export", "\r" + CTRL_E, "Exported")

twelve = entries[12].split()[0]
easy = f"語１２（{twelve}）語3（ご）456789０" + "※東雲（しののめ）公園（こうえん）" * REPEATS
for version, expected in [("plain", text), ("easy", easy)]:
    assert pathlib.Path(f"long.{version}.txt").read_text("utf-8") == expected + "\n", version
