#!/usr/bin/env python3
"""Shows and exports readings in the built program, for many words with kana and one very long one."""
import json
import pathlib

from driver import CTRL_E, CTRL_P, editing

REPEATS = 10_000

long_word = {"text": "申し込み" * REPEATS, "reading": "もうしこみ" * REPEATS}
line = [{"text": "\n"}, {"text": "ゴミ袋", "reading": "ごみぶくろ"}]
pathlib.Path("words.json").write_text(json.dumps({"pieces": [long_word] + line * REPEATS}))

with editing("words") as press:
    press("show the readings", CTRL_P, "（ぶくろ）")
    press("export", CTRL_E, "Exported")

for version, first, bag in [
    ("plain", "申し込み", "ゴミ袋"),
    ("easy", "申（もう）し込（こ）み", "ゴミ袋（ぶくろ）"),
]:
    expected = first * REPEATS + f"\n{bag}" * REPEATS + "\n"
    assert pathlib.Path(f"words.{version}.txt").read_text("utf-8") == expected, version
