#!/usr/bin/env python3
"""Types into the built program, with a dictionary, a notice and a phrase far larger than real ones."""
import json
import pathlib
import sys

sys.path.insert(0, str(pathlib.Path(__file__).resolve().parent.parent / "test"))
from driver import BACKSPACE, CTRL_A, CTRL_E, editing, write_large_dictionary

ENTRIES, LINES, WORDS_IN_PHRASE = 300_000, 10_000, 250

write_large_dictionary(ENTRIES, "しののめ\t東雲\t1\n")
line = [{"text": "公園", "reading": "こうえん"}, {"text": "で"}, {"text": "\n"}]
pathlib.Path("large.json").write_text(json.dumps({"pieces": line * LINES}))

with editing("large") as press:
    press("one key", "1", "katakana")
    press("a long phrase", "shinonome" * WORDS_IN_PHRASE + ".", "。")
    press("convert", " ", "東雲")
    press("open the form", CTRL_A, "Add a word")
    press("trim the reading", BACKSPACE * (4 * (WORDS_IN_PHRASE - 2) + 1) + "\r暁", "暁")
    press("add the entry", "\r", "Added")
    press("a variant", "\r葛\U000e0100", "\U000e0100")
    press("export", CTRL_E, "Exported")

for version, park, added, name in [
    ("plain", "公園", "暁", "東雲"),
    ("easy", "公園（こうえん）", "暁（1しののめしののめ）", "東雲（しののめ）"),
]:
    expected = f"{park}で\n" * LINES + added + name * (WORDS_IN_PHRASE - 2) + "。葛\U000e0100\n"
    assert pathlib.Path(f"large.{version}.txt").read_text("utf-8") == expected, version
