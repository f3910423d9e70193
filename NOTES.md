# Notes

## Open questions
- **What does kana that's not in the dictionary cost?** SPEC.md doesn't say. A division that leaves
  fewer kana outside the dictionary always wins, and cost decides among the rest. So whenever
  dictionary words can cover the phrase, the proposal is the cheapest such cover.
- **What's the reading of half a word?** Nobody can say for a name such as 東雲 (しののめ). So a
  converted word is one unit: the caret steps over it, and Backspace removes all of it.

## Rules that must always hold
1. The first proposal is the division with the lowest total dictionary cost.
2. Canceling gives me back exactly the kana that I typed, whatever I moved or chose.
3. Each converted word keeps the reading that I entered it with.
4. The caret never lands in the middle of a double-width character.
5. Both exports say just what my notice says, and the easy one adds the readings.
6. Neither my notice nor my dictionary is lost or damaged, and I'm told if a save fails.
