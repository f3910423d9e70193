# Reviews

## 2027-01-08, at c5beb2b
I ran the built program on a pseudo-terminal and in tmux, and tried:
- the easy form of each starter word that mixes kanji and kana, of about 50 other names and words,
  and of 20,000 generated ones, which all agreed with a search of my own;
- 120 runs of 600 random keys and pastes, on screens from 1×1 to 80×24, each exported and reopened;
- Ctrl-F on dates and numbers, reopening and canceling, odd pastes, one of 400,000 characters, and
  slow/large.py;
- files that were cut short, linked, removed or replaced while open, two editors at once, signals,
  and closing the terminal.

I didn't try a terminal that draws signs such as ※ wide.

### Bugs
**1. The easy version gives wrong readings for some names with a full-size ケ, with no warning.**
- Input: the dictionary has `いけがや 池ケ谷 0`. Type `ikegaya`, and press Space, Enter and Ctrl-E.
- Right: `池ケ谷（いけがや）`, as before the last ticket (540306b), and as 池ヶ谷 and 市ケ谷 are given
  now. 池 is いけ, this ケ is が, and 谷 is や. The ticket is there so that "a learner sees which sound
  belongs to the kanji", and rule 5 of NOTES.md leaves out only sounds that the word itself shows.
  The ticket does say that katakana stands for hiragana's sounds, but this ケ isn't read け.
- It did: `池（い）ケ谷（がや）`, in which both kanji are wrong. So do Ctrl-P, and Ctrl-F on the pasted
  name. The status row and the stretch show the right reading, so checking there doesn't find it.
- With their own entries, these go wrong too:

  | Entry | Easy export |
  |-|-|
  | たけがはな 竹ケ花 | 竹（た）ケ花（がはな） |
  | せんだがやけいろうかい 千駄ケ谷敬老会 | 千駄（せんだがや）ケ谷敬老会（いろうかい） |
  | さんかげつけんしん 3ケ月健診 | 3（さんかげつ）ケ月健診（んしん） |

**2. Pressing Ctrl-P twice can leave the whole notice out of sight.** Nothing is lost.
- Input: on 80 columns and 24 rows, type 15 lines. Each is `moushikomi`, Space and Enter eight times,
  and then Enter. Press Ctrl-P, and then Ctrl-P again.
- Right: the 15 lines, as before the first Ctrl-P. They all fit, and README.md says that the key
  shows or hides the readings.
- It did: all 21 rows of text are blank, with the caret at the top left, just as in an empty notice.
  Page Up brings the text back.

### For the owner to decide
I saw each of these. They follow README.md or NOTES.md, but could hurt.
1. **Saved work can be lost without a word.** Add a word and press Ctrl-S, let a synced folder put an
   older version back, and press Ctrl-Q. It exits with 0, and the word is in no file. Should quitting
   keep a copy, or warn?
2. **Ctrl-R, Esc, Esc deletes a word that was already in the notice,** and there's no undo.
3. **Quitting in a stretch drops its readings without asking,** even those that she has spelled,
   and even though Ctrl-S has just said Saved.
4. **Ctrl-E replaces an export that was corrected by hand,** without asking. Bug 1 and the next two
   items give her reasons to correct one.
5. **Letters and digits can be their own reading.** `QRko-do` and F7 export `QR（QR）コード`, and
   `Tshatsu` and F7 export `T（T）シャツ`. 1つ目 with the reading 1つめ gives `1（1）つ目（め）`. Should
   parentheses that only repeat what's before them be left out?
6. **Everyday words meet the open questions in NOTES.md,** and not just rare ones, so their kana is
   still read twice: `買い物代行（かいものだいこう）`, `3か月間（さんかげつかん）`, `3ヵ月（さんかげつ）`.
7. **Ctrl-F's wrong readings look like its right ones.** With the starter, Ctrl-F and Enter give
   `東（あずま）口（ぐち）`, `1日（ついたち）間`, and `（月（がつ））` for Monday in a date.

## 2027-01-08, a second review, at db0ddea
The code hasn't changed, so all of the above is still open. I looked elsewhere, and tried:
- an emulator of my own that draws signs such as ※ wide or narrow: 36 runs of 250 keys, pastes and
  resizes that compared the two, and 36 runs of 150 edits that checked every character's column and
  the caret. They differed only at the … that ends a message or help text on a very small screen;
- 8,580 proposals of Space and Ctrl-F, on 300 dictionaries full of ties and repeated entries, which
  all agreed with a search of every division;
- Ctrl-U, rarer spellings, other terminals' keys, slow pastes, and pasting an easy export back in;
- odd names of notices, odd or linked folders, and odd dictionary lines;
- writes that fail and then work, a folder that's moved while open, two notices that add entries to
  one dictionary at once, and Ctrl-Z with `bg`, `fg` and `kill` in a shell.

I had no real terminal that draws signs wide.

### Bugs
**1. After a digit or a letter from A to F, Ctrl-U removes it and gives the wrong character.**
- Input: add 第2棟, whose 棟 (68DF) is in no entry of the starter. Type `dainitou`, and press Ctrl-A.
  Type `dai`, Space and Enter, then `2` and Enter, and then `68DF`. Press Ctrl-U and Enter, and then
  Space, Enter and Ctrl-E.
- Right: `第2棟（だいにとう）`. README.md says to type the kanji's code point and press Ctrl-U, and the
  2 had already been accepted as part of the name.
- It did: `第𦣟（だいにとう）`, with no 2, and U+268DF for 棟. That's now in her dictionary too. The form
  shows the wrong character, but gives no warning.
- In the same way, A棟 becomes just U+A68DF, which is unassigned and is exported with no reading. For
  12棟, Ctrl-U does nothing. Typing `U+68DF` works, but neither README.md nor the screen says so.

### For the owner to decide
I saw each of these. An owner could accept them, but they could hurt.
1. **Delete in a conversion removes a word that isn't at the caret,** and there's no undo. Enter 会館,
   press Home, type `shinonomekouennno`, and press Space. The row is `東雲|公園|の会館`, with the caret
   after 東雲. Delete leaves `東雲公園の`. NOTES.md says only that such a key accepts the phrase.
2. **Alt with any letter acts as Esc.** In a stretch, Alt-B drops every reading that she has chosen
   or spelled. While she types kana, Alt-Backspace discards the phrase and also deletes the word
   before it.
3. **Ctrl-F misses an entry if pasted text looks the same but is encoded differently,** as text from
   a PDF or a Mac's file names can be. 雑司が谷, with its が as か and U+3099, gives `雑司が谷（たに）`.
   小日向, with the radical U+2F47 for 日, gives `小（お）⽇向`. Both names are in the starter.
4. **Ctrl-F repeats readings that pasted text already has.** `東雲（しののめ）`, as from last month's
   easy export, becomes `東雲（しののめ）（しののめ）`.
5. **A link that leads out of the current folder is refused, even if she names it.** After
   `ln -s ../usb notices`, `--folder notices` exits with 1, and tells her to edit package.stet. The
   same link works if she starts in an unrelated folder. `--dictionary` refuses such a link too.
   README.md's limits give neither.
6. **`xke` and `xka` give the hiragana ゖ and ゕ,** and not the ヶ and ヵ of 霞ヶ関 and 3ヵ月. `lke`,
   `kwa` and `gwa` give `lけ`, `kわ` and `gわ`. README.md says to spell as in other input methods.
7. **If the terminal doesn't mark pastes, they're taken as typing.** `info@example.jp` becomes
   `いんふぉ@えぁんpぇ。jp`, and the two lines `500` and `1000` become `5001000`.
