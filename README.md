# kairan

kairan is a full-screen terminal editor for writing neighborhood circulars (回覧) in Japanese. It's
meant for the secretary of a neighborhood association, whose notices are full of local names that
ordinary software gets wrong.

You type sounds in Roman letters. The editor turns them into kana, converts each phrase with your
own dictionary, and remembers the reading of every word. It then exports the notice twice: plainly,
and in an easy version that gives the readings in parentheses.

It needs a UTF-8 terminal with a Japanese font, and no other input method. Signs such as ※, ○ and ①
take two columns whether your terminal draws them wide or narrow, so there's nothing to set.

## Write and export a notice
Build the program, and open a new notice called july:

    stet build
    tmp/main july --folder tmp/notices --english

1. Type `natsumatsurinooshirase`. It appears as なつまつりのおしらせ.
2. Press Space to convert it, and Enter to accept 夏祭りのお知らせ.
3. Press Ctrl-E to export the notice, and Ctrl-Q to quit.

Now print both versions:

    cat tmp/notices/july.plain.txt tmp/notices/july.easy.txt

You should see these two lines:

    夏祭りのお知らせ
    夏祭（なつまつ）りのお知（し）らせ

The folder also has july.json, which is the notice with its readings. Changes are saved there every
second and when you leave, so the same command opens the notice again. Your dictionary is
dictionary.txt. If there's none, the editor writes a starter of about 700 entries.

## Options
| Option | What it does | Without it |
|-|-|-|
| `--folder FOLDER` | Keeps the notice and its exports in that folder. | They're in the current folder. |
| `--dictionary PATH` | Uses that dictionary file. | It's dictionary.txt in the notice's folder. |
| `--english` | Shows the keys and messages in English. | They're in Japanese. |

## Keys
The last row of the screen lists the main keys for what you're doing.

| While you're | Key | What it does |
|-|-|-|
| doing anything | Ctrl-S | Saves now. |
| | Ctrl-E | Exports both versions. |
| | Ctrl-Q or Ctrl-C | Saves and quits. |
| | Ctrl-Z | Saves and suspends the editor, until you type `fg` in the shell. |
| | Ctrl-L | Redraws the screen. |
| in the notice | Arrows, Home, End, Page Up, Page Down | Moves the caret. |
| | Enter, Backspace, Delete | Starts a new line, or removes a character or a converted word. |
| | Ctrl-T | Switches between kana and Roman letters. |
| | Ctrl-P | Shows or hides the readings. |
| | Ctrl-R | Converts the word before the caret again, unless you're typing a phrase. |
| | Ctrl-F | Gives readings to the next red kanji, and the rest of its sentence. |
| | Ctrl-A | Opens the form for a new entry, with any kana that's being typed or converted. |
| typing kana | Space | Converts the phrase. |
| | Enter, F7 | Accepts it as hiragana, or as katakana. |
| | Esc | Discards it. |
| converting | Space or Down, Up | Chooses the next or the previous alternative. |
| | Left, Right | Goes to another word. |
| | Shift-Left, Shift-Right | Moves the end of this word. |
| | F6, F7 | Writes this word in hiragana, or in katakana. |
| | Enter, or just type on | Accepts the phrase. |
| | Esc or Backspace | Cancels, and gives the kana back. |
| | Delete | Does nothing, so the conversion stays open. |
| giving readings | Space or Down, Up | Chooses the next or the previous reading, or none. |
| | Left, Right | Goes to another word. |
| | Shift-Left, Shift-Right | Moves the end of this word. |
| | Just type | Spells your own reading, which Enter sets and Esc drops. |
| | Ctrl-A | Opens the form for a new entry, with this word. |
| | Enter, Esc | Accepts or cancels the whole stretch. |
| in the form | Tab or Down, Shift-Tab or Up | Goes to the next or the previous field. |
| | Enter | Goes on from Reading to Written. In the other two fields, it adds the entry. |
| | Backspace | Removes the field's last character. |
| | Ctrl-T | Switches between kana and Roman letters. |
| | Ctrl-U | Turns a code point into its character. |
| | Esc | Closes the form. |

You type and convert in the form as you do in the notice, and the keys for those come first.

Most spellings are those of other input methods. Type `shi` or `si` for し, a doubled consonant for
っ, and `nn` or `n'` for ん before a vowel, a y or another n. So `annnai` is あんない.

## The dictionary
Each line of this UTF-8 file has a reading, a written form and a cost, with spaces or tabs between
them, and ends in LF or CR LF. A lower cost is preferred, and a line that begins with `#` is a
comment.

    しののめ 東雲 100

To add a name, type its reading and press Ctrl-A. Spell out the written form a kanji at a time, or
convert another word and delete what you don't need, or paste it. For a kanji that's in no entry,
type its code point in capitals and press Ctrl-U: `9AD9` becomes 髙. While you're typing a phrase,
the code comes from that phrase alone. With no phrase, as after a paste or Ctrl-T, it's all the
digits and letters from A to F at the field's end.

**The editor can't know where a name ends, so you must check the reading.** In a conversion, Ctrl-A
offers the kana from the start of the focused word to the end of the phrase, or just that word's if
you've moved its end yourself. If the offer is longer than the word, the form opens in Reading, where
you can trim it with Backspace and press Enter. Once the entry is added, if the kana from the focused
word onward begins with its reading, that much becomes one word in the new form.

## Readings for pasted text
Pasted kanji are red, since they have no readings. Ctrl-F (ふりがな) finds the first one after the
caret, or else the first in the notice, and opens its *stretch*. That's its sentence, cut short by a
line break or a converted word. The editor divides the stretch into words from your dictionary, and
shows each reading in parentheses. Enter makes them converted words, and any that have no reading
stay red. Until then, saves and exports leave those readings out, and quitting drops them.

**You must check each proposed reading.** The editor goes by the dictionary's costs, and doesn't
know what the sentence means. With the starter dictionary it reads the 東 of 東口 as あずま, and the
中 of 中央 as なか.

The editor never replaces a dictionary that you already have. If yours is an earlier starter, it
reads 12日 with ひ and 12人 with ひと. To get the new starter's readings, add these lines at its end:

    にち 日 2400
    にん 人 2400
    ひとり 1人 2000
    ふたり 2人 2000

## Where the easy version puts readings
The easy version and Ctrl-P give the reading of each converted word that has a letter of any script
but ordinary hiragana and katakana. That includes hentaigana, 〆, and a kanji in parentheses or a
circle, such as ㈱ or ㊗. A word of only ordinary kana, digits, punctuation and signs gets none,
even if the sign is made of kanji or letters, as ㍿ and ㎏ are.

Each reading goes straight after its kanji, without the kana that the word shows, as in
申（もう）し込（こ）み and ゴミ袋（ぶくろ）. The whole reading follows the whole word in these cases:
- The word has no kana, as in 佐々木（ささき）.
- Its kana doesn't fit its reading, as in 霞ヶ関（かすみがせき）, or fits in more than one way, as in
  五つ子（いつつご）. The editor doesn't guess.
- It has a lone ケ, even a half-width one, with no other katakana or ー next to it. The dictionary
  can't say how that's read, so you get 池ケ谷（いけがや）, but 介護（かいご）ケア.
- It's shown in an open stretch, in the status row or in a message.

Parentheses are left out if they'd only repeat the whole run of letters and digits before them. So
you get QRコード and 1つ目（め）, but 2丁目（2ちょうめ）. A full-width digit counts as its ordinary one.

## If another program changes the notice
If something else, such as a synced folder, changes july.json while it's open, your next save keeps
that version as july.other1.json, and tells you. To read it, open the notice july.other1. Quitting
and suspending do the same, if the editor has saved the notice since you opened it. If you've only
read it, they leave the other version in place.

## Limits
In typing:
- There's no undo.
- Ctrl-R, Esc, Esc discards the word that you reopened. The first Esc turns it back into kana, and
  the second discards that.
- Alt with a key usually acts as Esc and then that key, so it can discard a phrase or cancel a
  stretch.
- `xke` and `xka` give the hiragana ゖ and ゕ, and not ヶ and ヵ. `lke`, `kwa` and `gwa` aren't
  spellings.
- If the terminal doesn't mark pastes, they're taken as typing, so pasted Roman letters become kana.
- Ctrl-U can't know where a code begins in `268DF`, and takes all five digits. `U+` marks the start,
  so `2U+68DF` becomes 2棟.

In readings:
- Ctrl-F misses an entry if pasted text looks the same but is encoded differently, as with か and
  U+3099 for が, or the radical ⽇ for 日.
- Ctrl-F repeats readings that pasted text already has, so 東雲（しののめ） becomes
  東雲（しののめ）（しののめ）.
- Apart from a lone ケ, the easy version takes kana to be read as it's written. Any other kana that
  isn't can still misplace a reading, so check such words with Ctrl-P.

In files:
- An export replaces the last one, even if you've edited that by hand, so edit a copy.
- A link that leads out of the current folder is refused, even if `--folder` or `--dictionary` names
  it. Give the real path in its place.
- A notice whose file is a link can't be saved, and a dictionary outside the folder must be named by
  `--dictionary`.
- A notice belongs to one account. A second account is refused at the start, for lack of access to
  the lock file.

On a very small screen:
- A message that gets no row isn't shown.
- If even the title row or the form doesn't fit, a terminal that draws signs wide may not show the …
  that marks the cut.

## What's proved
The compiler proves each rule here for every input, when you run `stet prove`. A proof says what's
true once a step has finished, and not that it always finishes. The next section says what the
proofs leave out, under the same headings.

- **The first proposal.** Space divides the whole phrase, and no other division leaves less kana
  outside the dictionary, or leaves as little and costs less.
- **Canceling.** Esc or Backspace in a conversion gives back exactly what was typed, whatever was
  moved or chosen. It changes neither the notice nor the form's fields, and works in the form too.
- **Readings.** The readings of a conversion's words always add up to the phrase, and each converted
  word goes into the notice with its own. Accepting, reopening, typing on, pasting and moving keep
  every converted word and its reading, in order. Converting or adding an entry changes no word in
  the notice, and Backspace or Delete there takes at most one, whole. In a conversion neither takes
  any from the notice, and Delete leaves the conversion as it is.
- **A new name.** If the kana from the focused word onward begins with a new entry's reading, that
  much becomes the focused word, written as the entry has it. The words to its left stay, and so do
  those to its right unless its end moves. Any other entry leaves the conversion as it was.
- **The form.** While a phrase is being typed or converted there, any key but Backspace keeps the
  text that's already in each field.
- **Ctrl-F's proposal.** Ctrl-F opens a stretch if some kanji lacks a reading, and only then. Each
  proposed reading is from an entry that matches its word, and that word never begins or ends
  between two digits. No other division that keeps those rules leaves fewer kanji without a reading,
  or as few at a lower cost.
- **Giving readings.** Until you accept a stretch, no key changes the notice, its caret or what's
  saved and exported, and Esc closes it with all those as they were. Accepting changes no character
  of the text and no word that was already converted. A new entry changes no word of the stretch but
  the focused one.
- **The layout.** Every character is placed once, whole and in order, with no gaps or overlaps. None
  passes the right edge, unless it's wider than a whole row. The caret is put at the start of the
  character that follows it, or at the end of the text, and never inside a character. The rows that
  are chosen for the window include the caret's, and are all of them if the text and the caret fit.
  None is hidden above while the window reaches past the end.
- **Exports.** If an export succeeds, the plain file has just the notice's text and the phrase being
  typed, and a last line feed if it needs one. The easy file adds only readings in parentheses. It
  has one for every converted word with kanji, or with a letter of another script, such as Hangul or
  Cyrillic, unless that would only repeat its letters.
- **A word in the easy version.** Its characters all stay, in order. If it gets a reading, what's in
  its parentheses, the sounds of its own kana and any letters and digits that are their own reading
  add up to the whole reading. No parentheses are empty, and in a word that's divided, none only
  repeat the letters and digits before them. If it has no kana, the whole reading comes after it.
- **Ctrl-P.** The text that's worked out for showing a word with its reading is the same as in the
  easy export.
- **The dictionary.** Adding an entry keeps the file's earlier text. If that could be read, so can
  the new text. It gives the new entry and all the earlier ones, except one with the same reading
  and written form. The editor's own dictionary changes in the same way, and only once the file has
  been saved.
- **Saving.** A save either writes the whole notice or records an error. Ctrl-S says Saved only if
  it wrote the file, and Ctrl-Q and Ctrl-Z first try to save any change. Once the editor has saved,
  its check at leaving finds your last version in the file, writes it there or records an error. The
  JSON reads back with the same words and readings, and a file that can't be read is never loaded as
  an empty notice. Drawing changes nothing that's saved or exported, and files are only written
  whole.

## What's only tested
Nothing here is proved. `stet test --scripts` tries it on examples and on generated input.

- **The terminal and the start.** Tests cover reading keys, drawing the screen, and handing the
  notice and the dictionary to the editor at the start. Every proved rule depends on these.
- **The first proposal.** Tests cover turning Roman letters into the phrase, and Space in the form.
- **Readings.** Tests cover which word Backspace or Delete takes, where the caret moves, and which
  alternative a key picks. They also cover what typing, pasting, moving and deleting do to text that
  isn't converted, such as plain kana and red kanji.
- **A new name.** Tests cover what Ctrl-A offers, which field opens, and how the rest of the phrase
  is divided afresh.
- **The form.** Tests cover which character Ctrl-U gives.
- **Ctrl-F's proposal.** Tests cover which stretch opens, which characters are kanji or match each
  other, which division wins a tie, and how kanji with no reading are grouped.
- **Giving readings.** Tests check that each accepted word gets the reading that was shown. They
  also cover choosing and spelling readings, and moving a word's end.
- **The layout.** Tests cover measuring widths, and handing the text, the caret and the window's
  size to the layout.
- **Exports.** Tests check that hentaigana, 〆, ㈱ and their like get a reading, and which words get
  none. They try every character in Unicode.
- **A word in the easy version.** That each kanji gets its own sounds is only tested. So are which
  words are divided and where, the rule about ケ, which sounds a kana stands for, and that a variation
  selector stays with its kanji. For short words, the tests try every way to divide them.
- **Ctrl-P.** Tests check that the key puts that text on the screen.
- **The dictionary.** Tests cover getting its text to and from the disk, comments, katakana readings,
  full-width costs, and refusing a bad line or an entry for an unreadable file.
- **Saving.** Tests check that each way of leaving makes the check at leaving. They also cover saving
  every second, showing errors, keeping a copy of a file that's changed while it's open, and saving
  through kills, power cuts and disk failures.

The screen and the caret are tested on two emulated terminals, which draw signs narrow and wide.
Every character that Unicode 14 lists as of ambiguous width is tried on both, apart from the ranges
for private use, where just the ends are. Cut messages are tried on screens as small as 12 columns
and 6 rows.

Indexes and arithmetic are checked as the program runs. If such a check fails while a key is
handled, that key is undone and the editor carries on.

## Speed
With 300,000 entries and a notice of 40,000 characters, the editor started in 0.1 s and took 4 ms
for a key. Ctrl-F took 0.03 s for a sentence, and 0.5 s for a single stretch of that whole length.
With Ctrl-P on and 10,000 words that mix kanji and kana, a key took 0.06 s.

## Working on the program
AGENTS.md is a guide to the code and its tests. NOTES.md has the rules that must always hold, and
the finer ones that this page leaves out.
