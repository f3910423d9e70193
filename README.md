# kairan

A full-screen terminal editor for neighborhood circulars (回覧) in Japanese. It turns Roman
keystrokes into kana, converts phrases with your own dictionary, and remembers each word's reading.
It needs a UTF-8 terminal with a Japanese font, and no other input method. Signs such as ※, ○ and ①
take two columns whether your terminal draws them wide or narrow, so there's nothing to set.

    stet build
    tmp/main july --folder tmp/notices --english

Type `natsumatsurinooshirase`, and press Space, Enter, Ctrl-E and Ctrl-Q. That leaves these files:

| In the folder | |
|-|-|
| july.plain.txt | 夏祭りのお知らせ |
| july.easy.txt | 夏祭（なつまつ）りのお知（し）らせ |
| july.json | The notice with its readings. Changes are saved every second, and at the end. |
| dictionary.txt | Your dictionary. If there's none, you get a starter of about 700 entries. |

The easy version and Ctrl-P give the reading of each converted word that has a letter of any script
but ordinary hiragana and katakana. That includes hentaigana, 〆, and a kanji in parentheses or a
circle, such as ㈱ or ㊗. A word of only ordinary kana, digits, punctuation and signs gets none,
even if the sign is made of kanji or letters, as ㍿ and ㎏ are.

Each reading goes straight after its kanji, without the kana that the word shows: 申（もう）し込（こ）み,
ゴミ袋（ぶくろ）. If the word's kana doesn't fit its reading, or fits in more than one way, the editor
doesn't guess, and the whole reading follows the whole word: 霞ヶ関（かすみがせき）, 五つ子（いつつご）.
So it does if the word has a ケ, even half-width, with no other katakana or ー next to it, since the
dictionary can't say how that's read: 池ケ谷（いけがや）, but 介護（かいご）ケア.

Parentheses are left out if they'd only repeat the whole run of letters and digits before them:
QRコード and 1つ目（め）, but 2丁目（2ちょうめ）. A full-width digit counts as its ordinary one.

If something else, such as a synced folder, changes july.json while it's open, your next save keeps
that version as july.other1.json, and tells you. To read it, open the notice july.other1. Quitting
and suspending do the same, if the editor has saved the notice since you opened it. If you've only
read it, they leave the other version in place.

Without `--english` the screen is in Japanese, and without `--folder` it uses the current folder.
`--dictionary PATH` names another dictionary file.

## Keys
| While | Key | |
|-|-|-|
| typing kana | Space | convert |
| | Enter, F7 | accept as hiragana, or as katakana |
| | Esc | discard |
| converting | Space or Down, Up | the next or previous alternative |
| | Left, Right | go to another word |
| | Shift-Left, Shift-Right | move the end of this word |
| | F6, F7 | hiragana, katakana |
| | Enter, or just type on | accept |
| | Esc or Backspace | cancel, and get the kana back |
| | Delete | nothing, so the conversion stays open |
| giving readings | Space or Down, Up | the next or previous reading, or none |
| | Left, Right | go to another word |
| | Shift-Left, Shift-Right | move the end of this word |
| | just type | spell your own reading, which Enter sets and Esc drops |
| | Ctrl-A | add an entry for this word |
| | Enter, Esc | accept or cancel the whole stretch |
| in the notice | Arrows, Home, End, Page Up, Page Down | move the caret |
| | Ctrl-R | convert the word before the caret again |
| | Ctrl-F | give readings to the next red kanji, and the rest of its sentence |
| | Ctrl-T | switch between kana and Roman letters |
| | Ctrl-P | show or hide the readings |
| | Ctrl-A | add an entry, for the kana that's being typed or converted, if any |
| | Ctrl-E, Ctrl-S | export, save now |
| | Ctrl-Q or Ctrl-C | save and quit |

Spell as in other input methods: `shi` or `si`, a doubled consonant for っ, and `nn` or `n'` for ん
before a vowel, a y or another n (`annnai` is あんない).

## Readings for pasted text
Pasted kanji are red, since they have no readings. Ctrl-F (ふりがな) finds the first one after the
caret, or else the first in the notice, and opens its *stretch*: its sentence, cut short by a line
break or a converted word. It divides that into words from your dictionary, and shows each reading
in parentheses. Enter makes them converted words, and any that have no reading stay red. Until then,
saves and exports leave those readings out, and quitting drops them.

**You must check each proposed reading.** The editor goes by the dictionary's costs, and doesn't
know what the sentence means. With the starter dictionary it reads the 東 of 東口 as あずま, and the
中 of 中央 as なか.

A dictionary that you already have isn't changed. If it's an earlier starter, it reads 12日 with ひ
and 12人 with ひと. To get the new starter's readings, add these lines at its end:

    にち 日 2400
    にん 人 2400
    ひとり 1人 2000
    ふたり 2人 2000

## The dictionary
Each line of this UTF-8 file has a reading, a written form and a cost, with spaces or tabs between
them, and ends in LF or CR LF. A lower cost is preferred, and a line that begins with `#` is a
comment.

    しののめ 東雲 100

To add a name, type its reading and press Ctrl-A. Spell out the written form a kanji at a time, or
convert another word and delete what you don't need, or paste it. For a kanji that's in no entry,
type its code point in capitals and press Ctrl-U: `9AD9` becomes 髙. While you're typing a phrase,
the code comes from that phrase alone. With no phrase, as after a paste or Ctrl-T, it's all the
digits and letters from A to F at the field's end.

**The editor can't know where a name ends, so you must check the reading.** In a conversion, Ctrl-A
offers the kana from the start of the focused word to the end of the phrase, or just that word's if
you've moved its end yourself. If the offer is longer than the word, the form opens in Reading: trim
it with Backspace, and press Enter. Once the entry is added, if the kana from the focused word
onward begins with its reading, that much becomes one word in the new form.

## Limits
- There's no undo.
- Apart from a lone ケ, the easy version takes kana to be read as it's written. Any other kana that
  isn't can still misplace a reading, so check such words with Ctrl-P.
- Ctrl-U can't know where a code begins in `268DF`, and takes all five digits. `U+` marks the start,
  so `2U+68DF` becomes 2棟.
- An export replaces the last one, even if you've edited that by hand, so edit a copy.
- A notice whose file is a link can't be saved, and a dictionary outside the folder must be named by
  `--dictionary`.
- A notice belongs to one account. A second account is refused at the start, for lack of access to
  the lock file.

## What's proved, and what's tested
Each rule below is proved, apart from what it calls only tested. They all share these gaps:
- Reading keys from the terminal and drawing the screen are only tested. So is handing the notice
  and the dictionary to the editor at the start.
- The proofs say what's true once a step has finished, and not that it always finishes.

The rules:
- **The first proposal.** Space divides the whole phrase, and no other division leaves less kana
  outside the dictionary, or leaves as little and costs less. Turning Roman letters into that phrase
  is only tested, and so is Space in Ctrl-A's form.
- **Canceling.** Esc or Backspace in a conversion gives back exactly what was typed, whatever was
  moved or chosen, and changes neither the notice nor the form's fields. That holds in the form too.
- **Readings.** The readings of a conversion's words always add up to the phrase, and each converted
  word goes into the notice with its own. Accepting, reopening, typing on, pasting and moving keep
  every converted word and its reading, in order. Converting or adding an entry changes no word in
  the notice, and Backspace or Delete there takes at most one, whole. In a conversion neither takes
  any from the notice, and Delete leaves the conversion as it is. Which word goes, where the caret
  moves and which alternative a key picks are only tested. So is what typing, pasting, moving and
  deleting do to text that isn't converted, such as plain kana and red kanji.
- **A new name.** If the kana from the focused word onward begins with a new entry's reading, that
  much becomes the focused word, written as the entry has it. The words to its left stay, and so do
  those to its right unless its end moves. Any other entry leaves the conversion as it was. What
  Ctrl-A offers, which field opens, and how the rest is divided afresh are only tested.
- **The form.** While a phrase is being typed or converted there, any key but Backspace keeps the
  text that's already in each field. Which character Ctrl-U gives is only tested.
- **Ctrl-F's proposal.** It opens a stretch if some kanji lacks a reading, and only then. Each
  proposed reading is from an entry that matches its word, and that word never begins or ends
  between two digits. No other division that keeps those rules leaves fewer kanji without a reading,
  or as few at a lower cost. Which stretch opens, which characters are kanji or match each other,
  which division wins a tie, and how kanji with no reading are grouped are only tested.
- **Giving readings.** Until you accept a stretch, no key changes the notice, its caret or what's
  saved and exported, and Esc closes it with all those as they were. Accepting changes no character
  of the text and no word that was already converted. A new entry changes no word of the stretch but
  the focused one. That each accepted word gets the reading that was shown is only tested, and so
  are choosing and spelling readings, and moving a word's end.
- **The layout.** Every character is placed once, whole and in order, with no gaps or overlaps. None
  passes the right edge, unless it's wider than a whole row. The caret is put at the start of the
  character that follows it, or at the end of the text, and never inside a character. The rows
  that are chosen for the window include the caret's, and are all of them if the text and the caret
  fit. None is hidden above while the window reaches past the end. Measuring widths, and handing the
  text, the caret and the window's size to the layout, are only tested.
- **Exports.** If an export succeeds, the plain file has just the notice's text and the phrase being
  typed, and a last line feed if it needs one. The easy file adds only readings in parentheses. It
  has one for every converted word with kanji, or with a letter of another script, such as Hangul or
  Cyrillic, unless that would only repeat its letters. Hentaigana, 〆, ㈱ and their like, and which
  words get no reading, are only tested, on every character in Unicode.
- **A word in the easy version.** Its characters all stay, in order. If it gets a reading, what's in
  its parentheses, the sounds of its own kana and any letters and digits that are their own reading
  add up to the whole reading. No parentheses are empty, and in a word that's divided, none only
  repeat the letters and digits before them. If it has no kana, the whole reading comes after it.
  **It isn't proved that each kanji gets its own sounds.** Which words are divided and where, the
  rule about ケ, which sounds a kana stands for, and that a variation selector stays with its kanji
  are only tested. For short words, the tests try every way to divide them.
- **Ctrl-P.** The text that's worked out for showing a word with its reading is the same as in the
  easy export. That the key puts this text on the screen is only tested.
- **The dictionary.** Adding an entry keeps the file's earlier text. If that could be read, so can
  the new text. It gives the new entry and all the earlier ones, except one with the same reading
  and written form. The editor's own dictionary changes in the same way, and only once the file has
  been saved. Getting that text to and from the disk is only tested, and so are comments, katakana
  readings, full-width costs, and refusing a bad line or an entry for an unreadable file.
- **Saving.** A save either writes the whole notice or records an error. Ctrl-S says Saved only if
  it wrote the file, and Ctrl-Q and Ctrl-Z (suspend) first try to save any change. Once the editor
  has saved, its check at leaving finds your last version in the file, writes it there or records an
  error. The JSON reads back with the same words and readings, and a file that can't be read is
  never loaded as an empty notice. Drawing changes nothing that's saved or exported, and files are
  only written whole. The rest is only tested: that each way of leaving makes that check, saving
  every second, showing errors, keeping a copy of a file that's changed while it's open, and saving
  through kills, power cuts and disk failures.

The screen and the caret are tested on emulated terminals of both kinds. The wide one draws every
character wide that Unicode 14 lists as of ambiguous width. Each is tried on both, apart from the
ranges for private use, where just the ends are. Cut messages are tried on screens as small as 12
columns and 6 rows. Indexes and arithmetic are checked as the program runs. If such a check fails
while a key is handled, that key is undone and the editor carries on.

With 300,000 entries and a notice of 40,000 characters, it started in 0.1 s and took 4 ms for a key.
Ctrl-F took 0.03 s for a sentence, and 0.5 s for a single stretch of that whole length.
With Ctrl-P on and 10,000 words that mix kanji and kana, a key took 0.06 s.
