# kairan

A full-screen terminal editor for neighborhood circulars (回覧) in Japanese. It turns Roman
keystrokes into kana, converts phrases with your own dictionary, and remembers each word's reading.
It needs a UTF-8 terminal with a Japanese font, and no other input method. Signs such as ※, ○ and ①
take two columns whether your terminal draws them wide or narrow, so there's nothing to set.

    stet build
    tmp/main july --folder tmp/notices --english

Type `natsumatsurinooshirase`, and press Space, Enter, Ctrl-E and Ctrl-Q. That leaves these files:

| In the folder | |
|-|-|
| july.plain.txt | 夏祭りのお知らせ |
| july.easy.txt | 夏祭り（なつまつり）のお知らせ（おしらせ） |
| july.json | The notice with its readings. Changes are saved every second, and at the end. |
| dictionary.txt | Your dictionary. If there's none, you get a starter of about 700 entries. |

Without `--english` the screen is in Japanese, and without `--folder` it uses the current folder.
`--dictionary PATH` names another dictionary file.

## Keys
| While | Key | |
|-|-|-|
| typing kana | Space | convert |
| | Enter, F7 | accept as hiragana, or as katakana |
| | Esc | discard |
| converting | Space or Down, Up | the next or previous alternative |
| | Left, Right | go to another word |
| | Shift-Left, Shift-Right | move the end of this word |
| | F6, F7 | hiragana, katakana |
| | Enter, or just type on | accept |
| | Esc or Backspace | cancel, and get the kana back |
| in the notice | Arrows, Home, End, Page Up, Page Down | move the caret |
| | Ctrl-R | convert the word before the caret again |
| | Ctrl-T | switch between kana and Roman letters |
| | Ctrl-P | show or hide the readings |
| | Ctrl-A | add an entry, for the kana that's being typed or converted, if any |
| | Ctrl-E, Ctrl-S | export, save now |
| | Ctrl-Q or Ctrl-C | save and quit |

Spell as in other input methods: `shi` or `si`, a doubled consonant for っ, and `nn` or `n'` for ん
before a vowel, a y or another n (`annnai` is あんない).

## The dictionary
Each line of this UTF-8 file has a reading, a written form and a cost, with spaces or tabs between
them. A lower cost is preferred, and a line that begins with `#` is a comment.

    しののめ 東雲 100

To add a name, type its reading and press Ctrl-A. Spell out the written form a kanji at a time, or
convert another word and delete what you don't need, or paste it. For a kanji that's in no entry,
type its code point in capitals and press Ctrl-U: `9AD9` becomes 髙.

## What's proved, and what's tested
Proved, for every call that returns:
- The first proposal covers the phrase. No other division leaves less kana outside the dictionary,
  or leaves as little and costs less. Reading the dictionary's file is only tested.
- Esc in a conversion gives back exactly what was typed, whatever was moved or chosen.
- The readings of a conversion's words always add up to the phrase, and a converted word gets its
  own reading. Inserting and deleting change no other word, and nor does a new entry. A notice's
  JSON reads back with the same words and readings. The code that passes keys to these steps, and
  words from one to the next, is only tested.
- The layout never puts the caret inside a character, and no two characters overlap. Measuring the
  characters' widths and drawing them are only tested.
- Adding an entry keeps the other entries and the file's earlier text, and the editor takes it in
  only once it has been saved.

Only tested: the Roman spellings, both exports, the screen, and saving through kills, power cuts and
disk failures. The screen and the caret are tested on emulated terminals of both kinds, with signs
drawn wide and narrow. Indexes and arithmetic are checked as the program runs. If such a check fails
while a key is handled, that key is undone and the editor carries on.

With 300,000 entries and a notice of 40,000 characters, it started in 0.1 s and took 4 ms for a key.
