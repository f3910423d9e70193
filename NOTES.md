# Notes

## Rules that must always hold
1. The first proposal is the division with the lowest total dictionary cost, among those that leave
   the fewest kana outside the dictionary. Ctrl-F's is the cheapest of those that leave the fewest
   kanji without a reading.
2. Canceling gives me back exactly the kana that I typed, whatever I moved or chose, and also after
   an entry has changed the division.
3. Each converted word keeps the reading that I entered it with.
4. The caret never lands in the middle of a double-width character, and is shown where my next key
   will go, whether my terminal draws signs such as ※ wide or narrow.
5. Both exports say just what my notice says, and drawing adds nothing to them or to my saved notice.
6. The easy version adds the reading of every converted word that someone who reads only kana
   couldn't read. It leaves out only sounds that the word itself shows, and a word with no kana has
   its whole reading after the whole word. Ctrl-P shows each accepted word in just the same way.
7. Neither my notice nor my dictionary is lost or damaged, and I'm told if a save fails. If the
   editor has saved my notice, then once I've left it, my last version is in the notice's file, or
   I've been told that it isn't.
8. No character of a row is pushed off the screen, and if my whole notice and its caret fit on the
   screen, all of it is shown.
9. Adding an entry changes no word in my notice, and none to the left of the focused word.
10. Giving readings never changes a character of my notice's text, or a word that's already
    converted. No reading from Ctrl-F reaches a save or an export until I accept the stretch, and
    canceling leaves my notice just as it was.

## Other rules
### Typing and converting
- A converted word is one unit, which the caret steps over.
- Capitals and digits stay as they're typed, and so does `-`, `,`, `.`, `:` or `/` after a digit.
  With no phrase, Space is a full-width space.
- Ctrl-H is Backspace. Any other key that has no use in a phrase, such as Tab, accepts the phrase.
  But in a conversion, even in the form, Backspace with Ctrl or Alt does nothing, like Delete, on a
  terminal that sends it as a key of its own.
- Canceling also restores an unfinished syllable: かn converts as かん, and goes back to かn.
- Of two divisions that tie, the one with the longer last word wins.
- Moving a word's end, in a conversion or a stretch, keeps the words to its left, and divides those
  to its right afresh.

### The dictionary and the form
- A reading is kana, and may have digits and Japanese punctuation. A written form has no spaces. A
  cost is a whole number from 0 to 4,294,967,295, and a new entry's is 0 unless I change it.
- A later line with the same reading and written form replaces the earlier one's cost. Of two forms
  or two readings at one cost, the later line comes first. Choosing one never changes a cost.
- The dictionary is read at the start, so an edit made elsewhere shows at the next start. If that
  edit has made it unreadable, a new entry is refused and stays in the form.
- For Ctrl-A, I've moved a word's end only if Shift-Left or Shift-Right did move it, even back to
  where it was. That's forgotten once the word is divided afresh, or an entry moves its end.
- A new entry is used at the focus whatever it costs. If that moves the word's end, the words to its
  right are divided afresh. A refused entry or closing the form leaves the conversion as it was.
- A field of the form has one row. A longer text shows only its last row while it has the caret, so
  on 80 columns the start of a reading of more than 34 kana is out of sight until I trim it.
- For Ctrl-U, a conversion is a phrase too, and a `U+` that was accepted before the phrase stays.
- The form ignores Ctrl-F, which doesn't even accept the phrase in its field.

### Ctrl-F
- Only the kanji of pasted text are red, and the export tells of only those.
- Only 。 ends a sentence, so a 」 after it begins the next stretch.
- A full-width digit matches its ordinary one, in the notice and in the dictionary alike.
- A proposed word doesn't part two digits even if one of them is in a converted word, or in a word
  whose end I've moved.
- Neighboring kanji that are left over make one word, with no reading.
- Of two divisions that tie, the one with the longer last word wins, and then the one whose last
  word ends later. Kanji that are left over count as a word, and the text outside the words doesn't.
- A word's end stays within the stretch, and the word keeps a kanji. Once it has moved, the word
  takes its cheapest reading and forgets any that I spelled.
- A spelling is in kana even after Ctrl-T, and takes kana that comes as keys. It ends if Backspace
  empties it. While it's open, the arrows, Space and Ctrl-A do nothing.
- A spelling that the dictionary would refuse stays open, with a message. One that's set joins the
  word's alternatives, after the dictionary's and before no reading, and changes no dictionary.
- A new entry gives its reading to the focused word if the written form matches, whatever it costs.
  It's then among the alternatives of any other word that it matches.
- In a stretch, pastes and the keys that README.md doesn't give for it do nothing. That includes
  Backspace with no spelling.

### The easy version
- Its parentheses are full-width. In a word that gets a reading, 々, digits and other letters go as
  kanji do, and each run of them has at least one sound.
- Ⅲ, ℓ, 〼, ゟ and ヿ count as letters that need a reading, and ー and the small ㇰ count as ordinary
  kana. ㍻, 🈚 and Ⓐ get none.
- Katakana, even half-width, stands for the same sounds as hiragana. A ケ with a voicing mark is ゲ,
  and so is never a lone ケ. The dot ・ isn't katakana.
- A word with kana is divided only if all its kana, punctuation and signs are in its reading. So
  3ヶ月ぶり（さんかげつぶり） stays whole, and 子ども・若者 is 子（こ）ども・若者（わかもの） only if its
  reading has the ・.
- For leaving out parentheses that only repeat, a full-width letter isn't its ordinary one, and nor
  is a capital its small letter. By rule 6, a word with no kana keeps them even if it's its own
  reading, which only happens in a file that's edited by hand.

### Variation selectors and combining marks
- A variation selector that comes as a key accepts any phrase, and joins the character before the
  caret, as within a paste. It stays apart at the start of a line or of a paste, after a converted
  word, or if it was saved apart. A combining mark that comes as a key stays apart too.
- Both stay in the notice. One that stands apart is drawn as 〓, like any invisible character, and a
  sign is drawn without its selector.
- No reading comes between either and the character before it in a word, and no proposed word begins
  with a selector. Selectors are ignored in matching an entry, and in spotting parentheses that only
  repeat.

### The screen
- No row stays hidden above while there are unused rows below. The empty line after a last line break
  counts as used, unless the notice would fit without it and the caret is elsewhere.
- A title, a status row, a message or the help that's cut ends in …, which takes two columns.
- A message with a sign such as ※ wraps at any character, and other messages wrap between words.
- If the messages and the help don't all fit, messages with such a sign are cut first, if that's
  enough. Each keeps one row as far as there's room, from the top down.

### Files
- A damaged notice or dictionary stops the program at the start, and is left alone.
- A notice can be open in only one editor, which holds the hidden file `.NAME.lock`.
- Saves and exports include the phrase that's being typed, as if it were accepted.
- An export is UTF-8, and ends with a line feed unless it's empty.
- A copy of another program's version takes the next free number. A red line names it until I quit,
  and is then printed. If Ctrl-Z makes the copy, I'm told when I come back. If the copy can't be
  made, the save fails.
- Ctrl-S always writes the file. Leaving and Ctrl-Z save any change, and write an unchanged notice
  only if its file no longer has it. If nothing has been saved since it was opened, they write it
  only if it isn't empty and its file has been removed or damaged. Any Ctrl-S counts as a save.
- If the notice can't be saved, quitting takes a second Ctrl-Q, prints the easy version and exits
  with 1.
