# Notes

## Rules that must always hold
1. The first proposal is the division with the lowest total dictionary cost, among those that leave
   the fewest kana outside the dictionary.
2. Canceling gives me back exactly the kana that I typed, whatever I moved or chose, and also after
   an entry has changed the division.
3. Each converted word keeps the reading that I entered it with.
4. The caret never lands in the middle of a double-width character, and is shown where my next key
   will go, whether my terminal draws signs such as ※ wide or narrow.
5. Both exports say just what my notice says, and the easy one adds the reading of every converted
   word that someone who reads only kana couldn't read. It leaves out only sounds that the word
   itself shows.
6. Neither my notice nor my dictionary is lost or damaged, and I'm told if a save fails. If the
   editor has saved my notice, then once I've left it, my last version is in the notice's file, or
   I've been told that it isn't.
7. No character of a row is pushed off the screen.
8. Drawing adds nothing to my saved notice or my exports.
9. Adding an entry changes no word in my notice, and none to the left of the focused word.
10. Giving readings never changes a character of my notice's text, or a word that's already
    converted.
11. No reading from Ctrl-F reaches a save or an export until I accept the stretch, and canceling
    leaves my notice just as it was.
12. No other division of a stretch leaves fewer kanji without a reading than the proposal, or as few
    at a lower cost.
13. In the easy version, a word with no kana has its whole reading after the whole word.
14. Ctrl-P shows each accepted word just as the easy export gives it.
15. If my whole notice and its caret fit on the screen, all of it is shown.

## Other rules
- A converted word is one unit: the caret steps over it, and Backspace removes all of it.
- Ctrl-H is Backspace. Any other key that has no use in a phrase, such as Tab, accepts the phrase.
  But in a conversion, even in the form, Delete does nothing, and nor does Backspace with Ctrl or Alt
  on a terminal that sends that as a key of its own.
- Canceling also restores an unfinished syllable: かn converts as かん, and goes back to かn.
- Of two divisions that tie, the one with the longer last word wins. Of two forms at one cost, the
  later line comes first. Choosing an alternative never changes a cost.
- A cost is a whole number from 0 to 4,294,967,295. A new entry's is 0 unless she changes it.
- A later line with the same reading and written form replaces the earlier one's cost.
- A reading is kana, and may have digits and Japanese punctuation. A written form has no spaces.
- The dictionary is read at the start, so an edit made elsewhere shows at the next start. If that
  edit has made it unreadable, a new entry is refused and stays in the form.
- Moving a boundary keeps the words to its left, and divides those to its right afresh.
- For Ctrl-A, I've moved a word's end only if Shift-Left or Shift-Right did move it, even back to
  where it was. That's forgotten once the word is divided afresh, or an entry moves its end.
- A field of the form has one row. A longer text shows only its last row while it has the caret, so
  on 80 columns the start of a reading of more than 34 kana is out of sight until she trims it.
- For Ctrl-U, a conversion is a phrase too, and a `U+` that was accepted before the phrase stays.
- A new entry is used at the focus whatever it costs. If that moves the word's end, the words to its
  right are divided afresh, and otherwise they stay. Any other reading, a refused entry or closing
  the form leaves the conversion as it was.
- Canceling a word that was reopened with Ctrl-R gives its kana, as in any other conversion.
- Capitals and digits stay as they're typed, and so does `-`, `,`, `.`, `:` or `/` after a digit.
  With no phrase, Space is a full-width space.
- The easy version gives a reading in full-width parentheses, straight after each run of kanji, and
  leaves out the kana that the word shows. In a word that gets a reading, 々, digits and other letters
  go as kanji do. Ⅲ, ℓ, 〼, ゟ and ヿ count as letters that need one, and ー and the small ㇰ count as
  ordinary kana. ㍿, ㍻, 🈚, Ⓐ and ㎏ get none.
- Katakana, even half-width, stands for the same sounds as hiragana. A variation selector or a
  combining mark stays with the character before it. Each run of kanji has at least one sound.
- If any of a word's kana isn't in its reading, the whole reading stays after the whole word, even if
  its other kana does fit: 3ヶ月ぶり（さんかげつぶり）.
- A ケ with a voicing mark is ゲ, and so is never a lone ケ. The dot ・ isn't katakana.
- For leaving out parentheses that only repeat, variation selectors are ignored, but a full-width
  letter isn't its ordinary one, and nor is a capital its small letter. Rule 13 comes first, but
  only a file that's edited by hand can have a word with no kana that's its own reading.
- In a word with kana, punctuation and signs must be in the reading, as the kana must. So 子ども・若者
  is 子（こ）ども・若者（わかもの） if its reading has the ・, and otherwise has the whole reading after it.
- An open stretch, the status row and the messages give the whole reading after the whole word.
- Pasted text has no readings until Ctrl-F gives them. Only its kanji are drawn in red, and the
  export tells of only those.
- Saves and exports include the phrase that's being typed, as if it were accepted.
- No row stays hidden above while there are unused rows below. The empty line after a last line break
  counts as used, unless the notice would fit without it and the caret is elsewhere.
- An export is UTF-8, and ends with a line feed unless it's empty.
- Signs whose width depends on the terminal, such as ※ and ①, get two columns everywhere on the
  screen. So does the … that ends a title, a status row, a message or the help if it's cut.
- If the messages and the help don't all fit, messages with such a sign are cut first, if that's
  enough. Each keeps one row as far as there's room, from the top down, and the rest aren't shown.
- A message with such a sign in it wraps at any character, and other messages wrap between words.
- A variation selector that comes as a key accepts any phrase, and joins the character before the
  caret, as within a paste. At the start of a line, or after a converted word, it stays apart.
- Nothing else joins the character before it. A selector that begins a paste or was saved apart, and
  a combining mark that comes as a key, show as 〓.
- A sign is drawn without its variation selector, which stays in the notice. An invisible character
  is drawn as 〓.
- A damaged notice or dictionary stops the program at the start, and is left alone.
- A notice can be open in only one editor, which holds the hidden file `.NAME.lock`.
- If something else changes the notice's file while it's open, my next save first copies that
  version to `NAME.other1.json`, or the next free number. A red line says so until I quit, and is
  then printed. If the copy can't be made, the save fails.
- Ctrl-S always writes the file. Leaving and Ctrl-Z save any change, and write an unchanged notice
  only if its file no longer has it. If nothing has been saved since it was opened, they write it
  only if it isn't empty and its file has been removed or damaged. Any Ctrl-S counts as a save.
- If Ctrl-Z makes a copy of another version, I'm told when I come back.
- If the notice can't be saved, quitting takes a second Ctrl-Q, prints the easy version and exits
  with 1.

## Other rules of Ctrl-F
- Only 。 ends a sentence, so a 」 after it begins the next stretch.
- A full-width digit matches its ordinary one, and variation selectors are ignored in matching, in
  the notice and in the dictionary alike. My own characters always stay.
- No proposed word begins or ends between two digits, even if one of them is in a converted word or
  in a word whose end I've moved. Nor does one begin with a selector that stands apart.
- Neighboring kanji that are left over make one word, with no reading.
- Of two divisions that tie, the one with the longer last word wins, and then the one whose last
  word ends later. Kanji that are left over count as a word, and the text outside the words doesn't.
  Of two readings at one cost, the later line comes first.
- A word's end stays within the stretch, and the word keeps a kanji. Once it has moved, the word
  takes its cheapest reading and forgets any that I spelled. The words to its left stay, and the
  rest is divided afresh.
- A spelling is in kana even after Ctrl-T, and takes kana that comes as keys. It ends if Backspace
  empties it. While it's open, the arrows, Space and Ctrl-A do nothing.
- A spelling that the dictionary would refuse stays open, with a message. One that's set joins the
  word's alternatives, after the dictionary's and before no reading, and changes no dictionary.
- A new entry gives its reading to the focused word if the written form matches, whatever it costs.
  No other word changes, though it's then among the alternatives of any that it matches.
- Saving, exporting, quitting, suspending and redrawing work in a stretch, and leave its readings
  out. Other keys and pastes do nothing there, and that includes Backspace with no spelling.
- The form ignores Ctrl-F, which doesn't even accept the phrase in its field.
