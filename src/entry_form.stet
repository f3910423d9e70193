// The form for a new dictionary entry. Its fields are typed with the same input method as the
// notice.
import unicode
import extra/tui { Keystroke }
import ./dictionary { Dictionary, Entry }
import ./dictionary_file
import ./input { Input, cancels, keeps_typed }
import ./kana { Kana, text_of }
import ./notice { Piece, characters }

// Only the lowest cost makes a new name the first proposal, whatever scale her dictionary uses.
const usual_cost = "0"

pub type Field = reading | written | cost
pub type Outcome = submitted | canceled

// `values` has the text of each field, in the order of Field.
pub data EntryForm { values: [Text; 3], field: Field, input: Input = Input.new() }

// Returns a form for the phrase, if any. It opens in Reading if she has that to type or to trim.
pub fn EntryForm.new(input: Input) -> EntryForm {
  reading: Kana = match input {
    :typing(typing) => typing.finished()
    :converting(phrase) => phrase.offered_reading()
    :letters => []
  }

  spans_words = input is :converting(phrase) and reading.size > phrase.focused().reading.size
  EntryForm {
    values: [text_of(reading), "", usual_cost],
    field: if reading.is_empty() or spans_words { :reading } else { :written },
  }
}

// Returns a form for a word that's already written. Its reading is hers to type or to check.
pub fn EntryForm.for_word(written: Str, reading: [Char]) -> EntryForm {
  EntryForm { values: [text_of(reading), written, usual_cost], field: :reading }
}

pub fn EntryForm.value(self, field: Field) -> Str { @values[Int(field)] }

pub fn EntryForm.entry(self) -> Entry {
  dictionary_file.parse_entry(@value(:reading), @value(:written), @value(:cost))
}

pub fn EntryForm.paste(edit self, text: Str) {
  @enter(@input.accept() + characters(unicode.trim(text)))
}

pub fn EntryForm.press(edit self, stroke: Keystroke, dictionary: Dictionary) -> Outcome? {
  claim keeps_typed(old @input, @input)
  claim if old @input is :converting(phrase) and cancels(stroke) {
    self == EntryForm { ..old self, input: :typing(phrase.typed) } and result is none
  }

  // While there's a phrase, what she has already accepted stays, unless she erases it.
  claim if (old @input).has_phrase() and stroke.key is not :backspace {
    every field: Field { @value(field).starts_with((old self).value(field)) }
  }

  if @input.press(stroke, dictionary) is some(entered) {
    @enter(entered)
    return none
  }

  code_start = if @input.has_phrase() { @value(@field).size } else { 0 }
  @enter(@input.accept())
  match (stroke.key, stroke.mods) {
    (:escape, _) => return :canceled
    (:enter, _) if @field != :reading => return :submitted
    (:tab, :shift) | (:up, _) => @move_by(-1)
    (:tab | :down | :enter, _) => @move_by(1)
    (:backspace, _) => {
      edit value = @values[Int(@field)]
      value.truncate(unicode.grapheme_start(value, value.size - 1))
    }
    (:char('t'), :ctrl) => @enter(@input.switch_script())
    (:char('u'), :ctrl) => @replace_code_point(code_start)
    else => {}
  }

  none
}

fn EntryForm.enter(edit self, pieces: [Piece]) {
  for piece in pieces { @values[Int(@field)] += piece.text }
}

fn EntryForm.move_by(edit self, step: Int) {
  @field = Field.all[(Int(@field) + step).floor_mod(Field.all.size)]
  @input = if @field is :cost { :letters } else { Input.new() }
}

// Turns the hexadecimal digits at the field's end into that character, for a kanji that's in no
// entry. What comes before `start` is no part of the code.
fn EntryForm.replace_code_point(edit self, start: Size) {
  value = @values[Int(@field)]
  (before, digits) =
    unicode.split_suffix_where(value[start..], char => char.to_digit(16) is not none)
  code = u32.of(digits.parse_digits(16) else return) else return
  char = Char.of(code) else return
  @values[Int(@field)] = value[..start] + before.trim_suffix("U+")
  @enter(characters("{char}"))
}
