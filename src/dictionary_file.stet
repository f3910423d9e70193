// The dictionary as text that a person can edit. Each line has a reading, a written form and a
// cost.
import unicode
import ./dictionary { Dictionary, Entry, Form }
import ./kana { text_of }

// What a new dictionary file begins with.
pub const starter: Str = embed "starter_dictionary.txt"

pub table Problem | message: LogLine {
  wrong_fields    | "expected a reading, a written form and a cost"
  bad_reading     | "the reading must be in kana"
  bad_written     | "the written form must be one word, without spaces"
  bad_cost        | "the cost must be a whole number from 0 to 4294967295"
}

pub data BadLine { number: Int, problem: Problem }

// A reading may have digits and punctuation, since those are typed among the kana.
fn can_be_in_reading(char: Char) -> Bool {
  char is 'ぁ'..='ゖ' | 'ー' | '0'..='9' or "、。「」・〜！？（）：".char_list().has(char)
}

fn can_be_in_word(char: Char) -> Bool { not char.is_space() and unicode.category(char) != :control }

// The written form isn't normalized, since that would replace the variant kanji of some names.
pub fn parse_entry(reading: Str, written: Str, cost: Str) -> Entry {
  sounds = kana.to_hiragana(unicode.nfc(reading).char_list())
  if sounds.is_empty() or not sounds.all(can_be_in_reading) { fail Problem.bad_reading }
  if written.is_empty() or not written.char_list().all(can_be_in_word) { fail Problem.bad_written }

  // NFKC accepts the full-width digits that a Japanese keyboard types.
  number = unicode.nfkc(cost).to_u64() else fail Problem.bad_cost
  Entry { reading: sounds, form: Form { written, cost: u32.of(number) else fail Problem.bad_cost } }
}

fn parse_line(line: Str) -> Entry? {
  fields = unicode.words(line).list()
  if fields.is_empty() or fields[0].starts_with("#") { return none }
  [reading, written, cost] = fields else fail Problem.wrong_fields
  parse_entry(reading, written, cost)
}

pub fn parse(text: Str) -> Dictionary {
  var parsed = Dictionary.new()
  for at, line in text.trim_prefix("\u{feff}").lines() {
    entry = parse_line(line) catch problem { fail BadLine { number: at + 1, problem } }
    parsed.add(entry else continue)
  }

  parsed
}

// Returns the file with a line for this entry at its end.
pub fn with_entry(file: [u8], entry: Entry) -> List<u8> {
  // Whatever she had in the file is still there, comments included.
  claim result.starts_with(file)

  var longer = copy file
  if file.last() is some(byte) and byte != '\n' { longer.push('\n') }
  longer.extend("{text_of(entry.reading)}\t{entry.form.written}\t{entry.form.cost}\n")
  longer
}
