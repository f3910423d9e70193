// The dictionary as text that a person can edit. Each line has a reading, a written form and a
// cost.
part dictionary_file_proofs

import unicode
import ./dictionary { Cost, Dictionary, Entry, Form, with_form }
import ./kana { Kana, text_of }

// What a new dictionary file begins with.
pub const starter: Str = embed "starter_dictionary.txt"

const byte_order_mark = "\u{feff}"

pub table Problem | message: LogLine {
  wrong_fields    | "expected a reading, a written form and a cost"
  bad_line_end    | "lines must end in LF or CR LF"
  bad_reading     | "the reading must be in kana"
  bad_written     | "the written form must be one word, without spaces"
  bad_cost        | "the cost must be a whole number from 0 to 4294967295"
}

pub data BadLine { number: Int, problem: Problem }

// A reading may have digits and punctuation, since those are typed among the kana.
fn can_be_in_reading(char: Char) -> Bool {
  char is 'ぁ'..='ゖ' | 'ー' | '0'..='9' | '、' | '。' | '「' | '」' | '・' | '〜' | '！' | '？'
    | '（' | '）' | '：'
}

fn can_be_in_word(char: Char) -> Bool { not char.is_space() and unicode.category(char) != :control }

// Whether a line of the file can hold the entry.
pub spec fn is_valid(entry: Entry) -> Bool {
  entry.reading.size > 0
    and entry.reading.all(can_be_in_reading)
    and entry.form.written.size > 0
    and entry.form.written.char_list().all(can_be_in_word)
}

pub fn parse_reading(field: [Char]) -> Kana {
  claim if succeeds { result.size > 0 and result.all(can_be_in_reading) }
  claim if field.size > 0 and field.all(can_be_in_reading) { succeeds and result == field }

  sounds: Kana = if field.all(can_be_in_reading) {
    field
  } else {
    kana.to_hiragana(unicode.nfc(text_of(field)).char_list())
  }

  if sounds.is_empty() or not sounds.all(can_be_in_reading) { fail Problem.bad_reading }
  sounds
}

// NFKC accepts the full-width digits that a Japanese keyboard types.
fn parse_cost(field: Str) -> Cost {
  claim if field.to_u64() is some(number) and number < 1 << 32 { succeeds and result == number }

  number = field.to_u64() else unicode.nfkc(field).to_u64() else fail Problem.bad_cost
  u32.of(number) else fail Problem.bad_cost
}

// The written form isn't normalized, since that would replace the variant kanji of some names.
fn entry_of(reading: [Char], written: [Char], cost: [Char]) -> Entry {
  claim if succeeds {
    is_valid(result) and result.form.written.char_list() == written
  }

  claim every entry: Entry {
    if is_valid(entry) and spell([reading, written, cost], entry) { succeeds and result == entry }
  }

  (form, digits) = (text_of(written), text_of(cost))
  prove every text: Text {
    if text.char_list() == written { form == text }
  } by {
    utf8_back(text, form)
  }

  prove every number: Cost {
    if are_digits_of(cost, number) { digits.to_u64() == u64(number) }
  } by {
    cost_reads_back(digits, number)
  }

  sounds = parse_reading(reading)
  if written.is_empty() or not written.all(can_be_in_word) { fail Problem.bad_written }
  Entry { reading: sounds, form: Form { written: form, cost: parse_cost(digits) } }
}

pub fn parse_entry(reading: Str, written: Str, cost: Str) -> Entry {
  claim if succeeds {
    is_valid(result) and result.form.written.char_list() == written.char_list()
  }

  entry_of(reading.char_list(), written.char_list(), cost.char_list())
}

spec fn fields_in(line: [Char]) -> [[Char]] {
  line.split_where(char => char.is_space()).filter(field => field.size > 0)
}

spec fn are_digits_of(field: [Char], cost: Cost) -> Bool {
  field.map(char => Int(u32(char))) == utf8_chars(decimal(cost))
}

// Whether the fields are the entry's, in hiragana and ordinary digits.
spec fn spell(fields: [[Char]], entry: Entry) -> Bool {
  fields is [reading, written, cost]
    and reading == entry.reading
    and written == entry.form.written.char_list()
    and are_digits_of(cost, entry.form.cost)
}

fn is_other_line_end(char: Char) -> Bool { char is '\r' | '\u{85}' | '\u{2028}' | '\u{2029}' }

fn parse_line(line: Str) -> Entry? {
  claim if line.is_empty() { succeeds and result is none }
  claim every entry: Entry {
    if is_valid(entry) and spell(fields_in(line.char_list()), entry) {
      succeeds and result == entry
    }
  }

  chars = line.char_list()
  fields = chars.split_where(char => char.is_space()).filter(field => field.size > 0)
  if fields.is_empty() { return none }
  if fields[0][0] == '#' {
    // With any other kind of line end, a comment would hide all the entries after it.
    if unicode.trim(line).chars.any(is_other_line_end) { fail Problem.bad_line_end }
    return none
  }

  [reading, written, cost] = fields else fail Problem.wrong_fields
  entry_of(reading, written, cost)
}

// The forms that the lines give a reading.
spec fn forms_in(lines: [Str], reading: [Char]) -> [Form] {
  last = lines.last() else return []
  earlier = forms_in(lines[..lines.size - 1], reading)
  if parse_line(last) returns some(entry) and entry.reading == reading {
    with_form(earlier, entry.form)
  } else {
    earlier
  }
}

spec fn unmarked(file: [u8]) -> [u8] {
  if file.starts_with(byte_order_mark) { file[byte_order_mark.size..] } else { file }
}

// A carriage return stays in its line, where it counts as a space. Some editors add a byte order
// mark to a file that already has one.
fn lines_in(text: Str) -> List<Str> {
  claim result == unmarked(unmarked(text)).parts('\n')

  text.trim_prefix(byte_order_mark).trim_prefix(byte_order_mark).split('\n').list()
}

pub fn parse(text: Str) -> Dictionary {
  claim lines_in(text) returns _
  claim if succeeds {
    (every line in lines_in(text) { parse_line(line) returns _ })
      and every reading: Kana { result.listed(reading) == forms_in(lines_in(text), reading) }
  } else {
    any line in lines_in(text) { parse_line(line) fails _ }
  }

  lines = lines_in(text)
  var parsed = Dictionary.new()
  for at, line in lines {
    invariant every reading: Kana { parsed.listed(reading) == forms_in(lines[..at], reading) }

    entry = parse_line(line) catch problem { fail BadLine { number: at + 1, problem } }
    parsed.add(entry else continue)
  }

  parsed
}

fn line_for(entry: Entry) -> Text {
  claim if is_valid(entry) {
    spell(fields_in(result.char_list()), entry)
      and not result.has('\n')
      and not result.starts_with(byte_order_mark)
  }

  (reading, cost) = (text_of(entry.reading), "{entry.form.cost}")
  line = "{reading}\t{entry.form.written}\t{cost}"
  proof digits_have_no_spaces(cost, entry.form.cost)
  prove if is_valid(entry) {
    fields_in(line.char_list()) == [entry.reading, entry.form.written.char_list(), cost.char_list()]
      and not line.has('\n')
  } by {
    line_splits(line, reading, entry.form.written, cost)
  }

  line
}

spec fn ended(file: [u8]) -> [u8] {
  if file.last() is none | some('\n') { file } else { file + "\n" }
}

// Returns the file with a line for this entry at its end.
pub fn with_entry(file: [u8], entry: Entry) -> List<u8> {
  // Whatever she had in the file is still there, comments included.
  claim result.starts_with(file)
  claim result == ended(file) + line_for(entry) + "\n"

  var longer = copy file
  if file.last() is some(byte) and byte != '\n' { longer.push('\n') }
  longer.extend(line_for(entry))
  longer.push('\n')
  longer
}

// A file that could be read can still be read once an entry is added, and it gives the same
// dictionary as `Dictionary.add` does.
pub proof fn added_entry_reads_back(file: Str, entry: Entry, longer: Str) {
  require is_valid(entry), with_entry(file, entry) == longer
  claim if parse(file) succeeds { parse(longer) succeeds }
  claim if parse(file) returns earlier and parse(longer) returns later {
    every reading: Kana {
      later.listed(reading)
        == if reading == entry.reading {
          with_form(earlier.listed(reading), entry.form)
        } else {
          earlier.listed(reading)
        }
    }
  }

  line = line_for(entry)
  file_gains_line(file, line, longer)
  if parse(file) returns _ and parse(longer) returns _ {
    forms_gain_entry(lines_in(file), line, lines_in(longer), entry)
  }
}
