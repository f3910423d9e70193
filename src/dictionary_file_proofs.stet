// Why a line that's added to the dictionary's file reads back.
part of dictionary_file

spec fn has_no_spaces(chars: [Char]) -> Bool {
  every char in chars { not char.is_space() }
}

proof fn cost_reads_back(digits: Str, cost: Cost) {
  require are_digits_of(digits.char_list(), cost)
  claim digits.to_u64() == u64(cost)

  number_reads_back(cost, 0)
  utf8_ascii(decimal(cost))
  utf8_back(digits, decimal(cost))
  decimal_back(cost)
}

proof fn ascii_is_its_bytes(text: [u8]) {
  require every byte in text { byte < 128 }
  claim utf8_chars(text) == text.map(byte => Int(byte))

  if text.size > 0 { ascii_is_its_bytes(text[1..]) }
}

proof fn digits_have_no_spaces(digits: Str, cost: Cost) {
  require digits == decimal(cost)
  claim digits.char_list().size > 0 and has_no_spaces(digits.char_list())

  number_reads_back(cost, 0)
  ascii_is_its_bytes(digits)
}

proof fn no_line_feed(field: Str) {
  require has_no_spaces(field.char_list())
  claim not field.has('\n')

  if field.bytes.find('\n') is some(at) {
    utf8_chars_cut(field, at)
    prove utf8_chars(field.bytes[at..])[0] == 10
    prove field.char_list()[utf8_chars(field.bytes[..at]).size] == '\n'
  }
}

proof fn first_field(field: [Char], rest: [Char]) {
  require field.size > 0, has_no_spaces(field)
  claim fields_in(field) == [field]
  claim fields_in(field + ['\t'] + rest) == [field] + fields_in(rest)

  find_at(field + ['\t'] + rest, char => char.is_space(), field.size)
}

proof fn line_splits(line: Str, reading: Str, written: Str, cost: Str) {
  require line == reading.bytes + "\t" + written + "\t" + cost
  require every field in [reading, written, cost] {
    field.char_list().size > 0 and has_no_spaces(field.char_list())
  }

  claim fields_in(line.char_list()) == [reading.char_list(), written.char_list(), cost.char_list()]
  claim not line.has('\n') by {
    no_line_feed(reading)
    no_line_feed(written)
    no_line_feed(cost)
  }

  rest = written.char_list() + ['\t'] + cost.char_list()
  prove line.char_list() == reading.char_list() + ['\t'] + rest
  first_field(reading.char_list(), rest)
  first_field(written.char_list(), cost.char_list())
  first_field(cost.char_list(), [])
}

// Whether `longer` is the file and then the line, which begins a line of its own.
spec fn adds_line(file: [u8], line: [u8], longer: [u8]) -> Bool {
  longer == file + "\n" + line + "\n"
    or (file.last() is none | some('\n') and longer == file + line + "\n")
}

proof fn a_mark_is_no_matter(file: [u8], line: [u8], longer: [u8]) {
  require adds_line(file, line, longer), not line.starts_with(byte_order_mark)
  claim adds_line(unmarked(file), line, unmarked(longer))
}

proof fn parts_gain_line(file: [u8], line: [u8], longer: [u8]) {
  require adds_line(file, line, longer), not line.has('\n')

  spec lines = file.parts('\n')
  claim longer.parts('\n') == lines + [line, []]
    or (lines[lines.size - 1] == [] and longer.parts('\n') == lines[..lines.size - 1] + [line, []])

  parts_join(line, '\n', [])
  parts_join(file, '\n', line + "\n")
  if file.size > 0 {
    parts_join(file[..file.size - 1], '\n', [])
    parts_join(file[..file.size - 1], '\n', line + "\n")
  }
}

spec fn gains_line(lines: [Str], line: Str, more: [Str]) -> Bool {
  more == lines + [line, ""]
    or (lines.last() is some("") and more == lines[..lines.size - 1] + [line, ""])
}

proof fn file_gains_line(file: Str, line: Str, longer: Str) {
  require adds_line(file, line, longer), not line.has('\n'), not line.starts_with(byte_order_mark)
  claim if lines_in(file) returns lines and lines_in(longer) returns more {
    gains_line(lines, line, more)
  }

  a_mark_is_no_matter(file, line, longer)
  a_mark_is_no_matter(unmarked(file), line, unmarked(longer))
  parts_gain_line(unmarked(unmarked(file)), line, unmarked(unmarked(longer)))
}

proof fn forms_gain_entry(lines: [Str], line: Str, more: [Str], entry: Entry) {
  require gains_line(lines, line, more), every later in more { parse_line(later) returns _ }
  require parse_line(more[more.size - 2]) == entry
  claim every reading: Kana {
    forms_in(more, reading)
      == if reading == entry.reading {
        with_form(forms_in(lines, reading), entry.form)
      } else {
        forms_in(lines, reading)
      }
  } by {
    prove forms_in(more[..more.size - 2], reading) == forms_in(lines, reading)
    prove forms_in(more, reading) == forms_in(more[..more.size - 1], reading)
  }
}
