// Why a line that's added to the dictionary's file reads back.
part of dictionary_file

spec fn has_no_spaces(chars: [Char]) -> Bool {
  every char in chars { not char.is_space() }
}

proof fn cost_reads_back(digits: Str, cost: Cost) {
  require are_digits_of(digits.char_list(), cost)
  claim digits.to_u64() == u64(cost)

  utf8_back(digits, decimal(cost))
}

proof fn digits_have_no_spaces(digits: Str, cost: Cost) {
  require digits == decimal(cost)
  claim digits.char_list().size > 0 and has_no_spaces(digits.char_list())
}

proof fn no_line_feed(field: Str) {
  require has_no_spaces(field.char_list())
  claim not field.has('\n')
}

proof fn first_field(field: [Char], rest: [Char]) {
  require field.size > 0, has_no_spaces(field)
  claim fields_in(field) == [field]
  claim fields_in(field + ['\t'] + rest) == [field] + fields_in(rest)
}

proof fn line_splits(line: Str, reading: Str, written: Str, cost: Str) {
  require line == reading.bytes + "\t" + written + "\t" + cost
  require every field in [reading, written, cost] {
    field.char_list().size > 0 and has_no_spaces(field.char_list())
  }

  claim fields_in(line.char_list()) == [reading.char_list(), written.char_list(), cost.char_list()]
  claim not line.has('\n') by {
    no_line_feed(reading)
    no_line_feed(written)
    no_line_feed(cost)
  }

  rest = written.char_list() + ['\t'] + cost.char_list()
  prove line.char_list() == reading.char_list() + ['\t'] + rest
  first_field(reading.char_list(), rest)
  first_field(written.char_list(), cost.char_list())
  first_field(cost.char_list(), [])
}

// Whether `longer` is the file and then the line, which begins a line of its own.
spec fn adds_line(file: [u8], line: [u8], longer: [u8]) -> Bool {
  longer == file + "\n" + line + "\n"
    or (file.last() is none | some('\n') and longer == file + line + "\n")
}

proof fn parts_gain_line(file: [u8], line: [u8], longer: [u8]) {
  require adds_line(file, line, longer), not line.has('\n')

  spec lines = file.parts('\n')
  claim longer.parts('\n') == lines + [line, []]
    or (lines[lines.size - 1] == [] and longer.parts('\n') == lines[..lines.size - 1] + [line, []])

  if file.size > 0 { parts_join(file[..file.size - 1], '\n', []) }
}

spec fn gains_line(lines: [Str], line: Str, more: [Str]) -> Bool {
  more == lines + [line, ""]
    or (lines.last() is some("") and more == lines[..lines.size - 1] + [line, ""])
}

proof fn file_gains_line(file: Str, line: Str, longer: Str) {
  require adds_line(file, line, longer), not line.has('\n'), not line.starts_with(byte_order_mark)
  claim if lines_in(file) returns lines and lines_in(longer) returns more {
    gains_line(lines, line, more)
  }

  parts_gain_line(unmarked(unmarked(file)), line, unmarked(unmarked(longer)))
}

proof fn forms_gain_entry(lines: [Str], line: Str, more: [Str], entry: Entry) {
  require gains_line(lines, line, more), every later in more { parse_line(later) returns _ }
  require parse_line(more[more.size - 2]) == entry
  claim every reading: Kana {
    forms_in(more, reading)
      == if reading == entry.reading {
        with_form(forms_in(lines, reading), entry.form)
      } else {
        forms_in(lines, reading)
      }
  } by {
    prove forms_in(more[..more.size - 2], reading) == forms_in(lines, reading)
    prove forms_in(more, reading) == forms_in(more[..more.size - 1], reading)
  }
}
