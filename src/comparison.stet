// Which written texts count as the same, for matching an entry and for spotting a repeat.
import ./char_kinds { is_selector }

// Written text as it's compared: with ordinary digits, and without variation selectors.
pub type Key = List<Char>

table ordinary(char: Char) -> Char {
  '０' => '0'
  '１' => '1'
  '２' => '2'
  '３' => '3'
  '４' => '4'
  '５' => '5'
  '６' => '6'
  '７' => '7'
  '８' => '8'
  '９' => '9'
  else => char
}

pub spec fn compared(written: Str) -> [Char] {
  written.char_list().filter(char => not is_selector(char)).map(ordinary)
}

pub fn key_of(written: Str) -> Key {
  claim result == compared(written)

  written.char_list().filter(char => not is_selector(char)).map(ordinary)
}
