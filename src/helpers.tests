// Keys and a small dictionary, for the tests that type.
import extra/tui
import ./dictionary { Dictionary }
import ./dictionary_file
import ./editor { Editor }

pub const up = "\x1b[A"
pub const down = "\x1b[B"
pub const right = "\x1b[C"
pub const left = "\x1b[D"
pub const home = "\x1b[H"
pub const shift_right = "\x1b[1;2C"
pub const shift_left = "\x1b[1;2D"
pub const f6 = "\x1b[17~"
pub const f7 = "\x1b[18~"
pub const escape = "\x1b"
pub const backspace = "\x7f"
pub const delete = "\x1b[3~"
pub const furigana = "\x06"

pub const sample_file = """
  しののめ 東雲 1
  しの 篠 5
  の の 1
  こうえん 公園 2
  こうえん 講演 3
  あずま 東 2
  ひがし 東 2
  """

pub const sample_words: Dictionary = dictionary_file.parse(sample_file)

// Returns the events that a terminal means by these bytes.
pub fn events(keys: Str) -> List<tui.Event> {
  var parser = tui.InputParser.new(1 << 16), found = List<tui.Event>()
  parser.push(keys)
  parser.flush()
  while parser.next_without_alt() is some(event) { found.push(event) }
  found
}

pub fn paste(text: Str) -> Text { "\x1b[200~{text}\x1b[201~" }

// Takes any entry that the keys add to have been saved.
pub fn after_typing(keys: Str) -> Editor {
  var editor = Editor.new([], sample_words)
  for event in events(keys) {
    if editor.handle(event) is some(:add_entry(entry)) { editor.learn(entry) }
  }

  editor
}
