// The bytes that a terminal sends for each key. Tests write Enter as \r and Tab as \t.
import extra/tui

pub const up = "\x1b[A"
pub const down = "\x1b[B"
pub const right = "\x1b[C"
pub const left = "\x1b[D"
pub const home = "\x1b[H"
pub const end_key = "\x1b[F"
pub const page_up = "\x1b[5~"
pub const page_down = "\x1b[6~"
pub const escape = "\x1b"
pub const backspace = "\x7f"
pub const delete = "\x1b[3~"
pub const f6 = "\x1b[17~"
pub const f7 = "\x1b[18~"

pub const shift_right = "\x1b[1;2C"
pub const shift_left = "\x1b[1;2D"
pub const shift_tab = "\x1b[Z"
pub const shift_delete = "\x1b[3;2~"
pub const ctrl_right = "\x1b[1;5C"
pub const ctrl_delete = "\x1b[3;5~"

// Only some terminals send these as keys of their own.
pub const ctrl_backspace = "\x1b[127;5u"
pub const alt_backspace = "\x1b[127;3u"

pub const ctrl_a = "\x01"  // add an entry
pub const ctrl_c = "\x03"  // quit
pub const ctrl_e = "\x05"  // export
pub const ctrl_f = "\x06"  // give readings to a stretch
pub const ctrl_h = "\x08"  // Backspace, on some terminals
pub const ctrl_l = "\x0c"  // redraw
pub const ctrl_p = "\x10"  // show or hide the readings
pub const ctrl_q = "\x11"  // quit
pub const ctrl_r = "\x12"  // convert a word again
pub const ctrl_s = "\x13"  // save
pub const ctrl_t = "\x14"  // switch between kana and letters
pub const ctrl_u = "\x15"  // turn a code point into its character
pub const ctrl_z = "\x1a"  // suspend

pub fn paste(text: Str) -> Text { "\x1b[200~{text}\x1b[201~" }

// Returns the events that a terminal means by these bytes.
pub fn events(keys: Str) -> List<tui.Event> {
  var parser = tui.InputParser.new(1 << 16), found = List<tui.Event>()
  parser.push(keys)
  parser.flush()
  while parser.next_without_alt() is some(event) { found.push(event) }
  found
}
