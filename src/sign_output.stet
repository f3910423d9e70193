// Keeps a wide terminal from erasing the rarer signs, such as 🅐 or a name's private kanji.
//
// grid puts a blank after each sign. If the sign is above U+FFFF or has a combining mark, tui moves
// to its second column to write that blank, which erases a sign that was drawn wide. No frame
// avoids that move, so it's taken out of what's sent.
import screen_io { ScreenIo }
import unicode
import ./layout { has_uncertain_width }

// Passes everything on to the terminal, and mends what's drawn.
pub data SignOutput {}

pub SignOutput is ScreenIo {
  forward size, palette, is_full_screen, hold, release, write, read, wait_for_resize, suspend

  fn draw(self, text: Str) -> ScreenIo.draw { ScreenIo.draw(mended(text)) }
}

// Returns the output without any move that comes between such a sign and its blank.
pub fn mended(output: Str) -> Text {
  parts = output.split('\x1b').list()
  var sent: Text = parts[0]
  for at in 1..parts.size {
    if after_move(parts[at]) is some(" ") and ends_in_rare_sign(parts[at - 1]) {
      sent += " "
    } else {
      sent += "\x1b{parts[at]}"
    }
  }

  sent
}

// Returns the text that follows a move such as [2;4H, or none if this begins in another way.
fn after_move(part: Str) -> Str? {
  (position, text) = (try part.strip_prefix("[")).cut('H')
  if position.bytes.all(byte => byte is '0'..='9' | ';') { text } else { none }
}

fn ends_in_rare_sign(text: Str) -> Bool {
  last = text[unicode.grapheme_start(text, text.size - 1)..]
  has_uncertain_width(last) and last.char_list() is not ['\0'..='\u{ffff}']
}

test mended {
  "\x1b[2K🅐\x1b[2;2H \x1b[2;3H棟" => "\x1b[2K🅐 \x1b[2;3H棟"
  "\x1b[2K🅐\x1b[0mH "             => "\x1b[2K🅐\x1b[0mH "
  "\x1b[2K𠮷\x1b[3;1H "           => "\x1b[2K𠮷\x1b[3;1H "
  "\x1b[2K…\x1b[3;1H "            => "\x1b[2K…\x1b[3;1H "
  "\x1b[3;1H "                    => "\x1b[3;1H "
}
