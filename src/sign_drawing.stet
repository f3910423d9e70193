// How a sign such as ※ or ① is drawn. It takes one column on some terminals and two on those set up
// for Japanese, and the library always takes it to be narrow. For the caret to be right on both:
//
// 1. layout gives a sign two columns.
// 2. grid sends it with a blank after it. A narrow terminal shows that in the sign's second column,
//    and a wide one spills it into a third, which grid writes over or keeps spare.
// 3. Nothing may come between the sign and its blank. But unless the sign is a single code point up
//    to U+FFFF, tui moves to its second column first, and the blank then erases a sign that was
//    drawn wide. `without_selectors` avoids that move where it can, and `mended` removes the rest.
import screen_io { ScreenIo }
import unicode
import extra/tui

pub const sign_columns = 2

// How far a wide terminal pushes a sign's blank past the sign's own columns.
pub const spill_columns = 1

// Whether it's a sign. Anything narrow counts as one, apart from ASCII and half-width kana.
pub fn has_uncertain_width(grapheme: Str) -> Bool {
  is_half_width_kana = grapheme.decode_char(0) is some(('｡'..='ﾟ', _))
  not grapheme.is_ascii() and not is_half_width_kana and tui.display_width(grapheme) == 1
}

pub fn has_signs(text: Str) -> Bool { unicode.graphemes(text).any(has_uncertain_width) }

// Returns what's put in the frame for a character.
pub fn with_any_blank(grapheme: Str) -> Text {
  if has_uncertain_width(grapheme) { "{grapheme} " } else { grapheme }
}

// Returns the sign as it's drawn, which is usually one code point, so that tui makes no move. What
// can't be left out, such as a combining mark or a private kanji's variant, is left to `mended`.
pub fn without_selectors(sign: Str) -> Text {
  Text.from_chars(sign.chars.filter(c => c is not '\u{fe00}'..='\u{fe0f}'))
}

// Passes everything on to the terminal, and mends what's drawn.
pub data SignOutput {}

pub SignOutput is ScreenIo {
  forward size, palette, is_full_screen, hold, release, write, read, wait_for_resize, suspend

  fn draw(self, text: Str) -> ScreenIo.draw { ScreenIo.draw(mended(text)) }
}

// Returns the output without any move that comes between a sign and its blank. No frame avoids that
// move for the rare signs that `without_selectors` doesn't help, such as 🅐 or a private kanji.
pub fn mended(output: Str) -> Text {
  parts = output.split('\x1b').list()
  var sent: Text = parts[0]
  for at in 1..parts.size {
    if after_move(parts[at]) is some(" ") and ends_in_rare_sign(parts[at - 1]) {
      sent += " "
    } else {
      sent += "\x1b{parts[at]}"
    }
  }

  sent
}

// Returns the text that follows a move such as [2;4H, or none if this begins in another way.
fn after_move(part: Str) -> Str? {
  (position, text) = (try part.strip_prefix("[")).cut('H')
  if position.bytes.all(byte => byte is '0'..='9' | ';') { text } else { none }
}

fn ends_in_rare_sign(text: Str) -> Bool {
  last = text[unicode.grapheme_start(text, text.size - 1)..]
  has_uncertain_width(last) and last.char_list() is not ['\0'..='\u{ffff}']
}

test mended {
  "\x1b[2K🅐\x1b[2;2H \x1b[2;3H棟" => "\x1b[2K🅐 \x1b[2;3H棟"
  "\x1b[2K🅐\x1b[0mH "             => "\x1b[2K🅐\x1b[0mH "
  "\x1b[2K𠮷\x1b[3;1H "           => "\x1b[2K𠮷\x1b[3;1H "
  "\x1b[2K…\x1b[3;1H "            => "\x1b[2K…\x1b[3;1H "
  "\x1b[3;1H "                    => "\x1b[3;1H "
}
