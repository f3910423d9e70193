// The two kinds of terminal, for the tests that judge by what she'd see.
import unicode
import extra/tui

// How a terminal draws signs such as ※. One that's set up for Japanese draws them wide.
pub type Signs = narrow | wide

// Every code point whose East Asian Width is Ambiguous in Unicode 14, apart from combining marks.
// These come from the standard, so that they don't depend on what layout takes for a sign.
const ambiguous_codes = """
  A1 A4 A7-A8 AA AD-AE B0-B4 B6-BA BC-BF C6 D0 D7-D8 DE-E1 E6 E8-EA EC-ED F0 F2-F3 F7-FA FC FE 101
  111 113 11B 126-127 12B 131-133 138 13F-142 144 148-14B 14D 152-153 166-167 16B 1CE 1D0 1D2 1D4
  1D6 1D8 1DA 1DC 251 261 2C4 2C7 2C9-2CB 2CD 2D0 2D8-2DB 2DD 2DF 391-3A1 3A3-3A9 3B1-3C1 3C3-3C9
  401 410-44F 451 2010 2013-2016 2018-2019 201C-201D 2020-2022 2024-2027 2030 2032-2033 2035 203B
  203E 2074 207F 2081-2084 20AC 2103 2105 2109 2113 2116 2121-2122 2126 212B 2153-2154 215B-215E
  2160-216B 2170-2179 2189 2190-2199 21B8-21B9 21D2 21D4 21E7 2200 2202-2203 2207-2208 220B 220F
  2211 2215 221A 221D-2220 2223 2225 2227-222C 222E 2234-2237 223C-223D 2248 224C 2252 2260-2261
  2264-2267 226A-226B 226E-226F 2282-2283 2286-2287 2295 2299 22A5 22BF 2312 2460-24E9 24EB-254B
  2550-2573 2580-258F 2592-2595 25A0-25A1 25A3-25A9 25B2-25B3 25B6-25B7 25BC-25BD 25C0-25C1
  25C6-25C8 25CB 25CE-25D1 25E2-25E5 25EF 2605-2606 2609 260E-260F 261C 261E 2640 2642 2660-2661
  2663-2665 2667-266A 266C-266D 266F 269E-269F 26BF 26C6-26CD 26CF-26D3 26D5-26E1 26E3 26E8-26E9
  26EB-26F1 26F4 26F6-26F9 26FB-26FC 26FE-26FF 273D 2776-277F 2B56-2B59 3248-324F E000-F8FF FFFD
  1F100-1F10A 1F110-1F12D 1F130-1F169 1F170-1F18D 1F18F-1F190 1F19B-1F1AC F0000-FFFFD
  100000-10FFFD
  """

fn char_of(hex: Str) -> Char {
  code = hex.parse_digits(16) else panic("it's in hexadecimal")
  Char.of(u32(code)) else panic("it's a character")
}

// The first and the last of each run of signs.
pub const sign_ranges: List<(Char, Char)> = ambiguous_codes.words().map(range => {
  (first, last) = range.cut('-')
  (char_of(first), char_of(last else first))
})

fn is_sign(char: Char) -> Bool {
  at = sign_ranges.partition_point(((_, last)) => last < char)
  sign_ranges.get(at) is some((first, _)) and first <= char
}

// A Pane draws every sign narrow. To draw one wide, it's sent a kanji that no test uses, from here
// on.
const first_stand_in = 0x30000

// `seen` has the signs that have been given stand-ins, in order.
pub type Emulator { signs: Signs, pane: tui.Pane, seen: List<Char> = [] }

pub fn Emulator.new(signs: Signs, columns: tui.Dimension, rows: tui.Dimension) -> Emulator {
  Emulator { signs, pane: tui.Pane.new(columns, rows, 0) }
}

fn Emulator.stand_in(edit self, sign: Char) -> Char {
  @seen.push_unique(sign)
  at = @seen.find(sign) else panic("it was just added")
  Char.of(u32(first_stand_in + at)) else panic("it's a kanji")
}

pub fn Emulator.receive(edit self, output: Str) {
  var sent = ""
  for char in output.chars {
    sent.push_char(if @signs is :wide and is_sign(char) { @stand_in(char) } else { char })
  }

  _ = @pane.push(sent.bytes)
}

// A wide sign reads as the sign and a blank, so that a row reads the same on both kinds if its
// characters begin in the same columns.
pub fn Emulator.rows(self) -> List<Text> {
  var text = ""
  for cell in unicode.graphemes(@pane.frame(0).text()) {
    (first, size) = cell.decode_char(0) else panic("no grapheme is empty")
    sign = @seen.get(Int(first) - first_stand_in)
    text += if sign is some(drawn) { "{drawn}{cell[size..]} " } else { "{cell}" }
  }

  text.lines().map(row => "{row.trim_end()}")
}

// Returns the column and the row, which count from 0.
pub fn Emulator.caret(self) -> (Int, Int)? { @pane.frame(0).cursor }

// Returns the text that's drawn in red.
pub fn red_text(frame: tui.Frame) -> Text {
  frame.runs()
    .flat_map(row => row)
    .filter(run => run.style.color is :red)
    .map(run => run.text)
    .join("")
}
