// The two kinds of terminal, for the tests that judge by what she'd see.
import extra/tui

// How a terminal draws signs such as ※. One that's set up for Japanese draws them wide.
pub type Signs = narrow | wide

// A Pane draws every sign narrow. To draw one wide, it's sent a kanji that no test uses.
const stand_ins: List<(Text, Text)> = [
  ("※", "丐"),
  ("○", "丕"),
  ("①", "丗"),
  ("②", "丱"),
  ("③", "丶"),
  ("→", "丿"),
  ("…", "乂"),
]

pub type Emulator { signs: Signs, pane: tui.Pane }

pub fn Emulator.new(signs: Signs, columns: tui.Dimension, rows: tui.Dimension) -> Emulator {
  Emulator { signs, pane: tui.Pane.new(columns, rows, 0) }
}

pub fn Emulator.receive(edit self, output: Str) {
  var sent: Text = output
  if @signs is :wide {
    for (sign, kanji) in stand_ins { sent = sent.replace(sign, kanji) }
  }

  _ = @pane.push(sent.bytes)
}

// A wide sign reads as the sign and a blank, so that a row reads the same on both kinds if its
// characters begin in the same columns.
pub fn Emulator.rows(self) -> List<Text> {
  var text = @pane.frame(0).text()
  for (sign, kanji) in stand_ins { text = text.replace(kanji, "{sign} ") }
  text.lines().map(row => "{row.trim_end()}")
}

// Returns the column and the row, which count from 0.
pub fn Emulator.caret(self) -> (Int, Int)? { @pane.frame(0).cursor }
