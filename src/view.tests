// The first part has the helpers for any test that draws an editor.
import unicode
import extra/tui { Frame }
import ./helpers { after_typing, type_into }
import ./keyboard {
  backspace, ctrl_a, ctrl_f, ctrl_p, ctrl_r, ctrl_t, delete, down, escape, left, page_up, paste,
  right, shift_left, up,
}
import ./sign_drawing
import ./terminals { Emulator, Signs }

pub fn render(edit editor: Editor, size: (Int, Int), language: Language = :japanese) -> Frame {
  var session = ui.Session.new(size)
  session.render((edit provider) => with ui.View = edit provider {
    show(edit editor, "夏祭り", language)
  })
}

pub fn screen_after(keys: Str, size: (Int, Int) = (80, 8)) -> Frame {
  var editor = after_typing(keys)
  render(edit editor, size)
}

// Her terminal, which is sent only what has changed since the last frame, as a real one is.
pub type Monitor { session: ui.Session, display: tui.Display, pub readonly emulator: Emulator }

pub fn Monitor.new(signs: Signs, columns: tui.Dimension, rows: tui.Dimension = 20) -> Monitor {
  Monitor {
    session: ui.Session.new((columns, rows)),
    display: tui.Display.new(tui.Modes {}),
    emulator: Emulator.new(signs, columns, rows),
  }
}

// Draws the editor, and expects to see every character of the frame in its own column.
pub fn Monitor.draw(edit self, edit editor: Editor, title: Str, save_error: Text? = none) {
  frame = @session.render((edit provider) => with ui.View = edit provider {
    show(edit editor, title, :english, save_error)
  })

  @emulator.receive(sign_drawing.mended(@display.draw(frame)))
  expect @emulator.rows().join("\n") == frame.text().lines().join("\n")
  expect @emulator.caret() == frame.cursor
}

// Returns the character that begins at the caret, which is empty at the end of a row, or none if
// the caret is hidden or inside a character.
pub fn Monitor.at_caret(self) -> Text? {
  (column, row) = try @emulator.caret()
  var edge = 0
  for grapheme in unicode.graphemes(@emulator.rows()[row]) {
    if edge == column { return grapheme }
    edge += tui.display_width(grapheme)
  }

  if edge <= column { "" } else { none }
}

// Returns the text in view before the caret, without the blanks after its signs.
pub fn Monitor.before_caret(self) -> Text {
  (column, row) = @emulator.caret() else panic("the caret is hidden")
  rows = @emulator.rows()
  var text = rows[1..row].join(""), edge = 0
  for grapheme in unicode.graphemes(rows[row]) {
    edge += tui.display_width(grapheme)
    if edge <= column { text += grapheme }
  }

  text.replace(" ", "")
}

test "a screen of any small size can be drawn" {
  expect screen_after("kouen ", (each(0..4), each(0..4))).text().lines().size <= 3
}

// Judges by the cells that were drawn, and not by the layout.
fn is_between_characters(frame: Frame) -> Bool {
  (column, row) = frame.cursor else return false
  var edge = 0
  drawn = frame.runs()[row].map(run => run.text).join("")  // without the blanks at its end
  for char in "{drawn}{" ".repeat(frame.columns - tui.display_width(drawn))}".chars {
    if edge == column { return true }
    edge += tui.display_width("{char}")
  }

  false
}

test "after any keys, the caret is on the screen and between characters" (
  picks: List<u8>,
  width: u8,
) {
  keys: List<Text> = [
    "kouen",
    "n",
    "1",
    " ",
    "\r",
    ctrl_a,
    "\t",
    ctrl_p,
    ctrl_r,
    ctrl_t,
    ctrl_f,
    page_up,
    delete,
    left,
    right,
    up,
    down,
    shift_left,
    escape,
    backspace,
    paste("a※ｱ𠮷\n葛\u{e0100}"),
  ]
  var editor = after_typing("")
  for pick in picks {
    type_into(edit editor, keys[Int(pick) % keys.size])
    expect is_between_characters(render(edit editor, (20 + Int(width) % 8, 20)))
  }
}
