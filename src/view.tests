import ./helpers { after_typing, backspace, down, escape, left, paste, right, shift_left, up }

fn render(edit editor: Editor, size: (Int, Int), language: Language = :japanese) -> Frame {
  var session = ui.Session.new(size)
  session.render((edit provider) => with ui.View = edit provider {
    show(edit editor, "夏祭り", language)
  })
}

fn screen_after(keys: Str, size: (Int, Int) = (80, 8)) -> Frame {
  var editor = after_typing(keys)
  render(edit editor, size)
}

test "kana appears as it's typed" {
  frame = screen_after("shinonom")
  expect frame.text().lines()[1] == "しののm" and frame.cursor == (7, 1)
}

test "a conversion shows its boundaries, and the focused word's alternatives" {
  frame = screen_after("shinonomekouen {right} ")
  expect frame.text().lines()[1] == "東雲|講演"
  expect frame.text().lines()[6] == "こうえん 2/4  公園  講演  こうえん  コウエン"
  expect ui.highlighted_text(frame).lines()[1] == "講演"
}

test "the chosen alternative stays in view on a narrow screen" {
  expect screen_after("kouen {up}", (30, 8)).text().contains("こうえん 4/4  コウエン")
}

test "Ctrl-P shows the readings in the text" {
  expect screen_after("kouen \r\x10").text().lines()[1] == "公園（こうえん）"
}

test "a long notice scrolls to the caret" {
  frame = screen_after(paste("1\n2\n3\n4\n5\n6\n7"))
  expect frame.text().lines()[1] == "3" and frame.cursor == (1, 5)
}

test "the keys are listed in either language" {
  var editor = after_typing("")
  expect render(edit editor, (80, 8)).text().contains("^Q 終了")
  expect render(edit editor, (80, 8), :english).text().contains("^Q quit")
}

test "a screen of any small size can be drawn" {
  expect screen_after("kouen ", (each(0..4), each(0..4))).text().lines().size <= 3
}

// Judges by the cells that were drawn, and not by the layout.
fn is_between_characters(frame: Frame) -> Bool {
  (column, row) = frame.cursor else return false
  var edge = 0
  drawn = frame.runs()[row].map(run => run.text).join("")  // without the blanks at its end
  for char in "{drawn}{" ".repeat(frame.columns - tui.display_width(drawn))}".chars {
    if edge == column { return true }
    edge += tui.display_width("{char}")
  }

  false
}

test "after any keys, the caret is on the screen and between characters" (
  picks: List<u8>,
  width: u8,
) {
  keys: List<Text> = [
    "kouen",
    "n",
    "1",
    " ",
    "\r",
    "\x01",
    "\t",
    "\x10",
    "\x12",
    "\x14",
    "\x1b[5~",
    "\x1b[3~",
    left,
    right,
    up,
    down,
    shift_left,
    escape,
    backspace,
    paste("a※ｱ𠮷\n葛\u{e0100}"),
  ]
  var editor = after_typing("")
  for pick in picks {
    for event in helpers.events(keys[Int(pick) % keys.size]) { _ = editor.handle(event) }
    expect is_between_characters(render(edit editor, (20 + Int(width) % 8, 20)))
  }
}
