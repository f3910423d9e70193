import unicode
import extra/term_ui as ui
import ./dictionary_file
import ./helpers { after_typing, receive, sample_words, type_into }
import ./keyboard {
  backspace, ctrl_a, ctrl_f, ctrl_p, ctrl_t, delete, escape, events, home, left, page_down, page_up,
  paste, right, up,
}
import ./terminals { Signs, red_text }
import ./view { Monitor, render, screen_after }

test "kana appears as it's typed" {
  frame = screen_after("shinonom")
  expect frame.text().lines()[1] == "しののm" and frame.cursor == (7, 1)
}

test "Ctrl-P shows the readings in the text" {
  expect screen_after("kouen \r{ctrl_p}").text().lines()[1] == "公園（こうえん）"
}

const words_with_kana: List<notice.Piece> = [
  notice.Piece { text: "申し込み", reading: "もうしこみ" },
  notice.Piece { text: "ゴミ袋", reading: "ごみぶくろ" },
  notice.Piece { text: "葛\u{e0100}もち", reading: "くずもち" },
  notice.Piece { text: "Tシャツ", reading: "てぃーしゃつ" },
  notice.Piece { text: "五つ子", reading: "いつつご" },
  notice.Piece { text: "霞ヶ関", reading: "かすみがせき" },
  notice.Piece { text: "センター", reading: "せんたー" },
  notice.Piece { text: "餅" },
]

test "Ctrl-P shows just what the easy export gives, however it wraps" (picks: [u8; 6], width: u8) {
  pieces = picks.map(pick => words_with_kana[Int(pick) % words_with_kana.size])
  var editor = Editor.new(pieces, sample_words)
  type_into(edit editor, ctrl_p)
  rows = render(edit editor, (20 + Int(width) % 61, 24)).text().lines()
  expect rows[1..12].join("") == editor.notice.easy()
}

test "a stretch shows in place with its readings, and lists the focused word's" {
  frame = screen_after("{paste("東。東雲の西と東。東")}{home}{right}{ctrl_f}{right}{right} ")
  expect frame.text().lines()[1] == "東。東雲（しののめ）の西と東（あずま）。東"
  expect frame.text().lines()[6] == "東 2/3  ひがし  あずま  読みなし"
  expect ui.highlighted_text(frame).lines()[1] == "東（あずま）" and frame.cursor == (38, 1)
  expect red_text(frame) == "東西東"
}

test "a focused word with no reading is both marked and red" {
  frame = screen_after("{paste("東の")}{ctrl_f}{up}")
  expect ui.highlighted_text(frame).lines()[1] == "東" and frame.cursor == (2, 1)
  expect red_text(frame) == "東" and frame.text().lines()[6].starts_with("東 3/3 ")
}

test "a spelling takes the place of the word's reading, and has the caret" {
  frame = screen_after("{ctrl_t}{paste("東の東")}{ctrl_f}tok")
  expect frame.text().lines()[1] == "東（とk）の東（ひがし）" and frame.cursor == (7, 1)
  expect frame.text().lines()[0].ends_with("[あ]")
}

test "a long notice scrolls to the caret" {
  frame = screen_after(paste("1\n2\n3\n4\n5\n6\n7"))
  expect frame.text().lines()[1] == "3" and frame.cursor == (1, 5)
}

test "the empty line at the end scrolls nothing out of sight unless the caret is there" {
  var editor = after_typing(paste("1\n2\n3\n4\n5\n"))
  expect render(edit editor, (80, 8)).text().lines()[1] == "2"
  type_into(edit editor, up)
  expect render(edit editor, (80, 8)).text().lines()[1] == "1"
}

test "a long notice stays still as the caret moves up from its empty last line" {
  var editor = after_typing(paste("1\n2\n3\n4\n5\n6\n"))
  expect render(edit editor, (80, 8)).text().lines()[1] == "3"
  type_into(edit editor, up)
  expect render(edit editor, (80, 8)).text().lines()[1] == "3"
}

// Each of these makes the text longer or shorter, changes its room or moves through it.
const steps_in_scrolling: List<Text> = [
  paste("あ\nい\nう\nえ\n"),
  "kouenn \r".repeat(12),
  backspace.repeat(5),
  delete.repeat(5),
  ctrl_p,
  "shinonome".repeat(12),
  " ",
  escape,
  ctrl_a,
  "{paste("東雲".repeat(9))}{ctrl_f}{right.repeat(8)}",
  up,
  page_up,
  page_down,
]

test "rows are hidden above only if the rest fill the window, and none if all fit" (
  picks: [(u8, u8); 12],
) {
  set_time_limit(120s)
  var editor = after_typing("")
  for (pick, height) in picks {
    type_into(edit editor, steps_in_scrolling[Int(pick) % steps_in_scrolling.size])

    // The form has the caret, so the notice's isn't on the screen to go by.
    shown = render(edit editor, (40, 8 + Int(height) % 6)).text().lines().map(row => "{row}")
    if editor.form is not none { continue }

    var unscrolled = copy editor
    unscrolled.window = Window {}
    tall = render(edit unscrolled, (40, 80))
    all_rows = tall.text().lines()[1..=unscrolled.window.rows].map(row => "{row}")
    (_, caret_row) = tall.cursor else panic("the caret is hidden")
    (top, rows) = (editor.window.top, editor.window.rows)
    expect shown[1..=rows] == all_rows[top..top + rows]

    // The line after a last line break is the notice's too, but only the caret needs it.
    filled = (all_rows.find_last_where(row => not row.is_empty()) else 0) + 1
    text = editor.with_phrase().plain()
    last_breaks = unicode.split_suffix_where(text, char => char == '\n').1.size
    if max(filled + max(last_breaks - 1, 0), caret_row) <= rows { expect top == 0 }
    expect top == 0 or top + rows <= filled + last_breaks
  }
}

// Goes to the last word of ※東雲公園 this many times over, and back as far as she likes.
fn expect_focus_in_view(count: Size, back: Size, signs: Signs) -> Editor {
  var editor = Editor.new([], dictionary_file.parse(dictionary_file.starter))
  var monitor = Monitor.new(signs, 80, 24), focus = 0
  keys =
    "{paste("※東雲公園".repeat(count))}{ctrl_f}{right.repeat(2 * count - 1)}{left.repeat(back)}"
  for event in events(keys) {
    receive(edit editor, event)
    monitor.draw(edit editor, "回覧")
    if event is :paste(_) { continue }
    if event is :key(:right, _) { focus += 1 } else if event is :key(:left, _) { focus -= 1 }
    expect editor.stretch?.focus == focus
    expect monitor.before_caret()
      .ends_with(if focus % 2 == 0 { "東雲（しののめ）" } else { "公園（こうえん）" })
  }

  editor
}

test "each of 1,000 words comes into view, with the caret just after its reading" {
  set_time_limit(120s)
  var editor = expect_focus_in_view(500, 0, each(Signs.all))
  type_into(edit editor, "\r")
  expect editor.notice.easy() == "※東雲（しののめ）公園（こうえん）".repeat(500)
}

test "going back shows all of a word that's split between two rows" {
  _ = expect_focus_in_view(70, 139, each(Signs.all))
}
