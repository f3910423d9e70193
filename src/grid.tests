// Signs such as ※, in every part of the screen and on both kinds of terminal.
import ./dictionary { Dictionary }
import ./dictionary_file
import ./editor { Editor }
import ./helpers { after_typing, type_into }
import ./kana { text_of }
import ./keyboard {
  backspace, ctrl_a, ctrl_f, ctrl_p, ctrl_r, down, escape, home, left, paste, right, shift_right,
  up,
}
import ./terminals { Signs, sign_ranges }
import ./view { Monitor }

const words_with_signs: Dictionary = dictionary_file.parse("""
  こめ ※ 1
  まる ○ 1
  まる ①→②→③ 2
  まる ○印の①から③までと※印の①から③まで 3
  """)

// Returns the rows of a terminal of 20 columns, after these keys.
fn rows_after(keys: Str, signs: Signs, title: Str = "回覧") -> List<Text> {
  var editor = after_typing(keys, words_with_signs), monitor = Monitor.new(signs, 20)
  monitor.draw(edit editor, title)
  monitor.emulator.rows()
}

fn ignoring_selectors(text: Str) -> Text { text.replace("\u{fe0e}", "").replace("\u{fe00}", "") }

// Returns the character of the notice that the next key would go in front of, as it's drawn.
fn after_caret(editor: Editor) -> Text {
  if editor.stretch is some(stretch) and not stretch.spelling.is_empty() { return "）" }
  caret = if editor.stretch is some(stretch) { stretch.focused().end } else { editor.notice.caret }
  piece = editor.notice.pieces.get(caret) else return ""
  if piece.text.char_list()[0] is '\u{e0100}' | '\u{fe00}' { return "〓" }
  unicode.first_graphemes(piece.text, 1).trim_end()
}

// Whole phrases, so that a few steps put signs in every part of the screen.
const steps_with_signs: List<Text> = [
  "kome ",
  "marukome  ",
  "maru   \r",
  "a",
  " ",
  "\r",
  ctrl_a,
  "{ctrl_a}a\t{paste("○印→")}\t",
  "{ctrl_a}a\t{paste("※①②③と①②③→①②③")}\r",
  "\t",
  ctrl_p,
  ctrl_r,
  left,
  right,
  up,
  down,
  home,
  escape,
  backspace,
  paste("※"),
  paste("→\u{fe0e}"),
  paste("x"),
  paste("■3×4℃"),
  paste("┌─┐"),
  paste("🅐"),
  paste("\u{f0000}田○\u{338}"),
  "{ctrl_a}a\t{paste("🅐棟と🅑棟と🅒🅓")}\r",
  paste("①あ②ｱ③\n"),
  paste("○".repeat(9)),
  "{paste("※○印の①から③までと※印の①から③まで→田")}{ctrl_f}",
  shift_right,
  "\u{e0100}",
  "\u{fe00}",
]

test "either kind of terminal shows all that's drawn, and the caret where the next key goes" (
  picks: List<u8>,
  width: u8,
  signs: Signs,
  has_signs_in_name: Bool,
  is_unsaved: Bool,
) {
  set_time_limit(120s)
  name: Text = if has_signs_in_name { "①回覧→".repeat(1 + Int(width) % 3) } else { "回覧" }
  save_error: Text? = if is_unsaved { "\"{name}.json\": the disk is full" } else { none }
  var editor = Editor.new([], words_with_signs), monitor = Monitor.new(signs, 20 + Int(width) % 8)
  for pick in picks {
    type_into(edit editor, steps_with_signs[Int(pick) % steps_with_signs.size])
    monitor.draw(edit editor, name, save_error)
    expect monitor.at_caret() is not none
    if editor.form is none and not editor.input.has_phrase() {
      expect monitor.at_caret().map(ignoring_selectors) == ignoring_selectors(after_caret(editor))
    }
  }
}

type Picks = List<u8> where it.size <= 60

test "either kind of terminal shows the whole notice, in order" (
  picks: Picks,
  width: u8,
  signs: Signs,
) {
  samples: List<Text> = ["a", "あ", "ｱ", "𠮷", "■", "×", "℃", "─", "🅐", "\u{e000}"]
  text = picks.map(pick => samples[Int(pick) % samples.size]).join("")
  var editor = after_typing(paste(text)), monitor = Monitor.new(signs, 20 + Int(width) % 8)
  monitor.draw(edit editor, "回覧")
  expect monitor.emulator.rows()[1..=editor.window.rows].join("").replace(" ", "") == text
}

// Returns every sign, except that the vast ranges for private use give just their ends.
fn all_signs() -> List<Char> {
  sign_ranges.flat_map(((first, last)) => {
    if unicode.category(first) is :private_use { return [first, last] }
    List.filled_by(
      Int(last) - Int(first) + 1,
      at => Char.of(u32(Int(first) + at)) else panic("it's a character"),
    )
  })
}

test "every sign takes two columns on either kind of terminal, up to the end of a row" {
  signs = each(Signs.all)
  known = all_signs()
  for start in 0..known.size by 8 {
    group = known[min(start, known.size - 8)..][..8]
    rows = rows_after(paste("aあ{text_of(group)}い"), signs)
    expect rows[1] == "aあ{group.map(sign => "{sign}").join(" ")}" and rows[2] == "い"
  }
}

test "a sign is shown when it's pasted with a variation selector" {
  pasted = "○{each("\u{fe0e}", "\u{fe00}")}印"
  expect ignoring_selectors(rows_after(paste(pasted), each(Signs.all))[1]) == "○ 印"
}

test "a sign is shown when it has a combining mark, or a kanji's variation selector" {
  sign = each("○\u{338}", "○\u{20dd}", "\u{e000}\u{e0100}", "\u{f0000}\u{e0100}", "e\u{301}")
  expect rows_after(paste("{sign}印"), each(Signs.all))[1] == "{sign} 印"
}

test "a sign takes two columns in the title, the status row and a field without the caret" {
  signs = each(Signs.all)
  expect rows_after("", signs, title: "①班")[0] == " ① 班          [あ]"
  expect rows_after("kome \r", signs).has("※ （こめ）")
  expect rows_after("{ctrl_a}\t{paste("○印")}\t", signs).has(" Written  ○ 印")
}

test "signs count as two columns when the alternatives are divided into pages" {
  expect rows_after("maru ", each(Signs.all)).has("まる 1/5  ○")
}

test "a message with signs wraps, and loses none of them" {
  rows = rows_after("{ctrl_a}a\t{paste("①②③①②③①②")}\r", each(Signs.all))
  expect rows.join("\n").contains("Added: ① ② ③ ① ② ③\n① ② （あ）\n")
}

test "a row may fill the screen, and a longer one ends in an ellipsis" {
  signs = each(Signs.all)
  expect rows_after("{ctrl_a}ko\t{paste("※町内会夏祭り")}\r{escape}ko \r", signs)
    .has("※ 町内会夏祭り（こ）")
  expect rows_after("maru   \r", signs).has("○ 印の① から③ ま…")
}
