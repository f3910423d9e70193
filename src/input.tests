import ./helpers { sample_words }
import ./keyboard {
  backspace, down, escape, events, f6, f7, left, right, shift_left, shift_right, up,
}

// Returns the input after these keys, and what they entered, with its readings.
fn after(keys: Str) -> (Input, Text) {
  var input = Input.new(), entered = ""
  for event in events(keys) {
    stroke = Keystroke.from_event(event) else panic("that isn't a key")
    for piece in input.press(stroke, sample_words) else [] { entered += piece.easy() }
  }

  (input, entered)
}

test "Space converts and Enter accepts" {
  expect after("shinonomenokouen \r") == (Input.new(), "東雲（しののめ）の公園（こうえん）")
  expect after("kouen\r").1 == "こうえん"
}

test "typing on accepts the conversion" {
  expect after("kouen de") == (after("de").0, "公園（こうえん）")
}

test "the arrows choose alternatives and move boundaries" {
  expect after("shinonomekouen {right} \r").1 == "東雲（しののめ）講演（こうえん）"
  expect after("kouen {down}{down}{up}\r").1 == "講演（こうえん）"
  expect after("shinonome {shift_left}{shift_left}\r").1 == "篠（しの）のめ"
}

test "F6 and F7 give hiragana and katakana" {
  expect after("shinonomekouen {f6}{right}{f7}\r").1 == "しののめコウエン"
  expect after("no-to{f7}").1 == "ノート"
  expect after("PTA{each(f7, " \r")}").1 == "PTA"
}

test "with no phrase, Space is a full-width space, and other scripts go straight in" {
  expect after(" a髙").1 == "　あ髙"
}

test "Esc cancels a conversion, and a second one drops the kana" {
  expect after("kouen {each(escape, backspace)}") == after("kouen")
  expect after("kouen {escape}{escape}") == after("")
}

test "canceling restores what was typed, whatever was moved or chosen" (picks: List<u8>) {
  moves = [left, right, up, down, shift_left, shift_right, f6, f7, " "]
  keys = picks.map(pick => moves[Int(pick) % moves.size]).join("")
  typed = each("shinonomenokouen", "PTAno10ky", "n")
  expect after("{typed} {keys}{escape}") == after(typed)
}
