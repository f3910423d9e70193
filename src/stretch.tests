import ./dictionary_file
import ./editor { Editor }
import ./helpers {
  after_typing, down, escape, furigana, home, left, paste, right, shift_left, shift_right, up,
}

// Returns the text of the stretch that Ctrl-F opens after these keys.
fn opened(keys: Str) -> Text? {
  editor = after_typing("{keys}{furigana}")
  stretch = try editor.stretch
  text_in(editor.notice.pieces[stretch.start..stretch.end])
}

test "the first red kanji after the caret is found, or else the first in the notice" {
  text = paste("あ東い。う西。え")
  expect opened("{text}{home}{right.repeat(each(0..=1))}") == "あ東い。"
  expect opened("{text}{home}{right.repeat(each(2..=5))}") == "う西。"
  expect opened("{text}{left.repeat(each(0..=2))}") == "あ東い。"
  expect opened(each("", "kouen ", paste("かな、㈱、김"))) is none
}

test "a stretch is a sentence, cut short by a line break or a converted word" {
  (before, after) = (each("", "。\r", "a\r\r", "kouen "), each("", "\r", "kouen "))
  expect opened("{before}{paste("「あ東！い")}{after}{home}") == "「あ東！い"
  expect opened(paste("あ。」東。。い")) == "」東。"
  expect opened(paste("あ。\u{fe00}東。\u{fe00}い")) == "東。\u{fe00}"
}

test "Ctrl-F accepts the phrase, which canceling leaves in the notice" {
  keys = "{paste("東")}{each("kouen ", "kan")}"
  expect after_typing("{keys}{furigana}{escape}") == after_typing("{keys}\r")
}

test "accepting makes the same words as typing does, and leaves the caret at the stretch's end" {
  editor = after_typing("{paste("西の東雲公園。南")}{home}{furigana}\r")
  expect editor.notice
    == after_typing("{paste("西の")}shinonomekouen \r{paste("。南")}{left}").notice
  expect editor.stretch is none
}

test "other keys and pastes do nothing in a stretch" {
  keys = "{paste("東雲の東")}{left}{furigana}"
  control = ["\x06", "\x08", "\x10", "\x12", "\x14", "\x15", "\t", "\x1b[1;5C", helpers.backspace]
  others = [home, "\x1b[F", "\x1b[3~", "\x1b[5~", helpers.f6, helpers.f7, "葛", "\u{e0100}"]
  key: Text = each("{each(control)}", "{each(others)}", paste("あa"))
  expect after_typing("{keys}{key}") == after_typing(keys)
}

test "the form ignores Ctrl-F" {
  keys = "{paste("東")}\x01{each("", "kan", "kouen ")}"
  expect after_typing("{keys}{furigana}") == after_typing(keys)
}

// Returns the easy version after she opens the text, types the keys and accepts.
fn easy(text: Str, keys: Str) -> Text {
  after_typing("{paste(text)}{furigana}{keys}\r").notice.easy()
}

test "a word's readings go round in both directions, and the last is no reading" {
  expect easy("東", "") == "東（ひがし）"
  expect easy("東", each(" ", down, "{up}{up}")) == "東（あずま）"
  expect easy("東", each("  ", up)) == "東"
  expect easy("東", "   ") == "東（ひがし）" and easy("西", " ") == "西"
}

test "Left and Right skip the text outside the words, and stop at the ends" {
  expect easy("の東のの西の東の", "{left} ") == "の東（あずま）のの西の東（ひがし）の"
  expect easy("の東のの西の東の", "{right.repeat(each(2, 3))} ")
    == "の東（ひがし）のの西の東（あずま）の"
  expect easy("東の東", "{right}{right}{left}{up}") == "東の東（ひがし）"
}

test "moving a word's end keeps the words to its left, and divides the rest afresh" {
  chosen = " {right}{right} {left}"
  expect easy("東東雲東", chosen) == "東（あずま）東雲（しののめ）東（あずま）"
  expect easy("東東雲東", "{chosen}{shift_left}") == "東（あずま）東（ひがし）雲東（ひがし）"
  expect easy("東東雲東", "{chosen}{shift_right}") == "東（あずま）東雲東"
}

test "an end that would leave the stretch, or leave the word no kanji, changes nothing" {
  keys = "{paste("の東")}{each("", "\r", "kouen ")}{furigana} "
  expect after_typing("{keys}{each(shift_left, shift_right)}") == after_typing(keys)

  var editor = Editor.new([], dictionary_file.parse("おれい お礼 1"))
  for event in helpers.events("{paste("お礼")}{furigana}{shift_left}\r") {
    _ = editor.handle(event)
  }

  expect editor.notice.easy() == "お礼（おれい）"
}

test "a reading is spelled as kana usually is, even while the notice takes letters" {
  keys = each("nishin", "nisa{helpers.backspace}shinn", "にshiン")
  expect easy("東の西", "{right}{keys}\r") == "東（ひがし）の西（にしん）"
  expect after_typing("\x14{paste("西")}{furigana}nishi\r\ra").notice.easy() == "西（にし）a"
}

test "a spelling that's set comes after the dictionary's readings, and only for that word" {
  spelled = "tou\razuma\rtonn\rtou\r"
  expected = ["東（とう）", "東（とん）", "東", "東（ひがし）", "東（あずま）", "東（とう）"]
  steps = each(0..expected.size)
  expect easy("東", "{spelled}{" ".repeat(steps)}") == expected[steps]
  expect easy("東東", "{spelled}{right}  ") == "東（とう）東"
}

test "Esc drops just the spelling, and so does Backspace in the end" {
  keys = "{paste("東")}{furigana} "
  expect after_typing("{keys}kak{each(escape, helpers.backspace.repeat(2))}") == after_typing(keys)
}

test "the stretch's other keys do nothing during a spelling" {
  keys = "{paste("東東雲東")}{furigana}{right}kan"
  key = each(left, right, up, down, " ", shift_left, shift_right, "\x01", furigana, "\t", "葛")
  expect after_typing("{keys}{key}") == after_typing(keys)
}

test "a spelling that the dictionary would refuse stays open" {
  keys = "{paste("東")}{furigana}{each("k", "kaA", "a@", "3-1")}"
  editor = after_typing("{keys}\r")
  expect editor.stretch == after_typing(keys).stretch and editor.message?.label == :spelling_refused
}

test "Ctrl-A offers the word as she wrote it, and the reading that it has now" {
  (keys, reading) = each(("", "ひがし"), (" ", "あずま"), (up, ""), ("tou\r", "とう"))
  form = after_typing("{paste("東\u{e0100}")}{furigana}{keys}\x01").form else panic("it's open")
  expect (form.value(:written), form.value(:reading)) == ("東\u{e0100}", reading)
  expect form.field == :reading
}

test "a new entry is used at the focus whatever it costs, and is offered for other words" {
  added = "{up}\x01tou\r\r\t99\r"
  expect easy("東の東", added) == "東（とう）の東（ひがし）"
  expect easy("東の東", "{added}{right}  ") == "東（とう）の東（とう）"
  expect easy("西の西", "\x01nishi\r\r\r") == "西（にし）の西"
  expect easy("西の西", "\x01nishi\r\r\r{shift_right}{shift_left}") == "西（にし）の西（にし）"
}

test "a new entry is used only if its written form matches" {
  keys = "{shift_right}\x01yomi\r\r{helpers.backspace}"
  expect easy("第１", "{keys}\x141\r") == "第１（よみ）"
  expect easy("第１", "{keys}{each("", paste("２"))}\r") == "第１"
}

test "closing the form, or a refused entry, leaves the stretch as it was" {
  keys = "{paste("東の西")}{furigana} {right}"
  expect after_typing("{keys}\x01{each("", "\r\r", paste("にし"))}{escape}") == after_typing(keys)
}
