import ./dictionary_file
import ./helpers { after_typing, receive, type_into }
import ./keyboard {
  backspace, ctrl_a, ctrl_f, ctrl_h, ctrl_p, ctrl_r, ctrl_right, ctrl_t, ctrl_u, delete, down,
  end_key, escape, events, f6, f7, home, left, page_up, paste, right, shift_left, shift_right, up,
}

// Returns the text of the stretch that Ctrl-F opens after these keys.
fn opened(keys: Str) -> Text? {
  editor = after_typing("{keys}{ctrl_f}")
  stretch = try editor.stretch
  text_in(editor.notice.pieces[stretch.start..stretch.end])
}

test "the first red kanji after the caret is found, or else the first in the notice" {
  text = paste("あ東い。う西。え")
  expect opened("{text}{home}{right.repeat(each(0..=1))}") == "あ東い。"
  expect opened("{text}{home}{right.repeat(each(2..=5))}") == "う西。"
  expect opened("{text}{left.repeat(each(0..=2))}") == "あ東い。"
  expect opened(each("", "kouen ", paste("かな、㈱、김"))) is none
}

test "a stretch is a sentence, cut short by a line break or a converted word" {
  (before, after) = (each("", "。\r", "a\r\r", "kouen "), each("", "\r", "kouen "))
  expect opened("{before}{paste("「あ東！い")}{after}{home}") == "「あ東！い"
  expect opened(paste("あ。」東。。い")) == "」東。"
  expect opened(paste("あ。\u{fe00}東。\u{fe00}い")) == "東。\u{fe00}"
}

test "Ctrl-F accepts the phrase, which canceling leaves in the notice" {
  keys = "{paste("東")}{each("kouen ", "kan")}"
  expect after_typing("{keys}{ctrl_f}{escape}") == after_typing("{keys}\r")
}

test "accepting makes the same words as typing does, and leaves the caret at the stretch's end" {
  editor = after_typing("{paste("西の東雲公園。南")}{home}{ctrl_f}\r")
  expect editor.notice
    == after_typing("{paste("西の")}shinonomekouen \r{paste("。南")}{left}").notice
  expect editor.stretch is none
}

test "other keys and pastes do nothing in a stretch" {
  keys = "{paste("東雲の東")}{left}{ctrl_f}"
  control = [ctrl_f, ctrl_h, ctrl_p, ctrl_r, ctrl_t, ctrl_u, "\t", ctrl_right, backspace]
  others = [home, end_key, delete, page_up, f6, f7, "葛", "\u{e0100}"]
  key: Text = each("{each(control)}", "{each(others)}", paste("あa"))
  expect after_typing("{keys}{key}") == after_typing(keys)
}

test "the form ignores Ctrl-F" {
  keys = "{paste("東")}{ctrl_a}{each("", "kan", "kouen ")}"
  expect after_typing("{keys}{ctrl_f}") == after_typing(keys)
}

// Returns the easy version after she opens the text, types the keys and accepts.
fn easy(text: Str, keys: Str) -> Text {
  after_typing("{paste(text)}{ctrl_f}{keys}\r").notice.easy()
}

test "a word's readings go round in both directions, and the last is no reading" {
  expect easy("東", "") == "東（ひがし）"
  expect easy("東", each(" ", down, "{up}{up}")) == "東（あずま）"
  expect easy("東", each("  ", up)) == "東"
  expect easy("東", "   ") == "東（ひがし）" and easy("西", " ") == "西"
}

test "Left and Right skip the text outside the words, and stop at the ends" {
  expect easy("の東のの西の東の", "{left} ") == "の東（あずま）のの西の東（ひがし）の"
  expect easy("の東のの西の東の", "{right.repeat(each(2, 3))} ")
    == "の東（ひがし）のの西の東（あずま）の"
  expect easy("東の東", "{right}{right}{left}{up}") == "東の東（ひがし）"
}

test "moving a word's end keeps the words to its left, and divides the rest afresh" {
  chosen = " {right}{right} {left}"
  expect easy("東東雲東", chosen) == "東（あずま）東雲（しののめ）東（あずま）"
  expect easy("東東雲東", "{chosen}{shift_left}") == "東（あずま）東（ひがし）雲東（ひがし）"
  expect easy("東東雲東", "{chosen}{shift_right}") == "東（あずま）東雲東"
}

test "an end that would leave the stretch, or leave the word no kanji, changes nothing" {
  keys = "{paste("の東")}{each("", "\r", "kouen ")}{ctrl_f} "
  expect after_typing("{keys}{each(shift_left, shift_right)}") == after_typing(keys)

  words = dictionary_file.parse("おれい お礼 1")
  editor = after_typing("{paste("お礼")}{ctrl_f}{shift_left}\r", words)
  expect editor.notice.easy() == "お礼（れい）"
}

test "a reading that she spells goes after the kanji if it has the word's kana" {
  expect easy("東の", "{shift_right}touno\r") == "東（とう）の"
  expect easy("東の", "{shift_right}tou\r") == "東の（とう）"
}

test "a reading is spelled as kana usually is, even while the notice takes letters" {
  keys = each("nishin", "nisa{backspace}shinn", "にshiン")
  expect easy("東の西", "{right}{keys}\r") == "東（ひがし）の西（にしん）"
  expect after_typing("{ctrl_t}{paste("西")}{ctrl_f}nishi\r\ra").notice.easy() == "西（にし）a"
}

test "a spelling that's set comes after the dictionary's readings, and only for that word" {
  spelled = "tou\razuma\rtonn\rtou\r"
  expected = ["東（とう）", "東（とん）", "東", "東（ひがし）", "東（あずま）", "東（とう）"]
  steps = each(0..expected.size)
  expect easy("東", "{spelled}{" ".repeat(steps)}") == expected[steps]
  expect easy("東東", "{spelled}{right}  ") == "東（とう）東"
}

test "Esc drops just the spelling, and so does Backspace in the end" {
  keys = "{paste("東")}{ctrl_f} "
  expect after_typing("{keys}kak{each(escape, backspace.repeat(2))}") == after_typing(keys)
}

test "the stretch's other keys do nothing during a spelling" {
  keys = "{paste("東東雲東")}{ctrl_f}{right}kan"
  key = each(left, right, up, down, " ", shift_left, shift_right, ctrl_a, ctrl_f, "\t", "葛")
  expect after_typing("{keys}{key}") == after_typing(keys)
}

test "a spelling that the dictionary would refuse stays open" {
  keys = "{paste("東")}{ctrl_f}{each("k", "kaA", "a@", "3-1")}"
  editor = after_typing("{keys}\r")
  expect editor.stretch == after_typing(keys).stretch and editor.message?.label == :spelling_refused
}

test "Ctrl-A offers the word as she wrote it, and the reading that it has now" {
  (keys, reading) = each(("", "ひがし"), (" ", "あずま"), (up, ""), ("tou\r", "とう"))
  form = after_typing("{paste("東\u{e0100}")}{ctrl_f}{keys}{ctrl_a}").form else panic("it's open")
  expect (form.value(:written), form.value(:reading)) == ("東\u{e0100}", reading)
  expect form.field == :reading
}

test "a new entry is used at the focus whatever it costs, and is offered for other words" {
  added = "{up}{ctrl_a}tou\r\r\t99\r"
  expect easy("東の東", added) == "東（とう）の東（ひがし）"
  expect easy("東の東", "{added}{right}  ") == "東（とう）の東（とう）"
  expect easy("西の西", "{ctrl_a}nishi\r\r\r") == "西（にし）の西"
  expect easy("西の西", "{ctrl_a}nishi\r\r\r{shift_right}{shift_left}") == "西（にし）の西（にし）"
}

test "a new entry is used only if its written form matches" {
  keys = "{shift_right}{ctrl_a}yomi\r\r{backspace}"
  expect easy("第１", "{keys}{ctrl_t}1\r") == "第１（よみ）"
  expect easy("第１", "{keys}{each("", paste("２"))}\r") == "第１"
}

test "closing the form, or a refused entry, leaves the stretch as it was" {
  keys = "{paste("東の西")}{ctrl_f} {right}"
  expect after_typing("{keys}{ctrl_a}{each("", "\r\r", paste("にし"))}{escape}")
    == after_typing(keys)
}

const texts: List<Text> = [
  "東",
  "東雲",
  "公園",
  "西",
  "の",
  "。",
  "\n",
  "１",
  "2",
  "東\u{e0100}",
  "\u{fe00}",
  "か\u{3099}",
  " ",
]

const keys_in_stretch: List<Text> = [
  left,
  right,
  right,
  up,
  " ",
  shift_left,
  shift_right,
  shift_right,
  "to",
  "k",
  "tou\r",
  "touno\r",
  "\r",
  escape,
  backspace,
  ctrl_a,
  "{ctrl_a}na\r\r\r",
  ctrl_r,
  ctrl_t,
  paste("南"),
]

// Every kanji of the stretch is in just one word, and every word has one and offers its reading.
fn expect_sound(stretch: Stretch, pieces: [Piece]) {
  for at in 0..pieces.size {
    count = stretch.words.count(word => word.start <= at < word.end)
    is_inside = stretch.start <= at < stretch.end
    expect count <= if is_inside { 1 } else { 0 }
    if is_inside and pieces[at].lacks_reading() { expect count == 1 }
  }

  expect stretch.words.all(word => pieces[word.start..word.end].any(piece => piece.lacks_reading()))
  expect stretch.alternatives(pieces).has(stretch.focused().reading)
}

// Returns the easy version that the stretch promises: each word is given as if she had typed it.
fn promised(stretch: Stretch, pieces: [Piece]) -> Text {
  var text = "", written = ""
  for at, piece in pieces {
    if stretch.words.first_where(word => word.start <= at < word.end) is some(word)
        and word.reading is some(reading) {
      written += piece.text
      if at + 1 < word.end { continue }
      text += Piece { text: written, reading: text_of(reading) }.easy()
      written = ""
    } else {
      text += piece.easy()
    }
  }

  text
}

test "whatever she does in a stretch, only accepting changes the notice, and only by its readings" (
  parts: List<u8>,
  picks: List<u8>,
) {
  set_time_limit(120s)
  notice =
    parts.map(part => if part % 8 == 7 { "kouen " } else { paste(texts[Int(part) % texts.size]) })
  var editor = after_typing("{notice.join("")}{paste("東")}{left.repeat(picks.size % 5)}")
  keys = picks.map(pick => keys_in_stretch[Int(pick) % keys_in_stretch.size])
  for event in events(keys.join("")) {
    if editor.stretch is none { type_into(edit editor, ctrl_f) }
    (before, stretch) = (editor.notice, editor.stretch else return)
    expect_sound(stretch, before.pieces)
    receive(edit editor, event)

    after = editor.with_phrase()
    if editor.stretch is none and event is :key(:enter, _) {
      expect after.plain() == before.plain() and after.easy() == promised(stretch, before.pieces)
      expect after.pieces[after.caret..] == before.pieces[stretch.end..]
    } else {
      expect after == before
    }
  }
}
