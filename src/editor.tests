import ./helpers {
  after_typing, backspace, down, escape, left, paste, right, shift_left, shift_right, up,
}
import ./romaji { Typing }

fn easy(keys: Str) -> Text { after_typing(keys).notice.easy() }

test "the caret steps over a converted word, and Backspace removes all of it" {
  expect easy("kouen \r{left}no\r") == "の公園（こうえん）"
  expect easy("shinonomekouen \r{backspace}") == "東雲（しののめ）"
}

test "a key that moves the caret accepts the kana first" { expect easy("kan{left}a\r") == "かあん" }

test "Home and End go to the ends of the line" {
  expect easy("a\r\riu\r\re\r{up}\x1b[H[\x1b[F]\r") == "あ\n「いう」\nえ"
}

test "moving through a short line keeps the column" {
  expect easy("{paste("あいう\n\nあいう")}{left}{up}{up}{down}{down}1\r") == "あいう\n\nあい1う"
}

test "Ctrl-T switches to letters and back" { expect easy("a\x14a@b.jp \x14a\r") == "あa@b.jp あ" }

test "a paste goes after the phrase that was being typed" {
  expect easy("kouen {paste("前")}") == "公園（こうえん）前"
}

test "Ctrl-R reopens a word with its own reading" {
  expect easy("kouen \r\x12 \r") == "講演（こうえん）"
  expect easy("azuma \r\x12{escape}\r") == "あずま"
  expect easy("\x12a\r\x12") == "あ"
}

test "a word can be reopened after its entry has left the dictionary" {
  var editor = Editor.new([Piece { text: "東雲", reading: "しののめ" }], Dictionary.new())
  for event in helpers.events("\x12   \r") { _ = editor.handle(event) }
  expect editor.notice.easy() == "東雲（しののめ）"
}

test "no moving, choosing or reconverting changes how the notice reads" (picks: List<u8>) {
  var editor = after_typing("shinonomenokouen \rnoazuma \r")
  moves = [left, right, up, down, shift_left, shift_right, "\x12", "\x14", "\x10", helpers.f7]
  for event in helpers.events(picks.map(pick => moves[Int(pick) % moves.size]).join("")) {
    _ = editor.handle(event)
    readings = editor.with_phrase().pieces.map(piece => piece.reading else piece.text)
    expect readings.join("") == "しののめのこうえんのあずま"
  }
}

test "Page Up and Page Down move by the window's rows" {
  lines = paste("あ\n".repeat(50))
  expect after_typing("{lines}\x1b[5~\x1b[5~").notice.caret == 2 * 10
  expect after_typing("{lines}\x1b[5~\x1b[5~\x1b[6~").notice.caret == 2 * 30
}

table Step  | keys: Str {
  higashi   | "higashi \r"
  azuma     | "azuma \r"
  kana      | "no\r"
  canceled  | "kouen  \x1b[1;2D\x7f\r"
  new_line  | "\r"
  reopen    | "\x12\x14\x14"
  go_left   | left
  go_right  | right
  go_home   | helpers.home
  go_to_end | "\x1b[F"
  erase     | backspace
  delete    | helpers.delete
}

test "the notice agrees with two plain lists, of what's before the caret and after it" (
  steps: List<Step>,
) {
  var editor = after_typing(""), before = List<Text>(), after = List<Text>()
  for step in steps {
    for event in helpers.events(step.keys) { _ = editor.handle(event) }
    match step {
      :higashi => before.push("東（ひがし）")
      :azuma => before.push("東（あずま）")
      :kana => before.push("の")
      :canceled => before += ["こ", "う", "え", "ん"]
      :new_line => before.push("\n")
      :reopen => {}
      :go_left => if before.pop() is some(text) { after.insert(0, text) }
      :go_right => if not after.is_empty() { before.push(after.remove(0)) }
      :go_home => while before.last() is not none | some("\n") {
        after.insert(0, before.remove(before.size - 1))
      }
      :go_to_end => while after.first() is not none | some("\n") { before.push(after.remove(0)) }
      :erase => _ = before.pop()
      :delete => if not after.is_empty() { _ = after.remove(0) }
    }

    expect editor.notice.easy() == (before + after).join("") and editor.notice.caret == before.size
  }
}

// Types the keys, and takes any entry to have been saved.
fn Editor.press(edit self, keys: Str) {
  for event in helpers.events(keys) {
    if @handle(event) is some(:add_entry(entry)) { @learn(entry) }
  }
}

fn Editor.phrase(self) -> Conversion {
  :converting(phrase) = @input else panic("a phrase is being converted")
  phrase
}

// Presses Ctrl-A, trims the reading that's offered and adds the name, and checks each step.
fn Editor.add_name(edit self, name: Str, trim: Int, has_moved_end: Bool) {
  before = @phrase()
  (at, own) = (before.focus, before.focused().reading)
  rest = before.words[at..].flat_map(word => word.reading)
  offer = if has_moved_end { own } else { rest }
  @press("\x01")
  form = @form else panic("the form is open")
  expect form.value(:reading) == text_of(offer)
  expect form.field == if offer == own { :written } else { :reading }

  // The name is used even if it costs more than the other forms.
  size = offer.size - trim % offer.size
  if offer == own { @press(up) }
  @press("{backspace.repeat(offer.size - size)}\r{paste(name)}\t{trim}\r")

  after = @phrase()
  expect after.focus == at and after.words[..at] == before.words[..at]
  expect after.focused().reading == rest[..size] and after.focused().written == name
  if size == own.size {
    expect after.words[at + 1..] == before.words[at + 1..]
  } else if size < rest.size {
    afresh = Conversion.new(Typing { kana: rest[size..] }, @dictionary.value)
    expect after.words[at + 1..] == afresh.words
  }
}

type Rework = key(u8) | add_name(trim: u8) | add_other_word | close_form
type Reworks = List<Rework> where it.size <= 30

test "a name gets the reading that she sees, wherever it is in the phrase" (steps: Reworks) {
  typed = "shinonomenokouennazuman"
  keys = [left, right, right, shift_left, shift_right, " ", helpers.f7]

  // `moved` has the positions of the words whose ends she has moved.
  var editor = after_typing("azuma \r{typed} "), moved = List<Int>()
  for turn, step in steps {
    before = editor.phrase()
    match step {
      :key(pick) => editor.press(keys[Int(pick) % keys.size])
      :add_name(trim) => editor.add_name("名{turn}", trim, moved.has(before.focus))
      :add_other_word => {
        editor.press("\x01")
        if editor.form?.field == :written { editor.press(up) }
        editor.press("ta\t田\r")
      }
      :close_form => editor.press("\x01{escape}")
    }

    if step is :add_other_word | :close_form { expect editor.phrase() == before }
    if editor.phrase().words[before.focus].reading != before.focused().reading {
      moved.retain(at => at < before.focus)
      if step is :key(_) { moved.push(before.focus) }
    }
  }

  editor.press(escape)
  expect editor.input == after_typing(typed).input and editor.notice.easy() == "東（あずま）"
}

// The ends of each of Unicode's ranges of variation selectors.
const selectors = "\u{180b}\u{180d}\u{180f}\u{fe00}\u{fe0f}\u{e0100}\u{e01ef}"

// The ways to put a character that has no reading before the caret.
table Base       | keys: Str     | text: Str {
  kanji          | "葛"          | "葛"
  private_kanji  | "\u{f0000}"   | "\u{f0000}"
  sign           | "○"           | "○"
  variant        | "辻\u{e0100}" | "辻\u{e0100}"
  wide_space     | " "           | "\u{3000}"
  accepted_kana  | "no\r"        | "の"
  kana_in_typing | "kan"         | "かん"
  left_as_kana   | "no "         | "の"
  letter         | "\x14a"       | "a"
}

test "a character and its selector make the same notice as keys as they do in a paste" (
  steps: List<Step>,
  base: Base,
  pick: u8,
) {
  earlier = steps.map(step => step.keys).join("")
  selector = selectors.char_list()[Int(pick) % selectors.char_count()]
  expect after_typing("{earlier}{base.keys}{selector}").notice
    == after_typing("{earlier}{paste("{base.text}{selector}")}").notice
}

test "a selector stays apart at the start of a line, after a word, and where a paste parts it" {
  keys = each("", "葛\r", "葛{helpers.home}", "kouen ", "kouen \r", "no{helpers.f7}", "\u{200b}")
  selector = "{each(selectors.char_list())}"
  var expected = after_typing(keys).with_phrase()
  expected.insert([Piece { text: selector }])
  expect after_typing("{keys}{selector}").notice == expected
}

test "a selector joins its kanji in the form, and not the one in the notice" {
  editor = after_typing("葛\x01\t辻\u{e0100}葛\u{e0100}{backspace}")
  expect editor.form?.value(:written) == "辻\u{e0100}" and editor.notice.plain() == "葛"
}

test "Delete does nothing in any conversion, and nor does Backspace with Ctrl or Alt" {
  converting = each("shinonomekouen ", "shinonomekouen {right} ", "{right}\x12", "\x01kouen ")
  keys = "azuma \rkouen \r{helpers.home}{converting}"
  key = each(helpers.delete, "\x1b[3;2~", "\x1b[3;5~", "\x1b[127;5u", "\x1b[127;3u")
  (before, after) = (after_typing(keys), after_typing("{keys}{key}"))
  expect before.active_input() is :converting(_)
  expect (after.notice, after.input, after.form) == (before.notice, before.input, before.form)
}

test "Delete accepts kana that's being typed, and removes the word at the caret" {
  expect easy("azuma \rkouen \r{helpers.home}no{helpers.delete}") == "の公園（こうえん）"
}
