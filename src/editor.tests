import ./helpers { after_typing, receive, type_into }
import ./keyboard {
  alt_backspace, backspace, ctrl_a, ctrl_backspace, ctrl_delete, ctrl_p, ctrl_r, ctrl_t, delete,
  down, end_key, escape, events, f7, home, left, page_down, page_up, paste, right, shift_delete,
  shift_left, shift_right, up,
}
import ./romaji { Typing }

fn easy(keys: Str) -> Text { after_typing(keys).notice.easy() }

// Moving and editing in the notice.

test "the caret steps over a converted word, and Backspace removes all of it" {
  expect easy("kouen \r{left}no\r") == "の公園（こうえん）"
  expect easy("shinonomekouen \r{backspace}") == "東雲（しののめ）"
}

test "a key that moves the caret accepts the kana first" { expect easy("kan{left}a\r") == "かあん" }

test "Home and End go to the ends of the line" {
  expect easy("a\r\riu\r\re\r{up}{home}[{end_key}]\r") == "あ\n「いう」\nえ"
}

test "moving through a short line keeps the column" {
  expect easy("{paste("あいう\n\nあいう")}{left}{up}{up}{down}{down}1\r") == "あいう\n\nあい1う"
}

test "Page Up and Page Down move by the window's rows" {
  lines = paste("あ\n".repeat(50))
  expect after_typing("{lines}{page_up}{page_up}").notice.caret == 2 * 10
  expect after_typing("{lines}{page_up}{page_up}{page_down}").notice.caret == 2 * 30
}

test "Ctrl-T switches to letters and back" {
  expect easy("a{ctrl_t}a@b.jp {ctrl_t}a\r") == "あa@b.jp あ"
}

test "a paste goes after the phrase that was being typed" {
  expect easy("kouen {paste("前")}") == "公園（こうえん）前"
}

test "Delete accepts kana that's being typed, and removes the word at the caret" {
  expect easy("azuma \rkouen \r{home}no{delete}") == "の公園（こうえん）"
}

table Step  | keys: Str {
  higashi   | "higashi \r"
  azuma     | "azuma \r"
  kana      | "no\r"
  canceled  | "kouen  {shift_left}{backspace}\r"
  new_line  | "\r"
  reopen    | "{ctrl_r}{ctrl_t}{ctrl_t}"
  go_left   | left
  go_right  | right
  go_home   | home
  go_to_end | end_key
  erase     | backspace
  delete    | delete
}

test "the notice agrees with two plain lists, of what's before the caret and after it" (
  steps: List<Step>,
) {
  var editor = after_typing(""), before = List<Text>(), after = List<Text>()
  for step in steps {
    type_into(edit editor, step.keys)
    match step {
      :higashi => before.push("東（ひがし）")
      :azuma => before.push("東（あずま）")
      :kana => before.push("の")
      :canceled => before += ["こ", "う", "え", "ん"]
      :new_line => before.push("\n")
      :reopen => {}
      :go_left => if before.pop() is some(text) { after.insert(0, text) }
      :go_right => if not after.is_empty() { before.push(after.remove(0)) }
      :go_home => while before.last() is not none | some("\n") {
        after.insert(0, before.remove(before.size - 1))
      }
      :go_to_end => while after.first() is not none | some("\n") { before.push(after.remove(0)) }
      :erase => _ = before.pop()
      :delete => if not after.is_empty() { _ = after.remove(0) }
    }

    expect editor.notice.easy() == (before + after).join("") and editor.notice.caret == before.size
  }
}

// Conversions, and words that are converted again.

test "Ctrl-R reopens a word with its own reading" {
  expect easy("kouen \r{ctrl_r} \r") == "講演（こうえん）"
  expect easy("azuma \r{ctrl_r}{escape}\r") == "あずま"
  expect easy("{ctrl_r}a\r{ctrl_r}") == "あ"
}

test "a word can be reopened after its entry has left the dictionary" {
  var editor = Editor.new([Piece { text: "東雲", reading: "しののめ" }], Dictionary.new())
  type_into(edit editor, "{ctrl_r}   \r")
  expect editor.notice.easy() == "東雲（しののめ）"
}

test "Delete does nothing in any conversion, and nor does Backspace with Ctrl or Alt" {
  converting =
    each("shinonomekouen ", "shinonomekouen {right} ", "{right}{ctrl_r}", "{ctrl_a}kouen ")
  keys = "azuma \rkouen \r{home}{converting}"
  key = each(delete, shift_delete, ctrl_delete, ctrl_backspace, alt_backspace)
  (before, after) = (after_typing(keys), after_typing("{keys}{key}"))
  expect before.active_input() is :converting(_)
  expect (after.notice, after.input, after.form) == (before.notice, before.input, before.form)
}

test "no moving, choosing or reconverting changes how the notice reads" (picks: List<u8>) {
  var editor = after_typing("shinonomenokouen \rnoazuma \r")
  moves = [left, right, up, down, shift_left, shift_right, ctrl_r, ctrl_t, ctrl_p, f7]
  for event in events(picks.map(pick => moves[Int(pick) % moves.size]).join("")) {
    receive(edit editor, event)
    readings = editor.with_phrase().pieces.map(piece => piece.reading else piece.text)
    expect readings.join("") == "しののめのこうえんのあずま"
  }
}

// Adding a name in a conversion.

fn Editor.phrase(self) -> Conversion {
  :converting(phrase) = @input else panic("a phrase is being converted")
  phrase
}

// Presses Ctrl-A, trims the reading that's offered and adds the name, and checks each step.
fn Editor.add_name(edit self, name: Str, trim: Int, has_moved_end: Bool) {
  before = @phrase()
  (at, own) = (before.focus, before.focused().reading)
  rest = before.words[at..].flat_map(word => word.reading)
  offer = if has_moved_end { own } else { rest }
  type_into(edit self, ctrl_a)
  form = @form else panic("the form is open")
  expect form.value(:reading) == text_of(offer)
  expect form.field == if offer == own { :written } else { :reading }

  // The name is used even if it costs more than the other forms.
  size = offer.size - trim % offer.size
  if offer == own { type_into(edit self, up) }
  type_into(edit self, "{backspace.repeat(offer.size - size)}\r{paste(name)}\t{trim}\r")

  after = @phrase()
  expect after.focus == at and after.words[..at] == before.words[..at]
  expect after.focused().reading == rest[..size] and after.focused().written == name
  if size == own.size {
    expect after.words[at + 1..] == before.words[at + 1..]
  } else if size < rest.size {
    afresh = Conversion.new(Typing { kana: rest[size..] }, @dictionary.value)
    expect after.words[at + 1..] == afresh.words
  }
}

type Rework = key(u8) | add_name(trim: u8) | add_other_word | close_form
type Reworks = List<Rework> where it.size <= 30

test "a name gets the reading that she sees, wherever it is in the phrase" (steps: Reworks) {
  typed = "shinonomenokouennazuman"
  keys = [left, right, right, shift_left, shift_right, " ", f7]

  // `moved` has the positions of the words whose ends she has moved.
  var editor = after_typing("azuma \r{typed} "), moved = List<Int>()
  for turn, step in steps {
    before = editor.phrase()
    match step {
      :key(pick) => type_into(edit editor, keys[Int(pick) % keys.size])
      :add_name(trim) => editor.add_name("名{turn}", trim, moved.has(before.focus))
      :add_other_word => {
        type_into(edit editor, ctrl_a)
        if editor.form?.field == :written { type_into(edit editor, up) }
        type_into(edit editor, "ta\t田\r")
      }
      :close_form => type_into(edit editor, "{ctrl_a}{escape}")
    }

    if step is :add_other_word | :close_form { expect editor.phrase() == before }
    if editor.phrase().words[before.focus].reading != before.focused().reading {
      moved.retain(at => at < before.focus)
      if step is :key(_) { moved.push(before.focus) }
    }
  }

  type_into(edit editor, escape)
  expect editor.input == after_typing(typed).input and editor.notice.easy() == "東（あずま）"
}

// Variation selectors that come as keys.

// The ends of each of Unicode's ranges of variation selectors.
const selectors = "\u{180b}\u{180d}\u{180f}\u{fe00}\u{fe0f}\u{e0100}\u{e01ef}"

// The ways to put a character that has no reading before the caret.
table Base       | keys: Str     | text: Str {
  kanji          | "葛"          | "葛"
  private_kanji  | "\u{f0000}"   | "\u{f0000}"
  sign           | "○"           | "○"
  variant        | "辻\u{e0100}" | "辻\u{e0100}"
  wide_space     | " "           | "\u{3000}"
  accepted_kana  | "no\r"        | "の"
  kana_in_typing | "kan"         | "かん"
  left_as_kana   | "no "         | "の"
  letter         | "{ctrl_t}a"   | "a"
}

test "a character and its selector make the same notice as keys as they do in a paste" (
  steps: List<Step>,
  base: Base,
  pick: u8,
) {
  earlier = steps.map(step => step.keys).join("")
  selector = selectors.char_list()[Int(pick) % selectors.char_count()]
  expect after_typing("{earlier}{base.keys}{selector}").notice
    == after_typing("{earlier}{paste("{base.text}{selector}")}").notice
}

test "a selector stays apart at the start of a line, after a word, and where a paste parts it" {
  keys = each("", "葛\r", "葛{home}", "kouen ", "kouen \r", "no{f7}", "\u{200b}")
  selector = "{each(selectors.char_list())}"
  var expected = after_typing(keys).with_phrase()
  expected.insert([Piece { text: selector }])
  expect after_typing("{keys}{selector}").notice == expected
}

test "a selector joins its kanji in the form, and not the one in the notice" {
  editor = after_typing("葛{ctrl_a}\t辻\u{e0100}葛\u{e0100}{backspace}")
  expect editor.form?.value(:written) == "辻\u{e0100}" and editor.notice.plain() == "葛"
}
