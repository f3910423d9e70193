import ./dictionary { Form }
import ./helpers { sample_words }
import ./keyboard { backspace, ctrl_t, ctrl_u, escape, events, up }

fn filled(keys: Str) -> (EntryForm, Outcome?) {
  var form = EntryForm.new(Input.new()), outcome: Outcome? = none
  for event in events(keys) {
    outcome = form.press(Keystroke.from_event(event) else panic("that isn't a key"), sample_words)
  }

  (form, outcome)
}

test "a name is spelled out from parts of other words" {
  (form, outcome) = filled("toukou\thigashi kouen \r{backspace}\r")
  expect outcome == :submitted
  expect form.entry()
    == Entry { reading: "とうこう".char_list(), form: Form { written: "東公", cost: 0 } }
}

test "Ctrl-U turns a code point into its character" {
  expect filled("\t{each("9AD9", "U+9AD9", "{ctrl_t}9ad9")}{ctrl_u}").0.value(:written) == "髙"
  typed = each("", "D800", "FFFFFFFFFFFFFFFFFF")
  expect filled("\t{typed}{ctrl_u}").0.value(:written) == typed
}

test "Ctrl-U does the same to a phrase, whatever has been accepted before it" {
  earlier = each("2", "12", "A", "BEEF", "U", "U+", "U+6")
  phrase =
    each("68DF", "68df", "U+68DF", "+68DF", "2U+68DF", "20BB7", "68DF ", "no68DF", "no", "D800")
  alone = filled("\t{phrase}{ctrl_u}").0.value(:written)
  expect filled("\t{earlier}\r{phrase}{ctrl_u}").0.value(:written) == "{earlier}{alone}"
}

test "with no phrase, Ctrl-U takes all the digits at the field's end" {
  expect filled("\tno{each("68\rDF\r", "68{ctrl_t}DF", "U+\r68DF\r")}{ctrl_u}").0.value(:written)
    == "の棟"

  var form = filled("\t68").0
  form.paste("DF")
  _ = form.press(Keystroke { key: :char('u'), mods: :ctrl }, sample_words)
  expect form.value(:written) == "棟"
}

test "the cost can be changed, and each field is checked" {
  expect filled("a\ti\t{backspace}5").0.entry().form.cost == 5
  expect filled("{backspace}\ti").0.entry() fails :bad_reading
  expect filled("a\t").0.entry() fails :bad_written
  expect filled("a\ti{up}{up}x").0.entry() fails :bad_cost
}

test "Esc closes the form only once there's no phrase to cancel" {
  expect filled("kouen {escape}{escape}").1 is none
  expect filled("kouen {escape}{escape}{escape}").1 == :canceled
}
