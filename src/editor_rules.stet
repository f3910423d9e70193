// The rules that Editor.handle claims, in the same order. Each is about one event, and the editor
// as it is `before` and `after` that.
part of editor

// All her converted words with their readings, in order, whether or not they've been entered yet.
pub spec fn Editor.words(self) -> [Kept] {
  words_in(@notice.pieces[..@notice.caret])
    + @input.words()
    + words_in(@notice.pieces[@notice.caret..])
}

// Whether `after` is `before`, or is `before` without one word.
spec fn loses_at_most_one(before: [Kept], after: [Kept]) -> Bool {
  after == before or any at in 0..before.size { after == before.without(at) }
}

// Whether the key converts the phrase, or changes or cancels its conversion.
spec fn reworks(stroke: Keystroke, input: Input) -> Bool {
  stroke.mods is :plain | :shift and match input {
    :typing(typing) => not typing.is_empty() and stroke.key is :char(' ') | :function(7)
    :converting(_) => cancels(stroke)
      or stroke.key is :char(' ') | :up | :down | :function(6 | 7)
      or (stroke.key is :left | :right and stroke.mods is :shift)
    :letters => false
  }
}

// Accepting, reopening, typing on, pasting and moving keep every word with its reading. In a
// conversion the caret is inside the phrase, so no key removes a word there. A stretch has a
// stricter rule of its own.
spec fn keeps_her_words(before: Editor, event: tui.Event, after: Editor) -> Bool {
  if before.stretch is not none { return true }
  if before.form is none and Keystroke.from_event(event) is some(stroke) {
    if reworks(stroke, before.input) {
      return (after.notice == before.notice and (after.input is :converting(_) or cancels(stroke)))
        or (stroke.key is :function(7) and before.input is :typing(_))
    }

    if stroke.key is :backspace | :delete and before.input is not :converting(_) {
      return loses_at_most_one(before.words(), after.words())
    }
  }

  after.words() == before.words()
}

// Space makes the first proposal from her dictionary, and Enter puts the phrase at the caret.
spec fn space_converts_and_enter_accepts(before: Editor, event: tui.Event, after: Editor) -> Bool {
  if before.form is none
      and before.stretch is none
      and before.input.has_phrase()
      and event is :key(key, :plain) {
    if key is :enter {
      after.notice == before.with_phrase() and not after.input.has_phrase()
    } else if key is :char(' ') and before.input is :typing(typing) {
      after.input == :converting(Conversion.new(typing, after.dictionary.value))
    }
  }
}

// F7 enters its word at once, with the kana that was being typed as its reading.
spec fn f7_keeps_the_reading(before: Editor, event: tui.Event, after: Editor) -> Bool {
  if before.input is :typing(typing) and event is :key(:function(7), _) {
    (start, end) = (before.notice.caret, after.notice.caret)
    start <= end
      and after.notice.pieces[..start] + after.notice.pieces[end..] == before.notice.pieces
      and every word in words_in(after.notice.pieces[start..end]) {
        word.reading == typing.finished()
      }
  }
}

// A conversion holds on to what was typed, or to the reading of the word that it reopened.
spec fn remembers_what_was_typed(before: Editor, event: tui.Event, after: Editor) -> Bool {
  keeps_typed(before.input, after.input)
    or (event is :key(:char('r'), :ctrl)
      and not before.input.has_phrase()
      and before.notice.before_caret() is some(piece)
      and Conversion.reopen(piece) is some(phrase)
      and after.input == :converting(phrase))
}

// Canceling gives back what was typed, in the notice or in the form, and changes nothing else.
spec fn canceling_restores(
  before: Editor,
  event: tui.Event,
  after: Editor,
  asked: Request?,
) -> Bool {
  if Keystroke.from_event(event) is some(stroke)
      and cancels(stroke)
      and before.active_input() is :converting(phrase) {
    after.active_input() == :typing(phrase.typed)
      and after.notice == before.notice
      and after.form?.values == before.form?.values
      and asked is none
  }
}

// Delete leaves any conversion as it is, in the notice or in the form.
spec fn delete_is_ignored(
  before: Editor,
  event: tui.Event,
  after: Editor,
  asked: Request?,
) -> Bool {
  if event is :key(:delete, _) and before.active_input() is :converting(_) {
    after.notice == before.notice
      and after.input == before.input
      and after.form == before.form
      and asked is none
  }
}

// While the form is open, the notice and its phrase wait. A conversion in the form holds on to what
// was typed there.
spec fn form_takes_the_keys(before: Editor, after: Editor) -> Bool {
  if before.form is some(open) {
    after.input == before.input
      and after.notice == before.notice
      and if after.form is some(form) { keeps_typed(open.input, form.input) }
  }
}

// Ctrl-F accepts the phrase, and opens the best proposal if any kanji lacks a reading. No other key
// opens a stretch.
spec fn only_ctrl_f_opens_stretch(before: Editor, event: tui.Event, after: Editor) -> Bool {
  if before.stretch is not none { return true }
  if before.form is not none or event is not :key(:char('f'), :ctrl) {
    return after.stretch is none
  }

  after.notice == before.with_phrase()
    and not after.input.has_phrase()
    and (after.stretch is not none) == after.notice.pieces.any(piece => piece.lacks_reading())
    and if after.stretch is some(stretch) {
      stretch.is_proposal(after.notice.pieces, after.dictionary.value)
    }
}

// Whether the event is this key, and is meant for a stretch and not for its form or its spelling.
spec fn Editor.closes_stretch(self, event: tui.Event, key: tui.Key) -> Bool {
  @form is none
    and @stretch is some(stretch)
    and Keystroke.from_event(event) is some(stroke)
    and stretch.is_closed_by(stroke, key)
}

// Whether `after` has the same text as `before`, and differs only inside the stretch, where there
// was no converted word.
spec fn only_gains_readings(before: Notice, after: Notice, stretch: Stretch) -> Bool {
  plain_text(after.pieces) == plain_text(before.pieces)
    and stretch.start <= stretch.end <= before.pieces.size
    and stretch.start <= after.caret
    and after.pieces[..stretch.start] == before.pieces[..stretch.start]
    and after.pieces[after.caret..] == before.pieces[stretch.end..]
    and every piece in before.pieces[stretch.start..stretch.end] { piece.reading is none }
}

// Until she accepts a stretch, the notice and its caret stay just as they were, even at Esc. No
// phrase begins while one is open.
spec fn stretch_only_adds_readings(before: Editor, event: tui.Event, after: Editor) -> Bool {
  open = before.stretch else return true
  after.input == before.input
    and if before.closes_stretch(event, :enter) {
      after.stretch is none and only_gains_readings(before.notice, after.notice, open)
    } else if before.closes_stretch(event, :escape) {
      after.stretch is none and after.notice == before.notice
    } else {
      after.notice == before.notice
        and after.stretch is some(stretch)
        and stretch.start == open.start
        and stretch.end == open.end
    }
}
