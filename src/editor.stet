// The editor's state, and what each key does to it. Nothing here draws or uses a file.
part editor_rules

import extra/tui { Keystroke }
import ./char_kinds { is_selector }
import ./conversion { Conversion, readings }
import ./dictionary { Dictionary, Entry, with_form }
import ./dictionary_file
import ./entry_form { EntryForm }
import ./input { Input, cancels, keeps_typed }
import ./kana { Kana, text_of }
import ./labels { Message }
import ./layout { Direction, Layout }
import ./notice { Kept, Notice, Piece, characters, easy_text, plain_text, words_in }
import ./stretch { Stretch }

// What a key asks of the program around the editor.
pub type Request = save | export | add_entry(Entry) | quit

// The part of the screen that shows the notice. `top` is the first of its rows that's in view.
pub data Window { columns: Size = 80, rows: Size = 20, top: Size = 0 }

pub type Editor {
  pub readonly notice: Notice,
  // The editor is copied for each key, and a dictionary may be large.
  pub dictionary: Frozen<Dictionary>,
  pub input: Input = Input.new(),
  // While this is open there's no phrase, and the notice and its caret stay as they are.
  pub readonly stretch: Stretch? = none,
  // While this is open it takes the keys, and the stretch or the phrase in `input` waits.
  pub form: EntryForm? = none,
  pub window: Window = Window {},
  pub shows_readings: Bool = false,
  // This is shown until the next key.
  pub message: Message? = none,
  // The column that a run of moves up and down began in.
  pub goal_column: Size? = none,
}
  // So accepting a stretch replaces no converted word.
  claim if @stretch is some(stretch) { stretch.has_no_converted_word(@notice.pieces) }

pub fn Editor.new(take pieces: List<Piece>, take dictionary: Dictionary) -> Editor {
  Editor { notice: Notice.new(pieces), dictionary: Frozen.of(dictionary) }
}

pub spec fn Editor.with_window(self, window: Window) -> Editor { Editor { ..self, window } }

// Returns the notice as it would be if the phrase that's being typed were accepted.
pub fn Editor.with_phrase(self) -> Notice {
  claim result.pieces
    == @notice.pieces[..@notice.caret] + @input.pieces() + @notice.pieces[@notice.caret..]
  claim words_in(result.pieces) == @words()

  var whole = @notice
  whole.insert(@input.pieces())
  whole
}

pub fn Editor.active_input(self) -> Input {
  if @form is some(form) { return form.input }
  if @stretch is some(stretch) { :typing(stretch.spelling) } else { @input }
}

pub fn Editor.shown_text(self, piece: Piece) -> Text {
  // Ctrl-P shows a word just as the easy export gives it.
  claim result == if @shows_readings { easy_text([piece]) } else { plain_text([piece]) }

  if @shows_readings { piece.easy() } else { piece.text }
}

// editor_rules.stet spells out the rules that this claims.
pub fn Editor.handle(edit self, event: tui.Event) -> Request? {
  // No key loses a converted word unasked, changes the dictionary, or offers it a bad entry.
  claim keeps_her_words(old self, event, self)
  claim identical(@dictionary, old @dictionary)
  claim if result is some(:add_entry(entry)) { dictionary_file.is_valid(entry) }

  // In a phrase and its conversion:
  claim space_converts_and_enter_accepts(old self, event, self)
  claim f7_keeps_the_reading(old self, event, self)
  claim remembers_what_was_typed(old self, event, self)
  claim canceling_restores(old self, event, self, result)
  claim delete_is_ignored(old self, event, self, result)

  // In the form:
  claim form_takes_the_keys(old self, self)

  // In a stretch:
  claim only_ctrl_f_opens_stretch(old self, event, self)
  claim stretch_only_adds_readings(old self, event, self)

  if event is :paste(text) { @paste(text) }
  stroke = try Keystroke.from_event(event)
  @message = none

  match (stroke.key, stroke.mods) {
    (:char('s'), :ctrl) => return :save
    (:char('e'), :ctrl) => return :export
    (:char('q' | 'c'), :ctrl) => return :quit
    (:char('f'), :ctrl) => if @form is none and @stretch is none { @open_stretch() }
    _ if @form is not none => return @press_in_form(stroke)
    _ if @stretch is not none => @press_in_stretch(stroke)
    (:char('a'), :ctrl) => @form = EntryForm.new(@input)
    (:char('t'), :ctrl) => @enter(@input.switch_script())
    (:char('r'), :ctrl) => @reconvert()
    (:char('p'), :ctrl) => @shows_readings = not @shows_readings
    (:char(char), :plain | :shift) if is_selector(char) => @enter_selector(char)
    else => if @input.press(stroke, @dictionary.value) is some(entered) {
      @enter(entered)
    } else {
      @edit_notice(stroke.key)
    }
  }

  none
}

fn Editor.paste(edit self, text: Str) {
  claim @words() == (old self).words()

  @message = none
  if edit @form is some(form) {
    form.paste(text)
  } else if @stretch is none {
    @enter(@input.accept() + characters(text))
  }
}

fn Editor.enter(edit self, pieces: [Piece]) {
  proved require @stretch is none
  claim @notice.pieces[..@notice.caret] == (old @notice).pieces[..old @notice.caret] + pieces
  claim @notice.pieces[@notice.caret..] == (old @notice).pieces[old @notice.caret..]

  @notice.insert(pieces)
  @goal_column = none
}

fn Editor.enter_selector(edit self, selector: Char) {
  proved require @stretch is none
  claim @words() == (old self).words()

  @enter(@input.accept())
  @notice.insert_selector(selector)
}

fn Editor.press_in_form(edit self, stroke: Keystroke) -> Request? {
  edit form = @form else panic("the form is open")
  match try form.press(stroke, @dictionary.value) {
    :canceled => {
      @form = none
      none
    }
    :submitted => :add_entry(form.entry() catch problem {
      @message = Message { label: :refused(problem) }
      return none
    })
  }
}

fn Editor.open_stretch(edit self) {
  proved require @stretch is none

  @enter(@input.accept())
  @stretch = Stretch.open(@notice, @dictionary.value)
  if @stretch is none { @message = Message { label: :no_gaps } }
}

fn Editor.press_in_stretch(edit self, stroke: Keystroke) {
  claim @notice == old @notice
    or (old @stretch is some(open) and only_gains_readings(old @notice, @notice, open))

  edit stretch = @stretch else panic("a stretch is open")
  match stretch.press(stroke, @notice.pieces) else return {
    :accepted => {
      @notice.replace(stretch.start, stretch.end, stretch.accepted(@notice.pieces))
      @stretch = none
    }
    :canceled => @stretch = none
    :spelling_refused => @message = Message { label: :spelling_refused }
    :wants_entry => {
      word = stretch.focused()
      @form = EntryForm.for_word(word.written(@notice.pieces), word.reading else [])
    }
  }
}

// Takes in an entry that has been saved. If it fits what's at the focus, it's used there.
pub fn Editor.learn(edit self, entry: Entry) {
  // A new entry changes no word that's already in the notice.
  claim @notice == old @notice
  claim keeps_typed(old @input, @input)
  claim (@input is :converting(_)) == (old @input is :converting(_))

  // If the kana from the focus on begins with its reading, that much is one word, in the new form.
  // The words to the left stay, and so do those to the right unless the word's end has moved.
  claim if old @input is :converting(before) and @input is :converting(after) {
    at = before.focus
    if entry.reading.size > 0 and readings(before.words[at..]).starts_with(entry.reading) {
      after.focus == at
        and after.words[..at] == before.words[..at]
        and after.words[at].reading == entry.reading
        and after.words[at].written == entry.form.written
        and if before.words[at].reading == entry.reading {
          after.words[at + 1..] == before.words[at + 1..]
        }
    } else {
      after == before
    }
  }

  // In a stretch, it changes no word but the focused one.
  claim (@stretch is none) == (old @stretch is none)
  claim if old @stretch is some(before) and @stretch is some(after) {
    after.start == before.start
      and after.end == before.end
      and after.words.size == before.words.size
      and every at, word in before.words { at == before.focus or after.words[at] == word }
  }

  // The dictionary in use changes just as the one in her file does.
  claim every reading: Kana {
    forms = (old @dictionary).listed(reading)
    @dictionary.listed(reading)
      == if reading == entry.reading { with_form(forms, entry.form) } else { forms }
  }

  @dictionary.edit_value(dictionary => dictionary.add(entry))
  if edit @input is :converting(phrase) { phrase.use_entry(entry, @dictionary.value) }
  if edit @stretch is some(stretch) { stretch.use_entry(entry, @notice.pieces, @dictionary.value) }

  @form = none
  @message = Message { label: :added, detail: "{entry.form.written}（{text_of(entry.reading)}）" }
}

// Reopens the word before the caret, with the reading that it was entered with.
fn Editor.reconvert(edit self) {
  proved require @stretch is none
  claim @words() == (old self).words()

  if @input.has_phrase() { return }
  piece = @notice.before_caret() else return
  @input = :converting(Conversion.reopen(piece) else return)
  prove @input.words() == words_in([piece])
  prove @notice.pieces[..@notice.caret] == @notice.pieces[..@notice.caret - 1] + [piece]
  @notice.backspace()
}

proof fn a_piece_is_at_most_one_word(pieces: [Piece], at: Int) {
  claim if 0 <= at < pieces.size {
    loses_at_most_one(words_in(pieces), words_in(pieces[..at] + pieces[at + 1..]))
  }

  if 0 <= at < pieces.size {
    (before, after) = (words_in(pieces[..at]), words_in(pieces[at + 1..]))
    prove pieces == pieces[..at] + [pieces[at]] + pieces[at + 1..]
    if words_in([pieces[at]]) != [] {
      prove words_in(pieces).without(before.size) == before + after
    }
  }
}

// Handles a key that the input method has no use for, which accepts any phrase first.
fn Editor.edit_notice(edit self, key: tui.Key) {
  proved require @stretch is none
  claim if key is :backspace | :delete {
    loses_at_most_one((old self).words(), @words())
  } else {
    @words() == (old self).words()
  }

  goal = @goal_column
  @enter(@input.accept())

  prove words_in(@notice.pieces) == (old self).words()
  proof a_piece_is_at_most_one_word(@notice.pieces, @notice.caret - 1)
  proof a_piece_is_at_most_one_word(@notice.pieces, @notice.caret)

  caret = @notice.caret
  size = @notice.pieces.size
  match key {
    :enter => @enter(characters("\n"))
    :backspace => @notice.backspace()
    :delete => @notice.delete()
    :left => if caret > 0 { @notice.move_to(caret - 1) }
    :right => if caret < size { @notice.move_to(caret + 1) }
    :home => @notice.move_to(@notice.line_start())
    :end => @notice.move_to(@notice.line_end())
    :up => @move_rows(:up, 1, goal)
    :down => @move_rows(:down, 1, goal)
    :page_up => @move_rows(:up, @window.rows, goal)
    :page_down => @move_rows(:down, @window.rows, goal)
    else => {}
  }

  prove @words() == words_in(@notice.pieces)
}

fn Editor.move_rows(edit self, direction: Direction, rows: Size, goal: Size?) {
  proved require @stretch is none
  claim @notice.pieces == old @notice.pieces

  layout = Layout.new(@notice.pieces.map(piece => @shown_text(piece)), @window.columns)
  column = goal else layout.spot_of(@notice.caret).column
  for _ in 0..rows {
    @notice.move_to(layout.caret_in_next_row(@notice.caret, direction, column))
  }

  @goal_column = column
}
