// The editor's state, and what each key does to it. Nothing here draws or uses a file.
import extra/tui { Keystroke }
import ./conversion { Conversion }
import ./dictionary { Dictionary, Entry }
import ./entry_form { EntryForm }
import ./input { Input }
import ./kana { text_of }
import ./labels { Message }
import ./layout { Direction, Layout }
import ./notice { Notice, Piece, characters }

// What a key asks of the program around the editor.
pub type Request = save | export | add_entry(Entry) | quit

// The part of the screen that shows the notice. `top` is the first of its rows that's in view.
pub data Window { columns: Size = 80, rows: Size = 20, top: Size = 0 }

pub data Editor {
  notice: Notice,
  // The editor is copied for each key, and a dictionary may be large.
  dictionary: Frozen<Dictionary>,
  input: Input = Input.new(),
  // While this is open it takes the keys, and the phrase in `input` waits.
  form: EntryForm? = none,
  window: Window = Window {},
  shows_readings: Bool = false,
  // This is shown until the next key.
  message: Message? = none,
  // The column that a run of moves up and down began in.
  goal_column: Size? = none,
}

pub fn Editor.new(take pieces: List<Piece>, take dictionary: Dictionary) -> Editor {
  Editor { notice: Notice.new(pieces), dictionary: Frozen.of(dictionary) }
}

// Returns the notice as it would be if the phrase that's being typed were accepted.
pub fn Editor.with_phrase(self) -> Notice {
  var whole = @notice
  whole.insert(@input.pieces())
  whole
}

pub fn Editor.active_input(self) -> read Input {
  if @form is some(form) { form.input } else { @input }
}

pub fn Editor.shown_text(self, piece: Piece) -> Text {
  if @shows_readings { piece.easy() } else { piece.text }
}

pub fn Editor.handle(edit self, event: tui.Event) -> Request? {
  if event is :paste(text) { @paste(text) }
  stroke = try Keystroke.from_event(event)
  @message = none

  match (stroke.key, stroke.mods) {
    (:char('s'), :ctrl) => return :save
    (:char('e'), :ctrl) => return :export
    (:char('q' | 'c'), :ctrl) => return :quit
    _ if @form is not none => return @press_in_form(stroke)
    (:char('a'), :ctrl) => @form = EntryForm.new(@input.current_reading())
    (:char('t'), :ctrl) => @enter(@input.switch_script())
    (:char('r'), :ctrl) => @reconvert()
    (:char('p'), :ctrl) => @shows_readings = not @shows_readings
    else => if @input.press(stroke, @dictionary.value) is some(entered) {
      @enter(entered)
    } else {
      @edit_notice(stroke.key)
    }
  }

  none
}

fn Editor.paste(edit self, text: Str) {
  @message = none
  if edit @form is some(form) {
    form.paste(text)
  } else {
    @enter(@input.accept() + characters(text))
  }
}

fn Editor.enter(edit self, pieces: [Piece]) {
  @notice.insert(pieces)
  @goal_column = none
}

fn Editor.press_in_form(edit self, stroke: Keystroke) -> Request? {
  edit form = @form else panic("the form is open")
  match try form.press(stroke, @dictionary.value) {
    :canceled => {
      @form = none
      none
    }
    :submitted => :add_entry(form.entry() catch problem {
      @message = Message { label: :refused(problem) }
      return none
    })
  }
}

// Takes in an entry that has been saved. If its reading is being converted, the entry is chosen.
pub fn Editor.learn(edit self, entry: Entry) {
  // A new entry changes no word that's already in the notice.
  claim @notice == old @notice

  @dictionary.edit_value(dictionary => dictionary.add(entry))
  if edit @input is :converting(phrase) and phrase.focused().reading == entry.reading {
    phrase.apply(:choose(entry.form.written), @dictionary.value)
  }

  @form = none
  @message = Message { label: :added, detail: "{entry.form.written}（{text_of(entry.reading)}）" }
}

// Reopens the word before the caret, with the reading that it was entered with.
fn Editor.reconvert(edit self) {
  if @input.has_phrase() { return }
  piece = @notice.before_caret() else return
  @input = :converting(Conversion.reopen(piece) else return)
  @notice.backspace()
}

// Handles a key that the input method has no use for, which accepts any phrase first.
fn Editor.edit_notice(edit self, key: tui.Key) {
  goal = @goal_column
  @enter(@input.accept())

  caret = @notice.caret
  size = @notice.pieces.size
  match key {
    :enter => @enter(characters("\n"))
    :backspace => @notice.backspace()
    :delete => @notice.delete()
    :left => if caret > 0 { @notice.move_to(caret - 1) }
    :right => if caret < size { @notice.move_to(caret + 1) }
    :home => @notice.move_to(@notice.line_start())
    :end => @notice.move_to(@notice.line_end())
    :up => @move_rows(:up, 1, goal)
    :down => @move_rows(:down, 1, goal)
    :page_up => @move_rows(:up, @window.rows, goal)
    :page_down => @move_rows(:down, @window.rows, goal)
    else => {}
  }
}

fn Editor.move_rows(edit self, direction: Direction, rows: Size, goal: Size?) {
  layout = Layout.new(@notice.pieces.map(piece => @shown_text(piece)), @window.columns)
  column = goal else layout.spot_of(@notice.caret).column
  for _ in 0..rows {
    @notice.move_to(layout.caret_in_next_row(@notice.caret, direction, column))
  }

  @goal_column = column
}
