// The editor's state, and what each key does to it. Nothing here draws or uses a file.
import extra/tui { Keystroke }
import ./conversion { Conversion }
import ./dictionary { Dictionary }
import ./input { Input }
import ./labels { Message }
import ./layout { Direction, Layout }
import ./notice { Notice, Piece, characters }

// What a key asks of the program around the editor.
pub type Request = save | export | quit

// The part of the screen that shows the notice. `top` is the first of its rows that's in view.
pub data Window { columns: Size = 80, rows: Size = 20, top: Size = 0 }

pub data Editor {
  notice: Notice,
  // The editor is copied for each key, and a dictionary may be large.
  dictionary: Frozen<Dictionary>,
  input: Input = Input.new(),
  window: Window = Window {},
  shows_readings: Bool = false,
  // This is shown until the next key.
  message: Message? = none,
  // The column that a run of moves up and down began in.
  goal_column: Size? = none,
}

pub fn Editor.new(take pieces: List<Piece>, take dictionary: Dictionary) -> Editor {
  Editor { notice: Notice.new(pieces), dictionary: Frozen.of(dictionary) }
}

// Returns the notice as it would be if the phrase that's being typed were accepted.
pub fn Editor.with_phrase(self) -> Notice {
  var whole = @notice
  whole.insert(@input.pieces())
  whole
}

pub fn Editor.shown_text(self, piece: Piece) -> Text {
  if @shows_readings { piece.easy() } else { piece.text }
}

pub fn Editor.handle(edit self, event: tui.Event) -> Request? {
  if event is :paste(text) { @enter(@input.accept() + characters(text)) }
  stroke = try Keystroke.from_event(event)
  @message = none

  if stroke.mods is :ctrl and stroke.key is :char(letter) { return @command(letter) }
  if @input.press(stroke, @dictionary.value) is some(entered) {
    @enter(entered)
  } else {
    @edit_notice(stroke.key)
  }

  none
}

fn Editor.enter(edit self, pieces: [Piece]) {
  @notice.insert(pieces)
  @goal_column = none
}

fn Editor.command(edit self, letter: Char) -> Request? {
  match letter {
    't' => @enter(@input.switch_script())
    'r' => @reconvert()
    'p' => @shows_readings = not @shows_readings
    'e' => return :export
    's' => return :save
    'q' | 'c' => return :quit
    else => {}
  }

  none
}

// Reopens the word before the caret, with the reading that it was entered with.
fn Editor.reconvert(edit self) {
  if @input.has_phrase() { return }
  piece = @notice.before_caret() else return
  @input = :converting(Conversion.reopen(piece) else return)
  @notice.backspace()
}

// Handles a key that the input method has no use for, which accepts any phrase first.
fn Editor.edit_notice(edit self, key: tui.Key) {
  goal = @goal_column
  @enter(@input.accept())

  caret = @notice.caret
  size = @notice.pieces.size
  match key {
    :enter => @enter(characters("\n"))
    :backspace => @notice.backspace()
    :delete => @notice.delete()
    :left => if caret > 0 { @notice.move_to(caret - 1) }
    :right => if caret < size { @notice.move_to(caret + 1) }
    :home => @notice.move_to(@notice.line_start())
    :end => @notice.move_to(@notice.line_end())
    :up => @move_rows(:up, 1, goal)
    :down => @move_rows(:down, 1, goal)
    :page_up => @move_rows(:up, @window.rows, goal)
    :page_down => @move_rows(:down, @window.rows, goal)
    else => {}
  }
}

fn Editor.move_rows(edit self, direction: Direction, rows: Size, goal: Size?) {
  layout = Layout.new(@notice.pieces.map(piece => @shown_text(piece)), @window.columns)
  column = goal else layout.spot_of(@notice.caret).column
  for _ in 0..rows {
    @notice.move_to(layout.caret_in_next_row(@notice.caret, direction, column))
  }

  @goal_column = column
}
