// A scene is a test that runs the real main on a simulated machine. This file has the helpers that
// scenes share, and scenes/ has a file of them for each topic.
import tasks
import extra/tui
import server/scenarios { HostProcess, becomes_true, read_file, start_command }
import ./helpers { sample_file }
import ./keyboard { ctrl_e, ctrl_q }
import ./terminals { Emulator, Signs }

// Runs the scene on a machine whose only file is the small dictionary of helpers.tests.
pub fn on_machine(scene: fn()) {
  scenarios.run(main, autostart: false, files: [("dictionary.txt", sample_file)], scene)
}

// With no dictionary there, the program writes the starter.
pub fn on_empty_machine(scene: fn()) { scenarios.run(main, autostart: false, scene) }

// Runs the scene in an empty notice called july, with the starter dictionary.
pub fn on_first_start(scene: fn(HostProcess)) {
  on_empty_machine(() => {
    process = open("july")
    scene(process)
    close(process)
  })
}

// Starts the program in English, and waits until it's ready for keys.
pub fn open(arguments: Str) -> HostProcess {
  process = start_command("--english {arguments}", has_terminal: true)
  press(process, "", "^Q quit")
  process
}

pub fn open_in_japanese(name: Str) -> HostProcess {
  process = start_command(name, has_terminal: true)
  press(process, "", "^Q 終了")
  process
}

pub fn close(process: HostProcess) {
  process.type_text(ctrl_q)
  expect process.wait_for_exit(5s) == 0
}

// Types the keys, and waits for the screen to show the text.
pub fn press(process: HostProcess, keys: Str, expected: Str) {
  process.type_text(keys)
  expect becomes_true(3s, () => screen(process).contains(expected))
}

// Types the keys, and gives the program time to handle them, but not to save by itself.
pub fn type_and_wait(process: HostProcess, keys: Str) {
  process.type_text(keys)
  _ = tasks.sleep(100ms)
}

pub fn frame_of(process: HostProcess) -> tui.Frame {
  var pane = tui.Pane.new(80, 24, 0)
  _ = pane.push(process.terminal_output().bytes)
  pane.frame(0)
}

pub fn screen(process: HostProcess) -> Text { frame_of(process).text() }

// Types the keys, and expects both kinds of terminal to show the text on the caret's row, and the
// caret in this column, counting from 1. The blank after a sign is its second column.
pub fn expect_row(process: HostProcess, keys: Str, text: Str, caret: Int) {
  type_and_wait(process, keys)
  for signs in Signs.all {
    var emulator = Emulator.new(signs, 80, 24)
    emulator.receive(process.terminal_output())
    (column, row) = emulator.caret() else panic("the caret is hidden")
    expect (signs, emulator.rows()[row], column + 1) == (signs, "{text}", caret)
  }
}

// Types the keys and Ctrl-E in the notice called july, and expects these exports.
pub fn expect_exports(process: HostProcess, keys: Str, plain: Str, easy: Str) {
  type_and_wait(process, "{keys}{ctrl_e}")
  expect read_file("july.plain.txt") == "{plain}\n" and read_file("july.easy.txt") == "{easy}\n"
}

// The files of some short notices.
pub const saved_park = `{"pieces":[{"text":"公園","reading":"こうえん"}]}`
pub const saved_hall = `{"pieces":[{"text":"会館","reading":"かいかん"}]}`

// Returns the file of a notice that has this text, with no readings.
pub fn saved_plainly(text: Str) -> Text {
  `{"pieces":[` + text.char_list().map(char => `{"text":"` + "{char}" + `"}`).join(",") + "]}"
}

// Returns the file of a notice that has just の, this many times.
pub fn saved_kana(count: Int) -> Text { saved_plainly("の".repeat(count)) }
