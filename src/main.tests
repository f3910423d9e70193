// A scene is a test that runs the real main on a simulated machine. This file has the helpers that
// scenes share, and scenes/ has a file of them for each topic.
import tasks
import extra/tui
import server/scenarios {
  HostProcess, becomes_true, read_file, remove_file, start_command, write_file,
}
import ./dictionary_file
import ./helpers { sample_file }
import ./keyboard {
  backspace, ctrl_a, ctrl_c, ctrl_e, ctrl_f, ctrl_h, ctrl_l, ctrl_p, ctrl_q, ctrl_r, ctrl_s, ctrl_t,
  ctrl_z, delete, escape, home, left, paste, right, shift_left, shift_right, up,
}
import ./terminals { Emulator, Signs, red_text }

// Runs the scene on a machine whose only file is the small dictionary of helpers.tests.
pub fn on_machine(scene: fn()) {
  scenarios.run(main, autostart: false, files: [("dictionary.txt", sample_file)], scene)
}

// With no dictionary there, the program writes the starter.
pub fn on_empty_machine(scene: fn()) { scenarios.run(main, autostart: false, scene) }

// Runs the scene in an empty notice called july, with the starter dictionary.
pub fn on_first_start(scene: fn(HostProcess)) {
  on_empty_machine(() => {
    process = open("july")
    scene(process)
    close(process)
  })
}

// Starts the program in English, and waits until it's ready for keys.
pub fn open(arguments: Str) -> HostProcess {
  process = start_command("--english {arguments}", has_terminal: true)
  press(process, "", "^Q quit")
  process
}

pub fn close(process: HostProcess) {
  process.type_text(ctrl_q)
  expect process.wait_for_exit(5s) == 0
}

// Types the keys, and waits for the screen to show the text.
pub fn press(process: HostProcess, keys: Str, expected: Str) {
  process.type_text(keys)
  expect becomes_true(3s, () => screen(process).contains(expected))
}

// Types the keys, and gives the program time to handle them, but not to save by itself.
pub fn type_and_wait(process: HostProcess, keys: Str) {
  process.type_text(keys)
  _ = tasks.sleep(100ms)
}

pub fn frame_of(process: HostProcess) -> tui.Frame {
  var pane = tui.Pane.new(80, 24, 0)
  _ = pane.push(process.terminal_output().bytes)
  pane.frame(0)
}

pub fn screen(process: HostProcess) -> Text { frame_of(process).text() }

// Types the keys, and expects both kinds of terminal to show the text on the caret's row, and the
// caret in this column, counting from 1. The blank after a sign is its second column.
pub fn expect_row(process: HostProcess, keys: Str, text: Str, caret: Int) {
  type_and_wait(process, keys)
  for signs in Signs.all {
    var emulator = Emulator.new(signs, 80, 24)
    emulator.receive(process.terminal_output())
    (column, row) = emulator.caret() else panic("the caret is hidden")
    expect (signs, emulator.rows()[row], column + 1) == (signs, "{text}", caret)
  }
}

// Types the keys and Ctrl-E in the notice called july, and expects these exports.
pub fn expect_exports(process: HostProcess, keys: Str, plain: Str, easy: Str) {
  type_and_wait(process, "{keys}{ctrl_e}")
  expect read_file("july.plain.txt") == "{plain}\n" and read_file("july.easy.txt") == "{easy}\n"
}

// The files of some short notices.
pub const saved_park = `{"pieces":[{"text":"公園","reading":"こうえん"}]}`
pub const saved_hall = `{"pieces":[{"text":"会館","reading":"かいかん"}]}`

// Returns the file of a notice that has this text, with no readings.
pub fn saved_plainly(text: Str) -> Text {
  `{"pieces":[` + text.char_list().map(char => `{"text":"` + "{char}" + `"}`).join(",") + "]}"
}

// Returns the file of a notice that has just の, this many times.
pub fn saved_kana(count: Int) -> Text { saved_plainly("の".repeat(count)) }

test "Backspace cancels a conversion on a terminal that sends it as Ctrl-H" with scenarios {
  on_machine(() => {
    process = open("july")
    process.type_text("kouen {ctrl_h}")
    close(process)
    expect read_file("july.json")
      == `{"pieces":[{"text":"こ"},{"text":"う"},{"text":"え"},{"text":"ん"}]}`
  })
}

// The first is what the other tests send.
const spellings_of_keys: List<List<Text>> = [
  [backspace, ctrl_h],
  ["\r", "\x1bOM"],
  [left, "\x1bOD"],
  [up, "\x1bOA"],
  [home, "\x1bOH", "\x1b[1~", "\x1b[7~"],
  [shift_left, "\x1b[d"],
]

test "a key does the same in every state, however the terminal sends it" with scenarios {
  on_machine(() => {
    state = each("kouen \r", "kouen", "kouen ", "{ctrl_t}ab", "kouen{ctrl_a}", "{ctrl_a}kouen ")
    screens = each(spellings_of_keys).map(key => {
      remove_file("july.json")
      process = open("july")
      type_and_wait(process, "no\r{state}{key}1")
      shown = screen(process)
      close(process)
      shown
    })

    for shown in screens { expect shown == screens[0] }
  })
}

test "a sign takes two columns on either kind of terminal, and adds nothing to files"
    with scenarios {
  on_first_start(process => {
    expect_row(process, "komejirushi \rutennchuushi \r", "※ 雨天中止", 11)
    expect_row(process, left, "※ 雨天中止", 7)
    press(process, "{ctrl_e}{ctrl_s}", "Saved")
    expect read_file("july.plain.txt") == "※雨天中止\n"
    expect read_file("july.easy.txt") == "※雨天（うてん）中止（ちゅうし）\n"
    expect read_file("july.json")
      == `{"pieces":[{"text":"※","reading":"こめじるし"},{"text":"雨天","reading":"うてん"},`
        + `{"text":"中止","reading":"ちゅうし"}]}`
  })
}

test "several signs don't push the text away from the caret" with scenarios {
  on_first_start(process => expect_row(process, paste("①あ②い③う"), "① あ② い③ う", 13))
}

test "a sign or a name's private kanji above U+FFFF isn't erased" with scenarios {
  on_first_start(process => expect_row(process, paste("🅐棟\u{f0000}田"), "🅐 棟\u{f0000} 田", 9))
}

test "signs don't push the end of a full row off the screen" with scenarios {
  on_first_start(process => {
    kana = "{"あ".repeat(35)}ん"
    expect_row(process, paste("○○○{kana}"), "○ ○ ○ {kana}", 79)
  })
}

test "a sign takes two columns in the form" with scenarios {
  on_first_start(process => expect_row(process, "{ctrl_a}\t{paste("○印")}", " Written  ○ 印", 15))
}

test "a row is redrawn in place as a sign is converted, entered and deleted" with scenarios {
  on_first_start(process => {
    expect_row(process, "{paste("あい")}{home}", "あい", 1)
    expect_row(process, "komejirushi ", "※ あい", 3)
    expect_row(process, "\r", "※ あい", 3)
    expect_row(process, backspace, "あい", 1)
  })
}

test "a variation selector that comes as a key joins its kanji" with scenarios {
  on_first_start(process => {
    expect_row(process, "葛", "葛", 3)
    expect_row(process, "\u{e0100}", "葛\u{e0100}", 3)
    expect_row(process, "飾区", "葛\u{e0100}飾区", 7)
    press(process, ctrl_e, "Exported")
    expect read_file("july.plain.txt") == "葛\u{e0100}飾区\n"

    expect_row(process, "{left}{left}", "葛\u{e0100}飾区", 3)
    press(process, "{backspace}{ctrl_e}", "Exported")
    expect read_file("july.plain.txt") == "飾区\n"
  })
}

test "a variation selector stays apart from a converted word" with scenarios {
  on_first_start(process => {
    expect_row(process, "kouenn {each("\r", "")}\u{e0100}", "公園〓", 7)
    press(process, "{backspace}{ctrl_e}", "Exported")
    expect read_file("july.easy.txt") == "公園（こうえん）\n"
  })
}

test "Ctrl-F gives readings to pasted text, and they're kept like any others" with scenarios {
  on_empty_machine(() => {
    text = "東雲公園で餅つき大会を行います。"
    easy = "東雲（しののめ）公園（こうえん）で餅（もち）つき大会（たいかい）を行（おこな）います。"
    first = open("july")
    expect_exports(first, "{paste(text)}{ctrl_f}\r", text, easy)
    expect screen(first).contains("Exported: ")
    press(first, ctrl_f, "No kanji lacks a reading")
    close(first)

    second = open("july")
    expect_row(second, "{home}{right}{ctrl_r}{escape}", "しののめ公園で餅つき大会を行います。", 9)
    close(second)
  })
}

test "Ctrl-F takes a sentence at a time, and keeps a kanji's variant" with scenarios {
  on_first_start(process => {
    plain = "東は雨天中止。葛\u{e0100}飾区"
    first = "東（ひがし）は雨天（うてん）中止（ちゅうし）。"
    keys = "higashi \r{paste("は雨天中止。葛\u{e0100}飾区\n集合")}{ctrl_f}\r"
    expect_row(process, keys, plain, 15)
    expect_exports(process, "", "{plain}\n集合", "{first}葛\u{e0100}飾区\n集合")
    expect_exports(
      process,
      "{ctrl_f}\r",
      "{plain}\n集合",
      "{first}葛\u{e0100}飾（かつしか）区（く）\n集合",
    )
  })
}

test "dates and head counts are read as whole numbers, and keep their digits" with scenarios {
  on_first_start(process => {
    text = "１月２０日と12日、2人と12人"
    easy = "１月（がつ）２０日（はつか）と12日（にち）、2人（ふたり）と12人（にん）"
    expect_exports(process, "{paste(text)}{ctrl_f}\r", text, easy)
    keys = "{paste("、１人と")}{ctrl_f}\rhitori \r"
    expect_exports(process, keys, "{text}、１人と1人", "{easy}、１人（ひとり）と1人（ひとり）")
  })
}

test "a stretch's readings aren't saved or exported until she accepts them" with scenarios {
  on_first_start(process => {
    text = "東海林さんと東さん"
    keys = "{paste(text)}{left}{ctrl_f}{right}"
    expect_row(process, keys, "東海林（しょうじ）さんと東（あずま）さん", 37)
    expect_row(process, " ", "東海林（しょうじ）さんと東（ひがし）さん", 37)
    press(process, ctrl_s, "Saved")
    expect read_file("july.json") == saved_plainly(text)
    expect_exports(process, "", text, text)

    expect_row(process, escape, text, 17)
    expect red_text(frame_of(process)) == "東海林東"
    expect_exports(process, "{ctrl_f}{right}  \r", text, "東海林（しょうじ）さんと東さん")
    expect screen(process).contains("the kanji in red have no readings (try Ctrl-F)")
  })
}

test "stopping in a stretch saves the notice without its readings" with scenarios {
  on_machine(() => {
    process = open("july")
    type_and_wait(process, "{paste("東雲")}{ctrl_f}{ctrl_l}{each(ctrl_q, ctrl_c, ctrl_z)}")
    expect read_file("july.json") == saved_plainly("東雲")
    process.signal(:kill)
  })
}

test "Shift and the arrows move the end of a stretch's word" with scenarios {
  on_machine(() => {
    write_file(
      "dictionary.txt",
      "とうきょう 東京 10\nと 都 10\nひがし 東 5\nきょうと 京都 10\nとうきょうと 東京都 30\n",
    )
    process = open("july")
    expect_row(process, "{paste("東京都")}{ctrl_f}", "東（ひがし）京都（きょうと）", 13)
    expect_row(process, shift_left, "東（ひがし）京都（きょうと）", 13)
    expect_row(process, shift_right, "東京（とうきょう）都（と）", 19)
    for _ in 0..2 {
      expect_row(process, shift_right, "東京都（とうきょうと）", 23)
    }

    expect_exports(process, "{shift_left}\r", "東京都", "東京（とうきょう）都（と）")
    close(process)
  })
}

test "the rest of a number that she has parted isn't read as a date" with scenarios {
  on_first_start(process => {
    expect_row(process, "{paste("第12日")}{ctrl_f}{shift_right}", "第12日（にち）", 4)
  })
}

test "she spells a reading of her own, which changes no dictionary" with scenarios {
  on_first_start(process => {
    expect_row(process, "{paste("中央公園")}{ctrl_f}", "中（なか）央公園（こうえん）", 11)
    expect red_text(frame_of(process)) == "央"
    expect_row(process, shift_right, "中央公園（こうえん）", 5)
    expect_row(process, "k\r", "中央（k）公園（こうえん）", 8)
    expect screen(process).contains("Not set: the reading must be in kana")
    expect_row(process, escape, "中央公園（こうえん）", 5)
    expect red_text(frame_of(process)) == "中央"
    expect_exports(process, "chuuou\r\r", "中央公園", "中央（ちゅうおう）公園（こうえん）")
    expect read_file("dictionary.txt") == dictionary_file.starter
  })
}

test "a name that she adds from a stretch is read there, and can then be typed" with scenarios {
  on_first_start(process => {
    keys = "{paste("上屋敷の会館")}{ctrl_f}{shift_right}{shift_right}{ctrl_a}"
    expect_row(process, keys, " Reading", 11)
    expect screen(process).contains("Written  上屋敷\n")
    press(process, "kamiyashiki\r\r\r", "Added: 上屋敷（かみやしき）")
    expect_exports(process, "\r", "上屋敷の会館", "上屋敷（かみやしき）の会館（かいかん）")
    expect_row(process, "kamiyashiki ", "上屋敷の会館上屋敷", 19)
  })
}

test "a stretch shows whole readings until it's accepted, even with Ctrl-P" with scenarios {
  on_first_start(process => {
    text = "餅つき大会を行います。"
    proposed = "餅つき（もちつき）大会（たいかい）を行い（おこない）ます。"
    easy = "餅（もち）つき大会（たいかい）を行（おこな）います。"
    expect_row(process, "{paste(text)}{ctrl_p}{ctrl_f}", proposed, 19)
    expect_row(process, "\r", easy, 53)
    expect_exports(process, "", text, easy)
  })
}

test "Delete leaves a conversion open, and removes a word only once that's accepted"
    with scenarios {
  on_first_start(process => {
    expect_row(process, "kaikann \r{home}shinonomekouennno {delete}", "東雲|公園|の会館", 5)
    easy = "東雲（しののめ）公園（こうえん）の"
    expect_exports(process, "\r", "東雲公園の会館", "{easy}会館（かいかん）")
    expect_exports(process, delete, "東雲公園の", easy)
  })
}

test "the whole notice is back in view once its readings are hidden" with scenarios {
  on_first_start(process => {
    process.type_text("{"moushikomi \r".repeat(8)}\r".repeat(15))
    press(process, ctrl_p, "申（もう）")
    expect_row(process, ctrl_p, "", 1)
    expect screen(process).lines()[1..16].all(row => row == "申し込み".repeat(8))

    var emulator = Emulator.new(:narrow, 80, 24)
    emulator.receive(process.terminal_output())
    expect emulator.caret() == (0, 16)
  })
}

test "a message that's cut ends in an ellipsis on either kind of terminal" with scenarios {
  on_empty_machine(() => {
    process = start_command("①班", has_terminal: true)
    press(process, "", "^Q 終了")
    start = process.terminal_output().size
    process.resize(21, 12)
    _ = tasks.sleep(100ms)
    type_and_wait(process, "{paste("餅")}{ctrl_a}{ctrl_e}")
    last_rows = Signs.all.map(signs => {
      var emulator = Emulator.new(signs, 21, 12)
      emulator.receive(process.terminal_output()[start..])
      emulator.rows()[8]
    })

    expect last_rows[0] == last_rows[1]
    expect last_rows[0].starts_with("られます）: ① 班.") and last_rows[0].ends_with("…")
    close(process)
  })
}
