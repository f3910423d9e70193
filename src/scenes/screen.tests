// What terminals show, whether they draw signs such as ※ wide or narrow.
import tasks
import extra/tui
import server/scenarios { HostProcess, read_file }
import ../keyboard { backspace, ctrl_a, ctrl_e, ctrl_p, ctrl_s, down, home, left, paste, up }
import ../main {
  close, expect_row, on_empty_machine, on_first_start, open_in_japanese, press, screen,
  type_and_wait,
}
import ../terminals { Emulator, Signs }

test "a sign takes two columns on either kind of terminal, and adds nothing to files"
    with scenarios {
  on_first_start(process => {
    expect_row(process, "komejirushi \rutennchuushi \r", "※ 雨天中止", 11)
    expect_row(process, left, "※ 雨天中止", 7)
    press(process, "{ctrl_e}{ctrl_s}", "Saved")
    expect read_file("july.plain.txt") == "※雨天中止\n"
    expect read_file("july.easy.txt") == "※雨天（うてん）中止（ちゅうし）\n"
    expect read_file("july.json")
      == `{"pieces":[{"text":"※","reading":"こめじるし"},{"text":"雨天","reading":"うてん"},`
        + `{"text":"中止","reading":"ちゅうし"}]}`
  })
}

test "several signs don't push the text away from the caret" with scenarios {
  on_first_start(process => expect_row(process, paste("①あ②い③う"), "① あ② い③ う", 13))
}

test "a sign or a name's private kanji above U+FFFF isn't erased" with scenarios {
  on_first_start(process => expect_row(process, paste("🅐棟\u{f0000}田"), "🅐 棟\u{f0000} 田", 9))
}

test "signs don't push the end of a full row off the screen" with scenarios {
  on_first_start(process => {
    kana = "{"あ".repeat(35)}ん"
    expect_row(process, paste("○○○{kana}"), "○ ○ ○ {kana}", 79)
  })
}

test "a sign takes two columns in the form" with scenarios {
  on_first_start(process => expect_row(process, "{ctrl_a}\t{paste("○印")}", " Written  ○ 印", 15))
}

test "a row is redrawn in place as a sign is converted, entered and deleted" with scenarios {
  on_first_start(process => {
    expect_row(process, "{paste("あい")}{home}", "あい", 1)
    expect_row(process, "komejirushi ", "※ あい", 3)
    expect_row(process, "\r", "※ あい", 3)
    expect_row(process, backspace, "あい", 1)
  })
}

// Returns where the output for the new size begins.
fn resize(process: HostProcess, columns: tui.Dimension, rows: tui.Dimension) -> Size {
  start = process.terminal_output().size
  process.resize(columns, rows)
  _ = tasks.sleep(100ms)
  start
}

test "a message that's cut ends in an ellipsis on either kind of terminal" with scenarios {
  on_empty_machine(() => {
    process = open_in_japanese("①班")
    start = resize(process, 21, 12)
    type_and_wait(process, "{paste("餅")}{ctrl_a}{ctrl_e}")
    last_rows = Signs.all.map(signs => {
      var emulator = Emulator.new(signs, 21, 12)
      emulator.receive(process.terminal_output()[start..])
      emulator.rows()[8]
    })

    expect last_rows[0] == last_rows[1]
    expect last_rows[0].starts_with("られます）: ① 班.") and last_rows[0].ends_with("…")
    close(process)
  })
}

test "the whole notice is back in view once its readings are hidden" with scenarios {
  on_first_start(process => {
    process.type_text("{"moushikomi \r".repeat(8)}\r".repeat(15))
    press(process, ctrl_p, "申（もう）")
    expect_row(process, ctrl_p, "", 1)
    expect screen(process).lines()[1..16].all(row => row == "申し込み".repeat(8))

    var emulator = Emulator.new(:narrow, 80, 24)
    emulator.receive(process.terminal_output())
    expect emulator.caret() == (0, 16)
  })
}

test "with Ctrl-P, Up and Down go by the rows that are shown, and keep their column"
    with scenarios {
  on_empty_machine(() => {
    process = open_in_japanese("n")
    start = resize(process, 21, 24)
    process.type_text("kouenn \r".repeat(3))

    // The caret's column and its row of the text count from 1.
    for (keys, caret) in [(ctrl_p, (9, 3)), (up, (13, 2)), (up, (1, 1)), ("{down}{down}", (9, 3))] {
      type_and_wait(process, keys)
      var emulator = Emulator.new(:narrow, 21, 24)
      emulator.receive(process.terminal_output()[start..])
      expect emulator.rows()[1..=4]
        == ["公園（こうえん）公園", "（こうえん）公園（こ", "うえん）", ""]
      expect emulator.caret() == (caret.0 - 1, caret.1)
    }

    close(process)
  })
}
