// Adding an entry to the dictionary, in Ctrl-A's form.
import server/scenarios { main_host, read_file, run_command, write_file }
import ../dictionary_file
import ../helpers { sample_file }
import ../keyboard {
  backspace, ctrl_a, ctrl_e, ctrl_u, escape, f7, left, paste, right, shift_right, shift_tab,
}
import ../main {
  close, expect_exports, expect_row, on_empty_machine, on_first_start, on_machine, open,
  open_in_japanese, press, screen, type_and_wait,
}

test "a name that she adds is used at once, and remembered for the next notice" with scenarios {
  on_machine(() => {
    july = open("july")
    press(july, "shino {ctrl_a}", "Reading  しの")
    press(july, "{paste("志埜\n")}\r", "Added: 志埜（しの）")
    close(july)
    expect read_file("july.json") == `{"pieces":[{"text":"志埜","reading":"しの"}]}`
    expect read_file("dictionary.txt") == "{sample_file}\nしの\t志埜\t0\n"

    august = open("august")
    press(august, "shino ", "1/4  志埜  篠")
    close(august)
  })
}

test "the message about a new entry gives its whole reading" with scenarios {
  on_first_start(process => {
    press(process, "okashi{ctrl_a}{paste("お菓子")}\r", "Added: お菓子（おかし）")
  })
}

test "a name that was divided wrongly is added under its whole reading" with scenarios {
  on_first_start(process => {
    expect_row(process, "kamiyashiki ", "上|や|し|き", 3)
    expect_row(process, ctrl_a, " Reading  かみやしき", 21)
    expect_row(process, "\r{paste("上屋敷")}\r", "上屋敷", 7)
    press(process, "\r{ctrl_e}", "Exported")
    expect read_file("july.easy.txt") == "上屋敷（かみやしき）\n"
    expect_row(process, "kami ", "上屋敷上", 9)
  })
}

test "a reading that she trims becomes one word, and canceling gives all her kana" with scenarios {
  on_first_start(process => {
    keys = "natsumatsurinokamiyashikikouenn {f7}{right}{right}{ctrl_a}"
    expect_row(process, keys, " Reading  かみやしきこうえん", 29)
    expect_row(process, "{backspace.repeat(4)}\r{paste("上屋敷")}", " Written  上屋敷", 17)
    expect_row(process, "\r", "ナツマツリ|の|上屋敷|公園", 21)
    expect_row(process, escape, "なつまつりのかみやしきこうえん", 31)
  })
}

test "a word whose end she has moved is offered alone, and the next one stays" with scenarios {
  on_first_start(process => {
    keys = "kamiyashikikouenn {shift_right.repeat(3)}{right}{f7}{left}{ctrl_a}"
    expect_row(process, keys, " Written", 11)
    expect screen(process).contains("Reading  かみやしき\n")
    expect_row(process, "{paste("上屋敷")}\r", "上屋敷|コウエン", 7)
  })
}

test "closing the form, or a refused entry, leaves the conversion as it was" with scenarios {
  on_first_start(process => {
    press(process, "kamiyashiki  {ctrl_a}", "Add a word")
    if each(false, true) { press(process, "\r\r", "Not added") }
    expect_row(process, escape, "神|や|し|き", 3)
    expect read_file("dictionary.txt") == dictionary_file.starter
  })
}

test "Shift-Tab goes round to the cost, which takes letters and must be a number" with scenarios {
  on_empty_machine(() => {
    process = open_in_japanese("n")
    expect_row(process, "kouenn{ctrl_a}{paste("光園")}{shift_tab}{shift_tab}", " コスト   0", 12)
    expect screen(process).lines()[0].ends_with("[A]")

    expect_row(process, "{backspace}x\r", " コスト   x", 12)
    expect screen(process).lines()[22] == "コストは、0から4294967295までの整数で入力してください"

    press(process, "{backspace}5\r", "登録しました: 光園（こうえん）")
    expect read_file("dictionary.txt") == "{dictionary_file.starter}こうえん\t光園\t5\n"
    close(process)
  })
}

test "a long field shows its last row while it has the caret, and else its start" with scenarios {
  on_empty_machine(() => {
    process = open_in_japanese("n")
    expect_row(process, "{ctrl_a}{"a".repeat(34)}", " よみ     {"あ".repeat(34)}", 79)
    expect_row(process, "i", " よみ     い", 13)
    expect_row(process, "\t", " 表記", 11)
    expect screen(process).lines().has(" よみ     {"あ".repeat(33)}…")
    close(process)
  })
}

test "Ctrl-U leaves the digits and letters that she has accepted in the name" with scenarios {
  on_first_start(process => {
    (keys, name) = each(
      ("2\r68DF", "第2棟"),
      ("12\r68DF", "第12棟"),
      ("A\r68DF", "第A棟"),
      ("2U+68DF", "第2棟"),
      ("20BB7", "第𠮷"),
    )
    press(process, "dainitou{ctrl_a}dai \r{keys}{ctrl_u}\r", "Added")
    expect_exports(process, " \r", name, "{name}（だいにとう）")
  })
}

test "an entry that's wrong or can't be saved stays in the form" with scenarios {
  on_machine(() => {
    process = open("july")
    press(process, "a{ctrl_a}\r", "Not added: the written form")
    main_host().edit_disk(disk => disk.free_bytes = 0)
    press(process, "亜\r", "Not added: \"")
    expect screen(process).contains("Written  亜") and read_file("dictionary.txt") == sample_file
    process.signal(:kill)
  })
}

test "an entry isn't added to a dictionary that has been saved in Shift JIS" with scenarios {
  on_machine(() => {
    process = open("july")
    shift_jis: List<u8> = [0x82, 0xcc, ' ', 0x82, 0xcc, ' ', '1', '\n']
    write_file("dictionary.txt", shift_jis)
    type_and_wait(process, "a{ctrl_a}亜\r")
    expect scenarios.read_file_bytes("dictionary.txt") == shift_jis
    expect screen(process).contains("Not added")
    close(process)
  })
}

test "an entry is added just when the next start can use it, and else nothing changes"
    with scenarios {
  on_machine(() => {
    process = open("july")
    line = "\u{feff}の 野 1\n"
    edited = line.bytes[..each(0..=line.size)]
    write_file("dictionary.txt", edited)
    press(process, "a{ctrl_a}亜\r", "dded: ")
    was_added = screen(process).contains("Added: ")
    close(process)

    if not was_added { expect scenarios.read_file_bytes("dictionary.txt") == edited }
    expect run_command("august").stderr.contains("dictionary.txt") == not was_added
    if was_added {
      next = open("august")
      press(next, "a ", "1/3  亜")
      close(next)
    }
  })
}

test "two editors that add words at the same time keep both" with scenarios {
  on_machine(() => {
    (july, august) = (open("july"), open("august"))
    july.type_text("a{ctrl_a}亜\r")
    august.type_text("i{ctrl_a}伊\r")
    for process in [july, august] {
      press(process, "", "Added")
      close(process)
    }

    lines = (read_file("dictionary.txt") else panic("it's gone")).lines().map(line => "{line}")
    expect lines.sorted().join("\n")
      == "{sample_file}\nあ\t亜\t0\nい\t伊\t0".lines().sorted().join("\n")
  })
}
