// Keys in a phrase and in the notice, as terminals really send them.
import server/scenarios { read_file, remove_file }
import ../keyboard {
  backspace, ctrl_a, ctrl_c, ctrl_e, ctrl_h, ctrl_l, ctrl_p, ctrl_r, ctrl_t, delete, escape, home,
  left, right, shift_left, up,
}
import ../main {
  close, expect_exports, expect_row, on_empty_machine, on_first_start, on_machine, open,
  open_in_japanese, press, screen, type_and_wait,
}

test "Ctrl-P leaves a conversion open, and Ctrl-R leaves kana that's being typed" with scenarios {
  on_empty_machine(() => {
    process = open_in_japanese("n")
    expect_row(process, "kouenn \rkaikann {ctrl_p}", "公園（こうえん）会館", 21)
    expect screen(process).lines()[23].starts_with("Space/上下 候補")

    expect_row(process, "{escape}{ctrl_r}", "公園（こうえん）かいかん", 25)
    expect screen(process).lines()[23].starts_with("Space 変換")
    expect_row(process, escape, "公園（こうえん）", 17)
    close(process)
  })
}

test "Ctrl-L leaves a conversion as it is, and Ctrl-C saves it and quits" with scenarios {
  on_empty_machine(() => {
    process = open_in_japanese("n")
    expect_row(process, "shinonomekouenn {right}", "東雲|公園", 10)
    expect_row(process, ctrl_l, "東雲|公園", 10)
    process.type_text(ctrl_c)
    expect process.wait_for_exit(5s) == 0
    expect read_file("n.json")
      == `{"pieces":[{"text":"東雲","reading":"しののめ"},{"text":"公園","reading":"こうえん"}]}`
  })
}

test "Delete leaves a conversion open, and removes a word only once that's accepted"
    with scenarios {
  on_first_start(process => {
    expect_row(process, "kaikann \r{home}shinonomekouennno {delete}", "東雲|公園|の会館", 5)
    easy = "東雲（しののめ）公園（こうえん）の"
    expect_exports(process, "\r", "東雲公園の会館", "{easy}会館（かいかん）")
    expect_exports(process, delete, "東雲公園の", easy)
  })
}

test "a variation selector that comes as a key joins its kanji" with scenarios {
  on_first_start(process => {
    expect_row(process, "葛", "葛", 3)
    expect_row(process, "\u{e0100}", "葛\u{e0100}", 3)
    expect_row(process, "飾区", "葛\u{e0100}飾区", 7)
    press(process, ctrl_e, "Exported")
    expect read_file("july.plain.txt") == "葛\u{e0100}飾区\n"

    expect_row(process, "{left}{left}", "葛\u{e0100}飾区", 3)
    press(process, "{backspace}{ctrl_e}", "Exported")
    expect read_file("july.plain.txt") == "飾区\n"
  })
}

test "a variation selector stays apart from a converted word" with scenarios {
  on_first_start(process => {
    expect_row(process, "kouenn {each("\r", "")}\u{e0100}", "公園〓", 7)
    press(process, "{backspace}{ctrl_e}", "Exported")
    expect read_file("july.easy.txt") == "公園（こうえん）\n"
  })
}

test "Backspace cancels a conversion on a terminal that sends it as Ctrl-H" with scenarios {
  on_machine(() => {
    process = open("july")
    process.type_text("kouen {ctrl_h}")
    close(process)
    expect read_file("july.json")
      == `{"pieces":[{"text":"こ"},{"text":"う"},{"text":"え"},{"text":"ん"}]}`
  })
}

// The first is what the other tests send.
const spellings_of_keys: List<List<Text>> = [
  [backspace, ctrl_h],
  ["\r", "\x1bOM"],
  [left, "\x1bOD"],
  [up, "\x1bOA"],
  [home, "\x1bOH", "\x1b[1~", "\x1b[7~"],
  [shift_left, "\x1b[d"],
]

test "a key does the same in every state, however the terminal sends it" with scenarios {
  on_machine(() => {
    state = each("kouen \r", "kouen", "kouen ", "{ctrl_t}ab", "kouen{ctrl_a}", "{ctrl_a}kouen ")
    screens = each(spellings_of_keys).map(key => {
      remove_file("july.json")
      process = open("july")
      type_and_wait(process, "no\r{state}{key}1")
      shown = screen(process)
      close(process)
      shown
    })

    for shown in screens { expect shown == screens[0] }
  })
}
