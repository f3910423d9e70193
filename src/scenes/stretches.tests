// Giving readings to pasted text with Ctrl-F.
import server/scenarios { read_file, write_file }
import ../dictionary_file
import ../keyboard {
  ctrl_a, ctrl_c, ctrl_f, ctrl_l, ctrl_p, ctrl_q, ctrl_r, ctrl_s, ctrl_z, escape, home, left, paste,
  right, shift_left, shift_right,
}
import ../main {
  close, expect_exports, expect_row, frame_of, on_empty_machine, on_first_start, on_machine, open,
  press, saved_plainly, screen, type_and_wait,
}
import ../terminals { red_text }

test "Ctrl-F gives readings to pasted text, and they're kept like any others" with scenarios {
  on_empty_machine(() => {
    text = "東雲公園で餅つき大会を行います。"
    easy = "東雲（しののめ）公園（こうえん）で餅（もち）つき大会（たいかい）を行（おこな）います。"
    first = open("july")
    expect_exports(first, "{paste(text)}{ctrl_f}\r", text, easy)
    expect screen(first).contains("Exported: ")
    press(first, ctrl_f, "No kanji lacks a reading")
    close(first)

    second = open("july")
    expect_row(second, "{home}{right}{ctrl_r}{escape}", "しののめ公園で餅つき大会を行います。", 9)
    close(second)
  })
}

test "Ctrl-F takes a sentence at a time, and keeps a kanji's variant" with scenarios {
  on_first_start(process => {
    plain = "東は雨天中止。葛\u{e0100}飾区"
    first = "東（ひがし）は雨天（うてん）中止（ちゅうし）。"
    keys = "higashi \r{paste("は雨天中止。葛\u{e0100}飾区\n集合")}{ctrl_f}\r"
    expect_row(process, keys, plain, 15)
    expect_exports(process, "", "{plain}\n集合", "{first}葛\u{e0100}飾区\n集合")
    expect_exports(
      process,
      "{ctrl_f}\r",
      "{plain}\n集合",
      "{first}葛\u{e0100}飾（かつしか）区（く）\n集合",
    )
  })
}

test "dates and head counts are read as whole numbers, and keep their digits" with scenarios {
  on_first_start(process => {
    text = "１月２０日と12日、2人と12人"
    easy = "１月（がつ）２０日（はつか）と12日（にち）、2人（ふたり）と12人（にん）"
    expect_exports(process, "{paste(text)}{ctrl_f}\r", text, easy)
    keys = "{paste("、１人と")}{ctrl_f}\rhitori \r"
    expect_exports(process, keys, "{text}、１人と1人", "{easy}、１人（ひとり）と1人（ひとり）")
  })
}

test "Shift and the arrows move the end of a stretch's word" with scenarios {
  on_machine(() => {
    write_file(
      "dictionary.txt",
      "とうきょう 東京 10\nと 都 10\nひがし 東 5\nきょうと 京都 10\nとうきょうと 東京都 30\n",
    )
    process = open("july")
    expect_row(process, "{paste("東京都")}{ctrl_f}", "東（ひがし）京都（きょうと）", 13)
    expect_row(process, shift_left, "東（ひがし）京都（きょうと）", 13)
    expect_row(process, shift_right, "東京（とうきょう）都（と）", 19)
    for _ in 0..2 {
      expect_row(process, shift_right, "東京都（とうきょうと）", 23)
    }

    expect_exports(process, "{shift_left}\r", "東京都", "東京（とうきょう）都（と）")
    close(process)
  })
}

test "the rest of a number that she has parted isn't read as a date" with scenarios {
  on_first_start(process => {
    expect_row(process, "{paste("第12日")}{ctrl_f}{shift_right}", "第12日（にち）", 4)
  })
}

test "she spells a reading of her own, which changes no dictionary" with scenarios {
  on_first_start(process => {
    expect_row(process, "{paste("中央公園")}{ctrl_f}", "中（なか）央公園（こうえん）", 11)
    expect red_text(frame_of(process)) == "央"
    expect_row(process, shift_right, "中央公園（こうえん）", 5)
    expect_row(process, "k\r", "中央（k）公園（こうえん）", 8)
    expect screen(process).contains("Not set: the reading must be in kana")
    expect_row(process, escape, "中央公園（こうえん）", 5)
    expect red_text(frame_of(process)) == "中央"
    expect_exports(process, "chuuou\r\r", "中央公園", "中央（ちゅうおう）公園（こうえん）")
    expect read_file("dictionary.txt") == dictionary_file.starter
  })
}

test "a name that she adds from a stretch is read there, and can then be typed" with scenarios {
  on_first_start(process => {
    keys = "{paste("上屋敷の会館")}{ctrl_f}{shift_right}{shift_right}{ctrl_a}"
    expect_row(process, keys, " Reading", 11)
    expect screen(process).contains("Written  上屋敷\n")
    press(process, "kamiyashiki\r\r\r", "Added: 上屋敷（かみやしき）")
    expect_exports(process, "\r", "上屋敷の会館", "上屋敷（かみやしき）の会館（かいかん）")
    expect_row(process, "kamiyashiki ", "上屋敷の会館上屋敷", 19)
  })
}

test "a stretch shows whole readings until it's accepted, even with Ctrl-P" with scenarios {
  on_first_start(process => {
    text = "餅つき大会を行います。"
    proposed = "餅つき（もちつき）大会（たいかい）を行い（おこない）ます。"
    easy = "餅（もち）つき大会（たいかい）を行（おこな）います。"
    expect_row(process, "{paste(text)}{ctrl_p}{ctrl_f}", proposed, 19)
    expect_row(process, "\r", easy, 53)
    expect_exports(process, "", text, easy)
  })
}

test "a stretch's readings aren't saved or exported until she accepts them" with scenarios {
  on_first_start(process => {
    text = "東海林さんと東さん"
    keys = "{paste(text)}{left}{ctrl_f}{right}"
    expect_row(process, keys, "東海林（しょうじ）さんと東（あずま）さん", 37)
    expect_row(process, " ", "東海林（しょうじ）さんと東（ひがし）さん", 37)
    press(process, ctrl_s, "Saved")
    expect read_file("july.json") == saved_plainly(text)
    expect_exports(process, "", text, text)

    expect_row(process, escape, text, 17)
    expect red_text(frame_of(process)) == "東海林東"
    expect_exports(process, "{ctrl_f}{right}  \r", text, "東海林（しょうじ）さんと東さん")
    expect screen(process).contains("the kanji in red have no readings (try Ctrl-F)")
  })
}

test "stopping in a stretch saves the notice without its readings" with scenarios {
  on_machine(() => {
    process = open("july")
    type_and_wait(process, "{paste("東雲")}{ctrl_f}{ctrl_l}{each(ctrl_q, ctrl_c, ctrl_z)}")
    expect read_file("july.json") == saved_plainly("東雲")
    process.signal(:kill)
  })
}
