// The two files that Ctrl-E writes. easy_version.tests has where the readings go.
import server/scenarios { main_host, read_file, write_file }
import ../helpers { sample_file }
import ../keyboard { ctrl_e, paste }
import ../main { close, on_machine, open, press }

test "Ctrl-E exports the plain and the easy version of what's on the screen" with scenarios {
  on_machine(() => {
    process = open("july")
    press(process, "higashinoazuma \r\rkouen {ctrl_e}", "Exported: july.plain.txt, july.easy.txt")
    expect read_file("july.plain.txt") == "東の東\n公園\n"
    expect read_file("july.easy.txt") == "東（ひがし）の東（あずま）\n公園（こうえん）\n"
    press(process, "{paste("前")}{ctrl_e}", "the kanji in red have no readings")
    close(process)
  })
}

test "an export gets no line feed if it's empty or already ends in one" with scenarios {
  on_machine(() => {
    (keys, expected) = each(("", ""), ("no\r\r", "の\n"))
    process = open("july")
    press(process, "{keys}{ctrl_e}", "Exported")
    expect read_file("july.plain.txt") == expected and read_file("july.easy.txt") == expected
    close(process)
  })
}

test "an export that fails says so, and leaves the last one whole" with scenarios {
  on_machine(() => {
    process = open("july")
    press(process, "kouen {ctrl_e}", "Exported")
    main_host().edit_disk(disk => disk.free_bytes = 0)
    press(process, "no{ctrl_e}", "Not exported")
    expect read_file("july.plain.txt") == "公園\n"
    process.signal(:kill)
  })
}

test "an export never replaces the dictionary" with scenarios {
  on_machine(() => {
    write_file("july.easy.txt", sample_file)
    process = open("july --dictionary july.easy.txt")
    press(process, "kouen {ctrl_e}", "is the dictionary")
    close(process)
    expect read_file("july.easy.txt") == sample_file
  })
}
