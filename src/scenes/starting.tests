// What the program opens, creates and refuses when it starts.
import server/scenarios { read_file, run_command, write_file }
import ../dictionary_file
import ../main { close, on_machine, open, press, saved_park }

test "a notice is saved at the end, and opens again with its readings" with scenarios {
  on_machine(() => {
    first = open("july")
    press(first, "kouen ", "公園")
    close(first)
    expect read_file("july.json") == saved_park

    write_file("dictionary.txt", "ぱーく 公園 1")
    second = open("july.json")
    press(second, "", "公園（こうえん）")
    close(second)
  })
}

test "a missing dictionary is created, and she's told" with scenarios {
  on_machine(() => {
    process = open("july --folder notices")
    press(process, "kairanban ", "回覧板")
    close(process)
    expect process.terminal_output().contains("Created a new dictionary")
    expect read_file("notices/dictionary.txt") == dictionary_file.starter
  })
}

test "a damaged notice or dictionary is reported and left alone" with scenarios {
  on_machine(() => {
    (file, contents, complaint) = each(
      ("july.json", "shopping list", "isn't a notice"),
      ("july.json", `{"pieces":[{"text":"東","reading":""}]}`, "isn't a notice"),
      ("dictionary.txt", "の の 1\n東雲 しののめ 1", "line 2: the reading must be in kana"),
    )
    write_file(file, contents)
    result = run_command("july")
    expect result.exit_code == 1 and result.stderr.contains(complaint)
    expect read_file(file) == contents
  })
}

test "a second editor can't open the same notice" with scenarios {
  on_machine(() => {
    first = open("july")
    result = run_command("july")
    expect result.exit_code == 1 and result.stderr.contains("already open")
    close(first)
    close(open("july"))
  })
}

test "it refuses a path for a name, and says so if there's no terminal" with scenarios {
  on_machine(() => {
    expect run_command(each("../july", ".json")).exit_code == 2
    result = run_command("july")
    expect result.exit_code == 1 and result.stderr.contains("can't use the terminal")
  })
}
