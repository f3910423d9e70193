// Saving while the notice is open: through kills, a full disk and changes by other programs.
import tasks
import server/scenarios {
  becomes_true, main_host, read_file, remove_file, start_command, write_file,
}
import ../helpers { sample_file }
import ../keyboard { ctrl_a, ctrl_q, ctrl_s }
import ../main {
  close, frame_of, on_empty_machine, on_machine, open, open_in_japanese, press, saved_kana,
  saved_park, saved_plainly, screen, type_and_wait,
}
import ../terminals { red_text }

test "a kill loses nothing that's more than a second old" with scenarios {
  on_machine(() => {
    process = open("july")
    press(process, "kouen ", "公園")
    _ = tasks.sleep(1100ms)
    process.signal(:kill)
    expect read_file("july.json") == saved_park
  })
}

test "Saved means that the file has her notice, even if it was removed or replaced" with scenarios {
  on_machine(() => {
    process = open("july")
    press(process, "kouen \r", "公園")
    _ = tasks.sleep(1100ms)
    if each(true, false) { remove_file("july.json") } else { write_file("july.json", "") }
    press(process, ctrl_s, "Saved")
    expect read_file("july.json") == saved_park
    close(process)
  })
}

test "a full disk is reported, and the save goes through once there's room" with scenarios {
  on_machine(() => {
    process = open("july")
    main_host().edit_disk(disk => disk.free_bytes = 0)
    press(process, "kouen \r", "Not saved")
    press(process, ctrl_q, "^Q again")
    main_host().edit_disk(disk => disk.free_bytes = 1 << 20)
    press(process, ctrl_s, "Saved")
    expect read_file("july.json") == saved_park and not screen(process).contains("Not saved")
    close(process)
  })
}

test "whatever fails, each file is the old one or the new one" with scenarios {
  on_machine(() => {
    first = open("july")
    press(first, "kouen ", "公園")
    close(first)

    var exit_code: Int? = none
    simulate(() => {
      process = start_command("july", has_terminal: true)
      _ = becomes_true(
        1m,
        () => screen(process).contains("公園") or process.exit_code() is not none,
      )
      process.type_text("no\r{ctrl_a}a\t亜\r{ctrl_q}{ctrl_q}")
      exit_code = process.wait_for_exit(1m)
      if exit_code is none { process.signal(:kill) }
    })

    longer = `{"pieces":[{"text":"公園","reading":"こうえん"},{"text":"の"}]}`
    expect read_file("july.json") == longer
      or (exit_code != 0 and read_file("july.json") == saved_park)
    words = read_file("dictionary.txt")
    expect words == sample_file or words == "{sample_file}\nあ\t亜\t0\n"
  })
}

test "a version that's put in the notice's place while it's open isn't lost" with scenarios {
  on_machine(() => {
    process = open("july")
    write_file("july.json", saved_park)
    press(process, "no\r{ctrl_s}", "Saved")
    press(process, "no", "is now in: july.other1.json\n\nSpace convert")
    close(process)
    expect screen(process).contains("july.other1.json")
    expect read_file("july.json") == saved_kana(2)
    expect scenarios.count_files_containing(saved_park) == 1
    expect read_file("july.other1.json") == saved_park
  })
}

test "each other version takes the next free number, and she's told of them all" with scenarios {
  on_empty_machine(() => {
    process = open_in_japanese("n")
    write_file("n.other1.json", "x")
    write_file("n.json", saved_plainly("あ"))
    type_and_wait(process, "no\r{ctrl_s}")
    write_file("n.json", saved_plainly("い"))
    type_and_wait(process, ctrl_s)

    // The message wraps, and a row doesn't keep the space at its end.
    expect red_text(frame_of(process)).replace(" ", "")
      == "ファイルが他で変更されていたため、その内容を別に残しました:n.other2.json,n.other3.json"
    expect read_file("n.other1.json") == "x" and read_file("n.json") == saved_plainly("の")
    expect read_file("n.other2.json") == saved_plainly("あ")
    expect read_file("n.other3.json") == saved_plainly("い")
    close(process)
  })
}

test "another version is left in place until it can be copied" with scenarios {
  on_machine(() => {
    process = open("july")
    write_file("july.json", saved_park)
    main_host().edit_disk(disk => disk.free_bytes = saved_park.size - 1)
    press(process, "no\r", "Not saved")
    expect read_file("july.json") == saved_park

    // There's now room for the copy, but not for her notice.
    main_host().edit_disk(disk => disk.free_bytes = saved_park.size)
    _ = tasks.sleep(3s)
    main_host().edit_disk(disk => disk.free_bytes = 1 << 20)
    close(process)
    expect read_file("july.json") == saved_kana(1)
    expect read_file("july.other1.json") == saved_park and read_file("july.other2.json") is none
  })
}

// What may happen to the notice's file while it's open.
pub type Meddling = nothing | replaced | cut_short
type Meddlings = List<Meddling> where it.size <= 4

// Changes the file as another program would, and returns what it left there, if anything.
pub fn meddle(meddling: Meddling, turn: Int) -> Text? {
  version: Text = match meddling {
    :nothing => return none
    :replaced => `{"pieces":[{"text":"` + "{turn}" + `"}]}`
    :cut_short => `{"pieces":[{"text":"` + "{turn}番"
  }

  write_file("july.json", version)
  version
}

test "saving loses neither her notice nor anything else that was in its file" (meddlings: Meddlings)
    with scenarios {
  on_machine(() => {
    process = open("july")
    var others = List<Text>()
    for turn, meddling in meddlings {
      if meddle(meddling, turn) is some(version) { others.push(version) }
      process.type_text("no\r")
      _ = tasks.sleep(1100ms)
      expect read_file("july.json") == saved_kana(turn + 1)
    }

    close(process)
    for version in others { expect scenarios.count_files_containing(version) == 1 }
    expect read_file("july.other{others.size + 1}.json") is none
  })
}
