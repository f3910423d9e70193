// What's in the notice's file once she has quit, suspended the editor or closed the terminal.
import tasks
import server/scenarios { HostProcess, becomes_true, main_host, read_file, remove_file, write_file }
import ./saving { meddle }
import ../keyboard { backspace, ctrl_q, ctrl_s, ctrl_z }
import ../main {
  close, on_empty_machine, on_machine, open, press, saved_hall, saved_kana, saved_park, screen,
  type_and_wait,
}

test "closing the terminal loses nothing" with scenarios {
  on_machine(() => {
    process = open("july")
    press(process, "kouen ", "公園")
    process.signal(each(:hup, :term))
    _ = process.wait_for_exit(10s)
    expect read_file("july.json") == saved_park
  })
}

test "a kill while it's suspended loses nothing" with scenarios {
  on_machine(() => {
    process = open("july")
    type_and_wait(process, "kouen {ctrl_z}")
    process.signal(:kill)
    expect read_file("july.json") == saved_park
  })
}

test "a notice whose file is removed or damaged isn't lost when she quits" with scenarios {
  on_machine(() => {
    write_file("july.json", saved_park)
    process = open("july")
    if each(true, false) { remove_file("july.json") } else { write_file("july.json", "") }
    if each(true, false) { process.type_text(ctrl_q) } else { process.signal(:hup) }
    _ = process.wait_for_exit(10s)
    expect read_file("july.json") == saved_park
  })
}

test "a notice that she has only read doesn't replace a newer one" with scenarios {
  on_machine(() => {
    write_file("july.json", saved_park)
    process = open("july")
    write_file("july.json", saved_kana(1))
    _ = tasks.sleep(2s)
    close(process)
    expect read_file("july.json") == saved_kana(1) and read_file("july.other1.json") is none
  })
}

test "with a full disk, she's told at quitting just if the file has lost what she saved"
    with scenarios {
  on_machine(() => {
    process = open("july")
    press(process, "kouen \r{ctrl_s}", "Saved")
    is_replaced = each(false, true)
    if is_replaced { write_file("july.json", saved_hall) }
    main_host().edit_disk(disk => disk.free_bytes = 0)
    if not is_replaced { return close(process) }

    press(process, ctrl_q, "^Q again")
    process.type_text(ctrl_q)
    expect process.wait_for_exit(5s) == 1 and read_file("july.json") == saved_hall
    expect screen(process).contains("公園（こうえん）\nkairan: can't save")
  })
}

test "a notice that can't be saved is printed at the end" with scenarios {
  on_machine(() => {
    process = open("july")
    main_host().edit_disk(disk => disk.free_bytes = 0)
    process.type_text("kouen {ctrl_q}{ctrl_q}")
    expect process.wait_for_exit(5s) == 1
    expect screen(process).contains("公園（こうえん）\nkairan: can't save")
  })
}

// The ways to leave the editor, for good or for now.
type Leaving = quit | suspend | close_terminal

fn leave(process: HostProcess, leaving: Leaving) {
  match leaving {
    :quit => close(process)
    :suspend => process.type_text(ctrl_z)
    :close_terminal => process.signal(:hup)
  }

  _ = tasks.sleep(100ms)
}

const saved_hall_and_park =
  `{"pieces":[{"text":"会館","reading":"かいかん"},{"text":"公園","reading":"こうえん"}]}`

// Saves 会館 and then 会館公園, and leaves the editor open.
fn save_twice() -> HostProcess {
  process = open("n")
  press(process, "kaikann \r{ctrl_s}", "Saved")
  expect read_file("n.json") == saved_hall
  process.type_text("kouenn \r{ctrl_s}")
  expect becomes_true(3s, () => read_file("n.json") == saved_hall_and_park)
  process
}

test "what she saved isn't lost if an older version is put back before she leaves" with scenarios {
  on_empty_machine(() => {
    process = save_twice()
    write_file("n.json", saved_hall)
    leaving = each(Leaving.all)
    leave(process, leaving)
    expect read_file("n.json") == saved_hall_and_park and read_file("n.other1.json") == saved_hall

    if leaving is :quit { expect screen(process).contains("is now in: n.other1.json") }
    if leaving is :suspend {
      process.signal(:cont)
      press(process, "", "is now in: n.other1.json")
      close(process)
    }
  })
}

test "an older version stays if the notice has only been read since it was opened" with scenarios {
  on_empty_machine(() => {
    close(save_twice())
    process = open("n")
    write_file("n.json", saved_hall)
    close(process)
    expect read_file("n.json") == saved_hall and read_file("n.other1.json") is none
  })
}

// What she or another program may do before she leaves.
type Happening = typed | erased | saved | replaced | cut_short | emptied | removed

test "once it has saved, leaving puts her last version in the file, and tells of any other"
    with scenarios {
  set_time_limit(120s)
  on_machine(() => {
    var count = each(0, 1), has_saved = false
    write_file("july.json", saved_kana(count))
    process = open("july")
    for turn in 0..2 {
      (before, happening) = (count, each(Happening.all))
      match happening {
        :typed => {
          process.type_text("no\r")
          count += 1
        }
        :erased => {
          process.type_text(backspace)
          count = max(count - 1, 0)
        }
        :saved => process.type_text(ctrl_s)
        :replaced => _ = meddle(:replaced, turn)
        :cut_short => _ = meddle(:cut_short, turn)
        :emptied => write_file("july.json", saved_kana(0))
        :removed => remove_file("july.json")
      }

      _ = tasks.sleep(1100ms)
      if count != before or happening is :saved { has_saved = true }
    }

    (found, leaving) = (read_file("july.json"), each(Leaving.all))
    leave(process, leaving)
    if has_saved {
      expect read_file("july.json") == saved_kana(count)
      if found is some(version) and version != saved_kana(count) {
        expect read_file("july.other1.json") == version
        if leaving is :quit { expect screen(process).contains("july.other1.json") }
      }
    } else if found is some(version) and version.ends_with("]}") {
      expect read_file("july.json") == version and read_file("july.other1.json") is none
    }

    process.signal(:kill)
  })
}
