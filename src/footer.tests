import extra/tui { Frame }
import ./helpers { after_typing, type_into }
import ./keyboard { ctrl_a, ctrl_f, paste, right, up }
import ./terminals { Emulator, Signs }
import ./view { render, screen_after }

test "a conversion shows its boundaries, and the focused word's alternatives" {
  frame = screen_after("shinonomekouen {right} ")
  expect frame.text().lines()[1] == "東雲|講演"
  expect frame.text().lines()[6] == "こうえん 2/4  公園  講演  こうえん  コウエン"
  expect ui.highlighted_text(frame).lines()[1] == "講演"
}

test "the chosen alternative stays in view on a narrow screen" {
  expect screen_after("kouen {up}", (30, 8)).text().contains("こうえん 4/4  コウエン")
}

test "the keys are listed in either language" {
  var editor = after_typing("")
  expect render(edit editor, (80, 8)).text().contains("^Q 終了")
  expect render(edit editor, (80, 8), :english).text().contains("^Q quit")
}

test "the keys of Ctrl-F are listed on one row of 80 columns, in either language" {
  (keys, listed) = each(
    ("", "^T ^R ^P ^F ^A ^E ^Q"),
    (ctrl_f, "Space Shift a-z ^A Enter Esc"),
    ("{ctrl_f}a", "Enter Backspace Esc"),
    ("{ctrl_f}{ctrl_a}", "Tab ^U Enter Esc"),
  )
  var editor = after_typing("{paste("東")}{keys}")
  help = render(edit editor, (80, 24), each(Language.all)).text().lines()[23]
  for key in listed.words() { expect help.contains(key) }
}

test "the export's message about red kanji names Ctrl-F" {
  expect each(Language.all).say(:exported_with_gaps).contains("Ctrl-F")
}

test "a message that comes and goes doesn't move the text" {
  var editor = after_typing(paste(List.filled_by(30, at => "{at}").join("\n")))
  var session = ui.Session.new((80, 12))
  detail = each("①班", "july")
  for step in 0..4 {
    if step == 1 { type_into(edit editor, up) }
    editor.message = if step == 2 { Message { label: :exported, detail } } else { none }
    frame = session.render((edit provider) => with ui.View = edit provider {
      view.show(edit editor, "回覧", :english)
    })

    expect frame.text().lines()[1] == "21"
  }
}

test "a message that fits has no ellipsis, even if a full-width space passes the edge" {
  var editor = after_typing("")
  editor.message = Message { label: :exported, detail: "7月\u{3000}\u{3000}回覧.plain.txt" }
  expect not render(edit editor, (each(16..24), 24)).text().contains("…")
}

// Expects the rows that begin in this style to have all of the text, or else its start and an
// ellipsis. With no room at all, there are none.
fn expect_whole_or_marked(frame: Frame, style: Style, text: Str) {
  rows = frame.runs().filter(row => row.first()?.style == style)
  shown = rows.flat_map(row => row).map(run => run.text).join("").replace(" ", "")
  whole = text.replace(" ", "")
  expect shown.is_empty()
    or shown == whole
    or (shown.strip_suffix("…") is some(start) and whole.starts_with(start) and start != whole)
}

test "on any small screen, both kinds of terminal show each message whole or marked as cut" {
  set_time_limit(120s)
  (name, language) = (each("①班", "july"), each(Language.all))
  (keys, has_trouble) = each(("", false), (ctrl_a, false), ("", true))
  var editor = after_typing(keys), session = ui.Session.new((80, 24))
  message = Message { label: :exported_with_gaps, detail: "{name}.plain.txt, {name}.easy.txt" }
  warning = Message { label: :other_version_kept, detail: "{name}.other1.json" }
  editor.message = message
  for columns in 12..=23 {
    for rows in 6..=12 {
      session.resize((columns, rows))
      frame = session.render((edit provider) => with ui.View = edit provider {
        if not has_trouble { return view.show(edit editor, name, language) }
        view.show(edit editor, name, language, "{name}.json", warning)
      })

      var display = tui.Display.new(tui.Modes {})
      output = sign_drawing.mended(display.draw(frame))
      for signs in Signs.all {
        var emulator = Emulator.new(signs, columns, rows)
        emulator.receive(output)
        expect emulator.rows().join("\n") == frame.text().lines().join("\n")
      }

      error = "{language.say(:not_saved)}: {name}.json"
      expect_whole_or_marked(frame, Style { color: :red, bold: true }, error)
      expect_whole_or_marked(frame, Style { color: :red }, language.tell(warning))
      expect_whole_or_marked(frame, Style { bold: true }, language.tell(message))
      expect_whole_or_marked(frame, muted, language.say(help_for(editor)))
    }
  }
}
