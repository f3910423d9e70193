// kairan
//
// A Japanese editor for neighborhood circulars.
import cli
import io
import screen_io { ScreenIo }
import terminal
import extra/term_ui as ui
import ./dictionary_file
import ./editor { Editor }
import ./labels { Language }
import ./view

// Edits a notice in Japanese.
data Options is cli.Cli {
  english: Bool,  // show the keys and messages in English
}

// How long the program has to finish after a signal such as SIGTERM.
const time_to_stop = 5s

// Takes over the terminal, runs the view until it ends, and then puts the terminal back.
fn run_on_screen(edit editor: Editor, language: Language) -> ui.Ending {
  (ending, received) = terminal.full_screen(time_to_stop, screen => with ScreenIo = screen.io() {
    ui.run(
      edit editor,
      ui.Options { uses_mouse: false, uses_alt: false },
      (edit draft, edit provider) => with ui.View = edit provider {
        ui.intercept_keys(event => {
          if draft.handle(event) is some(:quit) { ui.quit() }

          // The event loop interrupts, redraws and suspends at these.
          event is not :key(:char('c' | 'l' | 'z'), :ctrl)
        })

        view.show(edit draft, "kairan", language)
      },
    )
  })

  // If a signal stopped the program, it exits by that signal once main has returned.
  if received is some(signal) { Signals.exit_with_signal(signal) }
  ending
}

fn main() -> u8 {
  options = cli.read<Options>("kairan") catch e { return cli.report(e) }
  var editor = Editor.new([], dictionary_file.parse(dictionary_file.starter))
  ending = run_on_screen(edit editor, if options.english { :english } else { :japanese }) catch e {
    return io.report(1, "kairan: can't use the terminal: {e}")
  }

  // Save the user's work however it ended, but act on what they chose only after a quit.
  match ending {
    :quit => 0
    :interrupted => 130  // as a shell reports Ctrl-C
  }
}
