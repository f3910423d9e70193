// kairan NAME
//
// A Japanese editor for neighborhood circulars.
import cli
import error
import io
import screen_io { ScreenIo }
import terminal
import extra/term_ui as ui
import ./app { App }
import ./files { Files }
import ./labels { Language }
import ./sign_drawing { SignOutput }

// Files are only ever written whole, and none is removed or renamed.
claim never uses files except [
  files.read,
  io.save,
  io.save_new,
  io.update,
  io.make_folders,
  io.lock,
]

type Name = Text
  where not it.trim_suffix(".json").is_empty() and not it.contains("/"),
    "must be a name, and not a path (see --folder)"

// Edits the notice called NAME, which is saved as NAME.json while you type.
data Options {
  name: Name,
  folder: cli.File?,      // where notices are kept (default: the current folder)
  dictionary: cli.File?,  // the dictionary file (default: dictionary.txt in that folder)
  english: Bool,          // show the keys and messages in English
}

Options is cli.Cli { name as "NAME", folder as "--folder FOLDER" }

// How long the program has to finish after a signal such as SIGTERM.
const time_to_stop = 5s

// Takes over the terminal, runs the view until it ends, and then puts the terminal back.
fn run_on_screen(edit app: App, files: Files, language: Language) -> ui.Ending {
  // With Alt turned off, a letter that's typed straight after Esc doesn't swallow the Esc.
  options = ui.Options { uses_mouse: false, uses_alt: false }
  (ending, received) = terminal.full_screen(time_to_stop, screen => with ScreenIo = screen.io() {
    with ScreenIo = SignOutput {} {
      ui.run(edit app, options, (edit draft, edit provider) => with ui.View = edit provider {
        draft.show(files, language)
      })
    }
  })

  // If a signal stopped the program, it exits by that signal once main has returned.
  if received is some(signal) { Signals.exit_with_signal(signal) }
  ending
}

fn edit_notice(files: Files, language: Language) -> ui.Ending {
  _lock = files.lock_notice()
  var app = App.open(files)
  ending = run_on_screen(edit app, files, language) catch e {
    fail error.other("can't use the terminal: {e}")
  }

  app.save_before_leaving(files)
  if app.warning() is some(message) { Console.print(language.tell(message)) }
  if app.save_error is some(reason) {
    Console.print(app.editor.with_phrase().easy())
    fail error.other("can't save the notice, so it's printed above: {reason}")
  }

  ending
}

fn main() -> u8 {
  options = cli.read<Options>("kairan") catch e { return cli.report(e) }
  folder: Path = if options.folder is some(given) { given.path() } else { "." }
  dictionary: Path = if options.dictionary is some(given) {
    given.path()
  } else {
    "{folder}/dictionary.txt"
  }

  // The shell completes a notice's name to that of its file.
  files = Files { folder, name: options.name.trim_suffix(".json"), dictionary }
  language: Language = if options.english { :english } else { :japanese }
  ending = edit_notice(files, language) catch e { return io.report(1, "kairan: {e}") }
  match ending {
    :quit => 0
    :interrupted => 130
  }
}
