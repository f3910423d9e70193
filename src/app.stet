// Joins the editor to its files: carries out what keys ask for, and saves as the notice changes.
import extra/term_ui as ui
import extra/tui
import ./dictionary { Entry }
import ./dictionary_file
import ./editor { Editor, Request }
import ./files { Files }
import ./labels { Language, Message }
import ./notice { Notice, Piece }
import ./view

const save_interval = 1s

pub data App {
  editor: Editor,
  // What was last read from the file or saved in it.
  saved: Frozen<List<Piece>>,
  // Whether a save has succeeded since the notice was opened.
  has_saved: Bool = false,
  // This stays on the screen until a save succeeds.
  save_error: Text? = none,
  // The names of the copies of what something else put in the file.
  other_versions: List<Text> = [],
}

pub fn App.open(files: Files) -> App {
  pieces = files.load_notice()
  is_new = files.create_dictionary()
  var editor = Editor.new(pieces, files.load_dictionary())
  if is_new {
    editor.message = Message { label: :dictionary_created, detail: files.dictionary.display() }
  }

  App { editor, saved: Frozen.of(pieces) }
}

fn App.save(edit self, files: Files) {
  // With no error to show her, all of the notice has been saved.
  claim (@save_error is none) == (Files.save_notice returned _)
  claim if @save_error is none { @saved.value == @editor.with_phrase().pieces }
  claim @has_saved == (old @has_saved or Files.save_notice returned _)

  claim before Files.save_notice(_, written) { written == (old @editor).with_phrase().pieces }
  claim before Files.save_notice(_, _) { Files.keep_other_version returned _ }
  claim identical(@editor, old @editor)

  pieces = @editor.with_phrase().pieces
  {
    if files.keep_other_version(@saved.value, pieces) is some(name) {
      @other_versions.push_unique(name)
    }

    files.save_notice(pieces)
  } catch e {
    @save_error = "{e}"
    return
  }

  @saved = Frozen.of(pieces)
  @has_saved = true
  @save_error = none
}

// A save that failed may have replaced the file all the same, so it's tried again even if the
// change has been taken back.
fn App.save_changes(edit self, files: Files) {
  // With no error to show her, all of the notice has been saved, now or earlier.
  claim if @save_error is none {
    @saved.value == @editor.with_phrase().pieces
      and (Files.save_notice returned _ or (@saved == old @saved and old @save_error is none))
  }

  claim identical(@editor, old @editor)

  if @editor.with_phrase().pieces != @saved.value or @save_error is not none { @save(files) }
}

// If the file has been removed or damaged, or has lost what was saved in it, the editor has the
// only copy. But a notice that she has only read doesn't replace a sound one, which may be newer.
pub fn App.save_before_leaving(edit self, files: Files) {
  claim if @save_error is none { @saved.value == @editor.with_phrase().pieces }

  // Once it has saved, and with no error to show her, her last version has just been written to the
  // file or found there.
  claim if old @has_saved and @save_error is none {
    Files.save_notice returned _
      or any Files.find_notice(_) returned found { found == @editor.with_phrase().pieces }
  }

  is_intact = if @has_saved {
    files.find_notice() == @saved.value
  } else {
    @saved.is_empty() or files.find_notice() is not none
  }

  if is_intact { @save_changes(files) } else { @save(files) }
}

// She may be typing when a copy is made, so this outlasts her next key.
pub fn App.warning(self) -> Message? {
  if @other_versions.is_empty() { return none }
  Message { label: :other_version_kept, detail: @other_versions.join(", ") }
}

pub fn App.show(edit self, files: Files, language: Language) {
  ui.intercept_keys(event => @handle(as_meant(event), files))
  if ui.every("save", save_interval) { @save_changes(files) }
  view.show(edit @editor, files.name, language, @save_error, @warning())
}

// Some terminals send Backspace as Ctrl-H.
fn as_meant(event: tui.Event) -> tui.Event {
  if event is :key(:char('h'), :ctrl) { :key(:backspace, :plain) } else { event }
}

// Returns false for the keys at which the event loop redraws and suspends.
fn App.handle(edit self, event: tui.Event, files: Files) -> Bool {
  // What's exported is her notice as it stands, with the phrase that she's typing.
  claim before Files.export(_, exported) { exported == (old @editor).with_phrase() }
  claim if event is :key(:char('e'), :ctrl) { Files.export called }

  // She's told that it's saved only if this key wrote the file.
  claim if event is :key(:char('s'), :ctrl) and @editor.message?.label == :saved {
    Files.save_notice returned _
  }

  // No key stops the editor, for now or for good, without first trying to save every change.
  claim if (event is :key(:char('z'), :ctrl) or ui.quit called) and @save_error is none {
    @saved.value == @editor.with_phrase().pieces
  }

  // Every key but Ctrl-L and Ctrl-Z goes to the editor, once and unchanged.
  claim before Editor.handle(_, passed) { passed == event }
  claim Editor.handle.calls.size == if event is :key(:char('l' | 'z'), :ctrl) { 0 } else { 1 }

  // No timer runs while it's suspended.
  if event is :key(:char('z'), :ctrl) { @save_before_leaving(files) }
  if event is :key(:char('l' | 'z'), :ctrl) { return false }

  was_warned = @editor.message?.label == :quit_unsaved
  request: Request = @editor.handle(event) else return true
  match request {
    :save => {
      @save(files)
      if @save_error is none { @editor.message = Message { label: :saved } }
    }
    :export => @editor.message = export(@editor.with_phrase(), files)
    :add_entry(entry) => @add_entry(entry, files)
    :quit => {
      @save_before_leaving(files)
      if @save_error is none or was_warned {
        ui.quit()
      } else {
        @editor.message = Message { label: :quit_unsaved }
      }
    }
  }

  true
}

fn App.add_entry(edit self, entry: Entry, files: Files) {
  proved require dictionary_file.is_valid(entry)

  // She's never told that an entry was added unless it's in her file.
  claim before Editor.learn(_, learned) { Files.add_entry(_, learned) returned _ }

  files.add_entry(entry) catch e {
    @editor.message = Message { label: :not_added, detail: "{e}" }
    return
  }

  @editor.learn(entry)
}

fn export(notice: Notice, files: Files) -> Message {
  claim (result.label is :exported | :exported_with_gaps) == (Files.export returned _)

  names = files.export(notice) catch e { return Message { label: :not_exported, detail: "{e}" } }
  has_gaps = notice.pieces.any(piece => piece.lacks_reading())
  Message {
    label: if has_gaps { :exported_with_gaps } else { :exported },
    detail: names.join(", "),
  }
}
