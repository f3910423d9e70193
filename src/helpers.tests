// A small dictionary, and a way to type into an editor that has no files or terminal.
import extra/tui
import ./dictionary { Dictionary }
import ./dictionary_file
import ./editor { Editor }
import ./keyboard { events }

pub const sample_file = """
  しののめ 東雲 1
  しの 篠 5
  の の 1
  こうえん 公園 2
  こうえん 講演 3
  あずま 東 2
  ひがし 東 2
  """

pub const sample_words: Dictionary = dictionary_file.parse(sample_file)

// Takes any entry that the event adds to have been saved.
pub fn receive(edit editor: Editor, event: tui.Event) {
  if editor.handle(event) is some(:add_entry(entry)) { editor.learn(entry) }
}

pub fn type_into(edit editor: Editor, keys: Str) {
  for event in events(keys) { receive(edit editor, event) }
}

// Returns an editor that had an empty notice before these keys.
pub fn after_typing(keys: Str, dictionary: Dictionary = sample_words) -> Editor {
  var editor = Editor.new([], dictionary)
  type_into(edit editor, keys)
  editor
}
