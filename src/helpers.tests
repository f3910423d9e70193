// A small dictionary, for the tests that type.
import ./dictionary { Dictionary }
import ./dictionary_file
import ./editor { Editor }
import ./keyboard { events }

pub const sample_file = """
  しののめ 東雲 1
  しの 篠 5
  の の 1
  こうえん 公園 2
  こうえん 講演 3
  あずま 東 2
  ひがし 東 2
  """

pub const sample_words: Dictionary = dictionary_file.parse(sample_file)

// Takes any entry that the keys add to have been saved.
pub fn after_typing(keys: Str) -> Editor {
  var editor = Editor.new([], sample_words)
  for event in events(keys) {
    if editor.handle(event) is some(:add_entry(entry)) { editor.learn(entry) }
  }

  editor
}
