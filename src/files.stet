// Reads and writes the notice and the dictionary. Every write replaces a file whole or not at all.
import error
import io
import json { Json }
import ./dictionary { Dictionary, Entry }
import ./dictionary_file
import ./notice { Notice, Piece, easy_text, plain_text }

// `name` is the notice's, and begins the name of each of its files in `folder`.
pub data Files { folder: Path, name: Text, dictionary: Path }

data SavedNotice { pieces: List<Piece> }

SavedNotice is Json { is_saved = true }

// Saving a notice and opening it again gives the same words, with the same readings.
claim every saved: SavedNotice { json.decode_saved<SavedNotice>(json.encode(saved)) == saved }

fn Files.notice(self) -> Path { "{@folder}/{@name}.json" }

// Keeps a second editor out, since the two would save over each other's work.
pub fn Files.lock_notice(self) -> io.Lock {
  io.make_folders(@folder)
  io.lock("{@folder}/.{@name}.lock", wait: 0s) catch io.Error { reason: :busy, .. } {
    fail error.other("{@name} is already open in another window")
  }
}

pub fn Files.load_notice(self) -> List<Piece> {
  // Only a missing file is taken for an empty notice, since the next save would write over any
  // other.
  claim if succeeds {
    (result.is_empty() and io.read failed io.Error { reason: :missing, .. })
      or any io.read(path, _) returned file {
        path == @notice()
          and json.decode_saved<SavedNotice>(file) returns found
          and found.pieces == result
      }
  }

  bytes = io.read(@notice()) catch io.Error { reason: :missing, .. } { return [] }
  saved = json.decode_saved<SavedNotice>(bytes) catch e {
    fail error.other("{@notice().display()} isn't a notice: {e}")
  }

  saved.pieces
}

// Returns what the notice's file has now, or none if it isn't there or can't be read as a notice.
pub fn Files.find_notice(self) -> List<Piece>? {
  claim if result is some(pieces) {
    any io.read(path, _) returned file {
      path == @notice()
        and json.decode_saved<SavedNotice>(file) returns found
        and found.pieces == pieces
    }
  }

  saved = json.decode_saved<SavedNotice>(io.read(@notice())) catch _ { return none }
  saved.pieces
}

// Copies the notice's file if it has neither `last` nor `next`, and so was changed by something
// that the lock can't keep out, such as a synced folder. Returns the name of the copy.
pub fn Files.keep_other_version(self, last: [Piece], next: [Piece]) -> Text? {
  file = io.read(@notice()) catch io.Error { reason: :missing, .. } { return none }
  found = json.decode_saved<SavedNotice>(file) catch _ { return @keep_copy(file) }
  if found.pieces == last or found.pieces == next { none } else { @keep_copy(file) }
}

// A save that fails is tried every second, so a copy that's already there isn't made again.
fn Files.keep_copy(self, file: [u8]) -> Text {
  claim never uses files except [io.save_new, io.exists, io.read]

  var number = 1
  loop {
    name = "{@name}.other{number}.json"
    if not io.exists(@in_folder(name)) {
      io.save_new(@in_folder(name), file)
      return name
    }

    if io.read(@in_folder(name)) == file { return name }
    number += 1
  }
}

pub fn Files.save_notice(self, pieces: [Piece]) {
  claim before io.save(path, file, _) {
    path == @notice() and file == json.encode(SavedNotice { pieces })
  }

  claim succeeds == (io.save returned _)

  io.save(@notice(), json.encode(SavedNotice { pieces }))
}

// Whether the file is the text, with a line feed added if its last line has none.
spec fn is_export_of(file: [u8], text: [u8]) -> Bool {
  file == if text.last() is none | some('\n') { text } else { text + "\n" }
}

fn Files.in_folder(self, name: Str) -> Path { "{@folder}/{name}" }

fn Files.export_version(self, name: Str, text: Str) {
  // An export never replaces her dictionary.
  claim before io.save(path, _, _) { io.is_same_file(path, @dictionary) returned false }

  target = @in_folder(name)
  if io.is_same_file(target, @dictionary) { fail error.other("{name} is the dictionary") }
  io.save(target, if text.is_empty() or text.ends_with("\n") { text } else { "{text}\n" })
}

// Writes both versions, and returns the names of their files.
pub fn Files.export(self, notice: Notice) -> List<Text> {
  claim if succeeds {
    any io.save(path, file, _) returned _ {
      path == @in_folder("{@name}.plain.txt") and is_export_of(file, plain_text(notice.pieces))
    }
  }

  claim if succeeds {
    any io.save(path, file, _) returned _ {
      path == @in_folder("{@name}.easy.txt") and is_export_of(file, easy_text(notice.pieces))
    }
  }

  // It writes nothing else.
  claim io.save.calls.size <= 2
  claim never uses files except [io.save, io.is_same_file]

  (plain, easy) = ("{@name}.plain.txt", "{@name}.easy.txt")
  @export_version(plain, notice.plain())
  @export_version(easy, notice.easy())
  [plain, easy]
}

// Writes the starter dictionary if there's no dictionary yet, and returns whether it did.
pub fn Files.create_dictionary(self) -> Bool {
  if io.exists(@dictionary) { return false }
  io.save_new(@dictionary, dictionary_file.starter) catch io.Error { reason: :exists, .. } {
    return false
  }

  true
}

pub fn Files.load_dictionary(self) -> Dictionary { @parse_dictionary(io.read(@dictionary)) }

fn Files.parse_dictionary(self, file: [u8]) -> Dictionary {
  text = file.utf8() else fail io.error(@dictionary, :not_utf8)
  dictionary_file.parse(text) catch line {
    fail error.other("{@dictionary.display()}, line {line.number}: {line.problem.message}")
  }
}

// Adds to the file as it is now, since she or another editor may have changed it since it was
// loaded.
pub fn Files.add_entry(self, entry: Entry) {
  // Any other entry would stop the next start.
  proved require dictionary_file.is_valid(entry)
  claim if succeeds { io.update returned _ }

  io.update(@dictionary, wait: 5s, found => {
    file = found else fail io.error(@dictionary, :missing)

    // If she has saved it in another encoding, a line of UTF-8 would damage it.
    _ = @parse_dictionary(file)
    dictionary_file.with_entry(file, entry)
  })
}
