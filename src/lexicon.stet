// The dictionary the other way round: the entries that a piece of written text may be read by.
import ./comparison { Key, compared, key_of }
import ./dictionary { Dictionary, Entry }
import ./kana { Kana }
import ./notice { Piece }

pub spec fn compared_in(pieces: [Piece]) -> [Char] {
  pieces.flat_map(piece => compared(piece.text))
}

pub fn key_in(pieces: [Piece]) -> Key {
  claim result == compared_in(pieces)

  pieces.flat_map(piece => key_of(piece.text))
}

// Each key's entries are kept newest first, as the dictionary keeps a reading's forms.
pub type Lexicon { entries: Map<Key, List<Entry>> = Map(), pub readonly longest_key: Size = 0 }
  claim every key, _ in @entries { key.size <= @longest_key }

pub spec fn Lexicon.listed(self, key: [Char]) -> [Entry] { @entries.get(key) else [] }

// Whether it lists just the dictionary's entries, for any key that's made of the text's characters.
pub spec fn Lexicon.covers(self, dictionary: Dictionary, text: [Char]) -> Bool {
  (every key: Key {
    every entry in @listed(key) {
      dictionary.has(entry) and compared(entry.form.written) == key
    }
  })
    and every entry: Entry {
      key = compared(entry.form.written)
      if dictionary.has(entry) and (every char in key { text.has(char) }) {
        @listed(key).has(entry)
      }
    }
}

// Gathers just the entries that are written with the characters of this text. To index all of a
// large dictionary would slow every start.
pub fn Lexicon.new(dictionary: Dictionary, text: [Char]) -> Lexicon {
  claim result.covers(dictionary, text)

  chars = Set.of(text)
  entries = dictionary.entries_where(written => key_of(written).all(char => chars.has(char)))
  var lexicon = Lexicon {}
  for at, entry in entries {
    invariant every done in entries[..at] { lexicon.listed(compared(done.form.written)).has(done) }

    lexicon.add(entry)
  }

  lexicon
}

fn Lexicon.add(edit self, entry: Entry) {
  claim every key: Key {
    earlier = (old self).listed(key)
    @listed(key) == if key == compared(entry.form.written) { [entry] + earlier } else { earlier }
  }

  key = key_of(entry.form.written)
  @longest_key = max(@longest_key, key.size)
  @entries.get_or_insert(key, []).insert(0, entry)
}

pub fn Lexicon.cheapest(self, key: [Char]) -> Entry? {
  claim (result is none) == @listed(key).is_empty()
  claim if result is some(best) {
    @listed(key).has(best) and every entry in @listed(key) { best.form.cost <= entry.form.cost }
  }

  (try @entries.get(key)).min_by(entry => entry.form.cost)
}

// Returns the ways to read the text, cheapest first.
pub fn Lexicon.readings(self, key: [Char]) -> List<Kana> {
  entries = @entries.get(key) else return []
  var readings = List<Kana>()
  for entry in entries.sorted_by(entry => entry.form.cost) { readings.push_unique(entry.reading) }
  readings
}
