// Divides written text into words that the dictionary can read, by dynamic programming over its
// prefixes. Positions count the notice's pieces.
import ./dictionary { Entry }
import ./lexicon { Key, Lexicon, key_of }
import ./notice { Piece }

// A word, and the entry that it's read by. With no entry, it's kanji that are left over.
pub data Span { start: Size, end: Size, entry: Entry? }

fn Span.size(self) -> Int { @end - @start }

fn is_lone_selector(piece: Piece) -> Bool { key_of(piece.text).is_empty() }

// This looks beyond the text that's being divided, since a number may go on there.
fn is_between_digits(pieces: [Piece], at: Size) -> Bool {
  before = pieces[..at].last_where(piece => not is_lone_selector(piece)) else return false
  after = pieces[at..].first_where(piece => not is_lone_selector(piece)) else return false
  key_of(before.text).last() is some('0'..='9') and key_of(after.text).first() is some('0'..='9')
}

// A selector that stands apart belongs to what's before it, so no reading should come between them.
fn may_begin_word(pieces: [Piece], at: Size) -> Bool {
  not is_lone_selector(pieces[at]) and not is_between_digits(pieces, at)
}

// How good a division is. The number of kanji that it gives a reading counts before any cost.
data Score { kanji: Int = 0, cost: Int = 0 }

fn Score.beats(self, other: Score) -> Bool {
  @kanji > other.kanji or (@kanji == other.kanji and @cost < other.cost)
}

// The best division of one prefix: its score, and its last word. `left_over` is the most kanji at
// the prefix's end that a division with that score leaves over.
data Step { score: Score = Score {}, last: Span? = none, left_over: Size = 0 }

// Returns the best step for the prefix up to `end` that uses no entry for its last character.
fn step_over(previous: Step, pieces: [Piece], end: Size) -> Step {
  if not pieces[end - 1].lacks_reading() { return Step { ..previous, left_over: 0 } }

  left_over = previous.left_over + 1
  Step { score: previous.score, last: Span { start: end - left_over, end, entry: none }, left_over }
}

// Returns the best step for the next prefix of the text that begins at `from`. At a tie the longer
// last word wins, and then the later one.
fn next_step(steps: [Step], pieces: [Piece], from: Size, lexicon: Lexicon) -> Step {
  end = from + steps.size
  var best = step_over(steps[steps.size - 1], pieces, end)
  if is_between_digits(pieces, end) { return best }

  var key: Key = [], kanji = 0
  for start in reverse from..end {
    key = key_of(pieces[start].text) + key
    if pieces[start].lacks_reading() { kanji += 1 }
    if key.size > lexicon.longest_key { break }
    if kanji == 0 or not may_begin_word(pieces, start) { continue }

    entry = lexicon.cheapest(key) else continue
    before = steps[start - from].score
    score = Score { kanji: before.kanji + kanji, cost: before.cost + entry.form.cost }
    word = Span { start, end, entry }
    if score.beats(best.score) {
      best = Step { score, last: word }
    } else if score == best.score and best.last is some(rival) and word.size() >= rival.size() {
      best.last = word
    }
  }

  best
}

// Returns the best step for each prefix of the text, from the empty one to all of it.
fn best_steps(pieces: [Piece], from: Size, to: Size, lexicon: Lexicon) -> List<Step> {
  var steps: List<Step> = [Step {}]
  while steps.size <= to - from { steps.push(next_step(steps, pieces, from, lexicon)) }

  steps
}

// Returns the words from `from` up to `to`, in order. Every kanji there is in one of them.
pub fn propose(pieces: [Piece], from: Size, to: Size, lexicon: Lexicon) -> List<Span> {
  require from <= to <= pieces.size

  steps = best_steps(pieces, from, to, lexicon)
  var words = List<Span>(), end = to
  while steps[end - from].last is some(word) {
    words.insert(0, word)
    end = word.start
  }

  words
}
