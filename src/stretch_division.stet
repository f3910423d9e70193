// Ctrl-F's proposal. Divides a stretch of written text into words that the dictionary can read, by
// dynamic programming over its prefixes. Positions count the notice's pieces.
part stretch_division_proofs

import ./comparison { Key, compared, key_of }
import ./dictionary { Dictionary, Entry }
import ./lexicon { Lexicon, compared_in }
import ./notice { Piece }

// A word, and the entry that it's read by. With no entry, it's kanji that are left over.
pub data StretchSpan { start: Size, end: Size, entry: Entry? }

fn StretchSpan.size(self) -> Int { @end - @start }

fn is_lone_selector(piece: Piece) -> Bool { key_of(piece.text).is_empty() }

spec fn parts_number(pieces: [Piece], at: Int) -> Bool {
  0 <= at <= pieces.size
    and compared_in(pieces[..at]).last() is some('0'..='9')
    and compared_in(pieces[at..]).first() is some('0'..='9')
}

// This looks beyond the text that's being divided, since a number may go on there.
fn is_between_digits(pieces: [Piece], at: Size) -> Bool {
  require at <= pieces.size
  claim result == parts_number(pieces, at)

  proof ends_of(pieces[..at])
  proof ends_of(pieces[at..])
  before = pieces[..at].last_where(piece => not is_lone_selector(piece)) else return false
  after = pieces[at..].first_where(piece => not is_lone_selector(piece)) else return false
  key_of(before.text).last() is some('0'..='9') and key_of(after.text).first() is some('0'..='9')
}

// A selector that stands apart belongs to what's before it, so no reading should come between them.
fn may_begin_word(pieces: [Piece], at: Size) -> Bool {
  not is_lone_selector(pieces[at]) and not is_between_digits(pieces, at)
}

spec fn kanji_in(pieces: [Piece]) -> Int { pieces.count(piece => piece.lacks_reading()) }

// Whether an entry may be proposed for this much of the text.
spec fn may_be_word(pieces: [Piece], start: Int, end: Int) -> Bool {
  0 <= start < end <= pieces.size
    and kanji_in(pieces[start..end]) > 0
    and compared(pieces[start].text) != []
    and not parts_number(pieces, start)
    and not parts_number(pieces, end)
}

spec fn are_in_order(words: [StretchSpan], from: Int, to: Int) -> Bool {
  (every word in words { from <= word.start < word.end <= to }) and every later in 0..words.size {
    every earlier in 0..later { words[earlier].end <= words[later].start }
  }
}

spec fn is_matched(word: StretchSpan, pieces: [Piece], dictionary: Dictionary) -> Bool {
  entry = word.entry else return true
  may_be_word(pieces, word.start, word.end)
    and dictionary.has(entry)
    and compared(entry.form.written) == compared_in(pieces[word.start..word.end])
}

spec fn is_division(
  words: [StretchSpan],
  pieces: [Piece],
  from: Int,
  to: Int,
  dictionary: Dictionary,
) -> Bool {
  are_in_order(words, from, to) and every word in words { is_matched(word, pieces, dictionary) }
}

spec fn kanji_read_by(word: StretchSpan, pieces: [Piece]) -> Int {
  is_read = word.entry is not none and word.start <= word.end <= pieces.size
  if is_read { kanji_in(pieces[word.start..word.end]) } else { 0 }
}

spec fn cost_of(word: StretchSpan) -> Int {
  if word.entry is some(entry) { Int(entry.form.cost) } else { 0 }
}

spec fn kanji_read(words: [StretchSpan], pieces: [Piece]) -> Int {
  words.sum(word => kanji_read_by(word, pieces))
}

spec fn total_cost(words: [StretchSpan]) -> Int { words.sum(word => cost_of(word)) }

// No other division reads more kanji, and so leaves fewer without a reading, or reads as many and
// costs less.
pub spec fn is_best_division(
  words: [StretchSpan],
  pieces: [Piece],
  from: Int,
  to: Int,
  dictionary: Dictionary,
) -> Bool {
  is_division(words, pieces, from, to, dictionary) and every rival: List<StretchSpan> {
    if is_division(rival, pieces, from, to, dictionary) {
      kanji_read(words, pieces) > kanji_read(rival, pieces)
        or (kanji_read(words, pieces) == kanji_read(rival, pieces)
          and total_cost(words) <= total_cost(rival))
    }
  }
}

// How good a division is. The number of kanji that it gives a reading counts before any cost.
data Score { kanji: Int = 0, cost: Int = 0 }

fn Score.beats(self, other: Score) -> Bool {
  @kanji > other.kanji or (@kanji == other.kanji and @cost < other.cost)
}

// The best division of one prefix: its score, and its last word. `left_over` is the most kanji at
// the prefix's end that a division with that score leaves over.
data Step { score: Score = Score {}, last: StretchSpan? = none, left_over: Size = 0 }

// Returns the best step for the prefix up to `end` that uses no entry for its last character.
fn step_over(previous: Step, pieces: [Piece], end: Size) -> Step {
  if not pieces[end - 1].lacks_reading() { return Step { ..previous, left_over: 0 } }

  left_over = previous.left_over + 1
  Step {
    score: previous.score,
    last: StretchSpan { start: end - left_over, end, entry: none },
    left_over,
  }
}

// Returns the best step for the next prefix of the text that begins at `from`. At a tie the longer
// last word wins, and then the later one.
fn next_step(steps: [Step], pieces: [Piece], from: Size, lexicon: Lexicon) -> Step {
  proved require from + steps.size <= pieces.size, are_best(steps, pieces, from, lexicon)
  claim is_best(result, steps.size, steps, pieces, from, lexicon)

  end = from + steps.size
  var best = step_over(steps[steps.size - 1], pieces, end)
  if is_between_digits(pieces, end) { return best }

  var key: Key = [], kanji = 0
  for start in reverse from..end {
    invariant key == compared_in(pieces[start..end]) and kanji == kanji_in(pieces[start..end])
    invariant is_reached(best, steps.size, steps, pieces, from, lexicon)
    invariant may_leave_over(best, steps.size, steps)
    invariant at_least(
      best.score,
      steps[steps.size - 1].score.kanji,
      steps[steps.size - 1].score.cost,
    )
    invariant every tried in start..end {
      is_unbeaten(best.score, steps[tried - from].score, pieces, tried, end, lexicon)
    }

    prove pieces[start..end] == [pieces[start]] + pieces[start + 1..end]
    key = key_of(pieces[start].text) + key
    if pieces[start].lacks_reading() { kanji += 1 }
    if key.size > lexicon.longest_key {
      prove every earlier in from..=start {
        compared_in(pieces[earlier..end]).size >= key.size
      } by {
        prove pieces[earlier..end] == pieces[earlier..start] + pieces[start..end]
      }

      break
    }

    if kanji == 0 or not may_begin_word(pieces, start) { continue }

    entry = lexicon.cheapest(key) else continue
    before = steps[start - from].score
    score = Score { kanji: before.kanji + kanji, cost: before.cost + entry.form.cost }
    word = StretchSpan { start, end, entry }
    if score.beats(best.score) {
      best = Step { score, last: word }
    } else if score == best.score and best.last is some(rival) and word.size() >= rival.size() {
      best.last = word
    }
  }

  best
}

// Returns the best step for each prefix of the text, from the empty one to all of it.
fn best_steps(pieces: [Piece], from: Size, to: Size, lexicon: Lexicon) -> List<Step> {
  proved require from <= to <= pieces.size
  claim result.size == to - from + 1 and are_best(result, pieces, from, lexicon)

  var steps: List<Step> = [Step {}]
  while steps.size <= to - from { steps.push(next_step(steps, pieces, from, lexicon)) }

  steps
}

// Returns the words from `from` up to `to`, in order. Every kanji there is in one of them.
pub fn divide_stretch(
  pieces: [Piece],
  from: Size,
  to: Size,
  lexicon: Lexicon,
) -> List<StretchSpan> {
  require from <= to <= pieces.size
  claim are_in_order(result, from, to)
  claim every dictionary: Dictionary {
    if lexicon.covers(dictionary, compared_in(pieces[from..to])) {
      is_best_division(result, pieces, from, to, dictionary)
    }
  }

  steps = best_steps(pieces, from, to, lexicon)
  spec best = steps[to - from].score
  var words = List<StretchSpan>(), end = to
  while steps[end - from].last is some(word) {
    invariant from <= end <= to and are_in_order(words, end, to)
    invariant every later in words { is_listed(later, pieces, lexicon) }
    invariant steps[end - from].score.kanji + kanji_read(words, pieces) == best.kanji
    invariant steps[end - from].score.cost + total_cost(words) == best.cost

    words.insert(0, word)
    end = word.start
  }

  prove kanji_read(words, pieces) == best.kanji and total_cost(words) == best.cost
  prove every dictionary: Dictionary {
    if lexicon.covers(dictionary, compared_in(pieces[from..to])) {
      is_best_division(words, pieces, from, to, dictionary)
    }
  } by {
    prove every word in words { is_matched(word, pieces, dictionary) } by {
      listed_is_matched(word, pieces, from, to, lexicon, dictionary)
    }

    prove every rival: List<StretchSpan> {
      if is_division(rival, pieces, from, to, dictionary) {
        at_least(best, kanji_read(rival, pieces), total_cost(rival))
      }
    } by {
      prove every word in rival { is_listed(word, pieces, lexicon) } by {
        listed_is_matched(word, pieces, from, to, lexicon, dictionary)
      }

      no_rival_wins(rival, to, steps, pieces, from, lexicon)
    }
  }

  words
}
