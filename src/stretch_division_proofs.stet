// Why no division does better than the one that's proposed.
part of stretch_division

// Selectors that stand apart hide neither end of a text.
proof fn ends_of(pieces: [Piece]) {
  claim if pieces.last_where(piece => compared(piece.text) != []) is some(last) {
    compared_in(pieces).last() == compared(last.text).last()
  } else {
    compared_in(pieces) == []
  }

  claim if pieces.first_where(piece => compared(piece.text) != []) is some(first) {
    compared_in(pieces).first() == compared(first.text).first()
  } else {
    compared_in(pieces) == []
  }

  if pieces.size > 0 {
    ends_of(pieces[..pieces.size - 1])
    ends_of(pieces[1..])
  }
}

spec fn at_least(score: Score, kanji: Int, cost: Int) -> Bool {
  score.kanji > kanji or (score.kanji == kanji and score.cost <= cost)
}

// No way to add a word from `start` up to `end` to a division that scores `before` does better than
// `score`.
spec fn is_unbeaten(
  score: Score,
  before: Score,
  pieces: [Piece],
  start: Int,
  end: Int,
  lexicon: Lexicon,
) -> Bool {
  not may_be_word(pieces, start, end)
    or every entry in lexicon.listed(compared_in(pieces[start..end])) {
      at_least(score, before.kanji + kanji_in(pieces[start..end]), before.cost + entry.form.cost)
    }
}

spec fn is_listed(word: StretchSpan, pieces: [Piece], lexicon: Lexicon) -> Bool {
  entry = word.entry else return true
  may_be_word(pieces, word.start, word.end)
    and lexicon.listed(compared_in(pieces[word.start..word.end])).has(entry)
}

// The score of the step for the first `size` characters is what its last word adds to an earlier
// step's.
spec fn is_reached(
  step: Step,
  size: Int,
  steps: [Step],
  pieces: [Piece],
  from: Int,
  lexicon: Lexicon,
) -> Bool {
  word = step.last else return step.score == Score {}
  from <= word.start < word.end <= from + size
    and size <= steps.size
    and is_listed(word, pieces, lexicon)
    and step.score.kanji == steps[word.start - from].score.kanji + kanji_read_by(word, pieces)
    and step.score.cost == steps[word.start - from].score.cost + cost_of(word)
}

// The kanji that the step may leave over add nothing to its score.
spec fn may_leave_over(step: Step, size: Int, steps: [Step]) -> Bool {
  step.left_over <= size <= steps.size
    and (step.left_over == 0 or steps[size - step.left_over].score == step.score)
}

spec fn is_best(
  step: Step,
  size: Int,
  steps: [Step],
  pieces: [Piece],
  from: Int,
  lexicon: Lexicon,
) -> Bool {
  0 < size <= steps.size
    and is_reached(step, size, steps, pieces, from, lexicon)
    and may_leave_over(step, size, steps)
    and at_least(step.score, steps[size - 1].score.kanji, steps[size - 1].score.cost)
    and every start in from..from + size {
      is_unbeaten(step.score, steps[start - from].score, pieces, start, from + size, lexicon)
    }
}

spec fn are_best(steps: [Step], pieces: [Piece], from: Int, lexicon: Lexicon) -> Bool {
  steps.size > 0
    and steps[0] == Step {}
    and every size in 1..steps.size { is_best(steps[size], size, steps, pieces, from, lexicon) }
}

// No division of a prefix does better than that prefix's step.
proof fn no_rival_wins(
  rival: [StretchSpan],
  end: Int,
  steps: [Step],
  pieces: [Piece],
  from: Int,
  lexicon: Lexicon,
) {
  require from <= end < from + steps.size, are_best(steps, pieces, from, lexicon)
  require are_in_order(rival, from, end), every word in rival { is_listed(word, pieces, lexicon) }
  claim at_least(steps[end - from].score, kanji_read(rival, pieces), total_cost(rival))
  decreases end - from + rival.size

  if rival.last() is some(last) and last.end == end and last.entry is not none {
    no_rival_wins(rival[..rival.size - 1], last.start, steps, pieces, from, lexicon)
  } else if rival.last() is some(last) and last.end == end {
    no_rival_wins(rival[..rival.size - 1], end, steps, pieces, from, lexicon)
  } else if from < end {
    no_rival_wins(rival, end - 1, steps, pieces, from, lexicon)
  }
}

// The lexicon and the dictionary read a word of the text in just the same ways.
proof fn listed_is_matched(
  word: StretchSpan,
  pieces: [Piece],
  from: Int,
  to: Int,
  lexicon: Lexicon,
  dictionary: Dictionary,
) {
  require 0 <= from <= word.start < word.end <= to <= pieces.size
  require lexicon.covers(dictionary, compared_in(pieces[from..to]))
  claim is_listed(word, pieces, lexicon) == is_matched(word, pieces, dictionary)
}
