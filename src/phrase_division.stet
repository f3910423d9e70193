// Space's first proposal. Divides a phrase of kana into words at the lowest total cost, by dynamic
// programming over its prefixes.
import ./dictionary { Dictionary, Form }
import ./kana { Kana }

// Some of the phrase, and its form from the dictionary. With no form, it's left as kana.
pub data PhraseSpan { reading: Kana, form: Form? }

pub spec fn is_division(spans: [PhraseSpan], phrase: [Char], words: Dictionary) -> Bool {
  spans.flat_map(span => span.reading) == phrase and every span in spans {
    span.reading.size > 0 and if span.form is some(form) { words.listed(span.reading).has(form) }
  }
}

pub spec fn left_as_kana(spans: [PhraseSpan]) -> Int {
  spans.sum(span => if span.form is none { span.reading.size } else { 0 })
}

pub spec fn total_cost(spans: [PhraseSpan]) -> Int {
  spans.sum(span => if span.form is some(form) { Int(form.cost) } else { 0 })
}

// How good a division is. Kana that's left outside the dictionary counts before any cost.
data Score { left: Int = 0, cost: Int = 0 }

fn Score.beats(self, other: Score) -> Bool {
  @left < other.left or (@left == other.left and @cost < other.cost)
}

// The best division of one prefix: its score, and the start and form of its last span.
data Step { score: Score, start: Size, form: Form? }

spec fn at_most(score: Score, left: Int, cost: Int) -> Bool {
  score.left < left or (score.left == left and score.cost <= cost)
}

// No way to add `reading` to a division that scores `before` does better than `score`.
spec fn is_unbeaten(score: Score, before: Score, reading: [Char], words: Dictionary) -> Bool {
  at_most(score, before.left + reading.size, before.cost)
    and every form in words.listed(reading) { at_most(score, before.left, before.cost + form.cost) }
}

// The step's score is what its span adds to `before`.
spec fn is_reached(step: Step, before: Score, reading: [Char], words: Dictionary) -> Bool {
  if step.form is some(form) {
    words.listed(reading).has(form)
      and step.score.left == before.left
      and step.score.cost == before.cost + form.cost
  } else {
    step.score.left == before.left + reading.size and step.score.cost == before.cost
  }
}

spec fn is_best(step: Step, end: Int, steps: [Step], phrase: [Char], words: Dictionary) -> Bool {
  step.start < end <= min(steps.size, phrase.size)
    and is_reached(step, steps[step.start].score, phrase[step.start..end], words)
    and every start in 0..end {
      is_unbeaten(step.score, steps[start].score, phrase[start..end], words)
    }
}

spec fn are_best(steps: [Step], phrase: [Char], words: Dictionary) -> Bool {
  steps.size > 0
    and steps[0].score == Score {}
    and every end in 1..steps.size { is_best(steps[end], end, steps, phrase, words) }
}

fn step_from(start: Size, before: Score, reading: [Char], words: Dictionary) -> Step {
  require reading.size > 0
  claim result.start == start
  claim is_reached(result, before, reading, words)
    and is_unbeaten(result.score, before, reading, words)

  form = words.cheapest(reading)
  score = if form is some(listed) {
    Score { ..before, cost: before.cost + listed.cost }
  } else {
    Score { ..before, left: before.left + reading.size }
  }

  Step { score, start, form }
}

// Returns the best step for the next prefix. At a tie the longest span wins, which keeps a run of
// unlisted kana in one piece.
fn next_step(steps: [Step], phrase: [Char], words: Dictionary) -> Step {
  require 0 < steps.size <= phrase.size
  claim is_best(result, steps.size, steps, phrase, words)

  end = steps.size
  var best = step_from(0, steps[0].score, phrase[0..end], words)
  for start in 1..end {
    invariant every tried in 0..start {
      is_unbeaten(best.score, steps[tried].score, phrase[tried..end], words)
    }

    step = step_from(start, steps[start].score, phrase[start..end], words)
    if step.score.beats(best.score) { best = step }
  }

  best
}

// Returns the best step for each prefix of the phrase, from the empty one to all of it.
fn best_steps(phrase: [Char], words: Dictionary) -> List<Step> {
  claim result.size == phrase.size + 1 and are_best(result, phrase, words)

  var steps: List<Step> = [Step { score: Score {}, start: 0, form: none }]
  while steps.size <= phrase.size { steps.push(next_step(steps, phrase, words)) }

  steps
}

// No division of a prefix does better than that prefix's step.
proof fn no_rival_wins(
  rival: [PhraseSpan],
  end: Int,
  steps: [Step],
  phrase: [Char],
  words: Dictionary,
) {
  require steps.size == phrase.size + 1, are_best(steps, phrase, words)
  require 0 <= end <= phrase.size, is_division(rival, phrase[..end], words)
  claim at_most(steps[end].score, left_as_kana(rival), total_cost(rival))

  if rival.last() is some(last) {
    no_rival_wins(rival[..rival.size - 1], end - last.reading.size, steps, phrase, words)
  }
}

pub fn divide_phrase(phrase: [Char], words: Dictionary) -> List<PhraseSpan> {
  claim is_division(result, phrase, words)

  // No division leaves less kana outside the dictionary, or leaves as little and costs less.
  claim every rival: List<PhraseSpan> {
    if is_division(rival, phrase, words) {
      left_as_kana(result) < left_as_kana(rival)
        or (left_as_kana(result) == left_as_kana(rival) and total_cost(result) <= total_cost(rival))
    }
  }

  steps = best_steps(phrase, words)
  spec best = steps[phrase.size].score
  prove every rival: List<PhraseSpan> {
    if is_division(rival, phrase, words) { at_most(best, left_as_kana(rival), total_cost(rival)) }
  } by {
    no_rival_wins(rival, phrase.size, steps, phrase, words)
  }

  var spans = List<PhraseSpan>(), end = phrase.size
  while end > 0 {
    invariant 0 <= end <= phrase.size and is_division(spans, phrase[end..], words)
    invariant steps[end].score.left + left_as_kana(spans) == best.left
    invariant steps[end].score.cost + total_cost(spans) == best.cost

    step = steps[end]
    spans.insert(0, PhraseSpan { reading: copy phrase[step.start..end], form: step.form })
    end = step.start
  }

  spans
}
