// The input method: what each key does to a phrase before it's entered.
import extra/tui { Keystroke }
import ./conversion { Change, Conversion, PhraseWord }
import ./dictionary { Dictionary }
import ./kana { text_of }
import ./notice { Kept, Piece, characters, words_in }
import ./romaji { Typing }

// With `letters`, keys are entered as they are, as for an e-mail address.
pub type Input = typing(Typing) | converting(Conversion) | letters

pub fn Input.new() -> Input { :typing(Typing {}) }

// The converted words that are waiting to be entered.
pub spec fn Input.words(self) -> [Kept] {
  if self is :converting(phrase) { conversion.converted(phrase.words) } else { [] }
}

// Whether a conversion that's open after a step goes back to what had been typed before it.
pub spec fn keeps_typed(before: Input, after: Input) -> Bool {
  :converting(phrase) = after else return true
  match before {
    :typing(typing) => phrase.typed == typing
    :converting(earlier) => phrase.typed == earlier.typed
    :letters => false
  }
}

pub spec fn cancels(stroke: Keystroke) -> Bool {
  stroke.key is :escape | :backspace and stroke.mods is :plain | :shift
}

// Returns what accepting the phrase now would enter.
pub fn Input.pieces(self) -> List<Piece> {
  claim words_in(result) == @words()

  match self {
    :typing(typing) => characters(text_of(typing.finished()))
    :converting(phrase) => phrase.pieces()
    :letters => []
  }
}

pub fn Input.accept(edit self) -> List<Piece> {
  claim self is not :converting(_)
  claim result == (old self).pieces() and not @has_phrase()

  entered = @pieces()
  if self is not :letters { self = Input.new() }
  entered
}

// Switches between kana and letters, and returns the phrase that this accepts.
pub fn Input.switch_script(edit self) -> List<Piece> {
  claim result == (old self).pieces() and not @has_phrase()

  entered = @pieces()
  self = if self is :letters { Input.new() } else { :letters }
  entered
}

// Returns what the key enters, which is often nothing, or none if it isn't an input method's key.
pub fn Input.press(edit self, stroke: Keystroke, dictionary: Dictionary) -> List<Piece>? {
  // A conversion starts from what was typed, holds on to that, and gives it back at Esc.
  claim keeps_typed(old self, self)
  claim if old self is :converting(before) and cancels(stroke) {
    self == :typing(before.typed) and result is some([])
  }

  // A key that it has no use for changes nothing.
  claim if result is none { self == old self }

  // Nothing is entered while a conversion is open, and a key that ends one without canceling it
  // enters all its words.
  claim if self is :converting(_) { result is none | some([]) }
  claim if old self is :converting(_) and self is not :converting(_) and not cancels(stroke) {
    result is some(entered) and words_in(entered) == (old self).words()
  }

  // The only other word is F7's, whose reading is the kana that was being typed.
  claim if old self is not :converting(_) and result is some(entered) and words_in(entered) != [] {
    stroke.key is :function(7)
      and old self is :typing(typing)
      and words_in(entered) is [word]
      and word.reading == typing.finished()
  }

  // Passed on, these would accept the conversion and remove a word at its end, away from the caret.
  is_plain = stroke.mods is :plain | :shift
  removes = stroke.key is :delete or (stroke.key is :backspace and not is_plain)
  if self is :converting(_) and removes { return [] }

  if not is_plain { return none }
  if stroke.key is :char(char) and (char != ' ' or not @has_phrase()) { return @type_char(char) }
  if not @has_phrase() { return none }
  if stroke.key is :enter { return @accept() }

  match edit self {
    :typing(typing) => match stroke.key {
      :char(' ') => self = :converting(Conversion.new(typing, dictionary))
      :backspace => typing.backspace()
      :escape => self = Input.new()
      :function(7) => {
        reading = typing.finished()
        self = Input.new()
        return PhraseWord { written: text_of(kana.to_katakana(reading)), reading }.pieces()
      }
      else => return none
    }
    :converting(phrase) => if stroke.key is :escape | :backspace {
      self = :typing(phrase.typed)
    } else {
      phrase.apply(try change_for(stroke, phrase.focused()), dictionary)
    }
    :letters => return none
  }

  []
}

pub fn Input.has_phrase(self) -> Bool {
  match self {
    :typing(typing) => not typing.is_empty()
    :converting(_) => true
    :letters => false
  }
}

// Typing on from a conversion accepts it. A character that isn't ASCII comes from some other input
// method, so it's entered as it is.
fn Input.type_char(edit self, char: Char) -> List<Piece> {
  claim self is not :converting(_)
  claim words_in(result) == (old self).words()

  if self is :letters { return characters("{char}") }
  if char == ' ' { return @accept() + characters("\u{3000}") }
  if char is not '!'..='~' { return @accept() + characters("{char}") }

  entered: List<Piece> = if self is :converting(_) { @accept() } else { [] }
  if edit self is :typing(typing) { typing.press(char) }
  entered
}

fn change_for(stroke: Keystroke, focused: PhraseWord) -> Change? {
  match (stroke.key, stroke.mods) {
    (:left, :shift) => :shorten
    (:right, :shift) => :lengthen
    (:left, _) => :focus_previous
    (:right, _) => :focus_next
    (:up, _) => :previous_form
    (:down | :char(' '), _) => :next_form
    (:function(6), _) => :choose(text_of(focused.reading))
    (:function(7), _) => :choose(text_of(kana.to_katakana(focused.reading)))
    else => none
  }
}
