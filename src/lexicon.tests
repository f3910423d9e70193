import ./dictionary_file
import ./kana { text_of }

fn readings(file: Str, written: Str) -> Text {
  key = key_of(written)
  lexicon = Lexicon.new(dictionary_file.parse(file), key)
  expect lexicon.cheapest(key)?.reading == lexicon.readings(key).first()
  lexicon.readings(key).map(reading => text_of(reading)).join(" ")
}

test "readings are offered cheapest first, and the later line of two at one cost" {
  file = "とう 塔 1\nひがし 東 20\nあずま 東 30\nとう 東 20\n"
  expect readings(file, "東") == "とう ひがし あずま"
  expect readings(file, each("東京", "西")) == ""
}

test "a later line changes an entry's cost, and its place at a tie" {
  expect readings("ひがし 東 1\nあずま 東 2\nひがし 東 3", "東") == "あずま ひがし"
  expect readings("ひがし 東 1\nあずま 東 1\nひがし 東 1", "東") == "ひがし あずま"
}

test "digits match in either width, and selectors are ignored on either side" {
  (listed, written) = each(
    ("0123456789日", "０１２３４５６７８９日"),
    ("２0日", "2０日"),
    ("葛飾", "葛\u{e0100}飾"),
    ("葛\u{fe00}飾", "葛飾\u{e0101}"),
  )
  expect readings("よみ {listed} 1", written) == "よみ"
}

test "nothing else is taken for the same character" {
  (listed, written) = each(("A棟", "Ａ棟"), ("1番", "①番"), ("神田", "\u{fa19}田"))
  expect readings("よみ {listed} 1", written) == ""
}

test "a reading that two forms of a word share is offered once" {
  expect readings("ふつか 2日 9\nににち 2日 5\nふつか ２日 1", "2日") == "ふつか ににち"
}
