import ./dictionary { Dictionary, Form }
import ./dictionary_file
import ./kana { text_of }
import ./lexicon { key_in }
import ./notice { characters, text_in }

fn words_of(pieces: [Piece], from: Size, to: Size, dictionary: Dictionary) -> List<StretchSpan> {
  divide_stretch(pieces, from, to, Lexicon.new(dictionary, key_in(pieces[from..to])))
}

// Only what's in brackets is divided, if there are any. A + begins a new paste.
fn proposal(text: Str, file: Str) -> Text {
  marked = text.split('+').list().flat_map(part => characters(part))
  pieces = marked.filter(piece => piece.text != "[" and piece.text != "]")
  from = marked.find(Piece { text: "[" }) else 0
  to = (marked.find(Piece { text: "]" }) else marked.size + 1) - 1
  words_of(pieces, from, to, dictionary_file.parse(file))
    .map(word => text_in(pieces[word.start..word.end]) + text_of(word.entry?.reading else []))
    .join("|")
}

test "the cheapest division wins, and not the longest word" {
  file = "とうきょう 東京 10\nと 都 10\nひがし 東 5\nきょうと 京都 10\nとうきょうと 東京都"
  expect proposal("東京都", "{file} 30") == "東ひがし|京都きょうと"
  expect proposal("東京都", "{file} 14") == "東京都とうきょうと"
}

test "the dearest words are still proposed before a kanji is left over" {
  expect proposal("根岸", "ね 根 4294967295\nぎし 岸 4294967295") == "根ね|岸ぎし"
  expect proposal("根の岸", "ねの 根の 0\nのぎし の岸 9\nね 根 9") == "根ね|の岸のぎし"
}

test "neighboring kanji that are left over make one word, and other text makes none" {
  expect proposal("中央々の\u{e000}區", "なか 中 1\nの の 1") == "中なか|央々|\u{e000}區"
  expect proposal(each("", "のa1"), "の の 1") == ""
}

test "at a tie the longer last word wins, and then the later one" {
  expect proposal("東京都", "あ 東京 1\nい 都 1\nう 東 1\nえ 京都 1") == "東う|京都え"
  expect proposal("行います", "おこない 行い 1\nぎょう 行 1") == "行いおこない"
  expect proposal("お申込み", "あ お申込 1\nい 申 0\nう 込み 1") == "お申込あ"
  expect proposal("東京都庁", "あ 東京 1\nい 京都 1") == "東京あ|都庁"
  expect proposal("お話し", "い 話し 1\nあ お話 1") == "話しい"
}

test "no word begins or ends between two digits, even at the edge of what's divided" {
  file = "ふつか 2日 1\nにち 日 9\nだいいち 第1 1\nだい 第 9"
  expect proposal("第1と２日", file) == "第1だいいち|２日ふつか"
  expect proposal(each("第12日", "第１2日", "第1+\u{fe00}2日"), file) == "第だい|日にち"
  expect proposal("1[2日]", file) == "日にち" and proposal("[第1]2", file) == "第だい"
}

test "a selector that stands apart goes with the kanji before it" {
  expect proposal("葛+\u{e0100}飾+\u{e0100}区", "かつしか 葛飾 1\nく 区 1")
    == "葛\u{e0100}飾\u{e0100}かつしか|区く"
}

// `plain` is what the character matches.
table Letter | text: Str     | plain: Str | is_kanji: Bool {
  east       | "東"          | "東"       | true
  capital    | "京"          | "京"       | true
  variant    | "東\u{e0100}" | "東"       | true
  kana       | "の"          | "の"       | false
  digit      | "1"           | "1"        | false
  wide_digit | "１"          | "1"        | false
}

type Letters = List<Letter> where it.size <= 8

// An entry for some of the text's own letters, so that many entries overlap and tie.
data Line { start: u8, size: u8, cost: u8 }
type Lines = List<Line> where it.size <= 12

fn plain(letters: [Letter]) -> Text { letters.map(letter => letter.plain).join("") }

// Returns every division from `at` on. Each entry comes with the plain text that it matches.
fn divisions(text: [Letter], at: Size, entries: [(Text, Entry)]) -> List<List<StretchSpan>> {
  if at == text.size { return [[]] }
  var found: List<List<StretchSpan>> = if text[at].is_kanji {
    []
  } else {
    divisions(text, at + 1, entries)
  }

  for end in at + 1..=text.size {
    letters = text[at..end]
    var words = List<StretchSpan>()
    if letters.all(letter => letter.is_kanji) {
      words.push(StretchSpan { start: at, end, entry: none })
    }

    splits_number = [at, end].any(cut => 0 < cut < text.size and plain(text[cut - 1..=cut]) == "11")
    if letters.any(letter => letter.is_kanji) and not splits_number {
      matching = entries.reversed().filter(((matched, _)) => matched == plain(letters))
      if matching.min_by(((_, entry)) => entry.form.cost) is some((_, entry)) {
        words.push(StretchSpan { start: at, end, entry })
      }
    }

    for word in words {
      for rest in divisions(text, end, entries) { found.push([word] + rest) }
    }
  }

  found
}

// The best division has the least rank.
fn rank(words: [StretchSpan], text: [Letter]) -> (Int, Int, List<(Int, Int)>) {
  (
    words.filter(word => word.entry is none).sum(word => word.end - word.start),
    words.filter_map(word => word.entry).sum(entry => Int(entry.form.cost)),
    words.reversed().map(word => (word.start - word.end, text.size - word.end)),
  )
}

test "it matches a search of every division, ties included" (text: Letters, lines: Lines) {
  if text.is_empty() { return }
  var dictionary = Dictionary.new(), entries = List<(Text, Entry)>()
  for number, line in lines {
    letters = text[Int(line.start) % text.size..].first_items(1 + Int(line.size) % 3)
    form = Form { written: letters.map(letter => letter.text).join(""), cost: line.cost % 3 }
    entry = Entry { reading: "{number}".char_list(), form }
    dictionary.add(entry)
    entries.push((plain(letters), entry))
  }

  pieces = text.map(letter => Piece { text: letter.text })
  expect words_of(pieces, 0, pieces.size, dictionary)
    == divisions(text, 0, entries).min_by(words => rank(words, text))
}
