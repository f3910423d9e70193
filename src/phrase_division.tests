import ./dictionary { Entry }
import ./dictionary_file
import ./kana { text_of }

fn proposal(phrase: Str, file: Str) -> Text {
  spans = divide_phrase(phrase.char_list(), dictionary_file.parse(file))
  spans
    .map(span => if span.form is some(form) { form.written } else { text_of(span.reading) })
    .join("|")
}

test "the cheapest division wins, and not the longest first word" {
  file = "ここ ここ 1\nで で 1\nでは では 1\nきもの 着物 5\n"
  expect proposal("ここではきもの", "{file}はきもの 履物 4") == "ここ|で|履物"
  expect proposal("ここではきもの", "{file}はきもの 履物 6") == "ここ|では|着物"
}

test "the dearest words are still proposed before unlisted kana" {
  expect proposal("ねぎし", "ね 根 4294967295\nぎし 岸 4294967295\nねぎ 葱 0") == "根|岸"
}

test "a run of unlisted kana stays in one piece" {
  expect proposal("10じにぷらざ", "じ 時 1\nに に 1") == "10|時|に|ぷらざ"
  expect proposal("ぷらざ", "") == "ぷらざ"
  expect proposal("", "じ 時 1") == ""
}

type Sound = Int where 0 <= it < 2
type Reading = List<Sound> where 1 <= it.size <= 3
type Phrase = List<Sound> where it.size <= 7

fn kana_of(sounds: [Sound]) -> Kana {
  sounds.map(sound => if sound == 0 { 'あ' } else { 'い' })
}

// Tries every division, and returns the least (kana left, cost).
fn lowest(phrase: [Char], entries: [(Reading, u8)]) -> (Int, Int) {
  if phrase.is_empty() { return (0, 0) }
  skipped = lowest(phrase[1..], entries)
  var best = (skipped.0 + 1, skipped.1)
  for size in 1..=phrase.size {
    costs = entries.filter(entry => kana_of(entry.0) == phrase[..size]).map(entry => entry.1)
    rest = lowest(phrase[size..], entries)
    score = (rest.0, rest.1 + (costs.min() else continue))
    if score < best { best = score }
  }

  best
}

test "it matches a search of every division" (phrase: Phrase, entries: List<(Reading, u8)>) {
  var words = Dictionary.new()
  for at, (reading, cost) in entries {
    words.add(Entry { reading: kana_of(reading), form: Form { written: "{at}", cost } })
  }

  spans = divide_phrase(kana_of(phrase), words)
  left = spans.filter(span => span.form is none).sum(span => span.reading.size)
  cost = spans.filter_map(span => span.form).sum(form => Int(form.cost))
  expect (left, cost) == lowest(kana_of(phrase), entries)
  expect spans.flat_map(span => span.reading) == kana_of(phrase)
}

test "the starter dictionary converts the sentences of a circular" {
  (phrase, expected) = each(
    ("なつまつりのおしらせ", "夏祭りのお知らせ"),
    ("しののめこうえんでぼうさいくんれんをおこないます。", "東雲公園で防災訓練を行います。"),
    ("かきのとおりそうかいをかいさいいたします。", "下記のとおり総会を開催いたします。"),
    ("7がつ25にちごぜん10じはんにしゅうごうしてください", "7月25日午前10時半に集合してください"),
    ("まつもとさんとやまぐちさん", "松本さんと山口さん"),
    ("くも", "雲"),
    ("うてんのばあいはちゅうしにします", "雨天の場合は中止にします"),
    ("みなさまのごりかいとごきょうりょくをおねがいします", "皆様のご理解とご協力をお願いします"),
    ("もえるごみはかようびのあさにだしてください", "燃えるごみは火曜日の朝に出してください"),
  )
  expect proposal(phrase, dictionary_file.starter).replace("|", "") == expected
}
