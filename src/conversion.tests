import ./dictionary_file

const words: Dictionary = dictionary_file.parse("""
  ここ ここ 1
  で で 1
  では では 1
  きもの 着物 5
  はきもの 履物 6
  はきもの 履き物 7
  """)

fn after(changes: [Change]) -> Conversion {
  var conversion = Conversion.new(Typing { kana: "ここではきもの".char_list() }, words)
  for change in changes { conversion.apply(change, words) }
  conversion
}

fn shown(changes: [Change]) -> Text { after(changes).words.map(word => word.written).join("|") }

test "moving a boundary divides the rest afresh" {
  expect shown([]) == "ここ|では|着物"
  expect shown([:focus_next, :shorten]) == "ここ|で|履物"
  expect shown([:focus_next, :lengthen]) == "ここ|ではき|もの"
  expect shown([:next_form, :focus_next, :shorten, :lengthen]) == "ココ|では|着物"
}

test "a word can't be emptied or pass the end, and nor can the focus" {
  expect shown([:focus_previous, :focus_next, :shorten, :shorten]) == "ここ|で|履物"
  expect shown([:focus_next, :focus_next, :focus_next, :lengthen]) == "ここ|では|着物"
}

test "the alternatives go round in both directions" {
  start: List<Change> = [:focus_next, :shorten, :focus_next]
  expect after(start).alternatives(words) == ["履物", "履き物", "はきもの", "ハキモノ"]
  expect shown(start + [:choose("はきもの"), :choose("着物")]) == "ここ|で|はきもの"
  expect shown(start + [:next_form]) == "ここ|で|履き物"
  expect shown(start + [:previous_form]) == "ここ|で|ハキモノ"
  expect shown(start + [:previous_form, :next_form]) == "ここ|で|履物"
}

test "only the words that were converted carry readings" {
  expect after([]).pieces()
    == notice.characters("ここでは") + [Piece { text: "着物", reading: "きもの" }]
}

test "after any changes, the notice reads as what was typed" (changes: List<Change>) {
  conversion = after(changes)
  expect conversion.pieces().map(piece => piece.reading else piece.text).join("")
    == "ここではきもの"
  expect conversion.alternatives(words).has(conversion.focused().written)
}
