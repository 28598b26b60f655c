// Makes pieces from a text in which 山 is read やま, 湖 is read みずうみ, and 方 and 形 are both
// かた.
fn pieces_of(text: Str) -> List<Piece> {
  text.char_list().map(c => match c {
    '\n' => Piece.paragraph_end
    '山' => word("山", "やま")
    '湖' => word("湖", "みずうみ")
    '方' | '形' => word("{c}", "かた")
    else => Piece.character("{c}")
  })
}

fn word(text: Str, reading: Str) -> Piece {
  :word(Word { characters: text.char_list().map(c => "{c}"), reading })
}

const usual = Punctuation {
  not_at_start: Set.of(["。", "」", "ー"]),
  not_at_end: Set.of(["「"]),
  may_hang: Set.of(["。"]),
}

// Shows the columns with a | between them, and a * after each word that has its aid.
fn shown(text: Str, format: Format) -> Text {
  chars = text.char_list()
  var out = ""
  for at, spot in place(pieces_of(text), format, usual) {
    if at > 0 and spot.row == 0 { out.add("|") }
    if chars[at] != '\n' { out.push_char(chars[at]) }
    if spot.has_aid { out.add("*") }
  }

  out
}

// Each page is one column of three cells, so the spreads are columns 0 and 1, 2 and 3, and so on.
const small = Format { column_height: 3, columns_per_page: 1, first_page: 2 }

test "a word has its aid once on each spread" {
  expect shown("山と山と山と山と山", small) == "山*と山|と山と|山*と山"
}

test "page 1 faces no other page" {
  expect shown("山と山と山と山と山", Format { ..small, first_page: 1 }) == "山*と山|と山*と|山と山"
}

test "an edit that moves a word to the next spread gives it its aid" {
  expect shown("山あいうえ山", small) == "山*あい|うえ山"
  expect shown("山あいうえお山", small) == "山*あい|うえお|山*"
}

test "a long aid stretches its word, which moves whole to the next column" {
  expect shown("あい湖う", small) == "あい|湖*う"
  expect shown("湖あいう湖", small) == "湖*あ|いう湖"
  expect shown("湖あいうえ湖おか", small) == "湖*あ|いうえ|湖*お|か"
}

test "words are the same only if their kanji and their readings are" {
  expect shown("方形方", small) == "方*形*方"
  spots = place([word("方", "かた"), word("方", "ほう")], small, usual)
  expect spots.all(spot => spot.has_aid)
}

test "each paragraph starts a column, and an empty one leaves it blank" {
  expect shown("あいう\n\nえ\n", small) == "あいう||え"
}

test "a word that's longer than a column is refused" {
  expect place([word("承", "うけたまわ")], small, usual).size == 1
  expect place([:character("お"), word("承", "うけたまわります")], small, usual) fails TooLong {
    piece: 1,
  }
}

test "a closing mark takes the character before it to the next column" {
  expect shown("あいう」え", small) == "あい|う」え"
  expect shown("あい山」え", small) == "あい|山*」え"
}

test "an opening mark goes with the character after it" {
  expect shown("あい「う」", small) == "あい|「う」"
}

test "a full stop hangs, unless another mark has to follow it" {
  expect shown("あいう。え", small) == "あいう。|え"
  expect shown("あいう。\nえ", small) == "あいう。|え"
  expect shown("あいう。」", small) == "あい|う。」"
}

test "a word that punctuation pushes to the next spread gets its aid" {
  expect shown("山あいうえ山」", small) == "山*あい|うえ|山*」"
}

test "a paragraph may start or end with any mark" {
  expect shown("あ「\n」い", small) == "あ「|」い"
}

test "marks that can't be parted, and outgrow a column, are refused" {
  expect shown("あわーー", small) == "あ|わーー"
  expect shown("あわーーー", small) fails TooLong { piece: 4 }
}

test "a word that's tied to its own repeat needs room for only one aid" {
  tied = Punctuation { not_at_end: Set.of(["湖"]) }
  spots = place(pieces_of("あ湖湖"), Format { ..small, column_height: 4 }, tied)
  expect spots.all(spot => spot.column == 0)
}

test "a word that's tied to its own repeat needs room for both aids, if it has one every time" {
  tied = Punctuation { not_at_end: Set.of(["湖"]) }
  lake = Piece.word(Word { characters: ["湖"], reading: "みずうみ", every_time: true })
  spots = place([:character("あ"), lake, lake], Format { ..small, column_height: 4 }, tied)
  expect spots.map(spot => (spot.column, spot.cells, spot.has_aid))
    == [(0, 1, false), (1, 2, true), (1, 2, true)]
}
