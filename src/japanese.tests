const hiragana = "ぁあぃいぅうぇえぉおかがきぎくぐけげこごさざしじすずせぜそぞただちぢっつづてでとどなにぬねのはばぱひびぴふぶぷへべぺほぼぽまみむめもゃやゅゆょよらりるれろゎわゐゑをんゔゕゖゝゞ"
const katakana = "ァアィイゥウェエォオカガキギクグケゲコゴサザシジスズセゼソゾタダチヂッツヅテデトドナニヌネノハバパヒビピフブプヘベペホボポマミムメモャヤュユョヨラリルレロヮワヰヱヲンヴヵヶヽヾ"

test "each katakana has its hiragana, and no other kana changes" {
  expect in_hiragana(katakana) == hiragana
  expect in_hiragana(hiragana + "ーヷヸヹヺ") == hiragana + "ーヷヸヹヺ"
}

test "every private-use character is a kanji, and no other is unless it's Han" {
  for code in 0..=0x10ffff {
    c = Char.of(u32(code)) else continue
    if unicode.category(c) is :private_use {
      expect is_kanji(c) and Spelling.of("{c}") is not none
    } else if unicode.script(c) is not :han {
      expect not is_kanji(c)
    }
  }
}
