// The kinds of character in Japanese text.
import unicode

// The marks that repeat a kanji, as in 人々, aren't on any grade's list, so they don't count.
pub fn is_kanji(c: Char) -> Bool { unicode.script(c) is :han and c is not '々' | '〻' }

expect "山𠮷〇".chars.all(c => is_kanji(c))
expect not "々やヤー、A".chars.any(c => is_kanji(c))
