// The kinds of character in Japanese text. A Str here is one character as a reader sees it, which
// may be several code points, such as a kanji and a selector for its variant shape.
import unicode

pub fn characters(text: Str) -> List<Str> { unicode.graphemes(text).list() }

// The marks that repeat a kanji, as in 人々, aren't on any grade's list, so they don't count.
pub fn is_kanji(c: Char) -> Bool {
  (unicode.script(c) is :han and c is not '々' | '〻') or is_private_use(c)
}

// A house gives these codes to the kanji that Unicode lacks (gaiji).
fn is_private_use(c: Char) -> Bool {
  c is '\u{e000}'..='\u{f8ff}' | '\u{f0000}'..='\u{ffffd}' | '\u{100000}'..='\u{10fffd}'
}

pub fn is_repeat_mark(character: Str) -> Bool { character.chars.any(c => c is '々' | '〻') }

pub fn is_hiragana(c: Char) -> Bool { c is 'ぁ'..='ゖ' | 'ゝ' | 'ゞ' }

fn is_kana(c: Char) -> Bool { is_hiragana(c) or c is 'ァ'..='ヺ' | 'ー' | 'ヽ' | 'ヾ' }

// Whether this is a katakana that has a hiragana, as all do but ー and ヷ to ヺ.
fn has_hiragana(c: Char) -> Bool { c is 'ァ'..='ヶ' | 'ヽ' | 'ヾ' }

pub fn in_hiragana(reading: Str) -> Text {
  if not reading.chars.any(c => has_hiragana(c)) { return reading }

  var text = ""
  for c in reading.chars {
    shift = if has_hiragana(c) { Int('ァ') - Int('ぁ') } else { 0 }
    text.push_char(Char.of(u32(Int(c) - shift)) else panic("it's a hiragana"))
  }

  text
}

// Whether this is a control character, or one of Unicode's own line and paragraph separators.
pub fn is_control(c: Char) -> Bool {
  c is '\u{0}'..='\u{1f}' | '\u{7f}'..='\u{9f}' | '\u{2028}' | '\u{2029}'
}

// Whether an aid may stand beside this character: a kanji, or a mark that's read as one (一ヶ月).
pub fn is_part_of_word(character: Str) -> Bool {
  character.chars.any(c => is_kanji(c) or c is '々' | '〻' | '〆' | 'ヵ' | 'ヶ')
}

// The same, for code with proofs. They can't see Unicode's tables, so this rules out the newline by
// name.
pub fn can_be_in_word(character: Str) -> Bool { character != "\n" and is_part_of_word(character) }

// Whether a word after this character may count something, and so be read another way (３日,
// ３ケ月).
pub fn leads_to_counter(character: Str) -> Bool {
  character.char_count() == 1 and character.chars.all(c => c is '0'..='9' | '０'..='９' | 'ケ')
}

pub const longest_spelling = 32

// A word as an aid covers it, which leaves out any kana that follow its kanji.
pub type Spelling = Text
  where 1 <= it.char_count() <= longest_spelling
      and characters(it).all(character => is_part_of_word(character)),
    "must be 1 to 32 kanji, without kana"

pub type Reading = Text
  where 1 <= it.char_count() <= 32 and it.chars.all(c => is_kana(c)), "must be 1 to 32 kana"

expect "山𠮷〇".chars.all(c => is_kanji(c))
expect not "々やヤー、A".chars.any(c => is_kanji(c))
expect characters("葛\u{e0100}か\u{3099}\n") == ["葛\u{e0100}", "か\u{3099}", "\n"]
expect Spelling.of("一ヶ月") is not none and Spelling.of("食べ物") is none
expect Reading.of("びーる") is not none and Reading.of("yama") is none and Reading.of("") is none
