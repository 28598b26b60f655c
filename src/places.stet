// Places in a text, as people are told them: a paragraph, and a position among its characters. Both
// count from 1.
import ./japanese

pub type Ordinal = Int where 1 <= it <= 1_000_000

pub type Place = (Int, Int)

// The place of the character that follows the one at `place`.
pub fn after(place: Place, character: Str) -> Place {
  if character == "\n" { (place.0 + 1, 1) } else { (place.0, place.1 + 1) }
}

// The rest is for claims, in which `at` is an index among all of the text's characters.

pub spec fn paragraph_at(characters: [Str], at: Int) -> Int {
  if at <= 0 { return 1 }
  paragraph_at(characters, at - 1) + if characters.get(at - 1) == "\n" { 1 } else { 0 }
}

pub spec fn position_at(characters: [Str], at: Int) -> Int {
  if at <= 0 or characters.get(at - 1) == "\n" { 1 } else { position_at(characters, at - 1) + 1 }
}

pub spec fn is_in_word(characters: [Str], at: Int) -> Bool {
  characters.get(at) is some(character) and japanese.can_be_in_word(character)
}

pub proof fn stays_in_paragraph(characters: [Str], start: Int, end: Int) {
  require 0 <= start <= end and every at in start..end { characters.get(at) != "\n" }
  decreases end - start
  claim paragraph_at(characters, end) == paragraph_at(characters, start)
  claim position_at(characters, end) == position_at(characters, start) + end - start

  if start < end { stays_in_paragraph(characters, start, end - 1) }
}
