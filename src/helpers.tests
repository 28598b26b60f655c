// Small values that several modules' tests make by hand.
import ./japanese { Reading, Spelling }
import ./words { Ordinal, Settlement }

pub fn settled(
  paragraph: Ordinal,
  position: Ordinal,
  word: Spelling,
  reading: Reading = "よみ",
) -> Settlement {
  Settlement { paragraph, position, word, reading }
}

// The set of a text's code points.
pub fn set_of(characters: Str) -> Set<Text> { Set.of(characters.chars.map(c => "{c}")) }
