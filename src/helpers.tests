// What several modules' tests share. Unlike src/model.tests, this may call the real code.
import ./japanese { Reading, Spelling }
import ./model { Book, Sound }
import ./places { Ordinal }
import ./settlements { Settlement }

pub fn settled(
  paragraph: Ordinal,
  position: Ordinal,
  word: Spelling,
  reading: Reading = "よみ",
) -> Settlement {
  Settlement { paragraph, position, word, reading }
}

// The set of a text's code points.
pub fn set_of(characters: Str) -> Set<Text> { Set.of(characters.chars.map(c => "{c}")) }

pub type Few = Int where 1 <= it <= 3

// A proofreader's drawn choice of a place, a length and a reading. The place wraps round if it's
// past the end of the text.
pub type Choice = (u8, Few, Sound)

// Settles each choice in the model's book, and returns what the real code makes of them and the
// book's `earlier` settlements.
pub fn settle_drawn(
  edit book: Book,
  choices: [Choice],
  earlier: [Settlement] = [],
) -> List<Settlement> {
  var all = copy earlier
  if book.cells.is_empty() { return all }

  for (place, length, sound) in choices {
    one = book.settle(place % book.cells.size, length, sound) else continue
    all = settlements.add(book.text(), all, [one])
  }

  all
}
