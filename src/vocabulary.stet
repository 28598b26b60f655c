// The lines by which editors say in which grade a word and its reading become known.
import json { Json }
import ./japanese { Reading, Spelling }

pub type KnownFrom = Int where 0 <= it <= 12

// A field that was left out stays none, so that a line is shown as it was sent.
pub data Line is Json {
  word: Spelling,
  reading: Reading,
  known_from: KnownFrom? = none,
  every_time: Bool? = none,
}

// A word and its reading.
type Term = (Text, Text)

fn Line.term(self) -> Term { (@word, @reading) }

pub type Lines = List<Line>
  where it.size <= 50_000, "must have at most 50,000 lines",
    Set.of(it.map(line => line.term())).size == it.size,
    "must have no two lines with the same word and reading"
