// Picks out the words that an edition's readers haven't learned.
import ./glossaries { Glossary }
import ./holds { Hold }
import ./settlements { Settlement }
import ./vocabulary { Vocabulary }
import ./words { Appearance }

// Returns the unfamiliar words in order. The settlements and holds have to be for this text.
pub fn find_unfamiliar(
  characters: [Str],
  glossary: Glossary,
  settlements: [Settlement],
  holds: [Hold],
  learned: Set<Text>,
  vocabulary: Vocabulary,
) -> List<Appearance> {
  claim words.are_in_order(result, characters.size)

  // These are just the text's words that the vocabulary finds unfamiliar, each as it was found.
  spec all = words.find_all(characters, glossary, settlements, holds, learned)
  claim every word in all {
    if vocabulary.makes_unfamiliar(word, characters[word.start..word.end]) { word.is_among(result) }
  }

  claim every listed in result {
    spelled = characters[listed.start..listed.end]
    listed.is_among(all)
      and vocabulary.makes_unfamiliar(listed, spelled)
      and listed.every_time == vocabulary.aids_every_time(spelled, listed.reading)
  }

  // No word whose reading is hard is missed, however easy its kanji.
  claim every word in all {
    if vocabulary.is_hard(characters[word.start..word.end], word.reading) { word.is_among(result) }
  }

  // Nor is a held word that has no reading, if a hard word may be anywhere in it.
  claim every word in all {
    if word.reading is none
        and word.is_held
        and vocabulary.contains_hard_spelling(characters[word.start..word.end]) {
      word.is_among(result)
    }
  }

  // Without any lines, the kanji alone decide.
  claim if vocabulary.is_empty() {
    (every listed in result { listed.has_unlearned_kanji and not listed.every_time })
      and every word in all { not word.has_unlearned_kanji or word.is_among(result) }
  }

  // No kanji that the reader hasn't learned is missed, and nor is a mark that repeats one, unless
  // a known line has its word's spelling and reading.
  claim every at in 0..characters.size {
    if words.is_unlearned(characters[at], learned) or words.is_unreadable(characters, at, learned) {
      any word in all {
        word.start <= at < word.end
          and (word.is_among(result)
            or vocabulary.is_known(characters[word.start..word.end], word.reading))
      }
    }
  }

  var found = List<Appearance>()
  for word in words.find_all(characters, glossary, settlements, holds, learned) {
    aid = vocabulary.aid_for(word, characters[word.start..word.end])
    if aid is not :not_needed {
      found.push(Appearance { ..word, every_time: aid is :every_time })
    }
  }

  found
}
