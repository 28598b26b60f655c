# Notes

## Rules that must always hold
1. A word that I haven't learned has its aid the first time I meet it on a pair of facing pages,
   however an edit has moved the breaks, and whatever page a release is numbered from. That includes a
   word whose reading is hard for my grade, however easy its kanji.
2. A word with an unlearned kanji is familiar only if a known line has exactly its spelling and
   reading. With both vocabularies empty, the kanji alone decide every page.
3. A word is never separated from its aid: both are whole, in one column, with room for the aid.
4. Taking the aids out of an edition gives exactly the approved text.
5. Nobody guesses a reading for me. One that's ambiguous or missing waits for a proofreader, and until
   then its edition has no pages and no new release. What they settle is never put on other
   characters, and no part of a run that they divide gets its reading from the glossary.
6. A settled word never gets the glossary's reading back through an edit, and if it's hard, it stays
   settled or waits. That goes for as long as each approved text keeps its run of kanji. The service
   sees only the two texts, so an edit that looks just like a cut or a move counts as one.
7. A column never overflows, and never breaks where the editor's punctuation rules forbid it.
8. Nothing is released until a proofreader has inspected each page as it now stands, and a release
   never changes afterward. Whoever asks for other page numbers gets just the released columns, page
   for page, and changes nothing for anyone.
9. Only editors edit, only proofreaders approve, settle and inspect, and only publishers release.
10. A disabled admin can do nothing, and some admin always remains.
11. Nobody replaces the house's vocabulary without naming its current revision.

## Other rules
These are the ones that neither SPEC.md nor README.md gives.

Words and readings:
- A run of kanji takes in 々, 〻, 〆, ヵ and ヶ, and a word's aid covers all of it. 〆, ヵ and ヶ never
  count as unlearned, so once 切 is learned, only a vocabulary gives 〆切 an aid.
- A 々 or 〻 is unlearned if the kanji before it is. That goes even where a settlement parts the two,
  and whatever line there is for that kanji.
- A variation selector is part of its character. So 葛 with one is a single character, is always
  unlearned, and doesn't match a line's plain 葛.
- A grade with no list teaches nothing.
- A run that isn't in the glossary is never read from its parts.
- The glossary entry with the longest matching `followed_by` wins. Entries for the same word and ending
  are pooled.
- A voiced kana in the text, such as が, matches an ending or a rule's mark whether it's one code
  point or two.
- An aid comes once on a spread for each spelling and reading. So in 方 (かた), 方 (ほう), 方 (かた),
  the first two have one, and the third doesn't.

Settlements and holds:
- A later settlement replaces any that it overlaps.
- Approving an edit also drops the settlements of any paragraph that comes twice between its first
  change and its last, in either text. A copy of one of the paragraphs there counts as there too if
  it's next to them, since either might be the one that was cut.
- A dropped settlement holds each run that's spelled like its word, or like the whole run that the word
  was in. It does so in paragraphs that can't be told from their copies too.
- A run stays held in all editions, whether or not it's settled again or the glossary changes, and
  moves with its paragraph as a settlement does. Where a settlement would be dropped, the hold passes
  on as if the whole run had been settled, but isn't listed in `dropped_settlements`.
- Approving the same revision again succeeds, and lists no `dropped_settlements`.
- A hold from before private-use characters were kanji holds the whole run that it's now in. A
  settlement from then divides its run if it has only part of it.

Vocabularies:
- A hard line matches a reading in the other kana letter by letter, so キょう matches きょう, as ヾ
  does ゞ. Readings are compared exactly for a book's line that replaces the house's, for the
  glossary's candidates, and for a repeat on a spread.
- Changing a vocabulary drops no settlement, and alters no hold.
- The house's revision goes up even if the same lines are sent again. A request with a bad line gets
  400 whatever revision it names.
- A vocabulary is shown in order, and with no defaults filled in. A null is as good as leaving a field
  out.

Layout:
- Each character takes one cell, even a Latin letter or a digit. An aid has two letters to a cell,
  and stretches its word if it needs more room.
- An unfamiliar word is never broken, even where it has no aid. A familiar one may be, and a column
  may end between a word and the kana after it.
- Each paragraph starts a column, and an empty one leaves it blank. No indent is added, and the title
  isn't laid out.
- The punctuation rules cover an unfamiliar word's first and last characters too, as in ３ヶ月. Such
  a word never hangs.
- A rule's mark with a variation selector is another mark, and is listed separately.
  The half-width ﾞ and ﾟ always stay with the character before them.
- The punctuation rules don't apply at a paragraph's own start or end. An edition that leaves out a
  rule gets the usual strict one, which its settings show. It's saved with them, so it changes only
  when an editor sends the settings again.
- If the rules tie together more than a column holds, the edition is refused, and no rule is bent.
  That counts the aids where they fall, and no earlier column is cut short to spare a word its aid.

Staff and releases:
- An account's role never changes. An admin only manages accounts and reads. Someone who forgets their
  password needs a new account.
- A page has to be inspected again if its contents, its number, the page's size, or whether it's the
  last page has changed, but not just because it has become the first. An inspection stays valid after
  its proofreader leaves.
- When a proofreader approves a text, each edition's pages move to it at once.
- A release names the revision of its text. Releasing an unchanged edition again is refused.

Other page numbers:
- The new numbers may run past 10,000.
- A move by an odd number is refused just if a word has its aid on the first page of a released spread
  and not on the second, and the second has its characters together in one column with no aid.
- An empty `first_page` gets 400. One that isn't from 1 to 10,000 does even if there's no such release.

Sizes:
- A text has up to 500,000 characters, counted as code points. It has no control character but `\n`,
  and is never normalized.
- A glossary has up to 50,000 entries. A word has up to 32 kanji, and for each ending up to 32 readings
  over all of its entries, each of up to 32 kana.
- A vocabulary has no two lines with the same word and reading.
- A request has up to 16 MiB, and a glossary or a vocabulary has to fit in one.
- A book has up to 100,000 settlements, sent up to 5,000 at a time.
- An edition has up to 10,000 pages, each of 1 to 100 columns of 2 to 100 cells.
