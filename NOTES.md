# Notes

## Rules that must always hold
1. A word that I haven't learned has its aid the first time I meet it on a pair of facing pages,
   however an edit has moved the breaks, and whatever page a release is numbered from.
2. A word is never separated from its aid: both are whole, in one column, with room for the aid.
3. Taking the aids out of an edition gives exactly the approved text.
4. Nobody guesses a reading for me. One that's ambiguous or missing waits for a proofreader, and
   what they settle is never put on other characters.
5. A column never overflows, and never breaks where the editor's punctuation rules forbid it.
6. Nothing is released until a proofreader has inspected each page as it now stands, and a release
   never changes afterward.
7. Only editors edit, only proofreaders approve, settle and inspect, and only publishers release.
8. An edit never puts the glossary's reading back on a word that a proofreader has settled, so long
   as each approved text keeps its run of kanji. The service sees only the two texts, so an edit that
   looks just like a cut or a move counts as one.
9. A word that waits for a proofreader keeps its edition from having pages or a new release.
10. A disabled admin can do nothing, and some admin always remains.
11. A word whose reading is hard for my grade has its aid at its first appearance on each spread,
    however easy its kanji.
12. A word with an unlearned kanji is familiar only if a known line has exactly its spelling and
    reading.
13. With both vocabularies empty, the kanji alone decide every page.
14. Asking for other page numbers never changes a release, for me or for anyone else.
15. A renumbered release has just the columns that were released, page for page.
16. No part of a divided run ever gets its reading from the glossary.
17. Nobody replaces the house's vocabulary without naming its current revision.
18. A hard word that I settled stays settled or waits after an edit that keeps its run of kanji,
    unless that looks like a cut or move.

## Other rules
Words and readings:
- A word is a whole run of kanji (with 々, 〻, 〆, ヵ and ヶ), without the kana after it, and its
  aid covers all of it. Its kanji make it unfamiliar if any of them is unlearned. 〆, ヵ and ヶ don't
  count, so once 切 is learned, only a vocabulary gives 〆切 an aid.
- Every private-use character is a kanji, everywhere. A hold from before that rule holds the whole run
  that it's now in, and a settlement from then divides its run if it has only part of it.
- An edition for grade N takes lists 1 to N as known. For readers who are only starting that year,
  make it for the grade before.
- A run that isn't in the glossary is an open question, and is never read from its parts. A
  proofreader can settle part of a run, and every other part then gets its reading only from a
  settlement.
- A 々 or 〻 is unlearned if the kanji before it is, even where a settlement parts the two.
- The glossary entry with the longest matching `followed_by` wins, and one with none matches anywhere.
  Entries for the same word and ending are pooled.
- A word that comes directly after a digit (0 to 9, or ０ to ９) or a full-size ケ gets its reading only
  from a settlement. That includes the ヶ月 of ３ヶ月.
- A voiced kana in the text, such as が, matches an ending or a rule's mark whether it's one code
  point or two.
- An aid comes once on a spread for each spelling and reading. So in 方 (かた), 方 (ほう), 方 (かた),
  the first two have one, and the third doesn't. But a hard line with `every_time` gives its
  word an aid at every appearance.
- A kanji with a variation selector is always unlearned. A grade with no list teaches nothing.
- An edition has no pages while one of its unfamiliar words is open. Familiar words need no reading.
- A settlement is for one place, applies in all of the book's editions, and overrides the glossary. A
  later one replaces any that it overlaps.
- Approving an edit drops the settlements of each paragraph that it changes, and of any paragraph
  that comes twice between its first change and its last, in either text. A copy of one of the
  paragraphs there counts as there too if it's next to them, since either might be the one that was cut.
- A dropped settlement *holds* each run of kanji that's spelled like its word, or like the whole run
  that the word was in, but only in paragraphs that the edit added or changed, or that can't be told
  from their copies. A word in a held run gets its reading only from a settlement.
- A run stays held in all editions, whether or not it's settled again or the glossary changes, and
  moves with its paragraph as a settlement does. Where a settlement would be dropped, the hold passes
  on as if the whole run had been settled, but isn't listed in `dropped_settlements`.

Vocabularies:
- A line is *hard* in editions for grades below its `known_from`, or in all if it has none, and *known*
  in the rest. A book's line replaces the whole of the house's for the same word and reading. A
  spelling is hard if any line that's then in force for it is.
- If a word has a reading, and there's a line for that word and reading, the line alone says whether
  it's familiar. A line never supplies a reading.
- Without such a line, any hard one whose reading differs only by hiragana for katakana, or the reverse,
  makes the word unfamiliar, and gives it its aid every time if it has `every_time`. That goes kana by
  kana, so キょう matches きょう, as ヾ does ゞ, but キョー doesn't.
- All other comparing of readings is exact: for a known line, for a book's line that replaces the
  house's, for the glossary's candidates, and for a repeat on a spread.
- Any other word is unfamiliar if its kanji make it so, if it contains a shorter hard spelling of two
  or more characters, or if it has no reading and its own spelling is hard.
- In a held run, a word with no reading is unfamiliar if it contains any hard spelling, even of one
  character. That doesn't go for a run that's only divided.
- A variation selector is part of its character. So 葛 with one is a single character, and doesn't
  match a line's plain 葛.
- Each part of a run that a settlement divides is judged alone, even if that splits a hard word. A 々
  that's parted from its kanji goes by whether that's learned, and not by any line for it.
- The house's lines take effect at once, and a book's when they're approved. Neither drops a
  settlement, or alters a hold or a release.
- The house's revision goes up even if the same lines are sent again. A request with a bad line gets
  400 whatever revision it names.
- A vocabulary is shown as it was sent, in order and with no defaults filled in. A null is as good as
  leaving a field out.

Layout:
- Each character takes one cell, even a Latin letter or a digit. An aid has two letters to a cell,
  and stretches its word if it needs more room.
- An unfamiliar word is never broken, even where it has no aid. A familiar one may be, and a column
  may end between a word and the kana after it.
- Page 1 stands alone, and then 2 faces 3, and so on. Each paragraph starts a column, and an empty one
  leaves it blank. No indent is added, and the title isn't laid out.
- The punctuation rules cover an unfamiliar word's first and last characters too, as in ３ヶ月. Such
  a word never hangs.
- A rule's mark with a variation selector is another mark, and is listed separately.
  The half-width ﾞ and ﾟ always stay with the character before them.
- The punctuation rules don't apply at a paragraph's own start or end. An edition that leaves out a
  rule gets the usual strict one, which its settings show. It's saved with them, so it changes only
  when an editor sends the settings again.
- If the rules tie together more than a column holds, the edition is refused, and no rule is bent.
  That counts the aids where they fall, and no earlier column is cut short to spare a word its aid.

Staff and releases:
- An account has one role, which never changes. An admin only manages accounts and reads, and can
  disable any account but their own. Someone who forgets their password needs a new account.
- A page has to be inspected again if its contents, its number, the page's size, or whether it's the
  last page has changed, but not just because it has become the first. An inspection stays valid after
  its proofreader leaves.
- A proofreader approves a text, and each edition's proof moves to it at once.
- A release is public, and keeps its text, whose revision it names. All else needs an account.
- Books, editions and releases can't be deleted. Releasing an unchanged edition again is refused.

Other page numbers:
- Anyone can read a release with a `first_page` from 1 to 10,000. Only that field of its format, and
  each page's number and spread, then differ. The numbers may run past 10,000.
- A move by an even number of pages is always allowed. One by an odd number is refused if a word has
  its aid on the first page of a released spread and not on the second, and the second has its
  characters together in one column with no aid, even inside a longer run of kanji. That goes by
  spelling, since a release doesn't say where its unaided words are.
- After a move by an odd number, a word may have its aid on both pages of a spread.
- An empty `first_page` gets 400. One that isn't from 1 to 10,000 does even if there's no such release.

Sizes:
- A text has up to 500,000 characters, with no control character but `\n`, and is never normalized.
- A glossary has up to 50,000 entries. A word has up to 32 kanji, and for each ending up to 32 readings
  over all of its entries, each of up to 32 kana.
- A vocabulary has up to 50,000 lines, and no two with the same word and reading.
- A request has up to 16 MiB, and a glossary or a vocabulary has to fit in one.
- A book has up to 100,000 settlements, sent up to 5,000 at a time.
- An edition has up to 10,000 pages, each of 1 to 100 columns of 2 to 100 cells.
