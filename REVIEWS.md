# Reviews

## 2027-01-09, of commit 9c34d64

One small bug was found. All that follows was seen in the built server.

### Bug: an edit takes the aid off a hard word that a proofreader settled, and nothing waits

1. Grade 1's list is `毎日生`. The book's text is `毎日生でたべる。`, its glossary has 生 なま, and its
   vocabulary has `{"word":"生","reading":"なま"}`. The edition is for grade 1, with 4 columns of 20.
2. Settle 生 at paragraph 1, position 3, as なま. The page has that aid.
3. Change the text to `毎日生でたべた。`, and approve it.

**The right answer:** there's an open question, and no pages or release until it's settled. README.md
says that the words whose settlements an edit drops are "open questions again", and rule 11 says that a
word with a hard reading has its aid, however easy its kanji. With `毎日、生でたべる。`, the same steps
do get 409 `open_questions`.

**What it did:** the approval listed the settlement as dropped, but `…/words` was then empty, and
`…/pages` gave 200 with no aid on 生. The page was `shifted`, and once inspected it was released bare.
The finer rules in NOTES.md allow this, since they judge 毎日生 as one familiar word, so they disagree
with README.md here.

### For the owner to decide

These follow the rules as written, or no rule covers them, but each could hurt someone.

- **３か月 and ３カ月 get a wrong aid, and nobody is asked.** With 月 つき in the glossary, both print
  つき for げつ. Only a digit or ケ makes the next word wait, and か月 is a very common spelling.
- **A hard word goes bare if the glossary spells its reading another way.** With the hard line
  今日 きょう, the glossary's 今日 キョウ, and both kanji learned, there's no aid and `…/words` is empty.
- **Some breaks look wrong under the usual rules.** In columns of 4, `あいう――え` breaks inside the
  dash, and `あいう2027` inside the number. `]`, and ‼ with a variation selector, can start a column.
- **A retried release can look as if it failed.** Release with an `Idempotency-Key`, approve an edit
  that opens a question, and repeat the request. It gets 409 `open_questions`, though the release is
  public. A repeated inspection does the same. README.md doesn't offer that header.
- **A misspelled `first_page` is ignored.** `?first-page=41` gets 200, with the released numbers.
- **An odd move is refused,** as NOTES.md already asks. That includes a harmless one, where 山 has its
  aid on page 2 and page 3 has only a familiar 火山.

You've already accepted these limits, which are still as described:
- A wrong aid: 一ケ月 has いち on 一, and 火山 with a zero-width space inside has ひ and やま.
- A correction is lost: 湖, settled as うみ, goes back to みずうみ if it's cut and later put back, or if
  its paragraph is reworded and the old wording is added elsewhere. 神社 in 毎日神社 does likewise if one
  edit drops its settlement and a second makes it 毎日、神社.
- No aid: on 今日 once its 今 is settled alone, on 〆切 once 切 is learned, and on the last of 方 (かた),
  方 (ほう), 方 (かた).
- A book can lose its first page with no page to inspect, and a release can't be withdrawn.

### What else was tried, and held

- About 10,800 random books, against a separate model of the words, with vocabularies, endings, divided
  runs, 々 and variation selectors. The 9,000 with pages were checked for aids, room, breaks and text,
  released, and renumbered three ways. Most were then edited. No allowed move lost an aid.
- Odd text, JSON, queries and account names, each protected route as each role and as a stranger,
  paging through the books and releases, regaining control, and README.md's example.
- Racing releases, edits and settlements, repeated writes, and `kill -9` amid writes, which lost none of
  2,187 that were acknowledged. A journal that's cut short is refused, as is a second server.
- Texts of 500,000 characters: blank lines, one run of kanji, 250,000 paragraphs, emoji and combining
  marks. The slowest took under 3 s to fetch, inspect and release. Forty readers of a 49 MB release
  were all served in 2 s.
