# Reviews

## 2027-01-09, a second review, of commit 28b70d7

No new bug was found. The one in the first review, below, is still there. This review looked where
that one didn't, and all that follows was seen in the built server.

### For the owner to decide

These follow the rules as written, or no rule covers them, but each could hurt someone. The worst come
first.

- **Dividing a run gives its rest a reading that nobody chose.** With 山 やま in the glossary, 富士山 is
  an open question. Settle just 富士 as ふじ, and nothing is open: the page has やま for さん, and can be
  released. Likewise, settling 火 inside a settled 火山 puts やま on 山.
- **A glossary entry with no ending answers for every ending that isn't listed.** With 生 なま, and 生 い
  followed by き, both 生まれる and 生キル are read なま, and nobody is asked. An ending can't be katakana.
- **One editor can wipe another's lines from the house's vocabulary.** Both fetch it, each adds a line
  and sends it back, and both get 200. The first one's hard word loses its aid, and the only sign is a
  `shifted` page. A book's edit names its `revision`, but this request has none.
- **Memory fills, and nothing can be deleted.** A released book of 100,000 characters with a full
  glossary takes about 18 MB. With `STET_MEMORY=1G`, the longest book and 38 of those filled it. Then
  `…/pages` got 503, and after a restart so did the longest public release. Starting with 2G cured it.
  README.md doesn't mention memory.
- **A kanji that's a private-use character (gaiji) can never have an aid.** With U+E000 before 田, only 田
  is a word, and it takes the glossary's た. Nothing is open, and settling the two together gets 400.
- **ツ and ノ part a word as か does in ３か月.** 三ツ星 prints the glossary's さん and ほし for みつぼし.
- **A row of marks stops a whole edition.** In columns of 20, a scene break of 21 ・ gets 409
  `too_long`, as does a cry with 22 ー. The editor has to change the text or the rules.
- **More that can start a column under the usual rules:** `,` `.` and the full-width space after ！,
  which then looks like a paragraph's indent. A byte order mark takes a cell of its own.
- **A repeated approval lists no `dropped_settlements`,** so the list is gone if the first reply is lost.
- **The limit of 500,000 characters counts code points,** though 葛 with a variation selector is one
  character in the other rules.

### What else was tried, and held

- Following each word through 29,600 random edits of 5,950 books, which reworded, split, merged, moved,
  cut and added paragraphs, among refrains and blank lines. A correction was lost or went to another
  copy in 57 books. Each time, the word's paragraph had the same text as one on the other side of the
  edit, which is the limit that you've accepted.
- A full disk (as a limit on file size), a data folder that's copied or replaced while in use or is
  reached through a link, a changed byte in the journal, and a missing journal file. No acknowledged
  write was lost, and the damaged data was refused.
- Six kinds of write whose sender was disabled, logged out or given a new password while the body was
  still arriving. All got 401. Logouts, passwords and idempotency keys outlasted `kill -9`.
- A library of 200 released books with full glossaries, which listed at once and restarted in 9 s, and
  150 strangers renumbering the longest release at once within 512 MB.
- All twelve grades' lists, the newest kanji, misspelled and null fields, extreme numbers and odd paths.
- Texts built to be slow, such as 250,000 aids of 32 kana, and near misses for the search that an odd
  move makes. Fetching, releasing and renumbering each took under a second.

## 2027-01-09, of commit 9c34d64

One small bug was found. All that follows was seen in the built server.

### Bug: an edit takes the aid off a hard word that a proofreader settled, and nothing waits

1. Grade 1's list is `毎日生`. The book's text is `毎日生でたべる。`, its glossary has 生 なま, and its
   vocabulary has `{"word":"生","reading":"なま"}`. The edition is for grade 1, with 4 columns of 20.
2. Settle 生 at paragraph 1, position 3, as なま. The page has that aid.
3. Change the text to `毎日生でたべた。`, and approve it.

**The right answer:** there's an open question, and no pages or release until it's settled. README.md
says that the words whose settlements an edit drops are "open questions again", and rule 11 says that a
word with a hard reading has its aid, however easy its kanji. With `毎日、生でたべる。`, the same steps
do get 409 `open_questions`.

**What it did:** the approval listed the settlement as dropped, but `…/words` was then empty, and
`…/pages` gave 200 with no aid on 生. The page was `shifted`, and once inspected it was released bare.
The finer rules in NOTES.md allow this, since they judge 毎日生 as one familiar word, so they disagree
with README.md here.

### For the owner to decide

These follow the rules as written, or no rule covers them, but each could hurt someone.

- **３か月 and ３カ月 get a wrong aid, and nobody is asked.** With 月 つき in the glossary, both print
  つき for げつ. Only a digit or ケ makes the next word wait, and か月 is a very common spelling.
- **A hard word goes bare if the glossary spells its reading another way.** With the hard line
  今日 きょう, the glossary's 今日 キョウ, and both kanji learned, there's no aid and `…/words` is empty.
- **Some breaks look wrong under the usual rules.** In columns of 4, `あいう――え` breaks inside the
  dash, and `あいう2027` inside the number. `]`, and ‼ with a variation selector, can start a column.
- **A retried release can look as if it failed.** Release with an `Idempotency-Key`, approve an edit
  that opens a question, and repeat the request. It gets 409 `open_questions`, though the release is
  public. A repeated inspection does the same. README.md doesn't offer that header.
- **A misspelled `first_page` is ignored.** `?first-page=41` gets 200, with the released numbers.
- **An odd move is refused,** as NOTES.md already asks. That includes a harmless one, where 山 has its
  aid on page 2 and page 3 has only a familiar 火山.

You've already accepted these limits, which are still as described:
- A wrong aid: 一ケ月 has いち on 一, and 火山 with a zero-width space inside has ひ and やま.
- A correction is lost: 湖, settled as うみ, goes back to みずうみ if it's cut and later put back, or if
  its paragraph is reworded and the old wording is added elsewhere. 神社 in 毎日神社 does likewise if one
  edit drops its settlement and a second makes it 毎日、神社.
- No aid: on 今日 once its 今 is settled alone, on 〆切 once 切 is learned, and on the last of 方 (かた),
  方 (ほう), 方 (かた).
- A book can lose its first page with no page to inspect, and a release can't be withdrawn.

### What else was tried, and held

- About 10,800 random books, against a separate model of the words, with vocabularies, endings, divided
  runs, 々 and variation selectors. The 9,000 with pages were checked for aids, room, breaks and text,
  released, and renumbered three ways. Most were then edited. No allowed move lost an aid.
- Odd text, JSON, queries and account names, each protected route as each role and as a stranger,
  paging through the books and releases, regaining control, and README.md's example.
- Racing releases, edits and settlements, repeated writes, and `kill -9` amid writes, which lost none of
  2,187 that were acknowledged. A journal that's cut short is refused, as is a second server.
- Texts of 500,000 characters: blank lines, one run of kanji, 250,000 paragraphs, emoji and combining
  marks. The slowest took under 3 s to fetch, inspect and release. Forty readers of a 49 MB release
  were all served in 2 s.
