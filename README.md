# Reading aids by school grade

An HTTP service that lays out vertical Japanese text with pronunciation aids (furigana), in an
edition for each school grade. A word that the readers haven't learned gets its aid the first time
it appears on each pair of facing pages. Editors supply the text, proofreaders settle readings and
inspect pages, and a publisher releases the columns as JSON. NOTES.md has the finer rules.

## Running it

    stet build
    ADMIN_NAME=root ADMIN_PASSWORD='a long password' tmp/main

It listens on `HOST`:`PORT` (127.0.0.1:8080), and keeps its data in the folder `DATA` (data/).
This takes a book from its draft to its release:

```sh
call() { curl -s -X "$2" "127.0.0.1:8080$3" -H "Authorization: Bearer $1" ${4:+--json "$4"}; }
field() { grep -o "\"$1\":\"[^\"]*" | head -1 | cut -d'"' -f4; }
log_in() { curl -s 127.0.0.1:8080/login -d "name=$1&password=a+long+password" | field token; }

admin=$(log_in root)
for role in editor proofreader publisher; do
  call $admin POST /staff '{"name":"'$role'","password":"a long password","role":"'$role'"}'
done
editor=$(log_in editor) proofreader=$(log_in proofreader) publisher=$(log_in publisher)

call $editor PUT /grades/1 '{"kanji":"山川日"}'
id=$(call $editor POST /books '{"title":"みずうみ","text":"今日は山の湖へ。湖は青い。","glossary":[
  {"word":"湖","readings":["みずうみ"]}, {"word":"青","followed_by":"い","readings":["あお"]},
  {"word":"今日","readings":["きょう","こんにち"]}]}' | field id)
edition=/books/$id/editions/first
call $editor PUT $edition '{"grade":1,"column_height":8,"columns_per_page":4}'

call $proofreader PUT /books/$id/approved '{"revision":1}'
call $proofreader GET "$edition/words?open=true"
call $proofreader POST /books/$id/settlements \
  '{"revision":1,"settlements":[{"paragraph":1,"position":1,"word":"今日","reading":"きょう"}]}'
proof=$(call $proofreader GET $edition/pages)
page=$(echo "${proof#*\"pages\"}" | field fingerprint)
call $proofreader POST $edition/inspections '{"pages":[{"number":1,"fingerprint":"'$page'"}]}'

call $publisher POST $edition/releases '{"fingerprint":"'$(echo "$proof" | field fingerprint)'"}'
curl -s 127.0.0.1:8080/releases/$id/first
```

The release's `pages` are:

```json
[{"number":1,"spread":0,"columns":[
  {"runs":[{"text":"今日","aid":"きょう","row":0,"cells":2},{"text":"は山の","row":2,"cells":3},
           {"text":"湖","aid":"みずうみ","row":5,"cells":2},{"text":"へ。","row":7,"cells":2}]},
  {"runs":[{"text":"湖は","row":0,"cells":2},{"text":"青","aid":"あお","row":2,"cells":1},
           {"text":"い。","row":3,"cells":2}]}]}]
```

Columns go from right to left. A run starts `row` cells from the top of its column, and takes `cells`
of them. Here the first 。 hangs below its column. A paragraph's `\n` stays in the text and takes no
cell, so joining every `text` gives the approved text.

## Memory

Every book stays in memory, and none can be deleted. With one release, a book takes roughly:

| Characters | Glossary entries | Memory |
|-|-|-|
| 10,000 | 1,000 | 1 MB |
| 100,000 | 5,000 | 7 MB |
| 100,000 | 50,000 | 20 MB |
| 500,000, with the longest aids | 50,000, each with 32 readings | 300 MB |

Each further release adds its pages. The service may use all of the machine's or the container's memory,
unless `STET_MEMORY` sets a limit. Keep the books under half of that. As it fills, writes get 507 and
long books' pages get 503. To allow more, restart with a higher limit, on a larger machine if need be:

    STET_MEMORY=4G tmp/main

## For printers: starting on another page

To reprint a release from page 41, ask for it with `first_page`, from 1 to 10,000. You need no account.

    curl "127.0.0.1:8080/releases/$id/first?first_page=41"      # the latest release
    curl "127.0.0.1:8080/releases/$id/first/1?first_page=41"    # release 1

The pages are numbered on from 41, each with the `spread` of its new number, and `format` shows the new
`first_page`. The columns and all else are as released. Nothing is saved, and nothing needs inspecting.

**If the release starts on an odd page, choose an odd one, and if on an even page, an even one.** That
always works, since the same pages still face each other. `GET /releases` shows where each starts.

Any other number pairs the pages differently, and a word may have had its aid only on the page that
it used to face. If so, you get 400 with the code `lost_aid`, as you will for most long books. Then
start a page earlier or later, or ask the house to release an edition that starts on the other side.
To be safe, the service also refuses if that word's characters only turn up in another word there.
Where it does allow such a move, a word may have its aid on both pages of a spread.

## Regaining control

An admin can disable any account but their own, even another admin's. If no admin whom you trust can
log in, start the service with a name that no account has:

    ADMIN_NAME=new_root ADMIN_PASSWORD='another long password' tmp/main

That adds an admin, who can disable the others. An old name doesn't work, since it neither resets a
password nor enables an account again. The accounts that a disabled admin made stay as they are, so
go through `GET /staff` for any that shouldn't.

## Routes

`…` stands for `/books/:id/editions/:name`, and a name has 1 to 64 of `a-z`, `0-9` and `-`.

| Route | Who | What |
|-|-|-|
| `POST /login` | anyone | `name`, `password`. Returns a bearer `token` |
| `POST /logout`, `POST /password` | staff | The second takes `old_password`, `password` |
| `GET /staff`, `POST /staff`, `DELETE /staff/:id` | admin | List, add (`name`, `password`, `role`) or disable accounts |
| `GET /grades` | staff | The kanji lists |
| `PUT /grades/:grade` | editor | `kanji` that are learned in grade 1 to 12 |
| `GET /vocabulary` | staff | The house's `vocabulary`, as it was sent, and its `revision`, which starts at 1 |
| `PUT /vocabulary` | editor | A new `vocabulary`, and the `revision` that was edited. Returns the lines and the next revision |
| `GET /books`, `GET /books/:id`, `GET /books/:id/approved` | staff | The books, a draft, or what's approved |
| `POST /books` | editor | `title`, `text`, `glossary`, `vocabulary` |
| `PATCH /books/:id` | editor | Any of those, and the `revision` that was edited |
| `PUT /books/:id/approved` | proofreader | Approves the draft's `revision`. Returns any `dropped_settlements` |
| `GET /books/:id/editions` | staff | The editions' settings |
| `PUT …` | editor | `grade` (0 to 12), `column_height`, `columns_per_page`, and optionally `first_page` and `punctuation`, which has the strings `not_at_start`, `not_at_end` and `may_hang` |
| `GET …/words` | staff | Each unfamiliar word's place, reading, candidates and `reason`. Takes `?open=true`, `skip`, `limit` |
| `POST /books/:id/settlements` | proofreader | The approved `revision`, and `settlements`, whose places count from 1 |
| `GET …/pages` | staff | The pages, each `uninspected`, `shifted` or `inspected`. `?awaiting=true` leaves out the last kind |
| `POST …/inspections` | proofreader | `pages`, each with the `number` and `fingerprint` that were seen |
| `POST …/releases` | publisher | The `fingerprint` at the top of `…/pages` |
| `GET /releases` | anyone | What's been released |
| `GET /releases/:id/:name`, `GET /releases/:id/:name/:number` | anyone | The latest release or an earlier one, with its pages. Takes `?first_page=N` |

`/books` and `/releases` take `limit`, and `from`, which is the last reply's `next`. An error is
`{"error": code, "message": …}`. The codes of a 409 are `not_approved`, `open_questions`, `too_long`,
`too_many_pages`, `not_inspected`, `already_released`, and `stale_revision`, `stale_page` or
`stale_proof` if something has changed since the caller looked.

**A limit:** a grade's list and an edition's settings have no revision. If two editors change the same
one, the later change wins, and neither is told.

## Vocabularies

Readers may know 今 and 日, but not that 今日 is きょう. Or they may know 友達 before they learn 達. A
vocabulary says so, in up to 50,000 lines:

```json
{"revision":1,
 "vocabulary":[{"word":"今日","reading":"きょう","known_from":3},
               {"word":"友達","reading":"ともだち","known_from":2},
               {"word":"小鳥遊","reading":"たかなし","every_time":true}]}
```

A line is *hard* in editions for grades below its `known_from` (0 to 12), or in all if it has none,
and *known* in the rest. The house's vocabulary serves all books, and takes effect at once. A book's
own is approved with its text, and its line replaces the house's for the same word and reading.

- If there's a line for a word and its reading, that alone decides whether the word is familiar. If
  it's hard and has `every_time`, the word has its aid at every appearance, and not once on a spread.
- Without such a line, any hard line that differs only by hiragana for katakana, or the reverse, makes
  the word unfamiliar. It has its aid every time if any of those has `every_time`. So 今日 きょう covers
  キョウ, but not キョー. A known line covers only its exact reading.
- Any other word is unfamiliar if it has an unlearned kanji, if it contains a shorter hard spelling of
  two or more characters (今日学校), or if it has no reading yet and its own spelling is hard.
- In a held run (below), a word with no reading is unfamiliar if it contains any hard spelling, even
  of one character (毎日生). Elsewhere, a hard 角 leaves 三角 alone.
- A line never supplies a reading, so it makes no word familiar until that has one.

`…/words` gives each word's `reason`, which is `kanji` if those alone would make it unfamiliar, and
otherwise `vocabulary`.

To change the house's vocabulary, fetch it and send it back with the `revision` that it had. If another
editor got there first, you get 409 `stale_revision` and nothing is saved, so fetch it again. A new
revision alone changes no page or fingerprint.

**A limit:** when a settlement divides a run, each part is judged alone, even if that splits a hard
word. If the 今 of 今日 is settled by itself, readers who know both kanji get no aid for either.

## Words that wait for a proofreader

An unfamiliar word is an open question if the glossary doesn't give it just one reading. Its edition
has no pages, and no new release, until a proofreader settles it.

It's also open if it comes directly after a digit or a full-size ケ, as in ３日 and ３ケ月, whatever
the glossary says. The word before a ケ, and words that are parted by an invisible character, are
still looked up as usual.

Once a settlement divides a run of kanji, the glossary reads no part of it. Settle the 富士 of 富士山,
and its 山 is open, unless it's familiar.

Editing a paragraph drops its settlements. Those words are then *held*: they're open questions again,
whatever the glossary says, and stay so through later edits. A hold finds its word by its spelling,
in the paragraphs that the edit changed or added. So a word that's respelled, or cut in one approval
and put back in a later one, starts afresh with the glossary's reading. An edit that looks just like
a cut or a move counts as one, as when it rewords a paragraph and adds the old wording elsewhere.
Settlements that were dropped before the service had holds hold nothing.

Every private-use character (U+E000 to U+F8FF, U+F0000 to U+FFFFD and U+100000 to U+10FFFD) counts as a
kanji, in a text, a glossary, a vocabulary, a settlement or a grade's list. **That goes for an ornament
too.** So one that stands alone needs a reading, unless it's on a list that the readers know, and one
that touches a kanji is part of its word.

**Limits:** some words take a wrong reading from the glossary, and nobody is asked.
- ３か月, ３カ月 and 三ツ星 take the glossary's readings, such as つき where げつ is right.
- An entry with no ending answers for every ending that isn't listed, so 生 なま is printed in 生まれる.

Giving the entry a second reading makes such words wait.

## What's proved, and what isn't

**Proved of the pages,** whenever an edition has any:
- A word is a whole run of kanji, unless a settlement divides the run. It's unfamiliar exactly when
  the rules under Vocabularies say so, given the lines that are in force for the edition's grade.
- So a word whose reading is hard is unfamiliar. So is one with a kanji that isn't among the learned
  ones, or a 々 that repeats such a kanji, unless a known line has its very spelling and reading. With
  both vocabularies empty, the kanji alone decide, and no word has its aid every time.
- A word in a held run is unfamiliar if it has no reading and contains any hard spelling.
- A word's reading is the one that was settled for its place, or else the glossary's only
  candidate. A word that's under a hold, in a divided run, or directly after a digit or ケ never has
  the glossary's. If an unfamiliar word has no reading, there are no pages.
- An unfamiliar word has its aid exactly at its first appearance with that reading on each spread, or
  at every appearance if a hard line's `every_time` covers it. Nothing else has an aid.
- An unfamiliar word is whole in one column, with room for any aid that it has there.
- Nothing overflows a column but one hanging mark, and nothing overlaps. No break inside a paragraph
  goes against the punctuation rules, even beside an unfamiliar word.
- Pages are numbered on from the first, and each has its spread's number.

**Proved of what's shown and released:**
- A proofreader is shown those very pages. They're made from the approved text, glossary and
  vocabulary, and from the current settlements, holds, grade, format and house vocabulary.
- A page is shown as inspected exactly when its last inspection has the fingerprint that it has now.
  `?awaiting=true` hides no other page.
- The step that saves a release saves those pages, only if their sources are still current and each
  is inspected. Reading a release without `first_page` gives the pages that were saved.
- A renumbered release has just the released columns, page for page, numbered on from `first_page` and
  each with its spread's number. Of its other fields, only the format's `first_page` differs.
- Renumbering never refuses a move by an even number of pages, and the same pages then face each other.
- A move by an odd number is allowed only if a search finds no word that would lose its aid. That the
  search misses no such word is only tested.
- No route changes or removes a release, and none approves anything but the current draft.
- The one step that replaces the house's vocabulary does so exactly when it's given the current
  revision, and adds 1 to that. Otherwise it changes nothing.
- Approving an edit carries a settlement only to the same position in an identical paragraph. Where
  a paragraph is repeated, telling its copies apart is only tested.

**Where the proofs stop.** They assume that Stet's libraries, such as the store, do as they say.
They'd hold of a service that refused every text, and they take these jobs as done right, so all of
these are only tested:
- Dividing text into characters, telling which are kanji, 々, digits or ケ, pairing katakana with
  hiragana, and looking up a word's candidates.
- Working out which runs an approval holds, and moving holds with their paragraphs. This is what
  keeps an edit from undoing a proofreader's correction, or leaving a settled hard word bare.
- Working out from the grades' lists which kanji count as learned, and from the editor's marks which
  breaks are forbidden.
- That a page's fingerprint changes whenever the page does, and that an inspection saves the right one.
- That the routes pass the right book, `revision` and `first_page` to the proved steps, refuse no good
  request, and write the answers as JSON.

**Checked on every call:** pages without their aids are exactly the approved text, and a settlement
that's used names the characters at its place.

**Checked by the store at every change:**
- A new release without its aids is the approved text, and each of its pages was inspected. The store
  doesn't check that the aids are right.
- Each settlement names the word at its place in the approved text, and overlaps no other.
- The house's lines change only with their next revision.
- Whoever changes a list, a vocabulary, a book, an edition, an inspection or a release has the role
  for it.
- An admin who makes a change isn't disabled when it ends. So some admin always remains, provided that
  only admins can disable accounts. That part is only tested.

**Also only tested:**
- That columns are filled as far as they can be, that a text is refused only when its next column
  can't end anywhere, and which marks the usual rules have.
- Which settlements an edit keeps or a later one replaces, and what `…/words` lists.
- Which vocabulary lines are refused, and that changing a vocabulary alters no hold.
- Which release is the latest, and which odd moves are allowed.
- Who may read what, and that a disabled account can do nothing.
- Racing requests, crashes, and opening older data.
- The longest book: 500,000 characters, with 100,000 settlements, 250,000 holds and 50,000 glossary
  entries, or with both vocabularies full. Timed by hand, its release and an approval each took a
  second at most. Other page numbers added no time, except up to 60 ms for an odd move's search.

Four tests compare the service with a separate slow model, in src/model.tests. One lays out generated
texts with vocabularies in both kana, settlements, holds, divided runs, 々, ヶ, digits, variation
selectors and private-use characters. One follows the holds through drawn revisions. One renumbers
generated books, and reads them for a word that has lost its aid. The fourth takes the server through
drawn series of edits, settlements, lists, vocabularies, formats, inspections, releases and crashes,
and compares the words, the pages and each page's status after every step.
