# Reading aids by school grade

Japanese children's books print small pronunciation letters (furigana) beside the words that their
readers haven't learned. This HTTP service lays out a book in vertical columns, in an edition for each
school grade, and puts those letters where that grade needs them. Editors supply the text, proofreaders
check the readings and the pages, and a publisher releases the result as JSON.

## The words used here

- An **aid** is the small letters beside a word, which give its **reading**.
- A **run** is an unbroken series of kanji. A **word** is a whole run, without the kana after it,
  unless a proofreader has divided the run.
- A book's **glossary** lists the readings that its words may have. An entry's `followed_by` limits it
  to an ending in hiragana, which tells 生きる from 生まれる.
- An **edition** is a book laid out for one grade. Editors list the kanji that each grade learns, and
  an edition for grade N takes lists 1 to N as known. For readers who are only starting that year, make
  it for the grade before.
- A word is **unfamiliar** if any of its kanji isn't known. A **vocabulary** makes exceptions to that,
  word by word. Each book has its own, and the **house**, which is the whole publishing company, has one.
- A **spread** is a pair of facing pages. Page 1 stands alone, and then 2 faces 3, and so on. An
  unfamiliar word has its aid the first time that it appears on each spread.
- An unfamiliar word is an **open question** while the service can't tell how to read it. A proofreader
  answers with a **settlement**, which gives the reading of the word at one place, in every edition of
  the book, whatever the glossary says.
- An edit drops the settlements of the paragraphs that it changes. A **hold** then keeps those words
  open until they're settled again.
- A **fingerprint** is a code that changes whenever a page does. Proofreaders and publishers send it
  back to say exactly what they saw.
- A **release** is a public copy of an edition's pages, which never changes.

## From a draft to a release

Build the service and start it. `ADMIN_NAME` and `ADMIN_PASSWORD` make its first account.

    stet build
    ADMIN_NAME=root ADMIN_PASSWORD='a long password' tmp/main

It listens on `HOST`:`PORT` (127.0.0.1:8080), and keeps its data in the folder `DATA` (data/). With that
fresh service running, save this script and run it with `sh` in another terminal. It needs curl 7.82 or
later, and prints each reply on a line of its own.

```sh
url=127.0.0.1:8080
call() { curl -s -w '\n' -X "$2" "$url$3" -H "Authorization: Bearer $1" ${4:+--json "$4"}; }
field() { grep -o "\"$1\":\"[^\"]*" | head -1 | cut -d'"' -f4; }
log_in() { curl -s $url/login -d "name=$1&password=a+long+password" | field token; }

# The admin adds an account for each role.
admin=$(log_in root)
for role in editor proofreader publisher; do
  call $admin POST /staff '{"name":"'$role'","password":"a long password","role":"'$role'"}'
done
editor=$(log_in editor) proofreader=$(log_in proofreader) publisher=$(log_in publisher)

# The editor lists the first grade's kanji, drafts a book and sets up an edition.
call $editor PUT /grades/1 '{"kanji":"山川日"}'
id=$(call $editor POST /books '{"title":"みずうみ","text":"今日は山の湖へ。湖は青い。","glossary":[
  {"word":"湖","readings":["みずうみ"]}, {"word":"青","followed_by":"い","readings":["あお"]},
  {"word":"今日","readings":["きょう","こんにち"]}]}' | field id)
edition=/books/$id/editions/first
call $editor PUT $edition '{"grade":1,"column_height":8,"columns_per_page":4}'

# The proofreader approves the text, and settles 今日, which is open since it has two readings.
call $proofreader PUT /books/$id/approved '{"revision":1}'
call $proofreader GET "$edition/words?open=true"
call $proofreader POST /books/$id/settlements \
  '{"revision":1,"settlements":[{"paragraph":1,"position":1,"word":"今日","reading":"きょう"}]}'

# The proofreader inspects the only page. That reply is empty.
proof=$(call $proofreader GET $edition/pages)
page=$(echo "${proof#*\"pages\"}" | field fingerprint)
call $proofreader POST $edition/inspections '{"pages":[{"number":1,"fingerprint":"'$page'"}]}'

# The publisher releases the edition, and then anyone can read it.
call $publisher POST $edition/releases '{"fingerprint":"'$(echo "$proof" | field fingerprint)'"}'
curl -s -w '\n' $url/releases/$id/first
```

The last reply is the release, and these are its `pages`:

```json
[{"number":1,"spread":0,"columns":[
  {"runs":[{"text":"今日","aid":"きょう","row":0,"cells":2},{"text":"は山の","row":2,"cells":3},
           {"text":"湖","aid":"みずうみ","row":5,"cells":2},{"text":"へ。","row":7,"cells":2}]},
  {"runs":[{"text":"湖は","row":0,"cells":2},{"text":"青","aid":"あお","row":2,"cells":1},
           {"text":"い。","row":3,"cells":2}]}]}]
```

山 has no aid because the readers know it, and the second 湖 has none because it's a repeat.

Columns go from right to left. The field `runs` isn't about runs of kanji. It lists a column's
stretches of text, each of which is one word with its aid, or else has no aid. A stretch starts `row`
cells from the top of its column, and takes `cells` of them. Here the first 。 hangs below its column.
A paragraph's `\n` stays in the text and takes no cell, so joining every `text` gives the approved text.

## Routes

Each account has one role: editor, proofreader, publisher or admin. "Staff" means any of them. `…`
stands for `/books/:id/editions/:name`, and a name has 1 to 64 of `a-z`, `0-9` and `-`.

| Route | Who | What |
|-|-|-|
| `GET /healthz` | anyone | 200 if the service is up |
| `POST /login` | anyone | `name`, `password`. Returns a bearer `token` |
| `POST /logout`, `POST /password` | staff | The first ends the caller's session. The second takes `old_password`, `password` |
| `GET /staff`, `POST /staff`, `DELETE /staff/:id` | admin | List, add (`name`, `password`, `role`) or disable accounts |
| `GET /grades` | staff | The kanji lists |
| `PUT /grades/:grade` | editor | `kanji` that are learned in grade 1 to 12 |
| `GET /vocabulary` | staff | The house's `vocabulary`, as it was sent, and its `revision`, which starts at 1 |
| `PUT /vocabulary` | editor | A new `vocabulary`, and the `revision` that was edited. Returns the lines and the next revision |
| `GET /books`, `GET /books/:id`, `GET /books/:id/approved` | staff | The books, a draft, or what's approved |
| `POST /books` | editor | `title`, `text`, `glossary`, `vocabulary` |
| `PATCH /books/:id` | editor | Any of those, and the `revision` that was edited |
| `PUT /books/:id/approved` | proofreader | Approves the draft's `revision`. Returns any `dropped_settlements` |
| `GET /books/:id/editions` | staff | The editions' settings |
| `PUT …` | editor | `grade` (0 to 12), `column_height`, `columns_per_page`, and optionally `first_page` and `punctuation`, which has the strings `not_at_start`, `not_at_end` and `may_hang` |
| `GET …/words` | staff | Each unfamiliar word's place, reading, candidates and `reason`. Takes `?open=true`, `skip`, `limit` |
| `POST /books/:id/settlements` | proofreader | The approved `revision`, and `settlements`, whose places count from 1 |
| `GET …/pages` | staff | The pages, each `uninspected`, `shifted` (changed since its inspection) or `inspected`. `?awaiting=true` leaves out the last kind |
| `POST …/inspections` | proofreader | `pages`, each with the `number` and `fingerprint` that were seen |
| `POST …/releases` | publisher | The `fingerprint` at the top of `…/pages` |
| `GET /releases` | anyone | What's been released |
| `GET /releases/:id/:name`, `GET /releases/:id/:name/:number` | anyone | The latest release or an earlier one, with its pages. Takes `?first_page=N` |

`/books` and `/releases` take a `limit` from 1 to 200 (50 if it's left out), and `from`, which is the
last reply's `next`.

An error is `{"error": code, "message": …}`. The codes of a 409 are `not_approved`, `open_questions`,
`too_long`, `too_many_pages`, `not_inspected`, `already_released`, and `stale_revision`, `stale_page` or
`stale_proof` if something has changed since the caller looked.

NOTES.md has the finer rules, such as those of the layout, and the limits on sizes.

**A limit:** a grade's list and an edition's settings have no revision. If two editors change the same
one, the later change wins, and neither is told.

## Words that wait for a proofreader

An unfamiliar word is an open question if the glossary doesn't give it just one reading. Its edition
has no pages, and no new release, until a proofreader settles it. A familiar word needs no reading.

A word is also open if it comes directly after a digit (0 to 9, or ０ to ９) or a full-size ケ, as in ３日,
３ヶ月 and ３ケ月, whatever the glossary says. The word before a ケ, and words that are parted by an
invisible character, are looked up as usual.

A settlement of only part of a run divides it, and the glossary then reads no part of it. Settle the
富士 of 富士山, and its 山 is open, unless it's familiar.

Editing a paragraph drops its settlements. Those words are then held: they're open questions again,
whatever the glossary says, and stay so through later edits. A hold finds its word by its spelling,
in the paragraphs that the edit changed or added. So a word that's respelled, or cut in one approval
and put back in a later one, starts afresh with the glossary's reading. An edit that looks just like
a cut or a move counts as one, as when it rewords a paragraph and adds the old wording elsewhere.
Settlements that were dropped before the service had holds hold nothing.

Every private-use character (U+E000 to U+F8FF, U+F0000 to U+FFFFD and U+100000 to U+10FFFD) counts as a
kanji, in a text, a glossary, a vocabulary, a settlement or a grade's list. **That goes for an ornament
too.** So one that stands alone needs a reading, unless it's on a list that the readers know, and one
that touches a kanji is part of its word.

**Limits:** some words take a wrong reading from the glossary, and nobody is asked.
- ３か月, ３カ月 and 三ツ星 take the glossary's readings, such as つき where げつ is right.
- An entry with no `followed_by` answers for every ending that isn't listed, so 生 なま is printed in
  生まれる.

Giving the entry a second reading makes such words wait.

## Vocabularies

Readers may know 今 and 日, but not that 今日 is きょう. Or they may know 友達 before they learn 達. A
vocabulary says so, in up to 50,000 lines:

```json
{"revision":1,
 "vocabulary":[{"word":"今日","reading":"きょう","known_from":3},
               {"word":"友達","reading":"ともだち","known_from":2},
               {"word":"小鳥遊","reading":"たかなし","every_time":true}]}
```

A line is *hard* in editions for grades below its `known_from` (0 to 12), or in all if it has none,
and *known* in the rest. The house's vocabulary serves all books, and takes effect at once. A book's
own is approved with its text, and its line replaces the whole of the house's for the same word and
reading. A spelling is hard if any line that's then in force for it is.

- If there's a line for a word and its reading, that alone decides whether the word is familiar. If
  it's hard and has `every_time`, the word has its aid at every appearance, and not once on a spread.
- Without such a line, any hard line that differs only by hiragana for katakana, or the reverse, makes
  the word unfamiliar. It has its aid every time if any of those has `every_time`. So 今日 きょう covers
  キョウ, but not キョー. A known line covers only its exact reading.
- Any other word is unfamiliar if it has an unlearned kanji, if it contains a shorter hard spelling of
  two or more characters (今日学校), or if it has no reading yet and its own spelling is hard.
- In a held run, a word with no reading is unfamiliar if it contains any hard spelling, even of one
  character (毎日生). Elsewhere, a hard 角 leaves 三角 alone.
- A line never supplies a reading, so it makes no word familiar until that has one.

`…/words` gives each word's `reason`, which is `kanji` if those alone would make it unfamiliar, and
otherwise `vocabulary`.

To change the house's vocabulary, fetch it and send it back with the `revision` that it had. If another
editor got there first, you get 409 `stale_revision` and nothing is saved, so fetch it again. A new
revision alone changes no page or fingerprint.

**A limit:** when a settlement divides a run, each part is judged alone, even if that splits a hard
word. If the 今 of 今日 is settled by itself, readers who know both kanji get no aid for either.

## For printers: starting on another page

A printer may need a release to start on another page. To have it from page 41, ask for it with
`first_page`, which can be from 1 to 10,000. You need no account. Set `id` to the release's `book`.

    curl "127.0.0.1:8080/releases/$id/first?first_page=41"      # the latest release
    curl "127.0.0.1:8080/releases/$id/first/1?first_page=41"    # release 1

The pages are numbered on from 41, each with the `spread` of its new number, and `format` shows the new
`first_page`. The columns and all else are as released. Nothing is saved, and nothing needs inspecting.

**If the release starts on an odd page, choose an odd one, and if on an even page, an even one.** That
always works, since the same pages still face each other. `GET /releases` shows where each starts.

Any other number pairs the pages differently, and a word may have had its aid only on the page that
it used to face. If so, you get 400 with the code `lost_aid`, as you will for most long books. Then
start a page earlier or later, or ask the house to release an edition that starts on the other side.
To be safe, the service also refuses if that word's characters only turn up in another word there.
Where it does allow such a move, a word may have its aid on both pages of a spread.

## Memory

Every book stays in memory, and no book, edition or release can be deleted. With one release, a book
takes roughly this much:

| Characters | Glossary entries | Memory |
|-|-|-|
| 10,000 | 1,000 | 1 MB |
| 100,000 | 5,000 | 7 MB |
| 100,000 | 50,000 | 20 MB |
| 500,000, with the longest aids | 50,000, each with 32 readings | 300 MB |

Each further release adds its pages. The service may use all of the machine's or the container's memory,
unless `STET_MEMORY` sets a limit. Keep the books under half of that. As it fills, writes get 507 and
long books' pages get 503. To allow more, restart with a higher limit, on a larger machine if need be:

    STET_MEMORY=4G tmp/main

## Regaining control

An admin can disable any account but their own, even another admin's. If no admin whom you trust can
log in, start the service with a name that no account has:

    ADMIN_NAME=new_root ADMIN_PASSWORD='another long password' tmp/main

That adds an admin, who can disable the others. An old name doesn't work, since it neither resets a
password nor enables an account again. The accounts that a disabled admin made stay as they are, so
go through `GET /staff` for any that shouldn't.

## What's proved, and what's only tested

SPEC.md makes three promises.

1. **An unfamiliar word has its aid at its first appearance on a spread, even after an edit.** This is
   proved of the pages that are shown and released, given the set of kanji that the readers know.
   Gathering that set, and telling which characters are kanji, are only tested. So is the promise for a
   release that's moved by an odd number of pages.
2. **A word is never separated from its aid.** This is proved. An unfamiliar word is whole in one
   column, with room for any aid that it has there.
3. **Removing the aids gives exactly the approved text.** This isn't proved, but it's checked on every
   call that makes pages, which fails if it doesn't hold. The store checks it again before it saves a
   release.

The proofs assume that Stet's libraries, such as the store, do as they say. They'd also hold of a
service that refused every text, so it's only tested that good requests succeed.

### Also proved

Of words:
- A word is a whole run, unless a settlement divides the run. It's unfamiliar exactly when the rules
  under Vocabularies say so.
- A word's reading is the one that was settled for its place, or else the glossary's only one. A word
  that's held, in a divided run, or directly after a digit or ケ never has the glossary's.
- An approval carries a settlement only to the same position in an identical paragraph.

Of pages:
- There are none while a question is open.
- Only an unfamiliar word has an aid, and only at its first appearance with that reading on a spread.
  The exception is a word that `every_time` covers, which has it at every appearance.
- Nothing overlaps, nothing overflows a column but one hanging mark, and no break inside a paragraph
  goes against the punctuation rules.
- Pages are numbered on from the first, and each has its spread's number.

Of inspections and releases:
- A proofreader is shown the pages that the approved book, its settlements and holds, the edition's
  grade and format, and the house's vocabulary make as they are now.
- A page is shown as inspected exactly when its last inspection has the fingerprint that it has now,
  and `?awaiting=true` hides no other page.
- A release saves those very pages, and only if they're still current and each is inspected. Reading it
  without `first_page` gives them back.
- A renumbered release has the released columns, page for page, and differs only in its page numbers,
  its spreads and its `first_page`. A move by an even number of pages is never refused, and keeps the
  same pages facing each other.

Of changes:
- No route changes or removes a release, and none approves anything but the current draft.
- The one step that replaces the house's vocabulary does so exactly when it's given the current
  revision, and adds 1 to that.

### Checked while the service works

Each time that a settlement is used, the service checks that it names the characters at its place. The
store also refuses any change that would break one of these rules:
- Each page of a new release was inspected. The store doesn't check that its aids are right.
- Each settlement names the word at its place in the approved text, and overlaps no other.
- The house's lines change only with their next revision.
- Whoever changes a list, a vocabulary, a book, an edition, an inspection or a release has the role
  for it.
- An admin who makes a change isn't disabled when it ends.

### Only tested

The proofs take these jobs as done right:
- Dividing text into characters, telling which are kanji, 々, digits or ケ, pairing katakana with
  hiragana, and looking a word up in the glossary.
- Working out which runs an approval holds, moving holds with their paragraphs, and telling the copies
  of a repeated paragraph apart. This is what keeps an edit from undoing a proofreader's correction,
  or leaving a settled hard word without its aid.
- Reading the grades' lists and the editor's punctuation marks.
- Changing a page's fingerprint whenever the page changes, and saving the right one in an inspection.
- Finding every word that would lose its aid in a move by an odd number of pages.
- Passing each request's book, texts, `revision` and `first_page` to the proved steps, and writing the
  answers as JSON.

The rest of the service is only tested too. That includes how full the columns are, which texts and
lines are refused, which settlements are kept, what `…/words` lists, who may read what or disable an
account, racing requests, crashes and older data.

Four tests compare the service with a separate slow model, on generated texts, edits, renumberings and
whole histories of a book. A script also takes the longest book, of 500,000 characters, through the built
server. Timed by hand, its release and an approval each took a second at most.

To run the proofs and all of the tests, which takes about a quarter of an hour:

    stet prove --thorough
    stet test --thorough --scripts
