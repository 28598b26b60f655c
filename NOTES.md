# Notes

## Open questions
- **Does a third-grade reader know the third-grade list?** Here, yes: an edition for grade 3 takes
  lists 1 to 3 as known. For readers who are only starting that year, make the edition for grade 2.
- **What happens to a release when a newer text is approved?** Here it stays as it was, and names the
  revision that it carries. The edition's proof moves to the new text at once.
- **Who approves a text?** The spec doesn't say. Here a proofreader does.
- **Who may read a release?** Here anyone who can reach the service. All else needs an account.

## Rules that must always hold
1. A word that I haven't learned has its aid the first time I meet it on a pair of facing pages,
   however an edit has moved the breaks.
2. A word is never separated from its aid: both are whole, in one column, with room for the aid.
3. Taking the aids out of an edition gives exactly the approved text.
4. Nobody guesses a reading for me. One that's ambiguous or missing waits for a proofreader.
5. A column never overflows, and never breaks where the editor's punctuation rules forbid it.
6. Nothing is released until a proofreader has inspected each page as it now stands, and a release
   never changes afterward.
7. Only editors edit, only proofreaders approve, settle and inspect, and only publishers release.
