# Reading aids by school grade

An HTTP service that lays out vertical Japanese text with pronunciation aids (furigana), in an
edition for each school grade. SPEC.md is the brief, and NOTES.md has the rules.
