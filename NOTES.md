# Notes

## Open questions
- **Is the "chosen width" counted in characters?** It's taken to be. A line also has to fit between
  the paper's margins.
- **What if one sentence is longer than a sitting?** The sentence wins, and the portion runs over.
  So a text with no sentence punctuation, such as some verse, can come in very long portions.
- **Are the books in Western European languages?** They're taken to be, since the PDF uses a font
  that every printer has. Other accents are dropped, Greek is respelled in Latin letters, and any
  other character prints as its number, such as `[U+2192]`. The reader is told, and `--text` has
  the true letters. The abbreviations and headings that are known are English.
- **Should the command print the pages too?** It only writes the PDF, and the place moves then.
  `again` and `undo` are for pages that never got printed or read.

## Rules that must always hold
1. I get every word of my book once and in order, apart from marked recaps and old page headers.
2. My reading never stops in the middle of a sentence.
3. Changing the type size never moves my place.
4. No line is wider than I chose, or runs off the paper.
5. When the book's file changes, I carry on from the same words. If they can't be found, I'm told.
6. My place only moves past pages that were really made for me.

## Other rules
- A portion's length is in pages and includes its recap, so larger type gives fewer words. `tired` stops at half a page.
- A portion prefers a chapter's end in its second half, and then a paragraph's end in its last quarter.
- A portion only ends on a heading if its second half has no other break, as in a table of contents.
- A stop that may belong to an initial, an abbreviation or quoted speech isn't taken for a sentence's end.
- A recap is marked `[Recap]` and ends at `[New reading]`. It has up to 30 words, and is cut toward 8 to stay within a third of the sitting.
- Paragraphs are refilled, so verse and tables lose their line breaks.
- Only a word that's too long for a whole line is split, at its own dash or else with an added hyphen.
- A word that the file splits across lines is rejoined. It keeps the hyphen unless the book has it elsewhere without one.
- A line is removed as a header or footer if it recurs as pages do, or is just "Page 12". In doubt it stays, and a running title's first appearance stays if it could be the real title.
- `--keep-headers` lasts until that book is opened without it.
- After an edit, text that's put in at the place or after it gets read, and text that's put in earlier doesn't. A sentence that was rewritten just before the place is given again.
- The place is lost if the 100 words on each side of it are gone, or the file is another book. Nothing is then printed until the file is put right, or `back`, `skip` or `--restart` gives a place.
- A newly opened file takes over a known book's place if they share over three quarters of their words.
- `back` and `skip` only move the place. Among the closest matches in the book, they take the nearest in their direction, or the first if the place is lost.
- A phrase ignores case, accents and punctuation, and may have one slip in every six characters.
- Files may be UTF-8, Windows-1252, or UTF-16 with a byte order mark.
- The exit code is 2 for a wrong command line and 1 for any other failure. A finished book isn't a failure.
