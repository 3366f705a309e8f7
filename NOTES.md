# Notes

## Open questions
- **Should quoted verse be kept whole across stanzas?** A blank line ends what a quotation holds
  together, so a portion can end inside a song of several stanzas that its sentence goes on from. That's
  against rule 2, but following a quotation further would let one stray mark join whole chapters.
- **Should a line that begins with `«` or `„` be spared as a header, as one with `"` is?** It's removed
  if it recurs as a header does. Sparing it would leave in running titles in those marks, and would
  change the words that saved places count.

## Rules that must always hold
1. I get every word of my book once and in order, apart from marked recaps and old page headers.
2. My reading never stops in the middle of a sentence, even one with speech or verse in it.
3. Changing the type size never moves my place.
4. No line is wider than I chose, or runs off the paper.
5. When the book's file changes, I carry on from the same words. If they can't be found, I'm told.
6. My place only moves past pages that were really made for me.
7. If I type a phrase that I've read, with at most a small slip, `back` takes me back, whatever the rest of the book says.

## Other rules
- A portion's length is in pages and includes its recap, so larger type gives fewer words. `tired` stops at half a page.
- A portion prefers a chapter's end in its second half, and then a paragraph's end in its last quarter.
- A portion only ends on a heading if its second half has no other break, as in a table of contents. One at the foot of an old page may be the start of a sentence, and stays with the text after it.
- A stop that may belong to an initial, an abbreviation or quoted speech isn't taken for a sentence's end.
- A sentence that's longer than a sitting is given whole, so text with no sentence punctuation can come in very long portions.
- A sentence goes on after a quotation if there's a comma just inside or outside the closing mark, or the next word begins in lower case, even after a blank line. A dash isn't a word.
- Such a quotation is kept whole over indents and long lines, and is printed as one paragraph. The usual gap in a double-spaced file doesn't count as a blank line.
- After a new opening mark that follows an indent or a stop, an earlier quotation only runs on over indents if it gets a closing mark of its own. That mark can't follow a digit, or come after 50 words with no indent.
- `«` opens a quotation that only `»` closes, and a space inside either changes no break. `„` opens one that `“`, `”` or a closing `"` closes. Any other `“` opens one.
- At the very start of a word, `»` closes nothing and `“` always opens, so `„He wrote “go” on it“` is one quotation with another inside.
- A word that ends with `!` counts as a sentence's first if it begins a paragraph or a quotation, or has a capital and follows any stop. So `Oh! Oh! I am lost.` isn't divided.
- An old page's edge between two sentences begins a paragraph. Inside a sentence's quotation or brackets, or after its opening cry, it doesn't.
- A sentence may go on past a caption, or a line that looks like a page header. So there's only a break there if the words on each side plainly end one sentence and begin another. A chapter's title can look like a header, unless it begins like `Chapter 3`.
- In a double-spaced file, a sentence may go on over the usual gap between lines. Only a wider gap, or an indent outside such a quotation, is sure to begin a paragraph.
- Inside brackets, only a paragraph's end is a break. A bracket that isn't closed by the end of the next paragraph is taken for a misprint, and ignored.
- A recap is marked `[Recap]` and ends at `[New reading]`. It has up to 30 words, and is cut toward 8 to stay within a third of the sitting.
- Paragraphs are refilled, so verse and tables lose their line breaks.
- Width counts characters. A line also has to fit between the paper's margins.
- The PDF has Western European letters. Other accents are dropped, Greek is respelled, and any other character prints as its number, such as `[U+2192]`. The reader is told, and `--text` has the true letters. The abbreviations and headings that are known are English.
- The command writes the PDF and doesn't print it. The place moves when it's written.
- Only a word that's too long for a whole line is split, at its own dash or else with an added hyphen.
- A word that the file splits across lines is rejoined. It keeps the hyphen unless the book has it elsewhere without one. Before "and", "or" or "to", a hyphen that's kept is left hanging, as in "pre- and postwar".
- A line is removed as a header or footer if it recurs as pages do, or is just "Page 12". In doubt it stays, and a running title's first appearance stays if it could be the real title.
- A numbered line of verse, a numbered step or a row of figures stays, even if its number is the next page's.
- A line always stays if it has the whole word see, on, to, at or from, in any case, then one space, "page" and a number. Marks for italics are ignored, as in `_See_ page 40`, and the space may be of any kind but a tab. There and in a list, a number may be Roman, as in "page ix".
- A reference may also say "pages", "p.", "pp." or "pg", and may be wrapped across two lines. But a line such as `Page 3` after one that ends with "to" still goes if it's set apart, or is the number that's missing among others like it.
- "Page 3 of 9", "CHAPTER 3" and a line of prose that happens to end with a number aren't entries of a list. A form feed ends a list, unless the lines on both sides have a row of dots.
- `--keep-headers` lasts until that book is opened without it.
- After an edit, text that's put in at the place or after it gets read, and text that's put in earlier doesn't. A sentence that was rewritten just before the place is given again.
- A place in an older shelf stays at its word, even inside a sentence. References that it left out earlier in the book aren't given unless the reader goes back.
- If the place is inside a sentence, `again` finishes that sentence, and moves the place to its end.
- The place is lost if the 100 words on each side of it are gone, or the file is another book. Nothing is then printed until the file is put right, or `back`, `skip` or `--restart` gives a place.
- A newly opened file carries on from a known book's place if they share over three quarters of their words. The earlier file keeps a place of its own too, unless the new one has that place and 95% of its words.
- `back` and `skip` only move the place. `back` takes the closest match that begins before it, and the nearest among equals. It only suggests `skip` if there's a match ahead and none behind.
- A match for `back` may run on past the place, unless it's closer without the words that were read.
- Among the closest matches in the whole book, `skip` takes the nearest ahead. If the place is lost, both commands take the first of those, and there's nothing to undo.
- A phrase ignores case, accents and punctuation, and may have one slip in every six characters.
- Files may be UTF-8, Windows-1252, or UTF-16 with a byte order mark.
- The exit code is 2 for a wrong command line and 1 for any other failure. A finished book isn't a failure.
