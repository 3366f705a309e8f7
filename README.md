# Large Print Daily Reading

`reading` prepares the next few pages of a long book in large print, and keeps your place. It leaves
out the book's old page headers, begins with a short recap, and stops at a natural break.

Build it with `stet release -o out/reading`, and put the folder out/ on your PATH.

## Using it
Choose a book once. It has to be a plain text file.

    reading open book.txt

Then, for each sitting:

    reading

That writes large-print.pdf in your home folder, ready to print. At first it's up to 4 pages of
24 point bold type on A4 paper.

| Type | To |
|-|-|
| `reading tired` | make portions about a quarter shorter from now on |
| `reading rested` | make them longer again |
| `reading back the white whale` | go back to the sentence with those words, or the closest that you've read. Leave out punctuation. A small slip is forgiven |
| `reading skip call me ishmael` | go forward in the same way, as to get past a preface |
| `reading again` | prepare the last portion again, as after a paper jam or in a new size |
| `reading undo` | put your place back to before the last portion, `back` or `skip` |
| `reading size 32` | set the type size, from 12 to 144 points |
| `reading width 30` | allow at most 30 characters on a line. With no number, lines fill the paper |
| `reading pages 3` | set the length of a portion |
| `reading paper letter` | choose `a4` or `letter` |
| `reading status` | see your book, your place and your settings |
| `reading headers` | list the lines that are left out as page headers |
| `reading open book.txt --keep-headers` | leave every line in |
| `reading open book.txt --restart` | begin the book again |
| `reading --text` | take the next portion as plain text in the terminal, instead of a PDF |

If the book's file is edited or replaced, you carry on from the same words. If it moves, or you get
a new edition, `open` the new file. Each book keeps its own place, in
~/.local/state/reading/shelf.json, or under $XDG_STATE_HOME if that's set.

## Where a portion ends
A portion ends between sentences, and recaps, `back` and `skip` go by the same ones.
`He cried, "Stop the boat! Bring her round," and ran.` is one sentence, and so is
`Alas! I could not hear.` Speech may be in `" "`, `“ ”`, `« »`, `„ “` or `„ ”`, and quoted verse may be
indented in any way. A quotation may be divided between its own sentences if it ends the sentence that
it's in, has a blank line in it, or begins each paragraph with a new mark. So a long speech needn't
come in one sitting.

## Page headers
Headers and footers such as `Page 12`, `Page 3 of 9` and `The Long Walk, page 3` are left out. A line
that refers to a page stays, as `See the map on page 40` does. So does a list, which is three or more
lines in a row that each have words and then a page number.

Telling headers from the book's own lines is a guess. To check it, type `reading headers`, which lists
every line that's left out.

## Limits, and what you can do
A portion can still end midsentence:
- inside speech that's in single marks, which may be apostrophes, or is written `»like this«`
- inside a quotation with a blank line in it, such as a song of several stanzas
- after a footnote that interrupts a sentence, or a rare abbreviation such as `Admir.`
- at a `?` or `!` that a capital follows.

No word is lost. Type `reading` for the next portion, which has a recap and then the rest.

| You may find that | What you can do |
|-|-|
| A line of the book is left out, because it recurs as a header does. `January 1`, `January 2` or `Dear Ann` atop successive pages can be, and so can a lone `(page 40)` | Type `reading open book.txt --keep-headers` |
| A real header is left in, because it touches a list | Read past it, or delete it from the file. You keep your place |
| A portion is very long, since a quotation has no greatest length. In a file with no blank lines, an unclosed `"` and a much later `6" plank` make one sentence | Read its pages over several sittings. Or have the missing mark put in the file, and type `reading undo` and then `reading` |
| A new file carries on from another book's place, and says so, because the two are much alike. They may share a long licence | Type `reading open book.txt --restart` |
| A page reference that an older version left out comes first, because it's exactly at your place. Or a little comes twice, because such a line has the last words that you read | Read on, since nothing is skipped, or use `reading skip` |

## What's proved
Each proof is about one command, given the files that it read. None says that a command succeeds.

**Your pages**
- Each new portion begins at your place and has at least one word. There's another portion for as
  long as any word is unread.
- Its pages have the recap, then each of its words once and in order, and nothing else but page
  numbers and `[End of the book]`. This proof ignores spaces and hyphens, since breaking lines changes
  them. That the spaces between words and the book's own hyphens reach the page is only tested.
- Except at the start of the book, there's a recap. It's marked, and has up to 30 of the words just
  before the portion.
- `--text` prints just those pages. The PDF is made from such pages too, but respelling letters for
  its font and writing its format are only tested.
- No line on those pages has more characters than the chosen width, or is wider than the space
  between the margins, going by the program's table of letter widths.
- A portion ends at the end of the book, or at a break that was found after a sentence or a heading.
  There's never a break between words that were found to be tied together, by a quotation, brackets
  or an opening cry, even across a header that's left in. Finding the stops and the ties is only tested.

**Your place**
- When a portion is prepared, your place is only saved after its pages have been written. The place
  that's saved is the end of that portion.
- `again` begins where the last portion did. It leaves your place alone, unless that's inside a sentence.
- `undo` saves your place as it was before the latest portion, `back` or `skip`, and so on back
  through the earlier ones. Carrying those earlier places into a changed file is only tested.
- Unless your place was lost, `back` only moves it backward, and `skip` only forward. If it was
  lost, they leave nothing to undo.
- `back` never refuses a phrase that a search of just the words behind your place would find, whatever
  lies ahead. The search itself, and which match is taken, are only tested.
- Those commands leave your other books and your settings alone.
- Changing the type size, the width, the paper or the length saves every book's place as it was.
  Nor do `status` and `headers` move a place.
- A file that you `open` again has the place that's saved for it, unless you `--restart` it. Other
  files keep their places, except that one may hand its place over to a newly opened file in which
  that place is found. Judging that the two are one book is only tested.
- If the book's words haven't changed, your place is found where it was. If they have, no unread word
  that was matched in the new file is left behind you. Matching them is only tested.
- A place from before page references were kept is always found, if the book has only gained words.
  It's the earliest place that has all the words you read behind it, and it has all the unread ones
  ahead. So if a restored line happens to have the last words that you read, you may get some text twice.

**Page headers**
- Every line of text is either kept in the book or left out. The kept ones are unchanged, and come
  once and in order. `reading headers` lists just the others, once and in order, and
  `--keep-headers` leaves none out.
- A line that's recognized as a page reference is never left out. Nor are three or more in a row that
  are recognized as entries of a list, which carries on over a form feed only between rows of dots.
  Recognizing a reference or an entry is only tested.

## What's only tested
- Reading the file into lines and words, which includes rejoining a word that was split across lines.
- Telling page headers from the book's other lines.
- Where paragraphs and sentences end, including those with speech or verse in them.
- Fitting a portion to the chosen length.
- Finding a phrase, and recognizing a book in a new file.
- Writing the PDF. A test reads a book of over 560,000 words back out of the PDFs, word for word,
  while the settings and the file change. It checks their structure too, but no test draws them.
- That each command works, and that the next one reads back what it saved.
- That crashes, a failing disk and two commands at once don't damage the saved place.

That a saved place is within its book is checked each time the shelf is read.
