# Large Print Daily Reading

`reading` prepares the next few pages of a long book in large print, and keeps your place. It leaves
out the book's old page headers, begins with a short recap, and stops at a natural break.

Build it with `stet release -o out/reading`, and put the folder out/ on your PATH.

## Using it
Choose a book once. It has to be a plain text file.

    reading open book.txt

Then, for each sitting:

    reading

That writes large-print.pdf in your home folder, ready to print. At first it's up to 4 pages of
24 point bold type on A4 paper.

| Type | To |
|-|-|
| `reading tired` | make portions about a quarter shorter from now on |
| `reading rested` | make them longer again |
| `reading back the white whale` | go back to the sentence with those words. Leave out punctuation. A small slip is forgiven |
| `reading skip call me ishmael` | go forward in the same way, as to get past a preface |
| `reading again` | prepare the last portion again, as after a paper jam or in a new size |
| `reading undo` | put your place back to before the last portion, `back` or `skip` |
| `reading size 32` | set the type size, from 12 to 144 points |
| `reading width 30` | allow at most 30 characters on a line. With no number, lines fill the paper |
| `reading pages 3` | set the length of a portion |
| `reading paper letter` | choose `a4` or `letter` |
| `reading status` | see your book, your place and your settings |
| `reading headers` | list the lines that are left out as page headers |
| `reading open book.txt --keep-headers` | leave every line in |
| `reading open book.txt --restart` | begin the book again |
| `reading --text` | take the next portion as plain text in the terminal, instead of a PDF |

If the book's file is edited or replaced, you carry on from the same words. If it moves, or you get
a new edition, `open` the new file. Each book keeps its own place, in
~/.local/state/reading/shelf.json, or under $XDG_STATE_HOME if that's set.

## Where a portion ends
A portion ends between sentences, and recaps, `back` and `skip` go by the same ones.
`He cried, "Stop the boat! Bring her round," and ran.` is one sentence, and so is
`Alas! I could not hear.` A quotation may be divided between its own sentences if it ends the
sentence that it's in, or doesn't close in its paragraph, so a long speech needn't come in one sitting.

Only double quotation marks count, straight (`"`) or curly (`“ ”`). Single ones may be apostrophes, so
a portion can still end at a stop inside speech that's in single marks.

## Page headers
Headers and footers such as `Page 12`, `Page 3 of 9` and `The Long Walk, page 3` are left out. A line
that refers to a page stays, as `See the map on page 40` does. So does a list, which is three or more
lines in a row that each have words and then a page number.

Telling headers from the book's own lines is a guess. To check it, type `reading headers`, which lists
every line that's left out. If one belongs to the book, type `reading open book.txt --keep-headers`.

## What's proved
- Each new portion begins at your place and has at least one word, and your place moves to its end.
  There's another portion for as long as any word is unread.
- A portion ends at the end of the book, or at a break that was found after a sentence or a heading.
  Finding those breaks is only tested.
- No line that's laid out has more characters than the chosen width, or is wider than the space
  between the margins, going by the program's table of letter widths.
- Breaking a paragraph into lines loses and reorders no text, and nor does dividing lines into pages.
  Passing the text from each step to the next is only tested.
- Changing the type size, the width, the paper or the length saves every book's place as it was.
- When a portion is prepared, your place is only saved after its pages have been written.
- If the book's words haven't changed, your place is found where it was. If they have, no unread word
  that was matched in the new file is left behind you. Matching them is only tested.

## What's only tested
- Reading the file into words, and telling page headers from the book's own lines.
- Gathering a portion's words into paragraphs, its recap, and fitting it to the chosen length.
- Where sentences end, including those with speech in them.
- That a place from before page references were kept is still at its word.
- Finding a phrase, and `undo`.
- Writing the PDF. A test reads a book of over 560,000 words back out of the PDFs, word for word,
  while the settings and the file change. It checks their structure too, but no test draws them.
- That crashes, a failing disk and two commands at once don't damage the saved place.
