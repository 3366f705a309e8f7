# Notes

## Open questions
- **Is the "chosen width" counted in characters?** It's taken to be. A line also has to fit between
  the paper's margins, whichever is less.
- **What if one sentence is longer than a sitting?** The sentence wins, and the portion runs over.

## Rules that must always hold
1. I get every word of my book once and in order, apart from marked recaps and old page headers.
2. My reading never stops in the middle of a sentence.
3. Changing the type size never moves my place.
4. No line is wider than I chose, or runs off the paper.
5. When the book's file changes, I carry on from the same words. If they can't be found, I'm told.
6. My place only moves past pages that were really made for me.
