fn numbered_book(sentences: Int) -> List<Word> {
  book.parse(List.filled_by(sentences, i => "This is sentence {i + 1} here.").join(" "))
}

fn sitting_at(words: [Word], start: Size, preferences: Preferences) -> Text {
  pages.as_text(compose(words, start, plan_end(words, start, preferences), preferences))
}

const half_a_page = Preferences { style: Style { width: 24 }, length: 1 }

test "the first sitting has no recap" {
  expect sitting_at(numbered_book(2), 0, half_a_page)
    == "This is sentence 1 here.\nThis is sentence 2 here.\n\n[End of the book]\n\nPage 1 of 1\n"
}

test "a later one repeats a little, and marks it" {
  expect sitting_at(numbered_book(9), 20, Preferences { ..half_a_page, length: 2 })
    == "[Recap] This is sentence\n1 here. This is sentence\n2 here. This is sentence\n3 here. This is sentence\n4 here.\n\n"
      + "[New reading]\n\n"
      + "This is sentence 5 here.\nThis is sentence 6 here.\nThis is sentence 7 here.\n"
      + "This is sentence 8 here.\nThis is sentence 9 here.\n\n[End of the book]\n\nPage 1 of 1\n"
}

test "a short sitting recaps only the end of a long sentence" {
  words = book.parse("One two three four five six seven eight nine ten. Then it rained.")
  expect sitting_at(words, 10, half_a_page).starts_with(
    "[Recap] ... three four\nfive six seven eight\nnine ten.\n\n[New reading]\n\nThen it rained.\n"
  )
}

test "a sitting fills most of its pages, and no more" {
  preferences = Preferences { style: Style { size: each(14, 24, 48) }, length: each(2, 3, 8) }
  words = numbered_book(500)
  sheets = compose(words, 100, plan_end(words, 100, preferences), preferences)
  used = pages.rows_used(sheets, preferences.style)
  expect preferences.rows() * 3 / 4 <= used <= preferences.rows()
}

test "the search finds the largest size that fits" {
  most = each(0..12)
  room = each(0..12)
  expect largest_where(most, size => size <= room) == min(most, room)
}

table Sample | text: Str {
  short      | "a"
  accented   | "déjà"
  long       | "extraordinarily"
  compound   | "well-meaning"
  hanging    | "pre-"
  dash       | "--"
  greek      | "λόγος"
}

type NarrowWidth = Int where 2 <= it <= 20

// The claims on ink leave out spaces and hyphens, so this reads them back too.
test "the pages keep the spaces between words, and the words' own hyphens" (
  samples: List<(Sample, Bool)>,
  width: NarrowWidth,
  size: pages.TypeSize,
) {
  words = samples.map(((sample, ends_paragraph)) => Word { text: sample.text, ends_paragraph })
  preferences = Preferences { style: Style { size, width } }
  sheets = compose(words + [Word { text: "unread" }], 0, words.size, preferences)

  // A row may be read in more than one way, so this keeps what's left after each.
  var readings: List<Text> = [words.map(word => "{word.text} ").join("")]
  for row in sheets.flat_map(page => page.rows).filter(row => not row.is_empty()) {
    text = row.map(c => "{c}").join("")
    var sources: List<Text> = ["{text} "]
    if text.strip_suffix("-") is some(stem) { sources.append([text, stem]) }
    rests = readings.flat_map(rest => sources.filter_map(source => copy rest.strip_prefix(source)))
    readings = Set.of(rests).keys()
  }

  expect readings.has("")
}
