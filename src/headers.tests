import ./book

fn removed_from(text: Str) -> List<Text> {
  remove(lines.split(text)).1.map(line => copy line.text.trim())
}

fn words_left_in(text: Str) -> Text { book.quote(book.of_lines(remove(lines.split(text)).0)) }

const filler = "the road went on over the hill and down to the sea,\n".repeat(4)

// The text of a page that begins and ends in the middle of a sentence, and of one that doesn't.
const broken_page = "{filler}and they came to\n"
const whole_page = "Then {filler}and that was all.\n"

fn joined(count: Int, page: fn(Int) -> Text) -> Text {
  List.filled_by(count, i => page(i + 1)).join("")
}

test "a title and a number at the edges of form-fed pages are removed" {
  text = joined(3, n => "THE LONG WALK\n\n{broken_page}\n{n}\n\u{c}")
  expect removed_from(text) == ["1", "THE LONG WALK", "2", "THE LONG WALK", "3"]
  expect words_left_in(text) == "THE LONG WALK " + broken_page.repeat(3).words().list().join(" ")
}

test "numbered headers are removed without form feeds" {
  expect removed_from(joined(3, n => "\nPage {n}\n\n{whole_page}")).size == 3
  expect removed_from(joined(3, n => "Emma - Page {n} of 3\nShe left.\n")).size == 3
  expect removed_from(joined(3, n => "\nEMMA       {n}\n\n{whole_page}")).size == 3
  expect removed_from(joined(3, n => "\nEMMA {n}\n\n{broken_page}")).size == 3
  expect removed_from(joined(3, n => "\n- {n} -\n\n{broken_page}")).size == 3
}

test "left and right pages may have different titles" {
  text = joined(7, n => {
    header = if n % 2 == 1 {
      "{n}     EMMA"
    } else if n < 6 {
      "BOX HILL     {n}"
    } else {
      "END     {n}"
    }

    "\n{header}\n\n{whole_page}"
  })

  expect removed_from(text).size == 7
}

test "a title is found beside a page number, inside sentences, or at a fixed spacing" {
  expect removed_from(joined(4, n => "{whole_page}\nPage {n}\n\nEmma\n\n"))
      .count(line => line == "Emma")
    == 3  // The first is kept, since it could be the real title.
  expect removed_from(joined(4, _ => "{broken_page}\nEMMA\n\n") + "the end.").size == 4
  expect removed_from(joined(4, _ => "EMMA\n\n{whole_page.repeat(8)}\n")).size == 3
}

test "a title that ends with a stop is removed if it interrupts sentences" {
  expect removed_from(joined(4, _ => "{broken_page}\u{c}The Life of Johnson.\n") + "the end.").size
    == 4
}

test "the book's own repeated and numbered lines stay" {
  expect removed_from(
    each(
      joined(5, n => "\u{c}CHAPTER {n}\n\n{whole_page}"),
      joined(5, n => "\n{n}\n\n{whole_page}"),
      joined(5, n => "\u{c}Recipe {n}\n\n{whole_page}\u{c}{whole_page}"),
      joined(5, n => "{broken_page}\n[Illustration: FIG. {n}.]\n\n"),
      joined(5, n => "Room     {n}\n"),
      joined(5, n => "This is sentence {n}.\n\u{c}"),
      joined(5, _ => "{whole_page}\nQuoth the Raven, Nevermore.\n\u{c}"),
      joined(5, _ => "And the rain came down\n\non the town\n\n"),
      joined(5, _ => "{whole_page}\nAmen.\n\u{c}"),
      joined(5, _ => "{whole_page}\nCHORUS\n\n"),
      joined(5, _ => "{whole_page}\n* * *\n\u{c}"),
      joined(5, _ => "\u{c}" + "HAMLET.\nWho is there?\n\nGHOST.\nIt is I.\n\n".repeat(3)),
    )
  ).is_empty()
}

table Piece | text: Str {
  title     | "EMMA\n"
  one       | "Page 1\n"
  two       | "2\n"
  three     | "EMMA    3\n"
  prose     | "it was a fine day.\n"
  blank     | "\n"
  feed      | "\u{c}"
}

test "each line is either kept or removed, and prose is always kept" (pieces: List<Piece>) {
  source = lines.split(pieces.map(piece => piece.text).join(""))
  (kept, removed) = remove(source)
  expect kept.map(line => line.number).is_sorted()
  expect (kept + removed).sorted_by(line => line.number).map(line => line.text)
    == source.map(line => line.text)
  expect not removed.any(line => line.text.contains("fine day"))
}

// The parts of a book whose own lines are known. # stands for a number that rises with the pages.
table Passage | text: Str {
  see         | "SEE PAGE #\n"
  on          | "See the map on page #\n"
  to          | "\nTurn To Page #\n\n"
  at          | "The Plan (at page #)\n"
  from        | "\n[Continued from page #]\n\n"
  unchanging  | "\nAnswers on Page 212\n\n"
  roman       | "\nKey on Page xii\n\n"
  contents    | "Lesson 1 .... page #\nLesson 2 .... page 2#\nLesson 3 .... page 3#\n"
  spaced      | "\nMaps, page #\n\nCharts, page 2#\n\n\nViews, pg 3#\n\n"
  columns     | "The Road      #\nThe Letter      2#\nThe Sea\t3#\n"
  mixed       | "Preface .... page ix\nThe March .... page #\nAppendix .... 3#.\n"
  long_entry  | "Town, page #\nIn which we go over the hill and down to the sea and back 2#\nEnd 3#\n"
}

table Header | text: Str {
  number     | "Page #"
  out_of     | "Page # of 99"
  title      | "The Long Walk, page #"
  word_end   | "Napoleon Page #"
  comma      | "Moving On, page #"
  wide_space | "Carry On  Page #"
  tab        | "Much To See\tPage #"
  spread     | "EMMA       #"
}

table Layout | text: Str {
  top        | "\u{c}HEADER\n\nBODY"
  bottom     | "BODY\nHEADER\n\u{c}"
  no_feeds   | "\nHEADER\n\nBODY"
}

test "every header goes, and every line of the book stays" (
  passages: List<Passage>,
  header: Header,
  layout: Layout,
) {
  set_time_limit(120s)

  // Each pair of passages is on three pages running, as a header would be.
  var text = "", expected = List<Text>()
  for pair in passages.chunks(2) {
    body = filler + pair.map(passage => "{passage.text}and so they went on.\n").join("")
    for _ in 0..3 {
      number = "{expected.size + 1}"
      text.add(
        layout.text.replace("HEADER", header.text).replace("BODY", body).replace("#", number)
      )
      expected.push(header.text.replace("#", number))
    }
  }

  expect removed_from(text) == expected
}

test "numbered lines stay if they're too far apart to head pages" {
  expect removed_from(joined(4, n => "\nCarry On  Page {n}\n\n{filler.repeat(100)}")).is_empty()
}

test "a reference or a list stays, even at the edge of every page" {
  passage = each(Passage.all).text
  page = each("{passage}{filler}\u{c}", "{filler}{passage}\u{c}")
  expect removed_from(joined(4, n => page.replace("#", "{n}"))).is_empty()
}

// The claim on `remove` takes `refers_to_page` at its word, so this says what a reference is.
test "a reference stays whatever its case, its italics or its kind of space" {
  word = each("See", "SEE", "Answers on", "Turn TO", "The Plan (at", "[Continued from")
  form = each(
    "WORD page #",
    "WORD PAGE #-99",
    "_WORD_ page #",
    "WORD _page_ #",
    "WORD *page #*",
    "WORD page\t#",
    "WORD page\u{202f}#",
    "WORD\u{2009}page #",
    "WORD\u{a0}page\u{a0}#",
  )

  line = form.replace("WORD", word)
  expect removed_from(joined(4, n => filler + line.replace("#", "{n}") + "\n\u{c}")).is_empty()
}

test "a list takes three entries, with nothing else between them" {
  expect removed_from(joined(3, n => "Emma, page {n}\n\n")).is_empty()
  expect removed_from(joined(2, n => "Emma, page {n}\n\n")).size == 2
  expect removed_from(joined(3, n => "Emma, page {n}\n\nShe left.\n")).size == 3
  expect removed_from(joined(3, n => "Emma, page {n}\n\u{c}")).size == 3
}

test "other numbered lines don't make a header part of a list" {
  expect removed_from(joined(3, n => "Page {n} of 9\n\n")).size == 3
  expect removed_from(
    joined(3, n => "\nEmma, page {n}\n\nPART {n}\n\nCHAPTER 1\n\n{whole_page}")
  ).size == 3
  expect removed_from(joined(3, n => "{filler}from 1812\n\nEmma, page {n}\n\nto 1815.\n")).size == 3
}

test "a list's entries may read like prose or like a heading" {
  entry = each("Chapter 2 .... 5", "The Letter 5", "A Rainy Day 5", "apples, 5", "Who Came? 5.")
  expect removed_from("Lesson 1, page 3\n{entry}\nLesson 3, page 7\n").is_empty()
}

test "a table of contents carries on over a page's edge" {
  expect removed_from(
    joined(4, n => "Lesson {n} .... page {n + 2}\n" + if n == 2 { "\u{c}" } else { "" })
  ).is_empty()
}

test "a list doesn't make a later line like it look like a header" {
  contents = joined(3, n => "Lesson {n} .... page {n}\n")
  expect removed_from("{contents}PART TWO\nLesson 4 .... page 4\n").is_empty()
}

test "a reference that's wrapped across lines stays" {
  expect removed_from(joined(2, n => "See the map on\npage 4{n}\nfor the route.\n\n")).is_empty()
}

// Tries a book of five pages, given each one's text.
fn expect_only_headers_go(header: Str, layout: Layout, body: fn(Int) -> Text) {
  page = layout.text.replace("HEADER", header)
  text = joined(5, n => page.replace("BODY", body(n)).replace("#", "{n}"))
  expect removed_from(text) == List.filled_by(5, i => header.replace("#", "{i + 1}"))
}

test "a reference stays wherever its line is broken, and the headers around it go" {
  reference = each(
    "See the map on page #",
    "the north (see page #)",
    "Answers on Page #",
    "See p. #",
    "See pp. #-9#",
    "See the maps on pages # and 9#",
    "Turn to pg #",
  )

  words = reference.words().map(word => copy word)
  for at in 0..words.size {
    wrapped = "{words[..at].join(" ")}\n{words[at..].join(" ")}"
    body = "{filler}{wrapped.trim()}\n{filler}"
    for header in Header.all {
      for layout in Layout.all { expect_only_headers_go(header.text, layout, _ => body) }
    }
  }
}

test "a page number goes, even if the line before it happens to lead into it" {
  footer = each("Page #\n", "Page #\n\u{c}", "\npage #\n\n", "\nPage # of 9\n\u{c}")
  text = joined(4, n => (if n == 3 { broken_page } else { filler }) + footer.replace("#", "{n}"))
  expect removed_from(text).size == 4
  expect removed_from(joined(4, n => "{broken_page}Page {n}\n\u{c}")).size == 4
  expect removed_from(joined(4, n => "\u{c}Moving On\nPage {n}\n\n{filler}")).size == 7
}

test "a line of verse stays when its number is the next page's" {
  verse = "Restore us, and regain the blissful seat,      5\n"
  text =
    joined(6, n => "\u{c}POEMS      {n}\n\n{whole_page}{if n == 4 { verse } else { "" }}{filler}")
  expect removed_from(text) == List.filled_by(6, i => "POEMS      {i + 1}")
}

fn expect_passage_stays(passage: Str, page: Int, header: Str, layout: Layout) {
  expect_only_headers_go(
    header,
    layout,
    n => filler + (if n == page { passage } else { "" }) + filler,
  )
}

test "the book's own numbered lines stay, on any page and with any number" {
  set_time_limit(120s)
  passage = each(
    "Restore us, and regain the blissful seat,      NOW\n",
    "Infantry      NOW\n",
    "\nNOW\tAdd the flour and stir well.\n\n",
    "\nNOW     40     50\nNEXT     60     70\n\n",
    "\nNOW     40     50\n\nNEXT     60     70\n\n",
    "\nNOW\nNEXT\n\n",
  )

  header = each("EMMA       #", "#       EMMA", "#", "Page #")
  layout = each(Layout.all)
  for page in 1..=5 {
    for number in 1..=6 {
      numbered = passage.replace("NOW", "{number}").replace("NEXT", "{number + 1}")
      expect_passage_stays(numbered, page, header, layout)
    }
  }
}

test "a page has only one number" {
  layout = each(Layout.all)
  expect_passage_stays("\nTHE STORM       3\n\n", 2, "EMMA       #", layout)
  expect_passage_stays("3\n", 2, "#", layout)

  // With no form feeds, nothing tells a number that stands alone from a page's.
  if layout != :no_feeds { expect_passage_stays("\n3\n\n", 2, "#", layout) }
}

test "a chapter's bare number stays in a book whose headers say page" {
  layout = each(Layout.all)
  for page in 1..=5 {
    for number in 1..=9 {
      expect_passage_stays("\n{number}\n\n", page, "Page # of 5", layout)
    }
  }
}
