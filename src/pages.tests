test "pages are filled and numbered, and none begins with a gap" {
  style = Style { size: 72, width: 11 }
  expect style.rows_per_page() == 6
  pages = lay_out(["It was a dark night.", "The rain fell on us all day.", "We left."], style)
  expect as_text(pages)
    == "It was a\ndark night.\n\nThe rain\nfell on us\nall day.\n\nPage 1 of 2\n"
      + "\u{c}We left.\n\nPage 2 of 2\n"
  expect rows_used(pages, style) == 7
}

test "a page number keeps to the width too" {
  expect as_text(lay_out(["Yes."], Style { width: 5 })) == "Yes.\n\n1\n"
}

test "larger type puts less on a line" {
  text: List<Text> = ["It was a dark and stormy night."]
  expect lay_out(text, Style { size: 24 })[0].rows.size == 1
  expect lay_out(text, Style { size: 48 })[0].rows.size == 2
}
