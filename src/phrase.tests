const story = "The cat sat. “Don’t go,” said Zoë—the well-known catalogue writer. The cat left."

fn found(phrase: Str) -> List<Size> { find(book.parse(story), phrase) }

test "case, accents and punctuation don't matter" {
  expect found("dont go said zoe") == [3]
  expect found("the well known") == [6]
  expect found("SAT, DON'T") == [2]
}

test "every match of whole words is found" {
  expect found("cat") == [1, 11]
  expect found("the cat") == [0, 10]
  expect found("left") == [12]
}

test "a slip is forgiven, but the closest match wins" {
  expect found("catalouge writer") == [8]
  expect found("the cat lefy") == [10]
}

expect found(each("the dog ran", "bat", "", "?!")).is_empty()

// The bar is the reader's place.
fn found_behind(text: Str, phrase: Str) -> Size? {
  find_before(book.parse(text.replace("|", "")), phrase, text.cut('|').0.words().count())
}

test "a match that begins before the place may run on past it" {
  expect found_behind("We saw a whale. |He dived.", each("whale he dived", "whale he dives")) == 3
}

test "a match that begins at the place isn't behind it, however short the word before" {
  ahead = each("|", "|« ") + "The white whales swam north."
  expect found_behind("So did I. {ahead}", "the white whales swam north") is none
  expect found_behind(
    "The whit whale swims north. So did I. {ahead}",
    "the white whales swam north",
  ) == 0
}

expect found_behind("We saw a whale. |Whales are rare.", "whales") == 3
expect found_behind("We saw a whale.|", "whales") == 3
expect found_behind("|We saw a whale.", "we saw") is none
expect found_behind("We saw a whale.|", "?!") is none
