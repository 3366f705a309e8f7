const story = "The cat sat. “Don’t go,” said Zoë—the well-known catalogue writer. The cat left."

fn found(phrase: Str) -> List<Size> { find(book.parse(story), phrase) }

test "case, accents and punctuation don't matter" {
  expect found("dont go said zoe") == [3]
  expect found("the well known") == [6]
  expect found("SAT, DON'T") == [2]
}

test "every match of whole words is found" {
  expect found("cat") == [1, 11]
  expect found("the cat") == [0, 10]
  expect found("left") == [12]
}

test "a slip is forgiven, but the closest match wins" {
  expect found("catalouge writer") == [8]
  expect found("the cat lefy") == [10]
}

expect found(each("the dog ran", "bat", "", "?!")).is_empty()
