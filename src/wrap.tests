fn wrapped(text: Str, characters: Int, advance: Int = 100_000) -> List<Text> {
  wrap(text.char_list(), Measure { characters, advance })
    .map(line => { line.printed().map(c => "{c}").join("") })
}

test "lines are filled with whole words" {
  expect wrapped("It was a dark night", 8) == ["It was a", "dark", "night"]
  expect wrapped("déjà vu", 7) == ["déjà vu"]
  expect wrapped("", 8).is_empty()
}

test "wide letters take more of the paper" {
  expect wrapped("ill ill WW WW", 80, advance: 2000) == ["ill ill", "WW", "WW"]
}

test "only a word that's too long for a line is split, at its own dash if it has one" {
  expect wrapped("an extraordinary day", 8) == ["an", "extraor-", "dinary", "day"]
  expect wrapped("a well-meaning man", 8) == ["a", "well-", "meaning", "man"]
  expect wrapped("abc", 2) == ["a-", "bc"]
}
