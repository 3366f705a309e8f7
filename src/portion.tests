// Makes a word of each character, with the break that its letter stands for.
fn words_of(pauses: Str) -> List<Word> {
  pauses.char_list().map(letter => Word {
    text: "word",
    pause: match letter {
      'h' => :heading
      's' => :sentence
      'p' => :paragraph
      'c' => :chapter
      else => :midsentence
    },
  })
}

fn end_within_twelve(pauses: Str) -> Int { choose_end(words_of(pauses), 0, 12) }

test "the strongest break near the limit is chosen" {
  expect end_within_twelve("..s...c..p.s..s") == 7
  expect end_within_twelve("..c......p.s..s") == 10
  expect end_within_twelve("..c....p..s...s") == 11
  expect end_within_twelve("..s...........s") == 3
}

test "a heading stays with its text, unless there are only headings" {
  expect end_within_twelve("......c.h.....s") == 7
  expect end_within_twelve(".h............s") == 15
  expect end_within_twelve(".h.h.h.h.h.h.h.h") == 12
}

test "a sentence that's too long is given whole" {
  expect end_within_twelve("..............s..s") == 15
  expect end_within_twelve("...............") == 15
  expect choose_end(words_of("s..s."), 1, 1) == 4
}

expect end_within_twelve("......c.....") == 12

test "a recap is whole sentences where they fit" {
  words = words_of("..s..s..s.......s")
  expect recap_start(words, 9, 7) == 3
  expect recap_start(words, 9, 30) == 0
  expect recap_start(words, 17, 5) == 12
  expect recap_start(words, 0, 5) == 0
}
