fn words_of(text: Str) -> List<Text> { text.words().map(word => copy word) }

// The bar marks the place. Returns the new text with a bar where the place was carried.
fn carried(old_text: Str, new_text: Str) -> Text {
  place = words_of(old_text.cut('|').0).size
  var words = words_of(new_text)
  at = align(words_of(old_text.replace("|", "")), book.parse(new_text)).carry(place)
  words.insert(at, "|")
  words.join(" ")
}

const original = "It was a dark night. We lit the old lamp. | We lit the fire too. Then it was day."

test "the place follows its words through edits" {
  expected = each(
    "A new preface. It was a dark night. We lit the old lamp. | We lit the fire too. Then it was day.",
    "IT WAS a dark night; we lit the “old” lamp! | We lit the fire too. Then it was day.",
    "It was a dark night. We lit the old lantern. | We lit the fire too. Then it was day.",
    "It was a dark night. We lit the old lamp. | I lit the fire too. Then it was day.",
    "It was a dark night. We lit the old lamp. | Then it was day.",
    "It was a dark night. | We lit the fire too. Then it was day.",
    "It was a dark night. | We lit a very big old lamp. We lit the fire too. Then it was day.",
    "| We lit the fire too. Then it was day.",
    "Oh. It was a dark night. We lit the old lamp. | It was a fine old lamp. We lit the fire too.",
  )

  expect carried(original, expected.replace("|", "")) == expected
}

test "the place isn't confused with an earlier repeat of its words" {
  verse = "Row your boat gently down the stream."
  expect carried("{verse} One. {verse} | Two. {verse}", "A song. {verse} One. {verse} Two. {verse}")
    == "A song. {verse} One. {verse} | Two. {verse}"
}

test "a place has no surroundings once they're cut out" {
  words = List.filled_by(1000, i => "w{i}")
  cut_short = book.parse(words[..300].join(" "))
  alignment = align(words, cut_short)
  expect alignment.has_surroundings(350) and not alignment.has_surroundings(600)
  expect alignment.shared_words == 300
}

type Edit = keep | delete | insert_before

// The sentences all begin and end alike, which gives a diff many ways to go wrong.
fn sentence(name: Str) -> Text { "And then {name}a {name}b {name}c {name}d he said. " }

test "no unread sentence is skipped, and no read one is repeated" (edits: List<Edit>, seed: u8) {
  read_count = Int(seed) % (edits.size + 1)
  var old_text = "", behind = "", ahead = ""
  for i, edit_kind in edits {
    old_text.add(sentence("old{i}"))
    added = if edit_kind == :insert_before { sentence("new{i}") } else { "" }
    if edit_kind == :delete { continue }
    if i < read_count {
      behind.add(added + sentence("old{i}"))
    } else {
      ahead.add(added + sentence("old{i}"))
    }
  }

  new_words = book.parse(behind + ahead)
  alignment = align(words_of(old_text), new_words)
  expect alignment.carry(8 * read_count) == words_of(behind).size
}
