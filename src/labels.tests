fn reading_of(line: Str) -> Text {
  label = numbered(line) else return "none"
  kind = if label.says_page { " page" } else if label.is_spread { " spread" } else { "" }
  "{label.number} [{label.title}]{kind}"
}

test "page numbers are found in their usual forms" {
  expect reading_of("   12") == "12 []"
  expect reading_of("- 7 -") == "7 []"
  expect reading_of("MOBY DICK 13") == "13 [moby dick]"
  expect reading_of("12     THE WAR OF 1812") == "12 [the war of] spread"
  expect reading_of("The Life of Johnson.\t15") == "15 [the life of johnson] spread"
  expect reading_of("CHAPTER IV      57") == "57 [chapter iv] spread"
  expect reading_of("page 3 of 9") == "3 [] page"
  expect reading_of("[Pg 40]") == "40 [] page"
  expect reading_of("Emma - Page 5") == "5 [emma] page"
}

test "headings, captions and prose aren't page numbers" {
  expect numbered(
    each(
      "CHAPTER 3",
      "Sonnet     18",
      "[Illustration: FIG. 12.]",
      "He was born in 1812.",
      "and so on to 12",
      "Now turn to page 12.",
      "page 12.",
      "* * *",
    )
  ) is none
}

test "a running title isn't speech, a caption or the middle of a sentence" {
  expect title("   The  Long Walk") == "The Long Walk"
  expect title("THE LONG WALK.") == "THE LONG WALK."
  expect is_prose("Amen.") and not is_prose("THE LONG WALK.")
  expect title(each("\"NO!\"", "and then", "* * *", "[Illustration]")) is none
}

test refers_to_page {
  "Answers on page\u{a0}212"     => true
  "The title page is on page 3"  => true
  "The Fleet*See page 3"         => true
  "Notes on Page Design      12" => false
  "Notes on Pageants      12"    => false
  "Notes on Pages      12"       => false
  "Much To See\tPage 12"         => false
}

test "any line can be read" (line: Text) {
  _ = numbered(line)
  _ = title(line)
  _ = refers_to_page(line)
  _ = is_list_entry(line)
}
