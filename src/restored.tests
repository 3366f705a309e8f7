test "restored words never carry a place past a word that's unread" (words: List<(Bool, Bool)>) {
  // With only two different words, most of them could match in several places.
  new_words = words.map(((is_yes, _)) => Word { text: if is_yes { "yes" } else { "no" } })
  var old_words = List<Text>(), true_places = List<Int>()
  for at, (_, is_restored) in words {
    if is_restored { continue }
    old_words.push(new_words[at].text)
    true_places.push(at)
  }

  found = places(old_words, new_words) else panic("words were only put in")
  for place, true_place in true_places { expect found[place] <= true_place }
}

expect places(["It", "was", "day."], book.parse("It was night.")) is none
