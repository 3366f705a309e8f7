test "an abbreviation doesn't end a sentence, whatever it's joined to" {
  others: List<Text> = ["J", "Gov", "pp", "U.S", "Corpl", "Serjt", "Richd", "Profs"]
  lead = each("", "friend--", "friend—", "ex-", "said,\"", "said--'", "friend(", "friend/", "it--_")
  for short in titles + abbreviations + others { expect not ends_before("{lead}{short}.", "Jones") }

  for title in titles { expect not ends_paragraph_before("{lead}{title}.", "Jones") }
  for whole in ["to-day", "home", "London", "don't", "Ann’s"] {
    expect ends_before("{lead}{whole}.", "Then")
  }
}
