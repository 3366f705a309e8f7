// Shows the words with a mark at each break, and a slash at a paragraph's end that isn't one.
fn marked(text: Str) -> Text {
  parse(text)
    .map(
      word => word.text + match word.pause {
        :midsentence => if word.ends_paragraph { " /" } else { "" }
        :heading => " <h>"
        :sentence => " <s>"
        :paragraph => " <p>"
        :chapter => " <c>"
      }
    )
    .join(" ")
}

test "sentences, paragraphs and chapters end where a reader would say" {
  expect marked(
    "It rained. Did it stop? Never!\nWe left.\n\nThey stayed.\n\nCHAPTER II.\n\nAt last."
  )
    == "It rained. <s> Did it stop? <s> Never! <s> We left. <p> They stayed. <c> CHAPTER II. <h> At last. <c>"
  expect marked("“Come here.” She came. _It was late._ Éva slept.")
    == "“Come here.” <s> She came. <s> _It was late._ <s> Éva slept. <c>"
  expect marked("Chapter 1. Loomings.\n\nCall me.") == "Chapter 1. Loomings. <h> Call me. <c>"
}

test "punctuation inside a sentence isn't its end" {
  sentence = each(
    "We met Mr. Jones and Messrs. Smith and Lieut. Gray.",
    "It was by J. R. Hartley of the U.S. Navy.",
    "He had pears, figs, etc. Tom said, viz. Three.",
    "It was Spain vs. France, see pp. Ten and Fig. A.",
    "\"Stop!\" Tom cried.",
    "\"Why?\" I asked.",
    "Oh! what a day it was.",
    "He paused... Then went on . . . And on.",
    "It cost 3.50 on Jan. 5 at St. Ives.",
    "He left (he was tired. So was she) for home.",
    "1. Take an egg.",
  )
  expect marked(sentence) == "{sentence} <c>"
}

test "a blank line inside a sentence isn't its end" {
  expect marked("He went to\n\nLondon.") == "He went to / London. <c>"
  expect marked("She wrote:\n\nCome home.") == "She wrote: / Come home. <c>"
  expect marked("He met Mr.\n\nJones.") == "He met Mr. / Jones. <c>"
  expect marked("He went to\n\nA HEADER.\n\nLondon.") == "He went to / A HEADER. / London. <c>"
  expect marked("He went\n\nto town.") == "He went to town. <c>"
}

test "a sentence runs on past what's set apart inside it" {
  expect marked("He went to\n\n[Illustration: The road.]\n\nLondon.")
    == "He went to / [Illustration: The road.] / London. <c>"
  expect marked("He read\n\nCome home.\n\nand left.") == "He read / Come home. / and left. <c>"
}

test "a doubtful stop is believed at the end of a paragraph" {
  expect marked("So did I.\n\n\"Why?\"\n\nNobody knew.")
    == "So did I. <p> \"Why?\" <p> Nobody knew. <c>"
}

test "an indent or a long line makes a paragraph" {
  expect marked("  One day\nit rained.\n  We left.") == "One day it rained. <p> We left. <c>"
  long = "And on ".repeat(30) + "again."
  expect marked("{long}\nWe left.") == "{long} <p> We left. <c>"
}

test "a sentence carries on over the edge of an old page" {
  expect marked("He met\n\n\u{c}\n  Ann.") == "He met Ann. <c>"
  expect marked("He met J.\n\u{c}Smith.") == "He met J. Smith. <c>"
  expect marked("So did I.\n\u{c}CHAPTER 2\n\nRain.") == "So did I. <c> CHAPTER 2 <h> Rain. <c>"
}

test "a word that was split across lines is made whole" {
  expect marked("Morning came, a grey morn-\ning, half-\nlit.")
    == "Morning came, a grey morning, half-lit. <c>"
  expect marked("The pre-\nand postwar years--\nall gone.")
    == "The pre- and postwar years-- all gone. <c>"
}

expect parse(" \n\t\n").is_empty()
expect marked("a\u{1b}b\u{a0}c\r\nd") == "a b c d <c>"

table Piece | text: Str {
  word      | "word"
  name      | "Ann"
  stop      | "end."
  title     | "Mr."
  capitals  | "CHAPTER"
  bracket   | "("
  space     | " "
  newline   | "\n"
  blank     | "\n\n"
}

test "every word is kept, in order" (pieces: List<Piece>) {
  text = pieces.map(piece => piece.text).join("")
  expect quote(parse(text)) == text.words().list().join(" ")
}
