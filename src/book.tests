// Shows the words with a mark at each break, and a slash at a paragraph's end that isn't one.
fn marked(text: Str) -> Text {
  parse(text)
    .map(
      word => word.text + match word.pause {
        :midsentence => if word.ends_paragraph { " /" } else { "" }
        :heading => " <h>"
        :sentence => " <s>"
        :paragraph => " <p>"
        :chapter => " <c>"
      }
    )
    .join(" ")
}

test "sentences, paragraphs and chapters end where a reader would say" {
  expect marked(
    "It rained. Did it stop? Never!\nWe left.\n\nThey stayed.\n\nCHAPTER II.\n\nAt last."
  )
    == "It rained. <s> Did it stop? <s> Never! We left. <p> They stayed. <c> CHAPTER II. <h> At last. <c>"
  expect marked("“Come here.” She came. _It was late._ Éva slept.")
    == "“Come here.” <s> She came. <s> _It was late._ <s> Éva slept. <c>"
  expect marked("Chapter 1. Loomings.\n\nCall me.") == "Chapter 1. Loomings. <h> Call me. <c>"
}

test "punctuation inside a sentence isn't its end" {
  sentence = each(
    "We met Mr. Jones and Messrs. Smith and Lieut. Gray.",
    "It was by J. R. Hartley of the U.S. Navy.",
    "He had pears, figs, etc. Tom said, viz. Three.",
    "It was Spain vs. France, see pp. Ten and Fig. A.",
    "\"Stop!\" Tom cried.",
    "\"Why?\" I asked.",
    "Oh! what a day it was.",
    "He paused... Then went on . . . And on.",
    "It cost 3.50 on Jan. 5 at St. Ives.",
    "He left (he was tired. So was she) for home.",
    "1. Take an egg.",
  )
  expect marked(sentence) == "{sentence} <c>"
}

test "a blank line inside a sentence isn't its end" {
  expect marked("He went to\n\nLondon.") == "He went to / London. <c>"
  expect marked("She wrote:\n\nCome home.") == "She wrote: / Come home. <c>"
  expect marked("He met Mr.\n\nJones.") == "He met Mr. / Jones. <c>"
  expect marked("He went to\n\nA HEADER.\n\nLondon.") == "He went to / A HEADER. / London. <c>"
  expect marked("He went\n\nto town.") == "He went to town. <c>"
}

test "a sentence runs on past what's set apart inside it" {
  expect marked("He went to\n\n[Illustration: The road.]\n\nLondon.")
    == "He went to / [Illustration: The road.] / London. <c>"
  expect marked("He read\n\nCome home.\n\nand left.") == "He read / Come home. / and left. <c>"
}

test "a doubtful stop is believed at the end of a paragraph" {
  expect marked("So did I.\n\n\"Why?\"\n\nNobody knew.")
    == "So did I. <p> \"Why?\" <p> Nobody knew. <c>"
}

test "an indent or a long line makes a paragraph" {
  expect marked("  One day\nit rained.\n  We left.") == "One day it rained. <p> We left. <c>"
  long = "And on ".repeat(30) + "again."
  expect marked("{long}\nWe left.") == "{long} <p> We left. <c>"
}

test "a sentence carries on over the edge of an old page" {
  expect marked("He met\n\n\u{c}\n  Ann.") == "He met Ann. <c>"
  expect marked("He met J.\n\u{c}Smith.") == "He met J. Smith. <c>"
  expect marked("So did I.\n\u{c}CHAPTER 2\n\nRain.") == "So did I. <c> CHAPTER 2 <h> Rain. <c>"
}

test "a word that was split across lines is made whole" {
  expect marked("Morning came, a grey morn-\ning, half-\nlit.")
    == "Morning came, a grey morning, half-lit. <c>"
  expect marked("The pre-\nand postwar years--\nall gone.")
    == "The pre- and postwar years-- all gone. <c>"
}

expect parse(" \n\t\n").is_empty()
expect marked("a\u{1b}b\u{a0}c\r\nd") == "a b c d <c>"

table Piece | text: Str {
  word      | "word"
  name      | "Ann"
  stop      | "end."
  title     | "Mr."
  capitals  | "CHAPTER"
  bracket   | "("
  space     | " "
  newline   | "\n"
  blank     | "\n\n"
}

test "every word is kept, in order" (pieces: List<Piece>) {
  text = pieces.map(piece => piece.text).join("")
  expect quote(parse(text)) == text.words().list().join(" ")
}

// The parts of a story whose sentences are known. < and > stand for its quotation marks, and a bar
// for a place where the reader may stop.
table Narration | text: Str {
  plain         | "The wind was rising."
  shout         | "What a night!"
  question      | "Why?"
  cry           | "Alas! I could not hear."
  cries         | "Oh! Oh! The mast was gone."
  cry_later     | "We called to Tom. Alas! He was gone."
  brackets      | "He left (he was tired. So was she) for home."
  apostrophes   | "'Tis the sailors' rope."
}

table Lead | text: Str {
  nothing  | "<"
  comma    | "He cried, <"
  dash     | "He cried--<"
  italics  | "_<"
  spaced   | "He cried, < "
}

table Spoken | text: Str {
  short      | "Come here"
  long       | "Stop the boat!| Is she sinking?| She is sinking.| Bring her round"
  cry        | "Oh! I am lost"
  single     | "He said 'never again.'| Then he left"
  nested     | "Listen to me now!| He wrote <all is well> on it yesterday.| Read it"
  number     | "She is sinking.| We number 12"
}

table Ending    | text: Str               | goes_on: Bool {
  comma_inside  | ",> Ann shouted."       | true
  comma_outside | ">, Ann shouted."       | true
  comma_spaced  | ", > Ann shouted."      | true
  lower_case    | "!> and ran away."      | true
  no_stop       | "> was the answer."     | true
  cut_off       | "—> but nobody heard."  | true
  dash          | "!>--and Ann shouted."  | true
  spaced_dash   | "!> — and Ann shouted." | true
  stop_inside   | " today.>"              | false
  stop_outside  | " today>."              | false
  capital       | "!> Nobody heard."      | false
}

table Marks | opening: Str | closing: Str {
  straight  | "\""         | "\""
  curly     | "“"          | "”"
  angled    | "«"          | "»"
  spaced    | "« "         | " »"
  german    | "„"          | "“"
  polish    | "„"          | "”"
}

fn Marks.put_in(self, story: Str) -> Text {
  story.replace("<", @opening).replace(">", @closing).replace("«  ", "« ").replace("  »", " »")
}

type Sentence = narration(Narration) | speech(Lead, Spoken, Ending)

fn Sentence.text(self) -> Text {
  match self {
    :narration(narration) => narration.text
    :speech(lead, spoken, ending) => {
      whole = "{lead.text}{spoken.text}{ending.text}"
      if ending.goes_on { whole.replace("|", "") } else { whole }
    }
  }
}

// Tries the story on one line, on many lines, and with an old page's edge after every stop.
fn expect_breaks_at_bars(story: Str) {
  for marks in Marks.all {
    expected = marks.put_in(story)
    text = expected.replace("|", "")
    paged = text.replace(". ", ".\n\u{c}").replace("! ", "!\n\u{c}").replace("? ", "?\n\u{c}")
    for layout in [text, text.replace(" ", "\n"), paged] { expect with_bars(layout) == expected }
  }
}

test "speech is divided only if its sentence doesn't go on" {
  speech = Sentence.speech(each(Lead.all), each(Spoken.all), each(Ending.all))
  expect_breaks_at_bars("It rained.| {speech.text()}| We left.|")
}

test "a story has a break after each sentence, and none inside one" (story: List<Sentence>) {
  expect_breaks_at_bars(story.map(sentence => "{sentence.text()}|").join(" "))
}

test "a mark with no partner doesn't upset the quotations after it" {
  stray = each(
    "<It is late.| We must go.|",
    "It is late.| We must go,> he said.|",
    "It is late.| We must go>--and he went.|",
    "He had a 6\" plank.| It was 6\"x4\" across.|",
  )
  lead = each("<", "He cried, <", "He cried--<")
  expect_breaks_at_bars("{stray} {lead}Stop the boat! Turn her,> and ran.| We left.|")
}

test "a quotation's end is found among other marks" {
  expect_breaks_at_bars(
    each(
      "<Fetch a 6\" by 4\" plank. Nail it down,> he said.| We left.|",
      "<Fetch a 6\" plank. Nail it down>--and he left.| We left.|",
      "<It is late. He said 'go,'> Ann told us.| We left.|",
      "<It is late. We _must,_> Ann told us.| We left.|",
      "<... It is late. We must ...> and he slept.| We left.|",
    )
  )
}

test "single marks aren't taken for a quotation" {
  expect_breaks_at_bars("He cried, 'Stop the boat!| Turn her,' and ran.|")
  expect_breaks_at_bars("He cried, ‘Stop the boat!| Turn her,’ and ran.|")
}

test "a quotation or a cry holds nothing together beyond its paragraph" {
  expect marked("\"It is late. We must go.\n\n\"Come now. Be quick,\" he said.")
    == "\"It is late. <s> We must go. <p> \"Come now. Be quick,\" he said. <c>"
  expect marked("\"It is late. We must go,\"\n\nAnn said.")
    == "\"It is late. We must go,\" / Ann said. <c>"
  expect marked("Alas!\n\nWe left.") == "Alas! <p> We left. <c>"
  expect marked("Alas!\n\u{c}CHAPTER 2\n\nRain.") == "Alas! <c> CHAPTER 2 <h> Rain. <c>"
}

test "a bracket that's never closed doesn't hold the next page" {
  expect marked("He left (for good.\n\u{c}It rained. We stayed.")
    == "He left (for good. <p> It rained. <s> We stayed. <c>"
}

test "a title after a dash doesn't end its sentence" {
  expect marked("It was my old friend--Mr. Jones of Bath.")
    == "It was my old friend--Mr. Jones of Bath. <c>"
}

test "an opening cry stays with its sentence after a footnote's mark" {
  expect marked("It rained.[1] Alas! I could not hear.")
    == "It rained.[1] Alas! I could not hear. <c>"
}

test "an opening cry is found whatever follows the stop before it" {
  stop = each("rained.", "rained?", "Tom.", "\"rained!\"", "(rained.)")
  trailing = each("", "[1]", "[A]", " [12]", "(3)", "\{4}", "5", "²", "*", "†", "--", " —")
  expect marked("It {stop}{trailing} Alas! I fell.").contains("Alas! I fell.")
}

table Interruption | text: Str {
  title            | "\n\u{c}THE LONG WALK\n\n"
  touching         | "\n\u{c}The Long Walk\n"
  no_feed          | "\n\nTHE LONG WALK\n\n"
  with_stop        | "\n\u{c}The Life of Johnson.\n\n"
  footer           | "\n\nPage 3\n\u{c}"
  both             | "\n\n- 3 -\n\u{c}CHAPTER IV      57\n\n"
  caption          | "\n\n[Illustration: The boat.]\n\n"
}

test "a header or a caption makes no break, wherever it falls in a sentence" (
  sentence: Sentence,
  interruption: Interruption,
  marks: Marks,
) {
  story = "It rained.| {sentence.text()}| We met J. Smith there.|"
  parts = marks.put_in(story).words().map(part => copy part)
  added = lines.words_in(interruption.text).size
  for at in 1..parts.size {
    text = parts[..at].join(" ") + interruption.text + parts[at..].join(" ")
    for i, word in parse(text.replace("|", "")) {
      last_of_story = if i < at { i } else { max(i - added, at - 1) }
      expect word.pause == :midsentence or parts[last_of_story].ends_with("|")
    }
  }
}

test "a title between two sentences still begins a chapter" {
  expect marked("It rained.\n\u{c}THE STORM\n\nWe left.")
    == "It rained. <c> THE STORM <h> We left. <c>"
}

test "the first line of a sentence at the foot of a page isn't a place to stop" {
  expect marked("Part I of the treaty was signed in\n\u{c}London.")
    == "Part I of the treaty was signed in / London. <c>"
}

const like_headings: List<Text> = [
  "Part I of the treaty was signed in London that day.",
  "Letter B said, \"Stop the boat! Bring her round,\" and no more.",
  "THE BRIDGE IS CLOSED was painted on the gate.",
  "I went home.",
]

test "a sentence that begins like a heading is whole wherever a page ends in it" {
  words = each(like_headings).words().map(word => copy word)
  for at in 1..words.size {
    parsed = parse(words[..at].join(" ") + "\n\u{c}" + words[at..].join(" "))
    expect sentence_end(parsed, 0) == words.size
  }
}

test "a double-spaced line that ends inside speech isn't a place to stop" {
  expect marked("He cried, \"Stop the boat!\n\nBring her\n\nround,\" and\n\nran.")
    == "He cried, \"Stop the boat! Bring her round,\" and ran. <c>"
}

test "double spacing doesn't change a story's breaks" (story: [Sentence; 3], marks: Marks) {
  opening = "We rowed on " + "and on ".repeat(60) + "homeward.|"
  expected = marks.put_in(
    "{opening} {story.map(sentence => sentence.text()).join("| ")}| We met J. Smith there.|"
  )
  parts = expected.words().map(part => part.replace("|", ""))
  for line_size in 5..=12 {
    text = parts.chunks(line_size).map(line => line.join(" ")).join("\n\n")
    expect with_bars(text) == expected
  }
}

test "a wider gap or an indent still ends a paragraph in a double-spaced file" {
  gap = each("\n\n\n\n", "\n\n  ")
  expect marked("They went on\n\nand on, and\n\nso did I.{gap}We left.")
    == "They went on and on, and so did I. <p> We left. <c>"
}

test "a double-spaced line of short words isn't taken for a header" {
  expect marked("We went\n\non and\n\nshouted.\n\nWhy? We met J. Smith\n\nthere.")
    == "We went on and shouted. <p> Why? <s> We met J. Smith there. <c>"
}

test "a bracket with no partner changes none of a story's breaks" (story: List<Sentence>) {
  rest = story.map(sentence => " {sentence.text()}|").join("")
  for stray in ["(", "[", ")", "]"] { expect_breaks_at_bars("He left {stray}for good.|{rest}") }
}

test "a bracket that's closed in the next paragraph holds its sentences together" {
  expect marked("He left (it was late. She wrote:\n\nCome home) at once.")
    == "He left (it was late. She wrote: / Come home) at once. <c>"
}

test "a closing mark may begin a double-spaced line" {
  expect marked("\"I am\n\nlost,\n\n\" Ann shouted. He cried, \" Come\n\nhere.\"")
    == "\"I am lost, \" Ann shouted. <s> He cried, \" Come here.\" <c>"
}

test "a split word is made whole even if its end is a word too" {
  expect marked("He went into town and in-\nto the inn.")
    == "He went into town and into the inn. <c>"
}

test "a word comes back whole wherever it's split, and by whichever hyphen" {
  word = each("into", "thousand", "doctor", "morning", "McDonald")
  hyphen = each("-", "\u{2010}", "\u{ad}")
  for at in 1..word.size {
    expect quote(parse("{word} {word[..at]}{hyphen}\n{word[at..]}")) == "{word} {word}"
    expect quote(parse("{word[..at]}\u{ad}\n{word[at..]}")) == word
  }

  for compound in ["half-lit", "Anglo-Saxon"] {
    expect quote(parse(compound.replace("-", "-\n"))) == compound
  }

  // A header that's left in isn't the rest of a word.
  expect quote(parse("Lon-\n\u{c}THE LONG WALK")) == "Lon- THE LONG WALK"
  expect quote(parse("Lon-\n\u{c}Page 3")) == "Lon- Page 3"
}

const song = """
  The cook sang,

      "Row, my brothers, row!
        The stream runs fast.
      The rapids are near.
        The daylight is past,"

  and beat time on a pan.
  """

test "an indented line of quoted verse isn't a place to stop" {
  words = parse(song)
  expect sentence_end(words, 0) == words.size
}

table Margin | text: Str {
  flush      | ""
  shallow    | "  "
  deep       | "      "
  tab        | "\t"
}

// Begins a line after each stop, with each of the margins in turn.
fn as_verse(text: Str, margins: [Margin]) -> List<Text> {
  rows = text.replace(". ", ".\n").replace("! ", "!\n").replace("? ", "?\n")
  var verse = List<Text>()
  for at, row in rows.lines() { verse.push(margins[at % margins.size].text + row) }
  verse
}

fn with_bars(text: Str) -> Text {
  parse(text).map(word => word.text + if word.pause == :midsentence { "" } else { "|" }).join(" ")
}

test "speech that its sentence goes on from is whole, however its lines are indented" (
  lead: Lead,
  spoken: [Spoken; 2],
  marks: Marks,
  margins: [Margin; 5],
  interruption: Interruption,
) {
  for ending in Ending.all.filter(ending => ending.goes_on) {
    sentence = marks.put_in(
      "{lead.text}{spoken[0].text} today. ROW ON! {spoken[1].text}{ending.text}"
    ).replace("|", "")
    verse = as_verse(sentence, margins)
    for gap in ["\n", "\n\n"] {
      rowing = "We rowed{gap}" + "and rowed{gap}".repeat(10) + "homeward."
      expect with_bars("{rowing}{gap}{verse.join(gap)}{gap}We left.")
        == "{quote(parse(rowing))}| {sentence}| We left.|"
    }

    for at in 1..verse.size {
      words = parse(verse[..at].join("\n") + interruption.text + verse[at..].join("\n"))
      expect sentence_end(words, 0) == words.size
    }
  }
}

test "verse is whole if only the words after the next blank line show that it goes on" {
  ending = each("past.\"", "past!\"", "past\"") + each("\n\n", "\n\n--", "\n\n— ")
  words = parse(song.replace("past,\"\n\n", ending))
  expect sentence_end(words, 0) == words.size
}

test "verse is whole if its lines are long, or begin with quotations of their own" {
  marks = each(Marks.all)
  line = each(
    "And on ".repeat(30) + "again.",
    "<Pull away!> he shouted.\n    <We will,> they answered.",
    "Fetch a 6\" plank.\n    Fetch a 4\" plank.",
  )
  verse = "<Row, my brothers!\n  {line}\nThe rapids are near,> he sang."
  words = parse(marks.put_in(verse))
  expect sentence_end(words, 0) == words.size
}

test "paragraphs that only indents show have the breaks that blank lines would give them" (
  story: List<Sentence>,
  marks: Marks,
) {
  others: List<Text> = [
    "<I was born inland. We kept the mill.",
    "<It was swept away. I walked to the coast.",
    "<I found a ship. It sailed at once,> he said.",
    "He had a 6\" plank. It was heavy.",
    "They came. Alas!",
    "He left (for good. It rained.",
    "She wrote this:",
    "Alas! We are lost.",
    "We had a) no oars. We had no sail.",
    "We rowed " + "on and ".repeat(30) + "on again.",
    "It is late. We must go,> he said.",
  ]
  paragraphs = (others + story.map(sentence => "It rained. {sentence.text()}")).map(paragraph => {
    marks.put_in(paragraph).replace("|", "").replace(" ", "\n")
  })

  expect marked(paragraphs.join("\n    ")) == marked(paragraphs.join("\n\n"))
}

test "speech in guillemets or low marks isn't divided if its sentence goes on" {
  sentence = each(
    "He cried, «Stop the boat! Bring her round at once,» and ran to the rail.",
    "The mate shouted, « Let go the anchor. Cut away the mast », and seized an axe.",
    "The pilot called, „Hold on tight! The tide is turning“, and pointed to the shore.",
  )
  expect marked(sentence) == "{sentence} <c>"
}

test "a quotation in one kind of mark may hold one in any other" {
  inner = each(Marks.all).put_in("<It is late. We must go>")
  expect_breaks_at_bars(
    "He cried, <Listen to me! She wrote {inner} today. Read it,> and ran.| We left.|"
  )
}

// Leaves out the marks, so that one story in two kinds of mark can be compared.
fn marked_alike(story: Str, marks: Marks) -> Text {
  marked(marks.put_in(story)).replace(marks.opening, "").replace(marks.closing, "")
}

test "paragraphs of speech end alike in every kind of mark" {
  speeches: List<Text> = [
    "It rained.",
    "<STOP THE BOAT!>",
    "<Why?>",
    "<I Am Lost.>",
    "He read",
    "<Come home.>",
    "<and quickly>, she said.",
    "<We are going home>.",
    "<STOP!",
    "TURN HER!>",
    "We left.",
  ]
  story = speeches.join(each("\n\n", "\n\u{c}", "\n\u{c}THE LONG WALK\n\n"))
  expect marked_alike(story, each(Marks.all)) == marked_alike(story, :curly)
}

test "guillemets that point inward don't tie the story between two speeches" {
  story = each(
    "»Stop!« he cried.| It rained.| She said, »Go home,« and left.|",
    "„Listen to me! She wrote »go« today. Read it,“ he said.| We left.|",
  )
  expect with_bars(story.replace("|", "")) == story
}

test "a running title in guillemets makes no break in a sentence" {
  words = parse("He cried, \"Stop the boat!\n\u{c}«The Long Walk»\n\nBring her round,\" and ran.")
  expect sentence_end(words, 0) == words.size
}

test "a speech is divided between its paragraphs even where no deeper indent shows one" {
  gap = each("\n\u{c}", "\n")
  story = "  \"I was born inland.|{gap}  \"I found a ship,\" he\nsaid.|\n  He had a 6\" plank.|"
  expect with_bars(story.replace("|", "")) == lines.words_in(story).join(" ")
}
