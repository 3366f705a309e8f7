// These tests run the real main on a simulated machine.
import server/scenarios {
  CommandResult, check_all_or_nothing, check_concurrent, read_file, remove_file, run_command,
  start_command, write_file,
}

// Makes a book in which every sentence has its own number, with seven to a paragraph.
fn numbered_book(first: Int, last: Int) -> Text {
  var text = ""
  for n in first..=last {
    text.add("This is sentence n{n} here." + if n % 7 == 0 { "\n\n" } else { "\n" })
  }

  text
}

// Runs a test's commands on a machine that has a book of 300 sentences, which is open.
fn with_book(scene: fn()) {
  scenarios.run(main, autostart: false, settings: ["HOME=home"], () => {
    write_file("book.txt", numbered_book(1, 300))
    expect say("open book.txt") == "The book is open. You are at the beginning.\n"
    scene()
  })
}

// Returns what a command prints, and expects it to succeed.
fn say(arguments: Str) -> Text {
  result = run_command(arguments)
  expect result.exit_code == 0 and result.stderr == ""
  result.stdout
}

// Returns the message of a command that has to fail.
fn refusal(arguments: Str) -> Text {
  result = run_command(arguments)
  expect result.exit_code == 1 and result.stdout == ""
  result.stderr
}

fn one_line(text: Str) -> Text { text.words().list().join(" ") }

// Returns a portion's words, without its recap, its marks and its page numbers.
fn new_words(portion: Str) -> Text {
  text = one_line(portion.split('\u{c}').map(page => page.trim_end().cut_last('\n').0).join(" "))
  whole = text.replace("- ", "")  // No test book has a hyphen of its own.
  copy (whole.cut_text("[New reading] ").1 else whole).trim_suffix(" [End of the book]")
}

fn read_next() -> Text { new_words(say("--text")) }

test "successive portions have the whole book, and then it's finished" with scenarios {
  with_book(() => {
    portions = [read_next(), read_next(), read_next(), read_next()]
    expect portions.all(portion => portion.ends_with(" here."))
    expect portions.join(" ") == one_line(numbered_book(1, 300))
    expect run_command("") == CommandResult { stderr: "You have finished this book.\n" }
  })
}

test "each book keeps its own place" with scenarios {
  with_book(() => {
    first = read_next()
    write_file("other.txt", "Once upon a time.")
    _ = say("open other.txt")
    expect read_next() == "Once upon a time."
    expect say("open book.txt") == "The book is open. You are 32% of the way through.\n"
    expect one_line(numbered_book(1, 300)).starts_with("{first} {read_next()}")
  })
}

test "a file that can't be a book is refused, and the current book stays open" with scenarios {
  with_book(() => {
    write_file("empty.txt", "\n")
    write_file("scan.pdf", "%PDF-1.4")
    expect refusal("open missing.txt").contains("no such file")
    expect refusal("open empty.txt").contains("has no words in it")
    expect refusal("open scan.pdf").contains("isn't a plain text file")
    expect read_next().starts_with("This is sentence n1 here.")
  })
}

test "with no book open, the reader is told what to type" with scenarios {
  scenarios.run(main, autostart: false, settings: ["HOME=home"], () => {
    expect refusal("") == "reading: No book is open yet. Type: reading open FILE\n"
  })
}

test "a damaged shelf is reported and isn't overwritten" with scenarios {
  with_book(() => {
    write_file("home/.local/state/reading/shelf.json", "oops")
    expect refusal("open book.txt").contains("Your saved place can't be read")
    expect read_file("home/.local/state/reading/shelf.json") == "oops"
  })
}

test "the bare command makes a PDF, and says where" with scenarios {
  with_book(() => {
    expect say("")
      == "Ready to print: 4 pages in home/large-print.pdf\nYou are 32% of the way through.\n"
    expect read_file("home/large-print.pdf") is some(file)
      and file.contains("(This is sentence n1 here.")
  })
}

test "the reader is told of letters that the font lacks" with scenarios {
  with_book(() => {
    write_file("greek.txt", "He said λόγος.")
    _ = say("open greek.txt")
    expect say("").contains("Some letters had to be respelled")
    expect read_file("home/large-print.pdf") is some(file) and file.contains("(He said logos.)")
  })
}

test "the place stays if the pages can't be delivered" with scenarios {
  with_book(() => {
    write_file("home/large-print.pdf/in-the-way", "")
    expect refusal("").contains("large-print.pdf")

    process = start_command("--text")
    process.close_output()
    expect process.wait_for_exit(1m) == 1
    expect read_next().starts_with("This is sentence n1 here.")
  })
}

const storm = """
  The wind had been rising since noon, and the little ship was far from
  any harbour. The sailors took in what canvas they could, and lashed
  the barrels to the deck. Toward evening the rain came down in sheets.
  Then the captain saw the rocks. He cried, "Stop the boat! Bring her
  round before we are all drowned in this dreadful sea," and ran to the
  rail with the heavy rope held fast in his frozen hands. Alas! I could
  not hear a word that he said, for the wind was roaring in the rigging
  and the lantern had gone out.
  """

test "a portion doesn't end inside a spoken sentence, or after an opening cry" with scenarios {
  with_book(() => {
    write_file("storm.txt", storm)
    expect say("open storm.txt") == "The book is open. You are at the beginning.\n"
    expect say("width 20")
      == "Up to 4 pages a sitting.\n24 point type on A4 paper, at most 20 characters a line.\n"
    expect say("pages 1")
      == "Up to 1 page a sitting.\n24 point type on A4 paper, at most 20 characters a line.\n"
    expect say("--text")
      == "The wind had been\nrising since noon,\nand the little ship\nwas far from any\n"
        + "harbour. The sailors\ntook in what canvas\nthey could, and\nlashed the barrels\n"
        + "to the deck. Toward\nevening the rain\ncame down in sheets.\nThen the captain saw\n"
        + "the rocks.\n\nPage 1 of 1\n"
    expect say("--text")
      == "[Recap] Toward\nevening the rain\ncame down in sheets.\nThen the captain saw\n"
        + "the rocks.\n\n[New reading]\n\nHe cried, \"Stop the\nboat! Bring her\n"
        + "round before we are\nall drowned in this\ndreadful sea,\" and\nran to the rail with\n"
        + "the heavy rope held\nfast in his frozen\nhands.\n\nPage 1 of 1\n"
    expect say("--text")
      == "[Recap] ... dreadful\nsea,\" and ran to the\nrail with the heavy\nrope held fast in\n"
        + "his frozen hands.\n\n[New reading]\n\nAlas! I could not\nhear a word that he\n"
        + "said, for the wind\nwas roaring in the\nrigging and the\nlantern had gone\nout.\n\n"
        + "[End of the book]\n\nPage 1 of 1\n"
  })
}

test "back and skip go to the start of such a sentence" with scenarios {
  with_book(() => {
    write_file("storm.txt", storm)
    _ = say("open storm.txt")
    expect say("skip could not hear").contains("Next comes: Alas! I could")
    expect say("back bring her round").contains("Next comes: He cried,")
  })
}

const paged_book = "They walked over\n\nPage 1\n\u{c}the hill and into\n\nPage 2\n\u{c}London.\n"

test "old page headers are left out, and can be listed" with scenarios {
  with_book(() => {
    write_file("paged.txt", paged_book)
    _ = say("open paged.txt")
    expect read_next() == "They walked over the hill and into London."
    expect say("headers")
      == "Line 3: Page 1\nLine 6: Page 2\n2 lines are left out as page headers.\n"
  })
}

test "they can be kept" with scenarios {
  with_book(() => {
    write_file("paged.txt", paged_book)
    _ = say("open paged.txt --keep-headers")
    expect read_next() == one_line(paged_book.replace("\u{c}", ""))
    expect say("headers") == "0 lines are left out as page headers.\n"
  })
}

const history = """
  CONTENTS

  Lesson 1 .... page 3
  Lesson 2 .... page 5
  Lesson 3 .... page 7

  The army marched north through the rain.
  See the map on page 40
  for the route that it took.

  Answers on page 212

  The fleet sailed south a week later.
  See the map on page 41
  for the ports where it called.

  Answers on page 213
  """

test "page references and a table of contents aren't taken for headers" with scenarios {
  with_book(() => {
    write_file("history.txt", history)
    expect say("open history.txt") == "The book is open. You are at the beginning.\n"
    expect say("headers") == "0 lines are left out as page headers.\n"
    expect read_next() == one_line(history)
  })
}

test "tiredness shortens the next portion" with scenarios {
  with_book(() => {
    expect say("").starts_with("Ready to print: 4 pages")
    expect say("tired") == "Up to 3 pages a sitting.\n24 point type on A4 paper, full width.\n"
    expect say("").starts_with("Ready to print: 3 pages")
    expect say("rested").starts_with("Up to 4 pages")
  })
}

test "a setting that's out of range is refused" with scenarios {
  with_book(() => {
    for arguments in ["size 11", "size 145", "size big", "width 1", "pages 0", "paper a3"] {
      expect run_command(arguments).exit_code == 2
    }
  })
}

table Adjustment | arguments: Str | width: Int? = none {
  small          | "size 12"
  large          | "size 48"
  huge           | "size 144"
  narrow         | "width 9"      | 9
  medium         | "width 25"     | 25
  letter         | "paper letter"
  one_page       | "pages 1"
  tired          | "tired"
  rested         | "rested"
}

test "whatever is adjusted between portions, they carry on word for word" (
  adjustments: [Adjustment; 4],
) with scenarios {
  set_time_limit(120s)
  with_book(() => {
    write_file("long.txt", numbered_book(1, 3000))
    _ = say("open long.txt")
    var seen = "", width = 1000
    for adjustment in adjustments {
      _ = say(adjustment.arguments)
      width = adjustment.width else width
      portion = say("--text")
      expect portion.replace("\u{c}", "").lines().all(line => line.char_count() <= width)
      seen.add(new_words(portion) + " ")
      expect seen.ends_with(" here. ")
    }

    expect one_line(numbered_book(1, 3000)).starts_with(seen)
  })
}

// Returns the number of the last sentence in a portion of a numbered book.
fn last_number(portion: Str) -> Int {
  portion.trim_suffix(" here.").cut_last('n').1?.to_int() else panic("it ends with a sentence")
}

fn expect_next_is(number: Int) {
  expect read_next().starts_with("This is sentence n{number} here.")
}

test "the place is kept when the file is edited and rewrapped" with scenarios {
  with_book(() => {
    last = last_number(read_next())
    edited = "A new preface.\n\n" + numbered_book(1, 9) + numbered_book(30, 300)
    write_file("book.txt", edited.replace(" sentence ", "\r\nsentence "))
    expect_next_is(last + 1)
  })
}

test "the place is kept when the book moves to another file" with scenarios {
  with_book(() => {
    last = last_number(read_next())
    remove_file("book.txt")
    expect refusal("").contains("is missing. If it has moved, type: reading open FILE")
    write_file("moved.txt", "A new preface.\n\n" + numbered_book(1, 300))
    expect say("open moved.txt").starts_with("You were reading this book in another file.")
    expect_next_is(last + 1)
  })
}

// Opens the text, and saves a place as the program did while it still left out page references.
fn open_with_old_shelf(text: Str, behind: Str, ahead: Str) {
  write_file("book.txt", text)
  shelf_path = "home/.local/state/reading/shelf.json"
  saved = read_file(shelf_path) else panic("a book is open")
  words = "{behind} {ahead}".words().map(word => "\"{word.replace("\"", "\\\"")}\"").join(",")
  write_file(
    shelf_path,
    saved.cut_text(`"keeps_headers"`).0
      + `"keeps_headers":false,"words":[`
      + words
      + `],"bookmark":{"place":`
      + "{behind.words().count()}"
      + `,"history":[{"from":0,"was_portion":true}]}}]}`,
  )
}

test "an old place that's now inside a sentence is read on from" with scenarios {
  with_book(() => {
    at = storm.find_bytes("Bring her") else panic("it's in the story")
    open_with_old_shelf(storm, storm[..at], storm[at..])
    expect read_next() == one_line(storm[at..])
  })
}

test "an old place is kept when references come back, however few words are between them"
    with scenarios {
  answer = each("Yes.", "They won.", "It was on the first day.")
  read_count = each(1..=3)
  with_book(() => {
    lessons = List.filled_by(4, n => "Question {n}?\nAnswers on page 21{n}\n{answer}\n\n")
    old_lessons = List.filled_by(4, n => "Question {n}? {answer}")
    open_with_old_shelf(
      lessons.join(""),
      old_lessons[..read_count].join(" "),
      old_lessons[read_count..].join(" "),
    )
    expect read_next() == one_line(lessons[read_count..].join(""))
    expect say("undo").contains("Next comes: Question {read_count}?")
  })
}

test "a sentence that gains a word just before the place is given again" with scenarios {
  with_book(() => {
    last = last_number(read_next())
    write_file("book.txt", numbered_book(1, 300).replace("n{last} here.", "n{last} not here."))
    expect read_next().starts_with("This is sentence n{last} not here.")
  })
}

test "a finished book carries on when more is added" with scenarios {
  with_book(() => {
    for _ in 0..4 { _ = read_next() }
    write_file("book.txt", numbered_book(1, 310))
    expect read_next() == one_line(numbered_book(301, 310))
  })
}

test "a place that can't be found is reported, and kept until the file is put right"
    with scenarios {
  damaged = each(numbered_book(1, 20), "Quite another book. ".repeat(100))
  with_book(() => {
    last = last_number(read_next())
    write_file("book.txt", damaged)
    expect refusal("").contains("your place can't be found")
    expect refusal("open book.txt").contains("your place can't be found")
    write_file("book.txt", numbered_book(1, 300))
    expect_next_is(last + 1)
  })
}

test "a book that hasn't been begun can be replaced by another" with scenarios {
  with_book(() => {
    write_file("book.txt", "Once upon a time.")
    expect read_next() == "Once upon a time."
  })
}

test "a book can be begun again" with scenarios {
  with_book(() => {
    _ = read_next()
    expect say("open book.txt --restart") == "The book is open. You are at the beginning.\n"
    expect_next_is(1)
  })
}

test "a phrase takes the reader back to the start of its sentence" with scenarios {
  with_book(() => {
    _ = read_next()
    expect say("back sentnce N30 here")
      == "You are 9% of the way through.\nNext comes: This is sentence n30 here. This is sentence n31 here. ...\n"
    expect_next_is(30)
  })
}

test "a phrase that recurs is found nearest first" with scenarios {
  with_book(() => {
    last = last_number(read_next())
    expect say("back this is").contains("Next comes: This is sentence n{last} here.")
    _ = say("back this is")
    expect_next_is(last - 1)
  })
}

test "a phrase that isn't behind the reader leaves him where he is" with scenarios {
  with_book(() => {
    last = last_number(read_next())
    expect refusal("back white whale").contains("weren't found")
    expect refusal("back n250").contains("later than your place")
    expect refusal("skip sentence n2 here").contains("don't come after your place")
    expect run_command("back").exit_code == 2
    expect_next_is(last + 1)
  })
}

test "he can skip ahead" with scenarios {
  with_book(() => {
    _ = say("skip n250")
    expect_next_is(250)
  })
}

test "a phrase recovers a place that was lost" with scenarios {
  with_book(() => {
    _ = read_next()
    write_file("book.txt", numbered_book(1, 20) + numbered_book(200, 300))
    expect refusal("").contains("your place can't be found")
    _ = say("back n205")
    expect_next_is(205)
  })
}

test "a portion can be had again in larger type, and the place stays" with scenarios {
  with_book(() => {
    expect refusal("again").contains("no portion to repeat")
    _ = read_next()
    second = read_next()
    _ = say("size 40")
    expect new_words(say("--text again")) == second
    expect new_words(say("again --text")) == second
    expect_next_is(last_number(second) + 1)
  })
}

test "a repeated portion is finished if an edit has lengthened its last sentence" with scenarios {
  with_book(() => {
    last = last_number(read_next())
    write_file(
      "book.txt",
      numbered_book(1, 300).replace("n{last} here.", "n{last} here and there."),
    )
    expect new_words(say("again --text")).ends_with("n{last} here and there.")
    expect_next_is(last + 1)
  })
}

test "there's no portion to repeat after a skip, until the skip is undone" with scenarios {
  with_book(() => {
    first = read_next()
    _ = say("skip n250")
    expect refusal("again").contains("no portion to repeat")
    _ = say("undo")
    expect new_words(say("again --text")) == first
  })
}

test "each move can be undone, even after the file changes" with scenarios {
  with_book(() => {
    last = last_number(read_next())
    _ = say("back n5")
    _ = read_next()
    write_file("book.txt", "A new preface.\n\n" + numbered_book(1, 300))
    expect say("undo").contains("Next comes: This is sentence n5 here.")
    expect say("undo").contains("Next comes: This is sentence n{last + 1} here.")
    expect say("undo").starts_with("You are at the beginning.")
    expect refusal("undo").contains("nothing to undo")
  })
}

test "the status gives the settings, the book and the place" with scenarios {
  with_book(() => {
    [length, style, file, progress, upcoming] =
      say("status").lines().map(line => copy line) else panic("five lines")
    expect length == "Up to 4 pages a sitting."
    expect style == "24 point type on A4 paper, full width."
    expect file.ends_with("/book.txt") and progress == "You are at the beginning."
    expect upcoming == "Next comes: This is sentence n1 here. This is sentence n2 here. ..."
  })
}

test "a crash or a failing disk never loses the place, or moves it without the pages"
    with scenarios {
  set_time_limit(120s)
  command = each("next", "size 30", "skip n250")
  with_book(() => check_all_or_nothing(command, reads: ["status"]))
}

table Concurrent | arguments: Str {
  skip           | "skip n250"
  tired          | "tired"
  next           | "next"
  open           | "open other.txt"
}

test "two commands at once act as if one ran after the other" with scenarios {
  first = each(Concurrent.all)
  second = each(Concurrent.all)
  with_book(() => {
    write_file("other.txt", "Once upon a time.")
    check_concurrent(first.arguments, second.arguments)
  })
}

test "a running title that's left in doesn't divide a spoken sentence" with scenarios {
  with_book(() => {
    page = "\u{c}THE LONG WALK\n\nThey rowed all night.\n"
    write_file(
      "storm.txt",
      storm.replace("boat! ", "boat!\n\u{c}THE LONG WALK\n\n") + page.repeat(3),
    )
    _ = say("open storm.txt")
    _ = say("width 20")
    _ = say("pages 1")
    expect read_next().ends_with("Then the captain saw the rocks.")
  })
}

test "a bracket that's never closed doesn't make the rest of the book one portion" with scenarios {
  with_book(() => {
    write_file("book.txt", "He left (for good.\n" + numbered_book(1, 300).replace("\n\n", "\n"))
    expect say("").starts_with("Ready to print: 4 pages")
  })
}

test "a story keeps its place when another with the same long licence is begun" with scenarios {
  page_count = each(1, 4, 1000)  // The place is in the story, in the licence or at the end.
  with_book(() => {
    licence = numbered_book(1001, 1600)
    write_file("first.txt", "The fox ran far away. ".repeat(150) + licence)
    write_file("second.txt", "An owl slept all morning. ".repeat(150) + licence)
    _ = say("open first.txt")
    _ = say("pages {page_count}")
    _ = read_next()
    status = say("status")
    _ = run_command("open second.txt")
    _ = say("open second.txt --restart")
    _ = say("open first.txt")
    expect say("status") == status
  })
}

test "two editions of a book share one place" with scenarios {
  with_book(() => {
    write_file("new.txt", "A new preface.\n\n" + numbered_book(3, 300))
    _ = read_next()
    _ = say("open new.txt")
    last = last_number(read_next())
    _ = say("open book.txt")
    expect_next_is(last + 1)
  })
}

test "undo doesn't go to the beginning after a lost place is recovered" with scenarios {
  with_book(() => {
    _ = read_next()
    write_file("book.txt", numbered_book(1, 20) + numbered_book(200, 300))
    _ = say("back n205")
    expect refusal("undo").contains("nothing to undo")
    expect_next_is(205)
  })
}

test "back goes to a near match that was read, though an exact one comes later" with scenarios {
  with_book(() => {
    _ = read_next()
    expect say("back sentence n250 here").contains("Next comes: This is sentence n50 here.")

    write_file("sea.txt", "We saw the white whale at dawn. We sailed on. White whales are rare.")
    _ = say("open sea.txt")
    _ = say("skip sailed on")
    expect say("back white whales").contains("Next comes: We saw the white whale at dawn.")
  })
}

// Sentences with the slips that it takes to find "great white whales", which may have up to three.
table Sighting | text: Str            | slips: Int {
  exact        | "great white whales" | 0
  near         | "great white whale"  | 1
  farthest     | "grey white whale"   | 3
  too_far      | "grey whits whale"   | 4
}

test "back takes the closest match that was read, and the nearest of equals" (
  sightings: [Sighting; 4],
) with scenarios {
  set_time_limit(120s)
  with_book(() => {
    log = List.filled_by(4, day => "Day d{day} had {sightings[day].text} nearby.")
    write_file("book.txt", log.join(" "))
    for place in 1..4 {
      _ = say("skip d{place}")
      day = sightings[..place].find_last_where(seen => {
        seen.slips <= 3 and sightings[..place].all(other => seen.slips <= other.slips)
      })

      if day is some(found) {
        expect say("back great white whales").contains("Next comes: Day d{found} ")
      } else {
        expect refusal("back great white whales").contains("skip")
          == sightings[place..].any(ahead => ahead.slips <= 3)
      }
    }
  })
}

const voyage = """
  It was a dark night on the sea. We saw the white whale at dawn. He dived
  under the keel and was gone.

  The captain saw the rocks. He cried, «Stop the boat! Bring her round at
  once,» and ran to the rail. The mate shouted, « Let go the anchor. Cut
  away the mast », and seized an axe. The pilot called, „Hold on tight! The
  tide is turning“, and pointed to the shore.

  The cook sang,

      "Row, my brothers, row!
        The stream runs fast.
      The rapids are near.
        The daylight is past,"

  and beat time on a pan.

      At supper the old boatswain told us how he had first come to go to sea,
  and we all listened.
      "I was born in a village far inland. My father kept the mill there for
  thirty years.
      "One spring the river carried it away. I walked to the coast and found
  a ship," he said, and filled his pipe.

  Next day we sailed on. There are many white whales in the north. We came
  home to Bristol in the autumn, and I never went to sea again.
  """

test "skip and back go by whole sentences of verse and foreign speech" with scenarios {
  with_book(() => {
    write_file("voyage.txt", voyage)
    expect say("open voyage.txt") == "The book is open. You are at the beginning.\n"
    expect say("skip bring her round")
      == "You are 14% of the way through.\nNext comes: He cried, «Stop the boat! Bring her round at once,» ...\n"
    expect say("skip cut away the mast")
      == "You are 22% of the way through.\nNext comes: The mate shouted, « Let go the anchor. Cut away ...\n"
    expect say("skip the tide is turning")
      == "You are 32% of the way through.\nNext comes: The pilot called, „Hold on tight! The tide is turning“, ...\n"
    expect say("skip rapids are near")
      == "You are 40% of the way through.\nNext comes: The cook sang, \"Row, my brothers, row! The stream runs ...\n"
    expect say("skip walked to the coast")
      == "You are 73% of the way through.\nNext comes: \"One spring the river carried it away. I walked to ...\n"
    expect say("back white whales")
      == "You are 4% of the way through.\nNext comes: We saw the white whale at dawn. He dived under ...\n"
    expect refusal("back home to bristol").contains("skip")
  })
}

test "a place that was saved inside verse or foreign speech stays at its word" with scenarios {
  next_words = each("Bring her", "The rapids")
  with_book(() => {
    at = voyage.find_bytes(next_words) else panic("it's in the story")
    open_with_old_shelf(voyage, voyage[..at], voyage[at..])
    expect read_next() == one_line(voyage[at..])
  })
}
