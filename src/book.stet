// A book as a list of words, each of which knows what kind of break follows it.
import unicode
import ./doubts
import ./ink
import ./lines { Line }
import ./sentences
import ./ties

// The break after a word. A portion may end at any but `:midsentence`.
pub table Pause | strength: Int {
  midsentence   | 0
  heading       | 1
  sentence      | 2
  paragraph     | 3
  chapter       | 4
}

pub data Word { text: Text, pause: Pause = :midsentence, ends_paragraph: Bool = false }

// Says whether a portion may end after the first `count` words.
pub fn can_stop_at(words: [Word], count: Int) -> Bool {
  count == words.size or 0 < count < words.size and words[count - 1].pause != :midsentence
}

// Returns the start of the sentence that has the word `at`.
pub fn sentence_start(words: [Word], at: Size) -> Size {
  require at <= words.size
  claim result <= at and (result == 0 or can_stop_at(words, result))
  claim every i in result..at { words[i].pause == :midsentence }

  last = words[..at].find_last_where(word => word.pause != :midsentence) else return 0
  last + 1
}

// Returns the end of the sentence that has the word `at`.
pub fn sentence_end(words: [Word], at: Size) -> Size {
  require at < words.size
  claim at < result <= words.size and can_stop_at(words, result)
  claim every i in at..result - 1 { words[i].pause == :midsentence }

  for i in at..words.size {
    if words[i].pause != :midsentence { return i + 1 }
  }

  words.size
}

pub spec fn ink_of(words: [Word]) -> [Int] { words.flat_map(word => ink.of_text(word.text)) }

pub fn quote(words: [Word]) -> Text {
  claim result == words.map(word => word.text).join(" ")
  claim ink.of_text(result) == ink_of(words)

  texts = words.map(word => word.text)
  proof ink.spaces_add_none(texts)
  proof flat_map_same(texts, text => ink.of_text(text), words, word => ink.of_text(word.text))
  texts.join(" ")
}

pub type Paragraph = List<Text> where it.size > 0

spec fn joined(paragraphs: [Paragraph]) -> [Text] { paragraphs.flat_map(paragraph => paragraph) }

spec fn keeps_ties(words: [Word], is_tied: [Bool]) -> Bool {
  every at, word in words {
    if is_tied.get(at) == true { word.pause == :midsentence }
  }
}

pub fn parse(text: Str) -> List<Word> { of_lines(lines.split(text)) }

pub fn of_lines(source: [Line]) -> List<Word> {
  // Finding the breaks loses no word, and repeats none.
  claim result.map(word => word.text) == words_of(blocks_of(source))

  // No portion can end between words that are tied.
  claim every at, is_tied in ties_in(blocks_of(source)) {
    if is_tied { not can_stop_at(result, at + 1) }
  }

  // Nor is there a break where a sentence may go on past an interruption.
  claim keeps_ties(result, doubts.find(blocks_of(source)))

  blocks = blocks_of(source)
  may_go_on = doubts.find(blocks)
  (paragraphs, is_tied) = paragraphs_of(blocks)
  var words = List<Word>(), follows_break = true
  for at, paragraph in paragraphs {
    invariant words.map(word => word.text) == joined(paragraphs[..at])

    held_from = bracket_carried_over(paragraph, paragraphs.get(at + 1)) else paragraph.size
    for i in 0..paragraph.size - 1 {
      invariant words.map(each => each.text) == joined(paragraphs[..at]) + paragraph[..i]
      invariant keeps_ties(words, is_tied)

      word = paragraph[i]
      is_end = i < held_from
        and not is_tied[words.size]
        and not may_go_on[words.size]
        and sentences.ends_within(paragraph, i + 1)
      pause: Pause = if is_end and not is_heading(paragraph) { :sentence } else { :midsentence }
      words.push(Word { text: word, pause })
    }

    prove joined(paragraphs[..at + 1]) == joined(paragraphs[..at]) + paragraph
    apparent = pause_after(paragraph, paragraphs.get(at + 1), follows_break)
    follows_break = apparent != :midsentence
    pause: Pause = if may_go_on[words.size] { :midsentence } else { apparent }
    words.push(Word { text: paragraph[paragraph.size - 1], pause, ends_paragraph: true })
  }

  words
}

// Returns the first word with a bracket that only the next paragraph closes.
fn bracket_carried_over(paragraph: Paragraph, following: read Paragraph?) -> Size? {
  var opened_at = List<Size>(), first: Size? = none
  for at, word in paragraph + (try following) {
    for c in word.chars {
      if c is '(' | '[' { opened_at.push(at) }
      if c is ')' | ']' and opened_at.pop() is some(start) and start < paragraph.size <= at {
        first = start
      }
    }
  }

  first
}

fn pause_after(paragraph: Paragraph, following: read Paragraph?, follows_break: Bool) -> Pause {
  next = following else return :chapter

  // A sentence may run on past a quotation, a caption or a page header that's set apart inside it.
  resumes_with = next.first_where(word => word is not "—" | "–" | "--" | "«") else ""
  runs_on = sentences.starts_in_lower_case(resumes_with)
    and not sentences.starts_in_lower_case(sentences.first_word(paragraph))
  is_aside = not follows_break and (is_heading(paragraph) or paragraph[0].starts_with("["))
  if runs_on or is_aside { return :midsentence }
  if is_heading(paragraph) { return :heading }
  if not sentences.ends_paragraph_before(
    sentences.last_word(paragraph),
    sentences.first_word(next),
  ) {
    return :midsentence
  }

  if is_heading(next) { :chapter } else { :paragraph }
}

const section_words: List<Text> = [
  "act", "appendix", "book", "canto", "chapter", "letter", "part", "scene", "section", "volume",
]

pub fn is_section_word(word: Str) -> Bool { section_words.has(unicode.lower(sentences.bare(word))) }

fn is_speech(text: Str) -> Bool {
  ["\"", "'", "“", "‘", "„", "«"].any(mark => text.starts_with(mark))
}

// A heading is a few words, either all in capitals or beginning like "Chapter 3" or "Part Two".
pub fn is_heading(paragraph: [Text]) -> Bool {
  [first, ..] = paragraph else return false
  last = paragraph[paragraph.size - 1]
  runs_on = [",", ";", ":", "-", "—"].any(mark => last.ends_with(mark))
  if paragraph.size > 12 or runs_on or is_speech(first) { return false }

  paragraph.get(1) is some(second) and names_section(first, second)
    or not paragraph.any(word => sentences.has_lower_case(word))
}

pub fn names_section(first: Str, second: Str) -> Bool {
  is_section_word(first) and not sentences.starts_in_lower_case(second)
}

// Returns the paragraphs, and for each word of the book, whether it's tied to the next. An old
// page's edge, an indent or double spacing doesn't end a paragraph between words that are tied.
fn paragraphs_of(take blocks: List<Block>) -> (List<Paragraph>, List<Bool>) {
  claim joined(result.0) == words_of(old blocks)
  claim result.1 == ties_in(old blocks)
  claim every count in 1..=result.0.size {
    result.1.get(joined(result.0[..count]).size - 1) != true
  }

  is_tied = ties_in(blocks)
  var paragraphs = List<Paragraph>(), count = 0
  for at, block in take blocks {
    invariant joined(paragraphs) == words_of((old blocks)[..at])
      and count == joined(paragraphs).size
    invariant every done in 1..paragraphs.size {
      is_tied.get(joined(paragraphs[..done]).size - 1) != true
    }

    spec earlier = paragraphs
    carries_on = count > 0 and is_tied[count - 1]
    count += block.words.size
    if carries_on {
      paragraphs[paragraphs.size - 1].extend(block.words)
    } else {
      paragraphs.push(block.words)
    }

    prove every done in 1..paragraphs.size { paragraphs[..done] == earlier[..done] }
    prove joined(paragraphs) == joined(earlier) + (old blocks)[at].words
  }

  (paragraphs, is_tied)
}

// Blocks that may have been cut from one paragraph, or one verse, are read together.
fn ties_in(blocks: [Block]) -> List<Bool> {
  claim result.size == words_of(blocks).size and result.last() != true

  var is_tied = List<Bool>(), together = List<Text>(), indents = Set<Int>()
  for at, block in blocks {
    invariant is_tied.size + together.size == words_of(blocks[..at]).size

    together.extend(block.words)
    may_carry_on = blocks.get(at + 1) is some(next)
      and block.edge == :cut
      and not is_heading(block.words)
      and not is_heading(next.words)
    if block.edge == :indent and at + 1 < blocks.size {
      _ = indents.add(together.size)
    } else if not may_carry_on {
      is_tied.extend(ties.find(together, indents, words_after(blocks, at)))
      together.clear()
      indents = Set()
    }
  }

  is_tied
}

// What sets a block apart from the next.
pub type Edge =
  | cut     // Only a page's edge, or the usual space between lines.
  | indent  // An indent or the end of a long line, with no more than the usual space.
  | gap

// What looks like a paragraph, going by the lines at each end of it.
pub data Block {
  words: Paragraph,
  may_interrupt: List<Bool>,  // For each word, whether its line may be a header or a caption.
  edge: Edge,
}

pub fn words_after(blocks: [Block], at: Size) -> [Text] {
  if blocks.get(at + 1) is some(next) { next.words } else { [] }
}

spec fn words_of(blocks: [Block]) -> [Text] { blocks.flat_map(block => block.words) }

// A line longer than this wasn't wrapped by a typist, so it's a paragraph by itself.
const longest_wrapped_line = 150

fn blocks_of(source: [Line]) -> List<Block> {
  var vocabulary = Set<Text>()
  for line in source {
    for word in lines.words_in(line.text) { _ = vocabulary.add(vocabulary_key(word)) }
  }

  spacing = lines.spacing(source)
  var blocks = List<Block>(), current = List<Text>(), may_interrupt = List<Bool>()
  for at, line in source {
    words = lines.words_in(line.text).map(word => copy word)
    if at > 0 and begins_paragraph(line, words, source[at - 1], current) {
      blocks.push(Block {
        words: replace(edit current, []),
        may_interrupt: replace(edit may_interrupt, []),
        edge: edge_before(line, source[at - 1], spacing),
      })
    }

    add_line(edit current, words, line.gap, vocabulary)
    may_interrupt.grow_to(current.size, doubts.may_interrupt(source, at))
  }

  if not current.is_empty() {
    blocks.push(Block { words: current, may_interrupt, edge: :gap })
  }

  blocks
}

fn begins_paragraph(line: Line, words: [Text], previous: Line, so_far: [Text]) -> Bool {
  (last, first) = (sentences.last_word(so_far), sentences.first_word(words))

  // An old page could end anywhere, so the space around its edge says nothing.
  if line.gap == :page {
    return sentences.ends_before(last, first)
      or is_heading(so_far)
      or sentences.ends_paragraph_before(last, first) and is_heading(words)
  }

  looks_new = line.gap == :blank
    or indent_of(line.text) > indent_of(previous.text)
    or previous.text.char_count() > longest_wrapped_line

  // In a file that's double-spaced, every line looks new.
  carries_on =
    sentences.starts_in_lower_case(first) and not sentences.ends_paragraph_before(last, first)
  looks_new and (not carries_on or is_heading(so_far))
}

fn edge_before(line: Line, previous: Line, spacing: Int) -> Edge {
  match line.gap {
    :page => :cut
    :adjacent => :indent
    :blank if line.number - previous.number != spacing => :gap
    :blank => if indent_of(line.text) > indent_of(previous.text) { :indent } else { :cut }
  }
}

fn indent_of(line: Str) -> Int { line.size - line.trim_start().size }

fn add_line(edit paragraph: List<Text>, words: [Text], gap: lines.Gap, vocabulary: Set<Text>) {
  if edit paragraph.last() is some(last)
      and rejoined(last, words[0], gap, vocabulary) is some(whole) {
    last = whole
    paragraph.extend(words[1..])
  } else {
    paragraph.extend(words)
  }
}

const soft_hyphen = "\u{ad}"

// Returns the word that the old layout split across two lines, if these are its halves. It keeps
// its hyphen unless the book has the word elsewhere without one.
fn rejoined(first: Str, second: Str, gap: lines.Gap, vocabulary: Set<Text>) -> Text? {
  stem = try (first.strip_suffix("-")
    else first.strip_suffix("\u{2010}")
    else first.strip_suffix(soft_hyphen))
  after = try second.chars.first()

  // After a gap, a capital is likelier to begin a header than to finish "Anglo-Saxon".
  is_name = gap == :adjacent and sentences.starts_with_capital(stem) and unicode.is_letter(after)
  if not unicode.is_letter(try stem.chars.last()) or not (unicode.is_lower(after) or is_name) {
    return none
  }

  whole = stem + second
  if first.ends_with(soft_hyphen) or vocabulary.has(vocabulary_key(whole)) { return whole }

  // A hyphen may also be left hanging on purpose, as in "pre- and postwar".
  if unicode.lower(second) is "and" | "or" | "to" { none } else { first + second }
}

fn vocabulary_key(word: Str) -> Text { unicode.lower(sentences.bare(word)) }
