// A book as a list of words, each of which knows what kind of break follows it.
import unicode
import ./sentences

// The break after a word. A portion may end at any but `:midsentence`.
pub table Pause | strength: Int {
  midsentence   | 0
  heading       | 1
  sentence      | 2
  paragraph     | 3
  chapter       | 4
}

pub data Word { text: Text, pause: Pause = :midsentence, ends_paragraph: Bool = false }

// Says whether a portion may end after the first `count` words.
pub fn can_stop_at(words: [Word], count: Int) -> Bool {
  count == words.size or 0 < count < words.size and words[count - 1].pause != :midsentence
}

// Returns the start of the sentence that has the word `at`.
pub fn sentence_start(words: [Word], at: Size) -> Size {
  require at <= words.size
  claim result <= at and (result == 0 or can_stop_at(words, result))
  claim every i in result..at { words[i].pause == :midsentence }

  last = words[..at].find_last_where(word => word.pause != :midsentence) else return 0
  last + 1
}

// Returns the end of the sentence that has the word `at`.
pub fn sentence_end(words: [Word], at: Size) -> Size {
  require at < words.size
  claim at < result <= words.size and can_stop_at(words, result)
  claim every i in at..result - 1 { words[i].pause == :midsentence }

  for i in at..words.size {
    if words[i].pause != :midsentence { return i + 1 }
  }

  words.size
}

pub fn quote(words: [Word]) -> Text { words.map(word => word.text).join(" ") }

type Paragraph = List<Text> where it.size > 0

pub fn parse(text: Str) -> List<Word> {
  paragraphs = paragraphs_of(text.lines())
  var words = List<Word>()
  for at, paragraph in paragraphs {
    follows_break = words.last()?.pause != :midsentence
    var open_brackets = 0
    for i in 0..paragraph.size - 1 {
      word = paragraph[i]
      open_brackets = brackets_after(word, open_brackets)
      is_end = open_brackets == 0 and sentences.ends_before(word, paragraph[i + 1])
      pause: Pause = if is_end and not is_heading(paragraph) { :sentence } else { :midsentence }
      words.push(Word { text: word, pause })
    }

    pause = pause_after(paragraph, paragraphs.get(at + 1), follows_break)
    words.push(Word { text: paragraph[paragraph.size - 1], pause, ends_paragraph: true })
  }

  words
}

// Returns how many brackets are open after the word. One that closes nothing, as in "a)", is
// ignored.
fn brackets_after(word: Str, open_before: Int) -> Int {
  max(open_before + word.count("(") + word.count("[") - word.count(")") - word.count("]"), 0)
}

// A heading that doesn't follow a break may be a page header that was left inside a sentence.
fn pause_after(paragraph: Paragraph, following: read Paragraph?, follows_break: Bool) -> Pause {
  next = following else return :chapter
  if is_heading(paragraph) {
    is_whole = follows_break and not sentences.starts_in_lower_case(next[0])
    return if is_whole { :heading } else { :midsentence }
  }

  if not sentences.ends_paragraph_before(paragraph[paragraph.size - 1], next[0]) {
    return :midsentence
  }

  if is_heading(next) { :chapter } else { :paragraph }
}

const section_words: List<Text> = [
  "act", "appendix", "book", "canto", "chapter", "letter", "part", "scene", "section", "volume",
]

pub fn is_section_word(word: Str) -> Bool { section_words.has(unicode.lower(sentences.bare(word))) }

// A heading is a few words, either all in capitals or beginning like "Chapter 3" or "Part Two".
fn is_heading(paragraph: [Text]) -> Bool {
  [first, ..] = paragraph else return false
  last = paragraph[paragraph.size - 1]
  runs_on = [",", ";", ":", "-", "—"].any(mark => last.ends_with(mark))
  is_speech = ["\"", "'", "“", "‘"].any(mark => first.starts_with(mark))
  if paragraph.size > 12 or runs_on or is_speech { return false }

  names_section = is_section_word(first)
    and paragraph.get(1) is some(number)
    and not sentences.starts_in_lower_case(number)
  names_section or not paragraph.any(word => sentences.has_lower_case(word))
}

// Control characters count as spaces, so that none reaches a terminal or a printer.
pub fn words_in(line: Str) -> List<Str> {
  parts = unicode.split_where(line, c => c.is_space() or c < ' ' or c is '\u{7f}'..='\u{9f}')
  parts.filter(part => not part.is_empty())
}

// A line longer than this wasn't wrapped by a typist, so it's a paragraph by itself.
const longest_wrapped_line = 150

fn indent_of(line: Str) -> Int { line.size - line.trim_start().size }

// A paragraph begins after a blank line, or at an indent, or after a line that wasn't wrapped. But
// it carries on if the words plainly do, as they do in a file that's double-spaced.
fn paragraphs_of(lines: [Str]) -> List<Paragraph> {
  var paragraphs = List<Paragraph>(), current = List<Text>(), previous: Str = ""
  var follows_blank = false
  for line in lines {
    words = words_in(line)
    if words.is_empty() {
      follows_blank = true
      continue
    }

    looks_new = follows_blank
      or indent_of(line) > indent_of(previous)
      or previous.char_count() > longest_wrapped_line
    if looks_new and not current.is_empty() and not carries_on(current, words[0]) {
      paragraphs.push(replace(edit current, []))
    }

    for word in words { current.push(word) }
    previous = line
    follows_blank = false
  }

  if not current.is_empty() { paragraphs.push(current) }
  paragraphs
}

fn carries_on(paragraph: [Text], next: Str) -> Bool {
  sentences.starts_in_lower_case(next)
    and not sentences.ends_paragraph_before(paragraph[paragraph.size - 1], next)
    and not is_heading(paragraph)
}
