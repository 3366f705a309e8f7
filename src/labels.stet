// Reads one line as a page header, if it could be one.
import unicode
import ./book
import ./lines
import ./sentences

// A line with a number at one end, such as "12   MOBY DICK", "Page 3 of 9" or "- 7 -".
pub data Numbered {
  title: Text,  // The other words, in lower case.
  number: u16,
  says_page: Bool,
  is_spread: Bool,  // A wide space sets the number off.
}

const longest_label = 14

// The number after one of these isn't a page's, even if it keeps rising.
const counted_things: List<Text> = [
  "day", "exercise", "fig", "figure", "footnote", "hymn", "illustration", "lesson", "no", "note",
  "plate", "poem", "psalm", "sonnet", "step", "story", "table", "week",
]

fn is_counted(word: Str) -> Bool { book.is_section_word(word) or counted_things.has(word) }

fn tokens_of(line: Str) -> List<Text> {
  parts = unicode.split_where(line, c => not sentences.is_letter_or_digit(c))
  parts.filter(part => not part.is_empty()).map(part => unicode.lower(part))
}

fn number_in(token: Str) -> u16? { u16.of(try token.parse_digits(10)) }

fn is_spread_after(text: Str) -> Bool { text.starts_with("   ") or text.starts_with("\t") }
fn is_spread_before(text: Str) -> Bool { text.ends_with("   ") or text.ends_with("\t") }

// A line that begins with « or „ isn't counted, since a title may be in those marks.
fn is_fragment(line: Str) -> Bool {
  unicode.trim(line).chars.first() is some('"' | '\'' | '“' | '‘')
    or sentences.starts_in_lower_case(line)
}

// Says whether the line reads like part of the story, and not like a title.
pub fn is_prose(line: Str) -> Bool {
  text = unicode.trim(line)
  is_fragment(text)
    or sentences.has_lower_case(text) and (sentences.has_stop(text) or text.ends_with(","))
}

pub fn numbered(line: Str) -> Numbered? {
  words = lines.words_in(line)
  tokens = tokens_of(line)
  if tokens.is_empty() or words.size > longest_label { return none }

  trimmed = line.trim()
  spread_left = number_in(tokens[0]) is not none and is_spread_after(trimmed.trim_prefix(words[0]))
  spread_right = is_spread_before(trimmed.trim_suffix(words[words.size - 1]))
  page_word = tokens.find_last_where(token => token is "page" | "pg")
  after_page_word = if page_word is some(at) { tokens.get(at + 1) } else { none }
  page_number = number_in(after_page_word else "")
  last = number_in(tokens[tokens.size - 1])
  number = try (page_number else (if spread_left { none } else { last }) else number_in(tokens[0]))

  says_page = page_number is not none
  is_spread = spread_left or spread_right and last is not none
  title = tokens.filter(
    token => number_in(token) is none and not (says_page and token is "page" | "pg" | "of")
  )
  if not title.is_empty() and title.all(is_counted) and not says_page { return none }
  if is_prose(line) and not is_spread and not (title.is_empty() and not sentences.has_stop(line)) {
    return none
  }

  // Rows of figures have no words, so their other numbers tell them apart.
  others = if title.is_empty() and not says_page {
    tokens.filter(token => number_in(token) != number)
  } else {
    title
  }

  Numbered { title: others.join(" "), number, says_page, is_spread }
}

// The pages before a book's first chapter have small Roman numerals.
fn is_page_number(token: Str) -> Bool {
  not token.is_empty()
    and (token.chars.all(c => c.is_digit()) or token.chars.all(c => c is 'i' | 'v' | 'x'))
}

fn last_token(text: Str) -> Str {
  unicode.split_suffix_where(text, sentences.is_letter_or_digit).1
}

// Drops the marks for italics, and makes thin and unbreakable spaces into ordinary ones.
fn plainly_typed(text: Str) -> Text {
  words = unicode.split_where(text, c => c.is_space() and c != '\t')
  words.map(word => unicode.trim_where(word, c => c is '_' | '*')).join(" ")
}

// Says whether the line sends the reader to a page, as "See the map on page 40" does.
pub fn refers_to_page(line: Str) -> Bool { reference_count(line) > 0 }

// Says whether a reference to a page begins in the first line and ends in the second.
pub fn refers_across(first: Str, second: Str) -> Bool {
  // It may have more than one number, as in "on pages 40 and 41".
  if has_only_figures(second) and refers_to_page(first) { return true }

  in_both = reference_count("{unicode.trim(first)} {unicode.trim(second)}")
  in_both > 0 and in_both > reference_count(first) + reference_count(second)
}

const other_page_words: List<Text> = ["pages", "p.", "pp.", "pg", "pg."]

fn reference_count(line: Str) -> Int {
  lower = line.lower_ascii()
  if not ["page", "p.", "pg"].any(word => lower.contains(word)) { return 0 }

  // A tab before "page" sets off a header's number, so only one after it counts as a space.
  text = plainly_typed(lower).replace("page\t", "page ")

  // A title may end with one of the other words, as in "Notes on Pages      12".
  count_using(text, "page", _ => true)
    + other_page_words.sum(word => count_using(text, word, rest => not rest.starts_with(" ")))
}

// Counts the references that use the word, where the rest of the line passes the test.
fn count_using(text: Str, page_word: Str, may_follow: fn(Str) -> Bool) -> Int {
  separator = " {page_word} "
  parts = text.split_text(separator).list()
  var count = 0
  for i in 1..parts.size {
    if last_token(parts[i - 1]) is "see" | "on" | "to" | "at" | "from"
        and may_follow(parts[i])
        and tokens_of(parts[i]).first() is some(number)
        and is_page_number(number) {
      count += 1
    }
  }

  count
}

// Says whether the line has words and then a page number, as "Lesson 1 .... page 3" does.
pub fn is_list_entry(line: Str) -> Bool {
  (before, number) = unicode.split_suffix_where(sentences.bare(line), sentences.is_letter_or_digit)
  if not is_page_number(number) { return false }

  // The number isn't a page's in "CHAPTER 3" or "He was born in 1812."
  tokens = tokens_of(before)
  is_set_off = unicode.lower(last_token(before.trim_suffix(" "))) is "" | "page" | "pg"
  if not is_set_off and (tokens.all(is_counted) or is_prose(line)) { return false }

  tokens.any(token => not is_page_number(token) and token is not "page" | "pg" | "of")
}

pub fn may_be_title(line: Str) -> Bool {
  not has_only_figures(line) and (not is_prose(line) or is_in_title_case(line))
}

pub fn has_only_figures(line: Str) -> Bool {
  not line.chars.any(c => unicode.is_letter(c)) and line.chars.any(c => c.is_digit())
}

// Says whether a row of dots leads across the line, as it does in a table of contents.
pub fn has_leader(line: Str) -> Bool { line.contains("...") or line.contains(". . .") }

// Returns the line's words if it could be a title that's repeated on every page.
pub fn title(line: Str) -> Text? {
  words = lines.words_in(line)
  tokens = tokens_of(line)
  is_caption = tokens.size == 1 and is_counted(tokens[0])
  has_letter = line.chars.any(c => unicode.is_letter(c))
  if words.size > longest_label or is_caption or not has_letter or is_fragment(line) { return none }
  words.join(" ")
}

// Says whether every word begins with a capital, apart from the short ones that join the others.
pub fn is_in_title_case(line: Str) -> Bool {
  lines.words_in(line).all(word => {
    not sentences.starts_in_lower_case(word) or word.size <= 3 or word is "from" | "upon" | "with"
  })
}
