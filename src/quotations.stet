// Pairs the marks that open and close quotations.
import unicode
import ./sentences { has_text }

// A double quotation mark, and the rest of the word that it's in.
pub data Mark { before: Str, shape: Char, after: Str }

pub fn is_mark(c: Char) -> Bool { c is '"' | '“' | '”' }

pub fn has_opening_mark(word: Str) -> Bool {
  word.chars.first_where(c => c is not '_' | '*') is some('"' | '“')
}

// A straight mark is judged by the text that it touches. If the marks were just taken in pairs, one
// that had no partner would turn every later quotation inside out.
fn Mark.opens(self, is_in_quotation: Bool) -> Bool {
  if @shape != '"' { return @shape == '“' }
  if has_text(@before) != has_text(@after) { return has_text(@after) }
  is_led_into = has_text(@after) and @before.chars.last() is some('-' | '–' | '—' | ':' | '(' | '[')
  may_open = @before.is_empty()
    or @after.chars.first() is some(c) and unicode.is_letter(c) and not @follows_digit()
  is_led_into or may_open and not is_in_quotation
}

fn Mark.follows_digit(self) -> Bool { @before.chars.last() is some('0'..='9') }

// Says whether the sentence goes on after this closing mark, given the words around the mark's own.
pub fn Mark.sentence_goes_on(self, previous: Str, next: Str) -> Bool {
  inside =
    unicode.trim_where(if @before.is_empty() { previous } else { @before }, sentences.is_closer)
  outside = unicode.trim_where(@after, sentences.is_closer)
  if inside.ends_with(",") or outside.starts_with(",") { return true }
  sentences.starts_in_lower_case(if has_text(@after) { @after } else { next })
}

// The quotations that may still be closed, by the words where they began.
pub type Open {
  starts: List<Int> = [],
  maybe_open: Int? = none,  // The mark that closed it came after a digit, so may only mean inches.
  suspended: List<Int> = [],  // These may have ended with their paragraphs.
}

pub fn Open.new() -> Open { Open {} }

pub fn Open.innermost(self) -> Int? { @starts.last() }

// Takes the next mark, which is in the word `at`. Returns the start of any quotation that it
// closes.
pub fn Open.pair(edit self, mark: Mark, at: Int) -> Int? {
  if mark.opens(is_in_quotation: not @starts.is_empty()) {
    @starts.push(at)
    return none
  }

  start = @starts.pop() else @maybe_open
  @maybe_open = if mark.follows_digit() { start } else { none }
  if mark.follows_digit() { start } else { start else @suspended.pop() }
}

// An opening mark after an indent may begin the next paragraph of a speech, whose earlier ones are
// never closed. Or it may begin a quotation inside a verse, whose closing mark is still to come.
pub fn Open.pass_indent(edit self, first_word: Str) {
  if has_opening_mark(first_word) { @suspended.append(replace(edit @starts, [])) }
  if @maybe_open.take() is some(start) { @suspended.push(start) }
}

pub fn Open.drop_suspended(edit self) { @suspended.clear() }
