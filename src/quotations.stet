// Pairs the marks that open and close quotations.
import unicode
import ./sentences { has_text }

// A double quotation mark, and the rest of the word that it's in.
pub data Mark { before: Str, shape: Char, after: Str }

pub fn is_mark(c: Char) -> Bool { c is '"' | '“' | '”' | '„' | '«' | '»' }

pub fn has_opening_mark(word: Str) -> Bool {
  word.chars.first_where(c => c is not '_' | '*') is some('"' | '“' | '„' | '«')
}

// `innermost` is the mark that opened the quotation which this one would otherwise close.
fn Mark.opens(self, innermost: Char?, is_in_quotation: Bool) -> Bool {
  match @shape {
    '"' => @looks_opening(is_in_quotation)
    '“' => innermost != '„' or @begins_word()
    else => @shape is '„' | '«'
  }
}

// A straight mark is judged by the text that it touches. If the marks were just taken in pairs, one
// that had no partner would turn every later quotation inside out.
fn Mark.looks_opening(self, is_in_quotation: Bool) -> Bool {
  if has_text(@before) != has_text(@after) { return has_text(@after) }
  is_led_into = has_text(@after) and @before.chars.last() is some('-' | '–' | '—' | ':' | '(' | '[')
  may_open = @before.is_empty()
    or @after.chars.first() is some(c) and unicode.is_letter(c) and not @follows_digit()
  is_led_into or may_open and not is_in_quotation
}

fn Mark.follows_digit(self) -> Bool { @before.chars.last() is some('0'..='9') }

fn Mark.may_mean_inches(self) -> Bool { @shape is '"' | '”' and @follows_digit() }

fn Mark.begins_word(self) -> Bool {
  not has_text(@before) and @after.chars.first() is some(c) and unicode.is_letter(c)
}

// Says whether the sentence goes on after this closing mark, given the words around the mark's own.
pub fn Mark.sentence_goes_on(self, previous: Str, next: Str) -> Bool {
  inside =
    unicode.trim_where(if @before.is_empty() { previous } else { @before }, sentences.is_closer)
  outside = unicode.trim_where(@after, sentences.is_closer)
  if inside.ends_with(",") or outside.starts_with(",") { return true }
  sentences.starts_in_lower_case(if has_text(@after) { @after } else { next })
}

// `start` is the word that has its opening mark.
data Quotation { start: Int, shape: Char }

// The quotations that one family of marks may still close.
type Nest {
  open: List<Quotation> = [],
  maybe_open: Quotation? = none,    // The mark that closed it may only mean inches.
  suspended: List<Quotation> = [],  // These may have ended with their paragraphs.
}

fn Nest.pair(edit self, mark: Mark, at: Int) -> Quotation? {
  innermost = @open.last() else @maybe_open else @suspended.last()
  if mark.opens(innermost?.shape, is_in_quotation: not @open.is_empty()) {
    @open.push(Quotation { start: at, shape: mark.shape })
    return none
  }

  closed = @open.pop() else @maybe_open
  @maybe_open = if mark.may_mean_inches() { closed } else { none }
  if mark.may_mean_inches() { closed } else { closed else @suspended.pop() }
}

// The quotations that may still be closed. Guillemets only pair with each other.
pub type Open { guillemets: Nest = Nest {}, others: Nest = Nest {} }

pub fn Open.new() -> Open { Open {} }

pub fn Open.has_start_after(self, at: Int) -> Bool {
  @guillemets.open.last() is some(angled) and angled.start > at
    or @others.open.last() is some(other) and other.start > at
}

// Takes the next mark, in the word `at`. Returns the start of any quotation that it closes.
pub fn Open.pair(edit self, mark: Mark, at: Int) -> Int? {
  match mark.shape {
    // Otherwise the story between two speeches »like this« would be taken for a quotation.
    '»' if mark.begins_word() => none
    '«' | '»' => @guillemets.pair(mark, at)?.start
    else => @others.pair(mark, at)?.start
  }
}

// A new opening mark may begin the next paragraph of a speech, whose earlier ones are never closed.
// Or it may begin a quotation inside a verse, whose closing mark is still to come.
pub fn Open.suspend(edit self) {
  @guillemets.suspended.append(replace(edit @guillemets.open, []))
  @others.suspended.append(replace(edit @others.open, []))
}

// A quotation such as "Room 12" isn't closed again by an inch mark in a later paragraph.
pub fn Open.pass_indent(edit self) {
  if @others.maybe_open.take() is some(quotation) { @others.suspended.push(quotation) }
}

pub fn Open.drop_suspended(edit self) {
  @guillemets.suspended.clear()
  @others.suspended.clear()
}
