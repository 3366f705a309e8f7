// Finds the stops that look like a sentence's end, until more of their paragraph is read.
import unicode
import ./sentences

// Says of each word whether it's tied to the next, so that no sentence ends between them. That's so
// inside a quotation that its sentence goes on from, inside brackets, and after an opening cry.
pub fn find(words: [Text]) -> List<Bool> {
  claim result.size == words.size and result.last() != true

  var is_tied = List.filled(words.size, false)

  // These are the words where the open ones began. A mark after a digit may only mean inches, so
  // the quotation that it closed can be closed again.
  var quotations = List<Int>(), brackets = List<Int>(), maybe_open: Int? = none
  var next_text = 0  // The next word that isn't just punctuation.
  for at, word in words {
    while next_text <= at or next_text < words.size and not has_text(words[next_text]) {
      next_text += 1
    }

    for (offset, c) in unicode.char_indices(word) {
      match c {
        '(' | '[' => brackets.push(at)
        ')' | ']' => if brackets.pop() is some(start) { is_tied[start..at].fill(true) }
        '"' | '“' | '”' => {
          mark = Mark { before: word[..offset], shape: c, after: word[offset + c.utf8_size()..] }
          if mark.opens(is_in_quotation: not quotations.is_empty()) {
            quotations.push(at)
          } else if (quotations.pop() else maybe_open) is some(start) {
            maybe_open = if mark.follows_digit() { start } else { none }
            if start < at and mark.sentence_goes_on(words[at - 1], words.get(next_text) else "") {
              is_tied[start..at].fill(true)
            }
          }
        }
        else => {}
      }
    }

    if word.ends_with("!") and at + 1 < words.size and is_first(words, at, quotations.last()) {
      is_tied[at] = true
    }
  }

  is_tied
}

// Says whether the word `at` may be the first of a sentence, which includes a spoken one.
fn is_first(words: [Text], at: Size, quotation_start: Int?) -> Bool {
  previous = words[..at].find_last_where(
    word => has_text(word) and not is_note_mark(word) or holds_stop(word)
  ) else return true
  quotation_start is some(start) and start > previous
    or holds_stop(words[previous]) and not sentences.starts_in_lower_case(words[at])
}

fn is_note_mark(word: Str) -> Bool { word.starts_with("[") and word.ends_with("]") }

// A dash or a footnote's mark may come after the stop, as in "rained.[1]".
fn holds_stop(word: Str) -> Bool {
  (body, _) = unicode.split_suffix_where(word, c => c is not '.' | '!' | '?')
  sentences.has_stop(word) or sentences.has_stop(body)
}

fn has_text(word: Str) -> Bool { word.chars.any(sentences.is_letter_or_digit) }

// A double quotation mark, and the rest of the word that it's in.
data Mark { before: Str, shape: Char, after: Str }

// A straight mark is judged by the text that it touches. If the marks were just taken in pairs, one
// that had no partner would turn every later quotation inside out.
fn Mark.opens(self, is_in_quotation: Bool) -> Bool {
  if @shape != '"' { return @shape == '“' }
  if has_text(@before) != has_text(@after) { return has_text(@after) }
  is_led_into = has_text(@after) and @before.chars.last() is some('-' | '–' | '—' | ':' | '(' | '[')
  may_open = @before.is_empty()
    or @after.chars.first() is some(c) and unicode.is_letter(c) and not @follows_digit()
  is_led_into or may_open and not is_in_quotation
}

fn Mark.follows_digit(self) -> Bool { @before.chars.last() is some('0'..='9') }

// Says whether the sentence goes on after this closing mark, given the words around the mark's own.
fn Mark.sentence_goes_on(self, previous: Str, next: Str) -> Bool {
  inside =
    unicode.trim_where(if @before.is_empty() { previous } else { @before }, sentences.is_closer)
  outside = unicode.trim_where(@after, sentences.is_closer)
  if inside.ends_with(",") or outside.starts_with(",") { return true }
  sentences.starts_in_lower_case(if has_text(@after) { @after } else { next })
}
