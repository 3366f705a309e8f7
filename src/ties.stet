// Finds the stops that look like a sentence's end, until more of the text is read.
import unicode
import ./quotations { Mark, Open }
import ./sentences { has_text }

// This many words without an indent are taken for prose.
const shortest_prose = 50

// Says of each word whether it's tied to the next, so that no sentence ends between them. That's so
// inside a quotation that its sentence goes on from, inside brackets, after an opening cry, and
// across the space inside a guillemet.
//
// The words at `indents` may begin a paragraph or only a line of verse, and only a quotation ties
// across one. `following` is what comes after the last word.
pub fn find(words: [Text], indents: Set<Int>, following: [Text]) -> List<Bool> {
  claim result.size == words.size and result.last() != true

  var is_tied = List.filled(words.size, false)

  // Marks are paired within each paragraph too, where one left open in another can't upset them.
  var overall = Open(), in_paragraph = Open(), brackets = List<Int>(), paragraph_start = 0
  var next_text = 0  // The next word that isn't just punctuation.
  text_after = following.first_where(word => has_text(word)) else ""
  for at, word in words {
    while next_text <= at or next_text < words.size and not has_text(words[next_text]) {
      next_text += 1
    }

    if indents.has(at) {
      overall.pass_indent()
      in_paragraph = Open()
      brackets.clear()
      paragraph_start = at
    }

    if quotations.has_opening_mark(word)
        and (at == paragraph_start or has_text(word) and sentences.has_stop(words[at - 1])) {
      overall.suspend()
    }

    if at - paragraph_start == shortest_prose { overall.drop_suspended() }

    for (offset, c) in unicode.char_indices(word) {
      match c {
        '(' | '[' => brackets.push(at)
        ')' | ']' => if brackets.pop() is some(start) { is_tied[start..at].fill(true) }
        _ if quotations.is_mark(c) => {
          mark = Mark { before: word[..offset], shape: c, after: word[offset + c.utf8_size()..] }
          for closed in [overall.pair(mark, at), in_paragraph.pair(mark, at)] {
            if closed is some(start)
                and start < at
                and mark.sentence_goes_on(
                  sentences.last_word(words[..at]),
                  words.get(next_text) else text_after,
                ) {
              is_tied[start..at].fill(true)
            }
          }
        }
        else => {}
      }
    }

    next = words.get(at + 1) else break
    is_cry = word.ends_with("!")
      and not indents.has(at + 1)
      and is_first(words, at, paragraph_start, in_paragraph)
    if is_cry or sentences.is_lone_opener(word) or sentences.is_lone_closer(next) {
      is_tied[at] = true
    }
  }

  is_tied
}

// Says whether the word `at` may be the first of a sentence, which includes a spoken one.
fn is_first(words: [Text], at: Size, paragraph_start: Size, open: Open) -> Bool {
  offset = words[paragraph_start..at].find_last_where(
    word => has_text(word) and not is_note_mark(word) or holds_stop(word)
  ) else return true
  previous = paragraph_start + offset
  open.has_start_after(previous)
    or words[previous].ends_with("«")
    or holds_stop(words[previous]) and not sentences.starts_in_lower_case(words[at])
}

fn is_note_mark(word: Str) -> Bool { word.starts_with("[") and word.ends_with("]") }

// A dash or a footnote's mark may come after the stop, as in "rained.[1]".
fn holds_stop(word: Str) -> Bool {
  (body, _) = unicode.split_suffix_where(word, c => c is not '.' | '!' | '?')
  sentences.has_stop(word) or sentences.has_stop(body)
}
