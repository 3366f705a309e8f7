// Reads a book a second way, as if each line that looks like a page header or a caption weren't
// there. Such a line may be a real title, so this changes no paragraph. It only rules out breaks.
import ./book { Block }
import ./labels
import ./lines { Line }
import ./sentences
import ./ties

// Says whether the line `at` could have been put in the middle of a sentence.
pub fn may_interrupt(source: [Line], at: Size) -> Bool {
  (line, next) = (source[at], source.get(at + 1))
  is_at_edge = line.gap == :page or next?.gap == :page
  stands_alone = line.gap != :adjacent and next?.gap != :adjacent
  if not is_at_edge and not stands_alone { return false }

  text = line.text.trim()
  if text.starts_with("[") and text.ends_with("]") { return true }
  if text.chars.any(c => c is '"' | '“' | '”') { return false }

  is_title = labels.title(text) is some(title)
    and reads_as_title(title)
    and not (lines.words_in(title) is [first, second, ..] and book.names_section(first, second))
    and not sentences.starts_in_lower_case(title.words().last() else "")
    and (not labels.is_prose(title) or is_at_edge and title.ends_with("."))
  is_numbered = labels.numbered(text) is some(label)
    and (label.says_page or label.is_spread or reads_as_title(text))
  is_title or is_numbered
}

fn reads_as_title(line: Str) -> Bool {
  words = lines.words_in(line)
  labels.is_in_title_case(line)
    and every i in 1..words.size { not sentences.ends_before(words[i - 1], words[i]) }
}

// Says of each word whether its sentence may go on after it.
pub fn find(blocks: [Block]) -> List<Bool> {
  var may_go_on = List<Bool>(), story = List<Text>(), positions = List<Size>()
  for at, block in blocks {
    for i, word in block.words {
      if not block.may_interrupt[i] {
        story.push(word)
        positions.push(may_go_on.size)
      }

      may_go_on.push(false)
    }

    if blocks.get(at + 1) is some(next) and may_be_one_paragraph(block, next) {
      // What looks like a heading may be just the first line of a sentence.
      if block.may_be_cut and book.is_heading(block.words) { may_go_on[may_go_on.size - 1] = true }
      continue
    }

    mark_unfinished(edit may_go_on, story, positions)
    story.clear()
    positions.clear()
  }

  may_go_on
}

fn may_be_one_paragraph(block: Block, next: Block) -> Bool {
  is_interrupted = block.may_interrupt.last() == true or next.may_interrupt.first() == true
  may_run_on =
    not is_own_heading(block) or sentences.starts_in_lower_case(block.words[block.words.size - 1])
  (block.may_be_cut or is_interrupted and may_run_on) and not is_own_heading(next)
}

fn is_own_heading(block: Block) -> Bool {
  book.is_heading(block.words) and not block.may_interrupt.has(true)
}

// A footer and a header have no more words than this. A table of contents may have.
const longest_interruption = 30

// `story` is one paragraph without its interruptions, and `positions` are its words' in the book.
fn mark_unfinished(edit may_go_on: [Bool], story: [Text], positions: [Size]) {
  is_tied = ties.find(story)
  for i in 1..story.size {
    (from, to) = (positions[i - 1], positions[i])
    goes_on = is_tied[i - 1] or not sentences.ends_before(story[i - 1], story[i])
    if goes_on and to - from - 1 <= longest_interruption { may_go_on[from..to].fill(true) }
  }
}
