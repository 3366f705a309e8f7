// Reads a book a second way, as if each line that looks like a page header or a caption weren't
// there. Such a line may be a real title, so this changes no paragraph. It only rules out breaks.
import ./book { Block }
import ./labels
import ./lines { Line }
import ./sentences
import ./ties

// Says whether the line `at` could have been put in the middle of a sentence.
pub fn may_interrupt(source: [Line], at: Size) -> Bool {
  (line, next) = (source[at], source.get(at + 1))
  is_at_edge = line.gap == :page or next?.gap == :page
  stands_alone = line.gap != :adjacent and next?.gap != :adjacent
  if not is_at_edge and not stands_alone { return false }

  text = line.text.trim()
  if text.starts_with("[") and text.ends_with("]") { return true }
  if has_speech(text) { return false }

  is_title = labels.title(text) is some(title)
    and reads_as_title(title)
    and not (lines.words_in(title) is [first, second, ..] and book.names_section(first, second))
    and not sentences.starts_in_lower_case(title.words().last() else "")
    and (not labels.is_prose(title) or is_at_edge and title.ends_with("."))
  is_numbered = labels.numbered(text) is some(label)
    and (label.says_page or label.is_spread or reads_as_title(text))
  is_title or is_numbered
}

// A running title may be in guillemets, but then it has both of them, and no stop.
fn has_speech(line: Str) -> Bool {
  line.chars.any(c => c is '"' | '“' | '”' | '„')
    or line.count("«") != line.count("»")
    or line.contains("«") and line.chars.any(c => c is '.' | '!' | '?' | '…')
}

fn reads_as_title(line: Str) -> Bool {
  words = lines.words_in(line)
  labels.is_in_title_case(line)
    and every i in 1..words.size { not sentences.ends_before(words[i - 1], words[i]) }
}

// Says of each word whether its sentence may go on after it.
pub fn find(blocks: [Block]) -> List<Bool> {
  var may_go_on = List<Bool>(), story = List<Text>(), positions = List<Size>()
  var indents = Set<Int>()
  for at, block in blocks {
    for i, word in block.words {
      if not block.may_interrupt[i] {
        story.push(word)
        positions.push(may_go_on.size)
      }

      may_go_on.push(false)
    }

    if blocks.get(at + 1) is some(next) and may_be_one_paragraph(block, next) {
      // What looks like a heading may be just the first line of a sentence.
      if block.edge == :cut and book.is_heading(block.words) {
        may_go_on[may_go_on.size - 1] = true
      }

      continue
    }

    // Quoted verse may still run on, even into a line that looks like a heading.
    if blocks.get(at + 1) is some(next) and (block.edge != :gap or is_interrupted(block, next)) {
      _ = indents.add(story.size)
      continue
    }

    is_tied = ties.find(story, indents, book.words_after(blocks, at))
    mark_unfinished(edit may_go_on, positions, i => {
      is_tied[i - 1] or not indents.has(i) and not sentences.ends_within(story, i)
    })

    story.clear()
    positions.clear()
    indents = Set()
  }

  may_go_on
}

fn is_interrupted(block: Block, next: Block) -> Bool {
  block.may_interrupt.last() == true or next.may_interrupt.first() == true
}

fn may_be_one_paragraph(block: Block, next: Block) -> Bool {
  may_run_on =
    not is_own_heading(block) or sentences.starts_in_lower_case(block.words[block.words.size - 1])
  (block.edge == :cut or is_interrupted(block, next) and may_run_on) and not is_own_heading(next)
}

fn is_own_heading(block: Block) -> Bool {
  book.is_heading(block.words) and not block.may_interrupt.has(true)
}

// A footer and a header have no more words than this. A table of contents may have.
const longest_interruption = 30

// `positions` are where the story's words are in the book, with its interruptions between them.
fn mark_unfinished(edit may_go_on: [Bool], positions: [Size], goes_on_to: fn(Size) -> Bool) {
  for i in 1..positions.size {
    (from, to) = (positions[i - 1], positions[i])
    if goes_on_to(i) and to - from - 1 <= longest_interruption { may_go_on[from..to].fill(true) }
  }
}
