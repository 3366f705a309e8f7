// The lines of a text file, as they were laid out for its old pages.
import unicode
import ./sentences

pub type Gap = adjacent | blank | page

// A line that isn't blank. `number` counts the blank ones too, and `gap` is what comes before it.
pub data Line { text: Text, number: Size, gap: Gap }

// A form feed begins a page.
pub fn split(text: Str) -> List<Line> {
  var found = List<Line>(), number = 0, gap = Gap.blank
  for page in text.replace("\r\n", "\n").replace("\r", "\n").split('\u{c}') {
    for line in page.lines() {
      number += 1
      if words_in(line).is_empty() {
        if gap == :adjacent { gap = :blank }
      } else {
        found.push(Line { text: line, number, gap: replace(edit gap, :adjacent) })
      }
    }

    gap = :page
  }

  found
}

// Returns how far apart a paragraph's lines are, which is 2 in a double-spaced file. A line that
// begins in lower case shows it, if the one before has no stop.
pub fn spacing(source: [Line]) -> Int {
  var counts = Map<Int, Int>()
  for at in 1..source.size {
    (previous, line) = (source[at - 1], source[at])
    if line.gap == :blank
        and sentences.starts_in_lower_case(line.text)
        and not sentences.has_stop(previous.text) {
      counts.increment(line.number - previous.number)
    }
  }

  counts.entry_list().first_where(entry => entry.value * 4 >= source.size)?.key else 1
}

// Control characters count as spaces, so that none reaches a terminal or a printer.
pub fn words_in(line: Str) -> List<Str> {
  parts = unicode.split_where(line, c => c.is_space() or c < ' ' or c is '\u{7f}'..='\u{9f}')
  parts.filter(part => not part.is_empty())
}

test "each line knows what came before it" {
  expect split("a\r\nb\r\n \r\nc\rd\u{c}\n\ne").map(line => "{line.number}{line.text} {line.gap}")
    == ["1a blank", "2b adjacent", "4c blank", "5d adjacent", "8e page"]
}
