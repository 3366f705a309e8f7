// The lines of a text file, as they were laid out for its old pages.
import unicode

pub type Gap = adjacent | blank | page

// A line that isn't blank. `number` counts the blank ones too, and `gap` is what comes before it.
pub data Line { text: Text, number: Size, gap: Gap }

// A form feed begins a page.
pub fn split(text: Str) -> List<Line> {
  var found = List<Line>(), number = 0, gap = Gap.blank
  for page in text.replace("\r\n", "\n").replace("\r", "\n").split('\u{c}') {
    for line in page.lines() {
      number += 1
      if words_in(line).is_empty() {
        if gap == :adjacent { gap = :blank }
      } else {
        found.push(Line { text: line, number, gap: replace(edit gap, :adjacent) })
      }
    }

    gap = :page
  }

  found
}

// Control characters count as spaces, so that none reaches a terminal or a printer.
pub fn words_in(line: Str) -> List<Str> {
  parts = unicode.split_where(line, c => c.is_space() or c < ' ' or c is '\u{7f}'..='\u{9f}')
  parts.filter(part => not part.is_empty())
}

test "each line knows what came before it" {
  expect split("a\r\nb\r\n \r\nc\rd\u{c}\n\ne").map(line => "{line.number}{line.text} {line.gap}")
    == ["1a blank", "2b adjacent", "4c blank", "5d adjacent", "8e page"]
}
