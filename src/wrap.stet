// Breaks a paragraph into lines.
import ./font
import ./ink

// The most that a line may hold, in characters and in thousandths of the type size. There's always
// room for one character and a hyphen.
pub data Measure { characters: Int, advance: Int } where characters >= 2, advance >= 2000

pub fn Measure.fits(self, line: [Char]) -> Bool {
  line.size <= @characters and line.sum(c => font.advance(c)) <= @advance
}

pub type Ending =
  | space   // The line's end stands for a space.
  | direct  // The paragraph ends here, or a word carries on after a dash of its own.
  | hyphen  // A word is too long for any line, so it carries on after an added hyphen.

pub data Line { text: List<Char>, ending: Ending }

pub fn Line.printed(self) -> List<Char> {
  claim result == @text or @ending == :hyphen and result == @text + ['-']
  claim ink.of_row(result) == ink.of_row(@text)

  if @ending == :hyphen { @text + ['-'] } else { @text }
}

spec fn source_of(line: Line) -> [Char] {
  if line.ending == :space { line.text + [' '] } else { line.text }
}

pub fn wrap(paragraph: [Char], measure: Measure) -> List<Line> {
  // No line is too wide.
  claim every line in result { measure.fits(line.printed()) }

  // The lines have all of the paragraph, in order, and nothing else but the added hyphens.
  claim result.flat_map(line => source_of(line)) == paragraph
  claim result.flat_map(line => ink.of_row(line.text)) == ink.of_row(paragraph)

  var lines = List<Line>(), done = 0
  while done < paragraph.size {
    invariant lines.flat_map(line => ink.of_row(line.text)) == ink.of_row(paragraph[..done])

    line = first_line(paragraph[done..], measure)
    prove ink.of_row(source_of(line)) == ink.of_row(line.text)
    done += line.text.size + if line.ending == :space { 1 } else { 0 }
    lines.push(line)
  }

  lines
}

fn first_line(text: [Char], measure: Measure) -> Line {
  require text.size > 0
  claim measure.fits(result.printed())
  claim source_of(result).size > 0 and source_of(result).size <= text.size
  claim source_of(result) == text[..source_of(result).size]

  room = count_fitting(text, measure.characters, measure.advance)
  if room == text.size { return Line { text, ending: :direct } }
  if text[..room + 1].find_last_where(c => c == ' ') is some(space) {
    return Line { text: text[..space], ending: :space }
  }

  if text[..room].find_last_where(c => c is '-' | '–' | '—') is some(dash) {
    return Line { text: text[..dash + 1], ending: :direct }
  }

  size = count_fitting(text, measure.characters - 1, measure.advance - font.advance('-'))
  Line { text: text[..size], ending: :hyphen }
}

// Returns how many characters from the start of the text fit in both limits.
fn count_fitting(text: [Char], characters: Int, advance: Int) -> Size {
  require characters > 0 and advance >= 1000
  claim result <= text.size and result <= characters
  claim every size in 0..=result { text[..size].sum(c => font.advance(c)) <= advance }
  claim if text.size > 0 { result > 0 }

  var used = 0
  for at, c in text {
    used += font.advance(c)
    if at >= characters or used > advance { return at }
  }

  text.size
}
