// Lays paragraphs out on numbered pages. Lengths on paper are in points.
import ./font
import ./ink
import ./wrap { Measure }

pub type TypeSize = Int where 12 <= it <= 144, "has to be from 12 to 144 points"
pub type Width = Int where it >= 2, "has to be at least 2 characters"

pub table Paper | width: Int | height: Int | title: Str {
  a4            | 595        | 842         | "A4"
  letter        | 612        | 792         | "Letter"
}

pub const margin = 54

// With no `width`, a line may be as wide as the paper allows.
pub data Style { size: TypeSize = 24, width: Width? = none, paper: Paper = :a4 }

pub fn Style.line_height(self) -> Int { @size * 7 / 5 }

// One line's height is left free above the page number.
pub fn Style.rows_per_page(self) -> Int { (@paper.height - 2 * margin) / @line_height() - 1 }

fn Style.measure(self) -> Measure {
  advance = (@paper.width - 2 * margin) * 1000 / @size
  Measure { characters: @width else Int.max_value(), advance }
}

// An empty row separates paragraphs.
pub data Page { rows: List<List<Char>>, footer: List<Char> }

spec fn is_narrow_enough(row: [Char], style: Style) -> Bool {
  (if style.width is some(chosen) { row.size <= chosen })
    and row.sum(c => font.advance(c)) * style.size <= (style.paper.width - 2 * margin) * 1000
}

pub spec fn keep_to_width(pages: [Page], style: Style) -> Bool {
  every page in pages {
    is_narrow_enough(page.footer, style) and every row in page.rows { is_narrow_enough(row, style) }
  }
}

pub spec fn ink_on(pages: [Page]) -> [Int] { pages.flat_map(page => ink.of_rows(page.rows)) }

pub fn lay_out(paragraphs: [Text], style: Style) -> List<Page> {
  // No line, not even a page number, is wider than the chosen width or the space between the
  // margins.
  claim keep_to_width(result, style)

  // The pages have all of the paragraphs' text, once and in order.
  claim ink_on(result) == ink.of_texts(paragraphs)

  measure = style.measure()
  sheets = paginate(rows_of(paragraphs, measure), style.rows_per_page())
  var pages = List<Page>()
  for at, rows in sheets {
    invariant ink_on(pages) == sheets[..at].flat_map(sheet => ink.of_rows(sheet))

    page = Page { rows, footer: footer(at + 1, sheets.size, measure) }
    proof fits_on_paper(page.footer, style)
    pages.push(page)
  }

  pages
}

proof fn fits_on_paper(row: [Char], style: Style) {
  claim if style.measure().fits(row) { is_narrow_enough(row, style) }
}

fn rows_of(paragraphs: [Text], measure: Measure) -> List<List<Char>> {
  claim every row in result { measure.fits(row) }
  claim ink.of_rows(result) == ink.of_texts(paragraphs)

  var rows = List<List<Char>>()
  for at, paragraph in paragraphs {
    invariant ink.of_rows(rows) == ink.of_texts(paragraphs[..at])

    if not rows.is_empty() { rows.push([]) }
    rows.append(paragraph_rows(paragraph, measure))
  }

  rows
}

fn paragraph_rows(paragraph: Str, measure: Measure) -> List<List<Char>> {
  claim every row in result { measure.fits(row) }
  claim ink.of_rows(result) == ink.of_text(paragraph)

  lines = wrap.wrap(paragraph.char_list(), measure)
  rows = lines.map(line => line.printed())
  proof flat_map_same(rows, row => ink.of_row(row), lines, line => ink.of_row(line.text))
  rows
}

// No page begins with an empty row.
fn paginate(rows: [List<Char>], per_page: Int) -> List<List<List<Char>>> {
  require per_page > 0

  // Every line of text is on a page, once and in order, and no page is too long.
  claim result.flat_map(sheet => sheet).filter(row => row.size > 0)
    == rows.filter(row => row.size > 0)
  claim result.flat_map(sheet => ink.of_rows(sheet)) == ink.of_rows(rows)
  claim every sheet in result {
    sheet.size <= per_page and every row in sheet { rows.has(row) }
  }

  var sheets = List<List<List<Char>>>(), sheet = List<List<Char>>()
  for row in rows {
    if sheet.is_empty() and row.is_empty() { continue }
    sheet.push(row)
    if sheet.size == per_page { sheets.push(replace(edit sheet, [])) }
  }

  if not sheet.is_empty() { sheets.push(sheet) }
  sheets
}

fn footer(number: Int, count: Int, measure: Measure) -> List<Char> {
  claim measure.fits(result)

  full = "Page {number} of {count}".char_list()
  if measure.fits(full) { return full }
  short = "{number}".char_list()
  if measure.fits(short) { short } else { [] }
}

// Counts every page but the last as full.
pub fn rows_used(pages: [Page], style: Style) -> Int {
  last = pages.last() else return 0
  (pages.size - 1) * style.rows_per_page() + last.rows.size
}

spec fn row_text(row: [Char]) -> [u8] { row.flat_map(c => "{c}".bytes) + "\n" }

spec fn page_text(page: Page) -> [u8] {
  (page.rows + [[], page.footer]).flat_map(row => row_text(row))
}

// A form feed separates the pages.
pub fn as_text(pages: [Page]) -> Text {
  claim result == pages.map(page => page_text(page)).join("\u{c}")

  var text = ""
  for at, page in pages {
    if at > 0 { text.add("\u{c}") }
    add_page(edit text, page)
  }

  text
}

fn add_page(edit text: Text, page: Page) {
  claim text == (old text).bytes + page_text(page)

  for row in page.rows + [[], page.footer] { add_row(edit text, row) }
}

fn add_row(edit text: Text, row: [Char]) {
  claim text == (old text).bytes + row_text(row)

  for c in row { text.push_char(c) }
  text.add("\n")
}
