// Writes pages as a PDF, which prints at the chosen type size whatever program opens it.
import ./pages { Page, Style, margin }
import ./windows_1252

const footer_baseline = 40

// Every character has to be one that the font has, as those from `font.spell` are.
pub fn render(sheets: [Page], style: Style) -> Text {
  // Objects are numbered from 1. After these three, each page has itself and then its contents.
  kids = List.filled_by(sheets.size, at => "{4 + 2 * at} 0 R").join(" ")
  var objects: List<Text> = [
    "<< /Type /Catalog /Pages 2 0 R /ViewerPreferences << /PrintScaling /None >> >>",
    "<< /Type /Pages /Kids [{kids}] /Count {sheets.size} >>",
    "<< /Type /Font /Subtype /Type1 /BaseFont /Helvetica-Bold /Encoding /WinAnsiEncoding >>",
  ]

  for page in sheets {
    objects.push(
      "<< /Type /Page /Parent 2 0 R /MediaBox [0 0 {style.paper.width} {style.paper.height}]"
        + " /Resources << /Font << /F1 3 0 R >> >> /Contents {objects.size + 2} 0 R >>"
    )

    contents = draw(page, style)
    objects.push("<< /Length {contents.size} >>\nstream\n{contents}\nendstream")
  }

  assemble(objects)
}

fn draw(page: Page, style: Style) -> Text {
  var commands = "BT\n/F1 {style.size} Tf\n"
  for at, row in page.rows {
    baseline = style.paper.height - margin - style.size - at * style.line_height()
    commands.add(show(row, baseline))
  }

  commands + show(page.footer, footer_baseline) + "ET"
}

fn show(row: [Char], baseline: Int) -> Text {
  if row.is_empty() { return "" }
  "1 0 0 1 {margin} {baseline} Tm ({row.map(escape).join("")}) Tj\n"
}

fn escape(c: Char) -> Text {
  byte = windows_1252.encode(c) else panic("the text was spelled for the font")
  match byte {
    '(' | ')' | '\\' => "\\{c}"
    ' '..='~' => "{c}"
    else => "\\{Int(byte).to_radix(8, 3)}"
  }
}

fn assemble(objects: [Text]) -> Text {
  var file = "%PDF-1.6\n", index = "xref\n0 {objects.size + 1}\n0000000000 65535 f \n"
  for at, object in objects {
    index.add("{file.size.zero_pad(10)} 00000 n \n")
    file.add("{at + 1} 0 obj\n{object}\nendobj\n")
  }

  trailer = "trailer\n<< /Size {objects.size + 1} /Root 1 0 R >>\nstartxref\n{file.size}\n%%EOF\n"
  file + index + trailer
}
