import ./font

fn rendered(text: Str, style: Style = Style {}) -> Text {
  render(pages.lay_out([font.spell(text)], style), style)
}

test "text is drawn at the chosen size, with PDF's own marks escaped" {
  file = rendered("(a\\b) “café”", Style { size: 30, paper: :letter })
  expect file.contains("/MediaBox [0 0 612 792]")
  expect file.contains("/F1 30 Tf\n1 0 0 1 54 708 Tm (\\(a\\\\b\\) \\223caf\\351\\224) Tj\n")
}

test "any text can be printed once it's spelled for the font" (text: Text) {
  expect rendered(text).ends_with("%%EOF\n")
}

test "the last row stays clear of the page number, at every size" {
  for size in 12..=144 {
    for paper in pages.Paper.all {
      style = Style { size, paper }
      last_baseline =
        paper.height - margin - size - (style.rows_per_page() - 1) * style.line_height()
      expect last_baseline - footer_baseline > style.line_height()
    }
  }
}
