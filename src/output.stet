// Hands finished pages to the reader.
import io
import settings
import ./book { Word }
import ./font
import ./pages { Page, Style }
import ./pdf

pub type Medium = pdf | text

// Returns the words as the medium will show them, since that's what has to be measured.
pub fn Medium.spell(self, words: [Word]) -> List<Word> {
  claim result.size == words.size
  claim every i, word in words {
    result[i].pause == word.pause
      and result[i].ends_paragraph == word.ends_paragraph
      and if self == :text {
        result[i].text == word.text
      } else {
        result[i].text == font.spell(word.text)
      }
  }

  if self == :text { return copy words }
  words.map(word => Word { ..word, text: font.spell(word.text) })
}

// It's always the same file, so that the reader never has to look for it.
pub fn pdf_path() -> Path {
  settings.path("HOME/large-print.pdf") else fail settings.invalid("HOME", "it isn't set")
}

pub fn deliver(sheets: [Page], style: Style, medium: Medium) {
  claim if succeeds { io.save returned _ or io.write_stdout returned _ }
  claim before io.save(_, contents, _) {
    medium == :pdf and contents == pdf.render(sheets, style).bytes
  }

  claim before io.write_stdout(contents) {
    medium == :text and contents == pages.as_text(sheets).bytes
  }

  match medium {
    :pdf => io.save(pdf_path(), pdf.render(sheets, style))
    :text => io.write_stdout(pages.as_text(sheets))
  }
}
