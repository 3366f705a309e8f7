// What claims compare, to say that text reaches the page. Breaking lines drops spaces and adds
// hyphens, so a text's ink is its other characters, in order.

spec fn is_ink(code: Int) -> Bool { code != ' ' and code != '-' }

pub spec fn of_text(text: [u8]) -> [Int] { utf8_chars(text).filter(code => is_ink(code)) }

pub spec fn of_texts(texts: [Text]) -> [Int] { texts.flat_map(text => of_text(text)) }

pub spec fn of_row(row: [Char]) -> [Int] { row.map(c => Int(u32(c))).filter(code => is_ink(code)) }

pub spec fn of_rows(rows: [List<Char>]) -> [Int] { rows.flat_map(row => of_row(row)) }

pub proof fn spaces_add_none(texts: [Text]) {
  claim is_utf8(texts.join(" ")) and of_text(texts.join(" ")) == of_texts(texts)

  if texts.size > 1 {
    earlier = texts[..texts.size - 1]
    spaces_add_none(earlier)
  }
}
