// Helvetica Bold, which is plain and heavy enough for poor eyesight, and which every PDF printer
// has.
import unicode
import ./windows_1252

// A width, in thousandths of the type size.
pub type Advance = Int where 0 < it <= 1000

// The widths of the Windows-1252 characters from the space on, sixteen to a row.
const advances: [Advance; 224] = [
  278, 333, 474, 556, 556, 889, 722, 238, 333, 333, 389, 584, 278, 333, 278, 278,
  556, 556, 556, 556, 556, 556, 556, 556, 556, 556, 333, 333, 584, 584, 584, 611,
  975, 722, 722, 722, 722, 667, 611, 778, 722, 278, 556, 722, 611, 833, 722, 778,
  667, 778, 722, 667, 611, 722, 667, 944, 667, 667, 611, 333, 278, 333, 584, 556,
  333, 556, 611, 556, 611, 556, 333, 611, 611, 278, 278, 556, 278, 889, 611, 611,
  611, 611, 389, 556, 333, 611, 556, 778, 556, 556, 500, 389, 280, 389, 584, 1000,
  556, 1000, 278, 556, 500, 1000, 556, 556, 333, 1000, 667, 333, 1000, 1000, 611, 1000,
  1000, 278, 278, 500, 500, 350, 556, 1000, 333, 1000, 556, 333, 944, 1000, 500, 667,
  278, 333, 556, 556, 556, 556, 280, 556, 333, 737, 370, 556, 584, 333, 737, 333,
  400, 584, 333, 333, 333, 611, 556, 278, 333, 333, 365, 556, 834, 834, 834, 611,
  722, 722, 722, 722, 722, 722, 1000, 722, 667, 667, 667, 667, 278, 278, 278, 278,
  722, 722, 778, 778, 778, 778, 778, 584, 778, 722, 722, 722, 722, 667, 667, 611,
  556, 556, 556, 556, 556, 556, 889, 556, 556, 556, 556, 556, 278, 278, 278, 278,
  611, 611, 611, 611, 611, 611, 611, 584, 611, 611, 611, 611, 611, 556, 611, 556,
]

// A character that the font lacks counts as its widest.
pub fn advance(c: Char) -> Advance {
  byte = windows_1252.encode(c) else return 1000
  advances[byte - ' ']
}

expect advance(' ') == 278 and advance('W') == 944 and advance('—') == 1000 and advance('ÿ') == 556

fn has(c: Char) -> Bool { windows_1252.encode(c) is not none }

pub fn needs_stand_in(text: Str) -> Bool {
  unicode.nfc(text).chars.any(c => not has(c) and not unicode.is_default_ignorable(c))
}

// Returns the text in characters that the font has. Nothing visible is dropped but an accent, so a
// character with no likeness is given by its number.
pub fn spell(text: Str) -> Text {
  var spelled = ""
  for c in unicode.nfc(text).chars {
    if unicode.is_default_ignorable(c) { continue }
    if has(c) { spelled.push_char(c) } else { spelled.add(stand_in(c)) }
  }

  spelled
}

fn stand_in(c: Char) -> Text {
  parts = unicode.nfkd("{c}").char_list().filter(part => unicode.char_width(part) > 0)
  likenesses = parts.filter_map(likeness)
  if parts.size > 0 and likenesses.size == parts.size { return likenesses.join("") }
  "[U+{Int(c).hex(4).upper_ascii()}]"
}

// The letters from alpha to omega, with both forms of sigma.
const greek: List<Text> =
  "a b g d e z e th i k l m n x o p r s s t u ph ch ps o".words().map(name => copy name)

fn likeness(c: Char) -> Text? {
  if has(c) { return "{c}" }
  match c {
    'α'..='ω' => greek[Int(c) - 0x3b1]
    'Α'..='Ω' => unicode.upper(greek[Int(c) - 0x391])
    '‐' | '‒' | '−' => "-"
    '―' => "—"
    '′' | 'ʼ' => "'"
    '\u{2044}' => "/"
    'ł' => "l"
    'Ł' => "L"
    'đ' => "d"
    'Đ' => "D"
    'ı' => "i"
    else => none
  }
}

test "a character that the font lacks gets a stand-in" {
  expect spell("“Cafe\u{301}”—½") == "“Café”—½"
  expect spell("Dvořák, Łódź, ﬁne ⅓") == "Dvorák, Lódz, fine 1/3"
  expect spell("Λόγος soft\u{ad}ly") == "Logos softly"
  expect spell("a→b") == "a[U+2192]b"
}
