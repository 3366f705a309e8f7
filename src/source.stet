// Reads a book's file.
import error
import io
import system
import ./book { Word }
import ./headers
import ./lines { Line }
import ./windows_1252

// The path is one that the reader gave to `open`, now or in an earlier run.
fn read_lines(path: Str) -> List<Line> {
  contents = io.read(system.any_path(path)) catch io.Error { reason: :missing, .. } {
    fail error.other("{path} is missing. If it has moved, type: reading open FILE")
  }

  lines.split(decode(contents) else fail error.other("{path} isn't a plain text file."))
}

// Returns the lines of the book itself, and the ones that are left out as page headers.
pub fn read_parts(path: Str, keeps_headers: Bool) -> (List<Line>, List<Line>) {
  claim if succeeds {
    last read_lines(from) returned every_line
      and from == path
      and if keeps_headers {
        result.0 == every_line and result.1.is_empty()
      } else {
        result == headers.remove(every_line)
      }
  }

  every_line = read_lines(path)
  if keeps_headers { (every_line, []) } else { headers.remove(every_line) }
}

pub fn read_book(path: Str, keeps_headers: Bool) -> List<Word> {
  claim if succeeds {
    last read_parts(path, keeps_headers) returned parts and result == book.of_lines(parts.0)
  }

  words = book.of_lines(read_parts(path, keeps_headers).0)
  if words.is_empty() { fail error.other("{path} has no words in it.") }
  words
}

// Returns none for a file that isn't plain text.
fn decode(contents: [u8]) -> Text? {
  text = match contents {
    [0xff, 0xfe, ..] => decode_utf16(contents[2..], pair => pair.le16(0))
    [0xfe, 0xff, ..] => decode_utf16(contents[2..], pair => pair.be16(0))
    else => decode_bytes(contents)
  }

  if text.has(0) or text.starts_with("%PDF-") { none } else { text }
}

fn decode_utf16(contents: [u8], unit_of: fn([u8]) -> u16?) -> Text {
  Text.from_utf16(contents.chunks(2).map(pair => unit_of(pair) else 0xfffd))
}

// Whatever isn't UTF-8 is taken for Windows-1252, a byte at a time, since edited files mix the two.
fn decode_bytes(contents: [u8]) -> Text {
  var text = "", at = 0
  while at < contents.size {
    (c, size) = contents.decode_char(at) else (windows_1252.decode(contents[at]), 1)
    text.push_char(c)
    at += size
  }

  text
}

test "the usual encodings of a text file are read" {
  expect decode("café λ") == "café λ"
  expect decode([0x93, 'c', 'a', 'f', 0xe9, 0x94]) == "“café”"
  expect decode([0xff, 0xfe, 'h', 0, 0xe9, 0]) == "hé"
  expect decode([0xfe, 0xff, 0, 'h', 0, 0xe9]) == "hé"
}

expect decode("%PDF-1.4") is none and decode(['P', 'K', 3, 4, 0]) is none
