// The encoding of older text files, which is also the one that PDF's built-in fonts use.

// The characters for the bytes from 0x80 to 0x9f. A question mark stands where there's none.
const specials: List<Char> = "€?‚ƒ„…†‡ˆ‰Š‹Œ?Ž??‘’“”•–—˜™š›œ?žŸ".char_list()

pub fn decode(byte: u8) -> Char {
  if byte is 0x80..=0x9f { specials[byte - 0x80] } else { Char(byte) }
}

// Returns none for a control character, as well as for one that has no byte.
pub fn encode(c: Char) -> u8? {
  if c is ' '..='~' | '\u{a0}'..='\u{ff}' { return u8(Int(c)) }
  u8(0x80 + try specials.find(c))
}

test "every printable character comes back from its byte" (c: Char) {
  if encode(c) is some(byte) { expect decode(byte) == c }
}

expect encode('“') == 0x93 and encode('Ÿ') == 0x9f and encode('é') == 0xe9
expect encode('λ') is none and encode('\n') is none
