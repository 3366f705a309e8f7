// Decides where sentences end. Missing an end only makes a portion a little longer or shorter, but
// a false one stops the reader midsentence, so every doubt is settled against stopping.
import unicode

// What a word's own spelling says about whether it ends a sentence.
type Stop =
  | absent
  | doubtful  // It may be an initial, an abbreviation or speech that the sentence goes on from.
  | emphatic  // It's a question or an exclamation.
  | full

// These stand before a name, so they aren't believed even at the end of a paragraph.
const titles: List<Text> = [
  "mr", "mrs", "ms", "messrs", "dr", "st", "prof", "rev", "capt", "col", "gen", "lt", "lieut",
  "sgt", "maj", "hon", "mme", "mlle",
]

// Capitalized words of up to four letters, and words with no vowel, are doubted without a list.
const abbreviations: List<Text> = [
  "al", "alexr", "approx", "art", "assoc", "ca", "calif", "chap", "comdr", "commr", "corp", "corpl",
  "dept", "ed", "eg", "esp", "esq", "est", "etc", "exper", "fig", "figs", "fredk", "govt", "ibid",
  "ie", "illus", "inc", "incl", "inst", "min", "mlles", "monsig", "no", "nos", "obs", "op", "oz",
  "para", "profs", "prop", "qu", "richd", "sec", "sect", "seq", "sergt", "serjt", "supt", "ult",
  "univ", "viz", "vol", "vols",
]

pub fn is_letter_or_digit(c: Char) -> Bool { unicode.is_letter(c) or unicode.is_digit(c) }

pub fn has_text(word: Str) -> Bool { word.chars.any(is_letter_or_digit) }

// Returns the word without the punctuation around it.
pub fn bare(word: Str) -> Str { unicode.trim_where(word, c => not is_letter_or_digit(c)) }

// Returns the word's letters and digits, in lower case and without accents, with a space for the
// punctuation between them. Editions differ in those things, and people don't remember them.
pub fn plain(word: Str) -> Text {
  var letters = ""
  for c in unicode.nfkd(unicode.fold_full(bare(word))).chars {
    if c is '\'' | '’' or unicode.char_width(c) == 0 { continue }
    if is_letter_or_digit(c) {
      letters.push_char(c)
    } else if not letters.ends_with(" ") {
      letters.push(' ')
    }
  }

  letters
}

pub fn starts_in_lower_case(text: Str) -> Bool {
  bare(text).chars.first() is some(c) and unicode.is_lower(c)
}

pub fn has_lower_case(text: Str) -> Bool { text.chars.any(c => unicode.is_lower(c)) }

pub fn starts_with_capital(word: Str) -> Bool {
  bare(word).chars.first() is some(c) and unicode.is_letter(c) and not unicode.is_lower(c)
}

// Plain text marks italics with underscores or stars, which close as a quotation does.
pub fn is_closer(c: Char) -> Bool {
  c is '"' | '\'' | '”' | '’' | '“' | '»' | '«' | '」' | ')' | ']' | '_' | '*'
}

// French sets a space inside its guillemets, « like this », so each counts as a word.
pub fn is_lone_opener(word: Str) -> Bool { word.ends_with("«") and not has_text(word) }
pub fn is_lone_closer(word: Str) -> Bool { word.starts_with("»") and not has_text(word) }

// Quotations aren't nested more deeply, so a longer row of guillemets is an ornament.
const most_lone_marks = 4

// Returns the first word after any lone guillemets.
pub fn first_word(words: [Text]) -> Str {
  words.first_items(most_lone_marks + 1).first_where(word => not is_lone_opener(word)) else ""
}

// Returns the last word as it would be with no space before a guillemet.
pub fn last_word(words: [Text]) -> Text {
  ending = words.last_items(most_lone_marks + 1)
  from = ending.find_last_where(word => not is_lone_closer(word)) else 0
  ending[from..].join("")
}

fn may_be_abbreviation(stem: Str) -> Bool {
  lower = unicode.lower(stem)
  is_short = stem.char_count() <= if starts_with_capital(stem) { 4 } else { 1 }
  has_no_vowel = lower.bytes.is_ascii() and not lower.chars.any(c => "aeiouy".chars.has(c))
  is_short or has_no_vowel or stem.has('.') or abbreviations.has(lower)
}

// Returns "Mr" for "friend--Mr.", since a dash or another mark may join words without a space.
fn last_part(word: Str) -> Str {
  (_, part) =
    unicode.split_suffix_where(bare(word), c => is_letter_or_digit(c) or c is '.' | '\'' | '’')
  bare(part)
}

fn stop_of(word: Str) -> Stop {
  (body, closers) = unicode.split_suffix_where(word, is_closer)
  mark = body.chars.last() else return :absent
  match mark {
    '.' if titles.has(unicode.lower(last_part(body))) => :absent
    '.' if body.ends_with("..") or may_be_abbreviation(bare(body)) => :doubtful
    '.' if may_be_abbreviation(last_part(body)) => :doubtful
    '.' | '。' => :full
    '!' | '?' | '！' | '？' => if closers.is_empty() { :emphatic } else { :doubtful }
    '…' => :doubtful
    else => :absent
  }
}

// Says whether the text ends with the punctuation that a sentence could end with.
pub fn has_stop(text: Str) -> Bool { stop_of(unicode.words(text).last() else "") != :absent }

// Says whether `word` ends a sentence when `next` follows it in the same paragraph.
pub fn ends_before(word: Str, next: Str) -> Bool {
  stop_of(word) is :full | :emphatic and starts_with_capital(next)
}

// Says whether a sentence ends after the first `count` words of a paragraph.
pub fn ends_within(words: [Text], count: Size) -> Bool {
  next = first_word(words[count..])
  starts_with_capital(next) and ends_before(last_word(words[..count]), next)
}

// Says whether `word` ends a sentence when it ends its paragraph, and `next` begins the next one.
pub fn ends_paragraph_before(word: Str, next: Str) -> Bool {
  match stop_of(word) {
    :absent => false
    :doubtful | :emphatic => not starts_in_lower_case(next)
    :full => true
  }
}

expect plain("“Don’t—Éva!”") == "dont eva" and plain("\"Don't--Eva") == "dont eva"
