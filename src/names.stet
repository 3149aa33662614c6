// Says which names are the same, by giving each a key, and which of them are dittos or numbers.
import unicode

// A name as it was typed, and what it's compared by.
pub data Name { spelling: Text, key: Text }

pub fn Name.new(take spelling: Text) -> Name {
  key = key_of(spelling)
  Name { spelling, key }
}

// U+3003 is the ditto mark. The key of a double prime, U+2033, is two primes.
pub fn is_ditto(key: Str) -> Bool { key is "\u{3003}" | "同上" | "\"" | "”" | "“" | "′′" }

// Quotes don't count here, since in a longer name they may mean inches.
pub fn holds_ditto(key: Str) -> Bool { key.contains("\u{3003}") or key.contains("同上") }

pub fn is_number(key: Str) -> Bool { not key.is_empty() and key.chars.all(c => c.is_digit()) }

// Names are the same if they differ only in case, forms such as character width, spaces, invisible
// characters, the kind of dash or tilde, dashes after katakana, or zeros at the front of a number.
pub fn key_of(name: Str) -> Text {
  var letters = "", follows_katakana = false
  for c in unicode.nfkc(name).chars {
    if c.is_space() or unicode.is_default_ignorable(c) { continue }

    plain = plain_form(c)
    if plain == '-' and follows_katakana { continue }
    if not is_voicing_mark(c) { follows_katakana = c is 'ァ'..='ヺ' }
    letters.push_char(plain)
  }

  // This comes last, so that a voicing mark joins its kana once what was between them is gone.
  unicode.name_key(without_leading_zeros(letters))
}

// NFKC gives one of these for any mark that it couldn't join to its kana.
fn is_voicing_mark(c: Char) -> Bool { c is '\u{3099}' | '\u{309a}' }

fn without_leading_zeros(name: Str) -> Text {
  var kept = ""
  for c in name.chars {
    if c.is_digit() and ends_in_lone_zero(kept) { _ = kept.pop() }
    kept.push_char(c)
  }

  kept
}

// The text ends in a zero that follows neither a digit nor a decimal point.
fn ends_in_lone_zero(text: Str) -> Bool {
  before = text.strip_suffix("0") else return false
  before.trim_suffix(".").bytes.last() is not some('0'..='9')
}

// The hyphen and tilde keys give these too, depending on the computer and its input mode.
fn plain_form(c: Char) -> Char {
  match c {
    '‐'..='―' | '−' | 'ー' | '─' => '-'
    '〜' => '~'
    else => c
  }
}
