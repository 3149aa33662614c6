// Reads one label by itself, and lists the characters and texts that labels are tried with.
import unicode
import ../brackets
import ../grid
import ./helpers { refusal_from }
import ../refusal { Refusal }
import ../resources { Resources }

pub fn names_in(label: Str) -> List<Text> {
  var known = Resources()
  claimed = brackets.claimed_in(grid.cells(label, 1), edit known)
  claimed.named.map(id => known.names[id])
}

pub fn has_ditto(label: Str) -> Bool {
  var known = Resources()
  brackets.claimed_in(grid.cells(label, 1), edit known).has_ditto
}

pub fn refusal_in(label: Str) -> Refusal? {
  refusal_from(() => { _ = names_in(label) })
}

// The refusal points just past `start`, at what ends its last name.
pub fn is_refused_for_a_ditto(start: Str, rest: Str) -> Bool {
  refusal_in("{start}{rest}") is some(reason)
    and reason.place.column == 1 + unicode.display_width(start)
    and reason.problem.message().ends_with("set the ditto apart with a comma")
}

pub const opening_brackets = "[［【「｢"
pub const closing_brackets = "]］】」｣"
pub const separators = ",，、､・･"

pub fn is_bracket(c: Char) -> Bool {
  opening_brackets.chars.has(c) or closing_brackets.chars.has(c)
}

pub fn printable_characters() -> List<Char> {
  var found = List<Char>()
  for code in 0..0x110000 {
    if Char.of(u32(code)) is some(c) and unicode.is_printable(c) { found.push(c) }
  }

  found
}

pub fn visible_characters() -> List<Char> {
  printable_characters().filter(c => c != ' ' and not unicode.is_default_ignorable(c))
}

// Returns every text of up to `longest` of these characters.
pub fn texts_from(alphabet: Str, longest: Int) -> List<Text> {
  if longest == 0 { return [""] }
  var texts: List<Text> = [""]
  for rest in texts_from(alphabet, longest - 1) {
    for c in alphabet.chars { texts.push("{c}{rest}") }
  }

  texts
}
