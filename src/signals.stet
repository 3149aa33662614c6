// Recognizes a controller's signals, such as DO[1] and DO[1:Clamp], which both name [DO 1].
import unicode
import ./grid { Cell }
import ./names { Name, is_number, key_of }

// `start` is where the signal's letters begin in its label.
pub type Signal { start: Int, key: Text }

// Returns the signal that the brackets at `open` and `close` belong to, if there is one.
pub fn find(label: [Cell], open: Int, close: Int) -> Signal? {
  digits = without_comment(label[open + 1..close])

  // Keys are slow to make, and this rules out most ordinary names without one.
  if digits.any(cell => is_visible_letter(cell.symbol)) { return none }

  start = try start_of_letters(label[..open])
  number = grid.text_of(digits)
  if not is_number(key_of(number)) { return none }
  Signal { start, key: key_of(grid.text_of(label[start..open]) + number) }
}

// A signal is spelled with its brackets and any comment.
pub fn Signal.name(self, label: [Cell], close: Int) -> Name {
  Name { spelling: grid.text_of(label[@start..close + 1]), key: @key }
}

fn without_comment(inside: [Cell]) -> [Cell] {
  inside[..inside.find_where(cell => cell.symbol == ':') else inside.size]
}

fn is_visible_letter(c: Char) -> Bool {
  unicode.is_letter(c) and not unicode.is_default_ignorable(c)
}

// Returns where the run of letters A to Z that ends these cells begins. An invisible character
// doesn't break the run, and a letter with an accent does, however that was typed.
fn start_of_letters(cells: [Cell]) -> Int? {
  var start: Int? = none
  for at, cell in reverse cells {
    visible = cell.text.char_list().count(c => not unicode.is_default_ignorable(c))
    if visible == 0 { continue }
    if visible > 1 or cell.symbol.lower_ascii() is not 'a'..='z' { break }
    start = at
  }

  start
}
