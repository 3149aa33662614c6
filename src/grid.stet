// Lays a file's characters out as they appear on screen, so that what looks lined up is lined up.
import printf
import unicode
import ./refusal { Place, Refusal }

// One character as a person sees it, with any accents or voicing marks.
pub data Cell {
  text: Str,
  // Full-width digits, punctuation and spaces are ASCII here, so nothing else has to know of them.
  symbol: Char,
  place: Place,
  width: Int,
}

// Symbols such as ─, → and ① take two columns in a Japanese font, and one in most others.
pub type Symbols = narrow | wide

const byte_order_mark = "\u{feff}"

// Returns the file's lines, without their endings. They aren't yet known to be UTF-8.
pub fn lines(file: [u8]) -> List<[u8]> {
  // Only the line endings and a byte order mark are left out.
  claim {
    parts = (file.strip_prefix(byte_order_mark) else file).parts('\n')
    result.size == parts.size
      and every at, line in result { parts[at] == line or parts[at] == line + ['\r'] }
  }

  content = file.strip_prefix(byte_order_mark) else file
  content.split('\n').map(line => line.strip_suffix("\r") else line)
}

pub spec fn Cell.end_column(self) -> Int { @place.column + @width }

// The cells are all on this line, and each begins where the one before it ends.
pub spec fn is_lined_up(row: [Cell], line_number: Int) -> Bool {
  every at, cell in row {
    cell.place.line == line_number
      and cell.width >= 0
      and cell.place.column == if at == 0 { 1 } else { row[at - 1].end_column() }
  }
}

// Returns a line's cells from left to right. A comment has none.
pub fn cells(line: [u8], line_number: Int, symbols: Symbols = :narrow) -> List<Cell> {
  claim if succeeds { is_lined_up(result, line_number) }

  // Only comments and the blank space that ends a line are left out.
  claim if succeeds {
    line.utf8() is some(text)
      and (is_comment(text) or result.flat_map(cell => cell.text.bytes) == text.trim_end().bytes)
  }

  // A line is refused only for what's in it.
  claim if fails reason {
    reason.place.line == line_number and match reason.problem {
      :not_utf8 => line.utf8() is none
      :tab => line.has('\t')
      :control_character => any part: Text {
        part.chars.any(c => c.is_unsafe_to_print())
          and any at in 0..line.size { appears_at(line, part, at) }
      }
      else => false
    }
  }

  text = line.utf8()
    else fail Refusal { place: first_bad_byte(line, line_number, symbols), problem: :not_utf8 }
  var row = List<Cell>(), column = 1
  if is_comment(text) { return row }

  // A proof can't see that one iterator gets to the end of the text, so each cell has its own.
  var rest = text.trim_end()
  while unicode.graphemes(rest).first() is some(grapheme) {
    invariant is_lined_up(row, line_number)
    invariant column == if row.last() is some(last) { last.end_column() } else { 1 }
    invariant row.flat_map(cell => cell.text.bytes) + rest.bytes == text.trim_end().bytes

    place = Place { line: line_number, column }
    if grapheme == "\t" { fail Refusal { place, problem: :tab } }
    if grapheme.chars.any(c => c.is_unsafe_to_print()) {
      prove appears_at(line, grapheme, text.trim_end().size - rest.size)
      fail Refusal { place, problem: :control_character }
    }

    width = width_of(grapheme, symbols)
    row.push(Cell { text: grapheme, symbol: symbol_of(grapheme), place, width })
    column += width
    rest = rest[grapheme.size..]
  }

  row
}

// Returns the cells as they were written, without spaces at either end.
pub fn text_of(row: [Cell]) -> Text {
  var text = ""
  for cell in row { text.add(cell.text) }
  unicode.trim(text)
}

// An editor may show what follows a line break as more of the chart, so a comment can't hold one.
fn is_comment(line: Str) -> Bool {
  content = unicode.trim(line)
  (content.starts_with("#") or content.starts_with("＃")) and not content.chars.any(is_line_break)
}

fn is_line_break(c: Char) -> Bool { c is '\n'..='\r' | '\u{85}' | '\u{2028}' | '\u{2029}' }

fn first_bad_byte(line: [u8], line_number: Int, symbols: Symbols) -> Place {
  var at = 0
  while line.decode_char(at) is some((_, size)) { at += size }

  // A refusal shows each tab or control character as one column.
  before = printf.replace_control_chars(line[..at].utf8_lossy())
  widths = unicode.graphemes(before).map(grapheme => width_of(grapheme, symbols))
  Place { line: line_number, column: 1 + widths.sum() }
}

fn width_of(grapheme: Str, symbols: Symbols) -> Int {
  is_widened = symbols is :wide and is_wide_in_japanese_fonts(first_char(grapheme))
  if is_widened { 2 } else { unicode.display_width(grapheme) }
}

// These cover the two-byte symbols of Windows's Shift_JIS, and the rest of their Unicode blocks.
fn is_wide_in_japanese_fonts(c: Char) -> Bool {
  match c {
    '§' | '¨' | '°' | '±' | '´' | '¶' | '×' | '÷' => true
    'Α'..='ω' | 'Ё'..='ё' => true  // Greek and Cyrillic
    '‐' | '―' | '‖' | '‘' | '’' | '“' | '”' | '†' | '‡' | '‥' | '…' | '‰' | '′' | '\u{2033}'
      | '※' => true
    // units, arrows, mathematics, circled numbers, boxes and shapes
    '\u{2100}'..='\u{26ff}' => true
    else => false
  }
}

fn first_char(grapheme: Str) -> Char {
  grapheme.chars.first() else panic("a grapheme has a character")
}

// How far each full-width form is from its ASCII character.
const full_width_offset = 0xfee0

fn symbol_of(grapheme: Str) -> Char {
  first = first_char(grapheme)
  match first {
    '！'..='～' => Char(u8(Int(first) - full_width_offset))
    '\u{3000}' | '\u{a0}' => ' '
    else => first
  }
}
