// Finds the steps, bars and pieces of vertical line in each row of a chart.
import ./grid { Cell, Symbols }
import ./refusal { Place, Refusal }
import ./resources { ResourceId, Resources }

pub type StepId = index of Drawing.steps
pub data Drawing { steps: List<Step>, rows: List<List<Mark>>, resources: Resources }

// The number is kept as it's written, so that 010 is still 010 in the outline.
pub data Step { number: Text, label: Text, place: Place, claims: List<ResourceId> }

pub fn Step.title(self) -> Text {
  if @label.is_empty() { @number } else { "{@number} {@label}" }
}

// A single bar is a choice's, and a double bar is for parallel work.
pub type Kind = choice | parallel
pub type Shape = line | step(StepId) | bar(Kind)

// Something that a line can touch from above or below. A step's mark covers only its number.
pub data Mark { shape: Shape, place: Place, width: Int }

pub fn Mark.end_column(self) -> Int { @place.column + @width }

type Stroke = vertical | horizontal(Kind) | joint

// Japanese keyboards give ー for the hyphen key, so that draws a single bar too.
table stroke_of(symbol: Char) -> Stroke? {
  '|' or '│' or '║'                => :vertical
  '+'                              => :joint
  '-' or '−' or 'ー' or '―' or '─' => :horizontal(:choice)
  '┌' or '┬' or '┐' or '├' or '┼' or '┤' or '└' or '┴' or '┘' => :horizontal(:choice)
  '=' or '═'                       => :horizontal(:parallel)
  '╒' or '╤' or '╕' or '╞' or '╪' or '╡' or '╘' or '╧' or '╛' => :horizontal(:parallel)
  '╔' or '╦' or '╗' or '╠' or '╬' or '╣' or '╚' or '╩' or '╝' => :horizontal(:parallel)
  else                             => none
}

pub fn read(file: [u8], symbols: Symbols = :narrow) -> Drawing {
  var drawing = Drawing { steps: [], rows: [], resources: Resources() }
  for index, line in grid.lines(file) { drawing.add_row(grid.cells(line, index + 1, symbols)) }
  check_numbers(drawing.steps)
  drawing
}

// Every cell but a space becomes part of a mark or a label, or the chart is refused.
fn Drawing.add_row(edit self, cells: [Cell]) {
  var marks = List<Mark>(), at = 0
  while at < cells.size {
    cell = cells[at]
    if cell.symbol == ' ' {
      at += 1
    } else if is_vertical(cell) {
      marks.push(mark_over(cells[at..at + 1], :line))
      at += 1
    } else if is_horizontal(cell) {
      bar = leading(cells[at..], is_horizontal)
      check_bar_ends(cells, at, at + bar.size)
      marks.push(mark_over(bar, :bar(kind_of(bar))))
      at += bar.size
    } else if cell.symbol.is_digit() {
      number = leading(cells[at..], digit => digit.symbol.is_digit())
      label = label_cells(cells[at + number.size..])
      @steps.push(read_step(number, label, edit @resources))
      marks.push(mark_over(number, :step(StepId.at(@steps, @steps.size - 1))))
      at += number.size + label.size
    } else {
      fail Refusal { place: cell.place, problem: :stray_text }
    }
  }

  @rows.push(marks)
}

fn is_vertical(cell: Cell) -> Bool { stroke_of(cell.symbol) is some(:vertical) }
fn is_horizontal(cell: Cell) -> Bool { stroke_of(cell.symbol) is some(:horizontal(_) | :joint) }

fn leading(cells: [Cell], belongs: fn(Cell) -> Bool) -> [Cell] {
  cells[..cells.find_where(cell => not belongs(cell)) else cells.size]
}

fn mark_over(cells: [Cell], shape: Shape) -> Mark {
  Mark { shape, place: cells[0].place, width: cells.sum(cell => cell.width) }
}

// A line against a bar's end might be meant to join it, to cross it or to pass by, so don't guess.
fn check_bar_ends(cells: [Cell], start: Int, end: Int) {
  for beside in [start - 1, end] {
    if cells.get(beside) is some(cell) and is_vertical(cell) {
      fail Refusal { place: cell.place, problem: :line_beside_bar }
    }
  }
}

fn kind_of(bar: [Cell]) -> Kind {
  var found: Kind? = none
  for cell in bar {
    some(:horizontal(kind)) = stroke_of(cell.symbol) else continue
    if found is some(earlier) and earlier != kind {
      fail Refusal { place: cell.place, problem: :mixed_bar }
    }

    found = kind
  }

  found else fail Refusal { place: bar[0].place, problem: :only_joints }
}

// Returns the cells after a step's number, up to two spaces in a row or a vertical line.
fn label_cells(rest: [Cell]) -> [Cell] {
  for at, cell in rest {
    is_gap = cell.symbol == ' ' and rest.get(at + 1)?.symbol == ' '
    if is_gap or is_vertical(cell) { return rest[..at] }
  }

  rest
}

fn read_step(number: [Cell], label: [Cell], edit known: Resources) -> Step {
  if label.first() is some(cell) and cell.symbol != ' ' {
    fail Refusal { place: cell.place, problem: :no_space_after_number }
  }

  var digits = ""
  for cell in number { digits.push_char(cell.symbol) }
  Step {
    number: digits,
    label: grid.text_of(label),
    place: number[0].place,
    claims: known.claimed_in(label),
  }
}

fn check_numbers(steps: [Step]) {
  var first_use = Map<Text, Place>()
  for step in steps {
    value = step.number[step.number.skip(0, "0")..]
    if first_use.get(value) is some(first) {
      fail Refusal { place: step.place, problem: :repeated_number(step.number, first) }
    }

    first_use.put(value, step.place)
  }
}
