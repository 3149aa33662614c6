// Finds the steps, jumps, bars and pieces of vertical line in each row of a chart.
part rules/drawing, proofs/drawing

import ./brackets { Claimed, is_slip_at }
import ./grid { Cell, Symbols, is_lined_up }
import ./refusal { Place, Refusal }
import ./resources { ResourceId, Resources }

pub type StepId = index of Drawing.steps

pub data Drawing {
  steps: List<Step>,
  rows: List<List<Mark>>,
  resources: Resources,
  by_number: Map<Text, StepId> = Map(),  // without the zeros at the front
}

// A jump stands where a step could, so it's kept as a step that does no work. Numbers are kept as
// they're written, so that 010 is still 010 in the outline.
pub type Action = work(number: Text, label: Text) | go_to(target: Text) | stop

pub data Step {
  action: Action,
  place: Place,
  named: List<ResourceId> = [],  // A step with a ditto claims more than these.
  has_ditto: Bool = false,
}

pub fn Step.is_jump(self) -> Bool { @action is not :work(_, _) }

// Returns a step's own number. A jump has none.
pub fn Step.number(self) -> Str? {
  if @action is :work(number, _) { number } else { none }
}

// Returns the step that a jump goes to. That's none for a stop, or if no step has its number.
pub fn Drawing.target_of(self, jump: Step) -> StepId? {
  if jump.action is :go_to(target) { @by_number.get(value_of(target)) } else { none }
}

// A single bar is a choice's, and a double bar is for parallel work.
pub type Kind = choice | parallel
pub type Shape = line | step(StepId) | bar(Kind)

// Something that a line can touch from above or below. A step's mark covers only its number, and a
// jump's only its arrow.
pub data Mark { shape: Shape, place: Place, width: Int } where width > 0

pub fn Mark.end_column(self) -> Int { @place.column + @width }

type Stroke = vertical | horizontal(Kind) | joint

// Japanese keyboards give ー for the hyphen key, so that draws a single bar too.
table stroke_of(symbol: Char) -> Stroke? {
  '|' or '│' or '║'                => :vertical
  '+'                              => :joint
  '-' or '−' or 'ー' or '―' or '─' => :horizontal(:choice)
  '┌' or '┬' or '┐' or '├' or '┼' or '┤' or '└' or '┴' or '┘' => :horizontal(:choice)
  '=' or '═'                       => :horizontal(:parallel)
  '╒' or '╤' or '╕' or '╞' or '╪' or '╡' or '╘' or '╧' or '╛' => :horizontal(:parallel)
  '╔' or '╦' or '╗' or '╠' or '╬' or '╣' or '╚' or '╩' or '╝' => :horizontal(:parallel)
  else                             => none
}

fn is_left_end(symbol: Char) -> Bool {
  symbol is '┌' | '├' | '└' | '╒' | '╞' | '╘' | '╔' | '╠' | '╚'
}

fn is_right_end(symbol: Char) -> Bool {
  symbol is '┐' | '┤' | '┘' | '╕' | '╡' | '╛' | '╗' | '╣' | '╝'
}

pub fn read(file: [u8], symbols: Symbols = :narrow) -> Drawing {
  // Nothing that's drawn is passed over, and nothing is made up.
  claim if succeeds {
    lines = grid.lines(file)
    result.rows.size == lines.size and every index, line in lines {
      grid.cells(line, index + 1, symbols) returns cells and are_marks_of(cells, result.rows[index])
    }
  }

  claim if succeeds { is_laid_out(result) and have_own_numbers(result.steps) }
  claim if succeeds { is_index_of(result.steps, result.by_number) }
  claim terminates

  // A refusal points at a cell that has the problem. `index_numbers` says so of a repeated number.
  claim if fails reason and reason.problem is not :repeated_number(_, _) {
    number = reason.place.line
    grid.lines(file).get(number - 1) is some(line)
      and ((grid.cells(line, number, symbols) fails other and other == reason)
        or (grid.cells(line, number, symbols) returns cells and is_fault_in(cells, reason)))
  }

  var drawing = Drawing { steps: [], rows: [], resources: Resources() }
  lines = grid.lines(file)
  for index, line in lines {
    invariant is_laid_out(drawing) and drawing.rows.size == index

    drawing.add_row(grid.cells(line, index + 1, symbols))
  }

  drawing.by_number = index_numbers(drawing)
  drawing
}

fn Drawing.add_row(edit self, cells: [Cell]) {
  proved require is_lined_up(cells, @rows.size + 1) and is_laid_out(self)
  claim if fails reason {
    is_fault_in(cells, reason) and reason.place.line == old @rows.size + 1
  }

  claim if succeeds { is_laid_out(self) }
  claim if succeeds {
    @rows.size == old @rows.size + 1
      and @rows[..@rows.size - 1] == old @rows
      and are_marks_of(cells, @rows[@rows.size - 1])
  }

  var marks = List<Mark>(), at = 0
  while at < cells.size {
    invariant 0 <= at <= cells.size and is_between_marks(cells, at)
    invariant are_marks_before(cells, at, marks)
    invariant if marks.last() is some(last) and at < cells.size {
      last.end_column() <= cells[at].place.column
    }

    invariant are_steps_of(marks, @steps, old @steps.size) and (old @steps).is_prefix_of(@steps)

    if cells[at].symbol == ' ' {
      at += 1
    } else {
      (mark, end) = @read_mark(cells, at)
      marks.push(mark)
      at = end
    }
  }

  @rows.push(marks)
}

// Returns the mark that begins at a cell, and where it ends, or where its label or its jump does.
fn Drawing.read_mark(edit self, cells: [Cell], at: Size) -> (Mark, Size) {
  proved require at < cells.size and cells[at].symbol != ' ' and is_between_marks(cells, at)
  proved require is_lined_up(cells, cells[at].place.line)
  claim if fails reason { is_fault_in(cells, reason) }
  claim if succeeds {
    (mark, end) = result
    at < end <= cells.size
      and is_between_marks(cells, end)
      and starts_mark(cells, at)
      and is_mark_at(cells, at, mark)
      and (every i in at + 1..end { not starts_mark(cells, i) })
      and (every i in at..end { role(cells, i) is not :stray })
      and mark.end_column() <= cells[end - 1].end_column()
  }

  claim if succeeds {
    if result.0.shape is :step(id) {
      @steps.size == old @steps.size + 1
        and (old @steps).is_prefix_of(@steps)
        and Int(id) == old @steps.size
        and is_in_place(result.0, @steps)
    } else {
      @steps == old @steps
    }
  }

  cell = cells[at]
  if is_vertical(cell) {
    (mark_over(cells[at..at + 1], :line), at + 1)
  } else if is_horizontal(cell) {
    bar = leading(cells[at..], is_horizontal)
    prove every i in at..at + bar.size { role(cells, i) is :bar }
    prove mark_end(cells, at + 1) == at + bar.size
    check_bar_ends(cells, at, at + bar.size)
    check_unbroken(bar)
    (mark_over(bar, :bar(kind_of(bar))), at + bar.size)
  } else if cell.symbol.is_digit() {
    number = leading(cells[at..], digit => digit.symbol.is_digit())
    label = label_cells(cells[at + number.size..])
    prove every i in at..at + number.size { role(cells, i) is :number }
    prove every i in at + number.size..at + number.size + label.size { in_label(cells, i) }
    prove label_end(cells, at + number.size) == at + number.size + label.size
    @steps.push(read_step(number, label, edit @resources))
    (mark_over(number, :step(StepId.at(@steps, @steps.size - 1))), at + number.size + label.size)
  } else if jump_at(cells, at) is some((jump, end)) {
    prove every i in at + 1..end { in_target(cells, i) and not in_label(cells, i) }
    prove role(cells, at) is :arrow and role(cells, end - 1) is :target
    prove mark_end(cells, at + 1) == at + 1  // The mark covers only the arrow.
    @steps.push(jump)
    (mark_over(cells[at..at + 1], :step(StepId.at(@steps, @steps.size - 1))), end)
  } else {
    fail Refusal { place: cell.place, problem: :stray_text }
  }
}

fn is_vertical(cell: Cell) -> Bool { stroke_of(cell.symbol) is some(:vertical) }
fn is_horizontal(cell: Cell) -> Bool { stroke_of(cell.symbol) is some(:horizontal(_) | :joint) }
fn is_arrow(cell: Cell) -> Bool { cell.symbol is '>' | '→' }

fn leading(cells: [Cell], belongs: fn(Cell) -> Bool) -> [Cell] {
  cells[..cells.find_where(cell => not belongs(cell)) else cells.size]
}

fn mark_over(cells: [Cell], shape: Shape) -> Mark {
  (first, last) = (cells[0], cells[cells.size - 1])
  Mark { shape, place: first.place, width: last.place.column + last.width - first.place.column }
}

// What's against a bar's end might be meant to join it or to pass by, so don't guess.
fn check_bar_ends(cells: [Cell], start: Int, end: Int) {
  for beside in [start - 1, end] {
    cell = cells.get(beside) else continue
    if is_vertical(cell) {
      fail Refusal { place: cell.place, problem: :line_beside_bar }
    }

    if cell.symbol.is_digit() {
      fail Refusal { place: cell.place, problem: :step_beside_bar }
    }
  }

  if jump_at(cells, end) is not none {
    fail Refusal { place: cells[end].place, problem: :bar_touches_jump }
  }
}

// A box corner ends a bar, so ╘═╛╘═╛ is two bars that touch, or else one with a slip in it.
fn check_unbroken(bar: [Cell]) {
  for at in 1..bar.size {
    if is_right_end(bar[at - 1].symbol) or is_left_end(bar[at].symbol) {
      fail Refusal { place: bar[at].place, problem: :bars_end_to_end }
    }
  }
}

fn kind_of(bar: [Cell]) -> Kind {
  claim if succeeds { is_drawn_as(bar, result) }
  claim if fails reason {
    match reason.problem {
      :mixed_bar => any at, cell in bar {
        cell.place == reason.place and any earlier in 0..at { are_mixed(bar[earlier], cell) }
      }
      :only_joints => bar.size > 0
        and reason.place == bar[0].place
        and every cell in bar { stroke_of(cell.symbol) is not some(:horizontal(_)) }
      else => false
    }
  }

  var found: Kind? = none
  for at, cell in bar {
    invariant if found is some(kind) { is_drawn_as(bar[..at], kind) }
    invariant if found is none {
      every done in bar[..at] { stroke_of(done.symbol) is not some(:horizontal(_)) }
    }

    some(:horizontal(kind)) = stroke_of(cell.symbol) else continue
    if found is some(earlier) and earlier != kind {
      fail Refusal { place: cell.place, problem: :mixed_bar }
    }

    found = kind
  }

  found else fail Refusal { place: bar[0].place, problem: :only_joints }
}

// Returns the cells after a step's number, up to two spaces in a row or a vertical line.
fn label_cells(rest: [Cell]) -> [Cell] {
  claim result.size <= rest.size and result == rest[..result.size]
  claim every at in 0..result.size { not ends_label(rest, at) }
  claim result.size == rest.size or ends_label(rest, result.size)

  for at, cell in rest {
    is_gap = cell.symbol == ' ' and rest.get(at + 1)?.symbol == ' '
    if is_gap or is_vertical(cell) { return rest[..at] }
  }

  rest
}

fn read_step(number: [Cell], label: [Cell], edit known: Resources) -> Step {
  claim if succeeds { number.size > 0 and result.place == number[0].place }

  if label.first() is some(cell) and cell.symbol != ' ' {
    fail Refusal { place: cell.place, problem: :no_space_after_number }
  }

  Claimed { named, has_ditto } = brackets.claimed_in(label, edit known)
  action = Action.work(symbols_of(number), grid.text_of(label))
  Step { action, place: number[0].place, named, has_ditto }
}

// Returns the jump that begins at a cell, if one does, and where it ends.
fn jump_at(cells: [Cell], at: Int) -> (Step, Size)? {
  claim (result is not none) == spells_jump(cells, at)
  claim if result is some((jump, end)) {
    jump.place == cells[at].place
      and at + 1 < end <= cells.size
      and (every i in at + 2..end { cells[i].symbol != ' ' })
      and (end == cells.size or cells[end].symbol == ' ')
  }

  arrow = try cells.get(at)
  if not is_arrow(arrow) { return none }

  start = if cells.get(at + 1)?.symbol == ' ' { at + 2 } else { at + 1 }
  word = leading(cells[start..], cell => cell.symbol != ' ')
  action: Action = if is_number(word) {
    :go_to(symbols_of(word))
  } else if is_stop(word) {
    :stop
  } else {
    return none
  }

  (Step { action, place: arrow.place }, start + word.size)
}

fn is_number(word: [Cell]) -> Bool {
  not word.is_empty() and word.all(cell => cell.symbol.is_digit())
}

fn is_stop(word: [Cell]) -> Bool {
  match word {
    [e, n, d] => e.symbol is 'E' | 'e' and n.symbol is 'N' | 'n' and d.symbol is 'D' | 'd'
    [first, second] => first.symbol == '終' and second.symbol == '了'
    else => false
  }
}

fn symbols_of(cells: [Cell]) -> Text {
  var text = ""
  for cell in cells { text.push_char(cell.symbol) }
  text
}

fn value_of(number: Str) -> Str { number[number.skip(0, "0")..] }

fn index_numbers(chart: Drawing) -> Map<Text, StepId> {
  claim if fails reason { is_repeat(chart.steps, reason) }
  claim if succeeds {
    have_own_numbers(chart.steps) and is_index_of(chart.steps, result)
  }

  var by_number = Map<Text, StepId>()
  for at, step in chart.steps {
    invariant is_index_of(chart.steps[..at], by_number)

    number = step.number() else continue
    value = value_of(number)
    if by_number.get(value) is some(first) {
      fail Refusal {
        place: step.place,
        problem: :repeated_number(number, chart.steps[first].place),
      }
    }

    by_number.put(value, StepId.at(chart.steps, at))
  }

  by_number
}
