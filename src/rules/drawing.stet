// Says what each cell of a row stands for, a cell at a time, as README.md describes it.
part of drawing

spec type Role = space | line | bar | number | label | arrow | target | stray

spec fn role(cells: [Cell], at: Int) -> Role {
  cell = cells.get(at) else return :space
  if in_label(cells, at) { return :label }
  if in_target(cells, at) { return :target }
  match stroke_of(cell.symbol) {
    some(:vertical) => :line
    some(:horizontal(_) | :joint) => :bar
    none if cell.symbol.is_digit() => :number
    none if spells_jump(cells, at) => :arrow
    none => if cell.symbol == ' ' { :space } else { :stray }
  }
}

// A label begins after a step's number.
spec fn in_label(cells: [Cell], at: Int) -> Bool {
  0 < at < cells.size
    and not ends_label(cells, at)
    and (in_label(cells, at - 1)
      or (cells[at - 1].symbol.is_digit()
        and not in_target(cells, at - 1)
        and not cells[at].symbol.is_digit()))
}

// A jump's target begins after its arrow, perhaps with a space, and runs up to the next one.
spec fn in_target(cells: [Cell], at: Int) -> Bool {
  0 < at < cells.size
    and if in_target(cells, at - 1) {
      cells[at].symbol != ' '
    } else {
      spells_jump(cells, at - 1) and not in_label(cells, at - 1)
    }
}

// There's an arrow here, at most one space, and then a whole word that says where to go.
spec fn spells_jump(cells: [Cell], at: Int) -> Bool {
  0 <= at < cells.size - 1 and is_arrow(cells[at]) and {
    start = if cells[at + 1].symbol == ' ' { at + 2 } else { at + 1 }
    word = cells[start..word_end(cells, start)]
    is_number(word) or is_stop(word)
  }
}

spec fn word_end(cells: [Cell], at: Int) -> Int {
  decreases cells.size - at
  claim at <= result <= max(at, cells.size)

  if cells.get(at) is some(cell) and cell.symbol != ' ' { word_end(cells, at + 1) } else { at }
}

spec fn ends_label(cells: [Cell], at: Int) -> Bool {
  cells.get(at) is some(cell)
    and (stroke_of(cell.symbol) is some(:vertical)
      or (cell.symbol == ' ' and cells.get(at + 1) is some(next) and next.symbol == ' '))
}

// A bar or a number may be several cells wide, and a line or an arrow is always one.
spec fn carries_on(cells: [Cell], at: Int) -> Bool {
  role(cells, at) is :bar | :number and role(cells, at - 1) == role(cells, at)
}

spec fn starts_mark(cells: [Cell], at: Int) -> Bool {
  role(cells, at) is :line | :bar | :number | :arrow and not carries_on(cells, at)
}

// Where the mark that has the cell before `at` ends.
spec fn mark_end(cells: [Cell], at: Int) -> Int {
  decreases cells.size - at
  claim at <= result <= max(at, cells.size)

  if carries_on(cells, at) { mark_end(cells, at + 1) } else { at }
}

spec fn is_drawn_as(bar: [Cell], kind: Kind) -> Bool {
  (any cell in bar {
    stroke_of(cell.symbol) is some(:horizontal(drawn)) and drawn == kind
  })
    and every cell in bar {
      if stroke_of(cell.symbol) is some(:horizontal(drawn)) { drawn == kind }
    }
}

spec fn is_mark_at(cells: [Cell], start: Int, mark: Mark) -> Bool {
  end = mark_end(cells, start + 1)
  0 <= start < cells.size
    and mark.place == cells[start].place
    and mark.place.column + mark.width == cells[end - 1].end_column()
    and match mark.shape {
      :line => role(cells, start) is :line
      :step(_) => role(cells, start) is :number | :arrow
      :bar(kind) => role(cells, start) is :bar
        and is_drawn_as(cells[start..end], kind)
        and is_unmarked(cells, start - 1)
        and is_unmarked(cells, end)
    }
}

// In a row that's accepted, there's no stray text, so such a cell is blank.
spec fn is_unmarked(cells: [Cell], at: Int) -> Bool { role(cells, at) is :space | :stray }

spec fn marks_before(cells: [Cell], end: Int) -> Int {
  claim result >= 0

  if end <= 0 {
    0
  } else {
    marks_before(cells, end - 1) + if starts_mark(cells, end - 1) { 1 } else { 0 }
  }
}

spec fn are_marks_before(cells: [Cell], end: Int, marks: [Mark]) -> Bool {
  marks.size == marks_before(cells, end)
    and (every at in 0..end { role(cells, at) is not :stray })
    and every at in 0..end {
      if starts_mark(cells, at) {
        marks.get(marks_before(cells, at)) is some(mark) and is_mark_at(cells, at, mark)
      }
    }
}

// Each line, bar, number and arrow in the row has its mark, and the other cells are spaces, labels
// or jumps' targets.
spec fn are_marks_of(cells: [Cell], marks: [Mark]) -> Bool {
  are_marks_before(cells, cells.size, marks)
}

// The marks are on this line, from left to right, and don't overlap.
pub spec fn is_row(marks: [Mark], line: Int) -> Bool {
  (every mark in marks { mark.place.line == line }) and every right in 0..marks.size {
    every left in 0..right {
      marks[left].place.column + marks[left].width <= marks[right].place.column
    }
  }
}

pub spec fn times_marked(marks: [Mark], id: StepId) -> Int {
  marks.count(mark => mark.shape is :step(marked) and marked == id)
}

// Each step from `first` on has one of these marks, in the step's own place.
spec fn are_steps_of(marks: [Mark], steps: [Step], first: Int) -> Bool {
  (every id: StepId {
    times_marked(marks, id) == if first <= Int(id) < steps.size { 1 } else { 0 }
  }) and every mark in marks { is_in_place(mark, steps) }
}

pub spec fn is_in_place(mark: Mark, steps: [Step]) -> Bool {
  if mark.shape is :step(id) {
    steps.get(Int(id)) is some(step) and step.place == mark.place
  } else {
    true
  }
}

// What's true of any drawing that was read.
pub spec fn is_laid_out(chart: Drawing) -> Bool {
  (every index, row in chart.rows {
    is_row(row, index + 1) and every mark in row { is_in_place(mark, chart.steps) }
  })
    and every id: StepId {
      chart.rows.sum(row => times_marked(row, id))
        == if 0 <= Int(id) < chart.steps.size { 1 } else { 0 }
    }
}

// The refusal points at a cell of this row that has the problem.
spec fn is_fault_in(cells: [Cell], reason: Refusal) -> Bool {
  any at in 0..cells.size {
    is_fault_at(cells, at, reason) or is_slip_in_label(cells, at, reason)
  }
}

spec fn is_fault_at(cells: [Cell], at: Int, reason: Refusal) -> Bool {
  cells.get(at) is some(cell) and cell.place == reason.place and match reason.problem {
    :stray_text => role(cells, at) is :stray
    :line_beside_bar =>
      role(cells, at) is :line and (role(cells, at - 1) is :bar or role(cells, at + 1) is :bar)
    :step_beside_bar => role(cells, at) is :number and role(cells, at - 1) is :bar
    :bar_touches_jump => role(cells, at) is :arrow and role(cells, at - 1) is :bar
    :bars_end_to_end => role(cells, at - 1) is :bar
      and role(cells, at) is :bar
      and (is_right_end(cells[at - 1].symbol) or is_left_end(cell.symbol))
    :mixed_bar => any earlier in 0..at {
      (every between in earlier..at + 1 { role(cells, between) is :bar })
        and are_mixed(cells[earlier], cell)
    }
    :only_joints => starts_mark(cells, at) and every joint in cells[at..mark_end(cells, at + 1)] {
      stroke_of(joint.symbol) is some(:joint)
    }
    :no_space_after_number => starts_label(cells, at) and cell.symbol != ' '
    else => false
  }
}

spec fn are_mixed(left: Cell, right: Cell) -> Bool {
  stroke_of(left.symbol) is some(:horizontal(one))
    and stroke_of(right.symbol) is some(:horizontal(other))
    and one != other
}

spec fn starts_label(cells: [Cell], at: Int) -> Bool {
  in_label(cells, at) and not in_label(cells, at - 1)
}

// Where the label that has the cell before `at` ends.
spec fn label_end(cells: [Cell], at: Int) -> Int {
  decreases cells.size - at
  claim at <= result <= max(at, cells.size)

  if in_label(cells, at) { label_end(cells, at + 1) } else { at }
}

spec fn is_slip_in_label(cells: [Cell], start: Int, reason: Refusal) -> Bool {
  starts_label(cells, start) and {
    label = cells[start..label_end(cells, start)]
    any at in 0..label.size { is_slip_at(label, at, reason) }
  }
}

spec fn has_number(step: Step, value: Str) -> Bool {
  step.action is :work(number, _) and value_of(number) == value
}

spec fn have_own_numbers(steps: [Step]) -> Bool {
  every later, step in steps {
    every earlier in steps[..later] {
      if step.action is :work(number, _) { not has_number(earlier, value_of(number)) }
    }
  }
}

// A number leads to a step exactly when the step has that number.
pub spec fn is_index_of(steps: [Step], by_number: Map<Text, StepId>) -> Bool {
  (every value, id in by_number { steps.get(Int(id)) is some(step) and has_number(step, value) })
    and every at, step in steps {
      if step.action is :work(number, _) {
        by_number.get(value_of(number)) is some(id) and Int(id) == at
      }
    }
}

// The refusal points at a step whose number an earlier one has, and says where that one is.
spec fn is_repeat(steps: [Step], reason: Refusal) -> Bool {
  reason.problem is :repeated_number(number, first) and any later, step in steps {
    step.place == reason.place
      and step.action is :work(own, _)
      and own == number
      and any earlier in steps[..later] {
        earlier.place == first and has_number(earlier, value_of(number))
      }
  }
}

pub spec fn Drawing.has_jump(self, id: StepId) -> Bool {
  @steps.get(Int(id)) is some(step) and step.is_jump()
}

// This is `target_of` for claims, which speak of every StepId. It's none for one that isn't in the
// chart.
pub spec fn Drawing.target_by_id(self, id: StepId) -> StepId? {
  opaque

  claim if result is not none {
    @steps.get(Int(id)) is some(step) and step.action is :go_to(_)
  }

  @target_of(try @steps.get(Int(id)))
}
