part of drawing

// Reading can start again here, since no mark, label or jump runs on from the cell before.
spec fn is_between_marks(cells: [Cell], at: Int) -> Bool {
  not in_label(cells, at) and not in_target(cells, at) and not carries_on(cells, at)
}
