// Says where a label's brackets pair up and its names end, as README.md describes it.
part of brackets

// The nearest bracket before `at` is an opening one.
spec fn in_brackets(label: [Cell], at: Int) -> Bool {
  cell = label.get(at - 1) else return false
  match punctuation_of(cell.symbol) {
    some(:open) => true
    some(:close) => false
    some(:separator) | none => in_brackets(label, at - 1)
  }
}

// The signal that the nearest bracket before `at` opens, if it opens one.
spec fn signal_around(label: [Cell], at: Int) -> Signal? {
  cell = try label.get(at - 1)
  match punctuation_of(cell.symbol) {
    some(:open) => signal_at(label, at - 1)
    some(:close) => none
    some(:separator) | none => signal_around(label, at - 1)
  }
}

// The first bracket from `at` on is a closing one.
spec fn is_closed(label: [Cell], at: Int) -> Bool {
  decreases label.size - at

  cell = label.get(at) else return false
  match punctuation_of(cell.symbol) {
    some(:open) => false
    some(:close) => true
    some(:separator) | none => is_closed(label, at + 1)
  }
}

spec fn is_unpaired(label: [Cell], at: Int) -> Bool {
  label.get(at) is some(cell) and match punctuation_of(cell.symbol) {
    some(:open) => not is_closed(label, at + 1)
    some(:close) => not in_brackets(label, at)
    some(:separator) | none => false
  }
}

// There's a bracket here, or a separator that isn't in a signal's comment.
spec fn is_boundary(label: [Cell], at: Int) -> Bool {
  label.get(at) is some(cell) and match punctuation_of(cell.symbol) {
    some(:open | :close) => true
    some(:separator) => signal_around(label, at) is none
    none => false
  }
}

spec fn ends_name(label: [Cell], at: Int) -> Bool {
  label.get(at) is some(cell)
    and in_brackets(label, at)
    and is_boundary(label, at)
    and punctuation_of(cell.symbol) is not some(:open)
}

// A name begins after the nearest boundary before its end.
spec fn start_of_name(label: [Cell], end: Int) -> Int {
  claim min(end, 0) <= result <= end

  if end <= 0 or is_boundary(label, end - 1) { end } else { start_of_name(label, end - 1) }
}

// The key of the name that ends at `end`.
spec fn key_at(label: [Cell], end: Int) -> Text {
  name_in(label, start_of_name(label, end), end, signal_around(label, end)).key
}

// A name ends at `end`, and it's this resource's.
spec fn is_named_at(label: [Cell], end: Int, known: Resources, id: ResourceId) -> Bool {
  ends_name(label, end) and known.by_key.get(key_at(label, end)) == id
}

spec fn is_ditto_at(label: [Cell], end: Int) -> Bool {
  ends_name(label, end) and is_ditto(key_at(label, end))
}

// The refusal points at this cell, which has the problem.
pub spec fn is_slip_at(label: [Cell], at: Int, reason: Refusal) -> Bool {
  opaque

  label.get(at) is some(cell) and cell.place == reason.place and match reason.problem {
    :unpaired_bracket => is_unpaired(label, at)
    else => ends_name(label, at) and is_bad_name(key_at(label, at), reason.problem)
  }
}
