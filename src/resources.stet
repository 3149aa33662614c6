// Reads the grippers and fixtures that a step's label claims in brackets.
import unicode
import ./grid { Cell }
import ./names { Name, holds_ditto, is_ditto, is_number, key_of }
import ./refusal { Place, Problem, Refusal }

pub type ResourceId = index of Resources.names

// Each resource goes by the first spelling of it in the chart.
pub type Resources { pub readonly names: List<Text>, by_key: Map<Text, ResourceId> }
  // Names with different keys are never one resource.
  claim every key, id in @by_key {
    Int(id) < @names.size
      and every other_key, other_id in @by_key { (id == other_id) == (key == other_key) }
  }

  // A ditto is never a resource, and nor is a name with the ditto mark or 同上 in it.
  claim every key, _ in @by_key {
    not is_ditto(key) and not key.contains("\u{3003}") and not key.contains("同上")
  }

pub fn Resources.new() -> Resources { Resources { names: [], by_key: Map() } }

// What's in a label's brackets. dittos.stet works out what a ditto stands for.
pub data Claimed { named: List<ResourceId>, has_ditto: Bool }

// Returns what a label claims, each resource once. A slip in the brackets is refused, since a claim
// that was passed over could hide a collision.
pub fn Resources.claimed_in(edit self, label: [Cell]) -> Claimed {
  claim if fails reason {
    any at in 0..label.size { is_slip_at(label, at, reason) }
  }

  claim if succeeds {
    every at in 0..label.size { not is_unpaired(label, at) }
  }

  // Every name in brackets is claimed unless it's a ditto, and nothing else is.
  claim if succeeds {
    every end in 0..label.size {
      if ends_name(label, end) and not is_ditto_at(label, end) {
        any id in result.named { @is_named_at(label, end, id) }
      }
    }
  }

  claim if succeeds {
    every id in result.named {
      any end in 0..label.size { @is_named_at(label, end, id) }
    }
  }

  claim if succeeds {
    result.has_ditto == any end in 0..label.size { is_ditto_at(label, end) }
  }

  // A name means the same resource as it did in earlier labels.
  claim every key, id in old @by_key { @by_key.get(key) == id }

  var claimed = Set<ResourceId>(), has_ditto = false, open_bracket: Place? = none, name_start = 0
  var has_comment = false
  spec var opened = 0
  for at, cell in label {
    invariant (open_bracket is not none) == in_brackets(label, at)
    invariant if open_bracket is some(bracket) {
      0 <= opened < at
        and label[opened].place == bracket
        and punctuation_of(label[opened].symbol) is some(:open)
        and is_closed(label, opened + 1) == is_closed(label, at)
    }

    invariant every done in 0..at {
      not is_unpaired(label, done) or (open_bracket is not none and done == opened)
    }

    invariant if open_bracket is not none { has_comment == in_commented_signal(label, at) }
    invariant if open_bracket is not none { name_start == start_of_name(label, at) }
    invariant every end in 0..at {
      if ends_name(label, end) and not is_ditto_at(label, end) {
        any id in claimed { @is_named_at(label, end, id) }
      }
    }

    invariant every id in claimed {
      any end in 0..at { @is_named_at(label, end, id) }
    }

    invariant has_ditto == any end in 0..at { is_ditto_at(label, end) }

    place = cell.place
    match punctuation_of(cell.symbol) {
      some(:open) => {
        if open_bracket is some(earlier) {
          fail Refusal { place: earlier, problem: :unpaired_bracket }
        }

        open_bracket = place
        spec opened = at
        name_start = at + 1
        has_comment = start_of_comment(label, at) is not none
      }
      some(:comma) if has_comment => {}
      some(ending) if open_bracket is not none => {
        name = name_at(label, name_start, at)
        if is_ditto(name.key) { has_ditto = true } else { claimed.add(@id_of(name, place)) }
        if ending is :close { open_bracket = none }
        name_start = at + 1
      }
      some(:close) => fail Refusal { place, problem: :unpaired_bracket }
      some(:comma) | none => {}
    }
  }

  if open_bracket is some(place) { fail Refusal { place, problem: :unpaired_bracket } }
  Claimed { named: claimed.keys(), has_ditto }
}

type Punctuation = open | comma | close

table punctuation_of(symbol: Char) -> Punctuation? {
  '[' or '【' or '「' or '｢'        => :open
  ',' or '、' or '､' or '・' or '･' => :comma
  ']' or '】' or '」' or '｣'        => :close
  else                              => none
}

// The nearest bracket before `at` is an opening one.
spec fn in_brackets(label: [Cell], at: Int) -> Bool {
  cell = label.get(at - 1) else return false
  match punctuation_of(cell.symbol) {
    some(:open) => true
    some(:close) => false
    some(:comma) | none => in_brackets(label, at - 1)
  }
}

// The nearest bracket before `at` opens a signal that has a comment.
spec fn in_commented_signal(label: [Cell], at: Int) -> Bool {
  cell = label.get(at - 1) else return false
  match punctuation_of(cell.symbol) {
    some(:open) => start_of_comment(label, at - 1) is not none
    some(:close) => false
    some(:comma) | none => in_commented_signal(label, at - 1)
  }
}

// The first bracket from `at` on is a closing one.
spec fn is_closed(label: [Cell], at: Int) -> Bool {
  decreases label.size - at

  cell = label.get(at) else return false
  match punctuation_of(cell.symbol) {
    some(:open) => false
    some(:close) => true
    some(:comma) | none => is_closed(label, at + 1)
  }
}

spec fn is_unpaired(label: [Cell], at: Int) -> Bool {
  label.get(at) is some(cell) and match punctuation_of(cell.symbol) {
    some(:open) => not is_closed(label, at + 1)
    some(:close) => not in_brackets(label, at)
    some(:comma) | none => false
  }
}

// There's a bracket here, or a comma that isn't in a comment.
spec fn is_boundary(label: [Cell], at: Int) -> Bool {
  label.get(at) is some(cell) and match punctuation_of(cell.symbol) {
    some(:open | :close) => true
    some(:comma) => not in_commented_signal(label, at)
    none => false
  }
}

spec fn ends_name(label: [Cell], at: Int) -> Bool {
  label.get(at) is some(cell)
    and in_brackets(label, at)
    and is_boundary(label, at)
    and punctuation_of(cell.symbol) is not some(:open)
}

// A name begins after the nearest boundary before its end.
spec fn start_of_name(label: [Cell], end: Int) -> Int {
  claim min(end, 0) <= result <= end

  if end <= 0 or is_boundary(label, end - 1) { end } else { start_of_name(label, end - 1) }
}

// A name ends at `end`, and it's this resource's.
spec fn Resources.is_named_at(self, label: [Cell], end: Int, id: ResourceId) -> Bool {
  ends_name(label, end) and @by_key.get(name_at(label, start_of_name(label, end), end).key) == id
}

spec fn is_ditto_at(label: [Cell], end: Int) -> Bool {
  ends_name(label, end) and is_ditto(name_at(label, start_of_name(label, end), end).key)
}

// The refusal points at this cell, which has the problem.
pub spec fn is_slip_at(label: [Cell], at: Int, reason: Refusal) -> Bool {
  opaque

  label.get(at) is some(cell) and cell.place == reason.place and match reason.problem {
    :unpaired_bracket => is_unpaired(label, at)
    else => ends_name(label, at)
      and is_bad_name(name_at(label, start_of_name(label, at), at).key, reason.problem)
  }
}

spec fn is_bad_name(key: Str, problem: Problem) -> Bool {
  match problem {
    :missing_resource_name => key.is_empty()
    :ditto_in_name => not is_ditto(key) and (key.contains("\u{3003}") or key.contains("同上"))
    else => false
  }
}

// Reads the name in `label[start..end]`, which has a bracket or a comma on each side. A number
// that's alone in its brackets takes in the letters before them, so DO[1] is [DO 1]. A comment
// after it is only part of the spelling.
fn name_at(label: [Cell], start: Int, end: Int) -> Name {
  is_alone = punctuation_of(label[start - 1].symbol) is some(:open)
    and punctuation_of(label[end].symbol) is some(:close)
  colon = if is_alone { start_of_comment(label, start - 1) } else { none }
  inside = grid.text_of(label[start..colon else end])
  key = key_of(inside)
  if is_alone and is_number(key) and start_of_letters(label[..start - 1]) is some(first) {
    letters = grid.text_of(label[first..start - 1])
    return Name { spelling: grid.text_of(label[first..end + 1]), key: key_of(letters + inside) }
  }

  Name { spelling: inside, key }
}

// Returns where the colon is, if the opening bracket at `open` has letters before it, and a number
// and a colon after it, as in DO[1:Clamp].
fn start_of_comment(label: [Cell], open: Int) -> Int? {
  rest = label[open + 1..]
  size = try rest.find_where(cell => cell.symbol == ':' or punctuation_of(cell.symbol) is not none)
  is_comment = rest[size].symbol == ':'
    and start_of_letters(label[..open]) is not none
    and is_number(key_of(grid.text_of(rest[..size])))
  if is_comment { open + 1 + size } else { none }
}

// Returns where the run of letters A to Z that ends these cells begins. An invisible character
// doesn't break the run, and a letter with an accent does, however that was typed.
fn start_of_letters(cells: [Cell]) -> Int? {
  var start: Int? = none
  for at, cell in reverse cells {
    visible = cell.text.char_list().count(c => not unicode.is_default_ignorable(c))
    if visible == 0 { continue }
    if visible > 1 or cell.symbol.lower_ascii() is not 'a'..='z' { break }
    start = at
  }

  start
}

fn Resources.id_of(edit self, name: Name, place: Place) -> ResourceId {
  proved require not is_ditto(name.key)
  claim if fails reason {
    reason.place == place and is_bad_name(name.key, reason.problem)
  }

  if name.key.is_empty() { fail Refusal { place, problem: :missing_resource_name } }
  if @by_key.get(name.key) is some(known) { return known }
  if holds_ditto(name.key) { fail Refusal { place, problem: :ditto_in_name } }

  @names.push(name.spelling)
  id = ResourceId.at(@names, @names.size - 1)
  @by_key[name.key] = id
  id
}
