// Reads the grippers and fixtures that a step's label claims in brackets.
part rules/brackets

import ./grid { Cell }
import ./names { Name, is_ditto }
import ./refusal { Place, Refusal }
import ./resources { ResourceId, Resources, is_bad_name }
import ./signals { Signal }

// What's in a label's brackets. dittos.stet works out what a ditto stands for.
pub data Claimed { named: List<ResourceId>, has_ditto: Bool }

// Returns what a label claims, each resource once. A slip in the brackets is refused, since a claim
// that was passed over could hide a collision.
pub fn claimed_in(label: [Cell], edit known: Resources) -> Claimed {
  claim if fails reason {
    any at in 0..label.size { is_slip_at(label, at, reason) }
  }

  claim if succeeds {
    every at in 0..label.size { not is_unpaired(label, at) }
  }

  // Every name in brackets is claimed unless it's a ditto, and nothing else is.
  claim if succeeds {
    every end in 0..label.size {
      if ends_name(label, end) and not is_ditto_at(label, end) {
        any id in result.named { is_named_at(label, end, known, id) }
      }
    }
  }

  claim if succeeds {
    every id in result.named {
      any end in 0..label.size { is_named_at(label, end, known, id) }
    }
  }

  claim if succeeds {
    result.has_ditto == any end in 0..label.size { is_ditto_at(label, end) }
  }

  // A name means the same resource as it did in earlier labels.
  claim every key, id in old known.by_key { known.by_key.get(key) == id }

  var claimed = Set<ResourceId>(), has_ditto = false, open_bracket: Place? = none, name_start = 0
  var signal: Signal? = none
  spec var opened = 0
  for at, cell in label {
    invariant (open_bracket is not none) == in_brackets(label, at)
    invariant if open_bracket is some(bracket) {
      0 <= opened < at
        and label[opened].place == bracket
        and punctuation_of(label[opened].symbol) is some(:open)
        and is_closed(label, opened + 1) == is_closed(label, at)
    }

    invariant every done in 0..at {
      not is_unpaired(label, done) or (open_bracket is not none and done == opened)
    }

    invariant if open_bracket is not none { signal == signal_around(label, at) }
    invariant if open_bracket is not none { name_start == start_of_name(label, at) }
    invariant every end in 0..at {
      if ends_name(label, end) and not is_ditto_at(label, end) {
        any id in claimed { is_named_at(label, end, known, id) }
      }
    }

    invariant every id in claimed {
      any end in 0..at { is_named_at(label, end, known, id) }
    }

    invariant has_ditto == any end in 0..at { is_ditto_at(label, end) }

    place = cell.place
    match punctuation_of(cell.symbol) {
      some(:open) => {
        if open_bracket is some(earlier) {
          fail Refusal { place: earlier, problem: :unpaired_bracket }
        }

        open_bracket = place
        spec opened = at
        name_start = at + 1
        signal = signal_at(label, at)
      }
      some(:separator) if signal is not none => {}  // It's in the signal's comment.
      some(ending) if open_bracket is not none => {
        name = name_in(label, name_start, at, signal)
        if is_ditto(name.key) { has_ditto = true } else { claimed.add(known.id_of(name, place)) }
        if ending is :close { open_bracket = none }
        name_start = at + 1
      }
      some(:close) => fail Refusal { place, problem: :unpaired_bracket }
      some(:separator) | none => {}
    }
  }

  if open_bracket is some(place) { fail Refusal { place, problem: :unpaired_bracket } }
  Claimed { named: claimed.keys(), has_ditto }
}

type Punctuation = open | separator | close

table punctuation_of(symbol: Char) -> Punctuation? {
  '[' or '【' or '「' or '｢'        => :open
  ',' or '、' or '､' or '・' or '･' => :separator
  ']' or '】' or '」' or '｣'        => :close
  else                              => none
}

// Returns the signal that the opening bracket at `open` belongs to, even if it has no partner.
fn signal_at(label: [Cell], open: Int) -> Signal? {
  rest = label[open + 1..]
  size = rest.find_where(cell => punctuation_of(cell.symbol) is some(:open | :close)) else rest.size
  signals.find(label, open, open + 1 + size)
}

// Reads the name in `label[start..end]`, or the whole signal's, if that's in a signal's brackets.
fn name_in(label: [Cell], start: Int, end: Int, signal: Signal?) -> Name {
  if signal is some(found) { found.name(label, end) } else { Name(grid.text_of(label[start..end])) }
}
