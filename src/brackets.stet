// Reads the grippers and fixtures that a step's label claims in brackets.
part rules/brackets

import unicode
import ./grid { Cell }
import ./names { Name, is_ditto, is_number, key_of }
import ./refusal { Place, Refusal }
import ./resources { ResourceId, Resources, is_bad_name }

// What's in a label's brackets. dittos.stet works out what a ditto stands for.
pub data Claimed { named: List<ResourceId>, has_ditto: Bool }

// Returns what a label claims, each resource once. A slip in the brackets is refused, since a claim
// that was passed over could hide a collision.
pub fn claimed_in(label: [Cell], edit known: Resources) -> Claimed {
  claim if fails reason {
    any at in 0..label.size { is_slip_at(label, at, reason) }
  }

  claim if succeeds {
    every at in 0..label.size { not is_unpaired(label, at) }
  }

  // Every name in brackets is claimed unless it's a ditto, and nothing else is.
  claim if succeeds {
    every end in 0..label.size {
      if ends_name(label, end) and not is_ditto_at(label, end) {
        any id in result.named { is_named_at(label, end, known, id) }
      }
    }
  }

  claim if succeeds {
    every id in result.named {
      any end in 0..label.size { is_named_at(label, end, known, id) }
    }
  }

  claim if succeeds {
    result.has_ditto == any end in 0..label.size { is_ditto_at(label, end) }
  }

  // A name means the same resource as it did in earlier labels.
  claim every key, id in old known.by_key { known.by_key.get(key) == id }

  var claimed = Set<ResourceId>(), has_ditto = false, open_bracket: Place? = none, name_start = 0
  var has_comment = false
  spec var opened = 0
  for at, cell in label {
    invariant (open_bracket is not none) == in_brackets(label, at)
    invariant if open_bracket is some(bracket) {
      0 <= opened < at
        and label[opened].place == bracket
        and punctuation_of(label[opened].symbol) is some(:open)
        and is_closed(label, opened + 1) == is_closed(label, at)
    }

    invariant every done in 0..at {
      not is_unpaired(label, done) or (open_bracket is not none and done == opened)
    }

    invariant if open_bracket is not none { has_comment == in_commented_signal(label, at) }
    invariant if open_bracket is not none { name_start == start_of_name(label, at) }
    invariant every end in 0..at {
      if ends_name(label, end) and not is_ditto_at(label, end) {
        any id in claimed { is_named_at(label, end, known, id) }
      }
    }

    invariant every id in claimed {
      any end in 0..at { is_named_at(label, end, known, id) }
    }

    invariant has_ditto == any end in 0..at { is_ditto_at(label, end) }

    place = cell.place
    match punctuation_of(cell.symbol) {
      some(:open) => {
        if open_bracket is some(earlier) {
          fail Refusal { place: earlier, problem: :unpaired_bracket }
        }

        open_bracket = place
        spec opened = at
        name_start = at + 1
        has_comment = start_of_comment(label, at) is not none
      }
      some(:comma) if has_comment => {}
      some(ending) if open_bracket is not none => {
        name = name_at(label, name_start, at)
        if is_ditto(name.key) { has_ditto = true } else { claimed.add(known.id_of(name, place)) }
        if ending is :close { open_bracket = none }
        name_start = at + 1
      }
      some(:close) => fail Refusal { place, problem: :unpaired_bracket }
      some(:comma) | none => {}
    }
  }

  if open_bracket is some(place) { fail Refusal { place, problem: :unpaired_bracket } }
  Claimed { named: claimed.keys(), has_ditto }
}

type Punctuation = open | comma | close

table punctuation_of(symbol: Char) -> Punctuation? {
  '[' or '【' or '「' or '｢'        => :open
  ',' or '、' or '､' or '・' or '･' => :comma
  ']' or '】' or '」' or '｣'        => :close
  else                              => none
}

// Reads the name in `label[start..end]`, which has a bracket or a comma on each side. A number
// that's alone in its brackets takes in the letters before them, so DO[1] is [DO 1]. A comment
// after it is only part of the spelling.
fn name_at(label: [Cell], start: Int, end: Int) -> Name {
  is_alone = punctuation_of(label[start - 1].symbol) is some(:open)
    and punctuation_of(label[end].symbol) is some(:close)
  colon = if is_alone { start_of_comment(label, start - 1) } else { none }
  inside = grid.text_of(label[start..colon else end])
  key = key_of(inside)
  if is_alone and is_number(key) and start_of_letters(label[..start - 1]) is some(first) {
    letters = grid.text_of(label[first..start - 1])
    return Name { spelling: grid.text_of(label[first..end + 1]), key: key_of(letters + inside) }
  }

  Name { spelling: inside, key }
}

// Returns where the colon is, if the opening bracket at `open` has letters before it, and a number
// and a colon after it, as in DO[1:Clamp].
fn start_of_comment(label: [Cell], open: Int) -> Int? {
  rest = label[open + 1..]
  size = try rest.find_where(cell => cell.symbol == ':' or punctuation_of(cell.symbol) is not none)
  is_comment = rest[size].symbol == ':'
    and start_of_letters(label[..open]) is not none
    and is_number(key_of(grid.text_of(rest[..size])))
  if is_comment { open + 1 + size } else { none }
}

// Returns where the run of letters A to Z that ends these cells begins. An invisible character
// doesn't break the run, and a letter with an accent does, however that was typed.
fn start_of_letters(cells: [Cell]) -> Int? {
  var start: Int? = none
  for at, cell in reverse cells {
    visible = cell.text.char_list().count(c => not unicode.is_default_ignorable(c))
    if visible == 0 { continue }
    if visible > 1 or cell.symbol.lower_ascii() is not 'a'..='z' { break }
    start = at
  }

  start
}
