part of competition

// Two steps that each appear once are parted by just one group, which can't be of both kinds.
pub proof fn parallel_is_not_exclusive(part: Block, a: StepId, b: StepId) {
  require times_in(part, a) <= 1, times_in(part, b) <= 1
  require parted_by(part, :parallel, a, b)
  claim not is_exclusive(part, a, b) and a != b

  match part {
    :step(_) => {}
    :sequence(parts) | :group(_, parts) | :leaving(_, parts) => {
      in_one_part(parts, a)
      in_one_part(parts, b)
      prove every inner in parts {
        if parted_by(inner, :parallel, a, b) { times_in(inner, a) > 0 and times_in(inner, b) > 0 }
      } by {
        parted_steps_are_inside(inner, :parallel, a, b)
      }

      prove every inner in parts {
        if is_exclusive(inner, a, b) { times_in(inner, a) > 0 and times_in(inner, b) > 0 }
      }

      prove every inner in parts {
        if parted_by(inner, :parallel, a, b) { not is_exclusive(inner, a, b) and a != b }
      } by {
        parallel_is_not_exclusive(inner, a, b)
      }
    }
  }
}

proof fn parted_steps_are_inside(part: Block, kind: Kind, a: StepId, b: StepId) {
  claim if parted_by(part, kind, a, b) { times_in(part, a) > 0 and times_in(part, b) > 0 }

  match part {
    :step(_) => {}
    :sequence(parts) | :group(_, parts) | :leaving(_, parts) => {
      prove every inner in parts {
        if parted_by(inner, kind, a, b) { times_in(inner, a) > 0 and times_in(inner, b) > 0 }
      } by {
        parted_steps_are_inside(inner, kind, a, b)
      }
    }
  }
}

proof fn in_one_part(parts: [Block], id: StepId) {
  require parts.sum(each => times_in(each, id)) <= 1
  claim every inner in parts { times_in(inner, id) <= 1 }
  claim every i in 0..parts.size {
    every j in 0..i { times_in(parts[i], id) == 0 or times_in(parts[j], id) == 0 }
  }
}
