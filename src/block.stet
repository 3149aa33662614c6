// A chart's nested structure.
import ./drawing { Drawing, Kind, StepId }
import ./refusal { Refusal }
import ./wiring { Bar }

// A `leaving` block has a choice's options that leave. Those that stay are the blocks after it in
// its sequence, which begin with a group if several stay. If every option leaves, one is still kept
// in those blocks, which then end in a jump.
pub type Block =
  | step(StepId)
  | sequence(List<Block>)
  | group(bars: Bars, branches: List<Block>)
  | leaving(fork: Fork, options: List<Block>)

// For each option that stays, `leaving_before` has how many of those that leave are to its left.
pub data Fork { split: Bar, leaving_before: List<Int> }

// The bar that starts a group's branches, and the one where they rejoin.
pub type Bars { pub readonly split: Bar, pub readonly join: Bar }
  claim @split.kind == @join.kind

// Every group gets its bars from here, so a mismatch can't become part of a Block.
pub fn Bars.new(split: Bar, join: Bar) -> Bars {
  claim fails == (split.kind != join.kind)
  claim if fails reason {
    reason.place == join.place and match reason.problem {
      :choice_closed_by_double_bar(place) => place == split.place and split.kind is :choice
      :parallel_closed_by_single_bar(place) => place == split.place and split.kind is :parallel
      else => false
    }
  }

  claim if succeeds { result.split == split and result.join == join }

  if split.kind != join.kind {
    fail Refusal {
      place: join.place,
      problem: match split.kind {
        :choice => :choice_closed_by_double_bar(split.place)
        :parallel => :parallel_closed_by_single_bar(split.place)
      },
    }
  }

  Bars { split, join }
}

pub fn Bars.kind(self) -> Kind { @split.kind }

pub fn ends_in_jump(chart: Drawing, parts: [Block]) -> Bool {
  parts.last() is some(:step(id)) and chart.steps[id].is_jump()
}

// How many times a step appears in a block, at any depth.
pub spec fn times_in(part: Block, id: StepId) -> Int {
  claim result >= 0

  match part {
    :step(found) => if found == id { 1 } else { 0 }
    :sequence(parts) | :group(_, parts) | :leaving(_, parts) =>
      parts.sum(inner => times_in(inner, id))
  }
}

// Returns the steps in a block, at any depth, in the outline's order.
pub fn Block.steps(self) -> List<StepId> {
  claim every id: StepId { result.count_of(id) == times_in(self, id) }

  var found = List<StepId>()
  add_steps(edit found, self)
  found
}

fn add_steps(edit found: List<StepId>, part: Block) {
  claim every id: StepId {
    found.count_of(id) == (old found).count_of(id) + times_in(part, id)
  }

  match part {
    :step(id) => found.push(id)
    :sequence(parts) | :group(_, parts) | :leaving(_, parts) => for at, inner in parts {
      invariant every id: StepId {
        found.count_of(id) == (old found).count_of(id) + parts[..at].sum(done => times_in(done, id))
      }

      add_steps(edit found, inner)
    }
  }
}
