part of order

// A piece is only part of one that starts above it, and none starts above the node `highest`.
spec fn go_upward(pieces: [Piece], highest: Int) -> Bool {
  every at, piece in pieces {
    if piece.part_of is some(larger) { highest <= larger < at }
  }
}

// Each position is there once, and comes after those of all the nodes that lead to it.
spec fn is_downward(drawn: [Node], positions: [Int]) -> Bool {
  is_permutation(positions, range_list(0, drawn.size)) and every later in 0..positions.size {
    every earlier in 0..later {
      every wire: Wire {
        top_of(drawn, wire) != positions[later] or bottom_of(drawn, wire) != positions[earlier]
      }
    }
  }
}

proof fn stays_wired(drawn: [Node], positions: [Int], moved: [Node], at: Int) {
  require is_wired(drawn), is_downward(drawn, positions)
  require moved.size == positions.size, 0 <= at < moved.size
  require every index, position in positions {
    drawn.get(position) is some(node) and identical(node, moved[index])
  }

  claim is_wired_at(moved, at)

  prove every later in 0..positions.size {
    every earlier in 0..later { positions[earlier] != positions[later] }
  }

  prove is_wired_at(drawn, positions[at])
  prove every wire: Wire {
    if top_of(drawn, wire) >= 0 {
      0 <= top_of(moved, wire) < bottom_of(moved, wire)
        and positions[top_of(moved, wire)] == top_of(drawn, wire)
        and positions[bottom_of(moved, wire)] == bottom_of(drawn, wire)
    }
  } by {
    prove is_wired_at(drawn, top_of(drawn, wire))
    prove positions.has(top_of(drawn, wire)) and positions.has(bottom_of(drawn, wire))
    prove top_of(moved, wire) >= 0 and bottom_of(moved, wire) >= 0
    prove is_wired_at(drawn, positions[top_of(moved, wire)])
      and is_wired_at(drawn, positions[bottom_of(moved, wire)])
  }
}
