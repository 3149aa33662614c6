// Counts the steps that are listed, and measures what is left, so that the listing ends.
part of outline

spec fn size_of(part: Block) -> Int {
  claim result > 0

  match part {
    :step(_) => 1
    :sequence(parts) | :group(_, parts) | :leaving(_, parts) =>
      1 + parts.sum(inner => size_of(inner))
  }
}

spec fn size_of_all(parts: [Block]) -> Int { parts.sum(inner => size_of(inner)) }

spec fn Branch.blocks(self) -> [Block] {
  match self {
    :holds(parts) => parts
    :carry_on => []
  }
}

spec fn times_among(branches: [Branch], id: StepId) -> Int {
  branches.sum(branch => times_in_all(branch.blocks(), id))
}

spec fn size_among(branches: [Branch]) -> Int {
  branches.sum(branch => size_of_all(branch.blocks()))
}

// The branches hold just what the `others` do, and these blocks.
spec fn hold_just(branches: [Branch], others: [Branch], parts: [Block]) -> Bool {
  size_among(branches) == size_among(others) + size_of_all(parts) and every id: StepId {
    times_among(branches, id) == times_among(others, id) + times_in_all(parts, id)
  }
}
