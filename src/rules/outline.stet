// Says what an outline lists.
part of outline

pub spec fn times_listed(outline: [Entry], id: StepId) -> Int {
  outline.count(entry => entry.item is :step(listed) and listed == id)
}

spec fn times_in_all(parts: [Block], id: StepId) -> Int { parts.sum(part => times_in(part, id)) }
