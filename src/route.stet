// Ties a chart's structure to its lines. A Route is a way to put lines together, end to end and
// side by side. Only claims and proofs use one, so none is ever built.
import ./block { Bars, Block }
import ./drawing { Kind, StepId }
import ./wiring { Node, Wire, bottom_of, top_of }

// A node is known by its position. `start` leads into the first one, and `end` out of the last step
// or a jump. `leaving` adds options that leave from the bar at a route's bottom.
pub spec type Route =
  | start
  | end(Int)
  | line(Wire)
  | series(upper: Route, node: Int, lower: Route)
  | beside(left: Route, right: Route)
  | leaving(upper: Route, options: Route)

pub spec fn top(nodes: [Node], route: Route) -> Int {
  match route {
    :start => -1
    :end(node) => node
    :line(wire) => top_of(nodes, wire)
    :series(first, _, _) | :beside(first, _) | :leaving(first, _) => top(nodes, first)
  }
}

pub spec fn bottom(nodes: [Node], route: Route) -> Int {
  match route {
    :start => 0
    :end(_) => nodes.size
    :line(wire) => bottom_of(nodes, wire)
    :series(_, _, last) | :beside(_, last) | :leaving(last, _) => bottom(nodes, last)
  }
}

pub spec fn kind_at(nodes: [Node], at: Int) -> Kind? {
  if nodes.get(at) is some(:bar(bar, _, _)) { bar.kind } else { none }
}

pub spec fn step_at(nodes: [Node], at: Int) -> StepId? {
  if nodes.get(at) is some(:step(id, _, _)) { id } else { none }
}

// The route's lines really do meet, and those that are side by side run between two bars of one
// kind, unless they're options that leave.
pub spec fn is_drawn(nodes: [Node], route: Route) -> Bool {
  claim if result { -1 <= top(nodes, route) < bottom(nodes, route) <= nodes.size }

  match route {
    :start => nodes.size > 0
    :end(node) => nodes.get(node) is some(:step(_, _, none))
    :line(wire) => 0 <= top_of(nodes, wire) < bottom_of(nodes, wire)
    :series(upper, node, lower) => is_drawn(nodes, upper)
      and is_drawn(nodes, lower)
      and bottom(nodes, upper) == node
      and top(nodes, lower) == node
    :beside(left, right) => is_drawn(nodes, left)
      and is_drawn(nodes, right)
      and top(nodes, left) == top(nodes, right)
      and bottom(nodes, left) == bottom(nodes, right)
      and can_run_between(nodes, top(nodes, left), bottom(nodes, left))
    :leaving(upper, options) => is_drawn(nodes, upper)
      and is_drawn(nodes, options)
      and top(nodes, options) == bottom(nodes, upper)
      and bottom(nodes, options) == nodes.size
      and kind_at(nodes, top(nodes, options)) is some(:choice)
  }
}

pub spec fn can_run_between(nodes: [Node], from: Int, to: Int) -> Bool {
  kind_at(nodes, from) is some(kind)
    and if to == nodes.size { kind is :choice } else { kind_at(nodes, to) == kind }
}

pub spec fn times_along(route: Route, wire: Wire) -> Int {
  claim result >= 0

  match route {
    :start | :end(_) => 0
    :line(found) => if found == wire { 1 } else { 0 }
    :series(one, _, other) | :beside(one, other) | :leaving(one, other) =>
      times_along(one, wire) + times_along(other, wire)
  }
}

// The nodes at a route's two ends don't count.
pub spec fn times_through(route: Route, at: Int) -> Int {
  claim result >= 0

  match route {
    :start | :end(_) | :line(_) => 0
    :series(upper, node, lower) =>
      times_through(upper, at) + (if node == at { 1 } else { 0 }) + times_through(lower, at)
    :beside(one, other) | :leaving(one, other) => times_through(one, at) + times_through(other, at)
  }
}

// The route has each of the chart's lines, steps and bars exactly once.
pub spec fn is_whole_chart(nodes: [Node], route: Route) -> Bool {
  is_drawn(nodes, route)
    and top(nodes, route) == -1
    and bottom(nodes, route) == nodes.size
    and (every wire: Wire {
      times_along(route, wire) == if top_of(nodes, wire) >= 0 { 1 } else { 0 }
    })
    and every at in 0..nodes.size { times_through(route, at) == 1 }
}

pub spec fn line_count(route: Route) -> Int {
  claim result >= 1

  match route {
    :start | :end(_) | :line(_) => 1
    :series(one, _, other) | :beside(one, other) | :leaving(one, other) =>
      line_count(one) + line_count(other)
  }
}

pub spec fn block_count(nodes: [Node], route: Route) -> Int {
  claim result >= 0

  match route {
    :start | :end(_) | :line(_) => 0
    :series(upper, node, lower) => block_count(nodes, upper)
      + (if step_at(nodes, node) is none { 0 } else { 1 })
      + block_count(nodes, lower)
    :beside(_, _) => 1
    :leaving(upper, _) => block_count(nodes, upper) + 1
  }
}

// The blocks are the route's steps and groups, in order, and each group has its own bars.
pub spec fn reads_as(nodes: [Node], route: Route, blocks: [Block]) -> Bool {
  decreases 2 * line_count(route)
  claim if result { blocks.size == block_count(nodes, route) }

  match route {
    :start | :end(_) | :line(_) => blocks.size == 0
    :series(upper, node, lower) => {
      cut = blocks.size - block_count(nodes, lower)
      cut >= 0 and reads_as(nodes, lower, blocks[cut..]) and match step_at(nodes, node) {
        some(id) => cut > 0
          and blocks[cut - 1] is :step(listed)
          and listed == id
          and reads_as(nodes, upper, blocks[..cut - 1])
        none => reads_as(nodes, upper, blocks[..cut])
      }
    }
    :leaving(upper, options) => blocks.last() is some(:leaving(fork, leaving))
      and nodes.get(top(nodes, options)) is some(:bar(split, _, _))
      and fork.split == split
      and reads_as_branches(nodes, options, leaving)
      and reads_as(nodes, upper, blocks[..blocks.size - 1])
    :beside(left, right) => blocks is [:group(bars, branches)]
      and are_ends(nodes, route, bars)
      and branches.last() is some(:sequence(last))
      and reads_as(nodes, right, last)
      and reads_as_branches(nodes, left, branches[..branches.size - 1])
  }
}

pub spec fn reads_as_branches(nodes: [Node], route: Route, branches: [Block]) -> Bool {
  decreases 2 * line_count(route) + 1

  some(:sequence(last)) = branches.last() else return false
  if branches.size == 1 { return reads_as(nodes, route, last) }
  route is :beside(left, right)
    and reads_as(nodes, right, last)
    and reads_as_branches(nodes, left, branches[..branches.size - 1])
}

pub spec fn are_ends(nodes: [Node], route: Route, bars: Bars) -> Bool {
  nodes.get(top(nodes, route)) is some(:bar(split, _, _))
    and nodes.get(bottom(nodes, route)) is some(:bar(join, _, _))
    and bars.split == split
    and bars.join == join
}

// The structure is what the chart's lines draw.
pub spec fn is_structure_of(nodes: [Node], whole: Block) -> Bool {
  whole is :sequence(blocks) and any route: Route {
    is_whole_chart(nodes, route) and reads_as(nodes, route, blocks)
  }
}
