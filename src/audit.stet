// Checks that the work list left nothing out, and proves what follows from that: a foreign order
// that can reach arithmetic from a marked place is flagged there, however far it has to go.
import ./graph { Graph, Link, LinkId, NodeId, host_node }
import ./order { Order }
import ./solver { Solution }

spec data Arrival { node: NodeId, order: Order, is_in_call: Bool }

// Where a marked place's value is after these flows, or none if it can't take them. Once it has
// gone into a call it doesn't come out, since a summary stands for that.
spec fn arrival(graph: Graph, start: NodeId, route: [LinkId]) -> Arrival? {
  last = route.last() else {
    if Int(start) >= graph.nodes.size { return none }
    :marked_place(order) = graph.nodes[start].kind else return none
    return Arrival { node: start, order, is_in_call: false }
  }

  before = try arrival(graph, start, route[..route.size - 1])
  link = try graph.links.get(Int(last))
  if link.from != before.node or link.kind == :must_match { return none }
  if link.kind == :leave and before.is_in_call { return none }
  Arrival {
    node: link.to,
    order: before.order.swapped(link.swap),
    is_in_call: before.is_in_call or link.kind == :enter,
  }
}

// `is_flagged` says which links have a finding.
pub fn flags_all_arithmetic(graph: Graph, solution: Solution, is_flagged: [Bool]) -> Bool {
  require is_flagged.size == graph.links.size

  claim every start: NodeId, route: [LinkId], use: LinkId {
    if result
        and arrival(graph, start, route) is some(value)
        and graph.links.get(Int(use)) is some(link)
        and link.kind == :must_match
        and (link.from, link.to) == (value.node, host_node)
        and value.order.swapped(link.swap) != :host {
      is_flagged[Int(use)]
    }
  } by {
    if result { every_arrival_is_held(graph, solution, start, route) }
  }

  if not is_closed(graph, solution) { return false }
  for at, link in graph.links {
    if not is_flagged[at] and misses_host_order(solution, link) { return false }
  }

  true
}

fn misses_host_order(solution: Solution, link: Link) -> Bool {
  link.kind == :must_match and link.to == host_node and Order.all.any(order => {
    order != link.swap
      and (solution.holds(link.from, order, false) or solution.holds(link.from, order, true))
  })
}

fn is_closed(graph: Graph, solution: Solution) -> Bool {
  for id: NodeId, node in graph.nodes {
    if node.kind is :marked_place(order) and not solution.holds(id, order, false) { return false }
  }

  graph.links.all(link => link.kind == :must_match or passes_on(solution, link))
}

fn passes_on(solution: Solution, link: Link) -> Bool {
  Order.all.all(order => {
    after = order.swapped(link.swap)
    (not solution.holds(link.from, order, false)
        or solution.holds(link.to, after, link.kind == :enter))
      and (not solution.holds(link.from, order, true)
        or link.kind == :leave
        or solution.holds(link.to, after, true))
  })
}

proof fn every_arrival_is_held(graph: Graph, solution: Solution, start: NodeId, route: [LinkId]) {
  require is_closed(graph, solution)
  claim if arrival(graph, start, route) is some(value) {
    solution.holds(value.node, value.order, value.is_in_call)
  }

  if route.size > 0 {
    every_arrival_is_held(graph, solution, start, route[..route.size - 1])
  }
}
