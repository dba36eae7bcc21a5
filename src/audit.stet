// Checks that the summaries and the work list left nothing out, and proves what follows from that:
// a wrong order that can reach arithmetic or a store is flagged there, however far it has to go.
part audit_equality, audit_proofs, audit_splits

import ./graph { CallId, Graph, Link, LinkId, LinkKind, NodeId }
import ./meaning {
  Route, State, World, arrival, brings, call_of, differ_on_a_path, entry_of, is_kept, is_met,
  is_place, is_right, last_move, length, occurs,
}
import ./order { Order }
import ./pairs { Pair }
import ./solver { Solution }
import ./ties { ParameterTies, Tie }

// The whole program, with the orders that were inferred for its unmarked places.
pub spec fn inferred_world(graph: Graph, solution: Solution) -> World {
  World {
    orders: range_list(0, graph.nodes.size).map(at => inferred_order(solution, at)),
    dropped: Set(),
  }
}

spec fn inferred_order(solution: Solution, at: Int) -> Order {
  if not (0 <= at < 1 << 32) { return :host }
  Order.all.first_where(order => solution.holds(NodeId(at), order, false)) else :host
}

// Whether a wrong order can reach arithmetic, a comparison of sizes, a change of width, a store or
// outside code. Each of those is a match with a place, since `host_node` is one.
pub spec fn is_misused(graph: Graph, solution: Solution, id: LinkId) -> Bool {
  world = inferred_world(graph, solution)
  is_kept(graph, world, id)
    and graph.links[id].kind == :must_match
    and is_place(graph, graph.links[id].to)
    and not is_met(graph, world, id)
}

// `is_flagged` says which links have a finding.
pub fn flags_every_misuse(
  graph: Graph,
  solution: Solution,
  ties: ParameterTies,
  is_flagged: [Bool],
) -> Bool {
  require is_flagged.size == graph.links.size

  claim if result { is_closed(graph, solution, ties) }
  claim every id: LinkId {
    if result and is_misused(graph, solution, id) { is_flagged[Int(id)] }
  } by {
    if result and is_misused(graph, solution, id) and not is_flagged[Int(id)] {
      agreement_meets_a_place(graph, solution, ties, id)
    }
  }

  if not check_closed(graph, solution, ties) { return false }
  for at, link in graph.links {
    if link.kind != :must_match or is_flagged[at] { continue }
    if graph.sites[LinkId(at)].role is :path(_) { continue }
    if link.is_split and graph.nodes[link.to].kind == :value { continue }
    if not agree(solution, link.from, link.to, link.swap) { return false }
  }

  true
}

// What came in by one call isn't compared with what may have come in by another.
fn agree(solution: Solution, left: NodeId, right: NodeId, swap: Order) -> Bool {
  Order.all.all(order => {
    (is_own, is_passed) = (solution.holds(left, order, false), solution.holds(left, order, true))
    not (is_own or is_passed) or Order.all.all(other => {
      other == order.swapped(swap)
        or not (solution.holds(right, other, false)
          or (is_own and solution.holds(right, other, true)))
    })
  })
}

// Whether every order has gone as far as it can, with no help from the summaries.
pub spec fn is_closed(graph: Graph, solution: Solution, ties: ParameterTies) -> Bool {
  (every id: NodeId {
    if is_place(graph, id) { has_its_order(graph, solution, ties, id) }
  })
    and (every link in graph.links { follows_link(solution, ties, link) })
    and every entry: LinkId, exit: LinkId {
      if is_crossing(graph, entry, :enter, call_of(graph, exit))
          and is_crossing(graph, exit, :leave, call_of(graph, exit)) {
        follows_call(solution, ties, graph.links[entry], graph.links[exit])
      }
    }
}

spec fn is_crossing(graph: Graph, id: LinkId, kind: LinkKind, call: CallId?) -> Bool {
  Int(id) < graph.links.size and graph.links[id].kind == kind and call_of(graph, id) == call
}

fn check_closed(graph: Graph, solution: Solution, ties: ParameterTies) -> Bool {
  claim if result { is_closed(graph, solution, ties) }

  for id: NodeId, node in graph.nodes {
    if node.kind != :value and not has_its_order(graph, solution, ties, id) { return false }
  }

  if not graph.links.all(link => follows_link(solution, ties, link)) { return false }
  entries = entries_of_calls(graph) else return false
  for at, exit in graph.links {
    if exit.kind != :leave { continue }
    if not check_exit(graph, solution, ties, entries, LinkId(at)) { return false }
  }

  true
}

// A call may have many ways in and many ways out, so this only looks at those that are tied.
fn check_exit(
  graph: Graph,
  solution: Solution,
  ties: ParameterTies,
  entries: Entries,
  id: LinkId,
) -> Bool {
  require Int(id) < graph.links.size
  proved require has_every_entry(graph, entries)
  claim every entry: LinkId {
    if result and is_crossing(graph, entry, :enter, call_of(graph, id)) {
      follows_call(solution, ties, graph.links[entry], graph.links[id])
    }
  }

  (exit, call) = (graph.links[id], graph.call_of(id))
  ties.sources.of_node(exit.from).all(tie => {
    found = entries.get((call, tie.node)) else return true
    graph.links.get(Int(found)) is some(entry)
      and follows_way(solution, ties, entry, tie.swap, exit)
  })
}

// The link between each call and each parameter of its routine.
type Entries = Map<(CallId, NodeId), LinkId>

spec fn has_every_entry(graph: Graph, entries: Entries) -> Bool {
  every id: LinkId {
    if Int(id) < graph.links.size and graph.links[id].kind == :enter {
      call_of(graph, id) is some(call) and entries.get((call, graph.links[id].to)) == id
    }
  }
}

// Returns none if a call has two arguments for one parameter.
fn entries_of_calls(graph: Graph) -> Entries? {
  claim if result is some(found) { has_every_entry(graph, found) }

  var found = Map<(CallId, NodeId), LinkId>()
  for at, link in graph.links {
    if link.kind != :enter { continue }
    if found.put((graph.call_of(LinkId(at)), link.to), LinkId(at)) is not none { return none }
  }

  found
}

// A place is the same in every call, so no parameter reaches it.
fn has_its_order(graph: Graph, solution: Solution, ties: ParameterTies, place: NodeId) -> Bool {
  ties.sources.of_node(place).is_empty() and match graph.nodes.get(Int(place))?.kind {
    some(:marked_place(mark)) => solution.holds(place, mark, false)
    else => Order.all.any(order => solution.holds(place, order, false))
  }
}

fn follows_link(solution: Solution, ties: ParameterTies, link: Link) -> Bool {
  match link.kind {
    :flow => follows_flow(solution, ties, link.from, link.to, link.swap)
    :enter => ties.sources.has(link.to, Tie { node: link.to, swap: :host })
      and passes_on(solution, link.from, link.to, link.swap, false, true)
      and passes_on(solution, link.from, link.to, link.swap, true, true)
    :leave => passes_on(solution, link.from, link.to, link.swap, false, false)
    :must_match => true
  }
}

// Each way from a parameter to a result has to act as a flow in the caller.
spec fn follows_call(solution: Solution, ties: ParameterTies, entry: Link, exit: Link) -> Bool {
  every swap: Order {
    if ties.sources.has(exit.from, Tie { node: entry.to, swap }) {
      follows_way(solution, ties, entry, swap, exit)
    }
  }
}

fn follows_way(
  solution: Solution,
  ties: ParameterTies,
  entry: Link,
  swap: Order,
  exit: Link,
) -> Bool {
  follows_flow(solution, ties, entry.from, exit.to, entry.swap.swapped(swap).swapped(exit.swap))
}

fn follows_flow(
  solution: Solution,
  ties: ParameterTies,
  from: NodeId,
  to: NodeId,
  swap: Order,
) -> Bool {
  passes_on(solution, from, to, swap, false, false)
    and passes_on(solution, from, to, swap, true, true)
    and ties.sources.of_node(from).all(tie => {
      ties.sources.has(to, Tie { ..tie, swap: tie.swap.swapped(swap) })
    })
}

fn passes_on(
  solution: Solution,
  from: NodeId,
  to: NodeId,
  swap: Order,
  was_in_call: Bool,
  is_in_call: Bool,
) -> Bool {
  Order.all.all(order => {
    not solution.holds(from, order, was_in_call)
      or solution.holds(to, order.swapped(swap), is_in_call)
  })
}
