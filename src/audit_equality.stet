// Before a program passes, checks its equality tests too, even those between two parameters. They
// matter to arithmetic, since `equal(h.id, h.length)` may be all that makes `h.id` foreign.
part of audit

// Whether the program is right, except in a call that has an argument with several orders. There
// the two sides of a test may go together, as in `equal(x, x)`, which `is_met` can't see.
pub spec fn deserves_to_pass(graph: Graph, world: World) -> Bool {
  every id: LinkId, left: State, right: State {
    if is_kept(graph, world, id)
        and graph.links[id].kind == :must_match
        and disagree(graph, world, id, left, right) {
      has_mixed_argument(graph, world, left.calls)
    }
  }
}

spec fn has_mixed_argument(graph: Graph, world: World, calls: Calls) -> Bool {
  :inside(outer, call) = calls else return false
  has_mixed_argument(graph, world, outer) or any entry: LinkId, first: Order, second: Order {
    is_crossing(graph, entry, :enter, call)
      and first != second
      and occurs(graph, world, State { node: graph.links[entry].from, order: first, calls: outer })
      and occurs(graph, world, State { node: graph.links[entry].from, order: second, calls: outer })
  }
}

pub fn confirms_pass(graph: Graph, solution: Solution) -> Bool {
  proved require is_closed(graph, solution)
  claim if result { deserves_to_pass(graph, inferred_world(graph, solution)) }

  is_confirmed = graph.links.all(link => {
    link.kind != :must_match
      or link.is_split
      or is_settled(graph, solution, link.from, link.to, link.swap)
  }) and check_arguments(graph, solution)

  spec world = inferred_world(graph, solution)
  prove every id: LinkId, left: State, right: State {
    if is_confirmed
        and is_kept(graph, world, id)
        and graph.links[id].kind == :must_match
        and disagree(graph, world, id, left, right) {
      has_mixed_argument(graph, world, left.calls)
    }
  } by {
    settled_nodes_agree(graph, solution, left, right, graph.links[id].swap, left.calls)
  }

  is_confirmed
}

// Whether two nodes agree, provided that each call's arguments obey `parameter_matches`.
fn is_settled(graph: Graph, solution: Solution, left: NodeId, right: NodeId, swap: Order) -> Bool {
  agree(solution, left, right, swap) and graph.parameter_sources.of_node(left).all(first => {
    graph.parameter_sources.of_node(right).all(second => {
      between = first.swap.swapped(swap).swapped(second.swap)
      graph.parameter_matches.has(first.node, Tie { node: second.node, swap: between })
    })
  })
}

spec fn arguments_are_settled(graph: Graph, solution: Solution) -> Bool {
  every first: LinkId { settles_argument(graph, solution, first) }
}

spec fn settles_argument(graph: Graph, solution: Solution, first: LinkId) -> Bool {
  call = call_of(graph, first)
  every second: LinkId, swap: Order {
    if is_crossing(graph, first, :enter, call)
        and is_crossing(graph, second, :enter, call)
        and graph.parameter_matches.of_node(graph.links[first].to)
          .has(Tie { node: graph.links[second].to, swap }) {
      settles_pair(graph, solution, graph.links[first], graph.links[second], swap)
    }
  }
}

fn check_arguments(graph: Graph, solution: Solution) -> Bool {
  claim if result { arguments_are_settled(graph, solution) }

  entries = entries_of_calls(graph) else return false
  for at, first in graph.links {
    if first.kind != :enter { continue }
    call = graph.call_of(LinkId(at))
    is_obeyed = graph.parameter_matches.of_node(first.to).all(tie => {
      second = entries.get((call, tie.node)) else return true
      graph.links.get(Int(second)) is some(link)
        and settles_pair(graph, solution, first, link, tie.swap)
    })

    if not is_obeyed { return false }
  }

  true
}

// Returns none if a call has two arguments for one parameter.
fn entries_of_calls(graph: Graph) -> Map<(CallId, NodeId), LinkId>? {
  claim every id: LinkId {
    if result is some(found) and Int(id) < graph.links.size and graph.links[id].kind == :enter {
      call_of(graph, id) is some(call) and found.get((call, graph.links[id].to)) == id
    }
  }

  var found = Map<(CallId, NodeId), LinkId>()
  for at, link in graph.links {
    if link.kind != :enter { continue }
    if found.put((graph.call_of(LinkId(at)), link.to), LinkId(at)) is not none { return none }
  }

  found
}

fn settles_pair(graph: Graph, solution: Solution, first: Link, second: Link, swap: Order) -> Bool {
  between = first.swap.swapped(swap).swapped(second.swap)
  (first.from == second.from and between == :host)
    or graph.split_pairs.has(pairs.Pair { left: first.from, right: second.from, swap: between })
    or is_settled(graph, solution, first.from, second.from, between)
}

proof fn settled_nodes_agree(
  graph: Graph,
  solution: Solution,
  left: State,
  right: State,
  swap: Order,
  calls: Calls,
) {
  require is_closed(graph, solution), arguments_are_settled(graph, solution)
  require occurs(graph, inferred_world(graph, solution), left), left.calls == calls
  require occurs(graph, inferred_world(graph, solution), right), right.calls == calls
  require is_settled(graph, solution, left.node, right.node, swap)
  claim left.order.swapped(swap) == right.order
    or has_mixed_argument(graph, inferred_world(graph, solution), calls)

  every_state_is_known(graph, solution, left)
  every_state_is_known(graph, solution, right)
  :inside(outer, _) = calls else return

  // If both came in by the innermost call, the question is the same as one about its arguments.
  prove every first: LinkId, first_order: Order, second: LinkId, second_order: Order {
    if came_in_by(graph, solution, left, first, first_order)
        and came_in_by(graph, solution, right, second, second_order) {
      left.order.swapped(swap) == right.order
        or has_mixed_argument(graph, inferred_world(graph, solution), calls)
    }
  } by {
    spec (one, other) = (graph.links[first], graph.links[second])
    spec inner = first_order
      .swapped(one.swap)
      .swapped(left.order)
      .swapped(swap)
      .swapped(second_order.swapped(other.swap).swapped(right.order))
    prove graph.parameter_matches.has(one.to, Tie { node: other.to, swap: inner })
    prove settles_argument(graph, solution, first)
    prove settles_pair(graph, solution, one, other, inner)
    spec between = one.swap.swapped(inner).swapped(other.swap)
    prove (first_order.swapped(between) == second_order)
      == (left.order.swapped(swap) == right.order)
    if one.from != other.from or between != :host {
      settled_nodes_agree(
        graph,
        solution,
        State { node: one.from, order: first_order, calls: outer },
        State { node: other.from, order: second_order, calls: outer },
        between,
        outer,
      )
    }
  }
}
