// Why the audit's checks are enough: the solution knows of every state that occurs.
part of audit

// Either the node holds the order whoever the callers are, or it came in by the innermost call.
spec fn is_known(graph: Graph, solution: Solution, ties: ParameterTies, route: Route) -> Bool {
  world = inferred_world(graph, solution)
  state = arrival(graph, world, route) else return true
  entry = entry_of(graph, route) else return solution.holds(state.node, state.order, false)
  given = arrival(graph, world, entry.argument) else return false
  link = graph.links.get(Int(entry.link)) else return false
  tie = Tie { node: link.to, swap: given.order.swapped(link.swap).swapped(state.order) }
  solution.holds(state.node, state.order, true)
    and (link.kind, link.from) == (:enter, given.node)
    and state.calls == :inside(given.calls, call_of(graph, entry.link))
    and ties.sources.has(state.node, tie)
}

proof fn a_flow_stays_known(
  graph: Graph,
  solution: Solution,
  ties: ParameterTies,
  earlier: Route,
  id: LinkId,
) {
  require Int(id) < graph.links.size
    and graph.links[id].kind == :flow
    and follows_link(solution, ties, graph.links[id])
  require is_known(graph, solution, ties, earlier)
  claim is_known(graph, solution, ties, :onward(earlier, id))
}

proof fn an_exit_stays_known(
  graph: Graph,
  solution: Solution,
  ties: ParameterTies,
  earlier: Route,
  id: LinkId,
) {
  require is_closed(graph, solution, ties),
    Int(id) < graph.links.size and graph.links[id].kind == :leave
  require is_known(graph, solution, ties, earlier)
  require if entry_of(graph, earlier) is some(entry) {
    is_known(graph, solution, ties, entry.argument)
  }

  claim is_known(graph, solution, ties, :onward(earlier, id))

  spec world = inferred_world(graph, solution)
  if arrival(graph, world, :onward(earlier, id)) is some(next)
      and entry_of(graph, earlier) is some(entry)
      and arrival(graph, world, entry.argument) is some(given) {
    prove follows_call(solution, ties, graph.links[entry.link], graph.links[id])
    prove follows_flow(solution, ties, given.node, next.node, given.order.swapped(next.order))
    prove entry_of(graph, :onward(earlier, id)) == entry_of(graph, entry.argument)
  }
}

proof fn every_route_is_known(graph: Graph, solution: Solution, ties: ParameterTies, route: Route) {
  require is_closed(graph, solution, ties)
  decreases length(route)
  claim is_known(graph, solution, ties, route)

  if route is :onward(earlier, id) and graph.links.get(Int(id)) is some(link) {
    every_route_is_known(graph, solution, ties, earlier)

    // A link into a call needs no lemma.
    if link.kind == :flow { a_flow_stays_known(graph, solution, ties, earlier, id) }
    if link.kind == :leave {
      if entry_of(graph, earlier) is some(entry) {
        every_route_is_known(graph, solution, ties, entry.argument)
      }

      an_exit_stays_known(graph, solution, ties, earlier, id)
    }
  }
}

proof fn every_state_is_held(graph: Graph, solution: Solution, ties: ParameterTies, state: State) {
  require is_closed(graph, solution, ties), occurs(graph, inferred_world(graph, solution), state)
  claim is_held(graph, solution, state)

  prove every route: Route {
    if arrival(graph, inferred_world(graph, solution), route) == state {
      is_held(graph, solution, state)
    }
  } by {
    every_route_is_known(graph, solution, ties, route)
  }
}

// No argument reaches a place.
spec fn is_held(graph: Graph, solution: Solution, state: State) -> Bool {
  solution.holds(state.node, state.order, false)
    or (solution.holds(state.node, state.order, true) and not is_place(graph, state.node))
}

proof fn agreement_meets_a_place(
  graph: Graph,
  solution: Solution,
  ties: ParameterTies,
  id: LinkId,
) {
  require is_closed(graph, solution, ties),
    Int(id) < graph.links.size and is_place(graph, graph.links[id].to)
  require Int(id) < graph.links.size
    and agree(solution, graph.links[id].from, graph.links[id].to, graph.links[id].swap)
  claim is_met(graph, inferred_world(graph, solution), id)

  prove every state: State {
    if occurs(graph, inferred_world(graph, solution), state) { is_held(graph, solution, state) }
  } by {
    every_state_is_held(graph, solution, ties, state)
  }
}
