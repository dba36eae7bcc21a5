// Why the audit's checks are enough: the solution knows of every state that occurs.
part of audit

// Either the node holds the order whoever the callers are, or it came in by the innermost call.
spec fn is_known(
  graph: Graph,
  solution: Solution,
  node: NodeId,
  order: Order,
  calls: Calls,
) -> Bool {
  if solution.holds(node, order, false) { return true }
  :inside(outer, _) = calls else return false
  solution.holds(node, order, true) and any entry: LinkId, given: Order {
    came_in_by(graph, solution, State { node, order, calls }, entry, given)
      and is_known(graph, solution, graph.links[entry].from, given, outer)
  }
}

// Whether an argument in the order `given` leads to this state, by way of the link `entry`.
spec fn came_in_by(
  graph: Graph,
  solution: Solution,
  state: State,
  entry: LinkId,
  given: Order,
) -> Bool {
  :inside(outer, call) = state.calls else return false
  if not is_crossing(graph, entry, :enter, call) { return false }
  link = graph.links[entry]
  tie = Tie { node: link.to, swap: given.swapped(link.swap).swapped(state.order) }
  graph.parameter_sources.has(state.node, tie)
    and occurs(graph, inferred_world(graph, solution), State {
      node: link.from,
      order: given,
      calls: outer,
    })
}

proof fn a_flow_stays_known(
  graph: Graph,
  solution: Solution,
  state: State,
  to: NodeId,
  swap: Order,
) {
  require follows_flow(graph, solution, state.node, to, swap)
  require is_known(graph, solution, state.node, state.order, state.calls)
  claim is_known(graph, solution, to, state.order.swapped(swap), state.calls)

  prove every entry: LinkId, given: Order {
    if came_in_by(graph, solution, state, entry, given) {
      came_in_by(
        graph,
        solution,
        State { node: to, order: state.order.swapped(swap), calls: state.calls },
        entry,
        given,
      )
    }
  }
}

proof fn an_entry_stays_known(graph: Graph, solution: Solution, state: State, id: LinkId) {
  require Int(id) < graph.links.size
    and graph.links[id].kind == :enter
    and follows_link(graph, solution, graph.links[id])
  require occurs(graph, inferred_world(graph, solution), state)
  require is_known(graph, solution, state.node, state.order, state.calls)
  claim if meaning.moved(graph, state, id) is some(next) {
    is_known(graph, solution, next.node, next.order, next.calls)
  }

  if meaning.moved(graph, state, id) is some(next) {
    prove came_in_by(graph, solution, next, id, state.order)
  }
}

proof fn an_exit_stays_known(graph: Graph, solution: Solution, state: State, id: LinkId) {
  require is_closed(graph, solution), Int(id) < graph.links.size and graph.links[id].kind == :leave
  require is_known(graph, solution, state.node, state.order, state.calls)
  claim if meaning.moved(graph, state, id) is some(next) {
    is_known(graph, solution, next.node, next.order, next.calls)
  }

  if meaning.moved(graph, state, id) is some(next) {
    prove every entry: LinkId, given: Order {
      if came_in_by(graph, solution, state, entry, given)
          and is_known(graph, solution, graph.links[entry].from, given, next.calls) {
        is_known(graph, solution, next.node, next.order, next.calls)
      }
    } by {
      prove follows_call(graph, solution, graph.links[entry], graph.links[id])
      a_flow_stays_known(
        graph,
        solution,
        State { node: graph.links[entry].from, order: given, calls: next.calls },
        next.node,
        given.swapped(next.order),
      )
    }
  }
}

proof fn every_arrival_is_known(graph: Graph, solution: Solution, route: Route) {
  require is_closed(graph, solution)
  claim if arrival(graph, inferred_world(graph, solution), route) is some(state) {
    is_known(graph, solution, state.node, state.order, state.calls)
  }

  spec world = inferred_world(graph, solution)
  if route is :onward(earlier, id)
      and is_kept(graph, world, id)
      and arrival(graph, world, earlier) is some(state) {
    every_arrival_is_known(graph, solution, earlier)
    spec link = graph.links[id]
    if link.from == state.node {
      if link.kind == :flow {
        a_flow_stays_known(graph, solution, state, link.to, link.swap)
      }

      if link.kind == :enter { an_entry_stays_known(graph, solution, state, id) }
      if link.kind == :leave { an_exit_stays_known(graph, solution, state, id) }
    }
  }
}

proof fn every_state_is_known(graph: Graph, solution: Solution, state: State) {
  require is_closed(graph, solution), occurs(graph, inferred_world(graph, solution), state)
  claim is_known(graph, solution, state.node, state.order, state.calls)

  prove every route: Route {
    if arrival(graph, inferred_world(graph, solution), route) == state {
      is_known(graph, solution, state.node, state.order, state.calls)
    }
  } by {
    every_arrival_is_known(graph, solution, route)
  }
}

proof fn agreement_meets_a_place(graph: Graph, solution: Solution, id: LinkId) {
  require is_closed(graph, solution),
    Int(id) < graph.links.size and is_place(graph, graph.links[id].to)
  require Int(id) < graph.links.size
    and agree(solution, graph.links[id].from, graph.links[id].to, graph.links[id].swap)
  claim is_met(graph, inferred_world(graph, solution), id)

  prove every state: State {
    if occurs(graph, inferred_world(graph, solution), state) {
      is_known(graph, solution, state.node, state.order, state.calls)
    }
  } by {
    every_state_is_known(graph, solution, state)
  }
}
