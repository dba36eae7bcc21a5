// What a graph means. The proofs about findings are all stated in these terms.
//
// A value starts at a place and moves along flows. It leaves a routine only by the call that it
// came in by. The program is right if the values that meet at a match, in the same call and on one
// path, agree. It's strictly right if they agree whatever paths they came by. Summaries and paths
// are links that the program doesn't have, so no value takes one.
part meaning_paths

import ./graph { CallId, Graph, LinkId, LinkKind, NodeId }
import ./order { Order }
import ./pairs { Move, Pair }
import ./source { Span }

// An order for each unmarked place, and some statements and declarations to leave out.
pub spec data World { orders: List<Order>, dropped: Set<Span> }

// The calls that are under way, with the innermost on top.
pub spec type Calls = outside | inside(Calls, CallId?)

// A node holds an order during these calls.
pub spec data State { node: NodeId, order: Order, calls: Calls }

pub spec type Route = start(place: NodeId, Calls) | onward(Route, LinkId)

pub spec fn is_place(graph: Graph, node: NodeId) -> Bool {
  Int(node) < graph.nodes.size and graph.nodes[node].kind != :value
}

// A mark only counts if its declaration is kept.
pub spec fn order_of(graph: Graph, world: World, place: NodeId) -> Order {
  is_dropped = graph.places.get(place) is some(known) and world.dropped.has(known.declaration)
  if graph.nodes.get(Int(place))?.kind is some(:marked_place(mark)) and not is_dropped {
    return mark
  }

  world.orders.get(Int(place)) else :host
}

pub spec fn call_of(graph: Graph, id: LinkId) -> CallId? {
  match (try graph.sites.get(id)).role {
    :argument(call) | :outside_argument(call) | :result(call) => call
    else => none
  }
}

// Joins and outside callers aren't statements, so they can't be dropped.
pub spec fn is_kept(graph: Graph, world: World, id: LinkId) -> Bool {
  site = graph.sites.get(id) else return false
  Int(id) < graph.links.size and match site.role {
    :summary(_) | :path(_) => false
    :join(_) | :outside_argument(_) => true
    else => not world.dropped.has(site.statement)
  }
}

// Where a link takes a value, or none if the value can't take it.
pub spec fn moved(graph: Graph, state: State, id: LinkId) -> State? {
  link = try graph.links.get(Int(id))
  if link.from != state.node { return none }
  next = State { node: link.to, order: state.order.swapped(link.swap), calls: state.calls }
  match link.kind {
    :flow => next
    :enter => State { ..next, calls: :inside(state.calls, call_of(graph, id)) }
    :leave => {
      :inside(outer, call) = state.calls else return none
      if call == call_of(graph, id) { State { ..next, calls: outer } } else { none }
    }
    :must_match => none
  }
}

pub spec fn arrival(graph: Graph, world: World, route: Route) -> State? {
  match route {
    :start(place, calls) => {
      if not is_place(graph, place) { return none }
      State { node: place, order: order_of(graph, world, place), calls }
    }
    :onward(earlier, id) => {
      if not is_kept(graph, world, id) { return none }
      moved(graph, try arrival(graph, world, earlier), id)
    }
  }
}

pub spec fn occurs(graph: Graph, world: World, state: State) -> Bool {
  opaque
  any route: Route { arrival(graph, world, route) == state }
}

// Whether these two values meet at the ends of a match, in orders that it doesn't allow.
pub spec fn disagree(graph: Graph, world: World, id: LinkId, left: State, right: State) -> Bool {
  link = graph.links.get(Int(id)) else return false
  occurs(graph, world, left)
    and occurs(graph, world, right)
    and (left.node, right.node) == (link.from, link.to)
    and left.calls == right.calls
    and left.order.swapped(link.swap) != right.order
}

pub spec fn is_met(graph: Graph, world: World, id: LinkId) -> Bool {
  every left: State, right: State { not disagree(graph, world, id, left, right) }
}

pub spec fn is_strictly_right(graph: Graph, world: World) -> Bool {
  opaque
  every id: LinkId {
    if is_kept(graph, world, id) and graph.links[id].kind == :must_match {
      is_met(graph, world, id)
    }
  }
}

pub proof fn a_place_holds_its_order(graph: Graph, world: World, place: NodeId, calls: Calls) {
  require is_place(graph, place)
  claim occurs(graph, world, State { node: place, order: order_of(graph, world, place), calls })

  prove arrival(graph, world, :start(place, calls))
    == State { node: place, order: order_of(graph, world, place), calls }
}

pub proof fn a_value_moves_on(graph: Graph, world: World, state: State, id: LinkId) {
  require occurs(graph, world, state), is_kept(graph, world, id)
  claim if moved(graph, state, id) is some(next) { occurs(graph, world, next) }

  prove every route: Route {
    if arrival(graph, world, route) == state {
      arrival(graph, world, :onward(route, id)) == moved(graph, state, id)
    }
  }
}
