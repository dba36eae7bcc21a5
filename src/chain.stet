// A chain is the evidence for a contradiction. This module checks one without trusting the solver,
// and proves that a chain which passes leaves no way to give the values their orders.
part chain_statements, chain_summaries

import ./graph { BodyId, Graph, Link, LinkId, NodeId, Path, Step, Summary }
import ./meaning {
  Calls, State, World, is_met, is_place, is_strictly_right, moved, occurs, order_of,
}
import ./order { Order }
import ./source { Span }

// Steps that lead from a place, which is taken to have `order`, to a node that then holds an order.
pub data Trail { start: NodeId, order: Order, steps: List<Step> }

// Two trails that reach the two ends of a match with orders that disagree.
pub data Chain { left: Trail, link: LinkId, right: Trail }

// What a link says, even if it's a summary: a flow passes values on, and a match is met.
spec fn obeys(graph: Graph, world: World, id: LinkId) -> Bool {
  link = graph.links.get(Int(id)) else return false
  if link.kind == :must_match { return is_met(graph, world, id) }
  every state: State {
    if occurs(graph, world, state) and moved(graph, state, id) is some(next) {
      occurs(graph, world, next)
    }
  }
}

// Whether the world agrees with the trail's own links and its first mark.
spec fn obeys_trail(graph: Graph, world: World, trail: Trail) -> Bool {
  is_place(graph, trail.start)
    and (if graph.nodes[trail.start].kind is :marked_place(mark) {
      order_of(graph, world, trail.start) == mark
    })
    and every step in trail.steps { obeys(graph, world, step.link) }
}

// Whether the chain leads from places, and no world obeys all of it.
pub spec fn is_forced(graph: Graph, chain: Chain) -> Bool {
  is_place(graph, chain.left.start) and is_place(graph, chain.right.start) and every world: World {
    not (obeys_trail(graph, world, chain.left)
      and obeys_trail(graph, world, chain.right)
      and obeys(graph, world, chain.link))
  }
}

pub fn forces_contradiction(graph: Graph, chain: Chain) -> Bool {
  claim if result { is_forced(graph, chain) }

  link = graph.links[chain.link]
  left = follow(graph, chain.left) else return false
  right = follow(graph, chain.right) else return false
  are_marked = starts_at_mark(graph, chain.left) and starts_at_mark(graph, chain.right)
  share_start = chain.left.start == chain.right.start
    and chain.left.order == chain.right.order
    and graph.nodes[chain.left.start].kind == :unmarked_place

  (are_marked or share_start)
    and link.kind == :must_match
    and not (left.is_in_call and right.is_in_call)
    and (left.node, right.node) == (link.from, link.to)
    and left.order.swapped(link.swap) != right.order
}

fn starts_at_mark(graph: Graph, trail: Trail) -> Bool {
  graph.nodes[trail.start].kind == :marked_place(trail.order)
}

// A point on a trail, where the node either holds the order, or may hold no other. A trail that has
// gone into a call can't come out again, since it might come out in another call.
data Position { node: NodeId, order: Order, is_need: Bool, is_in_call: Bool = false }

// `shift` is how far the order of the trail's start is from what the trail took it to be.
spec fn is_true_in(
  graph: Graph,
  world: World,
  position: Position,
  shift: Order,
  calls: Calls,
) -> Bool {
  state = State { node: position.node, order: position.order.swapped(shift), calls }
  if not position.is_need { return occurs(graph, world, state) }
  every order: Order {
    if occurs(graph, world, State { ..state, order }) { order == state.order }
  }
}

// What's true outside a call is true whoever the callers are. Inside, it's only true of some.
spec fn is_true(graph: Graph, world: World, position: Position, shift: Order) -> Bool {
  if position.is_in_call {
    any calls: Calls { is_true_in(graph, world, position, shift, calls) }
  } else {
    every calls: Calls { is_true_in(graph, world, position, shift, calls) }
  }
}

spec fn shift_of(graph: Graph, world: World, trail: Trail) -> Order {
  trail.order.swapped(order_of(graph, world, trail.start))
}

// Returns where the trail ends, or none if one of its steps doesn't follow from the one before.
fn follow(graph: Graph, trail: Trail) -> Position? {
  claim if result is some(end) { not end.is_need }
  claim every world: World {
    if result is some(end) and obeys_trail(graph, world, trail) {
      is_true(graph, world, end, shift_of(graph, world, trail))
    }
  }

  var position = Position { node: trail.start, order: trail.order, is_need: false }
  prove every world: World, calls: Calls {
    if is_place(graph, trail.start) {
      is_true_in(graph, world, position, shift_of(graph, world, trail), calls)
    }
  } by {
    meaning.a_place_holds_its_order(graph, world, trail.start, calls)
  }

  for step in trail.steps {
    // Whatever order the start really has, every later order is off by the same amount.
    invariant every world: World {
      if obeys_trail(graph, world, trail) {
        is_true(graph, world, position, shift_of(graph, world, trail))
      }
    }

    position = try advance(graph, position, step)
  }

  if position.is_need { none } else { position }
}

fn advance(graph: Graph, position: Position, step: Step) -> Position? {
  claim every world: World, shift: Order {
    if result is some(next)
        and is_true(graph, world, position, shift)
        and obeys(graph, world, step.link) {
      is_true(graph, world, next, shift)
    }
  }

  link = graph.links[step.link]
  next = try cross(link, position, step.is_forward)
  goes_in = link.kind == if step.is_forward { :enter } else { :leave }
  comes_out = link.kind == if step.is_forward { :leave } else { :enter }
  if comes_out and position.is_in_call { return none }

  prove every world: World, shift: Order, calls: Calls {
    if obeys(graph, world, step.link) {
      if is_true_in(
        graph,
        world,
        position,
        shift,
        calls_at(graph, step.link, not step.is_forward, calls),
      ) {
        is_true_in(graph, world, next, shift, calls_at(graph, step.link, step.is_forward, calls))
      }
    }
  } by {
    crossing_keeps_truth(graph, world, position, step, shift, calls)
  }

  // A place has just one order, so it holds the one that's needed of it, in every call.
  if next.is_need and graph.nodes[next.node].kind != :value {
    prove every world: World, calls: Calls {
      occurs(graph, world, State {
        node: next.node,
        order: order_of(graph, world, next.node),
        calls,
      })
    } by {
      meaning.a_place_holds_its_order(graph, world, next.node, calls)
    }

    return Position { node: next.node, order: next.order, is_need: false }
  }

  Position { ..next, is_in_call: position.is_in_call or goes_in }
}

// What's held goes forward along a flow, and what's needed goes back. A match turns one into the
// other.
fn cross(link: Link, position: Position, is_forward: Bool) -> Position? {
  follows = match link.kind {
    :flow | :enter | :leave => position.is_need != is_forward
    :must_match => not position.is_need
  }

  if not follows or link.end(not is_forward) != position.node { return none }
  Position {
    node: link.end(is_forward),
    order: position.order.swapped(link.swap),
    is_need: position.is_need or link.kind == :must_match,
  }
}

// The calls at one end of a link, if these are the ones around its statement.
spec fn calls_at(graph: Graph, id: LinkId, is_to: Bool, calls: Calls) -> Calls {
  is_inner = graph.links.get(Int(id)) is some(link)
    and link.kind == if is_to { :enter } else { :leave }
  if is_inner { :inside(calls, meaning.call_of(graph, id)) } else { calls }
}

proof fn crossing_keeps_truth(
  graph: Graph,
  world: World,
  position: Position,
  step: Step,
  shift: Order,
  calls: Calls,
) {
  require obeys(graph, world, step.link)

  spec before = calls_at(graph, step.link, not step.is_forward, calls)
  spec after = calls_at(graph, step.link, step.is_forward, calls)
  claim if cross(graph.links[step.link], position, step.is_forward) is some(next)
      and is_true_in(graph, world, position, shift, before) {
    is_true_in(graph, world, next, shift, after)
  }
}
