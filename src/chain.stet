// A chain is the evidence for a contradiction. This module checks one without trusting the solver,
// and proves that a chain which passes leaves no way to give the values their orders.
import ./graph { Graph, Link, LinkId, NodeId, Step }
import ./order { Order }

// Steps that lead from a place, which is taken to have `order`, to a node that then holds an order.
pub data Trail { start: NodeId, order: Order, steps: List<Step> }

// Two trails that reach the two ends of a match with orders that disagree.
pub data Chain { left: Trail, link: LinkId, right: Trail }

// Which orders each node can hold when the program runs.
type World = Set<(NodeId, Order)>

// What a statement means: a flow passes on every order, and a match allows only one.
spec fn obeys(world: World, link: Link) -> Bool {
  match link.kind {
    :flow | :enter | :leave => every order: Order {
      if world.has((link.from, order)) { world.has((link.to, order.swapped(link.swap))) }
    }
    :must_match => every first: Order, second: Order {
      if world.has((link.from, first)) and world.has((link.to, second)) {
        first.swapped(link.swap) == second
      }
    }
  }
}

// Whether the world agrees with the trail's own links and its first mark. All that it asks of the
// rest of the program is that each place has some order.
spec fn obeys_trail(world: World, graph: Graph, trail: Trail) -> Bool {
  places_have_orders(world, graph)
    and Int(trail.start) < graph.nodes.size
    and (if graph.nodes[trail.start].kind is :marked_place(mark) { world.has((trail.start, mark)) })
    and every step in trail.steps {
      Int(step.link) < graph.links.size and obeys(world, graph.links[step.link])
    }
}

spec fn places_have_orders(world: World, graph: Graph) -> Bool {
  every id: NodeId {
    if Int(id) < graph.nodes.size and graph.nodes[id].kind != :value {
      any order: Order { world.has((id, order)) }
    }
  }
}

pub fn forces_contradiction(graph: Graph, chain: Chain) -> Bool {
  claim every world: World {
    if result {
      not (obeys_trail(world, graph, chain.left)
        and obeys_trail(world, graph, chain.right)
        and obeys(world, graph.links[chain.link]))
    }
  }

  link = graph.links[chain.link]
  left = follow(graph, chain.left) else return false
  right = follow(graph, chain.right) else return false
  are_marked = starts_at_mark(graph, chain.left) and starts_at_mark(graph, chain.right)
  share_start = chain.left.start == chain.right.start
    and chain.left.order == chain.right.order
    and graph.nodes[chain.left.start].kind == :unmarked_place

  (are_marked or share_start)
    and link.kind == :must_match
    and not (left.is_in_call and right.is_in_call)
    and (left.node, right.node) == (link.from, link.to)
    and left.order.swapped(link.swap) != right.order
}

fn starts_at_mark(graph: Graph, trail: Trail) -> Bool {
  graph.nodes[trail.start].kind == :marked_place(trail.order)
}

// A point on a trail, where the node either holds the order, or may hold no other. A trail that has
// gone into a call can't come out again, since it might come out in another call.
data Position { node: NodeId, order: Order, is_need: Bool, is_in_call: Bool = false }

// `shift` is how far the order of the trail's start is from what the trail took it to be.
spec fn is_true(world: World, position: Position, shift: Order) -> Bool {
  order = position.order.swapped(shift)
  if position.is_need {
    every other: Order {
      if world.has((position.node, other)) { other == order }
    }
  } else {
    world.has((position.node, order))
  }
}

// Returns where the trail ends, or none if one of its steps doesn't follow from the one before.
fn follow(graph: Graph, trail: Trail) -> Position? {
  claim every world: World, shift: Order {
    if result is some(end)
        and obeys_trail(world, graph, trail)
        and world.has((trail.start, trail.order.swapped(shift))) {
      world.has((end.node, end.order.swapped(shift)))
    }
  }

  var position = Position { node: trail.start, order: trail.order, is_need: false }
  for step in trail.steps {
    invariant every world: World, shift: Order {
      if obeys_trail(world, graph, trail) and world.has((trail.start, trail.order.swapped(shift))) {
        is_true(world, position, shift)
      }
    }

    position = try advance(graph, position, step)
  }

  if position.is_need { none } else { position }
}

fn advance(graph: Graph, position: Position, step: Step) -> Position? {
  claim every world: World, shift: Order {
    if result is some(next)
        and is_true(world, position, shift)
        and obeys(world, graph.links[step.link])
        and places_have_orders(world, graph) {
      is_true(world, next, shift)
    }
  }

  link = graph.links[step.link]
  follows = match link.kind {
    :flow | :enter | :leave => position.is_need != step.is_forward
    :must_match => not position.is_need
  }

  if not follows or link.end(not step.is_forward) != position.node { return none }

  goes_in = link.kind == if step.is_forward { :enter } else { :leave }
  comes_out = link.kind == if step.is_forward { :leave } else { :enter }
  if comes_out and position.is_in_call { return none }

  // A place has to have some order, so it holds the one that's needed of it, in every call.
  node = link.end(step.is_forward)
  order = position.order.swapped(link.swap)
  is_need = position.is_need or link.kind == :must_match
  if is_need and graph.nodes[node].kind != :value {
    return Position { node, order, is_need: false }
  }

  Position { node, order, is_need, is_in_call: position.is_in_call or goes_in }
}
