// When two values can meet on one path through the code.
part of meaning

// How two sides got to their nodes by two links, going by whichever happened last.
pub spec type LastMove = by(Move) | other_arms | through_call

pub spec fn last_move(
  graph: Graph,
  left_node: NodeId,
  right_node: NodeId,
  left: LinkId,
  right: LinkId,
) -> LastMove {
  (some(first), some(second)) =
    (graph.nodes.get(Int(left_node)), graph.nodes.get(Int(right_node))) else return :through_call
  if first.point >= second.point and kind_of(graph, left) != :flow { return :through_call }
  if second.point >= first.point and kind_of(graph, right) != :flow { return :through_call }
  if first.point > second.point { return :by(Move { left }) }
  if second.point > first.point { return :by(Move { right }) }
  if share_an_arm(graph, left, right) { :by(Move { left, right }) } else { :other_arms }
}

// Whether a value can take this link to the node.
pub spec fn brings(graph: Graph, id: LinkId, node: NodeId) -> Bool {
  graph.links.get(Int(id)) is some(link)
    and link.to == node
    and link.kind != :must_match
    and graph.sites.get(id) is some(site)
    and site.role is not :summary(_)
}

spec fn kind_of(graph: Graph, link: LinkId) -> LinkKind? { graph.links.get(Int(link))?.kind }

pub spec fn share_an_arm(graph: Graph, left: LinkId, right: LinkId) -> Bool {
  (first, second) = (graph.arms_of(left), graph.arms_of(right))
  max(first.first, second.first) <= min(first.last, second.last)
}

pub spec fn length(route: Route) -> Int {
  claim result >= 0

  if route is :onward(earlier, _) { length(earlier) + 1 } else { 0 }
}

spec fn end_of(graph: Graph, route: Route) -> NodeId? {
  match route {
    :start(place, _) => place
    :onward(_, id) => graph.links.get(Int(id))?.to
  }
}

// Whether nothing in their own routine keeps two routes apart. A node has one value at a time, and
// two values leave a branch or a lap of a loop by the same arm. A call's result can meet anything.
pub spec fn take_same_arms(graph: Graph, left: Route, right: Route) -> Bool {
  decreases length(left) + length(right)

  (some(left_node), some(right_node)) = (end_of(graph, left), end_of(graph, right)) else return true
  if left_node == right_node and left != right { return false }
  (:onward(left_before, left_link), :onward(right_before, right_link)) =
    (left, right) else return true
  match last_move(graph, left_node, right_node, left_link, right_link) {
    :by(move) => take_same_arms(
      graph,
      if move.left is none { left } else { left_before },
      if move.right is none { right } else { right_before },
    )
    :other_arms => false
    :through_call => true
  }
}

// An argument's route, and the link by which it goes into its call.
pub spec data Entry { argument: Route, link: LinkId }

// How a value came into the call that it's in, unless it started there.
pub spec fn entry_of(graph: Graph, route: Route) -> Entry? {
  claim if result is some(entry) { length(entry.argument) < length(route) }
  decreases length(route)

  :onward(earlier, link) = route else return none
  match kind_of(graph, link) {
    some(:enter) => Entry { argument: earlier, link }
    some(:leave) => entry_of(graph, (try entry_of(graph, earlier)).argument)
    else => entry_of(graph, earlier)
  }
}

// If both values came from the caller, they were on one path there too.
pub spec fn are_on_one_path(graph: Graph, left: Route, right: Route) -> Bool {
  decreases length(left)

  if not take_same_arms(graph, left, right) { return false }
  (some(first), some(second)) = (entry_of(graph, left), entry_of(graph, right)) else return true
  are_on_one_path(graph, first.argument, second.argument)
}

// Whether two routes on one path bring the pair's nodes orders that it doesn't allow.
pub spec fn differ_on_a_path(
  graph: Graph,
  world: World,
  pair: Pair,
  left: Route,
  right: Route,
) -> Bool {
  (some(first), some(second)) =
    (arrival(graph, world, left), arrival(graph, world, right)) else return false
  (first.node, second.node) == (pair.left, pair.right)
    and first.calls == second.calls
    and are_on_one_path(graph, left, right)
    and first.order.swapped(pair.swap) != second.order
}

pub spec fn is_right(graph: Graph, world: World) -> Bool {
  every id: LinkId, left: Route, right: Route {
    if is_kept(graph, world, id) and graph.links[id].kind == :must_match {
      not differ_on_a_path(graph, world, Pair.of(graph.links[id]), left, right)
    }
  }
}

pub proof fn a_node_has_one_value(
  graph: Graph,
  world: World,
  pair: Pair,
  left: Route,
  right: Route,
) {
  require differ_on_a_path(graph, world, pair, left, right)
  claim not pair.always_agrees()
}

pub proof fn a_difference_goes_back(
  graph: Graph,
  world: World,
  pair: Pair,
  left: Route,
  right: Route,
) {
  require differ_on_a_path(graph, world, pair, left, right)
  require not is_place(graph, pair.left), not is_place(graph, pair.right)
  claim differed_before(graph, world, pair, left, right)
}

// Whether both sides came by links, and differed before the last move, if that's in their routine.
spec fn differed_before(graph: Graph, world: World, pair: Pair, left: Route, right: Route) -> Bool {
  (:onward(left_before, left_link), :onward(right_before, right_link)) =
    (left, right) else return false
  if not (brings(graph, left_link, pair.left) and brings(graph, right_link, pair.right)) {
    return false
  }

  match last_move(graph, pair.left, pair.right, left_link, right_link) {
    :by(move) => differ_on_a_path(
      graph,
      world,
      pair.before(graph, move),
      if move.left is none { left } else { left_before },
      if move.right is none { right } else { right_before },
    )
    :other_arms => false
    :through_call => true
  }
}
