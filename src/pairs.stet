// Follows the two sides of a match back together, so that each is only compared with what the other
// holds on the same path.
//
// The side that was made later goes back first, and two that one branch or loop joined go back by
// the same arm. If the sides come to such a join, or to the same value, the match is split: each
// pair on the way gets a match of its own, and only those where the way ends are checked. Any other
// match is left as it is, since its sides are independent. Tests share the pairs that they have in
// common, so the work doesn't grow with the number of paths.
import ./graph { Graph, Link, LinkId, NodeId, Path, Step, backward }
import ./meaning
import ./order { Order }
import ./screen { Screen }

// The order at `right` has to be the order at `left` after `swap`.
pub data Pair { left: NodeId, right: NodeId, swap: Order }

pub fn Pair.of(link: Link) -> Pair { Pair { left: link.from, right: link.to, swap: link.swap } }

pub fn Pair.always_agrees(self) -> Bool { @left == @right and @swap == :host }

// The flows that lead to a pair from an earlier one. A side that stays where it is has none.
pub data Move { left: LinkId? = none, right: LinkId? = none }

pub fn Pair.before(self, graph: Graph, move: Move) -> Pair {
  (left, left_swap) = source_of(graph, @left, move.left)
  (right, right_swap) = source_of(graph, @right, move.right)
  Pair { left, right, swap: left_swap.swapped(@swap).swapped(right_swap) }
}

// Where a side was before a flow, and the swap since then.
fn source_of(graph: Graph, node: NodeId, flow: LinkId?) -> (NodeId, Order) {
  id = flow else return (node, :host)
  (graph.links[id].from, graph.links[id].swap)
}

// Whether a link of the code brings values to its node.
pub fn is_inflow(graph: Graph, link: LinkId) -> Bool {
  graph.links[link].kind != :must_match and graph.sites[link].role is not :summary(_)
}

// Whether `moves` has the last move of any path on which these links bring the two sides.
pub spec fn has_move(graph: Graph, pair: Pair, left: LinkId, right: LinkId, moves: [Move]) -> Bool {
  match meaning.last_move(graph, pair.left, pair.right, left, right) {
    :by(move) => moves.has(move)
    :other_arms => true
    :through_call => false
  }
}

// Returns the moves that lead to a pair, given the inflows of its sides. Returns none if the later
// side comes from a call.
pub fn moves_to(graph: Graph, pair: Pair, lefts: [LinkId], rights: [LinkId]) -> List<Move>? {
  claim every left in lefts {
    every right in rights {
      if result is some(moves) { has_move(graph, pair, left, right, moves) }
    }
  }

  (left, right) = (graph.nodes[pair.left].point, graph.nodes[pair.right].point)
  if left >= right and not are_flows(graph, lefts) { return none }
  if right >= left and not are_flows(graph, rights) { return none }
  if left > right { return lefts.map(link => Move { left: link }) }
  if right > left { return rights.map(link => Move { right: link }) }
  moves_on_shared_arms(graph, try in_arm_order(graph, lefts), try in_arm_order(graph, rights))
}

fn are_flows(graph: Graph, links: [LinkId]) -> Bool {
  links.all(link => graph.links.get(Int(link))?.kind == :flow)
}

spec fn are_in_arm_order(graph: Graph, links: [LinkId]) -> Bool {
  every j in 0..links.size {
    every i in 0..j { graph.arms_of(links[i]).last < graph.arms_of(links[j]).first }
  }
}

// Returns none if two of the links share an arm.
fn in_arm_order(graph: Graph, links: [LinkId]) -> List<LinkId>? {
  claim if result is some(sorted) {
    are_in_arm_order(graph, sorted) and every link in links { sorted.has(link) }
  }

  sorted = links.sorted_by(link => graph.arms_of(link).first)
  var next_arm = 0
  for at, link in sorted {
    invariant every i in 0..at { graph.arms_of(sorted[i]).last < next_arm }

    arms = graph.arms_of(link)
    if arms.first < next_arm { return none }
    next_arm = Int(arms.last) + 1
  }

  sorted
}

fn moves_on_shared_arms(graph: Graph, lefts: [LinkId], rights: [LinkId]) -> List<Move> {
  proved require are_in_arm_order(graph, lefts), are_in_arm_order(graph, rights)
  claim every left in lefts {
    every right in rights {
      if meaning.share_an_arm(graph, left, right) { result.has(Move { left, right }) }
    }
  }

  var moves = List<Move>(), i: Size = 0, j: Size = 0
  while i < lefts.size and j < rights.size {
    // A link is only left behind once it has met all those that share an arm with it.
    invariant every a in 0..lefts.size, b in 0..rights.size {
      if (a < i or b < j) and meaning.share_an_arm(graph, lefts[a], rights[b]) {
        moves.has(Move { left: lefts[a], right: rights[b] })
      }
    }

    (left, right) = (graph.arms_of(lefts[i]), graph.arms_of(rights[j]))
    if left.first <= right.last and right.first <= left.last {
      moves.push(Move { left: lefts[i], right: rights[j] })
    }

    if left.last < right.last { i += 1 } else { j += 1 }
  }

  moves
}

// What's known of a pair.
data Stage {
  is_split: Bool = false,
  link: LinkId? = none,            // This is the first match between its nodes.
  later: List<(Size, Move)> = [],  // These are the pairs that it leads to, by position.
  origins: List<LinkId> = [],      // These are the tests and summaries that were split here.
}

pub type Splitter {
  stages: Map<Pair, Stage> = Map(),
  inflows: Map<NodeId, List<LinkId>> = Map(),
  screen: Screen? = none,  // This is only made if it's needed.
}

pub fn Splitter.new() -> Splitter { Splitter {} }

// Splits a test, or a summary of one, if its sides go together. Returns the matches that this adds.
pub fn Splitter.split(edit self, edit graph: Graph, origin: LinkId) -> List<LinkId> {
  var added = List<LinkId>()
  start = Pair.of(graph.links[origin])
  if not @may_go_together(graph, start) { return added }

  @explore(graph, start)
  edit stage = @stages[start]
  if not stage.is_split { return added }
  graph.split(origin)
  stage.origins.push(origin)
  if stage.link is not none { return added }
  stage.link = origin

  var pending = Deque<LinkId>()
  pending.push_back(origin)
  while pending.pop_front() is some(later) {
    pair = Pair.of(graph.links[later])
    for move in @moves(graph, pair) else panic("a pair is only split if it has moves") {
      earlier = pair.before(graph, move)
      if earlier.always_agrees() or @stages[earlier].link is not none { continue }
      path = Path { origin, body: graph.add_body(steps_across([move], later)) }
      link = graph.add_path(earlier, path)
      @stages[earlier].link = link
      added.push(link)
      if @stages[earlier].is_split {
        graph.split(link)
        pending.push_back(link)
      }
    }
  }

  added
}

// Finds the pairs before this one, and decides which of them to split.
fn Splitter.explore(edit self, graph: Graph, start: Pair) {
  var done = @stages.size, to_split = List<Size>()
  _ = @stages.get_or_insert(start, Stage {})
  while done < @stages.size {
    (at, pair) = (done, @stages.key_at(done))
    done += 1
    if not @may_go_together(graph, pair) { continue }
    moves = @moves(graph, pair) else continue
    if graph.nodes[pair.left].point == graph.nodes[pair.right].point { to_split.push(at) }
    for move in moves {
      earlier = pair.before(graph, move)
      edit stage = @stages.get_or_insert(earlier, Stage {})
      stage.later.push((at, move))
      if stage.is_split or earlier.left == earlier.right { to_split.push(at) }
    }
  }

  while to_split.pop() is some(at) {
    edit stage = @stages.value_at(at)
    if replace(edit stage.is_split, true) { continue }
    for (later, _) in stage.later { to_split.push(later) }
  }
}

fn Splitter.may_go_together(edit self, graph: Graph, pair: Pair) -> Bool {
  are_varied = graph.nodes[pair.left].has_many_sources and graph.nodes[pair.right].has_many_sources
  if not are_varied or pair.always_agrees() { return false }
  if @screen is none { @screen = Screen(graph) }
  @screen is some(screen) and screen.lets_through(pair)
}

fn Splitter.moves(edit self, graph: Graph, pair: Pair) -> List<Move>? {
  for node in [pair.left, pair.right] {
    _ = @inflows.get_or_insert_by(node, () => inflows_of(graph, node))
  }

  moves_to(graph, pair, @inflows[pair.left], @inflows[pair.right])
}

fn inflows_of(graph: Graph, node: NodeId) -> List<LinkId> {
  var inflows = List<LinkId>()
  graph.each_step(node, step => {
    if not step.is_forward and is_inflow(graph, step.link) { inflows.push(step.link) }
  })

  inflows.reverse()
  inflows
}

// The first move on the way back from a split pair to `end`, a match that isn't split.
data Way { move: Move, end: LinkId }

pub type Ways { by_pair: Map<Pair, Way> = Map() }

pub fn Ways.new() -> Ways { Ways {} }

// Gives each split pair that these matches lead to a way back to the nearest of them, unless it has
// one. Returns the tests and summaries that this gives a way.
pub fn Splitter.trace(self, graph: Graph, ends: [LinkId], edit ways: Ways) -> List<LinkId> {
  var origins = List<LinkId>(), pending = Deque<(Pair, LinkId)>()
  for end in ends { pending.push_back((Pair.of(graph.links[end]), end)) }
  while pending.pop_front() is some((earlier, end)) {
    for (at, move) in @stages[earlier].later {
      pair = @stages.key_at(at)
      if not @stages.value_at(at).is_split or ways.by_pair.has(pair) { continue }
      ways.by_pair[pair] = Way { move, end }
      origins.extend(@stages.value_at(at).origins)
      pending.push_back((pair, end))
    }
  }

  origins
}

pub fn Ways.end_of(self, link: Link) -> LinkId? { @by_pair.get(Pair.of(link))?.end }

// Returns the moves that lead to a match from the end of its way, if it has one.
pub fn Ways.moves_to(self, graph: Graph, link: LinkId) -> List<Move> {
  var moves = List<Move>(), pair = Pair.of(graph.links[link])
  while @by_pair.get(pair) is some(way) {
    moves.push(way.move)
    pair = pair.before(graph, way.move)
  }

  moves.reverse()
  moves
}

// Returns the steps that each side takes in these moves.
pub fn sides_of(moves: [Move]) -> (List<Step>, List<Step>) {
  (
    moves.filter_map(move => move.left.map(link => Step { link, is_forward: true })),
    moves.filter_map(move => move.right.map(link => Step { link, is_forward: true })),
  )
}

// Returns the steps along the left side to a match, across it, and back along the right side.
pub fn steps_across(moves: [Move], link: LinkId) -> List<Step> {
  (left, right) = sides_of(moves)
  left + [Step { link, is_forward: true }] + backward(right)
}
