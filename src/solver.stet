// Spreads byte orders through the graph with a work list.
//
// There are two kinds of fact. "Holds" starts at the places and follows flows forward. At a match
// it tells the other side what it "needs", which follows flows backward, and gives an unmarked
// place its order. A node has room for only a few facts, so the work is linear in the graph's size.
// The list is taken in order, so each fact is reached by as few steps as possible.
import ./graph { Graph, Link, LinkId, NodeId, Step, host_node }
import ./order { Order }

pub type FactId = index of Solution.facts

pub data Belief {
  order: Order,
  is_need: Bool = false,
  // It came into this routine from one call, so it mustn't get out to another, or be compared with
  // what came from another.
  is_in_call: Bool = false,
  // It follows from a guess about a place that nothing ties to a known order.
  is_supposed: Bool = false,
}

// A node's beliefs are kept as a bit each, in four bytes. From the lowest up, those are for what it
// holds, what it holds in a call, what it needs, and what it needs in a call. Each byte is laid out
// as `Orders` is.
fn Belief.bit(self) -> u32 {
  byte = Int(@is_in_call) + 2 * Int(@is_need)
  u32(order_bit(@order, @is_supposed)) << (8 * byte)
}

const held_bits: u32 = 0x0000_ffff

// Whether this belief, after a swap, rules out the other. Two that each hold in only some calls may
// never hold together.
pub fn Belief.contradicts(self, other: Belief, swap: Order) -> Bool {
  @order.swapped(swap) != other.order and not (@is_in_call and other.is_in_call)
}

pub data Cause { fact: FactId, step: Step }

// `previous` is the node's previous fact.
pub data Fact { node: NodeId, belief: Belief, cause: Cause?, previous: FactId? = none }

data NodeFacts { bits: u32 = 0, last: FactId? = none }

pub type Solution { pub readonly facts: List<Fact> = [], by_node: SideTable<NodeId, NodeFacts> }

// Returns what a belief about one end of a link implies about the other end.
pub fn carry(belief: Belief, link: Link, is_forward: Bool) -> Belief? {
  moved = Belief { ..belief, order: belief.order.swapped(link.swap) }
  if link.kind == :must_match {
    return if belief.is_need { none } else { Belief { ..moved, is_need: true } }
  }

  if belief.is_need == is_forward { return none }
  if link.kind == :flow { return moved }
  goes_in = (link.kind == :enter) == is_forward
  if goes_in or not belief.is_in_call { Belief { ..moved, is_in_call: goes_in } } else { none }
}

// Which need gives an unmarked place its order, from the strongest down. A foreign order beats host
// order, since it's easier to forget a swap than to write one by mistake. But a return in host
// order decides a result for outside callers, so the result's other needs wait until none can turn
// up.
type Rank = host_return | foreign | host | foreign_result | host_result

table rank_of(is_outside_result: Bool, order: Order) -> Rank {
  false | :host => :host
  false | _     => :foreign
  true  | :host => :host_result
  true  | _     => :foreign_result
}

type Solver {
  solution: Solution,
  next: Size = 0,  // The facts from here on are the work list.
  // Needs that have reached an unmarked place, in a queue for each rank.
  needs: List<Deque<Fact>> = Rank.all.map(_ => Deque<Fact>()),
  // Checks of a change of width that the work list passes over.
  skipped: Set<LinkId> = Set(),
  // The places whose orders are already decided. Each waits for a need that agrees.
  chosen: Map<NodeId, Orders> = Map(),
}

fn Solver.new(graph: Graph) -> Solver {
  var solver = Solver {
    solution: Solution { by_node: SideTable.filled(graph.nodes, NodeFacts {}) },
  }

  for id: NodeId, node in graph.nodes {
    if node.kind is :marked_place(order) { solver.solution.add(id, Belief { order }, none) }
  }

  solver
}

// The last two say what's poor evidence of an unmarked place's order, as doubts.stet explains.
pub fn solve(graph: Graph, doubted_checks: [LinkId], doubted_places: Set<NodeId>) -> Solution {
  chosen = choose_orders(graph, doubted_checks, doubted_places)
  var solver = Solver(graph)
  solver.chosen = chosen
  solver.infer(graph)

  // A place that's still open could have any order, but may yet contradict itself, as it does in
  // `h.a = ntohs(h.a)`. Every order would fail in the same way, so it's enough to try one.
  // Results come last, so that they get their orders from their returns.
  for are_results in [false, true] {
    for id: NodeId, node in graph.nodes {
      if node.kind != :unmarked_place or node.is_outside_result != are_results { continue }
      if solver.solution.holds_any(id) { continue }
      solver.solution.add(id, Belief { order: :host, is_supposed: true }, none)
      solver.infer(graph)
    }
  }

  solver.solution.note_split_needs(graph)
  take solver.solution
}

// Infers the places' orders from the rest of the program, and lets the doubted checks decide only
// what that leaves open. This is a run of its own so that the real one still finds the shortest
// trails, which may begin at those checks. A doubted place gets host order here, or is left open.
fn choose_orders(graph: Graph, checks: [LinkId], places: Set<NodeId>) -> Map<NodeId, Orders> {
  var chosen = Map<NodeId, Orders>()
  if checks.is_empty() and places.is_empty() { return chosen }

  var solver = Solver(graph)
  solver.skipped = Set.of(checks)
  for place in places { solver.chosen[place] = only_host }
  solver.infer(graph)
  for check in checks {
    solver.solution.add(graph.links[check].from, Belief { order: :host, is_need: true }, none)
    solver.infer(graph)
  }

  for place, _ in graph.places {
    if solver.solution.holds_any(place) { chosen[place] = solver.solution.held(place) }
  }

  chosen
}

fn Solver.infer(edit self, graph: Graph) {
  loop {
    @spread(graph)
    need = @strongest_need() else return
    if @chosen.get(need.node) is some(orders) and not orders.has(need.belief.order) { continue }
    if not @solution.holds_any(need.node) {
      @solution.add(
        need.node,
        Belief { ..need.belief, is_need: false, is_in_call: false },
        need.cause,
      )
    }
  }
}

fn Solver.strongest_need(edit self) -> Fact? {
  for edit queue in @needs {
    if queue.pop_front() is some(need) { return need }
  }

  none
}

fn Solver.spread(edit self, graph: Graph) {
  while @next < @solution.facts.size {
    id = FactId(@next)
    @next += 1
    Fact { node, belief, .. } = @solution.facts[id]
    if belief.is_need and graph.nodes[node].kind != :value {
      rank = rank_of(graph.nodes[node].is_outside_result, belief.order)
      @needs[Int(rank)].push_back(@solution.facts[id])
      continue
    }

    graph.each_step(node, step => {
      if node == host_node and @skipped.has(step.link) { return }
      link = graph.links[step.link]
      if link.is_split { return }
      carried = carry(belief, link, step.is_forward) else return
      cause = Cause { fact: id, step }
      @solution.add(link.end(step.is_forward), carried, cause)
      if step.is_forward and carried.order == :host and graph.is_outside_return(step.link) {
        @needs[Int(Rank.host_return)].push_back(Fact { node: link.to, belief: carried, cause })
      }
    })
  }
}

fn Solution.add(edit self, node: NodeId, belief: Belief, cause: Cause?) {
  edit known = @by_node[node]
  if (known.bits & belief.bit()) != 0 { return }
  known.bits |= belief.bit()
  previous = replace(edit known.last, FactId(@facts.size))
  @facts.push(Fact { node, belief, cause, previous })
}

// Each side of a split match is needed in the orders of the other, which matters to an edit. These
// needs aren't facts, since following them back would mix one path with another.
fn Solution.note_split_needs(edit self, graph: Graph) {
  for pair in graph.split_pairs {
    for (node, other) in [(pair.left, pair.right), (pair.right, pair.left)] {
      var needs = u32(0)
      @each_fact(other, (_, held) => if not held.is_need {
        needs |= Belief { ..held, order: held.order.swapped(pair.swap), is_need: true }.bit()
      })

      @by_node[node].bits |= needs
    }
  }
}

// Works out the needs again without those that come back along these flows. That matters only to an
// edit, so the facts stay.
pub fn Solution.drop_needs_along(edit self, graph: Graph, flows: Set<LinkId>) {
  if flows.is_empty() { return }
  for id: NodeId, _ in graph.nodes { @by_node[id].bits &= held_bits }
  var pending = @facts.filter(fact => not fact.belief.is_need).map(fact => (fact.node, fact.belief))
  while pending.pop() is some((node, belief)) {
    graph.each_step(node, step => {
      link = graph.links[step.link]
      need = carry(belief, link, step.is_forward) else return
      end = link.end(step.is_forward)
      if not need.is_need or link.is_split or flows.has(step.link) or @believes(end, need) {
        return
      }

      @by_node[end].bits |= need.bit()
      if graph.nodes[end].kind == :value { pending.push((end, need)) }
    })
  }

  @note_split_needs(graph)
}

pub fn Solution.believes(self, node: NodeId, belief: Belief) -> Bool {
  (@by_node[node].bits & belief.bit()) != 0
}

// Visits a node's facts, the newest first.
pub fn Solution.each_fact(self, node: NodeId, visit: fn(FactId, Belief)) {
  var next = @by_node[node].last
  while next is some(id) {
    visit(id, @facts[id].belief)
    next = @facts[id].previous
  }
}

// The oldest fact about what the node holds, which has the shortest trail.
pub fn Solution.first_held(self, node: NodeId) -> FactId? {
  var found: FactId? = none
  @each_fact(node, (id, belief) => if not belief.is_need { found = id })
  found
}

// Whether the node is known or supposed to hold the order. A node that the solver never saw holds
// nothing.
pub fn Solution.holds(self, node: NodeId, order: Order, is_in_call: Bool) -> Bool {
  bits = Belief { order, is_in_call }.bit() | Belief { order, is_in_call, is_supposed: true }.bit()
  @by_node.get(node) is some(known) and (known.bits & bits) != 0
}

fn Solution.holds_any(self, node: NodeId) -> Bool { not @held(node).is_empty() }

// A set of orders. A supposed order counts as different from the same order when it's known, so the
// low four bits are for the known ones, and the high four for the supposed ones.
pub type Orders { bits: u8 }

fn order_bit(order: Order, is_supposed: Bool) -> u8 { u8(1) << (Int(order) + 4 * Int(is_supposed)) }

// The bits of an order, whether it's known or supposed.
fn order_bits(order: Order) -> u8 { order_bit(order, false) | order_bit(order, true) }

const supposed_bits: u8 = 0b1111_0000
const only_host = Orders { bits: order_bit(:host, false) }

pub fn Orders.is_empty(self) -> Bool { @bits == 0 }

pub fn Orders.is_single(self) -> Bool { @bits.count_ones() == 1 }

pub fn Orders.has(self, order: Order) -> Bool { (@bits & order_bits(order)) != 0 }

pub fn Orders.has_foreign(self) -> Bool { (@bits & ~order_bits(:host)) != 0 }

pub fn Orders.has_known(self, order: Order) -> Bool { (@bits & order_bit(order, false)) != 0 }

pub fn Orders.has_supposed(self) -> Bool { (@bits & supposed_bits) != 0 }

// Merges the two bytes of a node's bits that are about what it holds, or about what it needs.
fn Orders.of(bits: u16) -> Orders { Orders { bits: u8.wrap(bits) | u8(bits >> 8) } }

pub fn Solution.held(self, node: NodeId) -> Orders { Orders.of(u16.wrap(@by_node[node].bits)) }

pub fn Solution.needed(self, node: NodeId) -> Orders { Orders.of(u16(@by_node[node].bits >> 16)) }
