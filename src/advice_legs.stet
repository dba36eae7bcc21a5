// The flows that bring a value to a failed match, and how they pass through calls and loops.
part of advice

// A flow that brings a value to the failed match, with its order on the way in and out. If the
// chain runs its code again, an edit there could undo itself. If it's before a mask, an edit there
// would part it from the other operand. If it's shared, the value is needed
// in several orders from there on.
data Leg {
  id: LinkId,
  link: Link,
  site: Site,
  call: Call?,  // This is the one that it goes into, out of or through.
  before: Order,
  after: Order,
  is_repeated: Bool,
  is_before_mask: Bool,
  is_shared: Bool,
}

fn Leg.can_be_edited(self) -> Bool { not @is_repeated and not @is_before_mask }

fn Leg.is_right_swap_to_host(self) -> Bool {
  @site.role is :swap(swap, _) and swap.is_to_host() and @after == :host
}

// One side of a failed match: its code, the order that it has there, and the legs that bring it.
data Operand { node: NodeId, span: Span, order: Order, legs: List<Leg> }

// A failed match. `difference` is the swap that would bring its sides into agreement.
data Mismatch { site: Site, left: Operand, right: Operand, difference: Order }

fn Advisor.mismatch_of(self, evidence: Evidence) -> Mismatch {
  // A result for outside callers is mended as if it were marked, so no edit can change its order.
  is_return = @graph.is_outside_return(evidence.link)
  shared_hops = if is_return { 0 } else { evidence.shared_hops() }
  var site = @graph.sites[evidence.link], left_flows = @last_flows(evidence.left, shared_hops)

  // If that's host order, a value is mended at its own width, before it's given the result's.
  if is_return
      and evidence.right.order() == :host
      and left_flows is [.., last]
      and @graph.sites[last.step.link].role is :resize(_) {
    site.width = @graph.sites[last.step.link].width
    left_flows = left_flows[..left_flows.size - 1]
  }

  link = @graph.links[evidence.link]
  right_flows = @last_flows(evidence.right, shared_hops)
  repeated = @repeated_links(left_flows, right_flows)
  Mismatch {
    site,
    left: Operand {
      node: link.from,
      span: site.from,
      order: evidence.left.order(),
      legs: @legs(left_flows, repeated),
    },
    right: Operand {
      node: link.to,
      span: site.to,
      order: evidence.right.order(),
      legs: @legs(right_flows, repeated),
    },
    difference: evidence.difference(),
  }
}

// Returns the flows since the side last left a place. An edit to a hop that both sides share would
// change them both, so those are left out.
fn Advisor.last_flows(self, side: Side, shared_hops: Int) -> [Hop] {
  from side

  hops = side.hops[shared_hops..]
  into_place = hops.find_last_where(hop => {
    @graph.links[hop.step.link].kind == :must_match or not hop.step.is_forward
  })

  hops[(into_place else -1) + 1..]
}

fn Advisor.legs(self, flows: [Hop], repeated: Set<LinkId>) -> List<Leg> {
  last_mask = flows.find_last_where(hop => @graph.passes_mask(hop.step.link)) else -1
  List.filled_by(flows.size, at => {
    hop = flows[at]
    (link, site) = (@graph.links[hop.step.link], @graph.sites[hop.step.link])
    id = if site.role is :summary(summary) { summary.entry } else { hop.step.link }
    is_argument = site.role is :argument(_) | :summary(_)
    Leg {
      id: hop.step.link,
      link,
      site,
      call: if is_argument or link.kind != :flow { @graph.calls[@graph.call_of(id)] } else { none },
      before: hop.order.swapped(link.swap),
      after: hop.order,
      is_repeated: repeated.has(id),
      is_before_mask: at <= last_mask,
      is_shared: if is_argument { @shared_arguments.has(id) } else { not @needs_one(link.to) },
    }
  })
}

// Finds the arguments that their own call needs in several orders. A parameter's needs won't tell,
// since they include those of every other call.
fn find_shared_arguments(graph: Graph, solution: Solution) -> Set<LinkId> {
  var last_needs = Map<LinkId, Order>(), shared = Set<LinkId>()
  for id: LinkId, link in graph.links {
    // Each argument at an end of this link, and whether the link leads to it.
    ends: List<(LinkId, Bool)> = match graph.sites[id].role {
      :argument(_) => [(id, false)]
      :summary(summary) if link.kind == :flow => [(summary.entry, false)]
      :summary(summary) => [(summary.entry, false), (summary.exit.link, true)]
      else => continue
    }

    for (argument, is_forward) in ends {
      solution.each_fact(link.end(not is_forward), (_, belief) => {
        if not solution.believes(link.end(not is_forward), belief) { return }
        need = solver.carry(belief, link, is_forward) else return
        if last_needs.put(argument, need.order) is some(other) and other != need.order {
          shared.add(argument)
        }
      })
    }
  }

  shared
}

// Returns the links that these flows take more than once, in a loop or in two calls of a routine. A
// summary that's left among them has been opened earlier, so all that's inside it counts.
fn Advisor.repeated_links(self, left: [Hop], right: [Hop]) -> Set<LinkId> {
  var seen = Set<LinkId>(), repeated = Set<LinkId>(), bodies = Set<BodyId>(), done = 0
  if left.size + right.size < 2 { return repeated }

  for hop in left + right {
    match @graph.sites[hop.step.link].role {
      :join(_) => {}
      :summary(summary) => {
        bodies.add(summary.body)
        if not seen.add(summary.entry) { repeated.add(summary.entry) }
      }
      else => if not seen.add(hop.step.link) { repeated.add(hop.step.link) }
    }
  }

  while done < bodies.size {
    for step in @graph.bodies[bodies.key_at(done)] {
      repeated.add(step.link)
      if @graph.sites[step.link].role is :summary(summary) {
        bodies.add(summary.body)
        repeated.add(summary.entry)
      }
    }

    done += 1
  }

  repeated
}

// Given the roles of some flows, returns the positions of those that go into a call and don't come
// out of it.
fn open_calls(roles: [Role]) -> List<Int> {
  var open = List<Int>()
  for at, role in roles {
    if role is :argument(_) { open.push(at) } else if role is :result(_) { _ = open.pop() }
  }

  open
}

// Returns how many of these legs come before the calls that the other side came in by, counting the
// argument of the first such call.
fn Advisor.count_unshared(self, legs: [Leg], other: Side) -> Int {
  depth = open_calls(@last_flows(other, 0).map(hop => @graph.sites[hop.step.link].role)).size
  if depth == 0 { return legs.size }
  open = open_calls(legs.map(leg => leg.site.role))
  if open.size < depth { 0 } else { open[open.size - depth] + 1 }
}

// Finds the first legs that lead from a join back to the same one, in the same call.
fn first_lap(legs: [Leg]) -> (Int, Int)? {
  // A call is known by the position of the leg at which it was first seen.
  var joins = Map<(NodeId, Int), Int>(), call = -1, callers = List<Int>()
  for at, leg in legs {
    match leg.site.role {
      :argument(_) => callers.push(replace(edit call, at))
      :result(_) => call = callers.pop() else at
      :join(_) => if joins.put((leg.link.to, call), at) is some(first) { return (first, at) }
      else => {}
    }
  }

  none
}

// For each leg, gives the outermost call that it's in and that a later leg comes out of. That
// routine may have other callers, which are right.
fn calls_around(legs: [Leg]) -> List<Span?> {
  var calls: List<Span?> = List.filled(legs.size, none), open = List<Span>()
  for at, leg in reverse legs {
    if leg.site.role is :result(_) and leg.call is some(call) { open.push(call.span) }
    if leg.site.role is :argument(_) { _ = open.pop() }
    calls[at] = open.first()
  }

  calls
}

// No edit goes at a record that's an argument, or before a mask, but each caller that brings a
// wrong order to where there are several has to be mended by itself.
fn Advisor.wrong_caller(self, legs: [Leg]) -> Span? {
  calls = calls_around(legs)
  for at, leg in reverse legs {
    if leg.site.role is not :argument(_) or calls[at] is not none { continue }
    if leg.site.field is none and not leg.is_before_mask { continue }

    if @holds_one(leg.link.from) and not @holds_one(leg.link.to) { return leg.site.from }
  }

  none
}
