// Advice for doubted swaps, whose unmarked operands are taken to be in host order, as the swaps'
// names say. An edit mustn't swap such a value a second time. Nor may it just drop a swap whose
// result is needed in a foreign order, since the operand would then be inferred to have that order.
part of advice

// How to mend such a swap. `code` is the swap's own, or that of the masks that it should go around.
data Remedy { swap: Site, code: Span, wanted: Order, width: Width }

// Returns the foreign order that a swap's result is needed in, its own if it can, or else host
// order.
fn wanted_of(graph: Graph, solution: Solution, swap: LinkId) -> Order {
  link = graph.links[swap]
  var wanted = Order.host
  solution.each_fact(link.to, (_, belief) => {
    if belief.is_need and belief.order != :host and wanted != link.swap { wanted = belief.order }
  })

  wanted
}

// Gives a remedy for each use of a swap that has one, with its position, in the order of the
// source.
fn find_remedies(graph: Graph, solution: Solution, doubted: Doubts) -> List<(u32, Remedy)> {
  remedies = Map.of(doubted.swaps.keys(), id => (id, remedy_for(graph, solution, id)))
  doubted.uses.filter_map(use => remedies[use.swap].map(remedy => (use.at, remedy)))
}

fn remedy_for(graph: Graph, solution: Solution, id: LinkId) -> Remedy? {
  (link, swap, wanted) = (graph.links[id], graph.sites[id], wanted_of(graph, solution, id))
  operand = solution.held(link.from)
  if not operand.is_single() { return none }

  // A needless swap gets a finding of its own, unless its operand was inferred to be foreign.
  remedy = Remedy { swap, code: swap.to, wanted, width: swap.width }
  if wanted == :host {
    return if operand.has_foreign() { remedy } else { none }
  }

  (result, code) = last_host_mask(graph, solution, link.to) else (link.to, swap.to)
  if code == swap.to and wanted == link.swap { return none }

  // If the result goes straight to another width, the swap should have that one.
  var width = swap.width
  graph.each_step(result, step => {
    if graph.sites[step.link].role is :resize(bits) { width = bits }
  })

  Remedy { ..remedy, code, width }
}

// Follows a swap's result through the masks with values in host order that it's written in. Returns
// the last one's result and code.
fn last_host_mask(graph: Graph, solution: Solution, start: NodeId) -> (NodeId, Span)? {
  var node = start, last: (NodeId, Span)? = none
  while graph.mask_that_takes(node) is some(flow) {
    if graph.compared_with(node) is some(partner) {
      if solution.held(partner).has_foreign() { break }
      last = (graph.links[flow].to, graph.sites[flow].to)
    }

    node = graph.links[flow].to
  }

  last
}

// Looks for a swap that has a remedy, and a part in either side.
fn Advisor.mend_doubted_swap(self, mismatch: Mismatch) -> Advice? {
  if @remedies.is_empty() { return none }
  Mismatch { site, left, right, .. } = mismatch
  spans = doubts.operands_of(site)
    + (left.legs + right.legs).flat_map(leg => doubts.operands_of(leg.site))
  [Remedy { swap, code, wanted, width }, ..] =
    spans.filter_map(span => @remedy_in(span)) else return none
  if wanted == :host { return @remove(:needless, swap) }

  is_wrong_size = site.role == :resize_check and width != swap.width
  if code == swap.to {
    return @rewrite(
      if is_wrong_size { :wrong_size } else { :wrong_kind },
      swap,
      :host,
      wanted,
      width,
    )
  }

  own = @source.quote(swap.to)
  (before, after) = (@source.quote(code.through(swap.to)), @source.quote(swap.to.through(code)))
  masks = "{before.trim_suffix(own)}{@bare_operand(swap)}{after.trim_prefix(own)}"
  Advice {
    mistake: if is_wrong_size { :wrong_size } else { :missing },
    fix: Fix { span: code, replacement: converted(masks, :host, wanted, width) },
  }
}

fn Advisor.remedy_in(self, span: Span) -> Remedy? {
  (at, remedy) = try @remedies.get(@remedies.partition_point(((at, _)) => at < span.start))
  if at < span.end { remedy } else { none }
}

// If a doubted swap gives one operand of a mask the order that's needed, and the other operand is
// in host order, returns that other one.
fn Advisor.partner_of_doubted_swap(self, mismatch: Mismatch) -> Operand? {
  Mismatch { site, left, right, .. } = mismatch
  if site.role is not :mask(_) { return none }
  if right.order == :host and @is_right_by_name(left.legs) { return right }
  if left.order == :host and @is_right_by_name(right.legs) { left } else { none }
}

// Whether the last swap on these legs is a doubted one, which by its name always gives the order
// that's needed.
fn Advisor.is_right_by_name(self, legs: [Leg]) -> Bool {
  leg = legs.last_where(leg => leg.link.swap != :host) else return false
  @doubts.swaps.has(leg.id)
    and @holds_one(legs[legs.size - 1].link.to)
    and leg.before == :host
    and wanted_of(@graph, @solution, leg.id) == leg.after
}
