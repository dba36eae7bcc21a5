// Advice for a change of width in a foreign order, and for edits that would change a width. A swap
// that's too wide or too narrow is mended itself, since converting a value where the two widths
// meet could throw bits away. So could dropping a swap whose width a variable needs.
part of advice

// The last leg changes the width of a foreign value.
fn Advisor.mend_resize(self, legs: [Leg]) -> Advice? {
  resize = try legs.last()
  :resize(width) = resize.site.role else return none
  if @mend_too_wide(resize, min(width, resize.site.width), legs) is some(advice) { return advice }
  if @mend_too_narrow(resize, width, legs) is some(advice) { return advice }
  doubled = @mend_calls_before(resize, legs)
  if not @holds_one(resize.link.from) { return doubled }

  // It's on its way into a swap of another width.
  if @graph.swap_that_takes(resize.link.to) is some(id) {
    wanted = resize.before.swapped(@graph.links[id].swap)
    return @rewrite(:wrong_size, @graph.sites[id], resize.before, wanted, resize.site.width)
  }

  // It has just come out of one.
  wanted = if @solution.needed(resize.link.to).has(resize.before) {
    resize.before
  } else {
    Order.host
  }

  if swap_before_resize(legs) is some(swap) {
    return @rewrite(:wrong_size, swap, :host, wanted, width)
  }

  if doubled is not none { return doubled }
  has_swap = legs.any(leg => leg.site.role is :swap(_))
  is_wrong_size = has_swap or @meets_kept_swap(resize)
  Advice {
    mistake: if is_wrong_size { :wrong_size } else { :missing },
    fix: @insert(resize, wanted),
  }
}

// Returns the swap from host order that the last leg's value comes straight out of, but for any
// `~`.
fn swap_before_resize(legs: [Leg]) -> Site? {
  at = try legs[..legs.size - 1].find_last_where(leg => leg.site.role != :complement)
  (swap, next) = (legs[at], legs[at + 1])
  is_found = swap.site.role is :swap(_) and swap.site.to == next.site.from and swap.before == :host
  if is_found { swap.site } else { none }
}

// Whether a value is widened to be tested against a variable that holds too wide a swap's result.
fn Advisor.meets_kept_swap(self, resize: Leg) -> Bool {
  variable = @graph.compared_with(resize.link.to) else return false
  fact = @solution.first_held(variable) else return false
  @kept_swaps.get(fact) is some(operand_width) and operand_width <= resize.site.width
}

// Finds the facts that come, by copies alone, from an uneven swap from host order. Gives the width
// of that swap's operand for each. A fact comes after its cause, so one pass does for all the
// findings, however long the runs of copies are.
fn find_kept_swaps(graph: Graph, solution: Solution) -> Map<FactId, Width> {
  var kept = Map<FactId, Width>()
  if graph.uneven_swaps.is_empty() { return kept }

  for id: FactId, fact in solution.facts {
    if fact.belief.is_need or graph.nodes[fact.node].kind != :value { continue }
    cause = fact.cause else panic("a value gets its order from a flow")
    role = graph.sites[cause.step.link].role
    if role.is_swap_from_host() {
      if graph.uneven_swaps.get(fact.node) is some(swap) { kept[id] = swap.operand.width }
    } else if role is :assignment | :join(_) | :complement and kept.get(cause.fact) is some(width) {
      kept[id] = width
    }
  }

  kept
}

// Returns the swap that has widened a mask or a `~`, if narrowing it would undo this change of
// width and harm no other use.
fn Advisor.widening_swap(self, resized: NodeId) -> NodeId? {
  result = try @graph.widening_swaps.get(resized)
  code = @graph.sites[(try @graph.uneven_swaps.get(result)).link].to
  if @graph.swaps_used_wide.has(result) or @graph.width_uses.has(code) { none } else { result }
}

// If a value is only widened to meet too wide a swap, or only narrowed since one is among its
// operands, narrows that swap to `width`.
fn Advisor.mend_too_wide(self, resize: Leg, width: Width, legs: [Leg]) -> Advice? {
  is_widened = resize.site.width == width
  result = try (@widening_swap(resize.link.to)
    else if is_widened { @graph.compared_with(resize.link.to) } else { none })
  other = try @graph.uneven_swaps.get(result)
  site = @graph.sites[other.link]
  if other.operand.width > width { return none }

  // If both operands of a mask are swaps, the use of its result shows which has the wrong size.
  if @graph.swaps_used_wide.has(result) and swap_before_resize(legs) is not none { return none }

  // A swap that's too narrow is blamed first, unless this one has only widened a mask.
  if @narrow_swaps.get(resize.link.to) is some(narrow)
      and (narrow.is_wide_both_ways
        or @graph.swaps_used_wide.has(result)
        or not @wide_swaps.has(result)) {
    return none
  }

  // A swap to host order says that its operand is foreign, which a number can't be.
  if site.role is :swap(swap) and swap.is_to_host() and not other.operand.is_number { return none }

  // If this side is a swap that cuts its own operand short, that's the one with the wrong size.
  if @graph.uneven_swaps.get(resize.link.from) is some(own) and own.operand.width > width {
    return none
  }

  link = @graph.links[other.link]
  from = Order.all.first_where(order => @solution.held(link.from).has(order)) else Order.host

  // A swap that's inside a mask has to go on agreeing with the other operand.
  is_free = not @graph.widening_swaps.has(resize.link.to)
    or (@needs_one(result) and @solution.needed(result).has(resize.before))
  to = if is_free and @holds_one(resize.link.from) {
    resize.before
  } else {
    from.swapped(link.swap)
  }

  @rewrite(:wrong_size, site, from, to, width)
}

// `is_wide_both_ways` says that wider values go into its variable, and come out of it.
data NarrowSwap { call: SwapCall, is_shared: Bool, is_wide_both_ways: Bool }

// What has happened to all that gets its width from one swap.
data WidthHistory {
  is_cut: Bool = false,
  is_narrowed: Bool = false,
  is_widened: Bool = false,
  is_relied_on: Bool = false,
}

// If a foreign value relies on the present width, it's only changed to save bits that are both sure
// to be lost and later wanted.
fn WidthHistory.is_too_narrow(self, may_cut: Bool) -> Bool {
  if @is_widened and (@is_cut or @is_narrowed) { return true }
  not @is_relied_on and (@is_narrowed or may_cut)
}

// Gives the swap that's to blame for each change of width that has one.
fn find_narrow_swaps(graph: Graph, solution: Solution) -> Map<NodeId, NarrowSwap> {
  var histories = SideTable<SwapId, WidthHistory>.filled(graph.swaps, WidthHistory {})
  for (swap, event) in graph.width_events {
    edit history = histories[swap]
    match event {
      :cut => history.is_cut = true
      :narrowed(_) => history.is_narrowed = true
      :widened(_) => history.is_widened = true
      :relied_on(value) => if solution.held(value).has_foreign() { history.is_relied_on = true }
    }
  }

  var blamed = Map<NodeId, NarrowSwap>()
  for (swap, event) in graph.width_events {
    :narrowed(resized) | :widened(resized) = event else continue
    (call, history) = (graph.swaps[swap], histories[swap])

    // A foreign operand can't change its width, and gets a finding of its own if it does.
    if solution.held(call.operand).has_foreign() or not history.is_too_narrow(call.may_cut) {
      continue
    }

    blamed[resized] = NarrowSwap {
      call,
      is_shared: history.is_relied_on and call.is_kept,
      is_wide_both_ways: history.is_narrowed and history.is_widened,
    }
  }

  blamed
}

// The last leg changes a value to `width`. If a swap is too narrow, widens it so that it needn't.
fn Advisor.mend_too_narrow(self, resize: Leg, width: Width, legs: [Leg]) -> Advice? {
  NarrowSwap { call, is_shared, .. } = try @narrow_swaps.get(resize.link.to)
  :swap(swap) = call.site.role else panic("a swap's site says which swap it is")

  // A result that's used straight away can be given whichever order that use needs.
  if swap_before_resize(legs) == call.site { return none }
  replacement =
    converted(@source.quote(call.site.from), :host, swap.effect, max(width, resize.site.width))
  Advice { mistake: :wrong_size, fix: Fix { span: call.site.to, replacement, is_shared } }
}

// Whether a variable would be too narrow for a value in host order, if the swap were dropped or
// were narrowed to lead between these orders. A swap that's narrowed was meant to have that width,
// and so was a sum with it.
fn Advisor.needs_room(self, swap: Site, from: Order, to: Order) -> Bool {
  call = @needed_swaps.get(swap.to) else return false
  to == :host and (call.is_needed_for_value or from == to)
}

// The swap's statement is a variable's first assignment. This has it declare the swap's width.
fn Advisor.with_declaration(self, swap: Site, fix: Fix) -> Fix {
  span = Span { ..swap.statement, end: fix.span.end }
  code = @source.quote(span)
  (name, some(rest)) = code.trim_suffix(@source.quote(fix.span)).cut('=')
    else panic("only an assignment gives a variable its width")
  Fix { span, replacement: "{name.trim()}: u{swap.width} ={rest}{fix.replacement}" }
}
