// Advice for a change of width in a foreign order, and for edits that would change a width. A swap
// that's too wide or too narrow is mended itself, since converting a value where the two widths
// meet could throw bits away. So could dropping a swap whose width a variable needs.
part of advice

// What has happened to all that depends on one swap's width. `WidthEvent` explains the fields, but
// only a foreign value counts as relying on a width, or as being given to a variable.
data WidthHistory {
  is_cut: Bool = false,
  is_narrowed: Bool = false,
  is_widened: Bool = false,
  is_narrowed_back: Bool = false,
  is_used_wide: Bool = false,
  is_kept: Bool = false,
  is_relied_on: Bool = false,
  is_given_foreign: Bool = false,
  is_needed_for_value: Bool = false,
  is_needed_for_carry: Bool = false,
  requirement: Requirement? = none,
}

// If a foreign value relies on the present width, it's only changed to save bits that are both sure
// to be lost and later wanted.
fn WidthHistory.is_too_narrow(self, may_cut: Bool) -> Bool {
  if @is_widened and (@is_cut or @is_narrowed) { return true }
  not @is_relied_on and (@is_narrowed or may_cut)
}

// What the advice knows of the swaps' widths.
type Widths {
  histories: SideTable<SwapId, WidthHistory>,
  // The swaps that may be to blame for changes of width, by the results of those changes.
  too_narrow: Map<NodeId, SwapId> = Map(),
  too_wide: Map<NodeId, SwapId> = Map(),
  copied_results: Map<FactId, SwapId>,
}

fn Widths.new(graph: Graph, hints: Hints, solution: Solution) -> Widths {
  var widths = Widths {
    histories: SideTable.filled(graph.swaps, WidthHistory {}),
    copied_results: find_copied_results(graph, solution),
  }

  for (swap, event) in hints.width_events {
    edit history = widths.histories[swap]
    match event {
      :cut => history.is_cut = true
      :narrowed(_) => history.is_narrowed = true
      :widened(_) => history.is_widened = true
      :narrowed_back(resized) => widths.too_wide[resized] = swap
      :used_wide => history.is_used_wide = true
      :kept => history.is_kept = true
      :relied_on(value) => if solution.held(value).has_foreign() { history.is_relied_on = true }
      :given(value) => if solution.held(value).has_foreign() { history.is_given_foreign = true }
      :needed_for_value => history.is_needed_for_value = true
      :needed_for_carry => history.is_needed_for_carry = true
      :required(requirement) => history.requirement = requirement
    }
  }

  for _, swap in widths.too_wide { widths.histories[swap].is_narrowed_back = true }
  for (swap, event) in hints.width_events {
    :narrowed(resized) | :widened(resized) = event else continue
    call = graph.swaps[swap]

    // A foreign operand can't change its width, and gets a finding of its own if it does.
    if solution.held(call.operand).has_foreign() { continue }
    if widths.histories[swap].is_too_narrow(call.may_cut) { widths.too_narrow[resized] = swap }
  }

  widths
}

// Finds the facts that come, by copies alone, from an uneven swap from host order. A fact comes
// after its cause, so one pass does for all the findings, however long the runs of copies are.
fn find_copied_results(graph: Graph, solution: Solution) -> Map<FactId, SwapId> {
  var copied = Map<FactId, SwapId>()
  if graph.uneven_swaps.is_empty() { return copied }

  for id: FactId, fact in solution.facts {
    if fact.belief.is_need or graph.nodes[fact.node].kind != :value { continue }
    cause = fact.cause else panic("a value gets its order from a flow")
    role = graph.sites[cause.step.link].role
    if role.is_swap_from_host() {
      if graph.uneven_swaps.get(fact.node) is some(swap) { copied[id] = swap }
    } else if role is :assignment | :join(_) | :complement
        and copied.get(cause.fact) is some(swap) {
      copied[id] = swap
    }
  }

  copied
}

// The last leg changes the width of a foreign value.
fn Advisor.mend_resize(self, legs: [Leg]) -> Advice? {
  resize = try legs.last()
  :resize(width) = resize.site.role else return none
  if @mend_too_wide(resize, min(width, resize.site.width), legs) is some(advice) { return advice }
  if @mend_too_narrow(resize, width, legs) is some(advice) { return advice }
  doubled = @mend_calls_before(resize, legs)
  if not @holds_one(resize.link.from) { return doubled }

  // It's on its way into a swap of another width.
  if @graph.swap_that_takes(resize.link.to) is some(id) {
    wanted = resize.before.swapped(@graph.links[id].swap)
    return @rewrite(:wrong_size, @graph.sites[id], resize.before, wanted, resize.site.width)
  }

  // It has just come out of one.
  wanted = if @solution.needed(resize.link.to).has(resize.before) {
    resize.before
  } else {
    Order.host
  }

  if swap_before_resize(legs) is some(swap) {
    return @rewrite(:wrong_size, swap, :host, wanted, width)
  }

  if doubled is not none { return doubled }
  has_swap = legs.any(leg => leg.site.role is :swap(_, _))
  is_wrong_size = has_swap or @meets_kept_swap(resize)
  Advice {
    mistake: if is_wrong_size { :wrong_size } else { :missing },
    fix: @insert(resize, wanted),
  }
}

// Returns the swap from host order that the last leg's value comes straight out of, but for any
// `~`.
fn swap_before_resize(legs: [Leg]) -> Site? {
  at = try legs[..legs.size - 1].find_last_where(leg => leg.site.role != :complement)
  (swap, next) = (legs[at], legs[at + 1])
  is_found =
    swap.site.role is :swap(_, _) and swap.site.to == next.site.from and swap.before == :host
  if is_found { swap.site } else { none }
}

// Whether a value is widened to be tested against a variable that holds too wide a swap's result.
fn Advisor.meets_kept_swap(self, resize: Leg) -> Bool {
  variable = @graph.compared_with(resize.link.to) else return false
  fact = @solution.first_held(variable) else return false
  swap = @widths.copied_results.get(fact) else return false
  @graph.swaps[swap].operand_width <= resize.site.width
}

// If a value is only widened to meet too wide a swap, or only narrowed since one is among its
// operands, narrows that swap to `width`.
fn Advisor.mend_too_wide(self, resize: Leg, width: Width, legs: [Leg]) -> Advice? {
  swap = try @wider_swap(resize, width)
  call = @graph.swaps[swap]
  if call.operand_width > width or @is_narrower_to_blame(swap, resize, width, legs) { return none }

  // A swap to host order says that its operand is foreign, which a number can't be.
  if call.function.is_to_host() and not call.is_of_number { return none }

  from = Order.all.first_where(order => @solution.held(call.operand).has(order)) else Order.host

  // A swap that's inside a mask has to go on agreeing with the other operand.
  is_free = not @widths.too_wide.has(resize.link.to)
    or (@needs_one(call.result) and @solution.needed(call.result).has(resize.before))
  to = if is_free and @holds_one(resize.link.from) {
    resize.before
  } else {
    from.swapped(call.function.effect)
  }

  @rewrite(:wrong_size, call.site, from, to, width)
}

// Returns the swap that has widened a mask or a `~`, if narrowing it would undo this change of
// width and harm no other use. Otherwise returns the one that the value is widened to meet.
fn Advisor.wider_swap(self, resize: Leg, width: Width) -> SwapId? {
  if @widths.too_wide.get(resize.link.to) is some(swap)
      and @graph.swaps[swap].is_uneven()
      and @widths.histories[swap] is WidthHistory { is_used_wide: false, requirement: none, .. } {
    return swap
  }

  if resize.site.width != width { return none }
  @graph.uneven_swaps.get(try @graph.compared_with(resize.link.to))
}

// Whether a change of width is the fault of a narrower swap, and not of this one.
fn Advisor.is_narrower_to_blame(
  self,
  wider: SwapId,
  resize: Leg,
  width: Width,
  legs: [Leg],
) -> Bool {
  // If both operands of a mask are swaps, the use of its result shows which has the wrong size.
  history = @widths.histories[wider]
  if history.is_used_wide and swap_before_resize(legs) is not none { return true }

  // A swap that's too narrow is blamed first. If this one has only widened a mask, that takes wider
  // values that both go into the other's variable and come out of it.
  if @widths.too_narrow.get(resize.link.to) is some(narrower) {
    WidthHistory { is_narrowed, is_widened, .. } = @widths.histories[narrower]
    has_only_widened = history.is_narrowed_back and not history.is_used_wide
    if not has_only_widened or (is_narrowed and is_widened) { return true }
  }

  // So is a swap that gives this value, and cuts its own operand short.
  @graph.uneven_swaps.get(resize.link.from) is some(own) and @graph.swaps[own].operand_width > width
}

// The last leg changes a value to `width`. If a swap is too narrow, widens it so that it needn't.
fn Advisor.mend_too_narrow(self, resize: Leg, width: Width, legs: [Leg]) -> Advice? {
  swap = try @widths.too_narrow.get(resize.link.to)
  (call, history) = (@graph.swaps[swap], @widths.histories[swap])

  // A result that's used straight away can be given whichever order that use needs.
  if swap_before_resize(legs) == call.site { return none }
  operand = @source.quote(call.site.from)
  fix = Fix {
    span: call.site.to,
    replacement: converted(operand, :host, call.function.effect, max(width, resize.site.width)),
    is_shared: history.is_relied_on and history.is_kept,
  }

  Advice { mistake: :wrong_size, fix }
}

// `fix` drops a swap, or gives it another width, so that it leads between these orders. This makes
// sure that all that had room with the swap's old width still does.
fn Advisor.keep_room(
  self,
  mistake: Mistake,
  swap: Site,
  fix: Fix,
  from: Order,
  to: Order,
) -> Advice {
  history = @widths.histories[swap.swap_id()]
  is_dropped = from == to
  if history.requirement is some(:misfit(number, room, can_drop))
      and not (can_drop and is_dropped) {
    return Advice { mistake, fix: none, obstacle: :misfit(number, room) }
  }

  // A swap that's only narrowed was meant to have that width, and so was a sum with it.
  is_needed = history.is_needed_for_value or (history.is_needed_for_carry and is_dropped)
  if history.requirement == :variable or (is_needed and to == :host) {
    return Advice { mistake, fix: @with_declaration(swap, fix) }
  }

  Advice { mistake, fix: Fix { ..fix, is_shared: history.is_given_foreign } }
}

// The swap's statement is a variable's first assignment. This has it declare the swap's width.
fn Advisor.with_declaration(self, swap: Site, fix: Fix) -> Fix {
  span = Span { ..swap.statement, end: fix.span.end }
  code = @source.quote(span)
  (name, some(rest)) = code.trim_suffix(@source.quote(fix.span)).cut('=')
    else panic("only an assignment gives a variable its width")
  Fix { span, replacement: "{name.trim()}: u{swap.width} ={rest}{fix.replacement}" }
}
