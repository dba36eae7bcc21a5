// Keeps edits from throwing bits away. If a swap is too narrow for the values that share its width,
// converting those where they meet wider ones would do that. So would dropping a swap whose width
// they need.
part of advice

// `is_wide_both_ways` says that wider values go into its variable, and come out of it.
data NarrowSwap { call: SwapCall, is_shared: Bool, is_wide_both_ways: Bool }

// What has happened to all that gets its width from one swap.
data WidthHistory {
  is_cut: Bool = false,
  is_narrowed: Bool = false,
  is_widened: Bool = false,
  is_relied_on: Bool = false,
}

// If a foreign value relies on the present width, it's only changed to save bits that are both sure
// to be lost and later wanted.
fn WidthHistory.is_too_narrow(self, may_cut: Bool) -> Bool {
  if @is_widened and (@is_cut or @is_narrowed) { return true }
  not @is_relied_on and (@is_narrowed or may_cut)
}

// Gives the swap that's to blame for each change of width that has one.
fn find_narrow_swaps(graph: Graph, solution: Solution) -> Map<NodeId, NarrowSwap> {
  var histories = SideTable<SwapId, WidthHistory>.filled(graph.swaps, WidthHistory {})
  for (swap, event) in graph.width_events {
    edit history = histories[swap]
    match event {
      :cut => history.is_cut = true
      :narrowed(_) => history.is_narrowed = true
      :widened(_) => history.is_widened = true
      :relied_on(value) => if solution.held(value).has_foreign() { history.is_relied_on = true }
    }
  }

  var blamed = Map<NodeId, NarrowSwap>()
  for (swap, event) in graph.width_events {
    :narrowed(resized) | :widened(resized) = event else continue
    (call, history) = (graph.swaps[swap], histories[swap])

    // A foreign operand can't change its width, and gets a finding of its own if it does.
    if solution.held(call.operand).has_foreign() or not history.is_too_narrow(call.may_cut) {
      continue
    }

    blamed[resized] = NarrowSwap {
      call,
      is_shared: history.is_relied_on and call.is_kept,
      is_wide_both_ways: history.is_narrowed and history.is_widened,
    }
  }

  blamed
}

// The last leg changes a value to `width`. If a swap is too narrow, widens it so that it needn't.
fn Advisor.widen_swap(self, resize: Leg, width: Width, legs: [Leg]) -> Advice? {
  NarrowSwap { call, is_shared, .. } = try @narrow_swaps.get(resize.link.to)
  :swap(swap) = call.site.role else panic("a swap's site says which swap it is")

  // A result that's used straight away can be given whichever order that use needs.
  if swap_before_resize(legs) == call.site { return none }
  replacement =
    converted(@source.quote(call.site.from), :host, swap.effect, max(width, resize.site.width))
  Advice { mistake: :wrong_size, fix: Fix { span: call.site.to, replacement, is_shared } }
}

// Whether a variable would be too narrow for a value in host order, if the swap were dropped or
// were narrowed to lead between these orders. A swap that's narrowed was meant to have that width,
// and so was a sum with it.
fn Advisor.needs_room(self, swap: Site, from: Order, to: Order) -> Bool {
  call = @needed_swaps.get(swap.to) else return false
  to == :host and (call.is_needed_for_value or from == to)
}
