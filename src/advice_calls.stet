// Finds the values that two calls to one routine have each swapped.
part of advice

// A swap, or a whole call that has the effect of one. `at` is the position of the swap's leg.
data Conversion { at: Int, effect: Order }

// A call that converts a value again. `first` is the position of the conversion before it.
data Repeat { first: Int, call: Span }

// A call that the legs have gone into, and how things stood then.
data OpenCall { call: Call, at: Int, order: Order, last: Conversion?, found: Repeat? }

// The routine is right for its first call, so there's nothing in it to edit.
fn Advisor.mend_calls(self, legs: [Leg], difference: Order) -> Advice? {
  call = try second_call(legs, difference)
  if @mend_loop(legs, difference) is not none { return none }
  Advice { mistake: :doubled, fix: none, obstacle: :second_call(call) }
}

// If a swap of another width is behind a change of width, that's the likelier mistake.
fn Advisor.mend_calls_before(self, resize: Leg, legs: [Leg]) -> Advice? {
  if @meets_kept_swap(resize) or legs.any(leg => @graph.uneven_swaps.has(leg.link.to)) {
    return none
  }

  @mend_calls(legs, resize.before)
}

// Returns the outermost call that repeats the conversion before it, by the same routine. A call
// that gives the value back in the order that it came in doesn't count as converting it.
fn second_call(legs: [Leg], difference: Order) -> Span? {
  var open = List<OpenCall>(), last: Conversion? = none, found: Repeat? = none
  var makers = Set<(Int, Size)>()  // Each is a conversion, and a routine that it happened in.
  for at, leg in legs {
    if leg.site.role is :argument(_) | :outside_argument(_) and leg.call is some(call) {
      open.push(OpenCall { call, at, order: leg.before, last, found })
    } else if leg.site.role is :result(_) and leg.call is some(call) {
      closed = open.pop()
      if closed is some(entry) and entry.order == leg.after {
        last = entry.last
        if found is some(repeat) and repeat.first < entry.at { found = entry.found }
      } else if edit last is some(conversion) {
        makers.add((conversion.at, call.routine))
        if closed is some(entry) { conversion.effect = entry.order.swapped(leg.after) }
      }
    } else if leg.link.swap != :host {
      if last is some(first) and first.effect == difference and leg.link.swap == difference {
        var since =
          open[open.partition_point(entry => entry.at < first.at)..].map(entry => entry.call)
        if leg.call is some(call) { since.push(call) }
        if since.first_where(call => makers.has((first.at, call.routine))) is some(call) {
          found = Repeat { first: first.at, call: call.span }
        }
      }

      last = Conversion { at, effect: leg.link.swap }
      if (leg.call else open.last()?.call) is some(call) { makers.add((at, call.routine)) }
    }
  }

  found?.call
}
