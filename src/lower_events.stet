// Notes what happens to the values whose width depends on a swap. From these events the advice can
// tell whether that swap has the wrong size, and what an edit to it would do to them.
part of lower

// A variable with no declaration takes its width from `value`.
fn Lowering.size_variable(edit self, name: Span, value: Value, width: Width) {
  variable = @sizing_of_variable(value, width) else return
  @sizings[spelling(@text, name)] = variable
  swap = variable.swap else return
  @note_event(swap, :kept)
  if value.sizing.bare_width is none { @note_event(swap, :needed_for_carry) }
  if variable.unpadded is some(Unpadded { width: none, .. }) {
    @note_event(swap, :required(:variable))
  }

  @note_contents(variable, value, width)
}

// Gives a value the width of the unmarked variable that it's put in, which already has one.
fn Lowering.fit_variable(edit self, name: Span, value: Value, width: Width) -> Value {
  variable = copy @sizings.get(spelling(@text, name)) else return @fit(value, width)
  @note_room_for(variable, value)
  if variable.cut is some(cut) { @note_event(cut, :given(value.node)) }
  swap = variable.swap else return @fit(value, width)
  @note_contents(variable, value, width)

  // Both would follow any change to the swap's width, so neither relies on the present one.
  if value.sizing.swap == swap {
    @note_masked_swap(value, width, value.node)
    return value
  }

  fitted = @fit(value, width)
  if value.width == width { @note_event(swap, :relied_on(value.node)) }
  if wider(value.width, width) != width { @note_event(swap, :narrowed(fitted.node)) }
  fitted
}

// A variable of this width holds `value`, which may need more room than edits would leave it.
fn Lowering.note_contents(edit self, variable: Sizing, value: Value, width: Width) {
  Sizing { swap: some(swap), bare_width: some(room), .. } = variable else return
  Sizing { cut, bare_width, reach, can_carry, .. } = value.sizing
  if cut is not none { @note_event(swap, :cut) }
  if room >= width { return }
  if max(reach, bare_width else 8) > room { @note_event(swap, :needed_for_value) }
  if can_carry { @note_event(swap, :needed_for_carry) }
}

// `side` is tested against a number, or masked with one.
fn Lowering.note_number(edit self, side: Value, number: Value) {
  if side.making == :arithmetic and side.sizing.unpadded?.is_in_variable != true { return }
  @note_room_for(side.sizing, number)
}

// Something with this sizing has to have room for `value`.
fn Lowering.note_room_for(edit self, sizing: Sizing, value: Value) {
  Sizing { swap: some(swap), unpadded: some(unpadded), .. } = sizing else return
  room = unpadded.width else return
  if (value.least_width() else room) <= room { return }
  if unpadded.is_in_variable {
    @note_event(swap, :required(:variable))
  } else {
    @note_event(swap, :required(:misfit(value.span, room, unpadded.has_arithmetic)))
  }
}

// `value` is put in, or tested against, something of this width.
fn Lowering.note_destination(edit self, value: Value, width: Width?) {
  Sizing { swap: some(swap), unpadded: some(unpadded), .. } = value.sizing else return
  (some((number, span)), some(room)) = (unpadded.number, width) else return
  if number.bit_width() > room { @note_event(swap, :required(:misfit(span, room, false))) }
}

// `value` meets something of this width, and `resized` is whichever of the two had to change.
fn Lowering.note_masked_swap(edit self, value: Value, width: Width?, resized: NodeId) {
  Sizing { swap: some(swap), unpadded: some(unpadded), .. } = value.sizing else return
  (some(own), some(other)) = (value.width, width) else return
  if not unpadded.is_masked or value.node == host_node { return }
  if other >= own {
    @note_event(swap, :used_wide)
  } else if (unpadded.width else other) <= other {
    @note_event(swap, :narrowed_back(resized))
  }
}

fn Lowering.note_resize(edit self, value: Value, resized: Value) {
  swap = value.sizing.swap else return
  if wider(value.width, resized.width) == value.width { return }
  @note_event(swap, :widened(resized.node))
  if value.sizing.cut is not none { @note_event(swap, :cut) }
}

// `value` meets something of this width, which wouldn't follow a change to its own.
fn Lowering.note_reliance(edit self, value: Value, width: Width?) {
  swap = value.sizing.swap else return
  if value.width == width { @note_event(swap, :relied_on(value.node)) }
}

// `value` is tested against `other`, or masked with it. Zero and `~0` suit every width.
fn Lowering.note_partner(edit self, value: Value, other: Value) {
  if other.sizing.swap == value.sizing.swap or other.node == zero_node or other.is_all_ones {
    return
  }

  @note_reliance(value, other.width else value.width)
}

fn Lowering.note_event(edit self, swap: SwapId, event: WidthEvent) {
  @hints.width_events.push((swap, event))
}
