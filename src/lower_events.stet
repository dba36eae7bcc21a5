// Notes what happens to the variables and expressions that get their width from a swap, so that the
// advice can tell when that swap is too narrow, and when it's all that gives a variable room.
part of lower

// A variable has the width of this swap. `bare_width` is the least that edits could leave it.
data BorrowedWidth { swap: SwapId, bare_width: Width }

// A variable with no declaration takes its width from `value`.
fn Lowering.borrow_width(edit self, name: Span, value: Value) {
  swap = value.width_swap else return
  @note_event(swap, :kept)
  width = @graph.swaps[swap].site.width
  if value.bare_width is none { @note_event(swap, :needed_for_carry) }
  @borrowed_widths[spelling(@text, name)] = BorrowedWidth {
    swap,
    bare_width: value.bare_width else width,
  }
}

// Returns the bare width of a swap's operand. Of two swaps in a row, only one is edited at a time.
fn Lowering.bare_width_of(self, operand: Value) -> Width? {
  is_swap = operand.width_swap is some(swap) and @graph.swaps[swap].site.to == operand.span
  if is_swap { operand.width } else { operand.bare_width }
}

// A result is as wide as its wider operand.
fn width_swap_of(left: Value, right: Value) -> SwapId? {
  if left.width == right.width { return left.width_swap else right.width_swap }
  if wider(left.width, right.width) == left.width { left.width_swap } else { right.width_swap }
}

// Gives a value the width of the unmarked variable that it's put in.
fn Lowering.fit_variable(edit self, name: Span, value: Value, width: Width) -> Value {
  BorrowedWidth { swap, bare_width } =
    @borrowed_widths.get(spelling(@text, name)) else return @fit(value, width)
  if bare_width < width {
    if max(value.reach, value.bare_width else 8) > bare_width {
      @note_event(swap, :needed_for_value)
    }

    if value.can_carry { @note_event(swap, :needed_for_carry) }
  }

  if value.cut is not none { @note_event(swap, :cut) }
  if value.width_swap == swap { return @fit(Value { ..value, width_swap: none }, width) }

  fitted = @fit(value, width)
  if value.width == width { @note_event(swap, :relied_on(value.node)) }
  if wider(value.width, width) != width { @note_event(swap, :narrowed(fitted.node)) }
  fitted
}

fn Lowering.note_resize(edit self, value: Value, resized: Value) {
  swap = value.width_swap else return
  if wider(value.width, resized.width) == value.width { return }
  @note_event(swap, :widened(resized.node))
  if value.cut is not none { @note_event(swap, :cut) }
}

// `value` meets something of this width, which wouldn't follow a change to its own.
fn Lowering.note_reliance(edit self, value: Value, width: Width?) {
  swap = value.width_swap else return
  if value.width == width { @note_event(swap, :relied_on(value.node)) }
}

// `value` is tested against `other`, or masked with it. Zero and `~0` suit every width.
fn Lowering.note_partner(edit self, value: Value, other: Value) {
  if other.width_swap == value.width_swap or other.node == zero_node or other.is_all_ones { return }
  @note_reliance(value, other.width else value.width)
}

fn Lowering.note_event(edit self, swap: SwapId, event: WidthEvent) {
  @graph.width_events.push((swap, event))
}
