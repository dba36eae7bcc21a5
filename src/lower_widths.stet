// Notes where a program relies on the width that a swap gives its operand. Dropping or narrowing
// such a swap could cut a value short, or leave input that's refused. Widening one could change the
// width of a foreign value.
part of lower

// The swap that gives a value its width, and what the value would be without it.
data Sizer {
  swap: SwapId,
  width_without: Width?,
  number: (u64, Span)? = none,   // This is set if only a plain number would be left.
  has_arithmetic: Bool = false,  // What would be left is arithmetic, which any number fits.
  is_in_variable: Bool = false,
  is_masked: Bool = false,  // The swap's result went straight into a mask or a `~`.
}

fn Sizer.of_swap(swap: SwapId, width: Width, operand: Value) -> Sizer? {
  if operand.width is some(own) and own >= width { return none }
  Sizer {
    swap,
    width_without: operand.width,
    number: operand.literal.map(number => (number, operand.span)),
    has_arithmetic: operand.making == :arithmetic,
  }
}

// Arithmetic is as wide as its widest operand. Both may get their widths from the same swap.
fn sizer_of_arithmetic(first: Value, second: Value) -> Sizer? {
  (widest, other) = if wider(first.width, second.width) == first.width {
    (first, second)
  } else {
    (second, first)
  }

  sizer = try widest.sizer
  other_width = if other.sizer is some(own) and own.swap == sizer.swap {
    own.width_without
  } else {
    other.width
  }

  Sizer { ..sizer, width_without: wider(sizer.width_without, other_width), number: none }
}

// A variable with no declaration takes its width from `value`.
fn Lowering.note_first_value(edit self, name: Span, value: Value) {
  if value.cut is some(cut) and value.width is some(width) and width < cut.operand_width {
    @cuts[spelling(@text, name)] = cut
  }

  sizer = value.sizer else return
  if sizer.width_without is none { @note_event(sizer.swap, :required(:variable)) }
  @sizers[spelling(@text, name)] = Sizer { ..sizer, number: none, is_in_variable: true }
}

// A variable that already has its width is given `value`.
fn Lowering.note_later_value(edit self, name: Span, value: Value) {
  @note_room_for(@sizers.get(spelling(@text, name)), value)
  if @cuts.get(spelling(@text, name)) is some(cut) { @note_event(cut.swap, :given(value.node)) }
}

// `side` is tested against a number, or masked with one.
fn Lowering.note_number(edit self, side: Value, number: Value) {
  if side.making == :arithmetic and side.sizer?.is_in_variable != true { return }
  @note_room_for(side.sizer, number)
}

// Something that gets its width from `sizer` has to have room for `value`.
fn Lowering.note_room_for(edit self, sizer: Sizer?, value: Value) {
  some(Sizer { swap, width_without: some(width), is_in_variable, has_arithmetic, .. }) =
    sizer else return
  if (value.least_width() else width) <= width { return }
  if is_in_variable {
    @note_event(swap, :required(:variable))
  } else {
    @note_event(swap, :required(:misfit(value.span, width, has_arithmetic)))
  }
}

// `value` is put in, or tested against, something of this width.
fn Lowering.note_destination(edit self, value: Value, width: Width?) {
  some(Sizer { swap, number: some((number, span)), .. }) = value.sizer else return
  if width is some(bits) and number.bit_width() > bits {
    @note_event(swap, :required(:misfit(span, bits, false)))
  }
}

// `value` meets something of this width, and `resized` is whichever of the two had to change.
fn Lowering.note_masked_swap(edit self, value: Value, width: Width?, resized: NodeId) {
  (some(sizer), some(own), some(other)) = (value.sizer, value.width, width) else return
  if not sizer.is_masked or value.node == host_node { return }
  if other >= own {
    @note_event(sizer.swap, :used_wide)
  } else if (sizer.width_without else other) <= other {
    @note_event(sizer.swap, :narrowed_back(resized))
  }
}

// A swap that's narrower than its operand. Without it, a value would be as wide as that operand.
data Cut { swap: SwapId, operand_width: Width }

fn Cut.of_swap(swap: SwapId, width: Width, operand: Value) -> Cut? {
  operand_width = try operand.width
  if operand_width > width { Cut { swap, operand_width } } else { none }
}

fn deeper_cut(first: Cut?, second: Cut?) -> Cut? {
  (some(a), some(b)) = (first, second) else return first else second
  if b.operand_width > a.operand_width { b } else { a }
}
