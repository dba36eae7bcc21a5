// Works out how each value's width depends on swaps. A variable with no declaration is as wide as
// its first value, so an edit to one swap can change the width of much else.
part of lower

// Each field answers one question about a value.
data Sizing {
  // Which swap does it get its width from? Widening that swap would widen the value.
  swap: SwapId? = none,
  // If that swap widens its operand, what would be left without it?
  unpadded: Unpadded? = none,
  // Which swap in it cuts an operand short? Dropping that swap could widen the value.
  cut: SwapId? = none,
  // What width would be left if edits dropped or narrowed every swap that widens a part of it?
  bare_width: Width? = none,
  // What width may its numbers, products and shifts need, however narrow its other operands are?
  reach: Width = 8,
  // May a sum, a difference or a `~` in it set bits above its operands' width?
  can_carry: Bool = false,
}

// What a value would be without the swap that widens it.
data Unpadded {
  width: Width?,
  number: (u64, Span)? = none,   // This is set if only a plain number would be left.
  has_arithmetic: Bool = false,  // What would be left is arithmetic, which any number fits.
  is_in_variable: Bool = false,
  is_masked: Bool = false,  // The swap's result went straight into a mask or a `~`.
}

fn Lowering.sizing_of_swap(self, swap: SwapId, operand: Value) -> Sizing {
  call = @graph.swaps[swap]
  width = call.function.width

  // Of two swaps in a row, only one is edited at a time.
  is_of_swap = operand.sizing.swap is some(inner) and @graph.swaps[inner].site.to == operand.span
  bare_width = if is_of_swap { operand.width } else { operand.sizing.bare_width }
  unpadded = Unpadded {
    width: operand.width,
    number: operand.literal.map(number => (number, operand.span)),
    has_arithmetic: operand.making == :arithmetic,
  }

  Sizing {
    swap,
    unpadded: if operand.width is some(own) and own >= width { none } else { unpadded },
    cut: if call.operand_width > width { swap } else { none },
    bare_width: bare_width.map(bare => min(bare, width)),
    reach: min(operand.sizing.reach, width),
    can_carry: operand.sizing.can_carry,
  }
}

// Arithmetic or a mask is as wide as its wider operand.
fn Lowering.sizing_of_pair(self, left: Value, right: Value) -> Sizing {
  is_left_widest = wider(left.width, right.width) == left.width
  (widest, other) = if is_left_widest { (left, right) } else { (right, left) }
  (first, second) = (left.sizing, right.sizing)
  Sizing {
    swap: if left.width == right.width { first.swap else second.swap } else { widest.sizing.swap },
    unpadded: unpadded_pair(widest.sizing, other),
    cut: @deeper_cut(first.cut, second.cut),
    bare_width: wider(first.bare_width, second.bare_width),
    reach: max(first.reach, second.reach),
    can_carry: first.can_carry or second.can_carry,
  }
}

// Both operands may get their widths from the same swap.
fn unpadded_pair(widest: Sizing, other: Value) -> Unpadded? {
  unpadded = try widest.unpadded
  other_width = if other.sizing.swap == widest.swap and other.sizing.unpadded is some(own) {
    own.width
  } else {
    other.width
  }

  Unpadded { ..unpadded, width: wider(unpadded.width, other_width), number: none }
}

fn Lowering.deeper_cut(self, first: SwapId?, second: SwapId?) -> SwapId? {
  (some(a), some(b)) = (first, second) else return first else second
  if @graph.swaps[b].operand_width > @graph.swaps[a].operand_width { b } else { a }
}

// The value is the result of a mask or a `~`, and keeps an operand's order.
fn Sizing.masked(self) -> Sizing {
  unpadded = @unpadded else return self
  is_masked = unpadded.is_masked or not unpadded.is_in_variable
  Sizing { ..self, unpadded: Unpadded { ..unpadded, is_masked } }
}

// Returns what a variable with no declaration keeps of its first value's sizing, or none if its
// width doesn't depend on a swap.
fn Lowering.sizing_of_variable(self, first: Value, width: Width) -> Sizing? {
  Sizing { swap, unpadded, cut, bare_width, .. } = first.sizing
  is_cut = cut is some(id) and @graph.swaps[id].operand_width > width
  if swap is none and not is_cut { return none }
  Sizing {
    swap,
    unpadded: unpadded.map(it => Unpadded { ..it, number: none, is_in_variable: true }),
    cut: if is_cut { cut } else { none },
    bare_width: if swap is none { width } else { bare_width else width },
  }
}
