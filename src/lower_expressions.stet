// What each kind of expression asks of its operands.
part of lower

// How a value comes about, which decides whether a number that it's tested against has to fit it.
type Making =
  | single
  | foreign     // It's sure to be foreign, or to be a mask or a `~` of values that are.
  | mask        // It's any other mask or `~` with no arithmetic in it.
  | arithmetic  // This includes a mask or a `~` of arithmetic.

// An expression's result. A plain number has no width until it's put somewhere.
data Value {
  node: NodeId,
  span: Span,
  width: Width?,
  literal: u64? = none,
  is_all_ones: Bool = false,
  making: Making = :single,
  is_plain: Bool = false,  // It's a plain number, or is worked out from those alone.
  sizing: Sizing = Sizing {},
}

// Whether this is a number such as 0 or 0xffff, whose bytes read the same both ways.
fn Value.suits_every_order(self) -> Bool {
  if @is_all_ones { return true }
  (some(number), some(width)) = (@literal, @width) else return false
  order.reads_the_same_both_ways(number, width)
}

// The narrowest width that's sure to hold the value. Arithmetic on plain numbers isn't worked out.
fn Value.least_width(self) -> Width? {
  if @literal is some(number) { width_of(number) } else { @width }
}

fn width_of(number: u64) -> Width {
  widths: [Width; 3] = [8, 16, 32]
  widths.first_where(width => number.bit_width() <= width) else 64
}

fn Lowering.value(edit self, expression: Expression) -> Value {
  span = expression.span
  match expression.form {
    :number(number) => {
      Value {
        node: if number == 0 { zero_node } else { host_node },
        span,
        width: none,
        literal: number,
        is_plain: true,
        sizing: Sizing { reach: width_of(number) },
      }
    }
    :all_ones => Value {
      node: host_node,
      span,
      width: none,
      is_all_ones: true,
      is_plain: true,
      sizing: Sizing { can_carry: true },
    }
    :variable => {
      value = @read(@variable(span), span)
      Value { ..value, sizing: @sizings.get(spelling(@text, span)) else value.sizing }
    }
    :load(access) => @read(@field(access), span)
    :call(name, arguments) => @call(name, arguments, span) else fail @error(name, "has no result")
    :arithmetic(operands, growth) => @arithmetic(operands, growth, span)
    :mask(first, rest) => {
      var value = @value(first)
      for masking in rest { value = @mask(value, @value(masking.operand), masking.span) }
      value
    }
    :complement(operand) => @complement(@value(operand), span)
    :equality(left, right) | :ordering(left, right) => {
      (first, second) = (@value(left), @value(right))
      if expression.form is :equality(_, _) {
        @equality(first, second)
      } else {
        @ordering(first, second, span)
      }

      truth_value(span, first.is_plain and second.is_plain)
    }
    :logic(operands) => {
      // Each operand is only compared with zero.
      var is_plain = @value(operands[0]).is_plain
      for operand in operands[1..] {
        if not @optional_operand(operand).is_plain { is_plain = false }
      }

      truth_value(span, is_plain)
    }
  }
}

fn truth_value(span: Span, is_plain: Bool) -> Value {
  Value { node: host_node, span, width: 8, is_plain, sizing: Sizing { bare_width: 8 } }
}

fn Lowering.read(self, slot: Slot, span: Span) -> Value {
  match slot {
    :record(_) => fail @error(span, "is a record, but a number is needed here")
    :place(node, width) | :plain(node, width) => {
      is_foreign = @graph.nodes[node].kind is :marked_place(order) and order != :host
      Value {
        node,
        span,
        width,
        sizing: Sizing { bare_width: width },
        making: if is_foreign { :foreign } else { :single },
      }
    }
  }
}

fn Lowering.swap(edit self, swap: Swap, argument: Expression, span: Span) -> Value {
  operand = @value(argument)
  fitted = @fit(operand, swap.width)
  id = SwapId(@graph.swaps.size)
  node = if fitted.node == zero_node { zero_node } else { @graph.add_value() }
  @graph.add_swap(SwapCall {
    function: swap,
    site: Site {
      role: :swap(swap, id),
      statement: @statement,
      from: operand.span,
      to: span,
      width: swap.width,
    },
    operand: fitted.node,
    result: node,
    operand_width: operand.least_width() else swap.width,
    is_of_number: operand.literal is not none,
    may_cut: operand.sizing.reach > swap.width,
  })

  Value {
    node,
    span,
    width: swap.width,
    making: if operand.node == host_node { :foreign } else { :single },
    sizing: @sizing_of_swap(id, operand),
  }
}

fn Lowering.arithmetic(edit self, operands: [Expression], growth: Growth, span: Span) -> Value {
  var total = Value {
    node: host_node,
    span,
    width: none,
    is_plain: true,
    sizing: Sizing { reach: if growth == :scales { 64 } else { 8 }, can_carry: growth == :carries },
  }

  for operand in operands {
    value = @value(operand)
    @link(value, host_node, span, :arithmetic)
    total = @computed(total, value, span)
  }

  total
}

// What arithmetic makes of two values.
fn Lowering.computed(self, left: Value, right: Value, span: Span) -> Value {
  Value {
    node: host_node,
    span,
    width: wider(left.width, right.width),
    making: :arithmetic,
    is_plain: left.is_plain and right.is_plain,
    sizing: @sizing_of_pair(left, right),
  }
}

fn Lowering.equality(edit self, left: Value, right: Value) {
  if left.node == zero_node or right.node == zero_node { return }
  width = wider(left.width, right.width) else return
  for (side, other) in [(left, right), (right, left)] {
    if side.making is not :mask | :arithmetic or wider(other.least_width(), width) == width {
      continue
    }

    @note_number(side, other)

    // Arithmetic is widened as in C. A mask with it is in host order too, or else gets a finding.
    if side.making == :arithmetic { return }

    // Any other mask has to pass if it would as arithmetic, which is when it's in host order.
    @hints.add_misfit(Misfit { mask: side.span, number: other.span, width })
    return @link(Value { ..left, width }, right.node, right.span, :equality)
  }

  (first, second) = @fit_sides(left, right, width)
  if first.suits_every_order() or second.suits_every_order() { return }
  @link(first, second.node, second.span, :equality)
}

// Gives the two sides of an equality test or a mask the width of the wider one.
fn Lowering.fit_sides(edit self, left: Value, right: Value, width: Width) -> (Value, Value) {
  for (side, other) in [(left, right), (right, left)] {
    if other.literal is not none { @note_number(side, other) }
    @note_destination(side, other.width)
    @note_partner(side, other)
  }

  (first, second) = (@resize(left, width), @resize(right, width))
  @note_masked_swap(left, right.width, second.node)
  @note_masked_swap(right, left.width, first.node)
  (first, second)
}

// Numbers are unsigned, so even `<` with zero only asks whether the other side is zero.
fn Lowering.ordering(edit self, left: Value, right: Value, span: Span) {
  if left.node == zero_node or right.node == zero_node { return }
  @link(left, host_node, span, :ordering)
  @link(right, host_node, span, :ordering)
}

// Gives a value the width of what it's put in.
fn Lowering.fit(edit self, value: Value, width: Width) -> Value {
  @note_destination(value, width)
  @note_reliance(value, width)
  fitted = @resize(value, width)
  @note_masked_swap(value, width, fitted.node)
  fitted
}

// Widening or narrowing a value keeps its low bytes, so it's only right in host order. The result
// keeps the order that the value really has, so that a wrongly sized swap is reported just once.
fn Lowering.resize(edit self, value: Value, width: Width) -> Value {
  if value.literal is some(number) and number.bit_width() > width {
    fail @error(value.span, "doesn't fit in {width} bits")
  }

  if value.width == width or value.node == host_node or value.node == zero_node {
    return Value { ..value, width }
  }

  resized = Value { node: @graph.add_value(), span: value.span, width }
  @link(value, resized.node, value.span, :resize(width))
  @link(resized, host_node, value.span, :resize_check)
  @note_resize(value, resized)
  resized
}

fn wider(a: Width?, b: Width?) -> Width? {
  (some(first), some(second)) = (a, b) else return a else b
  max(first, second)
}
