// `~` and the masks `&`, `|` and `^`. They work on each byte by itself, so any order will do for
// them, if a mask's operands agree.
//
// A mask's result gets its order from the left operand. But zero has no order to give, so where the
// left one may be zero, the right one flows to the result as well.
part of lower

fn Lowering.mask(edit self, left: Value, right: Value, span: Span) -> Value {
  var result = @computed(left, right, span)
  width = result.width else return result
  has_number = result.is_plain or left.is_host_number(width) or right.is_host_number(width)
  if not has_number { result.making = making_of_mask(left, right) }
  if has_number or result.is_only_host() {
    for operand in [left, right] { @link(operand, host_node, span, :arithmetic) }
    return result
  }

  (first, second) = @fit_sides(left, right, width)
  for (number, other) in [(first, second), (second, first)] {
    if number.is_plain and number.node != zero_node {
      return @flip(other, result, :masked(:number))
    }
  }

  if first.node == zero_node { return @keep_order(second, result, :masked(:number)) }

  partner: Partner = if second.node == zero_node {
    :number
  } else if second.node == first.node {
    :same_node
  } else {
    :separate
  }

  has_many_sources = @graph.nodes[second.node].has_many_sources
  masked = @keep_order(first, result, :masked(partner), has_many_sources)
  @link(first, second.node, second.span, :mask(Mask { result: masked.node, span }))
  masked
}

fn making_of_mask(left: Value, right: Value) -> Making {
  if left.making == :arithmetic or right.making == :arithmetic { return :arithmetic }
  if (left.is_plain or left.making == :foreign) and (right.is_plain or right.making == :foreign) {
    :foreign
  } else {
    :mask
  }
}

fn Lowering.complement(edit self, operand: Value, span: Span) -> Value {
  result = Value {
    ..operand,
    node: host_node,
    span,
    literal: none,
    is_all_ones: false,
    sizing: Sizing { ..operand.sizing, can_carry: true },
    making: making_of_mask(operand, operand),
  }

  if result.is_only_host() { result } else { @flip(operand, result, :complement) }
}

// A single byte, and what's worked out from plain numbers alone, can have no other order.
fn Value.is_only_host(self) -> Bool { @is_plain or @width == 8 }

// Whether it's plain, and doesn't suit every order at this width.
fn Value.is_host_number(self, width: Width) -> Bool {
  does_fit = @literal is not some(number) or number.bit_width() <= width
  @is_plain and not (does_fit and Value { ..self, width }.suits_every_order())
}

// Keeps the operand's order, but may turn zero into a number such as 0xffff.
fn Lowering.flip(edit self, operand: Value, result: Value, role: Role) -> Value {
  flipped = @keep_order(operand, result, role)
  width = result.width else panic("only a plain number has no width")
  @flips.push(
    (flipped.node, Site { role, statement: @statement, from: operand.span, to: result.span, width })
  )
  flipped
}

// Gives a result the order of this operand.
fn Lowering.keep_order(
  edit self,
  operand: Value,
  result: Value,
  role: Role,
  has_many_sources: Bool = false,
) -> Value {
  if operand.node == host_node { return result }
  node = @graph.add_value(has_many_sources)
  @link(operand, node, result.span, role)
  Value { ..result, node, sizing: result.sizing.masked() }
}

// Only the whole graph shows which operands may be zero. Returns the masks' results that always
// have an order.
fn Lowering.finish_masks(edit self) -> Set<NodeId> {
  var ordered = Set<NodeId>()
  if @graph.masks.is_empty() and @flips.is_empty() { return ordered }
  may_lack_order = @find_orderless()
  @numbers.extend(@flips.filter(((node, _)) => may_lack_order[Int(node)]))
  for id in copy @graph.masks {
    (link, site) = (copy @graph.links[id], copy @graph.sites[id])
    :mask(mask) = site.role else panic("only masks are listed")
    if not may_lack_order[Int(mask.result)] { ordered.add(mask.result) }
    if not may_lack_order[Int(link.from)] { continue }
    flow = Site { ..site, role: :masked(:separate), from: site.to, to: mask.span }
    @graph.connect(link.to, mask.result, flow)
  }

  ordered
}

// Says of each node whether it can be zero or a number that suits every order, in any call. What
// gets no value at all, like the result of a call that never returns, has no order either.
fn Lowering.find_orderless(self) -> List<Bool> {
  var is_number = @graph.nodes.map(node => node.is_given_zero)
  for (node, _) in @numbers { is_number[Int(node)] = true }
  count = is_number.size
  has_value =
    spread(@graph, List.filled_by(count, at => is_number[at] or @graph.nodes[at].kind != :value))
  spread(@graph, List.filled_by(count, at => is_number[at] or not has_value[at]))
}

// Marks all that the marked nodes flow to. A mask's result needs both its operands to be marked.
fn spread(graph: Graph, take is_marked: List<Bool>) -> List<Bool> {
  var pending = List<NodeId>()
  for id: NodeId, _ in graph.nodes {
    if is_marked[Int(id)] { pending.push(id) }
  }

  while pending.pop() is some(node) {
    graph.each_step(node, step => {
      link = graph.links[step.link]
      end = link.end(step.is_forward)
      next = match graph.sites[step.link].role {
        :mask(mask) if is_marked[Int(end)] => mask.result
        :masked(:separate) => return
        else => if step.is_forward and link.kind != :must_match { end } else { return }
      }

      if not replace(edit is_marked[Int(next)], true) { pending.push(next) }
    })
  }

  is_marked
}
