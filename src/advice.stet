// Names the mistake behind a contradiction, and suggests an edit that mends it.
//
// Any swap along a chain would mend that chain. To choose one, this looks at what else each value
// holds and needs: an edit is safe where only the wrong order arrives, and only one is needed.
part advice_calls, advice_doubts, advice_fields, advice_legs, advice_widths

import ./doubts { Doubts }
import ./evidence { Evidence, Hop, Side }
import ./graph { BodyId, Call, Graph, Handover, Link, LinkId, NodeId, Role, Site, Step, SwapId }
import ./hints { Hints, Misfit, Requirement }
import ./inference { Inference }
import ./lexer { word_bytes }
import ./order { Order, Width, swap_name }
import ./solver { FactId, Solution }
import ./source { Source, Span }

pub table Mistake | title: Str {
  missing         | "missing swap"
  doubled         | "doubled swap"
  needless        | "needless swap"
  wrong_kind      | "wrong kind of swap"
  wrong_size      | "wrongly sized swap"
}

// `is_shared` says that the edit changes a variable that's also needed in its present order, or
// at its present width. If `span` is empty, the edit inserts a statement.
pub data Fix { span: Span, replacement: Text, is_shared: Bool = false }

// Why no one edit would mend a contradiction.
pub type Obstacle =
  | several_orders
  | misfit(number: Span, Width)
  | in_loop(code: Span)
  | second_call(Span)

// `obstacle` only matters if there's no fix. So does `caller`, an argument that brings the wrong
// order into a routine.
pub data Advice {
  mistake: Mistake,
  fix: Fix?,
  obstacle: Obstacle = :several_orders,
  caller: Span? = none,
}

// The code that has to change, if the advice names any.
pub fn Advice.culprit(self) -> Span? {
  if @obstacle is :second_call(call) { call } else { @fix?.span else @caller }
}

pub type Advisor {
  source: read Source,
  graph: read Graph,
  hints: read Hints,
  solution: read Solution,
  doubts: read Doubts,
  widths: Widths,
  shared_arguments: Set<LinkId>,
  twin_swaps: Set<Span>,
  remedies: List<(u32, Remedy)>,
  statement_needs: Set<StatementNeed>,
  // The values that recursion may bring back, after a routine has converted them for outside code.
  recycled: Set<NodeId>,
}

pub fn Advisor.new(source: Source, graph: Graph, hints: Hints, inferred: Inference) -> Advisor {
  solution = inferred.solution
  Advisor {
    source,
    graph,
    hints,
    solution,
    doubts: inferred.doubts,
    widths: Widths(graph, hints, solution),
    shared_arguments: find_shared_arguments(graph, solution),
    twin_swaps: find_twin_swaps(graph, solution),
    remedies: find_remedies(graph, solution, inferred.doubts),
    statement_needs: find_statement_needs(graph, solution),
    recycled: graph.reach(hints.shared_exits, is_forward: true, _ => true),
  }
}

// Finds the swaps whose results have several orders, which go together with another value's.
fn find_twin_swaps(graph: Graph, solution: Solution) -> Set<Span> {
  var twins = Set<NodeId>(), swaps = Set<Span>()
  if graph.split_pairs.is_empty() { return swaps }

  for pair in graph.split_pairs { twins.extend([pair.left, pair.right]) }
  for id: LinkId, link in graph.links {
    if graph.sites[id].role is :swap(_, _)
        and twins.has(link.to)
        and not solution.held(link.to).is_single() {
      swaps.add(graph.sites[id].to)
    }
  }

  swaps
}

pub fn Advisor.advise(self, evidence: Evidence) -> Advice {
  claim if result.mistake == :wrong_size {
    @graph.sites.get(evidence.link)?.role is some(:resize_check | :handover(_))
  }

  advice = @choose(evidence)
  if @declare_inplace(evidence) is some(fix) { return Advice { mistake: advice.mistake, fix } }
  if advice.fix is some(fix) and @misfit_around(fix.span) is some(misfit) {
    return Advice { ..advice, fix: none, obstacle: :misfit(misfit.number, misfit.width) }
  }

  Advice { ..advice, fix: advice.fix.map(fix => @kept_apart(fix)) }
}

// Such a mask is only accepted since it may be in host order, so an edit there could have it
// refused.
fn Advisor.misfit_around(self, code: Span) -> Misfit? {
  misfit = try @hints.misfits.get(@hints.misfits.partition_point(it => it.mask.end < code.end))
  if misfit.mask.start < code.end { misfit } else { none }
}

// Adds a blank where the edit would run into the word next to it, as in `return(n + 1) * 2`.
fn Advisor.kept_apart(self, fix: Fix) -> Fix {
  (before, after) = (@source.text[..fix.span.start], @source.text[fix.span.end..])
  code = fix.replacement
  Fix { ..fix, replacement: "{blank_between(before, code)}{code}{blank_between(code, after)}" }
}

fn blank_between(first: Str, second: Str) -> Str {
  if word_bytes.has(first[first.size - 1]) and word_bytes.has(second[0]) { " " } else { "" }
}

// Several kinds of edit could often mend one mismatch, so their order here decides which is given.
// Those that know a particular mistake come first, and a new swap is the last resort.
fn Advisor.choose(self, evidence: Evidence) -> Advice {
  claim if result.mistake == :wrong_size {
    @graph.sites.get(evidence.link)?.role is some(:resize_check | :handover(_))
  }

  mismatch = @mismatch_of(evidence)
  Mismatch { site, left, right, difference } = mismatch

  // All the others go by the inferred orders, which may be wrong where a doubted swap has a part.
  if @mend_doubted_swap(mismatch) is some(advice) { return advice }

  // A field that goes to outside code isn't an expression, so no swap can be put around it.
  if site.role is :handover(handover) { return @mend_handover(evidence, handover, left.legs) }

  // A wrongly sized swap, or a call that's made twice, isn't mended by changing the value's order.
  special = if site.role == :resize_check {
    @mend_resize(left.legs)
  } else {
    @mend_calls(left.legs, difference) else @mend_calls(right.legs, difference)
  }

  if special is some(advice) { return advice }

  // The search for a wrong swap would blame a doubted one that's right, so keep it off that side.
  if @partner_of_doubted_swap(mismatch) is some(side) {
    return @mend_swap(side.legs, difference) else @add_swap(mismatch, side, side.legs.size)
  }

  // Dropping or replacing a swap is better than adding a second one to undo it.
  if (@mend_swap(left.legs, difference) else @mend_swap(right.legs, difference)) is some(advice) {
    return if evidence.is_one_of_many { advice } else { @warn_of_twin(advice) }
  }

  @add_swap_to_either(evidence, mismatch)
}

// Chooses the side that's missing a swap.
fn Advisor.add_swap_to_either(self, evidence: Evidence, mismatch: Mismatch) -> Advice {
  Mismatch { site, left, right, .. } = mismatch

  // Outside an equality test or a mask, the right side only says which order is needed.
  if not site.role.has_two_sides() { return @add_swap(mismatch, left, left.legs.size) }

  // Change the side that has several orders, or else a foreign one.
  (left_has_one, right_has_one) = (@holds_one(left.node), @holds_one(right.node))
  if left_has_one or right_has_one {
    is_right_at_fault = left_has_one and (not right_has_one or left.order == :host)
    side = if is_right_at_fault { right } else { left }
    return @add_swap(mismatch, side, side.legs.size)
  }

  // Both have several, so the routines on the way may be right for other callers. Stay out of
  // those.
  left_count = @count_unshared(left.legs, evidence.right)
  right_count = @count_unshared(right.legs, evidence.left)
  if left_count == 0 { return @add_swap(mismatch, right, right_count) }
  advice = @add_swap(mismatch, left, left_count)
  if advice.is_safe() or not evidence.is_one_of_many { return advice }

  // The sides go together, so this one's value may be right on another path, and the other's not.
  other = @add_swap(mismatch, right, right_count)
  if other.is_safe() { other } else { advice }
}

// A swap in a loop can be wrong for one use, and yet keep a value in step with another for a test.
fn Advisor.warn_of_twin(self, advice: Advice) -> Advice {
  fix = advice.fix else return advice
  Advice { ..advice, fix: Fix { ..fix, is_shared: fix.is_shared or @twin_swaps.has(fix.span) } }
}

fn Advice.is_safe(self) -> Bool { @fix is some(fix) and not fix.is_shared }

// Finds the best place for a new swap on one side. One that comes before a join has to be in that
// side's first `leg_count` legs.
fn Advisor.add_swap(self, mismatch: Mismatch, side: Operand, leg_count: Int) -> Advice {
  Mismatch { site, difference, .. } = mismatch
  Operand { node, span, order, legs } = side
  at_use: Fix? = if site.role != :resize_check and @holds_one(node) {
    Fix {
      span,
      replacement: converted(@source.quote(span), order, order.swapped(difference), site.width),
    }
  } else {
    none
  }

  fix = @swap_at_load(legs, difference)
    else at_use
    else @swap_before_join(legs[..leg_count], difference)
    else @swap_before_branch(legs, difference)
  Advice {
    mistake: if swaps_twice(legs, difference) { :doubled } else { :missing },
    fix,
    caller: if fix is none { @wrong_caller(legs) } else { none },
  }
}

// Looks for a swap that should be removed or replaced.
fn Advisor.mend_swap(self, legs: [Leg], difference: Order) -> Advice? {
  if @mend_loop(legs, difference) is some(advice) { return advice }

  is_doubled = swaps_twice(legs, difference)
  last = legs.find_last_where(leg => leg.site.role is not :complement | :masked(_))
  for at, leg in reverse legs {
    :swap(swap, _) = leg.site.role else continue
    if not leg.can_be_edited() or not @holds_one(leg.link.from) or not @needs_one(leg.link.to) {
      continue
    }

    // A swap that turns its own kind of order into host order is seldom the mistake.
    is_suspect = leg.before == :host or swap.input != leg.before
    if swap.effect == difference and (is_suspect or is_doubled or at == last) {
      return @remove(if is_doubled { :doubled } else { :needless }, leg.site)
    }

    if is_suspect {
      return @rewrite(:wrong_kind, leg.site, leg.before, leg.after.swapped(difference), swap.width)
    }
  }

  none
}

fn is_swap_by(leg: Leg, effect: Order) -> Bool {
  leg.site.role is :swap(swap, _) and swap.effect == effect
}

fn swaps_twice(legs: [Leg], difference: Order) -> Bool {
  legs.count(leg => is_swap_by(leg, difference)) >= 2
}

// Looks for a swap that a variable goes through again each time around a loop.
fn Advisor.mend_loop(self, legs: [Leg], difference: Order) -> Advice? {
  (start, end) = try first_lap(legs)
  lap = legs[start..end]
  at = try lap.find_last_where(leg => is_swap_by(leg, difference))
  call = calls_around(lap)[at]
  if call is none and lap[at].can_be_edited() { return @remove(:doubled, lap[at].site) }
  Advice { mistake: :doubled, fix: none, obstacle: :in_loop(call else lap[at].site.to) }
}

// If a value is only ever needed in host order, one swap where it's loaded serves every use.
fn Advisor.swap_at_load(self, legs: [Leg], difference: Order) -> Fix? {
  load = try legs.first()
  is_load = @graph.nodes[load.link.from].kind != :value and load.site.role is not :summary(_)
  if not is_load or load.before != difference or not @needs_one(load.link.to) { return none }

  // If it's already swapped to host order, another swap here would only undo that one.
  if legs.first_where(leg => leg.link.swap != :host) is some(first)
      and first.is_right_swap_to_host() {
    return none
  }

  @insert(load, :host)
}

// Finds the last point at which the wrong order hasn't yet met the right one. If the value is
// needed there in several orders, a swap moves the finding to another use, and a second would move
// it back.
fn Advisor.swap_before_join(self, legs: [Leg], difference: Order) -> Fix? {
  calls = calls_around(legs)
  for at, leg in reverse legs {
    if calls[at] is not none and not @needs_one(leg.link.to) { continue }
    if not @holds_one(leg.link.from) { continue }
    fix = @insert(leg, leg.before.swapped(difference)) else continue
    if leg.is_shared and is_swapped_in_last_statement(legs[..=at]) { return none }
    return Fix { ..fix, is_shared: leg.is_shared }
  }

  none
}

fn is_swapped_in_last_statement(legs: [Leg]) -> Bool {
  statement = legs[legs.size - 1].site.statement
  legs.any(leg => leg.site.role is :swap(_, _) and leg.site.statement == statement)
}

// A parameter from outside can reach a join with no expression on the way, so it takes a statement.
fn Advisor.swap_before_branch(self, legs: [Leg], difference: Order) -> Fix? {
  [argument, join, ..] = legs else return none
  if argument.site.role is not :outside_argument(_) or join.site.role is not :join(_) {
    return none
  }

  if join.is_before_mask or not @holds_one(join.link.from) { return none }

  name = @graph.name_of(@source, argument.id, is_to: false)
  swapped = converted(name, join.before, join.before.swapped(difference), join.site.width)
  header = join.site.statement
  Fix { span: header, replacement: "{name} = {swapped}; {@source.quote(header)}", is_shared: true }
}

// Gives the value that enters a flow another order. Returns none if no edit there would do that.
fn Advisor.insert(self, leg: Leg, wanted: Order) -> Fix? {
  site = leg.site
  if not leg.can_be_edited() or site.field is not none { return none }
  operand = @source.quote(site.from)
  replacement = match site.role {
    :join(_) | :outside_argument(_) | :result(_) => return none
    :resize(width) =>
      converted(converted(operand, leg.before, :host, site.width), :host, wanted, width)
    else => converted(operand, leg.before, wanted, site.width)
  }

  Fix { span: site.from, replacement }
}

// Replaces a swap with the one that leads between these orders, or removes it if they're the same.
fn Advisor.rewrite(
  self,
  mistake: Mistake,
  swap: Site,
  from: Order,
  to: Order,
  width: Width,
) -> Advice {
  replacement = if from == to {
    @bare_operand(swap)
  } else {
    converted(@source.quote(swap.from), from, to, width)
  }

  fix = Fix { span: swap.to, replacement }
  if from != to and width == swap.width { return Advice { mistake, fix } }
  @keep_room(mistake, swap, fix, from, to)
}

fn Advisor.remove(self, mistake: Mistake, swap: Site) -> Advice {
  @rewrite(mistake, swap, :host, :host, swap.width)
}

// The code that can take a swap's place if it's dropped.
fn Advisor.bare_operand(self, swap: Site) -> Text {
  operand = @source.quote(swap.from)
  if needs_parentheses(operand) { "({operand})" } else { operand }
}

const operator_bytes = ascii_set("+-*/%&|^<>=")

fn needs_parentheses(code: Str) -> Bool {
  var depth = 0
  for byte in code.bytes {
    depth += Int(byte == '(') - Int(byte == ')')
    if depth == 0 and operator_bytes.has(byte) { return true }
  }

  false
}

fn converted(operand: Str, from: Order, to: Order, width: Width) -> Text {
  if from == to { operand } else { "{swap_name(from, to, width)}({operand})" }
}

fn Advisor.holds_one(self, node: NodeId) -> Bool { @solution.held(node).is_single() }

fn Advisor.needs_one(self, node: NodeId) -> Bool { @solution.needed(node).is_single() }
