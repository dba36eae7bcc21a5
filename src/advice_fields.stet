// Advice for fields that are converted in place.
part of advice

// A value, a statement, and an order that the statement needs the value in.
type StatementNeed = (NodeId, Span, Order)

fn Advisor.mend_handover(self, evidence: Evidence, handover: Handover, all_legs: [Leg]) -> Advice {
  // A recursive routine's last leg only leads out of the outside caller's call.
  is_direct = @graph.links[evidence.link].from == handover.value
  legs = if is_direct { all_legs } else { all_legs[..all_legs.size - 1] }
  difference = evidence.difference()
  if (@mend_calls(legs, difference) else @mend_loop(legs, difference)) is some(advice) {
    return advice
  }

  var mistake = Mistake.missing
  if repeated_swap(legs, difference) is some(at) {
    if @can_change(legs[at], legs[at]) { return @remove(:doubled, legs[at].site) }
    mistake = :doubled
  } else if legs is [.., swap, resize, store] and is_wrong_twice_over(swap, resize) {
    wanted = evidence.right.order()
    if @can_change(swap, store) {
      return @rewrite(:wrong_size, swap.site, swap.before, wanted, store.site.width)
    }

    mistake = :wrong_size
  }

  Advice { mistake, fix: @insert_conversion(evidence, handover, legs), caller: @wrong_caller(legs) }
}

// Whether the swap only gets one order, and its result is only needed in one after `last`.
fn Advisor.can_change(self, swap: Leg, last: Leg) -> Bool {
  swap.can_be_edited() and @holds_one(swap.link.from) and @needs_one(last.link.to)
}

// Finds a swap that goes the same way as the one before it. A field that's converted, converted
// back and converted again has none.
fn repeated_swap(legs: [Leg], difference: Order) -> Int? {
  var previous: Site? = none
  for at, leg in legs {
    if leg.link.swap == :host { continue }
    if previous is some(site)
        and leg.site.role is :swap(swap, _)
        and swap.effect == difference
        and (swap.input != leg.before or (site.role is :swap(earlier, _) and earlier == swap)) {
      return at
    }

    previous = if leg.link.swap == difference { leg.site } else { none }
  }

  none
}

// Whether a swap of another width would still be the wrong one at the right width. A swap that
// turns its own kind of order into host order is only missing the one back.
fn is_wrong_twice_over(swap: Leg, resize: Leg) -> Bool {
  :swap(function, _) = swap.site.role else return false
  resize.site.role is :resize(_) and (swap.before == :host or function.input != swap.before)
}

// Returns none unless converting the field before the statement would mend it on every path.
fn Advisor.insert_conversion(self, evidence: Evidence, handover: Handover, legs: [Leg]) -> Fix? {
  site = @graph.sites[evidence.link]
  (order, wanted) = (evidence.left.order(), evidence.right.order())
  if not handover.can_insert or (handover.is_return and @recycled.has(handover.value)) {
    return none
  }

  // In a loop's condition, the conversion only reaches the first lap.
  var before = handover.value, are_laps_right = true
  if legs.last()?.site.statement == site.statement {
    @graph.each_step(handover.value, step => {
      if step.is_forward or @graph.sites[step.link].role is not :join(_) { return }
      from = @graph.links[step.link].from
      if @graph.arms_of(step.link).first == 0 {
        before = from
      } else if Order.all.any(other => other != wanted and @solution.held(from).has(other)) {
        are_laps_right = false
      }
    })
  }

  if not (are_laps_right and @holds_one(before)) { return none }
  name = @graph.name_of(@source, evidence.link, is_to: false)
  Fix {
    span: Span { start: site.statement.start, end: site.statement.start },
    replacement: "{name} = {converted(name, order, wanted, site.width)}",
    is_shared: @statement_needs.has((handover.value, site.statement, order)),
  }
}

// Looks for a marked field that's given its own value through one swap of its width. After a
// branch or a call, the value could be another's.
fn Advisor.declare_inplace(self, evidence: Evidence) -> Fix? {
  (place, store) = (@graph.links[evidence.link].to, @graph.sites[evidence.link])
  if store.role != :store { return none }
  type_name = try @hints.fixed_fields.get(place)
  flows = @last_flows(evidence.left, 0)
  load = (try flows.first()).step.link
  if @graph.links[load].from != place or not @is_same_code(@graph.sites[load].from, store.to) {
    return none
  }

  roles = flows.map(hop => @graph.sites[hop.step.link].role).filter(role => role != :assignment)
  if roles is not [:swap(_, _)] { return none }
  Fix { span: type_name, replacement: "inplace {@source.at(type_name)}" }
}

fn Advisor.is_same_code(self, first: Span, second: Span) -> Bool {
  @source.quote(first).replace(" ", "") == @source.quote(second).replace(" ", "")
}

// Finds what each statement needs of the values that go to outside code. One value may reach very
// many returns, so this is done once for all the findings.
fn find_statement_needs(graph: Graph, solution: Solution) -> Set<StatementNeed> {
  var values = Set<NodeId>(), needs = Set<StatementNeed>()
  if graph.field_names.is_empty() { return needs }

  for id: LinkId, link in graph.links {
    :handover(handover) = graph.sites[id].role else continue
    if solution.held(link.from) != solution.held(link.to) { values.add(handover.value) }
  }

  for value in values {
    graph.each_step(value, step => {
      for order in Order.all {
        if needs_order(graph, solution, step, order) {
          needs.add((value, graph.sites[step.link].statement, order))
        }
      }
    })
  }

  needs
}

// Whether what's at the end of a step needs this order at its start.
fn needs_order(graph: Graph, solution: Solution, step: Step, order: Order) -> Bool {
  (link, site) = (graph.links[step.link], graph.sites[step.link])
  (end, there) = (link.end(step.is_forward), order.swapped(link.swap))
  if link.kind == :must_match { return solution.held(end).has(there) }
  if not step.is_forward { return false }

  // A result that nothing checks would change its order unnoticed.
  if site.role == :returned and site.field is none { return true }
  if link.kind != :enter { return solution.needed(end).has(there) }

  // What a parameter needs in just some calls is carried by their summaries.
  var is_needed = false
  solution.each_fact(end, (_, belief) => {
    if belief.is_need and not belief.is_in_call and belief.order == there { is_needed = true }
  })

  is_needed
}
