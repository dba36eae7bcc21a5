// The routines that code outside the input calls, with their arguments and results.
part of lower

// A return from such a routine. It's linked to the result once they're all known.
data Return { statement: Span, value: Value }

// Code outside the input calls the routines that the input never does. Routines that lead to each
// other count as one group, and if nothing else calls the group, any of them may be the way in.
fn Lowering.find_outside_calls(edit self, routines: [Routine]) {
  calls = graphs.Graph.filled_by(routines.size, (edges, caller) => {
    body = routines[caller].body else return
    syntax.each_statement(body, statement => statement.each_call((name, _) => {
      if @routines.position(spelling(@text, name)) is some(callee) { edges.add(callee) }
    }))
  })

  groups = calls.strongly_connected_components()
  var is_called = List.filled(groups.count, false), is_recursive = copy is_called
  for caller, group in groups.labels {
    for callee in calls.successors(caller) {
      called = groups.labels[callee]
      if called == group { is_recursive[called] = true } else { is_called[called] = true }
    }
  }

  for index, group in groups.labels {
    if is_called[group] { continue }
    call = @graph.add_call(Call { routine: index, span: routines[index].name })
    @routines.value_at(index).outside_call = call
    @routines.value_at(index).is_recursive = is_recursive[group]
    if is_recursive[group] { @give_result_one_order(index, routines[index]) }
  }
}

// An outside caller can't tell which return it got its number from, so the result is a place.
fn Lowering.give_result_one_order(edit self, index: Size, routine: Routine) {
  edit signature = @routines.value_at(index)
  (some(:plain(node, width)), some(type_name)) = (signature.result, routine.result_type) else return
  @graph.make_outside_result(node, Place { declaration: routine.name.through(type_name), width })
  signature.result = :place(node, width)
}

// A routine that only ever returns one value has no returns to disagree. Its result stays a copy,
// so that an edit is free to change that value's order.
fn Lowering.link_returns(edit self, routine: Routine) {
  returns = replace(edit @returns, [])
  ordered = returns.filter(it => it.value.node != zero_node and not it.value.suits_every_order())
  can_disagree = ordered.any(it => {
    it.value.node != ordered[0].value.node or @graph.nodes[it.value.node].has_many_sources
  })

  if can_disagree { @give_result_one_order(@current, routine) }
  result = copy @routines.value_at(@current).result else return
  for Return { statement, value } in if ordered.is_empty() { returns } else { ordered } {
    @statement = statement
    @put(value, result, routine.name, :returned)
  }
}

// Each number is an unmarked place, whose order is inferred from what the routine does with it. A
// record has its declared orders.
fn Lowering.call_from_outside(edit self, routine: Size, call: CallId) {
  if not @routines.value_at(routine).has_body { return }
  for parameter in copy @routines.value_at(routine).parameters {
    @statement = parameter.declaration.span()
    name = parameter.declaration.name
    for at, field in copy @fields_of(parameter.slot) {
      site = @site_of(field, :outside_argument(call), name, name)
      @graph.connect(field.place, @passings[parameter.passings + at].entry, site)
    }

    :plain(node, width) = parameter.slot else continue
    argument = Value { node: @graph.add_place(none, @statement, width), span: name, width }
    @link(argument, node, name, :outside_argument(call))
  }
}
