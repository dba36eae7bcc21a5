// The routines that code outside the input calls, with their arguments and results.
part of lower

// A return from such a routine. It's linked to the result once they're all known.
data Return { statement: Span, value: Value }

// Code outside the input calls the routines that the input never does. Routines that lead to each
// other count as one group, and if nothing else calls the group, any of them may be the way in.
fn Lowering.find_outside_calls(edit self, routines: [Routine]) {
  calls = graphs.Graph.filled_by(routines.size, (edges, caller) => {
    var names = List<Span>()
    if routines[caller].body is some(body) { find_calls(body, edit names) }
    for name in names {
      if @routines.position(spelling(@text, name)) is some(callee) { edges.add(callee) }
    }
  })

  groups = calls.strongly_connected_components()
  var is_called = List.filled(groups.count, false), is_recursive = copy is_called
  for caller, group in groups.labels {
    for callee in calls.successors(caller) {
      called = groups.labels[callee]
      if called == group { is_recursive[called] = true } else { is_called[called] = true }
    }
  }

  for index, group in groups.labels {
    if is_called[group] { continue }
    @routines.value_at(index).is_called_from_outside = true
    if is_recursive[group] { @give_result_one_order(index, routines[index]) }
  }
}

// Finds the name in each call or swap.
fn find_calls(block: [Statement], edit names: List<Span>) {
  for statement in block {
    match statement.action {
      :declare(_, none) | :leave(none) => {}
      :declare(_, some(value)) | :assign(_, value) | :store(_, value) | :leave(some(value)) =>
        find_calls_in(value, edit names)
      :call(name, arguments) => {
        names.push(name)
        for argument in arguments { find_calls_in(argument, edit names) }
      }
      :branch(arms, otherwise) => {
        for arm in arms { find_calls_in_arm(arm, edit names) }
        find_calls(otherwise, edit names)
      }
      :repeat(arm) => find_calls_in_arm(arm, edit names)
    }
  }
}

fn find_calls_in_arm(arm: Arm, edit names: List<Span>) {
  find_calls_in(arm.condition, edit names)
  find_calls(arm.body, edit names)
}

fn find_calls_in(expression: Expression, edit names: List<Span>) {
  if expression.form is :call(name, _) { names.push(name) }
  match expression.form {
    :number(_) | :all_ones | :variable | :load(_) => {}
    :call(_, operands) | :arithmetic(operands) | :logic(operands) => for operand in operands {
      find_calls_in(operand, edit names)
    }
    :equality(left, right) | :ordering(left, right) => {
      find_calls_in(left, edit names)
      find_calls_in(right, edit names)
    }
  }
}

// An outside caller can't tell which return it got its number from, so the result is a place.
fn Lowering.give_result_one_order(edit self, index: Size, routine: Routine) {
  edit signature = @routines.value_at(index)
  (some(:plain(node, width)), some(type_name)) = (signature.result, routine.result_type) else return
  @graph.make_outside_result(node, Place { declaration: routine.name.through(type_name), width })
  signature.result = :place(node, width)
}

// A routine that only ever returns one value has no returns to disagree. Its result stays a copy,
// so that an edit is free to change that value's order.
fn Lowering.link_returns(edit self, routine: Routine) {
  returns = replace(edit @returns, [])
  ordered = returns.filter(it => it.value.node != zero_node and not it.value.suits_every_order())
  can_disagree = ordered.any(it => {
    it.value.node != ordered[0].value.node or @graph.nodes[it.value.node].has_many_sources
  })

  if can_disagree { @give_result_one_order(@current, routine) }
  result = copy @routines.value_at(@current).result else return
  for Return { statement, value } in if ordered.is_empty() { returns } else { ordered } {
    @statement = statement
    @put(value, result, routine.name, :returned)
  }
}

// Each argument is an unmarked place, whose order is inferred from what the routine does with it.
fn Lowering.call_from_outside(edit self, routine: Size) {
  call = @new_call()
  for parameter in copy @routines.value_at(routine).parameters {
    :plain(node, width) = parameter.slot else continue
    @statement = parameter.declaration.span()
    name = parameter.declaration.name
    argument = Value { node: @graph.add_place(none, @statement, width), span: name, width }
    @link(argument, node, name, :outside_argument(call))
  }
}
