// Routines' signatures, and calls to them.
part of lower

data Parameter { declaration: Declaration, slot: Slot }

data Signature { name: Span, parameters: List<Parameter>, result: Slot?, callees: List<Size> = [] }

// A routine with no body can't pass an order on, so its unmarked numbers are places, like fields.
fn Lowering.declare_routine(edit self, routine: Routine) {
  name = spelling(@text, routine.name)
  if @routines.has(name) or order.swaps.has(name) {
    fail @error(routine.name, "is already declared")
  }

  is_place = routine.body is none
  var signature = Signature { name: routine.name, parameters: [], result: none }
  for declaration in routine.parameters {
    signature.parameters.push(Parameter { declaration, slot: @declare(declaration, is_place) })
  }

  if routine.result_type is some(type_name) {
    slot = @declare(Declaration { name: routine.name, type_name }, is_place, :result)
    if slot is :record(_) {
      fail @error(type_name, "is a record, but a result is a number")
    }

    signature.result = slot
  }

  @routines[name] = signature
}

fn Lowering.leave(edit self, expression: Expression) {
  value = @value(expression)
  slot =
    @routines.value_at(@current).result else panic("the parser only reads a result that's declared")
  @put(value, slot, @routines.value_at(@current).name, :returned)
}

// Returns none if the routine has no result.
fn Lowering.call(edit self, name: Span, arguments: [Expression], span: Span) -> Value? {
  if order.swaps.get(spelling(@text, name)) is some(swap) {
    [argument] = arguments else fail @error(name, "takes 1 argument")
    return @swap(swap, argument, span)
  }

  callee =
    @routines.position(spelling(@text, name)) else fail @error(name, "isn't a routine or a swap")
  count = @routines.value_at(callee).parameters.size
  if arguments.size != count {
    fail @error(name, "takes {count.with_noun("argument", "arguments")}")
  }

  @routines.value_at(@current).callees.push(callee)
  call = @new_call()
  for at, argument in arguments {
    @pass(argument, @routines.value_at(callee).parameters[at], call)
  }

  slot = try @routines.value_at(callee).result
  result = @read(slot, span)
  if slot is :place(_, _) { return result }
  received = Value { ..result, node: @graph.add_value() }
  @link(result, received.node, span, :result(call))
  received
}

fn Lowering.pass(edit self, argument: Expression, parameter: Parameter, call: CallId) {
  :record(_) = parameter.slot
    else return @put(@value(argument), parameter.slot, parameter.declaration.name, :argument(call))

  if argument.form is not :variable or @variable(argument.span) != parameter.slot {
    type_name = spelling(@text, parameter.declaration.type_name)
    fail InputError { span: argument.span, message: "expected a variable of type `{type_name}`" }
  }
}

fn Lowering.new_call(edit self) -> CallId {
  @call_count += 1
  CallId(@call_count)
}

// Code outside the input calls the routines that the input never does. Routines that lead to each
// other count as one group, and if nothing else calls the group, any of them may be the way in.
fn Lowering.add_outside_calls(edit self) {
  calls = graphs.Graph.filled_by(@routines.size, (edges, caller) => {
    for callee in @routines.value_at(caller).callees { edges.add(callee) }
  })

  groups = calls.strongly_connected_components()
  var is_called = List.filled(groups.count, false)
  for caller, group in groups.labels {
    for callee in calls.successors(caller) {
      if groups.labels[callee] != group { is_called[groups.labels[callee]] = true }
    }
  }

  for routine, group in groups.labels {
    if not is_called[group] { @call_from_outside(routine) }
  }
}

// Each argument is an unmarked place, whose order is inferred from what the routine does with it.
fn Lowering.call_from_outside(edit self, routine: Size) {
  call = @new_call()
  for parameter in copy @routines.value_at(routine).parameters {
    :plain(node, width) = parameter.slot else continue
    @statement = parameter.declaration.span()
    name = parameter.declaration.name
    argument = Value { node: @graph.add_place(none, @statement, width), span: name, width }
    @link(argument, node, name, :outside_argument(call))
  }
}
