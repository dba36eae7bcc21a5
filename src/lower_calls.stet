// Routines' signatures, and calls to them.
part of lower

data Parameter { declaration: Declaration, slot: Slot }

data Signature {
  name: Span,
  parameters: List<Parameter>,
  result: Slot?,
  is_called_from_outside: Bool = false,
}

// A routine with no body can't pass an order on, so its unmarked numbers are places, like fields.
fn Lowering.declare_routine(edit self, routine: Routine) {
  name = spelling(@text, routine.name)
  if @routines.has(name) or order.swaps.has(name) {
    fail @error(routine.name, "is already declared")
  }

  is_place = routine.body is none
  var signature = Signature { name: routine.name, parameters: [], result: none }
  for declaration in routine.parameters {
    signature.parameters.push(Parameter { declaration, slot: @declare(declaration, is_place) })
  }

  if routine.result_type is some(type_name) {
    slot = @declare(Declaration { name: routine.name, type_name }, is_place, :result)
    if slot is :record(_) {
      fail @error(type_name, "is a record, but a result is a number")
    }

    signature.result = slot
  }

  @routines[name] = signature
}

fn Lowering.leave(edit self, expression: Expression) {
  value = @value(expression)
  slot =
    @routines.value_at(@current).result else panic("the parser only reads a result that's declared")
  if @routines.value_at(@current).is_called_from_outside and slot is :plain(_, width) {
    @returns.push(Return { statement: @statement, value: @fit(value, width) })
  } else {
    @put(value, slot, @routines.value_at(@current).name, :returned)
  }
}

// Returns none if the routine has no result.
fn Lowering.call(edit self, name: Span, arguments: [Expression], span: Span) -> Value? {
  if order.swaps.get(spelling(@text, name)) is some(swap) {
    [argument] = arguments else fail @error(name, "takes 1 argument")
    return @swap(swap, argument, span)
  }

  callee =
    @routines.position(spelling(@text, name)) else fail @error(name, "isn't a routine or a swap")
  count = @routines.value_at(callee).parameters.size
  if arguments.size != count {
    fail @error(name, "takes {count.with_noun("argument", "arguments")}")
  }

  call = @new_call()
  for at, argument in arguments {
    @pass(argument, @routines.value_at(callee).parameters[at], call)
  }

  slot = try @routines.value_at(callee).result
  result = @read(slot, span)
  if slot is :place(_, _) { return result }
  received = Value { ..result, node: @graph.add_value(has_many_sources: true) }
  @link(result, received.node, span, :result(call))
  received
}

fn Lowering.pass(edit self, argument: Expression, parameter: Parameter, call: CallId) {
  :record(_) = parameter.slot
    else return @put(@value(argument), parameter.slot, parameter.declaration.name, :argument(call))

  if argument.form is not :variable or @variable(argument.span) != parameter.slot {
    type_name = spelling(@text, parameter.declaration.type_name)
    fail InputError { span: argument.span, message: "expected a variable of type `{type_name}`" }
  }
}

fn Lowering.new_call(edit self) -> CallId {
  @call_count += 1
  CallId(@call_count)
}
