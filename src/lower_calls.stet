// Routines' signatures, and calls to them.
part of lower

// If it's a record and its routine has a body, its fields' passings begin at `passings`.
data Parameter { declaration: Declaration, slot: Slot, passings: Size }

data Signature {
  name: Span,
  parameters: List<Parameter>,
  result: Slot?,
  has_body: Bool,
  outside_call: CallId? = none,
  is_recursive: Bool = false,  // This is only worked out if there's an outside call.
}

// A routine with no body can't pass an order on, so its unmarked numbers are places, like fields.
fn Lowering.declare_routine(edit self, routine: Routine) {
  name = spelling(@text, routine.name)
  if @routines.has(name) or order.swaps.has(name) {
    fail @error(routine.name, "is already declared")
  }

  is_place = routine.body is none
  var signature = Signature {
    name: routine.name,
    parameters: [],
    result: none,
    has_body: not is_place,
  }

  for declaration in routine.parameters {
    slot = @declare(declaration, is_place)
    passings = if is_place { 0 } else { @add_passings(slot) }
    signature.parameters.push(Parameter { declaration, slot, passings })
  }

  if routine.result_type is some(type_name) {
    slot = @declare(Declaration { name: routine.name, type_name }, is_place, :result)
    if slot is :record(_) {
      fail @error(type_name, "is a record, but a result is a number")
    }

    signature.result = slot
  }

  @routines[name] = signature
}

fn Lowering.leave(edit self, expression: Expression) {
  slot = copy @routines.value_at(@current).result else {
    :call(name, arguments) = expression.form else panic("with no result, only a call is returned")
    _ = @call(name, arguments, expression.span)
    return
  }

  value = @value(expression)
  if @routines.value_at(@current).outside_call is not none and slot is :plain(_, width) {
    @returns.push(Return { statement: @statement, value: @fit(value, width) })
  } else {
    @put(value, slot, @routines.value_at(@current).name, :returned)
  }
}

// Returns none if the routine has no result.
fn Lowering.call(edit self, name: Span, arguments: [Expression], span: Span) -> Value? {
  if order.swaps.get(spelling(@text, name)) is some(swap) {
    [argument] = arguments else fail @error(name, "takes 1 argument")
    return @swap(swap, argument, span)
  }

  callee =
    @routines.position(spelling(@text, name)) else fail @error(name, "isn't a routine or a swap")
  count = @routines.value_at(callee).parameters.size
  if arguments.size != count {
    fail @error(name, "takes {count.with_noun("argument", "arguments")}")
  }

  call = @graph.add_call(Call { routine: callee, span })
  for at, argument in arguments {
    @pass(argument, @routines.value_at(callee).parameters[at], call)
  }

  @pass_records(arguments, callee, call)
  slot = try @routines.value_at(callee).result
  result = @read(slot, span)
  if slot is :place(_, _) { return result }
  received = Value { ..result, node: @graph.add_value(has_many_sources: true) }
  @link(result, received.node, span, :result(call))
  received
}

fn Lowering.pass(edit self, argument: Expression, parameter: Parameter, call: CallId) {
  :record(_) = parameter.slot
    else return @put(@value(argument), parameter.slot, parameter.declaration.name, :argument(call))

  if argument.form is not :variable or @variable(argument.span) != parameter.slot {
    type_name = spelling(@text, parameter.declaration.type_name)
    fail InputError { span: argument.span, message: "expected a variable of type `{type_name}`" }
  }
}

fn Lowering.is_record_for(self, argument: Expression, parameter: Parameter) -> Bool {
  parameter.slot is :record(_)
    and argument.form is :variable
    and @variables.get(name_of(@text, argument.span)) == parameter.slot
}

// A record isn't copied, so the routine sees it as it is after all the arguments.
fn Lowering.pass_records(edit self, arguments: [Expression], callee: Size, call: CallId) {
  var passed = Set<Str>()
  has_several = @routines.value_at(callee).parameters.count(it => it.slot is :record(_)) > 1
  for at, argument in arguments {
    parameter = copy @routines.value_at(callee).parameters[at]
    :record(record) = parameter.slot else continue
    is_repeated = has_several and not passed.add(spelling(@text, argument.span))
    if is_repeated { @passed_twice.add(record) }
    if @inplace_fields[record].is_empty() { continue }
    if is_repeated {
      fail @error(argument.span, "has an `inplace` field, so one call can't pass it twice")
    }

    if @routines.value_at(callee).has_body {
      @pass_fields(argument.span, parameter, call)
    } else {
      @lend(argument.span, parameter, callee)
    }
  }
}
