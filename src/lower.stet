// Checks a program's names and types, and turns it into a graph. Each assignment makes a new node,
// so a variable can hold different orders at different times.
part lower_branches
part lower_calls
part lower_declarations
part lower_events
part lower_expressions
part lower_fields
part lower_masks
part lower_numbers
part lower_outside
part lower_widths

import graph as graphs
import ./graph {
  Arms, Call, CallId, Graph, Handover, Label, LabelKind, LinkId, Mask, NodeId, Partner, Place,
  Point, Role, Site, SwapCall, SwapId, host_node, zero_node,
}
import ./hints { Hints, Misfit, WidthEvent }
import ./order { Order, Swap, Width }
import ./source { InputError, Source, Span }
import ./syntax { Access, Arm, Declaration, Expression, Growth, Program, Routine, Statement }

// What a field, a parameter or a variable stands for.
type Slot =
  | record(Size)
  | place(NodeId, Width)
  | plain(NodeId, Width)  // This has the order of whatever was last put in it.

// A variable's name, and that of one of its `inplace` fields, or "" for the variable itself.
type Name = (Str, Str)

fn name_of(text: Str, variable: Span) -> Name { (spelling(text, variable), "") }

fn field_name(text: Str, variable: Span, field: Span) -> Name {
  (spelling(text, variable), spelling(text, field))
}

type Lowering {
  text: Str,
  graph: Graph = Graph(),
  hints: Hints = Hints(),
  types: Map<Str, Type> = Map(),
  fields: Map<(Size, Str), Slot> = Map(),
  inplace_fields: List<List<Field>> = [],  // There's a list for each record.
  routines: Map<Str, Signature> = Map(),
  passings: List<Passing> = [],
  passed_twice: Set<Size> = Set(),  // These are the types of the records that a call passes twice.
  // The routine that's being lowered, the variables that are in scope and the statement.
  current: Size = 0,
  variables: Map<Name, Slot> = Map(),
  statement: Span = Span { start: 0, end: 0 },
  // This is the statement too, but for an `else if` it's the first `if`, where code could be added.
  lead: Span = Span { start: 0, end: 0 },
  statement_start: Point = Point(0),
  returns: List<Return> = [],
  outgoing: List<Outgoing> = [],
  // Where a number that suits every order is stored or made, and where one would be made of zero.
  numbers: List<(NodeId, Site)> = [],
  flips: List<(NodeId, Site)> = [],
  sizings: Map<Str, Sizing> = Map(),  // These are for the variables whose width depends on a swap.
}

pub fn lower(source: Source, program: Program) -> (Graph, Hints) {
  var lowering = Lowering { text: source.text }
  lowering.declare_records(program.records)
  for routine in program.routines { lowering.declare_routine(routine) }
  lowering.find_outside_calls(program.routines)
  lowering.find_exits(program.routines)
  for index, routine in program.routines { lowering.routine(index, routine) }
  for index in 0..program.routines.size {
    if lowering.routines.value_at(index).outside_call is some(call) {
      lowering.call_from_outside(index, call)
    }
  }

  ordered = lowering.finish_masks()
  lowering.shadow_numbers(ordered)
  lowering.find_fixed_fields(program.records)
  (take lowering.graph, take lowering.hints)
}

fn Lowering.routine(edit self, index: Size, routine: Routine) {
  @current = index
  @variables = Map()
  @outgoing.clear()
  for at in 0..routine.parameters.size {
    parameter = copy @routines.value_at(index).parameters[at]
    @add_variable(parameter.declaration.name, parameter.slot)
    if routine.body is not none { @receive_fields(parameter) }
  }

  body = routine.body else return
  if @block(body) == :continues {
    if routine.result_type is not none {
      fail InputError { span: routine.header, message: "this routine can end without a result" }
    }

    // The brace isn't a statement, so it's left out of a chain that only passes it.
    @begin(routine.end, routine.end)
    @hand_back(:join(Arms { first: 0, last: 0 }))
  }

  @link_returns(routine)
}

fn Lowering.begin(edit self, statement: Span, lead: Span) {
  @statement = statement
  @lead = lead
  @statement_start = @graph.now()
}

// Whether any path reaches the end of a block.
type Ending = continues | returns

fn Lowering.block(edit self, statements: [Statement]) -> Ending {
  var ending = Ending.continues
  for statement in statements {
    @begin(statement.span, statement.span)
    match statement.action {
      :declare(declaration, initial) => @declare_variable(declaration, initial)
      :assign(name, expression) => @assign(name, @value(expression))
      :store(access, expression) => @store(access, @value(expression))
      :branch(arms, otherwise) => if @branch(arms, otherwise) == :returns { ending = :returns }
      :repeat(arm) => @repeat(arm)
      :call(name, arguments) => _ = @call(name, arguments, statement.span)
      :leave(result) => {
        if result is some(expression) { @leave(expression) }
        @hand_back(:returned)
        ending = :returns
      }
    }
  }

  ending
}

fn Lowering.declare_variable(edit self, declaration: Declaration, initial: Expression?) {
  value: Value? = if initial is some(expression) { @value(expression) } else { none }
  match @type_named(declaration.type_name) {
    :number(width, none) => @add_variable(declaration.name, :plain(zero_node, width))
    else => @add_variable(declaration.name, @declare(declaration, is_place: true))
  }

  if value is some(given) { @assign(declaration.name, given) }
}

fn Lowering.assign(edit self, name: Span, value: Value) {
  is_new = not @variables.has(name_of(@text, name))
  if is_new { @declare_like(name, value) }
  slot = @variable(name)
  :plain(_, width) = slot else return @put(value, slot, name)

  node = if value.node == zero_node { zero_node } else { @graph.add_value() }
  fitted = if is_new { value } else { @fit_variable(name, value, width) }
  @link(fitted, node, name, :assignment)
  @variables[name_of(@text, name)] = :plain(node, width)
  @graph.labels.push(Label { node, name, width })
}

// A variable that has no declaration is as wide as its first value.
fn Lowering.declare_like(edit self, name: Span, value: Value) {
  width =
    value.width else fail @error(name, "needs a width, as in `{spelling(@text, name)}: u32 = ...`")

  if width > 8 {
    @add_variable(name, :plain(zero_node, width))
    return @size_variable(name, value, width)
  }

  node = @graph.add_place(:host, @statement, width)
  @graph.labels.push(Label { node, name, width })
  @add_variable(name, :place(node, width))
}

// Puts a value in a slot that the code calls `name`. `role` is that of the flow into a plain slot.
fn Lowering.put(edit self, value: Value, slot: Slot, name: Span, role: Role = :assignment) {
  match slot {
    :record(_) => fail @error(name, "is a record, so it can't hold a number")
    :plain(node, width) => @link(@fit(value, width), node, name, role)
    :place(node, width) => {
      // A place that needs host order already asks for all that a change of width would.
      is_host = @graph.nodes[node].kind == :marked_place(:host)
      if is_host { @note_destination(value, width) }
      fitted = if is_host and value.width is not none { value } else { @fit(value, width) }
      if not fitted.suits_every_order() { @link(fitted, node, name, :store) }
    }
  }
}

fn Lowering.link(edit self, value: Value, to: NodeId, name: Span, role: Role) {
  // Only arithmetic on plain numbers has no width, and that's in host order.
  width = value.width else return
  site = Site { role, statement: @statement, from: value.span, to: name, width }
  @graph.connect(value.node, to, site)
}

fn Lowering.add_variable(edit self, name: Span, slot: Slot) {
  if @variables.has(name_of(@text, name)) { fail @error(name, "is already declared") }
  @variables[name_of(@text, name)] = slot
  for field in copy @fields_of(slot) {
    @variables[field_name(@text, name, field.name)] = :plain(zero_node, field.width)
  }

  @sizings.swap_remove(spelling(@text, name))
}

fn Lowering.variable(self, name: Span) -> Slot {
  @variables.get(name_of(@text, name)) else fail @error(name, "isn't declared here")
}

fn Lowering.field(self, access: Access) -> Slot {
  :record(record) = @variable(access.variable) else fail @error(access.variable, "isn't a record")
  if not @inplace_fields[record].is_empty()
      and @variables.get(field_name(@text, access.variable, access.field)) is some(slot) {
    return slot
  }

  @fields.get((record, spelling(@text, access.field)))
    else fail @error(access.field, "isn't a field of `{spelling(@text, access.variable)}`")
}

fn Lowering.error(self, name: Span, complaint: Str) -> InputError {
  InputError { span: name, message: "`{spelling(@text, name)}` {complaint}" }
}

fn spelling(text: Str, name: Span) -> Str { text[name.start..name.end] }
