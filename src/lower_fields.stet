// Fields that are converted in place. Each record variable has a variable of its own for each such
// field, just after it in `variables`. The field's place only stands for its declared order.
part of lower

data Field { name: Span, place: NodeId, width: Width }

// A field of a parameter of a routine that has a body. It goes in as an argument does. If the
// routine can store to it, it comes back as a result does, and otherwise the caller keeps its own.
data Passing { entry: NodeId, exit: NodeId? = none }

// A field of one of the current routine's parameters, which has an exit.
data Outgoing { position: Size, record: Span, field: Field, passing: Passing, is_checked: Bool }

// Returns the `inplace` fields of what's in a slot.
fn Lowering.fields_of(self, slot: Slot) -> [Field] {
  if slot is :record(record) { @inplace_fields[record][..] } else { [] }
}

// Returns where a field is among those, which are in the order of their places.
fn Lowering.offset_of(self, slot: Slot, name: Span) -> Size? {
  :record(record) = slot else return none
  some(:place(place, _)) = @fields.get((record, spelling(@text, name))) else return none
  offset = @inplace_fields[record].partition_point(field => field.place < place)
  if @inplace_fields[record].get(offset)?.place == place { offset } else { none }
}

// Returns the position of the first of the parameter's passings.
fn Lowering.add_passings(edit self, slot: Slot) -> Size {
  first = @passings.size
  for _ in 0..@fields_of(slot).size { @passings.push(Passing { entry: @graph.add_value() }) }
  first
}

// Gives an exit to each field that a routine stores to, by itself or by the calls that it makes.
fn Lowering.find_exits(edit self, routines: [Routine]) {
  if @passings.is_empty() { return }

  // For each passing, these are those of the callers that hand their own field on to it.
  var relays = List.filled(@passings.size, List<Size>()), stored = List<Size>()
  for index, routine in routines {
    if routine.body is some(body) { @find_stores(index, body, edit relays, edit stored) }
  }

  while stored.pop() is some(at) {
    if @passings[at].exit is not none { continue }
    @passings[at].exit = @graph.add_value()
    stored.extend(relays[at])
  }
}

// What's wrong with the code is passed over here, and refused later.
fn Lowering.find_stores(
  self,
  routine: Size,
  body: [Statement],
  edit relays: List<List<Size>>,
  edit stored: List<Size>,
) {
  var records = Map<Str, Parameter>()
  for parameter in @routines.value_at(routine).parameters {
    if @fields_of(parameter.slot).is_empty() { continue }
    records[spelling(@text, parameter.declaration.name)] = parameter
  }

  if records.is_empty() { return }
  syntax.each_statement(body, statement => {
    if statement.action is :store(access, _)
        and records.get(spelling(@text, access.variable)) is some(own) {
      if @offset_of(own.slot, access.field) is some(offset) { stored.push(own.passings + offset) }
    }

    statement.each_call((name, arguments) => {
      callee = @routines.get(spelling(@text, name)) else return
      if arguments.size != callee.parameters.size { return }
      for at, parameter in callee.parameters {
        if arguments[at].form is not :variable { continue }
        own = records.get(spelling(@text, arguments[at].span)) else continue
        if own.slot != parameter.slot { continue }
        for offset in 0..@fields_of(own.slot).size {
          if callee.has_body {
            relays[parameter.passings + offset].push(own.passings + offset)
          } else {
            stored.push(own.passings + offset)
          }
        }
      }
    })
  })
}

// The parameter is the newest variable, and its fields are still zero.
fn Lowering.receive_fields(edit self, parameter: Parameter) {
  fields = copy @fields_of(parameter.slot)
  is_checked =
    @routines.value_at(@current).outside_call is not none and parameter.declaration.modifier != :any
  for at, field in fields {
    (position, passing) = (@variables.size - fields.size + at, @passings[parameter.passings + at])
    @bind(Binding { position, node: passing.entry })
    exit = passing.exit else continue
    if @routines.value_at(@current).is_recursive { @hints.shared_exits.push(exit) }
    @outgoing.push(Outgoing {
      position,
      record: parameter.declaration.name,
      field,
      passing,
      is_checked,
    })
  }
}

fn Lowering.store(edit self, access: Access, value: Value) {
  (slot, name) = (@field(access), access.variable.through(access.field))
  :plain(_, width) = slot else return @put(value, slot, name)

  node = if value.node == zero_node { zero_node } else { @graph.add_value() }
  fitted = @fit(value, width)
  site = Site { role: :assignment, statement: @statement, from: value.span, to: name, width }
  if node != zero_node and fitted.suits_every_order() {
    @numbers.push((node, site))
  } else {
    @graph.connect(fitted.node, node, site)
  }

  @variables[field_name(@text, access.variable, access.field)] = :plain(node, width)
  @graph.labels.push(Label { node, name, width, kind: :store })
}

// The routine ends at `@statement`, which is a `return` or its closing brace. `role` is that of the
// flows to the fields' exits.
fn Lowering.hand_back(edit self, role: Role) {
  Signature { outside_call, is_recursive, .. } = @routines.value_at(@current)
  for at in 0..@outgoing.size {
    Outgoing { position, record, field, passing, is_checked } = copy @outgoing[at]
    value = @node_at(position)
    if passing.exit is some(exit) and (outside_call is none or is_recursive) {
      @graph.connect(value, exit, @site_of(field, role, record, record))
    }

    if not is_checked or value == passing.entry { continue }

    // Only what leaves by the outside caller's own call needs the declared order.
    node = if is_recursive and outside_call is some(call) {
      @bring_back(value, field, record, call)
    } else {
      value
    }

    handover = Handover { record, value, is_return: true, can_insert: @can_insert(value) }
    @hand_over(node, field, @statement, @current, handover)
  }
}

// Takes a record's fields into a routine that has a body, and back out of it.
fn Lowering.pass_fields(edit self, record: Span, parameter: Parameter, call: CallId) {
  first = @first_field_of(record)
  for at, field in copy @fields_of(parameter.slot) {
    (position, passing) = (first + at, copy @passings[parameter.passings + at])
    site = @site_of(field, :argument(call), record, parameter.declaration.name)
    @graph.connect(@node_at(position), passing.entry, site)
    if passing.exit is some(exit) {
      @bind(Binding { position, node: @bring_back(exit, field, record, call) })
    }
  }
}

fn Lowering.bring_back(
  edit self,
  exit: NodeId,
  field: Field,
  record: Span,
  call: CallId,
) -> NodeId {
  node = @graph.add_value(has_many_sources: true)
  @graph.connect(exit, node, @site_of(field, :result(call), record, record))
  node
}

// A routine with no body needs the declared orders, and leaves them.
fn Lowering.lend(edit self, record: Span, parameter: Parameter, callee: Size) {
  for at, field in copy @fields_of(parameter.slot) {
    position = @first_field_of(record) + at
    if parameter.declaration.modifier != :any {
      value = @node_at(position)
      handover = Handover { record, value, is_return: false, can_insert: @can_insert(value) }
      @hand_over(value, field, record, callee, handover)
    }

    node = @graph.add_value()
    @graph.connect(field.place, node, @site_of(field, :assignment, record, record))
    @bind(Binding { position, node })
  }
}

fn Lowering.can_insert(self, value: NodeId) -> Bool {
  @statement == @lead and @graph.nodes[value].point < @statement_start
}

fn Lowering.hand_over(
  edit self,
  node: NodeId,
  field: Field,
  at: Span,
  routine: Size,
  handover: Handover,
) {
  site = @site_of(field, :handover(handover), at, @routines.value_at(routine).name)
  @graph.connect(node, field.place, site)
}

fn Lowering.site_of(self, field: Field, role: Role, from: Span, to: Span) -> Site {
  Site { role, statement: @statement, from, to, width: field.width, field: field.place }
}

fn Lowering.first_field_of(self, record: Span) -> Size {
  position = @variables.position(name_of(@text, record)) else panic("the record is in scope")
  position + 1
}

// Finds the fields that a call gives new values. What's wrong with the call is refused later.
fn Lowering.find_stored(self, name: Span, arguments: [Expression], edit positions: List<Size>) {
  signature = @routines.get(spelling(@text, name)) else return
  if arguments.size != signature.parameters.size { return }
  for at, parameter in signature.parameters {
    if not @is_record_for(arguments[at], parameter) { continue }
    for offset in 0..@fields_of(parameter.slot).size {
      if signature.has_body and @passings[parameter.passings + offset].exit is none { continue }
      positions.push(@first_field_of(arguments[at].span) + offset)
    }
  }
}
