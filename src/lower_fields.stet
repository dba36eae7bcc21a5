// Fields that are converted in place. Each record variable has a variable of its own for each such
// field, just after it in `variables`. The field's place only stands for its declared order.
part of lower

data Field { name: Span, place: NodeId, width: Width }

// A field of a parameter of a routine that has a body.
data Passing { entry: NodeId }

// A field of one of the current routine's parameters, which its caller gets back.
data Outgoing { position: Size, record: Span, field: Field, passing: Passing, is_checked: Bool }

// Returns the `inplace` fields of what's in a slot.
fn Lowering.fields_of(self, slot: Slot) -> [Field] {
  if slot is :record(record) { @inplace_fields[record][..] } else { [] }
}

// Returns the position of the first of the parameter's passings.
fn Lowering.add_passings(edit self, slot: Slot) -> Size {
  first = @passings.size
  for _ in 0..@fields_of(slot).size { @passings.push(Passing { entry: @graph.add_value() }) }
  first
}

// The parameter is the newest variable, and its fields are still zero.
fn Lowering.receive_fields(edit self, parameter: Parameter) {
  fields = copy @fields_of(parameter.slot)
  is_checked =
    @routines.value_at(@current).outside_call is not none and parameter.declaration.modifier != :any
  for at, field in fields {
    (position, passing) = (@variables.size - fields.size + at, @passings[parameter.passings + at])
    @bind(Binding { position, node: passing.entry })
    @outgoing.push(Outgoing {
      position,
      record: parameter.declaration.name,
      field,
      passing,
      is_checked,
    })
  }
}

fn Lowering.store(edit self, access: Access, value: Value) {
  (slot, name) = (@field(access), access.variable.through(access.field))
  :plain(_, width) = slot else return @put(value, slot, name)

  node = if value.node == zero_node { zero_node } else { @graph.add_value() }
  @put(value, :plain(node, width), name)
  @variables[field_name(@text, access.variable, access.field)] = :plain(node, width)
  @graph.labels.push(Label { node, name, width, kind: :store })
}

// The routine ends at `@statement`, which is a `return` or its closing brace.
fn Lowering.hand_back(edit self) {
  for at in 0..@outgoing.size {
    Outgoing { position, record, field, passing, is_checked } = copy @outgoing[at]
    node = @node_at(position)
    if is_checked and node != passing.entry {
      @hand_over(node, field, @statement, @current, Handover { record, is_return: true })
    }
  }
}

// A routine with no body needs the declared orders, and leaves them.
fn Lowering.lend(edit self, record: Span, parameter: Parameter, callee: Size) {
  for at, field in copy @fields_of(parameter.slot) {
    position = @first_field_of(record) + at
    if parameter.declaration.modifier != :any {
      @hand_over(@node_at(position), field, record, callee, Handover { record, is_return: false })
    }

    node = @graph.add_value()
    @graph.connect(field.place, node, @site_of(field, :assignment, record, record))
    @bind(Binding { position, node })
  }
}

fn Lowering.hand_over(
  edit self,
  node: NodeId,
  field: Field,
  at: Span,
  routine: Size,
  handover: Handover,
) {
  site = @site_of(field, :handover(handover), at, @routines.value_at(routine).name)
  @graph.connect(node, field.place, site)
}

fn Lowering.site_of(self, field: Field, role: Role, from: Span, to: Span) -> Site {
  Site { role, statement: @statement, from, to, width: field.width, field: field.place }
}

fn Lowering.first_field_of(self, record: Span) -> Size {
  position = @variables.position(name_of(@text, record)) else panic("the record is in scope")
  position + 1
}

// Finds the fields that a call gives new values. What's wrong with the call is refused later.
fn Lowering.find_stored(self, name: Span, arguments: [Expression], edit positions: List<Size>) {
  signature = @routines.get(spelling(@text, name)) else return
  if signature.has_body or arguments.size != signature.parameters.size { return }
  for at, parameter in signature.parameters {
    if not @is_record_for(arguments[at], parameter) { continue }
    for offset in 0..@fields_of(parameter.slot).size {
      positions.push(@first_field_of(arguments[at].span) + offset)
    }
  }
}
