// Branches and loops. Conditions are never evaluated, so every path counts as possible. Where paths
// join, a variable gets a new node that its value on each path flows into.
part of lower

// The node that the variable at this position in `variables` has at some point.
data Binding { position: Size, node: NodeId }

// What a variable holds at the end of some paths.
data Arrival { arms: Arms, node: NodeId }

// The paths before `next_path`, split into those that assign a variable and those that don't.
data Arrivals { assigned: List<Arrival> = [], kept: List<Arrival> = [], next_path: u32 = 0 }

// The paths from `next_path` up to `end` leave `node` in the variable.
fn Arrivals.keep(edit self, node: NodeId, end: u32) {
  if @next_path >= end { return }
  @kept.push(Arrival { arms: Arms { first: @next_path, last: end - 1 }, node })
  @next_path = end
}

fn Lowering.branch(edit self, arms: [Arm], otherwise: [Statement]) -> Ending {
  var arrivals = Map<Size, Arrivals>(), path_count: u32 = 0
  for index in 0..=arms.size {
    if index < arms.size {
      // The earlier paths don't run this condition.
      if path_count > 0 {
        for before in @bindings_changed_in(arms[index].condition) {
          arrivals.get_or_insert(before.position, Arrivals {}).keep(before.node, path_count)
        }
      }

      @condition(arms[index], arms[0].header)
    }

    bindings =
      @try_path(if index < arms.size { arms[index].body[..] } else { otherwise }) else continue
    for Binding { position, node } in bindings {
      edit paths = arrivals.get_or_insert(position, Arrivals {})
      paths.keep(@node_at(position), path_count)
      paths.assigned.push(Arrival { arms: Arms { first: path_count, last: path_count }, node })
      paths.next_path = path_count + 1
    }

    path_count += 1
  }

  @statement = arms[0].header
  point = @graph.now()
  for position, edit paths in arrivals {
    paths.keep(@node_at(position), path_count)
    joined = @graph.add_join(point)
    for arrival in paths.assigned { @join(arrival.node, joined, position, arrival.arms) }
    for arrival in paths.kept { @join(arrival.node, joined, position, arrival.arms) }
    @bind(Binding { position, node: joined })
  }

  if path_count == 0 { :returns } else { :continues }
}

const way_in = Arms { first: 0, last: 0 }
const way_back = Arms { first: 1, last: 1 }

// The condition runs on each lap, and once more on the way out.
fn Lowering.repeat(edit self, arm: Arm) {
  @statement = arm.header
  point = @graph.now()
  changed = @bindings_changed_in(arm.condition) + @bindings_changed_by(arm.body)
  var heads = @bindings_at(changed.map(binding => binding.position))
  for edit head in heads {
    joined = @graph.add_join(point)
    @join(head.node, joined, head.position, way_in)
    head.node = joined
    @bind(head)
  }

  @condition(arm, arm.header)
  bindings = @try_path(arm.body) else return
  @statement = arm.header
  var at: Size = 0
  for Binding { position, node } in heads {
    is_assigned = bindings.get(at)?.position == position
    @join(
      if is_assigned { bindings[at].node } else { @node_at(position) },
      node,
      position,
      way_back,
    )
    if is_assigned { at += 1 }
  }
}

const skipped = Arms { first: 0, last: 0 }
const taken = Arms { first: 1, last: 1 }

// Lowers the right side of `&&` or `||`, which may or may not run.
fn Lowering.optional_operand(edit self, operand: Expression) -> Value {
  before = @bindings_changed_in(operand)
  value = @value(operand)
  (point, statement) = (@graph.now(), replace(edit @statement, @lead))
  for Binding { position, node } in before {
    joined = @graph.add_join(point)
    @join(node, joined, position, skipped)
    @join(@node_at(position), joined, position, taken)
    @bind(Binding { position, node: joined })
  }

  @statement = statement
  value
}

// A condition is only compared with zero.
fn Lowering.condition(edit self, arm: Arm, lead: Span) {
  @begin(arm.header, lead)
  _ = @value(arm.condition)
}

// Lowers a block, and then puts the variables back as they were. Returns what the block left in
// those that it assigns, or none if it always returns.
fn Lowering.try_path(edit self, block: [Statement]) -> List<Binding>? {
  before = @bindings_changed_by(block)
  outer_count = @variables.size
  ending = @block(block)
  after = before.map(binding => Binding { ..binding, node: @node_at(binding.position) })
  for binding in before { @bind(binding) }
  while @variables.size > outer_count {
    @variables.swap_remove(@variables.key_at(@variables.size - 1))
  }

  if ending == :continues { after } else { none }
}

// Returns the current bindings of the unmarked variables and the fields that a block changes.
fn Lowering.bindings_changed_by(self, block: [Statement]) -> List<Binding> {
  var positions = List<Size>()
  syntax.each_statement(block, statement => @find_assigned(statement, edit positions))
  @bindings_at(positions)
}

// Only a call can change anything in an expression, and then only a field.
fn Lowering.bindings_changed_in(self, expression: Expression) -> List<Binding> {
  if @graph.field_names.is_empty() { return [] }
  var positions = List<Size>()
  expression.each_call((name, arguments) => @find_stored(name, arguments, edit positions))
  @bindings_at(positions)
}

fn Lowering.bindings_at(self, take positions: List<Size>) -> List<Binding> {
  positions.sort()
  positions.dedup()
  positions.map(position => Binding { position, node: @node_at(position) })
}

fn Lowering.find_assigned(self, statement: Statement, edit positions: List<Size>) {
  if not @graph.field_names.is_empty() {
    statement.each_call((name, arguments) => @find_stored(name, arguments, edit positions))
  }

  target = match statement.action {
    :assign(name, _) => name_of(@text, name)
    :store(access, _) => field_name(@text, access.variable, access.field)
    else => return
  }

  position = @variables.position(target) else return
  if @variables.value_at(position) is :plain(_, _) { positions.push(position) }
}

fn Lowering.plain_at(self, position: Size) -> (NodeId, Width) {
  :plain(node, width) = @variables.value_at(position) else panic("only a plain variable is rebound")
  (node, width)
}

fn Lowering.node_at(self, position: Size) -> NodeId { @plain_at(position).0 }

fn Lowering.bind(edit self, binding: Binding) {
  @variables.value_at(binding.position) = :plain(binding.node, @plain_at(binding.position).1)
}

fn Lowering.join(edit self, from: NodeId, to: NodeId, position: Size, arms: Arms) {
  value = Value { node: from, span: @statement, width: @plain_at(position).1 }
  @link(value, to, @statement, :join(arms))
}
