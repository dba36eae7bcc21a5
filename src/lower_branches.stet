// Branches and loops. Conditions are never evaluated, so every path counts as possible. Where paths
// join, a variable gets a new node that its value on each path flows into.
part of lower

// The node that the variable at this position in `variables` has at some point.
data Binding { position: Size, node: NodeId }

// What a variable holds at the end of a path that assigns it.
data Arrival { path: u32, node: NodeId }

fn Lowering.branch(edit self, arms: [Arm], otherwise: [Statement]) -> Ending {
  var arrivals = Map<Size, List<Arrival>>(), path_count: u32 = 0
  for index in 0..=arms.size {
    if index < arms.size { @condition(arms[index]) }
    bindings =
      @try_path(if index < arms.size { arms[index].body[..] } else { otherwise }) else continue
    for binding in bindings {
      arrivals.get_or_insert(binding.position, [])
        .push(Arrival { path: path_count, node: binding.node })
    }

    path_count += 1
  }

  @statement = arms[0].header
  point = @graph.now()
  for position, assigned in arrivals {
    joined = @graph.add_join(point)
    for Arrival { path, node } in assigned {
      @join(node, joined, position, Arms { first: path, last: path })
    }

    for others in other_paths(assigned, path_count) {
      @join(@node_at(position), joined, position, others)
    }

    @bind(Binding { position, node: joined })
  }

  if path_count == 0 { :returns } else { :continues }
}

// Returns each run of paths that leave the variable as it was.
fn other_paths(assigned: [Arrival], path_count: u32) -> List<Arms> {
  var runs = List<Arms>(), first: u32 = 0
  for Arrival { path, .. } in assigned {
    if first < path { runs.push(Arms { first, last: path - 1 }) }
    first = path + 1
  }

  if first < path_count { runs.push(Arms { first, last: path_count - 1 }) }
  runs
}

const way_in = Arms { first: 0, last: 0 }
const way_back = Arms { first: 1, last: 1 }

fn Lowering.repeat(edit self, arm: Arm) {
  @statement = arm.header
  point = @graph.now()
  for before in @bindings_changed_by(arm.body) {
    joined = @graph.add_join(point)
    @join(before.node, joined, before.position, way_in)
    @bind(Binding { ..before, node: joined })
  }

  @condition(arm)
  bindings = @try_path(arm.body) else return
  @statement = arm.header
  for after in bindings {
    @join(after.node, @node_at(after.position), after.position, way_back)
  }
}

// A condition is only compared with zero.
fn Lowering.condition(edit self, arm: Arm) {
  @statement = arm.header
  _ = @value(arm.condition)
}

// Lowers a block, and then puts the variables back as they were. Returns what the block left in
// those that it assigns, or none if it always returns.
fn Lowering.try_path(edit self, block: [Statement]) -> List<Binding>? {
  before = @bindings_changed_by(block)
  outer_count = @variables.size
  ending = @block(block)
  after = before.map(binding => Binding { ..binding, node: @node_at(binding.position) })
  for binding in before { @bind(binding) }
  while @variables.size > outer_count {
    @variables.swap_remove(@variables.key_at(@variables.size - 1))
  }

  if ending == :continues { after } else { none }
}

// Returns the current bindings of the unmarked variables and the fields that a block changes.
fn Lowering.bindings_changed_by(self, block: [Statement]) -> List<Binding> {
  var positions = List<Size>()
  syntax.each_statement(block, statement => @find_assigned(statement, edit positions))
  positions.sort()
  positions.dedup()
  positions.map(position => Binding { position, node: @node_at(position) })
}

fn Lowering.find_assigned(self, statement: Statement, edit positions: List<Size>) {
  if not @graph.field_names.is_empty() {
    statement.each_call((name, arguments) => @find_stored(name, arguments, edit positions))
  }

  target = match statement.action {
    :assign(name, _) => name_of(@text, name)
    :store(access, _) => field_name(@text, access.variable, access.field)
    else => return
  }

  position = @variables.position(target) else return
  if @variables.value_at(position) is :plain(_, _) { positions.push(position) }
}

fn Lowering.plain_at(self, position: Size) -> (NodeId, Width) {
  :plain(node, width) = @variables.value_at(position) else panic("only a plain variable is rebound")
  (node, width)
}

fn Lowering.node_at(self, position: Size) -> NodeId { @plain_at(position).0 }

fn Lowering.bind(edit self, binding: Binding) {
  @variables.value_at(binding.position) = :plain(binding.node, @plain_at(binding.position).1)
}

fn Lowering.join(edit self, from: NodeId, to: NodeId, position: Size, arms: Arms) {
  value = Value { node: from, span: @statement, width: @plain_at(position).1 }
  @link(value, to, @statement, :join(arms))
}
