// Checks that the pairs which stand in for a split match leave out none of its paths.
part of audit

spec fn splits_are_settled(graph: Graph, solution: Solution, ties: ParameterTies) -> Bool {
  every pair in graph.split_pairs { settles_split(graph, solution, ties, pair) }
}

spec fn settles_split(graph: Graph, solution: Solution, ties: ParameterTies, pair: Pair) -> Bool {
  not is_place(graph, pair.left)
    and not is_place(graph, pair.right)
    and every left: LinkId, right: LinkId {
      settles_links(graph, solution, ties, pair, left, right)
    }
}

spec fn settles_links(
  graph: Graph,
  solution: Solution,
  ties: ParameterTies,
  pair: Pair,
  left: LinkId,
  right: LinkId,
) -> Bool {
  if not (brings(graph, left, pair.left) and brings(graph, right, pair.right)) { return true }
  match last_move(graph, pair.left, pair.right, left, right) {
    :by(move) => is_settled(graph, solution, ties, pair.before(graph, move))
    :other_arms => true
    :through_call => false
  }
}

fn check_splits(graph: Graph, solution: Solution, ties: ParameterTies) -> Bool {
  claim if result { splits_are_settled(graph, solution, ties) }

  if graph.split_pairs.is_empty() { return true }
  inflows = inflows_of_nodes(graph)
  for pair in graph.split_pairs {
    if not check_split(graph, solution, ties, inflows, pair) { return false }
  }

  true
}

fn check_split(
  graph: Graph,
  solution: Solution,
  ties: ParameterTies,
  inflows: Map<NodeId, List<LinkId>>,
  pair: Pair,
) -> Bool {
  proved require has_every_inflow(graph, inflows)
  claim if result { settles_split(graph, solution, ties, pair) }

  (left, right) = (graph.nodes[pair.left], graph.nodes[pair.right])
  if left.kind != :value or right.kind != :value { return false }
  lefts = inflows.get(pair.left) else return false
  rights = inflows.get(pair.right) else return false
  moves = pairs.moves_to(graph, pair, lefts, rights) else return false
  moves.all(move => is_settled(graph, solution, ties, pair.before(graph, move)))
}

// Whether each node that's listed has all its inflows.
spec fn has_every_inflow(graph: Graph, inflows: Map<NodeId, List<LinkId>>) -> Bool {
  every id: LinkId, node: NodeId {
    if brings(graph, id, node) and inflows.get(node) is some(links) { links.has(id) }
  }
}

// Lists the sides of the split pairs. The graph's own lists of links aren't trusted.
fn inflows_of_nodes(graph: Graph) -> Map<NodeId, List<LinkId>> {
  claim has_every_inflow(graph, result)

  var inflows = Map<NodeId, List<LinkId>>()
  for pair in graph.split_pairs {
    inflows[pair.left] = []
    inflows[pair.right] = []
  }

  for at, link in graph.links {
    invariant every id: LinkId, node: NodeId {
      if Int(id) < at and brings(graph, id, node) and inflows.get(node) is some(links) {
        links.has(id)
      }
    }

    if pairs.is_inflow(graph, LinkId(at)) and edit inflows.get(link.to) is some(links) {
      links.push(LinkId(at))
    }
  }

  inflows
}
