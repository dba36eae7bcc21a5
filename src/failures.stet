// Finds the matches whose two sides disagree.
import ./graph { Graph, LinkId, NodeId, Role }
import ./pairs { Ways }
import ./solver { FactId, Solution }

// The facts that make a match fail. For a split match, they're those at the start of a path on
// which it does.
pub data Failure { link: LinkId, left: FactId, right: FactId }

// A split match only fails if `wrong_paths` has a way back from it.
pub fn failure_at(graph: Graph, solution: Solution, wrong_paths: Ways, id: LinkId) -> Failure? {
  own = graph.links[id]
  link = if own.is_split { graph.links[try wrong_paths.end_of(own)] } else { own }

  // The oldest facts come last, and have the shortest trails.
  var found: Failure? = none
  solution.each_fact(link.from, (left, first) => solution.each_fact(link.to, (right, second) => {
    if not first.is_need and not second.is_need and first.contradicts(second, link.swap) {
      found = Failure { link: id, left, right }
    }
  }))

  found
}

// Returns the failures of the matches whose roles are wanted, in the order of their links.
pub fn find_failures(
  graph: Graph,
  solution: Solution,
  wrong_paths: Ways,
  is_wanted: fn(Role) -> Bool,
) -> List<Failure> {
  var found = List<Failure>()
  for id: LinkId, link in graph.links {
    if link.kind != :must_match or not is_wanted(graph.sites[id].role) { continue }
    if failure_at(graph, solution, wrong_paths, id) is some(failure) { found.push(failure) }
  }

  found
}

// Returns the flows from operands that disagree to their masks' results. `failed` are the masks
// whose operands disagree, and the summaries whose arguments do.
pub fn flows_of_failed_masks(graph: Graph, failed: [LinkId]) -> Set<LinkId> {
  var flows = Set<LinkId>(), matches = Set<LinkId>(), operands = Set<NodeId>()
  if graph.masks.is_empty() { return flows }

  for outermost in failed {
    if graph.sites[graph.innermost_match(outermost)].role is not :mask(_) { continue }
    var id = outermost
    while matches.add(id) and graph.sites[id].role.body() is not none {
      (_, id, _) = graph.open_match(id)
    }
  }

  for id in matches { operands.extend([graph.links[id].from, graph.links[id].to]) }
  for node in operands {
    graph.each_step(node, step => if step.is_forward and graph.passes_mask(step.link) {
      flows.add(step.link)
    })
  }

  flows
}
