// Finds the matches whose two sides disagree, and traces each back to its causes.
import ./chain { Chain, Trail }
import ./graph { Graph, Link, LinkId, Step }
import ./solver { Belief, FactId, Solution }

// Facts about the two ends of a match, which contradict each other.
pub data Clash { left: FactId, link: LinkId, right: FactId }

// Returns one clash for each match that fails, in the order of the source.
pub fn find_clashes(graph: Graph, solution: Solution) -> List<Clash> {
  var clashes = List<Clash>()
  for id: LinkId, link in graph.links {
    if link.kind != :must_match { continue }

    // The oldest facts come last, and have the shortest trails.
    var found: Clash? = none
    solution.each_fact(link.from, (left, first) => solution.each_fact(link.to, (right, second) => {
      if disagree(first, link, second) { found = Clash { left, link: id, right } }
    }))

    if found is some(clash) { clashes.push(clash) }
  }

  clashes.sort_by_int(clash => graph.sites[clash.link].from.start)
  clashes
}

fn disagree(left: Belief, link: Link, right: Belief) -> Bool {
  not left.is_need
    and not right.is_need
    and not (left.is_in_call and right.is_in_call)
    and left.order.swapped(link.swap) != right.order
}

// This is the only way from a clash to a report.
pub fn Clash.chain(self, graph: Graph, solution: Solution) -> Chain {
  claim chain.forces_contradiction(graph, result)

  found = Chain { left: trail_to(solution, @left), link: @link, right: trail_to(solution, @right) }
  if not chain.forces_contradiction(graph, found) {
    panic("a chain doesn't force its contradiction")
  }

  found
}

fn trail_to(solution: Solution, last: FactId) -> Trail {
  var steps = List<Step>(), id = last
  while solution.facts[id].cause is some(cause) {
    steps.push(cause.step)
    id = cause.fact
  }

  steps.reverse()
  Trail { start: solution.facts[id].node, order: solution.facts[id].belief.order, steps }
}
