// Decides which contradictions are reported, and traces each back to its causes.
import ./audit
import ./chain { Chain, Trail }
import ./failures
import ./graph { Graph, LinkId, Step }
import ./inference { Inference }
import ./meaning
import ./pairs
import ./solver { Cause, FactId, Solution }

// How one end of a match gets its order. `onward` takes the fact along one more flow, and then back
// along the way by which a need came from the match.
data Origin { fact: FactId, onward: (LinkId, FactId)? = none }

// Facts that reach the two ends of a match, and contradict each other.
pub type Clash { left: Origin, pub readonly link: LinkId, right: Origin }

// Returns a clash for each match that fails, and for each caller or branch that brings a wrong
// order to where there are several. They're in the order of the source.
pub fn find_clashes(graph: Graph, inferred: Inference) -> List<Clash> {
  claim if result.size > 0 { chain.has_sound_summaries(graph) }
  claim every id: LinkId {
    if audit.is_misused(graph, inferred.solution, id) { result.any(clash => clash.link == id) }
  }

  claim if result.is_empty() {
    meaning.is_right(graph, audit.inferred_world(graph, inferred.solution))
  }

  Inference { solution, ties, .. } = inferred
  var clashes = List<Clash>(), at_joins = List<Clash>()
  for id: LinkId, link in graph.links {
    if link.kind == :must_match {
      clash = clash_at_match(graph, inferred, id) else continue
      if graph.sites[id].role is not :path(_) {
        clashes.push(clash)
      } else if is_further_path(graph, solution, id) {
        at_joins.push(clash)
      }
    } else if solution.held(link.from).is_single() and not solution.held(link.to).is_single() {
      if clash_at_join(graph, solution, id) is some(clash) { at_joins.push(clash) }
    }
  }

  if not audit.flags_every_misuse(graph, solution, ties, flagged_links(graph, clashes)) {
    panic("the work list missed something")
  }

  all = in_source_order(graph, clashes, at_joins)
  if all.is_empty() {
    if not audit.confirms_pass(graph, solution, ties) { panic("an equality test was missed") }
  } else if not chain.check_summaries(graph) {
    panic("a summary says too much")
  }

  all
}

// A split match has a clash for one wrong path. The others only count if it has several orders.
fn is_further_path(graph: Graph, solution: Solution, id: LinkId) -> Bool {
  :path(path) = graph.sites[id].role else return false
  origin = graph.links[path.origin]
  not graph.links[id].is_split
    and not (solution.held(origin.from).is_single() and solution.held(origin.to).is_single())
}

fn flagged_links(graph: Graph, clashes: [Clash]) -> List<Bool> {
  claim result.size == graph.links.size
  claim every at, is_set in result {
    if is_set { clashes.any(clash => Int(clash.link) == at) }
  }

  var is_flagged = List.filled(graph.links.size, false)
  for clash in clashes { is_flagged[Int(clash.link)] = true }
  is_flagged
}

fn in_source_order(graph: Graph, take clashes: List<Clash>, take more: List<Clash>) -> List<Clash> {
  claim every clash in old clashes { result.has(clash) }

  clashes.append(more)
  clashes.sort_by_int(clash => position_of(graph, clash.link))
  clashes
}

fn clash_at_match(graph: Graph, inferred: Inference, id: LinkId) -> Clash? {
  failure = try failures.failure_at(graph, inferred.solution, inferred.wrong_paths, id)
  Clash { left: Origin { fact: failure.left }, link: id, right: Origin { fact: failure.right } }
}

fn clash_at_join(graph: Graph, solution: Solution, id: LinkId) -> Clash? {
  link = graph.links[id]
  var found: (FactId, FactId)? = none
  solution.each_fact(link.from, (fact, held) => {
    arriving = solver.carry(held, link, is_forward: true) else return
    solution.each_fact(link.to, (need, needed) => {
      if needed.is_need and arriving.contradicts(needed, :host) { found = (fact, need) }
    })
  })

  (fact, need) = try found
  (start, _) = start_of_need(solution, need)
  (here, there) = (Origin { fact, onward: (id, need) }, Origin { fact: start.fact })
  (left, right) = if start.step.is_forward { (there, here) } else { (here, there) }
  Clash { left, link: start.step.link, right }
}

// Returns the step across a match that a need began with, and the flows from the need to that
// match.
fn start_of_need(solution: Solution, need: FactId) -> (Cause, List<Step>) {
  var steps = List<Step>(), id = need
  loop {
    cause = solution.facts[id].cause else panic("a need begins at a match")
    if not solution.facts[cause.fact].belief.is_need { return (cause, steps) }
    steps.push(Step { link: cause.step.link, is_forward: true })
    id = cause.fact
  }
}

// A match between two arguments is reported at the comparison that it stands for.
fn position_of(graph: Graph, link: LinkId) -> Int {
  graph.sites[graph.innermost_match(link)].from.start
}

// A place in host order already asks for all that a change of width would. A result for outside
// callers is only known to be one now, so such a clash becomes the one that its mark would give.
pub fn Clash.as_if_marked(self, graph: Graph, solution: Solution) -> Clash {
  claim result.link == @link or graph.sites.get(@link)?.role == :resize_check

  if graph.sites[@link].role != :resize_check { return self }
  link = graph.outside_return_of(graph.links[@link].from) else return self
  fact = solution.first_held(graph.links[link].to) else panic("every place has an order")
  if solution.facts[fact].belief.order != :host { return self }
  Clash { left: @left, link, right: Origin { fact } }
}

// This is the only way from a clash to a report.
pub fn Clash.chain(self, graph: Graph, inferred: Inference) -> Chain {
  claim chain.is_forced(graph, result), result.link == @link

  (left, right) = pairs.sides_of(inferred.wrong_paths.moves_to(graph, @link))
  found = Chain {
    left: trail_to(inferred.solution, @left, left),
    link: @link,
    right: trail_to(inferred.solution, @right, right),
  }

  if not chain.forces_contradiction(graph, found) {
    panic("a chain doesn't force its contradiction")
  }

  found
}

fn trail_to(solution: Solution, origin: Origin, last_steps: [Step]) -> Trail {
  var steps = List<Step>(), id = origin.fact
  while solution.facts[id].cause is some(cause) {
    steps.push(cause.step)
    id = cause.fact
  }

  steps.reverse()
  if origin.onward is some((link, need)) {
    steps.push(Step { link, is_forward: true })
    steps.append(start_of_need(solution, need).1)
  }

  steps.extend(last_steps)
  Trail { start: solution.facts[id].node, order: solution.facts[id].belief.order, steps }
}
