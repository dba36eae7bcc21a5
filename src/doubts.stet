// A swap from host order says by its name that its operand is in host order. The solver goes by
// what swaps do, so it may find that an unmarked operand is foreign. This module says when to doubt
// that:
//
// - Before solving, `doubted_checks` finds the changes of width that such a swap would cause if its
//   size were wrong. The solver lets those decide only what nothing else does.
// - After solving, `find_doubts` finds the unmarked places that only such swaps made foreign.
//   That's accepted where it makes the code right. But if what the swap gives leads to a
//   contradiction anyway, its name is the better evidence, and the program is solved again with
//   that in mind. The advice calls such a swap doubted.
part doubts_widths

import ./failures
import ./graph { Graph, LinkId, NodeId, Site }
import ./pairs { Ways }
import ./solver { Belief, Solution }
import ./source { Span }

// Where the code uses a swap's result, or a copy of it.
pub data Use { at: u32, swap: LinkId }

// The doubted places, their swaps, and those swaps' uses in the order of the source.
pub data Doubts { places: Set<NodeId> = Set(), swaps: Set<LinkId> = Set(), uses: List<Use> = [] }

pub fn find_doubts(graph: Graph, solution: Solution) -> Doubts {
  swaps = swaps_of_guesses(graph, solution)
  if swaps.is_empty() { return Doubts {} }

  uses = uses_of(graph, solution, swaps)
  wrong_code = code_behind_failures(graph, solution)
  var doubted = Set<LinkId>(), next = 0, end = u32(0)
  for use in uses {
    while wrong_code.get(next) is some(span) and span.start <= use.at {
      end = max(end, span.end)
      next += 1
    }

    if use.at < end { doubted.add(use.swap) }
  }

  sources = follow_copies(graph, doubted.map(swap => graph.links[swap].from), is_forward: false)
  Doubts {
    places: sources.filter(node => graph.nodes[node].kind == :unmarked_place),
    uses: uses.filter(use => doubted.has(use.swap)),
    swaps: doubted,
  }
}

// Returns the swaps from host order whose operands are foreign, though only such swaps say so.
fn swaps_of_guesses(graph: Graph, solution: Solution) -> List<LinkId> {
  var swaps = List<LinkId>()
  for id: LinkId, link in graph.links {
    if graph.sites[id].role.is_swap_from_host() and solution.held(link.from).has_foreign() {
      swaps.push(id)
    }
  }

  if swaps.is_empty() { return swaps }
  sources = follow_copies(graph, swaps.map(swap => graph.links[swap].from), is_forward: false)
    .filter(node => solution.held(node).has_foreign())
  guesses = sources.filter(node => graph.nodes[node].kind == :unmarked_place)
  witnesses = follow_copies(graph, guesses.keys(), is_forward: true)
    .filter(node => is_used_as_foreign(graph, solution, node))
  confirmed = follow_copies(graph, witnesses.keys(), is_forward: false)
  known = sources.filter(node => match graph.nodes[node].kind {
    :marked_place(_) => true
    :unmarked_place => confirmed.has(node)
    :value => graph.swap_that_gives(node) is not none
  })

  foreign = follow_copies(graph, known.keys(), is_forward: true)
  swaps.filter(swap => not foreign.has(graph.links[swap].from))
}

// Whether it has to match a foreign value, or goes into a swap that isn't from host order.
fn is_used_as_foreign(graph: Graph, solution: Solution, node: NodeId) -> Bool {
  var is_found = false
  graph.each_step(node, step => {
    (link, role) = (graph.links[step.link], graph.sites[step.link].role)
    is_found = is_found
      or if link.kind == :must_match {
        role.body() is none and solution.held(link.end(step.is_forward)).has_foreign()
      } else {
        step.is_forward and role is :swap(swap, _) and swap.input != :host
      }
  })

  is_found
}

// Follows each result through its own routine. A swap that changes its operand's width counts as
// being used there too, unless it stands in for a swap to host order.
fn uses_of(graph: Graph, solution: Solution, swaps: [LinkId]) -> List<Use> {
  var uses = List<Use>(), holders = Map<NodeId, LinkId>(), done = 0
  for swap in swaps {
    result = graph.links[swap].to
    holders[result] = swap
    if graph.uneven_swaps.has(result) and solution.held(result).has_foreign() {
      uses.push(Use { at: graph.sites[swap].from.start, swap })
    }
  }

  while done < holders.size {
    (node, swap) = (copy holders.key_at(done), copy holders.value_at(done))
    graph.each_step(node, step => {
      (link, site) = (graph.links[step.link], graph.sites[step.link])
      if not step.is_forward {
        if site.role.has_two_sides() { uses.push(Use { at: site.to.start, swap }) }
        return
      }

      if site.role is not :join(_) { uses.push(Use { at: site.from.start, swap }) }
      if link.kind == :flow and link.swap == :host { _ = holders.get_or_insert(link.to, swap) }
    })

    done += 1
  }

  uses.sort_by_int(use => Int(use.at))
  uses
}

// Returns the expressions whose values reach a failed match, in the order of their starts. No link
// leads from an operand of arithmetic to its result, but the result's code has the operand's in it.
fn code_behind_failures(graph: Graph, solution: Solution) -> List<Span> {
  var spans = List<Span>(), ends = List<NodeId>()

  // The paths of a split match stand in for it.
  for failures.Failure { link: id, .. } in failures.find_failures(
    graph,
    solution,
    Ways(),
    _ => true,
  ) {
    spans.extend(operands_of(graph.sites[id]))
    ends.extend([graph.links[id].from, graph.links[id].to])
  }

  _ = graph.reach(ends, is_forward: false, id => {
    spans.extend(operands_of(graph.sites[id]))
    true
  })

  spans.sort_by_int(span => Int(span.start))
  spans
}

// The expressions whose values a link takes.
pub fn operands_of(site: Site) -> List<Span> {
  match site.role {
    :join(_) | :result(_) => []
    :equality | :mask(_) | :path(_) => [site.from, site.to]
    :summary(summary) if not summary.exit.is_forward => [site.from, site.to]
    else => if site.field is none { [site.from] } else { [] }
  }
}

// Returns the nodes that these flow to, or from, with no swap on the way.
fn follow_copies(graph: Graph, starts: [NodeId], is_forward: Bool) -> Set<NodeId> {
  var pending = starts.map(node => (node, Belief { order: :host, is_need: not is_forward }))
  var seen = Set<(NodeId, Bool)>(), reached = Set<NodeId>()
  while pending.pop() is some((node, belief)) {
    if not seen.add((node, belief.is_in_call)) { continue }
    reached.add(node)
    graph.each_step(node, step => {
      link = graph.links[step.link]
      if link.kind == :must_match or link.swap != :host { return }
      carried = solver.carry(belief, link, step.is_forward) else return
      pending.push((link.end(step.is_forward), carried))
    })
  }

  reached
}
