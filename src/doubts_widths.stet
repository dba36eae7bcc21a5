// Finds the changes of width that a swap from host order would cause if its size were wrong.
//
// Like any other, they need host order. But that's poor evidence of what order an unmarked place is
// meant to have: narrowing `htonl(port)` is only right if `port` is big-endian, though the swap's
// name says that it's in host order.
part of doubts

// Returns the checks of those changes, with the ones on a swap's operand first, since they agree
// with its name. The rest are on its result, or on what that's tested against.
pub fn doubted_checks(graph: Graph) -> List<LinkId> {
  var checks = List<LinkId>(), swapped = List<NodeId>()
  for id: LinkId, link in graph.links {
    role = graph.sites[id].role
    if role == :resize_check { checks.push(id) }
    if role.is_swap_from_host() { swapped.push(link.to) }
  }

  if checks.is_empty() { return checks }
  results = follow_copies(graph, swapped, is_forward: true)
  var on_results = List<LinkId>(), misfits = List<NodeId>()
  for check in checks {
    resized = graph.links[check].from
    for node in [resized, graph.compared_with(resized) else resized] {
      if results.has(node) {
        on_results.push(check)
        misfits.push(node)
      }
    }
  }

  origins = follow_copies(graph, misfits, is_forward: false)
  on_operands = checks.filter(check => {
    swap = graph.swap_that_takes(graph.links[check].from) else return false
    graph.sites[swap].role.is_swap_from_host() and origins.has(graph.links[swap].to)
  })

  on_operands + on_results
}
