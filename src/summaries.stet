// Gives each call its own shortcuts through the routine that it calls, so that one helper can serve
// callers with different orders.
//
// If a parameter reaches the result, each call gets a flow from that argument to its result. If two
// parameters meet at a match, each call gets a match between those arguments. The new links can
// complete routes in the callers, so a work list runs until there are no more. Each match is split
// first if its sides go together, so that only what's on the same path meets there.
part summaries_hidden

import ./graph { BodyId, CallId, Graph, LinkId, NodeId, Step, Summary, backward }
import ./order { Order }
import ./pairs { Move, Splitter, Ways }
import ./ties { ParameterTies, Tie, Ties }

type RouteId = index of Search.routes

// A way from a parameter to a node of the same routine. `previous` is the node's previous route.
data Route { parameter: NodeId, swap: Order, cause: (RouteId, LinkId)?, previous: RouteId? }

// Two parameters, and the swap that has to lead from the first to the second.
type Pairing = (NodeId, NodeId, Order)

// Routes from two parameters to the ends of a match.
data Meeting { left: RouteId, link: LinkId, right: RouteId }

pub type Search {
  routes: List<Route> = [],
  last_route: SideTable<NodeId, RouteId?>,
  known_routes: Set<(NodeId, NodeId, Order)> = Set(),
  meetings: Map<Pairing, List<Meeting>> = Map(),
  // The link between each call and each parameter of its routine.
  crossings: Map<(CallId, NodeId), LinkId> = Map(),
  entries: Map<NodeId, List<LinkId>> = Map(),  // These are the same links, for each parameter.
  flow_bodies: Map<RouteId, BodyId> = Map(),
  work: Deque<(RouteId, Step)> = Deque(),
  pub readonly splitter: Splitter = Splitter(),
}

pub fn summarize_calls(edit graph: Graph) -> Search {
  var search = Search { last_route: SideTable.filled(graph.nodes, none) }
  for at in 0..graph.links.size {
    if graph.sites[LinkId(at)].role.has_two_sides() {
      _ = search.splitter.split(edit graph, LinkId(at))
    }
  }

  for id: LinkId, link in graph.links {
    if link.kind == :enter {
      search.crossings[(graph.call_of(id), link.to)] = id
      search.entries.get_or_insert(link.to, []).push(id)
      search.add_route(graph, link.to, link.to, :host, none)
    }
  }

  while search.work.pop_front() is some((id, step)) { search.advance(edit graph, id, step) }
  search
}

pub fn Search.ties(self) -> ParameterTies {
  sources = @known_routes.map(((parameter, node, swap)) => (node, Tie { node: parameter, swap }))
  matches = @meetings.map(((first, second, swap), _) => (first, Tie { node: second, swap }))
  ParameterTies { sources: Ties(sources), matches: Ties(matches) }
}

fn Search.add_route(
  edit self,
  graph: Graph,
  parameter: NodeId,
  node: NodeId,
  swap: Order,
  cause: (RouteId, LinkId)?,
) {
  if not @known_routes.add((parameter, node, swap)) { return }
  id = RouteId(@routes.size)
  previous = replace(edit @last_route[node], id)
  @routes.push(Route { parameter, swap, cause, previous })
  graph.each_step(node, step => {
    if step.is_forward or graph.links[step.link].kind == :must_match { @work.push_back((id, step)) }
  })
}

fn Search.advance(edit self, edit graph: Graph, id: RouteId, step: Step) {
  route = @routes[id]
  link = graph.links[step.link]
  match link.kind {
    :enter => {}
    :flow =>
      @add_route(graph, route.parameter, link.to, route.swap.swapped(link.swap), (id, step.link))
    :leave => {
      // A call that passes zero has no link to the parameter.
      entry = @crossings.get((graph.call_of(step.link), route.parameter)) else return
      body = @flow_bodies.get_or_insert_by(id, () => graph.add_body(steps_of(@routes, id)))
      @add_summary(edit graph, Summary { entry, body, exit: step }, route.swap)
    }
    :must_match if link.is_split => {}
    :must_match => {
      var next = @last_route[link.end(step.is_forward)]
      while next is some(other) {
        (left, right) = if step.is_forward { (id, other) } else { (other, id) }
        @summarize_match(edit graph, Meeting { left, link: step.link, right })
        next = @routes[other].previous
      }
    }
  }
}

fn Search.summarize_match(edit self, edit graph: Graph, meeting: Meeting) {
  (left, right) = (@routes[meeting.left], @routes[meeting.right])
  (first, second) = (left.parameter, right.parameter)
  swap = left.swap.swapped(graph.links[meeting.link].swap).swapped(right.swap)
  edit alike = @meetings.get_or_insert((first, second, swap), [])
  alike.push(meeting)
  if alike.size > 1 { return }

  body = graph.add_body(@steps_through(meeting, []))
  for entry in @entries[first].reversed() {
    other = @crossings.get((graph.call_of(entry), second)) else continue
    @add_summary(
      edit graph,
      Summary { entry, body, exit: Step { link: other, is_forward: false } },
      swap,
    )
  }
}

fn Search.add_summary(edit self, edit graph: Graph, summary: Summary, swap: Order) {
  link = graph.add_summary(summary, swap) else return
  @queue_routes_to(graph, link)
  if graph.links[link].kind == :must_match {
    for path in @splitter.split(edit graph, link) { @queue_routes_to(graph, path) }
  }
}

fn Search.queue_routes_to(edit self, graph: Graph, link: LinkId) {
  var next = @last_route[graph.links[link].from]
  while next is some(id) {
    @work.push_back((id, Step { link, is_forward: true }))
    next = @routes[id].previous
  }
}

// `moves` lead from the ends of the routes to the match.
fn Search.steps_through(self, meeting: Meeting, moves: [Move]) -> List<Step> {
  across = pairs.steps_across(moves, meeting.link)
  steps_of(@routes, meeting.left) + across + backward(steps_of(@routes, meeting.right))
}

fn steps_of(routes: [Route], last: RouteId) -> List<Step> {
  var steps = List<Step>(), id = last
  while routes[Int(id)].cause is some((earlier, link)) {
    steps.push(Step { link, is_forward: true })
    id = earlier
  }

  steps.reverse()
  steps
}
