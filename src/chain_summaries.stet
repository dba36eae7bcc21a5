// Checks that each summary or path says no more than the steps that it stands for.
part of chain

// Where a body's steps lead from `start`, if that's in host order. `newest` is its highest link.
data Passage { start: NodeId, end: Position, newest: LinkId }

spec fn obeys_all(graph: Graph, world: World, steps: [Step]) -> Bool {
  every step in steps { obeys(graph, world, step.link) }
}

// A summary only rests on earlier links, so none can vouch for itself.
spec fn is_sound(graph: Graph, id: LinkId, summary: Summary) -> Bool {
  body = graph.bodies.get(Int(summary.body)) else return false
  body.all(step => step.link < id) and every world: World {
    if obeys(graph, world, summary.entry)
        and obeys_all(graph, world, body)
        and obeys(graph, world, summary.exit.link) {
      obeys(graph, world, id)
    }
  }
}

spec fn is_sound_path(graph: Graph, id: LinkId, path: Path) -> Bool {
  body = graph.bodies.get(Int(path.body)) else return false
  body.all(step => step.link < id) and every world: World {
    if obeys_all(graph, world, body) { obeys(graph, world, id) }
  }
}

pub spec fn has_sound_summaries(graph: Graph) -> Bool {
  every id: LinkId {
    match graph.sites.get(id)?.role {
      some(:summary(summary)) => is_sound(graph, id, summary)
      some(:path(path)) => is_sound_path(graph, id, path)
      else => true
    }
  }
}

// Follows each body just once, however many calls share it.
pub fn check_summaries(graph: Graph) -> Bool {
  claim if result { has_sound_summaries(graph) }

  var passages = List<Passage>()
  for body in graph.bodies { passages.push(pass_through(graph, body) else return false) }

  for at, site in graph.sites.items {
    does_fit = match site.role {
      :summary(summary) => fits(graph, LinkId(at), summary, passages[Int(summary.body)])
      :path(path) => path_fits(graph, LinkId(at), path, passages[Int(path.body)])
      else => true
    }

    if not does_fit { return false }
  }

  true
}

spec fn leads(graph: Graph, body: [Step], passage: Passage) -> Bool {
  start = Position { node: passage.start, order: :host, is_need: false }
  body.all(step => step.link <= passage.newest) and every world: World, shift: Order, calls: Calls {
    if obeys_all(graph, world, body) and is_true_in(graph, world, start, shift, calls) {
      is_true_in(graph, world, passage.end, shift, calls)
    }
  }
}

// Returns none if the steps don't follow from each other, or don't stay in one call.
fn pass_through(graph: Graph, body: [Step]) -> Passage? {
  claim if result is some(passage) { leads(graph, body, passage) }

  first = try body.first()
  start = graph.links[first.link].from
  var end = Position { node: start, order: :host, is_need: false }, newest = first.link
  for at, step in body {
    invariant every i in 0..at { body[i].link <= newest }

    link = graph.links[step.link]
    if link.kind is :enter | :leave { return none }
    next = try cross(link, end, step.is_forward)
    prove every world: World, shift: Order, calls: Calls {
      if obeys(graph, world, step.link) and is_true_in(graph, world, end, shift, calls) {
        is_true_in(graph, world, next, shift, calls)
      }
    } by {
      crossing_keeps_truth(graph, world, end, step, shift, calls)
    }

    end = next
    if step.link > newest { newest = step.link }
  }

  Passage { start, end, newest }
}

// Whether the summary goes in by its entry, through the passage, and out of the same call.
fn fits(graph: Graph, id: LinkId, summary: Summary, passage: Passage) -> Bool {
  proved require graph.bodies.get(Int(summary.body)) is some(body) and leads(graph, body, passage)
  claim if result { is_sound(graph, id, summary) }

  (link, entry, exit) =
    (graph.links[id], graph.links[summary.entry], graph.links[summary.exit.link])
  end = cross(exit, passage.end, summary.exit.is_forward) else return false
  passage.newest < id
    and entry.kind == :enter
    and exit.kind == (if end.is_need { :enter } else { :leave })
    and graph.call_of(summary.entry) == graph.call_of(summary.exit.link)
    and (entry.from, entry.to, end.node) == (link.from, passage.start, link.to)
    and link.kind == (if end.is_need { :must_match } else { :flow })
    and link.swap == entry.swap.swapped(end.order)
}

// Whether a path's match is between the two ends of its passage.
fn path_fits(graph: Graph, id: LinkId, path: Path, passage: Passage) -> Bool {
  proved require graph.bodies.get(Int(path.body)) is some(body) and leads(graph, body, passage)
  claim if result { is_sound_path(graph, id, path) }

  link = graph.links[id]
  passage.newest < id
    and link.kind == :must_match
    and passage.end.is_need
    and (passage.start, passage.end.node, passage.end.order) == (link.from, link.to, link.swap)
}
