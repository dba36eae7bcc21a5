// Checks that the statements which are shown for a chain leave out nothing that it rests on.
part of chain

// Whether these statements are wrong by themselves, whatever orders the rest of the places have.
pub spec fn are_contradictory(graph: Graph, statements: [Span]) -> Bool {
  every world: World {
    if statements.all(statement => not world.dropped.has(statement)) {
      not is_strictly_right(graph, world)
    }
  }
}

pub fn is_shown_in_full(graph: Graph, chain: Chain, statements: [Span]) -> Bool {
  proved require has_sound_summaries(graph), is_forced(graph, chain)
  claim if result { are_contradictory(graph, statements) }

  exhibit = Exhibit { statements: Set.of(statements), bodies: bodies_under(graph, chain) }
  is_full = exhibit.covers(graph, chain.link)
    and exhibit.covers_trail(graph, chain.left)
    and exhibit.covers_trail(graph, chain.right)
    and exhibit.is_closed(graph)

  prove every world: World, id: LinkId {
    if is_full
        and exhibit.is_kept_in(world)
        and is_strictly_right(graph, world)
        and exhibit.covers(graph, id) {
      obeys(graph, world, id)
    }
  } by {
    a_covered_link_is_obeyed(graph, world, exhibit, id)
  }

  is_full
}

// The statements, and the bodies of summaries that they're meant to include.
data Exhibit { statements: Set<Span>, bodies: Set<BodyId> }

spec fn Exhibit.is_kept_in(self, world: World) -> Bool {
  every statement in @statements { not world.dropped.has(statement) }
}

// Nothing trusts this. If it missed a body, `covers` would notice.
fn bodies_under(graph: Graph, chain: Chain) -> Set<BodyId> {
  var bodies = Set<BodyId>(), done = 0
  add_bodies(graph, [Step { link: chain.link, is_forward: true }], edit bodies)
  add_bodies(graph, chain.left.steps, edit bodies)
  add_bodies(graph, chain.right.steps, edit bodies)
  while done < bodies.size {
    add_bodies(graph, graph.bodies[bodies.key_at(done)], edit bodies)
    done += 1
  }

  bodies
}

fn add_bodies(graph: Graph, steps: [Step], edit bodies: Set<BodyId>) {
  for step in steps {
    if graph.sites[step.link].role.body() is some(body) { bodies.add(body) }
  }
}

fn Exhibit.has(self, graph: Graph, id: LinkId) -> Bool {
  site = graph.sites.get(id) else return false
  Int(id) < graph.links.size and match site.role {
    :summary(_) | :path(_) => false
    :join(_) | :outside_argument(_) => true
    else => @statements.has(site.statement)
  }
}

fn Exhibit.covers(self, graph: Graph, id: LinkId) -> Bool {
  match graph.sites.get(id)?.role {
    some(:summary(summary)) =>
      @has(graph, summary.entry) and @bodies.has(summary.body) and @has(graph, summary.exit.link)
    some(:path(path)) => @bodies.has(path.body)
    else => @has(graph, id)
  }
}

// Numbers and computed values have no declaration.
fn Exhibit.covers_trail(self, graph: Graph, trail: Trail) -> Bool {
  (graph.places.get(trail.start) is not some(place) or @statements.has(place.declaration))
    and trail.steps.all(step => @covers(graph, step.link))
}

fn Exhibit.is_closed(self, graph: Graph) -> Bool {
  @bodies.all(id => {
    graph.bodies.get(Int(id)) is some(body) and body.all(step => @covers(graph, step.link))
  })
}

proof fn a_covered_link_is_obeyed(graph: Graph, world: World, exhibit: Exhibit, id: LinkId) {
  require has_sound_summaries(graph), is_strictly_right(graph, world)
  require exhibit.is_closed(graph), exhibit.is_kept_in(world), exhibit.covers(graph, id)
  decreases Int(id)
  claim obeys(graph, world, id)

  if graph.sites[id].role is :summary(summary) {
    // A summary is obeyed if its way in, its way out and its body are.
    a_kept_link_is_obeyed(graph, world, summary.entry)

    // `covers` asks for the way out just as it does for the way in.
    a_kept_link_is_obeyed(graph, world, summary.exit.link)
    prove every step in graph.bodies[summary.body] { obeys(graph, world, step.link) } by {
      a_covered_link_is_obeyed(graph, world, exhibit, step.link)
    }
  } else if graph.sites[id].role is :path(path) {
    prove every step in graph.bodies[path.body] { obeys(graph, world, step.link) } by {
      a_covered_link_is_obeyed(graph, world, exhibit, step.link)
    }
  } else {
    // Any other link belongs to a statement that's shown.
    a_kept_link_is_obeyed(graph, world, id)
  }
}

proof fn a_kept_link_is_obeyed(graph: Graph, world: World, id: LinkId) {
  require is_strictly_right(graph, world), meaning.is_kept(graph, world, id)
  claim obeys(graph, world, id)

  prove every state: State {
    if occurs(graph, world, state) and moved(graph, state, id) is some(next) {
      occurs(graph, world, next)
    }
  } by {
    meaning.a_value_moves_on(graph, world, state, id)
  }
}
