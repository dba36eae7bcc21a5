// Before a program passes, checks its equality tests too, even those between two parameters. They
// matter to arithmetic, since `equal(h.id, h.length)` may be all that makes `h.id` foreign.
part of audit

pub fn confirms_pass(graph: Graph, solution: Solution, ties: ParameterTies) -> Bool {
  proved require is_closed(graph, solution, ties)
  claim if result { is_right(graph, inferred_world(graph, solution)) }

  is_confirmed = graph.links.all(
    link => link.kind != :must_match or is_settled(graph, solution, ties, Pair.of(link))
  )
    and check_arguments(graph, solution, ties)
    and check_splits(graph, solution, ties)

  spec world = inferred_world(graph, solution)
  prove every id: LinkId, left: Route, right: Route {
    if is_confirmed and is_kept(graph, world, id) and graph.links[id].kind == :must_match {
      not differ_on_a_path(graph, world, Pair.of(graph.links[id]), left, right)
    }
  } by {
    settled_pairs_agree(graph, solution, ties, Pair.of(graph.links[id]), left, right)
  }

  is_confirmed
}

// Whether a pair agrees, provided that each call's arguments obey `ties.matches`, and that the
// pairs before each split one agree.
fn is_settled(graph: Graph, solution: Solution, ties: ParameterTies, pair: Pair) -> Bool {
  pair.always_agrees() or graph.split_pairs.has(pair) or is_settled_whole(solution, ties, pair)
}

fn is_settled_whole(solution: Solution, ties: ParameterTies, pair: Pair) -> Bool {
  agree(solution, pair.left, pair.right, pair.swap)
    and ties.sources.of_node(pair.left).all(first => {
      ties.sources.of_node(pair.right).all(second => {
        between = first.swap.swapped(pair.swap).swapped(second.swap)
        ties.matches.has(first.node, Tie { node: second.node, swap: between })
      })
    })
}

spec fn arguments_are_settled(graph: Graph, solution: Solution, ties: ParameterTies) -> Bool {
  every first: LinkId { settles_argument(graph, solution, ties, first) }
}

spec fn settles_argument(
  graph: Graph,
  solution: Solution,
  ties: ParameterTies,
  first: LinkId,
) -> Bool {
  call = call_of(graph, first)
  every second: LinkId, swap: Order {
    if is_crossing(graph, first, :enter, call)
        and is_crossing(graph, second, :enter, call)
        and ties.matches.of_node(graph.links[first].to)
          .has(Tie { node: graph.links[second].to, swap }) {
      is_settled(
        graph,
        solution,
        ties,
        pair_of_arguments(graph.links[first], graph.links[second], swap),
      )
    }
  }
}

fn check_arguments(graph: Graph, solution: Solution, ties: ParameterTies) -> Bool {
  claim if result { arguments_are_settled(graph, solution, ties) }

  entries = entries_of_calls(graph) else return false
  for at, first in graph.links {
    if first.kind != :enter { continue }
    call = graph.call_of(LinkId(at))
    is_obeyed = ties.matches.of_node(first.to).all(tie => {
      second = entries.get((call, tie.node)) else return true
      graph.links.get(Int(second)) is some(link)
        and is_settled(graph, solution, ties, pair_of_arguments(first, link, tie.swap))
    })

    if not is_obeyed { return false }
  }

  true
}

fn pair_of_arguments(first: Link, second: Link, swap: Order) -> Pair {
  Pair { left: first.from, right: second.from, swap: first.swap.swapped(swap).swapped(second.swap) }
}

proof fn settled_pairs_agree(
  graph: Graph,
  solution: Solution,
  ties: ParameterTies,
  pair: Pair,
  left: Route,
  right: Route,
) {
  require is_closed(graph, solution, ties),
    arguments_are_settled(graph, solution, ties),
    splits_are_settled(graph, solution, ties)
  require is_settled(graph, solution, ties, pair)
  decreases length(left) + length(right)
  claim not differ_on_a_path(graph, inferred_world(graph, solution), pair, left, right)

  spec world = inferred_world(graph, solution)
  if not differ_on_a_path(graph, world, pair, left, right) { return }
  meaning.a_node_has_one_value(graph, world, pair, left, right)
  if graph.split_pairs.has(pair) {
    // The two sides differed before their last move too.
    meaning.a_difference_goes_back(graph, world, pair, left, right)
    (:onward(left_before, left_link), :onward(right_before, right_link)) = (left, right) else return
    prove settles_links(graph, solution, ties, pair, left_link, right_link)
    :by(move) = last_move(graph, pair.left, pair.right, left_link, right_link) else return
    settled_pairs_agree(
      graph,
      solution,
      ties,
      pair.before(graph, move),
      if move.left is none { left } else { left_before },
      if move.right is none { right } else { right_before },
    )
  } else {
    // They both came in by the innermost call, and its arguments differed.
    a_difference_comes_from_the_caller(graph, solution, ties, pair, left, right)
    (some(first), some(second)) = (entry_of(graph, left), entry_of(graph, right)) else return
    arguments = pair_in_caller(graph, world, pair, left, right) else return
    settled_pairs_agree(graph, solution, ties, arguments, first.argument, second.argument)
  }
}

// What a pair asks of the two arguments that these routes began with.
spec fn pair_in_caller(graph: Graph, world: World, pair: Pair, left: Route, right: Route) -> Pair? {
  first = try arrival(graph, world, (try entry_of(graph, left)).argument)
  second = try arrival(graph, world, (try entry_of(graph, right)).argument)
  left_swap = first.order.swapped((try arrival(graph, world, left)).order)
  right_swap = second.order.swapped((try arrival(graph, world, right)).order)
  Pair {
    left: first.node,
    right: second.node,
    swap: left_swap.swapped(pair.swap).swapped(right_swap),
  }
}

proof fn a_difference_comes_from_the_caller(
  graph: Graph,
  solution: Solution,
  ties: ParameterTies,
  pair: Pair,
  left: Route,
  right: Route,
) {
  require is_closed(graph, solution, ties), arguments_are_settled(graph, solution, ties)
  require is_settled_whole(solution, ties, pair)
  require differ_on_a_path(graph, inferred_world(graph, solution), pair, left, right)

  spec world = inferred_world(graph, solution)
  claim entry_of(graph, left) is some(first)
    and entry_of(graph, right) is some(second)
    and pair_in_caller(graph, world, pair, left, right) is some(arguments)
    and is_settled(graph, solution, ties, arguments)
    and differ_on_a_path(graph, world, arguments, first.argument, second.argument)

  every_route_is_known(graph, solution, ties, left)
  every_route_is_known(graph, solution, ties, right)
  prove entry_of(graph, left) is not none and entry_of(graph, right) is not none
  if entry_of(graph, left) is some(first)
      and entry_of(graph, right) is some(second)
      and pair_in_caller(graph, world, pair, left, right) is some(arguments) {
    spec (one, other) = (graph.links[first.link], graph.links[second.link])
    spec inner = one.swap.swapped(arguments.swap).swapped(other.swap)
    prove ties.matches.has(one.to, Tie { node: other.to, swap: inner })
    prove settles_argument(graph, solution, ties, first.link)
    prove is_settled(graph, solution, ties, pair_of_arguments(one, other, inner))
    prove pair_of_arguments(one, other, inner) == arguments
  }
}
