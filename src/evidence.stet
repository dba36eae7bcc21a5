// A chain as its reader needs it, with the order at each step spelled out.
import ./chain { Chain, Trail }
import ./graph { Graph, LinkId, NodeId, Step }
import ./order { Order }

// A step, and the order at the node that it reaches.
pub data Hop { step: Step, order: Order }

pub data Side { start: NodeId, start_order: Order, hops: List<Hop> }

pub fn Side.order(self) -> Order { @hops.last()?.order else @start_order }

// The two sides reach the ends of `link` in different orders.
pub data Evidence { left: Side, link: LinkId, right: Side }

pub fn Evidence.of(graph: Graph, chain: Chain) -> Evidence {
  Evidence {
    left: side_of(graph, chain.left),
    link: chain.link,
    right: side_of(graph, chain.right),
  }
}

// The swap that would bring the two sides into agreement.
pub fn Evidence.difference(self) -> Order { @left.order().swapped(@right.order()) }

// How many hops the two sides take together before they part.
pub fn Evidence.shared_hops(self) -> Int {
  var count = 0
  while @left.hops.get(count) is some(hop) and @right.hops.get(count) == hop { count += 1 }
  count
}

fn side_of(graph: Graph, trail: Trail) -> Side {
  var side = Side { start: trail.start, start_order: trail.order, hops: [] }
  for step in trail.steps {
    side.hops.push(Hop { step, order: side.order().swapped(graph.links[step.link].swap) })
  }

  side
}
