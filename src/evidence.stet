// A chain as its reader needs it, with the steps inside calls and the order at each step spelled
// out.
import ./chain { Chain, Trail }
import ./graph { BodyId, Graph, LinkId, NodeId, Step, backward }
import ./order { Order }

// A step, and the order at the node that it reaches.
pub data Hop { step: Step, order: Order }

pub data Side { start: NodeId, start_order: Order, hops: List<Hop> }

pub fn Side.order(self) -> Order { @hops.last()?.order else @start_order }

// The two sides reach the ends of `link` in different orders. If `is_one_of_many`, they go
// together, and may agree on other paths.
pub data Evidence { left: Side, link: LinkId, right: Side, is_one_of_many: Bool }

pub fn Evidence.of(graph: Graph, chain: Chain) -> Evidence {
  claim graph.sites.get(chain.link)?.role is some(:summary(_) | :path(_))
    or result.link == chain.link

  // If two arguments or earlier values disagree, follow them both to the comparison.
  var left = List<Step>(), link = chain.link, right = List<Step>()
  var is_one_of_many = graph.links[link].is_split
  while graph.sites[link].role is :summary(_) | :path(_) {
    (to_left, inner, to_right) = graph.open_match(link)
    if graph.links[inner].is_split { is_one_of_many = true }
    left.append(to_left)
    link = inner
    right.append(to_right)
  }

  Evidence {
    left: side_of(graph, chain.left, left),
    link,
    right: side_of(graph, chain.right, right),
    is_one_of_many,
  }
}

// The swap that would bring the two sides into agreement.
pub fn Evidence.difference(self) -> Order { @left.order().swapped(@right.order()) }

// How many hops the two sides take together before they part.
pub fn Evidence.shared_hops(self) -> Int {
  var count = 0
  while @left.hops.get(count) is some(hop) and @right.hops.get(count) == hop { count += 1 }
  count
}

// Opens each way through a routine only once, or nested calls could double the steps at each level.
fn side_of(graph: Graph, trail: Trail, onward: [Step]) -> Side {
  var side = Side { start: trail.start, start_order: trail.order, hops: [] }
  var pending = trail.steps + onward, opened = Set<BodyId>()
  pending.reverse()
  while pending.pop() is some(step) {
    role = graph.sites[step.link].role
    if role is :path(_) or (role is :summary(summary) and opened.add(summary.body)) {
      inner = graph.steps_in(step.link)
      taken = if step.is_forward { inner } else { backward(inner) }
      pending.append(taken.reversed())
    } else {
      side.hops.push(Hop { step, order: side.order().swapped(graph.links[step.link].swap) })
    }
  }

  side
}
