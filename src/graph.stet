// What a program says about byte order, as a graph.
//
// A node is a value, or a place such as a field. A place has one order everywhere, but a value has
// the orders of all that flows into it. A link is a flow, or a match: two nodes that have to agree.
//
// lower.stet builds it, and summaries.stet adds links that only restate what it says. What the
// later passes find out is kept in an `Inference`, and what only the advice needs is in `Hints`.
import ./order { Order, Swap, Width }
import ./pairs { Pair }
import ./source { Source, Span }

pub type NodeId = index of Graph.nodes
pub type LinkId = index of Graph.links
pub type BodyId = index of Graph.bodies
pub type CallId = index of Graph.calls
pub type SwapId = index of Graph.swaps

// A call in the source, or one from outside, whose span is its routine's name.
pub data Call { routine: Size, span: Span }

// Every nonzero number and every computed value.
pub const host_node = NodeId(0)

// Zero is the same in every order, so this node has no order and no links.
pub const zero_node = NodeId(1)

// This is the number of the first node that's made at some point in the code.
pub type Point = distinct u32

pub type NodeKind = value | unmarked_place | marked_place(Order)

// A node's links form two linked lists, so that adding one doesn't allocate.
pub type Node {
  pub readonly kind: NodeKind,
  // A value's place in the order of the code. The nodes where one statement's paths join share one.
  pub readonly point: Point = Point(0),
  // It's where paths join or a call's result, or it comes from one of those by copies and swaps.
  pub readonly has_many_sources: Bool = false,
  // It's the unmarked place that a routine's results are stored in for its outside callers.
  pub readonly is_outside_result: Bool = false,
  // Zero would flow to it, but for having no links.
  pub readonly is_given_zero: Bool = false,
  last_out: LinkId? = none,
  last_in: LinkId? = none,
}

// `enter` flows from an argument to a parameter, and `leave` from a routine's result to a call.
pub type LinkKind = flow | enter | leave | must_match

// The order at `to` is, or has to be, the order at `from` after `swap`.
pub type Link {
  pub readonly kind: LinkKind,
  pub readonly from: NodeId,
  pub readonly to: NodeId,
  pub readonly swap: Order,
  // The sides of this match go together, so those of its paths are checked in its place.
  pub readonly is_split: Bool = false,
  previous_out: LinkId?,
  previous_in: LinkId?,
}

// Some of the paths that meet at a join, by their numbers. A loop's are its way in and its way
// back.
pub data Arms { first: u32, last: u32 } where first <= last

// A mask's other operand. Only a separate one has a match, since a node always agrees with itself.
pub type Partner = number | same_node | separate

// Why a link exists.
pub type Role =
  | assignment
  | swap(Swap, SwapId)
  | resize(to: Width)
  | join(Arms)       // This is where the paths of an `if` or a `while` meet.
  | masked(Partner)  // This leads to a mask's result.
  | complement
  | returned
  | argument(CallId)
  | outside_argument(CallId)  // This comes from a caller that isn't in the input.
  | result(CallId)
  | summary(Summary)
  | path(Path)
  | arithmetic
  | ordering
  | equality
  | mask(Mask)
  | store
  | handover(Handover)
  | resize_check

// What `&`, `|` or `^` makes of the two operands that it matches.
pub data Mask { result: NodeId, span: Span }

// An `inplace` field of `record` goes to outside code, as an argument or at the end of a routine.
// The site's `from` is that argument, `return` or brace, and its `to` is the routine's name.
// `can_insert` says that a statement could go before this one, and would see the field's `value`.
pub data Handover { record: Span, value: NodeId, is_return: Bool, can_insert: Bool }

pub fn Role.is_swap_from_host(self) -> Bool { self is :swap(swap, _) and swap.input == :host }

// Whether it's a match that any order will do for, if both sides have it.
pub fn Role.has_two_sides(self) -> Bool { self is :equality | :mask(_) }

// The steps behind a link that isn't in the code.
pub fn Role.body(self) -> BodyId? {
  match self {
    :summary(summary) => summary.body
    :path(path) => path.body
    else => none
  }
}

// A match between the values that the sides of `origin` had earlier on some path. Its body leads
// from the left one across a later match, and back to the right one.
pub data Path { origin: LinkId, body: BodyId }

// A link that stands for a way through one call: in by `entry`, along steps that every call of the
// routine shares, and out to the call's result or back to another argument.
pub data Summary { entry: LinkId, body: BodyId, exit: Step }

fn link_kind(role: Role) -> LinkKind {
  match role {
    :assignment | :swap(_, _) | :resize(_) | :join(_) | :masked(_) | :complement | :returned =>
      :flow
    :argument(_) | :outside_argument(_) => :enter
    :result(_) => :leave
    :summary(summary) => if summary.exit.is_forward { :flow } else { :must_match }
    :arithmetic | :ordering | :store | :handover(_) | :resize_check => :must_match
    :equality | :mask(_) | :path(_) => :must_match
  }
}

// The code behind a link. `from` and `to` are how it names the two ends, and `width` is `from`'s.
// If it moves an `inplace` field that the code doesn't spell out, they name records, and `field` is
// that field's place.
pub data Site {
  role: Role,
  statement: Span,
  from: Span,
  to: Span,
  width: Width,
  field: NodeId? = none,
}

pub data Place { declaration: Span, width: Width }

// A swap in the source, even one of zero, which has no link. A number's width is the least that
// holds it.
pub data SwapCall {
  function: Swap,
  site: Site,
  operand: NodeId,
  result: NodeId,
  operand_width: Width,
  is_of_number: Bool,
  may_cut: Bool,  // Its operand may need more bits than it has.
}

// Whether it changes the width of its operand. That never matters for zero.
pub fn SwapCall.is_uneven(self) -> Bool {
  @result != zero_node and @operand_width != @function.width
}

// Returns the swap that a site stands for.
pub fn Site.swap_id(self) -> SwapId {
  :swap(_, id) = @role else panic("only a swap's site has one")
  id
}

// Something that the program gives a name.
pub data Label { node: NodeId, name: Span, width: Width, kind: LabelKind = :variable }
pub type LabelKind = variable | store | field(record: Span) | result

pub type Graph {
  pub readonly nodes: List<Node>,
  pub readonly links: List<Link> = [],
  pub readonly sites: SideTable<LinkId, Site> = SideTable.new(),
  pub readonly calls: List<Call> = [],
  pub readonly places: Map<NodeId, Place> = Map(),
  pub readonly swaps: List<SwapCall> = [],
  pub readonly uneven_swaps: Map<NodeId, SwapId> = Map(),  // The key is the swap's result.
  pub readonly masks: List<LinkId> = [],                   // These are their matches.
  has_partners: Bool = false,                              // Some link passes a mask.
  pub labels: List<Label> = [],
  pub field_names: Map<NodeId, Span> = Map(),  // The keys are the places of `inplace` fields.
  // The values that may be a number such as 0xffff, from a store to an `inplace` field or from a
  // zero.
  pub number_holders: Set<NodeId> = Set(),
  // The rest belong to the summaries and paths, which are links that stand for runs of others.
  pub readonly bodies: List<List<Step>> = [],
  masked_bodies: Set<BodyId> = Set(),
  pub readonly split_pairs: Set<Pair> = Set(),
}

pub fn Graph.new() -> Graph {
  Graph { nodes: [Node { kind: :marked_place(:host) }, Node { kind: :value }] }
}

pub fn Graph.add_value(edit self, has_many_sources: Bool = false) -> NodeId {
  @nodes.push(Node { kind: :value, point: @now(), has_many_sources })
  NodeId(@nodes.size - 1)
}

pub fn Graph.now(self) -> Point { Point(@nodes.size) }

pub fn Graph.add_join(edit self, point: Point) -> NodeId {
  @nodes.push(Node { kind: :value, point, has_many_sources: true })
  NodeId(@nodes.size - 1)
}

// Adds a value that stands at the same point in the code as this one.
pub fn Graph.add_shadow(edit self, node: NodeId) -> NodeId {
  Node { point, has_many_sources, .. } = @nodes[node]
  @nodes.push(Node { kind: :value, point, has_many_sources })
  NodeId(@nodes.size - 1)
}

pub fn Graph.add_place(edit self, mark: Order?, declaration: Span, width: Width) -> NodeId {
  id = NodeId(@nodes.size)
  @nodes.push(Node {
    kind: if mark is some(order) { :marked_place(order) } else { :unmarked_place },
  })

  @places[id] = Place { declaration, width }
  id
}

// Turns a routine's result, which has no links yet, into a place.
pub fn Graph.make_outside_result(edit self, node: NodeId, place: Place) {
  @nodes[node] = Node { kind: :unmarked_place, is_outside_result: true }
  @places[node] = place
}

pub fn Graph.is_outside_return(self, link: LinkId) -> Bool {
  @nodes[@links[link].to].is_outside_result and @sites[link].role == :store
}

pub fn Graph.connect(edit self, from: NodeId, to: NodeId, site: Site) {
  _ = @add_link(from, to, :host, site)
}

// The call's site has to give it the next id.
pub fn Graph.add_swap(edit self, call: SwapCall) {
  require Int(call.site.swap_id()) == @swaps.size

  _ = @add_link(call.operand, call.result, call.function.effect, call.site)
  if call.is_uneven() { @uneven_swaps[call.result] = call.site.swap_id() }
  @swaps.push(call)
}

// Leaves out a link that would say nothing.
fn Graph.add_link(edit self, from: NodeId, to: NodeId, swap: Order, site: Site) -> LinkId? {
  kind = link_kind(site.role)
  if from == zero_node and kind != :must_match { @nodes[to].is_given_zero = true }
  if from == zero_node or to == zero_node { return none }
  if kind == :must_match and from == to and swap == :host { return none }

  if kind == :flow and @nodes[from].has_many_sources { @nodes[to].has_many_sources = true }

  id = LinkId(@links.size)
  previous_out = replace(edit @nodes[from].last_out, id)
  previous_in = replace(edit @nodes[to].last_in, id)
  @links.push(Link { kind, from, to, swap, previous_out, previous_in })
  @sites.push(site)
  if site.role is :mask(_) { @masks.push(id) }
  if site.role is :masked(:same_node | :separate) { @has_partners = true }
  id
}

pub fn Graph.add_call(edit self, call: Call) -> CallId {
  @calls.push(call)
  CallId(@calls.size - 1)
}

pub fn Graph.add_body(edit self, take steps: List<Step>) -> BodyId {
  id = BodyId(@bodies.size)
  if @has_partners and steps.any(step => @passes_mask(step.link)) { @masked_bodies.add(id) }
  @bodies.push(steps)
  id
}

// Whether it takes a value through a mask whose other operand has an order too, here or inside a
// call.
pub fn Graph.passes_mask(self, link: LinkId) -> Bool {
  match @sites[link].role {
    :masked(partner) => partner != :number
    :summary(summary) => summary.exit.is_forward and @masked_bodies.has(summary.body)
    else => false
  }
}

pub fn Graph.add_summary(edit self, summary: Summary, swap: Order) -> LinkId? {
  exit = summary.exit
  name = if exit.is_forward { @sites[exit.link].to } else { @sites[exit.link].from }
  site = Site { ..@sites[summary.entry], role: :summary(summary), to: name }
  @add_link(@links[summary.entry].from, @links[exit.link].end(exit.is_forward), swap, site)
}

pub fn Graph.add_path(edit self, pair: Pair, path: Path) -> LinkId {
  @add_link(pair.left, pair.right, pair.swap, Site { ..@sites[path.origin], role: :path(path) })
    else panic("a pair that always agrees gets no match")
}

pub fn Graph.split(edit self, link: LinkId) {
  @links[link].is_split = true
  @split_pairs.add(Pair.of(@links[link]))
}

// Returns what the code calls one end of a link.
pub fn Graph.name_of(self, source: Source, link: LinkId, is_to: Bool) -> Text {
  site = @sites[link]
  if site.role is :summary(summary) and is_to {
    return @name_of(source, summary.exit.link, summary.exit.is_forward)
  }

  span = if site.role is :handover(handover) {
    handover.record
  } else if is_to {
    site.to
  } else {
    site.from
  }

  field = site.field else return source.quote(span)
  "{source.at(span)}.{source.at(@field_names[field])}"
}

// The steps that a summary or a path stands for.
pub fn Graph.steps_in(self, link: LinkId) -> List<Step> {
  match @sites[link].role {
    :summary(Summary { entry, body, exit }) => {
      var steps: List<Step> = [Step { link: entry, is_forward: true }]
      steps.extend(@bodies[body])
      steps.push(exit)
      steps
    }
    :path(path) => @bodies[path.body]
    else => panic("any other link is just one step")
  }
}

// Returns the match inside a path or a summary of two arguments, and the steps from each side to
// it.
pub fn Graph.open_match(self, link: LinkId) -> (List<Step>, LinkId, List<Step>) {
  steps = @steps_in(link)
  at = steps.find_where(step => @links[step.link].kind == :must_match)
    else panic("two sides only meet at a match")
  (steps[..at], steps[at].link, backward(steps[at + 1..]))
}

// Returns the test that a path or a summary of two arguments leads to. Any other match is its own.
pub fn Graph.innermost_match(self, link: LinkId) -> LinkId {
  var inner = link
  loop {
    match @sites[inner].role {
      :summary(_) => (_, inner, _) = @open_match(inner)
      :path(path) => inner = path.origin
      else => return inner
    }
  }
}

// Any flow but a join's is the only way to its node.
pub fn Graph.arms_of(self, link: LinkId) -> Arms {
  if @sites.get(link)?.role is some(:join(arms)) { arms } else { Arms { first: 0, last: 0 } }
}

pub fn Graph.call_of(self, link: LinkId) -> CallId {
  match @sites[link].role {
    :argument(call) | :outside_argument(call) | :result(call) => call
    else => panic("only a link that enters or leaves a routine has a call")
  }
}

// A move along a link, with it or against it.
pub data Step { link: LinkId, is_forward: Bool }

// Returns the steps that retrace these.
pub fn backward(steps: [Step]) -> List<Step> {
  steps.reversed().map(step => Step { ..step, is_forward: not step.is_forward })
}

pub fn Link.end(self, is_forward: Bool) -> NodeId {
  if is_forward { @to } else { @from }
}

// Visits each step that leaves the node.
pub fn Graph.each_step(self, node: NodeId, visit: fn(Step)) {
  var next = @nodes[node].last_out
  while next is some(link) {
    visit(Step { link, is_forward: true })
    next = @links[link].previous_out
  }

  next = @nodes[node].last_in
  while next is some(link) {
    visit(Step { link, is_forward: false })
    next = @links[link].previous_in
  }
}

// Returns these nodes and all that they flow to, or from, by any calls. Asks about each flow once.
pub fn Graph.reach(
  self,
  starts: [NodeId],
  is_forward: Bool,
  may_take: fn(LinkId) -> Bool,
) -> Set<NodeId> {
  var reached = Set.of(starts), done = 0
  while done < reached.size {
    @each_step(copy reached.key_at(done), step => {
      link = @links[step.link]
      if step.is_forward == is_forward and link.kind != :must_match and may_take(step.link) {
        reached.add(link.end(is_forward))
      }
    })

    done += 1
  }

  reached
}

fn Graph.find_step(self, node: NodeId, is_wanted: fn(Step, Role) -> Bool) -> Step? {
  var found: Step? = none
  @each_step(node, step => {
    if is_wanted(step, @sites[step.link].role) { found = step }
  })

  found
}

pub fn Graph.swap_that_takes(self, node: NodeId) -> LinkId? {
  @find_step(node, (step, role) => step.is_forward and role is :swap(_, _))?.link
}

// Returns the flow from an operand to the result of a mask or a `~`.
pub fn Graph.mask_that_takes(self, node: NodeId) -> LinkId? {
  @find_step(node, (step, role) => step.is_forward and role is :masked(_) | :complement)?.link
}

pub fn Graph.swap_that_gives(self, node: NodeId) -> LinkId? {
  @find_step(node, (step, role) => not step.is_forward and role is :swap(_, _))?.link
}

pub fn Graph.outside_return_of(self, node: NodeId) -> LinkId? {
  @find_step(node, (step, _) => step.is_forward and @is_outside_return(step.link))?.link
}

// Returns the other side of an equality test or a mask that the node is in.
pub fn Graph.compared_with(self, node: NodeId) -> NodeId? {
  step = try @find_step(node, (_, role) => role.has_two_sides())
  @links[step.link].end(step.is_forward)
}
