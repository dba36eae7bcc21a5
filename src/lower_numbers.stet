// Numbers such as 0xffff that are stored in an `inplace` field, or that `~` or a mask makes of
// zero. They suit every order, so their nodes have none. But 0x0000ffff doesn't, so a change of
// width puts one in host order.
part of lower

// Gives each way from such a number to a change of width a shadow, which starts in host order and
// which no swap changes. Only the change of width sees it. `ordered` are masks' results that are
// never such a number.
fn Lowering.shadow_numbers(edit self, ordered: Set<NodeId>) {
  stores = @numbers.map(((node, _)) => node)
  holders = @graph.reach(stores, is_forward: true, link => {
    @graph.sites[link].role is not :resize(_) and not ordered.has(@graph.links[link].to)
  })

  var resizes = List<LinkId>()
  for node in holders {
    @graph.each_step(node, step => {
      if step.is_forward and @graph.sites[step.link].role is :resize(_) { resizes.push(step.link) }
    })
  }

  var links = copy resizes, shadows = Map<NodeId, NodeId>()
  ends = resizes.map(link => @graph.links[link].from)
  on_ways = @graph.reach(ends, is_forward: false, link => {
    is_on_way = holders.has(@graph.links[link].from) and @graph.sites[link].role is not :resize(_)
    if is_on_way { links.push(link) }
    is_on_way
  })

  for node in on_ways { shadows[node] = @graph.add_shadow(node) }
  for (node, site) in @numbers {
    if shadows.get(node) is some(shadow) { @graph.connect(host_node, shadow, site) }
  }

  for id in links {
    (link, site) = (copy @graph.links[id], copy @graph.sites[id])
    to = if site.role is :resize(_) { link.to } else { shadows[link.to] }
    role = if site.role is :swap(_, _) { Role.assignment } else { site.role }
    @graph.connect(shadows[link.from], to, Site { ..site, role })
  }

  @graph.number_holders = holders
}
