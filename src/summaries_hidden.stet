// One summary stands for every test that ties two parameters in the same way, but its steps lead to
// only the first. If it fails, the other tests each get a summary too, so that they get findings.
// That waits until the orders are known, or each call would need one for every test below it.
part of summaries

// A summary that a failed one leads to. `outer` is the one before it, and the meeting that it's in.
data Descent { summary: LinkId, outer: (Size, Meeting)? }

// The new links repeat what others say, so they change no order.
pub fn Search.add_hidden_tests(self, edit graph: Graph, failed: [LinkId]) {
  var descents = List<Descent>(), seen = Set<Pairing>(), shown = Set<LinkId>(), at: Size = 0
  var ways = Ways()
  for summary in failed {
    if not seen.add(pairing_of(graph, summary)) { continue }
    descents.push(Descent { summary, outer: none })
    shown.add(graph.innermost_match(summary))
  }

  while at < descents.size {
    for meeting in @meetings_of(graph, descents[at].summary, edit ways) {
      if graph.sites[meeting.link].role is not :summary(_) {
        if shown.add(meeting.link) { @add_way_out(edit graph, ways, descents, at, meeting) }
      } else if seen.add(pairing_of(graph, meeting.link)) {
        descents.push(Descent { summary: meeting.link, outer: (at, meeting) })
      }
    }

    at += 1
  }
}

// Routes that meet at a path's match count as meeting at each split match that it leads to.
fn Search.meetings_of(self, graph: Graph, summary: LinkId, edit ways: Ways) -> List<Meeting> {
  var meetings = List<Meeting>()
  for meeting in @meetings[pairing_of(graph, summary)] {
    if graph.sites[meeting.link].role is :path(_) {
      for link in @splitter.trace(graph, [meeting.link], edit ways) {
        meetings.push(Meeting { ..meeting, link })
      }
    } else {
      meetings.push(meeting)
    }
  }

  meetings
}

// Copies each summary from this descent out to the one that failed, so that they lead to `test`.
fn Search.add_way_out(
  self,
  edit graph: Graph,
  ways: Ways,
  descents: [Descent],
  start: Size,
  test: Meeting,
) {
  var at = start, meeting = test
  loop {
    original = descents[at].summary
    body = graph.add_body(@steps_through(meeting, ways.moves_to(graph, meeting.link)))
    link = graph.add_summary(
      Summary { ..summary_of(graph, original), body },
      graph.links[original].swap,
    ) else panic("a copy says as much as its original")
    if graph.links[original].is_split { graph.split(link) }
    (outer, around) = descents[at].outer else return
    at = outer
    meeting = Meeting { ..around, link }
  }
}

fn summary_of(graph: Graph, link: LinkId) -> Summary {
  :summary(summary) = graph.sites[link].role else panic("only a summary is opened")
  summary
}

fn pairing_of(graph: Graph, link: LinkId) -> Pairing {
  summary = summary_of(graph, link)
  (graph.links[summary.entry].to, graph.links[summary.exit.link].to, graph.links[link].swap)
}
