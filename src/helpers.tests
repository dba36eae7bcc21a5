// What the tests of several modules share.
import random
import ./graph { Graph }
import ./hints { Hints }
import ./inference { Inference }
import ./listing
import ./lower
import ./parser
import ./report
import ./source { Source }

pub data Analysis { source: Source, graph: Graph, hints: Hints, inferred: Inference }

pub fn source_of(text: Str) -> Source {
  var input = Source()
  input.add_file("in", text)
  input
}

pub fn analyze(text: Str) -> Analysis {
  input = source_of(text)
  var (lowered, hints) = lower.lower(input, parser.parse(input))
  inferred = inference.infer_orders(edit lowered)
  Analysis { source: input, hints, inferred, graph: lowered }
}

// Puts statements on line 2, in a routine that has a record with every kind of field.
pub fn in_routine(statements: Str) -> Text {
  fields = "be: be16, be2: be16, le: le16, n: host16, wide: be32, n32: host32, byte: u8"
  "record H \{ {fields}, u: u16, v: u16, w: u32 } routine f(h: H) \{\n{statements}\n}\n"
}

pub fn report_of(text: Str) -> Text {
  analysis = analyze(text)
  var written = List<u8>()
  _ = report.write_findings(
    analysis.source,
    analysis.graph,
    analysis.hints,
    analysis.inferred,
    piece => written.extend(piece),
  )
  written.utf8_lossy()
}

// What `--orders` lists.
pub fn orders_in(text: Str) -> Text {
  analysis = analyze(text)
  var listed = List<u8>()
  listing.write_orders(analysis.source, analysis.graph, analysis.inferred.solution, line => {
    listed.extend(line)
  })

  listed.utf8_lossy()
}

// The orders that it lists for one name, from first to last.
pub fn listed_orders(name: Str, text: Str) -> Text {
  orders_in(text).lines().filter_map(line => line.cut_text(": {name} is ").1).join("; ")
}

// Puts statements on line 2, in a routine whose outside caller doesn't mind what it leaves in `p`
// and `q`, but does mind about `ip`.
pub fn with_packets(statements: Str) -> Text {
  record =
    "record Ip \{ len: inplace be16, off: inplace be16, be: be16, n: host16, u: u16, wide: be32 }"
  outside = "routine send(ip: Ip) -> u8 routine receive(ip: any Ip) -> u8"
  "{record} {outside} routine f(ip: Ip, p: any Ip, q: any Ip, c: u8) \{\n{statements}\n}\n"
}

pub fn pick<T: Copy>(edit rng: random.Rng, choices: [T]) -> T { choices[rng.below(choices.size)] }
