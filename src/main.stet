// swapfind [--orders] [FILE...]
//
// Exits with 1 if it finds a contradiction, 2 if the input is bad and 3 if output was lost.
import cli
import io
import printf
import ./inference
import ./listing
import ./lower
import ./parser
import ./report
import ./source { Source }

// Finds missing, doubled and wrongly sized byte swaps. The files form one program. With no file, it
// reads standard input.
data Options {
  orders: Bool,  // also list the byte order of every value
  files: List<cli.FileOrDash>,
}

Options is cli.Cli { orders as "--orders", files as "FILE" }

// A file's size is known at once, but a pipe has to be read as far as the limit.
fn read_within(take reader: io.Reader, max_bytes: Size) -> List<u8> {
  if reader.size() is some(size) and size > max_bytes { fail source.TooLarge {} }
  reader.read_all(max_bytes) catch io.Error { reason: :too_large, .. } { fail source.TooLarge {} }
}

fn read_source(files: [cli.FileOrDash]) -> Source {
  var input = Source()
  if files.is_empty() {
    input.add_file("stdin", read_within(io.stdin(), input.room()))
  }

  for file in files {
    name = if file.path() is none { "stdin" } else { printf.replace_control_chars(file.text()) }
    input.add_file(name, read_within(io.reader_or_stdin(file.path()), input.room()))
  }

  input
}

fn main() -> u8 {
  options = cli.read<Options>("swapfind") catch e { return cli.report(e) }
  input = read_source(options.files) catch e {
    return match e {
      io.Error(reason) => io.report(2, "swapfind: {reason}")
      source.TooLarge(_) => io.report(2, "swapfind: the input is over 4 GiB")
    }
  }

  var (graph, hints) = lower.lower(input, parser.parse(input)) catch e {
    io.print_error("{input.position_label(e.span)}: error: {e.message}")
    return 2
  }

  inferred = inference.infer_orders(edit graph)
  var count = 0
  io.with_stdout(add => {
    if options.orders { listing.write_orders(input, graph, inferred.solution, add) }
    count = report.write_findings(input, graph, hints, inferred, add)
    add(
      if count == 0 {
        "no contradictions\n"
      } else {
        "{count.with_noun("contradiction", "contradictions")}\n"
      }
    )
  }) catch e {
    return io.report(3, "swapfind: the output is incomplete: {e}")
  }

  if count == 0 { 0 } else { 1 }
}
