// The input files, kept as one text so that two numbers can point to any piece of them.

// The bytes from `start` up to `end`.
pub data Span { start: u32, end: u32 }

pub fn Span.through(self, last: Span) -> Span { Span { start: @start, end: last.end } }

// Input that can't be understood.
pub data InputError { span: Span, message: Text }

pub data TooLarge {}

pub data File { name: Text, span: Span, first_line: Size }

pub type Source {
  pub readonly text: Text = "",
  pub readonly files: List<File> = [],
  line_starts: List<u32> = [],
}

pub fn Source.new() -> Source { Source {} }

// How many more bytes a span could point to.
pub fn Source.room(self) -> Size { u32.max_value() - u32(@text.size) }

// Bytes that aren't UTF-8 are replaced. They're only allowed in comments, which are never shown.
// Each kind of line break becomes a line feed, so no other code has to know of the rest.
pub fn Source.add_file(edit self, name: Str, contents: [u8]) {
  start = @text.size
  @text.add(contents.utf8_lossy().trim_prefix("\u{feff}").replace("\r\n", "\n").replace("\r", "\n"))
  @text.push('\n')
  end = u32.of(@text.size) else fail TooLarge {}
  @files.push(File { name, span: Span { start: u32(start), end }, first_line: @line_starts.size })

  var at = start
  while at < end {
    @line_starts.push(u32(at))
    at += @text[at..].find_or_end('\n') + 1
  }
}

pub fn Source.at(self, span: Span) -> Str { @text[span.start..span.end] }

// Returns "file:line".
pub fn Source.line_label(self, span: Span) -> Text {
  file = @files[@files.partition_point(file => file.span.end <= span.start)]
  "{file.name}:{@line_index(span) - file.first_line + 1}"
}

// Returns "file:line:column".
pub fn Source.position_label(self, span: Span) -> Text {
  "{@line_label(span)}:{span.start - @line_starts[@line_index(span)] + 1}"
}

fn Source.line_index(self, span: Span) -> Int {
  @line_starts.partition_point(start => start <= span.start) - 1
}

// Returns a piece of code on one line, without its comments.
pub fn Source.quote(self, span: Span) -> Text {
  var quoted = ""
  for line in @at(span).split('\n') {
    for word in line.cut('#').0.cut_text("//").0.words() {
      if not quoted.is_empty() { quoted.push(' ') }
      quoted.add(word)
    }
  }

  quoted
}

test "lines and columns start again in each file" {
  var source = Source()
  source.add_file("a", "one\ntwo")
  source.add_file("empty", "")
  source.add_file("b", "\u{feff}x\r\n  y\r\n")
  expect source.position_label(Span { start: 5, end: 6 }) == "a:2:2"
  expect source.position_label(Span { start: 9, end: 10 }) == "b:1:1"
  expect source.position_label(Span { start: 13, end: 14 }) == "b:2:3"
}

test "a quotation is one line with no comments" {
  var source = Source()
  source.add_file("a", "f(a,  # first\n\tb,  // second\n  c / 2)")
  expect source.quote(source.files[0].span) == "f(a, b, c / 2)"
}
