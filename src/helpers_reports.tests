// Reads a report back from its text, as a user would. It panics on any that has the wrong form.
import ./helpers { report_of }

pub data Position { line: Int, column: Int }

// A statement of a chain, and what it shows.
pub data Row { line: Int, code: Text, note: Text }

// `mistake` is a name such as "missing swap", and `complaint` is the rest of the first line. `fix`
// is what follows "fix: ", and `text` is the whole finding.
pub data Finding {
  position: Position,
  mistake: Text,
  complaint: Text,
  rows: List<Row>,
  fix: Text,
  text: Text,
}

pub fn findings_in(program: Str) -> List<Finding> {
  report_of(program).split_text("\n\n").filter(text => not text.is_empty()).map(text => {
    read_finding(text) else panic("this isn't a finding:\n{text}")
  })
}

fn read_finding(text: Str) -> Finding? {
  lines = text.lines()
  (position, some(headline)) = lines[0].cut_text(": ") else return none
  (mistake, some(complaint)) = headline.cut_text(": ") else return none
  var rows = List<Row>()
  for line in lines[1..lines.size - 1] { rows.push(try read_row(line)) }
  fix = try lines[lines.size - 1].strip_prefix("  fix: ")
  Finding { position: try read_position(position), mistake, complaint, rows, fix, text }
}

fn read_row(text: Str) -> Row? {
  (line, some(rest)) = (try text.strip_prefix("  in:")).cut_text(": ") else return none
  (code, some(note)) = rest.cut_text("  # ") else return none
  Row { line: try line.to_int(), code: code.trim(), note }
}

fn read_position(text: Str) -> Position? {
  ["in", line, column] = text.split(':').list() else return none
  Position { line: try line.to_int(), column: try column.to_int() }
}

// Returns how many bytes of the program come before it.
pub fn Position.offset_in(self, program: Str) -> Int {
  program.lines()[..@line - 1].sum(earlier => earlier.size + 1) + @column - 1
}

pub fn Finding.headline(self) -> Text {
  "{@position.line}:{@position.column}: {@mistake}: {@complaint}"
}

pub fn complaints(program: Str) -> List<Text> { findings_in(program).map(it => it.complaint) }

pub fn mistakes_in(program: Str) -> List<Text> { findings_in(program).map(it => it.mistake) }

pub fn fixes_in(program: Str) -> List<Text> { findings_in(program).map(it => it.fix) }

// Each finding's name and fix.
pub fn advice_in(program: Str) -> List<Text> {
  findings_in(program).map(finding => "{finding.mistake}: {finding.fix}")
}

// The rows of the only finding's chain, without their padding.
pub fn chain_of(program: Str) -> List<Text> {
  [finding] = findings_in(program) else panic("expected one finding")
  finding.rows.map(row => "in:{row.line}: {row.code} # {row.note}")
}
