// Reads a report back from its text, as a user would. It panics on any that has the wrong form.
import ./helpers { report_of }

pub data Position { line: Int, column: Int }

// A statement of a chain, and what it shows.
pub data Row { line: Int, code: Text, note: Text }

// `mistake` is a name such as "missing swap", and `complaint` is the rest of the first line. `fix`
// is what follows "fix: ", and `text` is the whole finding.
pub data Finding {
  position: Position,
  mistake: Text,
  complaint: Text,
  rows: List<Row>,
  fix: Text,
  text: Text,
}

pub fn findings_in(program: Str) -> List<Finding> {
  report_of(program).split_text("\n\n").filter(text => not text.is_empty()).map(text => {
    read_finding(text) else panic("this isn't a finding:\n{text}")
  })
}

fn read_finding(text: Str) -> Finding? {
  lines = text.lines()
  (position, some(headline)) = lines[0].cut_text(": ") else return none
  (mistake, some(complaint)) = headline.cut_text(": ") else return none
  var rows = List<Row>()
  for line in lines[1..lines.size - 1] { rows.push(try read_row(line)) }
  fix = try lines[lines.size - 1].strip_prefix("  fix: ")
  Finding { position: try read_position(position), mistake, complaint, rows, fix, text }
}

fn read_row(text: Str) -> Row? {
  (line, some(rest)) = (try text.strip_prefix("  in:")).cut_text(": ") else return none
  (code, some(note)) = rest.cut_text("  # ") else return none
  Row { line: try line.to_int(), code: code.trim(), note }
}

fn read_position(text: Str) -> Position? {
  ["in", line, column] = text.split(':').list() else return none
  Position { line: try line.to_int(), column: try column.to_int() }
}

// Returns how many bytes of the program come before it.
pub fn Position.offset_in(self, program: Str) -> Int {
  program.lines()[..@line - 1].sum(earlier => earlier.size + 1) + @column - 1
}

pub fn Finding.headline(self) -> Text {
  "{@position.line}:{@position.column}: {@mistake}: {@complaint}"
}

pub fn complaints(program: Str) -> List<Text> { findings_in(program).map(it => it.complaint) }

pub fn mistakes_in(program: Str) -> List<Text> { findings_in(program).map(it => it.mistake) }

pub fn fixes_in(program: Str) -> List<Text> { findings_in(program).map(it => it.fix) }

// Each finding's name and fix.
pub fn advice_in(program: Str) -> List<Text> {
  findings_in(program).map(finding => "{finding.mistake}: {finding.fix}")
}

// The rows of the only finding's chain, without their padding.
pub fn chain_of(program: Str) -> List<Text> {
  [finding] = findings_in(program) else panic("expected one finding")
  finding.rows.map(row => "in:{row.line}: {row.code} # {row.note}")
}

// `old_code` is empty for an insertion. `is_warned` says that the fix warns of a variable's other
// uses, and `text` is the whole fix.
pub data Edit { position: Position, old_code: Text, new_code: Text, is_warned: Bool, text: Text }

// Returns none if the finding says that no one swap will do.
pub fn Finding.suggestion(self) -> Edit? {
  if @fix.starts_with("no one swap will do, ") { return none }
  read_edit(@fix) else panic("this isn't an edit: {@fix}")
}

fn read_edit(text: Str) -> Edit? {
  code = text.trim_suffix(", and check the variable's other uses")
  (position, some(action)) = (try code.strip_prefix("at ")).cut_text(", ") else return none
  (old_code, new_code): (Str, Str) = match action.split('`').list() {
    ["insert ", added, ""] => ("", added)
    ["replace ", removed, " with ", added, ""] => (removed, added)
    else => return none
  }

  Edit { position: try read_position(position), old_code, new_code, is_warned: code != text, text }
}

pub fn edits_in(program: Str) -> List<Edit> {
  findings_in(program).filter_map(it => it.suggestion())
}

// Returns none if the program doesn't have the code that the edit replaces.
pub fn edited(program: Str, suggestion: Edit) -> Text? {
  at = suggestion.position.offset_in(program)
  "{program[..at]}{suggestion.new_code}{try program[at..].strip_prefix(suggestion.old_code)}"
}

// Makes the first edit of each report until there's none. Returns none if that takes too many.
pub fn fully_edited(start: Str, max_edits: Int = 25) -> Text? {
  var program = "{start}"
  for _ in 0..=max_edits {
    [first, ..] = edits_in(program) else return program
    program = try edited(program, first)
  }

  none
}
