// Makes each edit that a report suggests, as the report words it, and looks at the outcome.
import random
import ./helpers { analyze, edited, lines_with, offset_of, report_of }
import ./lockstep
import ./scribbles { scribble }
import ./source

test "every edit is accepted as input" (seed: u64) {
  var rng = random.new(seed)
  for _ in 0..20 {
    text = scribble(edit rng)
    for suggestion in lines_with(report_of(text), "  fix: at in:") {
      mended = try edited(text, suggestion)
      expect mended != text
      _ = analyze(mended) catch source.InputError(e) {
        panic("{e.message}, after {suggestion} in:\n{text}")
      }
    }
  }
}

// `at` is where the finding points, and `uses` are all those of the program.
data Outcome { finding: Text, at: Int, uses: Set<lockstep.Use> }

fn outcomes_of_edits(text: Str) -> List<Outcome>? {
  var outcomes = List<Outcome>()
  for finding in report_of(text).split_text("\n\n") {
    [suggestion] = lines_with(finding, "  fix: at in:") else continue
    outcomes.push(Outcome {
      finding,
      at: try offset_of(text, finding["in:".size..].cut_text(": ").0),
      uses: lockstep.uses_across_edit(text, try edited(text, suggestion)),
    })
  }

  outcomes
}

fn Outcome.is_mended(self) -> Bool {
  @uses.any(use => use.at == @at and not use.was_right and use.is_right)
}

test "every edit gives a value that was wrong the order that it needs there" (seed: u64) {
  var rng = random.new(seed)
  for _ in 0..20 {
    text = scribble(edit rng)
    for outcome in try outcomes_of_edits(text) {
      if not outcome.is_mended() { panic("{outcome.finding}\nmends nothing in:\n{text}") }
    }
  }
}
