// Makes each edit that a report suggests, as the report words it, and looks at the outcome.
import random
import ./helpers { analyze, edited, lines_with, report_of }
import ./scribbles { scribble }
import ./source

test "every edit is accepted as input" (seed: u64) {
  var rng = random.new(seed)
  for _ in 0..20 {
    text = scribble(edit rng)
    for suggestion in lines_with(report_of(text), "  fix: at in:") {
      mended = try edited(text, suggestion)
      expect mended != text
      _ = analyze(mended) catch source.InputError(e) {
        panic("{e.message}, after {suggestion} in:\n{text}")
      }
    }
  }
}
