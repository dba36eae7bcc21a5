// Judges each suggested edit by the model in lockstep.tests. It has to mend the value that its
// finding is about, and leave right values right.
import random
import ./helpers { Analysis, analyze, report_of }
import ./helpers_reports { Edit, Finding, edited, findings_in }
import ./lockstep { Use }
import ./random_scribbles { record, scribble }

// An edit to a swap, with its finding and the program that it's for.
data Trial { text: Text, finding: Finding, suggestion: Edit }

// The model only knows edits to swaps. The others have a test of their own.
fn is_to_declaration(suggestion: Edit) -> Bool { suggestion.new_code.starts_with("inplace ") }

fn trials_of(text: Str) -> List<Trial> {
  findings_in(text).filter_map(finding => {
    suggestion = try finding.suggestion()
    if is_to_declaration(suggestion) { none } else { Trial { text, finding, suggestion } }
  })
}

fn Trial.result(self) -> Text {
  edited(@text, @suggestion) else panic("an edit quotes real code")
}

fn Trial.at(self) -> Int { @finding.position.offset_in(@text) }

fn Trial.mends(self, uses: Set<Use>) -> Bool {
  uses.any(use => use.at == @at() and not use.was_right and use.is_right)
}

// An edit may change a value that was wrong somewhere, and so uncover another finding. One that
// warns of a variable's other uses may also break those, but never a use in a caller.
fn Trial.is_harmless(self, uses: Set<Use>) -> Bool {
  wrong = Set.of(uses.filter(use => not use.was_right).map(use => use.origin))
  routine_start = @text[..@suggestion.position.offset_in(@text)].find_last('>')
    else panic("each routine's header has an arrow")
  uses.all(use => {
    use.is_right
      or not use.is_changed
      or wrong.has(use.origin)
      or (@suggestion.is_warned and use.at >= routine_start and use.at != @at())
  })
}

// Says of each doubted swap in the code that the edit replaces whether its operand was inferred to
// be foreign. If it was, the edit overrules that, and goes by the swap's name.
fn Trial.doubted_operands(self) -> List<Bool> {
  Analysis { graph, inferred, .. } = analyze(@text)
  start = @suggestion.position.offset_in(@text)
  inferred.doubts.swaps
    .filter(swap => start <= graph.sites[swap].to.start < start + @suggestion.old_code.size)
    .map(swap => inferred.solution.held(graph.links[swap].from).has_foreign())
}

fn Trial.uses_by_names(self, later: Str) -> Set<Use> {
  lockstep.uses_across_edit(@text, later, goes_by_names: true)
}

// Whether the finding is mended by this edit, or by those that are then suggested for its line.
fn Trial.leads_to_mending(self) -> Bool {
  var text = @result()
  for _ in 0..10 {
    if @mends(@uses_by_names(text)) { return true }
    next = trials_of(text).first_where(it => it.finding.position.line == @finding.position.line)
      else return false
    text = next.result()
  }

  false
}

type Verdict =
  | mends
  // Only an edit to a doubted swap can get these two.
  | leads_to_mending
  | mends_another_use
  // These two are failures.
  | mends_nothing
  | breaks_what_was_right

fn Trial.verdict(self) -> Verdict {
  uses = lockstep.uses_across_edit(@text, @result())
  if @mends(uses) and @is_harmless(uses) { return :mends }

  doubted = @doubted_operands()
  by_names = @uses_by_names(@result())
  if not @is_harmless(if doubted.has(true) { by_names } else { uses }) {
    return :breaks_what_was_right
  }

  if doubted.is_empty() { return :mends_nothing }
  if @leads_to_mending() { return :leads_to_mending }
  has_mended = by_names.any(use => not use.was_right and use.is_right)
  if has_mended { :mends_another_use } else { :mends_nothing }
}

test "every edit mends a wrong value, and leaves right callers and branches right" (seed: u64) {
  var rng = random.new(seed)
  for _ in 0..20 {
    for trial in trials_of(scribble(edit rng)) {
      verdict = trial.verdict()
      if verdict is :mends_nothing | :breaks_what_was_right {
        panic("{trial.finding.text}\n{verdict.name} in:\n{trial.text}")
      }
    }
  }
}

// About one edit in forty is to a doubted swap, so this draws enough programs to have hundreds.
test "few edits to doubted swaps only mend another use" {
  set_time_limit(120s)
  var rng = random.new(1), verdicts = List<Verdict>()
  for _ in 0..3000 {
    doubted = trials_of(scribble(edit rng)).filter(trial => not trial.doubted_operands().is_empty())
    verdicts.append(doubted.map(trial => trial.verdict()))
  }

  expect verdicts.size >= 200
  expect not verdicts.has(:mends_nothing) and not verdicts.has(:breaks_what_was_right)
  expect verdicts.count(verdict => verdict == :mends_another_use) <= verdicts.size / 40
}

// Puts the statements in a routine, and these other routines after it.
fn verdicts_with(routines: Str, statements: Str) -> List<Verdict> {
  header = "routine r0(h: H, a0: u16, b0: u16) -> u16"
  text = "{record}\n{header} \{\n{statements}\nreturn h.n }\n{routines}"
  trials_of(text).map(trial => trial.verdict())
}

fn verdicts_on(statements: Str) -> List<Verdict> { verdicts_with("", statements) }

test verdicts_on {
  "h.be = htons(a0) & h.n" => [:mends]
  "h.be = htons(a0) + 1"   => [:leads_to_mending]
}

// README.md gives these among its limits. The last two kinds each turn up in about one of 200,000
// drawn programs, so a long search may meet one in the test of every edit.
test "an edit to a doubted swap can be a wrong one, if there's a second mistake nearby" {
  expect verdicts_on("c0 = htons(a0) & le16toh(h.be)\nh.n = c0 + 1") == [:mends_another_use]
  expect verdicts_on("c0 = htole64(a0)\nh.n = bswap16(c0)") == [:mends, :mends_another_use]

  callee = """
    routine r1(h: H, a1: u16, b1: u16) -> u16 \{
    return h.le == (a1 & htons(b1)) }
    """
  expect verdicts_with(callee, "c0 = htons(a0)\nb0 = r1(h, c0, b0)\nh.n = c0 + 1")
    == [:breaks_what_was_right]

  callees = """
    routine r1(h: H, a1: u16, b1: u16) -> u16 \{
    return r2(h, a1, h.n) }
    routine r2(h: H, a2: u16, b2: u16) -> u16 \{
    c2 = le16toh(htons(a2)) & h.n
    if h.byte \{ c2 = h.le }
    return c2 }
    """
  expect verdicts_with(callees, "c0 = r2(h, h.n, htons(a0)) == 5\nh.n = htons(a0) + 1")[0]
    == :mends_nothing
}

test "declaring a field inplace mends the store that it's suggested for" (seed: u64) {
  var rng = random.new(seed)
  for _ in 0..20 {
    text = scribble(edit rng)
    for finding in findings_in(text) {
      suggestion = finding.suggestion() else continue
      if not is_to_declaration(suggestion) { continue }
      store = finding.headline()
      expect not report_of(try edited(text, suggestion)).contains(store)
    }
  }
}
