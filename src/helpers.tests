import ./audit { Audit }
import ./findings { Finding }

// Lets a test write a short input on one line, with a semicolon between its lines.
pub fn lines_of(text: Str) -> List<Text> { text.split(';').map(line => "{line.trim()}") }

// Compares an audit with the next one, which has its additions.
pub fn check_fixes(first: Audit, second: Audit) {
  manual = first.findings.filter(finding => finding.needs_manual_fix())
  fixed = first.findings.filter(finding => finding.is_problem() and not finding.needs_manual_fix())
  for left in second.findings.filter(finding => finding.is_problem()) {
    // What was called fixed is gone. It can't come back as another kind either, such as a missing
    // ordering that's now reversed, unless that's a second problem which was left for the user.
    is_known = manual.any(finding => finding.file == left.file and has_same_steps(finding, left))

    // A path that holds one file after another can have the same problem with each.
    is_left_as_it_was =
      manual.any(finding => finding.message == left.message and finding.lines == left.lines)
    for finding in fixed {
      if finding.file == left.file and has_same_steps(finding, left) {
        expect is_known and (finding.kind != left.kind or is_left_as_it_was)
      }
    }

    // A new problem only turns up where the user was sent anyway. That may be another file, since
    // a finding about two steps can stand for their race in a folder.
    expect manual.any(finding => {
      finding.file == left.file or left.kind.group is :ordering and has_same_steps(finding, left)
    })
  }
}

// A stale risk is the reader's, whichever step writes the file.
fn has_same_steps(a: Finding, b: Finding) -> Bool {
  if a.kind is :missed_rebuild or b.kind is :missed_rebuild {
    return a.kind == b.kind and a.step == b.step
  }

  (a.step == b.step and a.other_step == b.other_step)
    or (a.other_step == b.step and b.other_step == a.step)
}
