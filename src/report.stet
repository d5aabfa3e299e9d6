// Writes an audit out.
import printf
import ./audit { Audit }
import ./declarations { StepId }
import ./findings { Group }
import ./words

pub fn as_text(audit: Audit, trace_lines: [Text]) -> Text {
  var text = ""
  for group in Group.all {
    count = audit.findings.count(finding => finding.kind.group == group)
    if count == 0 { continue }

    text.add("{group.title} ({count})\n")
    for finding in audit.findings {
      if finding.kind.group != group { continue }
      text.add("  {finding.kind.label}: {finding.message}\n")
      text.add(quote_lines(finding.lines, trace_lines))
      if finding.needs_manual_fix() {
        text.add("    The additions don't fix this. Fix it by hand.\n")
      }
    }

    text.add("\n")
  }

  if not audit.additions.is_empty() {
    text.add("Proposed additions ({audit.additions.size})\n")
    for line in addition_lines(audit) { text.add("  {line}\n") }
    text.add("\n")
  }

  text + summary(audit)
}

// Text to append to the declarations. It begins with a line break in case they don't end with one.
pub fn as_additions(audit: Audit) -> Text {
  if audit.additions.is_empty() { return "" }
  "\n{addition_lines(audit).join("\n")}\n"
}

fn addition_lines(audit: Audit) -> List<Text> {
  var lines = List<Text>(), current: StepId? = none
  for addition in audit.additions.sorted_by(addition => addition.declaration.step()) {
    step = addition.declaration.step()
    if current != step { lines.push("extend {audit.build.show_step(step)}") }
    current = step

    (keyword, operand) = audit.build.spell(addition.declaration)
    noun = if addition.lines.size == 1 { "line" } else { "lines" }
    cited = addition.lines.map(line => "{line}").join(", ")
    lines.push("  {keyword} {words.quote(operand)}  # trace {noun} {cited}")
  }

  lines
}

fn quote_lines(lines: [Int], trace_lines: [Text]) -> Text {
  var text = ""
  for line in lines {
    shown = printf.replace_control_chars(trace_lines[line - 1].trim().replace("\t", " "))
    text.add("    trace line {line}: {shown}\n")
  }

  text
}

pub fn untraced_names(audit: Audit) -> Text {
  audit.untraced_steps.map(name => words.quote(name)).join(" ")
}

fn summary(audit: Audit) -> Text {
  var text = ""
  if not audit.untraced_steps.is_empty() {
    text.add("Not in the trace, so not checked: {untraced_names(audit)}\n")
  }

  problems = audit.findings.count(finding => finding.is_problem())
  steps = audit.build.steps.size - audit.untraced_steps.size
  text.add("{problems.with_noun("problem", "problems")} in ")
  text.add(steps.with_noun("traced step", "traced steps"))
  if problems > 0 {
    manual = audit.findings.count(finding => finding.needs_manual_fix())
    text.add(", with {manual.with_commas()} to fix by hand")
  }

  discounted =
    audit.private_file_count.with_noun("private temporary file", "private temporary files")
  text + ". Discounted {discounted}.\n"
}
