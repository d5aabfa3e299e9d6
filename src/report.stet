// Writes an audit out.
import printf
import ./audit { Audit }
import ./findings { Group }
import ./words

pub fn as_text(audit: Audit, trace_lines: [Text]) -> Text {
  var text = ""
  for group in Group.all {
    count = audit.findings.count(finding => finding.kind.group == group)
    if count == 0 { continue }

    text.add("{group.title} ({count})\n")
    for finding in audit.findings {
      if finding.kind.group != group { continue }
      text.add("  {finding.kind.label}: {finding.message}\n")
      text.add(quote_lines(finding.lines, trace_lines))
    }

    text.add("\n")
  }

  text + summary(audit)
}

fn quote_lines(lines: [Int], trace_lines: [Text]) -> Text {
  var text = ""
  for line in lines {
    shown = printf.replace_control_chars(trace_lines[line - 1].trim().replace("\t", " "))
    text.add("    trace line {line}: {shown}\n")
  }

  text
}

fn summary(audit: Audit) -> Text {
  var text = ""
  if not audit.untraced_steps.is_empty() {
    names = audit.untraced_steps.map(name => words.quote(name)).join(" ")
    text.add("Not in the trace, so not checked: {names}\n")
  }

  problems = audit.findings.count(finding => finding.is_problem())
  steps = audit.build.steps.size - audit.untraced_steps.size
  discounted =
    audit.private_file_count.with_noun("private temporary file", "private temporary files")
  text
    + "{problems.with_noun("problem", "problems")} in {steps.with_noun("traced step", "traced steps")}. Discounted {discounted}.\n"
}
