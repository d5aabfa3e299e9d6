// Writes an audit as JSON, for other tools. README.md describes the fields.
import json { Json }
import ./audit { Audit }
import ./build { Build }
import ./draft { Addition }
import ./findings { Finding }

data Report is Json {
  findings: List<FindingEntry>,
  additions: List<AdditionEntry>,
  untraced_steps: List<Text>,
  private_temporary_files: Int,
}

data FindingEntry {
  kind: Text,
  is_problem: Bool,
  needs_manual_fix: Bool,
  step: Text,
  other_step: Text?,
  file: Text,
  message: Text,
  trace_lines: List<Int>,
}

data AdditionEntry { step: Text, keyword: Text, value: Text, trace_lines: List<Int> }

pub fn write(audit: Audit) -> Text {
  report = Report {
    findings: audit.findings.map(finding => finding_entry(audit.build, finding)),
    additions: audit.additions.map(addition => addition_entry(audit.build, addition)),
    untraced_steps: audit.untraced_steps,
    private_temporary_files: audit.private_file_count,
  }

  json.encode(report) + "\n"
}

fn finding_entry(build: Build, finding: Finding) -> FindingEntry {
  FindingEntry {
    kind: finding.kind.label,
    is_problem: finding.is_problem(),
    needs_manual_fix: finding.needs_manual_fix(),
    step: build.steps[finding.step].name,
    other_step: finding.other_step.map(step => build.steps[step].name),
    file: build.resolver.shorten(finding.file),
    message: finding.message,
    trace_lines: finding.lines,
  }
}

fn addition_entry(build: Build, addition: Addition) -> AdditionEntry {
  (keyword, value) = build.spell(addition.declaration)
  step = build.steps[addition.declaration.step()].name
  AdditionEntry { step, keyword, value, trace_lines: addition.lines }
}
