// Runs the whole audit, from the lines of the two inputs to the findings.
import ./build { Build }
import ./findings { Finding }
import ./guarantees { Guarantees }
import ./needs { Needs }
import ./order
import ./trace
import ./words { BadLine }

pub type InputError = in_declarations(BadLine) | in_trace(BadLine)

pub data Audit {
  build: Build,
  findings: List<Finding>,
  untraced_steps: List<Text>,
  private_file_count: Int,
}

pub fn Audit.has_problems(self) -> Bool { @findings.any(finding => finding.kind.group.is_problem) }

pub fn run(declaration_lines: [Text], trace_lines: [Text]) -> Audit {
  parsed = build.parse(declaration_lines) catch e { fail InputError.in_declarations(e) }
  declared = Guarantees.new(parsed.steps.size, parsed.declarations) catch cycle {
    fail InputError.in_declarations(describe_cycle(parsed, cycle))
  }

  traced = trace.parse(parsed, trace_lines) catch e { fail InputError.in_trace(e) }
  needed = needs.find(traced, parsed.declarations, (a, b) => declared.order.puts_before(a, b))

  var found = ordering_findings(parsed, needed, declared)
  found.sort_by(finding => (Int(finding.kind.group), finding.lines[finding.lines.size - 1]))

  var untraced_steps = List<Text>()
  for step, span in traced.spans {
    if span is none { untraced_steps.push(parsed.steps[step].name) }
  }

  Audit {
    build: parsed,
    findings: found,
    untraced_steps,
    private_file_count: traced.private_file_count,
  }
}

fn describe_cycle(parsed: Build, cycle: order.Cycle) -> BadLine {
  start = cycle.steps[0]
  names = (cycle.steps + [start]).map(step => parsed.show_step(step)).join(" before ")
  BadLine { line: parsed.steps[start].line, message: "the declarations have a cycle: {names}" }
}

fn ordering_findings(parsed: Build, needed: Needs, declared: Guarantees) -> List<Finding> {
  var found = needed.lost.map(lost => findings.lost_read(parsed, lost))
  for ordering in needed.orderings {
    match declared.judge(ordering) {
      :ordered => {}
      :unordered => found.push(findings.unordered(parsed, ordering))
      :reversed => found.push(findings.reversed(parsed, ordering))
    }
  }

  found
}
