// Runs the whole audit, from the lines of the two inputs to the findings.
import ./build { Build }
import ./declarations { Declaration, Declarations }
import ./draft { Addition, is_declared_or_added, is_part_of }
import ./findings { Finding }
import ./folding { Threshold }
import ./guarantees { Guarantees }
import ./judging { Evidence, are_true_of, reports_all }
import ./order { is_chained }
import ./proposal
import ./races
import ./trace { Trace }
import ./words { BadLine }

pub type InputError = in_declarations(BadLine) | in_trace(BadLine) | no_events

pub type Audit {
  pub readonly build: Build,
  pub readonly findings: List<Finding>,
  pub readonly additions: List<Addition>,
  pub readonly untraced_steps: List<Text>,
  pub readonly private_file_count: Int,
  amended: ProofOnly<Declarations>,
}
  // The additions can be taken beside all of the user's declarations. None has to make way for one,
  // as it would if a file were given a second producer.
  claim every declaration: Declaration {
    @amended.has(declaration) == is_declared_or_added(declaration, @build.declarations, @additions)
  }
  // None repeats what a tree, or any other declaration, already says.
  claim every addition in @additions { not @build.declarations.has(addition.declaration) }
  // Taking any or all of the additions makes no cycle.
  claim every taken: Declarations {
    if is_part_of(taken, @amended) {
      every step: Int { not is_chained(taken, step, step) }
    }
  }
  // No finding says that a chain is missing where there is one, or that there's one where there
  // isn't.
  claim are_true_of(@findings, @build.declarations)

pub fn Audit.has_problems(self) -> Bool { @findings.any(finding => finding.is_problem()) }

pub fn Audit.keep_only_problems(edit self) {
  claim @findings == (old @findings).filter(finding => finding.is_problem())
  claim @additions == old @additions

  @findings.retain(finding => finding.is_problem())
}

pub fn run(declaration_lines: [Text], trace_lines: [Text], fold_at: Threshold? = none) -> Audit {
  // There's no verdict on a trace that has no event.
  claim if succeeds { trace.has_event(trace_lines) }

  // A step is called untraced exactly when no line begins with its name.
  claim if succeeds {
    every step in result.build.steps {
      result.untraced_steps.has(step.name) == not trace.has_line_for(trace_lines, step.name)
    }
  }

  // The audit is of the user's own declarations, with none taken away.
  claim if succeeds { identical(result.build, build.parse(declaration_lines)) }

  // Each need that they don't meet is reported, and only called fixed if the additions meet it.
  claim if succeeds {
    reports_all(result.findings, gather(result.build, trace_lines), result.amended)
  }

  parsed = build.parse(declaration_lines) catch e { fail InputError.in_declarations(e) }
  evidence = gather(parsed, trace_lines)
  Evidence { declared, traced, needed, folder_races } = evidence

  // The planner isn't trusted to say what it fixed. Each problem is judged again with the
  // additions.
  var proposed = proposal.propose(traced, needed, folder_races, declared)
  amended = Guarantees.new(parsed.steps.size, proposed.amended) catch _ {
    panic("a draft has no cycle")
  }

  found = judging.find_all(parsed, evidence, amended)
  untraced_steps = find_untraced_steps(parsed, traced)
  if fold_at is some(threshold) {
    proposed = folding.fold(parsed, proposed, amended, threshold, stricter => {
      judging.keeps_fixes(found, traced, amended, stricter)
    })

    proof judging.reports_all_with_more(found, evidence, amended.declarations, proposed.amended)
  }

  prove every taken: Declarations {
    every step: Int {
      if is_part_of(taken, proposed.amended) { not is_chained(taken, step, step) }
    }
  } by {
    draft.additions_make_no_cycle(proposed, taken, step)
  }

  Audit {
    build: parsed,
    findings: found,
    additions: proposed.additions,
    untraced_steps,
    private_file_count: traced.private_file_count,
    amended: proof_only(proposed.amended),
  }
}

// Folding changes only the additions.
pub proof fn folding_keeps_verdict(
  declaration_lines: [Text],
  trace_lines: [Text],
  threshold: Threshold,
) {
  claim if run(declaration_lines, trace_lines) returns plain {
    if run(declaration_lines, trace_lines, threshold) returns folded {
      folded.findings == plain.findings
        and folded.untraced_steps == plain.untraced_steps
        and folded.private_file_count == plain.private_file_count
        and identical(folded.build, plain.build)
    }
  }
}

fn gather(parsed: Build, trace_lines: [Text]) -> Evidence {
  claim if succeeds { identical(result.declared.declarations, parsed.declarations) }
  claim if succeeds {
    trace.marks_traced_steps(result.traced.spans, parsed, trace_lines)
  }

  declared = Guarantees.new(parsed.steps.size, parsed.declarations) catch cycle {
    fail InputError.in_declarations(describe_cycle(parsed, cycle))
  }

  traced = trace.parse(parsed, trace_lines) catch e { fail InputError.in_trace(e) }
  if traced.spans.all(span => span is none) { fail InputError.no_events }

  needed = declared.find_needs(traced)
  folder_races = races.find(traced, needed, declared.order)
  Evidence { declared, traced, needed, folder_races }
}

fn find_untraced_steps(parsed: Build, traced: Trace) -> List<Text> {
  proved require traced.spans.size == parsed.steps.size
  claim every step in 0..parsed.steps.size {
    result.has(parsed.steps[step].name) == (traced.spans[step] is none)
  }

  var names = List<Text>()
  for step, span in traced.spans {
    if span is none { names.push(parsed.steps[step].name) }
  }

  names
}

fn describe_cycle(parsed: Build, cycle: order.Cycle) -> BadLine {
  start = cycle.steps[0]
  names = (cycle.steps + [start]).map(step => parsed.show_step(step)).join(" before ")
  BadLine { line: parsed.steps[start].line, message: "the declarations have a cycle: {names}" }
}
