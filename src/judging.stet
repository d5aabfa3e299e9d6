// Judges each need against the declarations and the additions, and makes the findings.
import ./build { Build }
import ./declarations { Declarations, Edge, Pair, StepId }
import ./draft
import ./findings { Finding }
import ./guarantees { Guarantees, meets, rebuilds_reader }
import ./need_finder
import ./needs { Input, LostRead, Needs, Ordering }
import ./order { Order }
import ./trace { Trace }

// All that the trace requires of the build, before any of it is judged.
pub data Evidence {
  declared: Guarantees,
  traced: Trace,
  needed: Needs,
  folder_races: List<Ordering>,
}

// Each need that the declarations don't meet is reported, and is only called fixed if `amended`
// meets it.
pub spec fn reports_all(found: [Finding], evidence: Evidence, amended: Declarations) -> Bool {
  declared = evidence.declared.declarations
  reports_orderings(found, evidence.needed.orderings, declared, amended)
    and reports_orderings(found, evidence.folder_races, declared, amended)
    and reports_inputs(found, evidence.needed.inputs, declared, amended)
    and every lost in evidence.needed.lost {
      any finding in found { finding.reports_lost(lost) }
    }
}

spec fn reports_orderings(
  found: [Finding],
  orderings: [Ordering],
  declared: Declarations,
  amended: Declarations,
) -> Bool {
  every ordering in orderings {
    meets(declared, ordering) or any finding in found {
      finding.reports_ordering(ordering)
        and (not finding.is_fixed_by_additions or meets(amended, ordering))
    }
  }
}

// A failed lookup of a file that no step makes is only a warning.
spec fn reports_inputs(
  found: [Finding],
  inputs: [Input],
  declared: Declarations,
  amended: Declarations,
) -> Bool {
  every input in inputs {
    input.look.kind is :missing and input.writer is none
      or rebuilds_reader(declared, input.file, input.reader, input.writer?.step)
      or any finding in found {
        finding.reports_input(input)
          and (not finding.is_fixed_by_additions
            or rebuilds_reader(amended, input.file, input.reader, input.writer?.step))
      }
  }
}

pub proof fn reports_all_with_more(
  found: [Finding],
  evidence: Evidence,
  fewer: Declarations,
  more: Declarations,
) {
  require reports_all(found, evidence, fewer), draft.is_part_of(fewer, more)
  claim reports_all(found, evidence, more)

  draft.keeps_chains(fewer, more)
}

pub spec fn are_true_of(found: [Finding], declared: Declarations) -> Bool {
  every finding in found { finding.is_true_of(declared) }
}

pub fn find_all(parsed: Build, evidence: Evidence, amended: Guarantees) -> List<Finding> {
  claim are_true_of(result, evidence.declared.declarations)
  claim reports_all(result, evidence, amended.declarations)

  Evidence { declared, traced, needed, folder_races } = evidence
  var found = lost_findings(parsed, needed.lost)
  found.append(ordering_findings(parsed, needed.orderings, declared, amended))
  found.append(input_findings(parsed, needed, declared, amended))
  found.append(extra_outputs(parsed, traced, found))
  found.append(ordering_findings(parsed, folder_races, declared, amended))
  found.append(unused_declarations(parsed, traced))
  prove reports_all(found, evidence, amended.declarations)
  mark_unsettled(edit found, unsettled_subjects(found, amended.find_needs(traced), amended))
  prove reports_all(found, evidence, amended.declarations)
  found.sort_by(finding => (Int(finding.kind.group), finding.lines[finding.lines.size - 1]))
  found
}

fn lost_findings(parsed: Build, lost_reads: [LostRead]) -> List<Finding> {
  claim every finding in result { finding.kind is :lost_read }
  claim every lost in lost_reads {
    any finding in result { finding.reports_lost(lost) }
  }

  lost_reads.map(lost => findings.lost_read(parsed, lost))
}

fn ordering_findings(
  parsed: Build,
  orderings: [Ordering],
  declared: Guarantees,
  amended: Guarantees,
) -> List<Finding> {
  claim are_true_of(result, declared.declarations)
  claim reports_orderings(result, orderings, declared.declarations, amended.declarations)

  var found = List<Finding>()
  for done, ordering in orderings {
    invariant are_true_of(found, declared.declarations)
    invariant reports_orderings(
      found,
      orderings[..done],
      declared.declarations,
      amended.declarations,
    )

    finding = match declared.judge(ordering) {
      :ordered => continue
      :unordered => findings.unordered(parsed, ordering)
      :reversed => findings.reversed(parsed, ordering)
    }

    found.push(Finding { ..finding, is_fixed_by_additions: amended.judge(ordering) is :ordered })
  }

  found
}

fn input_findings(
  parsed: Build,
  needed: Needs,
  declared: Guarantees,
  amended: Guarantees,
) -> List<Finding> {
  claim are_true_of(result, declared.declarations)
  claim reports_inputs(result, needed.inputs, declared.declarations, amended.declarations)

  var found = List<Finding>()
  for done, input in needed.inputs {
    invariant reports_inputs(
      found,
      needed.inputs[..done],
      declared.declarations,
      amended.declarations,
    )

    if declared.find_trigger(input) is some(trigger) {
      if trigger != input.reader and not input.is_failed_lookup() {
        found.push(findings.covered_input(parsed, input, trigger))
      }
    } else {
      is_fixed_by_additions = amended.find_trigger(input) is not none
      found.push(Finding { ..findings.untriggered(parsed, input), is_fixed_by_additions })
    }
  }

  found
}

// What a problem is about, which is how it's recognized in a second audit.
type Subject = file(Text) | ordering(file: Text, steps: Pair) | rebuild(file: Text, step: StepId)

fn subjects_of(finding: Finding) -> List<Subject> {
  if finding.kind.group is :ordering and finding.other_step is some(first) {
    return ordering_subjects(finding.file, Edge { first, then: finding.step })
  }

  rebuild_subjects(finding.file, finding.step)
}

fn ordering_subjects(file: Str, edge: Edge) -> List<Subject> {
  [:file(file), :ordering(file, edge.pair())]
}

fn rebuild_subjects(file: Str, step: StepId) -> List<Subject> {
  [:file(file), :rebuild(file, step)]
}

// What a second audit would complain of, once the additions are taken, and that no finding sends
// the user to. `needed` has that audit's needs.
fn unsettled_subjects(found: [Finding], needed: Needs, amended: Guarantees) -> Set<Subject> {
  var subjects = Set<Subject>()
  for lost in needed.lost { subjects.extend(ordering_subjects(lost.file, lost.edge())) }
  for ordering in needed.orderings {
    if amended.judge(ordering) is not :ordered {
      subjects.extend(ordering_subjects(ordering.file, ordering.edge()))
    }
  }

  for input in needed.inputs {
    if not input.is_failed_lookup() and amended.find_trigger(input) is none {
      subjects.extend(rebuild_subjects(input.file, input.reader))
    }
  }

  for finding in found {
    if not finding.needs_manual_fix() { continue }
    for subject in subjects_of(finding) { _ = subjects.swap_remove(subject) }
  }

  subjects
}

// Additions can swap two steps that change a file, and so fix each known problem but expose
// another. Unless some finding already sends the user to its subject, no problem with that subject
// counts as fixed.
fn mark_unsettled(edit found: List<Finding>, unsettled: Set<Subject>) {
  claim found.size == old found.size
  claim every i in 0..found.size {
    found[i] == (old found)[i]
      or found[i] == Finding { ..(old found)[i], is_fixed_by_additions: false }
  }

  if unsettled.is_empty() { return }
  for edit finding in found {
    if subjects_of(finding).any(subject => unsettled.has(subject)) {
      finding.is_fixed_by_additions = false
    }
  }
}

// Whether each problem that's called fixed stays so if more steps are ordered than `amended`
// orders. That can change whose contents a step reads.
pub fn keeps_fixes(found: [Finding], traced: Trace, amended: Guarantees, stricter: Order) -> Bool {
  needed =
    need_finder.find(traced, amended.declarations, stricter, (a, b) => stricter.puts_before(a, b))
  unsettled = unsettled_subjects(found, needed, amended)
  unsettled.is_empty() or not found.any(finding => {
    finding.is_problem() and subjects_of(finding).any(subject => unsettled.has(subject))
  })
}

// An undeclared output is only called harmless if its file is in none of the problems found so far.
fn extra_outputs(parsed: Build, traced: Trace, found: [Finding]) -> List<Finding> {
  claim every finding in result { finding.kind is :extra_output }

  troubled =
    Set.of(found.filter_map(finding => if finding.is_problem() { finding.file } else { none }))
  var extra = List<Finding>()
  for file, history in traced.histories {
    if troubled.has(file) { continue }
    for step, use in history.uses() {
      change = use.change else continue
      if change.leaves_file and not parsed.declarations.has_output(step, file) {
        extra.push(findings.extra_output(parsed, step, file, change))
      }
    }
  }

  extra
}

// The trace says nothing about a step that didn't run, an ignored file or a folder that's declared
// singly.
fn unused_declarations(parsed: Build, traced: Trace) -> List<Finding> {
  claim every finding in result { finding.kind is :unused_input | :unused_output }

  var found = List<Finding>()
  for file, steps in parsed.declarations.consumers {
    if parsed.ignores(file) or traced.known.is_folder(file) { continue }
    for step in steps {
      if traced.spans[step] is some(span) and traced.use_of(file, step) is none {
        tie = parsed.declarations.producer(file)
        found.push(findings.unused_input(parsed, step, file, span, tie))
      }
    }
  }

  ties = traced.unused_trees.ties(parsed.declarations)
  for (step, folder) in traced.unused_trees.inputs.list() {
    if traced.spans[step] is some(span) and not parsed.ignores(folder) {
      found.push(findings.unused_input(parsed, step, folder, span, ties.get((step, folder))))
    }
  }

  for file, step in parsed.declarations.producers {
    if parsed.ignores(file) or traced.known.is_folder(file) { continue }
    span = traced.spans[step] else continue
    if traced.use_of(file, step)?.change is some(change) {
      if not change.leaves_file {
        found.push(findings.removed_output(parsed, step, file, change))
      }
    } else {
      found.push(findings.unwritten_output(parsed, step, file, span))
    }
  }

  for (step, folder) in traced.unused_trees.outputs.list() {
    if traced.spans[step] is some(span) and not parsed.ignores(folder) {
      found.push(findings.unwritten_output(parsed, step, folder, span))
    }
  }

  found
}
