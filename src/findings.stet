// The kinds of finding, and the words for each.
import ./build { Build }
import ./declarations { Declarations, StepId }
import ./guarantees { rebuilds_reader }
import ./needs { Input, LostRead, Ordering }
import ./order { is_chained }
import ./usage { Change, Span }

// In the order that a report lists them.
pub table Group | title: Str                                     | is_problem: Bool {
  ordering      | "Steps that work by luck"                      | true
  stale         | "Stale-output risks"                           | true
  warning       | "Lookups that found nothing"                   | false
  harmless      | "Harmless omissions"                           | false
  unused        | "Unused declarations, which are left in place" | false
}

pub table Kind   | label: Str       | group: Group {
  missing_order  | "missing-order"  | :ordering
  reversed_order | "reversed-order" | :ordering
  clobbered_read | "clobbered-read" | :ordering
  shared_write   | "shared-write"   | :ordering
  lost_read      | "lost-read"      | :ordering
  missed_rebuild | "missed-rebuild" | :stale
  failed_lookup  | "failed-lookup"  | :warning
  covered_input  | "covered-input"  | :harmless
  extra_output   | "extra-output"   | :harmless
  unused_input   | "unused-input"   | :unused
  unused_output  | "unused-output"  | :unused
}

// The numbers of some trace lines. A finding can't be made without one.
pub type Citations = List<Int> where it.size > 0

pub data Finding {
  kind: Kind,
  file: Text,
  step: StepId,
  other_step: StepId? = none,
  message: Text,
  lines: Citations,
  is_fixed_by_additions: Bool = false,
}

pub fn Finding.is_problem(self) -> Bool {
  claim result
    == (@kind is :missing_order | :reversed_order | :clobbered_read | :shared_write | :lost_read
      | :missed_rebuild)

  @kind.group.is_problem
}

pub fn Finding.needs_manual_fix(self) -> Bool { @is_problem() and not @is_fixed_by_additions }

// An ordering is only called missing if no chain orders its two steps, and only called reversed if
// a chain puts the reader first and none puts the writer first. An input is only called stale, or
// covered, if it is.
pub spec fn Finding.is_true_of(self, declared: Declarations) -> Bool {
  match @kind {
    :missing_order | :clobbered_read | :shared_write => {
      @other_step is some(first)
        and not is_chained(declared, first, @step)
        and not is_chained(declared, @step, first)
    }
    :reversed_order => {
      @other_step is some(first)
        and not is_chained(declared, first, @step)
        and is_chained(declared, @step, first)
    }
    :missed_rebuild | :failed_lookup => not rebuilds_reader(declared, @file, @step, @other_step)
    :covered_input => rebuilds_reader(declared, @file, @step, @other_step)
    :lost_read | :extra_output | :unused_input | :unused_output => true
  }
}

pub spec fn Finding.reports_ordering(self, ordering: Ordering) -> Bool {
  @kind is :missing_order | :reversed_order | :clobbered_read | :shared_write
    and @file == ordering.file
    and @other_step == ordering.first.step
    and @step == ordering.then.step
    and is_permutation(@lines, ordering.first.lines + ordering.then.lines)
}

pub spec fn Finding.reports_input(self, input: Input) -> Bool {
  @kind is :missed_rebuild
    and @file == input.file
    and @other_step == input.writer?.step
    and @step == input.reader
    and @lines.has(input.look.line)
}

// No addition helps a lost read.
pub spec fn Finding.reports_lost(self, lost: LostRead) -> Bool {
  @kind is :lost_read
    and @file == lost.file
    and @other_step == lost.remover.step
    and @step == lost.reader.step
    and is_permutation(@lines, lost.remover.lines + lost.reader.lines)
    and not @is_fixed_by_additions
}

pub fn unordered(build: Build, ordering: Ordering) -> Finding {
  first = build.show_step(ordering.first.step)
  then = build.show_step(ordering.then.step)
  file = build.show_file(ordering.file)
  (kind, situation): (Kind, Text) = match ordering.reason {
    :handoff => (:missing_order, "{then} uses {file}, which {first} writes")
    :early_handoff => (:missing_order, "{then} tried {file} before {first} wrote it")
    :removal => (:missing_order, "{then} looks for {file}, which {first} removes")
    :overwrite => (:clobbered_read, "{then} replaces or removes {file}, which {first} uses")
    :shared_write | :shared_scratch => (:shared_write, "{first} and {then} both change {file}")
    :new_name | :late_new_name => (:missing_order, listing(build, ordering, then, "{first} makes"))
    :removed_name => (:missing_order, listing(build, ordering, then, "{first} removes"))
    :late_removed_name => (:clobbered_read, listing(build, ordering, first, "{then} removes"))
  }

  of_ordering(kind, ordering, "{situation}, and nothing puts {first} before {then}")
}

fn listing(build: Build, ordering: Ordering, lister: Str, change: Str) -> Text {
  folder = build.show_file(ordering.file)
  name = ordering.name else return "{lister} lists {folder}, which {change}"
  "{lister} lists {folder}, where {change} {build.show_file(name)}"
}

pub fn reversed(build: Build, ordering: Ordering) -> Finding {
  first = build.show_step(ordering.first.step)
  then = build.show_step(ordering.then.step)
  message = "{then} uses {build.show_file(ordering.file)}, but is declared to run before {first} "
    + "writes it, so it gets what an earlier build left"
  of_ordering(:reversed_order, ordering, message)
}

fn of_ordering(kind: Kind, ordering: Ordering, message: Str) -> Finding {
  Finding {
    kind,
    file: ordering.file,
    step: ordering.then.step,
    other_step: ordering.first.step,
    message,
    lines: ordering.lines(),
  }
}

pub fn lost_read(build: Build, lost: LostRead) -> Finding {
  Finding {
    kind: :lost_read,
    file: lost.file,
    step: lost.reader.step,
    other_step: lost.remover.step,
    message: "{build.show_step(lost.reader.step)} uses {build.show_file(lost.file)}, which is gone "
      + "once {build.show_step(lost.remover.step)} has run",
    lines: (lost.remover.lines + lost.reader.lines).sorted(),
  }
}

pub fn untriggered(build: Build, input: Input) -> Finding {
  step = build.show_step(input.reader)
  file = build.show_file(input.file)
  if input.is_failed_lookup() {
    message = "{step} looks for {file}, and creating that wouldn't rebuild {step}"
    return of_input(:failed_lookup, input, message)
  }

  of_input(
    :missed_rebuild,
    input,
    "{step} uses {file}, and a change to that wouldn't rebuild {step}",
  )
}

pub fn covered_input(build: Build, input: Input, trigger: StepId) -> Finding {
  message = "{build.show_step(input.reader)} doesn't declare {build.show_file(input.file)}, but a "
    + "change to that reaches it through {build.show_step(trigger)}"
  of_input(:covered_input, input, message)
}

fn of_input(kind: Kind, input: Input, message: Str) -> Finding {
  Finding {
    kind,
    file: input.file,
    step: input.reader,
    other_step: input.writer?.step,
    message,
    lines: input.lines(),
  }
}

pub fn extra_output(build: Build, step: StepId, file: Str, change: Change) -> Finding {
  message = "{build.show_step(step)} doesn't declare that it writes {build.show_file(file)}, but "
    + "that puts no traced step at risk"
  Finding { kind: :extra_output, file, step, message, lines: change.span.lines() }
}

// No one line shows that a file wasn't touched, so this cites where the step begins and ends.
pub fn unused_input(build: Build, step: StepId, file: Str, span: Span, tie: StepId?) -> Finding {
  var message =
    "from start to end, {build.show_step(step)} never touches its input " + build.show_file(file)
  if tie is some(producer) and producer != step {
    message.add(", though that does tie it to {build.show_step(producer)}")
  }

  Finding { kind: :unused_input, file, step, message, lines: span.lines() }
}

pub fn unwritten_output(build: Build, step: StepId, file: Str, span: Span) -> Finding {
  message =
    "from start to end, {build.show_step(step)} never writes its output " + build.show_file(file)
  Finding { kind: :unused_output, file, step, message, lines: span.lines() }
}

pub fn removed_output(build: Build, step: StepId, file: Str, change: Change) -> Finding {
  message = "{build.show_step(step)} removes its own output {build.show_file(file)}"
  Finding { kind: :unused_output, file, step, message, lines: change.span.lines() }
}
