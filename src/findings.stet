// The kinds of finding, and the words for each.
import ./build { Build }
import ./declarations { StepId }
import ./needs { LostRead, Ordering }

// In the order that a report lists them.
pub table Group | title: Str                | is_problem: Bool {
  ordering      | "Steps that work by luck" | true
}

pub table Kind   | label: Str       | group: Group {
  missing_order  | "missing-order"  | :ordering
  reversed_order | "reversed-order" | :ordering
  clobbered_read | "clobbered-read" | :ordering
  shared_write   | "shared-write"   | :ordering
  lost_read      | "lost-read"      | :ordering
}

// The numbers of some trace lines. A finding can't be made without one.
pub type Citations = List<Int> where it.size > 0

pub data Finding {
  kind: Kind,
  file: Text,
  step: StepId,
  other_step: StepId? = none,
  message: Text,
  lines: Citations,
}

pub fn unordered(build: Build, ordering: Ordering) -> Finding {
  first = build.show_step(ordering.first.step)
  then = build.show_step(ordering.then.step)
  file = build.show_file(ordering.file)
  (kind, situation): (Kind, Text) = match ordering.reason {
    :handoff => (:missing_order, "{then} uses {file}, which {first} writes")
    :early_handoff => (:missing_order, "{then} tried {file} before {first} wrote it")
    :removal => (:missing_order, "{then} looks for {file}, which {first} removes")
    :overwrite => (:clobbered_read, "{then} replaces or removes {file}, which {first} uses")
    :shared_write | :shared_scratch => (:shared_write, "{first} and {then} both change {file}")
  }

  of_ordering(kind, ordering, "{situation}, and nothing puts {first} before {then}")
}

pub fn reversed(build: Build, ordering: Ordering) -> Finding {
  first = build.show_step(ordering.first.step)
  then = build.show_step(ordering.then.step)
  message = "{then} uses {build.show_file(ordering.file)}, but is declared to run before {first} "
    + "writes it, so it gets what an earlier build left"
  of_ordering(:reversed_order, ordering, message)
}

fn of_ordering(kind: Kind, ordering: Ordering, message: Str) -> Finding {
  Finding {
    kind,
    file: ordering.file,
    step: ordering.then.step,
    other_step: ordering.first.step,
    message,
    lines: ordering.lines(),
  }
}

pub fn lost_read(build: Build, lost: LostRead) -> Finding {
  Finding {
    kind: :lost_read,
    file: lost.file,
    step: lost.reader.step,
    other_step: lost.remover.step,
    message: "{build.show_step(lost.reader.step)} uses {build.show_file(lost.file)}, which is gone "
      + "once {build.show_step(lost.remover.step)} has run",
    lines: (lost.remover.lines + lost.reader.lines).sorted(),
  }
}
