// Which problems the additions leave to be fixed by hand.
import server/scenarios
import ../commands { failing, run_audit }
import ./audits { audit_of, found }

with scenarios

test "both reports say which problems are left to fix by hand" {
  declarations = "root /w; step a; step b"
  trace = "a write t; b read t; a delete t; b read h"
  expect run_audit(declarations, trace) == failing("""
    Steps that work by luck (1)
      lost-read: b uses t, which is gone once a has run
        trace line 1: a write t
        trace line 2: b read t
        trace line 3: a delete t
        The additions don't fix this. Fix it by hand.

    Stale-output risks (1)
      missed-rebuild: b uses h, and a change to that wouldn't rebuild b
        trace line 4: b read h

    Proposed additions (1)
      extend b
        in h  # trace line 4

    2 problems in 2 traced steps, with 1 to fix by hand. Discounted 0 private temporary files.
    """)

  written = run_audit(declarations, trace, "--format json").stdout
  expect written.contains(`"kind":"lost-read","is_problem":true,"needs_manual_fix":true`)
  expect written.contains(`"kind":"missed-rebuild","is_problem":true,"needs_manual_fix":false`)
}

test "a problem that only a cycle could fix is left for a person" {
  audit = audit_of("a read g; a write f; b read f; b write g", "extend a; out f; extend b; out g")
  expect audit.findings.map(
    finding => (finding.kind.label, finding.file, finding.needs_manual_fix())
  )
    == [
      ("missing-order", "/w/f", false),
      ("missing-order", "/w/g", true),
      ("missed-rebuild", "/w/f", false),
      ("missed-rebuild", "/w/g", true),
    ]
}

// Putting c after the step that makes f also puts it before b, which then finds nothing.
test "a fix that exposes another problem isn't called a fix" {
  audit = audit_of("b read f; c rename f g; a write f; c write h; b read h", "extend c; out h")
  expect audit.findings.any(finding => finding.file == "/w/f" and finding.needs_manual_fix())
}

// With the additions, b runs after a has moved f away. Then it's c's f that b relies on, and not
// d's.
test "a stale risk that outlives the additions isn't called fixed, even if its file has another" {
  expect found(
    :by_hand,
    "b missing g; b missing f; d write f; a rename f h; a write g; c write f",
    "step d",
  ) == ["clobbered-read a f [2, 4]", "missed-rebuild b f [2, 3]"]
}

// The additions do put c before a, but then it's a's f that c needs.
test "an ordering that the additions leave reversed isn't called fixed" {
  expect found(
    :by_hand,
    "a write g; d read g; c read f; d write f; c write h; a rename h f",
    "step d",
  )
    == [
      "missing-order c f [3, 4]",
      "clobbered-read a f [3, 6]",
      "shared-write a f [4, 6]",
      "missed-rebuild c f [3, 4]",
    ]
}

test "a problem that's fixed says so, even if its two steps have another" {
  expect found(:by_hand, "a read f; b delete f; a write f") == ["lost-read a f [1, 2]"]
}

// Once a goes first, what c lists is gone.
test "a listing isn't called fixed if its new order loses it the folder" {
  audit = audit_of(
    "a rename d/p/x y; c read d/p; b read d/p; b delete d/p; a delete d",
    "extend b; after c",
  )
  expect audit.findings
      .filter(finding => finding.message.starts_with("c lists d/p"))
      .map(finding => finding.needs_manual_fix())
    == [true]
}

test "a listing counts as fixed when the additions order it the other way round" {
  audit = audit_of("a read d; a write f; b read f; b write d/x")
  expect audit.findings.any(finding => finding.file == "/w/d" and finding.kind is :missing_order)
  expect not audit.findings.any(finding => finding.needs_manual_fix())
}

test "a removal that only a cycle could put first is left for a person" {
  audit = audit_of("a delete d; b write d/x; b write f; a read f")
  expect audit.findings.filter(finding => finding.needs_manual_fix()).map(finding => finding.file)
    == ["/w/d/x"]
}

test "a step that's declared to run before the rename that it needs is left for a person" {
  audit = audit_of("a rename t d; b read d/x", "extend a; after b")
  expect audit.findings.filter(finding => finding.needs_manual_fix()).map(finding => finding.kind)
    == [:reversed_order]
}
