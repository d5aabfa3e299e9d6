// Putting a folder or a link in place.
import server/scenarios
import ../commands { failing, run_audit }
import ./audits { audit_of, found, worded }

with scenarios

test "a step that uses something in a folder needs the rename that put the folder there" {
  shown = each("", "a write t/x;", "a write t/x; a delete t/x;")
  use = each("read d/y", "found d/y", "write d/y", "delete d/p/y", "rename d/y z", "read d/p")
  events = "{shown} a rename t d; b {use}"
  expect worded(events).any(finding => {
    finding.starts_with("missing-order: b uses d, which a writes, and nothing puts a before b")
  })

  expect found(:by_hand, events).is_empty()
  expect worded(events, "extend b; after a").is_empty()
}

test "a step that goes through a link needs the step that makes it" {
  expect worded("a write l; b read l/x", "extend a; out l; extend b; in l/x")
    == ["missing-order: b uses l, which a writes, and nothing puts a before b [1, 2]"]
  expect found(:ordering, "a write t; a rename t l; b write l/x") == ["missing-order b l [2, 3]"]
  expect found(:ordering, "b read l/x; a write l") == ["clobbered-read a l [1, 2]"]
}

test "a folder has to be emptied before it's replaced" {
  expect found(:ordering, "b delete d/x; a write t/y; a rename t d")
    == ["clobbered-read a d [1, 3]"]
}

test "removing a subfolder needs the rename too, but looking one up doesn't" {
  extra = "extend c; after a b"
  expect found(:ordering, "a rename t d; b delete d/p; c write d/p/x", extra)
    == ["missing-order b d [1, 2]"]
  expect found(:ordering, "a rename t d; b found d/p; c write d/p/x", extra).is_empty()
}

test "a failed lookup needs the rename if the trace shows the file to exist" {
  expect found(:ordering, "b missing d/x; a rename t d; c read d/x", "extend c; after a")
    == ["missing-order b d [1, 2]"]
  expect found(:ordering, "b missing d/y; a rename t d; c read d/x", "extend c; after a").is_empty()
}

test "a rename needs no order with a step's private or ignored files" {
  expect found(:ordering, "a rename t d; b write d/u; b delete d/u; b write d/log", "ignore d/log")
    .is_empty()
}

test "a link isn't private if another step goes through it" {
  expect audit_of("a write l; a read l/x", "temp .").private_file_count == 1
  expect audit_of("a write l; b read l/x", "temp .").private_file_count == 0
}

test "a rename gets no finding of its own if one about a file already orders the steps" {
  expect found(:ordering, "a write t/x; a rename t d; b read d/x; b write d/y")
    == ["missing-order b d/x [2, 3]"]
  expect found(:ordering, "a write t/x; a delete d; a rename t d; b write d/y")
    == ["shared-write b d/y [2, 4]"]
}

// The order of a and b alone would leave c to race with the removal.
test "a step that reads an unseen file needs an order with each removal of its folder" {
  events = "a write t/x; a rename t d; b delete d; a write t/x; a rename t d; c read d/y"
  expect found(:ordering, events, "extend c; after a")
    == ["shared-write b d/x [2, 3, 5]", "missing-order c d [3, 6]"]
}

test "a folder's removal needs an order with a replacement that only shows discounted files" {
  events =
    "a delete d; b write t/log; b rename t d; {each("b delete d/log", "b write d/tmp")}; c read d/x"
  extra = "temp d; extend c; after a b; in d/x"
  expect found(:ordering, events, extra) == ["shared-write b d [1, 3]"]
}

test "making a link again doesn't hide the files below it from its removal" {
  events = "a write l; a write l/x; a write l; b read l/x; c delete l"
  expect found(:ordering, events, "extend b; after a; extend c; after a")
    == ["clobbered-read c l/x [4, 5]"]
  expect found(
    :ordering,
    "a write l; a write l/x; a write l; c delete l; a write l; b read l/x",
    "extend b; after a; extend c; after a",
  ) == ["clobbered-read c l/x [4, 6]"]
}

// Once b follows a, it could find the file or not, by whether c has run.
test "a failed lookup that has to wait for a link needs an order with its removal too" {
  events = "b missing l/x; a write l; c delete l; a write l; d read l/x"
  expect found(:ordering, events, "step d; after c; extend c; after a")
    == ["missing-order b l [1, 2]", "clobbered-read c l [1, 3]", "lost-read d l/x [3, 5]"]

  // That holds even if the lookup also follows a deletion of its file.
  deleted = "b missing l/x; a write l; a delete l/x; c delete l; a write l"
  expect found(:ordering, deleted, "extend b; after a; extend c; after a")
    == ["clobbered-read c l [1, 4]"]
}

test "a read through a link needs an order with its removal, even if the file is deleted later" {
  events = "c delete l; a write l; b read l/x; d delete l/x"
  expect found(:ordering, events, "step d; after b c; extend b; after a; extend c; after a")
    == ["clobbered-read c l/x [1, 3]"]
}

test "a second look at a path goes through the link that was made since the first" {
  (first, again) = each(
    ("read l/x", "read l/x"),
    ("read l/x", "found l/x"),
    ("write l/x", "read l/x"),
    ("read l/s", "read l/s"),
  )

  events = "b {first}; a write l; b {again}; c read l/s/y"
  expect found(:ordering, events, "extend c; after a b") == ["missing-order b l [2, 3]"]
  expect found(:ordering, events, "extend c; after a; extend a; after b")
    == ["reversed-order b l [2, 3]"]
}

test "a step that replaces a link needs its maker first, if it went through it" {
  expect found(:ordering, "a write l; b read l/x; b write l", "extend a; after b")
    == ["reversed-order b l [1, 2]"]
  expect found(:ordering, "a write l; b write l; b read l/x", "extend a; after b").is_empty()
  expect found(:ordering, "c write l; a write l; b read l/x; b write l")
      .filter(one => one.starts_with("missing-order"))
    == ["missing-order b l [2, 3]"]
}

test "a step's use of an old link doesn't stand for its use of the new one" {
  events = "{each("b write l;", "b delete l;", "b read l; a read l;")} a write l; b write l/x"
  expect audit_of(events, "extend a; after b").findings
    .any(finding => { finding.kind is :reversed_order and finding.file == "/w/l" })
}

const swapping = "root /w; step docs; in latest/index; out latest/notes; step swap; out latest"
const swapping_trace = "docs read latest/index; swap write latest; docs write latest/notes"

test "a step that goes through a link before and after it's made can't run first" {
  expect run_audit("{swapping}; after docs", swapping_trace) == failing("""
    Steps that work by luck (1)
      reversed-order: docs uses latest, but is declared to run before swap writes it, so it gets what an earlier build left
        trace line 2: swap write latest
        trace line 3: docs write latest/notes
        The additions don't fix this. Fix it by hand.

    1 problem in 2 traced steps, with 1 to fix by hand. Discounted 0 private temporary files.
    """)
}

test "a step that goes through a link before and after it's made is put second" {
  expect run_audit(swapping, swapping_trace) == failing("""
    Steps that work by luck (1)
      missing-order: docs uses latest, which swap writes, and nothing puts swap before docs
        trace line 2: swap write latest
        trace line 3: docs write latest/notes

    Proposed additions (1)
      extend docs
        after swap  # trace lines 2, 3

    1 problem in 2 traced steps, with 0 to fix by hand. Discounted 0 private temporary files.
    """)
}
