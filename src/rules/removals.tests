// Removing a folder.
import server/scenarios
import ../commands { failing, passing, proposing, run_audit }
import ./audits { audit_of, found, worded }

with scenarios

const cleaning = "root /w; step clean; step cc; in a.c; out out/a.o; step ld; in out/a.o"
const cleaning_trace = "clean delete out; cc read a.c; cc write out/a.o; ld read out/a.o"

test "a step that removes a folder needs an order with one that fills it later" {
  declarations = "{cleaning}; out app"
  expect run_audit(declarations, "{cleaning_trace}; ld write app") == failing("""
    Steps that work by luck (1)
      shared-write: clean and cc both change out/a.o, and nothing puts clean before cc
        trace line 1: clean delete out
        trace line 3: cc write out/a.o

    Proposed additions (1)
      extend cc
        after clean  # trace lines 1, 3

    1 problem in 3 traced steps, with 0 to fix by hand. Discounted 0 private temporary files.
    """)
}

test "each file at any depth is reported, and one chain fixes them all" {
  declarations = "{cleaning}; out out/bin/app"
  trace = "{cleaning_trace}; ld write out/bin/app"
  expect run_audit(declarations, trace) == failing("""
    Steps that work by luck (2)
      shared-write: clean and cc both change out/a.o, and nothing puts clean before cc
        trace line 1: clean delete out
        trace line 3: cc write out/a.o
      shared-write: clean and ld both change out/bin/app, and nothing puts clean before ld
        trace line 1: clean delete out
        trace line 5: ld write out/bin/app

    Proposed additions (1)
      extend cc
        after clean  # trace lines 1, 3

    2 problems in 3 traced steps, with 0 to fix by hand. Discounted 0 private temporary files.
    """)

  expect run_audit("{declarations}; extend cc; after clean", "clean read out; {trace}")
    == passing("0 problems in 3 traced steps. Discounted 0 private temporary files.")
}

test "renaming a folder away removes it too" {
  declarations = "root /w; step rotate; in out; out old; step cc; in a.c; out out/a.o"
  trace = "rotate rename out old; cc read a.c; cc write out/a.o"
  expect run_audit(declarations, trace, "--format additions") == proposing("""
    extend cc
      after rotate  # trace lines 1, 3
    """)
}

test "a file has to be moved out before its folder is removed" {
  declarations = """
    root /w
    step gen; out stage/x
    step install; in stage/x; out dist/x
    step tidy; after gen
    """
  trace = "gen write stage/x; install rename stage/x dist/x; tidy delete stage"
  expect run_audit(declarations, trace) == failing("""
    Steps that work by luck (1)
      shared-write: install and tidy both change stage/x, and nothing puts install before tidy
        trace line 2: install rename stage/x dist/x
        trace line 3: tidy delete stage

    Proposed additions (1)
      extend tidy
        after install  # trace lines 2, 3

    1 problem in 3 traced steps, with 0 to fix by hand. Discounted 0 private temporary files.
    """)
}

test "ignored files, private files and other folders don't race with a removal" {
  trace = """
    clean delete out
    check write out/probe.tmp; check delete out/probe.tmp; check write out/build.log
    check write outer/ok
    """
  declarations = "root /w; ignore out/build.log; step clean; step check; out outer/ok"
  expect run_audit(declarations, trace)
    == passing("0 problems in 2 traced steps. Discounted 1 private temporary file.")
}

test "removing a folder is as if each file that another step changes in it were deleted" {
  remove = each("delete d", "rename d e")
  expect found(:ordering, "a {remove}; b write d/p/x") == ["shared-write b d/p/x [1, 2]"]
  expect found(:ordering, "a {remove}; b write t; b rename t d/x") == ["shared-write b d/x [1, 3]"]
  expect found(:ordering, "b delete d/p/x; a {remove}") == ["shared-write a d/p/x [1, 2]"]
  expect found(:ordering, "a {remove}; b write d/x; c write d/x")
    == ["shared-write b d/x [1, 2]", "shared-write c d/x [2, 3]"]
  expect found(:ordering, "a {remove}; b write d/x; a write d/x")
    == ["shared-write b d/x [1, 2, 3]"]
}

test "a step's own removal, and a removal that found nothing, race with no write" {
  expect found(:ordering, "a delete d; a write d/x").is_empty()
  expect found(:ordering, "a missing d; b write d/x").is_empty()
}

test "a removal that a chain keeps in its place adds no finding" {
  expect found(
    :ordering,
    "a delete d/x; b delete d; c missing d/x",
    "extend b; after a; extend c; after a",
  ).is_empty()
  expect audit_of("a delete d; b write d/x", "extend b; out d/x; after a").findings.is_empty()
}

test "a removal that's declared to come after the writer can take a file from its reader" {
  extra = "extend a; after b; extend b; out d/x"
  expect found(:ordering, "a delete d; b write d/x", extra).is_empty()
  expect found(:ordering, "a delete d; b write d/x; c read d/x", extra + "; extend c; in d/x")
    == ["lost-read c d/x [1, 3]"]
}

// In its declared turn, z finds the file that b wrote, and could take it before c has read it.
test "a removal can take a file whose own changes are declared against the trace" {
  extra = "step z; after b; extend b; out d/x; after a; extend c; in d/x"
  expect found(:ordering, "b write d/x; c read d/x; a delete d/x; z delete d", extra)
    == ["clobbered-read z d/x [2, 4]"]
}

test "each of a folder's removals needs its order, however far it is from the file" {
  events = "a delete d; b delete d; c write d/x"
  expect found(:ordering, events, "extend b; after a; extend c; after b").is_empty()
  expect found(:ordering, events, "extend c; after b")
    == ["shared-write b d [1, 2]", "shared-write c d/x [1, 3]"]
  expect found(:ordering, events, "extend b; after a; extend c; after a")
    == ["shared-write c d/x [2, 3]"]
}

test "a removal that a step's last write outlived takes nothing from its reader" {
  events = "a delete d/x; b delete d; a write d/x; c read d/x"
  expect worded(events)
    .has("shared-write: b and a both change d/x, and nothing puts b before a [1, 2, 3]")
  expect found(:by_hand, events).is_empty()
}

test "steps that remove and make a subfolder need an order" {
  events = "a delete d/p; b write d/p/x; c read d"
  expect worded(events, each("extend c; after a b", "extend a; after c; extend b; after c"))
    == ["shared-write: a and b both change d/p/x, and nothing puts a before b [1, 2]"]
  expect worded(events, "extend c; after b; extend b; after a").is_empty()
  expect found(:ordering, "a delete d/p; b write d/p/x; a read d")
    == ["shared-write b d/p/x [1, 2]"]
  expect found(:ordering, "a write d/p/x; b delete d/p; c read d", "extend c; after a b")
    == ["shared-write b d/p/x [1, 2]"]
}

test "each step that removes a subfolder is ordered with each that makes it" {
  events = "a write d/p/x; a delete d/p/x; b delete d/p; b write d/p/y; b delete d/p/y; c delete d/p; b read d"
  expect found(:ordering, events, "extend a; out d/p/x; extend b; in d/p/y; after a c")
    == ["shared-write c d/p/x [1, 2, 6]"]
}

test "a subfolder with no file to show for it races with the removal of a folder above it" {
  expect worded("a rename d/p e; b delete d; c write d/p/x", "extend c; after a b")
    == ["shared-write: a and b both change d/p, and nothing puts a before b [1, 2]"]
  expect found(
    :ordering,
    "a delete d; b write t/x; b delete t/x; b rename t {each("d", "d/p")}",
  ).size == 1
  expect found(:ordering, "a delete d; b write d/p/t; b delete d/p").is_empty()
}

test "a subfolder gets no finding of its own if a file in it orders the steps" {
  expect found(:ordering, "a delete d/p; b write d/p/x; c delete d")
    == ["shared-write b d/p/x [1, 2]", "shared-write c d/p/x [2, 3]"]
  expect found(:ordering, "a delete d; b write d/p/x; c delete d/p")
    == ["shared-write b d/p/x [1, 2]", "shared-write c d/p/x [2, 3]"]
}

test "two steps that remove one folder need an order, unless it's one's scratch folder" {
  expect found(:ordering, "a rename d e; b delete d; c write d/x", "extend c; after a b")
    == ["shared-write b d [1, 2]"]
  expect found(
    :ordering,
    "a delete d; b write d/x; b delete d/x; c delete d",
    "extend b; out d/x; after a c",
  ) == ["shared-write c d [1, 4]"]
  expect found(:ordering, "a delete d; b write d/t; b rename d/t x; b delete d").is_empty()
}
