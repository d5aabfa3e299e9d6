// Failed lookups in a folder that another step removes.
import server/scenarios { CommandResult }
import ../commands { failing, proposing, run_audit }
import ./audits { found, worded }

with scenarios

test "a lookup in a removed folder is both a problem and a warning" {
  declarations = "root /w; step clean; step cc"
  trace = "clean delete out; cc missing out/stamp"
  expect run_audit(declarations, trace) == failing("""
    Steps that work by luck (1)
      missing-order: cc looks for out/stamp, which clean removes, and nothing puts clean before cc
        trace line 1: clean delete out
        trace line 2: cc missing out/stamp

    Lookups that found nothing (1)
      failed-lookup: cc looks for out/stamp, and creating that wouldn't rebuild cc
        trace line 2: cc missing out/stamp

    Proposed additions (1)
      extend cc
        after clean  # trace lines 1, 2

    1 problem in 2 traced steps, with 0 to fix by hand. Discounted 0 private temporary files.
    """)
}

test "a lookup in a folder that another step removed needs an order" {
  declarations = "root /w; step clean; step cc"
  trace = "clean delete out; cc missing out/stamp"
  ran = run_audit(declarations, trace, "--format additions")
  expect ran == proposing("""
    extend cc
      after clean  # trace lines 1, 2
    """)
  expect run_audit(declarations + ran.stdout, trace, "--format additions") == CommandResult {}
}

test "a step that finds a file missing needs the removal of its folder first" {
  events = "a {each("delete d", "rename d e", "delete d/p")}; b missing d/p/x"
  expect worded(events)
    == ["missing-order: b looks for d/p/x, which a removes, and nothing puts a before b [1, 2]"]
  expect found(:by_hand, events).is_empty()
  expect worded(events, each("extend b; after a", "extend a; after b")).is_empty()
}

test "a lookup needs no removal if the trace shows that there was no old file" {
  expect found(:ordering, "b missing d/x; a delete d").is_empty()
  expect found(:ordering, "c missing d/x; a delete d; b missing d/x").is_empty()
  expect found(:ordering, "b delete d; b missing d/x").is_empty()
  expect found(:ordering, "a delete d; b missing dx; b missing e/d/x").is_empty()
}

test "a removal that follows a change to the file hides nothing from a lookup" {
  expect found(:ordering, "a delete d/x; b delete d; c missing d/x", "extend a; after c")
    == ["shared-write b d/x [1, 2]"]
}

test "any one removal before a lookup will do" {
  events = "a delete d; c delete d; b missing d/x"
  expect found(:ordering, events, "extend c; after a") == ["missing-order b d/x [1, 3]"]
  expect found(:ordering, events, "extend c; after a; extend b; after a").is_empty()
  expect found(:ordering, events, "extend b; after c") == ["shared-write c d [1, 2]"]
}

test "a lookup races with a removal even if a later step changes the file" {
  events = "a delete d; b missing d/x; c write d/x; c delete d/x"
  expect found(:ordering, events, "extend c; after a b") == ["missing-order b d/x [1, 2]"]
}

test "a lookup that's declared to come before one removal still races with another" {
  events = "a delete d; b missing d/x; c delete d"
  expect found(:ordering, events, "extend a; after b c") == ["missing-order b d/x [2, 3]"]
}

test "a lookup's race with a removal takes nothing from its other findings" {
  events = "a delete d; b missing d/x"
  expect found(:warning, events) == ["failed-lookup b d/x [2]"]

  declared = "extend c; out d/x"
  expect found(:ordering, events, declared)
    == ["missing-order b d/x [2]", "missing-order b d/x [1, 2]"]
  expect found(:stale, events, declared) == ["missed-rebuild b d/x [2]"]
  expect found(:by_hand, events, declared).is_empty()
}

test "a lookup that has to follow a change to its file needs no removal too" {
  expect found(:ordering, "a delete d; b missing d/x; a write d/x")
    == ["missing-order b d/x [2, 3]"]
  expect found(:ordering, "a delete d; b missing d/x; c write d/x", "extend c; after a")
    == ["missing-order b d/x [2, 3]"]
  expect found(:ordering, "a delete d; b missing d/x; a write d/x; a delete d/x")
    == ["clobbered-read a d/x [2, 3, 4]"]
}

test "a step's own removal only settles its later lookups" {
  expect found(:ordering, "a delete d; b delete d; b missing d/x") == ["shared-write b d [1, 2]"]
  expect found(:ordering, "a delete d; b missing d/x; b delete d").has("missing-order b d/x [1, 2]")
}

test "of the removals that would settle a lookup, the first is named" {
  expect found(:ordering, "a delete d; c delete d/p; b missing d/p/x", "extend c; after a")
    == ["missing-order b d/p/x [1, 3]"]
}
