// Clearing an old folder away.
import server/scenarios
import ../commands { passing, proposing, run_audit }
import ./audits { audit_of, found }

with scenarios

test "a step that lists an old folder and removes it goes before its replacement" {
  declarations = "root /w; step clean; step restore; step cc"
  trace = """
    clean read vendor; clean delete vendor/lib.h; clean delete vendor
    restore rename cache vendor
    cc read vendor/lib.h
    """
  expect run_audit(declarations, trace, "--format additions") == proposing("""
    extend restore
      in cache  # trace line 4
      after clean  # trace lines 3, 4
    extend cc
      in vendor/lib.h  # trace line 5
      after restore  # trace lines 4, 5
    """)
}

test "a build that's declared to clean a folder and then restore it passes" {
  declarations = """
    root /w
    step clean
    step restore; after clean; in cache; out vendor
    step cc; in vendor vendor/lib.h
    """
  trace = """
    clean found vendor; clean read vendor; clean delete vendor/lib.h; clean delete vendor
    restore rename cache vendor
    cc read vendor/lib.h
    """
  expect run_audit(declarations, trace, "--problems-only")
    == passing("0 problems in 3 traced steps. Discounted 0 private temporary files.")
}

test "a step that lists an old folder and removes it goes before a link there" {
  declarations = "root /w; step clean; step ln; step cc; in vendor/lib.h"
  trace = """
    clean read vendor; clean delete vendor/lib.h; clean delete vendor
    ln write vendor
    cc read vendor/lib.h
    """
  expect run_audit(declarations, trace, "--format additions") == proposing("""
    extend ln
      after clean  # trace lines 3, 4
    extend cc
      after ln  # trace lines 4, 5
    """)
}

test "a step that renames an old folder away goes before its replacement" {
  declarations = "root /w; step backup; step restore; in cache; step cc; in vendor/lib.h"
  trace = "backup rename vendor old; restore rename cache vendor; cc read vendor/lib.h"
  expect run_audit(declarations, trace, "--format additions") == proposing("""
    extend restore
      after backup  # trace lines 1, 2
    extend cc
      after restore  # trace lines 2, 3
    """)
}

test "a step needs no `in` for an old folder that it clears away, whenever that's shown" {
  clear = each("read d; a delete d", "rename d old", "read d; a rename d old")
  shown = each("c found d/x; a {clear}", "c delete d/x; a {clear}", "a {clear}; c write d/x")
  events = "{shown}{each("", "; b delete d; b write d")}"
  audit = audit_of(events, "extend b; after a c")
  expect not audit.findings.any(finding => finding.file == "/w/d" and finding.step == 0)
}

test "a subfolder that goes with the old folder isn't read from a later step either" {
  events = "a read d/p; a {each("delete d", "rename d old")}; b write d/p; c read d/p/x"
  expect not audit_of(events, "extend a; in d; extend b; after a; extend c; after b; in d/p/x")
    .has_problems()
}

test "a path with nothing shown below it is still read by the step that clears it away" {
  events = "a {each("read d; a delete d", "rename d old")}; b write d; c missing d/x; c read old/x"
  expect audit_of(events, "extend b; after a").findings
    .any(finding => { finding.kind is :reversed_order and finding.file == "/w/d" })
}

test "a folder that another step put there is still an input of the step that clears it away" {
  events =
    "a {each("write d", "rename t d")}; b read d/x; b {each("read d; b delete d", "rename d e")}"
  expect found(:stale, events, "extend a; in t; extend b; after a; in d/x")
    == ["missed-rebuild b d [1, 3]"]
}

test "what another step put there earlier doesn't count once it's gone" {
  events = "a write d; a delete d; a write d/x; b read d; b delete d; c write d"
  expect not audit_of(events, "extend b; after a; extend c; after b").has_problems()
}

test "a file that goes along with an old folder isn't read from its replacement" {
  replace = each("write t/x; b rename t d", "write d; b write d/x")
  events = "a found d/x; a rename d old; b {replace}; c read d/x"
  chained = "extend b; after a; extend c; after b; in d/x"
  expect found(:ordering, events, chained).is_empty()
  expect found(:stale, events, chained) == ["missed-rebuild a d/x [2]"]
  expect not audit_of(events, "{chained}; extend b; out-tree d").has_problems()
}

test "a moved file is still read too soon if its folder isn't replaced, or if it's moved alone" {
  events = each(
    "a found d/x; a rename d old; b write d/x",
    "a found d/x; a rename d old; a rename old d; b write d/x",
    "a rename d/x y; b write t/x; b rename t d",
  )

  expect found(:ordering, events, "extend b; after a")
    .any(text => { text.starts_with("reversed-order a d/x ") })
}
