// Replacing a folder or a link.
import server/scenarios
import ../commands { failing, passing, proposing, run_audit }
import ./audits { audit_of, found }

with scenarios

test "an undeclared read through a replaced link is a stale risk" {
  declarations = "root /w; step x86; in asm/types.h; step arm; after x86"
  trace = "x86 write asm; x86 read asm/types.h; arm delete asm; arm write asm; arm read asm/types.h"
  expect run_audit(declarations, trace, "--problems-only") == failing("""
    Stale-output risks (1)
      missed-rebuild: arm uses asm/types.h, and a change to that wouldn't rebuild arm
        trace line 5: arm read asm/types.h

    Proposed additions (1)
      extend arm
        in asm/types.h  # trace line 5

    1 problem in 2 traced steps, with 0 to fix by hand. Discounted 0 private temporary files.
    """)
}

test "an undeclared read in a replaced folder is a stale risk" {
  declarations = "root /w; step cc; in cache"
  trace = "cc delete vendor/lib.h; cc delete vendor; cc rename cache vendor; cc read vendor/lib.h"
  expect run_audit(declarations, trace, "--format additions") == proposing("""
    extend cc
      in vendor/lib.h  # trace line 4
    """)
}

test "a reader that follows a replaced folder or link passes" {
  declarations = """
    root /w
    step restore; in cache; out vendor
    step cc; in vendor vendor/lib.h
    step old; in cur/x
    step relink; after old
    step new; after relink; in cur/x
    """
  trace = """
    restore delete vendor/lib.h; restore delete vendor; restore rename cache vendor
    cc read vendor/lib.h
    old read cur/x
    relink delete cur; relink write cur
    new read cur/x
    """
  expect run_audit(declarations, trace, "--problems-only")
    == passing("0 problems in 5 traced steps. Discounted 0 private temporary files.")
}

test "a reader of a replaced folder needs the step that replaced it, and the additions fix that" {
  events = "a {each("delete", "write")} d/x; a delete d; a rename t d; b read d/x"
  expect found(:ordering, events) == ["missing-order b d [2, 4]"]
  expect found(:stale, events, "extend a; in t") == ["missed-rebuild b d/x [4]"]
  expect found(:by_hand, events).is_empty()
}

test "a file comes with a folder or link that's put anywhere above it, however the old one went" {
  remove = each("delete d/p/x", "delete d/p", "delete d", "rename d/p/x y", "rename d old")
  place = each("write d", "rename t d", "write d/p", "write t/y; a rename t d")
  look = each("read d/p/x", "found d/p/x", "rename d/p/x z")
  stale = found(:stale, "a write d/p/x; a {remove}; a {place}; a {look}", "extend a; in t d d/p")
  expect stale.size == 1 and stale[0].starts_with("missed-rebuild a d/p/x ")
}

test "a file that's brought or written since isn't a source" {
  fed = "extend a; out stamp; extend b; in stamp"
  expect not audit_of("a delete d/x; a write t/x; a rename t d; b read d/x", fed).has_problems()
  expect not audit_of("a delete d/x; a write d; a write d/x; b read d/x", fed).has_problems()
  expect found(:stale, "a delete d/x; a write d; b read d/x", fed) == ["missed-rebuild b d/x [3]"]
}

test "a removal after the replacement counts as for any source" {
  replaced = "a delete d/x; a delete d; a rename t d"
  expect found(:ordering, "{replaced}; b read d/x; c delete d", "extend b; after a")
    .has("clobbered-read c d/x [4, 5]")
  expect found(:by_hand, "{replaced}; b read d/x; c delete d").is_empty()

  chained = "extend c; after a; extend b; after c"
  remove = each("delete d/x", "delete d")
  expect found(:ordering, "{replaced}; b read d/x; c {remove}", chained)
    == ["lost-read b d/x [4, 5]"]
  expect found(:ordering, "{replaced}; c {remove}; b read d/x", chained)[0].starts_with("lost-read")
}

test "a step that reads one source after another at a path is told once" {
  expect found(:stale, "a write l; a read l/x; a delete l; a write l; a read l/x")
    == ["missed-rebuild a l/x [2]"]
}

test "the step that wrote the old file doesn't cover the new one" {
  events = "a write d/x; b delete d; b rename t d; c read d/x"
  extra = "extend a; out d/x stamp; extend b; after a; in t; extend c; after b; in stamp"
  expect found(:stale, events, extra) == ["missed-rebuild c d/x [4]"]
  expect not audit_of(events, extra + " d/x").has_problems()
}

test "a step that replaces a folder may declare what comes with it" {
  events = "a delete d/x; a delete d; b rename t d; c read d/x"
  extra = "extend b; in t; out-tree d; extend c; in d/x"
  expect not audit_of(events, extra + "; extend b; after a").has_problems()
  expect found(:by_hand, events, extra).is_empty()
}

test "a lookup that has to wait for the replacement races with the new file's removal" {
  events = "a delete d/x; b missing d/x; a write d; c read d/x; c delete d/x"
  expect found(:ordering, events, "extend b; after a; extend c; after a")
    == ["clobbered-read c d/x [2, 5]"]
}

test "steps that each replace a link as they overlap only need an order" {
  events = "a delete d; a write d; b delete d; b write d; a read d/x"
  expect not audit_of(events, "extend a; after b; in d/x").has_problems()
}
