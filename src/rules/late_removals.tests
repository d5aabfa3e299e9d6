// Old removals that are declared to follow a folder's replacement.
import server/scenarios { CommandResult }
import ../commands { failing, passing, proposing, run_audit }
import ./audits { audit_of, found, worded }

with scenarios

test "an old removal that's declared between the replacement and a reader loses the read" {
  declarations = """
    root /w
    step restore; in cache
    step clean; after restore
    step cc; in vendor/lib.h; after clean
    """
  trace = "clean delete vendor; restore rename cache vendor; cc read vendor/lib.h"
  expect run_audit(declarations, trace, "--problems-only") == failing("""
    Steps that work by luck (1)
      lost-read: cc uses vendor/lib.h, which is gone once clean has run
        trace line 1: clean delete vendor
        trace line 3: cc read vendor/lib.h
        The additions don't fix this. Fix it by hand.

    1 problem in 3 traced steps, with 1 to fix by hand. Discounted 0 private temporary files.
    """)

  expect run_audit(declarations, "clean delete vendor/lib.h; {trace}", "--format additions")
    == CommandResult { exit_code: 1 }
}

test "a reader goes before an old removal that's declared to follow the replacement" {
  declarations = """
    root /w
    step restore; in cache
    step clean; after restore
    step cc; in vendor/lib.h; after restore
    """
  trace = "clean delete vendor; restore rename cache vendor; cc read vendor/lib.h"
  expect run_audit(declarations, trace, "--format additions") == proposing("""
    extend clean
      after cc  # trace lines 1, 3
    """)
}

test "a removal that's declared to follow the replacement races with the new file's readers" {
  events = "a delete d/x; b write d; c read d/x"
  expect worded(events, "extend a; after b; extend c; after b") == [
    "clobbered-read: a replaces or removes d/x, which c uses, and nothing puts c before a [1, 3]",
  ]
}

test "an old removal of the folder that's declared to come late races with the new file's changers" {
  events = "a delete l; b write l; c read l/x; c write l/x"
  expect found(:ordering, events, "extend a; after c; extend c; after b").is_empty()
  expect found(:ordering, events, "extend a; after b; extend c; after b")
    == ["shared-write a l/x [1, 4]"]
  expect found(
    :ordering,
    "a delete l; b write l; b read l/x; c delete l/x",
    "extend a; after b; extend c; after b",
  ) == ["shared-write a l/x [1, 4]"]
}

const late = "extend a; after b; extend c; in d d/x; extend b; in t"

test "a late removal takes the folder itself from a step that looks it up" {
  events = "a delete d; b rename t d; c found d; c read d/x"
  expect found(:ordering, events, "{late}; extend c; after a")
    == ["lost-read c d [1, 3]", "lost-read c d/x [1, 4]"]
  expect found(:ordering, events, "{late}; extend c; after b")
    == ["clobbered-read a d [1, 3]", "clobbered-read a d/x [1, 4]"]
}

test "a reader goes before a late step that would replace the link again" {
  events = "a delete d; a write d; b delete d; b write d; c read d/x"
  expect found(:ordering, events, "{late}; extend c; after b") == ["clobbered-read a d/x [1, 5]"]
  expect not audit_of(events, "{late}; extend c; after b; extend a; after c").has_problems()
}

test "an old removal loses its own step's read too, unless it's declared to go first" {
  replace = each("write d", "write t/x; b rename t d", "write d; b write d/x")
  events = "a {each("delete d", "delete d/x")}; b {replace}; a read d/x{each("", "; a write d/x")}"
  expect found(:ordering, events, each(late, ""))
    .any(text => text.starts_with("lost-read a d/x [1, "))
}

test "a late removal loses no read if a later step writes the file again" {
  declarations = """
    root /w
    step restore; in cache
    step clean; after restore
    step fill; after clean; out vendor/lib.h
    step cc; in vendor/lib.h
    """
  trace = """
    clean delete vendor/lib.h; clean delete vendor
    restore rename cache vendor
    fill write vendor/lib.h
    cc read vendor/lib.h
    """
  expect run_audit(declarations, trace, "--problems-only")
    == passing("0 problems in 4 traced steps. Discounted 0 private temporary files.")
}

test "a late removal loses no read if the file is put back in between" {
  replace = each("b rename t d", "b write t/x; b rename t d")
  events = each(
    "a rename d e; a rename e d; z delete d; {replace}; c read d/x",
    "a rename d e; y rename e d; z delete d; {replace}; c read d/x",
    "a delete d; y write d/x; z delete d; {replace}; c read d/x",
    "a delete d; {replace}; c read d/x; y write d/x",
  )

  between = "step z; step y; after a; extend b; after z; extend c; after y"
  expect not found(:ordering, events, "{late}; {between}").any(text => text.starts_with("lost"))
}

test "a folder or link only puts a file back if the trace shows the file in it" {
  chained = "{late}; extend c; after a; extend a; in d/x"
  relinked = "b delete d; b write d; c read d/x"
  expect not found(:ordering, "a delete d; a write d; a read d/x; {relinked}", chained)
    .any(text => text.starts_with("lost-read c"))
  expect found(:ordering, "a delete d; a write d; {relinked}", chained)
    == ["lost-read c d/x [1, 5]"]
  expect found(:ordering, "a rename d e; a delete e/x; a rename e d; {relinked}", chained)
    == ["lost-read c d/x [1, 6]"]
}

test "on a replaced path, a late removal that's undone still counts as a deletion" {
  away_and_back = "c rename d e; c rename e d"
  events = "{away_and_back}; b write d; a write d/x; c read d/x; a delete d; a write d; c read d/x"
  expect found(:by_hand, events) == ["clobbered-read a d [5, 6]"]
}

test "the additions don't put a reader after a late removal, even for the removal's own output" {
  audit = audit_of("c delete d; b rename t d; a rename d/x y", "extend c; after b; out d/x")
  expect audit.additions.map(addition => addition.declaration) == [:input(1, "/w/t"), :after(0, 1)]
}
