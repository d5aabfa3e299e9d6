// Which steps have to be ordered because they use one file.
import server/scenarios
import ../commands { failing, passing, run_audit }
import ../words { BadLine }
import ./audits { audit_of, found, worded }

with scenarios

test "an ordering is missing unless a chain provides it" {
  events = "a write f; c read f"
  expect found(:ordering, events) == ["missing-order c f [1, 2]"]
  expect found(:ordering, events, "extend b; after a c") == ["missing-order c f [1, 2]"]
  expect found(:ordering, events, "extend c; in f") == ["missing-order c f [1, 2]"]
  expect found(:ordering, events, "extend a; out f; extend c; in ./f").is_empty()
  expect found(:ordering, events, "extend a; out g; extend b; in g; extend c; after b").is_empty()
}

test "the other ways to work by luck" {
  expect found(:ordering, "b missing f; a write f") == ["missing-order b f [1, 2]"]
  expect found(:ordering, "b read f; a write f", "extend a; after b")
    == ["reversed-order b f [1, 2]"]
  expect found(:ordering, "a write f; b read f; c delete f", "extend b; after a; extend c; after a")
    == ["clobbered-read c f [2, 3]"]
  expect found(:ordering, "a write t; a delete t; b write t; b delete t")
    == ["shared-write b t [1, 2, 3, 4]"]
  expect found(:ordering, "a write t; b read t; a delete t") == ["lost-read b t [1, 2, 3]"]
}

test "declarations with a cycle are refused" {
  expect audit_of("a read f", "extend a; out f; after b; extend b; in f") fails :in_declarations(
    BadLine { line: 3, message: "the declarations have a cycle: b before a before b" }
  )
}

test "of two steps whose changes overlap, a reader relies on the one that it got the file from" {
  begin = each("write", "delete")
  expect worded("a {begin} f; b write f; a write f; c read f") == [
    "shared-write: b and a both change f, and nothing puts b before a [1, 2, 3]",
    "missing-order: c uses f, which a writes, and nothing puts a before c [1, 3, 4]",
  ]
}

test "a step that reads a file between another's two writes is put after it" {
  declarations = "root /w; step stamp; in notes.txt; step pack; in notes.txt; out app.tar"
  trace = """
    stamp read notes.txt; stamp write notes.txt
    pack read notes.txt
    stamp write notes.txt
    pack write app.tar
    """
  expect run_audit(declarations, trace) == failing("""
    Steps that work by luck (1)
      missing-order: pack uses notes.txt, which stamp writes, and nothing puts stamp before pack
        trace line 2: stamp write notes.txt
        trace line 3: pack read notes.txt
        trace line 4: stamp write notes.txt

    Proposed additions (1)
      extend pack
        after stamp  # trace lines 2, 3, 4

    1 problem in 2 traced steps, with 0 to fix by hand. Discounted 0 private temporary files.
    """)
}

test "a read of another step's short-lived file is lost, and gets no addition" {
  declarations = "root /w; step gen; step cc"
  trace = "gen write t.h; cc read t.h; gen delete t.h"
  expect run_audit(declarations, trace) == failing("""
    Steps that work by luck (1)
      lost-read: cc uses t.h, which is gone once gen has run
        trace line 1: gen write t.h
        trace line 2: cc read t.h
        trace line 3: gen delete t.h
        The additions don't fix this. Fix it by hand.

    1 problem in 2 traced steps, with 1 to fix by hand. Discounted 0 private temporary files.
    """)
}

test "400 steps that update one file pass with the proposed additions" {
  var declarations = "root /w\n", trace = ""
  for i in 0..400 {
    declarations.add("step s{i}\n  in db\n")
    if i > 0 { declarations.add("  after s{i - 1}\n") }
    trace.add("s{i} read db\ns{i} write db\n")
  }

  expect run_audit(declarations, trace, "--problems-only")
    == passing("0 problems in 400 traced steps. Discounted 0 private temporary files.")
}
