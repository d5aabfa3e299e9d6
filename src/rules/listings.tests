// Listing a folder.
import server/scenarios
import ../commands { failing, passing, proposing, run_audit }
import ./audits { found, worded }

with scenarios

const packing = "root /w; step link; out dist/app; step pack; in dist/app dist; out app.tar"
const packing_trace = "link write dist/app; pack read dist; pack read dist/app; pack write app.tar"

const with_docs = "{packing}; step docs; in notes.txt; out dist/notes.txt"
const with_docs_trace = "{packing_trace}; docs read notes.txt; docs write dist/notes.txt"

test "a step that makes a name goes before one that lists the folder" {
  expect run_audit(with_docs, with_docs_trace) == failing("""
    Steps that work by luck (1)
      missing-order: pack lists dist, where docs makes dist/notes.txt, and nothing puts docs before pack
        trace line 2: pack read dist
        trace line 6: docs write dist/notes.txt

    Proposed additions (1)
      extend pack
        after docs  # trace lines 2, 6

    1 problem in 3 traced steps, with 0 to fix by hand. Discounted 0 private temporary files.
    """)
}

test "a listing is no problem if a chain orders it either way round" {
  chain = each("extend pack; after docs  # trace lines 2, 6", "after pack")
  expect run_audit("{with_docs}; {chain}", with_docs_trace)
    == passing("0 problems in 3 traced steps. Discounted 0 private temporary files.")
}

test "many new names in a listed folder are one finding" {
  declarations =
    "root /w; step pages; out site/a.html site/b.html; step index; in site; out index.txt"
  trace = "pages write site/a.html; pages write site/b.html; index read site; index write index.txt"
  expect run_audit(declarations, trace) == failing("""
    Steps that work by luck (1)
      missing-order: index lists site, where pages makes site/a.html, and nothing puts pages before index
        trace line 1: pages write site/a.html
        trace line 3: index read site

    Proposed additions (1)
      extend index
        after pages  # trace lines 1, 3

    1 problem in 2 traced steps, with 0 to fix by hand. Discounted 0 private temporary files.
    """)
}

test "a new subfolder changes a listing" {
  declarations = "{packing}; step docs; out dist/doc/index.html"
  trace = "{packing_trace}; docs write dist/doc/index.html"
  expect run_audit(declarations, trace, "--format additions") == proposing("""
    extend pack
      after docs  # trace lines 2, 5
    """)
}

test "a removed file changes a listing" {
  trace = "{packing_trace}; prune delete dist/old.txt"
  expect run_audit("{packing}; step prune", trace, "--format additions") == proposing("""
    extend prune
      after pack  # trace lines 2, 5
    """)
}

test "lookups, ignored files and private temporary files don't race with a listing" {
  trace = """
    {packing_trace}
    check found dist; check write dist/probe.tmp; check delete dist/probe.tmp
    check write dist/build.log; check write ok
    """
  declarations = "{packing}; ignore dist/build.log; step check; out ok"
  expect run_audit(declarations, trace)
    == passing("0 problems in 3 traced steps. Discounted 1 private temporary file.")
}

test "a listing isn't reported if a finding about a file covers the two steps" {
  trace = """
    link write dist/app
    docs read notes.txt; docs write dist/notes.txt
    pack read dist; pack read dist/app; pack read dist/notes.txt; pack write app.tar
    """
  expect run_audit(with_docs, trace, "--problems-only") == failing("""
    Steps that work by luck (1)
      missing-order: pack uses dist/notes.txt, which docs writes, and nothing puts docs before pack
        trace line 3: docs write dist/notes.txt
        trace line 6: pack read dist/notes.txt

    Stale-output risks (1)
      missed-rebuild: pack uses dist/notes.txt, and a change to that wouldn't rebuild pack
        trace line 3: docs write dist/notes.txt
        trace line 6: pack read dist/notes.txt

    Proposed additions (1)
      extend pack
        in dist/notes.txt  # trace lines 3, 6

    2 problems in 3 traced steps, with 0 to fix by hand. Discounted 0 private temporary files.
    """)
}

test "a step that only removes names keeps its place in the trace" {
  expect worded("b delete d/x; a read d; b delete d/y; a read d")
    == ["missing-order: a lists d, where b removes d/x, and nothing puts b before a [1, 2]"]
  expect worded("a read d; b delete d/x; a read d")
    == ["clobbered-read: a lists d, where b removes d/x, and nothing puts a before b [1, 2]"]
  expect worded("a read d; b delete d/x; b write d/p/y; b write d/z")
    == ["missing-order: a lists d, where b makes d/p, and nothing puts b before a [1, 3]"]
}

test "each folder and pair of steps has one finding" {
  expect found(:ordering, "a read d; a read d/p; b write d/x; b write d/p/y; c write d/z")
    == ["missing-order a d [1, 3]", "missing-order a d/p [2, 4]", "missing-order a d [1, 5]"]
  expect found(:ordering, "a read d; a write d/x; b read d; b write d/y")
    == ["missing-order b d [2, 3]"]
  expect found(:ordering, "a read d; a delete d/x; b read d; b write d/y")
    == ["missing-order a d [1, 4]"]
  expect found(:ordering, "a read d; a write d/x").is_empty()
}

test "an old file that a step rewrites and then removes is a name that goes" {
  shown = each("found", "delete")
  expect found(:ordering, "a read d; b {shown} d/t; b write d/t; b delete d/t").size == 1
  expect found(:ordering, "a read d; b missing d/t; b write d/t; b delete d/t").is_empty()
}

test "only a finding about a file within the folder covers its listing" {
  expect found(:ordering, "b write d/p/x; a read d; a read d/p/x")
    == ["missing-order a d/p/x [1, 3]"]
  expect found(:ordering, "a read d; a read d/x; b delete d/x") == ["clobbered-read b d/x [2, 3]"]
  expect found(:ordering, "b write d/t; a read d; a read d/t; b delete d/t")
    == ["lost-read a d/t [1, 3, 4]"]
  expect found(:ordering, "b write d/x; b write dx; a read d; a read dx")
    == ["missing-order a d [1, 3]", "missing-order a dx [2, 4]"]
}

test "a listing counts though another step removed the folder earlier" {
  declarations = """
    root /w
    step clean
    step docs; after clean; out dist/notes.txt
    step pack; after clean; in dist; out app.tar
    """
  trace = """
    clean read dist; clean delete dist
    docs write dist/notes.txt
    pack read dist; pack write app.tar
    """
  expect run_audit(declarations, trace) == failing("""
    Steps that work by luck (1)
      missing-order: pack lists dist, where docs makes dist/notes.txt, and nothing puts docs before pack
        trace line 3: docs write dist/notes.txt
        trace line 4: pack read dist

    Proposed additions (1)
      extend pack
        after docs  # trace lines 3, 4

    1 problem in 3 traced steps, with 0 to fix by hand. Discounted 0 private temporary files.
    """)
}

test "a folder has to be listed before another step removes it" {
  declarations = """
    root /w
    step docs; out stage/n.txt
    step pack; after docs; in stage; out index.txt
    step tidy; after docs
    """
  trace = "docs write stage/n.txt; pack read stage; pack write index.txt; tidy delete stage"
  expect run_audit(declarations, trace, "--format additions") == proposing("""
    extend tidy
      after pack  # trace lines 2, 4
    """)
}

test "a listing races with the removal of its folder, even if no name in it is known" {
  events = "a delete {each("d", "d/p")}; b write d/p/x; c read d/p"
  expect worded(events, "extend b; after a c")
    == ["missing-order: c lists d/p, which a removes, and nothing puts a before c [1, 3]"]
  expect worded("a write d/t; a delete d/t; b read d; c delete d")
    == ["clobbered-read: b lists d, which c removes, and nothing puts b before c [3, 4]"]
  expect worded("a write d/x; b read d; c delete d", "extend b; after a; extend c; after a")
    == ["clobbered-read: b lists d, where c removes d/x, and nothing puts b before c [2, 3]"]
}

test "listing a folder that the build removes still needs no `in`" {
  expect found(:stale, "a delete d; b write d/x; c read d").is_empty()
}
