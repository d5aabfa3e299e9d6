// Declaring whole folders.
import server/scenarios
import ../commands { failing, passing, proposing, refusal, run_audit }
import ./audits { audit_of, found }

with scenarios

test "steps that read and fill whole folders pass" {
  declarations = """
    root /w
    step javac; in-tree src; out-tree build/classes
    step docs; in notes.txt; out build/notes.txt
    step jar; in-tree build/; out app.jar
    """
  trace = """
    javac read src; javac read src/bank/Fee.java; javac missing src/bank/Rate.java
    javac write build/classes/bank/Fee.tmp
    javac rename build/classes/bank/Fee.tmp build/classes/bank/Fee.class
    docs read notes.txt; docs write build/notes.txt
    jar read build; jar read build/classes/bank/Fee.class; jar read build/notes.txt
    jar write app.jar
    """
  expect run_audit(declarations, trace)
    == passing("0 problems in 3 traced steps. Discounted 1 private temporary file.")
}

test "a reader of an out-tree needs its input, but a probe there doesn't" {
  declarations = """
    root /w
    step gen; in rates.csv; out-tree gen
    step fee; in fee.c; out fee.o
    step main; in main.c; out main.o
    """
  trace = """
    gen read rates.csv; gen write gen/rates.h
    fee read fee.c; fee read gen/rates.h; fee write fee.o
    main read main.c; main missing gen/stdio.h; main write main.o
    """
  expect run_audit(declarations, trace) == failing("""
    Steps that work by luck (1)
      missing-order: fee uses gen/rates.h, which gen writes, and nothing puts gen before fee
        trace line 2: gen write gen/rates.h
        trace line 4: fee read gen/rates.h

    Stale-output risks (1)
      missed-rebuild: fee uses gen/rates.h, and a change to that wouldn't rebuild fee
        trace line 2: gen write gen/rates.h
        trace line 4: fee read gen/rates.h

    Lookups that found nothing (1)
      failed-lookup: main looks for gen/stdio.h, and creating that wouldn't rebuild main
        trace line 7: main missing gen/stdio.h

    Proposed additions (1)
      extend fee
        in gen/rates.h  # trace lines 2, 4

    2 problems in 3 traced steps, with 0 to fix by hand. Discounted 0 private temporary files.
    """)
}

test "an except cuts a hole in its step's trees" {
  declarations = """
    root /w
    step api; in builder.c; out-tree build/site/api
    step site; except build build/site/api; in-tree .; out-tree build/site
    step pack; in-tree build/site; out build/site.tar
    """
  trace = """
    api read builder.c; api write build/site/api/index.html
    site read builder.c; site read build/theme.css; site write build/site/index.html
    pack read build/site/index.html; pack read build/site/api/index.html
    pack write build/site.tar
    """
  expect run_audit(declarations, trace) == failing("""
    Stale-output risks (1)
      missed-rebuild: site uses build/theme.css, and a change to that wouldn't rebuild site
        trace line 4: site read build/theme.css

    Proposed additions (1)
      extend site
        in build/theme.css  # trace line 4

    1 problem in 3 traced steps, with 0 to fix by hand. Discounted 0 private temporary files.
    """)
}

test "an added output is left out where an in-tree would make it a cycle" {
  declarations = """
    root /w
    step tool; in-tree src; out tool
    step gen; in tool
    step version
    step cc; in-tree src inc; out a.o
    """
  trace = """
    tool read src/tool.c; tool write tool
    gen read tool; gen write src/rates.h
    version write inc/version.h
    cc read src/rates.h; cc read inc/version.h; cc write a.o
    """
  expect run_audit(declarations, trace, "--format additions") == proposing("""
    extend version
      out inc/version.h  # trace lines 5, 7
    extend cc
      after gen  # trace lines 4, 6
    """)
}

test "an output in another step's out-tree is refused" {
  declarations = "root /w; step docs; out dist/doc/index.html; step site; out-tree dist"
  trace = "docs write dist/doc/index.html; site write dist/index.html"
  expect run_audit(declarations, trace)
    == refusal("steps:3: dist/doc/index.html is already an output of site")
}

test "trees that make a cycle are refused" {
  declarations = """
    root /w
    step gen; in-tree tools; out-tree src/gen
    step cc; in-tree src; out-tree tools/bin
    """
  trace = "gen cd .; cc cd ."
  expect run_audit(declarations, trace)
    == refusal("steps:5: the declarations have a cycle: cc before gen before cc")
}

test "an except that's below no tree of its step is refused" {
  declarations = "root /w; step cc; in-tree src; except src2/old; out a.o; step lint; in-tree src2"
  trace = "cc read src/a.c; cc write a.o"
  expect run_audit(declarations, trace) == refusal("steps:4: src2/old is not below any tree of cc")
}

test "a path in a step's own in-tree is its input, however it's used" {
  verb = each("read", "found", "missing")
  expect audit_of("b {verb} src/x/a.h; b read src", "extend b; in-tree src").findings.is_empty()
  expect found(:stale, "b read src/x/a.h; b read src2", "extend b; in-tree src; except src/x")
    == ["missed-rebuild b src/x/a.h [1]", "missed-rebuild b src2 [2]"]
}

test "an in-tree follows the producers of what it covers, and is rebuilt by them" {
  events = "a write f; b read f; b read d/y"
  tied = "extend a; out d/x; extend b; in-tree d"
  expect not audit_of(events, tied).has_problems()
  expect found(:ordering, events, tied + "; except d/x") == ["missing-order b f [1, 2]"]
  expect found(:harmless, "c read d/y", tied + "; out g; extend c; in g")
    == ["covered-input c d/y [1]"]
}

test "an undeclared write into an in-tree is still a missing ordering" {
  expect found(:ordering, "a write d/x; b read d/x", "extend b; in-tree d")
    == ["missing-order b d/x [1, 2]"]
  expect found(:stale, "a write d/x; b read d/x", "extend b; in-tree d").is_empty()
}

test "a file in an in-tree can still be private or ignored" {
  audit = audit_of("a write d/t; a delete d/t; a write d/log", "ignore d/log; extend a; in-tree d")
  expect audit.findings.is_empty() and audit.private_file_count == 1
}

test "a path in an out-tree is its step's output, whether or not it was written" {
  expect audit_of("a write d/x; b read d/x", "extend a; out-tree d; extend b; in d/x").findings
    .is_empty()
  expect found(:ordering, "b read d/x", "extend a; out-tree d") == ["missing-order b d/x [1]"]
  expect found(:ordering, "b write d/x", "extend a; out-tree d") == ["shared-write b d/x [1]"]
  expect found(:harmless, "a write d/x; a write d/y", "extend a; out-tree d; except d/y")
    == ["extra-output a d/y [2]"]
}

test "a file in another step's out-tree can still be private or ignored" {
  audit = audit_of("b write d/t; b delete d/t; b write d/log", "ignore d/log; extend a; out-tree d")
  expect audit.findings.is_empty() and audit.private_file_count == 1
}

test "an out-tree doesn't count for a path that's only ever missing" {
  tree = "extend a; out-tree d"
  events = "b missing d/x; c missing d/x"
  expect not audit_of(events, tree).has_problems()
  expect found(:warning, events, tree) == ["failed-lookup b d/x [1]", "failed-lookup c d/x [2]"]
  expect found(:ordering, "b missing d/x", tree + "; out d/x") == ["missing-order b d/x [1]"]
  expect found(:ordering, "c delete d; b missing d/x", tree).has("missing-order b d/x [1, 2]")
}

test "an out-tree counts as soon as any line shows the path to be there" {
  shows = each("found d/x", "read d/x", "write d/x", "delete d/x/y", "rename empty d/x")
  events = "a found empty/f; a delete empty/f; b missing d/x; a {shows}"
  expect found(:stale, events, "extend a; out-tree d")
    .any(text => { text.starts_with("missed-rebuild b d/x ") })
}

test "an empty folder that goes along with its parent is shown at its new path" {
  events = "a write t/x; a delete t/x; a rename t e/s; b missing d/s; a rename e d"
  expect found(:ordering, events, "extend c; out-tree d/s").has("missing-order b d/s [4]")
}
