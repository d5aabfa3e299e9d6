// An `ignore` or a `temp` above the root.
import server/scenarios
import ../audit
import ../commands { failing, run_audit }
import ../helpers { lines_of }

with scenarios

test "an ignore above the root leaves the root out" {
  declarations = "root /usr/src/app; ignore /usr vendor; step gen; step cc"
  trace = """
    gen write x.h
    cc read /usr/include/stdio.h; cc read /usr/src/app2/y.h; cc read vendor/z.h; cc read x.h
    """
  expect run_audit(declarations, trace) == failing("""
    Steps that work by luck (1)
      missing-order: cc uses x.h, which gen writes, and nothing puts gen before cc
        trace line 1: gen write x.h
        trace line 5: cc read x.h

    Stale-output risks (1)
      missed-rebuild: cc uses x.h, and a change to that wouldn't rebuild cc
        trace line 1: gen write x.h
        trace line 5: cc read x.h

    Proposed additions (2)
      extend gen
        out x.h  # trace lines 1, 5
      extend cc
        in x.h  # trace lines 1, 5

    2 problems in 2 traced steps, with 0 to fix by hand. Discounted 0 private temporary files.
    """)
}

test "a temp folder above the root leaves the root out" {
  declarations = "root /tmp/app; temp /tmp; step doc; step pack; in dist"
  trace = "doc write dist/a.html; doc write /tmp/scratch; pack read dist"
  expect run_audit(declarations, trace) == failing("""
    Steps that work by luck (1)
      missing-order: pack lists dist, where doc makes dist/a.html, and nothing puts doc before pack
        trace line 1: doc write dist/a.html
        trace line 3: pack read dist

    Harmless omissions (1)
      extra-output: doc doesn't declare that it writes dist/a.html, but that puts no traced step at risk
        trace line 1: doc write dist/a.html

    Proposed additions (1)
      extend pack
        after doc  # trace lines 1, 3

    1 problem in 2 traced steps, with 0 to fix by hand. Discounted 1 private temporary file.
    """)
}

test "removing an ignored folder above the root still takes what's in the root" {
  events = "a delete /u; b write t/x; b delete t/x; b rename t d; c read /"
  audited =
    audit.run(lines_of("root /u/w; ignore /u; step a; step b; step c; in /"), lines_of(events))
  expect audited.findings.map(finding => finding.message)
    == ["a and b both change d, and nothing puts a before b"]
}
