// Which changes have to rebuild a step.
import server/scenarios
import ../commands { passing, proposing, run_audit }

with scenarios

test "an input that reaches its reader through another step is a harmless omission" {
  declarations = "root /w; step gen; in rates.csv; out rates.h; step cc; in rates.h; out fee.o"
  trace = """
    gen read rates.csv; gen write rates.h
    cc read rates.h; cc read rates.csv; cc write fee.o
    """
  expect run_audit(declarations, trace) == passing("""
    Harmless omissions (1)
      covered-input: cc doesn't declare rates.csv, but a change to that reaches it through gen
        trace line 4: cc read rates.csv

    0 problems in 2 traced steps. Discounted 0 private temporary files.
    """)
}

test "a step's paths start at its dir and follow its cd, but an addition's start at the root" {
  declarations = "root /w; step cc; dir src; in src/a.c inc/a.h; out obj/a.o"
  trace = "cc read a.c; cc cd ../inc; cc read a.h; cc read b.h; cc write ../obj/a.o"
  expect run_audit(declarations, trace, "--format additions") == proposing("""
    extend cc
      in inc/b.h  # trace line 4
    """)
}
