// Removing a folder.
import server/scenarios
import ../commands { failing, run_audit }

with scenarios

test "a lookup in a removed folder is both a problem and a warning" {
  declarations = "root /w; step clean; step cc"
  trace = "clean delete out; cc missing out/stamp"
  expect run_audit(declarations, trace) == failing("""
    Steps that work by luck (1)
      missing-order: cc looks for out/stamp, which clean removes, and nothing puts clean before cc
        trace line 1: clean delete out
        trace line 2: cc missing out/stamp

    Lookups that found nothing (1)
      failed-lookup: cc looks for out/stamp, and creating that wouldn't rebuild cc
        trace line 2: cc missing out/stamp

    Proposed additions (1)
      extend cc
        after clean  # trace lines 1, 2

    1 problem in 2 traced steps, with 0 to fix by hand. Discounted 0 private temporary files.
    """)
}
