// Which steps have to be ordered because they use one file.
import server/scenarios
import ../commands { failing, run_audit }

with scenarios

test "a read of another step's short-lived file is lost, and gets no addition" {
  declarations = "root /w; step gen; step cc"
  trace = "gen write t.h; cc read t.h; gen delete t.h"
  expect run_audit(declarations, trace) == failing("""
    Steps that work by luck (1)
      lost-read: cc uses t.h, which is gone once gen has run
        trace line 1: gen write t.h
        trace line 2: cc read t.h
        trace line 3: gen delete t.h
        The additions don't fix this. Fix it by hand.

    1 problem in 2 traced steps, with 1 to fix by hand. Discounted 0 private temporary files.
    """)
}
