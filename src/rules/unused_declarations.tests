// Declarations that the trace doesn't bear out.
import server/scenarios
import ../commands { passing, run_audit }

with scenarios

test "an output that its step removes again is unused" {
  declarations = "root /w; step pack; out app.tar"
  trace = "pack write app.tar; pack delete app.tar"
  expect run_audit(declarations, trace) == passing("""
    Unused declarations, which are left in place (1)
      unused-output: pack removes its own output app.tar
        trace line 1: pack write app.tar
        trace line 2: pack delete app.tar

    0 problems in 1 traced step. Discounted 0 private temporary files.
    """)
}
