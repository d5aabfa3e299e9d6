// Moving a file away and back.
import server/scenarios
import ../commands { proposing, run_audit }

with scenarios

test "a source that a step updates while it's away isn't proposed as an output" {
  declarations = "root /w; step hide; step edit; step back; step cc; in cfg"
  trace = """
    hide rename cfg cfg.bak
    edit read cfg.bak; edit write cfg.bak
    back rename cfg.bak cfg
    cc read cfg
    """
  expect run_audit(declarations, trace, "--format additions") == proposing("""
    extend hide
      in cfg  # trace line 1
    extend edit
      in cfg.bak  # trace lines 1, 2
      after hide  # trace lines 1, 2
    extend back
      in cfg.bak  # trace lines 3, 4
      after edit  # trace lines 3, 4
    extend cc
      after back  # trace lines 4, 5
    """)
}
