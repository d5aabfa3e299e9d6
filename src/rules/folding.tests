// Folding the additions into trees, with --fold.
import server/scenarios
import ../commands { proposing, run_audit }

with scenarios

test "--fold leaves a folder alone if a later step has an output in it" {
  declarations = "root /w; step cc; out a.o; step doc; in a.o; out inc/index"
  trace = """
    cc read inc/a.h; cc read inc/b.h; cc read lib/a.h; cc read lib/b.h; cc write a.o
    doc read a.o; doc write inc/index
    """
  expect run_audit(declarations, trace, "--format additions --fold 2") == proposing("""
    extend cc
      in inc/a.h  # trace line 1
      in inc/b.h  # trace line 2
      in-tree lib  # trace line 3
    """)
}
