// Old removals that are declared to follow a folder's replacement.
import server/scenarios
import ../commands { passing, run_audit }

with scenarios

test "a late removal loses no read if a later step writes the file again" {
  declarations = """
    root /w
    step restore; in cache
    step clean; after restore
    step fill; after clean; out vendor/lib.h
    step cc; in vendor/lib.h
    """
  trace = """
    clean delete vendor/lib.h; clean delete vendor
    restore rename cache vendor
    fill write vendor/lib.h
    cc read vendor/lib.h
    """
  expect run_audit(declarations, trace, "--problems-only")
    == passing("0 problems in 4 traced steps. Discounted 0 private temporary files.")
}
