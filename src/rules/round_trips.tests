// Moving a file away and back.
import server/scenarios { CommandResult }
import ../commands { passing, proposing, run_audit }
import ./audits { audit_of, found }

with scenarios

test "a source whose folder is renamed away and back isn't proposed as an output" {
  declarations = "root /w; step pack; step cc; in src/main.c"
  trace = "pack rename src app; pack read app/main.c; pack rename app src; cc read src/main.c"
  expect run_audit(declarations, trace, "--format additions") == proposing("""
    extend pack
      in src/main.c  # trace line 1
    extend cc
      after pack  # trace lines 1, 3, 4
    """)
}

test "steps that put a file away and back can be declared" {
  declarations = """
    root /w
    step hide; in cfg; out cfg.bak
    step restore; in cfg.bak
    step cc; in cfg; after restore
    """
  trace = "hide rename cfg cfg.bak; restore rename cfg.bak cfg; cc read cfg"
  expect run_audit(declarations, trace, "--problems-only")
    == passing("0 problems in 3 traced steps. Discounted 0 private temporary files.")
}

test "a source that a step updates while it's away isn't proposed as an output" {
  declarations = "root /w; step hide; step edit; step back; step cc; in cfg"
  trace = """
    hide rename cfg cfg.bak
    edit read cfg.bak; edit write cfg.bak
    back rename cfg.bak cfg
    cc read cfg
    """
  expect run_audit(declarations, trace, "--format additions") == proposing("""
    extend hide
      in cfg  # trace line 1
    extend edit
      in cfg.bak  # trace lines 1, 2
      after hide  # trace lines 1, 2
    extend back
      in cfg.bak  # trace lines 3, 4
      after edit  # trace lines 3, 4
    extend cc
      after back  # trace lines 4, 5
    """)
}

test "a later step may write a file at the name that a folder had while away" {
  declarations = """
    root /w
    step pack; in src/main.c; out src.tar
    step link; after pack; in src/main.c; out app
    """
  trace = """
    pack rename src app; pack read app/main.c; pack write src.tar; pack rename app src
    link read src/main.c; link write app
    """
  expect run_audit(declarations, trace, "--format additions") == CommandResult {}
}

test "a folder that's put back in a temp folder isn't a private file" {
  events = "a rename d e; a rename e d; a read d/x"
  expect not audit_of(events, "temp d; extend a; in d/x").has_problems()
  expect audit_of(events, "temp d; ignore e").private_file_count == 0
}

test "a file isn't taken to have been in an empty folder that once had its folder's path" {
  gone = each("delete e", "rename e old")
  events = "a write d/s/t; a delete d/s/t; b rename d e; c {gone}; c rename f e; c read e/s/x; c rename e d"
  expect not found(:stale, events).any(text => text.starts_with("missed-rebuild b d/s/x"))
}
