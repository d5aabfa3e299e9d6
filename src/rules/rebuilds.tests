// Which changes have to rebuild a step.
import server/scenarios
import ../commands { passing, proposing, run_audit }
import ./audits { audit_of, found }

with scenarios

test "an undeclared source is a stale risk, unless a change to it arrives another way" {
  expect found(:stale, "b read h") == ["missed-rebuild b h [1]"]
  expect found(:stale, "b found h") == ["missed-rebuild b h [1]"]
  expect found(:stale, "b read h", "extend a; in h; extend b; after a")
    == ["missed-rebuild b h [1]"]

  chained = "extend a; in h; out a.o; extend b; in a.o"
  expect found(:stale, "b read h", chained).is_empty()
  expect found(:harmless, "b read h", chained) == ["covered-input b h [1]"]
}

test "`after` orders a generated file's reader, but doesn't rebuild it" {
  events = "a write f; b read f"
  expect found(:ordering, events, "extend b; after a").is_empty()
  expect found(:stale, events, "extend b; after a") == ["missed-rebuild b f [1, 2]"]
  expect found(:harmless, events, "extend b; after a").is_empty()
  expect found(:stale, events, "extend b; after a; in f").is_empty()
  expect found(:harmless, events, "extend a; out stamp; extend b; in stamp")
    == ["extra-output a f [1]", "covered-input b f [1, 2]"]
}

test "a step that declares a generated file only covers for others if it waits for the writer" {
  extra = "extend b; in f; out b.o; extend c; in b.o; after a"
  expect found(:stale, "a write f; c read f", extra) == ["missed-rebuild c f [1, 2]"]
  expect found(:stale, "a write f; c read f", extra + "; extend b; after a").is_empty()
}

test "a failed lookup is only a warning, and declaring the file settles it" {
  expect found(:warning, "a missing h") == ["failed-lookup a h [1]"]
  expect not audit_of("a missing h").has_problems()
  expect audit_of("a missing h", "extend a; in h").findings.is_empty()
}

test "declaring a folder covers its listing, and raises nothing new" {
  expect found(:stale, "a read d; b found d; a missing d/y; a found d/x", "extend a; in d/x")
    == ["missed-rebuild a d [1]"]
  expect audit_of("a read d; b found d; a read d/x", "extend a; in d d/x").findings.is_empty()
  expect found(:unused, "a write d/x; b read d/x", "extend a; out d; extend b; in d").is_empty()
}

test "an input that reaches its reader through another step is a harmless omission" {
  declarations = "root /w; step gen; in rates.csv; out rates.h; step cc; in rates.h; out fee.o"
  trace = """
    gen read rates.csv; gen write rates.h
    cc read rates.h; cc read rates.csv; cc write fee.o
    """
  expect run_audit(declarations, trace) == passing("""
    Harmless omissions (1)
      covered-input: cc doesn't declare rates.csv, but a change to that reaches it through gen
        trace line 4: cc read rates.csv

    0 problems in 2 traced steps. Discounted 0 private temporary files.
    """)
}

test "a step's paths start at its dir and follow its cd, but an addition's start at the root" {
  declarations = "root /w; step cc; dir src; in src/a.c inc/a.h; out obj/a.o"
  trace = "cc read a.c; cc cd ../inc; cc read a.h; cc read b.h; cc write ../obj/a.o"
  expect run_audit(declarations, trace, "--format additions") == proposing("""
    extend cc
      in inc/b.h  # trace line 4
    """)
}
