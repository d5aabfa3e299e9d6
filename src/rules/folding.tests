// Folding the additions into trees, with --fold.
import server/scenarios { CommandResult }
import ../audit
import ../commands { failing, passing, proposing, run_audit }
import ../folding { Threshold }
import ../helpers { check_fixes, lines_of }
import ../report

with scenarios

// The additions with `--fold 2`, for the steps a to d, which `extra` has more declarations for. It
// also takes them, and checks that they're accepted and fix what they say they fix.
fn folded(events: Str, extra: Str = "") -> List<Text> {
  declared = lines_of("root /home/w; step a; step b; step c; step d; {extra}")
  audited = audit.run(declared, lines_of(events), Threshold { count: 2 })
  added = report.as_additions(audited).lines().map(line => "{line}")
  check_fixes(audited, audit.run(declared + added, lines_of(events)))
  audited.additions
    .map(addition => {
      (keyword, value) = audited.build.spell(addition.declaration)
      "{audited.build.show_step(addition.declaration.step())} {keyword} {value}"
    })
    .sorted()
}

const two_headers = "a read inc/x; a read inc/y"
const one_header = "root /w; step cc; out main.o"
const one_header_trace = "cc read inc/a.h; cc write main.o"

test "--fold replaces enough inputs in one folder with a tree, and counts what's left" {
  declarations = "root /w; step cc; in main.c; out main.o"
  trace = """
    cc read main.c; cc read lib/x.h; cc read inc/a.h; cc read inc/b.h; cc read lib/y.h
    cc read inc/c.h; cc write main.o
    """
  expect run_audit(declarations, trace, "--fold 3") == failing("""
    Stale-output risks (5)
      missed-rebuild: cc uses lib/x.h, and a change to that wouldn't rebuild cc
        trace line 2: cc read lib/x.h
      missed-rebuild: cc uses inc/a.h, and a change to that wouldn't rebuild cc
        trace line 3: cc read inc/a.h
      missed-rebuild: cc uses inc/b.h, and a change to that wouldn't rebuild cc
        trace line 4: cc read inc/b.h
      missed-rebuild: cc uses lib/y.h, and a change to that wouldn't rebuild cc
        trace line 5: cc read lib/y.h
      missed-rebuild: cc uses inc/c.h, and a change to that wouldn't rebuild cc
        trace line 6: cc read inc/c.h

    Proposed additions (3)
      extend cc
        in lib/x.h  # trace line 2
        in-tree inc  # trace line 3
        in lib/y.h  # trace line 5

    5 problems in 1 traced step, with 0 to fix by hand. Discounted 0 private temporary files.
    """)
}

test "--fold counts each step's proposed inputs on its own" {
  declarations = "root /w; step fee; in inc/a.h; out fee.o; step main; out main.o"
  trace = """
    fee read inc/a.h; fee read inc/b.h; fee read inc/c.h; fee read inc/sys/d.h; fee write fee.o
    main read inc/a.h; main read inc/b.h; main read inc/c.h; main write main.o
    """
  expect run_audit(declarations, trace, "--fold 3 --format additions") == proposing("""
    extend fee
      in inc/b.h  # trace line 2
      in inc/c.h  # trace line 3
      in inc/sys/d.h  # trace line 4
    extend main
      in-tree inc  # trace line 6
    """)
}

test "a folded tree replaces its folder and all that's deeper" {
  declarations = "root /w; step pack; out sdk.tar"
  trace = """
    pack read inc/sys/a.h; pack read inc/sys/b.h; pack read include/z.h; pack read inc
    pack read inc/c.h; pack read inc/net/deep/e.h; pack read inc/d.h; pack write sdk.tar
    """
  expect run_audit(declarations, trace, "--format additions --fold 2") == proposing("""
    extend pack
      in-tree inc  # trace line 1
      in include/z.h  # trace line 3
    """)
}

test "--fold goes by resolved paths, and never folds the root or above" {
  declarations = """
    root /home/w; link inc "third party/v2"
    step cc; dir src; out main.o
    """
  trace = """
    cc read ../a.cfg; cc read ../b.cfg; cc read /home/x.cfg; cc read /home/y.cfg
    cc read ../inc/a.h; cc read "/home/w/third party/v2/b.h"; cc read /opt/sdk/c.h
    cc read /opt/sdk/d.h; cc write ../main.o
    """
  expect run_audit(declarations, trace, "--fold 2 --format additions") == proposing("""
    extend cc
      in a.cfg  # trace line 1
      in b.cfg  # trace line 2
      in /home/x.cfg  # trace line 3
      in /home/y.cfg  # trace line 4
      in-tree 'third party/v2'  # trace line 5
      in-tree /opt/sdk  # trace line 7
    """)
}

test "--fold leaves the added outputs and orderings alone" {
  declarations = """
    root /w
    step clean
    step rates; in rates.csv
    step fees; in fees.csv; out gen/fees.h
    step cc; in main.c; out main.o
    """
  trace = """
    clean delete main.o
    rates read rates.csv; rates write gen/rates.h
    fees read fees.csv; fees write gen/fees.h
    cc read main.c; cc read gen/rates.h; cc read gen/fees.h; cc write main.o
    """
  expect run_audit(declarations, trace, "--fold 2 --format additions") == proposing("""
    extend rates
      out gen/rates.h  # trace lines 3, 7
    extend cc
      in-tree gen  # trace lines 5, 8
      after clean  # trace lines 1, 9
    """)
}

test "JSON has the folded additions" {
  declarations = "root /w; step cc; in main.c; out main.o"
  trace = "cc read main.c; cc missing inc/x.h; cc read inc/a.h; cc read inc/b.h; cc write main.o"
  expected = `{"findings":[{"kind":"missed-rebuild","is_problem":true,"needs_manual_fix":false,`
    + `"step":"cc","file":"inc/a.h",`
    + `"message":"cc uses inc/a.h, and a change to that wouldn't rebuild cc",`
    + `"trace_lines":[3]},{"kind":"missed-rebuild","is_problem":true,"needs_manual_fix":false,`
    + `"step":"cc","file":"inc/b.h",`
    + `"message":"cc uses inc/b.h, and a change to that wouldn't rebuild cc",`
    + `"trace_lines":[4]}],"additions":[{"step":"cc","keyword":"in-tree","value":"inc",`
    + `"trace_lines":[3]}],"untraced_steps":[],"private_temporary_files":0}`
  expect run_audit(declarations, trace, "--fold 2 --format json --problems-only --all-steps")
    == CommandResult { exit_code: 1, stdout: expected + "\n" }
}

test "--fold changes nothing in a sound build" {
  declarations = "root /w; step cc; in inc/a.h inc/b.h; out main.o"
  trace = "cc read inc/a.h; cc read inc/b.h; cc write main.o"
  expect run_audit(declarations, trace, "--fold 2")
    == passing("0 problems in 1 traced step. Discounted 0 private temporary files.")
}

test "--fold leaves a folder alone if a later step has an output in it" {
  declarations = "root /w; step cc; out a.o; step doc; in a.o; out inc/index"
  trace = """
    cc read inc/a.h; cc read inc/b.h; cc read lib/a.h; cc read lib/b.h; cc write a.o
    doc read a.o; doc write inc/index
    """
  expect run_audit(declarations, trace, "--format additions --fold 2") == proposing("""
    extend cc
      in inc/a.h  # trace line 1
      in inc/b.h  # trace line 2
      in-tree lib  # trace line 3
    """)
}

test "--fold refuses anything but a whole number, 2 or more" {
  value = each("1", "0", "-2", "2.5", "2x", "two", "''", "", "-99999999999999999999")
  ran = run_audit(one_header, one_header_trace, "--fold {value}")
  expect ran.exit_code == 2 and ran.stdout == "" and ran.stderr.contains("--fold")
}

test "--fold has no upper limit" {
  expect run_audit(one_header, one_header_trace, "--fold 99999999999999999999")
    == run_audit(one_header, one_header_trace)
}

test "only one step's proposed inputs that are directly in a folder count" {
  expect folded(two_headers) == ["a in-tree inc"]
  expect folded(two_headers, "extend a; in inc/x") == ["a in inc/y"]
  expect folded("a read inc/x; b read inc/y") == ["a in inc/x", "b in inc/y"]
  expect folded("a read inc/x; a read inc/sys/y") == ["a in inc/sys/y", "a in inc/x"]
  expect folded("a read inc/x; a read inc") == ["a in inc", "a in inc/x"]
  expect folded("a read inc/s/x; a read inc/s/y; a read inc/t/x; a read inc/t/y")
    == ["a in-tree inc/s", "a in-tree inc/t"]
}

test "the root and the folders above it are never folded, but one beside it is" {
  folder = each("/home/w/", "/home/", "/")
  expect folded("a read {folder}x; a read {folder}y").size == 2
  expect folded("a read /home/ww/x; a read /home/ww/y") == ["a in-tree /home/ww"]
  expect folded("a read /ho/x; a read /ho/y") == ["a in-tree /ho"]
}

test "a step's own outputs, and those of earlier steps, don't stop a fold" {
  expect folded(two_headers, "extend a; out inc/z") == ["a in-tree inc"]
  expect folded(two_headers, "extend a; after b; extend b; out inc/z") == ["a in-tree inc"]
}

test "a folder with a later step's output isn't folded" {
  output = each("out inc/z", "out inc/deep/z", "out inc", "out-tree inc/deep")
  expect folded(two_headers, "extend b; after a; extend c; after b; {output}")
    == ["a in inc/x", "a in inc/y"]
}

test "nor is one in a later step's out-tree, unless that has a hole there" {
  events = "a read /sdk/inc/x; a read /sdk/inc/y"
  later = "extend b; after a; out-tree /sdk; except"
  expect folded(events, "{later} /sdk/inc/x /sdk/inc/y") == ["a in /sdk/inc/x", "a in /sdk/inc/y"]
  expect folded(events, "{later} /sdk/inc") == ["a in-tree /sdk/inc"]
}

test "the other additions count towards a cycle" {
  expect folded("{two_headers}; a write o; b read o; b write inc/z; c read inc/z")
    == ["a in inc/x", "a in inc/y", "a out o", "b in o", "b out inc/z", "c in inc/z"]
}

test "a folder inside one that can't be folded still can" {
  expect folded("{two_headers}; a read inc/s/x; a read inc/s/y", "extend b; after a; out inc/z")
    == ["a in inc/x", "a in inc/y", "a in-tree inc/s"]
}

test "an input that an except cuts out of the tree keeps its line, and doesn't count" {
  cut = "extend a; in-tree .; except inc inc/x inc/old"
  expect folded(two_headers, cut) == ["a in inc/x", "a in inc/y"]
  expect folded("{two_headers}; a read inc/z; a read inc/old/x", cut)
    == ["a in inc/old/x", "a in inc/x", "a in-tree inc"]
  expect folded("a read inc/y; a read inc/z; a read inc/old/x; a read inc/old/y", cut)
    == ["a in-tree inc", "a in-tree inc/old"]
  expect folded(two_headers, "extend a; in-tree inc; except inc/x inc/y")
    == ["a in inc/x", "a in inc/y"]
}

test "a later step's output is no obstacle to the step that has an except for it" {
  expect folded(
    "{two_headers}; b read inc/x; b read inc/y",
    "extend a; in-tree .; except inc inc/gen; extend c; after a b; out inc/gen/z",
  ) == ["a in-tree inc", "b in inc/x", "b in inc/y"]
}

test "a folder is folded even if that puts its step after an unrelated one" {
  step = each("a", "b", "c")
  output = each("out inc/z", "out-tree inc/deep")
  expect folded("{step} read inc/x; {step} read inc/y", "extend b; {output}")
    == ["{step} in-tree inc"]
}

test "of trees that only make a cycle together, all but one are kept" {
  events = "c read pa/x; c read pa/y; b read pc/x; b read pc/y; a read pb/x; a read pb/y"
  expect folded(events, "extend a; out pa/o; extend b; out pb/o; extend c; out pc/o")
    == ["a in-tree pb", "b in-tree pc", "c in pa/x", "c in pa/y"]
}

test "such a cycle may go through other steps" {
  expect folded(
    "a read p/x; a read p/y; c read q/x; c read q/y",
    "extend b; after c; out p/o; extend d; after a; out q/o",
  ) == ["a in-tree p", "c in q/x", "c in q/y"]
}

test "only one of the steps that write into a folder can have its tree" {
  expect folded(
    "{two_headers}; b read inc/x; b read inc/y; c read inc/x; c read inc/y",
    "extend a; out inc/a.o; extend b; out inc/b.o",
  ) == ["a in-tree inc", "b in inc/x", "b in inc/y", "c in-tree inc"]
}

// Once b follows a, which deletes f, an earlier run of b no longer explains the f that c finds.
test "a tree isn't proposed if its ordering would bring back a fixed problem" {
  declared =
    "step e; extend a; out inc/z; extend b; after c; out f; extend c; out g; extend d; after e"
  events = "c found f; a read g; e write f; a delete f; d write g; e write g"
  more = "b read inc/x; b read inc/y; b read lib/x; b read lib/y"
  expect folded("{events}; {more}", declared).filter(line => line.starts_with("b "))
    == ["b in inc/x", "b in inc/y", "b in-tree lib"]
}
