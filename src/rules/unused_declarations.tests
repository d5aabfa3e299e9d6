// Declarations that the trace doesn't bear out.
import server/scenarios
import ../commands { passing, run_audit }
import ./audits { audit_of, found }

with scenarios

test "unused declarations are reported for steps that ran" {
  extra = "ignore /usr; extend a; in x y /usr/cc; out p q r /usr/log; extend b; in z; out s"
  expect found(:unused, "a read x; a write p; a write q; a delete q; a cd d", extra)
    == ["unused-output a q [3, 4]", "unused-input a y [1, 5]", "unused-output a r [1, 5]"]
}

test "an output that its step removes again is unused" {
  declarations = "root /w; step pack; out app.tar"
  trace = "pack write app.tar; pack delete app.tar"
  expect run_audit(declarations, trace) == passing("""
    Unused declarations, which are left in place (1)
      unused-output: pack removes its own output app.tar
        trace line 1: pack write app.tar
        trace line 2: pack delete app.tar

    0 problems in 1 traced step. Discounted 0 private temporary files.
    """)
}

test "an unused tree gets one finding" {
  declarations = """
    root /w
    step gen; in rates.csv; out-tree gen
    step cc; in-tree gen src; out-tree obj
    """
  trace = "gen read rates.csv; cc read src/a.c; cc write obj/a.o"
  expect run_audit(declarations, trace) == passing("""
    Unused declarations, which are left in place (2)
      unused-output: from start to end, gen never writes its output gen
        trace line 1: gen read rates.csv
      unused-input: from start to end, cc never touches its input gen, though that does tie it to gen
        trace line 2: cc read src/a.c
        trace line 3: cc write obj/a.o

    0 problems in 2 traced steps. Discounted 0 private temporary files.
    """)
}

test "an in-tree is unused unless its step has an event on a path that it covers" {
  tree = "ignore d/log; extend a; in-tree d d/; except d/old"
  used = each("read d", "found d", "missing d/x/y", "write d/t; a delete d/t", "rename t d/x")
  expect found(:unused, "b write d/x; a {used}", tree).is_empty()

  idle = each("cd d", "read d/log", "read d/old/x", "read d2", "read .")
  expect found(:unused, "b write d/x; a {idle}", tree) == ["unused-input a d [2]"]
}

test "an out-tree is unused unless its step writes or renames to a path that it covers" {
  tree = "ignore d/log; extend a; out-tree d; except d/old"
  used = each("write d/t; a delete d/t", "rename t d/x", "write s/old; a rename s d")
  expect found(:unused, "a {used}", tree).is_empty()
  expect found(:unused, "a write s/t; a delete s/t; a rename s d/s", tree).is_empty()
  expect found(:unused, "a write s/e/x; a rename s d", "extend a; out-tree d/e").is_empty()

  idle =
    each("read d/x", "delete d", "rename d/x y", "write d/log", "write d/old", "rename s d/log")
  expect found(:unused, "b write s/x; a {idle}", tree) == ["unused-output a d [2]"]
}

test "each tree is judged alone, unless it's ignored or its step wasn't traced" {
  expect found(:unused, "a read d/s/x", "extend a; in-tree d d/s d/t") == ["unused-input a d/t [1]"]
  expect found(:unused, "a read d/s/x", "extend a; in-tree d d/s; except d/s")
    == ["unused-input a d [1]"]
  expect found(
    :unused,
    "a cd .",
    "ignore d; extend a; in-tree d; out-tree d/s; extend b; in-tree e",
  ).is_empty()
}

test "renaming a folder uses a tree in it, if a file there is shown while it's away and comes back" {
  tree = "extend a; in-tree d/s"
  expect found(:unused, "a rename d e; b read e/s/x; c rename e/s d/s", tree).is_empty()
  expect found(:unused, "a rename d e; {each("b read e/s/x", "c rename e d")}", tree)
    == ["unused-input a d/s [1]"]
}

test "an empty folder that's been renamed uses a tree when it goes on with the folder above it" {
  emptied = "a write t/x; a delete t/x; a rename t d/s"
  expect found(:unused, "{emptied}; b {each("delete d", "rename d e")}", "extend b; in-tree d/s")
    .is_empty()
  expect found(:unused, "{emptied}; b rename d e; c rename e f", "extend c; out-tree f/s")
    .is_empty()
  expect found(:unused, "{emptied}; b delete d; c delete d", "extend c; in-tree d/s")
    == ["unused-input c d/s [5]"]
}

fn tie_of(extra: Str) -> Text {
  [finding] = audit_of("c cd .", extra).findings else panic("c has one input")
  finding.message.cut_text("does tie it to ").1 else "nobody"
}

test "an unused input names the first declared step that it ties its own to" {
  expect tie_of("extend c; in-tree d; extend b; out d/x; extend a; out-tree d/s") == "a"
  expect tie_of("extend c; in-tree d; except d/s; extend b; out d/x; extend a; out-tree d/s") == "b"
  expect tie_of("extend c; in-tree d/s; extend b; out-tree d") == "b"
  expect tie_of("extend c; in d/x; extend b; out-tree d") == "b"
  expect tie_of("ignore d/x; extend c; in-tree d; out d/x; extend a; out d2") == "nobody"
}
