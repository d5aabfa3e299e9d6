import ./helpers { lines_of }
import ./rules/audits { audit_of, found, worded }

test "unused declarations are reported for steps that ran" {
  extra = "ignore /usr; extend a; in x y /usr/cc; out p q r /usr/log; extend b; in z; out s"
  expect found(:unused, "a read x; a write p; a write q; a delete q; a cd d", extra)
    == ["unused-output a q [3, 4]", "unused-input a y [1, 5]", "unused-output a r [1, 5]"]
}

test "a path in a step's own in-tree is its input, however it's used" {
  verb = each("read", "found", "missing")
  expect audit_of("b {verb} src/x/a.h; b read src", "extend b; in-tree src").findings.is_empty()
  expect found(:stale, "b read src/x/a.h; b read src2", "extend b; in-tree src; except src/x")
    == ["missed-rebuild b src/x/a.h [1]", "missed-rebuild b src2 [2]"]
}

test "an in-tree follows the producers of what it covers, and is rebuilt by them" {
  events = "a write f; b read f; b read d/y"
  tied = "extend a; out d/x; extend b; in-tree d"
  expect not audit_of(events, tied).has_problems()
  expect found(:ordering, events, tied + "; except d/x") == ["missing-order b f [1, 2]"]
  expect found(:harmless, "c read d/y", tied + "; out g; extend c; in g")
    == ["covered-input c d/y [1]"]
}

test "an undeclared write into an in-tree is still a missing ordering" {
  expect found(:ordering, "a write d/x; b read d/x", "extend b; in-tree d")
    == ["missing-order b d/x [1, 2]"]
  expect found(:stale, "a write d/x; b read d/x", "extend b; in-tree d").is_empty()
}

test "a file in an in-tree can still be private or ignored" {
  audit = audit_of("a write d/t; a delete d/t; a write d/log", "ignore d/log; extend a; in-tree d")
  expect audit.findings.is_empty() and audit.private_file_count == 1
}

test "a path in an out-tree is its step's output, whether or not it was written" {
  expect audit_of("a write d/x; b read d/x", "extend a; out-tree d; extend b; in d/x").findings
    .is_empty()
  expect found(:ordering, "b read d/x", "extend a; out-tree d") == ["missing-order b d/x [1]"]
  expect found(:ordering, "b write d/x", "extend a; out-tree d") == ["shared-write b d/x [1]"]
  expect found(:harmless, "a write d/x; a write d/y", "extend a; out-tree d; except d/y")
    == ["extra-output a d/y [2]"]
}

test "a file in another step's out-tree can still be private or ignored" {
  audit = audit_of("b write d/t; b delete d/t; b write d/log", "ignore d/log; extend a; out-tree d")
  expect audit.findings.is_empty() and audit.private_file_count == 1
}

test "an out-tree doesn't count for a path that's only ever missing" {
  tree = "extend a; out-tree d"
  events = "b missing d/x; c missing d/x"
  expect not audit_of(events, tree).has_problems()
  expect found(:warning, events, tree) == ["failed-lookup b d/x [1]", "failed-lookup c d/x [2]"]
  expect found(:ordering, "b missing d/x", tree + "; out d/x") == ["missing-order b d/x [1]"]
  expect found(:ordering, "c delete d; b missing d/x", tree).has("missing-order b d/x [1, 2]")
}

test "it counts as soon as any line shows the path to be there" {
  shows = each("found d/x", "read d/x", "write d/x", "delete d/x/y", "rename empty d/x")
  events = "a found empty/f; a delete empty/f; b missing d/x; a {shows}"
  expect found(:stale, events, "extend a; out-tree d")
    .any(text => { text.starts_with("missed-rebuild b d/x ") })
}

test "an in-tree is unused unless its step has an event on a path that it covers" {
  tree = "ignore d/log; extend a; in-tree d d/; except d/old"
  used = each("read d", "found d", "missing d/x/y", "write d/t; a delete d/t", "rename t d/x")
  expect found(:unused, "b write d/x; a {used}", tree).is_empty()

  idle = each("cd d", "read d/log", "read d/old/x", "read d2", "read .")
  expect found(:unused, "b write d/x; a {idle}", tree) == ["unused-input a d [2]"]
}

test "an out-tree is unused unless its step writes or renames to a path that it covers" {
  tree = "ignore d/log; extend a; out-tree d; except d/old"
  used = each("write d/t; a delete d/t", "rename t d/x", "write s/old; a rename s d")
  expect found(:unused, "a {used}", tree).is_empty()
  expect found(:unused, "a write s/t; a delete s/t; a rename s d/s", tree).is_empty()
  expect found(:unused, "a write s/e/x; a rename s d", "extend a; out-tree d/e").is_empty()

  idle =
    each("read d/x", "delete d", "rename d/x y", "write d/log", "write d/old", "rename s d/log")
  expect found(:unused, "b write s/x; a {idle}", tree) == ["unused-output a d [2]"]
}

test "each tree is judged alone, unless it's ignored or its step wasn't traced" {
  expect found(:unused, "a read d/s/x", "extend a; in-tree d d/s d/t") == ["unused-input a d/t [1]"]
  expect found(:unused, "a read d/s/x", "extend a; in-tree d d/s; except d/s")
    == ["unused-input a d [1]"]
  expect found(
    :unused,
    "a cd .",
    "ignore d; extend a; in-tree d; out-tree d/s; extend b; in-tree e",
  ).is_empty()
}

fn tie_of(extra: Str) -> Text {
  [finding] = audit_of("c cd .", extra).findings else panic("c has one input")
  finding.message.cut_text("does tie it to ").1 else "nobody"
}

test "an unused input names the first declared step that it ties its own to" {
  expect tie_of("extend c; in-tree d; extend b; out d/x; extend a; out-tree d/s") == "a"
  expect tie_of("extend c; in-tree d; except d/s; extend b; out d/x; extend a; out-tree d/s") == "b"
  expect tie_of("extend c; in-tree d/s; extend b; out-tree d") == "b"
  expect tie_of("extend c; in d/x; extend b; out-tree d") == "b"
  expect tie_of("ignore d/x; extend c; in-tree d; out d/x; extend a; out d2") == "nobody"
}

test "removing an ignored folder above the root still takes what's in the root" {
  events = "a delete /u; b write t/x; b delete t/x; b rename t d; c read /"
  audit = run(lines_of("root /u/w; ignore /u; step a; step b; step c; in /"), lines_of(events))
  expect audit.findings.map(finding => finding.message)
    == ["a and b both change d, and nothing puts a before b"]
}

test "renaming a folder uses a tree in it, if a file there is shown while it's away and comes back" {
  tree = "extend a; in-tree d/s"
  expect found(:unused, "a rename d e; b read e/s/x; c rename e/s d/s", tree).is_empty()
  expect found(:unused, "a rename d e; {each("b read e/s/x", "c rename e d")}", tree)
    == ["unused-input a d/s [1]"]
}

test "an empty folder that's been renamed uses a tree when it goes on with the folder above it" {
  emptied = "a write t/x; a delete t/x; a rename t d/s"
  expect found(:unused, "{emptied}; b {each("delete d", "rename d e")}", "extend b; in-tree d/s")
    .is_empty()
  expect found(:unused, "{emptied}; b rename d e; c rename e f", "extend c; out-tree f/s")
    .is_empty()
  expect found(:unused, "{emptied}; b delete d; c delete d", "extend c; in-tree d/s")
    == ["unused-input c d/s [5]"]
}

test "an empty folder that goes along with its parent is shown at its new path" {
  events = "a write t/x; a delete t/x; a rename t e/s; b missing d/s; a rename e d"
  expect found(:ordering, events, "extend c; out-tree d/s").has("missing-order b d/s [4]")
}
