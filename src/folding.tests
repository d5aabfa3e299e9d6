import ./audit
import ./helpers { check_fixes, lines_of }
import ./report

// The additions with `--fold 2`, for the steps a to d, which `extra` has more declarations for. It
// also takes them, and checks that they're accepted and fix what they say they fix.
fn folded(events: Str, extra: Str = "") -> List<Text> {
  declared = lines_of("root /home/w; step a; step b; step c; step d; {extra}")
  audited = audit.run(declared, lines_of(events), Threshold { count: 2 })
  added = report.as_additions(audited).lines().map(line => "{line}")
  check_fixes(audited, audit.run(declared + added, lines_of(events)))
  audited.additions
    .map(addition => {
      (keyword, value) = audited.build.spell(addition.declaration)
      "{audited.build.show_step(addition.declaration.step())} {keyword} {value}"
    })
    .sorted()
}

const two_headers = "a read inc/x; a read inc/y"

test "only one step's proposed inputs that are directly in a folder count" {
  expect folded(two_headers) == ["a in-tree inc"]
  expect folded(two_headers, "extend a; in inc/x") == ["a in inc/y"]
  expect folded("a read inc/x; b read inc/y") == ["a in inc/x", "b in inc/y"]
  expect folded("a read inc/x; a read inc/sys/y") == ["a in inc/sys/y", "a in inc/x"]
  expect folded("a read inc/x; a read inc") == ["a in inc", "a in inc/x"]
  expect folded("a read inc/s/x; a read inc/s/y; a read inc/t/x; a read inc/t/y")
    == ["a in-tree inc/s", "a in-tree inc/t"]
}

test "the root and the folders above it are never folded, but one beside it is" {
  folder = each("/home/w/", "/home/", "/")
  expect folded("a read {folder}x; a read {folder}y").size == 2
  expect folded("a read /home/ww/x; a read /home/ww/y") == ["a in-tree /home/ww"]
  expect folded("a read /ho/x; a read /ho/y") == ["a in-tree /ho"]
}

test "a step's own outputs, and those of earlier steps, don't stop a fold" {
  expect folded(two_headers, "extend a; out inc/z") == ["a in-tree inc"]
  expect folded(two_headers, "extend a; after b; extend b; out inc/z") == ["a in-tree inc"]
}

test "a folder with a later step's output isn't folded" {
  output = each("out inc/z", "out inc/deep/z", "out inc", "out-tree inc/deep")
  expect folded(two_headers, "extend b; after a; extend c; after b; {output}")
    == ["a in inc/x", "a in inc/y"]
}

test "nor is one in a later step's out-tree, unless that has a hole there" {
  events = "a read /sdk/inc/x; a read /sdk/inc/y"
  later = "extend b; after a; out-tree /sdk; except"
  expect folded(events, "{later} /sdk/inc/x /sdk/inc/y") == ["a in /sdk/inc/x", "a in /sdk/inc/y"]
  expect folded(events, "{later} /sdk/inc") == ["a in-tree /sdk/inc"]
}

test "the other additions count towards a cycle" {
  expect folded("{two_headers}; a write o; b read o; b write inc/z; c read inc/z")
    == ["a in inc/x", "a in inc/y", "a out o", "b in o", "b out inc/z", "c in inc/z"]
}

test "a folder inside one that can't be folded still can" {
  expect folded("{two_headers}; a read inc/s/x; a read inc/s/y", "extend b; after a; out inc/z")
    == ["a in inc/x", "a in inc/y", "a in-tree inc/s"]
}

test "an input that an except cuts out of the tree keeps its line, and doesn't count" {
  cut = "extend a; in-tree .; except inc inc/x inc/old"
  expect folded(two_headers, cut) == ["a in inc/x", "a in inc/y"]
  expect folded("{two_headers}; a read inc/z; a read inc/old/x", cut)
    == ["a in inc/old/x", "a in inc/x", "a in-tree inc"]
  expect folded("a read inc/y; a read inc/z; a read inc/old/x; a read inc/old/y", cut)
    == ["a in-tree inc", "a in-tree inc/old"]
  expect folded(two_headers, "extend a; in-tree inc; except inc/x inc/y")
    == ["a in inc/x", "a in inc/y"]
}

test "a later step's output is no obstacle to the step that has an except for it" {
  expect folded(
    "{two_headers}; b read inc/x; b read inc/y",
    "extend a; in-tree .; except inc inc/gen; extend c; after a b; out inc/gen/z",
  ) == ["a in-tree inc", "b in inc/x", "b in inc/y"]
}

test "a folder is folded even if that puts its step after an unrelated one" {
  step = each("a", "b", "c")
  output = each("out inc/z", "out-tree inc/deep")
  expect folded("{step} read inc/x; {step} read inc/y", "extend b; {output}")
    == ["{step} in-tree inc"]
}

test "of trees that only make a cycle together, all but one are kept" {
  events = "c read pa/x; c read pa/y; b read pc/x; b read pc/y; a read pb/x; a read pb/y"
  expect folded(events, "extend a; out pa/o; extend b; out pb/o; extend c; out pc/o")
    == ["a in-tree pb", "b in-tree pc", "c in pa/x", "c in pa/y"]
}

test "such a cycle may go through other steps" {
  expect folded(
    "a read p/x; a read p/y; c read q/x; c read q/y",
    "extend b; after c; out p/o; extend d; after a; out q/o",
  ) == ["a in-tree p", "c in q/x", "c in q/y"]
}

test "only one of the steps that write into a folder can have its tree" {
  expect folded(
    "{two_headers}; b read inc/x; b read inc/y; c read inc/x; c read inc/y",
    "extend a; out inc/a.o; extend b; out inc/b.o",
  ) == ["a in-tree inc", "b in inc/x", "b in inc/y", "c in-tree inc"]
}

// Once b follows a, which deletes f, an earlier run of b no longer explains the f that c finds.
test "a tree isn't proposed if its ordering would bring back a fixed problem" {
  declared =
    "step e; extend a; out inc/z; extend b; after c; out f; extend c; out g; extend d; after e"
  events = "c found f; a read g; e write f; a delete f; d write g; e write g"
  more = "b read inc/x; b read inc/y; b read lib/x; b read lib/y"
  expect folded("{events}; {more}", declared).filter(line => line.starts_with("b "))
    == ["b in inc/x", "b in inc/y", "b in-tree lib"]
}
