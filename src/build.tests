import ./declarations { Edge }

fn parse_text(text: Str) -> Build { parse(text.lines().map(line => "{line}")) }

fn mistake_in(text: Str) -> Text {
  _ = parse_text(text) catch e { return "{e.line}: {e.message}" }
  "none"
}

fn edges_of(first: Str, second: Str) -> List<Edge> {
  parse_text("root /w\nstep a\n{first}\nstep b\n{second}").declarations.rebuild_edges()
}

test "declared paths start at the root, and steps and links may come later" {
  build = parse_text("""
    root /w
    ignore /usr
    temp /tmp
    step compile
      dir src
      in inc/a.h ./src/a.c  # a comment
      after tools
    step generate
      out v2/a.h
      in v2/a.h
    step tools
    link inc v2
    extend compile
      out a.o
    """)

  expect build.steps.map(step => step.folder) == ["/w/src", "/w", "/w"]
  expect build.declarations.has(:input(0, "/w/src/a.c"))
  expect build.declarations.has(:output(0, "/w/a.o"))
  expect build.declarations.rebuild_edges() == [Edge { first: 1, then: 0 }]
  expect build.declarations.order_edges()
    == [Edge { first: 1, then: 0 }, Edge { first: 2, then: 0 }]
  expect build.ignores("/usr/bin/cc") and not build.ignores("/w/usr")
  expect build.is_in_temp_folder("/tmp/a") and not build.is_in_temp_folder("/w/a")
}

test "each mistake is reported with its line" {
  expect mistake_in("") == "1: expected root FOLDER"
  expect mistake_in("\nstep a") == "2: expected root FOLDER first"
  expect mistake_in("root w") == "1: the root must start with /"
  expect mistake_in("root /w\nroot /x") == "2: there's already a root"
  expect mistake_in("root /w\nin a") == "2: expected step NAME before this line"
  expect mistake_in("root /w\nstep a b") == "2: expected step NAME"
  expect mistake_in("root /w\nstep a\nout") == "3: expected out FILE..."
  expect mistake_in("root /w\nstep a\nstep a") == "3: a is already declared at line 2"
  expect mistake_in("root /w\nstep a\nafter b") == "3: no step is declared as b"
  expect mistake_in("root /w\nextend b") == "2: no step is declared as b"
  expect mistake_in("root /w\nstep a\nout x\nstep b\nout ./x") == "5: x is already an output of a"
  expect mistake_in("root /w\ninput a")
    == "2: input isn't one of root, link, ignore, temp, step, extend, dir, in, out, after, "
      + "in-tree, out-tree, except"
}

test "trees are resolved like files, and their lines may come in any order" {
  build = parse_text("""
    root /w
    step a
      dir elsewhere
      except inc/old
    link inc v2
    extend a
      in-tree ./inc/ /opt
      in v2/old/kept.h
    """)

  expect build.declarations.has_input(0, each("/w/v2", "/w/v2/x/y", "/opt/z", "/w/v2/old/kept.h"))
  expect not build.declarations.has_input(0, each("/w/v2/old", "/w/v2/old/y", "/w/v22", "/w"))
}

test "an except has to be strictly below a tree of its own step" {
  path = each("src", ".", "src2/old")
  expect mistake_in("root /w\nstep a\nin-tree src\nexcept {path}\nstep b\nin-tree src2 /")
    == "4: {path} is not below any tree of a"
  expect mistake_in("root /w\nstep a\nin src\nexcept src/x")
    == "4: src/x is not below any tree of a"
  expect mistake_in("root /w\nstep a\nin-tree src\nexcept src/x src/x/y") == "none"
}

test "a tree needs a step and a folder" {
  expect mistake_in("root /w\nin-tree a") == "2: expected step NAME before this line"
  expect mistake_in("root /w\nextend b\nin-tree a") == "2: no step is declared as b"
  expect mistake_in("root /w\nstep a\nin-tree") == "3: expected in-tree FOLDER..."
}

test "two steps' outputs can't share a path through a tree" {
  a = "root /w\nstep a\n"
  expect mistake_in(a + "out d/x\nstep b\nout-tree d") == "3: d/x is already an output of b"
  expect mistake_in(a + "out-tree d\nstep b\nout d/") == "5: d is already an output of a"
  expect mistake_in(a + "out-tree d\nstep b\nout-tree d") == "5: d is already an output of a"
  expect mistake_in(a + "out-tree d/s\nstep b\nout-tree d") == "3: d/s is already an output of b"
  expect mistake_in(a + "out-tree d\nexcept d/s/x\nstep b\nout-tree d/s")
    == "6: d/s is already an output of a"

  expect mistake_in(a + "out-tree d d d/s\nout d/x") == "none"
  expect mistake_in(a + "out d\nstep b\nout-tree d/s d2") == "none"
  expect mistake_in(a + "out-tree d/s\nout d/x\nstep b\nexcept d/s d/x\nout-tree d") == "none"
}

test "a step follows another wherever their declarations meet" {
  edges = [Edge { first: 0, then: 1 }]
  expect edges_of("out-tree d", each("in d", "in d/x/y", "in-tree d", "in-tree d/s", "in-tree /"))
    == edges
  expect edges_of("out-tree d/s", "in-tree d\nexcept d/s/x") == edges
  expect edges_of("out-tree d\nexcept d/s/x", "in-tree d/s") == edges
  expect edges_of("out-tree d\nin-tree d\nin d/x", "in-tree d") == edges

  expect edges_of("out-tree d/s", each("in d", "in-tree d/s2", "in-tree d\nexcept d/s")).is_empty()
  expect edges_of("out-tree d\nexcept d/s", each("in d/s/x", "in-tree d/s")).is_empty()
  expect edges_of("out d", "in-tree d/s").is_empty()
}
