import ./build
import ./helpers { lines_of }
import ./races

const names = ["a", "b", "c", "d"]

// `extra` has more declarations for the steps a to d.
fn additions_for(events: Str, extra: Str = "") -> List<Text> {
  parsed = build.parse(lines_of("root /w; step a; step b; step c; step d; {extra}"))
  traced = trace.parse(parsed, lines_of(events))
  declared = Guarantees.new(4, parsed.declarations)
  needed = declared.find_needs(traced)
  folder_races = races.find(traced, needed, declared.order)
  propose(traced, needed, folder_races, declared).additions
    .map(addition => match addition.declaration {
      :input(step, file) => "{names[step]} in {parsed.show_file(file)}"
      :output(step, file) => "{names[step]} out {parsed.show_file(file)}"
      :after(step, earlier) => "{names[step]} after {names[earlier]}"
      :input_tree(_, _) => panic("the planner proposes no tree")
    })
}

test "a generated file is declared at whichever end lacks it" {
  events = "a write f; b read f"
  expect additions_for(events) == ["a out f", "b in f"]
  expect additions_for(events, "extend a; out f") == ["b in f"]
  expect additions_for(events, "extend b; in f") == ["a out f"]
  expect additions_for(events, "extend a; out f; extend b; in f").is_empty()
}

test "one addition can cover many omissions" {
  expect additions_for("a write f; a write g; b read f; b read g", "extend a; out g") == ["b in g"]
  expect additions_for(
    "a read h; a write f; b read h; b read f; b write g; c read f; c read g",
    "extend a; out f; extend b; out g",
  ) == ["a in h", "b in f", "c in g"]
}

test "steps that share a file are only ordered" {
  expect additions_for("c write t; a write t; b write t") == ["a after c", "b after a"]
  expect additions_for("a write f; b read f; c delete f", "extend a; out f; extend b; in f")
    == ["c after b"]
}

test "a source that's updated in place doesn't become an output" {
  expect additions_for("a read f; a write f; b read f") == ["a in f", "b in f", "b after a"]
}

test "of two additions that would make a cycle, the one that worked in the trace is kept" {
  expect additions_for(
    "a read g; a write f; b read f; b write g",
    "extend a; out f; extend b; out g",
  ) == ["b in f"]
}

test "an output isn't added if another step's input would turn that into a cycle" {
  expect additions_for("b write f; c read f", "extend a; in f; extend b; after a")
    == ["c in f", "c after b"]
}

test "sharing a log gives way to a real dependency" {
  expect additions_for(
    "b write log; c write log; a write log; a write f; b read f",
    "extend a; out f",
  ) == ["b in f", "c after b"]
}

test "nothing is added for a failed lookup or a lost read" {
  expect additions_for("a missing h; b write t; c read t; b delete t").is_empty()
}

test "a listing calls for `after` alone, and only where no chain will do" {
  listed = "extend c; in d"
  expect additions_for("c read d; a write d/x; b delete d/y", listed) == ["c after a", "b after c"]
  expect additions_for("c read d; a write d/x; b write d/y", listed + "; extend b; after a")
    == ["c after b"]
}

test "a listing gives way to a real dependency, and sharing a log gives way to a listing" {
  listed = "extend a; in d; out f"
  expect additions_for("a read d; a write f; b read f; b write d/x", listed) == ["b in f"]
  expect additions_for("a read d; a write log; b write log; b write d/x", listed) == ["a after b"]
}

test "of two listings that would make a cycle, the one that saw the name in the trace wins" {
  expect additions_for(
    "a read d; a write e/x; b read e; b write d/x",
    "extend a; in d; extend b; in e",
  ) == ["b after a"]
}

test "an added output comes before every in-tree that covers it, unless that makes a cycle" {
  events = "b write d/x; b write d/y; c read d/x; d read d/y"
  trees = "extend a; in-tree d; extend b; in-tree d; extend c; in-tree d; extend d; in-tree d"
  expect additions_for(events, trees).size == 1
  expect additions_for(events, trees + "; extend b; after a").sorted() == ["c after b", "d after b"]
  expect additions_for("b write d/x; c read d/x", trees + "; after b; extend b; after a")
    == ["c after b"]
  expect additions_for(
    "b write d/x; c read d/x",
    trees + "; extend b; after a; extend a; except d/x",
  ) == ["b out d/x"]
}

test "no output is added in an out-tree, and no input that a tree would make a cycle of" {
  expect additions_for("a write d/x; b read d/x", "extend a; out-tree d") == ["b in d/x"]
  expect additions_for("b write d/x; c read d/x", "extend a; out-tree d").sorted()
    == ["b after a", "c after b", "c in d/x"]
  expect additions_for("a write d/x; b read d/x", "extend a; out-tree d; after b").is_empty()
}

test "an output in an in-tree isn't given up for a need that lost to another" {
  trees = "extend a; in-tree d; extend c; in-tree d"
  expect additions_for("b read g; b write d/x; c read d/x; c write g", trees) == ["b out d/x"]
}

test "a file that one step moves away and another puts back isn't an output" {
  expect additions_for("a rename f g; b rename g f; c read f")
    == ["a in f", "a out g", "b in g", "c in f", "c after b"]
}

test "a file that's made in a folder while it's away is still an output" {
  expect additions_for("a rename d e; a read e/x; a write e/y; a rename e d; b read d/y")
    == ["a in d/x", "a out d/y", "b in d/y"]
}

test "a path that ends up with a source doesn't become an output" {
  replaced = "a write l/x; b read l/x; c delete l; c write l"
  expect additions_for(replaced).has("a out l/x")
  expect not additions_for("{replaced}; d read l/x").has("a out l/x")
  expect not additions_for("a delete l/x; a write l; a read l/x; a write l/x; b read l/x")
    .has("a out l/x")
}

table Deed | text: Str {
  read     | "read d/db"
  find     | "found d/db"
  write    | "write d/db"
  replace  | "rename d/new d/db"
  delete   | "delete d/db"
}

table Coverage | text: Str {
  nothing      | ""
  single       | "in d/db"
  tree         | "in-tree d"
}

data Habit { deeds: [Deed?; 3], coverage: Coverage }

// Granting wishes costs more than their number, so one for each pair of steps is a stall. A step
// can need an order with a file's writer, its next changer and its last, and one more to take an
// `out`.
test "steps that share a file call for a few wishes each, whatever they do and declare" (
  habits: [Habit; 2],
  is_chained: Bool,
) {
  step_count = 30
  var declarations = "root /w; ignore d/new", events = "0 cd ."
  for step in 0..step_count {
    habit = habits[step % 2]
    declarations.add("; step {step}; {habit.coverage.text}")
    if is_chained and step > 0 { declarations.add("; after {step - 1}") }
    for deed in habit.deeds { events.add("; {step} {(deed else continue).text}") }
  }

  parsed = build.parse(lines_of(declarations))
  traced = trace.parse(parsed, lines_of(events))
  declared = Guarantees.new(step_count, parsed.declarations)
  expect wishes_of(traced, declared.find_needs(traced), [], declared).size <= 4 * step_count
}

test "an emptied folder that goes away and back twice isn't an output" {
  trips = "a rename d e; a rename e d; a delete d/x; a rename d e; a rename e f; a rename f d"
  expect not additions_for("a found d/x; {trips}; b read d").has("a out d")
}

// On its own, the read of f would put a after b.
test "the additions don't put an old removal between a replacement and its reader" {
  events = "a read f; a delete d; b rename t d; b write f; c read d/x"
  expect additions_for(events, "extend b; in t; extend c; after a; in d/x")
    == ["b after a", "c after b"]
}
