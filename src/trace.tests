import ./helpers { lines_of }
import ./words { BadLine }

const declared = "root /w; ignore /usr; temp /tmp; link l d; step a; out a.o; step b; dir src"

fn trace_of(text: Str) -> Trace { parse(build.parse(lines_of(declared)), lines_of(text)) }

// Lists each use that was kept, such as "/w/x a read@1 leaves@2".
fn uses_in(text: Str) -> List<Text> {
  var described = List<Text>()
  for file, history in trace_of(text).histories {
    for step, use in history.uses() {
      var entry = "{file} {["a", "b"][step]}"
      if use.look is some(look) { entry.add(" {look.kind.name}@{look.line}") }
      if use.change is some(change) {
        entry.add(
          " {if change.leaves_file { "leaves" } else { "removes" }}@{change.span.last_line}"
        )
      }

      described.push(entry)
    }
  }

  described
}

test "each step has its own working folder" {
  expect uses_in("b read x; a read x; b cd ../l; b read x; a found /w/d/x")
    == ["/w/src/x b read@1", "/w/x a read@2", "/w/d/x b read@4", "/w/d/x a found@5"]
}

test "a working folder goes along when it's renamed, or one above it is" {
  expect uses_in(
    "a cd t/p; a write x; a rename /w/t /w/u; a write y; a rename .. ../../v; a write z"
  )
      .map(use => "{use.cut(' ').0}")
      .sorted()
    == ["/w/v/p/x", "/w/v/p/y", "/w/v/p/z"]
  expect uses_in("b found /usr; a rename src old; b read x").has("/w/old/x b read@3")
}

test "a rename doesn't move a step that has left the folder, or hasn't started" {
  expect uses_in("a cd t; a cd ../tt; a rename /w/t /w/u; a read x").has("/w/tt/x a read@4")
  expect uses_in("a rename src old; b read x").has("/w/src/x b read@2")
}

test "only looks at someone else's contents count, and the strongest is kept" {
  expect uses_in("a missing x; a read x; a found x; a read x") == ["/w/x a read@2"]
  expect uses_in("a found x; a write x; a read x") == ["/w/x a leaves@2"]
  expect uses_in("a read x; a write x") == ["/w/x a read@1 leaves@2"]
  expect uses_in("a read /usr/bin/cc; # a comment; ").is_empty()
}

test "private temporary files are discounted" {
  text = "a missing t; a write t; a read t; a delete t; a write u; a rename u a.o; a write /tmp/v"
  expect uses_in(text) == ["/w/a.o a leaves@6"]
  expect trace_of(text).private_file_count == 3
}

test "a file isn't private if it's shared, declared, left behind or was there before" {
  expect uses_in("a write /tmp/t; a delete /tmp/t; b missing /tmp/t")
    == ["/tmp/t a removes@2", "/tmp/t b missing@3"]
  expect uses_in("a write a.o; a delete a.o") == ["/w/a.o a removes@2"]
  expect uses_in("a write t") == ["/w/t a leaves@1"]
  expect uses_in("a read t; a write t; a delete t") == ["/w/t a read@1 removes@3"]
}

test "a rename reads the old name and writes the new one" {
  expect uses_in("a rename x y") == ["/w/x a read@1 removes@1", "/w/y a leaves@1"]
  expect uses_in("a rename x ./x") == ["/w/x a found@1"]
}

test "renaming or deleting a folder does so to the files in it" {
  expect uses_in("a write /usr/t/p/x; a write /usr/t/y; a delete /usr/t/y; a rename /usr/t out")
    == ["/w/out/p/x a leaves@4"]
  expect uses_in("a write t/x; a rename t u; a rename u t") == ["/w/t/x a leaves@3"]
  expect uses_in("a write t/p/x; a read t/p; a delete t").is_empty()
  expect uses_in("a write t/x; a read t; a rename t u") == ["/w/u/x a leaves@3"]
}

test "a folder counts only if it's listed" {
  expect uses_in("a found f; b read ../f; a read f/x") == ["/w/f b read@2", "/w/f/x a read@3"]
  expect uses_in("a found f; a missing f/x") == ["/w/f a found@1", "/w/f/x a missing@2"]
}

test "a step's span covers all its lines" {
  expect trace_of("# start; a cd x; a read /usr/y").spans
    == [Span { first_line: 2, last_line: 3 }, none]
}

test "a bad line is refused" {
  line =
    each("c read x", "a", "a open x", "a read x y", "a rename x", "a delete l", "a rename /w x")
  expect trace_of("a read x; {line}") fails BadLine { line: 2, .. }
}

test "/ can't be removed, even if no link is declared" {
  line = each("a delete /", "a rename .. x", "a rename x /w/..")
  expect parse(build.parse(lines_of("root /w; step a")), lines_of(line)) fails BadLine {
    line: 1,
    ..,
  }
}

// Lists the changes in the folder that b lists last of all, such as "a makes /w/f/x @1".
fn changes_in(folder: Str, text: Str) -> List<Text> {
  traced = trace_of("{text}; b read {folder}")
  listed = traced.listed_folders.get(folder) else return []
  listed.changes.map(change => {
    verb = if change.is_made { "makes" } else { "removes" }
    "{["a", "b"][change.act.step]} {verb} {change.name} @{change.act.line}"
  })
}

test "a write makes a name, unless the trace has shown it to be there" {
  expect changes_in("/w/f", "a missing f/x; a write f/x; a write f/x") == ["a makes /w/f/x @2"]
  expect changes_in("/w/f", "b found /w/f/x; a write f/x").is_empty()
  expect changes_in("/w/f", "a delete f/x; a write f/x")
    == ["a removes /w/f/x @1", "a makes /w/f/x @2"]
  expect changes_in("/w/d", "a rename l/x l/y") == ["a removes /w/d/x @1", "a makes /w/d/y @1"]
  expect changes_in("/", "a write /x") == ["a makes /x @1"]
}

test "so does each folder on the way" {
  expect changes_in("/w/f", "a write f/p/q/x; a write f/p/y") == ["a makes /w/f/p @1"]
  shown = each("found f/p", "read f/p/old", "delete f/p/old", "rename f/p/old g")
  expect changes_in("/w/f", "a {shown}; a write f/p/x").is_empty()
}

test "a renamed folder makes its new name, even if it's empty" {
  expect changes_in("/w/f", "a write t/x; a rename t f/p") == ["a makes /w/f/p @2"]
  expect changes_in("/w/f", "a write t/x; a delete t/x; a rename t f/p") == ["a makes /w/f/p @3"]
}

test "discounted files change no names, and nor do the folders that only they pass through" {
  expect changes_in("/w/f", "a write f/t; a delete f/t").is_empty()
  expect changes_in("/w/f", "a write f/p/t; a read f/p; a rename f/p f/q; a delete f/q").is_empty()
  expect changes_in("/tmp", "a write /tmp/p/t").is_empty()
  expect changes_in("/", "a write /usr/x; a delete /usr").is_empty()
  expect changes_in("/w/f", "a write f/p/t; a rename f/p/t f/p/x") == ["a makes /w/f/p @2"]
  expect changes_in("/w/f", "a write f/p/t; a delete f/p/t; b delete /w/f/p")
    == ["b removes /w/f/p @3"]
}

test "each step's first listing is kept, unless it goes on to remove the folder" {
  listed = trace_of("b found /w/f; a write f; a read f; b read /w/f; a read f; a write f/x")
  expect listed.listed_folders["/w/f"].listings
    == [Act { step: 0, line: 3 }, Act { step: 1, line: 4 }]
  expect trace_of("a found f; a write f/x").listed_folders.is_empty()

  remove = each("delete f/p", "rename f/p g", "delete f")
  text = "a read f/p; b read /w/f/p; a {remove}; a write f/p/x; a read f/p"
  expect trace_of(text).listed_folders["/w/f/p"].listings
    == [Act { step: 1, line: 2 }, Act { step: 0, line: 5 }]
}

test "removing a folder, or one above it, changes the names in it" {
  expect changes_in("/w/f/p", "a delete {each("f/p", "f")}; a write f/p/x")
    == ["a removes /w/f/p @1", "a makes /w/f/p/x @2"]
  expect changes_in("/w/f", "a found f/x; a rename /w/f g; a write f/y")
    == ["a removes /w/f/x @2", "a removes /w/f @2", "a makes /w/f/y @3"]
}

test "a look shows a folder to be there, even after a private file has passed through it" {
  expect changes_in("/w/f", "a write f/p/t; a delete f/p/t; b found /w/f/p; b write /w/f/p/x")
    .is_empty()
  expect changes_in("/w/f", "a write f/p/t; b read /w/f/p/old; a delete f/p")
    == ["a removes /w/f/p @3"]
}

test "a subfolder goes with its folder, even if only a removal had shown it" {
  expect changes_in("/w/f", "a delete f/p/old; a delete f; a write f/p/x")
    == ["a removes /w/f @2", "a makes /w/f/p @3"]
}
