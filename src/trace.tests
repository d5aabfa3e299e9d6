import ./helpers { lines_of }

const declared = "root /w; ignore /usr; temp /tmp; link l d; step a; out a.o; step b; dir src"

fn trace_of(text: Str) -> Trace { parse(build.parse(lines_of(declared)), lines_of(text)) }

// Lists each use that was kept, such as "/w/x a read@1 leaves@2".
fn uses_in(text: Str) -> List<Text> {
  var described = List<Text>()
  for file, uses in trace_of(text).files {
    for step, use in uses {
      var entry = "{file} {["a", "b"][step]}"
      if use.look is some(look) { entry.add(" {look.kind.name}@{look.line}") }
      if use.change is some(change) {
        entry.add(
          " {if change.leaves_file { "leaves" } else { "removes" }}@{change.span.last_line}"
        )
      }

      described.push(entry)
    }
  }

  described
}

test "each step has its own working folder" {
  expect uses_in("b read x; a read x; b cd ../l; b read x; a found /w/d/x")
    == ["/w/src/x b read@1", "/w/x a read@2", "/w/d/x b read@4", "/w/d/x a found@5"]
}

test "only looks at someone else's contents count, and the strongest is kept" {
  expect uses_in("a missing x; a read x; a found x; a read x") == ["/w/x a read@2"]
  expect uses_in("a found x; a write x; a read x") == ["/w/x a leaves@2"]
  expect uses_in("a read x; a write x") == ["/w/x a read@1 leaves@2"]
  expect uses_in("a read /usr/bin/cc; # a comment; ").is_empty()
}

test "private temporary files are discounted" {
  text = "a missing t; a write t; a read t; a delete t; a write u; a rename u a.o; a write /tmp/v"
  expect uses_in(text) == ["/w/a.o a leaves@6"]
  expect trace_of(text).private_file_count == 3
}

test "a file isn't private if it's shared, declared, left behind or was there before" {
  expect uses_in("a write /tmp/t; a delete /tmp/t; b missing /tmp/t")
    == ["/tmp/t a removes@2", "/tmp/t b missing@3"]
  expect uses_in("a write a.o; a delete a.o") == ["/w/a.o a removes@2"]
  expect uses_in("a write t") == ["/w/t a leaves@1"]
  expect uses_in("a read t; a write t; a delete t") == ["/w/t a read@1 removes@3"]
}

test "a rename reads the old name and writes the new one" {
  expect uses_in("a rename x y") == ["/w/x a read@1 removes@1", "/w/y a leaves@1"]
  expect uses_in("a rename x ./x") == ["/w/x a found@1"]
}

test "renaming or deleting a folder does so to the files in it" {
  expect uses_in("a write /usr/t/p/x; a write /usr/t/y; a delete /usr/t/y; a rename /usr/t out")
    == ["/w/out/p/x a leaves@4"]
  expect uses_in("a write t/x; a rename t u; a rename u t") == ["/w/t/x a leaves@3"]
  expect uses_in("a write t/p/x; a read t/p; a delete t").is_empty()
  expect uses_in("a write t/x; a read t; a rename t u") == ["/w/u/x a leaves@3"]
}

test "a folder counts only if it's listed" {
  expect uses_in("a found f; b read ../f; a read f/x") == ["/w/f b read@2", "/w/f/x a read@3"]
  expect uses_in("a found f; a missing f/x") == ["/w/f a found@1", "/w/f/x a missing@2"]
}

test "a step's span covers all its lines" {
  expect trace_of("# start; a cd x; a read /usr/y").spans
    == [Span { first_line: 2, last_line: 3 }, none]
}

test "a bad line is refused" {
  line =
    each("c read x", "a", "a open x", "a read x y", "a rename x", "a delete l", "a rename /w x")
  expect trace_of("a read x; {line}") fails BadLine { line: 2, .. }
}
