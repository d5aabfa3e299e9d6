import ./build
import ./helpers { lines_of }
import ./order { Order }

const names = ["a", "b", "c"]

// `extra` has more declarations for the steps a, b and c.
fn needs_of(events: Str, extra: Str = "") -> Needs {
  parsed = build.parse(lines_of("root /w; step a; step b; step c; {extra}"))
  settled = Order.new(3, parsed.declarations.order_edges())
  find(
    trace.parse(parsed, lines_of(events)),
    parsed.declarations,
    settled,
    (x, y) => settled.puts_before(x, y),
  )
}

fn orderings_of(events: Str, extra: Str = "") -> List<Text> {
  needs_of(events, extra).orderings.map(ordering => {
    "{names[ordering.first.step]} {ordering.reason.name} {names[ordering.then.step]}"
  })
}

test "a reader needs the writer first, even if it ran too soon" {
  expect orderings_of("a write f; b read f") == ["a handoff b"]
  expect orderings_of("a write f; b read f; a write f") == ["a handoff b"]
  expect orderings_of("b read f; a write f") == ["a early_handoff b"]
  expect orderings_of("b read f; b write f; a write f") == ["a early_handoff b"]
  expect orderings_of("b missing f; a write t; a rename t f") == ["a early_handoff b"]
  expect orderings_of("c delete f; b missing f; a write f")
    == ["a early_handoff b", "c shared_write a"]
}

test "a declared output counts even if it wasn't written this time" {
  expect orderings_of("b read f", "extend a; out f") == ["a handoff b"]
  expect orderings_of("a read f; b read f", "extend a; out f") == ["a handoff b"]
  expect orderings_of("b write f", "extend a; out f") == ["a shared_scratch b"]
}

test "a reader has to finish before the file is changed again" {
  expect orderings_of("a write f; b read f; c delete f")
    == ["a handoff b", "b overwrite c", "a shared_write c"]
  expect orderings_of("b read f; a read f; a write f") == ["b overwrite a"]
  expect orderings_of("a delete f; b missing f") == ["a removal b"]
}

test "steps that change one file need an order" {
  expect orderings_of("a write f; a delete f; b write f; b read f; b delete f")
    == ["a shared_scratch b"]
  expect orderings_of("a write f; b read f; b write f; c read f") == ["a handoff b", "b handoff c"]
}

test "the declared order wins over the trace's" {
  expect orderings_of("a write f; b write f", "extend a; after b") == ["b shared_scratch a"]
  expect orderings_of("a write f; c read f; b write f", "extend c; after b")
    == ["b early_handoff c", "a shared_write b"]
}

test "no ordering helps a step that reads another's temporary file" {
  needs = needs_of("a write f; b read f; a delete f")
  expect needs.orderings.is_empty() and needs.inputs.is_empty()
  expect needs.lost.map(lost => (lost.remover.lines, lost.reader.lines)) == [([1, 3], [2])]
  expect needs_of("b read f; a delete f", "extend b; after a").lost.size == 1
}

test "a step's own output isn't its input, but a source that it updates is" {
  expect needs_of("a read f; a write f", "extend a; out f").inputs.is_empty()
  expect needs_of("a read f; a write f").inputs.map(input => input.writer) == [none]
}

test "a step that only declares a file isn't taken for the one that really wrote it" {
  expect orderings_of("a write f; c read f", "extend b; out f; after a") == ["a handoff c"]
}

test "a step can't count on its old output if that's removed first" {
  expect needs_of("a read f; b delete f; a write f", "extend a; out f; after b").lost.size == 1
}

test "a reader that's declared to go first doesn't rely on what the trace had before it" {
  expect orderings_of("a delete f; b missing f", "extend a; after b") == ["b overwrite a"]
}
