import ./trees

fn accepts(edit draft: Draft, declaration: Declaration) -> Bool {
  draft.add(Addition { declaration, lines: [1] })
}

test "an addition is refused if any edge that it implies points backward" {
  var original = Declarations.new()
  original.add(:input(0, "early"))
  original.add(:output(2, "late"))
  var draft = Draft.new(3, original, [Edge { first: 0, then: 1 }, Edge { first: 1, then: 2 }])

  expect not accepts(edit draft, :after(0, 1)) and not accepts(edit draft, :after(1, 1))
  expect not accepts(edit draft, :input(1, "late"))
  expect not accepts(edit draft, :output(1, "early"))
  expect not accepts(edit draft, :output(1, "late"))
  expect draft.additions.is_empty()

  expect accepts(edit draft, :after(1, 0)) and accepts(edit draft, :input(2, "late"))
  expect accepts(edit draft, :output(0, "early")) and accepts(edit draft, :input(2, "early"))
  expect draft.additions.size == 4
}

test "an addition is refused if a tree already says it" {
  var inputs = trees.Trees.new(), outputs = trees.Trees.new()
  inputs.add(1, "/src")
  outputs.add(0, "/gen")
  var draft = Draft.new(2, Declarations.new(inputs, outputs), [Edge { first: 0, then: 1 }])

  expect not accepts(edit draft, :input(1, "/src/a"))
    and not accepts(edit draft, :output(0, "/gen/a"))
  expect not accepts(edit draft, :output(1, "/gen/a"))
  expect accepts(edit draft, :input(1, "/gen/a")) and accepts(edit draft, :output(0, "/src/a"))
}
