import ./trees

fn accepts(edit draft: Draft, declaration: Declaration) -> Bool {
  draft.add(Addition { declaration, lines: [1] })
}

test "an addition is refused if any edge that it implies points backward" {
  var original = Declarations.new()
  original.add(:input(0, "early"))
  original.add(:output(2, "late"))
  var draft = Draft.new(3, original, [Edge { first: 0, then: 1 }, Edge { first: 1, then: 2 }])

  expect not accepts(edit draft, :after(0, 1)) and not accepts(edit draft, :after(1, 1))
  expect not accepts(edit draft, :input(1, "late"))
  expect not accepts(edit draft, :output(1, "early"))
  expect not accepts(edit draft, :output(1, "late"))
  expect draft.additions.is_empty()

  expect accepts(edit draft, :after(1, 0)) and accepts(edit draft, :input(2, "late"))
  expect accepts(edit draft, :output(0, "early")) and accepts(edit draft, :input(2, "early"))
  expect draft.additions.size == 4
}

test "an addition is refused if a tree already says it" {
  var inputs = trees.Trees.new(), outputs = trees.Trees.new()
  inputs.add(1, "/src")
  outputs.add(0, "/gen")
  var draft = Draft.new(2, Declarations.new(inputs, outputs), [Edge { first: 0, then: 1 }])

  expect not accepts(edit draft, :input(1, "/src/a"))
    and not accepts(edit draft, :output(0, "/gen/a"))
  expect not accepts(edit draft, :output(1, "/gen/a"))
  expect accepts(edit draft, :input(1, "/gen/a")) and accepts(edit draft, :output(0, "/src/a"))
}

fn trees_of(step: StepId, folder: Str) -> Trees {
  var folds = Trees.new()
  folds.add(step, folder)
  folds
}

test "a tree takes the place and the lines of the first input that it covers" {
  var inputs = Trees.new()
  inputs.add_except(1, "/inc/old")
  var draft = Draft.new(2, Declarations.new(inputs), [Edge { first: 0, then: 1 }])
  declarations: List<Declaration> = [
    :input(0, "/inc/a"),
    :input(1, "/inc/old/a"),
    :input(1, "/inc/sys/b"),
    :after(1, 0),
    :input(1, "/inc"),
    :output(1, "/inc/c"),
    :input(1, "/include"),
  ]
  for line, declaration in declarations {
    expect draft.add(Addition { declaration, lines: [line] })
  }

  folded = draft.fold(trees_of(1, "/inc"), draft.positions) else panic("the tree fits")
  expect folded.additions.map(addition => addition.lines[0]) == [0, 1, 2, 3, 5, 6]
  expect folded.additions[2].declaration == :input_tree(1, "/inc")
  expect folded.amended.has(each(declarations))
}

test "a tree has to come after the producers in its folder" {
  var original = Declarations.new()
  original.add(:output(1, "/inc/made"))
  var draft = Draft.new(2, original, [Edge { first: 0, then: 1 }])
  expect accepts(edit draft, :input(0, "/inc/a"))
  expect not accepts(edit draft, :input_tree(0, "/inc"))

  expect draft.fold(trees_of(0, "/inc"), [1, 0]) is not none
  expect draft.fold(trees_of(0, "/inc"), [0, 1]) is none
}
