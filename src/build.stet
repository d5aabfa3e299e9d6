// Reads the declarations file. README.md describes its format.
import ./declarations { AlreadyProduced, Declaration, Declarations, SharedFolder, StepId }
import ./paths { Resolver }
import ./trees { Trees }
import ./words { BadLine, quote }

// `folder` is where the step starts, so its relative paths in the trace begin there.
pub data Step { name: Text, line: Int, folder: Text }

pub type Build {
  pub readonly resolver: Resolver,
  pub readonly steps: List<Step> = [],
  pub readonly declarations: Declarations = Declarations.new(),
  step_ids: Map<Text, StepId> = Map(),
  ignored: Set<Text> = Set(),
  temp_folders: Set<Text> = Set(),
}
  // Each name stands for the one step that has it.
  claim every name, step in @step_ids { step < @steps.size and @steps[step].name == name }
  claim every step in 0..@steps.size { @step_ids.get(@steps[step].name) == step }

pub fn Build.find_step(self, name: Str, line: Int) -> StepId {
  claim if succeeds { result < @steps.size }
  claim if succeeds {
    every step in 0..@steps.size { (@steps[step].name == name) == (step == result) }
  }

  @step_ids.get(name) else fail BadLine { line, message: "no step is declared as {quote(name)}" }
}

pub fn Build.ignores(self, file: Str) -> Bool { @is_discounted_by(@ignored, file) }

pub fn Build.is_in_temp_folder(self, file: Str) -> Bool { @is_discounted_by(@temp_folders, file) }

// A folder that's strictly above the root leaves out the root, and everything in it.
fn Build.is_discounted_by(self, folders: Set<Text>, file: Str) -> Bool {
  if folders.is_empty() { return false }
  for folder in paths.with_folders_above(file) {
    if folders.has(folder) { return true }
    if folder == @resolver.root { break }
  }

  false
}

table Keyword | word: Str  | usage: Str           | operand_count: Int? {
  root        | "root"     | "root FOLDER"        | 1
  link        | "link"     | "link PATH TARGET"   | 2
  ignore      | "ignore"   | "ignore PATH..."     | none
  temp        | "temp"     | "temp FOLDER..."     | none
  step        | "step"     | "step NAME"          | 1
  extend      | "extend"   | "extend NAME"        | 1
  dir         | "dir"      | "dir FOLDER"         | 1
  input       | "in"       | "in FILE..."         | none
  output      | "out"      | "out FILE..."        | none
  after       | "after"    | "after STEP..."      | none
  in_tree     | "in-tree"  | "in-tree FOLDER..."  | none
  out_tree    | "out-tree" | "out-tree FOLDER..." | none
  except      | "except"   | "except PATH..."     | none
}

data Statement { line: Int, keyword: Keyword, operands: List<Text> }

fn parse_statement(text: Str, line: Int) -> Statement? {
  parts = words.split(text, line)
  word = try parts.first()
  keyword = Keyword.all.first_where(known => known.word == word) else {
    expected = Keyword.all.map(known => known.word).join(", ")
    fail BadLine { line, message: "{quote(word)} isn't one of {expected}" }
  }

  operands = copy parts[1..]
  if operands.is_empty() or (keyword.operand_count is some(count) and operands.size != count) {
    fail BadLine { line, message: "expected {keyword.usage}" }
  }

  Statement { line, keyword, operands }
}

pub fn parse(lines: [Text]) -> Build {
  var statements = List<Statement>()
  for index, text in lines {
    if parse_statement(text, index + 1) is some(statement) { statements.push(statement) }
  }

  // Links and names come first, since any line may rely on one that's further down.
  var build = Build { resolver: parse_resolver(statements) }
  for statement in statements {
    if statement.keyword is :step { build.add_step(statement.operands[0], statement.line) }
  }

  build.declarations = build.declare_trees(build.parse_tree_paths(statements))

  var current: StepId? = none
  for statement in statements {
    line = statement.line
    match statement.keyword {
      :root | :link | :in_tree | :out_tree | :except => {}
      :ignore => build.ignored.extend(build.resolve_operands(statement))
      :temp => build.temp_folders.extend(build.resolve_operands(statement))
      :step | :extend => current = build.find_step(statement.operands[0], line)
      :dir => build.steps[inside(current, line)].folder = build.resolve_operands(statement)[0]
      :input => for file in build.resolve_operands(statement) {
        build.declare(:input(inside(current, line), file), line)
      }
      :output => for file in build.resolve_operands(statement) {
        build.declare(:output(inside(current, line), file), line)
      }
      :after => for name in statement.operands {
        build.declare(:after(inside(current, line), build.find_step(name, line)), line)
      }
    }
  }

  build
}

fn parse_resolver(statements: [Statement]) -> Resolver {
  first = statements.first() else fail BadLine { line: 1, message: "expected root FOLDER" }
  if first.keyword is not :root {
    fail BadLine { line: first.line, message: "expected root FOLDER first" }
  }

  var resolver = Resolver.new(first.operands[0], first.line)
  for statement in statements[1..] {
    line = statement.line
    if statement.keyword is :root { fail BadLine { line, message: "there's already a root" } }
    if statement.keyword is :link {
      resolver.add_link(statement.operands[0], statement.operands[1], line)
    }
  }

  resolver
}

// One operand of an `in-tree`, an `out-tree` or an `except`.
data TreePath { line: Int, keyword: Keyword, step: StepId, path: Text }

fn Build.parse_tree_paths(self, statements: [Statement]) -> List<TreePath> {
  var found = List<TreePath>(), current: Size? = none
  for index, statement in statements {
    Statement { line, keyword, .. } = statement
    if keyword is :step | :extend { current = index }
    if keyword is not :in_tree | :out_tree | :except { continue }

    opening = statements[inside(current, line)]
    step = @find_step(opening.operands[0], opening.line)
    for path in @resolve_operands(statement) { found.push(TreePath { line, keyword, step, path }) }
  }

  found
}

// Trees are declared all at once, since an `except` may come before or after those that it cuts.
fn Build.declare_trees(self, tree_paths: [TreePath]) -> Declarations {
  var inputs = Trees.new(), outputs = Trees.new()
  for TreePath { keyword, step, path, .. } in tree_paths {
    if keyword is :in_tree { inputs.add(step, path) }
    if keyword is :out_tree { outputs.add(step, path) }
  }

  for TreePath { line, keyword, step, path } in tree_paths {
    if keyword is not :except { continue }
    above = paths.with_folders_above(path)[1..]
    if not above.any(folder => inputs.has(step, folder) or outputs.has(step, folder)) {
      message = "{@show_file(path)} is not below any tree of {@show_step(step)}"
      fail BadLine { line, message }
    }

    inputs.add_except(step, path)
    outputs.add_except(step, path)
  }

  Declarations.new(inputs, outputs) catch SharedFolder(e) {
    tree = tree_paths.last_where(tree => tree.keyword is :out_tree and tree.path == e.folder)
      else panic("a shared folder was declared")
    producer = e.steps.first_where(step => step != tree.step) else panic("two steps share it")
    fail @already_produced(e.folder, producer, tree.line)
  }
}

fn inside(current: Size?, line: Int) -> Size {
  current else fail BadLine { line, message: "expected step NAME before this line" }
}

fn Build.resolve_operands(self, statement: Statement) -> List<Text> {
  statement.operands.map(path => @resolver.resolve(@resolver.root, path, statement.line))
}

fn Build.add_step(edit self, name: Str, line: Int) {
  if @step_ids.get(name) is some(step) {
    fail BadLine { line, message: "{quote(name)} is already declared at line {@steps[step].line}" }
  }

  @step_ids[name] = @steps.size
  @steps.push(Step { name, line, folder: @resolver.root })
}

fn Build.declare(edit self, declaration: Declaration, line: Int) {
  @declarations.add(declaration) catch AlreadyProduced(e) {
    fail @already_produced(e.file, e.producer, line)
  }
}

fn Build.already_produced(self, file: Str, producer: StepId, line: Int) -> BadLine {
  BadLine { line, message: "{@show_file(file)} is already an output of {@show_step(producer)}" }
}

pub fn Build.show_step(self, step: StepId) -> Text { quote(@steps[step].name) }
pub fn Build.show_file(self, file: Str) -> Text { quote(@resolver.shorten(file)) }

// The keyword and the unquoted operand that would make this declaration inside its step.
pub fn Build.spell(self, declaration: Declaration) -> (Text, Text) {
  match declaration {
    :input(_, file) => (Keyword.input.word, @resolver.shorten(file))
    :output(_, file) => (Keyword.output.word, @resolver.shorten(file))
    :after(_, earlier) => (Keyword.after.word, @steps[earlier].name)
    :input_tree(_, folder) => (Keyword.in_tree.word, @resolver.shorten(folder))
  }
}
