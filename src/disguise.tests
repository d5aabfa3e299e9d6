// Writes a model's build again with links, working folders and private temporary files, none of
// which may change its audit. Each spelling is a walk that's known to end at the real path, so this
// has no resolver, and shares no code with the program.
import random
import ./audit
import ./report

// `real` is where the link leads in the end. It's a file unless it's one of `folders`.
data Link { path: Text, target: Text, real: Text }

const links = [
  Link { path: "/mnt/w", target: "/w", real: "/w" },
  Link { path: "/k/d", target: "../w/d", real: "/w/d" },
  Link { path: "/k/s", target: "d/s/", real: "/w/d/s" },
  Link { path: "/w/up", target: "../k/s/../..//..", real: "/" },
  Link { path: "/w/t", target: "/mnt/w/up/tmp", real: "/tmp" },
  Link { path: "/k/x", target: "s/../x", real: "/w/d/x" },
  Link { path: "/k/f", target: "/mnt/w/f0", real: "/w/f0" },
]

const folders = ["/", "/w", "/w/d", "/w/d/s", "/k", "/tmp", "/w/cache"]

fn names_in(path: Str) -> List<Text> {
  path.split('/').filter(name => name != "").map(name => "{name}")
}

// `at` has the names of the real path that `steps` leads to.
data Walk { at: List<Text>, steps: List<Text> = [] }

// Goes up and then down, through real folders alone.
fn Walk.go_to(edit self, goal: [Text]) {
  while goal.first_items(@at.size) != @at {
    _ = @at.pop()
    @steps.push("..")
  }

  @steps.extend(goal[@at.size..])
  @at = copy goal
}

fn Walk.go_through(edit self, link: Link) {
  names = names_in(link.path)
  @go_to(names[..names.size - 1])
  @steps.push(names[names.size - 1])
  @at = names_in(link.real)
}

// A delete or a rename doesn't follow a link at the very end, so it needs `ends_in_name`.
fn spell(edit rng: random.Rng, from: Str, path: Str, ends_in_name: Bool = false) -> Text {
  is_absolute = rng.below(4) == 0
  var walk = Walk { at: names_in(if is_absolute { "/" } else { from }) }
  for _ in 0..rng.below(4) {
    link = links[rng.below(links.size)]
    match rng.below(4) {
      0 => walk.steps.push(if walk.steps.is_empty() or rng.below(2) == 0 { "." } else { "" })
      1 => walk.go_to(names_in(folders[rng.below(folders.size)]))
      else => if folders.has(link.real) { walk.go_through(link) }
    }
  }

  goal = names_in(path)
  if ends_in_name {
    walk.go_to(goal[..goal.size - 1])
  } else if links.first_where(link => link.real == path) is some(link) and rng.below(2) == 0 {
    walk.go_through(link)
  }

  walk.go_to(goal)
  spelled = walk.steps.join("/")
  if is_absolute { "/{spelled}" } else if spelled.is_empty() { "." } else { spelled }
}

fn absolute(path: Str) -> Text {
  if path.starts_with("/") { path } else if path == "." { "/w" } else { "/w/{path}" }
}

data Inputs { declarations: List<Text>, trace: List<Text> }

// The two traces have as many lines. Where only the disguised one does something, the plain one
// has a `cd`, which makes no difference to its absolute paths.
data Twins {
  rng: random.Rng,
  plain: Inputs,
  disguised: Inputs,
  start_folders: Map<Text, Text> = Map(),
  working_folders: Map<Text, Text> = Map(),  // only of the steps that have begun
  private_file_count: Int = 0,
}

fn Twins.any_folder(edit self) -> Text { folders[@rng.below(folders.size)] }

fn Twins.declare(edit self, line: Str) {
  @plain.declarations.push(line)
  [keyword, operand] = line.words().list() else panic("a model declares one thing on a line")
  @disguised.declarations.push(match keyword {
    "root" => "root {["/w", "/mnt/w", "//w/d/.."][@rng.below(3)]}"
    "in" | "out" | "ignore" | "temp" => "{keyword} {spell(edit @rng, "/w", absolute(operand))}"
    else => line
  })

  if keyword == "step" {
    folder = if @rng.below(2) == 0 { "/w" } else { @any_folder() }
    @start_folders[operand] = folder
    if folder != "/w" {
      @disguised.declarations.push("dir {spell(edit @rng, "/w", folder)}")
    }
  }
}

// `plain_line` is none for something that only the disguised trace does.
fn Twins.act(edit self, step: Str, verb: Str, paths: [Text], plain_line: Text? = none) {
  from = @working_folders.get_or_insert(step, @start_folders[step])
  spelled = paths.map(path => spell(edit @rng, from, path, verb is "delete" | "rename"))
  @disguised.trace.push("{step} {verb} {spelled.join(" ")}")
  @plain.trace.push(plain_line else "{step} cd /")
  if verb == "cd" { @working_folders[step] = paths[0] }
  if verb != "rename" { return }

  for _, edit folder in @working_folders {
    if "{folder}/".starts_with("{paths[0]}/") { folder = paths[1] + folder[paths[0].size..] }
  }
}

fn Twins.write_private_file(edit self, step: Str, folder: Str) -> Text {
  @private_file_count += 1
  file = "{folder}/private{@private_file_count}"
  if @rng.below(2) == 0 { @act(step, "missing", [file]) }
  @act(step, "write", [file])
  if @rng.below(2) == 0 { @act(step, "read", [file]) }
  file
}

fn Twins.record(edit self, line: Str) {
  words = line.words().map(word => "{word}")
  (step, verb, paths) = (words[0], words[1], words[2..].map(path => absolute(path)))
  match @rng.below(8) {
    0 | 1 => @act(step, "cd", [@any_folder()])
    2 => _ = @write_private_file(step, ["/tmp", "/tmp/deep", "/w/cache"][@rng.below(3)])
    3 => @act(step, "delete", [@write_private_file(step, "/w")])
    else => {}
  }

  plain_line = "{step} {verb} {paths.join(" ")}"
  if verb == "write" and @rng.below(4) == 0 {
    @act(step, "rename", [@write_private_file(step, "/tmp"), paths[0]], plain_line)
  } else {
    @act(step, verb, paths, plain_line)
  }
}

// The build's root has to be /w, and its paths as plain as can be.
pub fn check_disguise(seed: u64, declaration_lines: [Text], trace_lines: [Text]) {
  empty = Inputs { declarations: [], trace: [] }
  var twins = Twins { rng: random.new(~seed), plain: empty, disguised: empty }
  for line in declaration_lines + ["ignore .git", "temp /tmp", "temp cache"] { twins.declare(line) }

  at = 1 + twins.rng.below(twins.disguised.declarations.size)
  for link in reverse links {
    twins.disguised.declarations.insert(at, "link {link.path} {link.target}")
  }

  // This shows both audits that the root is a folder, as a private file in it would show just one.
  twins.record("0 found .git/HEAD")
  for line in trace_lines { twins.record(line) }

  // The second time round, each has taken its own additions.
  for _ in 0..2 {
    plain = audit.run(twins.plain.declarations, twins.plain.trace)
    disguised = audit.run(twins.disguised.declarations, twins.disguised.trace)
    expect disguised.findings == plain.findings
    expect report.as_additions(disguised) == report.as_additions(plain)
    expect disguised.private_file_count == plain.private_file_count + twins.private_file_count

    added = report.as_additions(plain).lines().map(line => "{line}")
    twins.plain.declarations.extend(added)
    twins.disguised.declarations.extend(added)
  }
}
