// Audits small random builds whose root is deep in the disk, with and without an `ignore` or a
// `temp` above it.
import random
import ./audit
import ./findings { Finding }
import ./scaffold { is_within, pick }

const step_count = 3
const root = "/u/s/w"
const above_root = ["/u/s", "/u", "/"]

// A rename keeps to one of these lists, so that no folder is moved into itself.
const folders: List<Text> = ["/u/s/w/d", "/u/s/w/e", "/u/s/w2"]

const files: List<Text> = [
  "/u/s/w/f", "/u/s/w/d/x", "/u/s/w/d/y", "/u/s/w/e/x", "/u/s/w2/x", "/u/x",
]

fn random_event(edit rng: random.Rng) -> Text {
  match rng.below(12) {
    0..=5 => {
      verb = pick(edit rng, ["read", "read", "found", "missing", "write", "write", "delete"])
      "{verb} {pick(edit rng, files)}"
    }
    6 => "rename {pick(edit rng, files)} {pick(edit rng, files)}"
    7 | 8 => "rename {pick(edit rng, folders)} {pick(edit rng, folders)}"
    9 | 10 => "{pick(edit rng, ["read", "delete"])} {pick(edit rng, folders)}"
    else => "{pick(edit rng, ["read", "delete"])} {pick(edit rng, [root, "/u/s", "/u"])}"
  }
}

data World { declarations: List<Text>, trace: List<Text> }

// Each step only follows earlier ones, and has its own output, so the declarations are valid.
fn random_world(seed: u64) -> World {
  var rng = random.new(seed), declarations: List<Text> = ["root {root}"]
  for step in 0..step_count {
    declarations.push("step {step}")
    if step > 0 and rng.below(3) == 0 { declarations.push("after {rng.below(step)}") }
    if rng.below(3) == 0 { declarations.push("in {files[rng.below(step + 1)]}") }
    if rng.below(3) == 0 { declarations.push("out {files[step]}") }
  }

  if rng.below(3) == 0 {
    declarations.push(pick(edit rng, ["ignore d", "temp d", "temp ."]))
  }

  trace =
    List.filled_by(1 + rng.below(12), _ => { "{rng.below(step_count)} {random_event(edit rng)}" })

  World { declarations, trace }
}

fn World.findings(self, more: [Text]) -> List<Finding> {
  audit.run(@declarations + more, @trace).findings
}

fn in_root(found: [Finding], keeps_fixes: Bool = true) -> List<Finding> {
  found.filter(finding => is_within(finding.file, root)).map(finding => Finding {
    ..finding,
    is_fixed_by_additions: keeps_fixes and finding.is_fixed_by_additions,
  })
}

fn has_race_outside(found: [Finding]) -> Bool {
  found.any(finding => finding.kind.group is :ordering and not is_within(finding.file, root))
}

test "an ignore or a temp above the root changes no finding about a path in it" (seed: u64) {
  world = random_world(seed)
  plain = world.findings([])

  // An addition for a path beside the root can happen to fix something in it.
  keeps_fixes = not world.trace.any(line => line.contains("/u/s/w2") or line.contains("/u/x"))
  for keyword in ["ignore", "temp"] {
    for folder in above_root {
      discounted = world.findings(["{keyword} {folder}"])

      // A race outside the root can stand for one in it between the same steps.
      if has_race_outside(plain) or has_race_outside(discounted) { continue }
      expect in_root(discounted, keeps_fixes) == in_root(plain, keeps_fixes)
    }
  }
}

test "an ignore above the root still covers the files beside it" (seed: u64) {
  for folder in above_root {
    for finding in random_world(seed).findings(["ignore {folder}"]) {
      expect not files.has(finding.file)
        or is_within(finding.file, root)
        or not is_within(finding.file, folder)
    }
  }
}

test "an ignore of the root itself leaves no finding in it" (seed: u64) {
  expect not in_root(random_world(seed).findings(["ignore ."])).any(one => files.has(one.file))
}
