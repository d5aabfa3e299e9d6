// Tests the command line, the formats and the exit codes, by running the real main on a simulated
// machine. The tests of the audit's rules are in rules/.
import server/scenarios { CommandResult, run_command, start_command, write_file }
import ./commands { passing, refusal, run_audit }

with scenarios

const steps = """
  root /w
  step generate
    out api.h
  step compile
    in api.h
  step docs
  """

const signing = """
  root /w
  step cc; in a.c; out a.o
  step link; in a.o; out app
  step sign; in app; out app.sig
  """

// Starts with the files `steps` and `signing`, and `clean`, which is a sound trace for the first.
fn with_tool(scene: fn()) {
  files = [
    ("steps", steps),
    ("signing", signing.replace("; ", "\n")),
    ("clean", "generate write api.h\r\ncompile read /w/api.h\r\n"),
  ]
  scenarios.run(main, autostart: false, files: files.map(x => (x.0, x.1.bytes)), scene)
}

fn report_options(format: Format, is_problems_only: Bool) -> Text {
  "--format {format.name}" + if is_problems_only { " --problems-only" } else { "" }
}

table Filler | text: Str {
  empty      | "\n"
  spaces     | " \t\r\n"
  comment    | "# tracer started\n"
  old_event  | "  #cc read a.c\n"
}

// None of these events gives a problem, and some leave nothing to audit.
table Trifle | text: Str {
  cd         | "cd ."
  ignored    | "read /usr/bin/cc"
  temporary  | "write /tmp/t"
  lookup     | "missing a.h"
}

// These are declared out of alphabetical order, and run in yet another.
table Task | word: Str {
  pack     | "pack"
  test_all | "'test all'"
  compile  | "cc"
}

test "a sound build exits with 0" {
  with_tool(() => {
    expect run_command("steps clean") == passing("""
      Not in the trace, so not checked: docs
      0 problems in 2 traced steps. Discounted 0 private temporary files.
      """)
  })
}

test "a problem exits with 1, and its trace lines are quoted safely" {
  with_tool(() => {
    ran = run_command("steps -", input: "generate write api.h\n\n\tdocs\tread api.h # \u{1b}[2J")
    expect ran.exit_code == 1
    expect ran.stdout.starts_with("""
      Steps that work by luck (1)
        missing-order: docs uses api.h, which generate writes, and nothing puts generate before docs
          trace line 1: generate write api.h
          trace line 3: docs read api.h # \u{fffd}[2J
      """)
  })
}

test "the additions can be appended to the declarations" {
  with_tool(() => {
    write_file("trace", "generate write 'a b'\ndocs read 'a b'\ndocs read $'\\n#'")
    ran = run_command("steps trace --format additions")
    expect ran.exit_code == 1
    expect ran.stdout.lines() == [
      "",
      "extend generate",
      "  out 'a b'  # trace lines 1, 2",
      "extend docs",
      "  in 'a b'  # trace lines 1, 2",
      `  in $'\x0a#'  # trace line 3`,
    ]

    write_file("steps", steps + ran.stdout)
    expect run_command("steps trace --format additions") == CommandResult {}
  })
}

test "JSON has the findings and the additions" {
  with_tool(() => {
    write_file("trace", "generate write api.h\ndocs read api.h\ndocs missing x")
    expected = `{"findings":[`
      + `{"kind":"missing-order","is_problem":true,"needs_manual_fix":false,"step":"docs",`
      + `"other_step":"generate","file":"api.h","message":"docs uses api.h, which generate writes, `
      + `and nothing puts generate before docs","trace_lines":[1,2]},`
      + `{"kind":"missed-rebuild","is_problem":true,"needs_manual_fix":false,"step":"docs",`
      + `"other_step":"generate","file":"api.h","message":"docs uses api.h, and a change to that `
      + `wouldn't rebuild docs","trace_lines":[1,2]}],`
      + `"additions":[{"step":"docs","keyword":"in","value":"api.h","trace_lines":[1,2]}],`
      + `"untraced_steps":["compile"],"private_temporary_files":0}`
    expect run_command("steps trace --format json --problems-only")
      == CommandResult { exit_code: 1, stdout: expected + "\n" }
    expect run_command("steps trace --format json").stdout.contains(`"kind":"failed-lookup"`)
  })
}

test "bad input exits with 2, and says where it is" {
  with_tool(() => {
    expect run_command("steps nowhere") == refusal("nowhere: no such file or folder")
    expect run_command("steps -", input: "\nlink read a")
      == refusal("-:2: no step is declared as link")
    expect run_command("steps -", input: ['\n', 0xff]) == refusal("-:2: this isn't UTF-8")
    write_file("bad", "root /w\nin a")
    expect run_command("bad clean") == refusal("bad:2: expected step NAME before this line")
    expect run_command("steps").exit_code == 2
  })
}

test "a reader that goes away ends the tool with 141" {
  with_tool(() => {
    process = start_command("steps clean")
    process.close_output()
    expect process.wait_for_exit(1m) == 141
  })
}

test "a trace with no event is refused" {
  with_tool(() => {
    trace = each("", "# tracer started\n\n")
    write_file("trace.txt", trace)
    expect run_command("signing trace.txt") == refusal("trace.txt: the trace has no events")
    expect run_command("signing -", input: trace) == refusal("-: the trace has no events")
    expect run_command("--all-steps --format json signing -", input: trace)
      == refusal("-: the trace has no events")
  })
}

test "a mistake in an input is reported ahead of a trace with no event" {
  expect run_audit("root /w\nin a", "") == refusal("steps:2: expected step NAME before this line")
  expect run_audit("root /w\nstep a\nafter a", "")
    == refusal("steps:2: the declarations have a cycle: a before a")
  expect run_audit(signing, "# '\n'")
    == refusal("-:2: a quote or an escape is unfinished or invalid")
  expect run_audit("root /w", "") == refusal("-: the trace has no events")
}

test "it takes one event of any kind to get a verdict, whatever the options" (
  before: List<Filler>,
  event: Trifle?,
  after: List<Filler>,
  format: Format,
  is_problems_only: Bool,
) {
  var trace = before.map(filler => filler.text).join("")
  if event is some(trifle) { trace.add("cc {trifle.text}\n") }
  trace.add(after.map(filler => filler.text).join(""))
  options = report_options(format, is_problems_only)
  ran = run_audit("{signing}; ignore /usr; temp /tmp", trace, options)
  if event is none {
    expect ran == refusal("-: the trace has no events")
  } else {
    expect ran.exit_code == 0 and ran.stderr == ""
  }
}

test "a build that's traced in part is only refused with --all-steps" {
  trace = "cc read a.c\ncc write a.o\n"
  expect run_audit(signing, trace) == passing("""
    Not in the trace, so not checked: link sign
    0 problems in 1 traced step. Discounted 0 private temporary files.
    """)

  with_tool(() => {
    write_file("trace.txt", trace + each("", "cc read a.h\n"))
    expect run_command("--all-steps signing trace.txt")
      == refusal("trace.txt: not in the trace: link sign")
  })
}

test "a step that runs no command can be traced by a cd" {
  trace = """
    cc read a.c; cc write a.o
    link read a.o; link write app
    sign read app; sign write app.sig
    all cd .
    """
  expect run_audit("{signing}; step all; after sign", trace, "--all-steps")
    == passing("0 problems in 4 traced steps. Discounted 0 private temporary files.")
}

test "a mistake in an input is reported ahead of a step with no line" {
  expect run_audit(signing, "cc read a.c\nlin read a.o", "--all-steps")
    == refusal("-:2: no step is declared as lin")
  expect run_audit("{signing}; extend cc; after link", "cc read a.c", "--all-steps")
    == refusal("steps:5: the declarations have a cycle: link before cc before link")
}

// A step with no trifle reads a header that it doesn't declare, which is a problem.
test "--all-steps names each step with no line, and otherwise changes nothing" (
  turns: List<(Task, Trifle?)>,
  format: Format,
  is_problems_only: Bool,
) {
  declarations = "root /w\nignore /usr\ntemp /tmp\n"
    + Task.all.map(task => "step {task.word}\n").join("")
    + "extend pack\n  after cc\n"
  trace = turns.map(((task, trifle)) => "{task.word} {trifle?.text else "read a.h"}\n").join("")
  untraced = Task.all.filter(task => not turns.any(turn => turn.0 == task))
  options = report_options(format, is_problems_only)
  ran = run_audit(declarations, trace, options + " --all-steps")
  if turns.is_empty() {
    expect ran == refusal("-: the trace has no events")
  } else if untraced.is_empty() {
    expect ran == run_audit(declarations, trace, options)
  } else {
    expect ran == refusal("-: not in the trace: {untraced.map(task => task.word).join(" ")}")
  }
}
