// These tests run the real main on a simulated machine.
import server/scenarios { CommandResult, run_command, start_command, write_file }

const steps = """
  root /w
  step generate
    out api.h
  step compile
    in api.h
  step docs
  """

fn with_tool(scene: fn()) {
  files = [("steps", steps), ("clean", "generate write api.h\r\ncompile read /w/api.h\r\n")]
  scenarios.run(main, autostart: false, files: files.map(x => (x.0, x.1.bytes)), scene)
}

fn refusal(message: Str) -> CommandResult {
  CommandResult { exit_code: 2, stderr: "buildaudit: {message}\n" }
}

test "a sound build exits with 0" with scenarios {
  with_tool(() => {
    expect run_command("steps clean") == CommandResult {
      stdout: """
        Not in the trace, so not checked: docs
        0 problems in 2 traced steps. Discounted 0 private temporary files.

        """,
    }
  })
}

test "a problem exits with 1, and its trace lines are quoted safely" with scenarios {
  with_tool(() => {
    ran = run_command("steps -", input: "generate write api.h\n\n\tdocs\tread api.h # \u{1b}[2J")
    expect ran.exit_code == 1
    expect ran.stdout.starts_with("""
      Steps that work by luck (1)
        missing-order: docs uses api.h, which generate writes, and nothing puts generate before docs
          trace line 1: generate write api.h
          trace line 3: docs read api.h # \u{fffd}[2J
      """)
  })
}

test "the additions can be appended to the declarations" with scenarios {
  with_tool(() => {
    write_file("trace", "generate write 'a b'\ndocs read 'a b'\ndocs read $'\\n#'")
    ran = run_command("steps trace --format additions")
    expect ran.exit_code == 1
    expect ran.stdout.lines() == [
      "",
      "extend generate",
      "  out 'a b'  # trace lines 1, 2",
      "extend docs",
      "  in 'a b'  # trace lines 1, 2",
      `  in $'\x0a#'  # trace line 3`,
    ]

    write_file("steps", steps + ran.stdout)
    expect run_command("steps trace --format additions") == CommandResult {}
  })
}

test "JSON has the findings and the additions" with scenarios {
  with_tool(() => {
    write_file("trace", "generate write api.h\ndocs read api.h\ndocs missing x")
    expected = `{"findings":[`
      + `{"kind":"missing-order","is_problem":true,"needs_manual_fix":false,"step":"docs",`
      + `"other_step":"generate","file":"api.h","message":"docs uses api.h, which generate writes, `
      + `and nothing puts generate before docs","trace_lines":[1,2]},`
      + `{"kind":"missed-rebuild","is_problem":true,"needs_manual_fix":false,"step":"docs",`
      + `"other_step":"generate","file":"api.h","message":"docs uses api.h, and a change to that `
      + `wouldn't rebuild docs","trace_lines":[1,2]}],`
      + `"additions":[{"step":"docs","keyword":"in","value":"api.h","trace_lines":[1,2]}],`
      + `"untraced_steps":["compile"],"private_temporary_files":0}`
    expect run_command("steps trace --format json --problems-only")
      == CommandResult { exit_code: 1, stdout: expected + "\n" }
    expect run_command("steps trace --format json").stdout.contains(`"kind":"failed-lookup"`)
  })
}

test "bad input exits with 2, and says where it is" with scenarios {
  with_tool(() => {
    expect run_command("steps nowhere") == refusal("nowhere: no such file or folder")
    expect run_command("steps -", input: "\nlink read a")
      == refusal("-:2: no step is declared as link")
    expect run_command("steps -", input: ['\n', 0xff]) == refusal("-:2: this isn't UTF-8")
    write_file("bad", "root /w\nin a")
    expect run_command("bad clean") == refusal("bad:2: expected step NAME before this line")
    expect run_command("steps").exit_code == 2
  })
}

test "a reader that goes away ends the tool with 141" with scenarios {
  with_tool(() => {
    process = start_command("steps clean")
    process.close_output()
    expect process.wait_for_exit(1m) == 141
  })
}
