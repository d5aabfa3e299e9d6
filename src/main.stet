// The command line and the files. Everything else works on lines of text, and uses no port.
import cli
import io
import system
import ./audit
import ./folding { Threshold }
import ./json_report
import ./report
import ./words { BadLine }

// Compares what build steps declare with a trace of the files that they touched.
// Exits with 0 if there's no problem, 1 if there is, 2 for bad input, and 3 if output was lost.
data Options {
  declarations: cli.File,  // the declared build steps
  trace: cli.FileOrDash,   // what each step touched, or - for standard input
  format: Format = :text,  // `additions` prints only the lines to append to DECLARATIONS
  problems_only: Bool,     // leave out warnings, harmless omissions and unused declarations
  all_steps: Bool,         // refuse a trace that has no line for some declared step
  fold: Threshold?,        // propose an `in-tree` for N or more of a step's inputs in one folder
}

type Format = text | json | additions

Options is cli.Cli {
  declarations as "DECLARATIONS",
  trace as "TRACE",
  format as "--format",
  problems_only as "--problems-only",
  all_steps as "--all-steps",
  fold as "--fold N"
}

data Refusal { message: Text }

fn refuse_line(file_name: Str, bad: BadLine) -> Refusal {
  Refusal { message: "{file_name}:{bad.line}: {bad.message}" }
}

fn read_lines(path: Path?, file_name: Str) -> List<Text> {
  var lines = List<Text>()
  io.reader_or_stdin(path).each_line(system.no_limit, bytes => {
    text = bytes.utf8() else fail refuse_line(file_name, BadLine {
      line: lines.size + 1,
      message: "this isn't UTF-8",
    })

    lines.push(text)
  }) catch io.Error(e) {
    fail Refusal { message: "{e.unquoted()}" }
  }

  lines
}

data Outcome { output: Text, has_problems: Bool }

fn run(options: Options) -> Outcome {
  declaration_lines = read_lines(options.declarations.path(), options.declarations.text())
  trace_lines = read_lines(options.trace.path(), options.trace.text())
  var audited = audit.run(declaration_lines, trace_lines, options.fold) catch e {
    fail match e {
      :in_declarations(bad) => refuse_line(options.declarations.text(), bad)
      :in_trace(bad) => refuse_line(options.trace.text(), bad)
      :no_events => Refusal { message: "{options.trace.text()}: the trace has no events" }
    }
  }

  if options.all_steps and not audited.untraced_steps.is_empty() {
    names = report.untraced_names(audited)
    fail Refusal { message: "{options.trace.text()}: not in the trace: {names}" }
  }

  if options.problems_only { audited.keep_only_problems() }
  output = match options.format {
    :text => report.as_text(audited, trace_lines)
    :json => json_report.write(audited)
    :additions => report.as_additions(audited)
  }

  Outcome { output, has_problems: audited.has_problems() }
}

fn main() -> u8 {
  // Only a finished audit gives a verdict.
  claim result > 1 or cli.read<Options> failed _ or audit.run returned _

  // A build only passes if it has no problem and, with --all-steps, no step went untraced.
  claim result != 0
    or cli.read<Options> failed _
    or any cli.read<Options>(_, _, _, _, _) returned options {
      any audit.run(_, _, _) returned audited {
        not audited.findings.any(finding => finding.is_problem())
          and (if options.all_steps { audited.untraced_steps.is_empty() })
      }
    }

  options = cli.read<Options>("buildaudit") catch e { return cli.report(e) }
  outcome = run(options) catch e {
    return io.report(2, "buildaudit: {system.unquoted_line(e.message)}")
  }

  io.with_stdout(add => add(outcome.output)) catch e {
    return io.report(3, "buildaudit: the output is incomplete: {e}")
  }

  if outcome.has_problems { 1 } else { 0 }
}
