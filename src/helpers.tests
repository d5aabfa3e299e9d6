// Lets a test write a short input on one line, with a semicolon between its lines.
pub fn lines_of(text: Str) -> List<Text> { text.split(';').map(line => "{line.trim()}") }

// Every serial run in which each step follows those that it waits for. A cycle leaves none.
pub fn serial_runs(step_count: Size, waits_for: fn(Int, Int) -> Bool) -> List<List<Int>> {
  var runs: List<List<Int>> = [[]]
  steps = List.filled_by(step_count, step => step)
  for _ in steps {
    runs = runs.flat_map(run => {
      steps
        .filter(step => {
          not run.has(step) and steps.all(other => run.has(other) or not waits_for(step, other))
        })
        .map(step => run + [step])
    })
  }

  runs
}
