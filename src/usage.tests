type Deed = look(LookKind) | write | delete

// Each deed has an even line, which leaves the odd ones for a deletion.
fn Use.record_all(edit self, deeds: [Deed], first_index: Int) {
  for index, deed in deeds {
    line = 2 * (first_index + index + 1)
    match deed {
      :look(kind) => @record_look(kind, line)
      :write => @record_change(leaves_file: true, line: line)
      :delete => @record_change(leaves_file: false, line: line)
    }
  }
}

test "a deletion that's inserted counts as if it had been traced" (
  before: List<Deed>,
  after: List<Deed>,
) {
  line = 2 * before.size + 1
  var traced = Use.new()
  traced.record_all(before, 0)
  traced.record_change(leaves_file: false, line: line)
  traced.record_all(after, before.size)

  var inserted = Use.new()
  inserted.record_all(before + after, 0)
  inserted.insert_deletion(line)
  expect inserted.look == traced.look and inserted.change == traced.change
}
