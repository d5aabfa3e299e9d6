// What the steps did at each path.
//
// A path can hold one file after another. If a step finds a removed file again, once a folder or a
// link has been put in place above it, that's another file, which came with the folder or link.
// Each is one life of the path, and most paths have just one.
import ./acts { Act }
import ./declarations { StepId }
import ./usage { Use, Uses }

// `arrival` brought the file, and `next_arrival` brought the one after it.
pub data Life { uses: Uses = Map(), arrival: Act? = none, next_arrival: Act? = none }

pub fn Life.has_line(self, line: Int) -> Bool {
  not (@arrival is some(start) and line < start.line)
    and not (@next_arrival is some(end) and end.line < line)
}

pub type History {
  pub readonly lives: List<Life>,  // never empty
  // A Use sums up lines, and can't be worked out from two others. So from the second life on, the
  // sum over all of them is kept up too.
  overall: Uses? = none,
}

pub fn History.new(take only: Life) -> History { History { lives: [only] } }

// Each step's use of the path, whichever files were there.
pub fn History.uses(self) -> read Uses { @overall else @lives[0].uses }

// Whether any of its files came with a folder or a link.
pub fn History.is_replaced(self) -> Bool { @lives[@lives.size - 1].arrival is not none }

// Changes the step's use of the file that was there on its line.
pub fn History.update(edit self, act: Act, change: fn(edit Use)) {
  at = @lives.partition_point(life => life.next_arrival is some(end) and end.line < act.line)
  change(edit @lives[at].uses.get_or_insert(act.step, Use.new()))
  if edit @overall is some(uses) { change(edit uses.get_or_insert(act.step, Use.new())) }
}

// Call this when a step finds a file that came with `arrival`.
pub fn History.begin_life(edit self, arrival: Act) {
  last = @lives.size - 1

  // If the trace never showed an old file, its failed lookups are of this one.
  if @lives[last].uses.all((_, use) => use.change is none) {
    @lives[last].arrival = arrival
    return
  }

  if @overall is none { @overall = @lives[0].uses }
  @lives[last].next_arrival = arrival
  @lives.push(Life { arrival })
}

// Whether this step makes the file from nothing, and no other file takes over its path.
pub fn History.is_sole_maker(self, maker: StepId) -> Bool {
  last = @lives.size - 1
  usage.is_sole_maker(@uses(), maker)
    and (last == 0 or usage.is_sole_maker(@lives[last].uses, maker))
}

// A file that came with a folder or a link isn't private just because an earlier one was.
pub fn History.is_private_temporary(self, is_in_temp_folder: Bool) -> Bool {
  usage.is_private_temporary(@uses(), is_in_temp_folder) and @lives.all(life => {
    life.arrival is none or usage.is_private_temporary(life.uses, is_in_temp_folder)
  })
}

// By path, in the order of their first uses, which settles ties between findings.
pub type Histories = Map<Text, History>
