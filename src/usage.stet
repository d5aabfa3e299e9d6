// Sums up what one step did to one file.
import ./acts { Party }
import ./declarations { StepId }

// From the weakest evidence that a step depends on a file to the strongest.
pub type LookKind = missing | found | read

// `is_moved_aside` is true if the file only went along with a folder that's later replaced.
pub data Look { kind: LookKind, line: Int, is_moved_aside: Bool = false }

pub fn Look.party(self, step: StepId) -> Party { Party { step, lines: [@line] } }

// The first and last of some trace lines.
pub data Span { first_line: Int, last_line: Int }

pub fn extend_span(span: Span?, line: Int) -> Span {
  Span { first_line: span?.first_line else line, last_line: line }
}

pub fn Span.lines(self) -> List<Int> {
  if @first_line == @last_line { [@first_line] } else { [@first_line, @last_line] }
}

pub fn Span.party(self, step: StepId) -> Party { Party { step, lines: @lines() } }

pub data Change {
  span: Span,
  has_written: Bool,  // false if the step only ever deleted the file
  leaves_file: Bool,
}

// `look` is the step's strongest look at contents that weren't its own.
// `first_read` is the line of its first read of any contents that it didn't go on to remove, which
// for a folder is a listing.
// `was_there` is true if the step read, found or removed the file before it had written it.
pub type Use {
  pub readonly look: Look? = none,
  pub readonly change: Change? = none,
  pub readonly first_read: Int? = none,
  pub readonly was_there: Bool = false,
  has_put_back: Bool = false,
  reread: Int? = none,  // the line of its first read of a file that it had removed
  began_with_rename: Bool = false,
  last_look_lines: [Int; 3] = [0; 3],  // by LookKind, and 0 if there's none
}

// Every use of one file, in the order that the steps first touched it.
pub type Uses = Map<StepId, Use>

pub fn Use.new() -> Use { Use {} }

pub fn Use.record_look(edit self, kind: LookKind, line: Int) {
  @last_look_lines[Int(kind)] = line
  if kind is :read and @first_read is none { @first_read = line }
  if @change is some(change) {
    if kind is :read and not change.leaves_file and @reread is none { @reread = line }
    return
  }

  if kind is not :missing { @was_there = true }
  if @look is some(earlier) and Int(earlier.kind) >= Int(kind) { return }
  @look = Look { kind, line }
}

pub fn Use.record_change(edit self, leaves_file: Bool, line: Int) {
  // Checking whether a file is there before replacing it doesn't make it an input.
  if not @has_read() { @look = none }
  if not leaves_file { @first_read = none }
  if not leaves_file and @change is none { @was_there = true }
  @change = Change {
    span: extend_span(@change?.span, line),
    has_written: leaves_file or @has_written(),
    leaves_file,
  }
}

// A rename carries contents along, so it reads and deletes the old name.
pub fn Use.record_departure(edit self, line: Int) {
  if @change is none { @began_with_rename = true }
  @record_look(:read, line)
  @record_change(leaves_file: false, line: line)
}

// Notes that the step's last write only brought back the file that had left on this line. If the
// step had written or deleted the path before it moved any, the file may be its own work.
pub fn Use.record_return(edit self, left_at: Int) {
  change = @change else return
  if @began_with_rename or left_at <= change.span.first_line { @has_put_back = true }
}

// Drops a read that came after the line `since`, if the step's first change is this removal.
pub fn Use.drop_read(edit self, since: Int, removed_at: Int) {
  if @look is some(look) and since < look.line and @change?.span.first_line == removed_at {
    @look = none
  }
}

pub fn Use.mark_moved_aside(edit self, line: Int) {
  if edit @look is some(look) and look.line == line { look.is_moved_aside = true }
}

// Has the effect that a deletion on this line would have had, though later lines are already in.
pub fn Use.insert_deletion(edit self, line: Int) {
  if @look is some(look) and (look.kind is not :read or look.line > line) { @look = none }
  span = @change?.span else Span { first_line: line, last_line: line }
  @change = Change {
    span: Span { first_line: min(span.first_line, line), last_line: max(span.last_line, line) },
    has_written: @has_written(),
    leaves_file: @leaves_file() and line <= span.last_line,
  }
}

pub fn Use.comes_after(self, line: Int) -> Bool {
  not (@look is some(look) and look.line <= line)
    and not (@change is some(change) and change.span.first_line <= line)
}

// The line of the last look that's at least this strong, if it follows both `look` and `change`.
pub fn Use.repeated_look(self, weakest: LookKind) -> Int? {
  line = try @last_look_lines[Int(weakest)..].max()
  if line > max(@look?.line else 0, @change?.span.last_line else 0) { line } else { none }
}

// The lines on which the step is known to have seen a file, other than before replacing it.
pub fn Use.sighting_lines(self) -> List<Int> {
  var lines = List<Int>()
  if @look is some(look) and look.kind is not :missing { lines.push(look.line) }
  if @reread is some(line) { lines.push(line) }
  if @repeated_look(:found) is some(line) { lines.push_unique(line) }
  lines
}

pub fn Use.may_write_on(self, line: Int) -> Bool {
  @change is some(change)
    and change.has_written
    and change.span.first_line <= line <= change.span.last_line
}

pub fn Use.has_read(self) -> Bool { @look?.kind == :read }
pub fn Use.has_written(self) -> Bool { @change?.has_written == true }
pub fn Use.leaves_file(self) -> Bool { @change?.leaves_file == true }

// Whether what the step writes is a file that was there before, which it updates or puts back.
pub fn Use.keeps_old_file(self) -> Bool { @has_read() or @has_put_back }

// A path that a step wrote is audited as a file, even if it has paths below it, as a link can.
pub fn is_plain_folder(uses: Uses, has_paths_below: Bool) -> Bool {
  has_paths_below and not uses.any((_, use) => use.has_written())
}

// A private temporary file is one that a single step makes from nothing, and then either removes or
// leaves in a temp folder. If a second step so much as looks for it, it isn't private. Nor is an
// old file that ends up gone, since that changes the names in its folder.
pub fn is_private_temporary(uses: Uses, is_in_temp_folder: Bool) -> Bool {
  uses.size == 1 and uses.all((_, use) => {
    use.has_written()
      and not use.keeps_old_file()
      and (if use.leaves_file() { is_in_temp_folder } else { not use.was_there })
  })
}

// Whether this step makes the file from nothing, and no other step writes it.
pub fn is_sole_maker(uses: Uses, maker: StepId) -> Bool {
  uses.get(maker)?.keeps_old_file() == false
    and uses.all((step, use) => use.has_written() == (step == maker))
}
