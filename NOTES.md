# Notes

## Rules that must always hold
1. I'm told of a missing ordering only when no chain of declarations already puts the writer before
   the reader.
2. Once I append the additions, my declarations are still accepted and have no cycle, and every problem
   is fixed that isn't marked as needing a fix by hand.
3. Every finding cites the trace lines behind it.
4. None of my declarations is ever removed, even an unused one.
5. If no problem is reported, then in any order that the declarations allow, the traced steps see the same
   files, a listing sees the same names, and a folder's removal takes the same files. A change to a file
   that a step read also rebuilds that step. All of this holds within the limits that README.md gives.
6. Two spellings of one path are one file, and a step's private temporary files are never reported.
7. An audit that saw no event never exits with 0 or 1. With `--all-steps`, exit 0 means that every
   declared step was traced and none has a problem.
8. A tree neither hides a problem nor invents one. I get the same problems as if each path that it
   covers were declared singly, except that a file in it may still be ignored or private, and that
   no `out-tree` counts for a path that the trace only shows as `missing`.
9. `--fold` changes only the additions. The findings, the summary and the exit code are the same as
   without it, and these rules hold for the folded additions too.
10. An `ignore` or `temp` above the root never changes what I'm told about a file in the root, except
    that an ignored file gets no finding or addition that could have covered a problem there. Removing
    a folder above the root still races with what's in the root, and is never a scratch folder's removal.
11. No `out` is proposed for a file that was only moved away and put back.
12. A build that's declared to run as it did isn't failed because a step empties and removes, or renames
    away, an old folder that a later step replaces.
13. A build doesn't pass if its declarations, or the additions, put an old folder's removal between its
    replacement and a step that reads a file from the new one.

## Other rules that a user would notice
README.md gives the main rules, and they aren't repeated here.

### Paths and refusals
- Paths are case-sensitive, and hard links count as different files.
- An `in` or `out` names one path, and a folder's name there doesn't cover the files in it.
- Declared links are taken as fixed, so a trace that renames, replaces or deletes one is refused. Leave a
  link that the build makes undeclared. Declare a link before any that's below it. A path may go through 40
  links, as on Linux.
- A step's `dir` is opened by name at its first line in the trace. From then on, the step goes along
  with its folder, whichever step renames that.
- A mistake in the declarations or in a trace line is reported ahead of "no events", and that goes
  ahead of "not in the trace". The steps are then named in the order declared, quoted as in the inputs.
  A mistake in an `in-tree`, `out-tree` or `except` is reported ahead of one in an `in`, `out` or `after`.
- If two steps' outputs share a path through a tree, the line that's given is the one that names that
  path: the `out`, or the inner `out-tree`, or the later of two for one folder.

### Inputs and rebuilds
- The build tool works like make: a step reruns if one of its declared inputs has changed by its
  turn, and a rerun changes all of its outputs.
- A step's reads of a file that it has already changed aren't inputs, unless a new folder or link has
  brought another since. Nor is checking whether a file is there just before replacing it, reading its
  own declared output from an earlier build, or looking a folder up. Listing a folder is an input.
- A failed lookup of a file that no step makes gets no `in`. It's still a warning if it also races with
  the removal of its folder. If several removals would settle that race, the first in the trace is named.
- A file that a step finds or deletes before writing it, and removes in the end, isn't private. One
  that it writes afresh and leaves in a `temp` folder is, even if an earlier build left it too.

### Who goes first
- Where the trace's order goes against the declared order, the declared order decides whose contents
  a step reads, and a folder's removal is taken to delete its files in its declared turn. Where two steps
  are unordered, the trace decides.
- If two steps' changes to a file overlap in the trace, the one that began first goes first, unless a
  step then saw what that one finally left.
- If a step reads or looks for a file before another step makes it, the maker has to go first. If
  the other step only updates, puts back or deletes a file that was already there, the reader has to go
  first.
- A declared output's readers need their ordering even if its step didn't write it in this trace, within
  the limits that README.md gives.
- Of two steps that each list a folder and change it, the one that made a name first goes first. If
  neither makes one, it's the one that removed one first. A finding about the listing of a subfolder
  doesn't stand for one about its folder.

### The additions
- `out` is proposed only for a file that one step makes from nothing. A source that's updated in place
  gets `in` and `after`.
- If the wanted orderings would make a cycle, a handoff that worked in the trace wins. Next come
  reads that came too soon, then listings, and last come steps that only write over each other's
  file. Among listings, new names come before removed ones, and a name made before the listing wins.
  A listing that loses is ordered the other way round, which counts as fixed. But if the winners would
  leave an old removal between a replacement and its reader, that removal keeps its place in the trace.
- A problem isn't called fixed if the additions would leave another in its place, with the same file
  and steps, unless that one is already marked to be fixed by hand.
- `--fold` never proposes an `except`. If several trees only make a cycle together, the steps take turns
  in the order declared, except that those which a step has to follow go right after it.

### Trees, omissions and unused declarations
- A path isn't "only ever `missing`" if the trace shows it to be there in any way, such as by a path
  below it.
- Renaming or deleting a folder above a tree uses the tree, if that takes or brings a covered path that
  the trace has shown.
- An unused `out-tree` is always worded "never writes", even if its step removes the folder. Of the
  steps that an unused `in-tree` ties its own to, the one whose `step` line comes first is named.
- An `after` is never reported as unused, since it may be there for a reason that no file shows.
- A `covered-input` names a step that declares the file by `in` ahead of one that has it in a tree.
- An undeclared output that's only in a race with a listing is a harmless omission, since declaring it
  wouldn't help.

### Folders and links that move
- A file that's away stays the same file if a step reads it and then writes it, or renames another onto
  it. If it's deleted there, what's later renamed to its old name is a new file.
- A step that uses a path below a link after it's made has to follow the link's maker, even if it used
  the old link before. If it reads or looks up the new link itself, it's ordered as for any file.
- A step that reads or looks for a file below a renamed folder or a new link also needs an order with
  each removal of that folder or link, unless the trace shows the rename bringing that file.
- A rename that only brings ignored or private files races with the removals of its folder, if the
  build uses another path there.
- When an old folder is cleared away, another step hasn't "put it there" by writing a file in it. Nor has
  it by renaming a folder above it, or one whose files the trace has shown, though those files are then
  audited as that step's writes.
- A file that came with a replaced folder or link isn't private just because the old one was. Its path
  gets no `out` for the old one, and a step that reads several sources there gets one finding. An `out`
  of it counts as for any unwritten output, unless that step wrote another file at the path.
- A step that removes a folder, and then reads from another step's replacement of it, can't work in any
  serial run. That's a `lost-read`, unless it's declared to go first or has put a folder or link there itself.
- If a chain puts a step that used the old file after the replacement, or one that used the new file
  before it, that step needs an order with the other file's users, where either changes the file.
