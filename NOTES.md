# Notes

## Open questions about the spec
- **What do the two inputs look like?** The spec gives no format, so README.md defines one for each.
- **When does the bank's build tool rerun a step?** We assume that it works like make: a step reruns
  if one of its declared inputs has changed by its turn, and a rerun changes all of its outputs. A
  tool that skips later steps when an output's contents are unchanged is stricter. There, an input
  that we call harmless because a chain covers it should be declared too.
- **Is a failed lookup a problem?** If no step makes the file, creating it by hand wouldn't trigger
  a rebuild. But a compiler makes many such lookups, and most build tools can't declare a file that
  isn't there. So it's a warning, with no addition, and it doesn't change the exit code.

## Rules that must always hold
1. I'm told of a missing ordering only when no chain of declarations already puts the writer before
   the reader.
2. Taking the proposed additions never gives my build a cycle.
3. Every finding cites the trace lines behind it.
4. None of my declarations is ever removed, even an unused one.
5. If no problem is reported, the traced steps see the same files in any order that the declarations
   allow, and a change to a file that a step read rebuilds that step.
6. Taking the additions fixes every problem that isn't marked as needing a fix by hand.
7. Two spellings of one path are one file, and a step's private temporary files are never reported.
