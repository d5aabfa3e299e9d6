# Reviews

## 2027-01-09, of 41f4ddd
Four bugs, none of them in `--fold`. Below, `;` stands for a line break, and the declarations begin
with `root /w`.

### What I tried
- 370,000 random builds with trees, links, renames and removals, some with impossible traces. None
  panicked, had its additions refused, or kept a problem that was called fixed. Some with a problem to
  fix by hand showed a new one in the next audit, on another file but among the same steps.
- 200,000 more, of which those that pass with their additions were replayed in each allowed order on a
  model disk. Ten saw different things, all in a listing with two writers (gap 6).
- 300,000 more against a separate model of the ticket's folding, leaving out those with an `except` or
  a link. It only differed where the model's trees made a cycle.
- By hand: odd values of `--fold`, odd names, CR LF, a BOM, pipes, a full disk, and the gaps below.
- Large builds of up to 60,000 steps or two million lines, with shared logs, locks, staging folders and
  headers. All took under 30 seconds, and `--fold` added at most 2. The costliest for its size was 2,000
  unordered steps that each replace one link: 6 million findings, 20 seconds and 3.6 GB.

### Bugs
**1. A step that replaces a link or a folder can read an undeclared file in it, and the audit passes.**

    declarations: step x86; in asm/types.h; step arm; after x86
    trace:        x86 write asm; x86 read asm/types.h; arm delete asm; arm write asm; arm read asm/types.h

Each step points the link `asm` at its own headers, as `ln -sfn` does. A change to the header that `arm`
reads wouldn't rebuild it, so this is a `missed-rebuild` and exit 1 (NOTES.md, rule 5). The program
gives "0 problems" and exit 0. It does report the read if `arm delete asm` is left out. A folder does
the same:

    declarations: step cc; in cache
    trace:        cc delete vendor/lib.h; cc delete vendor; cc rename cache vendor; cc read vendor/lib.h

README.md says that such a file "is audited as a source". The program gives exit 0, though without the
first line it reports the `missed-rebuild` of `vendor/lib.h`.

**2. A link that's used and then renamed into place needs no order with a step that looks it up.**

    declarations: step ln; in new/x.h; step cc
    trace:        ln write new; ln found new/x.h; ln rename new cur; cc found cur

`ln` makes a link, checks it and renames it to `cur`. If `cc` ran first it wouldn't find `cur`, so this
is a `missing-order`: NOTES.md says that a lookup of a new link is "ordered as for any file". The program
gives "0 problems" and exit 0. It reports the race if `ln found new/x.h` is left out, or if the link is
made in place. With `cc read cur/x.h` as the last line, it proposes `out cur/x.h` for `ln`. That makes an
output of a source behind the link, which nothing wrote, and which cleaning the build would delete.

**3. A correct build fails with a `lost-read` once a folder or a link has been replaced.**

    declarations: step restore; in cache; out vendor; step cc; in vendor vendor/lib.h
    trace:        restore delete vendor/lib.h; restore delete vendor; restore rename cache vendor; cc read vendor/lib.h

That's `rm -r vendor; mv cache vendor`, and then a reader that's declared to follow it. The read worked,
and the declarations allow no other order, so there's no problem. The program says that `vendor/lib.h`
"is gone once restore has run", and to fix it by hand, and exits with 1. Without the first line it gives
0. A link does the same, and passes without `relink delete cur`:

    declarations: step old; in cur/x; step relink; after old; step new; after relink; in cur/x
    trace:        old read cur/x; relink delete cur; relink write cur; new read cur/x

The test "making a link again doesn't hide the files below it from its removal" expects a `lost-read`
in a similar trace, though there the build wrote the file through the old link.

**4. A file that was written again after its removal is called gone, if its writer writes it once more.**

    declarations: step gen; out f; step clean; step use; in f
    trace:        gen write f; clean delete f; gen write f; use read f; gen write f

`use` reads what line 3 wrote, and `clean` before `gen` makes the build safe. The program reports a
`lost-read` from lines 2 and 4, to fix by hand, and proposes that `clean` go after `gen`, which lets it
delete the file that `use` needs. Declaring the right order doesn't clear the `lost-read`. Without the
last line, it does. This takes a trace in which the steps overlap.

### Gaps for the owner to decide
README.md or NOTES.md allows each of these, but they could hurt. All but the last give exit 0.
1. **Steps that share a scratch folder.** Unordered, `a write stage/x; a rename stage pkg/a; b write
   stage/y; b rename stage pkg/b` passes, since both files are private. So does `clean delete tmp` beside
   a step with a private file in `tmp`. In parallel, one takes the other's files, which is the kind of
   failure that SPEC.md is about.
2. **An `out-tree` hides the sources in it.** With `step cc; out-tree .`, an undeclared `cc read main.c`
   gets no finding. If `gen` has `out-tree gen` and feeds `cc`, then `cc read gen/hand.h` is a harmless
   `covered-input`, though no step writes that file and an edit to it rebuilds nothing.
3. **An `ignore` above the root turns the audit off.** With `root /usr/src/app` and the example's
   `ignore /usr`, `a write x; b read x` passes with no warning, even with `--all-steps`.
4. **A link that the build makes hides races.** `ln write latest; gen write v2/x; use read latest/x`
   passes with `gen` unordered, if `use` declares `latest` and `latest/x`.
5. **Listing a folder that the build removes is no input.** In `clean delete out; gen write out/a; index
   read out`, chained by `after`, a new file from `gen` wouldn't rebuild `index`.
6. **Only the first writer makes a name.** With `in e` for `a`, `a read e; a write e/s/y; b write e/s/z`
   passes unordered, though `a` would list `s` if `b` ran first.
7. **A clean build hides a `clean` step's race.** `clean missing out; cc write out/a.o` passes unordered,
   and README.md advises a clean build elsewhere. So does `a write d/x; b found d`.
8. **`--fold` does almost nothing where objects are built beside the headers.** Of 20,000 steps that read
   `src/*.h` and write `src/N.o`, one is folded, and so has to wait for all the rest. 399,981 additions
   remain, and nothing says why. This is the open question in NOTES.md.
