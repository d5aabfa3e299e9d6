# Reviews

## 2027-01-09, of 41f4ddd
Four bugs, none of them in `--fold`. Below, `;` stands for a line break, and the declarations begin
with `root /w`.

### What I tried
- 370,000 random builds with trees, links, renames and removals, some with impossible traces. None
  panicked, had its additions refused, or kept a problem that was called fixed. Some with a problem to
  fix by hand showed a new one in the next audit, on another file but among the same steps.
- 200,000 more, of which those that pass with their additions were replayed in each allowed order on a
  model disk. Ten saw different things, all in a listing with two writers (gap 6).
- 300,000 more against a separate model of the ticket's folding, leaving out those with an `except` or
  a link. It only differed where the model's trees made a cycle.
- By hand: odd values of `--fold`, odd names, CR LF, a BOM, pipes, a full disk, and the gaps below.
- Large builds of up to 60,000 steps or two million lines, with shared logs, locks, staging folders and
  headers. All took under 30 seconds, and `--fold` added at most 2. The costliest for its size was 2,000
  unordered steps that each replace one link: 6 million findings, 20 seconds and 3.6 GB.

### Bugs
**1. A step that replaces a link or a folder can read an undeclared file in it, and the audit passes.**

    declarations: step x86; in asm/types.h; step arm; after x86
    trace:        x86 write asm; x86 read asm/types.h; arm delete asm; arm write asm; arm read asm/types.h

Each step points the link `asm` at its own headers, as `ln -sfn` does. A change to the header that `arm`
reads wouldn't rebuild it, so this is a `missed-rebuild` and exit 1 (NOTES.md, rule 5). The program
gives "0 problems" and exit 0. It does report the read if `arm delete asm` is left out. A folder does
the same:

    declarations: step cc; in cache
    trace:        cc delete vendor/lib.h; cc delete vendor; cc rename cache vendor; cc read vendor/lib.h

README.md says that such a file "is audited as a source". The program gives exit 0, though without the
first line it reports the `missed-rebuild` of `vendor/lib.h`.

**2. A link that's used and then renamed into place needs no order with a step that looks it up.**

    declarations: step ln; in new/x.h; step cc
    trace:        ln write new; ln found new/x.h; ln rename new cur; cc found cur

`ln` makes a link, checks it and renames it to `cur`. If `cc` ran first it wouldn't find `cur`, so this
is a `missing-order`: NOTES.md says that a lookup of a new link is "ordered as for any file". The program
gives "0 problems" and exit 0. It reports the race if `ln found new/x.h` is left out, or if the link is
made in place. With `cc read cur/x.h` as the last line, it proposes `out cur/x.h` for `ln`. That makes an
output of a source behind the link, which nothing wrote, and which cleaning the build would delete.

**3. A correct build fails with a `lost-read` once a folder or a link has been replaced.**

    declarations: step restore; in cache; out vendor; step cc; in vendor vendor/lib.h
    trace:        restore delete vendor/lib.h; restore delete vendor; restore rename cache vendor; cc read vendor/lib.h

That's `rm -r vendor; mv cache vendor`, and then a reader that's declared to follow it. The read worked,
and the declarations allow no other order, so there's no problem. The program says that `vendor/lib.h`
"is gone once restore has run", and to fix it by hand, and exits with 1. Without the first line it gives
0. A link does the same, and passes without `relink delete cur`:

    declarations: step old; in cur/x; step relink; after old; step new; after relink; in cur/x
    trace:        old read cur/x; relink delete cur; relink write cur; new read cur/x

The test "making a link again doesn't hide the files below it from its removal" expects a `lost-read`
in a similar trace, though there the build wrote the file through the old link.

**4. A file that was written again after its removal is called gone, if its writer writes it once more.**

    declarations: step gen; out f; step clean; step use; in f
    trace:        gen write f; clean delete f; gen write f; use read f; gen write f

`use` reads what line 3 wrote, and `clean` before `gen` makes the build safe. The program reports a
`lost-read` from lines 2 and 4, to fix by hand, and proposes that `clean` go after `gen`, which lets it
delete the file that `use` needs. Declaring the right order doesn't clear the `lost-read`. Without the
last line, it does. This takes a trace in which the steps overlap.

### Gaps for the owner to decide
README.md or NOTES.md allows each of these, but they could hurt. All but the last give exit 0.
1. **Steps that share a scratch folder.** Unordered, `a write stage/x; a rename stage pkg/a; b write
   stage/y; b rename stage pkg/b` passes, since both files are private. So does `clean delete tmp` beside
   a step with a private file in `tmp`. In parallel, one takes the other's files, which is the kind of
   failure that SPEC.md is about.
2. **An `out-tree` hides the sources in it.** With `step cc; out-tree .`, an undeclared `cc read main.c`
   gets no finding. If `gen` has `out-tree gen` and feeds `cc`, then `cc read gen/hand.h` is a harmless
   `covered-input`, though no step writes that file and an edit to it rebuilds nothing.
3. **An `ignore` above the root turns the audit off.** With `root /usr/src/app` and the example's
   `ignore /usr`, `a write x; b read x` passes with no warning, even with `--all-steps`.
4. **A link that the build makes hides races.** `ln write latest; gen write v2/x; use read latest/x`
   passes with `gen` unordered, if `use` declares `latest` and `latest/x`.
5. **Listing a folder that the build removes is no input.** In `clean delete out; gen write out/a; index
   read out`, chained by `after`, a new file from `gen` wouldn't rebuild `index`.
6. **Only the first writer makes a name.** With `in e` for `a`, `a read e; a write e/s/y; b write e/s/z`
   passes unordered, though `a` would list `s` if `b` ran first.
7. **A clean build hides a `clean` step's race.** `clean missing out; cc write out/a.o` passes unordered,
   and README.md advises a clean build elsewhere. So does `a write d/x; b found d`.
8. **`--fold` does almost nothing where objects are built beside the headers.** Of 20,000 steps that read
   `src/*.h` and write `src/N.o`, one is folded, and so has to wait for all the rest. 399,981 additions
   remain, and nothing says why. This is the open question in NOTES.md.

## 2027-01-09, of 8e63935
Six more bugs, none of them in `--fold`. The code is the same as in the review above, so its bugs still
stand. The notation is the same too.

### What I tried
- Auditing large builds again once their additions are taken, which found bug 1. About twenty other
  large shapes, such as caches, locks and scratch folders, took under 10 seconds, apart from gap 5.
- What a later, partial rebuild would do, and declared outputs whose step is untraced or writes nothing.
  I tried those by hand, and saw bugs 3 and 5 go stale under a real `make`.
- 250,000 random builds whose steps overlap. Where every problem was called fixed, the next audit
  passed. I replayed the passing ones in other interleavings. Under 200 saw different things, and the
  shortest of those were documented limits, or came from my model dropping empty folders.
- 60,000 random builds with `except`s and declared links, against a separate model of the folding. It
  only differed where the model's trees made a cycle.
- A real `strace` of `gcc` and `ar`, 1,500 sets of odd names taken through the additions and back, and
  appending the additions straight to the declarations. All were right.

### Bugs
**1. A few hundred steps that update one declared input take minutes.**

    declarations: step s0; in db; step s1; in db; after s0; step s2; in db; after s1; and so on
    trace:        s0 read db; s0 write db; s1 read db; s1 write db; and so on

These are just the declarations that the program proposes for this trace, in 0.1 seconds, so anyone who
takes its advice gets here. Auditing them should be as quick. The answer, "0 problems", takes 10 seconds
for 300 steps and 74 for 500, which is a trace of 1,000 lines. I stopped 1,000 steps after 400 seconds.
With 20,000 steps and two such files, it was killed with no message, and a second run had reached 12 GB
when I stopped it. It's as slow without the `after` lines, but takes 0.1 seconds if `s0` has `out db`.
README.md only warns of minutes for missing orderings that would make cycles, and none is missing here.

**2. A source is proposed as an `out` if its folder is renamed and then renamed back.**

    declarations: step pack; step cc; in src/main.c
    trace:        pack rename src app; pack read app/main.c; pack rename app src; cc read src/main.c

That's `mv src app; tar cf app.tar app; mv app src`. No line writes a file, and NOTES.md says that `out`
is only proposed for one that a step makes from nothing. With `pack found src/main.c` as a first line, the
program rightly proposes `in src/main.c` for `pack`, and an `after` for `cc`. Without it, `pack` gets `out
src/main.c` and `in app/main.c`, and the next audit passes. So cleaning the build would delete the source,
and an edit to it doesn't rebuild `pack`. Putting one file back does it too: `hide rename cfg cfg.bak;
restore rename cfg.bak cfg; cc read cfg` proposes `out cfg`.

**3. An undeclared listing is called harmless, though a new name wouldn't rebuild the step.**

    declarations: step scan; in d; out list; step gen; after scan; out d/a; step pack; in list; after gen
    trace:        scan read d; scan write list; gen write d/a; pack read list; pack read d

When `gen` reruns and makes a new name in `d`, `scan` has had its turn. So `pack` isn't rebuilt, and that
build ends with it stale. This is a `missed-rebuild` and exit 1 (NOTES.md, rule 5). The program says that
a change to `d` "reaches it through scan", proposes nothing and exits with 0. For a file, it does require
that the covering step follow the writer.

**4. A declared output loses its ordering if an earlier step changed the file and its own step didn't.**

    declarations: step clean; step gen; after clean; out f; step use; after clean
    trace:        clean delete f; gen cd .; use missing f

Nothing orders `use` with `gen`. NOTES.md says that "a declared output's readers need their ordering even
if its step didn't write it in this trace", so this is a `missing-order`. The program gives exit 0, even
with `--all-steps`, though it reports the race if the first line is `clean cd .`. It also passes when
`gen` is untraced, or when the earlier step writes a default `f` that `use` reads and is rebuilt by. The
test "a step that only declares a file isn't taken for the one that really wrote it" expects no ordering
in that last case. The same thing fails a correct build that has an untraced step:

    declarations: step clean; step gen; after clean; out f; step use; in f
    trace:        clean delete f; use read f

The read worked, and `gen` is declared to make `f` in between, so there's no problem. The program reports
a `lost-read`, to fix by hand, and exits with 1.

**5. A file with two writers is called covered, though only one of them rebuilds its reader.**

    declarations: step a; in a.in; step b; after a; out f stamp; step c; in stamp
    trace:        a read a.in; a write f; b write f; b write stamp; c read stamp; c read f

`a` writes a default, and `b` overrides it. An edit to `a.in` reruns `a` alone, which changes `f` and
doesn't rebuild `c`, so by rule 5 this is a `missed-rebuild`. The program calls it a `covered-input`, says
that `a`'s write "puts no traced step at risk", and exits with 0. README.md lists as proved that the rerun
of a step that writes the file reaches the reader, but that only holds for the last writer.

**6. A problem that the additions do fix is marked to be fixed by hand.**

    declarations: step a; in A B; step b; in A B
    trace:        a read A; a write A; b read A; b write A; b read B; b write B; a read B; a write B

The program proposes `after a` for `b`, and with that the next audit has no problem. But it says of `B`,
"The additions don't fix this. Fix it by hand." For 20,000 steps that update two such files, 16 at a time,
it sends the user to 9,496 problems, though it proposes one chain through all the steps.

### Gaps for the owner to decide
README.md or NOTES.md allows each of these, but they could hurt.
1. **A `clean` step fails a clean build.** There, `rm -f a.o` is traced as `clean missing a.o`. With `cc`
   declared after `clean`, `cc write a.o` then gives two problems to fix by hand. If the two are unordered,
   the fix is `in a.o` for `clean`, which makes it run after `cc` and delete the object.
2. **An undeclared file that its reader deletes is harmless.** `a write t.o; b read t.o; b delete t.o`
   passes if `a` feeds `b` by a stamp. But when `b` alone reruns, `t.o` is gone and the build fails.
3. **A listing can catch another step's temporary file.** `cc write obj/t; pack read obj; cc delete obj/t`
   passes unordered, though `pack` saw that name, and may then fail to open it.
4. **A probe that loses its race with a rename passes.** `cc missing vendor/lib.h; restore rename cache
   vendor` is only a warning, though `cc` may find the header when it runs second. And a path such as
   `cur/../a.h` needs no order with the step that makes the link `cur`.
5. **Listing races take memory by the square of the steps.** If 5,000 unordered steps each list `obj` and
   write a file there, a trace of 10,000 lines gives 12.5 million findings, in 21 seconds and 7 GB. At that
   rate, 20,000 steps would need over 100 GB.
