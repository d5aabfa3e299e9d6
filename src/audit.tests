import ./helpers { lines_of }
import ./rules/audits { audit_of, found, worded }

test "unused declarations are reported for steps that ran" {
  extra = "ignore /usr; extend a; in x y /usr/cc; out p q r /usr/log; extend b; in z; out s"
  expect found(:unused, "a read x; a write p; a write q; a delete q; a cd d", extra)
    == ["unused-output a q [3, 4]", "unused-input a y [1, 5]", "unused-output a r [1, 5]"]
}

test "a path in a step's own in-tree is its input, however it's used" {
  verb = each("read", "found", "missing")
  expect audit_of("b {verb} src/x/a.h; b read src", "extend b; in-tree src").findings.is_empty()
  expect found(:stale, "b read src/x/a.h; b read src2", "extend b; in-tree src; except src/x")
    == ["missed-rebuild b src/x/a.h [1]", "missed-rebuild b src2 [2]"]
}

test "an in-tree follows the producers of what it covers, and is rebuilt by them" {
  events = "a write f; b read f; b read d/y"
  tied = "extend a; out d/x; extend b; in-tree d"
  expect not audit_of(events, tied).has_problems()
  expect found(:ordering, events, tied + "; except d/x") == ["missing-order b f [1, 2]"]
  expect found(:harmless, "c read d/y", tied + "; out g; extend c; in g")
    == ["covered-input c d/y [1]"]
}

test "an undeclared write into an in-tree is still a missing ordering" {
  expect found(:ordering, "a write d/x; b read d/x", "extend b; in-tree d")
    == ["missing-order b d/x [1, 2]"]
  expect found(:stale, "a write d/x; b read d/x", "extend b; in-tree d").is_empty()
}

test "a file in an in-tree can still be private or ignored" {
  audit = audit_of("a write d/t; a delete d/t; a write d/log", "ignore d/log; extend a; in-tree d")
  expect audit.findings.is_empty() and audit.private_file_count == 1
}

test "a path in an out-tree is its step's output, whether or not it was written" {
  expect audit_of("a write d/x; b read d/x", "extend a; out-tree d; extend b; in d/x").findings
    .is_empty()
  expect found(:ordering, "b read d/x", "extend a; out-tree d") == ["missing-order b d/x [1]"]
  expect found(:ordering, "b write d/x", "extend a; out-tree d") == ["shared-write b d/x [1]"]
  expect found(:harmless, "a write d/x; a write d/y", "extend a; out-tree d; except d/y")
    == ["extra-output a d/y [2]"]
}

test "a file in another step's out-tree can still be private or ignored" {
  audit = audit_of("b write d/t; b delete d/t; b write d/log", "ignore d/log; extend a; out-tree d")
  expect audit.findings.is_empty() and audit.private_file_count == 1
}

test "an out-tree doesn't count for a path that's only ever missing" {
  tree = "extend a; out-tree d"
  events = "b missing d/x; c missing d/x"
  expect not audit_of(events, tree).has_problems()
  expect found(:warning, events, tree) == ["failed-lookup b d/x [1]", "failed-lookup c d/x [2]"]
  expect found(:ordering, "b missing d/x", tree + "; out d/x") == ["missing-order b d/x [1]"]
  expect found(:ordering, "c delete d; b missing d/x", tree).has("missing-order b d/x [1, 2]")
}

test "it counts as soon as any line shows the path to be there" {
  shows = each("found d/x", "read d/x", "write d/x", "delete d/x/y", "rename empty d/x")
  events = "a found empty/f; a delete empty/f; b missing d/x; a {shows}"
  expect found(:stale, events, "extend a; out-tree d")
    .any(text => { text.starts_with("missed-rebuild b d/x ") })
}

test "an in-tree is unused unless its step has an event on a path that it covers" {
  tree = "ignore d/log; extend a; in-tree d d/; except d/old"
  used = each("read d", "found d", "missing d/x/y", "write d/t; a delete d/t", "rename t d/x")
  expect found(:unused, "b write d/x; a {used}", tree).is_empty()

  idle = each("cd d", "read d/log", "read d/old/x", "read d2", "read .")
  expect found(:unused, "b write d/x; a {idle}", tree) == ["unused-input a d [2]"]
}

test "an out-tree is unused unless its step writes or renames to a path that it covers" {
  tree = "ignore d/log; extend a; out-tree d; except d/old"
  used = each("write d/t; a delete d/t", "rename t d/x", "write s/old; a rename s d")
  expect found(:unused, "a {used}", tree).is_empty()
  expect found(:unused, "a write s/t; a delete s/t; a rename s d/s", tree).is_empty()
  expect found(:unused, "a write s/e/x; a rename s d", "extend a; out-tree d/e").is_empty()

  idle =
    each("read d/x", "delete d", "rename d/x y", "write d/log", "write d/old", "rename s d/log")
  expect found(:unused, "b write s/x; a {idle}", tree) == ["unused-output a d [2]"]
}

test "each tree is judged alone, unless it's ignored or its step wasn't traced" {
  expect found(:unused, "a read d/s/x", "extend a; in-tree d d/s d/t") == ["unused-input a d/t [1]"]
  expect found(:unused, "a read d/s/x", "extend a; in-tree d d/s; except d/s")
    == ["unused-input a d [1]"]
  expect found(
    :unused,
    "a cd .",
    "ignore d; extend a; in-tree d; out-tree d/s; extend b; in-tree e",
  ).is_empty()
}

fn tie_of(extra: Str) -> Text {
  [finding] = audit_of("c cd .", extra).findings else panic("c has one input")
  finding.message.cut_text("does tie it to ").1 else "nobody"
}

test "an unused input names the first declared step that it ties its own to" {
  expect tie_of("extend c; in-tree d; extend b; out d/x; extend a; out-tree d/s") == "a"
  expect tie_of("extend c; in-tree d; except d/s; extend b; out d/x; extend a; out-tree d/s") == "b"
  expect tie_of("extend c; in-tree d/s; extend b; out-tree d") == "b"
  expect tie_of("extend c; in d/x; extend b; out-tree d") == "b"
  expect tie_of("ignore d/x; extend c; in-tree d; out d/x; extend a; out d2") == "nobody"
}

test "removing an ignored folder above the root still takes what's in the root" {
  events = "a delete /u; b write t/x; b delete t/x; b rename t d; c read /"
  audit = run(lines_of("root /u/w; ignore /u; step a; step b; step c; in /"), lines_of(events))
  expect audit.findings.map(finding => finding.message)
    == ["a and b both change d, and nothing puts a before b"]
}

test "a reader of a replaced folder needs the step that replaced it, and the additions fix that" {
  events = "a {each("delete", "write")} d/x; a delete d; a rename t d; b read d/x"
  expect found(:ordering, events) == ["missing-order b d [2, 4]"]
  expect found(:stale, events, "extend a; in t") == ["missed-rebuild b d/x [4]"]
  expect found(:by_hand, events).is_empty()
}

test "a file comes with a folder or link that's put anywhere above it, however the old one went" {
  remove = each("delete d/p/x", "delete d/p", "delete d", "rename d/p/x y", "rename d old")
  place = each("write d", "rename t d", "write d/p", "write t/y; a rename t d")
  look = each("read d/p/x", "found d/p/x", "rename d/p/x z")
  stale = found(:stale, "a write d/p/x; a {remove}; a {place}; a {look}", "extend a; in t d d/p")
  expect stale.size == 1 and stale[0].starts_with("missed-rebuild a d/p/x ")
}

test "a file that's brought or written since isn't a source" {
  fed = "extend a; out stamp; extend b; in stamp"
  expect not audit_of("a delete d/x; a write t/x; a rename t d; b read d/x", fed).has_problems()
  expect not audit_of("a delete d/x; a write d; a write d/x; b read d/x", fed).has_problems()
  expect found(:stale, "a delete d/x; a write d; b read d/x", fed) == ["missed-rebuild b d/x [3]"]
}

test "a removal after the replacement counts as for any source" {
  replaced = "a delete d/x; a delete d; a rename t d"
  expect found(:ordering, "{replaced}; b read d/x; c delete d", "extend b; after a")
    .has("clobbered-read c d/x [4, 5]")
  expect found(:by_hand, "{replaced}; b read d/x; c delete d").is_empty()

  chained = "extend c; after a; extend b; after c"
  remove = each("delete d/x", "delete d")
  expect found(:ordering, "{replaced}; b read d/x; c {remove}", chained)
    == ["lost-read b d/x [4, 5]"]
  expect found(:ordering, "{replaced}; c {remove}; b read d/x", chained)[0].starts_with("lost-read")
}

test "a step that reads one source after another at a path is told once" {
  expect found(:stale, "a write l; a read l/x; a delete l; a write l; a read l/x")
    == ["missed-rebuild a l/x [2]"]
}

test "the step that wrote the old file doesn't cover the new one" {
  events = "a write d/x; b delete d; b rename t d; c read d/x"
  extra = "extend a; out d/x stamp; extend b; after a; in t; extend c; after b; in stamp"
  expect found(:stale, events, extra) == ["missed-rebuild c d/x [4]"]
  expect not audit_of(events, extra + " d/x").has_problems()
}

test "a step that replaces a folder may declare what comes with it" {
  events = "a delete d/x; a delete d; b rename t d; c read d/x"
  extra = "extend b; in t; out-tree d; extend c; in d/x"
  expect not audit_of(events, extra + "; extend b; after a").has_problems()
  expect found(:by_hand, events, extra).is_empty()
}

test "a removal that's declared to follow the replacement races with the new file's readers" {
  events = "a delete d/x; b write d; c read d/x"
  expect worded(events, "extend a; after b; extend c; after b") == [
    "clobbered-read: a replaces or removes d/x, which c uses, and nothing puts c before a [1, 3]",
  ]
}

test "a lookup that has to wait for the replacement races with the new file's removal" {
  events = "a delete d/x; b missing d/x; a write d; c read d/x; c delete d/x"
  expect found(:ordering, events, "extend b; after a; extend c; after a")
    == ["clobbered-read c d/x [2, 5]"]
}

test "renaming a folder uses a tree in it, if a file there is shown while it's away and comes back" {
  tree = "extend a; in-tree d/s"
  expect found(:unused, "a rename d e; b read e/s/x; c rename e/s d/s", tree).is_empty()
  expect found(:unused, "a rename d e; {each("b read e/s/x", "c rename e d")}", tree)
    == ["unused-input a d/s [1]"]
}

test "an empty folder that's been renamed uses a tree when it goes on with the folder above it" {
  emptied = "a write t/x; a delete t/x; a rename t d/s"
  expect found(:unused, "{emptied}; b {each("delete d", "rename d e")}", "extend b; in-tree d/s")
    .is_empty()
  expect found(:unused, "{emptied}; b rename d e; c rename e f", "extend c; out-tree f/s")
    .is_empty()
  expect found(:unused, "{emptied}; b delete d; c delete d", "extend c; in-tree d/s")
    == ["unused-input c d/s [5]"]
}

test "an old removal of the folder that's declared to come late races with the new file's changers" {
  events = "a delete l; b write l; c read l/x; c write l/x"
  expect found(:ordering, events, "extend a; after c; extend c; after b").is_empty()
  expect found(:ordering, events, "extend a; after b; extend c; after b")
    == ["shared-write a l/x [1, 4]"]
  expect found(
    :ordering,
    "a delete l; b write l; b read l/x; c delete l/x",
    "extend a; after b; extend c; after b",
  ) == ["shared-write a l/x [1, 4]"]
}

test "a step needs no `in` for an old folder that it clears away, whenever that's shown" {
  clear = each("read d; a delete d", "rename d old", "read d; a rename d old")
  shown = each("c found d/x; a {clear}", "c delete d/x; a {clear}", "a {clear}; c write d/x")
  events = "{shown}{each("", "; b delete d; b write d")}"
  audit = audit_of(events, "extend b; after a c")
  expect not audit.findings.any(finding => finding.file == "/w/d" and finding.step == 0)
}

test "a subfolder that goes with the old folder isn't read from a later step either" {
  events = "a read d/p; a {each("delete d", "rename d old")}; b write d/p; c read d/p/x"
  expect not audit_of(events, "extend a; in d; extend b; after a; extend c; after b; in d/p/x")
    .has_problems()
}

test "a path with nothing shown below it is still read by the step that clears it away" {
  events = "a {each("read d; a delete d", "rename d old")}; b write d; c missing d/x; c read old/x"
  expect audit_of(events, "extend b; after a").findings
    .any(finding => { finding.kind is :reversed_order and finding.file == "/w/d" })
}

test "a folder that another step put there is still an input of the step that clears it away" {
  events =
    "a {each("write d", "rename t d")}; b read d/x; b {each("read d; b delete d", "rename d e")}"
  expect found(:stale, events, "extend a; in t; extend b; after a; in d/x")
    == ["missed-rebuild b d [1, 3]"]
}

test "what another step put there earlier doesn't count once it's gone" {
  events = "a write d; a delete d; a write d/x; b read d; b delete d; c write d"
  expect not audit_of(events, "extend b; after a; extend c; after b").has_problems()
}

test "a file that goes along with an old folder isn't read from its replacement" {
  replace = each("write t/x; b rename t d", "write d; b write d/x")
  events = "a found d/x; a rename d old; b {replace}; c read d/x"
  chained = "extend b; after a; extend c; after b; in d/x"
  expect found(:ordering, events, chained).is_empty()
  expect found(:stale, events, chained) == ["missed-rebuild a d/x [2]"]
  expect not audit_of(events, "{chained}; extend b; out-tree d").has_problems()
}

test "it's still read too soon if the folder isn't replaced, or if the file is moved alone" {
  events = each(
    "a found d/x; a rename d old; b write d/x",
    "a found d/x; a rename d old; a rename old d; b write d/x",
    "a rename d/x y; b write t/x; b rename t d",
  )

  expect found(:ordering, events, "extend b; after a")
    .any(text => { text.starts_with("reversed-order a d/x ") })
}

const late = "extend a; after b; extend c; in d d/x; extend b; in t"

test "a late removal takes the folder itself from a step that looks it up" {
  events = "a delete d; b rename t d; c found d; c read d/x"
  expect found(:ordering, events, "{late}; extend c; after a")
    == ["lost-read c d [1, 3]", "lost-read c d/x [1, 4]"]
  expect found(:ordering, events, "{late}; extend c; after b")
    == ["clobbered-read a d [1, 3]", "clobbered-read a d/x [1, 4]"]
}

test "a late removal loses no read if the file is put back in between" {
  replace = each("b rename t d", "b write t/x; b rename t d")
  events = each(
    "a rename d e; a rename e d; z delete d; {replace}; c read d/x",
    "a rename d e; y rename e d; z delete d; {replace}; c read d/x",
    "a delete d; y write d/x; z delete d; {replace}; c read d/x",
    "a delete d; {replace}; c read d/x; y write d/x",
  )

  between = "step z; step y; after a; extend b; after z; extend c; after y"
  expect not found(:ordering, events, "{late}; {between}").any(text => text.starts_with("lost"))
}

test "a folder or link only puts a file back if the trace shows the file in it" {
  chained = "{late}; extend c; after a; extend a; in d/x"
  relinked = "b delete d; b write d; c read d/x"
  expect not found(:ordering, "a delete d; a write d; a read d/x; {relinked}", chained)
    .any(text => text.starts_with("lost-read c"))
  expect found(:ordering, "a delete d; a write d; {relinked}", chained)
    == ["lost-read c d/x [1, 5]"]
  expect found(:ordering, "a rename d e; a delete e/x; a rename e d; {relinked}", chained)
    == ["lost-read c d/x [1, 6]"]
}

test "a reader goes before a late step that would replace the link again" {
  events = "a delete d; a write d; b delete d; b write d; c read d/x"
  expect found(:ordering, events, "{late}; extend c; after b") == ["clobbered-read a d/x [1, 5]"]
  expect not audit_of(events, "{late}; extend c; after b; extend a; after c").has_problems()
}

test "an old removal loses its own step's read too, unless it's declared to go first" {
  replace = each("write d", "write t/x; b rename t d", "write d; b write d/x")
  events = "a {each("delete d", "delete d/x")}; b {replace}; a read d/x{each("", "; a write d/x")}"
  expect found(:ordering, events, each(late, ""))
    .any(text => text.starts_with("lost-read a d/x [1, "))
}

test "steps that each replace a link as they overlap only need an order" {
  events = "a delete d; a write d; b delete d; b write d; a read d/x"
  expect not audit_of(events, "extend a; after b; in d/x").has_problems()
}

test "an empty folder that goes along with its parent is shown at its new path" {
  events = "a write t/x; a delete t/x; a rename t e/s; b missing d/s; a rename e d"
  expect found(:ordering, events, "extend c; out-tree d/s").has("missing-order b d/s [4]")
}

test "on a replaced path, a late removal that's undone still counts as a deletion" {
  away_and_back = "c rename d e; c rename e d"
  events = "{away_and_back}; b write d; a write d/x; c read d/x; a delete d; a write d; c read d/x"
  expect found(:by_hand, events) == ["clobbered-read a d [5, 6]"]
}

test "the additions don't put a reader after a late removal, even for the removal's own output" {
  audit = audit_of("c delete d; b rename t d; a rename d/x y", "extend c; after b; out d/x")
  expect audit.additions.map(addition => addition.declaration) == [:input(1, "/w/t"), :after(0, 1)]
}
