import ./helpers { lines_of }

// `extra` has more declarations for the steps a, b and c.
fn audit_of(events: Str, extra: Str = "") -> Audit {
  run(lines_of("root /w; step a; step b; step c; {extra}"), lines_of(events))
}

// Lists the findings of one group, such as "missing-order b f [1, 2]".
fn found(group: findings.Group, events: Str, extra: Str = "") -> List<Text> {
  audit = audit_of(events, extra)
  audit.findings.filter(finding => finding.kind.group == group).map(finding => {
    step = audit.build.show_step(finding.step)
    "{finding.kind.label} {step} {audit.build.show_file(finding.file)} {finding.lines}"
  })
}

test "an ordering is missing unless a chain provides it" {
  events = "a write f; c read f"
  expect found(:ordering, events) == ["missing-order c f [1, 2]"]
  expect found(:ordering, events, "extend b; after a c") == ["missing-order c f [1, 2]"]
  expect found(:ordering, events, "extend c; in f") == ["missing-order c f [1, 2]"]
  expect found(:ordering, events, "extend a; out f; extend c; in ./f").is_empty()
  expect found(:ordering, events, "extend a; out g; extend b; in g; extend c; after b").is_empty()
}

test "the other ways to work by luck" {
  expect found(:ordering, "b missing f; a write f") == ["missing-order b f [1, 2]"]
  expect found(:ordering, "b read f; a write f", "extend a; after b")
    == ["reversed-order b f [1, 2]"]
  expect found(:ordering, "a write f; b read f; c delete f", "extend b; after a; extend c; after a")
    == ["clobbered-read c f [2, 3]"]
  expect found(:ordering, "a write t; a delete t; b write t; b delete t")
    == ["shared-write b t [1, 2, 3, 4]"]
  expect found(:ordering, "a write t; b read t; a delete t") == ["lost-read b t [1, 2, 3]"]
}

test "declarations with a cycle are refused" {
  expect audit_of("a read f", "extend a; out f; after b; extend b; in f") fails :in_declarations(
    BadLine { line: 3, message: "the declarations have a cycle: b before a before b" }
  )
}
