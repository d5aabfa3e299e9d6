// Audits a short trace of the steps a, b and c, which `extra` has more declarations for.
import ../audit { Audit }
import ../findings { Finding }
import ../helpers { lines_of }

pub fn audit_of(events: Str, extra: Str = "") -> Audit {
  audit.run(lines_of("root /w; step a; step b; step c; {extra}"), lines_of(events))
}

// One group of the report, or the problems that are left for a person.
pub type Selection = ordering | stale | warning | harmless | unused | by_hand

fn Selection.has(self, finding: Finding) -> Bool {
  if self is :by_hand { finding.needs_manual_fix() } else { finding.kind.group.name == @name }
}

// Lists some findings, such as "missing-order b f [1, 2]". With `is_worded`, each has its message
// in place of its step and file.
pub fn found(
  wanted: Selection,
  events: Str,
  extra: Str = "",
  is_worded: Bool = false,
) -> List<Text> {
  audited = audit_of(events, extra)
  audited.findings.filter(finding => wanted.has(finding)).map(finding => {
    Finding { kind, step, file, message, lines, .. } = finding
    if is_worded { return "{kind.label}: {message} {lines}" }
    "{kind.label} {audited.build.show_step(step)} {audited.build.show_file(file)} {lines}"
  })
}

pub fn worded(events: Str, extra: Str = "") -> List<Text> {
  found(:ordering, events, extra, is_worded: true)
}
