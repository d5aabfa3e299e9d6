// Works out the orderings that listings and subfolders call for. A chain either way round settles
// those, so unlike `need_finder`, this only looks at steps that the declarations leave unordered.
import ./acts { Act }
import ./declarations { Pair, StepId }
import ./naming { NameChange }
import ./needs { Needs, Ordering, Reason }
import ./order { Order }
import ./paths
import ./placements { Placement }
import ./trace { Trace }

pub fn find(trace: Trace, needed: Needs, declared: Order) -> List<Ordering> {
  reported = reported_pairs(needed, declared)
  var covered = covered_pairs(trace, reported), races = List<Ordering>()
  for folder, listed in trace.listed_folders {
    edit pairs = covered.get_or_insert(folder, Set())
    for change in deciding_changes(listed.changes) {
      for listing in listed.listings {
        if not declared.leaves_unordered(change.act.step, listing.step) { continue }
        race = race_between(folder, change, listing)
        if pairs.add(race.edge().pair()) { races.push(race) }
      }
    }
  }

  // These come last, since two steps that already have a finding are ordered by its fix.
  var raced = Set.of(reported.map(((_, pair)) => pair) + races.map(race => race.edge().pair()))
  changed = changed_paths(trace)
  for race in subfolder_races(trace, changed, declared) + rename_races(trace, changed, declared) {
    if raced.add(race.edge().pair()) { races.push(race) }
  }

  races
}

// The file and the two steps of each finding that the needs call for.
fn reported_pairs(needed: Needs, declared: Order) -> List<(Str, Pair)> {
  var reported = needed.lost.map(lost => (lost.file[..], lost.edge().pair()))
  for ordering in needed.orderings {
    if declared.leaves_unordered(ordering.first.step, ordering.then.step) {
      reported.push((ordering.file[..], ordering.edge().pair()))
    }
  }

  reported
}

// For each listed folder, the pairs of steps that are in a finding about a file within it.
fn covered_pairs(trace: Trace, reported: [(Str, Pair)]) -> Map<Text, Set<Pair>> {
  var covered = Map<Text, Set<Pair>>()
  for (file, pair) in reported {
    for folder in paths.with_folders_above(file) {
      if trace.listed_folders.has(folder) { covered.get_or_insert(folder, Set()).add(pair) }
    }
  }

  covered
}

// One change for each step: the first name that it makes, or else the first that it removes. If two
// steps each list the folder and change it, the one that's earlier here is taken as the changer.
fn deciding_changes(changes: [NameChange]) -> List<NameChange> {
  var steps = Set<StepId>(), deciding = List<NameChange>()
  for change in changes.sorted_by(change => not change.is_made) {
    if steps.add(change.act.step) { deciding.push(change) }
  }

  deciding
}

fn race_between(folder: Str, change: NameChange, listing: Act) -> Ordering {
  (changer, lister) = (change.act.party(), listing.party())
  reason = reason_for(change.is_made, change.act.line < listing.line)
  (first, then) = if reason is :late_removed_name { (lister, changer) } else { (changer, lister) }
  name: Text? = if change.name == folder { none } else { change.name }
  Ordering { reason, file: folder, name, first, then }
}

table reason_for(is_made: Bool, is_before_listing: Bool) -> Reason {
  true  | true  => :new_name
  true  | false => :late_new_name
  false | true  => :removed_name
  false | false => :late_removed_name
}

// A folder may hold files that the trace never shows, so making or removing one races with another
// removal of it, or of a folder above it. If a file in it is at stake, its needs order them
// already.
fn subfolder_races(trace: Trace, changed: Set<(StepId, Text)>, declared: Order) -> List<Ordering> {
  var races = List<Ordering>()
  for change in trace.name_changes {
    if changed.has((change.act.step, change.name)) { continue }
    for folder in paths.with_folders_above(change.name) {
      for NameChange { act: removal, .. } in trace.removed_names.get(folder) else continue {
        if not declared.leaves_unordered(change.act.step, removal.step) { continue }
        if not change.is_made and changed.has((removal.step, change.name)) { continue }
        races.push(in_traced_order(change.name, change.act, removal))
      }
    }
  }

  races
}

// A rename that only brings discounted files makes no name. But if the build uses another path in
// that folder, the rename still races with its removals.
fn rename_races(trace: Trace, changed: Set<(StepId, Text)>, declared: Order) -> List<Ordering> {
  var races = List<Ordering>()
  for folder, placed in trace.placed_folders {
    for Placement { act, is_write, .. } in placed.placements {
      if is_write or changed.has((act.step, folder)) { continue }
      for removal in trace.moves.removals.at_or_above(folder) {
        if not declared.leaves_unordered(act.step, removal.step) { continue }
        races.push(in_traced_order(folder, act, removal))
      }
    }
  }

  races
}

fn in_traced_order(folder: Str, a: Act, b: Act) -> Ordering {
  (first, then) = if a.line < b.line { (a, b) } else { (b, a) }
  Ordering { reason: :shared_write, file: folder, first: first.party(), then: then.party() }
}

// Each step with the files that it changes, and with the folders above them.
fn changed_paths(trace: Trace) -> Set<(StepId, Text)> {
  var changed = Set<(StepId, Text)>()
  for file, history in trace.histories {
    for step, use in history.uses() {
      if use.change is none { continue }
      for path in paths.with_folders_above(file) { changed.add((step, path)) }
    }
  }

  changed
}
