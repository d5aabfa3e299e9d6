// Works out the orderings that listings call for. A chain either way round settles which names a
// listing sees, so unlike `needs`, this only looks at steps that the declarations leave unordered.
import ./declarations { Edge, StepId }
import ./naming { NameChange }
import ./needs { Needs, Ordering, Party, Reason }
import ./order { Order }
import ./paths
import ./trace { ListedFolder, Listing, Trace }

// Two steps in either order, with the lower id first.
type Pair = (StepId, StepId)

fn pair_of(edge: Edge) -> Pair { (min(edge.first, edge.then), max(edge.first, edge.then)) }

pub fn find(trace: Trace, needed: Needs, declared: Order) -> List<Ordering> {
  var covered = covered_pairs(trace, needed, declared), races = List<Ordering>()
  for folder, listed in trace.listed_folders {
    edit pairs = covered.get_or_insert(folder, Set())
    for change in deciding_changes(listed.changes) {
      for listing in listed.listings {
        if not declared.leaves_unordered(change.step, listing.step) { continue }
        race = race_between(change, listing)
        if pairs.add(pair_of(race.edge())) { races.push(race) }
      }
    }
  }

  // These come last, since two steps that already have a finding are ordered by its fix.
  var raced = Set.of(races.map(race => pair_of(race.edge())))
  for folder, listed in trace.listed_folders {
    for race in subfolder_races(trace, listed, declared) {
      pair = pair_of(race.edge())
      if not covered[folder].has(pair) and raced.add(pair) { races.push(race) }
    }
  }

  races
}

// For each listed folder, the pairs of steps that are in a finding about a file within it.
fn covered_pairs(trace: Trace, needed: Needs, declared: Order) -> Map<Text, Set<Pair>> {
  var reported = needed.lost.map(lost => {
    (lost.file[..], Edge { first: lost.remover.step, then: lost.reader.step })
  })

  for ordering in needed.orderings {
    if declared.leaves_unordered(ordering.first.step, ordering.then.step) {
      reported.push((ordering.file[..], ordering.edge()))
    }
  }

  var covered = Map<Text, Set<Pair>>()
  for (file, edge) in reported {
    for folder in paths.with_folders_above(file) {
      if trace.listed_folders.has(folder) {
        covered.get_or_insert(folder, Set()).add(pair_of(edge))
      }
    }
  }

  covered
}

// One change for each step: the first name that it makes, or else the first that it removes. If two
// steps each list the folder and change it, the one that's earlier here is taken as the changer.
fn deciding_changes(changes: [NameChange]) -> List<NameChange> {
  var steps = Set<StepId>(), deciding = List<NameChange>()
  for change in changes.sorted_by(change => not change.is_made) {
    if steps.add(change.step) { deciding.push(change) }
  }

  deciding
}

fn race_between(change: NameChange, listing: Listing) -> Ordering {
  changer = party_of(change)
  lister = Party { step: listing.step, lines: [listing.line] }
  reason = reason_for(change.is_made, change.line < listing.line)
  (first, then) = if reason is :late_removed_name { (lister, changer) } else { (changer, lister) }
  Ordering { reason, file: change.name, first, then }
}

table reason_for(is_made: Bool, is_before_listing: Bool) -> Reason {
  true  | true  => :new_name
  true  | false => :late_new_name
  false | true  => :removed_name
  false | false => :late_removed_name
}

// If one step removes a subfolder and another makes it, their order decides what a later listing
// sees.
fn subfolder_races(trace: Trace, listed: ListedFolder, declared: Order) -> List<Ordering> {
  var races = List<Ordering>()
  for name, changes in listed.changes.group_by(change => change.name) {
    // `needs` already orders the steps that change a file.
    if changes.all(change => trace.use_of(name, change.step)?.change is not none) { continue }
    for index, then in changes {
      for first in changes[..index] {
        if first.is_made == then.is_made or not declared.leaves_unordered(first.step, then.step) {
          continue
        }

        if listed.listings.all(listing => {
          declared.puts_before(listing.step, first.step)
            or declared.puts_before(listing.step, then.step)
        }) {
          continue
        }

        races.push(Ordering {
          reason: :shared_write,
          file: name,
          first: party_of(first),
          then: party_of(then),
        })
      }
    }
  }

  races
}

fn party_of(change: NameChange) -> Party { Party { step: change.step, lines: [change.line] } }
