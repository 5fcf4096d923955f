// Pairs each starting group with an earlier one, and compares them at the same age.
import ./cohorts { Cohort, Retention }
import ./mix { SourceChange, Split }
import ./periods { Period }
import ./study { Age, Study }

pub data Comparison {
  earlier: Text,
  later: Text,
  sources: List<SourceChange>,
  is_partial: Bool,  // An outage left some sources out.
  split: Split,
}

// One group's retention at one age. It has an entry for each source that has members.
data Snapshot { label: Text, by_source: Map<Text, Retention> }

fn Snapshot.new(study: Study, cohort: Cohort, period: Period) -> Snapshot {
  var by_source = Map<Text, Retention>()
  for source, members in cohort.members.group_by(member => member.source) {
    by_source[source] = cohorts.retention(members, period, study.coverage)
  }

  Snapshot { label: study.label_of(cohort), by_source }
}

fn Snapshot.hides(self, source: Str) -> Bool { @by_source.get(source)?.observed == 0 }

fn Snapshot.retention_of(self, source: Str) -> Retention {
  @by_source.get(source) else Retention {}
}

// Compares each group with the latest earlier one that it can be compared with, oldest first.
pub fn at_age(study: Study, age: Age) -> List<Comparison> {
  var snapshots = List<Snapshot>(), found = List<Comparison>()
  for cohort in study.cohorts {
    period = study.period_at(cohort, age) else break
    later = Snapshot(study, cohort, period)
    for earlier in reverse snapshots {
      found.push(compare(earlier, later) else continue)
      break
    }

    snapshots.push(later)
  }

  found
}

// A source that's hidden in one group is left out of both. Otherwise its outage would look like a
// change of mix. Returns none if that leaves either group with nobody.
fn compare(earlier: Snapshot, later: Snapshot) -> Comparison? {
  names = Set.of(earlier.by_source.keys() + later.by_source.keys()).keys().sorted()
  sources = names
    .filter(source => not earlier.hides(source) and not later.hides(source))
    .map(source => SourceChange {
      source,
      before: earlier.retention_of(source),
      after: later.retention_of(source),
    })

  Comparison {
    earlier: earlier.label,
    later: later.label,
    is_partial: sources.size < names.size,
    split: try mix.split(sources),
    sources,
  }
}
