// How the claims of `at_age` follow from what each window holds.
part of verdicts

spec fn Window.is_of(self, cohort: Cohort, study: Study, age: Age) -> Bool {
  study.timeline.periods.get(cohort.start + age) == @period
    and @period.days.first <= study.coverage.through
    and every part: Part { @usable.has(part) == can_use(cohort, part, study, age) }
}

spec fn are_windows_of(windows: [Window], study: Study, age: Age) -> Bool {
  windows.size <= study.cohorts.size
    and every at, window in windows { window.is_of(study.cohorts[at], study, age) }
}

spec fn Window.is_apart_from(self, other: Window) -> Bool {
  every part: Part { not (@usable.has(part) and other.usable.has(part)) }
}

// This is `Row.is_for`, in terms of the windows.
spec fn Row.follows_from(self, later: Int, windows: [Window], study: Study) -> Bool {
  if not (0 <= later < windows.size <= study.cohorts.size) { return false }
  if self is :compared(finding) {
    any earlier in 0..later {
      finding.is_between(earlier, later, windows, study)
        and every passed in earlier + 1..later { windows[passed].is_apart_from(windows[later]) }
    }
  } else {
    @explains(study.cohorts[later], windows[later].period, study)
      and every passed in 0..later { windows[passed].is_apart_from(windows[later]) }
  }
}

spec fn Finding.is_between(
  self,
  earlier: Int,
  later: Int,
  windows: [Window],
  study: Study,
) -> Bool {
  0 <= earlier < later < windows.size <= study.cohorts.size
    and @parts.size > 0
    and @rests_on(
      study.cohorts[earlier],
      windows[earlier].period,
      study.cohorts[later],
      windows[later].period,
      study,
    )
    and every part: Part {
      @parts.has(part) == (windows[earlier].usable.has(part) and windows[later].usable.has(part))
    }
}

proof fn row_is_right(row: Row, later: Int, windows: [Window], study: Study, age: Age) {
  require are_windows_of(windows, study, age), row.follows_from(later, windows, study)
  claim row.is_for(later, study, age)

  cohorts = study.cohorts
  prove every earlier in 0..later {
    if windows[earlier].is_apart_from(windows[later]) {
      share_nothing(cohorts[earlier], cohorts[later], study, age)
    }
  }

  :compared(finding) = row else return
  prove every earlier in 0..later {
    if finding.is_between(earlier, later, windows, study) {
      finding.compares(cohorts[earlier], cohorts[later], study, age)
    }
  }
}

proof fn is_compared_if_any_shares(row: Row, at: Int, study: Study, age: Age) {
  require row.is_for(at, study, age)
  claim (row is :compared(_)) == any earlier in 0..at {
    not share_nothing(study.cohorts[earlier], study.cohorts[at], study, age)
  }
}

proof fn same_usable_parts(one: Study, other: Study, at: Int, age: Age) {
  require one.is_laid_out_as(other), 0 <= at < one.cohorts.size
  claim every part: Part {
    can_use(one.cohorts[at], part, one, age) == can_use(other.cohorts[at], part, other, age)
  }
}
