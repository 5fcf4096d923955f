// Draws data for the model, of the kinds that a generated World would seldom reach.
import random
import ./model { Gap, Hour, Name, Offset, SignUp, Source, Visit, World }

// A generated World seldom has two groups with several sources each, and this one usually does.
pub fn crowded(seed: Int) -> World {
  var rng = random.new(seed)
  var world = World { sign_ups: [], visits: [], gaps: [], days_cut: rng.below(20) }
  busy_days = List.filled_by(3 + rng.below(6), _ => rng.below(80))
  for number in 0..10 + rng.below(30) {
    name = Name.numbered(u8(number))
    day = busy_days[rng.below(busy_days.size)]
    world.sign_ups.push(SignUp { name, day, source: Source.all[rng.below(3)] })
    for _ in 0..rng.below(10) { world.visits.push(Visit { name, day: rng.below(101) }) }
  }

  world.gaps = some_gaps(edit rng, 100)
  world
}

// Its days are silent, thin or busy, for one source or for all. A busy one has about 20 customers.
pub fn patchy(seed: Int) -> World {
  var rng = random.new(seed)
  last_day = 10 + rng.below(40)
  var world = World { sign_ups: [], visits: [], gaps: [], days_cut: 100 - last_day }
  is_all_silent = List.filled_by(last_day + 3, _ => rng.below(5) == 0)
  for source in Source.all {
    first_day = rng.below(5)
    var names = List.filled_by(24, at => Name.numbered(u8(24 * Int(source) + at)))
    for name in names {
      wait = rng.below(if rng.below(12) == 0 { last_day } else { 3 })
      world.sign_ups.push(SignUp { name, day: first_day + wait, source })
    }

    for day, is_silent in is_all_silent {
      if is_silent { continue }
      rng.shuffle(edit names)
      count = [0, 0, 0, 1, 10, 19, 20, 21][rng.below(8)]
      world.visits.append(names[..count].map(name => Visit { name, day }))
    }
  }

  world.gaps = some_gaps(edit rng, last_day + 2)
  world
}

// Its groups have about 30 customers, and behave differently enough to get every verdict.
pub fn shifting(seed: Int, is_weekly: Bool) -> World {
  var rng = random.new(seed)
  (spacing, last_day) = if is_weekly { (7, 25 + rng.below(15)) } else { (30, 65 + rng.below(36)) }
  var world = World { sign_ups: [], visits: [], gaps: [], days_cut: 100 - last_day }
  for group in 0..4 {
    day = group * spacing
    max_visits = 1 + rng.below(8)
    source_count = 1 + rng.below(3)
    for _ in 0..29 + rng.below(8) {
      name = Name.numbered(u8(world.sign_ups.size))
      world.sign_ups.push(SignUp { name, day, source: Source.all[rng.below(source_count)] })
      for _ in 0..rng.below(max_visits + 1) {
        visited = Offset.of(day + rng.below(3 * spacing)) else continue
        world.visits.push(Visit { name, day: visited })
      }
    }
  }

  world.gaps = some_gaps(edit rng, last_day)
  world
}

// It has two groups, in which a source may have a handful of customers, or dozens.
pub fn lopsided(seed: Int) -> World {
  var rng = random.new(seed)
  var world = World { sign_ups: [], visits: [], gaps: [], days_cut: 0 }
  for day in [0, 30] {
    for source in Source.all {
      odds = rng.below(5)
      for _ in 0..[0, 1, 1, 2, 3, 20, 30, 40][rng.below(8)] {
        name = Name.numbered(u8(world.sign_ups.size))
        world.sign_ups.push(SignUp { name, day, source })
        if rng.below(4) < odds {
          world.visits.push(Visit { name, day: day + 7 + rng.below(25) })
        }
      }
    }
  }

  world.gaps = some_gaps(edit rng, 100)
  world
}

// Its two groups have about 30 customers and hardly any records. Its end and its outages are near
// the start of the later group's next month, on day 37, and of its next week, on day 40.
pub fn deserted(seed: Int) -> World {
  var rng = random.new(seed)
  last_day = 36 + rng.below(8)
  var world = World { sign_ups: [], visits: [], gaps: [], days_cut: 100 - last_day }
  for first_day in [0, 33] {
    source_count = 1 + rng.below(2)
    for _ in 0..29 + rng.below(4) {
      name = Name.numbered(u8(world.sign_ups.size))
      day = first_day + rng.below(2)
      world.sign_ups.push(SignUp { name, day, source: Source.all[rng.below(source_count)] })
      if rng.below(30) > 0 { continue }
      days = [first_day, day, day + 1, last_day, last_day + 1]
      world.visits.push(Visit { name, day: days[rng.below(days.size)] })
    }
  }

  world.gaps = some_gaps(edit rng, 5).map(gap => Gap { ..gap, first: gap.first + 36 })
  world
}

// It ends on day 20 with a few records, and about 20 customers came late on day 13. Some records
// are plain dates, a stranger's, from before a sign-up, or a day off.
pub fn cut_short(seed: Int) -> World {
  var rng = random.new(seed)
  var world = World { sign_ups: [], visits: [], gaps: [], days_cut: 80 }
  for number in 0..20 + rng.below(5) {
    name = Name.numbered(u8(number))
    day = if rng.below(8) == 0 { [13, 14, 20, 21][rng.below(4)] } else { 0 }
    world.sign_ups.push(SignUp { name, day, source: :ads })
    world.visits.push(Visit { name, day: 13, hour: if rng.below(20) == 0 { 1 } else { 2 } })
    for _ in 0..rng.below(3) {
      world.visits.push(Visit { name, day: 12 + rng.below(3), hour: Hour.of(rng.below(5)) })
    }
  }

  names = world.sign_ups.filter(who => who.day > 0).map(who => who.name) + [:numbered(0), :ann]
  for _ in 0..1 + rng.below(5) {
    day = [19, 20, 20, 20, 21][rng.below(5)]
    hour = Hour.of(rng.below(4) - 1)
    world.visits.push(Visit { name: names[rng.below(names.size)], day, hour })
  }

  rng.shuffle(edit world.visits)
  world.gaps = some_gaps(edit rng, 20).map(gap => Gap { ..gap, source: none })
  world.min_visits = 1 + rng.below(4)
  world
}

// Adds up to three records on the day of each visit. Some of them are duplicates.
pub fn with_repeat_visits(take world: World, seed: Int) -> World {
  var rng = random.new(seed)
  for visit in copy world.visits {
    for _ in 0..rng.below(4) {
      world.visits.push(Visit { ..visit, hour: Hour.of(rng.below(5)) })
    }
  }

  rng.shuffle(edit world.visits)
  world.min_visits = 1 + rng.below(4)
  world
}

fn some_gaps(edit rng: random.Rng, last_day: Offset) -> List<Gap> {
  List.filled_by(rng.below(4), _ => Gap {
    first: rng.below(last_day + 1),
    extra_days: rng.below(4),
    source: Source.all.get(rng.below(4)),
  })
}
