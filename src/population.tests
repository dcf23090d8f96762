import ./history { Year }
import ./layer { Trail }

// Keeps a census from the events alone, and compares it with who really walked.
test "the events account for every sea pig in every herd" (seed: Int) {
  var herd_of = Map<PigId, HerdId>()
  for year in history.simulate(seed, 30).years {
    var walkers = List<(PigId, HerdId)>()
    for trail in year.layer.trails {
      is_new = year.events.has(Event { herd: trail.herd, kind: :arrived })
      expect not trail.members.is_empty()
      for pig in trail.members {
        walkers.push((pig, trail.herd))
        if is_new { herd_of[pig] = trail.herd }
      }
    }

    expect walkers.sorted() == herd_of.map((pig, herd) => (pig, herd)).sorted()
    for event in year.events { apply(event, edit herd_of) }
  }
}

fn apply(event: Event, edit herd_of: Map<PigId, HerdId>) {
  match event.kind {
    :arrived => {}
    :born(pig, parent) => {
      expect herd_of.get(parent) == event.herd and not herd_of.has(pig)
      herd_of[pig] = event.herd
    }
    :died(pig, _) => { expect herd_of.swap_remove(pig) == event.herd }
    :died_out => { expect not herd_of.values().has(event.herd) }
    :joined(other, movers) | :divided(other, movers) => for pig in movers {
      expect herd_of.get(pig) == event.herd
      herd_of[pig] = other
    }
    :crab_sheltered(_, host) | :crab_grown(_, host) | :crab_orphaned(_, _, some(host)) => {
      expect herd_of.get(host) == event.herd
    }
    :crab_orphaned(_, dead_host, none) => { expect not herd_of.has(dead_host) }
  }
}

test "in a long history, herds divide, join and die out, and the plain never gets crowded" {
  years = history.simulate(1, 600).years
  kinds = years.flat_map(year => year.events.map(event => event.kind))
  expect kinds.any(kind => kind is :divided(_, _))
  expect kinds.any(kind => kind is :joined(_, _))
  expect kinds.any(kind => kind is :died_out)
  expect years.all(year => min_herds <= year.layer.trails.size <= 8)
}

test "a crab has one living host at a time, and a host has one crab" (seed: Int) {
  var crab_of = Map<PigId, CrabId>()
  for year in history.simulate(seed, 30).years {
    for event in year.events {
      if event.kind is :crab_grown(crab, host) | :crab_orphaned(crab, host, _) {
        expect crab_of.swap_remove(host) == crab
      }

      if event.kind is :crab_sheltered(crab, host) | :crab_orphaned(crab, _, some(host)) {
        expect not crab_of.has(host) and not crab_of.values().has(crab)
        crab_of[host] = crab
      }
    }

    expect not year.events.any(event => event.kind is :died(pig, _) and crab_of.has(pig))
  }
}

fn has_eaten(year: Year, pig: PigId) -> Bool {
  year.layer.falls.any(fall => fall.words.any(word => word.eater?.pig == pig))
}

test "only a sea pig that has gone four years without a word dies of hunger" (seed: Int) {
  var fasted = Map<PigId, Int>()
  for year in history.simulate(seed, 40).years {
    for pig in year.layer.trails.flat_map(trail => trail.members) {
      fasted[pig] = if has_eaten(year, pig) { 0 } else { (fasted.get(pig) else 0) + 1 }
    }

    for event in year.events {
      if event.kind is :died(pig, :hunger) { expect fasted[pig] >= 4 }
    }
  }
}

test "only a sea pig that ate this year has young, and none outlives its span" (seed: Int) {
  var ages = Map<PigId, Int>()
  for year in history.simulate(seed, 40).years {
    for pig in year.layer.trails.flat_map(trail => trail.members) { ages.increment(pig) }
    for event in year.events {
      if event.kind is :born(_, parent) { expect has_eaten(year, parent) }
      if event.kind is :died(pig, :age) { expect ages[pig] >= 3 }
    }
  }

  expect ages.values().all(age => age <= 16)
}

test "in a long history, some starve, some grow old, and crabs meet every fate" {
  kinds = history.simulate(1, 600).years.flat_map(year => year.events.map(event => event.kind))
  expect kinds.any(kind => kind is :died(_, :hunger))
  expect kinds.any(kind => kind is :died(_, :age))
  expect kinds.any(kind => kind is :crab_grown(_, _))
  expect kinds.any(kind => kind is :crab_orphaned(_, _, some(_)))
  expect kinds.any(kind => kind is :crab_orphaned(_, _, none))
}

// Counts a herd after the year's births and deaths.
fn size_at_end(year: Year, trail: Trail) -> Int {
  events = year.events.filter(event => event.herd == trail.herd)
  trail.members.size
    + events.count(event => event.kind is :born(_, _))
    - events.count(event => event.kind is :died(_, _))
}

test "a herd divides just when it has seven or more, and only a small one joins" (seed: Int) {
  for year in history.simulate(seed, 40).years {
    for trail in year.layer.trails {
      expect trail.members.size < 7
      kinds = year.events.filter(event => event.herd == trail.herd).map(event => event.kind)
      expect kinds.any(kind => kind is :divided(_, _)) == (size_at_end(year, trail) >= 7)
      for kind in kinds {
        if kind is :joined(_, movers) { expect 1 <= movers.size <= 2 }
        if kind is :divided(_, movers) { expect movers[0] == movers.min() }
      }
    }
  }
}

test "a herd of one or two doesn't stay apart from one that has room for it" (seed: Int) {
  years = history.simulate(seed, 40).years
  for year in years[1..] {
    for small in year.layer.trails.filter(trail => trail.members.size <= 2) {
      for other in year.layer.trails {
        if other.herd == small.herd or other.path[0] != small.path[0] { continue }
        if small.members.size + other.members.size >= 7 { continue }

        // Joinings come before divisions, and strangers come the year after.
        has_just_formed = year.events.has(Event { herd: other.herd, kind: :arrived })
          or years[year.number - 2].events.any(event => {
            event.kind is :divided(new_herd, _) and [event.herd, new_herd].has(other.herd)
          })

        expect has_just_formed
      }
    }
  }
}

test "strangers come only to make up three herds, and at the downcurrent edge" (seed: Int) {
  for year in history.simulate(seed, 40).years {
    current = year.layer.current
    for trail in year.layer.trails {
      if not year.events.has(Event { herd: trail.herd, kind: :arrived }) { continue }
      expect year.layer.trails.size == 3
      behind = (trail.path[0].east - current.dx, trail.path[0].south - current.dy)
      expect not (0 <= behind.0 < 5 and 0 <= behind.1 < 4)
    }
  }
}
