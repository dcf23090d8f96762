import ./history

// Keeps a census from the events alone, and compares it with who really walked.
test "the events account for every sea pig in every herd" (seed: Int) {
  var herd_of = Map<PigId, HerdId>()
  for year in history.simulate(seed, 30).years {
    var walkers = List<(PigId, HerdId)>()
    for trail in year.layer.trails {
      is_new = year.events.has(Event { herd: trail.herd, kind: :arrived })
      expect not trail.members.is_empty()
      for pig in trail.members {
        walkers.push((pig, trail.herd))
        if is_new { herd_of[pig] = trail.herd }
      }
    }

    expect walkers.sorted() == herd_of.map((pig, herd) => (pig, herd)).sorted()
    for event in year.events { apply(event, edit herd_of) }
  }
}

fn apply(event: Event, edit herd_of: Map<PigId, HerdId>) {
  match event.kind {
    :arrived => {}
    :born(pig, parent) => {
      expect herd_of.get(parent) == event.herd and not herd_of.has(pig)
      herd_of[pig] = event.herd
    }
    :died(pig, _) => { expect herd_of.swap_remove(pig) == event.herd }
    :died_out => { expect not herd_of.values().has(event.herd) }
    :joined(other, movers) | :divided(other, movers) => for pig in movers {
      expect herd_of.get(pig) == event.herd
      herd_of[pig] = other
    }
    :crab_sheltered(_, host) | :crab_grown(_, host) | :crab_orphaned(_, _, some(host)) => {
      expect herd_of.get(host) == event.herd
    }
    :crab_orphaned(_, dead_host, none) => { expect not herd_of.has(dead_host) }
  }
}

test "in a long history, herds divide, join and die out, and the plain never gets crowded" {
  years = history.simulate(1, 600).years
  kinds = years.flat_map(year => year.events.map(event => event.kind))
  expect kinds.any(kind => kind is :divided(_, _))
  expect kinds.any(kind => kind is :joined(_, _))
  expect kinds.any(kind => kind is :died_out)
  expect years.all(year => min_herds <= year.layer.trails.size <= 8)
}

test "a crab has one living host at a time, and a host has one crab" (seed: Int) {
  var crab_of = Map<PigId, CrabId>()
  for year in history.simulate(seed, 30).years {
    for event in year.events {
      if event.kind is :crab_grown(crab, host) | :crab_orphaned(crab, host, _) {
        expect crab_of.swap_remove(host) == crab
      }

      if event.kind is :crab_sheltered(crab, host) | :crab_orphaned(crab, _, some(host)) {
        expect not crab_of.has(host) and not crab_of.values().has(crab)
        crab_of[host] = crab
      }
    }

    expect not year.events.any(event => event.kind is :died(pig, _) and crab_of.has(pig))
  }
}
