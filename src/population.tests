import ./history

// Keeps a census from the events alone, and compares it with who really walked.
test "the events account for every sea pig in every herd" (seed: Int) {
  var herd_of = Map<PigId, HerdId>()
  for year in history.simulate(seed, 30).years {
    var walkers = List<(PigId, HerdId)>()
    for trail in year.layer.trails {
      is_new = year.events.has(Event { herd: trail.herd, kind: :arrived })
      expect not trail.members.is_empty()
      for pig in trail.members {
        walkers.push((pig, trail.herd))
        if is_new { herd_of[pig] = trail.herd }
      }
    }

    expect walkers.sorted() == herd_of.map((pig, herd) => (pig, herd)).sorted()
    for event in year.events { apply(event, edit herd_of) }
  }
}

fn apply(event: Event, edit herd_of: Map<PigId, HerdId>) {
  match event.kind {
    :arrived => {}
    :born(pig, parent) => {
      expect herd_of.get(parent) == event.herd and not herd_of.has(pig)
      herd_of[pig] = event.herd
    }
    :died(pig, _) => { expect herd_of.swap_remove(pig) == event.herd }
    :died_out => { expect not herd_of.values().has(event.herd) }
    :joined(other, movers) | :divided(other, movers) => for pig in movers {
      expect herd_of.get(pig) == event.herd
      herd_of[pig] = other
    }
  }
}

test "in a long history, herds divide, join and die out, and the plain never gets crowded" {
  years = history.simulate(1, 600).years
  kinds = years.flat_map(year => year.events.map(event => event.kind))
  expect kinds.any(kind => kind is :divided(_, _))
  expect kinds.any(kind => kind is :joined(_, _))
  expect kinds.any(kind => kind is :died_out)
  expect years.all(year => min_herds <= year.layer.trails.size <= 8)
}
