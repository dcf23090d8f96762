import ./core

test "each herd wakes where it stopped the year before" (seed: Int) {
  var stopped = Map<Int, Place>()
  for year in simulate(seed, 12).years {
    for trail in year.layer.trails {
      if stopped.get(trail.herd) is some(place) { expect trail.path[0] == place }
      stopped[trail.herd] = trail.place()
    }
  }
}

test "lean years lose nothing, and no word goes before a richer one" (seed: Int) {
  for year in simulate(seed, 12).years {
    for fall in year.layer.falls {
      for word in fall.words.filter(word => word.eater is not none) {
        expect year.weather is not :lean
        expect fall.words.all(left => left.eater is not none or left.richness <= word.richness)
      }
    }
  }
}

test "however short a history is, one whale falls, and only four words are left" (seed: Int) {
  for year_count in [1, 2, 3, 9] {
    [feast] = simulate(seed, year_count).years.filter(year => year.weather is :whale_fall) else {
      panic("there isn't exactly one whale")
    }

    left = feast.layer.falls.flat_map(fall => fall.words.filter(word => word.eater is none))
    expect left.map(word => word.text).join(" ") == "and then, slowly, the"
    expect core.draw(feast.number, feast.layer).contains("and then, slowly, the")
  }
}

test "the current swings by at least a right angle every year" (seed: Int) {
  currents = simulate(seed, 30).years.map(year => year.layer.current)
  for at in 1..currents.size {
    (before, after) = (currents[at - 1], currents[at])
    expect before.dx * after.dx + before.dy * after.dy <= 0
  }
}

test "no sea pig eats more than two words a year, except at the greatest feast" (seed: Int) {
  for year in simulate(seed, 30).years {
    if year.weather is :whale_fall { continue }
    words = year.layer.falls.flat_map(fall => fall.words)
    eaters = words.filter_map(word => word.eater?.pig)
    expect eaters.all(pig => eaters.count(other => other == pig) <= 2)
  }
}

test "every year has news, which lies in the order that it fell" (seed: Int) {
  for year in simulate(seed, 30).years {
    months = year.layer.falls.map(fall => Int(fall.month))
    expect not months.is_empty() and months.is_sorted()
  }
}

test "every herd that can smell the whale walks to her and has a share" (seed: Int) {
  past = simulate(seed, 12)
  layer = past.greatest_feast().layer
  whale = layer.falls[0]
  for trail in layer.trails {
    can_smell = layer.current.carries_scent(whale.place, trail.path[0])
    expect (trail.place() == whale.place) == can_smell
    expect trail.members.all(pig => whale.words.any(word => word.eater?.pig == pig) == can_smell)
  }
}

test "a long history has lean years and rich ones, and most rich ones are eaten" {
  years = simulate(1, 300).years
  rich = years.filter(year => year.weather is :rich)
  expect 150 < rich.size < 270
  expect rich.count(year => year.layer.words_eaten() > 0) > rich.size * 3 / 4
}

// The words that are still in the mud, of the year's fall from which `eaten` has gone.
fn left_beside(eaten: Str, year: Year) -> List<Text> {
  fall = year.layer.falls.first_where(fall => {
    fall.words.any(word => word.text == eaten and word.eater is not none)
  }) else panic("nobody ate '{eaten}'")

  fall.words.filter(word => word.eater is none).map(word => word.text)
}

test "no noun is left in the mud once the verbs have gone" {
  expect not left_beside("snowed", simulate(1, 40).years[16]).has("way")
  expect not left_beside("leapt", simulate(0, 40).years[10]).has("times")
}
