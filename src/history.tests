import ./core

test "each herd wakes where it stopped the year before" (seed: Int) {
  var stopped = Map<Int, Place>()
  for year in simulate(seed, 12).years {
    for trail in year.layer.trails {
      if stopped.get(trail.herd) is some(place) { expect trail.path[0] == place }
      stopped[trail.herd] = trail.place()
    }
  }
}

test "lean years lose nothing, and no word goes before a richer one" (seed: Int) {
  for year in simulate(seed, 12).years {
    for fall in year.layer.falls {
      for word in fall.words.filter(word => word.eater is not none) {
        expect year.weather is not :lean
        expect fall.words.all(left => left.eater is not none or left.richness <= word.richness)
      }
    }
  }
}

test "however short a history is, one whale falls, and only four words are left" (seed: Int) {
  for year_count in [1, 2, 3, 9] {
    [feast] = simulate(seed, year_count).years.filter(year => year.weather is :whale_fall) else {
      panic("there isn't exactly one whale")
    }

    left = feast.layer.falls.flat_map(fall => fall.words.filter(word => word.eater is none))
    expect left.map(word => word.text).join(" ") == "and then, slowly, the"
    expect core.draw(feast.number, feast.layer).contains("and then, slowly, the")
  }
}
