test "each herd wakes where it stopped the year before" (seed: Int) {
  var stopped = Map<Int, Place>()
  for year in simulate(seed, 12).years {
    for trail in year.layer.trails {
      if stopped.get(trail.herd) is some(place) { expect trail.path[0] == place }
      stopped[trail.herd] = trail.place()
    }
  }
}

test "lean years lose nothing, and no word goes before a richer one" (seed: Int) {
  for year in simulate(seed, 12).years {
    for fall in year.layer.falls {
      for word in fall.words.filter(word => word.eater is not none) {
        expect year.weather is not :lean
        expect fall.words.all(left => left.eater is not none or left.richness <= word.richness)
      }
    }
  }
}
