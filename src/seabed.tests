test "every ground has a name of its own, and is on the chart" {
  names = places().map(place => place.name())
  expect Set.of(names).size == 20
  expect names.all(name => chart().count(name) == 1)
  expect chart().lines().all(line => line.size == 76)
}

test "a northerly current brings the scent of the grounds to the north" {
  nose = Place { east: 2, south: 1 }
  smelled = places().filter(place => Current.north.carries_scent(place, nose))
  expect smelled.map(place => place.name())
    == ["Clinker Bank", "Sea Pen Row", "Cold Saucer", "Little Dimple"]
}

test "from the middle of the plain, three steps lead upcurrent" (current: Current) {
  expect places().count(to => current.is_step_against(Place { east: 2, south: 1 }, to)) == 3
}
