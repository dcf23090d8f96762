import ./mud { Word }

const west = Place { east: 0, south: 1 }
const middle = Place { east: 1, south: 1 }
const east = Place { east: 2, south: 1 }

fn krill_at(place: Place) -> Fall {
  words = [Word { text: "the", richness: 0 }, Word { text: "krill", richness: 8 }]
  Fall { month: :may, place, words }
}

test "two herds on one fall can't both have the same word" {
  var layer = Layer(:east)
  layer.start_trail(0, [7], west)
  layer.start_trail(1, [8], middle)
  layer.settle(krill_at(middle))
  layer.walk(0, middle)
  expect layer.trails[0].path == [west, middle]
  expect layer.feed(Eater { pig: 7, trail: 0 }, 0) == 1
  expect layer.feed(Eater { pig: 8, trail: 1 }, 0) is none
  expect layer.falls[0].words.map(word => word.eater?.pig) == [none, 7]
}

test "the freshest fall is the newest one upcurrent that has food left" {
  var layer = Layer(:east)
  layer.start_trail(0, [7], middle)
  for place in [east, middle, west] { layer.settle(krill_at(place)) }
  expect layer.freshest_fall(middle) == 1
  _ = layer.feed(Eater { pig: 7, trail: 0 }, 1)
  expect layer.freshest_fall(middle) == 0
  expect layer.freshest_fall(Place { east: 4, south: 1 }) is none
}
