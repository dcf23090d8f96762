import ./mud { Fall, Word }
import ./seabed { Place }

fn fall_at(east: Int, south: Int) -> Fall {
  words = [2, 0, 8, 1, 5].map(richness => Word { text: "word", richness })
  Fall { month: :may, place: Place { east, south }, words }
}

fn eaten_richness(fall: Fall) -> List<Int> {
  fall.words.filter(word => word.eater is not none).map(word => Int(word.richness))
}

test "a herd passes an older fall for the freshest, and stops when it's full" (seed: Int) {
  var rng = random.new(seed), layer = Layer(:east), foraging = Foraging(1)
  layer.start_trail(0, [0, 1], Place { east: 0, south: 1 })
  layer.settle(fall_at(1, 1))
  layer.settle(fall_at(3, 1))
  layer.settle(fall_at(0, 3))  // This is fresher still, but across the current.
  for _ in 0..60 { foraging.pass_month(edit layer, edit rng) }
  expect layer.trails[0].path.map(place => place.name())
    == ["Worm Script", "Long Ooze", "Little Dimple", "Glass Garden"]
  expect layer.falls.map(fall => eaten_richness(fall)) == [[], [8, 5], []]
}

test "a herd that smells nothing wanders upcurrent, as far as the edge" {
  var rng = random.new(1), layer = Layer(:east), foraging = Foraging(1)
  layer.start_trail(0, [0], Place { east: 0, south: 1 })
  for _ in 0..600 { foraging.pass_month(edit layer, edit rng) }
  expect layer.trails[0].path.map(place => Int(place.east)) == [0, 1, 2, 3, 4]
}
