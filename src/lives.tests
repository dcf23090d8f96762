import ./census { herd_needed }
import ./layer { Layer }
import ./mud { Word }
import ./reader { unwrapped }
import ./seabed { Place }

fn credit(address: Str, text: Str, richness: Int) -> Credit {
  column = address[1..].to_int() else panic("not an address")
  Credit { pig: 0, word: Word { text, richness }, line: Int(address[0] - 'a'), column }
}

test "a life lists its words by year, with their addresses" {
  var life = Life { name: "Moll", habit: :bowing, children: ["Nib"], steps: 3 }
  life.add_credit(2, credit("a5", "green", 2))
  life.add_credit(2, credit("b14", "krill,", 8))
  life.add_credit(11, credit("c1", "storm", 6))
  expect life.page().lines() == [
    "MOLL",
    "  Parent of Nib. Bowed to sponges. Crossed three grounds, and ate three words,",
    "  of which the best was 'krill'. Is down there still.",
    "    year 2    a5 green  b14 krill,",
    "    year 11   c1 storm",
  ]
}

test "the best word is the richest, and not the longest, first or last" {
  var life = Life { name: "Moll", habit: :ordinary }
  life.add_credit(1, credit("a1", "enormous", 2))
  life.add_credit(2, credit("a1", "ox.", 9))
  life.add_credit(3, credit("a1", "storm", 6))
  expect life.summary() == "Went nowhere, and ate three words, of which the best was 'ox'."
}

test "every sea pig has a life, even one that never ate" (seed: Int) {
  past = history.simulate(seed, 10)
  lives = gather(past)
  expect lives.map(life => life.name) == past.roll.pigs
  for life in lives {
    expect life.deeds[0].starts_with("Born to ")
      or life.deeds[0].starts_with("Came out of the dark")
  }
}

test "a habit is told once the life bears it out, and not before" {
  var chewer = Life { name: "Moll", habit: :chewing, steps: 1 }
  expect chewer.story().starts_with("  Had no peculiarities")
  chewer.add_credit(1, credit("a1", "ox", 9))
  expect chewer.story().starts_with("  Chewed for a long time.")

  var leaner = Life { name: "Nib", habit: :leaning, steps: 1 }
  expect leaner.story().starts_with("  Had no peculiarities")
  leaner.largest_herd = 2
  expect leaner.story().starts_with("  Leaned on whoever was nearest.")
}

type HerdSize = Int where 1 <= it <= 7

// A year in a life: the size of its herd, and whether that crossed a ground.
data Outing { size: HerdSize, has_walked: Bool }

fn Outing.year(self) -> Year {
  var layer = Layer(:north)
  layer.start_trail(0, List.filled_by(@size, pig => PigId(pig)), Place { east: 0, south: 1 })
  if @has_walked { layer.walk(0, Place { east: 0, south: 0 }) }
  Year { number: 1, weather: :lean, layer, events: [] }
}

// A history seldom has a life that doesn't suit its habit, so this makes up the years.
test "whichever habit a sea pig is dealt, it's told just if its travels bear it out" (
  outings: List<Outing>,
) {
  walks = outings.filter(outing => outing.has_walked)
  for habit in Habit.all.filter(habit => habit != :ordinary) {
    var lives = List.filled(7, Life { name: "Moll", habit })
    lives[0].add_credit(1, credit("a1", "ox", 9))
    for outing in outings { add_deeds(edit lives, outing.year(), Roll {}) }

    is_borne_out = walks.any(walk => walk.size >= herd_needed(habit.text))
    story = unwrapped(lives[0].story())
    expect story.contains(habit.text) == is_borne_out
    expect story.contains("Had no peculiarities") == (not is_borne_out and not walks.is_empty())
  }
}
