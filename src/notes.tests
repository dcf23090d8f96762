import ./history
import ./reader { unwrapped }

test "a note says where each herd divided, and who sheltered each crab" {
  past = history.simulate(1, 60)
  var surveyor = Surveyor(past), divisions = 0, crabs = 0
  for year in past.years {
    paragraphs = surveyor.note(year).split_text("\n  - ").map(part => unwrapped(part))
    for index, trail in year.layer.trails {
      told = paragraphs[index + 1]
      expect told.starts_with("The {past.roll.herds[trail.herd]} herd, ")
      for event in year.events.filter(event => event.herd == trail.herd) {
        if event.kind is :divided(new_herd, _) {
          divisions += 1
          expect told.contains("At {trail.place().name()} the herd divided")
          expect told.contains("called them the {past.roll.herds[new_herd]} herd.")
        }

        if event.kind is :crab_sheltered(crab, host) {
          crabs += 1
          expect told.contains("{past.roll.pigs[host]} sheltered a young crab")
          expect told.contains("I call it {past.roll.crabs[crab]}.")
        }
      }
    }
  }

  expect divisions > 0 and crabs > 0
}

test "only a year that lost nothing is called lean or unbitten" (seed: Int) {
  past = history.simulate(seed, 20)
  var surveyor = Surveyor(past)
  for year in past.years {
    remark = surveyor.remark(year)
    is_whole = year.layer.falls.all(fall => fall.words.all(word => word.eater is none))
    expect lean_remarks.has(remark) == (year.weather is :lean)
    expect remark.contains("nobody had a bite") == (is_whole and year.weather is :rich)
    expect not (is_whole and rich_remarks.any(rich => remark.contains(rich)))
  }
}
