import ./history

fn unwrapped(text: Str) -> Text { text.words().list().join(" ") }

test "a note says where each herd divided, and who sheltered each crab" {
  past = history.simulate(1, 60)
  var surveyor = Surveyor(past), divisions = 0, crabs = 0
  for year in past.years {
    paragraphs = surveyor.note(year).split_text("\n  - ").map(part => unwrapped(part))
    for index, trail in year.layer.trails {
      told = paragraphs[index + 1]
      expect told.starts_with("The {past.roll.herds[trail.herd]} herd, ")
      for event in year.events.filter(event => event.herd == trail.herd) {
        if event.kind is :divided(new_herd, _) {
          divisions += 1
          expect told.contains("At {trail.place().name()} the herd divided")
          expect told.contains("called them the {past.roll.herds[new_herd]} herd.")
        }

        if event.kind is :crab_sheltered(crab, host) {
          crabs += 1
          expect told.contains("{past.roll.pigs[host]} sheltered a young crab")
          expect told.contains("I call it {past.roll.crabs[crab]}.")
        }
      }
    }
  }

  expect divisions > 0 and crabs > 0
}
