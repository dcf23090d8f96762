// The surveyor's note beneath each layer. Every ground that a note gives for a herd is read from
// that herd's trail, and only the wording is left to chance.
import random { Rng }
import ./history { History, Year }
import ./layer { Layer, Trail }
import ./lots { Deck, choose_wording }
import ./population { EventKind, Roll }
import ./prose { counted, listed, paragraph, spelled }
import ./seabed { Place }

const lean_remarks: List<Text> = [
  "Not a word is missing. I have checked twice, in hope.",
  "The layer is complete, and I am sorry to say legible.",
  "A beautifully preserved year. I do not recommend it.",
  "Nothing was eaten, and having read it I cannot blame them.",
  "We know more about this year than anyone could wish.",
  "Every word is present. I took my tea early.",
  "Intact. Scholars will be grateful, I suppose.",
  "No tooth marks. They have no teeth, but one looks.",
  "It is all here. I read it aloud to the lamp.",
  "A hungry year for them, and an easy one for me.",
]

const rich_remarks: List<Text> = [
  "I should have liked to know how that ended.",
  "Something evidently happened.",
  "I have pencilled in some guesses and rubbed them out.",
  "They are tidy eaters, and never nibble the next word.",
  "The grammar, at least, is sound.",
  "One learns to be fond of prepositions.",
  "I held this layer up to the lamp, but the gaps were only gaps.",
  "I do not grudge it them.",
  "By the look of the holes it was a lovely year.",
  "The footprints here are very small and very sure.",
  "It smells faintly of whatever it was.",
  "I measured each gap, which is a way of listening.",
  "They have left me the joints and taken the furniture.",
  "My predecessor filed this one under Miscellaneous.",
]

pub type Surveyor {
  roll: read Roll,
  rng: Rng,
  lean: Deck<Text>,
  rich: Deck<Text>,
  whale_year: Int,
  bones: Place,
}

pub fn Surveyor.new(history: History) -> Surveyor {
  feast = history.greatest_feast()
  Surveyor {
    roll: history.roll,
    rng: random.stream(history.seed, 1),
    lean: Deck(lean_remarks),
    rich: Deck(rich_remarks),
    whale_year: feast.number,
    bones: feast.layer.falls[0].place,
  }
}

// A note has a paragraph on the year, and then one on each herd.
pub fn Surveyor.note(edit self, year: Year) -> Text {
  var note = paragraph("  ", "Current from the {year.layer.current.source}. {@remark(year)}")
  for index, trail in year.layer.trails {
    var sentences: List<Text> = [travels(@roll.herds[trail.herd], trail, is_new(year, trail))]
    if meals(year.layer, index) is some(sentence) { sentences.push(sentence) }
    if year.number > @whale_year and trail.place() == @bones {
      sentences.push("It [wintered|dozed|stood a long while] [among|under] the [ribs|great bones].")
    }

    for event in year.events {
      if event.herd != trail.herd { continue }
      if describe(event.kind, trail.place(), @roll) is some(sentence) { sentences.push(sentence) }
    }

    note.add(paragraph("  - ", choose_wording(sentences.join(" "), edit @rng)))
  }

  note
}

// Returns one year's note as the book has it. Its wording depends on the notes above it, so those
// are written first, and thrown away.
pub fn note_in_book(history: History, year: Year) -> Text {
  var surveyor = Surveyor(history)
  for above in reverse history.years[year.number..] { _ = surveyor.note(above) }
  surveyor.note(year)
}

fn is_new(year: Year, trail: Trail) -> Bool {
  year.events.any(event => event.herd == trail.herd and event.kind is :arrived)
}

fn Surveyor.remark(edit self, year: Year) -> Text {
  fallen = year.layer.words_fallen()
  eaten = year.layer.words_eaten()
  tally = "Of {fallen} words, {spelled(fallen - eaten)} remain."
  match year.weather {
    :lean => @lean.deal(edit @rng)
    :whale_fall => "{tally} I have sieved this layer three times. It is the greatest feast in the core, and whatever it was, I believe they were happy."
    :rich if eaten == 0 =>
      "A good year, and nobody had a bite of it. So that is what they are like."
    :rich => if eaten > fallen / 4 and @rng.chance(0.7) {
      "{tally} {@rich.deal(edit @rng)}"
    } else {
      tally
    }
  }
}

// Names every ground on the trail, in order.
fn travels(herd: Str, trail: Trail, is_arriving: Bool) -> Text {
  grounds = trail.path.map(place => place.name())
  company = match trail.members.size {
    1 => "which is now one animal"
    2 => "[a pair|just the two of them]"
    else => "{spelled(trail.members.size)} [strong|in all|of them]"
  }

  subject = "The {herd} herd, {company},"
  start = grounds[0]
  if grounds.size == 1 {
    if is_arriving {
      return "{subject} came in from the unsurveyed dark at {start}, and stopped."
    }

    return "{subject} [stayed at|kept to|did not stir from|spent the year at|stood facing the current at] {start}."
  }

  via = if grounds.size > 2 { " by way of {listed(grounds[1..grounds.size - 1])}" } else { "" }
  way = "{start}{via} to {trail.place().name()}"
  if is_arriving {
    return "{subject} came in from the unsurveyed dark, and walked from {way}."
  }

  "{subject} [trudged|plodded|walked|made its way|tiptoed|toiled|ambled] from {way}."
}

// Tells the meals in the order of the walk, which is always upcurrent and so repeats no ground.
fn meals(layer: Layer, trail: Size) -> Text? {
  var words_at = Map<Place, Int>()
  for fall in layer.falls {
    for word in fall.words {
      if word.eater?.trail == trail { words_at.increment(fall.place) }
    }
  }

  if words_at.is_empty() { return none }
  helpings = layer.trails[trail].path
    .filter(place => words_at.has(place))
    .map(place => "{counted(words_at[place], "word")} at {place.name()}")
  "It ate {listed(helpings)}."
}

// An arrival has no sentence of its own, since it's told with the herd's travels.
fn describe(event: EventKind, place: Place, roll: Roll) -> Text? {
  ground = place.name()
  match event {
    :arrived => none
    :born(pig, parent) => "{roll.pigs[pig]} was born to {roll.pigs[parent]}."
    :died(pig, :age) => "{roll.pigs[pig]} [died, being old|died, full of years|grew old and stopped|died quietly of age]."
    :died(pig, :hunger) =>
      "{roll.pigs[pig]} [died of the long hunger|had gone too long without a word, and died]."
    :died_out => "That was the last of the herd, and its tracks end at {ground}."
    :joined(other, _) => "At {ground} the herd fell in with the {roll.herds[other]} herd, and [gave up its own name|was counted with them afterwards]."
    :divided(new_herd, movers) => {
      followers = listed(movers[1..].map(pig => roll.pigs[pig]))
      "At {ground} the herd divided[, without ill feeling|, after some standing about|, very politely|]: {roll.pigs[movers[0]]} took {followers}, and I have called them the {roll.herds[new_herd]} herd."
    }
    :crab_sheltered(crab, host) => "At {ground}, {roll.pigs[host]} sheltered a young crab[ no bigger than a lentil| that had nowhere to be|, perhaps without noticing|, all knees]. I call it {roll.crabs[crab]}."
    :crab_grown(crab, host) => "The crab {roll.crabs[crab]} [outgrew|no longer fitted under|grew too tall for] {roll.pigs[host]}, and [left sideways|walked off|went to seek its fortune]."
    :crab_orphaned(crab, _, some(host)) =>
      "The crab {roll.crabs[crab]} [waited a day, and then |]moved in under {roll.pigs[host]}."
    :crab_orphaned(crab, _, none) =>
      "The crab {roll.crabs[crab]} stayed a while, and went on alone."
  }
}
