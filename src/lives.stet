// The closing pages: each sea pig's life, with the words that it ate.
import random
import ./core { Credit }
import ./history { History, Year }
import ./mud { PigId }
import ./news { Deck }
import ./population { Event, Roll }
import ./prose { counted, listed, page_width, paragraph }

const habits: List<Text> = [
  "Walked a little to the left of the others.",
  "Was always last, and seemed to prefer it.",
  "Stopped often, as if remembering something.",
  "Was pinker than the rest.",
  "Had a leg that went its own way.",
  "Once stood on a sea cucumber for a month, and was forgiven.",
  "Liked to be in the middle.",
  "Went round things that could have been stepped over.",
  "Bowed to sponges.",
  "Was so clear that the lamp shone straight through.",
  "Faced the current with great seriousness.",
  "Left unusually neat footprints.",
  "Was once rolled over by an eddy, and continued as if it had been the plan.",
  "Never hurried, even by local standards.",
  "Waved both front feelers at anything new, and at some things twice.",
  "Followed my lamp for a whole evening.",
  "Was often mistaken for a relative.",
  "Leaned on whoever was nearest.",
  "Chewed for a long time.",
  "Carried a small snail about, and never brought it up.",
  "Could not pass a stone without touching it.",
  "Was round, even for a sea pig.",
  "Waited for stragglers, usually in their way.",
  "Gave an impression of listening.",
  "Slept standing up, or else was thinking.",
  "Stepped only in the footprints of others.",
  "Was afraid of nothing except brittle stars.",
  "Had no peculiarities that I could find, and I grew fond of that.",
]

// The words that one sea pig ate in one year.
type Meal { year: Int, credits: List<Credit> }

pub type Life {
  name: Text,
  habit: Text,
  deeds: List<Text> = [],  // sentences, in the order that they happened
  children: List<Text> = [],
  steps: Int = 0,
  ending: Text? = none,
  meals: List<Meal> = [],
}

// Reads the history from the bottom up. The result is in order of PigId, so the eldest come first.
pub fn gather(history: History) -> List<Life> {
  var rng = random.stream(history.seed, 2), deck = Deck(habits)
  var lives = history.roll.pigs.map(name => Life { name, habit: deck.deal(edit rng) })
  for year in history.years {
    for trail in year.layer.trails {
      for pig in trail.members { lives[pig].steps += trail.path.size - 1 }
    }

    for credit in core.credits(year.layer) { lives[credit.pig].add_credit(year.number, credit) }
    for event in year.events { record(edit lives, event, year, history.roll) }
  }

  lives
}

fn Life.add_credit(edit self, year: Int, credit: Credit) {
  if @meals.last()?.year != year { @meals.push(Meal { year, credits: [] }) }
  @meals[@meals.size - 1].credits.push(credit)
}

fn record(edit lives: [Life], event: Event, year: Year, roll: Roll) {
  trail = year.layer.trails.first_where(trail => trail.herd == event.herd) else {
    panic("an event befell a herd that has no trail")
  }

  herd = roll.herds[event.herd]
  ground = if event.kind is :arrived { trail.path[0] } else { trail.place() }
  occasion = "at {ground.name()} in year {year.number}"
  match event.kind {
    :arrived => for pig in trail.members {
      lives[pig].deeds.push("Came out of the dark with the {herd} herd, {occasion}.")
    }
    :born(pig, parent) => {
      lives[pig].deeds.push("Born to {roll.pigs[parent]} of the {herd} herd, {occasion}.")
      lives[parent].children.push(roll.pigs[pig])
    }
    :died(pig, :age) => lives[pig].ending = "Died of age {occasion}."
    :died(pig, :hunger) => lives[pig].ending = "Died of hunger {occasion}."
    :died_out => {}
    :joined(other, movers) => for pig in movers {
      lives[pig].deeds.push("Joined the {roll.herds[other]} herd {occasion}.")
    }
    :divided(new_herd, movers) => for rank, pig in movers {
      part = if rank == 0 { "Led away" } else { "Followed {roll.pigs[movers[0]]} into" }
      lives[pig].deeds.push("{part} the {roll.herds[new_herd]} herd {occasion}.")
    }
    :crab_sheltered(crab, host) =>
      lives[host].deeds.push("Sheltered the crab {roll.crabs[crab]} {occasion}.")
    :crab_orphaned(crab, dead_host, some(host)) => {
      lives[host].deeds.push(
        "Took in {roll.pigs[dead_host]}'s crab, {roll.crabs[crab]}, {occasion}."
      )
    }
    :crab_grown(crab, host) => lives[host].deeds.push("Saw {roll.crabs[crab]} off {occasion}.")
    :crab_orphaned(_, _, none) => {}
  }
}

pub fn Life.page(self) -> Text {
  var sentences = @deeds
  if not @children.is_empty() { sentences.push("Parent of {listed(@children)}.") }
  if @steps > 0 { sentences.push(@habit) }  // Most habits only show on the march.
  sentences.push(@summary())
  sentences.push(@ending else "Is down there still.")

  var page = @name.upper_ascii() + "\n" + paragraph("  ", sentences.join(" "))
  for meal in @meals { page.add(meal.lines()) }
  page
}

fn Life.summary(self) -> Text {
  walked = if @steps == 0 { "Went nowhere" } else { "Crossed {counted(@steps, "ground")}" }
  words = @meals.flat_map(meal => meal.credits.map(credit => credit.word))
  best = words.max_by(word => word.richness) else {
    return "{walked}, and {if @ending is none { "has yet to taste" } else { "never tasted" }} a word."
  }

  quoted = "'{best.text.trim_chars(punctuation)}'"
  if words.size == 1 { return "{walked}, and ate one word, which was {quoted}." }
  "{walked}, and ate {counted(words.size, "word")}, of which the best was {quoted}."
}

const punctuation = ascii_set(",.")

// A line never breaks between an address and its word.
fn Meal.lines(self) -> Text {
  margin = "    year {@year}".pad_end(12)
  var lines = "", line = copy margin
  for credit in @credits {
    entry = "  {credit.address()} {credit.word.text}"
    if line.size + entry.size > page_width {
      lines.add(line + "\n")
      line = " ".repeat(margin.size)
    }

    line.add(entry)
  }

  lines + line + "\n"
}
