// The closing pages: each sea pig's life, with the words that it ate.
part proofs/lives

import random
import ./addresses { Credit }
import ./habits { Habit }
import ./history { History, Year }
import ./lots { Deck }
import ./mud { PigId, punctuation }
import ./population { Event, Roll }
import ./prose { counted, listed, page_width, paragraph }

// The words that one sea pig ate in one year.
type Meal { year: Int, credits: List<Credit> }

pub type Life {
  name: Text,
  habit: Habit,
  deeds: List<Text> = [],  // sentences, in the order that they happened
  children: List<Text> = [],
  steps: Int = 0,
  largest_herd: Int = 0,  // of those that it crossed a ground with, counting itself
  ending: Text? = none,
  meals: List<Meal> = [],
}

spec fn Life.credits_in(self, year: Int) -> [Credit] {
  @meals.filter(meal => meal.year == year).flat_map(meal => meal.credits)
}

// Reads the history from the bottom up. The result is in order of PigId, so the eldest come first.
pub fn gather(history: History) -> List<Life> {
  claim result.size == history.roll.pigs.size
  claim every pig, life in result { life.name == history.roll.pigs[pig] }

  // For each year, a life has all of that sea pig's credits, once each, and nobody else's.
  claim every year in history.years {
    every pig, life in result {
      life.credits_in(year.number)
        == addresses.credits(year.layer).filter(credit => credit.pig == pig)
    }
  }

  // No credit is for a sea pig without a life, and no meal is in a year that didn't happen.
  claim every year in history.years {
    every credit in addresses.credits(year.layer) { credit.pig < result.size }
  }

  claim every life in result {
    every meal in life.meals { 1 <= meal.year <= history.years.size }
  }

  var rng = random.stream(history.seed, 2), deck = Deck(Habit.all)
  var lives = history.roll.pigs.map(name => Life { name, habit: deck.deal(edit rng) })
  for at, year in history.years {
    invariant every life in lives {
      every meal in life.meals { 1 <= meal.year <= at }
    }

    invariant every done in history.years[..at] {
      every pig, life in lives {
        life.credits_in(done.number)
          == addresses.credits(done.layer).filter(credit => credit.pig == pig)
      }
    }

    prove every life in lives { life.credits_in(year.number) == [] }
    add_meals(edit lives, year.number, addresses.credits(year.layer))
    add_deeds(edit lives, year, history.roll)
  }

  lives
}

fn add_meals(edit lives: [Life], year: Int, credits: [Credit]) {
  claim every credit in credits { credit.pig < lives.size }
  claim every pig, life in lives {
    life.has_gained((old lives)[pig], year, credits.filter(credit => credit.pig == pig))
  }

  for at, credit in credits {
    invariant every pig, life in lives {
      life.has_gained((old lives)[pig], year, credits[..at].filter(done => done.pig == pig))
    }

    lives[credit.pig].add_credit(year, credit)
  }
}

// The life has these further credits in that year, and its other years are as they were.
spec fn Life.has_gained(self, before: Life, year: Int, credits: [Credit]) -> Bool {
  @name == before.name
    and @credits_in(year) == before.credits_in(year) + credits
    and every other: Int {
      other == year or @credits_in(other) == before.credits_in(other)
    }
    and every meal in @meals { meal.year == year or before.meals.has(meal) }
}

spec fn have_same_meals(lives: [Life], before: [Life]) -> Bool {
  lives.size == before.size and every pig, life in lives {
    life.name == before[pig].name and life.meals == before[pig].meals
  }
}

fn add_deeds(edit lives: [Life], year: Year, roll: Roll) {
  claim have_same_meals(lives, old lives)

  for trail in year.layer.trails {
    steps = trail.path.size - 1
    for pig in trail.members {
      lives[pig].steps += steps
      if steps > 0 {
        lives[pig].largest_herd = max(lives[pig].largest_herd, trail.members.size)
      }
    }
  }

  for event in year.events { record(edit lives, event, year, roll) }
}

fn Life.add_credit(edit self, year: Int, credit: Credit) {
  claim @has_gained(old self, year, [credit])

  if @meals.last()?.year != year { @meals.push(Meal { year, credits: [] }) }
  @meals[@meals.size - 1].credits.push(credit)
}

fn record(edit lives: [Life], event: Event, year: Year, roll: Roll) {
  claim have_same_meals(lives, old lives)

  trail = year.layer.trails.first_where(trail => trail.herd == event.herd) else {
    panic("an event befell a herd that has no trail")
  }

  herd = roll.herds[event.herd]
  ground = if event.kind is :arrived { trail.path[0] } else { trail.place() }
  occasion = "at {ground.name()} in year {year.number}"
  match event.kind {
    :arrived => for pig in trail.members {
      lives[pig].deeds.push("Came out of the dark with the {herd} herd, {occasion}.")
    }
    :born(pig, parent) => {
      lives[pig].deeds.push("Born to {roll.pigs[parent]} of the {herd} herd, {occasion}.")
      lives[parent].children.push(roll.pigs[pig])
    }
    :died(pig, :age) => lives[pig].ending = "Died of age {occasion}."
    :died(pig, :hunger) => lives[pig].ending = "Died of hunger {occasion}."
    :died_out => {}
    :joined(other, movers) => for pig in movers {
      lives[pig].deeds.push("Joined the {roll.herds[other]} herd {occasion}.")
    }
    :divided(new_herd, movers) => for rank, pig in movers {
      part = if rank == 0 { "Led away" } else { "Followed {roll.pigs[movers[0]]} into" }
      lives[pig].deeds.push("{part} the {roll.herds[new_herd]} herd {occasion}.")
    }
    :crab_sheltered(crab, host) =>
      lives[host].deeds.push("Sheltered the crab {roll.crabs[crab]} {occasion}.")
    :crab_orphaned(crab, dead_host, some(host)) => {
      lives[host].deeds.push(
        "Took in {roll.pigs[dead_host]}'s crab, {roll.crabs[crab]}, {occasion}."
      )
    }
    :crab_grown(crab, host) => lives[host].deeds.push("Saw {roll.crabs[crab]} off {occasion}.")
    :crab_orphaned(_, _, none) => {}
  }
}

pub fn Life.page(self) -> Text {
  // A page is the name, the story, and then each meal's lines, once and in order.
  claim result.bytes
    == @name.upper_ascii().bytes
      + "\n".bytes
      + @story().bytes
      + @meals.flat_map(meal => meal.lines().bytes)

  var page = @name.upper_ascii() + "\n" + @story()
  spec top = page.bytes
  for at, meal in @meals {
    invariant page.bytes == top + @meals[..at].flat_map(done => done.lines().bytes)

    page.add(meal.lines())
  }

  page
}

fn Life.story(self) -> Text {
  var sentences = @deeds
  if not @children.is_empty() { sentences.push("Parent of {listed(@children)}.") }
  if @steps > 0 { sentences.push(@habit_seen().text) }  // Most habits only show on the march.
  sentences.push(@summary())
  sentences.push(@ending else "Is down there still.")
  paragraph("  ", sentences.join(" "))
}

// A habit is dealt before the life is lived, which may never give it a chance to show.
fn Life.habit_seen(self) -> Habit {
  has_shown = match @habit.premise {
    :nothing => true
    :meal => not @meals.is_empty()
    :one_companion => @largest_herd >= 2
    :two_companions => @largest_herd >= 3
  }

  if has_shown { @habit } else { :ordinary }
}

fn Life.summary(self) -> Text {
  walked = if @steps == 0 { "Went nowhere" } else { "Crossed {counted(@steps, "ground")}" }
  words = @meals.flat_map(meal => meal.credits.map(credit => credit.word))
  best = words.max_by(word => word.richness) else {
    return "{walked}, and {if @ending is none { "has yet to taste" } else { "never tasted" }} a word."
  }

  quoted = "'{best.text.trim_chars(punctuation)}'"
  if words.size == 1 { return "{walked}, and ate one word, which was {quoted}." }
  "{walked}, and ate {counted(words.size, "word")}, of which the best was {quoted}."
}

// What's left of a text without its spaces and line breaks.
spec fn ink(text: [u8]) -> [u8] {
  opaque
  text.filter(byte => byte != ' ' and byte != '\n')
}

spec fn ink_of(credit: Credit) -> [u8] { ink(credit.address().bytes) + ink(credit.word.text.bytes) }

// A line never breaks between an address and its word.
fn Meal.lines(self) -> Text {
  // They have the year, then each word once after its address, and nothing else.
  claim ink(result.bytes) == ink("year {@year}".bytes) + @credits.flat_map(credit => ink_of(credit))

  margin = "    year {@year}".pad_end(12)
  proof padding_has_no_ink("    year {@year}".bytes, 12)
  prove ink(margin.bytes) == ink("year {@year}".bytes)
  var lines = "", line = copy margin
  for at, credit in @credits {
    invariant ink(lines.bytes) + ink(line.bytes)
      == ink("year {@year}".bytes) + @credits[..at].flat_map(done => ink_of(done))

    entry = "  {credit.address()} {credit.word.text}"
    prove ink(entry.bytes) == ink_of(credit) by {
      entry_has_ink(credit.address().bytes, credit.word.text.bytes)
    }

    if line.size + entry.size > page_width {
      proof blank_has_no_ink("\n".bytes)
      proof ink_adds_up(line.bytes, "\n".bytes)
      proof ink_adds_up(lines.bytes, line.bytes + "\n".bytes)
      lines.add(line + "\n")
      line = " ".repeat(margin.size)
      proof blank_has_no_ink(line.bytes)
    }

    line.add(entry)
  }

  proof blank_has_no_ink("\n".bytes)
  proof ink_adds_up(lines.bytes, line.bytes)
  proof ink_adds_up(lines.bytes + line.bytes, "\n".bytes)
  lines + line + "\n"
}
