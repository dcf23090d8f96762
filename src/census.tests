// Reads the notes from the bottom of the core up, and keeps a census from them. That says how large
// each herd must be, and what each life must say. A sentence that it can't account for is a
// failure.
import ./reader { PrintedLife, Reading, amount, between, blanks, sentences_in }
import ./travels { grounds_in }

// What the notes have said of one sea pig so far.
data Animal {
  deeds: List<Text>,
  children: List<Text> = [],
  steps: List<Int> = [],  // for each ground that it crossed, the size of its herd at the time
  ending: Text? = none,
}

data Census {
  herds: Map<Text, List<Text>> = Map(),  // each herd's living members
  animals: Map<Text, Animal> = Map(),
  hosts: Map<Text, Text> = Map(),  // by crab
}

// The herd that a paragraph is about, and "at GROUND in year N" for where it stopped.
data Scene { herd: Text, occasion: Text }

fn herd_size(travels: Str) -> Int {
  company = between(travels, " herd, ", ",")
  if company == "which is now one animal" { return 1 }
  if ["a pair", "just the two of them"].has(company) { return 2 }
  amount(company.cut(' ').0)
}

fn Census.add(edit self, name: Str, herd: Str, origin: Str) {
  expect not @animals.has(name)
  @animals[name] = Animal { deeds: [origin] }
  @herds[herd].push(name)
}

fn Census.remove(edit self, name: Str, herd: Str) {
  expect @herds[herd].has(name)
  @herds[herd].retain(member => member != name)
}

fn Census.add_deed(edit self, name: Str, deed: Str, scene: Scene) {
  expect @herds[scene.herd].has(name)
  @animals[name].deeds.push("{deed} {scene.occasion}")
}

fn Census.transfer(edit self, name: Str, to: Str, deed: Str, scene: Scene) {
  @add_deed(name, "{deed} the {to} herd", scene)
  @remove(name, scene.herd)
  @herds[to].push(name)
}

// A note doesn't name strangers, so they're taken from the lives.
fn Census.admit(edit self, herd: Str, origin: Str, reading: Reading) {
  expect not @herds.has(herd)
  @herds[herd] = []
  for life in reading.lives {
    if life.story.starts_with(" {origin}.") { @add(life.name(), herd, origin) }
  }
}

fn Census.read_travels(edit self, travels: Str, year: Int, reading: Reading) -> Scene {
  herd = between(travels, "The ", " herd,")
  route = grounds_in(travels, reading)
  if travels.contains("came in from") {
    origin = "Came out of the dark with the {herd} herd, at {route[0]} in year {year}"
    @admit(herd, origin, reading)
  }

  expect herd_size(travels) == @herds[herd].size
  for name in @herds[herd] {
    @animals[name].steps.grow_by(route.size - 1, herd_size(travels))
  }

  Scene { herd, occasion: "at {route[route.size - 1]} in year {year}" }
}

fn cause_in(sentence: Str) -> Text? {
  if ["long hunger", "without a word"].any(sign => sentence.contains(sign)) { return "hunger" }
  if [" old", "full of years", "of age"].any(sign => sentence.contains(sign)) { return "age" }
  none
}

fn Census.read_event(edit self, sentence: Str, scene: Scene) {
  if sentence.contains(" crab") {
    @read_crab(sentence, scene)
  } else if blanks(sentence, "* was born to *") is some([child, parent]) {
    expect @herds[scene.herd].has(parent)
    @add(child, scene.herd, "Born to {parent} of the {scene.herd} herd, {scene.occasion}")
    @animals[parent].children.push(child)
  } else if blanks(sentence, "At * divided*: * took *, and I have called them the * herd")
      is some([_, _, leader, followers, new_herd]) {
    expect not @herds.has(new_herd)
    @herds[new_herd] = []
    @transfer(leader, new_herd, "Led away", scene)
    for name in followers.replace(" and ", ", ").split_text(", ") {
      @transfer(name, new_herd, "Followed {leader} into", scene)
    }
  } else if sentence.starts_with("That was the last of the herd") {
    expect @herds[scene.herd] == []
  } else {
    cause = cause_in(sentence) else panic("what does this mean? {sentence}")
    name = sentence.cut(' ').0
    @remove(name, scene.herd)
    @animals[name].ending = "Died of {cause} {scene.occasion}"
  }
}

fn Census.read_crab(edit self, sentence: Str, scene: Scene) {
  if blanks(sentence, "At *, * sheltered a young crab* called *") is some([_, host, _, crab]) {
    expect not @hosts.has(crab)
    @hosts[crab] = host
    @add_deed(host, "Sheltered the crab {crab}", scene)
    return
  }

  crab = between(sentence, "The crab ", " ")
  host = @hosts.swap_remove(crab) else panic("nobody was sheltering {crab}")
  is_orphan = @animals[host].ending is not none
  if sentence.cut_text("moved in under ").1 is some(new_host) {
    expect is_orphan
    @hosts[crab] = new_host
    @add_deed(new_host, "Took in {host}'s crab, {crab},", scene)
  } else if sentence.ends_with("went on alone") {
    expect is_orphan
  } else {
    expect sentence.contains(" {host}, and ")
    @add_deed(host, "Saw {crab} off", scene)
  }
}

fn Census.read_year(edit self, year: Int, reading: Reading) {
  var joinings = List<(Scene, Text)>()
  for paragraph in reading.years[year].paragraphs[1..] {
    sentences = sentences_in(paragraph.replace(". I call it ", " called "))
    scene = @read_travels(sentences[0], year, reading)
    for sentence in sentences[1..] {
      if sentence.starts_with("It ") { continue }  // Meals and bones change nobody's standing.
      if sentence.contains("fell in with") {
        joinings.push((scene, between(sentence, "fell in with the ", " herd")))
      } else {
        @read_event(sentence, scene)
      }
    }
  }

  // A herd can join one that's lower on the page, which was counted before its guests came.
  for (scene, other) in joinings {
    for name in copy @herds[scene.herd] { @transfer(name, other, "Joined", scene) }
  }

  expect @hosts.values().all(host => @animals[host].ending is none)
}

fn check_summary(summary: Str, animal: Animal, life: PrintedLife) {
  (walked, some(ate)) = summary.cut_text(", and ") else panic("not a summary: {summary}")
  if animal.steps.is_empty() {
    expect walked == "Went nowhere"
  } else {
    expect amount(between(walked, "Crossed ", " ground")) == animal.steps.size
  }

  if life.bites.is_empty() {
    expect ate
      == if animal.ending is none { "has yet to taste a word" } else { "never tasted a word" }
  } else {
    expect amount(between(ate, "ate ", " word")) == life.bites.size
    expect life.bites.any(bite => ate.ends_with(" was '{bite.word.trim_chars(punctuation)}'"))
  }
}

const punctuation = ascii_set(",.")

fn mentions(sentence: Str, signs: [Str]) -> Bool {
  signs.any(sign => sentence.lower_ascii().contains(sign))
}

// The smallest herd in which a habit could be seen. This goes by its words, and not by its Premise,
// so that a habit with the wrong premise is caught.
pub fn herd_needed(habit: Str) -> Int {
  if mentions(habit, ["middle", "between"]) { return 3 }
  if mentions(habit, ["others", " last", "nearest", "straggler", "herd"]) { 2 } else { 1 }
}

// A habit mustn't take for granted anything that the rest of the book could deny.
fn check_habit(habit: Str, animal: Animal, life: PrintedLife) {
  if mentions(habit, ["chew", "swallow", "tast", " ate ", " eat", "word"]) {
    expect not life.bites.is_empty()
  }

  expect animal.steps.any(size => size >= herd_needed(habit))

  // It may come to lead or to walk alone, and a herdmate may have the same habit.
  expect not mentions(habit, ["always", " only ", "the rest"])
}

fn check_life(life: PrintedLife, animal: Animal) {
  var sentences = sentences_in(life.story)
  expect sentences.pop() == (animal.ending else "Is down there still")
  check_summary(sentences.pop() else panic("{life.name()} has no summary"), animal, life)
  if not animal.steps.is_empty() {
    check_habit(sentences.pop() else panic("{life.name()} has no habit"), animal, life)
  }

  if not animal.children.is_empty() {
    children = sentences.pop()?.replace(" and ", ", ")
    expect children == "Parent of " + animal.children.join(", ")
  }

  expect sentences == animal.deeds
}

pub fn check_census(reading: Reading) {
  var census = Census {}
  for year in 1..=reading.years.size { census.read_year(year, reading) }
  expect reading.lives.map(life => life.name()).sorted() == census.animals.keys().sorted()
  for life in reading.lives { check_life(life, census.animals[life.name()]) }
}
