// How herds behave from month to month: they follow the freshest scent, and eat until they're full.
import random { Rng }
import ./layer { Layer }
import ./mud { Eater, PigId }
import ./seabed

const chance_to_trudge = 0.75
const chance_to_wander = 0.07
const chance_to_bite = 0.7

// One year's foraging. `appetite` is the most words that a sea pig will eat in it.
pub type Foraging { appetite: Int, words_eaten: Map<PigId, Int> = Map() }

pub fn Foraging.new(appetite: Int) -> Foraging { Foraging { appetite } }

pub fn Foraging.pass_month(edit self, edit layer: Layer, edit rng: Rng) {
  claim layer.walks_on_from(old layer)

  // Herds that share a fall take their bites in no fixed order.
  var diners = List<(Eater, Size)>()
  for trail in 0..layer.trails.size {
    invariant every diner in diners {
      diner.0.trail < trail and layer.is_standing_on(diner.0, diner.1)
    }

    hungry = layer.trails[trail].members.filter(pig => (@words_eaten.get(pig) else 0) < @appetite)
    if hungry.is_empty() { continue }
    fall = approach_food(edit layer, trail, edit rng) else continue
    for pig in hungry {
      invariant every diner in diners {
        diner.0.trail <= trail and layer.is_standing_on(diner.0, diner.1)
      }

      if rng.chance(chance_to_bite) { diners.push((Eater { pig, trail }, fall)) }
    }
  }

  rng.shuffle(edit diners)
  for (eater, fall) in diners {
    if layer.feed(eater, fall) is not none { @words_eaten.increment(eater.pig) }
  }
}

// Nobody is full while there's whale, and nobody dawdles. Each herd that can smell it hurries
// there, and they take a word each in turn until there's no food left.
pub fn feast(edit layer: Layer, fall: Size, edit rng: Rng) {
  claim layer.walks_on_from(old layer)
  claim layer.falls.size == (old layer).falls.size and not layer.falls[fall].has_food()

  goal = layer.falls[fall].place
  var diners = List<Eater>()
  for trail in 0..layer.trails.size {
    // Nothing is eaten until every herd has arrived.
    invariant layer.falls == (old layer).falls and layer.walks_on_from(old layer)

    if not layer.current.carries_scent(goal, layer.trails[trail].place()) { continue }
    while layer.trails[trail].place() != goal {
      // One herd's walk disturbs neither the falls nor the herds that are waiting.
      invariant layer.falls == (old layer).falls and layer.walks_on_from(old layer)
      invariant every eater in diners { eater.trail < trail and layer.is_standing_on(eater, fall) }

      // The herd keeps the scent, which is why each step toward the whale is upcurrent.
      invariant layer.current.carries_scent(goal, layer.trails[trail].place())

      layer.walk(trail, seabed.step_toward(layer.trails[trail].place(), goal))
    }

    diners.append(layer.trails[trail].members.map(pig => Eater { pig, trail }))
  }

  if diners.is_empty() { panic("the whale fell where no herd could reach it") }
  while layer.falls[fall].has_food() {
    invariant every eater in diners { layer.is_standing_on(eater, fall) }

    rng.shuffle(edit diners)
    for eater in diners { _ = layer.feed(eater, fall) }
  }
}

// Moves a herd by at most one step, and returns the fall that it's after if it's now standing
// there.
fn approach_food(edit layer: Layer, trail: Size, edit rng: Rng) -> Size? {
  // A herd only settles down to the freshest fall that it could smell.
  claim if result is some(fall) {
    fall == (old layer).freshest_fall((old layer).trails[trail].place())
  }

  here = layer.trails[trail].place()
  fall = layer.freshest_fall(here) else {
    if rng.chance(chance_to_wander) { wander(edit layer, trail, edit rng) }
    return none
  }

  goal = layer.falls[fall].place
  if here != goal and rng.chance(chance_to_trudge) {
    layer.walk(trail, seabed.step_toward(here, goal))
  }

  if layer.trails[trail].place() == goal { fall } else { none }
}

fn wander(edit layer: Layer, trail: Size, edit rng: Rng) {
  here = layer.trails[trail].place()
  ways = seabed.places().filter(to => layer.current.is_step_against(here, to))
  if rng.choice(ways) is some(to) { layer.walk(trail, to) }
}
