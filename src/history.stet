// The simulation, which runs the years in order and keeps a record of each.
import random { Rng }
import ./foraging { Foraging }
import ./layer { Layer }
import ./lots { pick }
import ./mud { Fall, Month }
import ./news { Surface }
import ./population { Event, Population, Roll }
import ./seabed { Current, Place }

pub type YearCount = Int where it >= 1, "must be at least 1"

pub type Weather = lean | rich | whale_fall

pub data Year { number: Int, weather: Weather, layer: Layer, events: List<Event> }

pub type History {
  pub readonly seed: Int,
  pub readonly years: List<Year>,  // oldest first
  pub readonly roll: Roll,
}
  claim every at, year in @years { year.number == at + 1 }
  claim are_unbroken(@years)

  // The current swings by at least a right angle from each year to the next.
  claim every at in 1..@years.size {
    has_swung(@years[at - 1].layer.current, @years[at].layer.current)
  }

  // One whale falls. She has a layer to herself, and nothing that can be eaten is left in it.
  claim @years.count(year => year.weather is :whale_fall) == 1
  claim every year in @years {
    if year.weather is :whale_fall { year.layer.falls.size == 1 and year.layer.is_picked_clean() }
  }

pub spec fn has_swung(from: Current, to: Current) -> Bool { from.dx * to.dx + from.dy * to.dy <= 0 }

// Nobody moves between years, even by changing herds, or goes missing and turns up again.
pub spec fn are_unbroken(years: [Year]) -> Bool {
  every at in 1..years.size {
    every earlier in 0..at {
      woke_in_place(years[earlier].layer, years[at - 1].layer, years[at].layer)
    }
  }
}

// Any herd or sea pig of `layer` that was also in `earlier` woke where it had stopped in `last`.
pub spec fn woke_in_place(earlier: Layer, last: Layer, layer: Layer) -> Bool {
  every trail in layer.trails {
    (not earlier.has_herd(trail.herd) or last.herd_stopped_at(trail.herd, trail.path[0]))
      and every pig in trail.members {
        if earlier.has_pig(pig) { last.pig_stopped_at(pig, trail.path[0]) }
      }
  }
}

pub fn History.greatest_feast(self) -> read Year {
  @years.first_where(year => year.weather is :whale_fall) else panic("no whale fell")
}

type World {
  rng: Rng,
  surface: Surface,
  population: Population,
  current: Current,
  weather: Weather,

  // The roll as it stood when the herds last set out, so it has everyone who has ever walked.
  walkers: ProofOnly<Roll> = proof_only(Roll {}),
}

pub fn simulate(seed: Int, year_count: YearCount) -> History uses nothing {
  claim result.seed == seed and result.years.size == year_count

  var world = World(seed), years = List<Year>()

  // The whale dies in the middle part of the history, so that there's news of her on both sides.
  whale_year = world.rng.between(year_count / 3 + 1, year_count - year_count / 4)
  for number in 1..=year_count {
    invariant years.size == number - 1 and are_unbroken(years)
    invariant years.count(year => year.weather is :whale_fall) == Int(number > whale_year)
    invariant every year in years { world.walkers.lists_all_in(year.layer) }
    invariant if years.size > 0 {
      world.population.rests_after(years[years.size - 1].layer, world.walkers)
        and world.current == years[years.size - 1].layer.current
    }

    years.push(world.run_year(number, number == whale_year))
  }

  History { seed, years, roll: world.population.roll }
}

fn World.new(seed: Int) -> World {
  var rng = random.new(seed)
  World {
    surface: Surface(edit rng),
    population: Population(edit rng),
    current: pick(Current.all, edit rng),
    weather: :rich,
    rng,
  }
}

fn World.run_year(edit self, number: Int, is_whale_year: Bool) -> Year {
  proved require @population.roll.has_grown_from(@walkers)
  claim result.number == number and (result.weather is :whale_fall) == is_whale_year
  claim result.layer.current == @current and has_swung(old @current, @current)
  claim if is_whale_year {
    result.layer.falls.size == 1 and result.layer.is_picked_clean()
  }

  claim @walkers.has_grown_from(old @walkers) and @population.roll.has_grown_from(@walkers)
  claim @walkers.lists_all_in(result.layer) and @population.rests_after(result.layer, @walkers)
  claim every last: Layer {
    if (old @population).rests_after(last, old @walkers) {
      (old @walkers).all_woke_in_place(last, result.layer)
    }
  }

  @change_weather(is_whale_year)
  var layer = Layer(@current)
  var events = @population.begin_year(edit layer, edit @rng)
  @walkers = proof_only(@population.roll)
  match @weather {
    :lean => @pass_months(edit layer, @rng.between(1, 2))
    :rich => @pass_months(edit layer, @rng.between(2, 3))
    :whale_fall => @drop_whale(edit layer)
  }

  events.append(@population.end_year(layer, edit @rng))
  Year { number, weather: @weather, layer, events }
}

fn World.change_weather(edit self, is_whale_year: Bool) {
  // The current swings by at least a right angle, or every herd would end up against one edge.
  claim has_swung(old @current, @current)
  claim (@weather is :whale_fall) == is_whale_year

  @current = Current.all[(Int(@current) + @rng.between(2, 6)) % Current.all.size]

  // Lean years tend to come in runs.
  is_lean = @rng.chance(if @weather is :lean { 0.4 } else { 0.22 })
  @weather = if is_whale_year { :whale_fall } else if is_lean { :lean } else { :rich }
}

fn World.pass_months(edit self, edit layer: Layer, fall_count: Size) {
  claim layer.walks_on_from(old layer)

  // Nothing falls in the last two months, which gives the herds time to reach the last fall.
  news_months = @rng.sample(Month.all[..10], fall_count)
  var appetites = Foraging(@rng.between(1, 2))
  for month in Month.all {
    if news_months.has(month) { layer.settle(@next_fall(month, layer)) }
    appetites.pass_month(edit layer, edit @rng)
  }
}

fn World.next_fall(edit self, month: Month, layer: Layer) -> Fall {
  words = if @weather is :lean {
    @surface.lean_news(edit @rng)
  } else {
    @surface.rich_news(month, edit @rng)
  }

  // Most news falls where some herd can smell it. The rest may survive whole, as a sample of what
  // the other layers have lost.
  var grounds = seabed.places()
  if @rng.chance(0.8) { grounds.retain(place => herds_in_reach(layer, place) > 0) }
  Fall { month, place: pick(grounds, edit @rng), words }
}

// The whale is the year's only news, and lands where as many herds as possible can reach her.
fn World.drop_whale(edit self, edit layer: Layer) {
  proved require layer.falls.is_empty()
  claim layer.walks_on_from(old layer) and layer.falls.size == 1 and layer.is_picked_clean()

  var grounds = seabed.places()
  @rng.shuffle(edit grounds)
  place = grounds.max_by(ground => herds_in_reach(layer, ground)) else panic("there's no seabed")
  layer.settle(Fall { month: :march, place, words: @surface.whale_fall(edit @rng) })
  foraging.feast(edit layer, 0, edit @rng)
}

fn herds_in_reach(layer: Layer, place: Place) -> Int {
  layer.trails.count(trail => layer.current.carries_scent(place, trail.place()))
}
