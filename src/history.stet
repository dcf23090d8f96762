// The simulation, which runs the years in order and keeps a record of each.
import random { Rng }
import ./foraging { Foraging }
import ./layer { Layer }
import ./mud { Fall, Month }
import ./news { Surface, pick }
import ./population { Event, Population, Roll }
import ./seabed { Current, Place }

pub type YearCount = Int where it >= 1, "must be at least 1"

pub type Weather = lean | rich

// Years are numbered from 1.
pub data Year { number: Int, weather: Weather, layer: Layer, events: List<Event> }

pub data History { seed: Int, years: List<Year>, roll: Roll }

type World {
  rng: Rng,
  surface: Surface,
  population: Population,
  current: Current,
  weather: Weather,
}

pub fn simulate(seed: Int, year_count: YearCount) -> History {
  var world = World(seed), years = List<Year>()
  for number in 1..=year_count { years.push(world.run_year(number)) }
  History { seed, years, roll: world.population.roll }
}

fn World.new(seed: Int) -> World {
  var rng = random.new(seed)
  World {
    surface: Surface(edit rng),
    population: Population(edit rng),
    current: pick(Current.all, edit rng),
    weather: :rich,
    rng,
  }
}

fn World.run_year(edit self, number: Int) -> Year {
  @change_weather()
  var layer = Layer(@current)
  events = @population.begin_year(edit layer, edit @rng)
  var foraging = Foraging(@rng.between(1, 2))
  news_months = @choose_news_months()
  for month in Month.all {
    if news_months.has(month) { layer.settle(@next_fall(month, layer)) }
    foraging.pass_month(edit layer, edit @rng)
  }

  @population.end_year(layer)
  Year { number, weather: @weather, layer, events }
}

fn World.change_weather(edit self) {
  // The current swings by at least a right angle, or every herd would end up against one edge.
  @current = Current.all[(Int(@current) + @rng.between(2, 6)) % Current.all.size]

  // Lean years tend to come in runs.
  @weather = if @rng.chance(if @weather is :lean { 0.4 } else { 0.22 }) { :lean } else { :rich }
}

// Nothing falls in the last two months, which gives the herds time to reach the last fall.
fn World.choose_news_months(edit self) -> List<Month> {
  count = match @weather {
    :lean => @rng.between(1, 2)
    :rich => @rng.between(2, 3)
  }

  @rng.sample(Month.all[..10], count)
}

fn World.next_fall(edit self, month: Month, layer: Layer) -> Fall {
  words = match @weather {
    :lean => @surface.lean_news(edit @rng)
    :rich => @surface.rich_news(month, edit @rng)
  }

  // Most news falls where some herd can smell it. The rest may survive whole, as a sample of what
  // the other layers have lost.
  var grounds = seabed.places()
  if @rng.chance(0.8) { grounds.retain(place => herds_in_reach(layer, place) > 0) }
  Fall { month, place: pick(grounds, edit @rng), words }
}

fn herds_in_reach(layer: Layer, place: Place) -> Int {
  layer.trails.count(trail => layer.current.carries_scent(place, trail.place()))
}
