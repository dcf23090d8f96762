// The simulation, which runs the years in order and keeps a record of each.
import random { Rng }
import ./layer { Layer }
import ./mud { Fall, Month }
import ./news { Surface, pick }
import ./seabed { Current }

pub type YearCount = Int where it >= 1, "must be at least 1"

pub type Weather = lean | rich

// Years are numbered from 1.
pub data Year { number: Int, weather: Weather, layer: Layer }

pub data History { seed: Int, years: List<Year> }

type World { rng: Rng, surface: Surface, current: Current, weather: Weather }

pub fn simulate(seed: Int, year_count: YearCount) -> History {
  var world = World(seed), years = List<Year>()
  for number in 1..=year_count { years.push(world.run_year(number)) }
  History { seed, years }
}

fn World.new(seed: Int) -> World {
  var rng = random.new(seed)
  World { surface: Surface(edit rng), current: pick(Current.all, edit rng), weather: :rich, rng }
}

fn World.run_year(edit self, number: Int) -> Year {
  @change_weather()
  var layer = Layer(@current)
  news_months = @choose_news_months()
  for month in Month.all {
    if news_months.has(month) { layer.settle(@next_fall(month)) }
  }

  Year { number, weather: @weather, layer }
}

fn World.change_weather(edit self) {
  // The current swings by at least a right angle, or every herd would end up against one edge.
  @current = Current.all[(Int(@current) + @rng.between(2, 6)) % Current.all.size]

  // Lean years tend to come in runs.
  @weather = if @rng.chance(if @weather is :lean { 0.4 } else { 0.22 }) { :lean } else { :rich }
}

// Nothing falls in the last two months, which gives the herds time to reach the last fall.
fn World.choose_news_months(edit self) -> List<Month> {
  count = match @weather {
    :lean => @rng.between(1, 2)
    :rich => @rng.between(2, 3)
  }

  @rng.sample(Month.all[..10], count)
}

fn World.next_fall(edit self, month: Month) -> Fall {
  words = match @weather {
    :lean => @surface.lean_news(edit @rng)
    :rich => @surface.rich_news(month, edit @rng)
  }

  Fall { month, place: pick(seabed.places(), edit @rng), words }
}
