// The simulation, which runs the years in order and keeps a record of each.
import random { Rng }
import ./foraging { Foraging }
import ./layer { Layer }
import ./mud { Fall, Month }
import ./news { Surface, pick }
import ./population { Event, Population, Roll }
import ./seabed { Current, Place }

pub type YearCount = Int where it >= 1, "must be at least 1"

pub type Weather = lean | rich | whale_fall

// Years are numbered from 1.
pub data Year { number: Int, weather: Weather, layer: Layer, events: List<Event> }

pub data History { seed: Int, years: List<Year>, roll: Roll }

pub fn History.greatest_feast(self) -> read Year {
  @years.first_where(year => year.weather is :whale_fall) else panic("no whale fell")
}

type World {
  rng: Rng,
  surface: Surface,
  population: Population,
  current: Current,
  weather: Weather,
}

pub fn simulate(seed: Int, year_count: YearCount) -> History uses nothing {
  var world = World(seed), years = List<Year>()

  // The whale dies in the middle part of the history, so that there's news of her on both sides.
  whale_year = world.rng.between(year_count / 3 + 1, year_count - year_count / 4)
  for number in 1..=year_count { years.push(world.run_year(number, number == whale_year)) }
  History { seed, years, roll: world.population.roll }
}

fn World.new(seed: Int) -> World {
  var rng = random.new(seed)
  World {
    surface: Surface(edit rng),
    population: Population(edit rng),
    current: pick(Current.all, edit rng),
    weather: :rich,
    rng,
  }
}

fn World.run_year(edit self, number: Int, is_whale_year: Bool) -> Year {
  @change_weather(is_whale_year)
  var layer = Layer(@current)
  var events = @population.begin_year(edit layer, edit @rng)
  match @weather {
    :lean => @pass_months(edit layer, @rng.between(1, 2))
    :rich => @pass_months(edit layer, @rng.between(2, 3))
    :whale_fall => @drop_whale(edit layer)
  }

  events.append(@population.end_year(layer, edit @rng))
  Year { number, weather: @weather, layer, events }
}

fn World.change_weather(edit self, is_whale_year: Bool) {
  // The current swings by at least a right angle, or every herd would end up against one edge.
  claim @current.dx * (old @current).dx + @current.dy * (old @current).dy <= 0
  claim (@weather is :whale_fall) == is_whale_year

  @current = Current.all[(Int(@current) + @rng.between(2, 6)) % Current.all.size]

  // Lean years tend to come in runs.
  is_lean = @rng.chance(if @weather is :lean { 0.4 } else { 0.22 })
  @weather = if is_whale_year { :whale_fall } else if is_lean { :lean } else { :rich }
}

fn World.pass_months(edit self, edit layer: Layer, fall_count: Size) {
  claim layer.walks_on_from(old layer)

  // Nothing falls in the last two months, which gives the herds time to reach the last fall.
  news_months = @rng.sample(Month.all[..10], fall_count)
  var appetites = Foraging(@rng.between(1, 2))
  for month in Month.all {
    invariant layer.walks_on_from(old layer)

    if news_months.has(month) { layer.settle(@next_fall(month, layer)) }
    appetites.pass_month(edit layer, edit @rng)
  }
}

fn World.next_fall(edit self, month: Month, layer: Layer) -> Fall {
  words = if @weather is :lean {
    @surface.lean_news(edit @rng)
  } else {
    @surface.rich_news(month, edit @rng)
  }

  // Most news falls where some herd can smell it. The rest may survive whole, as a sample of what
  // the other layers have lost.
  var grounds = seabed.places()
  if @rng.chance(0.8) { grounds.retain(place => herds_in_reach(layer, place) > 0) }
  Fall { month, place: pick(grounds, edit @rng), words }
}

// The whale is the year's only news, and lands where as many herds as possible can reach her.
fn World.drop_whale(edit self, edit layer: Layer) {
  claim layer.walks_on_from(old layer)

  var grounds = seabed.places()
  @rng.shuffle(edit grounds)
  place = grounds.max_by(ground => herds_in_reach(layer, ground)) else panic("there's no seabed")
  layer.settle(Fall { month: :march, place, words: @surface.whale_fall(edit @rng) })
  foraging.feast(edit layer, 0, edit @rng)
}

fn herds_in_reach(layer: Layer, place: Place) -> Int {
  layer.trails.count(trail => layer.current.carries_scent(place, trail.place()))
}
