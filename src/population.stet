// Who is alive, and which herd each of them walks with.
import random { Rng }
import ./layer { HerdId, Layer }
import ./mud { PigId }
import ./names { Register }
import ./news { pick }
import ./seabed { Current, Place }

const min_herds = 3

// Something that befell a herd, other than walking and eating. An event has no place of its own.
// An arrival is at the start of that year's trail and everything else is at its end, so an event
// can't put a herd where it wasn't.
pub data Event { herd: HerdId, kind: EventKind }

pub type EventKind = arrived

// Everyone's name, by id.
pub data Roll { pigs: List<Text> = [], herds: List<Text> = [] }

type Pig { id: PigId }
type Herd { id: HerdId, place: Place, members: List<Pig> }

pub type Population {
  pub readonly roll: Roll = Roll {},
  herds: List<Herd> = [],
  pig_names: Register,
  herd_names: Register,
}

pub fn Population.new(edit rng: Rng) -> Population {
  Population {
    pig_names: Register(names.pigs, edit rng),
    herd_names: Register(names.herds, edit rng),
  }
}

// Starts each herd's trail where its last one ended. If there are too few herds, strangers walk in
// at the plain's downcurrent edge.
pub fn Population.begin_year(edit self, edit layer: Layer, edit rng: Rng) -> List<Event> {
  var events = List<Event>()
  while @herds.size < min_herds {
    members = List.filled_by(rng.between(3, 5), _ => @new_pig())
    herd = @found_herd(pick(downcurrent_edge(layer.current), edit rng), members)
    events.push(Event { herd, kind: :arrived })
  }

  for herd in @herds {
    layer.start_trail(herd.id, herd.members.map(pig => pig.id), herd.place)
  }

  events
}

pub fn Population.end_year(edit self, layer: Layer) {
  for index, trail in layer.trails { @herds[index].place = trail.place() }
}

fn downcurrent_edge(current: Current) -> List<Place> {
  seabed.places().filter(place => {
    seabed.places().count(from => current.is_step_against(from, place)) <= 1
  })
}

fn Population.new_pig(edit self) -> Pig {
  @roll.pigs.push(@pig_names.next())
  Pig { id: @roll.pigs.size - 1 }
}

fn Population.found_herd(edit self, place: Place, take members: List<Pig>) -> HerdId {
  id = @roll.herds.size
  @roll.herds.push(@herd_names.next())
  @herds.push(Herd { id, place, members })
  id
}
