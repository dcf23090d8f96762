// Who is alive, and which herd each of them walks with.
import random { Rng }
import ./layer { HerdId, Layer }
import ./lots { pick }
import ./mud { PigId }
import ./names { Register }
import ./seabed { Current, Place }

const min_herds = 3
const lonely_size = 2   // A herd this small joins another, if they meet.
const crowded_size = 7  // A herd this large divides.
const chance_of_young_per_word = 0.11
const years_to_starve = 4
const chance_of_crab = 0.13  // for each herd, each year

pub type CrabId = Size

// Something that befell a herd, other than walking and eating. An event has no place of its own.
// An arrival is at the start of that year's trail and everything else is at its end, so an event
// can't put a herd where it wasn't.
pub data Event { herd: HerdId, kind: EventKind }

pub type EventKind =
  | arrived
  | born(pig: PigId, parent: PigId)
  | died(pig: PigId, cause: Cause)
  | died_out
  | joined(other: HerdId, movers: List<PigId>)
  | divided(new_herd: HerdId, movers: List<PigId>)  // The first of the movers leads them.
  | crab_sheltered(crab: CrabId, host: PigId)
  | crab_grown(crab: CrabId, host: PigId)
  | crab_orphaned(crab: CrabId, dead_host: PigId, new_host: PigId?)

pub type Cause = age | hunger

// Everyone's name, by id.
pub data Roll { pigs: List<Text> = [], herds: List<Text> = [], crabs: List<Text> = [] }

// A young king crab, which hides under a sea pig until it's too big to be eaten.
type Lodger { crab: CrabId, years_to_grow: Int }

type Pig { id: PigId, years_left: Int, hungry_years: Int = 0, lodger: Lodger? = none }
type Herd { id: HerdId, place: Place, members: List<Pig> }

fn ids(pigs: [Pig]) -> List<PigId> { pigs.map(pig => pig.id) }

// Counts the times that a sea pig appears. It should never be more than one.
spec fn times_in(pigs: [Pig], id: Int) -> Int { pigs.count(pig => pig.id == id) }
spec fn headcount(herds: [Herd], id: Int) -> Int { herds.sum(herd => times_in(herd.members, id)) }

pub type Population {
  pub readonly roll: Roll = Roll {},
  herds: List<Herd> = [],
  pig_names: Register,
  herd_names: Register,
  crab_names: Register,
}
  // No two herds share an id, and each is on the roll.
  claim every later, herd in @herds {
    herd.id < @roll.herds.size and every earlier in 0..later { @herds[earlier].id < herd.id }
  }

  // No sea pig is in two herds, or twice in one, and each is on the roll.
  claim every id: PigId {
    headcount(@herds, id) <= if id < @roll.pigs.size { 1 } else { 0 }
  }

// The layer has a trail for each herd, with that herd's members, and no others.
pub spec fn Population.is_out_on(self, layer: Layer) -> Bool {
  layer.trails.size == @herds.size and every at, herd in @herds {
    layer.trails[at].herd == herd.id and layer.trails[at].members == ids(herd.members)
  }
}

// Each herd and sea pig is where its trail in that layer ended, unless it wasn't yet on the roll.
pub spec fn Population.rests_after(self, layer: Layer, roll: Roll) -> Bool {
  every herd in @herds { herd.rests_after(layer, roll) }
}

// Whoever was already on the roll is still where it was, if it's here at all.
spec fn Population.has_moved_nobody(self, before: Population) -> Bool {
  @roll.has_grown_from(before.roll) and every layer: Layer, roll: Roll {
    if before.rests_after(layer, roll) and before.roll.has_grown_from(roll) {
      @rests_after(layer, roll)
    }
  }
}

spec fn Herd.is_unknown_to(self, roll: Roll) -> Bool {
  @id >= roll.herds.size and every pig in @members { pig.id >= roll.pigs.size }
}

spec fn Herd.rests_after(self, layer: Layer, roll: Roll) -> Bool {
  (@id >= roll.herds.size or layer.herd_stopped_at(@id, @place)) and every id in 0..roll.pigs.size {
    if times_in(@members, id) > 0 { layer.pig_stopped_at(id, @place) }
  }
}

pub spec fn Roll.has_grown_from(self, before: Roll) -> Bool {
  @pigs.size >= before.pigs.size and @herds.size >= before.herds.size
}

pub spec fn Roll.lists_all_in(self, layer: Layer) -> Bool {
  every trail in layer.trails {
    trail.herd < @herds.size and every pig in trail.members { pig < @pigs.size }
  }
}

// Whoever is on this roll, and is out in `layer`, woke where it had stopped in `last`.
pub spec fn Roll.all_woke_in_place(self, last: Layer, layer: Layer) -> Bool {
  every trail in layer.trails {
    (trail.herd >= @herds.size or last.herd_stopped_at(trail.herd, trail.path[0]))
      and every pig in trail.members {
        pig >= @pigs.size or last.pig_stopped_at(pig, trail.path[0])
      }
  }
}

pub fn Population.new(edit rng: Rng) -> Population {
  Population {
    pig_names: Register(names.pigs, edit rng),
    herd_names: Register(names.herds, edit rng),
    crab_names: Register(names.crabs, edit rng),
  }
}

// Starts each herd's trail where its last one ended. If there are too few herds, strangers walk in
// at the plain's downcurrent edge.
pub fn Population.begin_year(edit self, edit layer: Layer, edit rng: Rng) -> List<Event> {
  proved require layer.trails.is_empty()
  claim @is_out_on(layer)
  claim layer.current == (old layer).current and layer.falls == (old layer).falls
  claim @roll.has_grown_from(old @roll) and @roll.lists_all_in(layer)
  claim every last: Layer, roll: Roll {
    if (old self).rests_after(last, roll) and (old @roll).has_grown_from(roll) {
      roll.all_woke_in_place(last, layer)
    }
  }

  events = @admit_strangers(layer.current, edit rng)
  for at, herd in @herds {
    invariant layer.trails.size == at
    invariant every done, trail in layer.trails {
      trail.path[0] == @herds[done].place
        and trail.herd == @herds[done].id
        and trail.members == ids(@herds[done].members)
    }

    invariant every id: PigId {
      layer.trails.sum(trail => trail.members.count_of(id)) == headcount(@herds[..at], id)
    }

    layer.start_trail(herd.id, ids(herd.members), herd.place)
  }

  events
}

fn Population.admit_strangers(edit self, current: Current, edit rng: Rng) -> List<Event> {
  claim @has_moved_nobody(old self)

  var events = List<Event>()
  while @herds.size < min_herds {
    invariant every herd in @herds { (old @herds).has(herd) or herd.is_unknown_to(old @roll) }

    members = List.filled_by(rng.between(3, 5), _ => @new_pig(rng.between(3, 13)))
    herd = @found_herd(pick(downcurrent_edge(current), edit rng), members)
    events.push(Event { herd, kind: :arrived })
  }

  events
}

// Settles each herd's affairs where its trail ended, and returns what happened, in order.
pub fn Population.end_year(edit self, layer: Layer, edit rng: Rng) -> List<Event> {
  proved require @is_out_on(layer)
  claim @rests_after(layer, old @roll) and @roll.has_grown_from(old @roll)

  var events = List<Event>()
  for index, trail in layer.trails {
    invariant @herds.size == layer.trails.size and @roll.has_grown_from(old @roll)
    invariant every done in 0..index { @herds[done].rests_after(layer, old @roll) }
    invariant every left in index..@herds.size { @herds[left] == (old @herds)[left] }

    @herds[index].place = trail.place()
    @raise_crabs(index, edit events)
    @grow_older(index, layer, edit events, edit rng)
    if rng.chance(chance_of_crab) { @shelter_new_crab(index, edit events, edit rng) }
  }

  @join_lonely_herds(edit events)
  @herds.retain(herd => not herd.members.is_empty())
  @divide_crowded_herds(edit events, edit rng)
  events
}

// Only the herd at `index` has changed. It hasn't moved, and any new member is new to the roll.
spec fn Population.has_only_aged(self, before: Population, index: Int) -> Bool {
  0 <= index < @herds.size
    and @herds.size == before.herds.size
    and @roll.has_grown_from(before.roll)
    and @herds[index].id == before.herds[index].id
    and @herds[index].place == before.herds[index].place
    and every at, herd in @herds { at == index or herd == before.herds[at] }
    and every id in 0..before.roll.pigs.size {
      times_in(@herds[index].members, id) <= times_in(before.herds[index].members, id)
    }
}

fn Population.grow_older(
  edit self,
  index: Size,
  layer: Layer,
  edit events: List<Event>,
  edit rng: Rng,
) {
  claim @has_only_aged(old self, index)

  herd = @herds[index].id
  var survivors = List<Pig>(), young = List<Pig>(), orphans = List<(Lodger, PigId)>()
  members = replace(edit @herds[index].members, [])
  for at, before in members {
    invariant @has_only_aged(old self, index) and @herds[index].members.is_empty()
    invariant every id in 0..(old @roll).pigs.size {
      times_in(survivors, id) + times_in(young, id) <= times_in(members[..at], id)
    }

    invariant every id: PigId {
      headcount(@herds, id)
          + times_in(members[at..], id)
          + times_in(survivors, id)
          + times_in(young, id)
        <= if id < @roll.pigs.size { 1 } else { 0 }
    }

    words = layer.words_eaten_by(before.id)
    pig = Pig {
      ..before,
      years_left: before.years_left - 1,
      hungry_years: if words == 0 { before.hungry_years + 1 } else { 0 },
    }

    if cause_of_death(pig, edit rng) is some(cause) {
      events.push(Event { herd, kind: :died(pig.id, cause) })
      if pig.lodger is some(lodger) { orphans.push((lodger, pig.id)) }
      continue
    }

    survivors.push(pig)
    if rng.chance(F64(words) * chance_of_young_per_word) {
      child = @new_pig(rng.between(7, 16))
      events.push(Event { herd, kind: :born(child.id, pig.id) })
      young.push(child)
    }
  }

  spec grown = survivors
  for (lodger, dead_host) in orphans {
    invariant every id: PigId { times_in(survivors, id) == times_in(grown, id) }

    new_host = shelter(edit survivors, lodger, edit rng)
    events.push(Event { herd, kind: :crab_orphaned(lodger.crab, dead_host, new_host) })
  }

  if survivors.is_empty() { events.push(Event { herd, kind: :died_out }) }
  @herds[index].members = survivors + young
}

fn cause_of_death(pig: Pig, edit rng: Rng) -> Cause? {
  if pig.years_left == 0 { return :age }
  if pig.hungry_years >= years_to_starve and rng.chance(0.3) { :hunger } else { none }
}

fn Population.raise_crabs(edit self, index: Size, edit events: List<Event>) {
  claim @has_only_aged(old self, index)

  herd = @herds[index].id
  for edit pig in @herds[index].members {
    lodger = pig.lodger else continue
    if lodger.years_to_grow > 1 {
      pig.lodger = Lodger { ..lodger, years_to_grow: lodger.years_to_grow - 1 }
    } else {
      events.push(Event { herd, kind: :crab_grown(lodger.crab, pig.id) })
      pig.lodger = none
    }
  }
}

fn Population.shelter_new_crab(edit self, index: Size, edit events: List<Event>, edit rng: Rng) {
  claim @has_only_aged(old self, index)

  lodger = Lodger { crab: @roll.crabs.size, years_to_grow: rng.between(2, 4) }
  host = shelter(edit @herds[index].members, lodger, edit rng) else return
  @roll.crabs.push(@crab_names.next())
  events.push(Event { herd: @herds[index].id, kind: :crab_sheltered(lodger.crab, host) })
}

// Puts the crab under a sea pig that has room, if there is one, and returns that host.
fn shelter(edit pigs: [Pig], lodger: Lodger, edit rng: Rng) -> PigId? {
  claim every id: PigId { times_in(pigs, id) == times_in(old pigs, id) }

  var vacant = List<Size>()
  for at, pig in pigs {
    if pig.lodger is none { vacant.push(at) }
  }

  host = try rng.choice(vacant)
  pigs[host].lodger = lodger
  pigs[host].id
}

// This leaves a herd that has joined another in the list, with no members.
fn Population.join_lonely_herds(edit self, edit events: List<Event>) {
  claim @has_moved_nobody(old self)

  for index in 0..@herds.size {
    invariant @has_moved_nobody(old self)

    lonely = @herds[index]
    if not (1 <= lonely.members.size <= lonely_size) { continue }
    host = @herds.find_where(other => can_take_in(other, lonely)) else continue
    events.push(Event { herd: lonely.id, kind: :joined(@herds[host].id, ids(lonely.members)) })
    movers = replace(edit @herds[index].members, [])
    @herds[host].members.append(movers)
  }
}

fn can_take_in(host: Herd, guests: Herd) -> Bool {
  host.id != guests.id
    and host.place == guests.place
    and host.members.size >= guests.members.size
    and host.members.size + guests.members.size < crowded_size
}

fn Population.divide_crowded_herds(edit self, edit events: List<Event>, edit rng: Rng) {
  claim @has_moved_nobody(old self)

  herd_count = @herds.size
  for index in 0..herd_count {
    invariant @has_moved_nobody(old self)

    size = @herds[index].members.size
    if size < crowded_size { continue }
    rng.shuffle(edit @herds[index].members)
    var movers = @herds[index].members.split_off(size - size / 2)
    movers.sort_by(pig => pig.id)  // The eldest leads.
    new_herd = @found_herd(@herds[index].place, movers)
    events.push(Event { herd: @herds[index].id, kind: :divided(new_herd, ids(movers)) })
  }
}

fn downcurrent_edge(current: Current) -> List<Place> {
  seabed.places().filter(place => {
    seabed.places().count(from => current.is_step_against(from, place)) <= 1
  })
}

fn Population.new_pig(edit self, years_left: Int) -> Pig {
  @roll.pigs.push(@pig_names.next())
  Pig { id: @roll.pigs.size - 1, years_left }
}

fn Population.found_herd(edit self, place: Place, take members: List<Pig>) -> HerdId {
  proved require every pig: PigId {
    headcount(@herds, pig) + times_in(members, pig) <= if pig < @roll.pigs.size { 1 } else { 0 }
  }

  id = @roll.herds.size
  @roll.herds.push(@herd_names.next())
  @herds.push(Herd { id, place, members })
  id
}
