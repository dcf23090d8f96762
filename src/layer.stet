// One year on the seabed: what fell, where the herds walked, and who ate what.
// Only this module can change a layer, so its claims hold for any way that the herds behave.
import ./mud { Eater, Fall, PigId }
import ./seabed { Current, Place }

pub type HerdId = Size

// A herd's walk in one year. Its members don't change until the year is over.
pub data Trail { herd: HerdId, members: List<PigId>, path: Route }

// The grounds that a herd has stood on, beginning with where it woke.
pub type Route = List<Place> where it.size > 0

pub fn Trail.place(self) -> Place { @path[@path.size - 1] }

pub type Layer {
  pub readonly current: Current,
  pub readonly falls: List<Fall>,  // oldest first
  pub readonly trails: List<Trail>,
}
  // A herd has one trail, and a sea pig is in one herd, once.
  claim every later, trail in @trails {
    every earlier in 0..later { @trails[earlier].herd != trail.herd }
  }

  claim every pig: PigId { @trails.sum(trail => trail.members.count_of(pig)) <= 1 }

  // A herd walks one ground at a time, and always upcurrent.
  claim every trail in @trails {
    every at in 1..trail.path.size { @current.is_step_against(trail.path[at - 1], trail.path[at]) }
  }

  // Whoever ate a word was in a herd that walked to where the word fell.
  claim every fall in @falls {
    every word in fall.words {
      if word.eater is some(eater) {
        eater.trail < @trails.size
          and @trails[eater.trail].members.has(eater.pig)
          and @trails[eater.trail].path.has(fall.place)
      }
    }
  }

  // A tasteless word stays in the mud.
  claim every fall in @falls {
    every word in fall.words {
      if word.richness == 0 { word.eater is none }
    }
  }

  // No word has been eaten while a richer one of its fall is still in the mud.
  claim every fall in @falls {
    every eaten in fall.words {
      every left in fall.words {
        if eaten.eater is not none and left.eater is none { left.richness <= eaten.richness }
      }
    }
  }

pub fn Layer.new(current: Current) -> Layer { Layer { current, falls: [], trails: [] } }

pub fn Layer.start_trail(edit self, herd: HerdId, members: [PigId], place: Place) {
  proved require every trail in @trails { trail.herd != herd }
  proved require every pig: PigId {
    @trails.sum(trail => trail.members.count_of(pig)) + members.count_of(pig) <= 1
  }

  claim @current == old @current and @falls == old @falls
  claim @trails == old @trails + [Trail { herd, members, path: [place] }]

  @trails.push(Trail { herd, members, path: [place] })
}

pub fn Layer.settle(edit self, fall: Fall) {
  require fall.words.all(word => word.eater is none)
  claim @current == old @current and @trails == old @trails
  claim @falls == old @falls + [fall]

  @falls.push(fall)
}

pub fn Layer.walk(edit self, trail: Size, to: Place) {
  require trail < @trails.size
  proved require @current.is_step_against(@trails[trail].place(), to)
  claim @current == old @current and @falls == old @falls

  // This herd's path gains a step. Its members, and all the other trails, stay as they were.
  claim @trails.size == (old @trails).size
  claim every at, before in old @trails {
    @trails[at].herd == before.herd
      and @trails[at].members == before.members
      and @trails[at].path == if at == trail { before.path + [to] } else { before.path }
  }

  @trails[trail].path.push(to)
}

// The same herds are out, with the same members, and each has only added to its path.
pub spec fn Layer.walks_on_from(self, before: Layer) -> Bool {
  @current == before.current
    and @trails.size == before.trails.size
    and every at, trail in before.trails {
      @trails[at].herd == trail.herd
        and @trails[at].members == trail.members
        and trail.path.is_prefix_of(@trails[at].path)
    }
}

pub spec fn Layer.is_picked_clean(self) -> Bool {
  every fall in @falls { not fall.has_food() }
}

pub spec fn Layer.has_herd(self, herd: HerdId) -> Bool {
  any trail in @trails { trail.herd == herd }
}

pub spec fn Layer.has_pig(self, pig: PigId) -> Bool {
  any trail in @trails { trail.members.has(pig) }
}

pub spec fn Layer.herd_stopped_at(self, herd: HerdId, place: Place) -> Bool {
  any trail in @trails { trail.herd == herd and trail.place() == place }
}

pub spec fn Layer.pig_stopped_at(self, pig: PigId, place: Place) -> Bool {
  any trail in @trails { trail.members.has(pig) and trail.place() == place }
}

pub spec fn Layer.is_standing_on(self, eater: Eater, fall: Size) -> Bool {
  eater.trail < @trails.size
    and fall < @falls.size
    and @trails[eater.trail].members.has(eater.pig)
    and @trails[eater.trail].place() == @falls[fall].place
}

// Has a sea pig eat the richest word of the fall that its herd is standing on, and returns that
// word's position. Returns none if nothing there is worth eating.
pub fn Layer.feed(edit self, eater: Eater, fall: Size) -> Size? {
  proved require @is_standing_on(eater, fall)
  claim @current == old @current and @trails == old @trails
  claim result == (old @falls)[fall].next_bite()

  // That word is credited to this eater. No other word changes hands, and none is lost or altered.
  claim @falls.size == (old @falls).size
  claim every at, before in old @falls {
    @falls[at].month == before.month and @falls[at].place == before.place
  }

  claim every at, before in old @falls {
    @falls[at].words.size == before.words.size and every position, word in before.words {
      @falls[at].words[position].text == word.text
        and @falls[at].words[position].richness == word.richness
        and @falls[at].words[position].eater
          == if at == fall and result == position { eater } else { word.eater }
    }
  }

  position = try @falls[fall].next_bite()
  @falls[fall].words[position].eater = eater
  position
}

// Finds the newest fall that still has food, and that a herd can smell from where it stands.
pub fn Layer.freshest_fall(self, nose: Place) -> Size? {
  claim every at, fall in @falls {
    if fall.has_food() and @current.carries_scent(fall.place, nose) {
      result is some(found) and found >= at
    }
  }

  claim if result is some(found) {
    found < @falls.size
      and @falls[found].has_food()
      and @current.carries_scent(@falls[found].place, nose)
  }

  @falls.find_last_where(fall => fall.has_food() and @current.carries_scent(fall.place, nose))
}

pub fn Layer.words_eaten_by(self, pig: PigId) -> Int {
  @falls.sum(fall => fall.words.count(word => word.eater?.pig == pig))
}

pub fn Layer.words_fallen(self) -> Int { @falls.sum(fall => fall.words.size) }

pub fn Layer.words_eaten(self) -> Int {
  @falls.sum(fall => fall.words.count(word => word.eater is not none))
}
