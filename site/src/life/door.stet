// The queue at one hive's door, and the gaps that it's called to. Bees are called in the order that
// they landed, whoever they are, and a gap takes as long whether or not it has a guard.
import shading { Vec2, direction, fract, vec2 }
import ../rules/garrison { GapId, gap_count }
import ../rules/honey { BeeId }

const seconds_in_a_gap: F32 = 0.66

// `side` runs from -1 to 1, and says which part of the crowd a bee stands in.
data Ticket { bee: BeeId, side: F32 }

// A bee who's in a gap, whether or not it has a guard.
pub data Occupant { bee: BeeId, seconds_left: F32 }

// A bee whose time in a gap has just ended.
pub data Turn { bee: BeeId, gap: GapId }

pub type OpenGaps = Int where 1 <= it <= gap_count

// The gaps that are open are the leftmost.
pub type Door {
  tickets: List<Ticket> = [],
  pub readonly gaps: [Occupant?; gap_count] = [none; gap_count],
  pub readonly open_gaps: OpenGaps = gap_count,
  last_side: F32 = 0,
}

// How many places a bee has here, in the queue or in a gap.
pub spec fn Door.places_of(self, bee: BeeId) -> Int {
  @tickets.count(ticket => ticket.bee == bee) + @gaps.count(gap => gap?.bee == bee)
}

pub fn Door.new() -> Door {
  claim every bee: BeeId { result.places_of(bee) == 0 }

  Door {}
}

pub fn Door.waiting(self) -> Size { @tickets.size }

pub fn Door.queue(self) -> List<BeeId> { @tickets.map(ticket => ticket.bee) }

pub fn Door.join(edit self, bee: BeeId) {
  claim @queue() == (old self).queue() + [bee]
  claim every other: BeeId {
    @places_of(other) == (old self).places_of(other) + (if other == bee { 1 } else { 0 })
  }

  // Stepping by the golden ratio fills the crowd evenly.
  @last_side = fract(@last_side + 0.618034)
  @tickets.push(Ticket { bee, side: @last_side * 2 - 1 })
}

// A bee who's in a gap that closes stays there until her time is up.
pub fn Door.set_entrance(edit self, open_gaps: OpenGaps) {
  claim identical(self, Door { ..old self, open_gaps })

  @open_gaps = open_gaps
}

// A gap is free if it's empty, or will be once so many seconds have passed.
spec fn is_free(gap: Occupant?, seconds: F32) -> Bool {
  not (gap is some(busy) and busy.seconds_left - seconds > 0)
}

// How many of the first so many gaps are free and open.
spec fn vacancies(door: Door, gaps: Int, seconds: F32) -> Int {
  require 0 <= gaps <= gap_count

  door.gaps[..min(gaps, door.open_gaps)].count(gap => is_free(gap, seconds))
}

spec fn has_moved_on(before: Door, after: Door, gap: GapId, seconds: F32) -> Bool {
  (now, place) = (after.gaps[gap], vacancies(before, gap, seconds))
  if before.gaps[gap] is some(busy) and busy.seconds_left - seconds > 0 {
    identical(now, Occupant { ..busy, seconds_left: busy.seconds_left - seconds })
  } else if gap < before.open_gaps and place < before.waiting() {
    identical(now, Occupant { bee: before.queue()[place], seconds_left: seconds_in_a_gap })
  } else {
    now is none
  }
}

// The gaps are filled from the left, which is where the guards are.
pub fn Door.step(edit self, seconds: F32) -> List<Turn> {
  // Bees are called from the front of the queue, and nobody leaves the door but through a gap.
  claim @waiting() <= (old self).waiting()
  claim identical(@tickets[..], (old @tickets)[old @tickets.size - @tickets.size..])
  claim every bee: BeeId {
    @places_of(bee) + result.count(done => done.bee == bee) == (old self).places_of(bee)
  }

  claim every done in result { (old @gaps)[done.gap]?.bee == done.bee }

  // Every gap takes as long, whoever is in it, and nobody enters one that's closed. The first free
  // gap gets the first bee in the queue, the second the second, and so on.
  claim @open_gaps == old @open_gaps
  claim every gap: GapId { has_moved_on(old self, self, gap, seconds) }

  var ended = List<Turn>()
  for gap in 0..gap_count {
    invariant @waiting() == max((old self).waiting() - vacancies(old self, gap, seconds), 0)

    if edit @gaps[gap] is some(occupant) {
      occupant.seconds_left -= seconds
      if occupant.seconds_left > 0 { continue }
      ended.push(Turn { bee: occupant.bee, gap })
      @gaps[gap] = none
    }

    if gap < @open_gaps and not @tickets.is_empty() {
      @gaps[gap] = Occupant { bee: @tickets.remove(0).bee, seconds_left: seconds_in_a_gap }
    }
  }

  ended
}

// Where a gap's guard stands, measured from the doorsill.
pub fn guard_spot(gap: GapId) -> Vec2 { vec2((F32(gap) - 1.5) * 33, 13) }

// Where each bee at the door should stand, measured from the doorsill.
pub fn Door.spots(self) -> List<(BeeId, Vec2)> {
  claim every spot in result { @places_of(spot.0) > 0 }

  var spots = List<(BeeId, Vec2)>()
  for index, gap in @gaps {
    if gap is some(occupant) { spots.push((occupant.bee, guard_spot(index) + vec2(0, 28))) }
  }

  for place, ticket in @tickets {
    reach = (F32(place) + 3).sqrt() * 15
    around = direction(ticket.side * 1.4)
    spots.push((ticket.bee, vec2(around.y * (reach + 30), 48 + around.x * reach * 0.9)))
  }

  spots
}
