// Finds the way around rocks. Fish swim straight through plants.
import ./grid { Spot, columns, rows, spot_at }
import ./scape { Scape, neighbors_are_joined }

const directions = [(1, 0), (-1, 0), (0, 1), (0, -1), (1, 1), (1, -1), (-1, 1), (-1, -1)]

// A step goes to a neighboring cell, and doesn't enter a rock or cut its corner.
pub spec fn is_open_step(scape: Scape, from: Spot, to: Spot) -> Bool {
  (to.x - from.x).abs() <= 1
    and (to.y - from.y).abs() <= 1
    and scape.cell(to) != :rock
    and scape.cell(Spot { x: from.x, y: to.y }) != :rock
    and scape.cell(Spot { x: to.x, y: from.y }) != :rock
}

proof fn stays_in_pool(scape: Scape, from: Spot) {
  claim every to: Spot {
    if scape.cell(from) != :rock and is_open_step(scape, from, to) { scape.has_way(from, to) }
  } by {
    spec via = Spot { x: from.x, y: to.y }
    neighbors_are_joined(scape, from, via)  // It could go up or down,
    neighbors_are_joined(scape, via, to)    // and then across.
  }
}

// Returns the next cell on a shortest way to the goal, or none if the fish is there or can't get
// there.
pub fn next_step(scape: Scape, from: Spot, goal: Spot) -> Spot? {
  claim if result is some(next) { is_open_step(scape, from, next) }
  claim if result is some(next) and scape.cell(from) != :rock { scape.has_way(from, next) }

  proof stays_in_pool(scape, from)
  if from == goal or scape.cell(goal) == :rock { return none }

  // Spread out from the goal a ring at a time, until a ring comes within a step of the fish.
  choices = steps_from(scape, from)
  var is_reached = [false; columns * rows], ring: List<Spot> = [goal]
  is_reached[goal.index()] = true
  while not ring.is_empty() {
    arrivals = choices.filter(spot => is_reached[spot.index()])
    if arrivals.min_by(spot => spot.distance_squared(goal)) is some(best) { return best }

    ring = spread(scape, ring, edit is_reached)
  }

  none
}

// The position in `goals` of the one that's fewest steps away, or none if there's no way to any. By
// straight lines, a step around a rock toward one goal could make another nearer, and a fish would
// go back and forth between them.
pub fn find_nearest(scape: Scape, from: Spot, goals: [Spot]) -> Size? {
  proved require scape.cell(from) != :rock
  claim if result is some(at) { at < goals.size and scape.has_way(from, goals[at]) }

  var is_reached = [false; columns * rows], ring: List<Spot> = [from]
  is_reached[from.index()] = true
  while not ring.is_empty() {
    invariant every spot: Spot {
      if is_reached[spot.index()] { scape.has_way(from, spot) }
    }

    invariant every spot in ring { scape.cell(spot) != :rock and scape.has_way(from, spot) }

    if goals.find_where(goal => is_reached[goal.index()]) is some(at) { return at }
    prove every spot in ring {
      every to: Spot {
        if is_open_step(scape, spot, to) { scape.has_way(from, to) }
      }
    } by {
      stays_in_pool(scape, spot)
    }

    ring = spread(scape, ring, edit is_reached)
  }

  none
}

// Marks and returns the cells that are a step from this ring, and hadn't been reached.
fn spread(scape: Scape, ring: [Spot], edit is_reached: [Bool; columns * rows]) -> List<Spot> {
  claim every spot: Spot {
    if is_reached[spot.index()] { (old is_reached)[spot.index()] or result.has(spot) }
  }

  claim every next in result {
    any spot in ring { is_open_step(scape, spot, next) }
  }

  var next_ring = List<Spot>()
  for spot in ring {
    for (across, down) in directions {
      if step(scape, spot, across, down) is some(next) and not is_reached[next.index()] {
        is_reached[next.index()] = true
        next_ring.push(next)
      }
    }
  }

  next_ring
}

fn steps_from(scape: Scape, from: Spot) -> List<Spot> {
  directions.filter_map(((across, down)) => step(scape, from, across, down))
}

// A diagonal step can't cut the corner of a rock, or a fish could slip between two that touch.
fn step(scape: Scape, from: Spot, across: Int, down: Int) -> Spot? {
  to = try spot_at(from.x + across, from.y + down)
  is_blocked = scape.cell(to) == :rock
    or scape.cell(Spot { x: from.x, y: to.y }) == :rock
    or scape.cell(Spot { x: to.x, y: from.y }) == :rock
  if is_blocked { none } else { to }
}
