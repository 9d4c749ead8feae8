// How each kind of fish decides where to go.
part of tank

// The other tetras keep their places around this one.
const leader = Who.pip

table place_in_school(who: Who) -> (Int, Int) {
  :dot  => (-4, -1)
  :fizz => (4, 1)
  :zip  => (-3, 1)
  :blip => (4, -1)
  else  => (0, 0)
}

fn Tank.plan(edit self, who: Who) -> Plan {
  if @feeding_plan(who) is some(plan) { return plan }

  match who.kind {
    :cichlid => Plan { activity: :roaming, goal: @wander(who, 4, rows - 1) }
    :tetra => @tetra_plan(who)
    :loach => Plan { activity: :roaming, goal: @wander(who, rows - 1, rows - 1) }
  }
}

fn Tank.tetra_plan(edit self, who: Who) -> Plan {
  if who == leader {
    return Plan { activity: :schooling, goal: @wander(who, 1, 9) }
  }

  center = @of(leader).spot
  (across, down) = place_in_school(who)
  place = spot_at(center.x + across, center.y + down)
  is_free = place is some(spot) and @scape.cell(spot) != :rock
  Plan { activity: :schooling, goal: if is_free { place else center } else { center } }
}

// Returns the fish's waypoint. Once it has had time to get there and linger, it picks another.
fn Tank.wander(edit self, who: Who, highest: Row, lowest: Row) -> Spot {
  if @now >= @of(who).bored_at { @head_for(who, @random_spot(highest, lowest)) }
  @of(who).waypoint
}

fn Tank.head_for(edit self, who: Who, waypoint: Spot) {
  edit one = @fish[Int(who)]
  travel_ticks = one.spot.distance_squared(waypoint).isqrt() * 10 / who.kind.cruise
  one.waypoint = waypoint
  one.bored_at = @now + travel_ticks + @rng.between(10, 40)
}

// A spot between these rows, or just above any rock that's in the way.
fn Tank.random_spot(edit self, highest: Row, lowest: Row) -> Spot {
  x = @rng.between(3, columns - 4)
  Spot { x, y: min(@rng.between(highest, lowest), @scape.ground(x) - 1) }
}
