// How each kind of fish decides where to go.
part of tank

// The other tetras keep their places around this one.
const leader = Who.pip

// How long a loach stays hidden after it last saw a cichlid.
const wary_ticks = 50

// How many columns from its cover a loach will forage.
pub const foray = 8

table place_in_school(who: Who) -> (Int, Int) {
  :dot  => (-4, -1)
  :fizz => (4, 1)
  :zip  => (-3, 1)
  :blip => (4, -1)
  else  => (0, 0)
}

spec fn Tank.sees_cichlid(self, who: Who) -> Bool {
  any other: Who { other.kind == :cichlid and @sees(who, other) }
}

// Moves the fish's quarrel on, moves it into a cave that it has got to, and returns its plan.
// Planning itself changes only where a fish is heading, and how wary it is.
fn Tank.decide(edit self, who: Who) -> Plan {
  // A fish with no way to its goal keeps still, and only a flake is worth that wait.
  claim result.activity == :feeding or @can_reach(who, result.goal)

  claim if result.activity == :feeding { @is_mealtime(who) }
  claim if result.activity == :feeding and who.kind == :loach { not @sees_cichlid(who) }

  // Only a quarrel, the search for a cave or a loach's shyness keeps a fish from food that it
  // smells.
  spec before = old self
  claim if before.smells_food(who) and before.of(who).quarrel is none {
    result.activity == :feeding or match who.kind {
      :tetra => false
      :cichlid => before.home_of(who) is none and before.nearest_free_cave(who) is not none
      :loach => before.light() == :bright or before.sees_cichlid(who)
    }
  }

  claim @keeps_homes_of(before)

  @update_quarrel(who)
  if @of(who).quarrel is some(quarrel) { return @quarrel_plan(who, quarrel) }

  if @sought_cave(who) is some(cave) {
    if @of(who).spot != cave.den() { return Plan { activity: :house_hunting, goal: cave.den() } }

    @move_in(who, cave)
    @head_for(who, cave.den())
  }

  match who.kind {
    :cichlid => @cichlid_plan(who)
    :tetra => @feeding_plan(who) else @tetra_plan(who)
    :loach => @loach_plan(who)
  }
}

// A tetra that's cut off from the leader roams as he does.
fn Tank.tetra_plan(edit self, who: Who) -> Plan {
  claim result.activity == :schooling and @can_reach(who, result.goal)

  center = @of(leader).spot
  if who == leader or not @can_reach(who, center) {
    return Plan { activity: :schooling, goal: @school_waypoint(who) }
  }

  (across, down) = place_in_school(who)
  place = spot_at(center.x + across, center.y + down)
  is_free = place is some(spot) and @can_reach(who, spot)
  Plan { activity: :schooling, goal: if is_free { place else center } else { center } }
}

// The school prefers water that nobody claims, but doesn't look far for it.
fn Tank.school_waypoint(edit self, who: Who) -> Spot {
  if @needs_waypoint(who) {
    (first, second) = (@random_shallow_spot(), @random_shallow_spot())
    is_claimed = @homes.any(home => @holds(home.owner, first))
    @head_for(who, if is_claimed { second } else { first })
  }

  @of(who).waypoint
}

// A loach comes out only when the lights are dim and there's no cichlid in sight.
fn Tank.loach_plan(edit self, who: Who) -> Plan {
  claim if result.activity == :feeding {
    @is_mealtime(who) and not @sees_cichlid(who)
  } else {
    @can_reach(who, result.goal)
  }

  spec before = old self
  claim if before.smells_food(who) and result.activity != :feeding {
    before.light() == :bright or before.sees_cichlid(who)
  }

  if Who.all.any(other => other.kind == :cichlid and @sees(who, other)) {
    @fish[Int(who)].frighten(@now + wary_ticks)
  }

  if @light() == :bright or @now < @of(who).wary_until { return @hiding_plan(who) }
  if @feeding_plan(who) is some(plan) { return plan }

  // It keeps close to its cover.
  if @needs_waypoint(who) {
    x = (@hiding_plan(who).goal.x + @rng.between(-foray, foray)).clamp(2, columns - 3)
    @head_for(who, Spot { x, y: @scape.ground(x) - 1 })
  }

  Plan { activity: :foraging, goal: @of(who).waypoint }
}

// A loach that's walled in cowers where it is.
fn Tank.hiding_plan(self, who: Who) -> Plan {
  @cover_plan(who) else Plan { activity: :cowering, goal: @of(who).spot }
}

// Heads for the foot of the nearest plant, or for a corner if there's none.
fn Tank.cover_plan(self, who: Who) -> Plan? {
  here = @of(who).spot
  roots = @scape.plants.map(plant => @bed(who, plant.root))
  if find_nearest(@scape, here, roots) is some(at) {
    return Plan { activity: :hiding, goal: roots[at] }
  }

  corners = [@bed(who, 2), @bed(who, columns - 3)]
  Plan { activity: :cowering, goal: corners[try find_nearest(@scape, here, corners)] }
}

// Where a loach lies in this column. The two share a plant by lying one above the other.
fn Tank.bed(self, who: Who, x: Column) -> Spot {
  Spot { x, y: @scape.ground(x) - if who == :moss { 2 } else { 1 } }
}

// A fish picks another waypoint once it has had time to get there and linger, or if a rock has
// barred the way.
fn Tank.needs_waypoint(self, who: Who) -> Bool {
  @now >= @of(who).bored_at or not @can_reach(who, @of(who).waypoint)
}

fn Tank.wander(edit self, who: Who) -> Spot {
  if @needs_waypoint(who) { @head_for(who, @random_spot(4, rows - 1)) }
  @of(who).waypoint
}

fn Tank.head_for(edit self, who: Who, wish: Spot) {
  claim @can_reach(who, @of(who).waypoint)
  claim every other: Who { @of(other).spot == (old self).of(other).spot }
  claim every other: Who {
    if other != who { @of(other).waypoint == (old self).of(other).waypoint }
  }

  waypoint = @within_reach(who, wish)
  edit one = @fish[Int(who)]
  travel_ticks = one.spot.distance_squared(waypoint).isqrt() * 10 / who.kind.cruise
  one.waypoint = waypoint
  one.bored_at = @now + travel_ticks + @rng.between(10, 40)
}

// Returns the wish if the fish can swim there, and otherwise some other cell of the water that it
// has. That's its own cell only if it has no other.
fn Tank.within_reach(edit self, who: Who, wish: Spot) -> Spot {
  claim @can_reach(who, result)

  if @can_reach(who, wish) { return wish }

  here = @of(who).spot
  @rng.choice(all_spots().filter(spot => spot != here and @can_reach(who, spot))) else here
}

// A spot between these rows, or just above any rock that's in the way.
fn Tank.random_spot(edit self, highest: Row, lowest: Row) -> Spot {
  x = @rng.between(3, columns - 4)
  Spot { x, y: min(@rng.between(highest, lowest), @scape.ground(x) - 1) }
}

fn Tank.random_shallow_spot(edit self) -> Spot { @random_spot(1, first_deep_row - 1) }
