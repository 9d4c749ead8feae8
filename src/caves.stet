// How cichlids find caves, and keep to the water around them.
part of tank

pub fn Tank.home_of(self, who: Who) -> Home? { @homes.first_where(home => home.owner == who) }

fn Tank.can_reach_cave(self, who: Who, cave: Rock) -> Bool {
  // The claims about caves go by this too, so it's pinned down here.
  claim result == @scape.has_way(@of(who).spot, cave.den())

  @can_reach(who, cave.den())
}

spec fn Tank.can_all_get_home(self) -> Bool {
  every home in @homes { @can_reach_cave(home.owner, home.cave) }
}

spec fn Tank.has_kept(self, home: Home) -> Bool {
  any kept in @homes { kept.owner == home.owner and kept.cave == home.cave }
}

// Since the earlier tank, no cichlid has lost its cave or its way there.
spec fn Tank.keeps_homes_of(self, earlier: Tank) -> Bool {
  (every home in earlier.homes { @has_kept(home) })
    and if earlier.can_all_get_home() { @can_all_get_home() }
}

pub spec fn Tank.is_water_of(self, who: Who, spot: Spot) -> Bool {
  any home in @homes {
    home.owner == who and territory.is_held(home, spot, @homes, @scape, @pecking)
  }
}

pub fn Tank.holds(self, who: Who, spot: Spot) -> Bool {
  claim result == @is_water_of(who, spot)

  @home_of(who) is some(home) and territory.holds(home, spot, @homes, @scape, @pecking)
}

// A fish's water goes only by the scape, the caves and the pecking order.
pub proof fn same_water(one: Tank, other: Tank) {
  require one.scape == other.scape and identical(one.pecking, other.pecking)
  require territory.have_same_caves(one.homes, other.homes)

  claim every who: Who, spot: Spot { one.is_water_of(who, spot) == other.is_water_of(who, spot) }
}

pub fn Tank.territory_of(self, home: Home) -> List<Spot> {
  proved require @homes.has(home)
  claim every spot: Spot { result.has(spot) == @holds(home.owner, spot) }

  territory.extent(home, @homes, @scape, @pecking)
}

spec fn Tank.has_room(self, who: Who) -> Bool {
  any home in @homes {
    home.owner == who and territory.room_of(home, @homes, @scape, @pecking) >= 40
  }
}

// A cichlid that has no cave, or too little water, prowls the whole tank.
pub fn Tank.is_restless(self, who: Who) -> Bool {
  claim result == (who.kind == :cichlid and not @has_room(who))

  who.kind == :cichlid and not (@home_of(who) is some(home) and home.room >= territory.room_needed)
}

// A cichlid loses a cave that it has no way to swim to.
fn Tank.evict_the_stranded(edit self) {
  claim @can_all_get_home()
  claim every home in old @homes {
    if @can_reach_cave(home.owner, home.cave) { @has_kept(home) }
  }

  claim if (old self).can_all_get_home() { identical(self, old self) }

  kept = @homes.filter(home => @can_reach_cave(home.owner, home.cave))
  if kept.size == @homes.size { return }

  @homes = kept
  survey(edit @homes, @scape, @pecking)
}

fn Tank.move_in(edit self, who: Who, cave: Rock) {
  proved require who.kind == :cichlid and @home_of(who) is none and @free_caves().has(cave)

  @homes.push(Home { owner: who, cave })
  survey(edit @homes, @scape, @pecking)
}

// The plan of a cichlid that has no cave to seek.
fn Tank.cichlid_plan(edit self, who: Who) -> Plan {
  proved require who.kind == :cichlid

  spec before = old self
  claim result.activity == :feeding or @can_reach(who, result.goal)
  claim if result.activity == :feeding { @is_mealtime(who) }
  claim if before.smells_food(who) { result.activity == :feeding }
  claim @keeps_homes_of(before)

  if @feeding_plan(who) is some(plan) { return plan }
  if @is_restless(who) { return Plan { activity: :prowling, goal: @wander(who) } }

  home = @home_of(who) else panic("a cichlid with no cave is restless")
  if @needs_waypoint(who) or not @holds(who, @of(who).waypoint) {
    post = @rng.choice(@territory_of(home)) else panic("a cichlid with no water is restless")
    @head_for(
      who,
      if @rng.below(3) == 0 and @holds(who, home.cave.den()) { home.cave.den() } else { post },
    )
  }

  Plan { activity: :patrolling, goal: @of(who).waypoint }
}

fn Tank.free_caves(self) -> List<Rock> { territory.free_caves(@homes, @scape.rocks) }

// Whether this cichlid has no cave, and the tank has a free one but it can swim to none.
pub fn Tank.is_shut_out(self, who: Who) -> Bool {
  free = @free_caves()
  @home_of(who) is none and not free.is_empty() and not free.any(cave => @can_reach_cave(who, cave))
}

// The cave that a cichlid with none is making for.
fn Tank.sought_cave(self, who: Who) -> Rock? {
  if who.kind == :cichlid and @home_of(who) is none { @nearest_free_cave(who) } else { none }
}

fn Tank.nearest_free_cave(self, who: Who) -> Rock? {
  free = @free_caves()
  free[try find_nearest(@scape, @of(who).spot, free.map(cave => cave.den()))]
}
