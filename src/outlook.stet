// What the tank would be like once the plants had grown and the caves had been taken.
part of tank

// Every plant is fully grown, and every cichlid has a cave that it can swim to or there's none for
// it.
pub spec fn Tank.has_nothing_ahead(self) -> Bool {
  (every plant in @scape.plants { plant.height == 9 })
    and @can_all_get_home()
    and every who: Who { not @could_move_in(who) }
}

spec fn Tank.is_free_cave_for(self, who: Who, rock: Rock) -> Bool {
  rock.stone.shape == :cave
    and @can_reach_cave(who, rock)
    and every home in @homes { home.cave != rock }
}

spec fn Tank.could_move_in(self, who: Who) -> Bool {
  who.kind == :cichlid
    and (every home in @homes { home.owner != who })
    and any rock in @scape.rocks { @is_free_cave_for(who, rock) }
}

// No time passes in the tank that's returned, so no fish has moved or met another.
pub fn Tank.outlook(self) -> Tank {
  claim result.has_nothing_ahead()

  // It has the same rocks and plants, and nobody learns to give way or loses a cave that it can
  // swim to.
  claim result.scape.rocks == @scape.rocks and result.scape.plants.size == @scape.plants.size
  claim every at, plant in result.scape.plants { plant.root == @scape.plants[at].root }
  claim identical(result.pecking, @pecking)
  claim every home in @homes {
    if @can_reach_cave(home.owner, home.cave) { result.has_kept(home) }
  }

  // With nothing to look ahead to, each fish holds just what it does now.
  claim if @has_nothing_ahead() {
    every who: Who, spot: Spot { result.holds(who, spot) == @holds(who, spot) }
  }

  var ahead = copy self
  ahead.evict_the_stranded()
  spec kept = ahead.homes
  ahead.scape.grow_fully()
  survey(edit ahead.homes, ahead.scape, ahead.pecking)
  for done, who in cichlids {
    invariant ahead.can_all_get_home()
    invariant every bigger in cichlids[..done] { not ahead.could_move_in(bigger) }
    invariant kept.size <= ahead.homes.size
      and territory.have_same_caves(ahead.homes[..kept.size], kept)
    invariant if @has_nothing_ahead() { ahead.homes.size == @homes.size }

    ahead.guess_home(who)
  }

  prove if @has_nothing_ahead() {
    identical(ahead.scape, @scape) and territory.have_same_caves(ahead.homes, @homes)
  }

  prove if @has_nothing_ahead() { ahead.homes == @homes } by {
    territory.same_rooms(ahead.homes, @homes, @scape, @pecking, @pecking)
  }

  prove if @has_nothing_ahead() { identical(ahead, self) }
  ahead
}

// This is only a guess, since a real cichlid makes for the free cave that's nearest.
fn Tank.guess_home(edit self, who: Who) {
  proved require who.kind == :cichlid

  // It takes one cave if it can, and none that it could take is further left, or straight above it.
  spec before = old self
  claim @homes.size == before.homes.size + Int(before.could_move_in(who))
  claim territory.have_same_caves(@homes[..before.homes.size], before.homes)
  claim every home in @homes[before.homes.size..] {
    home.owner == who and every rock in @scape.rocks {
      if before.is_free_cave_for(who, rock) {
        (home.cave.left, home.cave.top) <= (rock.left, rock.top)
      }
    }
  }

  claim if before.can_all_get_home() { @can_all_get_home() }

  if @home_of(who) is not none { return }

  open = @free_caves().filter(cave => @can_reach_cave(who, cave))
  cave = open.min_by(cave => (cave.left, cave.top)) else return
  @move_in(who, cave)
}

// The columns in which the loaches would hide or cower, if they set off now.
pub fn Tank.hideouts(self) -> List<Column> {
  Who.all.filter(who => who.kind == :loach).map(who => @hiding_plan(who).goal.x)
}
