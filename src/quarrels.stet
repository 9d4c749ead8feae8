// Who counts as an intruder, and the chase that follows a challenge.
part of tank

const sparring_ticks = 20
const chase_ticks = 25

// How long a fish waits after one challenge before it makes another.
const truce_ticks = 70

// How long the loser is off its food.
const fright_ticks = 90

// A restless cichlid picks on any fish that's this near, in columns.
const personal_space = 10

// A cichlid that isn't in a quarrel, resting from one or on its way to a cave.
spec fn Tank.is_on_guard(self, who: Who) -> Bool {
  one = @of(who)
  who.kind == :cichlid
    and one.quarrel is none
    and @now >= one.truce_until
    and one.activity != :house_hunting
}

// Whether the other is an intruder that this fish can see, and is free to challenge.
spec fn Tank.may_challenge(self, who: Who, other: Who) -> Bool {
  (here, there) = (@of(who).spot, @of(other).spot)
  is_intruder = other.kind == :cichlid
    or @holds(who, there)
    or (@is_restless(who) and here.distance_squared(there) <= 10 * 10)
  other != who
    and is_intruder
    and can_see(@scape, light_at(@now), here, there)
    and @of(other).quarrel is none
    and not @pecking.yields(who, other)
}

// A cichlid objects to any other cichlid, wherever it is.
fn Tank.objects_to(self, who: Who, other: Who) -> Bool {
  there = @of(other).spot
  other.kind == :cichlid
    or @holds(who, there)
    or (@is_restless(who) and @of(who).spot.is_within(personal_space, there))
}

// The nearest fish that this one objects to, can see and dares to challenge.
fn Tank.intruder_for(self, who: Who) -> Who? {
  claim if result is some(other) {
    @may_challenge(who, other)
  } else {
    every other: Who { not @may_challenge(who, other) }
  }

  intruders = Who.all.filter(other => {
    other != who
      and @of(other).quarrel is none
      and @sees(who, other)
      and @objects_to(who, other)
      and not @pecking.yields(who, other)
  })

  intruders.min_by(other => @of(who).spot.distance_squared(@of(other).spot))
}

// Temper is never blamed on a cichlid that has room.
spec fn Tank.is_cause(self, cause: Cause, who: Who, intruder: Who) -> Bool {
  is_in_water = @holds(who, @of(intruder).spot)
  match cause {
    :rival => intruder.kind == :cichlid
    :tetra => intruder.kind == :tetra and is_in_water
    :loach => intruder.kind == :loach and is_in_water
    :temper => intruder.kind != :cichlid and not is_in_water and @is_restless(who)
  }
}

fn Tank.cause_of_challenge(self, who: Who, intruder: Who) -> Cause {
  is_trespassing = @holds(who, @of(intruder).spot)
  match intruder.kind {
    :cichlid => :rival
    :tetra if is_trespassing => :tetra
    :loach if is_trespassing => :loach
    :tetra | :loach => :temper
  }
}

fn Tank.look_for_trouble(edit self, who: Who) {
  // One challenge follows whenever there's an intruder, and none follows otherwise.
  spec before = old self
  claim @pecking.meetings.size
    == before.pecking.meetings.size
      + Int(before.is_on_guard(who) and any other: Who { before.may_challenge(who, other) })

  claim every meeting in @pecking.meetings[before.pecking.meetings.size..] {
    meeting.challenger == who
      and meeting.at == @now
      and before.may_challenge(
        who,
        if meeting.winner == who { meeting.loser } else { meeting.winner },
      )
      and @of(meeting.loser).quarrel is some(quarrel)
      and quarrel.rival == meeting.winner
      and not quarrel.has_won
  }

  // Its cause goes by how things stood before it, though a fight may move the borders.
  claim every meeting in @pecking.meetings[before.pecking.meetings.size..] {
    before.is_cause(
      meeting.cause,
      who,
      if meeting.winner == who { meeting.loser } else { meeting.winner },
    )
  }

  claim @keeps_homes_of(before)

  if who.kind != :cichlid or @of(who).quarrel is not none or @now < @of(who).truce_until { return }

  // It would never move in if it stopped for every rival on the way.
  if @of(who).activity == :house_hunting { return }

  intruder = @intruder_for(who) else return
  cause = @cause_of_challenge(who, intruder)
  meeting = @pecking.challenge(who, intruder, cause, @fish, @scape, @now, edit @rng)
  if meeting.was_fight {
    survey(edit @homes, @scape, @pecking)
  } else {
    proof territory.same_rooms(@homes, @homes, @scape, before.pecking, @pecking)
  }

  @start_chase(meeting)
}

fn Tank.start_chase(edit self, meeting: Meeting) {
  (winner, loser) = (meeting.winner, meeting.loser)
  chase_at = if meeting.was_fight { @now + sparring_ticks } else { @now }
  for (who, rival) in [(winner, loser), (loser, winner)] {
    @fish[Int(who)].quarrel = Quarrel { rival, has_won: who == winner, chase_at }
    @fish[Int(who)].truce_until = chase_at + truce_ticks
  }

  @fish[Int(loser)].frighten(chase_at + fright_ticks)
  @flee(loser, @of(winner).spot)
}

// A tetra takes the school with it, unless it's cut off from the leader.
fn Tank.flee(edit self, who: Who, danger: Spot) {
  claim @can_reach(who, @of(who).waypoint)
  claim every other: Who { @of(other).spot == (old self).of(other).spot }

  refuge = @refuge(who, danger)
  @head_for(who, refuge)
  if who.kind == :tetra and @can_reach(leader, refuge) { @head_for(leader, refuge) }
}

// A loach makes for its cover and a cichlid for its cave. A fish with neither takes the best of a
// few spots.
fn Tank.refuge(edit self, who: Who, danger: Spot) -> Spot {
  if who.kind == :loach and @cover_plan(who) is some(plan) { return plan.goal }
  if @home_of(who) is some(home) { return home.cave.den() }
  if @sought_cave(who) is some(cave) { return cave.den() }

  here = @of(who).spot
  spots = List.filled_by(6, _ => @within_reach(who, @random_shallow_spot()))
  spots.max_by(spot => spot.distance_squared(danger) - spot.distance_squared(here) * 3 / 4)
    else panic("there are six")
}

// Moves a fish's quarrel on, as time and the rocks require.
fn Tank.update_quarrel(edit self, who: Who) {
  claim if @of(who).quarrel is some(quarrel) { @can_reach(who, @quarrel_plan(who, quarrel).goal) }
  claim if (old self).of(who).quarrel is none { identical(self, old self) }
  claim every other: Who { @of(other).spot == (old self).of(other).spot }

  @end_sparring_if_parted(who)
  quarrel = @of(who).quarrel else return
  if @now < quarrel.chase_at { return }

  if @is_chase_over(who, quarrel) {
    @fish[Int(who)].quarrel = none
  } else if not quarrel.has_won and not @can_reach(who, @of(who).waypoint) {
    @flee(who, @of(quarrel.rival).spot)
  }
}

// Whether there's a wall between the two.
fn Tank.is_parted(self, who: Who, other: Who) -> Bool { not @can_reach(who, @of(other).spot) }

fn Tank.end_sparring_if_parted(edit self, who: Who) {
  quarrel = @of(who).quarrel else return
  if @now < quarrel.chase_at and @is_parted(who, quarrel.rival) {
    @fish[Int(who)].quarrel = Quarrel { ..quarrel, chase_at: @now }
  }
}

// The winner gives up early if it loses sight of the loser, or has no way to it.
fn Tank.is_chase_over(self, who: Who, quarrel: Quarrel) -> Bool {
  @now >= quarrel.chase_at + chase_ticks
    or (quarrel.has_won and (@is_parted(who, quarrel.rival) or not @sees(who, quarrel.rival)))
}

fn Tank.quarrel_plan(self, who: Who, quarrel: Quarrel) -> Plan {
  (here, there) = (@of(who).spot, @of(quarrel.rival).spot)

  // It stops a body's length short.
  approach = if here.is_within(6, there) { here } else { there }
  if @now < quarrel.chase_at { return Plan { activity: :sparring, goal: approach } }
  if quarrel.has_won { return Plan { activity: :chasing, goal: approach } }
  Plan { activity: :fleeing, goal: @of(who).waypoint }
}
