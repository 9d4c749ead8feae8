// The living tank, which moves on a tick at a time.
part caves, feeding, habits, outlook, peace, quarrels

import random
import ./cast { Who, cichlids }
import ./daylight { Light, Tick, day_of, light_at, start_of_day }
import ./fish { Fish, Plan, Quarrel }
import ./food { Food }
import ./grid { Column, Row, Spot, all_spots, columns, first_deep_row, rows, spot_at }
import ./pecking { Cause, Meeting, Pecking }
import ./rock { Rock, Stone }
import ./route { find_nearest }
import ./scape { Scape }
import ./sight { can_see }
import ./territory { Home, survey }

const ticks_per_leaf = 25

pub type Tank {
  pub readonly scape: Scape,
  pub readonly fish: List<Fish>,
  pub readonly homes: List<Home> = [],
  pub readonly pecking: Pecking = Pecking.new(),
  pub readonly food: Food = Food.new(),
  pub readonly pinches_left: Size = pinches_per_day,
  pub readonly now: Tick = 0,
  pub readonly yesterday: Verdict? = none,
  // How many days in a row have been peaceful, up to yesterday.
  pub readonly peaceful_days: Size = 0,
  rng: random.Rng,
}
  // The fish are in the order of `Who.all`.
  claim @fish.size == Who.all.size and every who: Who { @fish[Int(who)].who == who }
  // No fish is ever inside a rock.
  claim every one in @fish { @scape.cell(one.spot) != :rock }
  claim territory.are_caves_in(@homes, @scape.rocks)
  // A cichlid's room is never out of date, so nor is whether it's restless.
  claim territory.is_surveyed(@homes, @scape, @pecking)
  // Nothing is recorded ahead of its time.
  claim every meal in @food.meals { meal.at <= @now }
  claim every meeting in @pecking.meetings { meeting.at <= @now }
  // No meal or meeting is ever forgotten or rewritten, and nor is a flake that was dropped.
  claim every method { @food.meals.starts_with(old @food.meals) }
  claim every method { @pecking.meetings.starts_with(old @pecking.meetings) }
  claim every method except [feed] { @food.dropped == old @food.dropped }
  // Only time earns a star or takes one away.
  claim every method except [tick, end_day] { @peaceful_days == old @peaceful_days }

// The fish are let in just below the surface. The same seed and the same moves give the same game.
pub fn Tank.new(take scape: Scape, seed: u64) -> Tank {
  fish = Who.all.map(who => Fish.new(who, Spot { x: release_column(who), y: Int(who) % 3 }))
  Tank { scape, fish, rng: random.new(seed) }
}

table release_column(who: Who) -> Column {
  :brutus  => 16
  :queenie => 44
  :otto    => 62
  else     => 12 + 3 * Int(who)
}

pub fn Tank.of(self, who: Who) -> read Fish { @fish[Int(who)] }

pub fn Tank.light(self) -> Light { light_at(@now) }

pub fn Tank.sees(self, who: Who, other: Who) -> Bool {
  can_see(@scape, @light(), @of(who).spot, @of(other).spot)
}

fn Tank.can_reach(self, who: Who, spot: Spot) -> Bool { @scape.has_way(@of(who).spot, spot) }

pub fn Tank.lift(edit self, x: Column) -> Stone {
  claim @has_stood_still((old self).layout())

  stone = @scape.lift(x)
  adjust(edit @fish, edit @homes, @scape, @pecking)
  stone
}

pub fn Tank.set_down(edit self, stone: Stone, x: Column) {
  claim @has_stood_still((old self).layout())

  @scape.set_down(stone, x)
  adjust(edit @fish, edit @homes, @scape, @pecking)
}

pub fn Tank.turn(edit self, x: Column) {
  claim @has_stood_still((old self).layout())

  @scape.turn(x)
  adjust(edit @fish, edit @homes, @scape, @pecking)
}

pub fn Tank.plant_or_pull(edit self, x: Column) {
  claim @has_stood_still((old self).layout())

  @scape.plant_or_pull(x)
  adjust(edit @fish, edit @homes, @scape, @pecking)
}

// The rocks, the plants and who had which cave, at some moment.
pub type Layout { pub readonly scape: Scape, pub readonly homes: List<Home> }
  claim territory.are_caves_in(@homes, @scape.rocks)

pub fn Tank.layout(self) -> Layout { Layout { scape: @scape, homes: @homes } }

// No plant has grown since this layout, and no fish has moved in.
pub spec fn Tank.has_stood_still(self, earlier: Layout) -> Bool {
  @scape.has_not_grown(earlier.scape) and territory.has_no_newcomer(@homes, earlier.homes)
}

// The earlier layout is back, and all that time had done by `latest` stays done. A fish has moved
// only if it was in a rock's way.
pub spec fn Tank.is_restored(self, latest: Tank, earlier: Layout) -> Bool {
  @scape.is_restored(latest.scape, earlier.scape)
    and territory.gives_back(@homes, latest.homes, earlier.homes)
    and identical(self, Tank { ..latest, scape: @scape, homes: @homes, fish: @fish })
    and every at, one in @fish { one.has_only_dodged(latest.fish[at], @scape) }
}

// Undoes the move that was made since this layout, and nothing that time has done.
pub fn Tank.restore(edit self, earlier: Layout) {
  claim @is_restored(old self, earlier)
  claim if (old self).has_stood_still(earlier) {
    @scape == earlier.scape and territory.have_same_caves(@homes, earlier.homes)
  }

  @scape.restore(earlier.scape)
  @homes = territory.restore(@homes, earlier.homes, @scape)
  adjust(edit @fish, edit @homes, @scape, @pecking)
}

// Brings the fish and their territories into line with a change to the scape. It isn't a method,
// since the tank's claims don't hold until it's done.
fn adjust(edit fish: [Fish], edit homes: List<Home>, scape: Scape, pecking: Pecking) {
  proved require territory.can_follow(homes, scape.rocks)

  claim every at, one in fish {
    one.who == (old fish)[at].who and scape.cell(one.spot) != :rock
  }

  claim every at, one in fish { one.has_only_dodged((old fish)[at], scape) }
  claim territory.are_caves_in(homes, scape.rocks) and territory.is_surveyed(homes, scape, pecking)
  claim territory.has_no_newcomer(homes, old homes)
  claim if territory.are_caves_in(old homes, scape.rocks) {
    territory.have_same_caves(homes, old homes)
  }

  for edit one in fish { one.dodge_rocks(scape) }
  homes = territory.follow_caves(homes, scape.rocks)
  survey(edit homes, scape, pecking)
}

pub fn Tank.tick(edit self) {
  // A day is judged once, after its last minute. A star adds to the run, and any other day ends it.
  spec before = old self
  claim @now == before.now + 1
  claim @peaceful_days
    == if @now % 900 != 0 {
      before.peaceful_days
    } else if before.earns_star() {
      before.peaceful_days + 1
    } else {
      0
    }

  claim @yesterday == if @now % 900 != 0 { before.yesterday } else { before.today() }

  // Every flake sinks.
  claim every flake in @food.sinking {
    any earlier in before.food.sinking {
      earlier.number == flake.number and earlier.depth < flake.depth
    }
  }

  // Each cichlid that has a cave can swim to it, and none loses one that it could swim to.
  claim @can_all_get_home()
  claim every home in before.homes {
    if before.can_reach_cave(home.owner, home.cave) { @has_kept(home) }
  }

  // Every fish makes a plan, acts on it, and then gets its chance to bite.
  claim before Tank.nibble(tank, who) {
    Int(who) == Tank.nibble.calls.size
      and last Tank.decide(_, who) returned plan
      and tank.of(who).activity == plan.activity
  }

  claim Tank.nibble.calls.size == Who.all.size

  // Every fish looks for trouble, once all have swum.
  claim before Tank.look_for_trouble(_, who) {
    Int(who) == Tank.look_for_trouble.calls.size and Tank.nibble.calls.size == Who.all.size
  }

  claim Tank.look_for_trouble.calls.size == Who.all.size

  if day_of(@now + 1) != day_of(@now) { @end_day() }
  @now += 1
  @evict_the_stranded()
  spec after_evictions = self
  if @light() == :bright and @now % ticks_per_leaf == 0 {
    @scape.grow()
    adjust(edit @fish, edit @homes, @scape, @pecking)
    prove every who: Who { @of(who).spot == after_evictions.of(who).spot }
    prove @can_all_get_home()
  }

  @food.sink(edit @rng)

  spec lowered = @food.sinking
  for who in Who.all {
    invariant every flake in @food.sinking { lowered.has(flake) }
    invariant @keeps_homes_of(after_evictions)

    plan = @decide(who)
    @fish[Int(who)].swim(@scape, plan)
    @fish[Int(who)].remember_place(@scape)
    @nibble(who)
  }

  // This comes last, so that a challenge goes by the positions that are about to be drawn.
  for who in Who.all {
    invariant @keeps_homes_of(after_evictions)

    @look_for_trouble(who)
  }
}
