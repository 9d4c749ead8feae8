// Dropping food, and how fish find it. They go by smell, so they needn't see a flake.
part of tank

pub const pinches_per_day = 8
const pinch_spread = [0, -2, 1, -1, 2, 0]

// In columns.
const smell_distance = 20
const bite_distance = 2

pub type JarEmpty {}

pub fn Tank.feed(edit self, x: Column) {
  claim fails == (old @pinches_left == 0)
  claim @food.dropped == old @food.dropped + if succeeds { 6 } else { 0 }

  if @pinches_left == 0 { fail JarEmpty {} }

  @pinches_left -= 1
  for offset in pinch_spread { @food.drop((x + offset).clamp(0, columns - 1)) }
}

spec fn Tank.meals_today(self, who: Who) -> Int {
  @food.meals.count(meal => meal.eater == who and meal.at / 900 == @now / 900)
}

pub fn Tank.eaten_today(self, who: Who) -> Size {
  claim result == @meals_today(who)

  @food.eaten_since(who, start_of_day(@now))
}

pub fn Tank.is_hungry(self, who: Who) -> Bool {
  claim result == (@meals_today(who) < if who.kind == :cichlid { 3 } else { 2 })

  @eaten_today(who) < who.kind.need
}

fn Tank.has_appetite(self, who: Who) -> Bool {
  claim result
    == (@now >= @of(who).wary_until
      and @meals_today(who) < if who.kind == :cichlid { 7 } else { 4 })

  @now >= @of(who).wary_until and @eaten_today(who) < who.kind.appetite
}

spec fn Tank.is_mealtime(self, who: Who) -> Bool {
  @has_appetite(who) and (who.kind != :loach or @light() == :dim)
}

spec fn Tank.allows(self, who: Who, spot: Spot) -> Bool {
  @scape.cell(spot) != :rock and match who.kind {
    :tetra => true
    :loach => 10 <= spot.y <= 15
    :cichlid => @holds(who, spot) or @is_restless(who) or (@light() == :dim and @is_hungry(who))
  }
}

// A fish can bite two columns to either side, or one row straight up or down.
spec fn Tank.can_bite(self, who: Who, spot: Spot) -> Bool {
  (across, down) = (spot.x - @of(who).spot.x, spot.y - @of(who).spot.y)
  across * across + 4 * down * down <= 4 and @allows(who, spot)
}

// It wants food, and there's a flake for it within 20 columns.
spec fn Tank.smells_food(self, who: Who) -> Bool {
  @has_appetite(who)
    and (who.kind != :tetra or @now >= @of(who).swallowed_at)
    and any flake in @food.sinking {
      @of(who).spot.distance_squared(flake.spot()) <= 20 * 20 and @allows(who, flake.spot())
    }
}

// A cichlid with room eats only what falls in its own water, unless it's still hungry in the
// evening.
fn Tank.stays_home(self, who: Who) -> Bool {
  who.kind == :cichlid and not @is_restless(who) and (@light() == :bright or not @is_hungry(who))
}

// Whether the fish's rules let it have a flake that's at this spot, wherever the fish itself is.
fn Tank.may_take(self, who: Who, spot: Spot) -> Bool {
  claim result == @allows(who, spot)

  spot.y >= who.kind.highest_row
    and @scape.cell(spot) != :rock
    and (not @stays_home(who) or @holds(who, spot))
}

// A plan to go for the nearest flake, if the fish wants one and can smell it.
fn Tank.feeding_plan(self, who: Who) -> Plan? {
  claim (result is not none) == @smells_food(who)
  claim if result is some(plan) {
    plan.activity == :feeding
      and @allows(who, plan.goal)
      and any flake in @food.sinking { flake.spot() == plan.goal }
  }

  if not @has_appetite(who) { return none }

  // A tetra darts back to its place to swallow, or the school would pile up on one flake.
  if who.kind == :tetra and @now < @of(who).swallowed_at { return none }

  here = @of(who).spot
  smelled = @food.sinking.map(flake => flake.spot()).filter(spot => {
    here.is_within(smell_distance, spot) and @may_take(who, spot)
  })

  Plan { activity: :feeding, goal: try smelled.min_by(spot => here.distance_squared(spot)) }
}

// A fish that's feeding takes one flake that's at its mouth, and then has to swallow it.
fn Tank.nibble(edit self, who: Who) {
  proved require if @of(who).activity == :feeding { @is_mealtime(who) }

  // Each new meal is this fish's, and its rules allowed it as the tank stood before the bite.
  spec before = old self
  claim every meal in @food.meals[before.food.meals.size..] {
    meal.eater == who
      and meal.at == @now
      and before.is_mealtime(who)
      and before.can_bite(who, meal.spot)
  }

  // It takes one flake whenever it can, and no more.
  claim @food.meals.size
    == before.food.meals.size + Int(
      before.of(who).activity == :feeding
        and @now >= before.of(who).swallowed_at
        and any flake in before.food.sinking { before.can_bite(who, flake.spot()) }
    )

  claim every flake in @food.sinking { before.food.sinking.has(flake) }

  one = @of(who)
  if one.activity != :feeding or @now < one.swallowed_at { return }

  index = @food.sinking.find_where(flake => {
    one.spot.is_within(bite_distance, flake.spot()) and @may_take(who, flake.spot())
  }) else return

  @food.eat(index, who, @now)
  @fish[Int(who)].swallowed_at = @now + who.kind.swallow_ticks
}
