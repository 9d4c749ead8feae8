// The account of every flake that has been dropped. It's the only record of meals, so the diaries
// and the count on the screen both read from it.
import random
import ./cast { Who }
import ./daylight { Tick }
import ./grid { Column, Spot, columns, rows }

// A flake's depth is in these fractions of a row.
const steps_per_row = 20
const bottom = rows * steps_per_row

pub type Depth = Int where 0 <= it < bottom

// Flakes are numbered from 0, in the order that they were dropped.
pub data Flake { number: Size, x: Column, depth: Depth }

pub fn Flake.spot(self) -> Spot { Spot { x: @x, y: @depth / steps_per_row } }

pub data Meal { flake: Size, eater: Who, at: Tick, spot: Spot }

pub type Food {
  pub readonly dropped: Size = 0,
  pub readonly sinking: List<Flake> = [],
  // Oldest first.
  pub readonly meals: List<Meal> = [],
  // Each flake that reached the bottom, as it was just before.
  pub readonly sunk: List<Flake> = [],
}
  // Each flake that was dropped is in exactly one place, and no other flake is anywhere.
  claim every number: Int {
    @sinking.count(flake => flake.number == number)
        + @meals.count(meal => meal.flake == number)
        + @sunk.count(flake => flake.number == number)
      == if 0 <= number < @dropped { 1 } else { 0 }
  }
  claim @dropped == @sinking.size + @meals.size + @sunk.size
  // None is written off before it gets to the last row.
  claim every flake in @sunk { flake.spot().y == rows - 1 }
  // `eaten_since` relies on this order.
  claim every later, meal in @meals {
    every other in @meals[..later] { other.at <= meal.at }
  }

pub fn Food.new() -> Food { Food {} }

pub fn Food.drop(edit self, x: Column) {
  claim @sinking == old @sinking + [Flake { number: old @dropped, x, depth: 0 }]
  claim @meals == old @meals and @sunk == old @sunk

  @sinking.push(Flake { number: @dropped, x, depth: 0 })
  @dropped += 1
}

// `index` is the flake's position in `sinking`.
pub fn Food.eat(edit self, index: Size, eater: Who, now: Tick) {
  require index < @sinking.size
  proved require every meal in @meals { meal.at <= now }

  claim @meals == old @meals + [meal_of((old @sinking)[index], eater, now)]
  claim @dropped == old @dropped and @sunk == old @sunk

  @meals.push(meal_of(@sinking.remove(index), eater, now))
}

fn meal_of(flake: Flake, eater: Who, at: Tick) -> Meal {
  Meal { flake: flake.number, eater, at, spot: flake.spot() }
}

// Moves every flake on by a tick. Flakes sift down through the cracks in rocks, so nothing holds
// one up.
pub fn Food.sink(edit self, edit rng: random.Rng) {
  // Each flake that's still sinking is deeper than it was, so it can't stay in the water forever.
  claim every flake in @sinking {
    any before in old @sinking { before.number == flake.number and before.depth < flake.depth }
  }

  claim @dropped == old @dropped and @meals == old @meals

  var still_sinking = List<Flake>()
  for done, flake in @sinking {
    invariant still_sinking.size + @sunk.size == done + (old @sunk).size
    invariant every number: Int {
      still_sinking.count(other => other.number == number)
          + @sunk.count(other => other.number == number)
        == @sinking[..done].count(other => other.number == number)
          + (old @sunk).count(other => other.number == number)
    }

    if flutter(flake, edit rng) is some(lower) {
      still_sinking.push(lower)
    } else {
      @sunk.push(flake)
    }
  }

  @sinking = still_sinking
}

// Returns the flake a little lower and perhaps to one side, or none if it has reached the bottom.
fn flutter(flake: Flake, edit rng: random.Rng) -> Flake? {
  claim if result is some(lower) {
    lower.number == flake.number and lower.depth > flake.depth
  } else {
    flake.spot().y == rows - 1
  }

  depth = try Depth.of(flake.depth + 2 + flake.number % 3)
  drift = match rng.below(24) {
    0 => -1
    1 => 1
    else => 0
  }

  Flake { number: flake.number, x: (flake.x + drift).clamp(0, columns - 1), depth }
}

pub fn Food.eaten_since(self, eater: Who, start: Tick) -> Size {
  claim result == @meals.count(meal => meal.eater == eater and meal.at >= start)

  @meals[@meals.partition_point(meal => meal.at < start)..].count(meal => meal.eater == eater)
}
