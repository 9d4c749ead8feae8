// ## The jar and appetites
import ./daylight { bright_ticks, clock_time, ticks_per_day }
import ./game { paused_at }

test "fish eat what they smell until they're full, and the rest reaches the bottom" {
  var tank = Tank.new(Scape.bare(), each(1, 2, 3))
  for _ in 0..pinches_per_day {
    tank.feed(tank.of(:pip).spot.x)
    run(edit tank, 60)
  }

  run(edit tank, 160)
  expect tank.eaten_today(:pip) == 4
    and Who.all.all(who => tank.eaten_today(who) <= who.kind.appetite)
  expect tank.food.meals.size + tank.food.sunk.size == 48
}

test "each morning the jar is full and the fish are hungry again" {
  var tank = Tank.new(Scape.bare(), 1)
  for _ in 0..pinches_per_day { tank.feed(20) }
  run(edit tank, ticks_per_day - 1)
  expect tank.feed(20) fails JarEmpty {}
  expect tank.eaten_today(:pip) > 0

  tank.tick()
  expect tank.pinches_left == 8 and tank.eaten_today(:pip) == 0
}

test "food that's left in the jar isn't carried over" {
  var tank = Tank.new(Scape.bare(), 1)
  tank.feed(20)
  run(edit tank, ticks_per_day)
  expect tank.pinches_left == 8
}

test "a tetra that has taken a flake rejoins the school until it has swallowed" {
  var tank = Tank.new(Scape.bare(), 1)
  tank.feed(tank.of(:pip).spot.x)
  while tank.eaten_today(:pip) == 0 { tank.tick() }
  tank.feed(tank.of(:pip).spot.x)
  expect tank.decide(:pip).activity == :schooling
}

// ## Which flakes a fish may take

// Where the flake was, if this fish ate one in the last tick.
fn Tank.just_ate(self, who: Who) -> Spot? {
  @food.meals.last_where(meal => meal.eater == who and meal.at == @now)?.spot
}

fn Tank.sink_without_drift(edit self, ticks: Int) {
  for _ in 0..ticks {
    var calm = random.new(1)
    @food.sink(edit calm)
  }
}

// Brings a feeding fish and a flake together at this spot, and says whether the fish takes it.
fn Tank.takes_flake_at(edit self, who: Who, spot: Spot) -> Bool {
  @food.drop(spot.x)
  while @food.sinking[0].spot() != spot { @sink_without_drift(1) }
  @fish[Int(who)] = Fish { ..Fish.new(who, spot), activity: :feeding }
  @nibble(who)
  is_taken = @food.sinking.is_empty()
  while not @food.sinking.is_empty() { @sink_without_drift(1) }
  is_taken
}

test "a cichlid eats away from home only if it's restless, or hungry in dim light" {
  var tank = otto_and(:pip, Spot { x: 79, y: 0 })
  (home, away) = (Spot { x: 20, y: 10 }, Spot { x: 60, y: 10 })
  expect tank.is_restless(:queenie) and tank.takes_flake_at(:queenie, away)
  expect not tank.takes_flake_at(:otto, away)

  tank.now = bright_ticks
  for _ in 0..3 { expect tank.takes_flake_at(:otto, away) }
  expect not tank.is_hungry(:otto) and tank.takes_flake_at(:otto, home)
  expect not tank.takes_flake_at(:otto, away)
}

test "a cichlid with room leaves a flake that's just outside its water" {
  var tank = Tank.new(Scape.starting(), 7)
  run_to(edit tank, "10:00")
  for _ in 0..2 { tank.feed(16) }
  while tank.light() == :bright {
    tank.tick()
    if tank.just_ate(:brutus) is some(spot) { expect tank.holds(:brutus, spot) }
    if clock_time(tank.now) == "11:09" {
      unclaimed = Spot { x: 15, y: 6 }
      expect tank.home_of(:brutus)?.room == 272
        and not Who.all.any(who => tank.holds(who, unclaimed))
      expect tank.food.sinking.any(flake => flake.spot() == unclaimed)
    }
  }

  expect tank.eaten_today(:brutus) > 0
}

test "a cichlid with room eats outside its water if it's still hungry in the evening" {
  var tank = Tank.new(Scape.starting(), 1)
  run_to(edit tank, "18:00")
  tank.feed(10)
  run_to(edit tank, "18:21")
  spot = Spot { x: 13, y: 3 }
  expect not tank.is_restless(:brutus) and tank.is_hungry(:brutus)
  expect tank.just_ate(:brutus) == spot and not tank.holds(:brutus, spot)
}

test "a restless cichlid eats outside its water" {
  var tank = Tank.new(Scape.starting(), 1)
  tank.plant_or_pull(53)
  tank.set_down(tank.lift(72), 62)
  tank.plant_or_pull(62)
  run_to(edit tank, "18:00")
  for _ in 0..2 { tank.feed(62) }
  for time in ["18:39", "18:45"] {
    run_to(edit tank, time)
    expect tank.home_of(:queenie)?.room == 39 and tank.is_restless(:queenie)
    expect tank.just_ate(:queenie) is some(spot) and not tank.holds(:queenie, spot)
  }
}

test "both cichlids eat in water that they dispute" {
  var tank = otto_and(:pip, Spot { x: 79, y: 0 })
  tank.set_down(Stone { shape: :cave, is_turned: true }, 35)
  give_cave(edit tank, :queenie, tank.scape.rocks[1])
  disputed = Spot { x: 22, y: 12 }
  for who in [Who.otto, :queenie] {
    expect tank.holds(who, disputed) and not tank.is_restless(who)
    expect tank.takes_flake_at(who, disputed)
  }
}

test "loaches stay hidden while it's bright, even from food, and eat when it's dim" {
  var tank = Tank.new(Scape.starting(), each(1, 2, 3))
  run(edit tank, 300)
  tank.feed(53)
  for _ in 300..bright_ticks - 1 {
    tank.tick()
    expect [Who.noodle, :moss].all(who => tank.scape.cell(tank.of(who).spot) == :leaf)
  }

  expect tank.eaten_today(:noodle) + tank.eaten_today(:moss) == 0

  // The others would take the food first, so they're kept at the far end.
  tank.feed(53)
  for _ in 0..200 {
    for edit one in tank.fish {
      if one.who.kind != :loach { one.spot = Spot { x: 5, y: 0 } }
    }

    tank.tick()
  }

  expect tank.eaten_today(:noodle) > 0 and tank.eaten_today(:moss) > 0
}

test "a loach that's above the bottom six rows can take a flake that's in them" {
  var tank = Tank.new(Scape.starting(), 2)
  tank.plant_or_pull(53)
  tank.plant_or_pull(1)
  run_to(edit tank, "18:00")
  for _ in 0..2 { tank.feed(1) }
  run_to(edit tank, "18:50")
  expect tank.of(:noodle).spot.y == 9 and tank.just_ate(:noodle)?.y == 10
}

test "a loach whose plant is on a high rock leaves the flakes above the bottom six rows" {
  var game = paused_at(53)
  for (x, keys) in [(53, "p"), (72, " "), (62, " p")] { game.press_at(x, keys) }
  expect game.run_to("18:00").contains("18:00")

  game.press_at(62, "ff")
  screen = game.run_to("18:50")
  expect screen.contains("18:50") and screen.contains("Flakes 2 eaten, 0 sunk, 10 falling")
  expect game.press("9").contains("Noodle's diary") and game.screen().contains("Ate 0 flakes")
}

test "a fish bites past a flake that it may not take, and leaves that one for others" {
  var tank = Tank.new(Scape.bare(), 1)
  tank.now = bright_ticks
  for ticks in [30, 67] {
    tank.food.drop(40)
    tank.sink_without_drift(ticks)
  }

  (high, low) = (Spot { x: 40, y: 9 }, Spot { x: 40, y: 10 })
  expect tank.food.sinking.map(flake => flake.spot()) == [high, low]

  for who in [Who.noodle, :pip] {
    tank.fish[Int(who)] = Fish { ..Fish.new(who, high), activity: :feeding }
    tank.nibble(who)
  }

  expect tank.just_ate(:noodle) == low and tank.just_ate(:pip) == high
}
