// Plays generated games, and checks the rules in NOTES.md after every tick. The checks are written
// from the rules, and work out the cells, sight, backing down and the verdict for themselves.
import random
import ./app { Move }
import ./cast { Who }
import ./daylight { bright_ticks }
import ./food { Meal }
import ./grid { Column, Spot, columns, rows, spot_at }
import ./rock { Rock, Stone }
import ./scape { Cell, Scape }
import ./tank { Tank }

type Moves = List<(Move, Column)> where it.size <= 30

const cave = ["#########", "####     ", "###      ", "#########"]

fn is_solid(rock: Rock, x: Int, y: Int) -> Bool {
  (shape, across, down) = (rock.stone.shape, x - rock.left, y - rock.top)
  if not (0 <= across < shape.width and 0 <= down < shape.height) { return false }
  shape != :cave or cave[down][if rock.stone.is_turned { 8 - across } else { across }] == '#'
}

// The other checks read the program's cells, so this one compares those with the rocks and plants.
fn check_cells(scape: Scape) {
  for x in 0..columns {
    var column = List.filled(rows, Cell.water)
    for plant in scape.plants.filter(plant => (plant.root - x).abs() <= 1) {
      var ground = 0
      while ground < rows and not scape.rocks.any(rock => is_solid(rock, plant.root, ground)) {
        ground += 1
      }

      for y in max(ground - plant.height, 0)..ground { column[y] = :leaf }
    }

    for y in 0..rows {
      if scape.rocks.any(rock => is_solid(rock, x, y)) { column[y] = :rock }
      expect scape.cell(Spot { x, y }) == column[y]
    }
  }
}

fn is_ray_clear(scape: Scape, from: Spot, to: Spot) -> Bool {
  for step in 0..=200 {
    x = (from.x * 200 + (to.x - from.x) * step + 100) / 200
    y = (from.y * 200 + (to.y - from.y) * step + 100) / 200
    if scape.cell(Spot { x, y }) != :water { return false }
  }

  true
}

fn check_meeting(tank: Tank, number: Size) {
  meeting = tank.pecking.meetings[number]
  challenger = meeting.challenger
  intruder = if meeting.winner == challenger { meeting.loser } else { meeting.winner }
  (eye, target) = (tank.of(challenger).spot, tank.of(intruder).spot)
  expect challenger.kind == :cichlid and challenger != intruder
  expect is_ray_clear(tank.scape, eye, target)
  expect (eye.x - target.x).abs() <= if tank.now % 900 < bright_ticks { 40 } else { 16 }

  var nerve = intruder.size - challenger.size
  for past in tank.pecking.meetings[..number] {
    if (past.winner, past.loser) == (intruder, challenger) { nerve += 2 }
    if (past.winner, past.loser) == (challenger, intruder) { nerve -= 2 }
  }

  expect meeting.was_fight == (-3 < nerve) and nerve < 3
}

// A fight can move the borders later in the tick than the challenge.
fn check_cause(tank: Tank, number: Size) {
  meeting = tank.pecking.meetings[number]
  intruder = if meeting.winner == meeting.challenger { meeting.loser } else { meeting.winner }
  expect (meeting.cause == :rival) == (intruder.kind == :cichlid)
  if intruder.kind == :cichlid or tank.pecking.meetings[number..].any(later => later.was_fight) {
    return
  }

  was_in_water = tank.holds(meeting.challenger, tank.of(intruder).spot)
  expect meeting.cause.name == if was_in_water { intruder.kind.name } else { "temper" }
}

// At the end of a tick, no cichlid that's free to make a challenge has an intruder in sight.
fn check_none_overlooked(tank: Tank) {
  for guard in tank.fish {
    who = guard.who
    is_busy =
      guard.quarrel is not none or tank.now < guard.truce_until or guard.activity == :house_hunting
    if who.kind != :cichlid or is_busy { continue }

    for other in tank.fish {
      if other.who == who or other.quarrel is not none or not tank.sees(who, other.who) { continue }

      is_intruder = other.who.kind == :cichlid
        or tank.holds(who, other.spot)
        or (tank.is_restless(who) and guard.spot.is_within(10, other.spot))
      expect not is_intruder or tank.pecking.yields(who, other.who)
    }
  }
}

fn is_day_peaceful(tank: Tank) -> Bool {
  day = tank.now / 900
  tank.pecking.meetings.count(meeting => meeting.at / 900 == day) <= 5
    and tank.homes.count(home => tank.territory_of(home).size >= 40) == 3
    and Who.all.all(who => {
      eaten = tank.food.meals.count(meal => meal.eater == who and meal.at / 900 == day)
      eaten >= if who.kind == :cichlid { 3 } else { 2 }
    })
}

// A fight or a new home can move the borders later in the tick than the meal.
fn check_meal(tank: Tank, meal: Meal, has_same_borders: Bool) {
  who = meal.eater
  is_dim = tank.now % 900 >= bright_ticks
  eaten = tank.food.meals.count(other => other.eater == who and other.at / 900 == tank.now / 900)
  expect meal.at == tank.now and tank.of(who).spot.is_within(2, meal.spot)
  expect eaten <= who.kind.appetite
  expect who.kind != :loach or (is_dim and meal.spot.y >= 10)
  if has_same_borders and tank.home_of(who) is some(home) {
    water = tank.territory_of(home)
    expect water.has(meal.spot) or water.size < 40 or (is_dim and eaten <= 3)
  }
}

fn is_one_stroke(scape: Scape, from: Spot, to: Spot) -> Bool {
  passed = [to, Spot { x: from.x, y: to.y }, Spot { x: to.x, y: from.y }]
  (to.x - from.x).abs() <= 1
    and (to.y - from.y).abs() <= 1
    and passed.all(spot => scape.cell(spot) != :rock)
}

// In a minute a fish makes two strokes at most, and neither crosses a rock or cuts its corner.
fn check_swim(scape: Scape, from: Spot, to: Spot) {
  expect [-1, 0, 1].any(across => [-1, 0, 1].any(down => {
    spot_at(from.x + across, from.y + down) is some(via)
      and is_one_stroke(scape, from, via)
      and is_one_stroke(scape, via, to)
  }))
}

fn check_tank(tank: Tank) {
  expect tank.fish.all(one => tank.scape.cell(one.spot) != :rock)
  for home in tank.homes {
    expect tank.scape.rocks.has(home.cave) and home.cave.stone.shape == :cave
    expect tank.homes.count(other => other.cave == home.cave or other.owner == home.owner) == 1
  }
}

fn check_territories(tank: Tank) {
  check_cells(tank.scape)
  for home in tank.homes {
    water = tank.territory_of(home)
    expect home.room == water.size
    expect water.all(spot => is_ray_clear(tank.scape, home.cave.mouth(), spot))
  }
}

fn run_checked(edit tank: Tank, ticks: Int) {
  for _ in 0..ticks {
    (meetings, meals, homes) = (tank.pecking.meetings.size, tank.food.meals.size, tank.homes.size)
    var stars = tank.peaceful_days
    if tank.now % 900 == 899 {
      stars = if is_day_peaceful(tank) { stars + 1 } else { 0 }
    }

    spots = tank.fish.map(one => one.spot)
    tank.tick()
    for at, one in tank.fish { check_swim(tank.scape, spots[at], one.spot) }
    expect tank.peaceful_days == stars
    check_tank(tank)
    check_none_overlooked(tank)
    for number in meetings..tank.pecking.meetings.size {
      check_meeting(tank, number)
      check_cause(tank, number)
    }

    has_same_borders = tank.homes.size == homes
      and not tank.pecking.meetings[meetings..].any(meeting => meeting.was_fight)
    for meal in tank.food.meals[meals..] { check_meal(tank, meal, has_same_borders) }
  }

  check_territories(tank)
}

// A move that's refused changes nothing, and the game goes on.
fn make_move(edit tank: Tank, edit held: Stone?, move: Move, x: Column) {
  match move {
    :lift_or_set_down => if held is some(stone) {
      tank.set_down(stone, x)
      held = none
    } else {
      held = tank.lift(x)
    }
    :turn => tank.turn(x)
    :plant_or_pull => tank.plant_or_pull(x)
    :feed => tank.feed(x)
  }
}

test "the rules hold whatever the player does" (seed: u64, moves: Moves) {
  set_time_limit(120s)
  var tank = Tank.new(Scape.starting(), seed), held: Stone? = none, pinches = 0
  for (move, x) in moves {
    run_checked(edit tank, 35)
    make_move(edit tank, edit held, move, x) catch _ { continue }
    if move == :feed { pinches += 1 }
    check_tank(tank)
    check_territories(tank)
    expect tank.scape.rocks.size + Int(held is not none) == 7
  }

  run_checked(edit tank, 160)
  expect tank.food.meals.size + tank.food.sunk.size == 6 * pinches
}

// The games above seldom last until the evening, and most of their moves are refused.
test "the rules hold through two busy days" {
  set_time_limit(120s)
  seed = u64(each(0..16))
  var tank = Tank.new(Scape.starting(), seed), held: Stone? = none, player = random.new(~seed)
  while tank.now < 2 * 900 {
    run_checked(edit tank, player.between(1, 60))
    move = Move.all[player.below(Move.all.size)]
    for _ in 0..10 {
      make_move(edit tank, edit held, move, player.below(columns)) catch _ { continue }
      break
    }

    check_tank(tank)
    check_territories(tank)
  }
}

test "the rules hold when moves are taken back" {
  set_time_limit(120s)
  seed = u64(each(0..6))
  var tank = Tank.new(Scape.starting(), seed), held: Stone? = none, player = random.new(~seed)
  while tank.now < 900 {
    (layout, was_held) = (tank.layout(), held)
    move = Move.all[player.below(Move.all.size)]
    make_move(edit tank, edit held, move, player.below(columns)) catch _ { continue }
    run_checked(edit tank, player.below(60))
    if player.below(3) == 0 { continue }

    tank.restore(layout)
    held = copy was_held
    check_tank(tank)
    check_territories(tank)
  }
}

test "the rules hold when food falls behind a cave and then by its mouth" {
  var tank = Tank.new(Scape.starting(), 11)
  run_checked(edit tank, 35)
  tank.feed(7)
  run_checked(edit tank, 35)
  tank.turn(0)
  var held: Stone? = none
  for _ in 0..7 {
    run_checked(edit tank, 35)
    make_move(edit tank, edit held, :lift_or_set_down, 0)
  }

  run_checked(edit tank, 35)
  tank.feed(15)
  run_checked(edit tank, 160)
}

test "left as it starts, the tank is full of chases and the cichlids work out their order" {
  var tank = Tank.new(Scape.starting(), each(1, 2))
  run_checked(edit tank, 1800)
  expect tank.pecking.meetings.size > 25 and tank.pecking.meetings.any(meeting => meeting.was_fight)
  expect Who.all.any(
    who => who.kind == :cichlid and Who.all.any(other => tank.pecking.yields(who, other))
  )
}

test "a fish that's walled in stays there until the wall is lifted" {
  var tank = Tank.new(Scape.starting(), 1)
  while tank.home_of(:brutus) is none { run_checked(edit tank, 1) }
  tank.set_down(tank.lift(1), 20)
  run_checked(edit tank, 900)
  expect tank.home_of(:brutus) is some(home) and home.cave.is_within(0, tank.of(:brutus).spot)

  _ = tank.lift(20)
  while tank.of(:brutus).spot.x < 19 and tank.now < 1800 { run_checked(edit tank, 1) }
  expect tank.of(:brutus).spot.x >= 19
}
