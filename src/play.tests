// Plays generated games, and checks the rules in NOTES.md after every tick. The checks are written
// from the rules, and work out sight and backing down for themselves.
import ./cast { Who }
import ./daylight { bright_ticks }
import ./food { Meal }
import ./grid { Column, Spot }
import ./rock { Stone }
import ./scape { Scape }
import ./tank { Tank }

type Move = lift_or_set_down | turn | plant | feed
type Moves = List<(Move, Column)> where it.size <= 30

fn is_ray_clear(scape: Scape, from: Spot, to: Spot) -> Bool {
  for step in 0..=200 {
    x = (from.x * 200 + (to.x - from.x) * step + 100) / 200
    y = (from.y * 200 + (to.y - from.y) * step + 100) / 200
    if scape.cell(Spot { x, y }) != :water { return false }
  }

  true
}

fn check_meeting(tank: Tank, number: Size) {
  meeting = tank.pecking.meetings[number]
  challenger = meeting.challenger
  intruder = if meeting.winner == challenger { meeting.loser } else { meeting.winner }
  (eye, target) = (tank.of(challenger).spot, tank.of(intruder).spot)
  expect challenger.kind == :cichlid and challenger != intruder
  expect is_ray_clear(tank.scape, eye, target)
  expect (eye.x - target.x).abs() <= if tank.now % 900 < bright_ticks { 40 } else { 16 }

  var nerve = intruder.size - challenger.size
  for past in tank.pecking.meetings[..number] {
    if (past.winner, past.loser) == (intruder, challenger) { nerve += 2 }
    if (past.winner, past.loser) == (challenger, intruder) { nerve -= 2 }
  }

  expect meeting.was_fight == (-3 < nerve) and nerve < 3
}

// A fight or a new home can move the borders later in the tick than the meal.
fn check_meal(tank: Tank, meal: Meal, has_same_borders: Bool) {
  who = meal.eater
  is_dim = tank.now % 900 >= bright_ticks
  eaten = tank.food.meals.count(other => other.eater == who and other.at / 900 == tank.now / 900)
  expect meal.at == tank.now and tank.of(who).spot.is_within(2, meal.spot)
  expect eaten <= who.kind.appetite
  expect who.kind != :loach or (is_dim and meal.spot.y >= 10)
  if has_same_borders and tank.home_of(who) is some(home) {
    water = tank.territory_of(home)
    expect water.has(meal.spot) or water.size < 40 or (is_dim and eaten <= 3)
  }
}

fn check_tank(tank: Tank) {
  expect tank.fish.all(one => tank.scape.cell(one.spot) != :rock)
  for home in tank.homes {
    expect tank.scape.rocks.has(home.cave) and home.cave.stone.shape == :cave
    expect tank.homes.count(other => other.cave == home.cave or other.owner == home.owner) == 1
  }
}

fn check_territories(tank: Tank) {
  for home in tank.homes {
    water = tank.territory_of(home)
    expect home.room == water.size
    expect water.all(spot => is_ray_clear(tank.scape, home.cave.mouth(), spot))
  }
}

fn run(edit tank: Tank, ticks: Int) {
  for _ in 0..ticks {
    (meetings, meals, homes) = (tank.pecking.meetings.size, tank.food.meals.size, tank.homes.size)
    tank.tick()
    check_tank(tank)
    for number in meetings..tank.pecking.meetings.size { check_meeting(tank, number) }

    has_same_borders = tank.homes.size == homes
      and not tank.pecking.meetings[meetings..].any(meeting => meeting.was_fight)
    for meal in tank.food.meals[meals..] { check_meal(tank, meal, has_same_borders) }
  }

  check_territories(tank)
}

// A move that's refused changes nothing, and the game goes on.
fn make_move(edit tank: Tank, edit held: Stone?, move: Move, x: Column) {
  match move {
    :lift_or_set_down => if held is some(stone) {
      tank.set_down(stone, x)
      held = none
    } else {
      held = tank.lift(x)
    }
    :turn => tank.turn(x)
    :plant => tank.plant_or_pull(x)
    :feed => tank.feed(x)
  }
}

test "the rules hold whatever the player does" (seed: u64, moves: Moves) {
  set_time_limit(120s)
  var tank = Tank.new(Scape.starting(), seed), held: Stone? = none, pinches = 0
  for (move, x) in moves {
    run(edit tank, 35)
    make_move(edit tank, edit held, move, x) catch _ { continue }
    if move == :feed { pinches += 1 }
    check_tank(tank)
    check_territories(tank)
    expect tank.scape.rocks.size + Int(held is not none) == 7
  }

  run(edit tank, 160)
  expect tank.food.meals.size + tank.food.settled.size == 6 * pinches
}

test "the rules hold when food falls behind a cave and then by its mouth" {
  var tank = Tank.new(Scape.starting(), 11)
  run(edit tank, 35)
  tank.feed(7)
  run(edit tank, 35)
  tank.turn(0)
  var held: Stone? = none
  for _ in 0..7 {
    run(edit tank, 35)
    make_move(edit tank, edit held, :lift_or_set_down, 0)
  }

  run(edit tank, 35)
  tank.feed(15)
  run(edit tank, 160)
}

test "left as it starts, the tank is full of chases and the cichlids settle their order" {
  var tank = Tank.new(Scape.starting(), each(1, 2))
  run(edit tank, 1800)
  expect tank.pecking.meetings.size > 25 and tank.pecking.meetings.any(meeting => meeting.was_fight)
  expect Who.all.any(
    who => who.kind == :cichlid and Who.all.any(other => tank.pecking.yields(who, other))
  )
}
