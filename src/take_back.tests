// Taking back the last move.
import random
import ./app { App, Move }
import ./cast { Who }
import ./game {
  Game, caves_turned_apart, hand_message, nothing_to_take_back, paused_at, starting_tallies,
  taken_back,
}
import ./grid { Column, Spot, columns }
import ./rock { Rock, Stone }
import ./scape { Plant, Scape }
import ./tank { Tank, addresses, give_cave, otto_with_guest, put_fish, run, tank_with_homes }

// ## With the keys

fn Game.plant_heights(self) -> List<(Int, Int)> {
  @app.tank.scape.plants.map(plant => (Int(plant.root), Int(plant.height)))
}

test "u turns a rock back from any column, and goes back one move only" {
  var game = paused_at(40)
  expect game.press("u").status() == nothing_to_take_back
  game.press_at(14, "wt")
  expect game.screen().tallies().starts_with("Brutus 147 R118 T0 L0  ")

  game.press_at(40, "")
  expect game.press("u").status() == taken_back
  expect game.screen().tallies() == starting_tallies and game.app.hand == 40
  expect game.press("u").status() == nothing_to_take_back
    and game.screen().tallies() == starting_tallies
}

test "u puts a plant back as tall as when it was pulled, and time doesn't go back" {
  var game = paused_at(21)
  _ = game.press("p")
  _ = game.run_to("09:00")
  expect game.plant_heights() == [(53, 4), (21, 4)]
  game.press_at(53, "p")
  _ = game.run_to("10:00")

  screen = game.press("u")
  expect screen.contains("10:00") and screen.contains("plant 4")
  expect game.plant_heights() == [(53, 4), (21, 6)]
  _ = game.run_to("10:05")
  expect game.plant_heights() == [(53, 5), (21, 7)]
}

test "u puts a lifted cave back, and it's at once its old owner's" {
  var game = paused_at(62)
  _ = game.run_to("10:00")
  expect game.app.tank.home_of(:otto)?.room == 60
  _ = game.press(" ")
  game.press_at(30, "")
  expect game.run_to("11:00").belly(:otto).has('!')

  screen = game.press("u")
  home = game.app.tank.home_of(:otto) else panic("Otto has no cave")
  expect game.app.held is none and game.app.tank.scape.rocks.has(home.cave)
  expect (home.cave.left, home.cave.right(), home.cave.stone.is_turned) == (58, 66, true)
  expect game.app.tank.of(:otto).spot.x == 49 and home.room == 53
  expect not screen.belly(:otto).has('!') and screen.contains("Chases 2/5")
}

test "u takes a rock that was set down back into the hand" {
  var game = caves_turned_apart()
  for (x, keys) in [(28, "w "), (10, " ")] { game.press_at(x, keys) }
  tallies = game.screen().tallies()
  expect tallies.starts_with("Brutus 39! R0 T0 L0  ") and game.app.held is none

  for message in [taken_back, nothing_to_take_back] {
    expect game.press("u").status() == message and game.screen().tallies() == tallies
    expect game.app.held?.shape == :slab and game.app.hand == 10
  }
}

test "u turns back a rock that's in the hand" {
  var game = paused_at(62)
  _ = game.press("w t")
  expect game.screen().tallies().ends_with("Otto 101 R74 T0 L1")
  _ = game.press("u")
  expect game.app.held?.shape == :cave and game.screen().tallies().ends_with("Otto 53 R14 T10 L26")
}

test "a refused move and feeding leave the last move to be taken back" {
  var game = paused_at(21)
  _ = game.press("p")
  game.press_at(50, "")
  expect game.press(" ").status() == "There's no rock below your hand."
  game.press_at(40, "f")

  screen = game.press("u")
  expect game.plant_heights() == [(53, 2)]
  expect ["plant 5", "feed 7", " 6 falling"].all(text => screen.contains(text))
}

test "u works at once while the game runs and a diary is open, if the hand is in view" {
  var game = Game.new((each(80, 120), 24))
  game.press_at(21, "p")
  _ = game.wait(5)
  screen = game.press("1u")
  expect [taken_back, "plant 5", "Brutus's diary"].all(text => screen.contains(text))
}

test "u shows a hand that's out of view first, unless there's nothing to take back" {
  var game = paused_at(62)
  expect game.press("1u").status() == nothing_to_take_back and not game.screen().contains("▼")

  expect game.press("l 1u").status() == hand_message and game.app.held is not none
  expect game.press("u").status() == taken_back and game.app.held is none
  expect game.screen().contains("Brutus's diary") and game.app.hand == 63
}

test "the help has u, which does nothing while that's open" {
  var game = paused_at(21)
  expect game.press("p?u").contains("u      take back your last move")
  expect game.press(" ").contains("plant 4")
}

// ## Caves and fish, when a layout is restored

test "a lifted cave that's restored is at once its old owner's" {
  var tank = tank_with_homes(1)
  (earlier, had) = (tank.layout(), addresses(tank))
  _ = tank.lift(each(14, 43, 62))
  run(edit tank, each(0, 300))
  tank.restore(earlier)
  expect addresses(tank) == had
}

test "a restored cave is free if its old owner has taken another" {
  var tank = Tank.new(Scape.bare(), 1)
  for x in [10, 60] { tank.set_down(Stone { shape: :cave }, x) }
  give_cave(edit tank, :otto, tank.scape.rocks[0])
  earlier = tank.layout()
  _ = tank.lift(10)
  put_fish(edit tank, :otto, tank.scape.rocks[0].den())
  tank.tick()
  tank.restore(earlier)
  expect addresses(tank) == [none, none, (56, 12)]
}

test "a fish that moved into a cave loses it if it wasn't there before, but not if it was turned" {
  var tank = Tank.new(Scape.bare(), 1)
  bare = tank.layout()
  tank.set_down(Stone { shape: :cave }, 14)
  unturned = tank.layout()
  tank.turn(14)
  while tank.homes.is_empty() { tank.tick() }
  owner = tank.homes[0].owner

  tank.restore(unturned)
  expect tank.home_of(owner)?.cave == unturned.scape.rocks[0]
  tank.restore(bare)
  expect tank.homes.is_empty()
}

test "a cichlid that was shut out gets its cave back, unless another has taken it" {
  (visitor, owner) = each((Who.pip, Who.otto), (Who.queenie, Who.queenie))
  var tank = otto_with_guest(visitor)
  earlier = tank.layout()
  tank.set_down(Stone { shape: :pillar }, 16)
  run(edit tank, 20)
  expect tank.home_of(:otto) is none

  tank.restore(earlier)
  expect tank.homes.map(home => home.owner) == [owner]
}

test "a cichlid that's shut out takes another cave, and keeps that when the way opens" {
  var tank = otto_with_guest(:pip)
  tank.set_down(Stone { shape: :cave, is_turned: true }, 36)
  earlier = tank.layout()
  tank.set_down(Stone { shape: :pillar }, 16)
  run(edit tank, 40)
  tank.restore(earlier)
  expect addresses(tank) == [none, none, (32, 12)]
}

test "a fish rises clear of a rock that's restored on it" {
  var tank = Tank.new(Scape.starting(), 1)
  earlier = tank.layout()
  _ = tank.lift(1)
  put_fish(edit tank, :moss, Spot { x: 1, y: 15 })
  tank.restore(earlier)
  expect tank.of(:moss).spot == Spot { x: 1, y: 9 }
}

// ## Against a model that remembers each move, and undoes it by that move's own rule

// A cave is known by its left column and top row.
type Caves = Map<Who, (Int, Int)>

type Done =
  | lifted(Rock)
  | set_down(Rock)
  | turned(Rock)
  | turned_in_hand
  | pulled(Plant)
  | planted(Column)

// Makes the move at this column, and says what it did to a rock or a plant.
fn App.play(edit self, move: Move, x: Column) -> Done? {
  @move_hand(x - @hand)
  before = copy self
  if @use_hand(move, columns) != :made { return none }

  below = before.tank.scape.rocks.filter(rock => rock.spans(x)).min_by(rock => rock.top)
  match move {
    :feed => none
    :turn if before.held is not none => :turned_in_hand
    :turn => :turned(below else panic("nothing was turned"))
    :lift_or_set_down if before.ghost() is some(rock) => :set_down(rock)
    :lift_or_set_down => :lifted(below else panic("nothing was lifted"))
    :plant_or_pull => {
      pulled = before.tank.scape.plants.first_where(plant => not @tank.scape.plants.has(plant))
      if pulled is some(plant) { :pulled(plant) } else { :planted(x) }
    }
  }
}

// Rocks are moved most, and often where the caves began, so that some of those change owners.
fn App.play_at_random(edit self, edit rng: random.Rng) -> Done? {
  move = if rng.below(2) == 0 { Move.lift_or_set_down } else { Move.all[rng.below(Move.all.size)] }
  @play(move, if rng.below(2) == 0 { [14, 43, 62][rng.below(3)] } else { rng.below(columns) })
}

// All that taking back may change, in no order.
type Things { rocks: Set<Rock>, plants: Set<Plant>, held: Stone?, caves: Caves }

fn App.things(self) -> Things {
  Things {
    rocks: Set.of(@tank.scape.rocks),
    plants: Set.of(@tank.scape.plants),
    held: @held,
    caves: Map.of(@tank.homes, home => (home.owner, (Int(home.cave.left), Int(home.cave.top)))),
  }
}

fn Things.undo(edit self, done: Done, had: Caves) {
  match done {
    :lifted(rock) => {
      _ = @rocks.add(rock)
      @held = none
    }
    :set_down(rock) => {
      @rocks.retain(other => other != rock)
      @held = rock.stone
      @caves.retain((_, place) => place != (rock.left, rock.top))
    }
    :turned(rock) => {
      @rocks.retain(other => not other.is_at_place_of(rock))
      _ = @rocks.add(rock)
    }
    :turned_in_hand => if edit @held is some(stone) { stone.turn() }
    :pulled(plant) => _ = @plants.add(plant)
    :planted(x) => @plants.retain(plant => plant.root != x)
  }

  for who, place in had {
    if not @caves.has(who) and not @caves.values().has(place) { @caves[who] = place }
  }
}

fn check_time_stays(before: Tank, after: Tank) {
  expect (after.now, after.pinches_left) == (before.now, before.pinches_left)
  expect after.food == before.food and after.pecking == before.pecking
  for at, one in after.fish {
    var was = before.fish[at]
    while after.scape.cell(was.spot) == :rock { was.spot.y -= 1 }
    expect one == was
  }
}

test "taking back undoes just the last move, however much time has passed" {
  set_time_limit(120s)
  seed = u64(each(0..24))
  var app = App.new(seed), rng = random.new(~seed), last: (Done, Caves)? = none
  while app.tank.now < 1200 {
    for _ in 0..rng.below(5) {
      had = app.things().caves
      if app.play_at_random(edit rng) is some(done) { last = (done, had) }
    }

    for _ in 0..[0, 5, 120][rng.below(3)] { app.beat() }
    before = copy app
    var expected = app.things()
    if last is some((done, had)) { expected.undo(done, had) }

    app.take_back(columns)
    expect app.things() == expected and app.hand == before.hand
    expect app.notice.message is some(message)
      and message.words() == if last is none { nothing_to_take_back } else { taken_back }
    check_time_stays(before.tank, app.tank)
    last = none
  }
}

test "a move that's taken back at once leaves everything but the fish as it was" {
  set_time_limit(120s)
  seed = u64(each(0..6))
  var app = App.new(seed), rng = random.new(~seed)
  for _ in 0..200 {
    for _ in 0..rng.below(6) { app.beat() }
    before = copy app
    _ = app.play_at_random(edit rng) else continue

    var undone = copy app
    undone.take_back(columns)
    expect undone.tank.layout() == before.tank.layout() and undone.held == before.held
  }
}
