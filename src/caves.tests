// ## Moving in
import ./daylight { ticks_per_day }
import ./game { about_to_shut_otto_out }

test "each cichlid moves into a cave of its own" {
  tank = tank_with_homes(each(1, 2, 3))
  expect tank.homes.map(home => home.owner).sorted_by(who => Int(who))
    == [Who.brutus, :queenie, :otto]
  expect Set.of(tank.homes.map(home => home.cave.left)).size == 3
}

test "a cichlid passes over a nearer cave that it can't get into" {
  var tank = Tank.new(Scape.bare(), 1)
  for x in [79, 10] { tank.set_down(Stone { shape: :cave }, x) }
  expect tank.nearest_free_cave(:otto)?.left == 6
}

test "cichlids move in when the way to each free cave leads nearer to the other" {
  var tank = Tank.new(Scape.starting(), 1)
  run_to(edit tank, "16:40")
  for (from, to) in [(43, 43), (72, 33), (62, 35)] { tank.set_down(tank.lift(from), to) }
  run(edit tank, ticks_per_day)
  expect tank.homes.size == 3
}

// ## Losing a cave, or its water

test "a cichlid keeps a cave that's turned, and loses one that's lifted until it's put back" {
  var tank = tank_with_homes(1)
  tank.turn(14)
  expect tank.home_of(:brutus) is some(home) and home.cave.stone.is_turned

  stone = tank.lift(14)
  expect tank.home_of(:brutus) is none and tank.is_restless(:brutus)
  tank.set_down(stone, 16)
  run(edit tank, 300)
  expect tank.homes.any(other => other.cave.left == 12)
}

test "a plant across the mouth of a cave leaves its owner cramped" {
  var tank = tank_with_homes(1)
  expect not tank.is_restless(:brutus)
  tank.plant_or_pull(20)
  run(edit tank, 100)
  expect tank.is_restless(:brutus)
}

test "a cichlid loses a cave that's turned to face the glass, unless it's inside" {
  (x, homes) = each((20, 0), (4, 1))
  var tank = Tank.new(Scape.bare(), 1)
  tank.set_down(Stone { shape: :cave }, 4)
  while tank.homes.is_empty() { tank.tick() }
  put_fish(edit tank, tank.homes[0].owner, Spot { x, y: 14 })
  tank.turn(4)
  tank.tick()
  expect tank.homes.size == homes
}

test "a cichlid that's shut out loses its cave in the next minute, and u gives it back" {
  var game = about_to_shut_otto_out()
  _ = game.press(" ")
  outside = Spot { x: 62, y: 10 }
  expect game.app.tank.of(:otto).spot == outside and game.app.tank.home_of(:otto)?.room == 43

  expect game.run_for(1).belly(:otto).has('!')
  expect game.app.tank.home_of(:otto) is none
  expect game.run_for(29).contains("11:00") and game.app.tank.of(:otto).spot != outside
  expect game.press("3").contains("Now prowling")

  _ = game.press("du")
  expect game.app.held?.shape == :slab and game.app.tank.home_of(:otto)?.room == 30
}
