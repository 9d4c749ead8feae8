// ## Who is challenged, and why
import ./daylight { clock_time }
import ./game { paused_at, pip_walled_in }
import ./pecking { fight }

test "a cichlid challenges a tetra in its own water, and another cichlid anywhere in sight" {
  expect otto_and(:pip, Spot { x: 25, y: 10 }).intruder_for(:otto) == :pip
  expect otto_and(:pip, Spot { x: 45, y: 10 }).intruder_for(:otto) is none
  expect otto_and(:queenie, Spot { x: 45, y: 10 }).intruder_for(:otto) == :queenie
}

test "an intruder goes unchallenged while a plant hides it from the owner" {
  var tank = otto_and(:pip, Spot { x: 28, y: 11 })
  tank.plant_or_pull(19)
  expect tank.holds(:otto, tank.of(:pip).spot) and tank.intruder_for(:otto) is none
}

test "of two intruders, the nearer is challenged" {
  (near, far) = each((Who.pip, Who.zip), (Who.zip, Who.pip))
  var tank = otto_and(near, Spot { x: 22, y: 15 })
  put_fish(edit tank, far, Spot { x: 28, y: 15 })
  expect tank.intruder_for(:otto) == near
}

test "a chase in a cichlid's own water is put down to the kind of intruder" {
  (visitor, cause) =
    each((Who.queenie, Cause.rival), (Who.pip, Cause.tetra), (Who.moss, Cause.loach))
  var tank = otto_and(visitor, Spot { x: 22, y: 15 })
  tank.look_for_trouble(:otto)
  expect tank.pecking.meetings.map(meeting => meeting.cause) == [cause]

  _ = tank.lift(10)
  expect tank.pecking.meetings.map(meeting => meeting.cause) == [cause]
}

test "a cramped cichlid's chase is temper only if it's of a small fish outside its water" {
  (visitor, x, cause) = each(
    (Who.pip, 15, Cause.tetra),
    (Who.moss, 15, Cause.loach),
    (Who.pip, 22, Cause.temper),
    (Who.moss, 22, Cause.temper),
    (Who.queenie, 22, Cause.rival),
  )
  var tank = otto_and(visitor, Spot { x, y: 8 })
  tank.set_down(Stone { shape: :pillar }, 17)
  expect tank.is_restless(:otto)

  tank.look_for_trouble(:otto)
  expect tank.pecking.meetings.map(meeting => meeting.cause) == [cause]
}

// ## The chase

test "the loser flees and is off its food, and the chase ends when it's out of sight" {
  var tank = otto_and(:pip, Spot { x: 28, y: 15 })
  tank.look_for_trouble(:otto)
  expect tank.pecking.meetings[0].spot == Spot { x: 28, y: 15 }
  expect tank.decide(:otto).activity == :chasing and tank.decide(:pip).activity == :fleeing
  expect not tank.has_appetite(:pip)

  tank.plant_or_pull(22)
  expect tank.decide(:otto).activity != :chasing
}

test "after a challenge the winner rests for 70 minutes, and only the loser fasts, for 90" {
  var tank = otto_and(:pip, Spot { x: 28, y: 15 })
  tank.look_for_trouble(:otto)
  for minutes in 1..=90 {
    tank.now += 1
    for who in [Who.otto, :pip] { _ = tank.decide(who) }
    expect tank.has_appetite(:otto) and tank.has_appetite(:pip) == (minutes == 90)

    var tried = copy tank
    tried.look_for_trouble(:otto)
    expect tried.pecking.meetings.size == if minutes < 70 { 1 } else { 2 }
  }
}

// ## When a rock gets in the way

test "a loser flees elsewhere if a rock is set down on its refuge" {
  var tank = otto_and(:moss, Spot { x: 28, y: 15 })
  tank.plant_or_pull(50)
  tank.look_for_trouble(:otto)
  expect tank.decide(:moss) == Plan { activity: :fleeing, goal: Spot { x: 50, y: 14 } }
  tank.set_down(Stone { shape: :slab }, 50)
  expect tank.decide(:moss) == Plan { activity: :fleeing, goal: Spot { x: 50, y: 12 } }
}

test "a loser that's walled in with the winner flees within the water that it has" {
  who = each(Who.pip, Who.zip, Who.queenie, Who.moss)
  var tank = otto_and(who, Spot { x: 13, y: 14 })
  put_fish(edit tank, :otto, Spot { x: 14, y: 14 })
  tank.set_down(Stone { shape: :pillar }, 16)
  tank.start_chase(Meeting { ..fight(:otto, who), was_fight: false })
  run(edit tank, 3)
  expect tank.of(who).activity == :fleeing and tank.of(who).spot.x < 13
}

test "a wall between two fish ends their sparring for good, and the loser flees" {
  var tank = otto_with_guest(:queenie)
  tank.start_chase(fight(:otto, :queenie))
  tank.set_down(Stone { shape: :pillar }, 16)
  tank.tick()
  expect (tank.of(:otto).activity, tank.of(:queenie).activity) == (:prowling, :fleeing)

  _ = tank.lift(16)
  tank.tick()
  expect tank.of(:otto).quarrel is none and tank.of(:queenie).activity == :fleeing
}

test "a cichlid whose cave is blocked while it spars swims each time that it flees" {
  var game = paused_at(1)
  _ = game.run_to("10:30")
  ring = Spot { x: 32, y: 13 }
  expect game.app.tank.of(:queenie).spot == ring
  expect game.app.tank.of(:queenie).activity == :sparring
  game.move_rock(1, 37)
  expect game.run_for(1).contains("10:31") and game.app.tank.home_of(:queenie) is none
  expect game.run_for(5).contains("10:36") and game.app.tank.of(:queenie).activity == :sparring
  expect game.run_for(1).contains("10:37") and game.app.tank.of(:queenie).activity == :fleeing
  expect game.run_for(8).contains("10:45") and game.app.tank.of(:queenie).spot != ring

  // The cells that she's seen in while she flees, by when each chase began.
  var tank = copy game.app.tank, flights = Map<Int, Set<Spot>>()
  while clock_time(tank.now) != "22:50" {
    was_at = tank.of(:queenie).spot
    tank.tick()
    queenie = tank.of(:queenie)
    if queenie.activity == :fleeing and queenie.quarrel is some(quarrel) {
      flights.get_or_insert(quarrel.chase_at, Set()).extend([was_at, queenie.spot])
    }
  }

  expect flights.size > 1 and flights.all((_, cells) => cells.size > 1)
}

test "a tetra that's cut off from Pip doesn't take the school with it when it flees" {
  var game = pip_walled_in()
  waypoint = Spot { x: 55, y: 12 }
  _ = game.run_to("17:10")
  expect game.app.tank.of(:pip).waypoint == waypoint

  expect game.run_for(1).contains("Brutus spots Zip, who backs down and flees.")
  tank = game.app.tank
  expect tank.pecking.meetings.last()?.at == tank.now
  expect not tank.scape.has_way(tank.of(:zip).spot, tank.of(:pip).spot)
  expect tank.of(:pip).waypoint == waypoint
}
