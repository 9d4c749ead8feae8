test "the outlook has the plants as they'll be when they've stopped growing" {
  var tank = Tank.new(Scape.starting(), 1)
  for x in [1, 21] { tank.plant_or_pull(x) }
  ahead = tank.outlook()
  run(edit tank, 400)
  expect ahead.scape == tank.scape
}

test "in the outlook the biggest cichlid takes the leftmost cave, or the upper of two" {
  var tank = Tank.new(Scape.bare(), 1)
  for x in [60, 30] { tank.set_down(Stone { shape: :cave }, x) }
  expect addresses(tank.outlook()) == [(26, 12), (56, 12), none]

  tank.set_down(Stone { shape: :cave }, 30)
  expect addresses(tank.outlook()) == [(26, 8), (26, 12), (56, 12)]
}

test "in the outlook a cave goes to the biggest cichlid that can swim to it" {
  var tank = otto_with_guest(:queenie)
  tank.set_down(Stone { shape: :pillar }, 16)
  tank.set_down(Stone { shape: :cave }, 40)
  expect addresses(tank.outlook()) == [(36, 12), (6, 12), none]
}

test "in the outlook a cichlid keeps the cave that it has" {
  var tank = tank_with_homes(1)
  tank.set_down(tank.lift(14), 72)
  expect addresses(tank.outlook()) == [none, (39, 12), (58, 12)]

  // The pillar blocked that cave.
  tank.turn(72)
  expect addresses(tank.outlook()) == [(68, 9), (39, 12), (58, 12)]
}

test "each loach has a hideout of its own" {
  var tank = Tank.new(Scape.bare(), 1)
  put_fish(edit tank, :moss, Spot { x: 76, y: 15 })
  expect tank.hideouts() == [2, 77]

  tank.plant_or_pull(60)
  expect tank.hideouts() == [60, 60]

  // This walls Moss in.
  tank.set_down(Stone { shape: :cave }, 79)
  expect tank.hideouts() == [60, 76]
}
