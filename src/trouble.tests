import ./rock { Stone }

// Each cichlid's cells, and how many of those are R, T and L.
fn tallies(tank: Tank) -> List<(Int, Int, Int, Int)> {
  map_of(tank).waters.sorted_by(water => -water.owner.size).map(water => {
    (water.marks.size, water.count_of(:rival), water.count_of(:tetra), water.count_of(:loach))
  })
}

test "the starting caves are in sight of each other, and turning and screening them helps" {
  var tank = Tank.new(Scape.starting(), 1)
  expect tallies(tank) == [(272, 272, 0, 0), (222, 222, 0, 0), (53, 14, 10, 26)]

  for x in [14, 62] { tank.turn(x) }
  expect tallies(tank) == [(147, 118, 0, 0), (220, 215, 0, 0), (101, 74, 0, 1)]

  for x in [53, 21] { tank.plant_or_pull(x) }
  expect tallies(tank) == [(147, 101, 0, 5), (193, 147, 7, 16), (101, 82, 0, 0)]
}

test "a lone cichlid's water is T down to row 9, and below that L within 8 columns of the loaches" {
  var tank = Tank.new(Scape.bare(), 1)
  tank.set_down(Stone { shape: :cave }, 10)
  tank.plant_or_pull(35)
  [water] = map_of(tank).waters else panic("there's one cave")
  for (x, y, mark) in [(27, 9, Mark.tetra), (27, 10, :loach), (26, 10, :quiet)] {
    expect water.marks.has((Spot { x, y }, mark))
  }
}

test "a tank with no cave has nothing to mark" {
  expect map_of(Tank.new(Scape.bare(), 1)).waters.is_empty()
}
