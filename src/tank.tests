import ./daylight { bright_ticks }

fn Tank.run(edit self, ticks: Int) {
  for _ in 0..ticks { @tick() }
}

test "plants grow only while the lights are bright" {
  var tank = Tank.new(Scape.bare())
  tank.plant_or_pull(10)
  tank.run(50)
  expect tank.scape.plants[0].height == 4

  tank.run(bright_ticks - 50)
  tank.plant_or_pull(20)
  tank.run(299)
  expect tank.scape.plants.map(plant => Int(plant.height)) == [9, 2]
}
