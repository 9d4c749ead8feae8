import ./rock { Stone }

fn at(x: Int, y: Int) -> Spot { Spot { x, y } }

test "a rock hides what's behind it, but not what's above it" {
  var scape = Scape.bare()
  scape.set_down(Stone { shape: :pillar }, 20)
  expect not can_see(scape, :bright, at(10, 12), at(30, 12))
  expect can_see(scape, :bright, at(10, 9), at(30, 9))
}

test "a plant hides more as it grows, and hides a fish that's inside it" {
  var scape = Scape.bare()
  scape.plant_or_pull(20)
  expect can_see(scape, :bright, at(10, 13), at(30, 13))
  scape.grow()
  expect not can_see(scape, :bright, at(10, 13), at(30, 13))
  expect not can_see(scape, :bright, at(22, 14), at(21, 14))
}

test "fish see less far in dim light, and a row counts as two columns" {
  expect can_see(Scape.bare(), :bright, at(0, 0), at(40, 0))
  expect not can_see(Scape.bare(), :bright, at(0, 0), at(41, 0))
  expect can_see(Scape.bare(), :dim, at(0, 0), at(0, 8))
  expect not can_see(Scape.bare(), :dim, at(0, 0), at(0, 9))
}

test "a ray that's traced in small steps meets nothing on a clear line" (a: Spot, b: Spot) {
  var scape = Scape.starting()
  scape.plant_or_pull(28)
  is_ray_clear = List
    .filled_by(1001, step => {
      at(
        (a.x * 1000 + (b.x - a.x) * step + 500) / 1000,
        (a.y * 1000 + (b.y - a.y) * step + 500) / 1000,
      )
    })
    .all(spot => scape.cell(spot) == :water)
  expect is_ray_clear or not is_clear(scape, a, b)
}

test "looking for any of several cells is the same as looking for each" (
  eye: Spot,
  targets: List<Spot>,
  light: Light,
) {
  scape = Scape.starting()
  expect can_see_any(scape, light, eye, targets)
    == targets.any(target => can_see(scape, light, eye, target))
}
