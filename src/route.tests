import ./rock { Stone }

// The cells that a fish passes through, until it has no next step.
fn way(scape: Scape, from: Spot, goal: Spot) -> List<Spot> {
  var cells: List<Spot> = [from]
  while next_step(scape, cells[cells.size - 1], goal) is some(next) { cells.push(next) }
  cells
}

test "a fish gets from any water to any other, a cell at a time" (from: Spot, goal: Spot) {
  scape = Scape.starting()
  cells = way(scape, from, goal)
  expect cells[1..].all(spot => scape.cell(spot) != :rock)
  for at in 1..cells.size { expect cells[at].distance_squared(cells[at - 1]) <= 5 }
  if scape.cell(from) != :rock and scape.cell(goal) != :rock { expect cells.last() == goal }
}

test "it takes the short way over a pillar" {
  var scape = Scape.bare()
  scape.set_down(Stone { shape: :pillar }, 20)
  expect way(scape, Spot { x: 18, y: 15 }, Spot { x: 22, y: 15 }).size == 1 + 6 + 4 + 6
}

test "there's no way out of a cave that faces the glass" {
  var scape = Scape.bare()
  scape.set_down(Stone { shape: :cave }, 79)
  expect next_step(scape, Spot { x: 77, y: 14 }, Spot { x: 10, y: 5 }) is none
}
