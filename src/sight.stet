// Who can see what. A line of sight runs from the middle of one cell to the middle of another, and
// any rock or leaf that it touches blocks it, even at a corner. So a fish among leaves neither sees
// nor is seen.
import ./daylight { Light }
import ./grid { Spot }
import ./scape { Scape, filling }

// Whether the line from `a` to `b` touches this cell. The cell has to be between the two ends, and
// its corners mustn't all be on one side of the line.
pub spec fn touches(a: Spot, b: Spot, cell: Spot) -> Bool {
  min(a.x, b.x) <= cell.x <= max(a.x, b.x)
    and min(a.y, b.y) <= cell.y <= max(a.y, b.y)
    and 2 * ((cell.x - a.x) * (b.y - a.y) - (cell.y - a.y) * (b.x - a.x)).abs()
      <= (b.x - a.x).abs() + (b.y - a.y).abs()
}

pub fn is_clear(scape: Scape, a: Spot, b: Spot) -> Bool {
  claim result == every cell: Spot {
    if touches(a, b, cell) { scape.cell(cell) == :water }
  }

  find_obstacle(scape, a, b) is none
}

// A rock or a leaf that the line touches.
fn find_obstacle(scape: Scape, a: Spot, b: Spot) -> Spot? {
  claim if result is some(cell) {
    touches(a, b, cell) and scape.cell(cell) != :water
  } else {
    every cell: Spot {
      if touches(a, b, cell) { scape.cell(cell) == :water }
    }
  }

  for y in min(a.y, b.y)..=max(a.y, b.y) {
    for x in min(a.x, b.x)..=max(a.x, b.x) {
      cell = Spot { x, y }
      if is_in_line(a, b, cell) and scape.cell(cell) != :water { return cell }
    }
  }

  none
}

// Whether the line would touch the cell if it ran on past both ends.
fn is_in_line(a: Spot, b: Spot, cell: Spot) -> Bool {
  (across, down) = (b.x - a.x, b.y - a.y)
  offset = (cell.x - a.x) * down - (cell.y - a.y) * across
  2 * offset.abs() <= across.abs() + down.abs()
}

fn is_between(a: Spot, b: Spot, cell: Spot) -> Bool {
  min(a.x, b.x) <= cell.x <= max(a.x, b.x) and min(a.y, b.y) <= cell.y <= max(a.y, b.y)
}

pub fn can_see(scape: Scape, light: Light, eye: Spot, target: Spot) -> Bool {
  claim result == (is_in_range(light, eye, target) and is_clear(scape, eye, target))

  eye.is_within(light.sight, target) and is_clear(scape, eye, target)
}

// Targets that are side by side are mostly hidden by the same cell, so this tries the last obstacle
// before it searches for another.
pub fn can_see_any(scape: Scape, light: Light, eye: Spot, targets: [Spot]) -> Bool {
  claim result == any target in targets { can_see(scape, light, eye, target) }

  var obstacle: Spot? = none
  for target in targets {
    invariant if obstacle is some(cell) { scape.cell(cell) != :water }

    if not eye.is_within(light.sight, target) { continue }
    if obstacle is some(cell) and is_in_line(eye, target, cell) and is_between(eye, target, cell) {
      continue
    }

    obstacle = find_obstacle(scape, eye, target)
    if obstacle is none { return true }
  }

  false
}

// Fish see 40 columns in bright light and 16 in dim, and a row counts as two columns.
spec fn is_in_range(light: Light, eye: Spot, target: Spot) -> Bool {
  (across, down) = (target.x - eye.x, target.y - eye.y)
  across * across + 4 * down * down <= if light == :bright { 40 * 40 } else { 16 * 16 }
}

// What blocks a line is the rocks and plants as they stand now, and nothing else.
pub proof fn only_rocks_and_plants_hide(scape: Scape, a: Spot, b: Spot) {
  claim is_clear(scape, a, b) == every cell: Spot {
    if touches(a, b, cell) { filling(scape.rocks, scape.plants, cell) == :water }
  }
}

// No fish is watched by one that it can't see.
pub proof fn sight_is_mutual(scape: Scape, light: Light, a: Spot, b: Spot) {
  claim can_see(scape, light, a, b) == can_see(scape, light, b, a)
}

// A wall has no chinks: if one column is filled at every height from one fish's to the other's,
// they can't see each other across it.
pub proof fn walls_hide(scape: Scape, light: Light, a: Spot, b: Spot, wall: Int) {
  require a.x < wall < b.x
  require every cell: Spot {
    if cell.x == wall and min(a.y, b.y) <= cell.y <= max(a.y, b.y) { scape.cell(cell) != :water }
  }

  claim not can_see(scape, light, a, b)

  // The row in which the line meets the wall.
  y = a.y + (2 * (wall - a.x) * (b.y - a.y) + (b.x - a.x)).floor_div(2 * (b.x - a.x))
  prove min(a.y, b.y) <= y <= max(a.y, b.y)
  prove touches(a, b, Spot { x: wall, y })
}
