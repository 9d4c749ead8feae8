// The water is a grid of cells, one for each character on the screen. Row 0 is at the surface.

pub const columns = 80
pub const rows = 16

// The first of the bottom six rows. The loaches eat in those, and the tetras school above them.
pub const first_deep_row = rows - 6

pub type Column = Int where 0 <= it < columns
pub type Row = Int where 0 <= it < rows

pub data Spot { x: Column, y: Row }

// Returns none for a place outside the water.
pub fn spot_at(x: Int, y: Int) -> Spot? { Spot { x: try Column.of(x), y: try Row.of(y) } }

// The spot's position in a list that has an item for each cell.
pub fn Spot.index(self) -> Size { @y * columns + @x }

// Every cell, once each.
pub fn all_spots() -> List<Spot> {
  claim never panics
  claim result.size == columns * rows and every spot: Spot { result[spot.index()] == spot }

  List.filled_by(columns * rows, index => Spot { x: index % columns, y: index / columns })
}

// The square of the distance in columns. A cell is about twice as tall as it's wide, so a row
// counts as two.
pub fn Spot.distance_squared(self, other: Spot) -> Int {
  (across, down) = (other.x - @x, 2 * (other.y - @y))
  across * across + down * down
}

pub fn Spot.is_within(self, distance: Int, other: Spot) -> Bool {
  @distance_squared(other) <= distance * distance
}

test spot_at {
  0, 0   => Spot { x: 0, y: 0 }
  79, 15 => Spot { x: 79, y: 15 }
  80, 0  => none
  0, -1  => none
}
