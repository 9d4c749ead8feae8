// The shapes of rocks, and the cells that a rock covers.
import ./grid { Column, Row, Spot, spot_at }

pub table Shape | width: Int | height: Int {
  cave          | 9          | 4
  boulder       | 7          | 3
  slab          | 11         | 2
  pillar        | 3          | 6
}

// Every character but a space is solid. The top and bottom rows are whole, so rocks stack as boxes.
table outline(shape: Shape) -> List<Str> {
  :cave    => ["▄██████▄▄", "███▀     ", "███      ", "█████▄▄▄▄"]
  :boulder => ["▄▄███▄▄", "███████", "▀█████▀"]
  :slab    => ["▄████████▄▄", "▀█████████▀"]
  :pillar  => ["▄█▄", "███", "███", "███", "███", "███"]
}

// The outlines by shape, row and column. It's worked out at build time, so proofs can read it.
const glyphs: List<List<List<Char>>> =
  Shape.all.map(shape => outline(shape).map(line => line.char_list()))

// A cave opens to the right, unless it's turned.
pub data Stone { shape: Shape, is_turned: Bool = false }

pub fn Stone.turn(edit self) { @is_turned = not @is_turned }

// A stone that has a place in the tank.
pub data Rock { stone: Stone, left: Column, top: Row }

pub fn Rock.right(self) -> Int { @left + @stone.shape.width - 1 }
pub fn Rock.bottom(self) -> Int { @top + @stone.shape.height - 1 }

pub fn Rock.spans(self, x: Int) -> Bool {
  claim result == (0 <= x - @left < @stone.shape.width)

  @left <= x <= @right()
}

pub fn Rock.rests_on(self, other: Rock) -> Bool {
  @bottom() + 1 == other.top and @left <= other.right() and other.left <= @right()
}

// Whether the two rocks' boxes have no cell in common.
pub spec fn Rock.is_apart_from(self, other: Rock) -> Bool {
  @right() < other.left or other.right() < @left or @bottom() < other.top or other.bottom() < @top
}

// It's on the sand, or at least one of its columns is on one of these rocks.
pub spec fn Rock.is_supported_by(self, rocks: [Rock]) -> Bool {
  @bottom() == 15 or any other in rocks {
    other.top == @bottom() + 1 and max(@left, other.left) <= min(@right(), other.right())
  }
}

// Whether the spot is in the rock's box, with this many columns added on each side and half as many
// rows.
pub fn Rock.is_within(self, margin: Int, spot: Spot) -> Bool {
  @left - margin <= spot.x <= @right() + margin
    and @top - margin / 2 <= spot.y <= @bottom() + margin / 2
}

// Whether this is the same rock, though it may have been turned.
pub fn Rock.is_at_place_of(self, other: Rock) -> Bool { (@left, @top) == (other.left, other.top) }

// Where a cave's owner sleeps.
pub fn Rock.den(self) -> Spot { @spot(6, 2) }

// Where a cave's owner looks out from. It's just outside, unless the cave opens against the glass.
pub fn Rock.mouth(self) -> Spot {
  claim if @stone.shape == :cave { result == @lookout() }

  outside = if @stone.is_turned { @left - 1 } else { @right() + 1 }
  spot_at(outside, @top + 1) else @spot(8, 1)
}

// The cell beside the open end of a cave's hollow, or the nearest one that's in the tank.
pub spec fn Rock.lookout(self) -> Spot {
  Spot {
    x: if @stone.is_turned { max(@left - 1, 0) } else { min(@left + 9, 79) },
    y: min(@top + 1, 15),
  }
}

// A cave's hollow is two rows tall, and open on one side.
spec fn is_hollow(shape: Shape, across: Int, down: Int) -> Bool {
  shape == :cave and ((down == 1 and across >= 4) or (down == 2 and across >= 3))
}

// How many columns the spot is from the rock's back.
spec fn Rock.across(self, spot: Spot) -> Int {
  if @stone.is_turned { @left + @stone.shape.width - 1 - spot.x } else { spot.x - @left }
}

// A rock fills all of its box that isn't hollow.
pub spec fn Rock.covers(self, spot: Spot) -> Bool {
  (across, down) = (@across(spot), spot.y - @top)
  0 <= across < @stone.shape.width
    and 0 <= down < @stone.shape.height
    and not is_hollow(@stone.shape, across, down)
}

// The picture of a rock is solid just where `covers` says that the rock is.
fn glyph_at(shape: Shape, across: Int, down: Int) -> Char {
  require 0 <= across < shape.width and 0 <= down < shape.height
  claim (result == ' ') == is_hollow(shape, across, down)

  glyphs[Int(shape)][down][across]
}

// Returns each solid cell, with the character that draws it.
pub fn Rock.cells(self) -> List<(Spot, Char)> {
  claim every spot: Spot { result.any(cell => cell.0 == spot) == @covers(spot) }

  var cells = List<(Spot, Char)>()
  for down in 0..@stone.shape.height {
    for across in 0..@stone.shape.width {
      invariant every spot: Spot {
        cells.any(cell => cell.0 == spot)
          == (@covers(spot)
            and (spot.y < @top + down or (spot.y == @top + down and @across(spot) < across)))
      }

      glyph = glyph_at(@stone.shape, across, down)
      if glyph != ' ' { cells.push((@spot(across, down), glyph)) }
    }
  }

  cells
}

// Finds a cell of the outline in the tank.
fn Rock.spot(self, across: Int, down: Int) -> Spot {
  Spot { x: if @stone.is_turned { @right() - across } else { @left + across }, y: @top + down }
}

test "each outline is as large as its shape says, with a whole top and bottom" {
  shape = each(Shape.all)
  lines = outline(shape)
  expect lines.size == shape.height and lines.all(line => line.char_count() == shape.width)
  expect not lines[0].has(' ') and not lines[lines.size - 1].has(' ')
}
