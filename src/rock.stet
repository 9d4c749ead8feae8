// The shapes of rocks, and the cells that a rock covers.
import ./grid { Column, Row, Spot, spot_at }

pub table Shape | width: Int | height: Int {
  cave          | 9          | 4
  boulder       | 7          | 3
  slab          | 11         | 2
  pillar        | 3          | 6
}

// Every character but a space is solid. The top and bottom rows are whole, so rocks stack as boxes.
table outline(shape: Shape) -> List<Str> {
  :cave    => ["▄██████▄▄", "███▀     ", "███      ", "█████▄▄▄▄"]
  :boulder => ["▄▄███▄▄", "███████", "▀█████▀"]
  :slab    => ["▄████████▄▄", "▀█████████▀"]
  :pillar  => ["▄█▄", "███", "███", "███", "███", "███"]
}

// A cave opens to the right, unless it's turned.
pub data Stone { shape: Shape, is_turned: Bool = false }

pub fn Stone.turn(edit self) { @is_turned = not @is_turned }

// A stone that has a place in the tank.
pub data Rock { stone: Stone, left: Column, top: Row }

pub fn Rock.right(self) -> Int { @left + @stone.shape.width - 1 }
pub fn Rock.bottom(self) -> Int { @top + @stone.shape.height - 1 }
pub fn Rock.spans(self, x: Int) -> Bool { @left <= x <= @right() }

pub fn Rock.rests_on(self, other: Rock) -> Bool {
  @bottom() + 1 == other.top and @left <= other.right() and other.left <= @right()
}

// Whether the spot is in the rock's box, with this many columns added on each side and half as many
// rows.
pub fn Rock.is_within(self, margin: Int, spot: Spot) -> Bool {
  @left - margin <= spot.x <= @right() + margin
    and @top - margin / 2 <= spot.y <= @bottom() + margin / 2
}

// Whether this is the same rock, though it may have been turned.
pub fn Rock.is_at_place_of(self, other: Rock) -> Bool { (@left, @top) == (other.left, other.top) }

// Where a cave's owner sleeps.
pub fn Rock.den(self) -> Spot { @spot(6, 2) }

// Where a cave's owner looks out from. It's just outside, unless the cave opens against the glass.
pub fn Rock.mouth(self) -> Spot {
  outside = if @stone.is_turned { @left - 1 } else { @right() + 1 }
  spot_at(outside, @top + 1) else @spot(8, 1)
}

// Returns each solid cell, with the character that draws it.
pub fn Rock.cells(self) -> List<(Spot, Char)> {
  var cells = List<(Spot, Char)>()
  for down, line in outline(@stone.shape) {
    for across, glyph in line.char_list() {
      if glyph != ' ' { cells.push((@spot(across, down), glyph)) }
    }
  }

  cells
}

// Finds a cell of the outline in the tank.
fn Rock.spot(self, across: Int, down: Int) -> Spot {
  Spot { x: if @stone.is_turned { @right() - across } else { @left + across }, y: @top + down }
}

test "each outline is as large as its shape says, with a whole top and bottom" {
  shape = each(Shape.all)
  lines = outline(shape)
  expect lines.size == shape.height and lines.all(line => line.char_count() == shape.width)
  expect not lines[0].has(' ') and not lines[lines.size - 1].has(' ')
}
