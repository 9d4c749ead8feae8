// The aquascape: where the rocks and plants are, and what fills each cell of the tank.
part pools

import ./grid { Column, Spot, all_spots, columns, rows, spot_at }
import ./rock { Rock, Shape, Stone }

// Rocks stay below this many rows, so that fish can always cross the tank.
pub const open_rows = 3

pub const max_plants = 6
const seedling_height = 2
const full_height = 9

pub type Cell = water | rock | leaf
type Cells = [Cell; columns * rows]

pub type PlantHeight = Int where seedling_height <= it <= full_height

// A plant is three columns wide, and stands on whatever is highest in its middle column.
pub data Plant { root: Column, height: PlantHeight = seedling_height }

pub table Refusal | message: Str {
  too_high        | "That would be too near the surface."
  unbalanced      | "It would topple there."
  no_rock         | "There's no rock below your hand."
  weighed_down    | "Another rock is resting on that one."
  no_cuttings     | "All of your plants are in. Press p above one to pull it up."
}

pub type Scape {
  pub readonly rocks: List<Rock> = [],
  pub readonly plants: List<Plant> = [],
  cells: Cells = [Cell.water; columns * rows],
  pools: Pools = pools_of([]),
}
  // The cells are never out of date.
  claim every spot: Spot { @cells[spot.index()] == filling(@rocks, @plants, spot) }
  // Nor are the pools.
  claim @pools == pools_of(@rocks)
  claim are_in_water(@rocks) and are_apart(@rocks) and are_supported(@rocks)
  claim have_own_columns(@plants)

// Each rock is wholly in the water, and clear of the top three rows.
spec fn are_in_water(rocks: [Rock]) -> Bool {
  every rock in rocks {
    rock.right() < columns and 3 <= rock.top and rock.bottom() < rows
  }
}

// No rock is inside another.
spec fn are_apart(rocks: [Rock]) -> Bool {
  every later, rock in rocks {
    every other in rocks[..later] { rock.is_apart_from(other) }
  }
}

// No rock hangs in the water.
spec fn are_supported(rocks: [Rock]) -> Bool {
  every rock in rocks { rock.is_supported_by(rocks) }
}

// No two plants have the same column, so a plant can be known by that.
spec fn have_own_columns(plants: [Plant]) -> Bool {
  every later, plant in plants {
    every other in plants[..later] { plant.root != other.root }
  }
}

pub spec fn Scape.count_of(self, shape: Shape) -> Int {
  @rocks.count(rock => rock.stone.shape == shape)
}

// No rock stands where one of another shape stood, so a cave can be followed by its place.
spec fn keeps_shapes(before: [Rock], after: [Rock]) -> Bool {
  every was in before {
    every rock in after {
      if rock.is_at_place_of(was) { rock.stone.shape == was.stone.shape }
    }
  }
}

// What's at a spot, going by the rocks and plants alone. A plant grows around a rock.
pub spec fn filling(rocks: [Rock], plants: [Plant], spot: Spot) -> Cell {
  if any rock in rocks { rock.covers(spot) } { return :rock }
  if any plant in plants { plant.covers(ground_of(rocks, plant.root), spot) } {
    :leaf
  } else {
    :water
  }
}

spec fn Plant.covers(self, ground: Int, spot: Spot) -> Bool {
  (spot.x - @root).abs() <= 1 and 1 <= ground - spot.y <= @height
}

pub fn Scape.bare() -> Scape { Scape {} }

// The arrangement that a game starts with. It's a poor one, since the caves face each other.
pub fn Scape.starting() -> Scape {
  claim every shape: Shape { result.count_of(shape) == starting_count(shape) }

  var scape = Scape.bare()
  for (stone, x) in [
    (Stone { shape: :pillar }, 1),
    (Stone { shape: :cave }, 14),
    (Stone { shape: :slab }, 28),
    (Stone { shape: :cave, is_turned: true }, 43),
    (Stone { shape: :cave, is_turned: true }, 62),
    (Stone { shape: :boulder }, 72),
    (Stone { shape: :pillar }, 78),
  ] {
    scape.set_down(stone, x) catch _ { panic("the starting rocks all rest on the sand") }
  }

  scape.plant_or_pull(53) catch _ { panic("no plant is in yet") }
  scape
}

pub spec fn starting_count(shape: Shape) -> Int {
  match shape {
    :cave => 3
    :pillar => 2
    :boulder | :slab => 1
  }
}

// Every change to the rocks or the plants is made here, so that the cells and the pools follow it.
fn Scape.arrange(edit self, take rocks: List<Rock>, take plants: List<Plant>) {
  proved require are_in_water(rocks) and are_apart(rocks) and are_supported(rocks)
  proved require have_own_columns(plants)
  claim @rocks == old rocks and @plants == old plants

  // The pools are slow to work out, and plants make no difference to them.
  if rocks != @rocks { @pools = pools_of(rocks) }
  @cells = cells_of(rocks, plants)
  (@rocks, @plants) = (rocks, plants)
}

pub fn Scape.cell(self, spot: Spot) -> Cell { @cells[spot.index()] }

// The row of the highest rock in this column, or `rows` where there's only sand.
pub fn Scape.ground(self, x: Int) -> Int { ground_of(@rocks, x) }

fn ground_of(rocks: [Rock], x: Int) -> Int {
  claim 0 <= result <= rows
  claim every rock in rocks {
    if rock.spans(x) { result <= rock.top }
  }

  claim result == rows or any rock in rocks { rock.spans(x) and rock.top == result }

  rocks.filter(rock => rock.spans(x)).map(rock => Int(rock.top)).min() else rows
}

// Where a stone comes to rest if it's lowered at this column. The glass pushes it inward.
pub fn Scape.landing(self, stone: Stone, x: Column) -> Rock {
  claim if succeeds {
    result.stone == stone and every rock in @rocks { result.is_apart_from(rock) }
  }

  claim if succeeds {
    result.right() < columns and 3 <= result.top and result.bottom() < rows
  }

  claim if succeeds { result.is_supported_by(@rocks) }

  width = stone.shape.width
  left = (x - width / 2).clamp(0, columns - width)
  grounds = List.filled_by(width, across => @ground(left + across))
  ground = grounds.min() else panic("a stone has a width")
  if ground - stone.shape.height < open_rows { fail Refusal.too_high }

  // It needs support under its middle, or on both sides of that.
  if not (grounds[..=width / 2].has(ground) and grounds[width / 2..].has(ground)) {
    fail Refusal.unbalanced
  }

  Rock { stone, left, top: ground - stone.shape.height }
}

pub fn Scape.set_down(edit self, stone: Stone, x: Column) {
  claim if succeeds {
    @rocks == old @rocks + [(old self).landing(stone, x)]
  } else {
    self == old self
  }

  claim if succeeds {
    every shape: Shape {
      @count_of(shape) == (old self).count_of(shape) + Int(stone.shape == shape)
    }
  }

  @arrange(@rocks + [@landing(stone, x)], @plants)
}

// The position in `rocks` of the highest rock in this column.
pub fn Scape.top_rock(self, x: Column) -> Size? {
  @rocks.find_where(rock => rock.spans(x) and rock.top == @ground(x))
}

// Takes the highest rock in this column out of the tank.
pub fn Scape.lift(edit self, x: Column) -> Stone {
  claim if fails { self == old self }
  claim keeps_shapes(old @rocks, @rocks)
  claim if succeeds {
    every shape: Shape {
      @count_of(shape) + Int(result.shape == shape) == (old self).count_of(shape)
    }
  }

  at = @top_rock(x) else fail Refusal.no_rock
  if @rocks.any(other => other.rests_on(@rocks[at])) { fail Refusal.weighed_down }

  var rocks = @rocks
  lifted = rocks.remove(at)
  @arrange(rocks, @plants)
  lifted.stone
}

// Mirrors the highest rock in this column where it stands.
pub fn Scape.turn(edit self, x: Column) {
  claim keeps_shapes(old @rocks, @rocks)
  claim every shape: Shape { @count_of(shape) == (old self).count_of(shape) }

  at = @top_rock(x) else fail Refusal.no_rock
  var rocks = @rocks
  rocks[at].stone.turn()
  @arrange(rocks, @plants)
}

// Pulls up the plant that's in this column, or plants a seedling if there's none.
pub fn Scape.plant_or_pull(edit self, x: Column) {
  claim @rocks == old @rocks and @has_not_grown(old self)

  var plants = @plants
  if plants.find_where(plant => (plant.root - x).abs() <= 1) is some(at) {
    _ = plants.remove(at)
  } else {
    if plants.size == max_plants { fail Refusal.no_cuttings }
    plants.push(Plant { root: x })
  }

  @arrange(@rocks, plants)
}

// It has the earlier rocks and plants. A plant that's in `latest` is as it is there, and any other
// is as it was.
pub spec fn Scape.is_restored(self, latest: Scape, earlier: Scape) -> Bool {
  @rocks == earlier.rocks and @plants.size == earlier.plants.size and every at, plant in @plants {
    plant.root == earlier.plants[at].root
      and if any other in latest.plants { other.root == plant.root } {
        latest.plants.has(plant)
      } else {
        plant == earlier.plants[at]
      }
  }
}

pub spec fn Scape.has_not_grown(self, earlier: Scape) -> Bool {
  every plant in @plants {
    every was in earlier.plants {
      if plant.root == was.root { plant == was }
    }
  }
}

proof fn same_cells(one: Scape, other: Scape) {
  claim if one.rocks == other.rocks and one.plants == other.plants { one == other } by {
    prove every at in 0..columns * rows { one.cells[at] == other.cells[at] } by {
      spec spot = Spot { x: at % columns, y: at / columns }
      prove spot.index() == at
    }
  }
}

// Goes back to the rocks and plants of an earlier scape. A plant that has stayed in keeps its
// growth. A rock isn't lowered into place, since it may have stood under an overhang.
pub fn Scape.restore(edit self, earlier: Scape) {
  claim @is_restored(old self, earlier)
  claim if (old self).has_not_grown(earlier) { self == earlier }

  plants = earlier.plants.map(was => @plants.first_where(plant => plant.root == was.root) else was)
  @arrange(earlier.rocks, plants)
  proof same_cells(self, earlier)
}

pub fn Scape.grow(edit self) {
  claim @rocks == old @rocks

  grown = @plants.map(plant => Plant { ..plant, height: min(plant.height + 1, full_height) })
  @arrange(@rocks, grown)
}

pub fn Scape.grow_fully(edit self) {
  claim @rocks == old @rocks and @plants.size == old @plants.size
  claim every at, plant in @plants { plant.root == (old @plants)[at].root and plant.height == 9 }
  claim if every plant in old @plants { plant.height == 9 } { identical(self, old self) }

  while @plants.any(plant => plant.height < full_height) { @grow() }
}

// The cells that a plant fills. It grows around rocks, and stops at the surface.
pub fn Scape.leaves(self, plant: Plant) -> List<Spot> {
  plant.spread(@ground(plant.root)).filter(spot => @cell(spot) != :rock)
}

// The cells that a plant would fill if no rock were in its way.
fn Plant.spread(self, ground: Int) -> List<Spot> {
  claim every spot: Spot { result.has(spot) == @covers(ground, spot) }

  var spots = List<Spot>()
  for y in ground - @height..ground {
    for x in @root - 1..@root + 2 {
      invariant every spot: Spot {
        spots.has(spot) == (@covers(ground, spot) and (spot.y < y or (spot.y == y and spot.x < x)))
      }

      if spot_at(x, y) is some(spot) { spots.push(spot) }
    }
  }

  spots
}

// The rocks go in last, over any leaves.
fn cells_of(rocks: [Rock], plants: [Plant]) -> Cells {
  claim every spot: Spot { result[spot.index()] == filling(rocks, plants, spot) }

  var cells = [Cell.water; columns * rows]
  for done, plant in plants {
    invariant every spot: Spot {
      cells[spot.index()]
        == if any other in plants[..done] { other.covers(ground_of(rocks, other.root), spot) } {
          Cell.leaf
        } else {
          :water
        }
    }

    paint(edit cells, plant.spread(ground_of(rocks, plant.root)), :leaf)
  }

  spec planted = cells
  for done, rock in rocks {
    invariant every spot: Spot {
      cells[spot.index()]
        == if any other in rocks[..done] { other.covers(spot) } {
          Cell.rock
        } else {
          planted[spot.index()]
        }
    }

    paint(edit cells, rock.cells().map(cell => cell.0), :rock)
  }

  cells
}

fn paint(edit cells: Cells, spots: [Spot], cell: Cell) {
  claim every spot: Spot {
    cells[spot.index()] == if spots.has(spot) { cell } else { (old cells)[spot.index()] }
  }

  for next in spots { cells[next.index()] = cell }
}
