// Which water is walled off from which. A pool is all the water that a fish can get to.
part of scape

// For each cell, the one that stands for its pool. A cell of rock is alone in its own.
type Pools = List<Spot> where it.size == columns * rows

// The two cells share a side, and neither is in a rock. A fish can't cut a rock's corner, so a
// diagonal step takes it nowhere that these don't.
spec fn is_passage(rocks: [Rock], one: Spot, other: Spot) -> Bool {
  (one.x - other.x).abs() + (one.y - other.y).abs() == 1
    and every rock in rocks { not rock.covers(one) and not rock.covers(other) }
}

spec fn is_walled_off(rocks: [Rock], area: [Spot]) -> Bool {
  every one: Spot, other: Spot {
    if is_passage(rocks, one, other) { area.has(one) == area.has(other) }
  }
}

// No wall has one of the two inside it and the other outside.
spec fn is_joined(rocks: [Rock], one: Spot, other: Spot) -> Bool {
  opaque
  every area: List<Spot> {
    if is_walled_off(rocks, area) { area.has(one) == area.has(other) }
  }
}

// Whether a fish could swim from one cell to the other.
pub fn Scape.has_way(self, from: Spot, to: Spot) -> Bool {
  @pools[from.index()] == @pools[to.index()]
}

pub proof fn only_walls_bar_the_way(scape: Scape, from: Spot, to: Spot) {
  claim scape.has_way(from, to) == is_joined(scape.rocks, from, to)

  spec pool = all_spots().filter(spot => scape.has_way(from, spot))
  prove every spot: Spot { pool.has(spot) == scape.has_way(from, spot) }
  prove is_walled_off(scape.rocks, pool)
}

pub proof fn neighbors_are_joined(scape: Scape, one: Spot, other: Spot) {
  claim if (one.x - other.x).abs() + (one.y - other.y).abs() <= 1
      and scape.cell(one) != :rock
      and scape.cell(other) != :rock {
    scape.has_way(one, other)
  }
}

// Each cell starts by standing for itself, and the earliest spreads through each pool.
fn pools_of(rocks: [Rock]) -> Pools {
  claim every one: Spot, other: Spot {
    if is_passage(rocks, one, other) { result[one.index()] == result[other.index()] }
  }

  claim every spot: Spot { is_joined(rocks, spot, result[spot.index()]) }

  passages = passages_of(rocks)
  var pools: Pools = all_spots()
  while passages.any(((one, other)) => pools[one.index()] != pools[other.index()]) {
    invariant every spot: Spot { is_joined(rocks, spot, pools[spot.index()]) }

    for (one, other) in passages {
      (first, second) = (pools[one.index()], pools[other.index()])
      prove is_passage(rocks, one, other)
      prove is_joined(rocks, one, first) and is_joined(rocks, other, second)
      if first.index() < second.index() {
        pools[other.index()] = first
      } else {
        pools[one.index()] = second
      }
    }
  }

  pools
}

// Each passage, from its left or upper cell.
fn passages_of(rocks: [Rock]) -> List<(Spot, Spot)> {
  claim every one: Spot, other: Spot {
    result.has((one, other))
      == (is_passage(rocks, one, other) and one.x <= other.x and one.y <= other.y)
  }

  (cells, spots) = (cells_of(rocks, []), all_spots())
  across = spots.filter_map(spot => (spot, try spot_at(spot.x + 1, spot.y)))
  down = spots.filter_map(spot => (spot, try spot_at(spot.x, spot.y + 1)))
  (across + down).filter(
    ((one, other)) => cells[one.index()] != :rock and cells[other.index()] != :rock
  )
}
