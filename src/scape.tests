const boulder = Stone { shape: :boulder }
const pillar = Stone { shape: :pillar }
const slab = Stone { shape: :slab }

fn scape_with(stones: [(Stone, Int)]) -> Scape {
  var scape = Scape.bare()
  for (stone, x) in stones { scape.set_down(stone, x) }
  scape
}

test "a rock rests on the sand or on another rock" {
  scape = scape_with([(boulder, 10), (boulder, 11)])
  expect scape.rocks.map(rock => (rock.left, rock.top)) == [(7, 13), (8, 10)]
  expect scape.cell(Spot { x: 7, y: 13 }) == :rock and scape.cell(Spot { x: 7, y: 12 }) == :water
}

test "the glass keeps a rock inside the tank" {
  scape = scape_with([(slab, 0), (slab, 79)])
  expect scape.rocks[0].left == 0 and scape.rocks[1].right() == 79
}

test "a slab bridges two pillars, but topples off the side of one" {
  expect scape_with([(pillar, 10)]).landing(slab, each(6, 14)) fails :unbalanced
  expect scape_with([(pillar, 10), (pillar, 18)]).landing(slab, 14).top == 8
}

test "a pile stops short of the surface" {
  expect scape_with([(pillar, 10), (pillar, 10)]).landing(slab, 10) fails :too_high
}

test "a cave is hollow on the side that it opens to" {
  is_turned = each(false, true)
  scape = scape_with([(Stone { shape: :cave, is_turned }, 14)])
  expect (scape.cell(Spot { x: 10, y: 14 }) == :water) == is_turned
  expect (scape.cell(Spot { x: 18, y: 14 }) == :water) != is_turned
}

test "a cave that's turned where it stands has its wall on the other side" {
  var scape = scape_with([(Stone { shape: :cave }, 14)])
  scape.turn(14)
  expect scape.cell(Spot { x: 10, y: 14 }) == :water and scape.cell(Spot { x: 18, y: 14 }) == :rock
}

test "a plant rides up on a rock that's set down on it, and comes down when that's lifted" {
  var scape = Scape.bare()
  scape.plant_or_pull(10)
  scape.set_down(boulder, 10)
  expect [10, 11, 12, 13].map(y => scape.cell(Spot { x: 10, y }))
    == [Cell.water, :leaf, :leaf, :rock]
  _ = scape.lift(10)
  expect [12, 13, 14, 15].map(y => scape.cell(Spot { x: 10, y }))
    == [Cell.water, :water, :leaf, :leaf]
}

test "the top rock of a pile comes off first" {
  var scape = scape_with([(slab, 10), (pillar, 13)])
  expect scape.lift(6) fails :weighed_down
  expect scape.lift(30) fails :no_rock
  expect scape.lift(13) == pillar
  expect scape.lift(13) == slab
  expect scape == Scape.bare()
}

test "a pillar can't be lifted from under the very end of a slab" {
  var scape = scape_with([(pillar, 10), (pillar, 22), (slab, 16)])
  expect scape.rocks[2].left == 11 and scape.rocks[2].right() == 21
  expect scape.lift(each(9, 23)) fails :weighed_down
}

test "however rocks are moved, none is lost, overlaps another or hangs in the water" (
  moves: List<(Column, Column)>,
) {
  var scape = Scape.starting()
  for (from, to) in moves {
    stone = scape.lift(from) catch _ { continue }
    scape.set_down(stone, to) catch _ { scape.set_down(stone, free_column(scape, stone)) }

    expect scape.rocks.size == Scape.starting().rocks.size
    expect scape.cells.count(cell => cell == :rock) == scape.rocks.sum(rock => rock.cells().size)
    for rock in scape.rocks {
      expect rock.bottom() == rows - 1 or scape.rocks.any(other => rock.rests_on(other))
    }
  }
}

fn free_column(scape: Scape, stone: Stone) -> Column {
  for x in 0..columns {
    _ = scape.landing(stone, x) catch _ { continue }
    return x
  }

  panic("a lifted rock has nowhere to go")
}

test "a plant grows three columns wide, around a rock and no higher than the surface" {
  var scape = scape_with([(pillar, 10), (pillar, 10)])
  scape.plant_or_pull(10)
  scape.plant_or_pull(12)
  for _ in 0..20 { scape.grow() }
  expect scape.plants.map(plant => scape.leaves(plant).size) == [3 * 4, 2 * 9]
  expect scape.cell(Spot { x: 9, y: 0 }) == :leaf and scape.cell(Spot { x: 11, y: 15 }) == :rock
}

test "there are six plants, and one that's pulled up can be planted again" {
  var scape = Scape.bare()
  for x in 10..=60 by 10 { scape.plant_or_pull(x) }
  expect scape.plant_or_pull(70) fails :no_cuttings
  scape.plant_or_pull(11)
  scape.plant_or_pull(70)
  expect scape.cell(Spot { x: 10, y: 15 }) == :water and scape.cell(Spot { x: 70, y: 15 }) == :leaf
}

test "a rock stays on a pillar exactly when its middle is over it" {
  stone = Stone { shape: each(Shape.all) }
  (scape, span) = (scape_with([(pillar, 40)]), stone.shape.width / 2 + 1)
  for x in 40 - span..=40 + span {
    if 39 <= x <= 41 {
      expect scape.landing(stone, x).bottom() == 9
    } else {
      expect scape.landing(stone, x) fails :unbalanced
    }
  }
}

test "a rock is restored to its place under an overhang, where it couldn't be set down" {
  var scape = scape_with([(boulder, 16), (pillar, 10), (slab, 10)])
  earlier = copy scape
  expect scape.lift(18) == boulder
  expect scape.landing(boulder, 16) fails :unbalanced

  scape.restore(earlier)
  expect scape == earlier
}

test "a restored plant is as tall as when it was pulled, and its neighbor keeps its growth" {
  var scape = Scape.bare()
  for x in [10, 12] { scape.plant_or_pull(x) }
  scape.grow()
  earlier = copy scape
  scape.plant_or_pull(11)
  scape.grow()
  scape.restore(earlier)
  expect scape.plants == [Plant { root: 10, height: 3 }, Plant { root: 12, height: 4 }]
}
