import random
import ./pecking { stage_challenge }
import ./rock { Stone }

// Brutus's cave opens to the right at column 14, and Otto's opens to the left at column 30.
fn facing_caves() -> (Scape, List<Home>) {
  var scape = Scape.bare()
  scape.set_down(Stone { shape: :cave }, 10) catch _ { panic("there's room") }
  scape.set_down(Stone { shape: :cave, is_turned: true }, 34) catch _ { panic("there's room") }
  (
    scape,
    [Home { owner: :brutus, cave: scape.rocks[0] }, Home { owner: :otto, cave: scape.rocks[1] }],
  )
}

fn holders(x: Int, y: Int, homes: [Home], scape: Scape, pecking: Pecking) -> List<Who> {
  homes.filter(home => holds(home, Spot { x, y }, homes, scape, pecking)).map(home => home.owner)
}

test "a territory fans out from the mouth of the cave, as far as its owner's radius" {
  (scape, homes) = facing_caves()
  expect holders(22, 13, homes, scape, Pecking.new()) == [Who.brutus, :otto]
  expect holders(33, 6, homes, scape, Pecking.new()) == [Who.brutus]
  expect holders(36, 6, homes, scape, Pecking.new()).is_empty()
  expect holders(3, 13, homes, scape, Pecking.new()).is_empty()
}

test "a pillar between two caves parts their territories" {
  (open_scape, homes) = facing_caves()
  var scape = open_scape
  scape.set_down(Stone { shape: :pillar }, 22)
  expect holders(19, 13, homes, scape, Pecking.new()) == [Who.brutus]
  expect holders(25, 13, homes, scape, Pecking.new()) == [Who.otto]
}

test "disputed water goes to the fish that comes out on top" (seed: u64) {
  (scape, homes) = facing_caves()
  var pecking = Pecking.new(), rng = random.new(seed)
  while not pecking.yields(:otto, :brutus) and not pecking.yields(:brutus, :otto) {
    _ = stage_challenge(edit pecking, :brutus, :otto, edit rng)
  }

  expect holders(22, 13, homes, scape, pecking)
    == [pecking.meetings[pecking.meetings.size - 1].winner]
}

// A pecking order in which the first of each pair has come to give way to the second.
fn giving_way(pairs: [(Who, Who)]) -> Pecking {
  var pecking = Pecking.new(), rng = random.new(1)
  for (loser, winner) in pairs {
    while not pecking.yields(loser, winner) {
      var tried = pecking
      meeting = stage_challenge(edit tried, winner, loser, edit rng)
      if meeting.winner == winner { pecking = tried }
    }
  }

  pecking
}

// A home on the sand whose mouth is in this column.
fn home_at(owner: Who, x: Int) -> Home {
  Home { owner, cave: Rock { stone: Stone { shape: :cave }, left: x - 9, top: 12 } }
}

test "lost water is put down to the fish whose claim covers most, of those that it gives way to" {
  homes = [home_at(:otto, 40), home_at(:brutus, 25), home_at(:queenie, 45)]
  to_brutus = giving_way([(:otto, :brutus)])
  to_both = giving_way([(:otto, :brutus), (:otto, :queenie)])
  in_a_chain = giving_way([(:otto, :brutus), (:otto, :queenie), (:queenie, :brutus)])
  expect usurper(homes[0], homes, Scape.bare(), Pecking.new()) is none
  expect usurper(homes[0], homes, Scape.bare(), to_brutus) == :brutus
  expect usurper(homes[0], homes, Scape.bare(), to_both) == :queenie
  expect usurper(homes[0], homes, Scape.bare(), in_a_chain) == :queenie
}

test "of two claims that cover as much of the lost water, the bigger fish's is blamed" {
  homes = [home_at(:otto, 40), home_at(:queenie, 41), home_at(:brutus, 39)]
  pecking = giving_way([(:otto, :brutus), (:otto, :queenie)])
  expect usurper(homes[0], homes, Scape.bare(), pecking) == :brutus
}

test "nobody is blamed unless the cave overlooks 40 cells" {
  homes = [home_at(:otto, 40), home_at(:brutus, 40)]
  pecking = giving_way([(:otto, :brutus)])
  var rooms = Set<Int>()
  for left in 34..40 {
    for right in 42..47 {
      var scape = Scape.bare()
      scape.set_down(Stone { shape: :cave }, 35)
      for x in [left, right] { scape.plant_or_pull(x) }
      for _ in 0..7 {
        scape.grow()
        room = extent(homes[0], homes, scape, Pecking.new()).size
        _ = rooms.add(room)
        expect (usurper(homes[0], homes, scape, pecking) is none) == (room < 40)
      }
    }
  }

  expect rooms.has(39) and rooms.has(40)
}
