import random
import ./fish { Fish }
import ./rock { Stone }

// Brutus's cave opens to the right at column 14, and Otto's opens to the left at column 30.
fn facing_caves() -> (Scape, List<Home>) {
  var scape = Scape.bare()
  scape.set_down(Stone { shape: :cave }, 10) catch _ { panic("there's room") }
  scape.set_down(Stone { shape: :cave, is_turned: true }, 34) catch _ { panic("there's room") }
  (
    scape,
    [Home { owner: :brutus, cave: scape.rocks[0] }, Home { owner: :otto, cave: scape.rocks[1] }],
  )
}

fn holders(x: Int, y: Int, homes: [Home], scape: Scape, pecking: Pecking) -> List<Who> {
  homes.filter(home => holds(home, Spot { x, y }, homes, scape, pecking)).map(home => home.owner)
}

test "a territory fans out from the mouth of the cave, as far as its owner's reach" {
  (scape, homes) = facing_caves()
  expect holders(22, 13, homes, scape, Pecking.new()) == [Who.brutus, :otto]
  expect holders(33, 6, homes, scape, Pecking.new()) == [Who.brutus]
  expect holders(36, 6, homes, scape, Pecking.new()).is_empty()
  expect holders(3, 13, homes, scape, Pecking.new()).is_empty()
}

test "a pillar between two caves parts their territories" {
  (open_scape, homes) = facing_caves()
  var scape = open_scape
  scape.set_down(Stone { shape: :pillar }, 22)
  expect holders(19, 13, homes, scape, Pecking.new()) == [Who.brutus]
  expect holders(25, 13, homes, scape, Pecking.new()) == [Who.otto]
}

test "disputed water goes to the fish that comes out on top" (seed: u64) {
  (scape, homes) = facing_caves()
  var pecking = Pecking.new(), rng = random.new(seed)
  fish = Who.all.map(who => Fish.new(who, Spot { x: 22, y: 13 }))
  while not pecking.yields(:otto, :brutus) and not pecking.yields(:brutus, :otto) {
    _ = pecking.challenge(:brutus, :otto, :rival, fish, scape, 0, edit rng)
  }

  expect holders(22, 13, homes, scape, pecking)
    == [pecking.meetings[pecking.meetings.size - 1].winner]
}
