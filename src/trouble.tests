import random
import ./game {
  Game, about_to_shut_otto_out, caves_turned_apart, is_same_game, paused_at, random_keys,
  starting_tallies,
}
import ./grid { all_spots, columns }

// ## The marks

// Each cichlid's cells, and how many of those are R, T and L.
fn tallies(tank: Tank) -> List<(Int, Int, Int, Int)> {
  map_of(tank).waters.sorted_by(water => -water.owner.size).map(water => {
    (water.marks.size, water.count_of(:rival), water.count_of(:tetra), water.count_of(:loach))
  })
}

test "the starting caves are in sight of each other, and turning and screening them helps" {
  var tank = Tank.new(Scape.starting(), 1)
  expect tallies(tank) == [(272, 272, 0, 0), (222, 222, 0, 0), (53, 14, 10, 26)]

  for x in [14, 62] { tank.turn(x) }
  expect tallies(tank) == [(147, 118, 0, 0), (220, 215, 0, 0), (101, 74, 0, 1)]

  for x in [53, 21] { tank.plant_or_pull(x) }
  expect tallies(tank) == [(147, 101, 0, 5), (193, 147, 7, 16), (101, 82, 0, 0)]
}

test "a lone cichlid's water is T down to row 9, and below that L within 8 columns of the loaches" {
  var tank = Tank.new(Scape.bare(), 1)
  tank.set_down(Stone { shape: :cave }, 10)
  tank.plant_or_pull(35)
  [water] = map_of(tank).waters else panic("there's one cave")
  for (x, y, mark) in [(27, 9, Mark.tetra), (27, 10, :loach), (26, 10, :quiet)] {
    expect water.marks.has((Spot { x, y }, mark))
  }
}

test "a tank with no cave has nothing to mark" {
  expect map_of(Tank.new(Scape.bare(), 1)).waters.is_empty()
}

// Tries to move a few rocks and plants at random, and may leave a rock in the hand.
fn Game.meddle(edit self, edit rng: random.Rng) {
  for keys in [" ", "t ", " ", "p", " ", "t"] { @press_at(rng.below(columns), keys) }
}

// The mark for each cell that's held now, worked out from the rule and without looking ahead.
fn marks_by_rule(tank: Tank) -> Map<Spot, Char> {
  held = Who.all.flat_map(
    who => all_spots().filter(spot => tank.holds(who, spot)).map(spot => (who, spot))
  )
  hideouts = tank.hideouts()
  var marks = Map<Spot, Char>()
  for (who, spot) in held {
    is_in_sight =
      held.any(((other, there)) => other != who and can_see(tank.scape, :bright, there, spot))
    is_by_loach = hideouts.any(x => x - 8 <= spot.x <= x + 8)
    marks[spot] = if is_in_sight {
      'R'
    } else if spot.y <= 9 {
      'T'
    } else if is_by_loach {
      'L'
    } else {
      '·'
    }
  }

  marks
}

test "with nothing to look ahead to, just the held water is marked, under all that's in the tank" {
  set_time_limit(120s)
  var game = paused_at(40), rng = random.new(u64(each(0..6)))
  game.meddle(edit rng)
  while game.app.held is not none { game.press_at(rng.below(columns), " ") }
  _ = game.run_to("19:00")
  for x in [20, 40, 60] { game.press_at(x, "f") }
  before = game.run_to("20:00").cells()
  after = game.press("w").cells()
  expect game.app.tank.homes.size == 3

  marks = marks_by_rule(game.app.tank)
  for spot, was in before {
    is_water_or_bubble = was is ' ' | '∘' | 'o'
    expect after[spot] == if is_water_or_bubble { marks.get(spot) else was } else { was }
  }
}

// ## Turning the map on and off

test "w turns the map on and off, and it and the claims replace each other" {
  var game = paused_at(40)
  (plain, claims, map) = (game.screen(), game.press("o"), game.press("ow"))
  expect game.app.tank.homes.is_empty() and game.screen().tallies() == starting_tallies
  expect map.contains("RRR") and not map.contains("○○") and map.status() == plain.status()
  expect claims.contains("Cells held") and claims.contains("○○") and not claims.contains("RRR")

  expect game.press("o") == claims
  expect game.press("w") == map
  expect game.press("w") == plain
}

test "the same seed and moves give the same game, with the map on or off" {
  set_time_limit(120s)
  seed: u64 = each(1, 2)
  var plain = Game.new(seed: seed), mapped = Game.new(seed: seed), rng = random.new(seed)
  _ = (plain.press("s"), mapped.press("sw"))
  while plain.app.tank.now < 1000 {
    keys = random_keys(edit rng).join("")
    _ = (plain.press(keys), mapped.press(keys))
    expect plain.wait(10).status() == mapped.wait(10).status()
    expect is_same_game(plain.app, mapped.app) and plain.app.tank.pecking == mapped.app.tank.pecking
  }
}

// ## Looking ahead

test "the map shows at once what a turned cave and a grown plant would do" {
  var game = paused_at(40)
  for (x, keys) in [(14, "wt"), (62, "t")] { game.press_at(x, keys) }
  expect game.screen().tallies()
    == "Brutus 147 R118 T0 L0  Queenie 220 R215 T0 L0  Otto 101 R74 T0 L1"

  for x in [53, 21] { game.press_at(x, "p") }
  expect game.screen().tallies()
    == "Brutus 147 R101 T0 L5  Queenie 193 R147 T7 L16  Otto 101 R82 T0 L0"
}

test "the map shows the leaves that have yet to grow, until they have" {
  var game = paused_at(40)
  expect not game.screen().contains("¦") and game.press("w").count("¦") == 7 * 3
  promised = game.screen().cells()
  expect not game.run_to("11:00").contains("¦")
  for spot, glyph in promised {
    if glyph == '¦' { expect game.app.tank.scape.cell(spot) == :leaf }
  }
}

test "the map goes by who gives way now, and turning a cave changes no chase's cause" {
  var game = paused_at(14)
  causes = "Chases: 1 rival, 2 tetra, 0 loach, 1 temper  R=sees rival T=tetras L=loaches"
  _ = game.press("w")
  screen = game.run_to("12:30")
  expect screen.tallies() == "Brutus 272 R268 T0 L0  Queenie 39! R39 T0 L0  Otto 53 R14 T10 L26"
  expect screen.causes() == causes
  expect screen.status() == "Queenie has lost water to Brutus. Turn or move a cave."

  expect game.press("t").causes() == causes
  expect game.screen().tallies().contains("Queenie 220 R216 T0 L0  ")
}

// ## With a rock in the hand

test "the map counts the rock in the hand only where it could be set down" {
  var game = caves_turned_apart()
  game.press_at(28, "w ")
  game.press_at(9, "")
  expect game.app.ghost() is none
  expect game.screen().tallies().starts_with("Brutus 147 R118 T0 L0  Queenie 250 R245 T0 L0  ")

  game.press_at(10, "")
  held = game.screen().tallies()
  expect held.starts_with("Brutus 39! R0 T0 L0  Queenie 250 R94 T24 L0  ")
  expect not game.press(" ").contains("holding") and game.screen().tallies() == held
  expect game.run_to("13:00").status()
    == "Brutus is cramped, and picks on everyone. That cave needs more open water."
}

test "a cave in the hand is on the map only where it could be set down" {
  var game = paused_at(62)
  expect game.press("w ").contains("holding a cave") and game.screen().tallies() == starting_tallies

  _ = game.press("t")
  expect game.screen().tallies().ends_with("Otto 101 R74 T0 L1")
  game.press_at(66, "")
  expect game.app.ghost() is none and game.screen().tallies().ends_with("Otto would have no cave")
}

test "the map knows that a loach would rise clear of the rock in the hand" {
  var game = paused_at(53)
  _ = game.run_to("11:00")
  for (x, keys) in [(53, "p"), (6, "p"), (14, "t"), (72, " "), (53, "w")] { game.press_at(x, keys) }
  before = copy game.app
  expect not game.screen().tallies().cut_text("Queenie").0.contains(" L0")

  _ = game.press(" ")
  expect game.app.tank.of(:noodle).spot.y < before.tank.of(:noodle).spot.y
  expect game.app.overlay == before.overlay
}

test "the map looks ahead to a cichlid's being shut out" {
  var game = about_to_shut_otto_out()
  _ = game.press("w")
  held = game.screen().tallies()
  expect held.starts_with("Brutus 308 ") and held.contains("  Queenie 253 ")
  expect held.ends_with("  Otto 0! R0 T0 L0")
  expect not game.press(" ").contains("holding") and game.screen().tallies() == held
  expect game.run_for(1).tallies().ends_with("  Otto 0! R0 T0 L0")
}

test "setting a rock down leaves the map as it was while the rock was held" {
  set_time_limit(120s)
  var game = Game.new(), rng = random.new(u64(each(0..4))), landings = 0
  _ = game.press("sw")
  while landings < 12 {
    _ = game.press(["H", "L", "HH", "LL", "hh", "ll", "t", "p"][rng.below(8)])
    _ = game.wait(rng.below(3))
    before = copy game.app
    _ = game.press(" ")
    if before.held is none { continue }

    landings += Int(game.app.held is none)
    expect game.app.overlay == before.overlay
  }
}
