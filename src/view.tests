// The screen as a whole. The tests of any one rule, on the screen too, are in that rule's file.
import ./cast { Who }
import ./game { Game, eventful_game, paused_at }

// ## What's drawn

test "the screen shows the rocks, the fish and the keys" {
  var game = Game.new()
  screen = game.screen()
  expect screen.contains("▄██████▄▄") and screen.contains("▄▄██████▄") and screen.contains("quit")
  expect screen.contains("><(((°>")
}

test "rocks and plants are drawn in just the cells that block sight" {
  var game = Game.new()
  game.rearrange()
  cells = game.wait(each(0, 40)).cells()
  tank = game.app.tank
  for spot, glyph in cells {
    cell = tank.scape.cell(spot)
    expect (glyph is '█' | '▄' | '▀') == (cell == :rock)

    // Cichlids are drawn with parentheses too.
    is_by_fish = tank.fish.any(one => one.spot.y == spot.y and one.spot.is_within(3, spot))
    expect (glyph is '(' | ')') == (cell == :leaf) or (is_by_fish and cell == :water)
  }
}

test "flakes are drawn just where they are, unless a rock or a leaf hides them" {
  var game = Game.new()
  for x in [0, 14, 53] { game.press_at(x, "f") }
  for _ in 0..16 {
    cells = game.wait(10).cells()
    tank = game.app.tank
    for spot, glyph in cells {
      has_flake = tank.food.sinking.any(flake => flake.spot() == spot)
      expect (glyph == '*') == (has_flake and tank.scape.cell(spot) == :water)
    }
  }
}

test "the counts on the screen account for every flake that was dropped" {
  var game = eventful_game()
  screen = game.press("f")
  expect screen.number_before(" sunk") > 0 and screen.number_before(" falling") == 6
  expect screen.number_before(" eaten") + screen.number_before(" sunk") == 6 * 6
}

test "the roster shows who has eaten and who is restless" {
  var game = Game.new()
  expect game.press("sf").contains("○○○ !   ○○○ !   ○○○ !   ○○      ○○")

  game.press_at(20, "p")
  screen = game.wait(50)
  tank = game.app.tank
  expect tank.is_restless(:brutus) and Who.all.any(who => tank.eaten_today(who) == 1)
  for who in Who.all {
    belly = screen.belly(who)
    expect belly.count(glyph => glyph == '●') == min(tank.eaten_today(who), who.kind.need)
    expect belly.has('!') == tank.is_restless(who)
  }
}

test "o marks each cell that's claimed, and no other" {
  var game = paused_at(40)
  before = game.run_to(each("09:50", "11:20")).cells()
  after = game.press("o").cells()
  tank = game.app.tank
  var marks = Set<Char>()
  for spot, mark in after {
    // A fish or a rock covers the mark.
    if before[spot] != ' ' { continue }

    _ = marks.add(mark)
    match tank.homes.filter(home => tank.holds(home.owner, spot)) {
      [] => expect mark == ' '
      [home] => expect mark == '·' or mark == Char(home.owner.name[0])
      else => expect mark == '×'
    }
  }

  expect marks.has('b') and marks.has('q')
}

test "the overlay's legend gives each cichlid's room" {
  var game = paused_at(40)
  _ = game.press("o")
  screen = game.run_to("09:50")
  tank = game.app.tank
  expect tank.homes.size == 3
  for home in tank.homes {
    expect screen.contains("{home.owner.title} {tank.territory_of(home).size}")
  }
}

// ## The pace, the help and the keys

test "s speeds the clock up, and z stops it" {
  var game = Game.new()
  expect game.wait(3).contains("Day 1 08:03")
  _ = game.press("s")
  expect game.wait(2).contains("08:13")
  _ = game.press("z")
  expect game.wait(2).contains("08:13")
  _ = game.press("z")
  expect game.wait(2).contains("08:15")
}

test "the help fits on the screen, and the tank waits while it's open" {
  var game = Game.new()
  expect game.press("?").contains("Cichlids claim") and game.press("f").contains("Press Space")
  expect game.wait(5).contains("08:00") and game.app.tank.food.dropped == 0
  expect not game.press(" ").contains("Cichlids claim") and game.app.held is none
}

test "the key line and the help have w, and fit 80 by 24" {
  var game = Game.new()
  expect game.screen().key_line()
    == "Space rock  t turn  p plant 5  f feed 8  o claims  w map  d diary  ? help q quit"

  help = game.press("?")
  expect ["Peace in the Fish Tank", "w  show the trouble map", "q  quit", "Press Space"].all(
    text => help.contains(text)
  )
  expect not help.contains("…")
}

type Choices = List<u8> where it.size <= 60

// This calls the view directly, so a panic in it fails the test.
test "any keys work on a screen of any size" (width: u8, height: u8, choices: Choices) {
  set_time_limit(120s)
  var game = Game.new((width, height % 64))
  for choice in choices {
    events = game.session.active_events()
    if game.session.has_quit() { break }

    game.session.send_event(events[choice % events.size])
    _ = game.wait(1)
    expect game.app.tank.scape.rocks.size + Int(game.app.held is not none) == 7
  }
}
