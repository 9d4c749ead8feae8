import ./cast { cichlids }
import ./daylight { clock_time }
import ./game { Game, about_to_shut_otto_out, caves_turned_apart, eventful_game, paused_at }
import ./grid { Spot }
import ./news
import ./screen { Screen }

test "the screen shows the rocks, the fish and the keys" {
  var game = Game.new()
  screen = game.screen()
  expect screen.contains("▄██████▄▄") and screen.contains("▄▄██████▄") and screen.contains("quit")
  expect screen.contains("><(((°>")
}

test "s speeds the clock up, and z stops it" {
  var game = Game.new()
  expect game.wait(3).contains("Day 1 08:03")
  _ = game.press("s")
  expect game.wait(2).contains("08:13")
  _ = game.press("z")
  expect game.wait(2).contains("08:13")
  _ = game.press("z")
  expect game.wait(2).contains("08:15")
}

test "o marks each cell that's claimed, and no other" {
  var game = paused_at(40)
  before = game.run_to(each("09:50", "11:20")).cells()
  after = game.press("o").cells()
  tank = game.app.tank
  var marks = Set<Char>()
  for spot, mark in after {
    // A fish or a rock covers the mark.
    if before[spot] != ' ' { continue }

    _ = marks.add(mark)
    match tank.homes.filter(home => tank.holds(home.owner, spot)) {
      [] => expect mark == ' '
      [home] => expect mark == '·' or mark == Char(home.owner.name[0])
      else => expect mark == '×'
    }
  }

  expect marks.has('b') and marks.has('q')
}

test "rocks and plants are drawn in just the cells that block sight" {
  var game = Game.new()
  game.rearrange()
  cells = game.wait(each(0, 40)).cells()
  tank = game.app.tank
  for spot, glyph in cells {
    cell = tank.scape.cell(spot)
    expect (glyph is '█' | '▄' | '▀') == (cell == :rock)

    // Cichlids are drawn with parentheses too.
    is_by_fish = tank.fish.any(one => one.spot.y == spot.y and one.spot.is_within(3, spot))
    expect (glyph is '(' | ')') == (cell == :leaf) or (is_by_fish and cell == :water)
  }
}

test "the counts on the screen account for every flake that was dropped" {
  var game = eventful_game()
  screen = game.press("f")
  expect screen.number_before(" sunk") > 0 and screen.number_before(" falling") == 6
  expect screen.number_before(" eaten") + screen.number_before(" sunk") == 6 * 6
}

test "the roster shows who has eaten and who is restless" {
  var game = Game.new()
  expect game.press("sf").contains("○○○ !   ○○○ !   ○○○ !   ○○      ○○")

  game.press_at(20, "p")
  screen = game.wait(50)
  tank = game.app.tank
  expect tank.is_restless(:brutus) and Who.all.any(who => tank.eaten_today(who) == 1)
  for who in Who.all {
    belly = screen.belly(who)
    expect belly.count(glyph => glyph == '●') == min(tank.eaten_today(who), who.kind.need)
    expect belly.has('!') == tank.is_restless(who)
  }
}

test "the overlay's legend gives each cichlid's room" {
  var game = paused_at(40)
  _ = game.press("o")
  screen = game.run_to("09:50")
  tank = game.app.tank
  expect tank.homes.size == 3
  for home in tank.homes {
    expect screen.contains("{home.owner.title} {tank.territory_of(home).size}")
  }
}

test "the screen counts the day's chases, and reports on them in the morning" {
  var game = paused_at(40)
  expect game.run_to("22:55").contains("Chases {game.app.tank.pecking.meetings.size}/5  ☆☆☆")
  expect game.run_to("08:00").contains("Day 1 was troubled.")
}

test "the help fits on the screen, and the tank waits while it's open" {
  var game = Game.new()
  expect game.press("?").contains("Cichlids claim") and game.press("f").contains("Press Space")
  expect game.wait(5).contains("08:00") and game.app.tank.food.dropped == 0
  expect not game.press(" ").contains("Cichlids claim") and game.app.held is none
}

type Choices = List<u8> where it.size <= 60

// This calls the view directly, so a panic in it fails the test.
test "any keys work on a screen of any size" (width: u8, height: u8, choices: Choices) {
  set_time_limit(120s)
  var game = Game.new((width, height % 64))
  for choice in choices {
    events = game.session.active_events()
    if game.session.has_quit() { break }

    game.session.send_event(events[choice % events.size])
    _ = game.wait(1)
    expect game.app.tank.scape.rocks.size + Int(game.app.held is not none) == 7
  }
}

test "a loach whose plant is on a high rock leaves the flakes above the bottom six rows" {
  var game = paused_at(53)
  for (x, keys) in [(53, "p"), (72, " "), (62, " p")] { game.press_at(x, keys) }
  expect game.run_to("18:00").contains("18:00")

  game.press_at(62, "ff")
  screen = game.run_to("18:50")
  expect screen.contains("18:50") and screen.contains("Flakes 2 eaten, 0 sunk, 10 falling")
  expect game.press("9").contains("Noodle's diary") and game.screen().contains("Ate 0 flakes")
}

test "the evening advice says where loaches eat" {
  var game = caves_turned_apart()
  screen = game.run_to("18:00")
  expect screen.contains("18:00")
  expect screen.contains(
    "The lights are down. Loaches eat near their plant, in the bottom six rows."
  )
}

test "a player can win from the starting tank with the keys alone" {
  set_time_limit(120s)
  var game = Game.new(seed: each(1, 2, 3)), mornings = List<Screen>()
  game.rearrange()
  expect game.app.tank.scape.rocks.size == 7
  while game.app.tank.peaceful_days < 3 and mornings.size < 12 {
    mornings.push(game.keep_for_a_day())
  }

  [first, second, third] = mornings.last_items(3) else panic("peace takes three days")
  expect first.contains("★☆☆") and first.contains("2 more like that, and the peace will hold.")
  expect second.contains("★★☆") and second.contains("Day {mornings.size - 1} was peaceful.")
  expect third.contains("★★★") and third.contains("There is peace in the fish tank")
}

test "beside a diary, the morning report still says how many days are left" {
  var game = Game.new()
  game.rearrange()
  while game.app.tank.peaceful_days == 0 { _ = game.keep_for_a_day() }
  screen = game.press("1")
  expect screen.contains("2 more like that") and screen.contains("hold.")
}

// Every word of the report is on the screen, in order, however much of the tank is in view.
fn check_report_fits(game: Game) {
  for tank_width in 12..=columns by 4 {
    for (width, keys) in [(tank_width, ""), (tank_width + panels.diary_width, "1")] {
      var resized = game.fork((width, 24))
      var rest = resized.press(keys).text
      expect width < columns or not rest.contains("…")
      for word in news.morning_report(game.app.tank).join(" ").words() {
        expect rest.contains(word)
        rest = rest.cut_text(word).1 else panic("it was there")
      }
    }
  }
}

test "no morning's report is cut off, at any width" {
  set_time_limit(120s)
  var winning = Game.new(), losing = paused_at(40)
  winning.rearrange()
  while winning.app.tank.peaceful_days < 3 {
    _ = winning.keep_for_a_day()
    check_report_fits(winning)
  }

  for x in [20, 37, 56] { losing.press_at(x, "p") }
  expect losing.run_to("08:00").contains("Brutus, Queenie and Otto had too little room.")
  check_report_fits(losing)
}

test "flakes are drawn just where they are, unless a rock or a leaf hides them" {
  var game = Game.new()
  for x in [0, 14, 53] { game.press_at(x, "f") }
  for _ in 0..16 {
    cells = game.wait(10).cells()
    tank = game.app.tank
    for spot, glyph in cells {
      has_flake = tank.food.sinking.any(flake => flake.spot() == spot)
      expect (glyph == '*') == (has_flake and tank.scape.cell(spot) == :water)
    }
  }
}

test "loaches whose plant is pulled up cower in the nearer corner" {
  var game = paused_at(53)
  loaches = [Who.noodle, :moss]
  expect game.run_for(120).contains("10:00")
  expect loaches.all(who => game.app.tank.of(who).spot.x == 53)

  expect game.press("p").contains("plant 6") and game.run_for(120).contains("12:00")
  for who in loaches {
    loach = game.app.tank.of(who)
    expect loach.activity == :cowering and loach.spot.x == 77
  }
}

test "the morning report gives the causes of the chases, and ends with a tip" {
  var game = paused_at(40)
  screen = game.run_to("08:00")
  report = news.morning_report(game.app.tank)
  expect report.all(line => screen.contains(line))
  expect report == [
    "Day 1 was troubled.",
    "There were 19 chases: 8 rival, 6 tetra, 2 loach, 3 temper.",
    "10 fish went hungry.",
    "Queenie had too little room.",
    "Screen Brutus's water from the other cichlids.",
  ]
}

test "with the caves turned apart, the report blames the tetras in Queenie's water" {
  var game = caves_turned_apart()
  screen = game.run_to("08:00")
  expect screen.contains("There were 11 chases: 5 rival, 6 tetra.")
  expect screen.contains("Roof over Queenie's water, to keep it below the tetras.")
}

test "the tip names Brutus when he and Queenie have chased as many tetras" {
  var game = caves_turned_apart()
  game.press_at(21, "p")
  screen = game.run_to("08:00")
  expect screen.contains("There were 11 chases: 2 rival, 9 tetra.")
  expect screen.contains("Roof over Brutus's water, to keep it below the tetras.")

  of_tetras = game.app.tank.pecking.meetings.filter(meeting => meeting.cause == :tetra)
  for who in [Who.brutus, :queenie] {
    expect of_tetras.count(chase => chase.challenger == who) == 4
  }
}

test "on a small screen the report moves up to show its tip, but never covers the hand" {
  var game = paused_at(40)
  _ = game.run_to("08:00")
  for height in 6..=13 {
    game.session.resize((80, height))
    screen = game.screen()
    expect screen.contains("▼") and screen.contains("from the other cichlids.") == (height >= 11)
  }
}

test "the advice says who has taken a cramped cichlid's water" {
  var game = paused_at(40)
  expect game.run_to("12:30").status() == "Queenie has lost water to Brutus. Turn or move a cave."
}

test "the key line and the help have w, and fit 80 by 24" {
  var game = Game.new()
  expect game.screen().key_line()
    == "Space rock  t turn  p plant 5  f feed 8  o claims  w map  d diary  ? help q quit"

  help = game.press("?")
  expect ["Peace in the Fish Tank", "w  show the trouble map", "q  quit", "Press Space"].all(
    text => help.contains(text)
  )
  expect not help.contains("…")
}

test "a cichlid that's shut out loses its cave in the next minute, and u gives it back" {
  var game = about_to_shut_otto_out()
  _ = game.press(" ")
  outside = Spot { x: 62, y: 10 }
  expect game.app.tank.of(:otto).spot == outside and game.app.tank.home_of(:otto)?.room == 43

  expect game.run_for(1).belly(:otto).has('!')
  expect game.app.tank.home_of(:otto) is none
  expect game.run_for(29).contains("11:00") and game.app.tank.of(:otto).spot != outside
  expect game.press("3").contains("Now prowling")

  _ = game.press("du")
  expect game.app.held?.shape == :slab and game.app.tank.home_of(:otto)?.room == 30
}

test "the advice says when a cichlid can get to none of the free caves" {
  var game = paused_at(14)
  game.move_rock(14, 72)
  expect game.screen().status() == "Brutus is looking for a cave."
  expect game.run_to("09:55").status()
    == "Brutus can't get to a cave. Move or turn a rock to open the way."

  // Turned, the cave is open. Lifted, it isn't in the tank.
  _ = game.press(each("t", " "))
  expect news.advice(game.app.tank) == "Brutus is looking for a cave."
}

test "a cichlid whose cave is blocked while it spars swims each time that it flees" {
  var game = paused_at(1)
  _ = game.run_to("10:30")
  ring = Spot { x: 32, y: 13 }
  expect game.app.tank.of(:queenie).spot == ring
  expect game.app.tank.of(:queenie).activity == :sparring
  game.move_rock(1, 37)
  expect game.run_for(1).contains("10:31") and game.app.tank.home_of(:queenie) is none
  expect game.run_for(5).contains("10:36") and game.app.tank.of(:queenie).activity == :sparring
  expect game.run_for(1).contains("10:37") and game.app.tank.of(:queenie).activity == :fleeing
  expect game.run_for(8).contains("10:45") and game.app.tank.of(:queenie).spot != ring

  // The cells that she's seen in while she flees, by when each chase began.
  var tank = copy game.app.tank, flights = Map<Int, Set<Spot>>()
  while clock_time(tank.now) != "22:50" {
    was_at = tank.of(:queenie).spot
    tank.tick()
    queenie = tank.of(:queenie)
    if queenie.activity == :fleeing and queenie.quarrel is some(quarrel) {
      flights.get_or_insert(quarrel.chase_at, Set()).extend([was_at, queenie.spot])
    }
  }

  expect flights.size > 1 and flights.all((_, cells) => cells.size > 1)
}

test "tetras that are cut off from Pip roam, and rejoin him when the way opens" {
  game = pip_walled_in()
  var tank = copy game.app.tank, seen_in = Who.all.map(_ => Set<Spot>())
  expect Who.all.filter(who => tank.scape.has_way(tank.of(who).spot, tank.of(:pip).spot))
    == [Who.otto, :pip, :fizz, :noodle, :moss]
  while clock_time(tank.now) != "22:00" {
    tank.tick()
    expect tank.home_of(:otto)?.room == 43
    if clock_time(tank.now) < "15:00" { continue }

    for at, one in tank.fish { _ = seen_in[at].add(one.spot) }
  }

  for who in [Who.dot, :zip, :blip] { expect seen_in[Int(who)].size >= 10 }
  expect seen_in[Int(Who.pip)].size > 1

  _ = tank.lift(51)
  var strays: List<Who> = [:dot, :zip, :blip]
  for _ in 0..200 {
    tank.tick()
    strays.retain(who => not tank.of(who).spot.is_within(6, tank.of(:pip).spot))
  }

  expect strays.is_empty()
}

test "the advice says when the loaches have no plant" {
  var game = caves_turned_apart()
  game.press_at(53, "p")
  expect game.run_to("09:55").status() == "The loaches have no plant to hide in."
}

// It's 13:20, and the slab has just roofed over the water where Pip was feeding.
fn pip_walled_in() -> Game {
  var game = paused_at(62)
  game.move_rock(62, 60)
  game.press_at(28, " ")
  _ = game.run_to("12:00")
  game.press_at(56, "f")
  _ = game.run_to("13:20")
  game.press_at(51, " ")
  game
}

test "a tetra that's cut off from Pip doesn't take the school with it when it flees" {
  var game = pip_walled_in()
  waypoint = Spot { x: 55, y: 12 }
  _ = game.run_to("17:10")
  expect game.app.tank.of(:pip).waypoint == waypoint

  expect game.run_for(1).contains("Brutus spots Zip, who backs down and flees.")
  tank = game.app.tank
  expect tank.pecking.meetings.last()?.at == tank.now
  expect not tank.scape.has_way(tank.of(:zip).spot, tank.of(:pip).spot)
  expect tank.of(:pip).waypoint == waypoint
}
