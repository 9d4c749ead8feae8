// ## The status line
import ./cast { cichlids }
import ./game { Game, caves_turned_apart, paused_at }
import ./grid { columns }
import ./panels
import ./pecking { Meeting, fight }
import ./scape { Scape }
import ./tank { run }

test "the news of a chase says who won it" {
  var tank = Tank.new(Scape.starting(), 1), kinds = Set<Bool>()
  for _ in 0..900 {
    tank.tick()
    meeting = tank.pecking.meetings.last() else continue
    if meeting.at != tank.now { continue }

    _ = kinds.add(meeting.was_fight)
    verb = if meeting.was_fight { "fights" } else { "spots" }
    expect latest_chase(tank) is some(line)
      and line.contains("{meeting.winner.title} {verb} {meeting.loser.title},")
  }

  expect kinds.size == 2
}

test "the advice moves on as each trouble is put right" {
  var tank = Tank.new(Scape.starting(), 1)
  expect advice(tank) == "Brutus is looking for a cave."

  run(edit tank, 110)
  expect advice(tank).ends_with("can see each other from their caves.")
  tank.plant_or_pull(20)
  tank.plant_or_pull(28)
  run(edit tank, 200)
  expect advice(tank).starts_with("Brutus is cramped")
  tank.plant_or_pull(20)
  expect advice(tank) == "Still hungry: 8 fish."
}

test "the advice says when a cichlid can get to none of the free caves" {
  var game = paused_at(14)
  game.move_rock(14, 72)
  expect game.screen().status() == "Brutus is looking for a cave."
  expect game.run_to("09:55").status()
    == "Brutus can't get to a cave. Move or turn a rock to open the way."

  // Turned, the cave is open. Lifted, it isn't in the tank.
  _ = game.press(each("t", " "))
  expect advice(game.app.tank) == "Brutus is looking for a cave."
}

test "the advice says who has taken a cramped cichlid's water" {
  var game = paused_at(40)
  expect game.run_to("12:30").status() == "Queenie has lost water to Brutus. Turn or move a cave."
}

test "the advice says when the loaches have no plant" {
  var game = caves_turned_apart()
  game.press_at(53, "p")
  expect game.run_to("09:55").status() == "The loaches have no plant to hide in."
}

test "the evening advice says where loaches eat" {
  var game = caves_turned_apart()
  screen = game.run_to("18:00")
  expect screen.contains("18:00")
  expect screen.contains(
    "The lights are down. Loaches eat near their plant, in the bottom six rows."
  )
}

// ## What the morning report says

test "a neglected tank is troubled, and the report goes after the morning" {
  var tank = Tank.new(Scape.starting(), 1)
  run(edit tank, 899)
  chases = tank.pecking.meetings.size
  expect morning_report(tank).is_empty()

  run(edit tank, 1)
  expect morning_report(tank)[..3] == [
    "Day 1 was troubled.",
    "There were {chases} chases: 8 rival, 6 tetra, 2 loach, 3 temper.",
    "10 fish went hungry.",
  ]
  run(edit tank, report_ticks)
  expect morning_report(tank).is_empty()
}

// A day with no trouble but these chases. Each challenger lost, since it's challenges that count.
fn day_of_chases(challenges: [(Who, Cause, Int)]) -> Verdict {
  chases = challenges.flat_map(((challenger, cause, times)) => {
    List.filled(times, Meeting { ..fight(:moss, challenger), challenger, cause })
  })

  Verdict { day: 1, chases, hungry: [], restless: [] }
}

test "the report names each trouble, and nothing that was within the rules" {
  calm = day_of_chases([(:otto, :temper, 5)])
  expect troubles(day_of_chases([(:otto, :temper, 6)]))
    == ["There were 6 chases: 6 temper.", "Give Otto more room."]
  expect troubles(Verdict { ..calm, restless: [:otto] }) == ["Otto had too little room."]
  expect troubles(Verdict { ..calm, hungry: [:pip, :moss], restless: [:brutus, :queenie, :otto] })
    == ["Pip and Moss went hungry.", "Brutus, Queenie and Otto had too little room."]
}

test "the tip names the cichlid that made the most challenges with the commonest cause" {
  day = day_of_chases([(:otto, :loach, 3), (:brutus, :loach, 2), (:brutus, :rival, 4)])
  expect troubles(day)
    == ["There were 9 chases: 4 rival, 5 loach.", "Give the loaches cover far from Otto's water."]
}

test "in a tie, the tip is for the earlier cause and the bigger cichlid" {
  expect tip(day_of_chases([(:brutus, :tetra, 3), (:otto, :rival, 3)]))
    == "Screen Otto's water from the other cichlids."
  expect tip(day_of_chases([(:brutus, :temper, 4), (:otto, :tetra, 2), (:queenie, :tetra, 2)]))
    == "Roof over Queenie's water, to keep it below the tetras."
}

test "the screen counts the day's chases, and reports on them in the morning" {
  var game = paused_at(40)
  expect game.run_to("22:55").contains("Chases {game.app.tank.pecking.meetings.size}/5  ☆☆☆")
  expect game.run_to("08:00").contains("Day 1 was troubled.")
}

test "the morning report gives the causes of the chases, and ends with a tip" {
  var game = paused_at(40)
  screen = game.run_to("08:00")
  report = morning_report(game.app.tank)
  expect report.all(line => screen.contains(line))
  expect report == [
    "Day 1 was troubled.",
    "There were 19 chases: 8 rival, 6 tetra, 2 loach, 3 temper.",
    "10 fish went hungry.",
    "Queenie had too little room.",
    "Screen Brutus's water from the other cichlids.",
  ]
}

test "with the caves turned apart, the report blames the tetras in Queenie's water" {
  var game = caves_turned_apart()
  screen = game.run_to("08:00")
  expect screen.contains("There were 11 chases: 5 rival, 6 tetra.")
  expect screen.contains("Roof over Queenie's water, to keep it below the tetras.")
}

test "the tip names Brutus when he and Queenie have chased as many tetras" {
  var game = caves_turned_apart()
  game.press_at(21, "p")
  screen = game.run_to("08:00")
  expect screen.contains("There were 11 chases: 2 rival, 9 tetra.")
  expect screen.contains("Roof over Brutus's water, to keep it below the tetras.")

  of_tetras = game.app.tank.pecking.meetings.filter(meeting => meeting.cause == :tetra)
  for who in [Who.brutus, :queenie] {
    expect of_tetras.count(chase => chase.challenger == who) == 4
  }
}

// ## Fitting the report on the screen

// Every word of the report is on the screen, in order, however much of the tank is in view.
fn check_report_fits(game: Game) {
  for tank_width in 12..=columns by 4 {
    for (width, keys) in [(tank_width, ""), (tank_width + panels.diary_width, "1")] {
      var resized = game.fork((width, 24))
      var rest = resized.press(keys).text
      expect width < columns or not rest.contains("…")
      for word in morning_report(game.app.tank).join(" ").words() {
        expect rest.contains(word)
        rest = rest.cut_text(word).1 else panic("it was there")
      }
    }
  }
}

test "no morning's report is cut off, at any width" {
  set_time_limit(120s)
  var winning = Game.new(), losing = paused_at(40)
  winning.rearrange()
  while winning.app.tank.peaceful_days < 3 {
    _ = winning.keep_for_a_day()
    check_report_fits(winning)
  }

  for x in [20, 37, 56] { losing.press_at(x, "p") }
  expect losing.run_to("08:00").contains("Brutus, Queenie and Otto had too little room.")
  check_report_fits(losing)
}

test "beside a diary, the morning report still says how many days are left" {
  var game = Game.new()
  game.rearrange()
  while game.app.tank.peaceful_days == 0 { _ = game.keep_for_a_day() }
  screen = game.press("1")
  expect screen.contains("2 more like that") and screen.contains("hold.")
}

test "on a small screen the report moves up to show its tip, but never covers the hand" {
  var game = paused_at(40)
  _ = game.run_to("08:00")
  for height in 6..=13 {
    game.session.resize((80, height))
    screen = game.screen()
    expect screen.contains("▼") and screen.contains("from the other cichlids.") == (height >= 11)
  }
}
