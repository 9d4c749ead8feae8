import ./pecking { Meeting, fight }
import ./rock { Stone }
import ./scape { Scape }
import ./tank { run }

test "the advice moves on as each trouble is put right" {
  var tank = Tank.new(Scape.starting(), 1)
  expect advice(tank) == "Brutus is looking for a cave."

  run(edit tank, 110)
  expect advice(tank).ends_with("can see each other from their caves.")
  tank.plant_or_pull(20)
  tank.plant_or_pull(28)
  run(edit tank, 200)
  expect advice(tank).starts_with("Brutus is cramped")
  tank.plant_or_pull(20)
  expect advice(tank) == "Still hungry: 8 fish."
}

test "a neglected tank is troubled, and the report goes after the morning" {
  var tank = Tank.new(Scape.starting(), 1)
  run(edit tank, 899)
  chases = tank.pecking.meetings.size
  expect morning_report(tank).is_empty()

  run(edit tank, 1)
  expect morning_report(tank)[..3] == [
    "Day 1 was troubled.",
    "There were {chases} chases: 8 rival, 6 tetra, 2 loach, 3 temper.",
    "10 fish went hungry.",
  ]
  run(edit tank, report_ticks)
  expect morning_report(tank).is_empty()
}

// Feeds the school, then each cave, and then the loaches in the evening.
fn keep_for_a_day(edit tank: Tank) {
  for time in 0..900 {
    if time is 100 | 200 | 300 { tank.feed(tank.of(:pip).spot.x) }
    if time == 400 {
      for home in copy tank.homes {
        tank.feed(home.cave.mouth().x + if home.cave.stone.is_turned { -2 } else { 2 })
      }
    }

    if time == 620 { tank.feed(tank.of(:moss).spot.x) }
    if time == 720 { tank.feed(tank.of(:noodle).spot.x) }
    tank.tick()
  }
}

test "with screened caves and careful feeding the game can be won, and neglect ends the peace" {
  set_time_limit(120s)
  var scape = Scape.bare()
  for (stone, x) in [
    (Stone { shape: :cave, is_turned: true }, 12),
    (Stone { shape: :cave }, 43),
    (Stone { shape: :cave }, 67),
    (Stone { shape: :pillar }, 56),
    (Stone { shape: :slab }, 9),
    (Stone { shape: :boulder }, 70),
  ] {
    scape.set_down(stone, x)
  }

  for x in [18, 28, 46, 56, 68] { scape.plant_or_pull(x) }

  // Luck plays a part, so it's enough that most seeds win in time.
  var wins = 0
  for seed in 1..=20 {
    var tank = Tank.new(scape, u64(seed))
    while tank.peaceful_days < days_to_win and tank.today().day <= 12 { keep_for_a_day(edit tank) }
    if tank.peaceful_days < days_to_win { continue }

    wins += 1
    expect morning_report(tank)[0] == "★ There is peace in the fish tank ★"

    run(edit tank, 900)
    expect tank.peaceful_days == 0
  }

  expect wins >= 14
}

test "the same feeding never brings peace to the starting arrangement" {
  set_time_limit(120s)
  var tank = Tank.new(Scape.starting(), 1)
  for _ in 0..4 {
    keep_for_a_day(edit tank)
    expect tank.peaceful_days == 0
  }
}

// A day with no trouble but these chases. Each challenger lost, since it's challenges that count.
fn day_of_chases(challenges: [(Who, Cause, Int)]) -> Verdict {
  chases = challenges.flat_map(((challenger, cause, times)) => {
    List.filled(times, Meeting { ..fight(:moss, challenger), challenger, cause })
  })

  Verdict { day: 1, chases, hungry: [], restless: [] }
}

test "the report names each trouble, and nothing that was within the rules" {
  calm = day_of_chases([(:otto, :temper, 5)])
  expect troubles(day_of_chases([(:otto, :temper, 6)]))
    == ["There were 6 chases: 6 temper.", "Give Otto more room."]
  expect troubles(Verdict { ..calm, restless: [:otto] }) == ["Otto had too little room."]
  expect troubles(Verdict { ..calm, hungry: [:pip, :moss], restless: [:brutus, :queenie, :otto] })
    == ["Pip and Moss went hungry.", "Brutus, Queenie and Otto had too little room."]
}

test "the tip names the cichlid that made the most challenges with the commonest cause" {
  day = day_of_chases([(:otto, :loach, 3), (:brutus, :loach, 2), (:brutus, :rival, 4)])
  expect troubles(day)
    == ["There were 9 chases: 4 rival, 5 loach.", "Give the loaches cover far from Otto's water."]
}

test "in a tie, the tip is for the earlier cause and the bigger cichlid" {
  expect tip(day_of_chases([(:brutus, :tetra, 3), (:otto, :rival, 3)]))
    == "Screen Otto's water from the other cichlids."
  expect tip(day_of_chases([(:brutus, :temper, 4), (:otto, :tetra, 2), (:queenie, :tetra, 2)]))
    == "Roof over Queenie's water, to keep it below the tetras."
}

test "the news of a chase says who won it" {
  var tank = Tank.new(Scape.starting(), 1), kinds = Set<Bool>()
  for _ in 0..900 {
    tank.tick()
    meeting = tank.pecking.meetings.last() else continue
    if meeting.at != tank.now { continue }

    _ = kinds.add(meeting.was_fight)
    verb = if meeting.was_fight { "fights" } else { "spots" }
    expect latest_chase(tank) is some(line)
      and line.contains("{meeting.winner.title} {verb} {meeting.loser.title},")
  }

  expect kinds.size == 2
}
