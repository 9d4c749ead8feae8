// ## A day's star
import ./daylight { ticks_per_day }
import ./game { Game }
import ./news
import ./pecking { stage_challenge }
import ./screen { Screen }

// The last minute of the first day, in which the cichlids have room and nobody has eaten or met.
fn quiet_evening() -> Tank {
  var tank = Tank.new(Scape.bare(), 1)
  for (owner, x) in [(Who.brutus, 4), (:queenie, 30), (:otto, 56)] {
    tank.set_down(Stone { shape: :cave }, x) catch _ { panic("there's room") }
    give_cave(edit tank, owner, tank.scape.rocks[tank.homes.size])
  }

  tank.now = ticks_per_day - 1
  for edit one in tank.fish { one.truce_until = 10 * ticks_per_day }
  tank
}

// Gives each cichlid three flakes and the others two, but leaves one fish a flake short if asked.
fn Tank.serve_everyone(edit self, but: Who? = none) {
  for who in Who.all {
    for _ in Int(who == but)..if who.kind == :cichlid { 3 } else { 2 } {
      @food.drop(0)
      @food.eat(0, who, @now)
    }
  }
}

fn Tank.stage_chases(edit self, chases: Int) {
  for _ in 0..chases {
    _ = stage_challenge(edit @pecking, :otto, :pip, edit @rng, at: @now)
  }
}

test "a day with five chases earns a star, and one with six doesn't" {
  (chases, stars) = each((0, 1), (5, 1), (6, 0))
  var tank = quiet_evening()
  tank.serve_everyone()
  tank.stage_chases(chases)
  tank.tick()
  expect tank.peaceful_days == stars and tank.pecking.meetings.size == chases
  expect tank.yesterday
    == Verdict { day: 1, chases: tank.pecking.meetings, hungry: [], restless: [] }
}

test "a day earns no star if any one fish is a flake short" {
  who = each(Who.all)
  var tank = quiet_evening()
  tank.serve_everyone(but: who)
  tank.tick()
  expect tank.peaceful_days == 0
  expect tank.yesterday == Verdict { day: 1, chases: [], hungry: [who], restless: [] }
}

test "a day earns no star if it ends with a cichlid that's homeless or cramped" {
  var tank = quiet_evening()
  tank.serve_everyone()
  if each(false, true) { _ = tank.lift(56) } else { tank.set_down(Stone { shape: :pillar }, 62) }
  tank.tick()
  expect tank.peaceful_days == 0
  expect tank.yesterday == Verdict { day: 1, chases: [], hungry: [], restless: [:otto] }
}

test "the first minute of a day counts toward that day, and the last toward no later one" {
  var tank = quiet_evening()
  tank.serve_everyone()
  tank.stage_chases(5)
  tank.tick()
  expect tank.today() == Verdict { day: 2, chases: [], hungry: copy Who.all, restless: [] }

  tank.serve_everyone()
  tank.stage_chases(5)
  run(edit tank, ticks_per_day)
  expect tank.peaceful_days == 2 and tank.yesterday?.chases.size == 5
}

// ## Winning

// Feeds the school, then each cave, and then the loaches in the evening.
fn keep_for_a_day(edit tank: Tank) {
  for time in 0..900 {
    if time is 100 | 200 | 300 { tank.feed(tank.of(:pip).spot.x) }
    if time == 400 {
      for home in copy tank.homes {
        tank.feed(home.cave.mouth().x + if home.cave.stone.is_turned { -2 } else { 2 })
      }
    }

    if time == 620 { tank.feed(tank.of(:moss).spot.x) }
    if time == 720 { tank.feed(tank.of(:noodle).spot.x) }
    tank.tick()
  }
}

test "with screened caves and careful feeding the game can be won, and neglect ends the peace" {
  set_time_limit(120s)
  var scape = Scape.bare()
  for (stone, x) in [
    (Stone { shape: :cave, is_turned: true }, 12),
    (Stone { shape: :cave }, 43),
    (Stone { shape: :cave }, 67),
    (Stone { shape: :pillar }, 56),
    (Stone { shape: :slab }, 9),
    (Stone { shape: :boulder }, 70),
  ] {
    scape.set_down(stone, x)
  }

  for x in [18, 28, 46, 56, 68] { scape.plant_or_pull(x) }

  // Luck plays a part, so it's enough that most seeds win in time.
  var wins = 0
  for seed in 1..=20 {
    var tank = Tank.new(scape, u64(seed))
    while tank.peaceful_days < days_to_win and tank.today().day <= 12 { keep_for_a_day(edit tank) }
    if tank.peaceful_days < days_to_win { continue }

    wins += 1
    expect news.morning_report(tank)[0] == "★ There is peace in the fish tank ★"

    run(edit tank, 900)
    expect tank.peaceful_days == 0
  }

  expect wins >= 14
}

test "the same feeding never brings peace to the starting arrangement" {
  set_time_limit(120s)
  var tank = Tank.new(Scape.starting(), 1)
  for _ in 0..4 {
    keep_for_a_day(edit tank)
    expect tank.peaceful_days == 0
  }
}

test "a player can win from the starting tank with the keys alone" {
  set_time_limit(120s)
  var game = Game.new(seed: each(1, 2, 3)), mornings = List<Screen>()
  game.rearrange()
  expect game.app.tank.scape.rocks.size == 7
  while game.app.tank.peaceful_days < 3 and mornings.size < 12 {
    mornings.push(game.keep_for_a_day())
  }

  [first, second, third] = mornings.last_items(3) else panic("peace takes three days")
  expect first.contains("★☆☆") and first.contains("2 more like that, and the peace will hold.")
  expect second.contains("★★☆") and second.contains("Day {mornings.size - 1} was peaceful.")
  expect third.contains("★★★") and third.contains("There is peace in the fish tank")
}
