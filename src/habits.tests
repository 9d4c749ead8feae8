// ## Tetras
import ./daylight { bright_ticks, clock_time, ticks_per_day }
import ./game { paused_at, pip_walled_in }
import ./route { next_step }

test "tetras that aren't chased gather into a school, which moves about" {
  var tank = Tank.new(Scape.starting(), each(1, 2, 3)), visited = Set<Int>()
  for edit one in tank.fish { one.truce_until = 1000 }
  run(edit tank, 100)
  for _ in 0..40 {
    run(edit tank, 10)
    center = tank.of(:pip).spot
    _ = visited.add(center.x)
    expect tank.fish.all(one => one.who.kind != :tetra or one.spot.is_within(14, center))
  }

  expect visited.size > 10
}

test "tetras that are cut off from Pip roam, and rejoin him when the way opens" {
  game = pip_walled_in()
  var tank = copy game.app.tank, seen_in = Who.all.map(_ => Set<Spot>())
  expect Who.all.filter(who => tank.scape.has_way(tank.of(who).spot, tank.of(:pip).spot))
    == [Who.otto, :pip, :fizz, :noodle, :moss]
  while clock_time(tank.now) != "22:00" {
    tank.tick()
    expect tank.home_of(:otto)?.room == 43
    if clock_time(tank.now) < "15:00" { continue }

    for at, one in tank.fish { _ = seen_in[at].add(one.spot) }
  }

  for who in [Who.dot, :zip, :blip] { expect seen_in[Int(who)].size >= 10 }
  expect seen_in[Int(Who.pip)].size > 1

  _ = tank.lift(51)
  var strays: List<Who> = [:dot, :zip, :blip]
  for _ in 0..200 {
    tank.tick()
    strays.retain(who => not tank.of(who).spot.is_within(6, tank.of(:pip).spot))
  }

  expect strays.is_empty()
}

// ## Loaches

test "a loach that sees a cichlid goes back into hiding, or cowers if it has no cover" {
  var tank = Tank.new(Scape.bare(), 1)
  tank.now = bright_ticks
  put_fish(edit tank, :moss, Spot { x: 30, y: 15 })
  expect tank.decide(:moss).activity == :foraging

  put_fish(edit tank, :otto, Spot { x: 40, y: 15 })
  expect tank.decide(:moss).activity == :cowering
  tank.plant_or_pull(20)
  expect tank.decide(:moss) == Plan { activity: :hiding, goal: Spot { x: 20, y: 14 } }
}

test "a loach stays wary for 50 minutes after it sees a cichlid, or until a worse fright is over" {
  (frightened_for, wary_for) = each((0, 50), (90, 90))
  var tank = Tank.new(Scape.bare(), 1)
  tank.now = bright_ticks
  put_fish(edit tank, :moss, Spot { x: 30, y: 15 })
  tank.fish[Int(Who.moss)].frighten(tank.now + frightened_for)
  put_fish(edit tank, :otto, Spot { x: 40, y: 15 })
  _ = tank.decide(:moss)

  put_fish(edit tank, :otto, Spot { x: 79, y: 0 })
  tank.now += wary_for - 1
  expect tank.decide(:moss).activity == :cowering and not tank.has_appetite(:moss)
  tank.now += 1
  expect tank.decide(:moss).activity == :foraging and tank.has_appetite(:moss)
}

test "a loach finds cover when the way to each plant leads nearer to the other" {
  var tank = Tank.new(Scape.starting(), 1)
  for (from, to) in [(43, 25), (78, 12)] { tank.set_down(tank.lift(from), to) }
  for x in [29, 8] { tank.plant_or_pull(x) }
  put_fish(edit tank, :moss, Spot { x: 14, y: 7 })
  run(edit tank, 110)
  expect tank.scape.cell(tank.of(:moss).spot) == :leaf
}

test "a loach with no plant makes for the corner that's fewest steps away" {
  (x, corner) = each((39, 2), (40, 77))
  var tank = Tank.new(Scape.bare(), 1)
  put_fish(edit tank, :noodle, Spot { x, y: 15 })
  expect tank.decide(:noodle) == Plan { activity: :cowering, goal: Spot { x: corner, y: 15 } }
}

test "a loach passes over a nearer corner that's a longer swim" {
  var tank = Tank.new(Scape.bare(), 1)
  tank.set_down(Stone { shape: :cave }, 39)
  put_fish(edit tank, :noodle, Spot { x: 38, y: 14 })
  expect tank.decide(:noodle).goal.x == 77
}

test "loaches whose plant is pulled up cower in the nearer corner" {
  var game = paused_at(53)
  loaches = [Who.noodle, :moss]
  expect game.run_for(120).contains("10:00")
  expect loaches.all(who => game.app.tank.of(who).spot.x == 53)

  expect game.press("p").contains("plant 6") and game.run_for(120).contains("12:00")
  for who in loaches {
    loach = game.app.tank.of(who)
    expect loach.activity == :cowering and loach.spot.x == 77
  }
}

test "a loach that's walled in cowers where it is" {
  var tank = Tank.new(Scape.bare(), 1)
  tank.plant_or_pull(60)
  put_fish(edit tank, :moss, Spot { x: 77, y: 15 })
  tank.set_down(Stone { shape: :cave }, 79)
  expect tank.decide(:moss) == Plan { activity: :cowering, goal: Spot { x: 77, y: 14 } }
}

test "a walled-in loach forages in the water that it has" {
  var tank = Tank.new(Scape.bare(), 1), cells = Set<Spot>()
  tank.now = bright_ticks
  put_fish(edit tank, :moss, Spot { x: 77, y: 15 })
  tank.set_down(Stone { shape: :cave }, 79)
  for _ in 0..100 {
    tank.tick()
    _ = cells.add(tank.of(:moss).spot)
    expect tank.of(:moss).activity == :foraging
  }

  expect cells.size > 1
}

// ## Every fish has a way to its goal

// The starting tank with its rocks piled up at random, and up to six plants.
fn jumbled_tank(edit rng: random.Rng) -> Tank {
  var tank = Tank.new(Scape.starting(), 1)
  for _ in 0..40 {
    tank = tank.with_rock_moved(rng.below(columns), edit rng) else continue
  }

  tank.plant_or_pull(53)
  for _ in 0..rng.below(7) { tank.plant_or_pull(rng.below(columns)) }
  tank
}

fn Tank.walled_in(self) -> List<Who> {
  Who.all.filter(who => not @can_reach(who, Spot { x: 0, y: 0 }))
}

fn Tank.walled_off_water(self) -> List<Spot> {
  all_spots()
    .filter(spot => @scape.cell(spot) != :rock and not @scape.has_way(spot, Spot { x: 0, y: 0 }))
}

// Tries a rock in several places, and leaves it in the one that walls off most water. Tetras are
// seldom that low, so any fish may be moved in, as if it had been caught there.
fn Tank.move_a_rock_spitefully(edit self, edit player: random.Rng) {
  from = player.below(columns)
  tries = List.filled_by(8, _ => @with_rock_moved(from, edit player)).filter_map(tried => tried)
  if tries.max_by(tried => tried.walled_off_water().size) is some(worst) { self = copy worst }
  if player.choice(@walled_off_water()) is some(spot) {
    @fish[player.below(@fish.size)].spot = spot
  }
}

test "a fish goes elsewhere at once if a rock is set down on its waypoint" {
  who = each(Who.otto, Who.pip, Who.moss)
  var tank = Tank.new(Scape.bare(), 1)
  tank.now = bright_ticks
  start = Spot { x: 10, y: 15 }
  put_fish(edit tank, who, start)
  tank.head_for(who, Spot { x: 70, y: 15 })
  tank.set_down(Stone { shape: :pillar }, 70)
  run(edit tank, 5)
  expect tank.of(who).spot != start
}

test "a fish that has only one cell stays in it" {
  who = each(Who.otto, Who.pip, Who.zip, Who.moss)
  var tank = Tank.new(Scape.bare(), 1)
  for (shape, x) in [(rock.Shape.slab, 6), (:boulder, 15), (:pillar, 9), (:boulder, 14)] {
    tank.set_down(Stone { shape }, x)
  }

  gap = Spot { x: 11, y: 13 }
  expect steps_to(tank.scape, gap).size == 1 and tank.scape.cell(gap) == :water
  put_fish(edit tank, who, gap)
  run(edit tank, ticks_per_day)
  expect tank.of(who).spot == gap
}

test "there's a way between two cells just when a search finds one, and a fish then has a step" {
  set_time_limit(120s)
  var rng = random.new(1), walled_off = 0
  for _ in 0..40 {
    scape = jumbled_tank(edit rng).scape
    var unvisited = all_spots().filter(spot => scape.cell(spot) != :rock)
    while rng.choice(unvisited) is some(from) {
      steps = steps_to(scape, from)
      expect all_spots().all(to => scape.has_way(from, to) == steps.has(to))
      for to in steps.keys()[1..].last_items(3) { expect next_step(scape, from, to) is not none }
      walled_off += Int(not steps.has(Spot { x: 0, y: 0 }))
      unvisited.retain(spot => not steps.has(spot))
    }
  }

  expect walled_off >= 10
}

test "wherever a fish seeks a cave or cover from, it has less far to go after a step" {
  set_time_limit(120s)
  var rng = random.new(u64(each(0..12)))
  var tank = jumbled_tank(edit rng)
  var charts = Map<Spot, Map<Spot, Int>>()
  var trips = Map<Spot, (Spot, Int)>()
  who = each(Who.moss, Who.otto)
  for here in steps_to(tank.scape, Spot { x: 0, y: 0 }).keys() {
    var placed = copy tank
    placed.fish[Int(who)].spot = here
    plan = placed.decide(who)
    goal = if placed.home_of(who) is none { plan.goal } else { here }
    steps = charts.get_or_insert_by(goal, () => steps_to(tank.scape, goal)).get(here)
    trips[here] = (goal, steps else panic("it can't get to its goal"))
  }

  for here, (goal, steps) in trips {
    if here == goal { continue }

    next = next_step(tank.scape, here, goal) else panic("it stopped short")
    expect trips.get(next) is some((_, steps_after)) and steps_after < steps
  }
}

test "however the rocks are moved, every fish has a way to where it's going, and swims" {
  set_time_limit(120s)
  var was_walled_in = Set<Who>()
  for seed in 0..12 {
    var tank = Tank.new(Scape.starting(), u64(seed)), player = random.new(~u64(seed))
    var still_for = Who.all.map(_ => 0)
    while tank.now < 2 * ticks_per_day {
      if player.below(if tank.walled_in().is_empty() { 15 } else { 100 }) == 0 {
        tank.move_a_rock_spitefully(edit player)
      }

      spots = tank.fish.map(one => one.spot)
      tank.tick()
      was_walled_in.extend(tank.walled_in())
      var asked = copy tank
      for at, one in tank.fish {
        may_rest = one.activity is :hiding | :cowering | :patrolling
        still_for[at] = if one.spot != spots[at] { 0 } else { still_for[at] + Int(not may_rest) }
        expect still_for[at] < 180
        if tank.now % 10 != 0 { continue }

        goal = asked.decide(one.who).goal
        expect one.spot == goal or next_step(tank.scape, one.spot, goal) is not none
      }
    }
  }

  expect was_walled_in.size == Who.all.size
}
