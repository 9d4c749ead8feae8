import ./daylight { bright_ticks, clock_time, ticks_per_day }

// ## Setups for the tests of the tank's parts, and of other modules

pub fn run(edit tank: Tank, ticks: Int) {
  for _ in 0..ticks { tank.tick() }
}

fn run_to(edit tank: Tank, time: Str) {
  while clock_time(tank.now) != time { tank.tick() }
}

pub fn put_fish(edit tank: Tank, who: Who, spot: Spot) { tank.fish[Int(who)].spot = spot }

pub fn give_cave(edit tank: Tank, owner: Who, cave: Rock) { tank.move_in(owner, cave) }

// The left column and top row of each cichlid's cave, from the biggest fish to the smallest.
pub fn addresses(tank: Tank) -> List<(Int, Int)?> {
  [Who.brutus, :queenie, :otto].map(
    who => tank.home_of(who).map(home => (Int(home.cave.left), Int(home.cave.top)))
  )
}

// A tank in which each cichlid has had time to move in.
pub fn tank_with_homes(seed: u64) -> Tank {
  var tank = Tank.new(Scape.starting(), seed)
  run(edit tank, 200)
  tank
}

// Otto has a cave that opens to the right at column 14. The others are in the far corner.
fn otto_and(visitor: Who, spot: Spot) -> Tank {
  var tank = Tank.new(Scape.bare(), 1)
  tank.set_down(Stone { shape: :cave }, 10) catch _ { panic("there's room") }
  give_cave(edit tank, :otto, tank.scape.rocks[0])
  tank.now = 200
  for edit one in tank.fish { one.spot = Spot { x: 79, y: 0 } }
  put_fish(edit tank, :otto, Spot { x: 16, y: 15 })
  put_fish(edit tank, visitor, spot)
  tank
}

// Otto is outside his cave, and the visitor is in its hollow.
pub fn otto_with_guest(visitor: Who) -> Tank {
  var tank = otto_and(visitor, Spot { x: 13, y: 14 })
  put_fish(edit tank, :otto, Spot { x: 30, y: 15 })
  tank
}

// The fewest steps to the goal from each cell that has a way there, apart from the program's
// search.
fn steps_to(scape: Scape, goal: Spot) -> Map<Spot, Int> {
  var steps = Map<Spot, Int>(), queue = Deque<(Spot, Int)>()
  steps[goal] = 0
  queue.push_back((goal, 0))
  while queue.pop_front() is some((here, taken)) {
    for x in here.x - 1..=here.x + 1 {
      for y in here.y - 1..=here.y + 1 {
        next = spot_at(x, y) else continue
        passed = [next, Spot { x: here.x, y: next.y }, Spot { x: next.x, y: here.y }]
        if steps.has(next) or passed.any(spot => scape.cell(spot) == :rock) { continue }

        steps[next] = taken + 1
        queue.push_back((next, taken + 1))
      }
    }
  }

  steps
}

// The tank with the rock at this column turned and set down at random, unless that's refused.
fn Tank.with_rock_moved(self, from: Column, edit rng: random.Rng) -> Tank? {
  var moved = copy self
  var stone = moved.lift(from) catch _ { return none }
  stone.is_turned = rng.below(2) == 0
  moved.set_down(stone, rng.below(columns)) catch _ { return none }
  moved
}

// ## Plants and rocks

test "plants grow only while the lights are bright" {
  var tank = Tank.new(Scape.bare(), 1)
  tank.plant_or_pull(10)
  run(edit tank, 50)
  expect tank.scape.plants[0].height == 4

  run(edit tank, bright_ticks - 50)
  tank.plant_or_pull(20)
  run(edit tank, 299)
  expect tank.scape.plants.map(plant => Int(plant.height)) == [9, 2]
}

test "a fish rises clear of a rock that's set down on it" {
  var tank = Tank.new(Scape.bare(), 1)
  put_fish(edit tank, :moss, Spot { x: 10, y: 15 })
  tank.set_down(Stone { shape: :pillar }, 10)
  expect tank.of(:moss).spot == Spot { x: 10, y: 9 }
}

test "a fish in a cave that's turned rises clear of the wall" {
  var tank = Tank.new(Scape.bare(), 1)
  tank.set_down(Stone { shape: :cave }, 14)
  put_fish(edit tank, :otto, Spot { x: 17, y: 14 })
  tank.turn(14)
  expect tank.of(:otto).spot == Spot { x: 17, y: 11 }
}

// ## Recorded games

fn has_walled_off_water(scape: Scape) -> Bool {
  open = steps_to(scape, Spot { x: 0, y: 0 })
  all_spots().any(spot => scape.cell(spot) != :rock and not open.has(spot))
}

// Moves a rock at random, unless that would wall off water or bury a fish's waypoint.
fn Tank.move_a_rock_harmlessly(edit self, edit player: random.Rng) {
  moved = @with_rock_moved(player.below(columns), edit player) else return
  buries_waypoint = moved.fish.any(one => moved.scape.cell(one.waypoint) == :rock)
  if not buries_waypoint and not has_walled_off_water(moved.scape) { self = moved }
}

// A day's chases and meals, and a hash of where each fish was in each minute.
fn day_in_open_water(seed: u64) -> (Int, Int, Int) {
  var tank = Tank.new(Scape.starting(), seed), player = random.new(~seed), hash = 0
  while tank.now < ticks_per_day {
    if tank.now % 30 == 0 { tank.move_a_rock_harmlessly(edit player) }
    if tank.now % 120 == 0 {
      tank.feed(player.below(columns)) catch _ { panic("there are eight") }
    }

    tank.tick()
    for one in tank.fish { hash = (hash * 1283 + one.spot.index()) % 1_000_000_007 }
  }

  (tank.pecking.meetings.size, tank.food.meals.size, hash)
}

// These were recorded from the program. No rule about walled-off water may change them.
test day_in_open_water {
  1 => (18, 30, 794013506)
  2 => (18, 35, 229420304)
  3 => (12, 30, 783553150)
  4 => (16, 34, 524212402)
  5 => (14, 36, 451959292)
  6 => (14, 34, 287939677)
}
