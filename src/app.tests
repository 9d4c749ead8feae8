// Checks taking back against a model that remembers each move, and undoes it by that move's own
// rule.
import random
import ./scape { Plant }

// A cave is known by its left column and top row.
type Caves = Map<Who, (Int, Int)>

type Done =
  | lifted(Rock)
  | set_down(Rock)
  | turned(Rock)
  | turned_in_hand
  | pulled(Plant)
  | planted(Column)

// Makes the move at this column, and says what it did to a rock or a plant.
fn App.play(edit self, move: Move, x: Column) -> Done? {
  @move_hand(x - @hand)
  before = copy self
  @use_hand(move, columns)
  if not @notice.is_empty() { return none }

  below = before.tank.scape.rocks.filter(rock => rock.spans(x)).min_by(rock => rock.top)
  match move {
    :feed => none
    :turn if before.held is not none => :turned_in_hand
    :turn => :turned(below else panic("nothing was turned"))
    :lift_or_set_down if before.ghost() is some(rock) => :set_down(rock)
    :lift_or_set_down => :lifted(below else panic("nothing was lifted"))
    :plant_or_pull => {
      pulled = before.tank.scape.plants.first_where(plant => not @tank.scape.plants.has(plant))
      if pulled is some(plant) { :pulled(plant) } else { :planted(x) }
    }
  }
}

// Rocks are moved most, and often where the caves began, so that some of those change owners.
fn App.play_at_random(edit self, edit rng: random.Rng) -> Done? {
  move = if rng.below(2) == 0 { Move.lift_or_set_down } else { Move.all[rng.below(Move.all.size)] }
  @play(move, if rng.below(2) == 0 { [14, 43, 62][rng.below(3)] } else { rng.below(columns) })
}

// All that taking back may change, in no order.
type Things { rocks: Set<Rock>, plants: Set<Plant>, held: Stone?, caves: Caves }

fn App.things(self) -> Things {
  Things {
    rocks: Set.of(@tank.scape.rocks),
    plants: Set.of(@tank.scape.plants),
    held: @held,
    caves: Map.of(@tank.homes, home => (home.owner, (Int(home.cave.left), Int(home.cave.top)))),
  }
}

fn Things.undo(edit self, done: Done, had: Caves) {
  match done {
    :lifted(rock) => {
      _ = @rocks.add(rock)
      @held = none
    }
    :set_down(rock) => {
      @rocks.retain(other => other != rock)
      @held = rock.stone
      @caves.retain((_, place) => place != (rock.left, rock.top))
    }
    :turned(rock) => {
      @rocks.retain(other => not other.is_at_place_of(rock))
      _ = @rocks.add(rock)
    }
    :turned_in_hand => if edit @held is some(stone) { stone.turn() }
    :pulled(plant) => _ = @plants.add(plant)
    :planted(x) => @plants.retain(plant => plant.root != x)
  }

  for who, place in had {
    if not @caves.has(who) and not @caves.values().has(place) { @caves[who] = place }
  }
}

fn check_time_stays(before: Tank, after: Tank) {
  expect (after.now, after.pinches_left) == (before.now, before.pinches_left)
  expect after.food == before.food and after.pecking == before.pecking
  for at, one in after.fish {
    var was = before.fish[at]
    while after.scape.cell(was.spot) == :rock { was.spot.y -= 1 }
    expect one == was
  }
}

test "taking back undoes just the last move, however much time has passed" {
  set_time_limit(120s)
  seed = u64(each(0..24))
  var app = App.new(seed), rng = random.new(~seed), last: (Done, Caves)? = none
  while app.tank.now < 1200 {
    for _ in 0..rng.below(5) {
      had = app.things().caves
      if app.play_at_random(edit rng) is some(done) { last = (done, had) }
    }

    for _ in 0..[0, 5, 120][rng.below(3)] { app.beat() }
    before = copy app
    var expected = app.things()
    if last is some((done, had)) { expected.undo(done, had) }

    app.take_back(columns)
    expect app.things() == expected and app.hand == before.hand
    expect app.notice.text
      == if last is none { "There's nothing to take back." } else { "Taken back." }
    check_time_stays(before.tank, app.tank)
    last = none
  }
}

test "a move that's taken back at once leaves everything but the fish as it was" {
  set_time_limit(120s)
  seed = u64(each(0..6))
  var app = App.new(seed), rng = random.new(~seed)
  for _ in 0..200 {
    for _ in 0..rng.below(6) { app.beat() }
    before = copy app
    _ = app.play_at_random(edit rng) else continue

    var undone = copy app
    undone.take_back(columns)
    expect undone.tank.layout() == before.tank.layout() and undone.held == before.held
  }
}
