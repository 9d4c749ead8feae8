import random
import ./daylight { clock_time }
import ./game { Game, eventful_game, paused_at }
import ./pecking { stage_challenge }
import ./place { Place, place_of }
import ./screen { number_before }

// ## The entries

test "a diary has its own fish's meals and meetings, newest first, with a sitting as one entry" {
  var food = Food.new(), pecking = Pecking.new(), rng = random.new(1)
  for (eater, at) in [(Who.pip, 10), (:otto, 11), (:pip, 54), (:pip, 55)] {
    food.drop(7)
    food.eat(0, eater, at)
  }

  _ = stage_challenge(edit pecking, :otto, :pip, edit rng, at: 30)

  expect entries(:pip, food, pecking).map(entry => (Int(entry.at), entry.event))
    == [(55, Event.ate(1)), (30, :retreated(:otto, false)), (10, :ate(2))]
  expect entries(:otto, food, pecking).map(entry => entry.event)
    == [Event.chased(:pip, false), :ate(1)]
  expect entries(:moss, food, pecking).is_empty()
}

test "flakes that are eaten in two parts of the tank aren't put down to one" {
  var food = Food.new()
  for (x, at) in [(28, 10), (44, 30)] {
    food.drop(x)
    food.eat(0, :pip, at)
  }

  expect entries(:pip, food, Pecking.new()).map(entry => (Int(entry.spot.x), entry.event))
    == [(44, Event.ate(1)), (28, :ate(1))]
}

test "a fish that's chased off as it bites has the retreat after the meal" {
  var food = Food.new(), pecking = Pecking.new(), rng = random.new(1)
  food.drop(7)
  food.eat(0, :pip, 30)
  _ = stage_challenge(edit pecking, :otto, :pip, edit rng, at: 30)
  expect entries(:pip, food, pecking).map(entry => entry.event)
    == [Event.retreated(:otto, false), :ate(1)]
}

// ## On the screen

test "d opens the nearest fish's diary, a digit or Tab turns to another, and Esc closes it" {
  var game = paused_at(62)
  expect game.press("d").contains("Otto's diary")
  expect game.press("0").contains("Moss's diary")
  expect game.press("\t").contains("Brutus's diary")
  expect not game.press("\x1b").contains("'s diary")
}

test "a diary shows favorite places and scrolls back through its entries" {
  var game = Game.new()
  _ = game.press("s")
  _ = game.wait(400)
  expect game.press("0").contains("% among the plants, right")

  newest = game.press("1")
  expect newest.contains("d3 ") and not newest.contains("d1 ")
  expect game.press("\x1b[B".repeat(100)).contains("d1 ")
  expect not game.press("d").contains("Favorite")
}

test "each diary on the screen lists its fish's meals and meetings" {
  var game = eventful_game()
  (meals, meetings) = (game.app.tank.food.meals, game.app.tank.pecking.meetings)
  expect meetings.any(meeting => meeting.was_fight)
    and not meetings.all(meeting => meeting.was_fight)
  for who in Who.all {
    (summary, some(entries)) =
      game.press("\t").text.cut_text("Meals and meetings") else panic("no diary")
    eaten = meals.count(meal => meal.eater == who)
    expect summary.contains("Ate {eaten} flake")
    expect summary.contains("retreated {meetings.count(meeting => meeting.loser == who)} time")
    expect entries.lines()
        .filter(line => line.contains(" Ate "))
        .sum(line => number_before(line, " flake"))
      == eaten

    for other in Who.all {
      won = meetings.filter(meeting => (meeting.winner, meeting.loser) == (who, other))
      lost = meetings.filter(meeting => (meeting.winner, meeting.loser) == (other, who))
      expect entries.count("Beat {other.title},") == won.count(meeting => meeting.was_fight)
      expect entries.count("Chased {other.title},") == won.count(meeting => not meeting.was_fight)
      expect entries.count("Lost to {other.title},") == lost.count(meeting => meeting.was_fight)
      expect entries.count("Fled {other.title},") == lost.count(meeting => not meeting.was_fight)
      if who != other and (who.kind, other.kind) == (:cichlid, :cichlid) {
        expect summary.contains("{won.size}-{lost.size} with {other.title}")
      }
    }
  }
}

test "a diary shows when and where each thing happened, and the share of time in each place" {
  var game = Game.new((120, 60)), trail = List<Spot>(), minutes = Map<Place, Int>()
  for x in [20, 30] { game.press_at(x, "f") }
  for _ in 0..400 {
    _ = game.wait(1)
    spot = game.app.tank.of(:pip).spot
    trail.push(spot)
    minutes.increment(place_of(game.app.tank.scape, spot))
  }

  screen = game.press("4")
  meal = game.app.tank.food.meals.first_where(meal => meal.eater == :pip) else panic("no meal")
  expect screen.lines().any(line => {
    line.contains("d1 {clock_time(meal.at)} Ate ") and line.contains(", {side_of(meal.spot).words}")
  })

  retreats = game.app.tank.pecking.meetings.filter(meeting => meeting.loser == :pip)
  expect not retreats.is_empty()
  for retreat in retreats {
    side = side_of(trail[retreat.at - 1])
    expect screen.contains("d1 {clock_time(retreat.at)} Fled {retreat.winner.title}, {side.words}")
  }

  favorite = minutes.entry_list().max_by(entry => entry.value) else panic("it was somewhere")
  expect screen.contains(
    " {favorite.value / 4}% {favorite.key.setting.words}, {favorite.key.side.words}"
  )
}

test "a diary puts breakfast on its own day, however late supper was" {
  var game = paused_at(40)
  _ = game.run_to("22:45")
  game.press_at(game.app.tank.of(:pip).spot.x, "fff")
  _ = game.run_to("08:25")
  tank = game.app.tank
  expect tank.food.eaten_since(:pip, 0) == 2 and tank.eaten_today(:pip) == 1
  expect game.press("4")
    .lines()
    .any(line => line.contains("d2 08:") and line.contains("Ate 1 flake"))
}

test "the diaries on the screen add up to the count of flakes eaten" {
  var game = Game.new()
  for keys in ["sff", "HHff", "LLLLff"] {
    _ = game.press(keys)
    _ = game.wait(20)
  }

  eaten = game.screen().number_before(" eaten")
  var in_diaries = 0
  for who in Who.all {
    screen = game.press("\t")
    expect screen.contains("{who.title}'s diary")
    in_diaries += screen.number_before(" flake")
  }

  expect in_diaries == eaten and eaten > 10
}
