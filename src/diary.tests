import random
import ./pecking { stage_challenge }

test "a diary has its own fish's meals and meetings, newest first, with a sitting as one entry" {
  var food = Food.new(), pecking = Pecking.new(), rng = random.new(1)
  for (eater, at) in [(Who.pip, 10), (:otto, 11), (:pip, 54), (:pip, 55)] {
    food.drop(7)
    food.eat(0, eater, at)
  }

  _ = stage_challenge(edit pecking, :otto, :pip, edit rng, at: 30)

  expect entries(:pip, food, pecking).map(entry => (Int(entry.at), entry.event))
    == [(55, Event.ate(1)), (30, :retreated(:otto, false)), (10, :ate(2))]
  expect entries(:otto, food, pecking).map(entry => entry.event)
    == [Event.chased(:pip, false), :ate(1)]
  expect entries(:moss, food, pecking).is_empty()
}

test "flakes that are eaten in two parts of the tank aren't put down to one" {
  var food = Food.new()
  for (x, at) in [(28, 10), (44, 30)] {
    food.drop(x)
    food.eat(0, :pip, at)
  }

  expect entries(:pip, food, Pecking.new()).map(entry => (Int(entry.spot.x), entry.event))
    == [(44, Event.ate(1)), (28, :ate(1))]
}

test "a fish that's chased off as it bites has the retreat after the meal" {
  var food = Food.new(), pecking = Pecking.new(), rng = random.new(1)
  food.drop(7)
  food.eat(0, :pip, 30)
  _ = stage_challenge(edit pecking, :otto, :pip, edit rng, at: 30)
  expect entries(:pip, food, pecking).map(entry => entry.event)
    == [Event.retreated(:otto, false), :ate(1)]
}
