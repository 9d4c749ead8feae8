// How long a message stands.
import random
import ./game { Game, hand_message, nothing_to_take_back, paused_at, random_keys, taken_back }

test "a refusal gives way to the news after a few seconds" {
  var game = Game.new()
  expect game.press("L ").contains("no rock") and game.wait(39).contains("no rock")
  expect not game.wait(1).contains("no rock")
}

test "the hand's message clears after a few seconds, or when the hand moves" {
  var game = paused_at(62)
  expect game.press("1f").contains(hand_message) and game.wait(39).contains(hand_message)
  expect not game.wait(1).contains(hand_message)
  expect game.press("1f").contains(hand_message) and not game.press("l").contains(hand_message)
}

test "u's messages clear after a few seconds, or when the hand moves" {
  (keys, message) = each(("tu", taken_back), ("u", nothing_to_take_back))
  var game = paused_at(43)
  expect game.press(keys).contains(message) and game.wait(39).contains(message)
  expect not game.wait(1).contains(message)
  expect game.press(keys).contains(message) and not game.press("l").contains(message)
}

test "a message that's repeated has its four seconds again" {
  (key, message) = each((" ", "There's no rock below your hand."), ("u", nothing_to_take_back))
  var game = paused_at(50)
  for _ in 0..2 {
    expect game.press(key).status() == message and game.wait(35).contains(message)
  }

  expect not game.wait(10).contains(message)
}

test "a message has its four seconds again after the help has been open" {
  var game = paused_at(50)
  for (keys, beats) in [(" ", 30), ("?", 50), ("\x1b", 35)] {
    _ = game.press(keys)
    _ = game.wait(beats)
  }

  expect game.screen().status() == "There's no rock below your hand."
  expect game.wait(10).status() == "Brutus is looking for a cave."
}

test "whatever keys came before, a message stands for four seconds from the press that gave it" {
  set_time_limit(120s)
  var game = paused_at(50), rng = random.new(u64(each(0..4))), repeats = 0
  for key in List.filled_by(10, _ => random_keys(edit rng)).join([]) {
    for _ in 0..rng.between(1, 3) {
      // With no message standing, it's plain whether the key gives one.
      var silent = game.fork()
      silent.app.clear_notice()
      was_standing = game.screen().status()
      message = game.press(key).status()
      _ = silent.press(key)
      if silent.app.notice.message is none { continue }

      repeats += Int(message == was_standing)
      game.session.advance(3.9s)
      expect game.screen().status() == message
      if rng.below(3) == 0 { expect not game.wait(1).contains(message) }
    }
  }

  expect repeats > 0
}
