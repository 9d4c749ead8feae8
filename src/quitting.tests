// The question that q asks. main.tests has how the program then ends.
import ./game { Game, eventful_game, is_same_game, paused_at, starting_tallies }

const quit_message = "Nothing is saved. Press q again to quit."

test "q asks first, and quits only while the question stands" {
  var game = paused_at(62)
  expect game.press(" q").status() == quit_message and game.app.held?.shape == :cave
  expect not game.press("w").contains(quit_message) and game.screen().tallies() == starting_tallies

  expect game.press("q").status() == quit_message and game.wait(39).contains(quit_message)
  expect not game.wait(each(1, 11)).contains(quit_message)
  expect game.press("q").status() == quit_message and not game.session.has_quit()

  _ = game.wait(10)
  _ = game.press("q")
  expect game.session.has_quit()
}

test "asking to quit changes nothing in the tank, and doesn't stop the clock" {
  var asked = Game.new(), plain = Game.new()
  _ = asked.press("q")
  expect asked.wait(20).contains(quit_message) and plain.wait(20).contains("08:20")
  expect asked.wait(20) == plain.wait(20) and is_same_game(asked.app, plain.app)
}

test "any other of the game's keys drops the question, and does its usual job" {
  set_time_limit(120s)
  var game = eventful_game()
  _ = game.press(each("z", "z1"))
  for event in game.session.active_events() {
    if event is :key(:char('q'), _) or event is not :key(_, _) { continue }

    var asked = game.fork((120, 24))
    var plain = game.fork((120, 24))
    expect asked.press("q").contains(quit_message) and not plain.screen().contains(quit_message)
    asked.session.send_event(event)
    plain.session.send_event(event)
    expect asked.screen() == plain.screen() and not asked.app.is_asking_to_quit()
  }
}

test "a key that scrolls a diary drops the question, even with none open" {
  key = each("j", "k", "\x1b[A", "\x1b[B", "\x1b[5~", "\x1b[6~")
  var game = paused_at(40)
  expect game.press("q").status() == quit_message and not game.press(key).contains(quit_message)
}

test "a key that the game doesn't use leaves the question standing" {
  var game = paused_at(40)
  expect game.press("qx").status() == quit_message
}
