// A Session runs the view with no terminal.

type Game { app: App, session: ui.Session }

fn Game.new(size: (Int, Int) = (80, 24)) -> Game {
  Game { app: App.new(), session: ui.Session.new(size) }
}

// Types these keys, and returns the text on the screen.
fn Game.press(edit self, keys: Str) -> Text {
  @session.send_keys(keys)
  edit app = @app
  @session.render((edit provider) => with ui.View = edit provider { show(edit app) }).text()
}

test "the screen shows the rocks and the keys" {
  var game = Game.new()
  screen = game.press("")
  expect screen.contains("▄██████▄▄") and screen.contains("▄▄██████▄") and screen.contains("quit")
}
