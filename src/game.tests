// Plays the game by its keys, for any test that needs the screen. A Session runs the view with no
// terminal.
import random
import extra/term_ui as ui
import ./app { App }
import ./cast { Who }
import ./daylight { clock_time }
import ./screen { Screen }
import ./view { show }

// At the normal pace, a minute in the tank takes this long.
const beat = 100ms

pub data Game { app: App, session: ui.Session }

// Starts a game, and closes the help.
pub fn Game.new(size: (Int, Int) = (80, 24), seed: u64 = 1) -> Game {
  var game = Game { app: App.new(seed), session: ui.Session.new(size) }
  _ = game.press(" ")
  game
}

// A copy of the game on a new screen, on which no timer has started.
pub fn Game.fork(self, size: (Int, Int) = (80, 24)) -> Game {
  Game { app: @app, session: ui.Session.new(size) }
}

// Types these keys, and returns the screen.
pub fn Game.press(edit self, keys: Str) -> Screen {
  @session.send_keys(keys)
  edit app = @app
  frame = @session.render((edit provider) => with ui.View = edit provider { show(edit app) })
  Screen { text: frame.text() }
}

pub fn Game.screen(edit self) -> Screen { @press("") }

// Moves the hand to this column, and then types these keys.
pub fn Game.press_at(edit self, x: Int, keys: Str) {
  steps = x - @app.hand
  _ = @press((if steps < 0 { "h" } else { "l" }).repeat(steps.abs()) + keys)
}

// Lifts the rock at one column, and sets it down at the other.
pub fn Game.move_rock(edit self, from: Int, to: Int) {
  for x in [from, to] { @press_at(x, " ") }
}

// Lets the timer fire this many times, and returns the screen.
pub fn Game.wait(edit self, beats: Int) -> Screen {
  var screen = @screen()
  for _ in 0..beats {
    @session.advance(beat)
    screen = @screen()
  }

  screen
}

// Runs a paused game until the clock next shows this time, pauses it, and returns the screen.
pub fn Game.run_to(edit self, time: Str) -> Screen {
  _ = @press("s")
  loop {
    _ = @wait(1)
    if clock_time(@app.tank.now) == time { return @press("z") }
  }
}

// Runs a paused game for this many minutes, pauses it, and returns the screen.
pub fn Game.run_for(edit self, minutes: Int) -> Screen {
  _ = @press("z")
  _ = @wait(minutes)
  @press("z")
}

pub fn is_same_game(one: App, other: App) -> Bool {
  one.held == other.held
    and one.tank.scape == other.tank.scape
    and one.tank.food == other.tank.food
    and one.tank.fish == other.tank.fish
}

// Random keys that move the hand, use it and open diaries.
pub fn random_keys(edit rng: random.Rng) -> List<Text> {
  keys = "HHLLhl \rtpfu1230\td".char_list()
  List.filled_by(8, _ => "{keys[rng.below(keys.size)]}")
}

// ## Games to start from

// A game that's paused at 08:00, with the hand at this column.
pub fn paused_at(x: Int, size: (Int, Int) = (80, 24)) -> Game {
  var game = Game.new(size)
  _ = game.press("z")
  game.press_at(x, "")
  game
}

// A game that's paused at 08:00, with the two outer caves turned away from the middle.
pub fn caves_turned_apart() -> Game {
  var game = paused_at(40)
  for x in [14, 62] { game.press_at(x, "t") }
  game
}

// A tall screen, late on a first day that has had meals, fights and retreats.
pub fn eventful_game() -> Game {
  var game = Game.new((120, 60))
  for keys in ["sff", "HHff", "LLLLff"] {
    _ = game.press(keys)
    _ = game.wait(40)
  }

  game
}

// It's 10:30 and Otto is out. The slab is in the hand, where it would roof over his water.
pub fn about_to_shut_otto_out() -> Game {
  var game = paused_at(62)
  game.move_rock(62, 60)
  _ = game.run_to("10:30")
  for (x, keys) in [(28, " "), (51, "")] { game.press_at(x, keys) }
  game
}

// It's 13:20, and the slab has just roofed over the water where Pip was feeding.
pub fn pip_walled_in() -> Game {
  var game = paused_at(62)
  game.move_rock(62, 60)
  game.press_at(28, " ")
  _ = game.run_to("12:00")
  game.press_at(56, "f")
  _ = game.run_to("13:20")
  game.press_at(51, " ")
  game
}

// ## Playing to win

// Faces the caves away from each other, piles rocks on them and screens them with plants.
pub fn Game.rearrange(edit self) {
  _ = @press("z")
  @press_at(43, "t")

  // The boulder waits on the middle cave until the right one is out of its way.
  for (from, keys, to) in [
    (1, " ", 56),
    (14, " t", 13),
    (28, " ", 9),
    (78, " ", 29),
    (72, " ", 43),
    (62, " t", 65),
    (43, " ", 69),
  ] {
    @press_at(from, keys)
    expect @app.held is not none
    @press_at(to, " ")
    expect @app.held is none
  }

  for x in [53, 18, 21, 26, 28, 46, 56] { @press_at(x, "p") }
  expect @press("s").contains("plant 0")
}

// Feeds the school, then each cave, and then the loaches. Returns the next morning's screen.
pub fn Game.keep_for_a_day(edit self) -> Screen {
  for _ in 0..3 {
    _ = @wait(20)
    @press_at(@app.tank.of(:pip).spot.x, "f")
  }

  _ = @wait(20)
  for x in [5, 50, 74] { @press_at(x, "f") }
  for (beats, loach) in [(44, Who.moss), (20, :noodle)] {
    _ = @wait(beats)
    @press_at(@app.tank.of(loach).spot.x, "f")
  }

  @wait(36)
}

// ## Lines that several tests look for

pub const hand_message = "Here's your hand. Press the key again."
pub const taken_back = "Taken back."
pub const nothing_to_take_back = "There's nothing to take back."

pub const starting_tallies = "Brutus 272 R272 T0 L0  Queenie 222 R222 T0 L0  Otto 53 R14 T10 L26"
