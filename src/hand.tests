// What the player's hand does.
import random
import ./game { Game, hand_message, is_same_game, paused_at, random_keys }
import ./grid { columns }

// ## Moves, and why some are refused

test "Space lifts a rock, t turns it, and Space sets it down somewhere else" {
  var game = Game.new()
  expect game.press(" ").contains("You're holding a cave") and game.screen().contains("▒▒▒▒▒▒▒▒▒")
  expect not game.press("tHhhhh ").contains("holding")
  expect game.app.tank.scape.rocks.last() is some(moved)
    and (moved.left, moved.top, moved.stone.is_turned) == (24, 10, false)
}

test "t turns the rock in the hand, and leaves the one below it" {
  var game = Game.new()
  game.press_at(43, " ")
  game.press_at(14, "t")
  expect game.app.held?.is_turned == false
  expect not game.app.tank.scape.rocks[1].stone.is_turned
}

test "a move that's refused says why, and the rock stays in the hand" {
  var game = Game.new()
  expect game.press("L ").contains("There's no rock below your hand.")
  expect game.press("H hhhhh ").contains("It would topple there.") and game.app.held is not none
}

test "a rock can't be lifted from under another, or piled up near the surface" {
  var game = paused_at(1)
  game.move_rock(1, 28)
  game.press_at(24, " ")
  expect game.screen().status() == "Another rock is resting on that one."

  game.move_rock(78, 28)
  expect game.screen().status() == "That would be too near the surface."
  expect game.app.held?.shape == :pillar
}

test "p plants a seedling, and pulls it up again" {
  var game = Game.new()
  expect game.press("HHHp").contains("plant 4") and game.screen().count(")()") == 2
  expect game.press("p").contains("plant 5") and game.screen().count(")()") == 1
}

test "p is refused once all six plants are in" {
  var game = paused_at(5)
  for x in [5, 21, 35, 50, 56, 67] { game.press_at(x, "p") }
  expect game.screen().status() == "All of your plants are in. Press p above one to pull it up."
  expect game.screen().key_line().contains("plant 0")
}

test "f drops flakes, which are counted, until the day's food is gone" {
  var game = Game.new()
  expect game.press("f").contains("0 eaten, 0 sunk, 6 falling") and game.screen().contains("*")
  expect game.press("ffffffff").contains("That was all of today's food.")
  _ = game.press("s")
  expect game.wait(32).contains(" 0 falling") and game.screen().contains("●●")
}

// ## The hand out of view

test "the hand stops at the glass, and stays in view on a narrow screen" {
  var game = Game.new(each((30, 24), (30, 12)))
  expect game.press("LLLLLLLL").contains("▼") and game.app.hand == 79
  expect game.press("H".repeat(12)).contains("▼") and game.app.hand == 0
}

test "moving the hand brings the view back to it, and leaves the diary open" {
  var game = paused_at(62)
  expect not game.press("1").contains("▼")

  screen = game.press("l")
  expect screen.contains("▼") and game.app.hand == 63 and screen.contains("Brutus's diary")
}

test "f shows a hand that's out of view, and feeds when it's pressed again" {
  var game = paused_at(40)
  expect not game.press("1").contains("▼")

  shown = game.press("f")
  expect ["▼", "Brutus's diary", "feed 8", " 0 falling"].all(text => shown.contains(text))
  expect shown.status() == hand_message

  fed = game.press("f")
  expect fed.contains("feed 7") and fed.contains(" 6 falling") and not fed.contains(hand_message)
}

test "f feeds at once in the last column that's in view, and the view stays on the fish" {
  var game = paused_at(40)
  screen = game.press("h1f")
  expect screen.contains("feed 7") and not screen.contains(hand_message)
  expect game.app.hand == 39 and screen.hand_column() == 39
}

test "a rock is neither lifted nor turned in the hand until the hand is in view" {
  var game = paused_at(62)
  lift = each(" ", "\r")
  rocks = copy game.app.tank.scape.rocks
  expect game.press("1" + lift).contains(hand_message)
  expect game.app.held is none and game.app.tank.scape.rocks == rocks
  expect game.press(lift).contains("You're holding a cave")

  held = game.app.held
  expect not game.press("1").contains("▼")
  expect game.press("t").contains("▼") and game.app.held == held
  expect game.press("1" + lift).contains(hand_message) and game.app.held == held
}

test "p leaves a plant that's out of view, and pulls it up when it's pressed again" {
  var game = paused_at(53)
  expect game.press("1p").contains("plant 5") and game.app.tank.scape.plants[0].root == 53
  expect game.press("p").contains("plant 6")
}

test "f feeds at once where a diary fits beside the whole tank" {
  var game = paused_at(62, (120, 24))
  expect game.press("1f").contains("feed 7")
}

test "a diary closes to show the hand only if it hides the whole tank" {
  (width, stays_open) = each((39, false), (40, false), (41, true))
  var game = paused_at(40, (width, 24))
  screen = game.press("1f")
  expect screen.contains("Brutus's diary") == stays_open
  expect screen.contains("▼") and screen.contains(hand_message) and game.app.tank.pinches_left == 8
}

test "a move that would be refused shows the hand first" {
  var game = paused_at(48)
  expect game.press("1 ").contains(hand_message)
  expect game.press(" ").contains("There's no rock below your hand.")
}

test "the view stays on the hand while the fish swim, until any diary is opened" {
  var game = paused_at(79)
  _ = game.press("1fz")
  for _ in 0..60 { expect game.wait(1).hand_column() == 39 }
  expect not game.press(each("1", "4", "\t")).contains("▼")
}

test "a key that comes right after a resize goes by the new size" {
  (before, after, pinches) = each((120, 80, 8), (80, 120, 7))
  var game = paused_at(62, (before, 24))
  _ = game.press("1")
  game.session.resize((after, 24))
  expect game.press("f").contains("feed {pinches}")
}

test "no key acts on a screen that's too short to show the tank" {
  (height, pinches) = each((5, 8), (6, 6))
  var game = paused_at(40, (80, height))
  expect game.press("ff").contains("▼") == (height == 6) and game.app.tank.pinches_left == pinches
}

test "from every column, f feeds exactly when the hand was on the screen" {
  set_time_limit(120s)
  width = each(30, 41, 55, 80, 119, 121)
  diary = each("1", "2", "3")
  var game = paused_at(0, (width, 24))
  for _ in 0..columns {
    var tried = game.fork((width, 24))
    was_at = tried.press(diary).hand_column()
    screen = tried.press("f")
    expect tried.app.tank.pinches_left == if was_at is none { 8 } else { 7 }
    expect if was_at is none { screen.contains("▼") } else { screen.hand_column() == was_at }
    _ = game.press("l")
  }
}

test "keys that come all at once do just what they do one at a time, and nothing unseen" {
  set_time_limit(120s)
  size = (each(40, 61, 80, 100), 24)
  var slow = Game.new(size), fast = Game.new(size), rng = random.new(each(1, 2, 3))
  var unseen = 0
  for _ in 0..20 {
    keys = random_keys(edit rng)
    var screen = slow.screen()
    for key in keys {
      (before, was_hidden) = (copy slow.app, not screen.contains("▼"))
      screen = slow.press(key)
      if was_hidden and key == "u" { expect is_same_game(slow.app, before) }
      if was_hidden and " \rtpf".contains(key) {
        unseen += 1
        expect is_same_game(slow.app, before)
        expect screen.contains("▼") and screen.contains(hand_message)
      }
    }

    expect fast.press(keys.join("")) == screen and is_same_game(fast.app, slow.app)
    expect fast.wait(3) == slow.wait(3)
  }

  expect unseen > 0
}
