// Keeps the first game in README.md true.
import ./game { Game }

const readme: [u8] = embed "../README.md"

test "the first game's screen is the one in the README" {
  var game = Game.new(seed: 1)
  expect readme.contains(game.press("zw").text)
}

test "the first game goes as the README says, even for a player who is slow to pause" {
  var game = Game.new(seed: 1)
  _ = game.wait(each(0, 3, 10, 30, 50))
  expect readme.contains("\n{game.press("zw").tallies()}\n")

  for keys in ["HHHt", "LLLLLLt", "HHHHp"] {
    expect readme.contains("`{keys}`")
    _ = game.press(keys)
  }

  for tally in ["Brutus 147 R117", "Queenie 89 R44"] {
    expect readme.contains("`{tally}`") and game.screen().tallies().contains("{tally} ")
  }

  _ = game.press("wfz")
  _ = game.wait(50)
  diary = game.press("4")
  expect diary.contains("Pip's diary") and diary.number_before(" flake") > 0
  expect not game.press("d").contains("Pip's diary")

  _ = game.press("qq")
  expect game.session.has_quit()
}
