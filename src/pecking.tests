import ./game { Game }
import ./news

// The record of a fight that its challenger won, for a test to use as it is or to vary.
pub fn fight(winner: Who, loser: Who) -> Meeting {
  spot = Spot { x: 0, y: 0 }
  Meeting { challenger: winner, cause: :rival, winner, loser, was_fight: true, at: 0, spot }
}

// Makes a challenge with every fish on one cell of a bare tank, so that the two see each other.
pub fn stage_challenge(
  edit pecking: Pecking,
  challenger: Who,
  intruder: Who,
  edit rng: random.Rng,
  at: Tick = 0,
) -> Meeting {
  fish = Who.all.map(who => Fish.new(who, Spot { x: 0, y: 0 }))
  cause = match intruder.kind {
    :cichlid => Cause.rival
    :tetra => :tetra
    :loach => :loach
  }

  pecking.challenge(challenger, intruder, cause, fish, Scape.bare(), at, edit rng)
}

test backs_down {
  3, 6, Score { wins: 0, losses: 0 } => true
  6, 8, Score { wins: 0, losses: 0 } => false
  7, 8, Score { wins: 0, losses: 1 } => true
  8, 7, Score { wins: 0, losses: 1 } => false
  8, 7, Score { wins: 0, losses: 2 } => true
  7, 7, Score { wins: 5, losses: 5 } => false
}

test "a much smaller fish backs down without a fight" {
  var pecking = Pecking.new(), rng = random.new(1)
  meeting = stage_challenge(edit pecking, :otto, each(Who.moss, Who.zip), edit rng)
  expect meeting.winner == :otto and not meeting.was_fight
}

test "two cichlids fight until one gives way, and it isn't always the smaller" {
  var firsts = Set<Who>()
  for seed in 0..30 {
    var pecking = Pecking.new(), rng = random.new(seed)
    while not pecking.yields(:brutus, :queenie) and not pecking.yields(:queenie, :brutus) {
      expect stage_challenge(edit pecking, :brutus, :queenie, edit rng).was_fight
    }

    first = pecking.order()[0]
    expect (first == :brutus) == pecking.yields(:queenie, :brutus)
    _ = firsts.add(first)
  }

  expect firsts == Set.of([Who.brutus, :queenie])
}

test "an upset shows in the pecking order at once, though the loser hasn't yet given way" {
  var pecking = Pecking.new()
  pecking.record(fight(:otto, :queenie))
  expect not pecking.yields(:queenie, :otto)
    and pecking.order()[..3] == [Who.brutus, :otto, :queenie]
}

test "cichlids that give way in a circle are ranked from the biggest, and above the other fish" {
  var pecking = Pecking.new()
  for (winner, loser) in [(Who.brutus, Who.otto), (:otto, :queenie), (:queenie, :brutus)] {
    while not pecking.yields(loser, winner) { pecking.record(fight(winner, loser)) }
  }

  expect pecking.order()[..3] == [Who.brutus, :otto, :queenie]
}

test "Brutus wins about eight fights to Otto's six, whoever starts them" {
  (challenger, intruder) = each((Who.brutus, Who.otto), (Who.otto, Who.brutus))
  var rng = random.new(1), wins = 0
  for _ in 0..14_000 {
    var pecking = Pecking.new()
    wins += Int(stage_challenge(edit pecking, challenger, intruder, edit rng).winner == :brutus)
  }

  expect 7800 < wins < 8200
}

test "a cichlid is ranked below a smaller one that it gives way to" {
  var game = Game.new(seed: 72)
  _ = game.press("s")
  _ = game.wait(326)
  pecking = game.app.tank.pecking
  expect pecking.yields(:brutus, :queenie) and pecking.yields(:queenie, :otto)
  expect game.press("3").contains("no. 1 in pecking order")
  expect game.press("2").contains("no. 2 in pecking order")
  expect game.press("1").contains("no. 3 in pecking order")

  // The legend comes up once no chase is in the news.
  _ = game.press("do")
  while news.latest_chase(game.app.tank) is not none { _ = game.wait(1) }
  legend = game.screen().status()
  expect legend.words().filter(word => Who.all.any(who => who.title == word))
    == ["Otto", "Queenie", "Brutus"]
}
