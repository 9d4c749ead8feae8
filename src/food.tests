test "flakes that nobody eats all reach the bottom, even beside the glass" (seed: u64) {
  var food = Food.new(), rng = random.new(seed)
  for x in [0, 40, 79] { food.drop(x) }
  for _ in 0..79 { food.sink(edit rng) }
  expect food.sinking.size == 3

  for _ in 79..160 { food.sink(edit rng) }
  expect food.sinking.is_empty() and food.sunk.size == 3
}

test "a flake that's eaten leaves the water, and counts for its eater from that tick on" {
  var food = Food.new()
  for x in [10, 20, 30] { food.drop(x) }
  food.eat(1, :pip, 5)
  food.eat(1, :pip, 9)
  expect food.sinking.map(flake => Int(flake.number)) == [0]
  expect food.meals[0] == Meal { flake: 1, eater: :pip, at: 5, spot: Spot { x: 20, y: 0 } }
  expect (food.eaten_since(:pip, 5), food.eaten_since(:pip, 6), food.eaten_since(:dot, 0))
    == (2, 1, 0)
}
