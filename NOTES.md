# Notes

## Open questions
SPEC.md is a short brief, so these were decided here.
- It doesn't say whether the game can be won. Here a day is peaceful if every fish eats its fill and
  chases are rare, and the aim is a run of such days. No fish dies, and the game never ends by itself.
- It doesn't say who dims the lights. Here they're on a timer, since the brief gives the player only
  rocks, plants and food.
- It doesn't ask for saving, so each run starts a new tank and touches no file.

## Rules that must always hold
1. A fish challenges only an intruder that it can see. It never sees through a rock or a plant.
2. Whether a fish backs down depends only on the two sizes and on how their past meetings went.
   Being bigger, or having won more, never makes a fish more timid.
3. Each flake is eaten once or reaches the bottom. None is eaten twice, and none goes missing.
4. The diaries agree exactly with the count of flakes eaten.
5. A fish claims only water that can be seen from its cave, and the overlay shows just those claims.
6. No fish is ever inside a rock, and no rock is ever lost.
