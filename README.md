# Peace in the Fish Tank

An aquarium for the terminal, in which all the trouble is social. Three cichlids claim the water that
they can see from their caves, five tetras school, and two loaches hide until the lights dim. You move
rocks, grow plants and choose where the food falls, so that the cichlids lose sight of each other and
the loaches get to eat.

A day lasts 90 seconds. It earns a star if every fish eats its fill, every cichlid has room, and there
are no more than five chases. Three stars in a row is peace.

## Running it

    stet build
    tmp/main             # a new tank
    tmp/main --seed 7    # the same tank each time

It fits a terminal of 80 by 24, and scrolls in a narrower one. At 120 columns, a diary fits beside
the whole tank. Nothing is saved.

| Key | What it does |
|-|-|
| ← → or `h` `l` | Move your hand. With Shift it goes eight columns. |
| Space or Enter | Lift the rock below your hand, or set it down |
| `t` | Turn a rock around, so that a cave faces the other way |
| `p` | Plant a seedling, or pull up a plant |
| `f` | Drop a pinch of food |
| `o` | Show who claims what |
| `d`, Tab, `1` to `0` | Open a fish's diary. ↑ and ↓ scroll it. |
| `s`, `z` | Speed up, pause. You can rearrange the tank while it's paused. |
| `?`, `q` | Help, quit |

To begin, press `o`, and turn the caves away from each other. Feed the tetras first, or they'll take
what's meant for the loaches.

## What's proved

- **A fish challenges only an intruder that it can see.** The line between them touches no cell of rock
  or leaf, and sight is always mutual. That those cells match the rocks and plants that you placed is
  only tested, and so are how far a fish sees, who counts as an intruder and that a challenge does
  follow.
- **Backing down goes by sizes and past meetings.** An intruder's choice follows from the two sizes and
  the pair's recorded wins and losses, and from nothing else. Being bigger or having won more never
  makes a fish more timid, two fish never both give way, and one that backs down loses the meeting.
- **Each flake is eaten once or reaches the bottom.** Every flake that was dropped is in exactly one
  place: sinking, in one meal, or on the bottom. Each step of sinking takes every flake deeper, and none
  counts as sunk before the last row. That the tank takes that step on every tick, and that the eater
  is beside the flake, are only tested.
- **A fish eats only flakes that its rules allow.** A loach's flake is in the bottom six rows, and the
  lights are dim. A cichlid's is in water that it holds, unless it's restless, or hungry in dim light. No
  fish eats a flake that's in a rock. Working out who is hungry, full, frightened or restless is only
  tested, and so is that a fish does take a flake that it's allowed.
- **The diaries agree exactly with that count.** A diary's entries add up to its fish's meals, and the
  ten diaries add up to the flakes eaten. A diary also has one retreat for each meeting that its fish
  lost. Putting those numbers on the screen is only tested.
- **A fish claims only water that can be seen from its cave's mouth.** Where the mouth is, how much of
  that water it claims and the drawing of the overlay are only tested.

## What's only tested

Generated games check that no fish is ever inside a rock and no rock is lost, and they check each
challenge against a separate tracing of sight, and each meal against a separate count of hunger and
room. Swimming, schooling, hiding, favorite places, the daily verdict and the keys have example tests,
and one test plays a game through to peace. Indexes and arithmetic that aren't proved safe are checked
at run time.
