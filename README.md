# Peace in the Fish Tank

An aquarium for the terminal, in which all the trouble is social. Three cichlids claim the water that
they can see from their caves, five tetras school, and two loaches hide until the lights dim. You move
rocks, grow plants and choose where the food falls, so that the cichlids lose sight of each other and
the loaches get to eat.

A day lasts 90 seconds. It earns a star if every fish eats its fill, every cichlid has room, and there
are no more than five chases. Three stars in a row is peace.

## Running it

    stet build
    tmp/main             # a new tank
    tmp/main --seed 7    # the same tank each time

It fits a terminal of 80 by 24, and scrolls in a narrower one. At 120 columns, a diary fits beside
the whole tank. Nothing is saved.

| Key | What it does |
|-|-|
| ← → or `h` `l` | Move your hand. With Shift it goes eight columns. |
| Space or Enter | Lift the rock below your hand, or set it down |
| `t` | Turn a rock around, so that a cave faces the other way |
| `p` | Plant a seedling, or pull up a plant |
| `f` | Drop a pinch of food |
| `u` | Take back your last move with a rock or a plant |
| `o` | Show who claims what |
| `w` | Show the trouble map. It and `o` replace each other. |
| `d`, Tab, `1` to `0` | Open a fish's diary. ↑ and ↓ scroll it. |
| `s`, `z` | Speed up, pause. You can rearrange the tank while it's paused. |
| `?`, `q` | Help, quit |

Where the whole tank doesn't fit, the view follows the fish whose diary you open. If your hand's column
is out of view, Space, Enter, `t`, `p` and `f` only bring the view back to it, and you press the key
again to act. The diary stays open, unless it hides the whole tank. When your hand's column is in view,
they act at once.

`u` goes back one move, however long ago it was, and from any column. Feeding, moving your hand and a
refused move don't count as moves. Time doesn't go back, but a pulled plant returns as tall as it was,
and a lifted cave is its old owner's again, unless that fish has taken another. If there's a move to
take back and your hand is out of view, `u` too shows the hand first.

To begin, press `w` to see where the trouble will be. Turn the caves away from each other, and then
move rocks and plants until few letters are left. Feed the tetras first, or they'll take what's meant
for the loaches.

## The trouble map

The map looks ahead. It shows the water that each cichlid would hold if you set down the rock in your
hand (unless that would be refused), every plant were fully grown and the free caves were taken. Who
takes which cave is a guess: the map gives them out from left to right, upper first, to the biggest
cichlid first, but a real one swims to the nearest. Who gives way to whom stays as it is now.

| Each cell's first mark that applies | What it means |
|-|-|
| `R` | In bright light, it's in sight of another cichlid's water, or it's disputed |
| `T` | It's above the bottom six rows, where the tetras school |
| `L` | It's within 8 columns of where a loach would hide or cower |
| `·` | It's quiet |

A faint `¦` is a leaf that has yet to grow. Below the tank, `Otto 53 R14 T10 L26` gives Otto's cells and
how many have each letter, with `!` if he has fewer than the 40 that he needs.

The next line gives today's chases by cause. That's *rival* if the intruder was a cichlid, *tetra* or
*loach* if it was one of those in the challenger's water, and *temper* if a restless cichlid picked on
it elsewhere. After more than five chases, the morning report gives their causes and a tip.

## What's proved

- **Only the rocks and plants that you placed block sight.** After every move and every bit of growth,
  each cell is rock, leaf or water just as those rocks and plants say. Two fish see each other exactly
  when the line between them touches no rock or leaf, and they're within 40 columns, or 16 in dim light.
  That the screen draws rocks and leaves in those same cells is only tested.
- **A fish challenges only an intruder that it can see, and doesn't miss one.** Each cichlid has a look
  every minute. If it's free to challenge, it does so exactly when it sees an intruder that isn't in a
  quarrel, and that it doesn't give way to. An intruder is another cichlid, a fish in its water or, if
  it's restless, any fish within 10 columns. When it's free to challenge, which of several intruders it
  picks, and the chase itself are only tested.
- **Backing down goes by sizes and past meetings.** An intruder's choice follows from the two sizes and
  the pair's recorded wins and losses, and from nothing else. Being bigger or having won more never
  makes a fish more timid, two fish never both give way, and one that backs down loses the meeting.
  The exact point at which a fish gives way, and the odds in a fight, are only tested.
- **The pecking order follows who gives way.** It lists each fish once, below all that it gives way to,
  unless some give way in a circle. No meeting is ever forgotten. Ties, where a circle is broken and
  showing the order are only tested.
- **Each flake is eaten once or reaches the bottom.** Every flake that was dropped is in exactly one
  place: sinking, in one meal, or on the bottom. Every minute takes every flake deeper, and none counts
  as sunk before the last row. A pinch adds six to the count, nothing else changes it, and no meal is ever
  forgotten. How many pinches are in the jar is only tested.
- **A fish eats only flakes that its rules allow.** The flake is within two columns or one row of it,
  and isn't in a rock, and the fish is neither full nor frightened. A loach's flake is in the bottom six
  rows, and the lights are dim. A cichlid's is in water that it holds, unless it's restless, or hungry in
  dim light. Hunger and fullness go by the day's recorded meals. What frightens a fish, and for how long,
  is only tested.
- **A fish does take a flake that it's allowed.** One that has an appetite and smells such a flake sets
  out to feed, unless it's in a quarrel, a tetra that's still swallowing, a cichlid with a cave to find,
  or a loach in bright light or in sight of a cichlid. Each minute, a feeding fish that has swallowed its
  last flake takes one more if there's one in reach. That it swims to the flake, how long it takes to
  swallow, and which caves are there to be found are only tested.
- **The diaries agree exactly with the count of flakes eaten.** A diary's entries add up to its fish's
  meals, for each day and each part of the tank, and the ten diaries add up to the flakes eaten. A diary
  is newest first, and has one retreat for each meeting that its fish lost. Where the parts of the tank
  begin and end, an entry's exact minute and putting it all on the screen are only tested.
- **A fish claims only water that can be seen from its cave's mouth.** It holds all such water within its
  reach, apart from what a fish that it gives way to can claim. Its cave is one that's in the tank now,
  and is no other fish's. It's restless exactly when it holds fewer than 40 cells. Moving in, keeping a
  cave that's turned and the drawing of the overlay are only tested.
- **No fish is ever inside a rock.** That holds after every minute and every move, and goes by the one
  cell that a fish is at, though it's drawn wider. That it swims around a rock, and doesn't skip
  across one, is only tested.
- **No rock is ever lost.** The three caves, two pillars, slab and boulder are each in the tank or in your
  hand. No rock overlaps another, hangs in the water or reaches the top three rows. Where a rock would
  topple, and that there's always somewhere to put one down, are only tested.
- **A day earns a star exactly when it should.** That's when the records of that day show three flakes
  for each cichlid, two for each other fish and no more than five chases, and each cichlid ends it
  holding 40 cells. Any other day ends the run, and nothing else changes it. Showing the stars, and
  announcing peace at three, are only tested.
- **Your hand does nothing while it's out of view.** No rock is moved or turned, even in your hand, no
  plant is planted or pulled and no food is dropped. Trying to, like moving the hand, brings the view to
  it if there's room for a column of the tank. A hand that's in view tries its move at once. That goes by
  the width that the screen gives for the tank. Measuring that width, drawing just those columns, which
  key asks for which move and the message are only tested. No move is taken back out of view either, but
  that `u` then shows the hand is only tested.
- **Taking back undoes your last move, and no more.** That's the last one with a rock or a plant that
  wasn't refused, however long ago it was, and it's taken back only once. The rocks and what you're
  holding are as they were before it. So are the plants, except that those that stayed in keep their
  growth. Each cichlid has the cave that it had, unless it has taken another. That it then keeps the
  other, or a cave that it has found in the meantime, is only tested, and so are the messages.
- **A move that you take back before any time passes leaves things as they were.** That's the rocks, the
  plants, what you're holding and each cichlid's water.
- **Taking back never changes the clock, the jar or what a diary records.** Nor does it change the flakes,
  the stars, your hand's column or any fish, except to move one that would be inside a rock.
- **Each chase has one cause, and keeps it.** The cause goes by how things stood just before the
  challenge, and temper is never blamed on a cichlid that has room. A day's causes add up to its chases.
  Showing them, and the morning's tip, are only tested.
- **The trouble map marks just the water that would be held.** That's in a tank with every plant fully
  grown, in which nobody has lost a cave, and no cichlid goes without while one is free. Each cell has the
  first mark that applies. With nothing left to look ahead to, it's exactly the water that's held now.
  Which cichlid chooses first, where the loaches would hide, the counts and the drawing are only tested.
- **Setting a rock down gives the map that you saw while holding it.** The map is up to date after every
  minute and every move, and turning it on or off changes nothing in the tank. That whole games are the
  same with it on or off is only tested.

A proof says nothing about a call that panics. Indexes and arithmetic that aren't proved safe are checked
at run time, and so are a few assumptions, such as that a settled cichlid has water to patrol.

## What's only tested

Generated games, some of them two days long, check the cells and each swim, challenge, meal and star
against separate code that's written from the rules. Others check taking back against a model that undoes
each kind of move by its own rule. In twelve random tanks, a fish that seeks a cave or
cover gets nearer with every step, from every cell that's open to the surface. Schooling, hiding, the
growth of plants, favorite places, the advice and the keys have example tests. One test wins the game
from the starting tank with the keys alone, on three seeds. With screened caves and careful feeding, at
least 14 of the seeds 1 to 20 reach peace within twelve days. Neither test shows that every seed can
be won.

The map's speed was measured by hand. It takes under 1 ms for the starting tank, and under 10 ms for the
slowest layout that a search found. A script runs that layout, but would only catch a stall.
