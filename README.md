# Peace in the Fish Tank

An aquarium for the terminal, in which all the trouble is social. Three cichlids claim the water that
they can see from their caves, five tetras school, and two loaches hide until the lights dim. You move
rocks, grow plants and choose where the food falls, so that the cichlids lose sight of each other and
the loaches get to eat.

A day lasts 90 seconds. It earns a star if every fish eats its fill, every cichlid has room, and there
are no more than five chases. Three stars in a row is peace.

## Running it

    stet build
    tmp/main             # a new tank
    tmp/main --seed 7    # the same tank each time

It fits a terminal of 80 by 24, and scrolls in a narrower one. At 120 columns, a diary fits beside
the whole tank. Nothing is saved.

| Key | What it does |
|-|-|
| ← → or `h` `l` | Move your hand. With Shift it goes eight columns. |
| Space or Enter | Lift the rock below your hand, or set it down |
| `t` | Turn a rock around, so that a cave faces the other way |
| `p` | Plant a seedling, or pull up a plant |
| `f` | Drop a pinch of food |
| `u` | Take back your last move with a rock or a plant |
| `o` | Show who claims what |
| `w` | Show the trouble map. It and `o` replace each other. |
| `d`, Tab, `1` to `0` | Open a fish's diary. ↑ and ↓ scroll it. |
| `s`, `z` | Speed up, pause. You can rearrange the tank while it's paused. |
| `?` | Help |
| `q` | Quit. It asks first, so press it again within four seconds. In the help it quits at once, as Ctrl-C does anywhere. |

Where the whole tank doesn't fit, the view follows the fish whose diary you open. If your hand's column
is out of view, Space, Enter, `t`, `p` and `f` only bring the view back to it, and you press the key
again to act. The diary stays open, unless it hides the whole tank. When your hand's column is in view,
they act at once.

`u` goes back one move, however long ago it was, and from any column. Feeding, moving your hand and a
refused move don't count as moves. Time doesn't go back, but a pulled plant returns as tall as it was,
and a cave that was lifted or blocked is its old owner's again, unless it's taken or that fish has
another. If there's a move to take back and your hand is out of view, `u` too shows the hand first.

Rocks can wall water off. A cichlid that can't swim to its cave loses it, and tetras that are cut off
from Pip roam by themselves until the way opens.

To begin, press `w` to see where the trouble will be. Turn the caves away from each other, and then
move rocks and plants until few letters are left. Feed the tetras first, or they'll take what's meant
for the loaches.

## The trouble map

The map looks ahead. It shows the water that each cichlid would hold if you set down the rock in your
hand (unless that would be refused), every plant were fully grown and the free caves were taken. Who
takes which cave is a guess: the map gives them out from left to right, upper first, to the biggest
cichlid first, but a real one swims to the nearest. None keeps or gets a cave that it couldn't swim to.
Who gives way to whom stays as it is now.

| Each cell's first mark that applies | What it means |
|-|-|
| `R` | In bright light, it's in sight of another cichlid's water, or it's disputed |
| `T` | It's above the bottom six rows, where the tetras school. They sometimes stray lower. |
| `L` | It's within 8 columns of where a loach would hide or cower |
| `·` | It's quiet |

A faint `¦` is a leaf that has yet to grow. Below the tank, `Otto 53 R14 T10 L26` gives Otto's cells and
how many have each letter, with `!` if he has fewer than the 40 that he needs.

The next line gives today's chases by cause. That's *rival* if the intruder was a cichlid, *tetra* or
*loach* if it was one of those in the challenger's water, and *temper* if a restless cichlid picked on
it elsewhere. After more than five chases, the morning report gives their causes and a tip.

## What's proved

The proofs are about what happens in the tank, and not about the screen. All that's drawn or written
there, and which key asks for which move, is only tested.

- **Only rocks and plants block sight.** Two fish see each other exactly when the line between them
  touches no rock or leaf, and they're within 40 columns, or 16 in dim light. That goes by the rocks and
  plants as they stand, after every move and every bit of growth.
- **A fish challenges only an intruder that it can see, and doesn't miss one.** An intruder is another
  cichlid, a fish in its water or, if it's restless, any fish within 10 columns. Each cichlid has a look
  every minute. If it's free to challenge, it does so exactly when it sees an intruder that isn't in a
  quarrel, and that it doesn't give way to. When it's free to challenge, which of several intruders it
  picks, and the chase itself are only tested.
- **Backing down goes by sizes and past meetings.** Whether a fish backs down (gives way) follows from
  the two sizes and the pair's wins and losses, and from nothing else. Being bigger or having won more
  never makes a fish more timid, two fish never both give way, and one that backs down loses the meeting.
  The exact point at which a fish gives way, and the odds in a fight, are only tested.
- **The pecking order follows who gives way.** It lists each fish once, below all that it gives way to,
  unless some give way in a circle. No meeting is ever forgotten. How ties and circles are settled is
  only tested.
- **Each flake is eaten once or reaches the bottom.** Every flake that was dropped is in exactly one
  place: sinking, in one meal, or on the bottom. Every minute takes every flake deeper, and none counts
  as sunk before the last row. A pinch adds six flakes, nothing else adds any, and no meal is ever
  forgotten. How many pinches are in the jar is only tested.
- **A fish eats only flakes that its rules allow.** The fish is neither full nor frightened, and the
  flake is in its reach (two columns or one row) and isn't in a rock. A loach eats only in dim light,
  and only flakes in the bottom six rows. A cichlid eats only flakes in water that it holds, unless it's
  restless, or hungry in dim light. What frightens a fish, and for how long, is only tested.
- **A fish goes for a flake that it's allowed.** If it's neither full nor frightened, it sets out to feed
  when there's such a flake within 20 columns. The exceptions are a fish in a quarrel, a tetra that's
  still swallowing, a cichlid with a cave to find, and a loach in bright light or in sight of a cichlid.
  A feeding fish takes a flake that's in its reach as soon as it has swallowed the last. That it swims
  to the flake, how long it takes to swallow, and which caves it can find are only tested.
- **The diaries agree exactly with the count of flakes eaten.** A diary's entries add up to its fish's
  meals, for each day and each part of the tank, and the ten diaries add up to the flakes eaten. A diary
  is newest first, and has as many retreats as its fish has lost meetings. The rest is only tested: how
  flakes are grouped into entries, an entry's minute, whom it names, and where each part of the tank ends.
- **A cichlid claims only water that can be seen from its cave's mouth.** It holds all such water within
  its reach, except what's claimed by a fish that it gives way to. Its cave is one that's in the tank
  now, and is no other fish's. It's restless exactly when it holds fewer than 40 cells. Moving in, and
  keeping a cave that's turned, are only tested.
- **After every minute, each cichlid that has a cave can swim to it.** That means that no wall of rock
  parts the two. No minute takes a cave from one that can, so one that's walled in with its cave keeps it.
- **No fish makes for a place that it can't reach, except for a flake.** Wherever else it's going, even
  as it flees, is in no rock and behind no wall. That it then finds the way and swims, and doesn't just
  choose to stay where it is, is only tested.
- **No fish is ever inside a rock.** That holds after every minute and every move, and goes by the one
  cell that a fish is at, though it's drawn wider. That it swims around a rock, and doesn't skip
  across one, is only tested.
- **No rock is ever lost.** The three caves, two pillars, slab and boulder are each in the tank or in your
  hand. No rock overlaps another, hangs in the water or reaches the top three rows. That a rock lands
  below your hand, where it would topple, and that there's always somewhere to put it are only tested.
- **A day earns a star exactly when it should.** Each cichlid has eaten at least three flakes that day,
  and each other fish at least two. There were no more than five chases, and each cichlid ends the day
  holding at least 40 cells. Any other day ends the run of stars, and nothing else changes it.
- **Your hand does nothing while its column is out of view.** No rock is moved or turned, even in your
  hand, no plant is planted or pulled, no food is dropped and no move is taken back. Moving the hand or
  trying a move brings it into view, if any of the tank fits. A hand that's in view tries its move at
  once. Measuring how many columns fit, and that `u` too shows the hand, are only tested.
- **Taking back undoes your last move, and no more.** That's the last one with a rock or a plant that
  wasn't refused, however long ago it was, and it's taken back only once. The rocks and what you're
  holding are as they were before it. So are the plants, except that those that stayed in keep their
  growth. Each cichlid has the cave that it had, unless it has taken another or another fish has taken
  that one. That a cichlid keeps a cave that it has found since the move is only tested.
- **A move that you take back before any time passes leaves things as they were.** That's the rocks, the
  plants, what you're holding and each cichlid's water.
- **Taking back never changes the clock, the jar or what a diary records.** Nor does it change the flakes,
  the stars, your hand's column or any fish, except to move one that would be inside a rock.
- **Each chase has one cause, and keeps it.** The cause goes by how things stood just before the
  challenge, and temper is never blamed on a cichlid that has room. A day's causes add up to its chases.
- **The trouble map marks just the water that would be held, if its guess came true.** It supposes that
  every plant is fully grown, that a cichlid loses just a cave that it can't swim to, and that those
  without one take the free ones that they can swim to. Each cell has the first mark that applies. The
  real water can turn out differently, since a cichlid may take another cave, and a fight can change who
  gives way. Once the plants are grown, no cave is left to lose or take and your hand is empty, the map
  marks exactly the water that's held now. Which cichlid chooses first, and where the loaches would hide,
  are only tested.
- **Setting a rock down gives the map that you saw while holding it.** The map is up to date after every
  minute and every move, and turning it on or off changes nothing in the tank. That whole games are the
  same with it on or off is only tested.

A proof says nothing about a call that panics. Indexes and arithmetic that aren't proved safe are checked
at run time, and so are a few assumptions, such as that a settled cichlid has water to patrol.

## What's only tested

Generated games, some of them two days long, check the cells and each swim, challenge, meal and star
against separate code that's written from the rules. Others check taking back against a model that undoes
each kind of move by its own rule. In twelve random tanks, a fish that seeks a cave or
cover gets nearer with every step, from every cell that's open to the surface. Schooling, hiding, the
growth of plants, favorite places, the advice and the keys have example tests. One test wins the game
from the starting tank with the keys alone, on three seeds. With screened caves and careful feeding, at
least 14 of the seeds 1 to 20 reach peace within twelve days. Neither test shows that every seed can
be won.

In twelve games in which fish keep being walled in, no fish keeps still for three hours, not counting
time spent hiding, cowering or patrolling. Six recorded games with no water walled off check that the
rules for walls change nothing there.

The map's speed was measured by hand. It takes about 1 ms for the starting tank, and under 10 ms for the
slowest layout that a search found. A script runs that layout, but would only catch a stall.
