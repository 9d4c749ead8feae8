# Peace in the Fish Tank

This is an aquarium game for the terminal, in which all the trouble is social. Three cichlids claim the
water that they can see from their caves, and chase the intruders that they spot. Five tetras swim in a
school and get to the food first. Two loaches hide until the lights dim at 18:00. You move rocks, grow
plants and choose where the food falls, so that the cichlids lose sight of each other and the loaches
get to eat.

A day runs from 08:00 to 23:00, and takes 90 seconds. It earns a star if all of these are true:

- Each cichlid has eaten at least three flakes, and each other fish at least two.
- Each cichlid ends the day with room, which means a cave and at least 40 cells of water. One that has
  less is restless, and picks on any fish that comes near.
- There were no more than five chases.

Three stars in a row bring peace, and any other day starts the count again.

## A first game

In a terminal of 80 by 24, build the game and start it. Without `--seed`, each game is different.

    stet build
    tmp/main --seed 1

1. Press Space to close the help, `z` to pause and `w` to show the trouble map. The clock runs until you
   pause, so your time, fish and plant will be a little further on than these.

```
Day 1 08:00 paused  Chases 0/5  ☆☆☆            Flakes 0 eaten, 0 sunk, 0 falling
                                        ▼
▂▂▃▃▄▄▄▃▃▂▂▂▂▃▃▄▄▄▃▃▂▂▂▂▃▃▄▄▄▃▃▂▂▂▂▃▃▄▄▄▃▃▂▂▂▂▃▃▄▄▄▃▃▂▂▂▂▃▃▄▄▄▃▃▂▂▂▂▃▃▄▄▄▃▃▂▂▂▂▃
             ><(((°>><>      ><>     ~≈≈≈°
                   R   ><>      ><>      ><((°>
                RRRRRRRRRR><>     ~≈≈≈°                     ><(°>
                RRRRRRRRRRRRRRRRRRRRRRRRRR
                 RRRRRRRRRRRRRRRRRRRRRRRR                R
                 RRRRRRRRRRRRRRRRRRRRRRRR             RRRRRR
                 RRRRRRRRRRRRRRRRRRRRRRRR              RRRRR
                  RRRRRRRRRRRRRRRRRRRRRR            ¦¦¦TTRR
                  RRRRRRRRRRRRRRRRRRRRRRR           ¦¦¦TTTT
                  RRRRRRRRRRRRRRRRRRRRRRRR          ¦¦¦TTTT
▄█▄               RRRRRRRRRRRRRRRRRRRRRRRRR         ¦¦¦LLL                   ▄█▄
███               RRRRRRRRRRRRRRRRRRRRRRRRR         ¦¦¦LLL                   ███
███       ▄██████▄▄RRRRRRRRRRRRRRRRRRRR▄▄██████▄    ¦¦¦LLL▄▄██████▄          ███
███       ███▀RRRRRRRRRRRRRRRRRRRRRRRRRRRRRR▀███    ¦¦¦LLLLLLL·▀███  ▄▄███▄▄ ███
███       ███RRRRRRRRRR▄████████▄▄RRRRRRRRRRR███    )()LLLLLLL··███  ███████ ███
███       █████▄▄▄▄RRRR▀█████████▀RRRRR▄▄▄▄█████    ()(LLL▄▄▄▄█████  ▀█████▀ ███
.· .   ·  · .     .·:.· . :. :.     .·:  : ·     · .  .·:     :. :. : ·:.·:
Brutus 272 R272 T0 L0  Queenie 222 R222 T0 L0  Otto 53 R14 T10 L26
Chases: 0 rival, 0 tetra, 0 loach, 0 temper  R=sees rival T=tetras L=loaches
Brutus is looking for a cave.
Space rock  t turn  p plant 5  f feed 8  o claims  w map  d diary  ? help q quit
```

2. Your hand is the `▼` at the top. Each `R` is water from which its owner could see a rival, and there's
   a lot of it, since the caves face each other. Type `HHHt` to go left and turn the first cave around,
   and then `LLLLLLt` to turn the last one.
3. Type `HHHHp` to plant a seedling on the flat slab. The map shows at once what it will hide when it's
   grown. The line below the tank is now down to `Brutus 147 R117` and `Queenie 89 R44`.
4. Press `w` to put the map away, `f` to drop some food and `z` to let the clock run. When the tetras have
   eaten, press `4` to read Pip's diary, and `d` to close it.
5. Keep moving rocks and plants until the map has few letters left. The line above the keys gives advice,
   and each morning a report says how the day before went. Feed the tetras before 18:00, or they'll take
   what's meant for the loaches. To quit, press `q` twice. Nothing is saved.

## The keys

| Key | What it does |
|-|-|
| ← → or `h` `l` | Move your hand. With Shift it goes eight columns. |
| Space or Enter | Lift the rock below your hand, or set it down. |
| `t` | Turn a rock around, so that a cave faces the other way. |
| `p` | Plant a seedling, or pull up a plant. You have six. |
| `f` | Drop a pinch of six flakes. You have eight pinches a day. |
| `u` | Take back your last move with a rock or a plant, from any column. Time doesn't go back. |
| `o` | Show who claims what. |
| `w` | Show the trouble map. It and `o` replace each other. |
| `d`, Tab, `1` to `0` | Open a fish's diary. ↑ and ↓ scroll it, and `d` or Esc closes it. |
| `s`, `z` | Speed up, or pause. You can rearrange the tank while it's paused. |
| `?` | Show the help. |
| `q` | Quit. It asks first, so press it again. In the help it quits at once, as Ctrl-C does anywhere. |

At 120 columns, a diary fits beside the whole tank. Where the whole tank doesn't fit, the view follows
your hand, or the fish whose diary you open. If your hand is out of view, a key that uses it only brings
the view back, and you press the key again to act.

## The trouble map

The map looks ahead. It shows the water that each cichlid would hold if you set down the rock in your
hand (unless that would be refused), every plant were fully grown and the free caves were taken. It's a
guess, since a cichlid may take another cave, and a fight can change who gives way to whom.

| Each cell's first mark that applies | What it means |
|-|-|
| `R` | In bright light, it's in sight of another cichlid's water, or it's disputed. |
| `T` | It's above the bottom six rows, where the tetras school. They sometimes stray lower. |
| `L` | It's within 8 columns of where a loach would hide or cower. |
| `·` | It's quiet. |

A faint `¦` is a leaf that has yet to grow. Below the tank, `Otto 53 R14 T10 L26` gives Otto's cells and
how many have each letter, with `!` if he has fewer than 40. Take care not to wall water off with rocks,
since a cichlid that can't swim to its cave loses it.

The next line gives today's chases by cause. That's *rival* if the intruder was a cichlid, *tetra* or
*loach* if it was one of those in the challenger's water, and *temper* if a restless cichlid picked on
it elsewhere.

## What's proved

`stet prove` shows that these rules hold in every game, unless the program panics. Some indexes, sums
and assumptions are only checked as it runs.

**Sight and quarrels**
- Two fish see each other exactly when no rock or leaf touches the line between them, and they're within
  40 columns, or 16 in dim light.
- A fish challenges only an intruder that it can see. A cichlid that's free to challenge does so whenever
  it sees one that isn't in a quarrel, and that it doesn't give way to.
- Whether a fish gives way depends only on the two sizes and the pair's past meetings. Being bigger or
  having won more never makes it more timid.
- The pecking order puts each fish below all that it gives way to, unless some give way in a circle.
- Each chase has one cause and keeps it, and a day's causes add up to its chases.

**Food, diaries and stars**
- Every flake is in exactly one place: sinking deeper each minute, in one meal, or on the bottom.
- A fish eats only when it's neither full nor frightened. A loach eats only in dim light, and only flakes
  in the bottom six rows. A cichlid eats only flakes in its own water, unless it's restless, or hungry in
  dim light.
- A feeding fish that has swallowed takes a flake if there's one at its mouth that it may have.
- A diary agrees exactly with its fish's meals, for each day and each part of the tank, and has as many
  retreats as its fish has lost meetings.
- A day earns a star exactly when it meets the three conditions at the top of this page.

**Caves and rocks**
- A cichlid holds just the nearby water that can be seen from its cave's mouth, except what's claimed by
  a fish that it gives way to. No two share a cave.
- After every minute, each cichlid that has a cave can swim to it, and no minute takes a cave from one
  that can.
- No fish makes for a place that it can't swim to, except for a flake.
- The cell that a fish is at is never in a rock.
- No rock is ever lost, overlaps another, hangs in the water or stands in the top three rows.

**Your moves and the map**
- Your hand changes nothing in the tank while its column is out of view.
- Taking back restores the rocks, the plants and what you held before your last move, though plants that
  stayed in keep their growth. If no time has passed, each cichlid's water is as it was too.
- Taking back never changes the clock, the food, the stars or what a diary records.
- The trouble map is up to date after every minute and every move. It marks just the water that would be
  held if its guess came true, and gives each cell the first mark that applies.
- Setting a rock down gives the map that you saw while you held it.

## What's only tested

Nothing about the screen is proved. All that's drawn or written there, how many columns are in view and
which key does what are only tested, by `stet test`. So are these:

- The tests check when a cichlid is free to challenge, which intruder it picks, just when a fish gives
  way, the odds in a fight, the chase itself, and ties and circles in the pecking order.
- They check that fish find their way around rocks and keep swimming, and how they school, hide, take
  fright and move into caves.
- They check where a rock lands or topples, how plants grow, how many pinches are left, and how a diary
  groups and describes what happened.
- They check which cichlid the map lets choose first, where it expects the loaches to hide, and that a
  game is the same with the map on or off.
- One test wins from the starting tank with the keys alone, on three seeds. In another, a good layout
  wins on at least 14 of 20 seeds. Neither shows that every seed can be won.

Generated games also check the main rules against separate code. The map's speed was only measured by
hand. It takes about 1 ms for the starting tank, and under 10 ms for the slowest layout that a search found.
