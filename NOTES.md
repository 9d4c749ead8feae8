# Notes

## Rules that must always hold

### Quarrels
1. A fish challenges only an intruder that it can see, and never sees through a rock or a plant. A cichlid
   that's free to challenge does so when it sees one.
2. Whether a fish backs down depends only on the two sizes and on how their past meetings went.
   Being bigger, or having won more, never makes a fish more timid.
3. No fish ranks above one that it gives way to, unless some give way in a circle.
4. A day's causes add up to its chases, and nothing later changes a chase's cause.

### Food
5. Each flake is eaten once or gets to the bottom. None is eaten twice, and none goes missing.
6. A fish eats only a flake that its feeding rules allow at that moment, and a feeding fish takes such a
   flake when it's near enough to bite.
7. The diaries agree exactly with the count of flakes eaten, on each day and in each part of the tank.

### Caves, rocks and swimming
8. A fish claims only water that can be seen from its cave, and the overlay shows just those claims.
9. After every minute, each cichlid that has a cave can swim to it.
10. No fish is ever inside a rock, and no rock is ever lost.
11. A fish that's left to seek a cave or cover gets there, if there's a way. No fish keeps still because
    it's making for a place that it can't reach, unless it's waiting for a flake.

### The player
12. A day earns a star exactly when every fish ate what it needs, no cichlid ends it restless, and there
    were no more than five chases.
13. The starting tank can be won by the player's own moves.
14. The same seed and the same moves in the tank give the same game, whatever the player looks at.
15. No key moves or turns a rock, plants, pulls a plant or drops food while the hand is out of view.
16. Taking back never changes the clock, the jar or what a diary records. Before any time has passed, it
    leaves the rocks, the plants, what's in the hand and each cichlid's water just as they were.
17. Setting a rock down gives just the trouble map that was shown while it was held. With nothing left to
    look ahead to, the map marks exactly the water that's held.

## Other rules that a player would notice

### The game
- No fish dies, and the game never ends by itself. The lights are on a timer.
- In any distance, a row counts as two columns.

### Rocks and plants
- A rock needs support under or on both sides of its middle, and can't be lifted from under another.
- A fish rises clear of a rock that's set down, turned or put back on it, but can be walled in.
- Plants grow only in bright light, stand on whatever is highest in their column, and start again as
  seedlings when they're replanted. A fish among leaves neither sees nor is seen.

### Caves
- A cave's owner claims up to three columns from its mouth for each point of its size. Where claims
  overlap, the water is disputed, and both hold it until one gives way to the other.
- A cichlid keeps a cave that's turned, and loses one that's lifted. It loses one that it can't swim to in
  the next minute, and is then like any other without one. Walled in with its cave, it keeps it.

### Swimming
- A fish makes for the free cave, plant or corner that's fewest steps away.
- A fish picks again at once when a rock lands on the cell that it was making for, or blocks the way
  there, even as it flees.
- Pip, or a restless cichlid, roams the water that he has. So does each tetra that's cut off from Pip,
  until the way opens. A loach that's walled in cowers where it is, but flees and forages in its water.

### Quarrels
- An intruder is any other cichlid, a fish in the cichlid's water or, if it's restless, any fish within
  10 columns. A cichlid makes no challenge before 10:00 on the first day, on its way to a free cave, or
  soon after another.
- A fish backs down if its size, less the other's, plus twice its lead in their meetings, is -3 or less,
  and so loses the meeting. Otherwise they fight, and the odds go by size. Meetings are never forgotten.
- A wall that parts two sparring fish ends the sparring, and the loser flees at once. A tetra that flees
  takes the school with it, unless it's cut off from Pip.
- A chase ends when the chaser loses sight of the loser, which is off its food for a while. Its cause
  goes by how things stood just before its challenge.
- Where giving way doesn't decide the pecking order, the fish that gives way to fewer comes first, then
  the one that has a losing score against fewer, and then the bigger. Of three cichlids that give way in
  a circle, the biggest ranks first.

### Feeding
- All fish will eat more than they need. They smell food from 20 columns, seen or not, and can bite two
  columns or one row away.
- A fish that's neither full nor frightened goes for the nearest flake that it may have, and waits if it
  can't get there. The exceptions are a fish in a quarrel, a tetra that's still swallowing, a cichlid with
  a cave to find, and a loach that has lately seen a cichlid.
- A loach looks for cichlids once a minute, before it swims, and may still bite in the minute that it
  darts into view. It's the flake that has to be in the bottom six rows, 10 to 15, and not the loach.
- A flake that a fish may not take sinks on for others, and doesn't keep it from biting another.
- Flakes sift down through rocks, and can't be eaten while they're in one, or once they've landed.

### Diaries
- `d` opens the diary of the fish that's nearest the hand, and Tab goes round them all. Each is newest first.
- A flake joins only its fish's latest meal, and only if it's eaten within 45 minutes of that meal's
  first flake, on the same day and in the same fifth of the tank. Otherwise it starts an entry.

### The hand out of view
- A narrow screen follows the fish whose diary was last opened, until the hand moves or is shown. The hand
  is also out of view where no row of the tank shows (five rows or fewer, with no diary).
- While it's out of view, Space, Enter, `t`, `p`, `f` and `u` only show it, and say "Here's your hand. Press
  the key again." That's so with a rock in the hand, for a move that would be refused, and however fast
  the keys come. The diary stays open, unless it hides the whole tank. With nothing to take back, `u`
  says so and leaves the view alone.

### Taking back
- `u` goes back one move, however long ago it was, and whether or not its rock or plant is in view.
  Feeding, moving the hand and a refused move don't count. Turning a pillar does, though it looks the same.
- A pulled plant returns as tall as it was. Each cichlid at once has the cave that it had before the move,
  unless that's taken or the fish has another. If it still can't swim there, it loses the cave again in
  the next minute. Taking back a set-down cave evicts any owner. The hand stays where it is, and so does
  each fish, except to clear a rock.

### Messages
- A message in answer to a key clears when the hand next moves or acts, or after four seconds. Those count
  from the latest press that gave it, and start again after the help has been open.
- `q` quits only while "Nothing is saved. Press q again to quit." stands. Any other of the game's keys
  clears that too, and does its usual job. Esc and the keys that scroll a diary count, even with none
  open, and a key that the game never uses doesn't.

### The advice and the morning report
- The advice is about the biggest restless cichlid, even if it's a smaller one that has lost water. If
  the biggest would hold 40 cells by giving way to nobody, it has "lost water" to the fish that it gives
  way to whose claim covers most of those cells (the bigger, in a tie). A claim counts there even where a
  third fish has taken it in turn. If it has no cave, and the tank has a free one but it can swim to none,
  it "can't get to a cave".
- The report is up from 08:00 until 09:40, and no key hides or recalls it. If it's too tall for the screen
  it moves up, but never over the hand's row, and what still doesn't fit is lost from its end.
- Only after more than five chases does it give their causes and a tip. The causes are in the order rival,
  tetra, loach, temper, without any that had none. The tip is for the commonest (the earlier, in a tie),
  and names the cichlid that made the most challenges with that cause (the bigger, in a tie).

### The trouble map
- The map goes by bright light at any hour, and by who gives way now. A loach's hiding place goes by where
  that loach is now, once it has risen clear of the rock in the hand, so `L` can move as the loaches do.
- It gives out the free caves from left to right, upper first, to the biggest cichlid first, with no
  warning that this is a guess. It gives no cichlid a cave that it couldn't swim to, even its own. One
  that's shut out of every free cave is shown as `0! R0 T0 L0`, and "would have no cave" means that none
  would be free.
