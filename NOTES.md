# Notes

## Rules that must always hold
1. A fish challenges only an intruder that it can see. It never sees through a rock or a plant.
2. Whether a fish backs down depends only on the two sizes and on how their past meetings went.
   Being bigger, or having won more, never makes a fish more timid.
3. Each flake is eaten once or reaches the bottom. None is eaten twice, and none goes missing.
4. The diaries agree exactly with the count of flakes eaten, on each day and in each part of the tank.
5. A fish claims only water that can be seen from its cave, and the overlay shows just those claims.
6. No fish is ever inside a rock, and no rock is ever lost.
7. Every flake that a fish eats is one that its feeding rules allowed at that moment.
8. A cichlid that's free to challenge does so when it sees an intruder, and a feeding fish takes a flake
   that it's allowed and can reach.
9. A day earns a star exactly when every fish ate what it needs, no cichlid ends it restless, and there
   were no more than five chases.
10. The starting tank can be won by the player's own moves.
11. No fish ranks above one that it gives way to, unless some give way in a circle.
12. A fish that's left to seek a cave or cover gets there, if there's a way.
13. No key moves or turns a rock, plants, pulls a plant or drops food while the hand is out of view.
14. The same seed and the same moves in the tank give the same game, whatever the player looks at.
15. A day's causes add up to its chases, and nothing later changes a chase's cause.
16. Setting a rock down gives just the trouble map that was shown while it was held.
17. With nothing left to look ahead to, the trouble map marks exactly the water that's held.
18. A move that's taken back before any time passes leaves the rocks, the plants, what's in the hand and
    each cichlid's water just as they were.
19. Taking back never changes the clock, the jar or what a diary records.
20. After every minute, each cichlid that has a cave can swim to it.
21. No fish keeps still because it's making for a place that it can't reach, unless it's waiting for a flake.

## Other rules that a player would notice
- No fish dies, and the game never ends by itself. The lights are on a timer, and a run touches no file.
- A fish picks again at once when a rock lands on the cell that it was making for.
- Fish see 40 columns in bright light and 16 in dim. A row counts as two columns. A fish among leaves
  neither sees nor is seen.
- A cave's owner claims up to three columns from its mouth for each point of its size. Where claims
  overlap, the water is disputed until one fish gives way to the other, which then has it alone.
- A cichlid with no cave, or with fewer than 40 cells, is restless. It prowls the tank and picks on any
  fish that it sees within 10 columns. Room is judged at the end of the day.
- Any other cichlid in sight is an intruder, wherever it is. A cichlid makes no challenge before 10:00 on
  the first day, on its way to a free cave, soon after another, or of a fish that it gives
  way to.
- A fish backs down if its size, less the other's, plus twice its lead in their meetings, is -3 or less.
  Otherwise they fight, and the odds go by size. Meetings are never forgotten.
- Where giving way doesn't settle the pecking order, the fish that gives way to fewer comes first, then
  the one that has a losing score against fewer, and then the bigger.
- Of three cichlids that give way in a circle, the biggest ranks first.
- A fish makes for the free cave, plant or corner that's fewest steps away. A loach that's walled in
  cowers where it is, but flees and forages in the water that it has.
- Tetras that are cut off from Pip each roam the water that's open to them, and rejoin him when the way
  opens. Pip, or a restless cichlid, swims about in the water that he has.
- In a diary, a flake joins only its fish's latest meal, and only if it's eaten within 45 minutes of that
  meal's first flake, on the same day and in the same fifth of the tank. Otherwise it starts an entry.
- A loser flees to somewhere that it can reach, and picks again if its way is then blocked. A wall that
  parts two sparring fish ends the sparring, and the loser flees at once. A tetra that flees takes the
  school with it, unless it's cut off from Pip.
- A chase ends when the chaser loses sight of the loser. The loser is off its food for a while.
- A cichlid needs 3 flakes a day and the others need 2, but all will eat more. The jar has 8 pinches of
  6 flakes each morning. Fish smell food from 20 columns, seen or not.
- A settled cichlid goes for and takes only flakes in water that it holds, disputed water included,
  unless the lights are dim and it's still hungry. A restless one eats anywhere, at any hour.
- A loach eats only in dim light, and when it hasn't lately seen a cichlid. It takes only flakes in the
  bottom six rows, 10 to 15. It's the flake's row that counts, and not the fish's.
- A loach looks for cichlids once a minute, before it swims, and may still bite in the minute that it
  darts into view.
- A fish goes by smell, and waits while its nearest flake is one that it can't get to.
- A flake that a fish may not take sinks on for others, and doesn't keep it from another in its reach.
- Flakes sift down through rocks, and can't be eaten while they're in one, or once they've landed.
- A rock needs support under or on both sides of its middle, can't reach the top three rows, and can't
  be lifted from under another. A fish rises clear of one that's set down on it, but can be walled in.
- A cichlid keeps a cave that's turned, and loses one that's lifted. It loses one that it has no way to
  swim to in the next minute, and is then like any other without one. Walled in with its cave, it keeps it.
- Taking a move back at once gives each cichlid the cave that it had before the move, unless that's taken
  or the fish has another. If it still can't swim there, it loses the cave again in the next minute.
  Taking back a set-down cave evicts any owner.
- There are six plants. They grow only in bright light, stand on whatever is highest in their column,
  and start again as seedlings when they're replanted. One that `u` puts back is as tall as when it was
  pulled.
- A screen that's too narrow for the tank follows the fish whose diary was last opened, until the hand
  moves or is shown. Opening any diary follows its fish again.
- While the hand's column is out of view, Space, Enter, `t`, `p` and `f` only show the hand, and say
  "Here's your hand. Press the key again." That's so with a rock in the hand, for a move that would be
  refused, and however fast the keys come. The diary stays open, unless no column of the tank is in view.
- `u` does the same if there's a move to take back. If there's none, it says so and leaves the view
  alone. Only the hand has to be in view, and not the rock or plant that's put back.
- Turning a pillar is a move, though it looks the same, so it's what `u` then takes back.
- A fish rises clear of a rock that `u` puts back or turns back on it (rule 6). No other fish moves.
- "Taken back." and "There's nothing to take back." clear as a refusal does.
- The hand is also out of view where no row of the tank shows (five rows or fewer, with no diary).
- The hand's message clears as a refusal does: when the hand next moves or acts, or after four seconds.
  Those count from the latest press that gave the message, and start again after the help has been open.
- `q` says "Nothing is saved. Press q again to quit.", and quits only if it's pressed while that stands.
  It clears after four seconds or at any other of the game's keys, which does its usual job. Esc and the
  keys that scroll a diary count, even with none open, and a key that the game never uses doesn't.
- A chase's cause goes by how things stood just before its challenge. It's rival if the intruder was a
  cichlid, tetra or loach if it was one of those in the challenger's water, and otherwise temper.
- After more than five chases, the morning report gives their causes in that order, without any that had
  none. It ends with a tip for the commonest (the earlier, in a tie), which names the cichlid that made
  the most challenges with that cause (the bigger, in a tie). After five or fewer there's no tip.
- No key hides or recalls the morning report. It's up from 08:00 until 09:40.
- A report that's too tall for the screen moves up, but never over the hand's row. What still doesn't fit
  is lost from its end.
- The advice is about the biggest restless cichlid, even if it's a smaller one that has lost water. If
  the biggest would hold 40 cells by giving way to nobody, it has "lost water" to the fish that it gives
  way to whose claim covers most of those cells (the bigger, in a tie). A claim counts there even where a
  third fish has taken it in turn.
- If the advice is about a cichlid with no cave, and the tank has a free one but it can swim to none, it
  says "Otto can't get to a cave. Move or turn a rock to open the way.", with that fish's name.
- The trouble map goes by bright light at any hour, and by who gives way now. A loach's hiding place
  goes by where that loach is now, once it has risen clear of the rock in the hand, so `L` can move as
  the loaches do.
- The map gives no cichlid a cave that it couldn't swim to, even its own. One that's shut out of every free
  cave is shown as `0! R0 T0 L0`, and "would have no cave" means that none would be free.
- Who takes which free cave is the map's guess, and the map gives no warning of that.
