# Reviews

## 2027-01-08, at c6bad09

I found two small bugs, and no panic, lost rock or wrong count. Each input below starts with `--seed 1`
at 80 by 24, with the help closed and the game paused at 08:00. Columns count from 0.

### What I tried
- The built program in a terminal: sizes from 1 by 1 to 120 by 30, resizing with a diary and the report
  up, a stream of keys while the clock runs, no terminal, and seeds that are out of range.
- 12,000 random keys and resizes, with `u` among them. A held rock always had somewhere to go.
- 400 random games with moves taken back. A day later, no cichlid lacked a cave that it could swim to.
- Each of the 276 ways to move one starting cave, comparing the trouble map with what then happened.
- A game of 120 days. The heading and the diaries still fit, and a diary scrolls back to day 1.

### Bugs
1. **A message that's repeated can vanish almost at once.**
   - Input: move to column 50 and press Space. Wait just under four seconds, and press Space again.
   - Right answer: "There's no rock below your hand." stays for four seconds after the second press.
     NOTES.md says that a refusal clears "when the hand next moves or acts, or after four seconds", so
     the second press ends the first message and begins another.
   - What it did: the message was gone within about half a second of the second press, which was four
     seconds after the first. The later that press is, the more it looks as if the key did nothing.
     "There's nothing to take back." and "Here's your hand. Press the key again." do the same.
2. **A diary splits flakes that NOTES.md says make one entry.**
   - Input: move to column 16, press `f` three times, run to 09:00 and press `5` for Dot's diary.
   - Right answer: two entries, "08:04 Ate 2 flakes, left" and "08:24 Ate 1 flake, far left". NOTES.md
     says that flakes "eaten within 45 minutes of the first, on the same day and in the same fifth of
     the tank, make one entry".
   - What it did: three entries of one flake each, at 08:04 (left), 08:24 (far left) and 08:44 (left).
     The total is right. If the owner prefers this, it's the line in NOTES.md that's wrong.

### For the owner to decide
These follow README.md and NOTES.md, but could hurt a player.
- **Should the map warn when it's guessing who takes which cave?** Press `w`, and move the cave at 62 to
  24. The map has Brutus 47, Queenie 206 and Otto 129, with no `!`. With no further move, Brutus takes
  the other cave, and it becomes 242, 163 and 33!, so Otto is cramped.
- **Should the game say that a cave can't be entered?** Press `w`, and move the cave at 14 to 72, where
  the pillar blocks it. The map has Brutus 278 and Otto 0!, but it's Brutus who goes without. The advice
  is "Brutus is looking for a cave.", and nothing says that he can't get into the one that's left.
- **Should a turn that changes nothing count as a move?** Pull up the plant at 53, and press `t` over the
  pillar at 78. The screen doesn't change. Then `u` says "Taken back.", and the plant can't be had back.
- **Should `u` act while the hand is out of view?** This is the open question in NOTES.md. Lift the cave
  at 62, and press `1` and `u`. It takes a second `u`, though the ticket says that it works "with or
  without a diary open".
- **Should a key put the morning report away?** Pause at 08:15 on day 2, and press `w`. The report hides
  five rows of the water and the map, and stays until the clock has run on to 09:40.

## 2027-01-08, at 15e0f9d

The review above looked mostly at the keys and the counts, so this one followed the fish. I found two
bugs, both with a cichlid that's shut out of its home, and no panic. I didn't try the two above again,
and the code hasn't changed since. Each input starts as above, and no food is dropped. Rows count from 0
at the surface.

### What I tried
- 1,200 random games of three days, watching for a fish that's stuck, or that hunts, feeds or quarrels
  without end. Then the pillars, slab and boulder, each moved to columns 15 to 61 at six times of day.
- The trouble map's marks against where chases then happened, in the tests' winning layout, in 24 that a
  search made quiet, and with each way of turning the caves and planting one seedling.
- The built program: Ctrl-Z and `fg`, Ctrl-C, piped input, `NO_COLOR`, other values of `TERM`, 300 by 90,
  a diary on screens down to one row, and the help on small ones. The clock keeps its pace with the map on.

### Bugs
1. **A cichlid whose cave is blocked doesn't flee, and can then stay in one cell for hours.**
   - Input: run to 10:30. Lift the pillar at 1 and set it down at 37, across the mouth of Queenie's cave,
     while she's outside. Run to 22:50.
   - Right answer: she swims away when Brutus chases her, since the status line says that she "backs down
     and flees" and there's open water around her. Between chases she moves about, since she's
     restless, and NOTES.md says that a restless cichlid "prowls the tank".
   - What it did: from 16:02 on she stayed at column 17, row 11, on top of Brutus's cave. Her diary has
     "Fled Brutus" at 16:02, 17:16, 18:26, 19:36 and 21:12, and she didn't move for any of them. At 22:50
     it says "Now prowling". Each of those chases counts against the day.
2. **A cichlid that's shut out of its water hangs motionless for days.**
   - Input: move the cave at 62 to 60, and run to 10:30. Lift the slab at 28 and set it down at 51, where
     it bridges two caves and roofs over Otto's water while he's outside. Run to day 5.
   - Right answer: he goes on swimming, since he isn't walled in and most of the tank is open to him.
     Neither README.md nor NOTES.md has a cichlid keep still, except to wait for a flake.
   - What it did: he stayed at column 62, row 10, from 10:30 on day 1 through day 5. His diary says "Now
     patrolling", and "98% in open water, right".

### For the owner to decide
These follow README.md and NOTES.md, but could hurt a player.
- **Should water that a cichlid can't get to count as room?** In bug 2, Otto holds 43 cells, has no `!`
  in the roster or on the map, and the advice doesn't name him. Yet in bright light he may eat only in
  that water, so he can't be fed before 18:00.
- **Should row 10 be marked `T`, or the tetras keep out of it?** Plant at 39, press `w` and run to 17:32.
  Otto chases Zip at column 55, row 10, which the map marks as quiet. README.md says that the tetras
  school "above the bottom six rows", but Fizz and Zip also do so in the highest of those. In the tests'
  winning layout, that was 3 of the 33 chases of tetras in ten days.
- **Should `q` ask first?** It's beside `w`, `1`, `2` and Tab, and quits at once, even with a rock in the
  hand. Nothing is saved, so one slip loses the layout, the diaries and the stars.
- **Should a key bring the morning report back?** Sped up, it shows for two seconds. After that, nothing
  gives yesterday's tip or its chases by cause.
