# Reviews

## 2027-01-08, at c6bad09

I found two small bugs, and no panic, lost rock or wrong count. Each input below starts with `--seed 1`
at 80 by 24, with the help closed and the game paused at 08:00. Columns count from 0.

### What I tried
- The built program in a terminal: sizes from 1 by 1 to 120 by 30, resizing with a diary and the report
  up, a stream of keys while the clock runs, no terminal, and seeds that are out of range.
- 12,000 random keys and resizes, with `u` among them. A held rock always had somewhere to go.
- 400 random games with moves taken back. A day later, no cichlid lacked a cave that it could swim to.
- Each of the 276 ways to move one starting cave, comparing the trouble map with what then happened.
- A game of 120 days. The heading and the diaries still fit, and a diary scrolls back to day 1.

### Bugs
1. **A message that's repeated can vanish almost at once.**
   - Input: move to column 50 and press Space. Wait just under four seconds, and press Space again.
   - Right answer: "There's no rock below your hand." stays for four seconds after the second press.
     NOTES.md says that a refusal clears "when the hand next moves or acts, or after four seconds", so
     the second press ends the first message and begins another.
   - What it did: the message was gone within about half a second of the second press, which was four
     seconds after the first. The later that press is, the more it looks as if the key did nothing.
     "There's nothing to take back." and "Here's your hand. Press the key again." do the same.
2. **A diary splits flakes that NOTES.md says make one entry.**
   - Input: move to column 16, press `f` three times, run to 09:00 and press `5` for Dot's diary.
   - Right answer: two entries, "08:04 Ate 2 flakes, left" and "08:24 Ate 1 flake, far left". NOTES.md
     says that flakes "eaten within 45 minutes of the first, on the same day and in the same fifth of
     the tank, make one entry".
   - What it did: three entries of one flake each, at 08:04 (left), 08:24 (far left) and 08:44 (left).
     The total is right. If the owner prefers this, it's the line in NOTES.md that's wrong.

### For the owner to decide
These follow README.md and NOTES.md, but could hurt a player.
- **Should the map warn when it's guessing who takes which cave?** Press `w`, and move the cave at 62 to
  24. The map has Brutus 47, Queenie 206 and Otto 129, with no `!`. With no further move, Brutus takes
  the other cave, and it becomes 242, 163 and 33!, so Otto is cramped.
- **Should the game say that a cave can't be entered?** Press `w`, and move the cave at 14 to 72, where
  the pillar blocks it. The map has Brutus 278 and Otto 0!, but it's Brutus who goes without. The advice
  is "Brutus is looking for a cave.", and nothing says that he can't get into the one that's left.
- **Should a turn that changes nothing count as a move?** Pull up the plant at 53, and press `t` over the
  pillar at 78. The screen doesn't change. Then `u` says "Taken back.", and the plant can't be had back.
- **Should `u` act while the hand is out of view?** This is the open question in NOTES.md. Lift the cave
  at 62, and press `1` and `u`. It takes a second `u`, though the ticket says that it works "with or
  without a diary open".
- **Should a key put the morning report away?** Pause at 08:15 on day 2, and press `w`. The report hides
  five rows of the water and the map, and stays until the clock has run on to 09:40.
