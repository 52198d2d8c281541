# Reviews

## 2027-01-06, after `undo` was added
No bug found.

### What I tried
- A model of my own followed the built program through 6,000 races, three to a session, with 82,000 undos and 40,000 readings of the notebook. It agreed on every hill, question, tell, stamp, line of the story, warning from the fly, page and tally. That included undos with an empty ball, mixed case, CR LF, unusable answers, and the wrap after the largest seed.
- Each of those races gave the same bids in a fresh run, given only each turn's first boast, last boast and bid.
- The 8 ticket cases and the 17 changed old ones match in full, and README.md's two samples are what prints.
- Stalls, through a caller of the game's own rules. Every fixed boast and bid on seeds 2,000 to 201,999 ended by turn 121. With `undo`, every fixed first boast, last boast and bid on seeds 0 to 3,999 ended by turn 118.
- Signs, a byte-order mark, bytes that aren't UTF-8, a last line with no newline, quitting just after `undo`, bad seeds, input that can't be read, and the game piped into itself. At a terminal: color, `NO_COLOR` and Ctrl-D.

### For the owner to decide
These are as the ticket or NOTES.md says, so they aren't bugs. In the routines below, an amount that's too large is replaced by the most that's allowed.
1. **A boast that's taken back can still decide the turn.** On seed 4, after `2`, `2`, Dot bids 5 and climbs. After `12`, `undo`, `2`, `2`, she bids 0 and Vesper climbs. Over 2,000 races, an honest 2 every turn wins 9%, and wins 28% if a boast of 5 is taken back first. That's the best fixed routine that I found with `undo`, and the best without it wins 23% (boast 9, bid 3), so the gain is modest. Should the bluff be free?
2. **The fly's warning can come before her hint.** On seed 0, `1`, `undo`, `6` prints "Bruno still goes by your first boast, of 1." on turn 1. That gives away part of his habit before he has beaten you. Dot goes by your first boast too, and nothing that's printed says so. Is the line wanted?
3. **A stray number at "Race again?" ends the session,** and the notebook and the tally are lost with it. That lets piped races end. Should a terminal ask again?
4. **A rare race takes far more than five minutes.** On seed 33976, boasting 5 and bidding 1 takes 121 turns, or half an hour at 15 seconds a turn. Should Bruno break a stall sooner than turn 101?

### What's called proved
In a scratch copy, I made four slips at once, and `stet prove` still passed. The committed program has none of them. They show that these jobs are only tested:
- Showing each rival's own gesture. The slip showed Dot's for all three.
- Keeping the notebook from turn to turn. The slip emptied it before each turn.
- Keeping the tally from race to race. The slip gave Bruno a win between races.
- Stopping when you quit in mid-race. The slip offered another race.

## 2027-01-06, a second look, where the first didn't go
No bug found.

### What I tried
- Players who go only by the screen, through 6,200 races of the built program. Some played to win, and others to stall, to hoard, or to feed one rival or the heap. My own model agreed on every hill, tell and stamp, including Bruno's boast of 0 after a long standoff and after turn 100. The longest race took 113 turns.
- Every bar of those 145,000 posters had the right length, with largest amounts from 0 to 48. No line was wider than 80 columns. Dot's fidgets showed no link to her small bids.
- README.md's player who reads the tells, rebuilt to use only what's printed, won 80% of 1,000 races.
- 30,000 random routines that repeat every two to four turns. All ended by turn 106. A climber was caught at the top four times, and each time the race went on.
- 500 runs with no seed. The seed that each printed replayed it exactly.
- A session of 12,000 races, which took 2 seconds, with no growth in memory.
- Answers that arrive in pieces, a pipe that doesn't block, suspending and resuming, and a wait of five minutes at the bid. A file of answers that's replaced in mid-game plays on unchanged. One that's cut short gives an error, as does output to a full disk.
- Text that resembles a number (`1_0`, `0x5`, `1e1`, `010`, wide digits, control characters), odd options, and terminals with no color, 16 colors, 256 and true color.

### For the owner to decide
Neither is a bug, and the four above are still open.
1. **A rich rival can let a poor leader win.** README.md names this gap: "She may still bid less." With `yes 2 | tmp/main --seed 1750`, turn 21 has Dot on ledge 4 with a ball of 4. Bruno has 21 and is ready to spend 5, which would stop her. But he won't pay the 7 that would top Vesper's false boast of 6, so he bids 3, and Dot wins. With an honest 2 every turn, 171 of 2,000 races ended on a turn when a rival had more than everyone on ledge 4. That follows from the habits in NOTES.md. Should a rival break her habit to stop a win, though her tell would then be less dependable?
2. **Ctrl-C leaves without giving the seed.** Run `tmp/main` with no seed, play a turn, and interrupt it. That race can't be replayed, as it can after `quit` or Ctrl-D. Should the seed print at the start too?
