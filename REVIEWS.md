# Reviews

## 2027-01-06, after `undo` was added
No bug found.

### What I tried
- A model of my own followed the built program through 6,000 races, three to a session, with 82,000 undos and 40,000 readings of the notebook. It agreed on every hill, question, tell, stamp, line of the story, warning from the fly, page and tally. That included undos with an empty ball, mixed case, CR LF, unusable answers, and the wrap after the largest seed.
- Each of those races gave the same bids in a fresh run, given only each turn's first boast, last boast and bid.
- The 8 ticket cases and the 17 changed old ones match in full, and README.md's two samples are what prints.
- Stalls, through a caller of the game's own rules. Every fixed boast and bid on seeds 2,000 to 201,999 ended by turn 121. With `undo`, every fixed first boast, last boast and bid on seeds 0 to 3,999 ended by turn 118.
- Signs, a byte-order mark, bytes that aren't UTF-8, a last line with no newline, quitting just after `undo`, bad seeds, input that can't be read, and the game piped into itself. At a terminal: color, `NO_COLOR` and Ctrl-D.

### For the owner to decide
These are as the ticket or NOTES.md says, so they aren't bugs. In the routines below, an amount that's too large is replaced by the most that's allowed.
1. **A boast that's taken back can still decide the turn.** On seed 4, after `2`, `2`, Dot bids 5 and climbs. After `12`, `undo`, `2`, `2`, she bids 0 and Vesper climbs. Over 2,000 races, an honest 2 every turn wins 9%, and wins 28% if a boast of 5 is taken back first. That's the best fixed routine that I found with `undo`, and the best without it wins 23% (boast 9, bid 3), so the gain is modest. Should the bluff be free?
2. **The fly's warning can come before her hint.** On seed 0, `1`, `undo`, `6` prints "Bruno still goes by your first boast, of 1." on turn 1. That gives away part of his habit before he has beaten you. Dot goes by your first boast too, and nothing that's printed says so. Is the line wanted?
3. **A stray number at "Race again?" ends the session,** and the notebook and the tally are lost with it. That lets piped races end. Should a terminal ask again?
4. **A rare race takes far more than five minutes.** On seed 33976, boasting 5 and bidding 1 takes 121 turns, or half an hour at 15 seconds a turn. Should Bruno break a stall sooner than turn 101?

### What's called proved
In a scratch copy, I made four slips at once, and `stet prove` still passed. The committed program has none of them. They show that these jobs are only tested:
- Showing each rival's own gesture. The slip showed Dot's for all three.
- Keeping the notebook from turn to turn. The slip emptied it before each turn.
- Keeping the tally from race to race. The slip gave Bruno a win between races.
- Stopping when you quit in mid-race. The slip offered another race.
