# Notes

## Rules that must always hold
1. The total amount of dung never changes.
2. The highest bidder climbs one ledge and pays what she bid. Nobody else climbs, pays or loses dung.
3. The payment sticks to the nearest beetle below. If there's nobody below, it waits in a heap at the bottom for the next beetle to end a later turn alone in last place, unless she won that turn's bid. What the printed rules say about the heap is what happens to it.
4. I slip back a ledge when I bid under my boast and someone else's bid equals my real bid, and never otherwise.
5. Rivals never peek at my bid.
6. A rival's tell never misleads me. If I follow the fly's hint about Bruno, I get his exact bid, on every turn.
7. The first beetle to the top wins, in about five minutes.
8. A beetle nearing the top never makes a rival ready to spend less than on an ordinary turn.
9. Repeating one boast and one bid doesn't stall the race for hundreds of turns.
10. The notebook agrees exactly with what I've been shown, and never gives away a sealed bid.
11. Every race plays just as a fresh run with its seed and my amounts would, whatever raced before it and however often I read my notes. The rivals' sealed bids go by my first boast of a turn, and everything else by my last, so that run needs only those two.
12. `undo` never changes a turn whose bids have been shown.
13. One or two stray amounts after a race never cost me my notebook or my tally.
14. An endless supply of `0` or `all` ends the game, with exit 0.
15. Before a race asks me anything, I've been shown the seed that replays it.

## Other rules that a player would notice

### A turn
- Beetles boast in the order Bruno, Dot, Vesper, me.
- A boast can't exceed the ball, except that a beetle with nothing may boast 1. A bid may exceed its boast, and that's never punished.
- A turn is settled in this order: the climb, the payment, the slips, the heap. So the payment can stick to a beetle on the ledge that the climber has just left.
- Someone climbs every turn, even if all the bids are 0.
- If several beetles share the nearest ledge below, the payment sticks to the smallest ball, and then to whoever boasted first.
- A climber who is caught still pays, and slips back, even from the top. Nobody slips below the bottom.
- A beetle is passed when one who was level with her, or below her, ends the turn above her. That includes being passed by slipping.

### Typing an answer
- Case and extra spaces don't matter. `q` stands for `quit`, and `h` or `?` for `help`.
- An answer that can't be used is asked for again. The end of the input is the same as `quit`, and both exit with 0.
- During a race, a number may have a sign, so `+3` is 3. At "Race again?", only `all` or a line of digits is an amount.

### Taking back a boast
- I can take back a boast as often as I like, and `undo` is free to use as a bluff. The new boast has the usual limit. The hill, the rivals' boasts and their gestures aren't printed again.
- If Bruno's horn is down, and the hint would give the wrong bid with my new boast, one line follows that boast: `A fly whispers: Bruno still goes by your first boast, of 4.` It does so even before she has given her hint.
- At any question for a boast, `undo` prints `There's no boast to take back.` and asks again. At "Race again?" it can't be used.
- The last line of the printed rules tells of `undo`.

### The notebook
- `notes` prints the pages in the order of boasting, and asks again. After `notes`, any name but a rival's can't be used.
- A turn is entered when its bids are shown. Before the first, all that prints is that the notebook is empty.
- A page has a row for each gesture seen, most seen first, then alphabetically. Every wording of the dance is "dances on her ball", and of the horn "lowers his horn".
- Then come "just passed" and "not just passed", by whether she was passed on the turn before. On turn 1 of any race, nobody was. A row never seen is left out, even if it applies now.
- "seen" counts turns. "bids" is her lowest and highest, or one number if they're equal. "under" counts bids below her boast. "topped" counts bids above all three other boasts, as spoken, my last one included. "latest" gives the row's last three at most, oldest first.
- `>` marks the passed row that applies this turn and, once the gestures are shown, the one she has just made. That includes a boast that's asked for after `undo`. Between races nothing is marked. The legend prints once, last.

### Seeds, and racing again
- A race begins with a line such as `This race's seed is 271.`, and then a blank line. It comes straight after the rules in the first race, and `help` doesn't repeat it. In a later race it comes after a blank line and the race's number, with no rules.
- After the winner's lines come the tally of races won, and the question "Race again?".
- There, `y` stands for `yes`, and `no`, `n` or `quit` stops, with exit 0. An empty line can't be used.
- The reminder after a stray amount is `The race is over. Type yes to race again, or no to stop.` Other answers neither add to the count of amounts nor clear it.
- Whether I stop or go on, the finished race's seed prints next. Quitting in mid-race gives that race's seed, and no tally.
- The next race's seed is one more than the last, and 0 follows the largest. A `--seed` beyond the largest, 18446744073709551615, is refused with exit 2.

### The rivals' habits
- **Bruno** lowers his horn and bids one more than the loudest of the others' boasts, as he believes them, if he can afford that. Otherwise he bids one less than his own boast, or 0 if he boasted 0.
- **Dot** dances on her ball exactly when she bids 5 or more. Her boast means nothing.
- **Vesper** bids exactly her boast, except on the turn after she's passed, when she bids half of it, rounded down.
- A rival keeps her habit even when that lets someone win. Any other gesture is a fidget, and means nothing.
- Bruno breaks a stall, as rule 9 needs. Once 50 turns in a row have ended with a beetle one ledge from the top, he boasts 0, so he can't be caught. That lasts until nobody is on that ledge. From turn 101 he boasts 0 for the rest of the race, wherever the beetles stand.
- If my bid last turn differed from my boast, Bruno and Dot ignore this turn's boast, and expect that bid again. They never believe a boast beyond its ball.
- On an ordinary turn, a rival is ready to spend an eighth of her ball, rounded down, plus 1 to 3 by chance. It's never more than her ball.
- One ledge from the top, she's ready to spend her whole ball.
- If she's lower, and her ball is larger than that of everyone who is one ledge from the top, she's ready to spend one more than the largest of those balls, or the most that she would on an ordinary turn if that's more. There's no chance in it. If her ball only equals the largest, it's an ordinary turn.
- Bruno boasts 2 to 4, and Dot 1 to 4. Vesper boasts what she's ready to spend, plus 1 to 3 by chance if she has been passed. None boasts more than her ball, except that Vesper boasts 1 if she's passed with nothing.
- Bruno and Dot can afford a price that's within the ball, and at most one more than they're ready to spend.
- One ledge from the top, Dot bids her whole ball. Elsewhere her price is one more than the loudest of the others' boasts, as she believes them, and at least 5. If she can afford it, she bids that or one more by chance, or what she's ready to spend if that's more. Otherwise she bids 0 to 3.
