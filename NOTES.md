# Notes

## Open questions about the spec
- **What is "an equal bid"?** It's read as a bid equal to the liar's real bid, so you catch a liar by guessing what she really commits. It could also mean a bid equal to her boast.
- **Who is "the next straggler"?** It's read as the next beetle to end a turn alone on the lowest ledge, without having won that turn's bid. Dung that reached the bottom this turn waits for a later one.
- **Do losing bidders pay?** The spec has one payment, so only the highest bidder pays.

## Rules that must always hold
1. The total amount of dung never changes.
2. The highest bidder climbs one ledge and pays what she bid. Nobody else climbs or loses dung.
3. The payment sticks to the nearest beetle below. If there's nobody below, it waits at the bottom for the next straggler.
4. I slip back a ledge when I bid under my boast and someone else bids the same as I did, and never otherwise.
5. Rivals never peek at my bid.
6. A rival's tell never misleads me.
7. The first beetle to the top wins, in about five minutes.
