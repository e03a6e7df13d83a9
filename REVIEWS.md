# Reviews

## 2027-01-09, of 59a2a77

**No bug found.** All of this was tried on the built server, over HTTP.

- 120 players acting at once for about five game days at `PACE=1440`, with four kills and outages. Separate code checked their logbooks, hours, margins, tickets, tows, balances, lots, nights and the minute of each fee. It also checked the fees in 19,200 forecasts, and that sending back the shown route changes no berth, balance or forecast.
- The same with 80 players, on games saved by the first release (9b04ae3) and by the one before drops (e2415c5). Each of their 65 overdue loads cost one fee, dated the minute that its game had got to.
- Forecasts that reach a dock as it closes, and a minute later. 40 players booking one load at once. A repeated booking, and a repeated cancellation with one `Idempotency-Key`. Strangers, and another player's load and cursor.
- Odd dates, margins, steps, ids and names. A forecast of 100 rests of a year each took 2 ms. 280 rigs on 100-step routes caught up on four game days in half a second, while a player left.
- A second server on the same data is refused, and data behind a link opens. If the journal is cut in half, the server starts from what's left, and says so only in its log. That's the server library's way.

Not tried: changing the machine's clock, and a full disk.

### For the owner to decide
Each of these follows README.md or NOTES.md, and could still hurt a player.

1. **A driver who's parked beside an open dock can lose the load.** A fresh rig left Juniper Junction at 14:10, to rest 9 hours at Twin Silos, rest at Marrow City until 04:11, and pick up a load there that was open from 23:00 to 05:00. In the forecast it parks at 01:19, its shift ends at 04:10, and it sleeps until 11:19 and pays $150 at 05:01. A driver who hadn't parked would load with no time left. Only NOTES.md gives this rule.
2. **A drop can wake a driver who has stopped short.** A fresh rig left at 14:10 with a margin of 60, to `go` to `tolliver`, pick up a Marrow City load that closed at 00:00, and `go` to `dots_diner`. In the forecast it stops short at Tolliver at 21:07. The drop sends it off at 00:01, with under three hours' sleep, and it has to find a second space at 02:51, which could mean a ticket. README.md doesn't say so.
3. **It costs $150 to find out that a load can't be reached.** A forecast that picks up an unbooked load gets 409. At 14:10 a rig at Juniper Junction could book a Marrow City load that closed at 15:00, two hours' drive away. Canceling it costs as much as missing it.
4. **The new fee doesn't deter anyone from tying up the board.** 20 accounts booked every load, and were then deleted, which costs nothing. README.md warns of this, and the owner has accepted it before.
5. **A rig's name may be invisible, or hold control characters.** `"\u200b"`, `"\u0000"` and `"a\nb\u001b[2J"` all got 201. The standings show names to other players, so a client has to clean them before it prints them.
