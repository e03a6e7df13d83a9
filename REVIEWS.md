# Reviews

## 2027-01-09, of 59a2a77

**No bug found.** All of this was tried on the built server, over HTTP.

- 120 players acting at once for about five game days at `PACE=1440`, with four kills and outages. Separate code checked their logbooks, hours, margins, tickets, tows, balances, lots, nights and the minute of each fee. It also checked the fees in 19,200 forecasts, and that sending back the shown route changes no berth, balance or forecast.
- The same with 80 players, on games saved by the first release (9b04ae3) and by the one before drops (e2415c5). Each of their 65 overdue loads cost one fee, dated the minute that its game had got to.
- Forecasts that reach a dock as it closes, and a minute later. 40 players booking one load at once. A repeated booking, and a repeated cancellation with one `Idempotency-Key`. Strangers, and another player's load and cursor.
- Odd dates, margins, steps, ids and names. A forecast of 100 rests of a year each took 2 ms. 280 rigs on 100-step routes caught up on four game days in half a second, while a player left.
- A second server on the same data is refused, and data behind a link opens. If the journal is cut in half, the server starts from what's left, and says so only in its log. That's the server library's way.

Not tried: changing the machine's clock, and a full disk.

### For the owner to decide
Each of these follows README.md or NOTES.md, and could still hurt a player.

1. **A driver who's parked beside an open dock can lose the load.** A fresh rig left Juniper Junction at 14:10, to rest 9 hours at Twin Silos, rest at Marrow City until 04:11, and pick up a load there that was open from 23:00 to 05:00. In the forecast it parks at 01:19, its shift ends at 04:10, and it sleeps until 11:19 and pays $150 at 05:01. A driver who hadn't parked would load with no time left. Only NOTES.md gives this rule.
2. **A drop can wake a driver who has stopped short.** A fresh rig left at 14:10 with a margin of 60, to `go` to `tolliver`, pick up a Marrow City load that closed at 00:00, and `go` to `dots_diner`. In the forecast it stops short at Tolliver at 21:07. The drop sends it off at 00:01, with under three hours' sleep, and it has to find a second space at 02:51, which could mean a ticket. README.md doesn't say so.
3. **It costs $150 to find out that a load can't be reached.** A forecast that picks up an unbooked load gets 409. At 14:10 a rig at Juniper Junction could book a Marrow City load that closed at 15:00, two hours' drive away. Canceling it costs as much as missing it.
4. **The new fee doesn't deter anyone from tying up the board.** 20 accounts booked every load, and were then deleted, which costs nothing. README.md warns of this, and the owner has accepted it before.
5. **A rig's name may be invisible, or hold control characters.** `"\u200b"`, `"\u0000"` and `"a\nb\u001b[2J"` all got 201. The standings show names to other players, so a client has to clean them before it prints them.

## 2027-01-09, of 4de20ca

**One small bug found.** This review looked where the one above didn't. It ran the built server under a tracer that shifts the clock that it sees, or gives it a disk of a set size.

- The clock set forward and back by seconds, hours and a year, and to 1970, with restarts and changes of pace. The game waited and went on as NOTES.md says.
- A full disk, and full memory. The game stands still or crawls, and catches up once there's room.
- Three games of 30 players and 25 days, each played twice from one save with the same orders. The second copy also had kills, extra reads, smaller steps of the clock, and routes with margins sent back. Every logbook, payment, night, lot and board was the same in both.
- 550 rigs on 100-step routes caught up on a year in 32 seconds, through two kills, while a player left.
- Deleting an account while it names a rig and books loads, 60 times. Joining again under a deleted name. Two players with one `Idempotency-Key`. Misspelled and repeated fields. Odd dates and names, across a restart.

### Bugs
1. **After the clock is set back, a newer account wins a tie for the last space.**
   - Input: p1 to p7 join, in that order. The machine's clock is set back by a minute, and p8 joins. Ten minutes later, at 10:10, all eight fresh rigs get the route `[{"rest": {"at": "twin_silos"}}]`. They reach its seven free spaces together, at 11:44.
   - Right answer: p8 takes the ramp. NOTES.md says that "an exact tie always goes to the older account", and allows for a clock that's set back.
   - What it did: p8 got a space, and p7 got the ramp and a $250 ticket, though the clock had passed its old time by then. It's the same with a restart before p8 joins, or with a step of two seconds. If the clock is left alone, p8 takes the ramp.

### For the owner to decide
The five above still stand. No written rule forbids these, but each could hurt a player.

1. **A player with a rig may not be able to leave while the disk or memory is full.** With 100 rigs on long routes and a full disk, `DELETE /me` got 507 for a rig with about 100 logbook lines. For a rig that had never moved it got 204 while the game was current, and 507 once the game was a day behind. Logging in worked, and so did deleting an account with no rig. It was much the same with 550 rigs and `STET_MEMORY=128M`, which filled in about a game year. Only deleting an account removes history, so the way out is to give the server more room. Meanwhile `/healthz` gives 200, and orders often get 503 `catching_up` from a game that has stopped.
2. **Time at a dock doesn't count as arriving at that town's lot, and the night's account disagrees with the logbook.** One logbook had the rig reach Cinder Bay at 23:25, and wait and unload until 05:10. The lot's last space went at 23:31. The account said "You reached Cinder Bay at 05:10, and its last space had gone 5 h 39 min earlier", and the driver paid a ticket. Of 901 accounts, 18 had a lot that filled after the rig reached its town. Neither README.md nor NOTES.md says that a rig arrives at the lot only when its dock work ends.
3. **A few loads can't be delivered on time by anyone.** The board offered oysters from Cinder Bay to Port Ansel, 660 miles, with a pickup that opened at 22:00 and a delivery that closed at 19:00 the next day. That's 21 hours. Any traffic takes the drive past 11 hours, so the quickest loading, the drive and a sleep need over 21 h 45 min. Of 1,432 loads, 3 were like this, and the board shows their full pay.
