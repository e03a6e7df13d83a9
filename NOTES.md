# Notes

## Open questions
None.

## Rules that must always hold
1. My truck never drives past its daily or weekly limit, and my parked driver never leaves for a road or a dock with no time left to drive.
2. If my time runs out on a road, or I have no margin and must drive on from a junction or a dock with none left, I stop and pay for one recovery. But if I try a full lot with no time left, I get its ramp and one ticket.
3. With any margin I'm never recovered at a junction or a dock, and no road begun with a margin of 60 or more ends in a recovery. A margin keeps my driver off a road only until rest has given them enough time for it.
4. Nobody who arrives after me gets a space that was free when I arrived, nobody takes my space, and a lot never holds more trucks than it has spaces. An exact tie goes to whoever joined first, whatever the machine's clock has done.
5. A new route never wakes my driver to look for a bed, if its first step is a rest that names the lot or ramp where they're sleeping.
6. Every minute of my logbook is exactly one of driving, working or resting, and what's written there stays written.
7. Paging through my logbook, earnings or nights gives me every line once, newest first.
8. A load that I've booked is mine alone and is paid for once, and my balance is the sum of what I was paid and charged.
9. The game doesn't go on with a load among my bookings once its pickup has closed. Each booking that I cancel or miss costs me exactly one fee, and one that I pick up costs none.
10. For every load on the board, a fresh driver who's there when its pickup opens has a route whose forecast is on time, with no recovery.
11. The game comes out the same whether or not I'm watching, and even if the server was down.
12. Nobody else can give my rig orders, or read my route, my margin or my records.
13. I can delete my account even when the server's memory or disk is full.

## Other rules
These are the ones that neither SPEC.md nor README.md gives.

Parking
- There's no waiting list, so a space that comes free goes to the next truck to arrive.
- The game makes up passing trucks, so that even a game with three players has full lots. They get spaces by the same rule as rigs, arrive from 16:00 to 01:00, and stay ten hours.
- Within one minute, missed loads are dropped first, then trucks whose rest is over leave, then passing trucks arrive, and then rigs. Among rigs, the one that began its last road or dock work first is ahead. In an exact tie, accounts that were saved before accounts had numbers come first, in the order of their ids.
- At the end of its route, a driver tries the lot where they are, or else takes its ramp and the ticket, and rests ten hours.
- The yard is free and takes no space. A new rig starts in the one at Juniper Junction. A rig moves to the yard after the rest at the end of its route, or after 34 hours in a lot or on a ramp, and goes on resting there.
- A night's account is written when the rig next parks, and has each full lot that it tried since it last parked, with the time of that try. It says that there was no time to go on if it ends on a ramp with no time left, after a stop short, or with all the remaining fallbacks skipped.

Hours
- Waiting at a dock, loading, unloading and being towed are work. Work may go on past the 14 hours, and a short rest doesn't pause them.
- A rest's `hours` include what the driver has already rested there. If that's enough, the step is over at once.
- A parked driver with no time left in the minute that they would leave keeps their berth and their unbroken rest, with no second ticket. A `go` or `rest` to where they're parked needs no time left, except in the yard.
- With no margin, one minute is enough to set off from a berth, or from a full lot for the next fallback. A driver with none who has to leave a junction or a dock is recovered even if that place is one of their rest's fallbacks.
- A wrecker takes 90 minutes, and a minute a mile to the yard at the nearer end of the road. The driver rests there until they may drive, and then goes on with the route. If they were heading for a rest, they take it there.

Margins
- A driver who stops short tries the lot in their turn, like any arrival. One who was already parked gets no account, and still drives to a `rest` that they were heading for.
- A rest that's taken at a stop short keeps its `hours` and `until`, however short it is, and `GET /rig` shows it there with no fallbacks.
- A skipped fallback isn't tried later. Each road on the way to one that's within reach still needs its own time, so a wreck can make a driver stop short of it.
- Sending back a route and its margin changes a stop short only for rule 5. If the first step is a rest that names the driver's lot or ramp, and would outlast the stop, they sleep on and take it there.

Routes and loads
- A route is refused if its loads are in an impossible order or a rest lists a lot twice, but not for being late or short of hours. It has at most 100 steps, and a rest lasts at most a year.
- A load is posted every 15 minutes, however many play, and stays on the board until it's booked or its pickup closes. Booking it fixes its terms, whatever a later release would offer.
- Between Port Ansel and Cinder Bay, a delivery closes no sooner than 24 hours after its pickup opens. A few other rush loads are on time only if the driver puts off the pickup to miss a rush hour.
- A drop's fee is dated the minute of the drop, and loads that are dropped together are charged in the order that they were booked. In a game that was saved before loads were dropped, the overdue ones go in the minute that it had got to.
- A canceled load goes back on the board, but not for the rig that canceled it. A load in the trailer can't be canceled.
- A balance starts at 0 and may go below it. Fuel is charged at each stop.

The server
- A start that fails, as when its port is taken, doesn't change the game's pace.
- If the machine's clock has been set back, a new pace begins only once the clock is back where it was. A game that has run at a faster pace stays ahead of UTC, less up to a minute for each change of pace.
- Signed-in players see each other's rig names, balances and numbers of deliveries.
- Deleting an account deletes its rig, frees its space, and puts the loads that it still had booked back on the board. It's never refused for `catching_up`, and the rig plays on until the game has caught up.
