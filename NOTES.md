# Notes

## Open questions
None.

## Rules that must always hold
1. My truck never drives past its daily or weekly limit.
2. If it runs out of time on a road, or has no margin and must drive on from a junction or a dock with none left, it stops, and I pay for one recovery.
3. Nobody who arrives after me gets a space that was free when I arrived, nobody takes my space, and a lot never holds more trucks than it has spaces.
4. Every minute of my logbook is exactly one of driving, working or resting, and what's written there stays written.
5. A load that I've booked is mine alone and is paid for once, and my balance is the sum of what I was paid and charged.
6. The game comes out the same whether or not I'm watching, and even if the server was down.
7. Nobody else can give my rig orders, or read my route, my margin or my records.
8. My parked driver never leaves for a road or a dock with no time left to drive.
9. If I try a full lot with no time left, I get its ramp and one ticket, never a recovery.
10. A new route never wakes my driver to look for a bed, if its first step is a rest that names the lot or ramp where they're sleeping.
11. Paging through my logbook, earnings or nights gives me every line once, newest first.
12. With any margin I'm never recovered at a junction or a dock, and no road begun with a margin of 60 or more ends in a recovery.
13. A margin keeps my driver off a road only while they have too little time for it, and they go on as soon as rest has given them enough.
14. Once a load's pickup has closed, the game doesn't go on with it still among my bookings.
15. Each booking that I cancel or miss costs me exactly one fee, and one that I pick up costs none.
16. I can delete my account even when the server's memory or disk is full.
17. For every load on the board, a fresh driver who's there when its pickup opens has a route whose forecast is on time, with no recovery.
18. An exact tie for a space goes to whoever joined first, whatever the machine's clock has done.

## Other rules

Parking
- If the preferred lot and every fallback that's tried are full, the driver sleeps on the ramp of the last one, and pays a ticket that costs less than a recovery.
- There's no waiting list. A truck that finds a lot full moves on or beds down on the ramp, and a space that comes free later goes to the next truck to arrive.
- Within one minute, missed loads are dropped first, then trucks whose rest is over leave, then passing trucks arrive, and then rigs. Among rigs, the one that began its last road or dock work first is ahead, and an exact tie goes to the account that joined first, whenever its rig was named. Accounts that an older release saved keep the order of their ids, ahead of all that join later.
- The game makes up passing trucks, so that even a game with three players has full lots. They get spaces by the same rule as rigs, arrive from 16:00 to 01:00, and stay ten hours.
- At the end of its route, a driver tries the lot where they are, or else takes its ramp and the ticket. Once they've rested ten hours, the rig waits in that place's yard, which is free and takes no space. A new rig starts in the yard too.
- A longer rest holds its space or ramp for 34 hours at most, and goes on in the yard.
- A night's account is written when the rig next parks. It says that there was no time to go on if it ends on a ramp with no time left, whether or not a fallback remained, or after a stop short, or with all the remaining fallbacks skipped.

Hours
- The limits are 11 hours of driving, inside a 14-hour shift, between 10-hour rests, and 60 hours of driving between 34-hour rests. So rest ends a "day" or a "week", and the calendar doesn't.
- Waiting at a dock, loading, unloading and being towed are work. Work may go on past the 14 hours, and a short rest doesn't pause them.
- A rig that's parked in its dock's town stays parked until the window is open and the driver has time to drive, even if that misses the pickup or makes the delivery late. A driver who hasn't parked works the dock with or without time left.
- A rest's `hours` include what the driver has already rested there, so sending back the route that `GET /rig` shows costs no sleep, space or ticket. If they've rested enough already, the step is over at once. Any route starts from its first step, even one that the rig has taken before.
- A parked driver with no time left keeps their berth and their unbroken rest until they have some, with no second ticket. What counts is the minute that they would leave, and one with a minute left and no margin sets off.
- A `go` or `rest` to where the rig is parked needs no time left, except in the yard, where it waits for some.
- A wrecker takes 90 minutes, and a minute a mile to the yard at the nearer end of the road. The driver rests there until they may drive, and then goes on with the route. If they were heading for a rest, they take it there.
- With no margin, a driver who has to leave a junction or a dock with no time left is recovered on the spot, even if that place is one of their next rest's fallbacks. One with a minute left at a full lot sets off for the next fallback.

Margins
- A driver who stops short tries the lot in their turn, like any arrival. Their account also has the full lots that they've tried since they last parked. One who was already parked gets no account or ticket, and still drives to a `rest` that they were heading for.
- A rest that's taken at a stop short keeps its `hours` and `until`, however short it is, and `GET /rig` shows it there with no fallbacks.
- A skipped fallback isn't tried later. Each road on the way to one that's within reach still needs its own time, so a wreck can make a driver stop short of it.
- Sending back the route and margin that `GET /rig` shows changes nothing, if there's a margin. The one exception is for rule 10: if the first step is a rest that names the driver's lot or ramp, and would outlast their stop short, they sleep on and take it there.

Routes and loads
- A parked or waiting rig acts on new orders at once. Any other first finishes its road, its dock work or its tow.
- A route is refused if its loads are in an impossible order, but not for being late or short of hours. It has at most 100 steps, and a rest lasts at most a year.
- A load is posted every 15 minutes, however many play, and stays on the board until it's booked or its pickup closes. Reaching a dock in the minute that it closes is on time.
- Between Port Ansel and Cinder Bay, a delivery closes no sooner than 24 hours after its pickup opens. A few other rush loads are on time only if the driver puts off the pickup to miss a rush hour.
- A booked load keeps the terms that it was booked on, even if a new release would offer others.
- A booked load whose loading hasn't begun is dropped in the first minute after its pickup closes, with both of its steps, and its fee is dated that minute. Loads that are dropped together are charged in the order that they were booked.
- A drop never cuts short a road, dock work, a tow or a `rest` step. A driver who's parked only to get time for that pickup, as after a stop short, turns to the next step at once, as they would if it were canceled.
- A forecast has each fee that falls by the minute that the rig stands idle in a yard, even for a load that its route leaves out.
- A canceled load goes back on the board, but not for the rig that canceled it. A load in the trailer can't be canceled.
- A balance starts at 0 and may go below it. Fuel is charged at each stop.

The server
- After an outage, the game is played forward through the missed time. Until it has caught up, orders get 503 `catching_up`, and reads show how far it has got.
- In a game that was saved before loads were dropped, those that are overdue go in the minute that it had got to, and their fees are dated then.
- A quick game runs on at its last pace while the server is off.
- A start that fails, as when its port is taken, doesn't change the game's pace.
- If the machine's clock is set back, the game waits for it, and a new pace begins only once it's back. That holds for a fast clock that's put right too, however long the wait. A game that has run at a faster pace stays ahead of UTC, less up to a minute for each change of pace.
- One person may have several accounts, each with a rig. Deleting an account wipes its debts.
- Signed-in players see each other's rig names, balances and numbers of deliveries. A name needn't be unique.
- Deleting an account deletes its rig and records, frees its space, and puts the loads that it still had booked back on the board, with no fee. It's never refused for `catching_up`: the rig plays on until the game has caught up, and goes then. On a full disk, its records wait until there's room.
