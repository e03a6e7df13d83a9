# Notes

## Open questions
- **What are the game's limits?** SPEC.md gives no numbers. They are 11 hours of driving, inside a 14-hour shift, between 10-hour rests, and 60 hours of driving between 34-hour rests. So rest ends a "day" or a "week", and the calendar doesn't.
- **What if the preferred lot and every fallback are full?** The driver sleeps on the ramp of the last one, and pays a ticket that costs less than a recovery.
- **Does "strictly by arrival time" mean a waiting list?** Here it doesn't. A truck that finds a lot full moves on or beds down on the ramp, and a space that comes free later goes to the next truck to arrive.
- **Who is "everyone" that fills the lots?** The players, and also passing trucks that the game makes up, so that a game with three players still has full lots. Both get spaces by the same rule.

## Rules that must always hold
1. My truck never drives past its daily or weekly limit.
2. If it runs out of time, it stops, and I pay for one recovery.
3. Nobody who arrives after me gets a space that was free when I arrived, nobody takes my space, and a lot never holds more trucks than it has spaces.
4. Every minute of my logbook is exactly one of driving, working or resting, and what's written there stays written.
5. A load that I've booked is mine alone, and my balance is the sum of what I was paid and charged.
6. The game comes out the same whether or not I'm watching, and even if the server was down.
7. Nobody else can give my rig orders, or read my route or my records.
