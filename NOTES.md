# Notes

## Open questions
None.

## Rules that must always hold
1. **No stone goes missing.** Every kilogram fed in is in a machine, a pile or a truck. A move adds to one pile exactly what it takes from the other, class by class.
2. **Crushing never makes stone larger.**
3. **Nobody is offered the wrong stone.** A pile is offered for an order only if it has enough loose stone, and that stone's mixture meets the order's limits. The same goes for setting stone aside.
4. **A full bin stops whatever feeds it,** so nothing ever holds more than it can.
5. **A stopped plant starts again** once its full piles are drawn down. A loop that has a way out never locks itself up. The exception is a loop with no way out, which is accepted, since a real one chokes too. If its crusher can't break stone below its screen's mesh, or fine stone is sent round and can only leave by missing a mesh that it fits, that stone may go round for ever, and in the end keeps out the feed.
6. **A promised time can be kept.** If the day goes as the office said it would, each truck can be loaded when and where the forecast says, and asking changes nothing. A quote lists exactly the bookings whose stone its truck would delay.
7. **A loop never slows the plant in silence.** Whenever a loop's limit costs a machine or the feed any work, the report says that it's held back, and never otherwise. On a day that goes as planned, that starts just when the forecast said.
8. **Stone that's set aside is safe.** It stays exactly as it is, and goes on no truck but its own, until it's collected or cancelled.
9. **Nobody jumps a waiting booking.** While a booking is waiting, only bookings ahead of it get that pile's loose stone. A move may not take it either.
10. **A refused move changes nothing,** and nor does a refused booking, collection or cancellation.
11. **A schedule that starts later changes nothing before its first minute,** except to drop feeds that hadn't started.

## Other rules
These are the ones that neither SPEC.md nor README.md gives.

### Machines and the feed
- A screen stops if either of its outlets is full, even one that nothing would go to.
- Rock that the plant has no room for stays in the quarry, and isn't made up later.
- All of the plant is as wet as the current feed, even during a break, and it's dry if no feed is in force. Water has no weight.
- A mesh clogs by the minute, so a trickle clogs or scours it as fast as a full load, and an idle screen does neither.
- Each minute's stone is rounded to whole kilograms of each class, so a class that would get under a kilogram a minute may get none. But a working crusher breaks at least a kilogram of each class that it takes and can break, and a working screen passes at least a kilogram if any can fall through.

### Loops
- Where circuits share a machine, they count as one loop, and it holds at most half of what the smallest circuit's bins could. So it may hold back fresh stone before any bin is full.
- A loop whose mesh is fully clogged keeps out the feed, and doesn't run empty, until the mesh is cleaned or dry stone scours it.
- "Held back" compares a turn with what it would have done from the same bins, had loops no limit. So a machine isn't held back if it has no stone, if a full bin stops it anyway, or if only a bin's own room slows it.
- A report says what was held back in the last minute that the plant ran. In a forecast, the minute from 07:13 to 07:14 is 07:13, and a tie goes to the feed, and then by the layout's order.

### Loading
- If trucks have waited equally long, the loader goes by the plan's order.
- Only a booking reserves stone, so small loads can keep overtaking a large one that has none.
- A truck's whole load comes from one pile. If several would do for an ordinary truck, a forecast uses the first in the layout.
- A load leaves its pile in the minute that loading starts, and loading takes whole minutes, rounded up.
- A truck that names a ticket is ready once its stone is set aside, and queues for the loader as any other does. A booking that no truck names stays open.

### Bookings and moves
- A booking's first minute is recorded as now if it has passed. Collecting or cancelling it frees its number.
- Set-aside stone counts in its pile's reported weight and mixture, and in a quote's gain for that pile. New stone is loose.
- A waiting booking gets its whole weight at once, or else those behind it wait too. One that isn't waiting is passed over, and keeps its place. Setting stone aside doesn't use the loader.
- At a new minute, a pile is served before any truck loads. A booking or a cancellation serves only its own pile, and a load or a collection serves none.
- Rounding a load or a move to whole kilograms can bring the stone that's left within a booking's limits. So each time that stone is set aside, the pile starts again from the head of its line.

### Forecasts and quotes
- A truck that's left unloaded is "not due" if it hasn't arrived, or its booking's first minute hasn't come. Its stone is "spoken for" if there's enough good loose stone, but a waiting booking comes first. An empty pile has no mixture, so it counts as "no such stone".
- A booked truck's reason looks only at its own pile. If a load in the plan's last minute has just brought that pile within its limits, and nobody is ahead of it, it's "queued".
- A forecast gives the minute when each open booking's stone was or will be set aside, if that's by the plan's end.
- A forecast counts a pile as full even if a truck draws from it in that same minute.
- A quote doesn't list a booked truck's own pile as unwanted, or any pile that has the order's mixture, even if its stone is spoken for.

### What's refused
- A machine's bin has to hold two minutes of its work, since a smaller one would silently slow it.
- A screen's mesh and an order's limits have to be at the plant's own sieves.
- A bin, a load or a move can be up to 3 million tonnes, a rate 3 million tonnes an hour, and a minute a billion, so that the arithmetic fits in 64 bits.
- A booking needs a ticket number of 1 or more, a station that's a pile, and a good order and minute.
- A truck that names a ticket needs that booking's order. Two orders are the same if they have the same weight and the same limits, however those are listed.
- A move is refused for the first of these that applies: a station that isn't a pile, the same pile twice, a bad weight, more than the first pile's loose stone, more than the second has room for, or a booking that's waiting on the first.
- If a quote's truck and its plan are both bad, it's refused for the truck.
