# Notes

## Open questions
None.

## Rules that must always hold
1. **No stone goes missing.** Every kilogram fed in is in a machine, a pile or a truck.
2. **Crushing never makes stone larger.**
3. **Nobody is offered the wrong stone.** A pile is offered for an order only if it has enough loose stone, and that stone's mixture meets the order's limits. The same goes for setting stone aside.
4. **A full bin stops whatever feeds it,** so nothing ever holds more than it can.
5. **A stopped plant starts again** once its full piles are drawn down. A loop that has a way out never locks itself up. The exception is a loop with no way out, which is accepted, since a real one chokes too. If its crusher can't break stone below its screen's mesh, or fine stone is sent round and can only leave by missing a mesh that it fits, that stone may go round for ever, and in the end keeps out the feed.
6. **A promised time can be kept.** If the day goes as the office said it would, each truck can be loaded when and where the forecast says, and asking changes nothing.
7. **A loop never slows the plant in silence.** Whenever a loop's limit costs a machine or the feed any work, the report says that it's held back, and never otherwise.
8. **A forecast says when that starts.** On a day that goes as planned, things are first held back just when the forecast said.
9. **Stone that's set aside is safe.** It stays exactly as it is, and goes on no truck but its own, until it's collected or cancelled.
10. **Nobody jumps a waiting booking.** While a booking is waiting, only bookings ahead of it get that pile's loose stone. A move may not take it either.
11. **With no bookings, every answer is as it was** before there were any.
12. **A move adds to one pile exactly what it takes from the other,** class by class.
13. **A refused move changes nothing.**
14. **With no moves, every answer is as it was** before there were any.
15. **A schedule that starts later changes nothing before its first minute,** except to drop feeds that hadn't started.
16. **A quote lists exactly the bookings whose stone its truck would delay.**

## Other rules
- An order's limits are a grading envelope: the least and the most of the stone, in whole percent by weight, that may pass each named sieve. A pile that's exactly on a limit meets it.
- There's one loader. It takes the truck that has waited longest of those whose stone is ready, and a tie goes by the plan's order.
- Only a booking reserves stone, so small loads can keep overtaking a large one that has none.
- A truck's whole load comes from one pile. If several would do for an ordinary truck, a forecast uses the first in the layout.
- The office calls `load` when loading starts, for the weight ordered, and the load leaves its pile in that minute. Loading takes whole minutes, rounded up. The plant doesn't remember the loader, so a plan says when it's next free.
- A booking has a ticket number, a pile, an order and a first minute. A minute that has passed is recorded as now. It's open until it's collected or cancelled, which frees its number.
- A booking is refused for a number that's below 1 or open already, a station that isn't a pile, a bad order or minute, or more than the pile can hold. Collecting and cancelling are refused if the ticket isn't open, and collecting also until its stone is set aside. A refusal changes nothing.
- A pile's stone is either set aside for one booking, or loose. Both take up its room, and count in its reported weight and mixture. New stone is loose, and so is moved stone, and a cancelled booking's. Only loose stone is offered, loaded, moved or set aside.
- A booking is waiting while its first minute has come, its stone isn't set aside, there's loose stone within its limits, and the pile could hold its weight beside what's set aside there. Meanwhile its pile isn't offered, and an ordinary load or a move from it is refused.
- A pile serves its waiting bookings by first minute, and then in the order booked. Each gets its whole weight at once, mixed as a load would be, or else those behind it wait too. One that isn't waiting is passed over, and keeps its place. Serving doesn't use the loader.
- A pile is served when the plant reaches a new minute, before any truck loads, after each booking or cancellation on that pile, and after each move to it. A load, a collection or a move from it doesn't serve it.
- Rounding a load or a move to whole kilograms can bring the stone that's left within a booking's limits. So each time that stone is set aside, the pile starts again from the head of its line.
- A truck that names a ticket is ready once its stone is set aside, takes only that, and queues for the loader as any other does. A booking that no truck names stays open.
- A plan or a quote is refused if a truck names a ticket that isn't open, that another truck names, or whose booking has a different order. Two orders are the same if they have the same weight and the same limits, however those are listed.
- A forecast lists each booking that's open now, in the order booked, with the minute when its stone was or will be set aside, if that's by the end.
- A truck that's left unloaded is "not due" if it hasn't arrived, or its booking's first minute hasn't come. Its stone is "spoken for" if there's enough good loose stone, but a waiting booking comes first. A booked truck's reason looks only at its own pile. If a load in the plan's last minute has just brought that pile within its limits, and nobody is ahead of it, it's "queued".
- For a truck's reason and a quote's unwanted piles, and nothing else, a pile with no loose stone has the mixture of all that's set aside there. If that's within the order's limits, the truck is told "too little stone". An empty pile has no mixture.
- A quote doesn't list a booked truck's own pile as unwanted, or any pile that has the order's mixture, even if its stone is spoken for or all set aside. A pile's gain includes what's set aside there.
- A move takes a weight of one pile's loose stone, mixed as a load would be, to any other pile, whatever that holds and wherever the layout leads. It happens in the current minute, takes no time and doesn't use the loader. It counts as neither fed nor trucked, and a plan can't include one.
- A move is refused whole for the first of these that applies: a station that isn't a pile, the same pile twice, a bad weight, more than the first pile's loose stone, more than the second has room for, or a booking that's waiting on the first.
- A forecast counts a pile as full even if a truck draws from it in that same minute.
- A screen stops if either of its outlets is full, even one that nothing would go to.
- Rock that the plant has no room for stays in the quarry, and isn't made up later.
- All of the plant is as wet as the current feed, even during a break, and it's dry if no feed is in force. Water has no weight, and an idle screen neither clogs nor clears.
- A mesh clogs by the minute, so a trickle clogs or scours it as fast as a full load.
- A loop may hold back fresh stone before any bin is full. That doesn't count as stopped, which only means that a machine feeds a full bin.
- Where circuits share a machine, they count as one loop, and it holds at most half of what the smallest circuit's bins could. So a small circuit may slow its whole loop.
- A machine is held back in a minute if it works less in its turn than it would have, from the same bins, had loops no limit. The feed is held back if less rock is tipped for that reason. So a machine isn't held back if it has no stone, if a full bin stops it anyway, or if only a bin's own room slows it.
- A report says what was held back in the last minute that the plant ran, and only running another minute changes that. Nothing is held back on a new plant, and a pile never is.
- A forecast lists each machine, and the feed, that's held back in a minute that the forecast runs. Each comes once, with the first such minute, earliest first. A tie goes to the feed, and then by the layout's order. The minute from 07:13 to 07:14 is 07:13.
- A loop whose mesh is fully clogged keeps out the feed until the mesh is cleaned, or dry stone scours it.
- A machine's bin has to hold two minutes of its work, since a smaller one would silently slow it.
- A screen's mesh and an order's limits have to be at the plant's own sieves.
- Each minute's stone is rounded to whole kilograms of each class, so a class that would get under a kilogram a minute may get none. But a working crusher breaks at least a kilogram of each class that it takes and can break, and a working screen passes at least a kilogram if any can fall through. So a loop that has a way out runs empty once its feed stops, unless its mesh is fully clogged.
- Nothing is saved, so after a restart the office makes its calls again.
- Plans run for days. Nothing refuses a longer one, though it may be slow.
- A bin, a load or a move can be up to 3 million tonnes, a rate 3 million tonnes an hour, and a minute a billion, so that the arithmetic fits in 64 bits.
