# Reviews

## 2027-01-09, at c418f7b, after the ticket on moves
**No bug was found.**

### What was tried
All of it was through a C caller.
- The ticket's six cases, and the README's "Try it" from a fresh clone.
- 20,000 random plants, with bookings, moves, loads, cancellations and collections, against a separate model of those rules in NOTES.md. Each forecast and quote was then compared with playing its day out, with many ties. 4,000 ran under sanitizers, with every argument overwritten and freed after its call.
- 5,179 random plants that a loop had held back. Each ran empty once its feed stopped and its meshes were cleaned.
- The sample quarry, wet and dry, with minutes counted from 1970, which changes no time. With every weight and rate 1,000 times larger, no time changes by more than a minute.
- Zero, negative and the largest numbers in each call on a plant's stone and in layouts, and a move of 3 million tonnes. None crashed. A station whose `kind` isn't one of the three does end the program, but that's a broken C value.
- The gaps that are already settled: a loop with no way out is forecast as held back, and the same calls rebuild the same plant. A month's plans take about what the README says, and a plan 30 million minutes long takes 7 s.

### For the owner to decide
Each of these follows NOTES.md, but could hurt a user. Except in the sample quarry, the sieves are 10 and 20 mm, A holds 100 t and B 10 t, there's no feed, and stone is [fine, coarse] kg.
1. **A move that the crew has made can't be recorded while a booking waits on its first pile.** This is the open question in NOTES.md. A and B each have [5000, 0], and a waiting booking for 8 t. Moving 3 t either way would fill one booking, and both moves are refused as "spoken for". The office has to cancel first, which loses that booking's place.
2. **A move can cost a booking its stone, and nothing says so.** A has [5000, 0], and a waiting booking for 8 t with 90 to 100% passing 10 mm. Moving B's [0, 1000] onto A is accepted, the booking stops waiting, and an ordinary truck can then load all 6 t. Likewise, if A has [8000, 0] and is booked for 8 t from minute 5, moving it all to B at minute 0 is accepted. The booking stays on A, and its truck is told "no such stone".
3. **Set-aside stone can stop the whole plant, and can't be moved.** Run the dry sample quarry with no trucks, and three bookings for 30 t of dust from 07:00. The bin is full at 10:25, with nothing loose to move or load until one is collected or cancelled. A quote at 07:00 for 10 t of dust, with a plan to 16:00, says "no such stone", and lists the dust bin's 90 t as unwanted.
4. **Rounding can put a whole pile off sale, if it's exactly on a limit.** A has [15000, 85000], as stock that's entered from a sieve test in whole percent might. Orders allow 0 to 15% passing 10 mm. Moving 9,003 kg away leaves [13650, 77347], which is under half a kilogram over, so none of those 91 t is offered. A load does the same: after a truck for 19,643 kg, one for 20 t is told "no such stone".
5. **A quote doesn't warn that it takes a booking's stone, unless that booking's truck is in the plan.** A has [8000, 0], and is booked for 8 t from minute 5. With an empty plan, a quote for 5 t at minute 0 loads at once and holds up nobody. With that truck, the booking's stone is never set aside.

## 2027-01-09, at 0e7254e, a second look
**No bug was found.** The review above took the machines' flow from the library, so this one checked that flow, the C boundary and large layouts.

### What was tried
All of it was through a C caller, against a release build.
- 10,000 random plants of 2 to 10 machines, for ten hours each, with rain, breaks and stations out of order. 3,197 had loops, 790 were held back and 8,225 filled a bin. Each minute was compared with a separate model that doesn't round, and that finds a loop's limit by listing every circuit. Starting each minute from the library's bins and meshes, all but 12 plants agreed to 30 kg in every class. Those 12 were under 500 kg out, and seem to come from rounding, as when a loop's last kilogram of room decides whether a screen works. With every weight and rate 1,000 times larger, only 2 of them were more than 30 t out.
- The same comparison with the model left to run by itself. 3% of the plants drift by over 0.5% of their feed, or differ on what's held back. One cause is the settled rule that a trickle clogs a mesh as fast as a full load.
- Known answers. 3,000 chains of crushers, in any order and with the smallest bins allowed, each deliver the slowest rate in the chain. A closed circuit's circulating load is within 0.04% of the formula's, for 88 pairs of curve and efficiency.
- Eight threads asking one plant for forecasts, quotes and reports at once, under ThreadSanitizer.
- A report's booking, order and piles passed back in as arguments, a report that outlives its plant, and a stale number in an unset `ticket`, under AddressSanitizer.
- `crushers_TRY` with 1,568 memory limits. Each run either stopped cleanly or gave the usual answer.
- Size. A day with 320 machines and 40 sieves takes 0.3 s. 5,000 trucks with 12 arrival times between them load in the right order. A year of the office's calls, with 300 bookings open, takes 0.6 s for 3 piles and 7 s for 75.

### For the owner to decide
These add to the five above. Each follows NOTES.md or out/crushers.h, but could hurt a user. They're in the sample quarry, fed 120 t/h of dry rock from 07:00, with no trucks unless one is named.

6. **Entering only the coming rain stops today's feed.** At 08:00, call `set_feeds` with just a wet feed from 10:00. That replaces the whole schedule, so nothing is tipped from 08:00 to 10:00, and 240 t never reaches the books. A truck at 08:00 for 28 t of dust is told 10:05, and not 08:05. The header says "replaces", but README.md doesn't.
7. **A slow machine can nearly halve the output, and nothing is flagged.** Give the bottom deck 30 t/h, as a slip for 300 would, and the dust bin 2,000 t. By 16:00, only 608 t of the 1,080 t has been tipped. In no minute's report is anything full, stopped or held back, since each machine has made some room by the minute's end. Only the weights show it.
8. **A full pile can be reported as a loop's fault.** Give the cone a 10 t bin. The dust bin fills at 10:25, and from 10:46 the jaw is "held back by a loop", and not stopped. README.md then sends the crew to look for a clogged mesh or a wide crusher, and there's neither. With room for the dust, nothing is held back.
9. **A crusher's setting does little without a new curve.** By 09:00, the cone makes exactly the same stone at 20 mm as at 39 mm, and at 10 mm as at 19 mm. So a clerk who tries a setting alone may be told that it makes no difference.
10. **A curve that's typed as percent passing is accepted.** An order's limits are written that way, but a curve is by class. Giving the cone's own curve as [18, 40, 75, 98, 100, 100] makes 31 t of dust by 09:00, and not 53 t, and the jaw is held back by a loop.
11. **A quote for "minute 0" goes to the head of the queue.** At 07:30, a truck has waited since 07:20 for 28 t of 10 mm. A quote for the same order says 08:37 if it arrives at 07:30, but 07:49 if its minute is left at 0, which the header calls "waiting now". It does list the first truck as held up. For a booking, a minute that has passed is recorded as now.
