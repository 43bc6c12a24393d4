# Reviews

## 2027-01-09, at c418f7b, after the ticket on moves
**No bug was found.**

### What was tried
All of it was through a C caller.
- The ticket's six cases, and the README's "Try it" from a fresh clone.
- 20,000 random plants, with bookings, moves, loads, cancellations and collections, against a separate model of those rules in NOTES.md. Each forecast and quote was then compared with playing its day out, with many ties. 4,000 ran under sanitizers, with every argument overwritten and freed after its call.
- 5,179 random plants that a loop had held back. Each ran empty once its feed stopped and its meshes were cleaned.
- The sample quarry, wet and dry, with minutes counted from 1970, which changes no time. With every weight and rate 1,000 times larger, no time changes by more than a minute.
- Zero, negative and the largest numbers in each call on a plant's stone and in layouts, and a move of 3 million tonnes. None crashed. A station whose `kind` isn't one of the three does end the program, but that's a broken C value.
- The gaps that are already settled: a loop with no way out is forecast as held back, and the same calls rebuild the same plant. A month's plans take about what the README says, and a plan 30 million minutes long takes 7 s.

### For the owner to decide
Each of these follows NOTES.md, but could hurt a user. Except in the sample quarry, the sieves are 10 and 20 mm, A holds 100 t and B 10 t, there's no feed, and stone is [fine, coarse] kg.
1. **A move that the crew has made can't be recorded while a booking waits on its first pile.** This is the open question in NOTES.md. A and B each have [5000, 0], and a waiting booking for 8 t. Moving 3 t either way would fill one booking, and both moves are refused as "spoken for". The office has to cancel first, which loses that booking's place.
2. **A move can cost a booking its stone, and nothing says so.** A has [5000, 0], and a waiting booking for 8 t with 90 to 100% passing 10 mm. Moving B's [0, 1000] onto A is accepted, the booking stops waiting, and an ordinary truck can then load all 6 t. Likewise, if A has [8000, 0] and is booked for 8 t from minute 5, moving it all to B at minute 0 is accepted. The booking stays on A, and its truck is told "no such stone".
3. **Set-aside stone can stop the whole plant, and can't be moved.** Run the dry sample quarry with no trucks, and three bookings for 30 t of dust from 07:00. The bin is full at 10:25, with nothing loose to move or load until one is collected or cancelled. A quote at 07:00 for 10 t of dust, with a plan to 16:00, says "no such stone", and lists the dust bin's 90 t as unwanted.
4. **Rounding can put a whole pile off sale, if it's exactly on a limit.** A has [15000, 85000], as stock that's entered from a sieve test in whole percent might. Orders allow 0 to 15% passing 10 mm. Moving 9,003 kg away leaves [13650, 77347], which is under half a kilogram over, so none of those 91 t is offered. A load does the same: after a truck for 19,643 kg, one for 20 t is told "no such stone".
5. **A quote doesn't warn that it takes a booking's stone, unless that booking's truck is in the plan.** A has [8000, 0], and is booked for 8 t from minute 5. With an empty plan, a quote for 5 t at minute 0 loads at once and holds up nobody. With that truck, the booking's stone is never set aside.
