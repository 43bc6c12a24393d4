# Notes

## Open questions
SPEC.md is a brief, so these were decided without the owner.
- **Do "an order's limits" mean a grading envelope?** They're taken to be the least and the most of the stone, in whole percent by weight, that may pass each named sieve. A pile that's exactly on a limit meets it.
- **May a loop hold back fresh stone before a bin is full?** If only full bins stopped things, a crusher and a screen that feed each other would fill up and then stop each other for good. So a loop takes in fresh stone only until it's half full. A report doesn't call a machine stopped when only that holds it back.
- **May a small circuit slow the whole loop that it's part of?** It does, with no warning, since the smallest circuit sets the loop's limit. A 300 t/h screen whose oversize goes to a side circuit with 1 t bins, and comes back, took 54 t/h of a 250 t/h feed. Giving those bins as larger avoids it. Such a layout could be refused instead.
- **Should a loop with no real way out be refused?** It's accepted, and it's the exception to rule 5. If a loop's crusher can't break stone below its screen's mesh, or fine stone is sent round and can only leave by missing a mesh that it fits, that stone may go round for ever, and in the end keeps out the feed. Forecasts show the stone running out, and nothing says why. Opening the sample's cone to 40 mm chokes it within an hour, with no machine reported as stopped.
- **Does the office call `load` when loading starts, or when the truck is weighed out?** Forecasts take it to be the start. If it waits for the weight, the pile may have gone outside the limits meanwhile, as it does in rain, and the load is refused though the truck is full. An order with no limits would still record it.
- **Should a large order's stone be kept for it?** Nothing is reserved, so small loads can keep overtaking a large one. At the sample quarry, 10 t of 10 mm every quarter of an hour keeps a 28 t truck waiting all day.
- **Does a mesh clog by the minute or by the tonne?** It's by the minute, so a trickle clogs or scours it as fast as a full load.
- **Does the office have to carry on exactly after a restart?** Nothing is saved. It makes a new plant with its piles' stock, which starts with clean meshes and without the stone that was in the machines. That's 76 t when the sample has backed up.
- **How far ahead will the office plan?** It's taken to be days. README.md gives the times for longer plans, and nothing limits them.

## Rules that must always hold
1. **No stone goes missing.** Every kilogram fed in is in a machine, a pile or a truck.
2. **Crushing never makes stone larger.**
3. **Nobody is offered the wrong stone.** A pile is offered for an order only if it has enough, and its mixture meets that order's limits.
4. **A full bin stops whatever feeds it,** so nothing ever holds more than it can.
5. **A stopped plant starts again** once its full piles are drawn down. A loop that has a way out never locks itself up.
6. **A promised time can be kept.** If the day goes as the office said it would, each truck can be loaded when and where the forecast says, and asking changes nothing.

## Other rules
- There's one loader. It takes the truck that has waited longest of those whose stone is ready, and a tie goes by the plan's order.
- A truck's whole load comes from one pile. If several would do, a forecast uses the first in the layout.
- A load leaves its pile in the minute that loading starts, and loading takes whole minutes, rounded up. The plant doesn't remember the loader, so a plan says when it's next free.
- A forecast counts a pile as full even if a truck draws from it in that same minute.
- A screen stops if either of its outlets is full, even one that nothing would go to.
- Rock that the plant has no room for stays in the quarry, and isn't made up later.
- All of the plant is as wet as the current feed, even during a break, and it's dry if no feed is in force. Water has no weight, and an idle screen neither clogs nor clears.
- Where circuits share a machine, they count as one loop, and it holds at most half of what the smallest circuit's bins could.
- A loop whose mesh is fully clogged keeps out the feed until the mesh is cleaned, or dry stone scours it.
- A machine's bin has to hold two minutes of its work, since a smaller one would silently slow it.
- A screen's mesh and an order's limits have to be at the plant's own sieves.
- Each minute's stone is rounded to whole kilograms of each class, so a class that would get under a kilogram a minute may get none. But a working crusher breaks at least a kilogram of each class that it takes and can break, and a working screen passes at least a kilogram if any can fall through. So a loop that has a way out runs empty once its feed stops, unless its mesh is fully clogged.
- A bin or a load can be up to 3 million tonnes, a rate 3 million tonnes an hour, and a minute a billion, so that the arithmetic fits in 64 bits.
