# Notes

## Open questions
SPEC.md is a brief, so these were decided without the owner.
- **Do "an order's limits" mean a grading envelope?** They're taken to be the least and the most of the stone, in whole percent by weight, that may pass each named sieve. A pile that's exactly on a limit meets it.
- **May a loop hold back fresh stone before a bin is full?** If only full bins stopped things, a crusher and a screen that feed each other would fill up and then stop each other for good. So a loop takes in fresh stone only until it's half full.

## Rules that must always hold
1. **No stone goes missing.** Every kilogram fed in is in a machine, a pile or a truck.
2. **Crushing never makes stone larger.**
3. **Nobody is offered the wrong stone.** A pile is offered for an order only if it has enough, and its mixture meets that order's limits.
4. **A full bin stops whatever feeds it,** so nothing ever holds more than it can.
5. **A stopped plant starts again** once its full piles are drawn down. A loop never locks itself up.
6. **A promised time can be kept.** If the day goes as the office said it would, each truck can be loaded when and where the forecast says, and asking changes nothing.
