# Notes

## Open questions about the spec
- **What is a hold limit measured from?** Here it's the timetabled departure, so a train that's already late has that much less to give. Measuring from the expected departure would allow longer holds.
- **How much is a stranded passenger worth in minutes?** Here, no number. Stranding fewer people always wins, and minutes only decide between options that strand equally many.
- **May the dispatcher hold a train past its limit?** Here the board shows what that would do, but won't record it.

## Rules that must always hold
1. A connection counts as made only when the full walking time fits, at the junction, farther down the line and on any service that's offered instead.
2. No hold that the board recommends or records exceeds that train's limit.
3. No train leaves early: not before its timetable, and a hold never brings anything forward.
4. Passengers with no later service are shown as stranded, and are never turned into minutes. Nobody is called stranded who could still get there.
5. The advice is the best option within the limit, and never strands more people than letting the train go.
6. Everyone who will miss a train is on the list of what to tell passengers.
7. A choice that the board shows as recorded is still there after a crash or a power cut.
