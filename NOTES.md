# Notes

## Open questions about the spec
- **Does a move count if its `time` is the very minute that the train leaves?** The ticket only says that one after that minute doesn't. Here it does, as it does in the minute that a train arrives, so those who were waiting are shown as having missed the train. Otherwise, releasing a held train just after it's moved would count them on board.
- **Is a train lost again if it's already 20 minutes late, and gets later?** Here it is, for those whose route still uses it, so their walk starts again. Otherwise they could be sent across the station with no time to get there.
- **What if a train that they've given up is moved?** The ticket says that only their next train starts a walk again, but a move could then put them back on their planned train with no time to reach it, against rule 18. So here a move of their planned train, or of one that they've already had to leave, starts the walk to that train again, and no other.

## Rules that must always hold
1. A connection counts as made only when the full walking time fits, at the junction, farther down the line and on any service that's offered instead. The walk is from the platform that one train had when it arrived to the one that the next has when it leaves.
2. No hold that the board recommends or records exceeds that train's limit.
3. No train leaves early: not before its timetable, and a hold never brings anything forward.
4. Passengers with no later service are shown as stranded, and are never turned into minutes. Nobody is called stranded who could still get there from where they miss their train.
5. The advice is the best option within the limit, and never strands more people than letting the train go.
6. Everyone who will miss a train is on the list of what to tell passengers, and nobody is sent to a train that has left.
7. A choice that the board shows as recorded is still there after a crash or a power cut.
8. If reports have different times, the order of their lines changes no time, advice or notice.
9. Once a train is reported gone from the junction, nobody is counted as catching it on the strength of a hold.
10. If people are stranded at the junction, and a train that waited there for them within its limit would get them home, the dispatcher is offered that hold.
11. Nobody is sent on, or counted as riding, a cancelled part of a train's run.
12. Everyone who loses a train has a notice until they leave that station, and nobody is called stranded who could still get home from there.
13. On a day with no cancellation and no train 20 minutes late, nobody loses a train, so the rules about that change no time, advice or notice.
14. Every platform on the screen is the one last reported for that train at that station, or else the timetable's.
15. On a day with no platform report, every train uses the timetable's platforms, so the rules about moves change no time, advice or notice.
16. The advice never strands more people than keeping the hold that's in force.
17. A platform report never changes who caught a train that left before its `time`.
18. When a group's train is moved or lost, they're never counted on a train that they couldn't walk to after the news.

## Other rules
**Forecasts**
- Reports count in order of `time`, and in a tie the later line is newer. The newest `arrives` or `departs` for a train replaces what was expected from that call onward. A train that's reported early counts as on time.
- Working back from a newer report, wherever the train would leave a station at or after its arrival at the next, it's taken to have left one timetabled running time before that arrival. It arrived there no later than it left.
- A late train is expected to make up no time between stations, but cuts a longer stop down to one minute.
- A train leaves at its expected time if nobody chooses, and a recorded hold is taken to be carried out, unless the train is reported gone.
- A `departs` report for the junction says that the train has gone if its `time` is at or after the departure that it gives. From the minute of that departure, it beats the hold, at the junction and all down the line, until a newer report replaces that departure. The choice stays in the record.
- Only a newer `arrives` or `departs` for the junction or an earlier call replaces that departure. One from farther down the line doesn't bring the hold back, even if it moves the departure earlier.
- A train that's reported to have left early, as in `17:41,RB 31,Alder Junction,departs,-1`, has gone, from its timetabled minute.
- For each departure, the newest `cancelled` or `restored` for that station or an earlier one decides. Neither changes or replaces an expected time, and no delay report restores a train. Either is a bad line if it has minutes, or is for the train's last station.
- A `platform` report is for that train at that one station, which may be its last. It counts from its `time`, so it moves the train's arrival or departure only if that's in the same minute or later. The newest so far decides. It neither changes nor replaces an expected time, neither cancels nor restores the train, and no other kind of report undoes it. It's a bad line if it has minutes, has no name, or names a platform that the timetable doesn't have at that station.
- A live board uses a report at once, whatever its `time` says. But passengers are only taken to have heard of it from that time, so a sender's clock that's fast can show them as still waiting, and starts their walk that much later.
- While any report's `time` is more than five minutes ahead of a live board's clock, the board warns and gives the first such line's number, since a mistyped time could hide later news.
- A line of delays.csv counts once its line break is written. A bad line is skipped, with a warning that stays until the file is mended. A warning takes two rows at most. If the file can't be read, the board warns and keeps what it had.
- If delays.csv is rewritten, the board goes by what it now says. It warns for as long as the file has fewer reports than it has had since the board started.

**Passengers**
- A group keeps to its plan until it misses or loses a train. From there it's given the route that arrives first, by trains that are still to leave and with the fewest changes in a tie. That may mean staying on board. Trains never fill up.
- A group loses a train, at any station, in whichever of these ways it comes to first:
  1. Where it was to board, if that departure is cancelled, whether or not the walk fits.
  2. Where it was to board and could, if the train ends short of the group's stop, or leaves there 20 minutes late or more. That's as last reported before the minute that it leaves, and holds don't count as lateness. The group's route may use the same train. If it doesn't, or there's none, they let that train go and aren't on it afterward.
  3. On board, where the train ends short.
- But a group doesn't lose a train for lateness if both of these are true. They then keep to their plan, with a notice, a decision and holds, as at 19 minutes.
  1. Without a hold they'd miss their next connection at the junction, which may be several trains ahead, and it's still to leave and could wait for them within its limit.
  2. No route gets them home sooner than riding on and missing it. That counts other trains' holds but not the connection's own. Once they're waiting for the late train, it only counts what they could still walk to.
- A group waits at the platform of its next train, whether planned or as told. If that train is moved or lost after the minute that they arrive, their walk starts again from that platform, at the report's `time`. If they're still on their way there, they get there first. No other report starts a walk again, and nor does a choice.
- Reports with one `time` are one piece of news, and one that names the platform that a train already has isn't a move.
- Stranded passengers keep to the train that they were last heading for, unless it has left or is lost. Those who are told to stay on board go wherever their train is moved. If they had got off for another, they have to walk back, and are told to "take" it.
- A group whose journey starts there is already on its own train's platform, and walks from the report's `time` if that train is moved. For any other train, it sets off no sooner than its own train's timetabled departure. That time stands for its arrival, on its notice and in the list's order.
- A notice gives the reason for a lost train. If the train both ends short and is late, it says that it ends short.
- A train that's restored after its expected departure is taken to have left, without those who'd been told that it was cancelled. They keep their notice, which still gives that reason.
- If a train turns out to have left later than the board thought, and so after a report that it ends short or is late, those whom the board had on board at that minute stay on board. If it ends short, they get their notice where it ends.
- A notice's directions and the title of a train's comparison give a moved train's new platform and then the timetable's, as in "platform 3 (not 2)". There are no brackets if the newest report names the timetable's own. A platform change has no kind of notice of its own.
- Nobody is told to get off before the station where they'll miss or lose a train, even if a change at an earlier stop would get them home.
- Passengers do as they're told, and nothing else. Once the first train of their route has left, that route is their plan, and they get a new notice if they miss or lose a train on it. The board works out what they were told from the `time` of each report and choice.
- If a report comes after the last train that a group could have taken, they're shown as stranded. If they're told "Unless held: stay on", and no hold has been chosen when their train moves on, they've gone with it.
- If a train turns out to have left before a group was told to take it, they weren't on it, even if they were in the station.
- Changing on the same platform takes no time, unless walks.csv has a row for that platform to itself. Every other pair of platforms needs a time or a default, or the board won't start.
- When a group misses or loses its train at the junction, the board considers every other train that's still to leave there before they can reach its platform. It weighs a hold until they do, if that's within the train's limit and gets them home sooner, or at all. They're counted among those that the hold is for, and it's never shown past the limit for their sake. Those starting out are listed as changing from the train that they missed or lost, apart from any who arrive on it.
- A hold lists the groups that it affects, and those who miss its train. One that loses that train either way isn't listed, unless its outcome changes.
- A notice says "Unless held" while a hold for that group is within the limit and still to be chosen, but not if the train is already held long enough for them.
- A decision goes early if all those that it was for leave by another train first, as when they're told to stay on board.
- A notice goes when the train that it points to leaves. Stranded passengers stay all day, and move from the top to the bottom 30 minutes after they arrive.

**Choices**
- A hold limit counts from the timetabled departure, so a train that's already late has that much less to give.
- Stranding fewer people always wins. Minutes only decide between options that strand equally many.
- A train that's cancelled at the junction is off the list, and its hold does nothing anywhere. The choice stays in the record, and counts again if the train is restored.
- Losing a train doesn't put that train on the list. A hold's figures count everyone it affects, including those who lose a train.
- A hold past the limit is never recorded. The board shows what it would do for those who planned to take that train.
- Each train is weighed by itself, with the holds already recorded for the others. In a tie, it leaves sooner.
- Trains are listed in the order that they'd leave without holds, five at a time. The list's title counts down to the next that needs a choice.
- A hold that's in force stays among the options while it gets anyone home sooner than going would, or at all, wherever they board. If it matches no connection, it's listed "as chosen".
- A choice can be changed until the train leaves. Unless it's the advice, it's flagged, and counted as "to decide", while the advice has changed to something else, its hold no longer matches a connection, or it strands more people than the advice by a larger margin than when it was made. Choosing again clears that, even across a restart.
- A choice in a record with no `margin` column counts as having stranded no more people than the advice.
- When there's a train to decide on after a spell with none, ↑ ↓ go back to choosing trains.
- If the board itself changes the selected train or the marked hold, h and g are refused for two seconds.
- A choice that can't be saved isn't acted on. If the disk failed at the very end of the save, it may still be there after a restart.
- One live board runs on a folder at a time. It won't start if the day's record is damaged, or has a hold that the timetable doesn't allow.

**Files and the clock**
- Only delays.csv is read again while the board runs.
- Times are local, and count from twelve hours before noon on the folder's date, as in GTFS. So they don't jump when the clocks change in the night.
- A live board won't start before its date, or after it once the last train has left the junction.
- A train calls at a station once, and a journey doesn't come back to one. Timetables end at 99:59, a delay, walk or limit is at most 9,999 minutes, and a group is at most a million people.
