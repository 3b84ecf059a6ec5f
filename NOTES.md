# Notes

## Rules that must always hold
1. A connection counts as made only when the full walking time fits, at the junction, farther down the line and on any service that's offered instead. The walk is from the platform that one train had when it arrived to the one that the next has when it leaves. When a group's train is moved or lost, they're never counted on a train that they couldn't walk to after the news.
2. No hold that the board recommends or records exceeds that train's limit.
3. No train leaves early: not before its timetable, and a hold never brings anything forward.
4. Passengers with no later service are shown as stranded, and are never turned into minutes. Nobody is called stranded who could still get home from where they miss or lose their train.
5. The advice is the best option within the limit. It never strands more people than letting the train go, or than keeping the hold that's in force.
6. Everyone who misses or loses a train has a notice until they leave that station.
7. Nobody is sent to a train that has left. Nobody is sent on, or counted as riding, a cancelled part of a train's run.
8. A choice that the board shows as recorded is still there after a crash or a power cut.
9. If reports have different times, the order of their lines changes no time, advice or notice.
10. Once a train is reported gone from the junction, nobody is counted as catching it on the strength of a hold.
11. If people are stranded at the junction, and a train that waited there for them within its limit would get them home, the dispatcher is offered that hold. The known exceptions are under [Holds that aren't offered](README.md#holds-that-arent-offered) in README.md.
12. Every platform on the screen is the one last reported for that train at that station, or else the timetable's.
13. A platform report never changes who caught a train that left before its `time`. The known exception is under [Where passengers are](README.md#where-passengers-are) in README.md.

## Other rules
**Reports**
- The newest `arrives` or `departs` for a train replaces what was expected from that call onward. A train that's reported early counts as on time.
- A late train is expected to make up no time between stations, but cuts a longer stop down to one minute.
- A `departs` report for the junction says that the train has gone if its `time` is at or after the departure that it gives. It beats a hold from the minute of that departure, or from the timetabled minute if the train left early. Only a newer `arrives` or `departs` for the junction or an earlier call brings the hold back. One from farther down the line doesn't, even if it moves the departure earlier.
- A `platform` report moves a train's arrival or departure only if that's in the same minute as the report or later. So those who are waiting for a train miss it if it's moved in the very minute that it leaves, unless the walk takes no time. The report may be for the train's last station.
- A live board uses a report at once, whatever its `time` says, though any walk that it starts counts from that time. While any report is more than five minutes ahead of the clock, the board warns and gives the first such line's number.
- A line of delays.csv counts once its line break is written. A bad line is skipped, with a warning that stays until the file is mended, and takes two rows at most. Bad lines include a `cancelled`, `restored` or `platform` with minutes, a `cancelled` or `restored` for a train's last station, and a `platform` with no name.
- If delays.csv can't be read, the board warns and keeps what it had. If it's rewritten, the board goes by what it now says, and warns while it has fewer reports than it has had since the board started.

**Losing a train**
- A group keeps to its plan until it misses or loses a train. The route that it's then given has the fewest changes in a tie, and may mean staying on board. Trains never fill up.
- A group loses a train, at any station, in whichever of these ways it comes to first:
  1. Where it was to board, if that departure is cancelled, whether or not the walk fits.
  2. Where it was to board and could, if the train ends short of the group's stop, or leaves there 20 minutes late or more. That's as last reported before the minute that it leaves. If their route doesn't use that train, or there's none, they let it go and aren't on it afterward.
  3. On board, where the train ends short.
- A group that keeps to a very late train has a notice, a decision and holds, as it would at 19 minutes. The connection that they'd miss may be several trains ahead, and has to be still to leave. It, and the routes that are compared with riding on, are judged with other trains' holds but without the connection's own. Once they're waiting for the late train, only the routes that they could still walk to count.
- If a train turns out to have left later than the board thought, and so after a report that it ends short or is late, those whom the board had on board at that minute stay on board. If it ends short, they get their notice where it ends.
- Passengers do as they're told, and nothing else. Once the first train of their route has left, that route is their plan, and they get a new notice if they miss or lose a train on it. The board works out what they were told from the `time` of each report and choice.
- If a report comes after the last train that a group could have taken, they're shown as stranded. If they're told "Unless held: stay on", and no hold has been chosen when their train moves on, they've gone with it.
- If a train turns out to have left before a group was told to take it, they weren't on it, even if they were in the station.

**Walks**
- A group's walk starts again if their next train, whether planned or as told, is moved or lost after the minute that they arrive. It starts from the platform that the train had, and if they're still on their way there, they get there first. A train that's already 20 minutes late is lost again each time that it gets later, for those whose route still uses it. A move of a train that they've given up, whether their planned one or one that they've had to leave since, starts the walk to that train again, and no other.
- Reports with one `time` are one piece of news, and one that names the platform that a train already has isn't a move.
- Stranded passengers keep to the train that they were last heading for, unless it has left or is lost. Those who are told to stay on board go wherever their train is moved. If they had got off for another, they have to walk back, and are told to "take" it.
- A group whose journey starts at a station is already on its own train's platform, and walks from the report's `time` if that train is moved. For any other train, it sets off no sooner than its own train's timetabled departure. That time stands for its arrival, on its notice and in the list's order.
- Changing on the same platform takes no time, unless walks.csv has a row for that platform to itself. Every other pair of platforms needs a time or a default, or the board won't start.

**Notices**
- If a lost train both ends short and is late, the notice says that it ends short. If a train is restored too late for those who'd lost it, their notice still says that it's cancelled.
- A platform change has no kind of notice of its own. A platform has no brackets if the newest report names the timetable's own.
- A notice says "Unless held" while a hold for that group is within the limit and still to be chosen, but not if the train is already held long enough for them.
- A notice goes when the train that it points to leaves. Stranded passengers stay all day, and move from the top to the bottom 30 minutes after they arrive.

**Holds and advice**
- Stranding fewer people always wins. Minutes only decide between options that strand equally many, and in a tie, the train leaves sooner.
- Each train is weighed by itself, with the holds already recorded for the others.
- People who are offered a hold of another train than their own are counted among those that it's for, but it's never shown past the limit for their sake. Those starting out are listed as changing from the train that they missed or lost, apart from any who arrive on it.
- A hold past the limit is shown for those who planned to take that train, with what it would do.
- A hold's figures count everyone it affects, including those who lose a train. It lists those groups, and those who miss its train. One that loses that train either way isn't listed, unless its outcome changes.
- The hold that's in force does someone good if it gets them home sooner than going would, or at all, wherever they board.
- Losing a train doesn't put that train on the list.
- Trains are listed in the order that they'd leave without holds, five at a time. The list's title counts down to the next that needs a choice.

**Choices**
- A train leaves at its expected time if nobody chooses. A choice can be changed until then.
- A choice stays in the record if its train is reported gone or is cancelled. A cancelled train's hold counts again if the train is restored.
- A choice that's the same as the advice has no `!`. One that has a `!` is counted as "to decide", and choosing again clears it even across a restart.
- A choice in a record with no `margin` column counts as having stranded no more people than the advice.
- When there's a train to decide on after a spell with none, ↑ ↓ go back to choosing trains.
- If the board itself changes the selected train or the marked hold, h and g are refused for two seconds.
- If the disk fails at the very end of a save, the choice isn't acted on, but may still be there after a restart.
- One live board runs on a folder at a time. It won't start if the day's record is damaged, or has a hold that the timetable doesn't allow.

**Files and the clock**
- Only delays.csv is read again while the board runs.
- Times are local, and count from twelve hours before noon on the folder's date, as in GTFS. So they don't jump when the clocks change in the night.
- A live board won't start before its date, or after it once the last train has left the junction.
- A train calls at a station once, and a journey doesn't come back to one. Timetables end at 99:59, a delay, walk or limit is at most 9,999 minutes, and a group is at most a million people.
