# Hold the Connection or Go

This is a live board for the dispatcher at a railway junction, and it runs in a terminal. When a late train threatens a connection, the board weighs the minutes that holding the connection would save against the delay to everyone else, including those who change again farther down the line. It counts down to each departure, records your choice, and lists what to tell the passengers who will miss out.

## Try it
Build the program, and rehearse the example day from 17:36:

    stet build
    tmp/main example --rehearse 17:36

IC 204 is late, and three trains are about to leave without some of its passengers. Press ↓ to select RB 31, and the middle panel compares its options:

    ╭ RB 31, platform 4, due 17:42, limit 17:48 ───────────────────────────────────╮
    │Option                      min saved  min lost   rescued  stranded           │
    │  Go at 17:42, without 52 passengers                                          │
    │  Hold to 17:44 for RE 12         840       110         0         0           │
    │> Hold to 17:47 for IC 204      3,036       315         0         0    advised│

Press h to take the advice, and then q to quit. A rehearsal prints your choices instead of saving them, so if you chose within the first minute, you'll see this:

    time,train,choice,advice
    17:36,RB 31,hold 17:47,hold 17:47

A rehearsal starts the clock where you say, and lets each report in at its own time. To run a live board, make [a folder](#the-folder) that's dated today, and run `tmp/main FOLDER`. It follows the real clock, reads new reports as they're added, and saves each choice in that folder.

## Using the board
The top panel lists the trains that need a choice. The middle one compares the selected train's options, and the bottom one has the notices for passengers.

| Key | What it does |
|-|-|
| ↑ ↓ | Choose a train |
| ← → | Choose among its holds, if it has several late connections |
| h | Hold the train for the connection marked `>` |
| g | Let it go, or release a hold |
| Tab | Move to the next panel, so that ↑ ↓ scroll it |
| + | Skip a minute, in a rehearsal |
| q | Quit |

"Min saved" and "min lost" are passenger-minutes at the ends of their journeys, compared with going. "Rescued" passengers get there only with the hold, and "stranded" ones only without it. Your hold stays among the options while it does anyone good, and is listed "as chosen" if it matches no connection.

A `!` beside your choice means that news has overtaken it. The advice has changed, or the hold no longer matches a connection, or your choice strands more people than the advice, by more than when you chose. Choose again to clear it.

Passengers *miss* a train if their walk to it doesn't fit. They *lose* one if it's cancelled, ends short of their stop, or will leave 20 minutes late or more. Either way, they get a notice with the reason and the quickest route from there, which may still be that train. They keep to a late train, though, if they'd miss a connection at the junction that could wait for them, and no route beats riding on and missing it. You're then asked about that hold as usual.

If a train changes platform, its title and any directions say so, as in "platform 3 (not 2)". From the report's `time`, walks are to and from the new platform, so a change can make or break a connection. People wait at the platform of their next train, and if it's moved or lost, their walk starts again from there.

[NOTES.md](NOTES.md) has the finer rules.

## The folder
A folder holds one day, as CSV files with these columns. [example/](example) has one of each. After midnight, write 24:10.

| File | Columns | |
|-|-|-|
| junction.csv | station, date | One row, for this board. |
| timetable.csv | train, station, platform, arrives, departs, hold_limit | A row for each call, in each train's order. The limit is in minutes after `departs`, and blank means no hold. |
| walks.csv | station, from, to, minutes | Between platforms, and the same both ways unless both are listed. `Fenby,*,*,3` is a station's default, and `*,*,*,3` is everyone's. |
| groups.csv | passengers, journey | As in `30,Norhaven > IC 204 > Alder Junction > RB 31 > Kelby`. List those who don't change trains too, since they're the ones that a hold delays. |
| delays.csv | time, train, station, event, minutes | The event is `arrives` or `departs`, or else `cancelled` or `restored` with `minutes` blank. Those two apply to the departure from that station and every later one, so a train can end short or start partway. Or it's `platform` and a name, as in `platform 3`, with `minutes` blank, which moves the train at that one station. Keep adding lines: it's read every second. They count in order of `time`. |
| decisions-DATE.csv | time, train, choice, advice | The board writes this, and carries on from it after a restart. It adds two columns once a choice needs them: `margin` is how many more people it stranded than the advice, and `unmatched` is whether its hold matched no connection. |

## What's proved
`stet prove` shows that these rules hold for every timetable, after every report, choice and minute. They share four gaps:
- Reading the files, choosing which reports count so far, turning them into each train's times and cancellations, and putting the results into words on the screen are only tested. What each single report does is proved, as below.
- A group follows its plan until it leaves by a route that the board gave it. Working out who has left that way, or has let a train go, is only tested. It's only proved that their journey still starts and ends at the plan's stations.
- Which news starts a group's walk again, and where it finds them, is only tested. So is which groups keep to a very late train. The proofs take both as given.
- It isn't proved that the program never crashes.

The rules:
- **Walks.** A group is counted as traveling to plan exactly when the full walk fits at every change, and it loses no train. A walk is from the platform that one train had when it arrived to the one that the next has when it leaves. If news has started it again, they're only counted on a train that they can walk to from the last such news, or on the one that they arrived on, if that news was of it. Any route that's offered instead is checked for its walks on every call, and the board stops if one fails.
- **Cancellations.** Each `cancelled` or `restored` decides for its departure and every later one, and changes no time. No other report, and no hold, cancels or restores anything. Nobody is counted as riding a cancelled part of a run, and any route that's offered is checked for one on every call. A train that's cancelled at the junction is off the list.
- **Platforms.** In each minute, a train is at the platform last reported for it by then at that station, or else the timetable's, whatever else is reported or held. It's always one that the timetable has there. A platform report changes no expected time.
- **Losing a train.** A group is stopped at the first train that it misses or loses, in the order that NOTES.md gives, and for the right reason. Holds don't count as lateness. With no cancellation, no train 20 minutes late and none let go, nobody loses one.
- **The next service.** From where a group first misses or loses a train, they're only offered trains that are still to leave, and no route by those arrives sooner. They're only called stranded if there's no such route. That doesn't consider getting off at an earlier station, or a hold that you haven't chosen.
- **Limits.** A hold that's advised or recorded is after the timetabled departure and within that train's limit. No train's departure from the junction is put past its limit, unless it's reported to be that late anyway.
- **Holds.** A held train is expected to leave at the time that you last chose, or later if it's reported later. The hold does nothing, at any station, while the train is cancelled at the junction or reported gone from it. A train that was never held runs as reported.
- **No train is early.** None is expected to leave before its timetable, and a hold brings none of its times forward.
- **Delays carry on.** A report's or a hold's delay carries to the end of the line, less what long stops make up. A hold's does so even if a later station reports the train sooner, unless it's been reported gone from the junction.
- **Reports.** They're kept in order of `time`, and in a tie the later line is newer.
- **Trips.** Every trip between stations takes at least a minute, unless it takes none in the timetable. A report changes the times before its station only by the first rule under [When trains leave](#when-trains-leave).
- **Decisions.** If the first train that a group will miss or lose is one that it misses at the junction, that train has a decision until it leaves, or the group leaves by another. That goes for those who keep to a very late train too, but not for those who lose a train first.
- **Advice.** Of the holds that were weighed and are within the limit, the advice is the best, or else to go, and it strands no more people than it rescues. A hold's four figures are the totals for the groups that are listed with it, and count stranded passengers as people, never as minutes. Finding the holds, including the one in force, their groups and what becomes of each group either way is only tested.
- **Notices.** Every group that's counted as stranded or as needing another route has a notice, and the STRANDED count has each stranded passenger once.
- **Saving.** A live board acts on a choice only once the record has been saved and synced. A key drops none of that board's earlier choices, a rehearsal saves nothing, and no other file is written. Reading the record back is only tested, and nothing here proves that a second board can't overwrite it.

## What's only tested
`stet test --scripts` runs the tests. Many of them compare the board with a slow model, on generated railways whose walks differ by platform and direction. They cover ordinary days, days with cancellations and long delays, and days with platform changes too. They check these things:
- **Where passengers are.** The board knows which groups have left by another route, and which have let a train go. Nobody is put on a train that had gone before they were told of it. The right groups keep to a very late train, and a route has the fewest changes in a tie.
- **Walks.** The right news starts a walk again. Nobody whose train is moved or lost is counted on one that they can't walk to after the news.
- **Holds.** The right holds are weighed, in the right order, with the groups that each affects and what becomes of them either way. Those who are stranded at the junction are offered every train that could wait for them and get them home. The advice strands no more people than the hold in force.
- **Notices.** A notice has the right words, "Unless held" mark, number of passengers and place in the list. With no news, it stays until their next train leaves.
- **Reports.** Every line of delays.csv is applied to its train. Two more tests compare one board with another: the order of lines with different times changes nothing, and a platform report doesn't change who caught a train that left before it.
- **The screen.** Through a shift of reports, keys and restarts, it shows the STRANDED count, the notices, the countdown to the next choice, and the selected train's platform, countdown, advice and figures. The right choices have a `!`.

Examples and damaged files test the rest: reading the files, the comparison's "loses", which reports a rehearsal lets in, reports from the future, the clock, and the rest of the screen and the keys. A simulation tests that a choice which was shown as recorded reads back after a kill, a power cut or a disk failure during its save.

## Speed
The screen waits for each update. On a very large day, with 1,800 trains and 10,000 groups, one takes a second or two on four cores, and up to five late in the day. It takes about twice that if half of the trains are 20 minutes late and a tenth are cancelled, and up to a quarter more if every train changes platform. test/busy_day.py prints these times, and only fails after a minute. [Some days are slower.](#slow-days)

## Where it falls short
### Holds that aren't offered
- People who miss or lose their train at the junction are offered a hold of any other train there that would get them home sooner, or at all, within its limit. That hold is just long enough for their walk. A longer one isn't tried, even if it would let them catch the train farther on.
- Missing or losing a train at another station raises no hold. The notice there has no "Unless held" either, even if a hold that's on offer would rescue those people.
- On a live board, if a platform change is dated ahead and falls during a hold, the longer hold that it needs isn't offered until that time comes. Until then, the advice can be to go, and strand people whom a slightly longer hold would get home.

### Where passengers are
- Passengers are taken to have heard a report at its `time`, and to have done as the board would then have said. If it's written late, they may be counted on a train that they were never told to take. If its sender's clock is fast, they may be shown as stranded when they could have left, with no warning unless it's over five minutes fast.
- If news such as a platform change sends people away from a train that they'd been told to take, and that train turns out to have left before the news, they aren't put back on it.
- Nobody reports where people stand, so a walk only starts again when their train is moved or lost. If another report or a choice changes their directions, the new walk is counted from their arrival or their last such news, and they may have less time than the board thinks.
- Nobody is told to get off early, so people can be called stranded who could change at an earlier stop.
- If a journey rides through its last station and comes back to it, and the train ends short there, its passengers are called stranded at their own destination.

### When trains leave
- If a newer report has a train reach a station no later than it was to leave the one before, it's taken to have left one timetabled running time earlier, and to have arrived by then. Any departure before that arrival stands, however quick it makes the trip. So a train can be shown doing a 13-minute run in one, and people who missed it can be counted on board.
- `cancelled` and `restored` change no expected time. So a train that's restored after its expected departure is taken to have left, without those who'd been told that it was cancelled. If it's still to leave, add a `departs` line that says when.
- A hold outweighs a later report from down the line, unless the train was also reported gone from the junction.
- A train that's reported to have left early can still be offered a hold, until its timetabled minute.

### Mistakes in delays.csv
- A train can only be moved to a platform that the timetable has at that station. A report that names any other is skipped with a warning, and the board keeps the platform that it had.
- After midnight, a report dated 00:02 in place of 24:02 counts as the day's oldest, so it's overridden with no warning.
- If the file is cut short, the warning about lost reports goes once it has as many as it had, even if they're different ones.

### Recording choices
- On a large day, h or g pressed just as a train leaves can be recorded for the next train. One that's typed during startup is recorded unseen.
- If the folder is replaced under a live board, a second board can start, and one can overwrite the other's choices.

### Slow days
These times are for the very large day under [Speed](#speed), and were measured by hand.
- With delays of up to an hour everywhere, or every train cancelled partway, an update late in the day takes about ten times as long as usual. With 1,200 trains cancelled at the junction, it takes over a minute.
- Longer hold limits mean more holds to weigh. An update takes 5 seconds if every train's limit is an hour, 30 seconds if it's four hours, and over a minute if it's 9,999 minutes.
- Refusing a folder that's a year old can take minutes.
