# Hold the Connection or Go

A live board for a junction's dispatcher. When a late train threatens a connection, it weighs the minutes that a hold would save against the delay to everyone else, including the next available service and connections farther down the line. It counts down to each departure, records your choice, and lists what to tell the passengers who will miss out.

    stet build
    tmp/main example --rehearse 17:36    # try it: IC 204 is late, and three trains are about to leave

For a live board, give it just a folder that's dated today. A rehearsal starts the clock where you say, lets each delay in at its own time, and prints your choices at the end instead of saving them.

| Key | What it does |
|-|-|
| ↑ ↓ | Choose a train |
| ← → | Choose among its holds, if it has several late connections |
| h | Hold the train for the connection marked `>` |
| g | Let it go, or release a hold |
| Tab | Move to the next panel, so that ↑ ↓ scroll it |
| + | Skip a minute, in a rehearsal |
| q | Quit |

"Min saved" and "min lost" are passenger-minutes at the ends of their journeys, compared with going. "Rescued" passengers get there only with the hold, and "stranded" ones only without it. A `!` beside your choice means that newer delays have overtaken it.

## The folder
It holds one day, as CSV files with these columns. [example/](example) has one of each. After midnight, write 24:10.

| File | Columns | |
|-|-|-|
| junction.csv | station, date | One row, for this board. |
| timetable.csv | train, station, platform, arrives, departs, hold_limit | A row for each call, in each train's order. The limit is in minutes after `departs`, and blank means no hold. |
| walks.csv | station, from, to, minutes | Between platforms, and the same both ways unless both are listed. `Fenby,*,*,3` is a station's default, and `*,*,*,3` is everyone's. |
| groups.csv | passengers, journey | As in `30,Norhaven > IC 204 > Alder Junction > RB 31 > Kelby`. List those who don't change trains too, since they're the ones that a hold delays. |
| delays.csv | time, train, station, event, minutes | The event is `arrives` or `departs`. Keep adding lines: it's read every second. |
| decisions-DATE.csv | time, train, choice, advice | The board writes this, and carries on from it after a restart. |

[NOTES.md](NOTES.md) has the finer rules.

## What's proved
- A group is counted as traveling to plan exactly when the full walk fits at every one of its changes. Any route that's offered instead is checked for the same on every call.
- A hold that's recommended or recorded is after the timetabled departure and within that train's limit.
- No train is forecast to leave before its timetable, and holding a train makes none of its times earlier.
- Given what happens to each group, a hold's net figures count stranded passengers as people and never as minutes. Given those figures, the advice is the best option within the limit, and strands no more people than it rescues.
- Everyone who misses a train gets a notice, the stranded are each counted once, and their notices never expire.
- When a key is pressed on a live board, the choice is saved before the board acts on it.

## What's only tested
- That the next service is the quickest one, that "stranded" means there's none, which connections are threatened and which groups a hold affects. These are compared with a slow model on generated railways.
- Reading the files, how a delay carries down the line, when other notices expire, the screen and the keys.
- That a recorded choice survives a kill or a power cut.
- Speed. With 1,800 trains, 10,000 groups and a whole day's delays at once, an update takes about a second on four cores, and the screen waits for it.
