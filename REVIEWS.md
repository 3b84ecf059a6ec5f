# Reviews

## 2027-01-09, at 342f22b
I ran the built program in a terminal, live and in rehearsals. I tried platform changes before, during and after a change of trains, and together with cancellations, long delays and holds. I tried the gaps that README.md and NOTES.md name, odd lines in delays.csv, and that file doubled, cut short and deleted. I also tried a restart, a second board through a link, a replaced folder, and the 1,800-train day with a new report every second. Nothing crashed on 1,200 random railways with random keys and window sizes, though I didn't check their answers.

Unless a case gives its own timetable, it's a rehearsal of the example folder, with the lines added to delays.csv.

### Bugs, worst first
**1. Stranded people vanish when the train that they got off is moved later.**

    17:45,IC 204,Alder Junction,departs,30
    18:00,IC 204,Alder Junction,platform 6,

IC 204 arrives at platform 1 at 17:44, and is stuck there until it's moved for its 18:07 departure. RB 58 left platform 6, six minutes' walk away, at 17:44.
- Right: at 18:00, the 9 for Port Sill are still STRANDED, and the count is still 26. NOTES.md says that a walk starts "from the platform that they arrived at, however late the report comes", and SPEC.md that the full walk has to fit.
- Seen: at 17:59 they're STRANDED. At 18:00 their notice is gone and the count is 17, with no warning. They're counted as on board RB 58, which left 16 minutes before the move.
- NOTES.md also says that a platform report is "for both its arrival and its departure", which is what the program does. Both sentences can't hold here.

**2. People who have left on another train come back when the train that they lost is moved.** Add `RE 5,Alder Junction,2,,17:44,` and `RE 5,Southport,1,18:25,,` to timetable.csv.

    17:30,RE 7,Alder Junction,departs,90
    18:10,RE 7,Alder Junction,platform 3,

The 190 for Southport are told to take RE 5 at 17:44, from the platform that they're on. It leaves, and at 18:09 they have no notice.
- Right: nothing changes for them at 18:10. NOTES.md says that "once the first train of their route has left, that route is their plan".
- Seen: at 18:10 they're back at the junction, and told "Please take RE 7 at 19:11 from platform 3 (not 2)". With `cancelled,` in place of `departs,90`, they're STRANDED, and the count goes from 26 to 216.

**3. People are called stranded at their own destination.** With junction J and `*,*,*,2` for walks, the group is `10,A > X > J > Y > B`, and the timetable is:

    X,A,1,,17:00,
    X,B,1,17:10,17:11,
    X,J,1,17:30,,
    Y,J,2,,17:40,5
    Y,B,2,18:00,,

Report `17:05,X,B,cancelled,`, and rehearse at 17:12. It takes a plan that rides through its last station and comes back, which is rare, but is loaded without complaint.
- Right: they're at B, so they aren't stranded (rule 12 in NOTES.md). Or else the journey is refused, as one that comes back to a station.
- Seen: "STRANDED 10 for B on X (B 17:10): X ends at B. There is no later service."

**4. If the folder is replaced under a live board, a second board can start, and a recorded choice is lost.** Date the example today, and run it live at 17:40. Copy the folder, move the original away, and give the copy its name. Start a second board on it, and press g on RE 7. Then press g on RB 31 on the first board.
- Right: one of the boards refuses, or both choices are kept. NOTES.md says that one live board runs on a folder at a time, and that a recorded choice stays.
- Seen: the second board starts, and says "Recorded: RE 7 go." After the first board's key, the decisions file has no line for RE 7.

### For the owner to decide
Each of these follows a written rule or limit, and could hurt someone.

1. **A train that leaves its first station 20 minutes late gets no hold for its connections.** F runs from A at 17:00 to J at 17:30, with 40 people for C, the last train, at 17:48. The walk is 2 minutes, and C's limit is 5. With `16:55,F,A,departs,19`, the advice is HOLD 17:51, with 40 rescued. With 20, the board says "No connection is threatened", and the 40 are STRANDED at A, though a hold to 17:52 would get them home. If there's another train at 19:48, they're sent to that, and at 17:45 the board has neither a decision nor a notice for them. This is the very case that SPEC.md opens with, so I'd settle it first.
2. **A move at the last minute gives no time to walk.** With `17:30,RE 7,Alder Junction,cancelled,` and `18:00,RE 9,Alder Junction,platform 6,`, 235 people waiting on platform 2 have one minute for a five-minute walk. At 18:01 they're counted as on board this last train, and their notices go.
3. **A hold outweighs a later report from down the line.** Hold RE 7 to 17:45, and report `18:02,RE 7,Fenby,arrives,2`. The board still has it arriving at 18:04, and tells 45 people that they miss S 2, though their walk fits. It comes right only if the train was also reported gone from the junction.
4. **A report that's written late is taken to have been announced at its `time`.** Add `17:30,RE 7,Alder Junction,cancelled,` while the board is at 18:02. RE 7's 235 passengers get no notice. They're taken to have left on RE 9, which the board never told them to take.
5. **After midnight, a report dated 00:02 in place of 24:02 is overridden with no warning.** It counts as the day's oldest, so any earlier report for that call or one before it wins. In my case, that hid 40 stranded people and the hold that would rescue them. A time that's ahead of the clock does get a warning.
6. **A move to a platform that no train is timetabled to use is refused.** After `17:30,RE 9,Alder Junction,platform 5,`, there's a warning, but the notice still says "from platform 2".
7. **A train that makes up an impossible amount of time hides those who missed it.** With `17:40,RB 31,Alder Junction,departs,12` and `17:55,RB 31,Millford,arrives,0`, it does 13 minutes' run in one, and 52 people have no notice.
8. **A train that's restored a minute after its time is taken to have left.** With RE 9 cancelled at 17:30 and restored at 18:02, its 120 stay STRANDED, and are told that it's cancelled.
9. **People are called stranded who could change at an earlier stop.** In my case, 40 were told "There is no later service" three minutes before their train was due at a station with a direct train home.
10. **The worst days are slow.** On the 1,800-train day, with all 1,200 trains through the junction cancelled there, the board took 68 seconds to come up at 23:30. It updates every minute, and the screen waits for each update.

## 2027-01-09, at 3c8629c
I looked where the review above didn't, and didn't try its findings again. In the built program, I tried changing or releasing a hold after more news, keys during slow updates and startup, pasted text, and 80 by 24. I also tried old folders, time zones, a sender's fast clock, a record cut short, linked files, and CSV with a byte order mark, CRLF, padded headers, extra cells or terminal escapes.

In a test that I didn't commit, I followed the advice through 250 generated days of delays and cancellations. No report about the future changed where a group had been, no quiet minute changed an arrival, and every advised hold gave the arrivals that it promised. On three of those days, following the advice raised the STRANDED count, as in bug 1.

Unless a case says otherwise, it's a rehearsal of the example folder, with the lines added to delays.csv.

### Bugs, worst first
**1. The board advises releasing a hold that people depend on, and that strands them.** Each case has junction J, `*,*,*,2` for walks, and only the reports shown.

*a. They board farther down the line.* The groups are `10,A > F > J > C > B` and `60,D > G > K > C > B`. The timetable and the reports are:

    F,A,1,,17:00,
    F,J,1,17:30,,
    C,J,2,,17:35,10
    C,K,2,17:50,17:51,
    C,B,1,18:10,,
    G,D,1,,17:20,
    G,K,1,17:45,,

    17:25,F,J,arrives,8
    17:25,G,K,arrives,8
    17:31,F,J,arrives,3

Rehearse at 17:30. The advice is HOLD 17:40, with 70 rescued. Press h, and then +.
- Right: the advice is still to hold, or at least the board shows that going strands 60. The hold that's in force is within the limit and strands nobody, and rule 5 in NOTES.md says that the advice is the best option within the limit. README.md's limit on raising a hold for another station doesn't cover this, since the hold is already chosen.
- Seen: the hold is flagged `!`, the advice is GO, and the comparison says "Nobody needs this train to wait now." Wait two seconds and press g. The 60 are STRANDED at K, and C leaves the list, so the hold can't be chosen again.

*b. The board's own notice sends them to the held train.* The group is `40,A > F > J > C > B`.

    F,A,1,,17:00,
    F,J,1,17:30,,
    C,J,2,,17:48,5
    C,B,1,18:10,,

    17:00,F,J,arrives,20
    17:02,F,A,departs,20

Rehearse at 17:01, press h for the advised hold to 17:52, and then +. F is still due at J at 17:50.
- Right: the hold stays advised, as in a.
- Seen: the advice is GO, with "Nobody needs this train to wait now", just above a notice that tells the 40 to "take C at 17:52". After g, they're STRANDED, and C leaves the list.

*c. They're at the junction, and have just been sent to it.* The groups are `10,A > F > J > C > B` and `100,J > U > B`.

    F,A,1,,17:00,
    F,J,1,17:30,,
    C,J,2,,17:35,10
    C,B,1,18:00,,
    U,J,2,,17:39,
    U,B,1,18:10,,

    17:20,F,J,arrives,10
    17:39,F,J,arrives,20
    17:39,U,J,cancelled,

Rehearse at 17:30, press h for the advised hold to 17:42, and skip to 17:39.
- Right: C waits for the 100, who are on its platform, or takes them with it (rules 5 and 10).
- Seen: they're told "Please take C at 17:42", but the advice is GO, and the only hold on offer is over the limit. After g, the count goes from 10 to 110 STRANDED.

**2. On a large day, a key can record a choice for a train that the dispatcher never selected.** Run a live board on test/busy_day.py's "day of lost trains", with the reports up to 22:00. An update takes over two seconds. At 22:00:58, T4-51 is selected, and is about to leave. Press g just as its countdown ends, before the screen has changed. I sent it within 10 ms after 22:01:00.
- Right: it's refused. NOTES.md says that h and g are refused for two seconds if the board itself changes the selected train.
- Seen: in three tries of three, the record got `22:01,T2-53,go,go`, and T2-53 was no longer counted as "to decide". In two of them I saw no "Recorded" message. The window is short: at 80 ms and at one second, the key was refused.
- There's a wider window at startup. A g that's typed while the terminal is still blank is recorded for the first train, unseen.

**3. It can take minutes to refuse an old folder.** Date test/busy_day.py's day 2026-01-09, as when someone types last year in January, and start a live board on 2027-01-09.
- Right: it's refused within seconds, as it is in 4 seconds when it's two days old.
- Seen: it printed nothing for 2 minutes 31 seconds, with four cores busy, and then "this folder is for 2026-01-09". A month old, it took 22 seconds. Even the example takes 11 seconds if it's ten years old.

### For the owner to decide
Each of these follows a written rule or limit, and could hurt someone.

1. **A late cancellation gives no time to walk, and raises no hold.** Add `RE 5,Alder Junction,6,,17:56,5` and `RE 5,Southport,1,18:40,,` to timetable.csv. Report `17:35,RE 7,Alder Junction,departs,15` and `17:55,RE 7,Alder Junction,cancelled,`. At 17:55, 202 people waiting on platform 2 are sent to RE 5 at 17:56, five minutes' walk away, and the board says "No connection is threatened". At 17:56 they're counted as on board. A hold to 18:00 was within the limit. Their walk is counted from 17:41 or 17:44, before they had any reason to move. This is item 2 above without a platform change, so it will come up more often.
2. **Overruling the advice isn't flagged when the stakes change from minutes to people.** At 17:40, press g on RB 31, against HOLD 17:48. After `17:41,RB 33,Alder Junction,cancelled,`, going strands 52 whom that hold would rescue. The advice is the same, so there's no `!`, and RB 31 isn't counted as "to decide".
3. **Those who'll miss a train farther down the line get no hold of their own, and no "Unless held".** In bug 1a, the 60 are told "STRANDED … There is no later service" at 17:30 as if it were final, while the advised hold rescues them. If only they need it, no hold is offered, though four minutes would do.
4. **A sender's clock that's two minutes fast can strand people who have left.** On a live board at 17:41, add `RE 5,Alder Junction,2,,17:42,` and `RE 5,Southport,1,18:25,,` to the timetable, with RE 9 cancelled at 17:30 and RE 7 at 17:43. The 190 for Southport are told to take RE 5. When it leaves, they're STRANDED, with no warning about the clock.
5. **The warning about lost reports goes once the file is as long as it was.** At 17:40, empty delays.csv down to its header, as a log rotation might, and add four on-time reports for other trains. IC 204's delay and its 9 stranded are gone, and the board says "No connection is threatened", with no warning.
6. **A train that's reported to have left early can still be offered a hold.** With `17:39,RE 7,Alder Junction,departs,-2` and `17:40,IC 204,Alder Junction,arrives,6`, RE 7 still counts down at 17:40, with a hold to 17:43.
