#!/usr/bin/env python3
"""Runs a live board, by the real clock, on a very bad day at a very large junction.

There are 1,800 trains with 28,800 calls, 10,000 groups and 50,000 delay reports.
"""
import datetime
import os
import random
import time
from desk import Desk

LINES, TRIPS, ARM = 20, 60, 10
random.seed(1)


def clock(minutes):
    return f"{minutes // 60:02}:{minutes % 60:02}"


# Lines cross at the junction, and each also meets its neighbor four stops farther on.
def station(line, position):
    if position == ARM:
        return "Hub"
    return f"Fork {line // 2}" if position == ARM + 4 else f"S{line}-{position}"


def at_hub(line, trip):
    return 6 * 60 + trip * 18 + line


def next_trip(line, minutes):
    return -((at_hub(line, 0) - minutes) // 18)


def write(name, header, rows):
    with open(f"day/{name}", "w") as file:
        file.writelines(f"{row}\n" for row in [header, *rows])


def calls():
    for line in range(LINES):
        for trip in range(TRIPS):
            for position in range(2 * ARM + 1):
                arrives = at_hub(line, trip) + (position - ARM) * 5
                yield (f"T{line}-{trip},{station(line, position)},{line},"
                       f"{clock(arrives)},{clock(arrives + 1)},5")
            # A shuttle runs on from each fork, so some journeys need two changes.
            for position in range(6 if line % 2 == 0 else 0):
                name = station(line, ARM + 4) if position == 0 else f"B{line}-{position}"
                yield f"B{line}-{trip},{name},B,,{clock(at_hub(line, trip) + 26 + position * 5)},"


def groups():
    for _ in range(10_000):
        first, second = random.sample(range(LINES), 2)
        trip = random.randrange(TRIPS - 4)
        onward = max(next_trip(second, at_hub(first, trip) + 3), 0)
        journey = f"{station(first, random.randrange(ARM))} > T{first}-{trip} > Hub > T{second}-{onward}"
        if random.random() < 0.3:
            branch = second - second % 2
            journey += f" > {station(second, ARM + 4)} > B{branch}-{onward} > B{branch}-5"
        else:
            journey += f" > {station(second, random.randrange(ARM + 1, 2 * ARM + 1))}"
        yield f"{random.randrange(1, 40)},{journey}"


def reports(is_on_the_way=False):
    for _ in range(50_000):
        line, trip = random.randrange(LINES), random.randrange(TRIPS)
        position = random.randrange(ARM)
        made_at = at_hub(line, trip) + (position - ARM) * 5 if is_on_the_way else 5 * 60
        yield f"{clock(made_at)},T{line}-{trip},{station(line, position)},departs,{random.randrange(20)}"


# In this time zone it's between 5:00 and 6:00, so that every decision is still to be made.
utc = datetime.datetime.now(datetime.timezone.utc)
offset = (5 - utc.hour + 12) % 24 - 12
today = (utc + datetime.timedelta(hours=offset)).date()
zone = f"XXX{-offset}"

os.mkdir("day")
write("junction.csv", "station,date", [f"Hub,{today}"])
write("timetable.csv", "train,station,platform,arrives,departs,hold_limit", calls())
write("walks.csv", "station,from,to,minutes", ["*,*,*,4"])
write("groups.csv", "passengers,journey", groups())
write("delays.csv", "time,train,station,event,minutes", reports())


def timed(what, desk, text):
    began = time.monotonic()
    desk.wait_for(text)
    print(f"{what}: {time.monotonic() - began:.1f} s")


with Desk("day", zone=zone) as desk:
    timed("starting", desk, "to decide")
    desk.press("g")
    timed("recording a choice", desk, "Recorded:")
    with open("day/delays.csv", "a") as file:
        file.write("05:01,Ghost,Hub,arrives,3\n")
    timed("reading a new line", desk, "line 50002: there's no train called Ghost")

# That board was killed.
with open(f"day/decisions-{today}.csv") as file:
    [_, row] = file.read().splitlines()
    assert row.split(",")[2] == "go", row

with Desk("day", zone=zone) as desk:
    desk.wait_for("to decide")
    desk.press("g")
    desk.wait_for("Already recorded:")
    desk.press("q")
    assert desk.wait_for_exit() == 0

# Late in the day, with news in every minute, there's the most to replay.
write("delays.csv", "time,train,station,event,minutes", reports(is_on_the_way=True))
with Desk("day", "--rehearse", "23:30") as desk:
    timed("starting late in the day", desk, "Please take")

# It's worse still if half of the trains are 20 minutes late, and a tenth are cancelled partway.
with open("day/delays.csv", "a") as file:
    for line in range(LINES):
        for trip in range(TRIPS):
            made_at, train = clock(at_hub(line, trip) - 4), f"T{line}-{trip}"
            file.write(f"{made_at},{train},Hub,departs,{random.randrange(40)}\n")
            if random.random() < 0.1:
                file.write(f"{made_at},{train},{station(line, random.randrange(2 * ARM))},cancelled,\n")
with Desk("day", "--rehearse", "23:30") as desk:
    timed("starting late on a day of lost trains", desk, "is cancelled.")

# On top of that, every train changes platform at the junction just before it's due in.
with open("day/delays.csv", "a") as file:
    for line in range(LINES):
        for trip in range(TRIPS):
            made_at, train = clock(at_hub(line, trip) - 2), f"T{line}-{trip}"
            file.write(f"{made_at},{train},Hub,platform {random.randrange(LINES)},\n")
with Desk("day", "--rehearse", "23:30") as desk:
    timed("starting late on a day of platform changes", desk, "(not ")
