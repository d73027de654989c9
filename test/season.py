#!/usr/bin/env python3
"""Simulates a whole season, and checks that the built program recovers what really happened.

Each fish swims steadily upriver past receivers whose clocks drift by up to half an hour, which is
longer than it takes to get from one station to the next. False detections are planted along the way.
The optional arguments are the number of fish and the number of detections in each visit.
"""
import csv
import os
import random
import subprocess
import sys
from datetime import datetime, timedelta

fish_count, visit_size = map(int, sys.argv[1:] or (500, 100))
station_count, day = 20, 86_400
season_start = datetime(2026, 3, 1)
rng = random.Random(1)


def stamp(second):
    return (season_start + timedelta(seconds=second)).isoformat(" ", "milliseconds")


def seconds(text):
    return (datetime.fromisoformat(text.rstrip("Z")) - season_start).total_seconds()


# Each clock is checked on days 0, 200 and 400, and drifts at a different rate in each half.
errors = [[rng.randint(-1800, 1800) for _ in range(3)] for _ in range(station_count)]


def shown(station, second):
    half, into = divmod(second, 200 * day)
    before, after = errors[station][half:half + 2]
    return second + before + (after - before) * into / (200 * day)


with open("stations.csv", "w") as stations, open("clocks.csv", "w") as clocks:
    stations.write("station,km,receiver\n")
    clocks.write("receiver,receiver_time,true_time\n")
    for station in range(station_count):
        stations.write(f"S{station},{station / 2},R{station}\n")
        for check in range(3):
            at = check * 200 * day
            clocks.write(f"R{station},{stamp(at + errors[station][check])},{stamp(at)}\n")

names = [f"log{station}.csv" for station in range(station_count)]
logs = [open(name, "w") for name in names]
for log in logs:
    log.write("receiver,time,tag\n")


def hear(station, second, tag):
    logs[station].write(f"R{station},{stamp(shown(station, second))},{tag}\n")


true_visits, planted = [], []
for fish in range(fish_count):
    tag, now = f"T{fish:07}", rng.randint(0, 100 * day)
    for station in range(station_count):
        size = 1 if station % 5 == 3 else visit_size
        for ping in range(size):
            hear(station, now + ping * 20, tag)
        left = now + (size - 1) * 20
        true_visits.append((tag, f"S{station}", size, now, left))
        if station < station_count - 1 and rng.random() < 0.2:
            far = (station + station_count // 2) % station_count
            hear(far, now + rng.randrange(size) * 20 + 10, tag)
            planted.append((tag, f"S{far}"))
        now = left + rng.randint(300, 600)
for log in logs:
    log.close()


def run(out, order):
    options = ["--stations", "stations.csv", "--clocks", "clocks.csv", "--top-speed", "2"]
    subprocess.run([os.environ["PROGRAM"], *options, "--out", out, *order], check=True)
    return [open(f"{out}/{name}.csv").read().splitlines() for name in ("histories", "discards")]


histories, discards = run("forward", names)
assert run("backward", names[::-1]) == [histories, discards]
assert [(row["tag"], row["station"]) for row in csv.DictReader(discards)] == planted
assert len(histories) - 1 == len(true_visits)
for row, (tag, station, size, arrived, left) in zip(csv.DictReader(histories), true_visits):
    assert (row["tag"], row["station"], int(row["detections"]), row["notes"]) == (tag, station, size, ""), row
    # The log's times and the corrections are both in whole milliseconds.
    assert abs(seconds(row["arrived"]) - arrived) < 0.002, row
    assert abs(seconds(row["departed"]) - left) < 0.002, row

# The tagging sheet leaves out every third fish, and has seven that were never heard.
listed = {f"T{fish:07}" for fish in range(fish_count + 7) if fish % 3 or fish >= fish_count}
with open("tags.csv", "w") as sheet:
    sheet.write("species,tag\n" + "".join(f"coho,{tag}\n" for tag in sorted(listed, reverse=True)))
own, discards_with_list = run("listed", ["--tags", "tags.csv", *names])
others = open("listed/unlisted.csv").read().splitlines()
assert discards_with_list == discards
assert own == histories[:1] + [row for row in histories[1:] if row.split(",")[0] in listed]
assert others == histories[:1] + [row for row in histories[1:] if row.split(",")[0] not in listed]
