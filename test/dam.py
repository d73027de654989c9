#!/usr/bin/env python3
"""Simulates a run of fish down past a dam, and checks that each passage is one sound visit.

Each fish swims steadily, at up to exactly the top speed. Every station that has it in range may
hear a ping, so the two at the dam hear it by turns. The optional argument is the number of fish.
"""
import csv
import os
import random
import subprocess
import sys
from datetime import datetime, timedelta

fish_count = int(sys.argv[1]) if sys.argv[1:] else 300
rng = random.Random(1)

# Each has its place and its range, in meters.
stations = {
    "Release": (0, 100),
    "Bend": (2000, 500),
    "Forebay": (4000, 300),
    "Tailrace": (4400, 300),
    "Riffle": (4800, 250),
    "Mouth": (7000, 800),
}


def stamp(second):
    return (datetime(2026, 5, 1) + timedelta(seconds=second)).isoformat("T", "milliseconds") + "Z"


with open("stations.csv", "w") as moorings, open("clocks.csv", "w") as clocks:
    moorings.write("station,km,receiver,range_m\n")
    clocks.write("receiver,receiver_time,true_time\n")
    for name, (place, reach) in stations.items():
        moorings.write(f"{name},{place / 1000},{name},{'' if reach == 300 else reach}\n")
        for at in (0, 10_000_000):
            clocks.write(f"{name},{stamp(at)},{stamp(at)}\n")

passages = []
with open("log.csv", "w") as log:
    log.write("receiver,time,tag\n")
    for fish in range(fish_count):
        tag, now, point, heard = f"T{fish:07}", rng.randrange(1_000_000), -100, {}
        speed = rng.choice([0.5, 1, 1.5, 2])
        while point < 8000:
            for name, (place, reach) in stations.items():
                if abs(point - place) <= reach and rng.random() < 0.6:
                    log.write(f"{name},{stamp(now)},{tag}\n")
                    heard.setdefault(name, []).append(now)
            pause = rng.randint(10, 40)
            now, point = now + pause, point + pause * speed
        for name, times in heard.items():
            is_enclosed = any(other[0] < times[0] and other[-1] > times[-1] for other in heard.values())
            notes = "enclosed" if is_enclosed else ""
            passages.append([tag, name, stamp(times[0]), stamp(times[-1]), str(len(times)), notes])

options = "--stations stations.csv --clocks clocks.csv --top-speed 2 --range 300 --out out log.csv"
subprocess.run([os.environ["PROGRAM"], *options.split()], check=True)
assert list(csv.DictReader(open("out/discards.csv"))) == []
visits = list(csv.DictReader(open("out/histories.csv")))
assert len(visits) == len(passages)
for row, passage in zip(visits, passages):
    assert [row[key] for key in ("tag", "station", "arrived", "departed", "detections", "notes")] == passage, row
