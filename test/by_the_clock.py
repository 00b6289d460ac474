#!/usr/bin/env python3
# Runs the built program on full-size stages, and checks what it prints against the stage's own
# numbers, in exact seconds and metres, with no rounding to frames.
import math
import os
import random
import re
import subprocess
import xml.etree.ElementTree as xml
from collections import namedtuple
from fractions import Fraction

Plate = namedtuple("Plate", "x y lasts spin launch", defaults=[None])
SPEED = Fraction(7, 2)
FRAME = Fraction(1, 25)


def run(plates, options=(), exit_code=0):
    stage = f"speed {float(SPEED)}\n"
    for i, plate in enumerate(plates):
        stage += "plate P{} at {:.3f} {:.3f} lasts {:.3f} spin {:.3f}".format(i, *map(float, plate[:4]))
        stage += f" launch {float(plate.launch):.3f}\n" if plate.launch else "\n"
    command = [os.environ["PROGRAM"], "-", "-o", "loop.svg", *options]
    result = subprocess.run(command, input=stage, capture_output=True, text=True)
    assert result.returncode == exit_code, stage + result.stdout + result.stderr
    return result.stdout


# A stop is its first frame, its plate, and the frames of its spin, any bow and its run.
def read_stops(sheet):
    rows = re.findall(r"^ *[\d.]+ +(\d+) +P(\d+)((?: +\d+)+)$", sheet, re.M)
    return [(int(start), int(plate), [int(n) for n in parts.split()]) for start, plate, parts in rows]


# Plays three laps with just this bow, and returns the first frame in which a plate is overdue, and
# that plate. Returns None if they all stay up.
def first_fall(plates, stops, bow_after=0, bow=0):
    frame, let_go, falls = 0, [0] * len(plates), []
    for i, (_, index, parts) in enumerate(stops * 3):
        if (frame - let_go[index]) * FRAME > plates[index].lasts:
            falls.append((let_go[index] + plates[index].lasts // FRAME, index))
        let_go[index] = frame + parts[0]
        frame += parts[0] + parts[-1] + (bow if i % len(stops) == bow_after else 0)
    return min(falls, default=None)


# Checks the line about the beat, and returns the bow that she should take in place of the planned one.
def check_tempo(sheet, stops, planned, tempo):
    busy = sum(parts[0] + parts[-1] for _, _, parts in stops)
    beats = {bow: (busy + bow) * FRAME / 60 * tempo for bow in range(int(planned) + 1)}
    bow = max((bow for bow in beats if beats[bow].denominator == 1), default=None)
    verdict = "no bow makes the lap fit" if bow is None else f"one lap is {int(beats[bow]):,} beats"
    assert sheet.splitlines()[3] == f"At {tempo} beats a minute, {verdict}."
    return planned if bow is None else bow


def check_gap(plates, sheet, stops, bow_limit, tempo):
    said = re.search(r"gap for a bow is ([\d.]+) s, at ([\d.]+) s, after P(\d+)\.", sheet)
    gap = Fraction(said[1]) / FRAME if said else 0
    assert all(first_fall(plates, stops, i, gap + 1) for i in range(len(stops)))
    after = next(i for i in range(len(stops)) if not first_fall(plates, stops, i, gap))
    if said:
        start, plate, parts = stops[after]
        assert (Fraction(said[2]), int(said[3])) == ((start + parts[0]) * FRAME, plate)

    bow = gap if bow_limit is None else min(gap, Fraction(bow_limit) // FRAME)
    if tempo:
        bow = check_tempo(sheet, stops, bow, tempo)
    for i, (_, _, parts) in enumerate(stops):
        assert sum(parts[1:-1]) == (bow if i == after else 0)


def check_failure(plates):
    sheet = run(plates, exit_code=1)
    said = re.search(r"P(\d+) falls at ([\d.]+) s", sheet)
    assert sheet.startswith("No route found")
    assert first_fall(plates, read_stops(sheet)) == (Fraction(said[2]) / FRAME, int(said[1]))


def check(plates, bow_limit=None, tempo=None):
    options = [] if bow_limit is None else ["--bow", f"{bow_limit}s"]
    sheet = run(plates, options + (["--tempo", str(tempo)] if tempo else []))
    total = int(re.search(r"= ([\d,]+) frames", sheet)[1].replace(",", ""))
    stops = read_stops(sheet)
    assert {plate for _, plate, _ in stops} == set(range(len(plates)))

    # Play two laps, so that each wait across the seam is seen.
    frame, let_go = 0, {}
    for i, (start, index, parts) in enumerate(stops * 2):
        plate, following = plates[index], plates[stops[(i + 1) % len(stops)][1]]
        assert start == frame % total
        assert (frame - let_go.get(index, 0)) * FRAME <= plate.lasts
        assert parts[0] * FRAME >= plate.spin
        reach = parts[-1] * FRAME * SPEED
        assert reach**2 >= (plate.x - following.x) ** 2 + (plate.y - following.y) ** 2
        let_go[index] = frame + parts[0]
        frame += sum(parts)
    assert frame == 2 * total
    check_gap(plates, sheet, stops, bow_limit, tempo)

    durations = {node.get("dur") for node in xml.parse("loop.svg").iter() if node.get("dur")}
    assert {Fraction(duration[:-1]) for duration in durations} == {total * FRAME}


# Plays the opening and two laps, and checks that the sheet names the first plate to fall, if one does.
def check_opening(plates, launch, exit_code=0, options=()):
    plates = [plate._replace(launch=Fraction(launch)) for plate in plates]
    round_sheet = run(plates, options)
    sheet = run(plates, ["--opening", *options], exit_code)
    assert sheet.startswith(round_sheet + "\n")
    sheet = sheet[len(round_sheet) :]
    lap, opening = read_stops(round_sheet), read_stops(sheet)
    assert {plate for _, plate, _ in opening} == set(range(len(plates)))
    if exit_code == 0:
        joins = [start for start, _, _ in lap].index(int(re.search(r"its frame (\d+)", sheet)[1]))
    else:
        joins = len(opening) % len(lap)
        assert [stop[1] for stop in opening] == [stop[1] for stop in lap[: len(opening)]]

    stops = opening + (lap[joins:] + lap[:joins]) * 2
    frame, let_go, falls = 0, {}, []
    for i, (start, index, parts) in enumerate(stops[:-1]):
        plate, following = plates[index], plates[stops[i + 1][1]]
        assert index != stops[i + 1][1] and (i >= len(opening) or (start, len(parts)) == (frame, 2))
        if (frame - let_go.get(index, frame)) * FRAME > plate.lasts:
            falls.append((let_go[index] + plate.lasts // FRAME, index))
        assert parts[0] * FRAME >= (plate.spin if index in let_go else plate.launch)
        reach = parts[-1] * FRAME * SPEED
        assert reach**2 >= (plate.x - following.x) ** 2 + (plate.y - following.y) ** 2
        let_go[index] = frame + parts[0]
        frame += sum(parts)

    total = sum(sum(parts) for _, _, parts in opening)
    assert f"= {total:,} frames" in sheet
    said = re.search(r"P(\d+) falls at ([\d.]+) s", sheet)
    assert min(falls, default=None) == (said and (Fraction(said[2]) / FRAME, int(said[1])))
    assert bool(said) == (exit_code == 1)
    if exit_code == 0:
        lap_frames = sum(sum(parts) for _, _, parts in lap)
        repeating = [node for node in xml.parse("loop.svg").iter() if node.get("repeatCount")]
        timings = {(Fraction(node.get("begin")[:-1]), Fraction(node.get("dur")[:-1])) for node in repeating}
        assert timings == {((total + lap_frames) * FRAME, lap_frames * FRAME)}


def random_plates(count, rng):
    def between(low, high):
        return Fraction(rng.randint(low, high), 1000)

    return [
        Plate(between(0, 9000), between(0, 4000), between(70_000, 240_000), between(300, 700))
        for _ in range(count)
    ]


# Returns plates that last just long enough for a known route, which often returns to the first one.
def planted(count, rng):
    plates = random_plates(count, rng)
    others = sorted(range(1, count), key=lambda i: plates[i].x)
    route = [stop for n, i in enumerate(others) for stop in ([0, i] if n % 3 == 0 else [i])]
    frame, let_go, longest = 0, {}, [0] * count
    for n, i in enumerate(route * 2):
        longest[i] = max(longest[i], frame - let_go.get(i, frame))
        let_go[i] = frame + math.ceil(plates[i].spin / FRAME)
        distance = math.dist(plates[i][:2], plates[route[(n + 1) % len(route)]][:2])
        frame = let_go[i] + math.ceil(distance / SPEED / FRAME)
    return [plate._replace(lasts=wait * FRAME) for plate, wait in zip(plates, longest)]


rng = random.Random(1)
for count in [3, 5, 6, 7, 8, 10, 12]:
    check(planted(count, rng))
check(random_plates(108, rng))
check(random_plates(9, rng), bow_limit="2.519")
check_failure([plate._replace(lasts=round(plate.lasts / 25, 3)) for plate in random_plates(12, rng)])

# The larger two have to return to plates between launches.
for count, weaker in [(10, 5), (20, 3), (108, 1)]:
    plates = [plate._replace(lasts=round(plate.lasts / weaker, 3)) for plate in random_plates(count, rng)]
    check_opening(plates, launch="3.01")
check_opening(random_plates(20, rng), launch="200", exit_code=1)

# At 121, only whole minutes fit, and a short bow seldom reaches one.
check(random_plates(108, rng), tempo=128)
check(random_plates(9, rng), tempo=121)
check(random_plates(9, rng), bow_limit="2.519", tempo=121)
check(random_plates(9, rng), bow_limit="2.519", tempo=90)
check_opening(random_plates(10, rng), launch="3.01", options=["--tempo", "128"])
