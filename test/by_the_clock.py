#!/usr/bin/env python3
# Runs the built program on full-size stages, and checks what it prints against the stage's own
# numbers, in exact seconds and metres, with no rounding to frames.
import math
import os
import random
import re
import subprocess
import xml.etree.ElementTree as xml
from collections import namedtuple
from fractions import Fraction

Plate = namedtuple("Plate", "x y lasts spin")
SPEED = Fraction(7, 2)
FRAME = Fraction(1, 25)


def run(plates):
    stage = f"speed {float(SPEED)}\n"
    for i, plate in enumerate(plates):
        stage += "plate P{} at {:.3f} {:.3f} lasts {:.3f} spin {:.3f}\n".format(i, *map(float, plate))
    command = [os.environ["PROGRAM"], "-", "-o", "loop.svg"]
    result = subprocess.run(command, input=stage, capture_output=True, text=True)
    assert result.returncode == 0, stage + result.stdout + result.stderr
    return result.stdout


def check(plates):
    sheet = run(plates)
    total = int(re.search(r"= ([\d,]+) frames", sheet)[1].replace(",", ""))
    rows = re.findall(r"^ *[\d.]+ +(\d+) +P(\d+)((?: +\d+)+)$", sheet, re.M)
    stops = [(int(start), int(plate), [int(n) for n in parts.split()]) for start, plate, parts in rows]
    assert {plate for _, plate, _ in stops} == set(range(len(plates)))

    # Play two laps, so that each wait across the seam is seen.
    frame, let_go = 0, {}
    for i, (start, index, parts) in enumerate(stops * 2):
        plate, following = plates[index], plates[stops[(i + 1) % len(stops)][1]]
        assert start == frame % total
        assert (frame - let_go.get(index, 0)) * FRAME <= plate.lasts
        assert parts[0] * FRAME >= plate.spin
        reach = parts[-1] * FRAME * SPEED
        assert reach**2 >= (plate.x - following.x) ** 2 + (plate.y - following.y) ** 2
        let_go[index] = frame + parts[0]
        frame += sum(parts)
    assert frame == 2 * total

    durations = {node.get("dur") for node in xml.parse("loop.svg").iter() if node.get("dur")}
    assert {Fraction(duration[:-1]) for duration in durations} == {total * FRAME}


def random_plates(count, rng):
    def between(low, high):
        return Fraction(rng.randint(low, high), 1000)

    return [
        Plate(between(0, 9000), between(0, 4000), between(70_000, 240_000), between(300, 700))
        for _ in range(count)
    ]


# Returns plates that last just long enough for a known route, which often returns to the first one.
def planted(count, rng):
    plates = random_plates(count, rng)
    others = sorted(range(1, count), key=lambda i: plates[i].x)
    route = [stop for n, i in enumerate(others) for stop in ([0, i] if n % 3 == 0 else [i])]
    frame, let_go, longest = 0, {}, [0] * count
    for n, i in enumerate(route * 2):
        longest[i] = max(longest[i], frame - let_go.get(i, frame))
        let_go[i] = frame + math.ceil(plates[i].spin / FRAME)
        distance = math.dist(plates[i][:2], plates[route[(n + 1) % len(route)]][:2])
        frame = let_go[i] + math.ceil(distance / SPEED / FRAME)
    return [plate._replace(lasts=wait * FRAME) for plate, wait in zip(plates, longest)]


rng = random.Random(1)
for count in [3, 5, 6, 7, 8, 10, 12]:
    check(planted(count, rng))
check(random_plates(108, rng))
