#!/usr/bin/env python3
# Splits and joins large shapes with the built program, $PROGRAM, and measures the pieces with
# Python's own exact fractions. The time limit catches work that grows with the square of the size.
import json
import os
import random
import subprocess
from fractions import Fraction

DEGREE = 10**6
TEETH = 100_000
random.seed(1)


def run(command, document):
    done = subprocess.run([os.environ["PROGRAM"], command], input=json.dumps(document).encode(),
                          stdout=subprocess.PIPE, check=True, timeout=60)
    return json.loads(done.stdout)


def wrapped(ring):
    return [[(lon + 180 * DEGREE) % (360 * DEGREE) - 180 * DEGREE, lat] for lon, lat in ring]


def from_least(ring):
    first = ring.index(min(ring))
    return ring[first:] + ring[:first]


# Terms with one denominator are added first, or the sum would grow to millions of digits.
def area(rings):
    sums = {}
    for ring in rings:
        for i, (_, lat) in enumerate(ring):
            exact = Fraction(lat)
            width = ring[i - 1][0] - ring[(i + 1) % len(ring)][0]
            sums[exact.denominator] = sums.get(exact.denominator, 0) + exact.numerator * width
    return sum(Fraction(total, denominator) for denominator, total in sums.items()) / 2


# The rings go on past 180 degrees. The outer one runs counterclockwise, and the holes clockwise.
def check(outer, holes, piece_count):
    polygon = {"outer": wrapped(outer), "holes": [wrapped(hole) for hole in holes]}
    split = run("split", {"shapes": [{"polygons": [polygon]}]})
    [shape] = split["shapes"]
    assert len(shape["pieces"]) == piece_count
    drawn = [ring for piece in shape["pieces"] for ring in [piece["outer"]] + piece["holes"]]
    assert area(drawn) == area([outer] + holes) == Fraction(shape["area"])

    [joined] = run("join", split)["shapes"][0]["polygons"]
    assert joined["outer"] == from_least(polygon["outer"])
    assert sorted(joined.get("holes", [])) == sorted(map(from_least, polygon["holes"]))


comb = []
for tooth in range(TEETH):
    comb.append([170 * DEGREE + random.randrange(9 * DEGREE), tooth * 300])
    comb.append([181 * DEGREE + random.randrange(9 * DEGREE), tooth * 300 + 151])
check(comb + [[170 * DEGREE, TEETH * 300], [160 * DEGREE, TEETH * 300], [160 * DEGREE, -1]], [],
      TEETH + 1)

corners = [(175 * DEGREE + 1 + 2 * random.randrange(5 * DEGREE), i * 400) for i in range(50_000)]
box = [[lon * DEGREE, lat * DEGREE] for lon, lat in [(170, -1), (190, -1), (190, 80), (170, 80)]]
check(box, [[[x, y], [x + 50, y + 300], [x + 30_000, y + 7]] for x, y in corners], 2)

# An ocean, which is a mask of the world with a long coast round each pole.
mask = [[-180 * DEGREE, -90 * DEGREE, "east"], [180 * DEGREE, -90 * DEGREE],
        [180 * DEGREE, 90 * DEGREE, "west"], [-180 * DEGREE, 90 * DEGREE]]
south, north = [[[lon, lat * DEGREE + random.randrange(9 * DEGREE)]
                 for lon in range(7 - 180 * DEGREE, 180 * DEGREE, 3600)] for lat in [-75, 70]]
split = run("split", {"shapes": [{"polygons": [{"outer": mask, "holes": [south, north]}]}]})
[piece] = split["shapes"][0]["pieces"]
ends = [[coast[0][0] + 360 * DEGREE, coast[0][1]] for coast in [south, north]]
assert area([piece["outer"]]) == area([south + ends + north[::-1]])
assert run("split", run("join", split))["shapes"][0]["pieces"] == [piece]
