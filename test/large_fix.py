#!/usr/bin/env python3
# Fixes large and deep GeoJSON with the built program, $PROGRAM, and checks its rounding with
# Python's own decimals. The time limit catches work that grows with the square of the size.
import json
import os
import random
import subprocess
from decimal import ROUND_CEILING, ROUND_FLOOR, Decimal

random.seed(1)


def fix(text, exit_code=0, options=()):
    done = subprocess.run([os.environ["PROGRAM"], "fix", *options], input=text, encoding="utf-8",
                          capture_output=True, timeout=60)
    assert done.returncode == exit_code, done.stderr[:1000]
    return done


def exact(text):
    return json.loads(text, parse_float=Decimal)


def feature(kind, coordinates):
    return {"type": "Feature", "properties": {"name": "Île", "share": random.random()},
            "geometry": {"type": kind, "coordinates": coordinates}}


# Of every three features, one is kept, one is refused and one is mended.
wedge = [[170, 0], [-170, 0], [170, 10], [170, 0]]
kinds = [("MultiPoint", wedge), ("LineString", wedge), ("Polygon", [wedge])]
features = [feature(*kind) for kind in kinds * 30_000]
done = fix(json.dumps({"type": "FeatureCollection", "features": features}), 4)
for mended in features[2::3]:
    mended["geometry"] = {"type": "MultiPolygon", "coordinates": [
        [[[-180, 0], [-170, 0], [-180, 5], [-180, 0]]],
        [[[170, 0], [180, 0], [180, 5], [170, 10], [170, 0]]]]}
    mended["bbox"] = [170, 0, -170, 10]
expected = json.dumps({"type": "FeatureCollection", "features": features}, separators=(",", ":"))
assert done.stdout == expected + "\n"
assert ([line.split(": ")[1] for line in done.stderr.splitlines()]
        == [f"feature {number}" for number in range(2, len(features), 3)])

# Antarctica, with a long coast. A tenth of its coordinates are ties.
coast = [[round(lon / 500 + random.random() / 1000, 7), round(random.uniform(-75, -65), 7)]
         for lon in range(-89_999, 90_000)]
text = json.dumps(feature("Polygon", [coast + [[180, -70], [180, -90], [-180, -90], [-180, -70]]]))
output = fix(text).stdout
rounded = [[round(angle, 6) for angle in position]
           for position in exact(text)["geometry"]["coordinates"][0][:-4]]
assert exact(output)["geometry"]["coordinates"] == [[
    [[-180, -90], [-60, -90], [60, -90], [180, -90], [180, -70]]
    + rounded[::-1] + [[-180, -70], [-180, -90]]]]
assert fix(output).stdout == output
assert fix(output, options=["--boxes"]).stdout == output

# A band from 0 to 360, with a long coast on each side, and many holes, some across longitude 0.
def from_zero(ring):
    return [[round(lon % 360, 6), lat] for lon, lat in ring]


south, north = [[[lon / 250, round(lat + random.random(), 6)] for lon in range(-45_000, 45_000)]
                for lat in [-60, 60]]
holes = [[[lon - 0.5, lat / 100], [lon + 0.25, lat / 100], [lon - 0.5, (lat + 0.5) / 100]]
         for lon in [-90, 0, 90] for lat in range(-5000, 5000)]
slit_on_seam = south + [[180, south[0][1]], [180, north[0][1]]] + north[::-1]
south, north = [sorted(from_zero(side)) for side in [south, north]]
slit_at_zero = south + [[360, south[0][1]], [360, north[0][1]]] + north[::-1]
outputs = [fix(json.dumps({"type": "Polygon", "coordinates": [outer, *map(from_zero, holes)]})).stdout
           for outer in [slit_on_seam, slit_at_zero]]
assert '"MultiPolygon"' in outputs[0] and outputs[0] == outputs[1]

# Many islands on both sides of the seam, which need no mending. Their box is rounded outward.
islands = [[[[side * random.uniform(150, 180), random.uniform(-20, 20)] for _ in range(3)]]
           for side in [1, -1] * 50_000]
text = json.dumps(feature("MultiPolygon", islands))
expected = exact(text)
lons, lats = zip(*(position for [ring] in expected["geometry"]["coordinates"] for position in ring))
sides = [min(lon for lon in lons if lon > 0), min(lats), max(lon for lon in lons if lon < 0), max(lats)]
expected["bbox"] = [side.quantize(Decimal("1e-6"), way)
                    for side, way in zip(sides, [ROUND_FLOOR] * 2 + [ROUND_CEILING] * 2)]
assert exact(fix(text, options=["--boxes"]).stdout) == expected

deep = '{"type":"Feature","geometry":null,"properties":' + "[" * 10**5 + "]" * 10**5 + "}\n"
assert fix(deep).stdout == deep
deep = deep.replace("null", '{"type":"Polygon","coordinates":[[[1,2]]]}')
assert fix(deep, options=["--boxes"]).stdout == deep[:-2] + ',"bbox":[1,2,1,2]}\n'
for depth, exit_code in [(4_000, 0), (100_000, 1)]:
    fix('{"type":"GeometryCollection","geometries":[' * depth + "]}" * depth, exit_code)
