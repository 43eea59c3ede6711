#!/usr/bin/env python3
"""Writes a made-up monsoon day into a folder: python3 make_monsoon.py FOLDER

That's 288 sweeps of 360 rays by 1,000 gates (622 MB), 500 gauges, and 64 districts of 5,000 corners
each. About half of the cells are noisy rain, in patches that drift.
"""
import json
import math
import os
import random
import shutil
import struct
import sys

START = 1814400000  # 2027-07-01T00:00:00Z
LATITUDE, LONGITUDE = 19.0, 73.0  # as in example/site.json
RUN = 10  # A ray is put together from runs of this many gates, each cut from a pool of noise.
POOL = 4096
MAP = 512  # The weather is a map of this many squares each way, which are 2 km wide and repeat.
CLEAR, INSECTS, GROUND = 0, 1, 2  # Any other pool's number is its strength in dBZ.

noise = random.Random(1)


def echo_of(kind):
    if kind == CLEAR:
        return noise.uniform(-20, 0), None, None
    if kind == INSECTS:
        return noise.uniform(8, 20), noise.uniform(4, 8), noise.uniform(0.3, 0.7)
    if kind == GROUND:
        return noise.uniform(30, 60), noise.uniform(-3, 2), noise.uniform(0.4, 0.8)
    dbz = noise.gauss(kind, 2)
    if kind > 54:
        return dbz, noise.gauss(0, 0.4), noise.gauss(0.94, 0.02)
    return dbz, noise.gauss(max(kind - 20, 0) / 20, 0.3), min(noise.gauss(0.98, 0.012), 1)


def pool_of(kind):
    echoes = [echo_of(kind) for _ in range(POOL + RUN)]
    stored = lambda value, scale: 0 if value is None else round(value * scale) + 32768
    return [
        struct.pack(f"<{len(echoes)}H", *(stored(echo[row], scale) for echo in echoes))
        for row, scale in enumerate((100, 100, 1000))
    ]


def weather_map():
    waves = [(noise.randint(-14, 14), noise.randint(-14, 14), noise.uniform(0, 7)) for _ in range(16)]
    kinds = bytearray(MAP * MAP)
    for y in range(MAP):
        for x in range(MAP):
            height = sum(math.sin((a * x + b * y) * math.tau / MAP + c) for a, b, c in waves)
            kinds[y * MAP + x] = min(int(12 + 7 * height), 47) if height > 0 else CLEAR
    for _ in range(24):
        x, y = noise.randrange(MAP), noise.randrange(MAP)
        for dy in range(-6, 7):
            for dx in range(-6, 7):
                at = (y + dy) % MAP * MAP + (x + dx) % MAP
                kinds[at] = max(kinds[at], int(64 - 3 * math.hypot(dx, dy)))
    return kinds


def write_sweeps(folder):
    pools, kinds = [pool_of(kind) for kind in range(65)], weather_map()
    rays = []
    for ray in range(360):
        east, north = math.sin(math.radians(ray + 0.5)), math.cos(math.radians(ray + 0.5))
        kms = [(run + 0.5) * RUN / 4 for run in range(1000 // RUN)]
        rays.append([(km, math.floor(km * east / 2), math.floor(km * north / 2)) for km in kms])
    for index in range(288):
        parts = [struct.pack("<4sHHIq", b"RSW1", 360, 1000, 25000, START + 300 * index)]
        for ray, runs in enumerate(rays):
            cuts = []
            for km, x, y in runs:
                kind = kinds[(y - index // 3) % MAP * MAP + (x - index) % MAP]
                if km < 12 and ray % 40 < 15:
                    kind = GROUND
                elif km < 25 and kind == CLEAR:
                    kind = INSECTS
                cuts.append((pools[kind], 2 * noise.getrandbits(12)))
            for row in range(3):
                parts += [pool[row][at : at + 2 * RUN] for pool, at in cuts]
        with open(f"{folder}/sweeps/{index:03}.sweep", "wb") as file:
            file.write(b"".join(parts))


def position(east, north):
    longitude = LONGITUDE + east / 111.2 / math.cos(math.radians(LATITUDE))
    return [round(longitude, 6), round(LATITUDE + north / 111.2, 6)]


def border(start, end):
    """1,250 corners that wander from one place toward another. Neighbors get the same ones."""
    low, high = sorted((start, end))
    wander = random.Random(str((low, high)))
    offsets = [0.0]
    for _ in range(1250):
        offsets.append(offsets[-1] + wander.gauss(0, 0.12))
    (x, y), (dx, dy) = low, (high[0] - low[0], high[1] - low[1])
    corners = []
    for step, offset in enumerate(offsets):
        along = step / 1250
        aside = (offset - along * offsets[-1]) / 62.5
        east, north = x + along * dx - aside * dy, y + along * dy + aside * dx
        corners.append(position(62.5 * east - 250, 62.5 * north - 250))
    return (corners if start == low else corners[::-1])[:-1]


def write_districts(folder):
    features = []
    for y in range(8):
        for x in range(8):
            square = [(x, y), (x + 1, y), (x + 1, y + 1), (x, y + 1), (x, y)]
            ring = [corner for side in zip(square, square[1:]) for corner in border(*side)]
            geometry = {"type": "Polygon", "coordinates": [ring + ring[:1]]}
            name = f"District {8 * y + x + 1}"
            features.append({"type": "Feature", "properties": {"name": name}, "geometry": geometry})
    with open(f"{folder}/districts.geojson", "w") as file:
        json.dump({"type": "FeatureCollection", "features": features}, file)


def write_gauges(folder):
    with open(f"{folder}/gauges.csv", "w") as file:
        file.write("name,latitude,longitude,mm\n")
        for index in range(500):
            longitude, latitude = position(noise.uniform(-170, 170), noise.uniform(-170, 170))
            file.write(f"Gauge {index},{latitude},{longitude},{noise.uniform(70, 110):.1f}\n")


def main(folder):
    os.makedirs(f"{folder}/sweeps", exist_ok=True)
    shutil.copy(os.path.join(os.path.dirname(__file__), "..", "example", "site.json"), folder)
    write_sweeps(folder)
    write_districts(folder)
    write_gauges(folder)


if __name__ == "__main__":
    main(sys.argv[1])
