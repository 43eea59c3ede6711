#!/usr/bin/env python3
"""Writes an hour of made-up sweeps into a folder: python3 make_sweeps.py FOLDER

`write_sweep` is all that's needed to convert real sweeps from another format.
"""
import math
import os
import random
import struct
import sys


def write_sweep(path, seconds, gate_meters, rays):
    """Each ray is a list of (dBZ, ZDR in dB, correlation), with None for what wasn't measured."""

    def stored(value, scale):
        return 0 if value is None else round(value * scale) + 32768

    gates = len(rays[0])
    with open(path, "wb") as file:
        file.write(struct.pack("<4sHHIq", b"RSW1", len(rays), gates, round(gate_meters * 100), seconds))
        for ray in rays:
            for row, scale in enumerate((100, 100, 1000)):
                file.write(struct.pack(f"<{gates}H", *(stored(cell[row], scale) for cell in ray)))


def echo_at(east, north, minutes, noise):
    """A band of rain with a hailstorm in it, drifting east, in kilometers from the radar."""
    if math.hypot(east - 12, north - 25) < 4:
        return noise.uniform(30, 60), noise.uniform(-3, 2), noise.uniform(0.4, 0.8)  # a hill
    x = east - minutes / 4
    band = 39 - ((x - 30 - north / 5) / 5) ** 2 + 3 * math.sin(north / 9)
    storm = 62 - (math.hypot(x - 25, north + 30) / 3) ** 2
    dbz = max(band, storm) + noise.uniform(-1, 1)
    if dbz > 54:
        return dbz, noise.uniform(-0.3, 0.4), noise.uniform(0.92, 0.96)  # hail
    if dbz > 5:
        return dbz, max(dbz - 20, 0) / 20 + noise.uniform(-0.1, 0.2), noise.uniform(0.97, 1)  # rain
    if math.hypot(east, north) < 20:
        return noise.uniform(8, 20), noise.uniform(4, 8), noise.uniform(0.3, 0.7)  # insects
    return -32, None, None  # clear air


def main(folder):
    os.makedirs(folder, exist_ok=True)
    noise = random.Random(1)
    for minutes in range(0, 60, 5):
        rays = []
        for ray in range(360):
            bearing = math.radians(ray + 0.5)
            east, north = math.sin(bearing), math.cos(bearing)
            distances = ((gate + 0.5) / 2 for gate in range(200))
            rays.append([echo_at(km * east, km * north, minutes, noise) for km in distances])
        seconds = 1814421600 + 60 * minutes  # from 2027-07-01T06:00:00Z
        write_sweep(os.path.join(folder, f"06{minutes:02}.sweep"), seconds, 500, rays)


if __name__ == "__main__":
    main(sys.argv[1])
