#!/usr/bin/env python3
"""Runs the built program, whose loops use real vector instructions, on sweeps of full size."""
import csv
import functools
import itertools
import json
import math
import os
import random
import resource
import struct
import subprocess
from decimal import Decimal

EXAMPLE = os.path.join(os.path.dirname(os.path.abspath(__file__)), "..", "example")
SITE = ["--site", os.path.join(EXAMPLE, "site.json")]
PERIOD = ["--from", "1970-01-01T00:00:00Z", "--to", "1970-01-01T02:00:00Z"]
TOTALS = [*SITE, *PERIOD, "--districts", os.path.join(EXAMPLE, "districts.geojson")]
DISTRICTS = ["--districts", "districts.geojson"]

# As in README.md, in the file's units, and in the order in which they win a tie.
PROFILES = [
    ("clutter", (0, 500, 2500, 3500), (100, 300, 1000, 1200), (100, 200, 900, 1000)),
    ("clutter", (1000, 2000, 7500, 8000), (-600, -400, 200, 400), (100, 200, 850, 950)),
    ("hail", (4500, 5000, 7500, 8000), (-150, -50, 50, 150), (800, 900, 1050, 1100)),
    ("hail", (5500, 6000, 7500, 8000), (-150, -50, 400, 600), (800, 900, 1050, 1100)),
    ("rain", (0, 500, 5000, 6000), (-150, -50, 400, 600), (850, 950, 1050, 1100)),
]
NOT_MEASURED = -32768


def plain_class(echo):
    if echo[0] != NOT_MEASURED and echo[0] < 500:
        return "dry"
    if NOT_MEASURED in echo:
        return "unseen"
    best, best_score = "clutter", 0
    for name, *shapes in PROFILES:
        score = min(min((x - a) / (b - a), 1, (d - x) / (d - c)) for x, (a, b, c, d) in zip(echo, shapes))
        if score > best_score:
            best, best_score = name, score
    return best


def plain_rate(echo):
    z, zdr = 10 ** (echo[0] / 1000), 10 ** (echo[1] / 1000)
    return 0.0067 * z**0.927 * zdr**-3.43 if echo[0] >= 3000 and echo[1] >= 50 else 0.017 * z**0.714


def is_blocked(ray, gate):
    """Whether example/site.json hides a cell, in a sweep of 360 rays and 250 m gates."""
    return 15 <= ray < 40 and gate >= 120


def write_sweeps(rays, gate_cm, count):
    """Writes the same rays into `count` files, five minutes apart, and returns their names."""
    gates = len(rays[0])
    rows = ([echo[row] + 32768 for echo in ray] for ray in rays for row in range(3))
    body = b"".join(struct.pack(f"<{gates}H", *row) for row in rows)
    for index in range(count):
        with open(f"{index}.sweep", "wb") as file:
            file.write(struct.pack("<4sHHIq", b"RSW1", len(rays), gates, gate_cm, 300 * index) + body)
    return [f"{index}.sweep" for index in range(count)]


def district(name, polygons, **more_properties):
    """A GeoJSON feature. Each polygon is a list of rings."""
    kind, coordinates = ("Polygon", polygons[0]) if len(polygons) == 1 else ("MultiPolygon", polygons)
    return {"properties": {"name": name, **more_properties}, "geometry": {"type": kind, "coordinates": coordinates}}


def write_districts(features, **style):
    """Writes the file that DISTRICTS names, in json.dumps's `style`, and returns its text."""
    text = json.dumps({"crs": {"type": "name"}, "features": features}, **style)
    with open("districts.geojson", "w") as file:
        file.write(text)
    return text


def run(*args, **options):
    done = subprocess.run([os.environ["PROGRAM"], *args], capture_output=True, text=True, **options)
    assert done.returncode == 0, done.stderr
    return list(csv.DictReader(done.stdout.splitlines()))


def random_ray(noise):
    ray = []
    while len(ray) < 1000:
        strongest = noise.choice([500, 8200])
        for _ in range(noise.randrange(300)):
            echo = [noise.randrange(strongest), noise.randrange(-200, 700), noise.randrange(750, 1020)]
            if noise.random() < 0.05:
                echo[noise.randrange(3)] = noise.choice([NOT_MEASURED, noise.randrange(-32768, 32768)])
            ray.append(echo)
    return ray[:1000]


def check_every_cell():
    noise = random.Random(1)
    rays = [random_ray(noise) for _ in range(360)]
    files = write_sweeps(rays, 25000, 24)
    counts = dict.fromkeys(["rain", "hail", "clutter", "dry", "unseen"], 0)
    for row in run("cells", *SITE, files[0]):
        ray, gate = int(row["ray"]), int(row["gate"])
        wanted = "unseen" if is_blocked(ray, gate) else plain_class(rays[ray][gate])
        assert row["class"] == wanted, row
        counts[wanted] += 1
        if wanted == "rain":
            rate = plain_rate(rays[ray][gate])
            assert abs(float(row["mm_per_hour"]) - rate) <= 0.005 + rate / 10000, (row, rate)
        else:
            assert row["mm_per_hour"] == ("0.00" if wanted == "dry" else ""), row
    assert sum(counts.values()) == 360 * 1000

    counted = run("classes", *SITE, *files)
    assert [{name: int(row[name]) for name in counts} for row in counted] == [counts] * 24

    one_core = {min(os.sched_getaffinity(0))}
    alone = run("totals", *TOTALS, *files, preexec_fn=lambda: os.sched_setaffinity(0, one_core))
    assert run("totals", *TOTALS, *files) == alone


@functools.cache
def middles_along(ray):
    """Walks out along a ray on the WGS 84 ellipsoid, half a gate at a time."""

    def slopes(north, _, bearing):
        squashed = 1 - 0.00669437999014 * math.sin(north) ** 2
        east = math.sin(bearing) * math.sqrt(squashed) / 6378.137 / math.cos(north)
        return math.cos(bearing) * squashed**1.5 / 6335.4393273, east, east * math.sin(north)

    at, places = [math.radians(degrees) for degrees in (19, 73, ray + 0.5)], []
    for _ in range(2000):
        half_way = [angle + slope / 16 for angle, slope in zip(at, slopes(*at))]
        at = [angle + slope / 8 for angle, slope in zip(at, slopes(*half_way))]
        places.append((math.degrees(at[0]), math.degrees(at[1])))
    return places[::2]


def middle_of(ray, gate):
    """The latitude and longitude of a cell's middle, in a sweep of 360 rays and 250 m gates."""
    return middles_along(ray)[gate]


def check_a_gauge_in_every_cell():
    """Two hours of steady rain have five minutes of any echoes. Every cell has two gauges."""
    noise = random.Random(3)
    spell = [random_ray(noise) for _ in range(360)]
    files = write_sweeps([[(3500, 0, 990)] * 1000] * 360, 25000, 24)
    write_sweeps(spell, 25000, 1)
    wanted = []
    with open("network.csv", "w") as file:
        file.write("name,latitude,longitude,mm\n")
        for ray, gate in itertools.product(range(360), range(1000)):
            latitude, longitude = middle_of(ray, gate)
            status = "under_hail" if plain_class(spell[ray][gate]) == "hail" else "wet"
            for mm in [12, 14]:
                file.write(f"{len(wanted)},{latitude},{longitude},{mm}\n")
                wanted.append("unobserved" if is_blocked(ray, gate) else status)
    command = [os.environ["PROGRAM"], "gauges", *SITE, *PERIOD, "--gauges", "network.csv", *files]
    done = subprocess.run(command, capture_output=True, text=True, check=True)
    assert [row.rpartition(",")[2] for row in done.stdout.splitlines()[1:]] == wanted
    assert done.stderr.endswith(f" of {wanted.count('wet') // 2:,} wet gauges in agreement\n"), done.stderr


def plain_peak(echoes, mm, window):
    """The verdict, the peak and the second that it was reached, given the echo of every second."""
    classes = {echo: plain_class(echo) for echo in set(echoes)}
    rates = {echo: plain_rate(echo) if name == "rain" else 0 for echo, name in classes.items()}
    rain = [0, *itertools.accumulate(rates[echo] / 3600 for echo in echoes)]
    seen = [0, *itertools.accumulate(classes[echo] in ("rain", "dry") for echo in echoes)]
    depths = [rain[end] - rain[max(end - window, 0)] for end in range(len(rain))]
    reached = next((end for end, depth in enumerate(depths) if round(depth, 2) >= mm), None)
    shares = [(depths[end], seen[end] - seen[end - window]) for end in range(window, len(rain))]
    is_under = "hail" not in classes.values() and all(
        10 * seconds >= 9 * window and round(depth * window / seconds, 2) < mm for depth, seconds in shares
    )
    return "over" if reached else "under" if is_under else "unknown", max(depths), reached


def check_peaks():
    """Sweeps come at uneven times, and every ray has a small district in one of its cells."""
    noise = random.Random(4)
    gap = (NOT_MEASURED,) * 3
    others = [gap, (1500, 600, 500), (6200, 0, 930)]
    times = list(itertools.accumulate([noise.randrange(100, 640) for _ in range(23)], initial=-200))

    def any_echo():
        return noise.choice(others) if noise.random() < 0.03 else (noise.randrange(4600), 0, 990)

    # Each ray takes 1,000 of these echoes, from a place of its own.
    pools = [[any_echo() for _ in range(1360)] for _ in times]
    files = [f"{index}.sweep" for index in range(len(times))]
    for name, time, pool in zip(files, times, pools):
        rows = [struct.pack("<1360H", *(echo[row] + 32768 for echo in pool)) for row in range(3)]
        with open(name, "wb") as file:
            file.write(struct.pack("<4sHHIq", b"RSW1", 360, 1000, 25000, time))
            file.writelines(row[2 * ray : 2 * ray + 2000] for ray in range(360) for row in rows)
    cells, features = [(ray, noise.randrange(20, 1000)) for ray in range(360)], []
    for cell in cells:
        y, x = middle_of(*cell)
        features.append(district("Farm", [[[[x, y], [x + 1e-4, y], [x, y + 1e-4]]]]))
    write_districts(features)

    owners = [max((i for i, time in enumerate(times) if time <= second < time + 600), default=None) for second in range(7200)]
    command = ["peaks", *SITE, *PERIOD, *DISTRICTS, *files]
    for mm, minutes in [(4, 13), (9, 60), (12, 120)]:
        rows = run(*command, "--mm", str(mm), "--minutes", str(minutes))
        assert {row["verdict"] for row in rows} == {"over", "under", "unknown"} and len(rows) == 360
        for (ray, gate), row in zip(cells, rows):
            echoes = [gap if is_blocked(ray, gate) or owner is None else pools[owner][ray + gate] for owner in owners]
            verdict, peak, reached = plain_peak(echoes, mm, 60 * minutes)
            assert row["verdict"] == verdict, (row, verdict)
            assert abs(float(row["peak_mm"] or 0) - peak) <= 0.005 + peak / 10000, (row, peak)
            clock = reached and f"1970-01-01T{reached // 3600:02}:{reached // 60 % 60:02}:{reached % 60:02}Z"
            assert row["reached_at"] == (clock or ""), (row, clock)
            place = [f"{degrees:.3f}" if row["peak_mm"] else "" for degrees in middle_of(ray, gate)]
            assert [row["peak_latitude"], row["peak_longitude"]] == place, (row, place)
    assert rows == run(*command, "--mm", "12", env={**os.environ, "STET_CORES": "1"})


def check_specks():
    """Each of 90 districts, 2 km square, has from 0 to 29 cells of cloudburst among its dry ones."""
    dry, cloudburst, hail, gap = (-3200, 0, 990), (5340, 200, 990), (6200, 0, 930), (NOT_MEASURED,) * 3
    # What those cells have in the first sweep, and the verdict that it leaves for a speck.
    starts = [(dry, "under"), (hail, "unknown"), (gap, "unknown")]
    storm, first = [[[dry] * 1000 for _ in range(360)] for _ in range(2)]
    features, speck_verdicts = [], []
    for index in range(90):
        ray, (echo, verdict) = 60 + 3 * index, starts[index // 30]
        near = sorted(itertools.product(range(-3, 4), repeat=2), key=lambda step: math.hypot(*step))
        gate = 56 + 25 * (index % 5)
        for across, along in near[: index % 30]:
            storm[ray + across][gate + along], first[ray + across][gate + along] = cloudburst, echo
        y, x = middle_of(ray, gate)
        ring = [[x + 0.009 * east, y + 0.009 * north] for east, north in [(-1, -1), (1, -1), (1, 1), (-1, 1)]]
        features.append(district("Ward", [[ring]]))
        speck_verdicts.append(verdict if index % 30 else "under")
    write_districts(features)
    files = write_sweeps(storm, 25000, 24)
    write_sweeps(first, 25000, 1)

    command = ["peaks", *SITE, *PERIOD, *DISTRICTS, "--mm", "50", "--minutes", "30", *files]
    without = run(*command)
    for least in ["0.1", "1", "100000"]:
        wanted = []
        for row, verdict in zip(without, speck_verdicts):
            over = Decimal(row["over_km2"])
            is_speck = over < Decimal(least) and over < Decimal(row["km2"]) / 2
            wanted.append({**row, "verdict": verdict, "reached_at": ""} if is_speck else row)
        assert run(*command, "--least-km2", least) == wanted, least
    changes = {(was["verdict"], now["verdict"]) for was, now in zip(without, wanted)}
    assert changes == {("over", "over"), ("over", "under"), ("over", "unknown"), ("under", "under")}, changes


def check_narrow_ground():
    """A town has a strip about 150 m by 100 km that points at the radar, in 1, 50 or 2,000 polygons."""
    files = write_sweeps([[(-3200, 0, 990)] * 160 + [(5340, 200, 990)] * 840] * 360, 25000, 24)
    town, features = [[[72.9, 18.9], [73.1, 18.9], [73.1, 19.1], [72.9, 19.1]]], []
    strip_km2 = {}
    for ray, parts in itertools.product(range(0, 360, 25), [1, 50, 2000]):
        (y, x), (far_y, far_x) = middle_of(ray, 400), middle_of(ray, 800)
        east, north = far_x - x, far_y - y
        strip_km2[str(ray)] = 15e-4 * (east**2 + north**2) * 110.7 * 111.36 * math.cos(math.radians(y + north / 2))
        at = lambda cut, side: [x + cut / parts * east + side * north, y + cut / parts * north - side * east]
        strip = [[[at(cut, -75e-5), at(cut + 1, -75e-5), at(cut + 1, 75e-5), at(cut, 75e-5)]] for cut in range(parts)]
        features.append(district(str(ray), [town, *strip]))
    write_districts(features)
    given = [*SITE, *PERIOD, *DISTRICTS, *files]
    totals, peaks = run("totals", *given), run("peaks", *given, "--mm", "50", "--least-km2", "10")
    for rows in [totals, peaks]:
        assert len(rows) == 45 and rows[0::3] == rows[1::3] == rows[2::3], rows
    for row in peaks:
        is_hidden = is_blocked(int(row["district"]), 400)
        verdict, column = ("unknown", "unknown_km2") if is_hidden else ("over", "over_km2")
        assert row["verdict"] == verdict and abs(float(row[column]) - strip_km2[row["district"]]) <= 0.1, row


def check_steady_rain(rays, gates, gate_cm):
    files = write_sweeps([[(3500, 0, 990)] * gates] * rays, gate_cm, 24)
    assert len(run("cells", *SITE, files[0])) == rays * gates
    totals = {row["district"]: row for row in run("totals", *TOTALS, *files)}
    assert totals["City"]["mm"] == "10.73", totals  # two hours at 5.3635 mm an hour
    assert totals["Behind the Hill"]["mm"] == "", totals
    peaks = {row["district"]: row for row in run("peaks", *TOTALS, "--mm", "4", "--minutes", "47", *files)}
    assert (peaks["City"]["peak_mm"], peaks["City"]["reached_at"]) == ("4.20", "1970-01-01T00:44:42Z"), peaks
    assert peaks["City"]["over_km2"] == totals["City"]["km2"], peaks
    assert peaks["Behind the Hill"]["verdict"] == "unknown", peaks


def check_more_sweeps_than_descriptors():
    files = write_sweeps([[(3500, 0, 990)] * 1000] * 40, 25000, 150)[::-1]  # The last are used.
    few = lambda: resource.setrlimit(resource.RLIMIT_NOFILE, (64, 64))
    limited = run("totals", *TOTALS, *files, preexec_fn=few, env={**os.environ, "STET_CORES": "2"})
    assert limited == run("totals", *TOTALS, *files)

    # One that isn't held open is replaced. The gauges are read after the sweeps' headers are.
    os.mkfifo("gauges.csv")
    command = [os.environ["PROGRAM"], "totals", *TOTALS, "--gauges", "gauges.csv", *files]
    pipes = {"stdout": subprocess.PIPE, "stderr": subprocess.PIPE, "text": True}
    process = subprocess.Popen(command, preexec_fn=few, env={**os.environ, "STET_CORES": "2"}, **pipes)
    with open("gauges.csv", "w") as gauges:
        os.replace(files[0], "0.sweep")
        gauges.write("name,latitude,longitude,mm\n")
    assert process.communicate() == ("", "rainfall: 0.sweep: it changed while it was being read\n")
    assert process.returncode == 2


def ragged_ring(noise, longitude, latitude, size):
    corners, places = noise.choice([3, 40, 3000]), noise.choice([[4], [8], [3, 6, 8, 8, 8, 9, 15]])
    ring = []
    for index in range(corners):
        angle, reach = math.tau * index / corners, size * noise.uniform(0.7, 1)
        position = [longitude + reach * math.sin(angle), latitude + reach * math.cos(angle)]
        height = [12.5] * (noise.random() < 0.002)
        ring.append([round(degrees, noise.choice(places)) for degrees in position] + height)
    return ring


def check_quick_districts():
    """A file goes through the quick readers, and a pipe through the JSON library alone."""
    noise = random.Random(2)
    files = write_sweeps([random_ray(noise) for _ in range(90)], 25000, 24)
    features = []
    for index in range(40):
        places = [(noise.uniform(72, 74), noise.uniform(18, 20)) for _ in range(noise.choice([1, 1, 3]))]
        polygons = [[ragged_ring(noise, *place, size) for size in [0.4, 0.1]] for place in places]
        features.append(district(f'{{"{index}\\', polygons, coordinates=[[[1.5, 2.5]]]))
    for style in [{}, {"separators": (",", ":")}, {"indent": 1}]:
        text = write_districts(features, **style)
        quick = run("totals", *SITE, *PERIOD, *DISTRICTS, *files)
        assert len(quick) == 40
        assert quick == run("totals", *SITE, *PERIOD, "--districts", "/dev/stdin", *files, input=text)
    peaks = ["peaks", *SITE, *PERIOD, "--mm", "20", *files]
    assert run(*peaks, *DISTRICTS) == run(*peaks, "--districts", "/dev/stdin", input=text)


check_every_cell()
check_a_gauge_in_every_cell()
check_peaks()
check_specks()
check_narrow_ground()
check_quick_districts()
check_more_sweeps_than_descriptors()
check_steady_rain(rays=65535, gates=2, gate_cm=3000000)
check_steady_rain(rays=2, gates=65535, gate_cm=100)
