# Reviews

## 2027-01-09, second review, at 61b3b5a
One new bug was found. Everything below was seen on the built program. The code hasn't changed since
the first review, so that one's bug and questions, further down, are still open.

### Bug: ground is up to a kilometer from where it really is, so it gets another place's rain
GeoJSON's positions are on the WGS 84 ellipsoid, and README.md measures gates "along the ground".
The program's answers are those for a sphere, which SPEC.md, README.md and NOTES.md never mention.
The first review checked them against a sphere too. Here 123.10 mm falls in an hour from 220 to
222 km out, and nowhere else. In an empty folder, with a copy of example/site.json:

```python
import json, struct
row = lambda *parts: b"".join(struct.pack("<H", value + 32768) * count for value, count in parts)
ray = row((-3200, 880), (5340, 8), (-3200, 112)) + row((200, 1000)) + row((990, 1000))
open("storm.sweep", "wb").write(struct.pack("<4sHHIq", b"RSW1", 360, 1000, 25000, 0) + ray * 360)
hill = {"from_deg": 45, "to_deg": 60, "beyond_km": 30}
site = json.load(open("site.json")) | {"blocked": [hill], "sweep_holds_seconds": 3600}
json.dump(site, open("s.json", "w"))
def box(name, w, s, e, n):
    geometry = {"type": "Polygon", "coordinates": [[[w, s], [e, s], [e, n], [w, n], [w, s]]]}
    return {"properties": {"name": name}, "geometry": geometry}
boxes = [box("Ward", 73.001, 20.997, 73.017, 21.003), box("Hamlet", 74.348, 20.265, 74.35, 20.267),
         box("Degree", 72.5, 18.5, 73.5, 19.5)]
json.dump({"features": boxes}, open("d.json", "w"))
open("g.csv", "w").write("name,latitude,longitude,mm\nWard,21,73.009,123.1\n")
```

    A="--site s.json --from 1970-01-01T00:00:00Z --to 1970-01-01T01:00:00Z"
    rainfall totals $A --districts d.json storm.sweep
    rainfall peaks $A --districts d.json --mm 50 storm.sweep
    rainfall gauges $A --gauges g.csv storm.sweep

**The right answers** use Vincenty's distances and bearings, and the ellipsoid's exact area.
- All of `Ward` is from 221.08 to 221.75 km out, under the storm. So it had 123.10 mm, and is `over`
  by rule 11. Its gauge is `wet`, with a ratio of 1.
- All of `Hamlet` is at bearings from 45.01 to 45.09, behind the hill. So it's unseen, and
  `unknown`. SPEC.md and rules 2, 6 and 12 forbid calling it dry or `under`.
- `Degree` is 11,654.8 km². NOTES.md says that an area is good to about 0.2%.

**The program** exits with 0, gives no warning, and prints these rows among the rest:

    Ward,1.1,0.00,0.00,100.00,0.00,0.00
    Hamlet,0.0,0.00,0.00,100.00,0.00,0.00
    Degree,11690.6,0.00,0.00,96.03,0.00,3.97

    Ward,1.1,under,0.0,1.1,0.0,,,,
    Hamlet,0.0,under,0.0,0.0,0.0,,,,

    Ward,123.10,0.00,,too_little

So a ward under a cloudburst, and a hamlet that the radar can't see, are both dry, fully observed
and `under`. The area is 0.31% too large.

- Due north, ground is put 0.44% too far out, which is four gates at 220 km. To the northeast its
  bearing is 0.17 degrees out, which is 600 m at 200 km.
- It matters for wards, gauges, and a district's edge. A large district's mean will hardly change.
- A one-degree box round the radar is 0.45% too large at the equator, and 0.38% at 13 N. It's 0.14%
  too large at 28.6 N, and 0.38% too small at 52 N.

### More on the first review's bug
A single polygon can be over 0.2% out too, though it took a made-up shape. One with 40 fingers that
point at the radar, each 0.05 degrees wide and 50 km long, at whole degrees, gave 3066.9 km². On the
sphere it's 3081.4, so that's 0.47% short.

### For the owner to decide
The documents allow each of these, but each could hurt a user. In the first two, the radar and five
gauges are all exactly right, and the period is a day of hourly sweeps.
1. **Should dry time that was missed at the gauges lower a peak?** 85.64 mm falls everywhere in an
   hour. Eight hours later, insects are over the gauges for two hours. Scaling up for that time
   gives a factor of 0.917. So with `--mm 80 --minutes 60`, a district that was observed all day is
   `under`, at 78.50 mm. Without `--gauges` it's `over`.
2. **Should wet time that was missed raise one?** It rains 15.53 mm an hour for three hours, and the
   sweeps for two of them are missing. The gauges still count, and give a factor of 2.751. So with
   `--mm 40 --minutes 60`, the district is `over`, at 42.71 mm. With every sweep it's `under`.
   README.md says of `peak_mm` that "nothing is added for time that was missed".
3. **Should gauges that caught nothing count against a correction?** The radar found 15.53 mm over
   35 gauges, of which 30 read 0 and five read 40. Totals were multiplied by 2.576, with "5 of 5 wet
   gauges in agreement". The summary doesn't mention the 30.
4. **Should an option that's given twice be refused?** The last one is used, with no warning. So
   `--gauges a.csv --gauges b.csv` leaves out all of a.csv, and `--mm 5 --mm 500` only looks for 500.

### Tried, with nothing found
- 6,000 single polygons like combs, with up to 100 teeth that run north. None was 0.1% from its area
  on the sphere.
- 400 sweeps on one, three and four cores, and with as few as 16 open files. The output was the same.
- Times with offsets, a leap second, no zone, and the years 0 and 9999. A folder, a pipe and
  redirected input as a sweep.
- Site files with a repeated name, nulls, a misplaced formula, huge numbers and 3,600 sectors.
- Gauge files with decimal commas, repeated or reordered columns, a second header, old Mac line
  endings and "T" for a trace.
- Grids of 65,535 rays or gates, and of 29 million cells, with 10,000 districts. None took 2 s.
  640,000 districts with 300,000 gauges took 5 s.

## 2027-01-09, at 77bcc1d
One bug was found. Everything below was seen on the built program.

### Bug: a district in many polygons can lose its narrow ground, and the rain on it
A town 21 km square has an outlying strip, 146 m by 111 km, that points at the radar. 123.10 mm
falls on all of the strip in an hour, and the town is dry. The file has that same ground twice, with
the strip as one polygon and as 50. In an empty folder, with a copy of example/site.json:

```python
import json, struct
row = lambda *parts: b"".join(struct.pack("<H", value + 32768) * count for value, count in parts)
ray = row((-3200, 160), (5340, 840)) + row((200, 1000)) + row((990, 1000))
open("storm.sweep", "wb").write(struct.pack("<4sHHIq", b"RSW1", 360, 1000, 25000, 0) + ray * 360)
site = json.load(open("site.json")) | {"blocked": [], "sweep_holds_seconds": 3600}
json.dump(site, open("s.json", "w"))
box = lambda w, s, e, n: [[[w, s], [e, s], [e, n], [w, n], [w, s]]]
def district(parts):
    strip = [box(72.9993, 20 + i / parts, 73.0007, 20 + (i + 1) / parts) for i in range(parts)]
    geometry = {"type": "MultiPolygon", "coordinates": [box(72.9, 18.9, 73.1, 19.1)] + strip}
    return {"properties": {"name": f"In {parts}"}, "geometry": geometry}
json.dump({"features": [district(1), district(50)]}, open("d.json", "w"))
```

    A="--site s.json --districts d.json --from 1970-01-01T00:00:00Z --to 1970-01-01T01:00:00Z"
    rainfall totals $A storm.sweep
    rainfall peaks $A --mm 50 --least-km2 10 storm.sweep

**The right answer** is the row for `In 1`, both times. On the sphere the town is 467.63 km² and the
strip 16.21 km², which is no speck at 10. NOTES.md says that a district has the ground that's in any
of its polygons, and that its area and shares are good to about 0.2%, or 2% if it's very thin, or
else it's refused.

**The program** exits with 0, gives no warning, and prints these rows:

    In 1,483.8,4.13,4.13,100.00,0.00,0.00
    In 50,467.6,0.00,0.00,100.00,0.00,0.00

    In 1,483.8,over,16.2,467.6,0.0,123.10,19.999,73.009,1970-01-01T00:24:23Z
    In 50,467.6,under,0.0,467.6,0.0,123.10,19.999,73.009,

So the area is 3.3% short, the total is 0.00 mm with 100% observed, and 16 km² of cloudburst is
called `under`, against rule 13. Without `--least-km2` it's `over`, with an `over_km2` of 0.0.

- With `"blocked": [{"from_deg": 350, "to_deg": 10, "beyond_km": 40}]`, the strip is hidden. `In 1`
  is then 3.35% unseen, but `In 50` is 0.00 mm and 100.00% observed, against rules 2 and 6.
- The parts needn't touch. As 50 islets, each nine tenths as long, the strip's 14.6 km² is lost too.
- It needn't point north. With a like strip in 100 parts, at 200 random bearings, the area was over
  0.2% out at 196 of them, and over 2% at 39.
- Ordinary shapes are less far out. Of 400 rectangles that were made of square tiles, 3 were over
  0.2% out, and the worst 0.4%. None of 1,500 single polygons was.

### For the owner to decide
The documents allow each of these, but each could hurt a user.
1. **Should `--least-km2` trust an `over_km2` that's only good to 0.2% of the whole district?** One
   polygon of 11,700 km² has a panhandle 105 m wide that points at the radar. With 123 mm on 5.7 km²
   of that, `over_km2` is 0.0, so `--least-km2 2` calls it `under`.
2. **Should the largest hail count as clutter?** By the table, 65 dBZ and 0 dB with a correlation of
   0.87 is a ground echo, and with 0.88 it's hail. Five minutes of the first over a whole district,
   in a dry hour, leave it `under` with no peak. The second makes it `unknown`.
3. **Should a tiny ward that was mostly hit be flagged?** One of 0.06 km² with 79% over prints as
   0.1 and 0.0, so it's a speck, and `under`. That follows the ticket's "as they're printed", but
   not its reason for the half.
4. **Is a speck with hail or a gap `unknown`?** This is the open question in NOTES.md. It's the
   safer answer, but those rows are still not `under`, as the ticket would have them.
5. **Are gauges a few steps apart enough?** Five in a row 21 m long, 300 m from the radar, are in
   five cells, and multiplied the totals by 2.797.
6. **Is listing ground echoes as `blocked` enough?** An unlisted one of 48 dBZ, 1 dB and 0.98 is
   85.64 mm of rain in an hour, and makes its district `over`.
7. **Are size and modification time enough to show that a sweep changed?** One that was overwritten
   during a run by the next day's, with its modification time put back, gave 123.10 mm in place of
   5.36, and exit 0. With a new modification time, the run is refused.

### Tried, with nothing found
- `totals` and `peaks` against a separate version that samples points and tries every second: 250
  runs with random grids, uneven times, gaps and hail, south of the equator and on the date line.
- 16,000 random districts with empty, crossed and doubled rings, at the poles and through the radar.
  There was no panic or slow run. Of the mismatches between the two commands that were looked at,
  all were for ground about a centimeter wide or less.
- The edges of `--least-km2` and `--minutes`, and odd ways to write a number.
- GeoJSON from a file and a pipe: cut short, doubled, nested, with repeated or escaped keys, and
  with properties that look like geometry. Names with quotes, line breaks, formulas and Devanagari.
- Gauge files with a byte order mark, wrong columns, short rows, NaN and names that are nearly
  alike.
- A sweep that's cut short, or named twice, once through a link. A full disk.
- A million corners, 100,000 islands or holes, 50,000 districts and 20,000 sweeps. None took 2 s.
