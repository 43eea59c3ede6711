# Reviews

## 2027-01-09, at 77bcc1d
One bug was found. Everything below was seen on the built program.

### Bug: a district in many polygons can lose its narrow ground, and the rain on it
A town 21 km square has an outlying strip, 146 m by 111 km, that points at the radar. 123.10 mm
falls on all of the strip in an hour, and the town is dry. The file has that same ground twice, with
the strip as one polygon and as 50. In an empty folder, with a copy of example/site.json:

```python
import json, struct
row = lambda *parts: b"".join(struct.pack("<H", value + 32768) * count for value, count in parts)
ray = row((-3200, 160), (5340, 840)) + row((200, 1000)) + row((990, 1000))
open("storm.sweep", "wb").write(struct.pack("<4sHHIq", b"RSW1", 360, 1000, 25000, 0) + ray * 360)
site = json.load(open("site.json")) | {"blocked": [], "sweep_holds_seconds": 3600}
json.dump(site, open("s.json", "w"))
box = lambda w, s, e, n: [[[w, s], [e, s], [e, n], [w, n], [w, s]]]
def district(parts):
    strip = [box(72.9993, 20 + i / parts, 73.0007, 20 + (i + 1) / parts) for i in range(parts)]
    geometry = {"type": "MultiPolygon", "coordinates": [box(72.9, 18.9, 73.1, 19.1)] + strip}
    return {"properties": {"name": f"In {parts}"}, "geometry": geometry}
json.dump({"features": [district(1), district(50)]}, open("d.json", "w"))
```

    A="--site s.json --districts d.json --from 1970-01-01T00:00:00Z --to 1970-01-01T01:00:00Z"
    rainfall totals $A storm.sweep
    rainfall peaks $A --mm 50 --least-km2 10 storm.sweep

**The right answer** is the row for `In 1`, both times. On the sphere the town is 467.63 km² and the
strip 16.21 km², which is no speck at 10. NOTES.md says that a district has the ground that's in any
of its polygons, and that its area and shares are good to about 0.2%, or 2% if it's very thin, or
else it's refused.

**The program** exits with 0, gives no warning, and prints these rows:

    In 1,483.8,4.13,4.13,100.00,0.00,0.00
    In 50,467.6,0.00,0.00,100.00,0.00,0.00

    In 1,483.8,over,16.2,467.6,0.0,123.10,19.999,73.009,1970-01-01T00:24:23Z
    In 50,467.6,under,0.0,467.6,0.0,123.10,19.999,73.009,

So the area is 3.3% short, the total is 0.00 mm with 100% observed, and 16 km² of cloudburst is
called `under`, against rule 13. Without `--least-km2` it's `over`, with an `over_km2` of 0.0.

- With `"blocked": [{"from_deg": 350, "to_deg": 10, "beyond_km": 40}]`, the strip is hidden. `In 1`
  is then 3.35% unseen, but `In 50` is 0.00 mm and 100.00% observed, against rules 2 and 6.
- The parts needn't touch. As 50 islets, each nine tenths as long, the strip's 14.6 km² is lost too.
- It needn't point north. With a like strip in 100 parts, at 200 random bearings, the area was over
  0.2% out at 196 of them, and over 2% at 39.
- Ordinary shapes are less far out. Of 400 rectangles that were made of square tiles, 3 were over
  0.2% out, and the worst 0.4%. None of 1,500 single polygons was.

### For the owner to decide
The documents allow each of these, but each could hurt a user.
1. **Should `--least-km2` trust an `over_km2` that's only good to 0.2% of the whole district?** One
   polygon of 11,700 km² has a panhandle 105 m wide that points at the radar. With 123 mm on 5.7 km²
   of that, `over_km2` is 0.0, so `--least-km2 2` calls it `under`.
2. **Should the largest hail count as clutter?** By the table, 65 dBZ and 0 dB with a correlation of
   0.87 is a ground echo, and with 0.88 it's hail. Five minutes of the first over a whole district,
   in a dry hour, leave it `under` with no peak. The second makes it `unknown`.
3. **Should a tiny ward that was mostly hit be flagged?** One of 0.06 km² with 79% over prints as
   0.1 and 0.0, so it's a speck, and `under`. That follows the ticket's "as they're printed", but
   not its reason for the half.
4. **Is a speck with hail or a gap `unknown`?** This is the open question in NOTES.md. It's the
   safer answer, but those rows are still not `under`, as the ticket would have them.
5. **Are gauges a few steps apart enough?** Five in a row 21 m long, 300 m from the radar, are in
   five cells, and multiplied the totals by 2.797.
6. **Is listing ground echoes as `blocked` enough?** An unlisted one of 48 dBZ, 1 dB and 0.98 is
   85.64 mm of rain in an hour, and makes its district `over`.
7. **Are size and modification time enough to show that a sweep changed?** One that was overwritten
   during a run by the next day's, with its modification time put back, gave 123.10 mm in place of
   5.36, and exit 0. With a new modification time, the run is refused.

### Tried, with nothing found
- `totals` and `peaks` against a separate version that samples points and tries every second: 250
  runs with random grids, uneven times, gaps and hail, south of the equator and on the date line.
- 16,000 random districts with empty, crossed and doubled rings, at the poles and through the radar.
  There was no panic or slow run. Of the mismatches between the two commands that were looked at,
  all were for ground about a centimeter wide or less.
- The edges of `--least-km2` and `--minutes`, and odd ways to write a number.
- GeoJSON from a file and a pipe: cut short, doubled, nested, with repeated or escaped keys, and
  with properties that look like geometry. Names with quotes, line breaks, formulas and Devanagari.
- Gauge files with a byte order mark, wrong columns, short rows, NaN and names that are nearly
  alike.
- A sweep that's cut short, or named twice, once through a link. A full disk.
- A million corners, 100,000 islands or holes, 50,000 districts and 20,000 sweeps. None took 2 s.
