# rainfall

`rainfall` is a command for forecasters who need to know how much rain fell on each of their
districts. It reads a weather radar's sweeps, sets aside hail, insects and ground echoes, and turns
the rest into rain by your own formulas. It corrects the result against your rain gauges, and says
how much of each district the radar really observed. It can also find where and when heavy rain
fell.

## Add up an hour's rain
The main command is `totals`. You give it a period and these files, which "What you supply"
describes:

- The **site** file says where the radar is, what blocks its beam, and which formulas to use.
- The **districts** file has each district's border.
- The **gauges** file has what each rain gauge caught in the period. It may be left out.
- Each **sweep** file has one turn of the radar. That's an echo for each **cell**, which is one
  distance (a gate) along one direction (a ray).

The folder example/ has the first three, and a script that makes up an hour of sweeps. Run this from
the top of the project:

    stet build -o tmp/rainfall
    python3 example/make_sweeps.py tmp/sweeps
    tmp/rainfall totals --site example/site.json --districts example/districts.geojson \
      --gauges example/gauges.csv --from 2027-07-01T06:00:00Z --to 2027-07-01T07:00:00Z tmp/sweeps/*

```text
district,km2,mm,uncorrected_mm,observed_percent,set_aside_percent,unseen_percent
Coast,2797.2,0.00,0.00,100.00,0.00,0.00
City,1048.9,0.46,0.38,27.42,72.58,0.00
East Plain,1573.4,7.44,6.05,100.00,0.00,0.00
South Valley,1225.9,35.41,28.80,81.50,18.50,0.00
Behind the Hill,226.6,,,0.00,0.00,100.00
Border,2447.5,0.04,0.03,49.34,0.00,50.66
12 of 12 sweeps used, 864000 cells: 243087 rain, 7182 hail, 140162 clutter, 431569 dry, 42000 unseen
correction factor 1.229: 5 of 6 wet gauges in agreement
```

The table goes to standard output, and the last two lines to standard error. Its three percentages
are shares of the district's ground over the period. The city is under insects, the valley had hail,
and half of the border is out of range.

**Read `mm` with `observed_percent`.** It's the mean depth over the period, if the ground and time
that weren't observed were like those that were. It's blank, as `uncorrected_mm` is, if the printed
`observed_percent` is below the site's `least_observed_percent`.

Every command exits with 2 for bad input, or for an option that's given twice. None writes a file.

## What you supply
**The site** is JSON, as in example/site.json. A setting with a value here may be left out.

| Setting | Meaning |
|-|-|
| `radar` | Its `latitude` and `longitude` |
| `blocked` | Sectors, clockwise `from_deg` `to_deg`, that are hidden `beyond_km`. Write `[]` for none |
| `formulas.round_drops` | `a` and `b` of R = a Z^b, with R in mm an hour and Z in mm^6/m^3 |
| `formulas.flat_drops` | `a`, `b` and `c` of R = a Z^b Zdr^c, with Zdr as a ratio and not in dB. It's for rain of at least `from_dbz` (30) and `from_db` (0.5) |
| `formulas.hail` (none) | `a` and `b`, with Z capped at `cap_dbz` (53). Without it, hail is set aside, so totals leave out the cores of storms |
| `bias` | `least_wet_gauges` (5), `wet_mm` (1), `spread` (1.5) and `most_factor` (3, and at least 1), as described below |
| `sweep_holds_seconds` (600) | A sweep stands for the time until the next one, up to this long |
| `least_observed_percent` (25) | A district that was observed less than this has no total. It's from 0.01 to 100, with two decimals at most |

**Districts** are a GeoJSON collection of polygons or multipolygons, each with a `name` property.

**Gauges** are CSV with `name,latitude,longitude,mm`, where `mm` is the total from `--from` to
`--to`, or blank.

**A sweep** is a little-endian file. `write_sweep` in example/make_sweeps.py writes one.

| Bytes | Content |
|-|-|
| 4 | `RSW1` |
| 2 | The number of rays. They're equally wide, and run clockwise from north |
| 2 | The number of gates in a ray. The first begins at the radar |
| 4 | A gate's length along the ground, in centimeters |
| 8 | The time, in seconds since 1970 |
| 6 for each cell | Ray by ray: all its strengths (0.01 dBZ), then its flatnesses (ZDR, 0.01 dB), then its uniformities (correlation, 0.001) |

Each value takes 2 bytes, and has 32,768 added. A stored 0 means "not measured". Write clear air as
a low strength, such as -32 dBZ.

**Latitudes and longitudes** are in WGS 84, and distances, bearings and areas are those on its
ellipsoid. Out to 500 km from the radar, at any latitude, a place is right to 10 m. That goes for
borders, gauges and the peak's place, before it's rounded. It stays that good out to 15,000 km, and
beyond that a gauge can be up to 150 km out. An area is good to 0.2% out to 8,000 km, and to 1%
beyond.

## How it decides
A cell is **unseen** if any of it is blocked or its strength wasn't measured, and otherwise **dry**
below 5 dBZ. A stronger echo is unseen if it lacks another measurement, and otherwise is scored
against these profiles. Each score rises from 0 at the first number to 1 at the second, and falls
from the third to 0 at the fourth.

| Class | Profile | dBZ | ZDR, dB | Correlation |
|-|-|-|-|-|
| **clutter** | insects | 0, 5, 25, 35 | 1, 3, 10, 12 | 0.1, 0.2, 0.9, 1 |
| | ground | 10, 20, 75, 80 | -6, -4, 2, 4 | 0.1, 0.2, 0.85, 0.95 |
| **hail** | tumbling | 45, 50, 75, 80 | -1.5, -0.5, 0.5, 1.5 | 0.8, 0.9, 1.05, 1.1 |
| | melting | 55, 60, 75, 80 | -1.5, -0.5, 4, 6 | 0.8, 0.9, 1.05, 1.1 |
| **rain** | | 0, 5, 50, 60 | -1.5, -0.5, 4, 6 | 0.85, 0.95, 1.05, 1.1 |

A profile's score is the lowest of its three, and the best profile wins. A tie goes to the higher
row, so an echo that fits nothing is clutter. The profiles are fixed, and suit S band. Nothing
corrects for attenuation.

**A ground echo that's as uniform as rain is taken for rain,** since one cell's three measurements
can't tell them apart. List such ground as `blocked`. The program can't find a blocked beam by
itself either, since a shadow looks just like clear air.

A gauge is compared with the one cell above it, whose depth is scaled up for any time that it
missed. The radar has to have observed that cell for 90% of the period, and set no hail aside there
for any second of it. For a gauge that isn't compared, `gauges` gives the first reason of
`no_reading`, `out_of_range`, `unobserved` and `under_hail`. Clutter only counts against the 90%,
and hail with a formula isn't set aside.

A gauge that's compared is **wet** if it and the radar both found `wet_mm`, or else `too_little`.
With `least_wet_gauges` of them, the median of gauge over radar corrects every total, as long as
two thirds of them are within a factor of `spread` of it. If that median is above `most_factor`, or
below 1 over it, there's no correction at all. The summary gives the first of those three reasons.

Nobody can know what fell in an **outage**, which is the period's time that no sweep covers. So a
gauge that would be wet is `unobserved`, and has no say, if outages lasted over a tenth as long as
its cell had rain, or hail with a formula. Exactly a tenth is allowed. That rule has its limits. A
short outage can still hide a downpour, which raises the factor. And a cell's depth is scaled up for
all the time that it missed, so if that time was dry, the factor can be a tenth too low.

Wet gauges that share a cell count as one wet gauge, whose ratio is the median of theirs, though
`gauges` lists each with its own. Close neighbors in different cells count separately, even if
they're only a step apart.

## Find heavy rain
A mean hides a cloudburst, so `peaks` looks for one. This asks where 50 mm fell within any 30
minutes:

    tmp/rainfall peaks --site example/site.json --districts example/districts.geojson \
      --gauges example/gauges.csv --from 2027-07-01T06:00:00Z --to 2027-07-01T07:00:00Z \
      --mm 50 --minutes 30 tmp/sweeps/*

```text
district,km2,verdict,over_km2,under_km2,unknown_km2,peak_mm,peak_latitude,peak_longitude,reached_at
Coast,2797.2,under,0.0,2797.2,0.0,,,,
City,1048.9,unknown,0.0,69.2,979.8,1.23,19.079,73.152,
East Plain,1573.4,unknown,0.0,1573.3,0.2,14.57,18.847,73.283,
South Valley,1225.9,over,112.4,700.0,413.6,91.44,18.649,73.303,2027-07-01T06:14:59Z
Behind the Hill,226.6,unknown,0.0,0.0,226.6,,,,
Border,2447.5,unknown,0.0,1207.5,1240.0,1.16,19.147,73.600,
```

**`peak_mm` is only what was measured, so more may have fallen.** Nothing is added for time that
was missed, or for hail that was set aside.

A window is any `--minutes` inside the period, starting on any whole second, or without that option
the whole period. A cell's depth in a window is the rain that was measured there, times the
correction that `totals` would make. Depths are compared as they'd be printed. `--mm` is from 0.01
to 10000, with two decimals at most.

| A cell is | If |
|-|-|
| `over` | Its depth reaches `--mm` in some window, however much else was missed |
| `under` | It had no hail set aside, and in every window it was observed for 90% of the time, and is still below `--mm` when scaled up for the rest |
| `unknown` | It's neither. So is all ground that's out of range |

Without `--least-km2`, a district is `over` if any of its ground is, however little, and `under` if
all of it is. So one with an `unknown_km2` of 0.0 can still be `unknown`. `least_observed_percent`
has no say.

`peak_mm` is the greatest depth in any cell that the district has ground in, and the latitude and
longitude are of that cell's middle. A tie goes to the cell that `cells` lists first, and all three
are blank if the peak is 0.00. `reached_at` is the first second by which one of those cells had
`--mm` within the last `--minutes`, counting no rain from before `--from`.

**`--least-km2 N` keeps a speck from flagging its district.** N is from 0.1 to 100000, with one
decimal at most. A district's over ground is a **speck** if its `over_km2` is below N, and is also
less than half of its `km2`, so a small ward that was mostly hit is still flagged. Both figures are
used as they're printed, and exactly N, or exactly half, is no speck. All the over ground is added
together, whether or not it touches, and whenever it went over.

A district with a speck gets the verdict that it would have if that ground were under, and a blank
`reached_at`. But it's `unknown` if the speck itself had hail set aside, or went unobserved for over
a tenth of any window, since no district with such ground is called `under`. Nothing else changes,
so the speck still shows in `over_km2` and the peak. With `--least-km2 150`, the example has:

    South Valley,1225.9,unknown,112.4,700.0,413.6,91.44,18.649,73.303,

## See the working
`gauges` compares each gauge with the radar, `classes` counts each sweep's cells by class, and
`cells` lists every cell of one sweep with its class, formula and rate.

    tmp/rainfall gauges --site example/site.json --gauges example/gauges.csv \
      --from 2027-07-01T06:00:00Z --to 2027-07-01T07:00:00Z tmp/sweeps/*
    tmp/rainfall classes --site example/site.json tmp/sweeps/*
    tmp/rainfall cells --site example/site.json tmp/sweeps/0600.sweep > tmp/cells.csv

## What is proved
The compiler proves the following of the code that runs, for every input. The proofs cover runs that
succeed, and suppose that no sweep file changes while it's being read. They take the map geometry as
it was measured, since that is only tested.

**Every cell gets the right class.** It has the class that the table of profiles gives its own bytes
in the file. A cell that's even partly behind a blocked sector is unseen, and no other is blocked.
`totals` and `gauges` count each cell of each sweep that they use once. `classes` and `cells` take
each ray once and in order, and count a ray's classes rightly.

**Clutter never adds to the rainfall, and no rain counts twice.** Each second goes to the latest
sweep, if that's recent enough, and to no other. Rain, and hail with a formula, add the rate that
`cells` finds, times the sweep's time. Clutter and other hail get no rate, and their time is set
aside. Dry air is observed, and unseen cells are not. The sums of time never overflow.

**There's no correction without enough wet gauges.** A gauge is compared with its own cell exactly
when "How it decides" says so, and no other gauge has a say. The wet gauges in a cell count once,
with their median ratio. There's a correction exactly when enough cells are wet, two thirds of them
agree, and their median ratio is within `most_factor`. That median is the factor.

**A district's total doesn't treat unobserved ground as dry.** Each cell counts once, weighted by
the district's area in it, and the shares are of the whole area and the whole period. There's a
total exactly when the observed share, rounded to 0.01%, reaches `least_observed_percent`. That
total takes the rest to be like what was observed, and the three shares add up to 100% to within
rounding. Those last two suppose that the district is at least a square millimeter, and that its
areas in the cells come to no more than its whole area.

**`peaks` finds the heavy rain that was measured, and makes none up.** Each cell has the verdict,
depth and time that trying every window would give it, for the options that you gave. Its rates are
those of `cells` times the correction, rounded by at most 0.000000002 mm an hour and then added
exactly. A district is over exactly when one of its cells is, unless its `over_km2` and `km2` make
that a speck. Its peak is the greatest of its cells', and if it's over, its time is the first of
theirs.

**No district is called under on poor evidence.** It never is if it leaves the range, or if any of
its cells had hail set aside or missed over a tenth of a window. Otherwise, a district with a speck
is under exactly when all its other cells are. `--least-km2` changes only the verdict and the time,
and only for a district that was over by a speck.

**The quick reader for ordinary GeoJSON changes no shape.** It loses and alters no byte in cutting
the text into features. It takes just the corners, rings and polygons that a feature's coordinates
have, in order.

## What is only tested
- **The map geometry is only tested.** It decides which cell is above a gauge, where a cell's middle
  is, and whether a district is too thin or leaves the range. It also gives a district's cells, and
  its area in each and in all. The tests hold places and areas to the ellipsoid's own, and each
  cell's area to a plain version's. Nothing is sampled, so narrow ground counts like any other.
- **A rate is within 0.002% of its formula's, which is partly tested.** A rate is a power of 2 whose
  exponent is proved to be within 0.00002, taking the library's logarithm of `a` on trust. The power
  itself isn't proved, but a script tries every exponent that there can be.
- **Some arithmetic is only tested.** Rounding in the sums over sweeps and cells has no proved
  bound, and nor has that of a rate above a kilometer an hour in `peaks`. Adding up and rounding the
  areas in `peaks` is only tested, and whether a district has a speck rests on that. So is adding up
  the rays in `classes`, though every run checks that its counts total the sweep.
- **Reading the input is only tested.** That covers the command line, the site, the gauges, opening
  the sweeps, refusing one that changes, and accepting valid input. The tests also show that the
  quick reader takes in the whole of an ordinary file, cuts it in the right places, finds each
  geometry's own coordinates and rounds their numbers rightly.
- **Writing the tables is only tested.** The tests show that every gauge, district and ray is handed
  on, with its name beside its figures and a blank where there's no figure. They also show that
  `totals` corrects `mm` and not `uncorrected_mm`, that it prints the share which it compared with
  the setting, and that `cells` names the right formula.

All the test data is made up, and the profiles haven't been tried on a real radar. To run the proofs
and the tests, use `stet prove --thorough` and `stet test --thorough --scripts`.

## Speed and memory
`totals` takes about 55 ms and 10 MB on four cores with AVX-512 for a monsoon day of cached sweeps
(288 of 360 by 1,000 cells, 622 MB) and 64 districts of 5,000 corners. Reading the sweeps is over a
third of that, and measuring the districts is a quarter. `python3 bench/make_monsoon.py FOLDER`
writes such a day. Districts from a pipe are read whole, which takes longer and needs about five
times their size in memory. A border that crosses itself millions of times, or is millions of
kilometers long, takes many seconds and some gigabytes.

`peaks` takes up to 0.6 s and 25 MB for that day, whatever the window. It keeps 32 bytes for each
cell of the grid, and about as much again for each cell of the district that it's working on.
