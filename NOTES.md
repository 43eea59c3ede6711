# Notes

## Rules that must always hold
1. Every cell gets exactly one class, and the class counts total the sweep.
2. Ground or time that the radar didn't observe never counts as observed, or as having had no rain.
   So ground behind a blocked beam is unseen, and is never called dry or under, wherever it lies and
   however it's drawn.
3. Every rate is within 0.01% of the plain version's.
4. Insects and ground echoes that are classed as clutter never add to the rainfall, and hail does
   only by the site's formula for it.
5. No minute of rain is counted twice.
6. No total is corrected by more than the site's limit, or with wet gauges in fewer cells than the
   site asks for.
7. A gauge has no say in the correction if hail over it was set aside, or if outages lasted over a
   tenth as long as its rain.
8. A district has a total exactly when its printed observed share reaches the site's setting.
9. Ground is over exactly when the rain measured there in some window reaches the threshold,
   wherever that window starts.
10. No district is called under while any of its ground went unobserved for over a tenth of any
    window, or had hail set aside.
11. A district is called over exactly when it has over ground that's more than a speck. Only
    `--least-km2` makes a speck, and that decides just `verdict` and `reached_at`.

## Other rules
- Sweeps may be named in any order. Two with the same time are refused, and so are two in the
  period whose rays or gates differ.
- A sweep from just before the period counts for its time inside it. With no sweep in the period,
  every district is unseen, and the run still succeeds.
- A period is in whole seconds, and at most 136 years. A sweep is dated in the years 0 to 9999.
- Sweeps have to be files, and not pipes. A run is refused if one that it's using is rewritten, as
  far as the file's size and modification time show. `cells` may have printed some rows by then.
- A coefficient is refused unless `a` is from 0.000001 to 10, `b` is above 0 and at most 2, and `c`
  is from -10 to 10. An unknown name in the site file is refused.
- A blocked sector has up to three decimal places, and crosses north if `from_deg` is the larger.
- A negative gauge reading, one over a kilometer, and a gauge name that's listed twice are refused.
  Names that differ only in case, in spaces at the ends or in how an accent is typed are the same.
- The median of an even number of ratios, in one cell or over all, is the geometric mean of the
  middle two. Without `--gauges` there's no correction. `cells` is never corrected.
- Districts are printed in the file's order, and may overlap or share a name.
- However a district is drawn, its area and shares are good to about 0.2%, or 2% if it's very thin.
  `over_km2` is good to 2% of itself or 0.1 km², whichever is more. A district that can't be
  measured that well is refused, such as a point, a line, or a long strip under about 5 cm wide.
- A district has the ground that's in any of its polygons, once. A polygon has the ground that's
  inside an odd number of its rings, in whatever order and direction they come.
- A border runs straight in longitude and latitude from corner to corner, to within about 5 cm. It
  goes the short way round, so it may cross the date line. A polygon that starts over 10,000 km from
  the radar is unseen, and any ground that it shares with a nearer one counts twice. One that's over
  5,000 km across may be measured wrongly.
- In `peaks`, a district has ground in every cell that its border runs through, even if that's too
  little to show. The border has to get a centimeter past the end of the range. It has to get that
  far past a cell's side too, or else take in a square centimeter of the cell. An edge that's drawn
  twice in a polygon has no ground, but other lines with no width may.
- An option's decimals are counted without zeros at the end, so `--least-km2 4.70` is 4.7.
- `peaks` refuses a corrected rate of 3.7e19 mm an hour or more. That takes both an absurd formula
  and a `most_factor` above 3.
- A figure that's exactly halfway between two printed ones, such as 3.125%, may be rounded either
  way. It's the same on every run, and on any number of cores.
- Output that can't be written exits with 2, as bad input does, or with 141 for a closed pipe.
- A name that a spreadsheet would run as a formula is printed with a ' before it.
