#!/bin/sh
# Checks that the example prints what README.md shows.
set -eu

top=$(dirname "$0")/..
python3 "$top/example/make_sweeps.py" sweeps
"$PROGRAM" totals --site "$top/example/site.json" --districts "$top/example/districts.geojson" \
  --gauges "$top/example/gauges.csv" --from 2027-07-01T06:00:00Z --to 2027-07-01T07:00:00Z \
  sweeps/* > out 2> err

sed -n '/^district,km2,mm/,/^correction/p' "$top/README.md" > expected
cat out err | diff expected -

# The districts may come from a pipe.
cat "$top/example/districts.geojson" | "$PROGRAM" totals --site "$top/example/site.json" \
  --districts /dev/stdin --gauges "$top/example/gauges.csv" \
  --from 2027-07-01T06:00:00Z --to 2027-07-01T07:00:00Z sweeps/* 2> err | diff out -

"$PROGRAM" peaks --site "$top/example/site.json" --districts "$top/example/districts.geojson" \
  --gauges "$top/example/gauges.csv" --from 2027-07-01T06:00:00Z --to 2027-07-01T07:00:00Z \
  --mm 50 --minutes 30 sweeps/* > out 2> peaks_err

sed -n '/^district,km2,verdict/,/^Border/p' "$top/README.md" | diff - out
diff err peaks_err

"$PROGRAM" peaks --site "$top/example/site.json" --districts "$top/example/districts.geojson" \
  --gauges "$top/example/gauges.csv" --from 2027-07-01T06:00:00Z --to 2027-07-01T07:00:00Z \
  --mm 50 --minutes 30 --least-km2 150 sweeps/* > speck_out 2> peaks_err

sed -n 's/^    South Valley,/South Valley,/p' "$top/README.md" > expected
grep -vxFf out speck_out | diff expected -
diff err peaks_err
