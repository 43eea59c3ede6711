#!/bin/sh
# Runs the built program, $PROGRAM, on a sweep that's written out byte by byte.
set -eu

cat > site.json <<END
{"radar": {"latitude": 0, "longitude": 0}, "blocked": [],
 "formulas": {"round_drops": {"a": 0.01, "b": 0.5}, "flat_drops": {"a": 1, "b": 1, "c": 1}}}
END

# One ray of two 250 m gates: 40 dBZ, 0 dB and 0.99, and then a gate that wasn't measured.
printf 'RSW1\001\000\002\000\250\141\000\000\000\000\000\000\000\000\000\000' > one.sweep
printf '\240\217\000\000\000\200\000\000\336\203\000\000' >> one.sweep

"$PROGRAM" classes --site site.json one.sweep > out
diff - out <<END
sweep,time,cells,rain,hail,clutter,dry,unseen
one.sweep,1970-01-01T00:00:00Z,2,1,0,0,0,1
END

"$PROGRAM" cells --site site.json one.sweep > out
diff - out <<END
ray,gate,bearing_deg,distance_km,class,formula,mm_per_hour
0,0,180.000,0.125,rain,round_drops,1.00
0,1,180.000,0.375,unseen,,
END

code=0
"$PROGRAM" classes --site site.json site.json 2> err || code=$?
[ "$code" = 2 ]
grep -qF "it isn't a sweep file" err
