#!/bin/sh
set -e

# Runs README.md's examples through the built program.
python3 "$(dirname "$0")/../demo/make_samples.py" .

code=0
"$PROGRAM" --mask mask.grib2 --out aligned air.grib2 soil.grib2 mislabeled.grib2 coarse.grib2 \
  > report || code=$?
test "$code" = 3
test "$(echo aligned/*)" = 'aligned/air.grib2 aligned/soil.grib2'
grep -q '^mislabeled.grib2: held back: .* 90S 20E .*(scanning mode 80)' report
grep -q '^coarse.grib2: refused: .* would need interpolation' report

# Aligning an output changes nothing, and it gives the same cutout as its input.
"$PROGRAM" --mask mask.grib2 --out again aligned/air.grib2 aligned/soil.grib2
cmp aligned/air.grib2 again/air.grib2
cmp aligned/soil.grib2 again/soil.grib2
"$PROGRAM" --mask mask.grib2 --out pacific --region 70,110,-50,-120 soil.grib2
"$PROGRAM" --mask mask.grib2 --out again --region 70,110,-50,240 aligned/soil.grib2
cmp pacific/soil.grib2 again/soil.grib2

cat air.grib2 soil.grib2 coarse.grib2 > day.grib2
"$PROGRAM" --mask mask.grib2 --out chosen --only 0.0.0,2.0.22 day.grib2 > report
test "$(cat report)" = 'day.grib2: written: 2 fields, 1 confirmed by coastlines, 1 left out'
cat aligned/air.grib2 aligned/soil.grib2 | cmp - chosen/day.grib2

# A link doesn't hide that an output would replace its input.
ln -s aligned links
code=0
"$PROGRAM" --mask mask.grib2 --out aligned links/soil.grib2 2> report || code=$?
test "$code" = 2
grep -q 'would replace an input' report

# A link at an output's name isn't followed, and the report says why.
mkdir linked
ln -s elsewhere linked/soil.grib2
code=0
"$PROGRAM" --mask mask.grib2 --out linked soil.grib2 > report 2> errors || code=$?
test "$code" = 4
test ! -e linked/elsewhere
grep -q "it's a link" report

# The mask may come from a pipe.
cat mask.grib2 | "$PROGRAM" --mask /dev/stdin --out piped soil.grib2
cmp aligned/soil.grib2 piped/soil.grib2

# Every file is written, even if few may be open at once.
mkdir many
for i in $(seq 100); do cp "$(dirname "$0")/only/day.grib2" "many/$i"; done
for limit in 64 16; do
  (ulimit -n $limit && "$PROGRAM" --mask "$(dirname "$0")/only/mask.grib2" --out "under$limit" many/*) > report
  test "$(grep -c ': written: ' report)" = 100
done
