#!/bin/sh
# Runs README.md's examples through the built program.
set -e

project="$(dirname "$0")/.."
python3 "$project/demo/make_samples.py" .

# Takes how many lines the report should have.
expect_report_in_readme() {
  test "$(sed 's/^/    /' report | grep -cxFf - "$project/README.md")" = "$1"
}

code=0
"$PROGRAM" --mask mask.grib2 --out aligned air.grib2 soil.grib2 mislabeled.grib2 coarse.grib2 \
  > report || code=$?
test "$code" = 3
test "$(echo aligned/*)" = 'aligned/air.grib2 aligned/soil.grib2'
grep -q '^mislabeled.grib2: held back: .* 90S 20E .*(scanning mode 80)' report
grep -q '^coarse.grib2: refused: .* would need interpolation' report
expect_report_in_readme 4

# Aligning an output changes nothing, and it gives the same cutout as its input.
"$PROGRAM" --mask mask.grib2 --out again aligned/air.grib2 aligned/soil.grib2
cmp aligned/air.grib2 again/air.grib2
cmp aligned/soil.grib2 again/soil.grib2
"$PROGRAM" --mask mask.grib2 --out pacific --region 70,110,-50,-120 soil.grib2
"$PROGRAM" --mask mask.grib2 --out again --region 70,110,-50,240 aligned/soil.grib2
cmp pacific/soil.grib2 again/soil.grib2

cat air.grib2 soil.grib2 coarse.grib2 > day.grib2
"$PROGRAM" --mask mask.grib2 --out chosen --only 0.0.0,2.0.22 day.grib2 > report
test "$(cat report)" = 'day.grib2: written: 2 fields, 1 confirmed by coastlines, 1 left out'
expect_report_in_readme 1
cat aligned/air.grib2 aligned/soil.grib2 | cmp - chosen/day.grib2
