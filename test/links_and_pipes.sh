#!/bin/sh
# Gives the built program links and a pipe in place of plain files.
set -e

python3 "$(dirname "$0")/../demo/make_samples.py" .
"$PROGRAM" --mask mask.grib2 --out aligned soil.grib2

# A link doesn't hide that an output would replace its input.
ln -s aligned links
code=0
"$PROGRAM" --mask mask.grib2 --out aligned links/soil.grib2 2> report || code=$?
test "$code" = 2
grep -q 'would replace an input' report

# A link at an output's name isn't followed, and the report says why.
mkdir linked
ln -s elsewhere linked/soil.grib2
code=0
"$PROGRAM" --mask mask.grib2 --out linked soil.grib2 > report 2> errors || code=$?
test "$code" = 4
test ! -e linked/elsewhere
grep -q "it's a link" report

# The mask may come from a pipe.
cat mask.grib2 | "$PROGRAM" --mask /dev/stdin --out piped soil.grib2
cmp aligned/soil.grib2 piped/soil.grib2
