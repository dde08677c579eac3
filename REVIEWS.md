# Reviews

## 2027-01-09, at 89a72f9

Two bugs, both in the check of latitudes. To see them, build as README.md says, and run this with `PYTHONPATH=demo python3`:

    from make_samples import *
    land = land_map(4)
    Path("tmp/mask.grib2").write_bytes(message(LAND_COVER, world_section(4), scanned(land)))

    belt = scanned(land[80:241])  # 70N to 30N, with 1 on land and 0 at sea
    grid = grid_section(1440, 161, (62, 0), (22, 359.75), 4)
    Path("tmp/filled.grib2").write_bytes(message(LAND_COVER, grid, belt))
    Path("tmp/bitmap.grib2").write_bytes(message(LAND_COVER, grid, belt, belt))

    soil = scanned(land[:601])  # 90N to 60S, with a bitmap of just the land
    grid = grid_section(1440, 601, (-90, 0), (60, 359.75), 4, NORTHWARD)
    Path("tmp/signs.grib2").write_bytes(message(SOIL_MOISTURE, grid, soil, soil))

Then, in tmp/, run `./gridalign --mask mask.grib2 --out out filled.grib2 bitmap.grib2 signs.grib2`.

### Bug 1: a land field that's 32 rows too far south is confirmed
- **Input:** filled.grib2, a land-surface product for 70N to 30N whose sea is filled with 0. It's described as 62N to 22N, and is otherwise right.
- **Right answer:** held back, starting at 70N 0E, with its rows belonging further north. That's what bitmap.grib2 gets, which has the same gaps in a bitmap. README.md says that a field is held back if other rows match the mask exactly and it would be confirmed there on land, and NOTES.md's rule 3 says so too. It isn't a field at sea, a partial crop or "a row or so out".
- **What it did:** `filled.grib2: written: 1 field, 1 confirmed by coastlines`, with code 0 when run alone. Every value is 8 degrees from its place.
- It passes from 16 to 20 rows north, and from 17, 18 and 29 to 32 rows south, and is held back from the shifts between. So a larger error passes where a smaller one is caught. It also happens at 1 and 0.5 degrees, for other belts such as 75N to 35N, and for a crop that's 0 on 97% of the land and 255 at sea. I only saw it in belts that are over half land.

### Bug 2: a soil field with north and south swapped is written upside down
- **Input:** signs.grib2, which has values on just the land from 90N to 60S. Its description has both latitudes' signs wrong, so it says 90S to 60N, running north. Its longitudes are right.
- **Right answer:** held back, starting at 90N 0E in scanning mode 0, where it matches the mask exactly and is confirmed. SPEC.md and rule 3 ask for that. None of README.md's limits covers it, since it isn't sparse, at sea or wrong in longitude. NOTES.md's rules for moves don't reach this case, so they'd have to change too.
- **What it did:** `signs.grib2: written: 1 field, 0 confirmed by coastlines`, with code 0. Of the output's 232,892 values, 181,394 are at sea. The same happens to 84N to 56S and to 80N to 60S.
- With the same slip, 75N to 60S is held back, but is told to start at 60N 2.75W. Relabeled so, it's written and confirmed, 15 degrees too far south.

### For the owner to decide
README.md or NOTES.md allows each of these. I saw them all, most on the sample Earth at 1 degree.
1. **Should a correct crop be held back for a slight gain?** One that covers South America and a point beyond its coast, on a grid from 60N to 60S, is told to turn over, for a fall from 10,062 wrong points to 9,988. Following the report would misplace every value, and there's no way to overrule it.
2. **Should "confirmed" be said of a latitude that's not been settled?** A field on just the sea is confirmed 10 degrees too far north or south. A full soil field that's 5 rows and 2 columns out is written too.
3. **Should these give code 0?** A land-only weather field that's rolled by 180 degrees is written unconfirmed if its rows beyond 50N and 50S are empty, or if its sea is filled with a number.
4. **Should `--only 0.0.0 --only 0.1.8` drop the first list?** It writes just 0.1.8, with code 0. The only sign is the count of fields left out.
5. **Should a report name a field that's left out?** If only a message's third field is chosen, and its bitmap is kept outside the file, the refusal says `field 1`.
6. **Should a left-out field that reuses a missing bitmap get the file refused?** It does. This is part of NOTES.md's open question.
7. **Should zeros after the last message get a file refused?** Four of them do.

### What else was tried, and was right
- About 8,000 drawn runs, with 228,000 written fields compared value by value with a separate reader. They had all 16 scanning modes, repeated edges, cutouts, `--only`, shared sections and bitmaps, and simple, complex and CCSDS packing. Simple packing in 57 to 63 bits is refused, which README.md didn't say.
- About 195,000 drawn land, sea and crop fields, rightly and wrongly described, with every kind of gap. No relabeled field was held back again, and no correct one was moved north or south.
- 49,000 runs on altered files and masks, with no panic or hang.
- Outputs as inputs, links, pipes, odd names, two runs at once, an input that's cut, edited or replaced during a run, kills and a limit on file size.
- Noisy and misplaced belts at 0.1 degrees, which each took under 0.1 s. I didn't try 1 km grids, and had no other GRIB reader or weather center's file.
