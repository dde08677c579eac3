# Reviews

## 2027-01-09, at 89a72f9

Two bugs, both in the check of latitudes. To see them, build as README.md says, and run this with `PYTHONPATH=demo python3`:

    from make_samples import *
    land = land_map(4)
    Path("tmp/mask.grib2").write_bytes(message(LAND_COVER, world_section(4), scanned(land)))

    belt = scanned(land[80:241])  # 70N to 30N, with 1 on land and 0 at sea
    grid = grid_section(1440, 161, (62, 0), (22, 359.75), 4)
    Path("tmp/filled.grib2").write_bytes(message(LAND_COVER, grid, belt))
    Path("tmp/bitmap.grib2").write_bytes(message(LAND_COVER, grid, belt, belt))

    soil = scanned(land[:601])  # 90N to 60S, with a bitmap of just the land
    grid = grid_section(1440, 601, (-90, 0), (60, 359.75), 4, NORTHWARD)
    Path("tmp/signs.grib2").write_bytes(message(SOIL_MOISTURE, grid, soil, soil))

Then, in tmp/, run `./gridalign --mask mask.grib2 --out out filled.grib2 bitmap.grib2 signs.grib2`.

### Bug 1: a land field that's 32 rows too far south is confirmed
- **Input:** filled.grib2, a land-surface product for 70N to 30N whose sea is filled with 0. It's described as 62N to 22N, and is otherwise right.
- **Right answer:** held back, starting at 70N 0E, with its rows belonging further north. That's what bitmap.grib2 gets, which has the same gaps in a bitmap. README.md says that a field is held back if other rows match the mask exactly and it would be confirmed there on land, and NOTES.md's rule 3 says so too. It isn't a field at sea, a partial crop or "a row or so out".
- **What it did:** `filled.grib2: written: 1 field, 1 confirmed by coastlines`, with code 0 when run alone. Every value is 8 degrees from its place.
- It passes from 16 to 20 rows north, and from 17, 18 and 29 to 32 rows south, and is held back from the shifts between. So a larger error passes where a smaller one is caught. It also happens at 1 and 0.5 degrees, for other belts such as 75N to 35N, and for a crop that's 0 on 97% of the land and 255 at sea. I only saw it in belts that are over half land.

### Bug 2: a soil field with north and south swapped is written upside down
- **Input:** signs.grib2, which has values on just the land from 90N to 60S. Its description has both latitudes' signs wrong, so it says 90S to 60N, running north. Its longitudes are right.
- **Right answer:** held back, starting at 90N 0E in scanning mode 0, where it matches the mask exactly and is confirmed. SPEC.md and rule 3 ask for that. None of README.md's limits covers it, since it isn't sparse, at sea or wrong in longitude. NOTES.md's rules for moves don't reach this case, so they'd have to change too.
- **What it did:** `signs.grib2: written: 1 field, 0 confirmed by coastlines`, with code 0. Of the output's 232,892 values, 181,394 are at sea. The same happens to 84N to 56S and to 80N to 60S.
- With the same slip, 75N to 60S is held back, but is told to start at 60N 2.75W. Relabeled so, it's written and confirmed, 15 degrees too far south.

### For the owner to decide
README.md or NOTES.md allows each of these. I saw them all, most on the sample Earth at 1 degree.
1. **Should a correct crop be held back for a slight gain?** One that covers South America and a point beyond its coast, on a grid from 60N to 60S, is told to turn over, for a fall from 10,062 wrong points to 9,988. Following the report would misplace every value, and there's no way to overrule it.
2. **Should "confirmed" be said of a latitude that's not been settled?** A field on just the sea is confirmed 10 degrees too far north or south. A full soil field that's 5 rows and 2 columns out is written too.
3. **Should these give code 0?** A land-only weather field that's rolled by 180 degrees is written unconfirmed if its rows beyond 50N and 50S are empty, or if its sea is filled with a number.
4. **Should `--only 0.0.0 --only 0.1.8` drop the first list?** It writes just 0.1.8, with code 0. The only sign is the count of fields left out.
5. **Should a report name a field that's left out?** If only a message's third field is chosen, and its bitmap is kept outside the file, the refusal says `field 1`.
6. **Should a left-out field that reuses a missing bitmap get the file refused?** It does. This is part of NOTES.md's open question.
7. **Should zeros after the last message get a file refused?** Four of them do.

### What else was tried, and was right
- About 8,000 drawn runs, with 228,000 written fields compared value by value with a separate reader. They had all 16 scanning modes, repeated edges, cutouts, `--only`, shared sections and bitmaps, and simple, complex and CCSDS packing. Simple packing in 57 to 63 bits is refused, which README.md didn't say.
- About 195,000 drawn land, sea and crop fields, rightly and wrongly described, with every kind of gap. No relabeled field was held back again, and no correct one was moved north or south.
- 49,000 runs on altered files and masks, with no panic or hang.
- Outputs as inputs, links, pipes, odd names, two runs at once, an input that's cut, edited or replaced during a run, kills and a limit on file size.
- Noisy and misplaced belts at 0.1 degrees, which each took under 0.1 s. I didn't try 1 km grids, and had no other GRIB reader or weather center's file.

## 2027-01-09, second review, at a38eb0c

Three more bugs, all in land-surface products that have both a bitmap and a sea that's filled with 0. The two above are still open. To see these, build as README.md says, and run this with `PYTHONPATH=demo python3`:

    from make_samples import *
    land = land_map(4)
    Path("tmp/mask.grib2").write_bytes(message(LAND_COVER, world_section(4), scanned(land)))

    def save(name, north, south, in_bitmap, cover=100, start=0):
        """The sea is filled with 0, and so is the land beyond `cover` percent."""
        points = [(90 - y / 4, x / 4, land[y][x])
                  for y in range(4 * (90 - north), 4 * (90 - south) + 1) for x in range(1440)]
        values = array("B", [on_land * (i % 101 <= cover) * (1 + i % 199)
                             for i, (_, _, on_land) in enumerate(points)])
        present = array("B", [in_bitmap(*point) for point in points])
        grid = grid_section(1440, len(points) // 1440, (north, start), (south, start + 359.75), 4)
        Path(f"tmp/{name}.grib2").write_bytes(message(SOIL_MOISTURE, grid, values, present))

    save("south", 0, -90, lambda lat, lon, on_land: lat >= -65, start=-180)
    save("band", 90, -60, lambda lat, lon, on_land: 30 <= lat <= 70, cover=25, start=-180)
    save("exact", -40, -90, lambda lat, lon, on_land: on_land or lat <= -60)
    save("eurasia", 90, -90, lambda lat, lon, on_land: 5 <= lat <= 75 and not 180 < lon < 350, cover=25)

Then, in tmp/, run `./gridalign --mask mask.grib2 --out out south.grib2 band.grib2 exact.grib2 eurasia.grib2`.

### Bug 3: a field that's half a turn out is confirmed, if its bitmap is a band of rows
- **Input:** south.grib2 is a soil field for the southern hemisphere, whose bitmap leaves out the rows beyond 65S. band.grib2 is a crop on a grid from 90N to 60S, whose bitmap has just 70N to 30N. Both start at 0E, and are described as starting at 180W.
- **Right answer:** both held back, starting at 0E, by SPEC.md and NOTES.md's rule 3. That's what each gets if its sea is a gap in the bitmap too, or if it has only the filler. README.md allows several kinds of gaps, and only says that a sparse field may be written *unconfirmed*. NOTES.md's rules for fillers lead to this result, so they'd have to change too.
- **What it did:** `written: 1 field, 1 confirmed by coastlines` for each, with code 0 when run alone. Every value is 180 degrees from its place, though a band of whole rows can't confirm any longitude. At 1 degree, such fields were also confirmed with east and west swapped.

### Bug 4: a correct field with values on exactly the land is told to turn over
- **Input:** exact.grib2, a soil field for 40S to 90S that's described correctly. Its sea is a gap in the bitmap north of 60S, and is filled with 0 from there on. Together, those gaps are exactly the mask's sea.
- **Right answer:** written and confirmed, as it is if the whole sea is marked in either way. README.md says that a land-surface product whose values keep to the land is only judged at sea if it matches the water exactly, and the land in no orientation.
- **What it did:** held back, with `It fits better starting at 90S 109W ... (scanning mode 64). Points on the wrong side of a coast would fall from 221440 to 23824.` Relabeled so, it's written upside down and confirmed, which rule 9 forbids.
- At 1 degree it also happens for 25S to 90S, for 90N to 60N, and for tropical belts with an ocean left out. I didn't see it on a whole world.

### Bug 5: a correct crop for a whole continent is sent to the wrong longitude
- **Input:** eurasia.grib2, a crop on a world grid that's described correctly. Its bitmap has 75N to 5N and 10W to 180E, and every value but 0 is on land.
- **Right answer:** written and confirmed, as it is if its sea is a gap in the bitmap too. Rule 4 says that such a field isn't held back over its starting longitude. README.md and NOTES.md excuse "a small region", but this one is a fifth of the world's points. If any size was meant, this is for the owner to decide.
- **What it did:** held back, and told to start at 90N 5W in the same scanning mode. Relabeled so, it's written and confirmed, 5 degrees out. On a grid from 90N to 60S, such crops for both Americas and for a geostationary satellite's disk were told to turn over.

### More for the owner to decide
The documents allow these, or don't settle them.

8. **Should correct polar fields that aren't about land be held back?** A wave field for 50S to 90S with a gap for the ice is told to turn over. A weather field for 90N to 50N whose rows from 67N up are empty is told that it belongs at 50S.
9. **Should a repeated edge hide a wrong direction?** Columns from 180W to 179E with the westward flag are refused. From 180W to 180E with that flag, they're written as running west, with code 0. That mirrors a weather field if it's the flag that's wrong.
10. **Should both counts in a line be written alike?** One said `100,001 fields, 100001 confirmed by coastlines`, which could trip a script.
11. **Should a report that can't be printed give code 101?** It does if standard output is a full disk, even with every file saved. README.md gives 101 for a bug, after which the file isn't saved.

### What else was tried, and was right
- Eleven fields at 1 km, of up to 3.7 GB. Four were turned, with a bitmap, NaNs, a filler or no gaps, and their outputs matched a separate writer's byte for byte. Two correct crops were confirmed, and five misdescribed fields got their true starts. They took 1 to 8 s and under 700 MB, but for a misplaced crop that took 25 s.
- The bugs came from about 14,000 fields at 1 degree, with bands, boxes, disks and ice edges for bitmaps. Of those, 3,000 were also tried in complex packing, and got the same reports. About 2,000 were relabeled as told, and none was held back again.
- Masks with values on either side of 0.5 at many scales, and as floats with NaNs, a bare bitmap or missing values.
- Regions at the edges of their rules, names of 255 bytes or not in UTF-8, empty paths, and a folder, pipe or link at an output's name.
- 5,000 files in one run, and 100,001 fields in one message, each in under 2 s.
- I too had no other GRIB reader, and no weather center's file.
