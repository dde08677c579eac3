# Notes

README.md explains the terms that are used here, such as *orientation*, *filler*, *offshore* and *move*. A *wrong point* is one on the wrong side of a coast.

## Rules that must always hold
1. Every value comes out bit for bit as it went in, at its own latitude and longitude, and a gap stays a gap.
2. No place is left out or written twice, even if the file repeats its edge column.
3. A file whose coastlines contradict its description is never written, and I'm told the orientation that fits, within the limits that README.md gives. That goes for every field in it, so `--only` never gets a file written that would otherwise be held back. A field whose gaps match the mask's land or sea exactly in some orientation is never written in one that fits worse.
4. A file whose fields are all described correctly isn't held back, within the same limits. In particular:
   - A correct land field with no value offshore isn't held back over its starting longitude, unless another start puts every value on land. Nor is it moved, unless that matches the mask exactly. A field that matches the sea exactly in some orientation, and the land in none, isn't a land field here. If a field is judged without its filler, the filler counts as values.
   - A field whose gaps and filler together match the land exactly as it's described is never held back, unless its bitmap alone keeps to the land or matches exactly in the described rows. An exact match of the bitmap in other rows doesn't count against it.
5. A grid that would need interpolation, or that's further from the mask's points than the allowance, is refused, never nudged into place.
6. A cutout has just the points in my region, from west to east, even across the date line.
7. An output is whole or isn't written, and never replaces an input.
8. A field that I relabel just as its report says isn't held back again.
9. A compressed field gets the same report, and the same values at the same places, as it would in simple packing with a bitmap for its missing values.
10. A compressed field that's cut short or doesn't add up is refused, never padded or guessed, and none can crash or hang a run.
11. An output has every chosen field and no other, once each and in the file's order. Each is byte for byte as it would be without `--only`, even if it shares sections with a field that's left out.

## Other rules

### Files and reports
- The first field that's held back or refused stops its whole file, and the other files go on. Whenever a file isn't written, an earlier output of its name stays as it was.
- Files' lines come in the command line's order, but a run that's killed may have saved a later file and not an earlier one.
- Counts are written in plain digits, as in `1200 fields`.
- No file is tried if two inputs have the same name, or an output would replace an input or the mask.
- A file with any bytes before, between or after its messages is refused, since they could be a damaged field.
- A fault in a message's structure, or a chosen field's bitmap that's kept outside the file, gets the number of the message's first field. If a message has both, the one that comes first in it is reported.
- A bitmap or a data section may have up to seven spare bytes, which aren't written. With more, its field is refused.
- Each field is written as a message of its own, with its other metadata unchanged, and its packing too unless it's compressed.
- Up to 16 files are worked on at once, on up to 16 cores. Fewer are if they'd take over half of the system's limit on open files, at five for each file and two for each core. Files give way before cores do, down to one of each.

### Grids
- A grid that's finer than the mask or reaches beyond it is refused, since values would be lost. One that stops short of the poles keeps its own rows, and isn't padded.
- A field is refused if it has no point in the region.
- A field is refused if the two copies of its edge column differ in any bit or gap. The report names the northernmost row where they differ, but a gap that's opposite a code of 0 is only named if there's no other difference.
- A field whose scanning mode contradicts its corners is never written. It's held back if its coastlines name a better orientation, and otherwise refused.
- The *allowance* is a hundredth of the spacing in that direction, but at least two millionths and at most a thousandth of a degree. Coordinates and spacings within it are the same, in grids and masks, beyond a pole and at a region's border. Outputs have the mask's, in millionths, with longitudes from 0 up to 360.
- A description is checked against itself by the spacing of its corners, and against the mask by the mask's. A grid's last point has to be within the allowance both of where its first puts it and of the mask's point. On the finest grids, two millionths from the one and two more from the mask are accepted even if that adds up to more.
- An alternating scan may give its true last point or the opposite corner. If that leaves only the spacing to say where the rows end, one that's within two millionths of a degree of a whole number of seconds of arc is taken to be just that. If its rows end on their first meridian, and the spacing doesn't say whether that's a repeated edge, the mask's number of longitudes decides. The mask itself is then taken to repeat its edge, unless only the other reading fits its angles to two millionths.

### Land or sea
- Gaps count as coastlines if, in their best orientation, they correlate with the mask by 0.6, or by 0.25 in a land-surface product whose values are on land. A field that's more like the sea than the land, but by under 0.6, has no coastline.
- Values whose gaps count as coastlines *keep to the land* if the best fit leaves at most an eighth of them at sea, or some orientation leaves none offshore.
- A field that has values on just the water in some orientation, and on just the land in none, is always judged at sea. Any other land-surface product that would be judged at sea is judged on land instead if its values keep to the land, and then has no coastline if it correlates with the land by under 0.25.
- In looking for land around a point, columns wrap round the world. Rows stop at the mask's first and last, so land counts even in a row that the field doesn't have.

### Fillers
- A number is tried as the filler if over an eighth of the values have it, and at least two, or three with a repeated edge. A float's two zeros are one number, and NaNs aren't counted.
- It's taken if the other values then match the land or the sea exactly, in that order, or keep to the land, and failing those, if most values have it. So a number that covers exactly the land is a filler, even if it's in the minority. Of several, the one that correlates best is taken, and of exact matches, one that's exact as described.
- A number that's taken, and leaves some values, counts as gaps, even if the field then has no coastline. It doesn't if the bitmap and NaNs alone do one of these, as the outline of a region of any size may:
  - keep the values to the land
  - match the land or the sea exactly, in some orientation
  - are judged on land, correlating by at least 0.6 and no worse than with the filler

### Orientations
- For a field on land, however its gaps are marked, a description stands if it has the scanning mode that fits best and leaves no value offshore. That doesn't apply if another start in that mode puts every value on land.
- A roll of one column isn't a better orientation if it doesn't fit exactly, and mends no more points than a quarter of the places where the mask's rows cross a coast.
- When a field on land is held back, the report names the start with the fewest wrong points of those in the best scanning mode that leave no value offshore and have fewer than the description. If there's none, it names the orientation with the fewest of all.
- Of orientations that fit equally well, the described one wins, and then the one with the fewest changes to the scanning mode, and then the first start going east from the described one.
- If a report names no move, its second count is that of the orientation named. Unless it's 0, the line ends with `The fit isn't exact, so that longitude may be a few columns out.`, for a field at sea too.

### Moves
- A move stays within the mask's rows, and keeps the starting longitude. It keeps the scanning mode too, except that an exact one may reverse the north-south direction. It's *exact* if it matches the mask's land exactly, and otherwise *rough*.
- Moves are tried from the description, and then from the orientation that would otherwise be named, which is then the unmoved field. That includes fields at sea, and those with no coastline as they're described.
- They're tried with the bitmap and NaNs alone, and with each number that's tried as a filler, unless the bitmap and NaNs match exactly in some orientation.
- A field that matches the land or the sea exactly as it's described is never moved. If another orientation matches exactly, only an exact move from the description, in its own direction, is named in place of that.
- A move has to leave fewer values at sea than the unmoved field, and the check of orientations at its rows has to choose the same gaps and confirm it on land. So even an exact move by a filler doesn't count if the bitmap alone keeps to the land at the new rows. Such a field can still be moved by its bitmap.
- An exact move beats every fit and every move that isn't exact. From each unmoved field, one is sought in its own direction and then in the other, and the northernmost is taken.
- The best rough move has the fewest values offshore, then the fewest at sea, then the fewest wrong points, and then is northernmost. It has to have under an eighth as many offshore as the unmoved field. If several kinds of gaps give one, one whose values keep to the land there comes first, and then the one that correlates best. It isn't named if other gaps would move the field on from there.
- A rough move doesn't count:
  - for other gaps than those that the check chose, if those keep to the land or show a field at sea
  - for a field that's judged at sea, except from a description that would be held back
  - in a field with no coastline, if some filler would leave values and none of them offshore
  - from an orientation that would be named for the same field in another scanning mode with no value offshore, since that description could be correct
- The report names the new start, and continues `Its rows belong further south, where values at sea would fall from 13 to 0.`, or `north`. Both counts are by the move's gaps, and the first is the description's. For a rough move, it adds `The fit isn't exact, so that latitude may be a few rows out.`

### Choosing parameters
- Each number in the list of `--only` is from 0 to 255. It's just digits, and may have leading zeros. Signs, spaces and empty entries are argument errors. If the option is given twice, the last list counts.
- A field that's left out holds its file back just when it would be held back alone and without `--region`. It gets the usual report in its turn, even if no field is chosen. One that would be refused is passed over, but its message still has to be whole GRIB2, with its sections in order.
- A left-out field's bitmap is part of its values, so one that has the wrong size or is kept outside the file only matters if a chosen field reuses it. A section 6 that's too short, or that reuses a bitmap when there's none, is damage to the message, and gets the file refused.
- With the option, a field whose section 4 has under 11 octets is refused in its turn, even if no entry has its discipline.
- A file with no chosen field is refused for that, but only if nothing else is wrong with it.

### Compressed fields
- Grids and the mask may have complex packing (5.2) with general group splitting, also with spatial differencing of the first or second order (5.3). They may have CCSDS (5.42) in up to 32 bits, with blocks of 8, 16, 32 or 64 and any reference interval. In its options mask, 8 means preprocessing, and 2 and 4 make no difference.
- Any other splitting, kind of missing values, order, block size or option is refused as unsupported, even in a constant field. So is a reference interval of 0 in a field that isn't constant, and a field whose codes would take 4 GB in simple packing.
- Primary and secondary missing values are both gaps, and differences skip them. The first values of a differenced field have no sign, and its least difference has one.
- A compressed field's output has its own reference value, scale factors and type of values. From CCSDS it keeps its width. From complex packing it gets the fewest bits, at least one, that hold the whole field's highest code, even in a cutout. It has a bitmap just when the whole field has a bitmap or a missing value.
- A field with no groups, or with CCSDS in 0 bits, is constant, and is written in 0 bits. With no groups, its data may leave out the first values and the least difference.
- A field is refused with `it isn't valid GRIB2: its compressed values are damaged` for any of these, even outside the region:
  - Its data end before its values do, or have over seven spare bytes.
  - Its groups' lengths don't add up to its count.
  - A code is below zero, or needs more bits than 32 or CCSDS's stated width.
  - A number in complex packing's data needs more than 56 bits. It may be stored in more.
  - A run of zeros goes past the end of its reference interval, and values follow that end.
- A field whose count isn't that of its points or its bitmap is refused as it would be in simple packing, unless damage is found first.
- CCSDS's last block or run of zeros may go past the count, and the excess is ignored. That block still has to be whole.
