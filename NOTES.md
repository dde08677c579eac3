# Notes

## Open questions
- **Which file format?** SPEC.md names none. The command reads and writes GRIB2, whose scanning modes are just the orders that SPEC.md lists.
- **What would need interpolation?** The mask's points are taken as the common grid, so a grid with other points is refused.
- **Which fields exist only on land?** Nobody tells the command, so it goes by where a field has values.

## Rules that must always hold
1. Every value comes out bit for bit as it went in, at its own latitude and longitude, and a gap stays a gap.
2. No place is left out or written twice, even if the file repeats its edge column.
3. A file whose coastlines contradict its description is never written, and I'm told the orientation that fits.
4. A file that's described correctly isn't held back.
5. A grid that would need interpolation is refused, never nudged into place.
6. A cutout has just the points in my region, from west to east, even across the date line.
7. An output is whole or isn't written, and never replaces an input.
