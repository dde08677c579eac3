# Sample files

The owner supplied these small GRIB2 files, from a writer that isn't this project's. Their columns are 5° apart. A field is described correctly unless it says otherwise here, and names leave out `.grib2`.

## compressed/
Land fields in each kind of compression, on 12 rows from 55N to the equator.

| File | What it holds |
|-|-|
| mask | The land, as a bitmap. |
| ccsds-mask | The mask in CCSDS. |
| complex-mask | The mask in complex packing. It differs from `mask` at one point. |
| groups | Complex packing with both kinds of missing value, running north from 40E. |
| first-order | Differences of the first order. It starts at 160E, but is described as starting at 20W. |
| second-order | Differences of the second order. Its output serves as the mask for `wet`. |
| wet | Values just where `second-order` is at least 0.5. It's described as starting half a turn out. |
| ccsds | CCSDS in 12 bits, with a filler at sea. |
| ccsds-one-north | Five rows in CCSDS, which are described one row too far north. |
| soil | Simple packing. It runs west, but is described as running east. |
| mixed | Three constant fields, in simple packing, complex packing and CCSDS, and then `groups`. |
| cut-short | CCSDS whose data end too soon. |
| miscounted | A good field, and then one whose groups don't add up. |
| below-zero | Differences that lead to a code below zero. |
| jpeg | A field that's marked as JPEG 2000. |

## misjudged/
Land-surface products that are easy to get wrong. NAME's mask is NAME-mask, and `no-zeros` shares that of `zeros`.

| File | What it holds |
|-|-|
| band | A crop whose bitmap is a band of rows, with 0 at sea. It's described as starting half a turn out. |
| exact | A field whose bitmap and zeros together are exactly the sea. |
| continent | A crop whose bitmap is an outline round one continent, with 0 at sea. |
| sparse | A crop with only three values that aren't 0, which are too few to show coasts. |
| belt | Five rows that are mostly land, with 0 at sea. They're described three rows too far south. |
| swapped | Rows from 55N to 20N, which are described as running north from the equator to 35N. |
| no-zeros | Values on just the land from 55N to 40N, which are described as from 15N to the equator. |
| zeros | The same bitmap and description, but with 0 wherever that puts a value at sea. |

## only/
Files of several parameters, for `--only`.

| File | Its fields, in order |
|-|-|
| mask | The land, as a bitmap. |
| air | 0.0.0, which has no coastline. |
| day | 0.0.0, 2.0.25 in complex packing, 0.1.8, 2.0.0, and 2.0.25 in CCSDS. |
| soil | 2.0.25 and 2.0.0. |
| odd | 2.0.4 marked as JPEG 2000, 0.1.8, 0.2.2 between the mask's columns, 2.3.18 and 2.0.25. |
| turned | 0.0.0, 0.1.8, and a 2.0.25 that's described as starting half a turn out. |
| short | 0.1.8, and then a message that's cut short. |

## left-out/
Files with a soil field (2.0.25) that `--only 0.0.0` leaves out.

| File | Its fields, in order |
|-|-|
| mask | The land, as a bitmap. |
| soil | Soil that's described as starting half a turn out. |
| turned | 0.0.0, and then that soil. |
| packed | That soil, and then 0.0.0 marked as JPEG 2000. |
| day | 0.0.0, that soil marked as JPEG 2000, and soil that's described correctly. |

## oddities/
Soil fields (2.0.25) on 8 rows from 70N to the equator, stored column by column. Most have one thing odd or wrong.

| File | What it holds |
|-|-|
| mask | The land, as a bitmap. |
| soil | A field with nothing odd. |
| ring | A field that starts at 20E on the equator, winds up and down, and repeats its edge column. |
| torn | `ring`, with different values on the two copies of its edge at 40N. |
| holed | `ring`, with a gap opposite a 0 on its edge at 20N. |
| wrong-mode | A field that runs south, as its corners say, but whose scanning mode says north. |
| wrong-corners | A field that runs north, as its scanning mode says, but whose corners say south. |
| pair | One message with a long section 2, the field of `soil`, and a 2.0.2 whose bitmap is kept outside the file. |
| day | `soil`, and then `pair`. |
| trailing | `soil`, and then a newline. |
