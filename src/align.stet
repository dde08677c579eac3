// Takes one field from a file's orientation to the common one.
import ./angles
import ./arrange
import ./coast { Contradiction }
import ./codes
import ./compressed { Uncompressed }
import ./grib { Field }
import ./grid { Grid, Placement }
import ./input { Input }
import ./judgment
import ./latitudes { Move }
import ./lattice { Lattice }
import ./layout { Index, Layout, Window }
import ./mask { Mask }
import ./output { BlockSize, Writer }
import ./packing
import ./refusal { Refusal }
import ./region { Region }
import ./stored { Stored }

// GRIB's discipline for soil, vegetation and the like (code table 0.0).
const land_surface_products = 2

pub data Aligned {
  size: Size,          // Of the message that was added.
  is_confirmed: Bool,  // It has coastlines, and they agree with its description.
}

// Adds a message with the field's points in the region. It adds nothing for a field that it
// refuses.
pub fn align(field: Field, mask: Mask, region: Region, edit out: Writer) -> Aligned {
  // The values and the bitmap are taken from the very points that the output describes.
  claim before arrange.add_values(_, stored_as, taken, _) { is_described(stored_as, taken) }
  claim before arrange.add_bitmap(_, stored_as, taken, _) { is_described(stored_as, taken) }

  // They're the field's own, and the output says how many there are.
  claim before arrange.add_values(values, stored_as, taken, _) {
    last read_checked(read_from, _, _, _) returned checked
      and read_from == field
      and identical(checked.stored, values)
      and last packing.with_count(_, count) returned _
      and count == values_in(values, stored_as, taken)
  }

  claim before arrange.add_bitmap(present, _, _, _) {
    last read_checked returned checked
      and checked.stored.present is some(own)
      and identical(own, present)
  }

  // The cutout is that of the region, on the grid that the field describes.
  claim before plan_cutout(_, _, _, _, wanted) {
    wanted == region
      and last grid.read returned found
      and last read_checked(_, given, _, _) returned _
      and given == found
  }

  claim before grid.describe(_, _, window) {
    last plan_cutout returned cutout and window == cutout.on_mask
  }

  // Values are only added once the copies of a repeated edge have been found to match.
  claim before arrange.add_values(values, stored_as, _, _) {
    last Stored.edge_conflict(compared, compared_as) returned none
      and identical(compared, values)
      and compared_as == stored_as
  }

  // The message takes just the room that's reported. That's checked at the end.
  claim if succeeds { out.end() == (old out).end() + result.size }

  (block_size, start) = (out.block_size, out.end())
  section = field.grid.read()
  described = read_grid(field, section, mask, block_size)

  // A wrong description can also make the edges differ, so the coastlines are checked first.
  Checked { stored, placement, is_confirmed } = read_checked(field, described, mask, block_size)
  if stored.edge_conflict(placement.layout) is some(row) {
    fail Refusal.edge_conflict(mask.lattice.latitude(placement.top + row))
  }

  Cutout { on_mask, on_field, count, bitmap_size, packed_size, size } =
    plan_cutout(field, stored, placement, mask.lattice, region)
  out.add(grib.header(field.discipline, size))
  out.add(field.identification.read())
  out.add(field.local_use.read())
  out.add(grid.describe(section, mask.lattice, on_mask))
  out.add(field.product.read())
  out.add(packing.with_count(field.representation.read(), u32(count)))
  out.add(grib.bitmap_header(bitmap_size))
  if stored.present is some(present) {
    arrange.add_bitmap(present, placement.layout, on_field, edit out)
  }

  out.add(grib.data_header(packed_size))
  arrange.add_values(stored, placement.layout, on_field, edit out)
  out.add(grib.end_mark)
  if out.end() != start + size { panic("a message has the size that its header gives") }
  Aligned { size, is_confirmed }
}

// Whether the latest grid to be described is this window of the latest field to be placed.
spec fn is_described(stored_as: Layout, taken: Window) -> Bool {
  last Grid.place_on(_, reference) returned placed
    and last grid.describe(_, points, described) returned _
    and stored_as == placed.layout
    and points == reference
    and (described.top, described.rows) == (placed.top + taken.top, taken.rows)
    and (described.left, described.columns) == (taken.left, taken.columns)
}

// Checks any field as `align` does, as far as its coastlines, and writes nothing.
pub fn check_coasts(given: Field, mask: Mask) {
  Uncompressed { field, source } = uncompress(given, mask.lattice)
  with Input = source {
    described = read_grid(field, field.grid.read(), mask, output.block_size)
    _ = read_checked(field, described, mask, output.block_size)
  }
}

// Takes the field's section 3.
fn read_grid(field: Field, section: [u8], mask: Mask, block_size: BlockSize) -> Grid {
  grid.read(section, mask.lattice.columns) catch Refusal(refusal) {
    // A description that contradicts itself is never used, but the coastlines may say what's wrong.
    if grid.read_by_corners(section, mask.lattice.columns) is some(guess) {
      _ = read_checked(field, guess, mask, block_size)
    }

    fail refusal
  }
}

// Makes any field ready for `align`. As there, a compressed field's grid is checked first, so that
// none that's larger than the mask is decoded.
pub fn uncompress(field: Field, lattice: Lattice) -> Uncompressed {
  Uncompressed.of(field, () => {
    section = field.grid.read()
    described = grid.read(section, lattice.columns) catch Refusal(refusal) {
      grid.read_by_corners(section, lattice.columns) else fail refusal
    }

    described.place_on(lattice).layout.stored_size()
  })
}

// Returns the size of what `align` would write, without checking coastlines or reading a value.
pub fn output_size(field: Field, lattice: Lattice, region: Region) -> Size {
  placement = grid.read(field.grid.read(), lattice.columns).place_on(lattice)
  plan_cutout(
    field,
    Stored.read(field, placement.layout.stored_size()),
    placement,
    lattice,
    region,
  ).size
}

// The part of a field that's written, and the sizes of its message.
data Cutout {
  on_mask: Window,
  on_field: Window,  // The same points, with rows counted from the field's first.
  count: Size,
  bitmap_size: Size?,
  packed_size: Size,
  size: Size,
}

fn plan_cutout(
  field: Field,
  stored: Stored,
  placement: Placement,
  lattice: Lattice,
  region: Region,
) -> Cutout {
  // It has just the field's points that are in the region, and is only refused if there are none.
  claim every row in 0..lattice.rows {
    every column in 0..lattice.columns {
      spec is_wanted = lattice.is_row_in(row, region)
        and lattice.is_column_in(column, region)
        and placement.top <= row < placement.top + placement.layout.rows
      if succeeds {
        is_wanted
          == (result.on_mask.top <= row < result.on_mask.top + result.on_mask.rows
            and (column - result.on_mask.left).floor_mod(lattice.columns) < result.on_mask.columns)
      } else {
        not is_wanted
      }
    }
  }

  claim if succeeds {
    result.on_field == Window { ..result.on_mask, top: result.on_field.top }
      and result.on_mask.top == placement.top + result.on_field.top
      and result.count == values_in(stored, placement.layout, result.on_field)
  }

  wanted = lattice.window(region) else fail Refusal.outside_region
  on_mask = covered_part(wanted, placement) else fail Refusal.outside_region
  on_field = Window { ..on_mask, top: on_mask.top - placement.top }
  count = arrange.count_values(stored, placement.layout, on_field)
  bitmap_size = field.bitmap.map(_ => codes.packed_size(on_mask.rows * on_mask.columns, 1))
  packed_size = codes.packed_size(count, stored.packing.width)
  sections = [
    field.identification,
    field.local_use,
    field.grid,
    field.product,
    field.representation,
  ]
  size = grib.size_with(sections.sum(section => section.size), bitmap_size, packed_size)
  Cutout { on_mask, on_field, count, bitmap_size, packed_size, size }
}

spec fn values_in(stored: Stored, stored_as: Layout, window: Window) -> Int {
  opaque

  stored_as.positions(window, window.rows).count(position => stored.is_present(position))
}

data Checked { stored: Stored, placement: Placement, is_confirmed: Bool }

// Fails unless the field has the mask's points, and no coastline against its description.
fn read_checked(field: Field, described: Grid, mask: Mask, block_size: BlockSize) -> Checked {
  claim if succeeds {
    last judgment.judge(values, _, placed, _, _) returned judged
      and identical(values, result.stored)
      and placed == result.placement
      and judged is :unmoved(:agrees | :no_coastline)
  }

  claim if succeeds {
    last Grid.place_on(given, reference) returned placed
      and given == described
      and placed == result.placement
      and reference == mask.lattice
  }

  claim if succeeds {
    last Stored.read(read_from, _) returned found
      and read_from == field
      and identical(found, result.stored)
  }

  // This comes first, so that no field that's larger than the mask is read.
  placement = described.place_on(mask.lattice)
  stored = Stored.read(field, placement.layout.stored_size())
  is_land_product = field.discipline == land_surface_products
  match judgment.judge(stored, is_land_product, placement, mask, block_size) {
    :unmoved(:contradicts(found)) =>
      fail Refusal.wrong_orientation(explain(found, placement.top, mask.lattice))
    :misplaced(move) =>
      fail Refusal.wrong_orientation(explain_move(move, placement.top, mask.lattice))
    :unmoved(:agrees) => Checked { stored, placement, is_confirmed: true }
    :unmoved(:no_coastline) => Checked { stored, placement, is_confirmed: false }
  }
}

// Names a better place as a GRIB description would: by its first point and scanning mode.
fn suggest(better: Placement, lattice: Lattice) -> Text {
  Placement { top, layout } = better
  first_row = top + if layout.scan.northward { layout.rows - 1 } else { 0 }
  latitude = angles.latitude_text(lattice.latitude(first_row))
  longitude = angles.longitude_text(lattice.longitude(layout.first_column))
  "It fits better starting at {latitude} {longitude} and running {layout.scan}."
}

pub fn explain(found: Contradiction, top: Int, lattice: Lattice) -> Text {
  caveat = if found.better.mismatches == 0 {
    ""
  } else {
    " The fit isn't exact, so that longitude may be a few columns out."
  }

  "{suggest(Placement { top, layout: found.better.layout }, lattice)} "
    + "Points on the wrong side of a coast would fall from {found.described.mismatches} "
    + "to {found.better.mismatches}.{caveat}"
}

pub fn explain_move(move: Move, top: Int, lattice: Lattice) -> Text {
  way = if move.to.top < top { "north" } else { "south" }
  caveat = if move.is_exact {
    ""
  } else {
    " The fit isn't exact, so that latitude may be a few rows out."
  }

  "{suggest(move.to, lattice)} Its rows belong further {way}, where values at sea would fall "
    + "from {move.before} to {move.after}.{caveat}"
}

// Leaves out the rows that the field doesn't have, since many stop short of the poles.
pub fn covered_part(window: Window, placement: Placement) -> Window? {
  claim every row: Index {
    (result is some(part) and part.top <= row < part.top + part.rows)
      == (window.top <= row < window.top + window.rows
        and placement.top <= row < placement.top + placement.layout.rows)
  }

  claim if result is some(part) { part.left == window.left and part.columns == window.columns }

  top = max(window.top, placement.top)
  bottom = min(window.top + window.rows, placement.top + placement.layout.rows)
  if top < bottom { Window { ..window, top, rows: bottom - top } } else { none }
}
