// Takes one field from a file's orientation to the common one.
import ./angles
import ./bits { Code }
import ./coast { Contradiction, Verdict }
import ./footprint
import ./grib { Field }
import ./grid { Grid, Placement }
import ./lattice { Lattice }
import ./layout { Window }
import ./mask { Mask }
import ./output
import ./packing { Packing }
import ./refusal { Refusal }
import ./region { Region }
import ./stored { Stored }
import ./values

// GRIB's discipline for soil, vegetation and the like (code table 0.0).
const land_surface_products = 2

pub data Aligned {
  message: List<u8>,   // The field's points in the region.
  is_confirmed: Bool,  // It has coastlines, and they agree with its description.
}

pub fn align(field: Field, mask: Mask, region: Region) -> Aligned {
  match Packing.read(field.representation.read()).width {
    0..=16 => align_as<u16>(field, mask, region)
    17..=32 => align_as<u32>(field, mask, region)
    else => align_as<u64>(field, mask, region)
  }
}

fn align_as<T: Code>(field: Field, mask: Mask, region: Region) -> Aligned {
  section = field.grid.read()
  described = grid.read(section) catch Refusal(refusal) {
    // A description that contradicts itself is never used, but the coastlines may say what's wrong.
    if grid.read_by_corners(section) is some(guess) { _ = read_checked(field, guess, mask) }
    fail refusal
  }

  // A wrong description can also make the edges differ, so the coastlines are checked first.
  Checked { stored, placement, is_confirmed } = read_checked(field, described, mask)
  if stored.edge_conflict(placement.layout) is some(row) {
    fail Refusal.edge_conflict(mask.lattice.latitude(placement.top + row))
  }

  wanted = mask.lattice.window(region) else fail Refusal.outside_region
  window = covered_part(wanted, placement) else fail Refusal.outside_region
  description = grid.describe(section, mask.lattice, window)
  aligned = values.read<T>(field, stored.points)
    .to_map(placement.layout, Window { ..window, top: window.top - placement.top })
  Aligned { message: aligned.message(field, description), is_confirmed }
}

data Checked { stored: Stored, placement: Placement, is_confirmed: Bool }

// Fails unless the field has the mask's points, and no coastline against its description.
fn read_checked(field: Field, described: Grid, mask: Mask) -> Checked {
  // This comes first, so that no field that's larger than the mask is unpacked.
  placement = described.place_on(mask.lattice)
  stored = Stored.read(field, placement.layout.stored_size())
  verdict = judge(stored, field.discipline == land_surface_products, placement, mask)
  if verdict is :contradicts(found) {
    fail Refusal.wrong_orientation(explain(found, placement.top, mask.lattice))
  }

  Checked { stored, placement, is_confirmed: verdict is :agrees }
}

fn judge(stored: Stored, is_land_product: Bool, placement: Placement, mask: Mask) -> Verdict {
  verdict: Verdict = if stored.packing.numbers() is some(numbers) {
    coast.judge(
      footprint.where_in(stored, numbers, output.block_size),
      placement,
      mask,
      is_land_product,
    )
  } else if stored.present is some(present) {
    coast.judge(present, placement, mask, is_land_product)
  } else {
    :no_coastline
  }

  // In other fields, such as rain, a common value says nothing about the sea.
  if verdict is not :no_coastline or not is_land_product { return verdict }
  coast.judge(footprint.without_filler(stored, output.block_size), placement, mask, is_land_product)
}

// Names the better orientation as a GRIB description would: by its first point and scanning mode.
pub fn explain(found: Contradiction, top: Int, lattice: Lattice) -> Text {
  better = found.better.layout
  first_row = top + if better.scan.northward { better.rows - 1 } else { 0 }
  latitude = angles.latitude_text(lattice.latitude(first_row))
  longitude = angles.longitude_text(lattice.longitude(better.first_column))
  caveat = if found.better.mismatches == 0 {
    ""
  } else {
    " The fit isn't exact, so that longitude may be a few columns out."
  }

  "It fits better starting at {latitude} {longitude} and running {better.scan}. "
    + "Points on the wrong side of a coast would fall from {found.described.mismatches} "
    + "to {found.better.mismatches}.{caveat}"
}

// Leaves out the rows that the field doesn't have, since many stop short of the poles.
pub fn covered_part(window: Window, placement: Placement) -> Window? {
  top = max(window.top, placement.top)
  bottom = min(window.top + window.rows, placement.top + placement.layout.rows)
  if top < bottom { Window { ..window, top, rows: bottom - top } } else { none }
}
