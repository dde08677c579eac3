// Takes one field from a file's orientation to the common one.
import ./bits { Code }
import ./grib { Field }
import ./grid { Placement }
import ./layout { Window }
import ./mask { Mask }
import ./packing { Packing }
import ./refusal { Refusal }
import ./region { Region }
import ./values

// Returns a message that has the field's points in the region.
pub fn align(field: Field, mask: Mask, region: Region) -> List<u8> {
  match Packing.read(field.representation).width {
    0..=16 => align_as<u16>(field, mask, region)
    17..=32 => align_as<u32>(field, mask, region)
    else => align_as<u64>(field, mask, region)
  }
}

fn align_as<T: Code>(field: Field, mask: Mask, region: Region) -> List<u8> {
  // This comes first, so that no field that's larger than the mask is unpacked.
  placement = grid.read(field.grid).place_on(mask.lattice)
  stored = values.read<T>(field, placement.layout.stored_size())

  if stored.edge_conflict(placement.layout) is some(row) {
    fail Refusal.edge_conflict(mask.lattice.latitude(placement.top + row))
  }

  wanted = mask.lattice.window(region) else fail Refusal.outside_region
  window = covered_part(wanted, placement) else fail Refusal.outside_region
  description = grid.describe(field.grid, mask.lattice, window)
  aligned = stored.to_map(placement.layout, Window { ..window, top: window.top - placement.top })
  aligned.message(Field { ..field, grid: description })
}

// Leaves out the rows that the field doesn't have, since many stop short of the poles.
fn covered_part(window: Window, placement: Placement) -> Window? {
  top = max(window.top, placement.top)
  bottom = min(window.top + window.rows, placement.top + placement.layout.rows)
  if top < bottom { Window { ..window, top, rows: bottom - top } } else { none }
}
