// The reference land mask. Its points are those of every output, and its description is trusted.
import ./arrange
import ./grib
import ./grid { Grid }
import ./lattice { Lattice }
import ./packing { Packing }
import ./refusal { Refusal }
import ./values

// A mask may give the fraction of each cell that's land.
const min_land_fraction = 0.5

pub type Mask {
  pub readonly lattice: Lattice,
  land: List<u8>,  // In the map's order, 1 for land and 0 for sea.
}

pub fn Mask.read(file: [u8]) -> Mask {
  if grib.message_size(file) < file.size {
    fail Refusal.not_a_mask("it goes on after its first message")
  }

  [field] = grib.fields(file) else fail Refusal.not_a_mask("it has several fields")

  // Such a field could claim billions of points in a few bytes, so it's never unpacked.
  is_constant = field.bitmap is none and Packing.read(field.representation).width == 0
  if is_constant { fail Refusal.not_a_mask("it has no coastline") }

  Grid { lattice, layout } = grid.read(field.grid)
  fractions = values.read<u64>(field, layout.stored_size())
  stored = fractions.flags_where(code => fractions.packing.number(code) >= min_land_fraction)
  if layout.edge_conflict(stored) is some(row) { fail Refusal.edge_conflict(lattice.latitude(row)) }
  if not (stored.has(0) and stored.has(1)) { fail Refusal.not_a_mask("it has no coastline") }
  Mask { lattice, land: arrange.to_map(stored, layout, layout.whole_map()) }
}

pub fn Mask.land_in_rows(self, top: Int, rows: Int) -> [u8] {
  @land[top * @lattice.columns..(top + rows) * @lattice.columns]
}

// The same, with a 1 wherever there's land at the point or at one of the eight around it. That land
// may be in a row just outside those asked for.
pub simd fn Mask.near_land_in_rows(self, top: Int, rows: Int) -> List<u8> {
  columns = @lattice.columns
  var near = List.filled(rows * columns, u8(0))

  // Three rows laid over each other, with the column from the far side of the world at each end.
  var band = List.filled(columns + 2, u8(0))
  for row in top..top + rows {
    above = @land_in_rows(max(row - 1, 0), 1)
    level = @land_in_rows(row, 1)
    below = @land_in_rows(min(row + 1, @lattice.rows - 1), 1)
    for i in 0..columns { band[i + 1] = above[i] | level[i] | below[i] }
    band[0] = band[columns]
    band[columns + 1] = band[1]

    edit near_row = near[(row - top) * columns..(row - top + 1) * columns]
    for i in 0..columns { near_row[i] = band[i] | band[i + 1] | band[i + 2] }
  }

  near
}
