// The reference land mask. Its points are those of every output, and its description is trusted.
import ./arrange
import ./bits
import ./blocks { LandBlocks }
import ./chart { Chart }
import ./grid { Grid }
import ./input { Extent }
import ./lattice { Lattice }
import ./layout { Layout }
import ./messages { Messages }
import ./packing { Packing }
import ./plane { Plane }
import ./refusal { Refusal }
import ./values

// A mask may give the fraction of each cell that's land.
const min_land_fraction = 0.5

pub type Mask {
  pub readonly lattice: Lattice,
  pub readonly land: Chart,
  pub readonly blocks: LandBlocks,
}

// Takes the input's size.
pub fn Mask.read(size: Size) -> Mask {
  var messages = Messages.new(size)
  if messages.next_size() < size {
    fail Refusal.not_a_mask("it goes on after its first message")
  }

  [field] = messages.fields(Extent { size }) else fail Refusal.not_a_mask("it has several fields")

  // Such a field could claim billions of points in a few bytes, so it's never unpacked.
  is_constant = field.bitmap is none and Packing.read(field.representation.read()).width == 0
  if is_constant { fail Refusal.not_a_mask("it has no coastline") }

  Grid { lattice, layout } = grid.read(field.grid.read())
  fractions = values.read<u64>(field, layout.stored_size())
  stored = fractions.flags_where(code => fractions.packing.number(code) >= min_land_fraction)
  if layout.edge_conflict(stored) is some(row) { fail Refusal.edge_conflict(lattice.latitude(row)) }
  if not (stored.has(0) and stored.has(1)) { fail Refusal.not_a_mask("it has no coastline") }
  land = Chart.of(
    Plane.of(bits.to_flags(arrange.to_map(stored, layout, layout.whole_map())), Layout {
      rows: layout.rows,
      columns: layout.columns,
    })
  )
  Mask { lattice, blocks: LandBlocks.of(land), land }
}
