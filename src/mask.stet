// The reference land mask. Its points are those of every output, and its description is trusted.
import ./blocks { Ground, LandBlocks, Reach }
import ./chart { Chart }
import ./compressed { Uncompressed }
import ./footprint
import ./grib { Field }
import ./grid { Grid }
import ./input { Extent, Input }
import ./lattice { Lattice }
import ./layout { Count, Index }
import ./messages { Messages }
import ./output
import ./plane { Plane }
import ./refusal { Refusal }
import ./stored { Stored }
import ./trial { Surface }

// A mask may give the fraction of each cell that's land.
const min_land_fraction = 0.5

pub type Mask {
  pub readonly lattice: Lattice,
  pub readonly land: Chart,
  blocks: LandBlocks,
  usual_reach: Reach,  // For a field on land that has every row.
}
  claim @land.rows == @lattice.rows
    and @land.columns == @lattice.columns
    and identical(@blocks.land, @land)
  claim identical(@usual_reach.ground, Ground {
    land: @land,
    top: 0,
    rows: @land.rows,
    surface: :land,
  })

// Takes the input's size.
pub fn Mask.read(size: Size) -> Mask {
  var messages = Messages.new(size)
  if messages.next_size() < size {
    fail Refusal.not_a_mask("it goes on after its first message")
  }

  message = messages.read(Extent { size })
  [field] = message.fields(_ => true) else fail Refusal.not_a_mask("it has several fields")

  // Such a field could claim billions of points in a few bytes, so it's never unpacked.
  is_constant = field.bitmap is none and compressed.is_constant(field)
  if is_constant { fail Refusal.not_a_mask("it has no coastline") }

  described = grid.read(field.grid.read())
  simple = Uncompressed.of(field, () => described.layout.stored_size())
  with Input = simple.source { Mask.of(simple.field, described) }
}

fn Mask.of(field: Field, described: Grid) -> Mask {
  Grid { lattice, layout, .. } = described
  fractions = Stored.read(field, layout.stored_size())
  on_land = fractions.packing.at_least(min_land_fraction)
    else fail Refusal.not_a_mask("it has no coastline")
  is_land = footprint.where_in(fractions, on_land, output.block_size)
  if layout.edge_conflict(position => is_land.has(position)) is some(row) {
    fail Refusal.edge_conflict(lattice.latitude(row))
  }

  if is_land.is_uniform() { fail Refusal.not_a_mask("it has no coastline") }
  land = Chart.of(Plane.of_window(is_land, layout, layout.whole_map()))
  blocks = LandBlocks.of(land)
  Mask { lattice, land, usual_reach: blocks.reach(0, lattice.rows, :land), blocks }
}

pub fn Mask.reach(self, top: Index, rows: Count, surface: Surface) -> Reach {
  require top + rows <= @lattice.rows
  claim identical(result.ground, Ground { land: @land, top, rows, surface })

  if rows == @lattice.rows and surface is :land {
    @usual_reach
  } else {
    @blocks.reach(top, rows, surface)
  }
}
