// Why counting values, and those that are on a surface, gives the points on the wrong side.
part of fits

pub proof fn counts_points(land: Chart, top: Int, rows: Int) {
  require 0 <= top, 0 <= rows, top + rows <= land.rows
  decreases rows
  claim points(land, top, rows, :land) == land.land[top..top + rows].sum(count => Int(count))
  claim points(land, top, rows, :sea) == rows * land.columns - points(land, top, rows, :land)
  claim 0 <= points(land, top, rows, :land) <= rows * land.columns

  unfold points(land, top, rows, :sea)
  if rows > 0 {
    counts_points(land, top, rows - 1)
    trial.counts_surface(land, :land, top + rows - 1)
  }
}

pub proof fn counts_wrong(
  footprint: Flags,
  layout: Layout,
  land: Chart,
  top: Int,
  surface: Surface,
  offset: Int,
) {
  require layout.columns == land.columns, 0 <= offset < land.columns

  spec in_all = values(footprint, layout)
  spec on_surface = placed(footprint, layout, land, top, surface, offset)
  spec room = points(land, top, layout.rows, surface)
  claim wrong_at(footprint, layout, land, top, surface, offset) == area(
    0,
    layout.rows,
    0,
    layout.columns,
    (row, column) => unrolled_flag(footprint, layout, row, column)
      != surface.has(land, top + row, offset + column),
  )
  claim 0 <= on_surface <= min(in_all, room)
    and on_surface >= in_all + room - layout.rows * layout.columns

  prove every row in 0..layout.rows {
    total(0, layout.columns, column => Int(surface.has(land, top + row, offset + column)))
      == trial.surface_in(land, surface, top + row)
  } by {
    sums.rolls(
      land.columns,
      offset,
      column => Int(surface.has(land, top + row, offset + column)),
      column => Int(surface.has(land, top + row, column)),
    )
    unfold trial.surface_in(land, surface, top + row)
  }

  unfold points(land, top, layout.rows, surface)
  prove area(
    0,
    layout.rows,
    0,
    layout.columns,
    (row, column) => surface.has(land, top + row, offset + column),
  ) == room
  sums.differs(
    layout.rows,
    layout.columns,
    (row, column) => unrolled_flag(footprint, layout, row, column),
    (row, column) => surface.has(land, top + row, offset + column),
  )
  unfold values(footprint, layout)
  unfold placed(footprint, layout, land, top, surface, offset)
}

pub proof fn shares_values(footprint: Flags, layout: Layout, land: Chart, top: Int, offset: Int) {
  claim placed(footprint, layout, land, top, :sea, offset)
    == values(footprint, layout) - placed(footprint, layout, land, top, :land, offset)

  prove every row in 0..layout.rows {
    total(0, layout.columns, column => Int(unrolled_flag(footprint, layout, row, column)))
      == total(
        0,
        layout.columns,
        column => Int(
          unrolled_flag(footprint, layout, row, column)
            and Surface.land.has(land, top + row, offset + column)
        ),
      )
        + total(
          0,
          layout.columns,
          column => Int(
            unrolled_flag(footprint, layout, row, column)
              and Surface.sea.has(land, top + row, offset + column)
          ),
        )
  }

  unfold values(footprint, layout)
  unfold placed(footprint, layout, land, top, :land, offset)
  unfold placed(footprint, layout, land, top, :sea, offset)
}

pub proof fn counts_plane(
  map: Plane,
  footprint: Flags,
  layout: Layout,
  land: Chart,
  top: Int,
  surface: Surface,
  offset: Int,
) {
  require is_shown(map, footprint, layout),
    layout.columns == land.columns,
    0 <= offset < land.columns
  claim trial.mismatches_at(map, land, top, surface, offset)
    == wrong_at(footprint, layout, land, top, surface, offset)

  counts_wrong(footprint, layout, land, top, surface, offset)

  sums.is_area(
    layout.rows,
    layout.columns,
    row => trial.row_mismatches(map, land, top, surface, row, offset),
    (row, column) => unrolled_flag(footprint, layout, row, column)
      != surface.has(land, top + row, offset + column),
  )
}

// Whether two layouts differ only in where they start.
pub spec fn is_rolled(rolled: Layout, layout: Layout) -> Bool {
  (rolled.rows, rolled.columns, rolled.repeats_edge, rolled.scan)
    == (layout.rows, layout.columns, layout.repeats_edge, layout.scan)
}

proof fn rolls_flag(footprint: Flags, layout: Layout, rolled: Layout, row: Int, column: Int) {
  require is_rolled(rolled, layout), 0 <= row < layout.rows, 0 <= column < layout.columns
  claim unrolled_flag(footprint, layout, row, column)
    == has_value(footprint, rolled, row, (rolled.west_column() + column) % layout.columns)

  plane.unrolled(layout, row, column)
  plane.unrolled(rolled, row, column)
}

pub proof fn rolls_wrong(
  footprint: Flags,
  layout: Layout,
  rolled: Layout,
  land: Chart,
  top: Int,
  surface: Surface,
  offset: Int,
) {
  require is_rolled(rolled, layout), layout.columns == land.columns, offset == rolled.west_column()
  claim wrong_points(footprint, rolled, land, top, surface)
    == wrong_at(footprint, layout, land, top, surface, offset)

  counts_wrong(footprint, layout, land, top, surface, offset)
  prove every row in 0..layout.rows {
    every column in 0..layout.columns {
      unrolled_flag(footprint, layout, row, column)
        == has_value(footprint, rolled, row, (offset + column) % layout.columns)
    }
  } by {
    rolls_flag(footprint, layout, rolled, row, column)
  }

  sums.rolls_area(
    layout.rows,
    layout.columns,
    offset,
    (row, column) => unrolled_flag(footprint, layout, row, column)
      != surface.has(land, top + row, offset + column),
    (row, column) => has_value(footprint, rolled, row, column)
      != surface.has(land, top + row, column),
  )
}

// The values at sea give the wrong points, and are the same counted from the map's first column or
// the file's.
pub proof fn counts_at_sea(footprint: Flags, layout: Layout, land: Chart, top: Int) {
  require layout.columns == land.columns

  spec (count, offset) = (at_sea(footprint, layout, land, top), layout.west_column())
  spec wrong = wrong_points(footprint, layout, land, top, :land)
  claim count == placed(footprint, layout, land, top, :sea, offset)
  claim wrong == points(land, top, layout.rows, :land) - values(footprint, layout) + 2 * count
  claim 0 <= count <= min(wrong, values(footprint, layout))
  claim (count == 0) == is_all_on_land(footprint, layout, land, top)

  rolls_wrong(footprint, layout, layout, land, top, :land, offset)
  counts_wrong(footprint, layout, land, top, :land, offset)
  shares_values(footprint, layout, land, top, offset)
  prove every row in 0..layout.rows {
    every column in 0..layout.columns {
      unrolled_flag(footprint, layout, row, column)
        == has_value(footprint, layout, row, (offset + column) % layout.columns)
    }
  } by {
    rolls_flag(footprint, layout, layout, row, column)
  }

  sums.rolls_area(
    layout.rows,
    layout.columns,
    offset,
    (row, column) => unrolled_flag(footprint, layout, row, column)
      and Surface.sea.has(land, top + row, offset + column),
    (row, column) => has_value(footprint, layout, row, column)
      and not land.is_land(top + row, column),
  )
  unfold placed(footprint, layout, land, top, :sea, offset)
  unfold at_sea(footprint, layout, land, top)
  sums.is_empty(
    layout.rows,
    layout.columns,
    (row, column) => has_value(footprint, layout, row, column)
      and not land.is_land(top + row, column),
  )
}

// A start has no more mismatches than the land that's left over just when every value is on land.
pub proof fn counts_cover(
  footprint: Flags,
  layout: Layout,
  rolled: Layout,
  land: Chart,
  top: Int,
  offset: Int,
) {
  require is_rolled(rolled, layout), layout.columns == land.columns, offset == rolled.west_column()

  spec left_over = points(land, top, layout.rows, :land) - values(footprint, layout)
  claim wrong_points(footprint, rolled, land, top, :land) >= max(left_over, -left_over)
  claim (wrong_points(footprint, rolled, land, top, :land) == left_over)
    == is_all_on_land(footprint, rolled, land, top)

  rolls_wrong(footprint, layout, rolled, land, top, :land, offset)
  counts_wrong(footprint, layout, land, top, :land, offset)
  counts_at_sea(footprint, rolled, land, top)
  prove every row in 0..layout.rows {
    every column in 0..layout.columns {
      unrolled_flag(footprint, layout, row, column) == unrolled_flag(footprint, rolled, row, column)
    }
  } by {
    rolls_flag(footprint, layout, rolled, row, column)
    rolls_flag(footprint, rolled, rolled, row, column)
  }

  unfold values(footprint, layout)
  unfold values(footprint, rolled)
  prove values(footprint, layout) == values(footprint, rolled) by {
    sums.is_area(
      layout.rows,
      layout.columns,
      row => total(0, layout.columns, column => Int(unrolled_flag(footprint, layout, row, column))),
      (row, column) => unrolled_flag(footprint, rolled, row, column),
    )
  }
}

// A footprint that's the same everywhere has all the points or none.
pub proof fn counts_uniform(footprint: Flags, layout: Layout, flag: Bool) {
  require footprint.size == layout.stored_size(),
    every at in 0..footprint.size { footprint.is_set(at) == flag }
  claim values(footprint, layout) == if flag { layout.rows * layout.columns } else { 0 }

  sums.is_even(
    layout.rows,
    layout.columns,
    flag,
    (row, column) => unrolled_flag(footprint, layout, row, column),
  )
}

pub proof fn uniform_never_matches(footprint: Flags, layout: Layout, land: Chart, top: Int) {
  require footprint.size == layout.stored_size(), layout.columns == land.columns
  require 0 <= top, top + layout.rows <= land.rows
  require (every at in 0..footprint.size { footprint.is_set(at) })
    or (every at in 0..footprint.size { not footprint.is_set(at) })
  claim if has_coast(land, top, layout.rows) {
    wrong_points(footprint, layout, land, top, :land) > 0
      and wrong_points(footprint, layout, land, top, :sea) > 0
  }

  counts_uniform(footprint, layout, footprint.is_set(0))
  counts_points(land, top, layout.rows)
  rolls_wrong(footprint, layout, layout, land, top, :sea, layout.west_column())
  counts_wrong(footprint, layout, land, top, :sea, layout.west_column())
  counts_cover(footprint, layout, layout, land, top, layout.west_column())
}
