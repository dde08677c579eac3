// Why counting a strip's rows gives the counts of trying each point.
part of moves

// How many values of some rows miss the land.
spec fn Strip.missed(self, rows: [Int], land: Chart, top: Int) -> Int {
  rows.sum(row => on_surface(@map, land, top, :sea, row, @layout.west_column()))
}

spec fn is_ruled_out(other: Score, best: Score?, most_offshore: Int) -> Bool {
  if best is some(found) { found.is_no_worse(other) } else { other.offshore > most_offshore }
}

proof fn counts_rows(strip: Strip, land: Chart, top: Int) {
  require strip.layout.columns == land.columns

  spec (map, layout, offset) = (strip.map, strip.layout, strip.layout.west_column())
  claim strip.missed(strip.order, land, top) == at_sea(strip.footprint, layout, land, top)
  claim every row in strip.order {
    0 <= on_surface(map, land, top, :sea, row, offset) <= trial.values_in(map, row)
  }

  prove every row in strip.order {
    0 <= on_surface(map, land, top, :sea, row, offset) <= trial.values_in(map, row)
  } by {
    trial.row_counts(map, land, top, :sea, row, offset)
  }

  sums.reorders(strip.order, map.rows, row => on_surface(map, land, top, :sea, row, offset))
  sums.is_area(
    layout.rows,
    layout.columns,
    row => on_surface(map, land, top, :sea, row, offset),
    (row, column) => unrolled_flag(strip.footprint, layout, row, column)
      and Surface.sea.has(land, top + row, offset + column),
  )
  unfold fits.placed(strip.footprint, layout, land, top, :sea, offset)
  fits.counts_at_sea(strip.footprint, layout, land, top)
}

proof fn counts_wrong(strip: Strip, land: Chart, top: Int) {
  require strip.layout.columns == land.columns, 0 <= top, top + strip.layout.rows <= land.rows

  spec (footprint, layout) = (strip.footprint, strip.layout)
  claim at_sea(footprint, layout, land, top)
    <= min(strip.values.sum(), wrong_points(footprint, layout, land, top, :land))
  claim wrong_points(footprint, layout, land, top, :land)
    == land.land[top..top + layout.rows].sum(count => Int(count))
      - strip.values.sum()
      + 2 * at_sea(footprint, layout, land, top)

  sums.is_area(
    layout.rows,
    layout.columns,
    row => trial.values_in(strip.map, row),
    (row, column) => unrolled_flag(footprint, layout, row, column),
  )
  prove strip.values.sum() == total(0, layout.rows, row => trial.values_in(strip.map, row))
  fits.counts_points(land, top, layout.rows)
  fits.counts_at_sea(footprint, layout, land, top)
}

proof fn counts_offshore(
  footprint: Flags,
  layout: Layout,
  land: Chart,
  near_land: Chart,
  top: Int,
) {
  require 0 <= top, top + layout.rows <= land.rows, layout.columns == land.columns
  require every row in 0..land.rows {
    every column in 0..land.columns {
      near_land.is_land(row, column) == land.is_near_land(row, column)
    }
  }

  claim at_sea(footprint, layout, near_land, top) == offshore(footprint, layout, land, top)

  unfold at_sea(footprint, layout, near_land, top)
  unfold offshore(footprint, layout, land, top)
}

spec fn are_consistent(footprint: Flags, layout: Layout, land: Chart, top: Int) -> Bool {
  (beyond_shore, in_sea) =
    (offshore(footprint, layout, land, top), at_sea(footprint, layout, land, top))
  0 <= beyond_shore
    and 0 <= in_sea <= wrong_points(footprint, layout, land, top, :land)
    and (in_sea == 0) == fits.is_all_on_land(footprint, layout, land, top)
    and (beyond_shore == 0) == fits.is_inshore(footprint, layout, land, top)
    and (in_sea > 0 or beyond_shore == 0)
}

proof fn counts_agree(footprint: Flags, layout: Layout, land: Chart, top: Int) {
  require layout.columns == land.columns
  claim are_consistent(footprint, layout, land, top)

  fits.counts_at_sea(footprint, layout, land, top)
  sums.is_empty(layout.rows, layout.columns, (row, column) => {
    fits.has_value(footprint, layout, row, column) and not land.is_near_land(top + row, column)
  })
}
